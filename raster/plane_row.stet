// The weight planes of eight triangles at once, with the answers of `Surface.new`.

part proofs/plane_row

import ./depth_row { Vectors }
import ./rows { Lane, Row, determinant, lanes, row, row_bits, size_of }
import ./surface { WeightPlane, plane_bits, weight_planes }
import ./view { NarrowPoint, View, guard_bits }

pub type PlaneStep = Int where -2 << plane_bits <= it <= 2 << plane_bits
pub type PlaneStart = Int where -1 << 60 <= it <= 1 << 60

pub data PlaneRow {
  per_column: Row<PlaneStep>,
  per_row: Row<PlaneStep>,
  at_origin: Row<PlaneStart>,
}

pub spec fn PlaneRow.at(self, lane: Lane) -> WeightPlane {
  WeightPlane {
    per_column: @per_column[lane],
    per_row: @per_row[lane],
    at_origin: @at_origin[lane],
  }
}

pub spec fn has_planes(found: [PlaneRow; 3], lane: Lane, planes: [WeightPlane; 3]) -> Bool {
  found[0].at(lane) == planes[0]
    and found[1].at(lane) == planes[1]
    and found[2].at(lane) == planes[2]
}

// A lane is meaningless unless it has its bit in `exact`.
pub data CornerPlanes { planes: [PlaneRow; 3], exact: u32 }

// The triangles' volumes mustn't be negative.
pub inline fn corner_planes(corners: [Vectors; 3], view: View) -> CornerPlanes {
  claim every k in 0..lanes {
    if has_bit(result.exact, k)
        and corners[0].is_close(k)
        and corners[1].is_close(k)
        and corners[2].is_close(k) {
      has_planes(
        result.planes,
        k,
        weight_planes(
          [corners[0].offset(k), corners[1].offset(k), corners[2].offset(k)],
          false,
          view,
        ),
      )
    }
  }

  (a, b, c) = (to_clip(corners[0], view), to_clip(corners[1], view), to_clip(corners[2], view))
  (bc, ca, ab) = (line_through(b, c), line_through(c, a), line_through(a, b))
  shifts = row(k => shift_for(bc.excess[k] | ca.excess[k] | ab.excess[k]))
  fits = row(k => bc.highs[k] | ca.highs[k] | ab.highs[k])
  planes = [bc.plane(shifts, view), ca.plane(shifts, view), ab.plane(shifts, view)]
  prove every k in 0..lanes {
    if fits[k] < 1 << max_high_bits
        and corners[0].is_close(k)
        and corners[1].is_close(k)
        and corners[2].is_close(k) {
      has_planes(
        planes,
        k,
        weight_planes(
          [corners[0].offset(k), corners[1].offset(k), corners[2].offset(k)],
          false,
          view,
        ),
      )
    }
  } by {
    each_is_at_most_all_bits(bc.highs[k], ca.highs[k], ab.highs[k])
    (p, q, r) = (a.at(k), b.at(k), c.at(k))
    lines = [surface.line_through(q, r), surface.line_through(r, p), surface.line_through(p, q)]
    planes_are_plain(bc, ca, ab, k, lines, shifts[k], planes, view)
    lines_give_planes(
      [corners[0].offset(k), corners[1].offset(k), corners[2].offset(k)],
      p,
      q,
      r,
      view,
    )
  }

  CornerPlanes { planes, exact: row_bits(k => fits[k] < 1 << max_high_bits) }
}

inline fn shift_for(excess: Int) -> Shift { (64 - excess.leading_zeros()) & 63 }

// A value in clip space is under 2^58, and is multiplied in two parts of this many bits.
const part_bits = 29

data Parts { high: Row<Int>, low: Row<Int> }
data ClipRow { x: Parts, y: Parts, w: Parts }

inline fn to_clip(at: Vectors, view: View) -> ClipRow {
  claim every k in 0..lanes {
    if at.is_close(k) {
      result.is_split(k) and result.at(k).widened() == view.to_clip(at.offset(k))
    }
  }

  ClipRow {
    x: parts_of(row(k => view.close_to_clip(at.x[k], at.y[k], at.z[k]).x)),
    y: parts_of(row(k => view.close_to_clip(at.x[k], at.y[k], at.z[k]).y)),
    w: parts_of(row(k => view.close_to_clip(at.x[k], at.y[k], at.z[k]).w)),
  }
}

inline fn parts_of(values: Row<view.NarrowValue>) -> Parts {
  claim every k in 0..lanes {
    result.at(k) == values[k] and (values[k].abs() >= 1 << 58 or result.is_split(k))
  }

  Parts {
    high: row(k => values[k] >> part_bits),
    low: row(k => values[k] & ((1 << part_bits) - 1)),
  }
}

// A number that's top * 2^plane_bits + rest. `top` only fits if `high` has few enough bits.
data Wide { top: Row<Int>, rest: Row<Int>, high: Row<Int> }

const max_high_bits = 47

// a * b - c * d
inline fn cross(a: Parts, b: Parts, c: Parts, d: Parts) -> Wide {
  claim every k in 0..lanes {
    if a.is_split(k) and b.is_split(k) and c.is_split(k) and d.is_split(k) {
      result.has_if_narrow(k, a.at(k) * b.at(k) - c.at(k) * d.at(k))
    }
  }

  high = products(a.high, b.high, c.high, d.high)
  low = products(a.low, b.low, c.low, d.low)
  (one, other) = (products(a.high, b.low, c.high, d.low), products(a.low, b.high, c.low, d.high))
  middle = row(k => one[k] +% other[k])
  Wide {
    top: row(k => top_of(high[k], middle[k], low[k])),
    rest: row(k => rest_of(middle[k], low[k])),
    high,
  }
}

inline fn top_of(high: Int, middle: Int, low: Int) -> Int {
  (high <<% (2 * part_bits - plane_bits))
    +% ((middle +% (low >> part_bits)) >> (plane_bits - part_bits))
}

inline fn rest_of(middle: Int, low: Int) -> Int {
  (low +% (middle <<% part_bits)) & ((1 << plane_bits) - 1)
}

inline fn products(a: Row<Int>, b: Row<Int>, c: Row<Int>, d: Row<Int>) -> Row<Int> {
  claim every k in 0..lanes {
    if is_part(a[k]) and is_part(b[k]) and is_part(c[k]) and is_part(d[k]) {
      result[k] == a[k] * b[k] - c[k] * d[k]
    }
  }

  row(k => determinant(a[k], b[k], c[k], d[k]))
}

// The bits of the number's size that are beyond `plane_bits`.
inline fn Wide.excess(self, lane: Lane) -> Int {
  max(@top[lane], ~@top[lane] +% Int(@rest[lane] == 0))
}

type Shift = Int where 0 <= it < 64
type Scaled = Int where -1 << plane_bits <= it < 1 << plane_bits

inline fn Wide.scaled(self, shifts: Row<Shift>) -> Row<Scaled> {
  row(k => scaled(@top[k], @rest[k], shifts[k]))
}

// The two parts are joined at the high end of the lane, so that coming down spreads the sign.
inline fn scaled(top: Int, rest: Int, shift: Shift) -> Scaled {
  spare = 63 - plane_bits
  ((top <<% (63 - shift)) | ((rest <<% spare) >> shift)) >> spare
}

// `excess` and `highs` have the bits of all three numbers' own.
data Line { x: Wide, y: Wide, w: Wide, excess: Row<Int>, highs: Row<Int> }

inline fn line_through(a: ClipRow, b: ClipRow) -> Line {
  claim every k in 0..lanes {
    if a.is_split(k) and b.is_split(k) {
      result.has_if_narrow(k, surface.line_through(a.at(k), b.at(k)))
    }
  }

  (x, y, w) = (cross(a.y, b.w, a.w, b.y), cross(a.w, b.x, a.x, b.w), cross(a.x, b.y, a.y, b.x))
  line = Line {
    x,
    y,
    w,
    excess: row(k => x.excess(k) | y.excess(k) | w.excess(k)),
    highs: row(k => size_of(x.high[k]) | size_of(y.high[k]) | size_of(w.high[k])),
  }

  prove every k in 0..lanes {
    if a.is_split(k) and b.is_split(k) {
      line.has_if_narrow(k, surface.line_through(a.at(k), b.at(k)))
    }
  } by {
    line_is_plain(line, k, surface.line_through(a.at(k), b.at(k)))
  }

  line
}

inline fn Line.plane(self, shifts: Row<Shift>, view: View) -> PlaneRow {
  claim every k in 0..lanes { @gives(k, shifts[k], result.at(k), view) }

  (x, y, w) = (@x.scaled(shifts), @y.scaled(shifts), @w.scaled(shifts))
  PlaneRow {
    per_column: row(k => PlaneStep(2 * x[k])),
    per_row: row(k => PlaneStep(2 * y[k])),
    at_origin: row(
      k => PlaneStart(w[k] * (2 << guard_bits) - x[k] * (view.width - 1) - y[k] * (view.height - 1))
    ),
  }
}
