// The weight planes of eight triangles at once, with the answers of `Surface.new`.

import ./depth_row { Vectors }
import ./rows { Row, row, row_bits, size_of, times_signed }
import ./surface { plane_bits }
import ./view { View, guard_bits }

pub type PlaneStep = Int where -2 << plane_bits <= it <= 2 << plane_bits
pub type PlaneStart = Int where -1 << 60 <= it <= 1 << 60

pub data PlaneRow {
  per_column: Row<PlaneStep>,
  per_row: Row<PlaneStep>,
  at_origin: Row<PlaneStart>,
}

// A lane is meaningless unless it has its bit in `exact`.
pub data WeightRow { planes: [PlaneRow; 3], exact: u32 }

// The triangles' volumes mustn't be negative.
pub inline fn weight_row(corners: [Vectors; 3], view: View) -> WeightRow {
  (a, b, c) = (to_clip(corners[0], view), to_clip(corners[1], view), to_clip(corners[2], view))
  (bc, ca, ab) = (line_through(b, c), line_through(c, a), line_through(a, b))
  shifts = row(k => Shift((64 - (bc.excess[k] | ca.excess[k] | ab.excess[k]).leading_zeros()) & 63))
  fits = row(k => bc.highs[k] | ca.highs[k] | ab.highs[k])
  WeightRow {
    planes: [bc.plane(shifts, view), ca.plane(shifts, view), ab.plane(shifts, view)],
    exact: row_bits(k => fits[k] < 1 << max_high_bits),
  }
}

// A value in clip space is under 2^58, and is multiplied in two parts of this many bits.
const part_bits = 29

data Parts { high: Row<Int>, low: Row<Int> }
data ClipRow { x: Parts, y: Parts, w: Parts }

inline fn to_clip(at: Vectors, view: View) -> ClipRow {
  ClipRow {
    x: parts_of(row(k => view.close_to_clip(at.x[k], at.y[k], at.z[k]).x)),
    y: parts_of(row(k => view.close_to_clip(at.x[k], at.y[k], at.z[k]).y)),
    w: parts_of(row(k => view.close_to_clip(at.x[k], at.y[k], at.z[k]).w)),
  }
}

inline fn parts_of(values: Row<view.ClipValue>) -> Parts {
  Parts {
    high: row(k => values[k] >> part_bits),
    low: row(k => values[k] & ((1 << part_bits) - 1)),
  }
}

// A number that's top * 2^plane_bits + rest. `top` only fits if `high` has few enough bits.
data Wide { top: Row<Int>, rest: Row<Int>, high: Row<Int> }

const max_high_bits = 47

// a * b - c * d
inline fn cross(a: Parts, b: Parts, c: Parts, d: Parts) -> Wide {
  high = products(a.high, b.high, c.high, d.high)
  low = products(a.low, b.low, c.low, d.low)
  (one, other) = (products(a.high, b.low, c.high, d.low), products(a.low, b.high, c.low, d.high))
  middle = row(k => one[k] +% other[k])
  Wide {
    top: row(
      k => (high[k] <<% (2 * part_bits - plane_bits))
        +% ((middle[k] +% (low[k] >> part_bits)) >> (plane_bits - part_bits))
    ),
    rest: row(k => (low[k] +% (middle[k] <<% part_bits)) & ((1 << plane_bits) - 1)),
    high,
  }
}

inline fn products(a: Row<Int>, b: Row<Int>, c: Row<Int>, d: Row<Int>) -> Row<Int> {
  row(k => times_signed(a[k], b[k]) -% times_signed(c[k], d[k]))
}

// The bits of the number's size that are beyond `plane_bits`.
inline fn Wide.excess(self, lane: rows.Lane) -> Int {
  max(@top[lane], ~@top[lane] +% Int(@rest[lane] == 0))
}

type Shift = Int where 0 <= it < 64
type Scaled = Int where -1 << plane_bits <= it < 1 << plane_bits

inline fn Wide.scaled(self, shifts: Row<Shift>) -> Row<Scaled> {
  row(k => {
    // The two parts are joined at the high end of the lane, so that coming down spreads the sign.
    spare = 63 - plane_bits
    Scaled(((@top[k] <<% (63 - shifts[k])) | ((@rest[k] <<% spare) >> shifts[k])) >> spare)
  })
}

// `excess` and `highs` have the bits of all three numbers' own.
data Line { x: Wide, y: Wide, w: Wide, excess: Row<Int>, highs: Row<Int> }

inline fn line_through(a: ClipRow, b: ClipRow) -> Line {
  (x, y, w) = (cross(a.y, b.w, a.w, b.y), cross(a.w, b.x, a.x, b.w), cross(a.x, b.y, a.y, b.x))
  Line {
    x,
    y,
    w,
    excess: row(k => x.excess(k) | y.excess(k) | w.excess(k)),
    highs: row(k => size_of(x.high[k]) | size_of(y.high[k]) | size_of(w.high[k])),
  }
}

inline fn Line.plane(self, shifts: Row<Shift>, view: View) -> PlaneRow {
  (x, y, w) = (@x.scaled(shifts), @y.scaled(shifts), @w.scaled(shifts))
  PlaneRow {
    per_column: row(k => PlaneStep(2 * x[k])),
    per_row: row(k => PlaneStep(2 * y[k])),
    at_origin: row(
      k => PlaneStart(w[k] * (2 << guard_bits) - x[k] * (view.width - 1) - y[k] * (view.height - 1))
    ),
  }
}
