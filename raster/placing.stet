// Transforms and snaps a patch's vertices in vector lanes, with the answers of `clip.snap`.

must not panic

part proofs/placing

import ./clip { is_in_band, snap }
import ./outline { subpixel_bits, subpixels }
import ./patch { Patch }
import ./pose { Axes, Position }
import ./quotient { Divisors, Zeros, divisors_of, is_inverse }
import ./reciprocal { reciprocal_bits }
import ./rows {
  Block, BlockLane, Lane, Row, block, block_lanes, high_of, lanes, low_of, pair, row,
  times_unsigned,
}
import ./sizing { ObjectSize, sized }
import ./view { ClipPoint, NarrowValue, Offset, View, clip_bits, guard_bits, is_close, is_far }

// A patch's vertices as the camera sees them. Those in `awkward` are meaningless, because they have
// to be clipped or aren't close.
pub data Placed {
  points: Block<Int>,   // Each is a pair, of x and y on the subpixel grid.
  grounds: Block<Int>,  // Each is a pair, of an offset's x and y.
  heights: Block<i32>,  // Each offset's z.
  awkward: u32,         // A bit for each vertex.
}

pub inline fn Placed.offset(self, lane: BlockLane) -> Offset {
  Offset { x: low_of(@grounds[lane]), y: high_of(@grounds[lane]), z: @heights[lane] }
}

// Whether a lane has this vertex just as the plain code would, or else is rightly called awkward.
pub spec fn Placed.has(self, lane: BlockLane, offset: Offset, view: View) -> Bool {
  is_vertex(offset, has_bit(@awkward, lane), @points[lane], @grounds[lane], @heights[lane], view)
}

pub spec fn is_vertex(
  offset: Offset,
  is_awkward: Bool,
  point: Int,
  ground: Int,
  height: Int,
  view: View,
) -> Bool {
  opaque

  if is_close(offset.x, offset.y, offset.z) and snap(view.to_clip(offset), view) is some(snapped) {
    not is_awkward
      and low_of(point) == snapped.x
      and high_of(point) == snapped.y
      and low_of(ground) == offset.x
      and high_of(ground) == offset.y
      and height == offset.z
  } else {
    is_awkward
  }
}

// Whether a vertex's numbers are narrow enough for the lanes that draw and colour its triangles.
pub spec fn fits_lanes(point: Int, ground: Int, height: Int, view: View) -> Bool {
  opaque

  is_in_band(i32.wrap(point), point >> 32, view)
    and is_close(i32.wrap(ground), ground >> 32, height)
}

pub spec fn Placed.fits(self, lane: BlockLane, view: View) -> Bool {
  fits_lanes(@points[lane], @grounds[lane], @heights[lane], view)
}

// Half of a patch's vertices in clip space.
data ClipRow { x: Row<NarrowValue>, y: Row<NarrowValue>, w: Row<NarrowValue> }
data Half { grounds: Row<Int>, heights: Row<Int>, clip: ClipRow, far: u32 }

// None if the whole patch is off the image.
pub inline fn place(
  patch: Patch,
  size: ObjectSize,
  origin: Position,
  axes: Axes,
  view: View,
) -> Placed? {
  claim if result is some(placed) {
    every k in 0..block_lanes { has_bit(placed.awkward, k) or placed.fits(k, view) }
  }

  claim if result is some(placed) {
    every k in 0..block_lanes {
      placed.has(k, view.offset_of(sized(patch.vertex(k), size), origin, axes), view)
    }
  }

  (first, second) =
    (half_of(patch, 0, size, origin, axes, view), half_of(patch, lanes, size, origin, axes, view))
  (a, b) = (first.clip, second.clip)
  far = first.far | (second.far << lanes)
  if far == 0 and is_off_image(a, b, view) { return none }

  (by_a, by_b) = divisors_of(row(k => Int(a.w[k])), row(k => Int(b.w[k])))
  (a_points, b_points) = (a.points(by_a, view), b.points(by_b, view))
  (a_clipped, b_clipped) = (a.clipped(view), b.clipped(view))
  awkward = far | a_clipped | (b_clipped << lanes)
  placed = Placed {
    points: joined(a_points, b_points),
    grounds: joined(first.grounds, second.grounds),
    heights: block(
      k => i32.wrap(if k < lanes { first.heights[k] } else { second.heights[k - lanes] })
    ),
    awkward,
  }

  placed
}

inline fn joined(first: Row<Int>, second: Row<Int>) -> Block<Int> {
  block(k => if k < lanes { first[k] } else { second[k - lanes] })
}

inline fn half_of(
  patch: Patch,
  from: Int,
  size: ObjectSize,
  origin: Position,
  axes: Axes,
  view: View,
) -> Half {
  require from == 0 or from == lanes
  claim result.far < 1 << lanes
  claim every k in 0..lanes {
    result.has(k, view.offset_of(sized(patch.vertex(from + k), size), origin, axes), view)
  }

  x = row(k => view.offset_of(sized(patch.vertex(from + k), size), origin, axes).x)
  y = row(k => view.offset_of(sized(patch.vertex(from + k), size), origin, axes).y)
  z = row(k => view.offset_of(sized(patch.vertex(from + k), size), origin, axes).z)
  Half {
    grounds: row(k => pair(x[k], y[k])),
    heights: row(k => Int(z[k])),
    clip: ClipRow {
      x: row(k => view.close_to_clip(x[k], y[k], z[k]).x),
      y: row(k => view.close_to_clip(x[k], y[k], z[k]).y),
      w: row(k => view.close_to_clip(x[k], y[k], z[k]).w),
    },
    far: rows.row_bits(k => is_far(x[k], y[k], z[k])),
  }
}

// Whether all the vertices are behind the near plane, or over half a pixel beyond one side.
inline fn is_off_image(a: ClipRow, b: ClipRow, view: View) -> Bool {
  (a_across, b_across) = (reach(a.w, view.width), reach(b.w, view.width))
  (a_down, b_down) = (reach(a.w, view.height), reach(b.w, view.height))
  rows.all_of_row(k => max(a.w[k], b.w[k]) < view.near << clip_bits)
    | rows.all_of_row(k => max(a_across[k] - a.x[k], b_across[k] - b.x[k]) < 0)
    | rows.all_of_row(k => max(a_across[k] + a.x[k], b_across[k] + b.x[k]) < 0)
    | rows.all_of_row(k => max(a_down[k] - a.y[k], b_down[k] - b.y[k]) < 0)
    | rows.all_of_row(k => max(a_down[k] + a.y[k], b_down[k] + b.y[k]) < 0)
}

type Reach = Int where -1 << 62 < it < 1 << 62

// A little more than x or y at the image's side.
inline fn reach(w: Row<NarrowValue>, side: view.Side) -> Row<Reach> {
  row(k => Reach(((w[k] >> guard_bits) + 1) * (side / 2 + 1)))
}

inline fn ClipRow.clipped(self, view: View) -> u32 {
  claim result < 1 << lanes
  claim every k in 0..lanes { has_bit(result, k) == (snap(@at(k), view) is none) }

  rows.row_bits(k => @w[k] < max(max(@x[k].abs(), @y[k].abs()), view.near << clip_bits))
}

inline fn ClipRow.points(self, by_w: Divisors, view: View) -> Row<Int> {
  proved require every k in 0..lanes { by_w.is_ready(k, @w[k]) }
  claim every k in 0..lanes { is_snapped(result[k], @at(k), view) }

  row(k => {
    x = project(@x[k], @w[k], by_w.zeros[k], by_w.reciprocals[k]) + (view.width - 1) * subpixels / 2
    y = project(@y[k], @w[k], by_w.zeros[k], by_w.reciprocals[k])
      + (view.height - 1) * subpixels / 2
    pair(x, y)
  })
}

const band_bits = guard_bits + subpixel_bits

// The guess is the answer or one less. So the remainder is small, and its low 64 bits are all of
// it.
inline fn project(across: NarrowValue, w: NarrowValue, zeros: Zeros, reciprocal: Int) -> Int {
  spec is_inside = w > 0 and -w <= across <= w and is_inverse(w, zeros, reciprocal)
  claim if is_inside {
    result == (((across + w) << band_bits) + w / 2) / w - (1 << band_bits)
  }

  guess =
    times_unsigned(((across + w) <<% zeros) >> 32, reciprocal) >> (reciprocal_bits - band_bits)
  remainder = ((across + w) <<% band_bits) +% (w >> 1) -% guess *% w
  proof if is_inside {
    projection_is_near(across + w, w, zeros, reciprocal, guess)
    whole = ((across + w) << band_bits) + w / 2
    prove remainder == whole - guess * w
  }

  guess + Int(remainder >= w) - (1 << band_bits)
}
