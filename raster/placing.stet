// Transforms and snaps a patch's vertices in vector lanes, with the answers of `clip.snap`.

must not panic

import ./outline { subpixel_bits, subpixels }
import ./patch { Patch }
import ./pose { Axes, Position }
import ./quotient { Divisors, Zeros, divisors_of }
import ./reciprocal { reciprocal_bits }
import ./rows { Block, Row, block, lanes, pair, row, times_unsigned }
import ./view { ClipValue, View, clip_bits, guard_bits }

// Lanes take offsets that are under this, so that the difference of two fits in 32 bits.
pub const close_bits = 30

// A patch's vertices as the camera sees them. Those in `awkward` are meaningless, because they have
// to be clipped or aren't close.
pub data Placed {
  points: Block<Int>,   // Each is a pair, of x and y on the subpixel grid.
  grounds: Block<Int>,  // Each is a pair, of an offset's x and y.
  heights: Block<i32>,  // Each offset's z.
  awkward: u32,         // A bit for each vertex.
}

// Half of a patch's vertices in clip space.
data ClipRow { x: Row<ClipValue>, y: Row<ClipValue>, w: Row<ClipValue> }
data Half { grounds: Row<Int>, heights: Row<Int>, clip: ClipRow, far: u32 }

// None if the whole patch is off the image.
pub inline fn place(patch: Patch, origin: Position, axes: Axes, view: View) -> Placed? {
  (first, second) =
    (half_of(patch, 0, origin, axes, view), half_of(patch, lanes, origin, axes, view))
  (a, b) = (first.clip, second.clip)
  far = first.far | (second.far << lanes)
  if far == 0 and is_off_image(a, b, view) { return none }

  (by_a, by_b) = divisors_of(row(k => Int(a.w[k])), row(k => Int(b.w[k])))
  Placed {
    points: joined(a.points(by_a, view), b.points(by_b, view)),
    grounds: joined(first.grounds, second.grounds),
    heights: block(
      k => i32.wrap(if k < lanes { first.heights[k] } else { second.heights[k - lanes] })
    ),
    awkward: far | a.clipped(view) | (b.clipped(view) << lanes),
  }
}

inline fn joined(first: Row<Int>, second: Row<Int>) -> Block<Int> {
  block(k => if k < lanes { first[k] } else { second[k - lanes] })
}

inline fn half_of(patch: Patch, from: Int, origin: Position, axes: Axes, view: View) -> Half {
  require from == 0 or from == lanes

  x = row(k => view.offset_of(patch.vertex(from + k), origin, axes).x)
  y = row(k => view.offset_of(patch.vertex(from + k), origin, axes).y)
  z = row(k => view.offset_of(patch.vertex(from + k), origin, axes).z)
  Half {
    grounds: row(k => pair(x[k], y[k])),
    heights: row(k => Int(z[k])),
    clip: ClipRow {
      x: row(k => view.close_to_clip(x[k], y[k], z[k]).x),
      y: row(k => view.close_to_clip(x[k], y[k], z[k]).y),
      w: row(k => view.close_to_clip(x[k], y[k], z[k]).w),
    },
    far: rows.row_bits(k => (x[k].abs() | y[k].abs() | z[k].abs()) >= 1 << close_bits),
  }
}

// Whether all the vertices are behind the near plane, or over half a pixel beyond one side.
inline fn is_off_image(a: ClipRow, b: ClipRow, view: View) -> Bool {
  (a_across, b_across) = (reach(a.w, view.width), reach(b.w, view.width))
  (a_down, b_down) = (reach(a.w, view.height), reach(b.w, view.height))
  rows.all_of_row(k => max(a.w[k], b.w[k]) < view.near << clip_bits)
    | rows.all_of_row(k => max(a_across[k] - a.x[k], b_across[k] - b.x[k]) < 0)
    | rows.all_of_row(k => max(a_across[k] + a.x[k], b_across[k] + b.x[k]) < 0)
    | rows.all_of_row(k => max(a_down[k] - a.y[k], b_down[k] - b.y[k]) < 0)
    | rows.all_of_row(k => max(a_down[k] + a.y[k], b_down[k] + b.y[k]) < 0)
}

type Reach = Int where -1 << 62 < it < 1 << 62

// A little more than x or y at the image's side.
inline fn reach(w: Row<ClipValue>, side: view.Side) -> Row<Reach> {
  row(k => Reach(((w[k] >> guard_bits) + 1) * (side / 2 + 1)))
}

inline fn ClipRow.clipped(self, view: View) -> u32 {
  rows.row_bits(k => @w[k] < max(max(@x[k].abs(), @y[k].abs()), view.near << clip_bits))
}

inline fn ClipRow.points(self, by_w: Divisors, view: View) -> Row<Int> {
  row(k => {
    x = project(@x[k], @w[k], by_w.zeros[k], by_w.reciprocals[k]) + (view.width - 1) * subpixels / 2
    y = project(@y[k], @w[k], by_w.zeros[k], by_w.reciprocals[k])
      + (view.height - 1) * subpixels / 2
    pair(x, y)
  })
}

const band_bits = guard_bits + subpixel_bits

// The guess is the answer or one less. So the remainder is small, and its low 64 bits are all of
// it.
inline fn project(across: ClipValue, w: ClipValue, zeros: Zeros, reciprocal: Int) -> Int {
  guess =
    times_unsigned(((across + w) <<% zeros) >> 32, reciprocal) >> (reciprocal_bits - band_bits)
  remainder = ((across + w) <<% band_bits) +% (w >> 1) -% guess *% w
  guess + Int(remainder >= w) - (1 << band_bits)
}
