// How near a triangle is at each pixel.
//
// This comes from the triangle's plane in the world, and not from its clipped and snapped corners.
// So all triangles that lie in one plane tie exactly, whatever their shapes, and a road that's laid
// on a field doesn't flicker.

must not panic

import ./outline { Pixel }
import ./pose { Axis }
import ./view { ClipValue, Offset, View, clip_bits, max_reach }

pub const nearness_bits = 50

// 2^50 over the distance ahead, which varies linearly across the image. 0 means that nothing's
// there.
pub type Nearness = Int where 0 <= it < 1 << (nearness_bits + 1)

// A surface's nearness, which is never the sky's.
pub type SurfaceNearness = Nearness where it > 0

// How far ahead a corner is, in whole units.
pub type Distance = Int where 0 < it <= max_distance
pub const max_distance = 1 << 45

// No vertex is really as far as 2^40 from the eye, and the haze relies on that.
const least_nearness = 1 << (nearness_bits - 40)

// These leave room for any plane that isn't edge-on.
const max_slope = 1 << 59
const max_gradient: i128 = 1 << 73

pub type Slope = Int where -max_slope <= it <= max_slope

pub data DepthPlane {
  per_column: Slope,
  per_row: Slope,
  at_origin: i128 where -1 << 76 <= it <= 1 << 76,
  farthest: SurfaceNearness,
  nearest: SurfaceNearness,
}

pub inline fn DepthPlane.at(self, x: Pixel, y: Pixel) -> Nearness { @limit(@narrowed_at(x, y)) }

pub inline fn DepthPlane.unlimited_at(self, x: Pixel, y: Pixel) -> i128 {
  @at_origin + i128(@per_row) * y + i128(@per_column) * x
}

// The same in 64 bits. A value that has to be clamped is so far beyond `limit` that the next seven
// pixels are too, so lanes can step on from it.
pub inline fn DepthPlane.narrowed_at(self, x: Pixel, y: Pixel) -> Int {
  Int(min(max(@unlimited_at(x, y), -1 << 62), 1 << 62))
}

// Snapping can cover a pixel that's just outside the true triangle. If that's nearly edge-on, its
// plane could be at any depth there, so the answer is held to the depths that the triangle spans.
pub inline fn DepthPlane.limit(self, nearness: Int) -> Nearness {
  min(max(nearness, @farthest), @nearest)
}

// The same numbers with no limit on their width, for the claims here and in depth_row.stet.
pub spec data ExactVector { x: Int, y: Int, z: Int }

pub spec fn ExactVector.largest(self) -> Int { max(@x.abs(), max(@y.abs(), @z.abs())) }

pub spec fn ExactVector.along(self, axis: Axis) -> Int {
  (@x * axis.x + @y * axis.y + @z * axis.z) >> 30
}

pub spec fn exact_normal(a: Offset, b: Offset, c: Offset) -> ExactVector {
  ExactVector {
    x: (b.y - a.y) * (c.z - a.z) - (b.z - a.z) * (c.y - a.y),
    y: (b.z - a.z) * (c.x - a.x) - (b.x - a.x) * (c.z - a.z),
    z: (b.x - a.x) * (c.y - a.y) - (b.y - a.y) * (c.x - a.x),
  }
}

pub spec fn exact_volume(a: Offset, b: Offset, c: Offset) -> Int {
  normal = exact_normal(a, b, c)
  normal.x * a.x + normal.y * a.y + normal.z * a.z
}

pub spec fn exact_gradient(normal: ExactVector, volume: Int) -> ExactVector {
  require volume != 0

  ExactVector {
    x: (normal.x << nearness_bits) / volume,
    y: (normal.y << nearness_bits) / volume,
    z: (normal.z << nearness_bits) / volume,
  }
}

// Whether these are the terms of a plane that has this gradient.
pub spec fn is_plane_of(
  gradient: ExactVector,
  per_column: Int,
  per_row: Int,
  at_origin: Int,
  view: View,
) -> Bool {
  per_column == gradient.along(view.axes.right) / view.focal_length
    and per_row == -gradient.along(view.axes.up) / view.focal_length
    and at_origin
      == gradient.along(view.axes.forward)
        - (per_column * (view.width - 1) + per_row * (view.height - 1)) / 2
}

// Whether a plane passes so close to the eye that the gap would be under 1/128 of a pixel wide at
// one unit ahead, which is as near as anything is drawn.
pub spec fn is_edge_on(normal: ExactVector, volume: Int, view: View) -> Bool {
  volume == 0 or volume.abs() * view.focal_length * 128 < normal.largest()
}

pub fn DepthPlane.new(corners: [Offset; 3], view: View) -> DepthPlane {
  spec facing = exact_normal(corners[0], corners[1], corners[2])
  spec pyramid = exact_volume(corners[0], corners[1], corners[2])

  // No plane is too steep for the arithmetic, however closely it skims the eye.
  claim if not is_edge_on(facing, pyramid, view) {
    is_plane_of(
      exact_gradient(facing, pyramid),
      result.per_column,
      result.per_row,
      result.at_origin,
      view,
    )
  }

  claim result.nearest == nearest_of(ahead_of(corners, view), view)

  ahead = ahead_of(corners, view)
  most = max(Int(max(ahead[0], max(ahead[1], ahead[2])) >> clip_bits), view.near) + 1

  (farthest, nearest) = (far_limit(most, view), nearest_of(ahead, view))
  edge_on = DepthPlane { per_column: 0, per_row: 0, at_origin: 0, farthest, nearest }

  proof if not is_edge_on(facing, pyramid, view) {
    slope_fits(facing, pyramid, view.axes.right, view)
    slope_fits(facing, pyramid, view.axes.up, view)
  }

  gradient = gradient_of(corners) else return edge_on
  prove if not is_edge_on(facing, pyramid, view) {
    gradient.along(view.axes.right) == exact_gradient(facing, pyramid).along(view.axes.right)
      and gradient.along(view.axes.up) == exact_gradient(facing, pyramid).along(view.axes.up)
  }

  per_column = slope_of(gradient.along(view.axes.right), view) else return edge_on
  per_row = slope_of(-gradient.along(view.axes.up), view) else return edge_on
  to_middle = (i128(per_column) * (view.width - 1) + i128(per_row) * (view.height - 1)) / 2
  at_origin = gradient.along(view.axes.forward) - to_middle
  DepthPlane { per_column, per_row, at_origin, farthest, nearest }
}

// Each corner's w in clip space.
pub inline fn ahead_of(corners: [Offset; 3], view: View) -> [ClipValue; 3] {
  [view.to_clip(corners[0]).w, view.to_clip(corners[1]).w, view.to_clip(corners[2]).w]
}

// No pixel of a triangle is nearer than this, which takes far less work than its whole plane.
pub inline fn nearest_of(ahead: [ClipValue; 3], view: View) -> SurfaceNearness {
  near_limit(max(Int(min(ahead[0], min(ahead[1], ahead[2])) >> clip_bits), view.near), view)
}

// The limits leave a margin, or they'd break ties. It's 0.1% for snapping, or more if the plane is
// so far away that its own rounding matters.
pub fn far_limit(distance: Distance, view: View) -> Nearness {
  claim 0 < result <= (1023 << (nearness_bits - 10)) / distance

  exact = (1 << nearness_bits) / distance
  min((1023 << (nearness_bits - 10)) / distance, max(exact - rounding_margin(view), least_nearness))
}

pub fn near_limit(distance: Distance, view: View) -> Nearness {
  claim result > (1025 << (nearness_bits - 10)) / distance

  exact = (1 << nearness_bits) / distance
  max((1025 << (nearness_bits - 10)) / distance + 1, exact + rounding_margin(view))
}

// A slope is rounded to a whole number, so a plane drifts by up to 1 with each row and column from
// the image's middle. This is twice the drift at a corner, which leaves half for snapping.
fn rounding_margin(view: View) -> Int { view.width + view.height }

fn slope_of(rise: i128, view: View) -> Slope? {
  slope = rise / view.focal_length
  if -max_slope <= slope <= max_slope { Int(slope) } else { none }
}

type GradientPart = i128 where -max_gradient <= it <= max_gradient

// A plane's normal, with a length of 2^50 over the plane's distance from the eye.
data Gradient { x: GradientPart, y: GradientPart, z: GradientPart }

// None if the plane passes through the eye, or within 2^-23 of a unit of it.
fn gradient_of(corners: [Offset; 3]) -> Gradient? {
  spec facing = exact_normal(corners[0], corners[1], corners[2])
  spec pyramid = exact_volume(corners[0], corners[1], corners[2])
  claim if pyramid != 0 and facing.largest() <= pyramid.abs() << 23 {
    result is some(found)
      and ExactVector { x: found.x, y: found.y, z: found.z } == exact_gradient(facing, pyramid)
  }

  normal = normal_of(corners)
  divisor = normal.dot(corners[0])
  if divisor == 0 { return none }

  Gradient {
    x: try gradient_part(normal.x, divisor),
    y: try gradient_part(normal.y, divisor),
    z: try gradient_part(normal.z, divisor),
  }
}

fn gradient_part(normal: Area, divisor: Volume) -> GradientPart? {
  require divisor != 0
  claim if normal.abs() <= max(divisor, -divisor) << 23 {
    result is some(found) and found == (normal << nearness_bits) / divisor
  }

  // Only an enlarged mesh can have a normal that's too wide to shift.
  part = if normal.abs() < 1 << (127 - nearness_bits) {
    normal * (1 << nearness_bits) / divisor
  } else {
    try wide_quotient(normal, divisor)
  }

  if -max_gradient <= part <= max_gradient { part } else { none }
}

fn wide_quotient(normal: Area, divisor: Volume) -> i128? {
  require divisor != 0
  claim if normal.abs() <= divisor.abs() << 23 {
    result is some(found) and found == (normal << nearness_bits) / divisor
  }

  size = try normal.abs().mul_div(1 << nearness_bits, divisor.abs(), :floor)
  prove size == (normal.abs() << nearness_bits) / divisor.abs()
  if (normal < 0) == (divisor < 0) { size } else { -size }
}

inline fn Gradient.along(self, axis: Axis) -> i128 {
  (@x * axis.x + @y * axis.y + @z * axis.z) >> 30
}

// Six times the signed volume of the pyramid that has the triangle as its base and the eye at its
// tip.
pub fn volume(corners: [Offset; 3]) -> Volume {
  claim result == exact_volume(corners[0], corners[1], corners[2])

  normal_of(corners).dot(corners[0])
}

const max_area: i128 = 8 * i128(max_reach) * max_reach
const max_volume: i128 = 3 * max_area * max_reach

pub type Volume = i128 where -max_volume <= it <= max_volume
type Area = i128 where -max_area <= it <= max_area
data Normal { x: Area, y: Area, z: Area }

fn normal_of(corners: [Offset; 3]) -> Normal {
  [a, b, c] = corners
  Normal {
    x: i128(b.y - a.y) * (c.z - a.z) - i128(b.z - a.z) * (c.y - a.y),
    y: i128(b.z - a.z) * (c.x - a.x) - i128(b.x - a.x) * (c.z - a.z),
    z: i128(b.x - a.x) * (c.y - a.y) - i128(b.y - a.y) * (c.x - a.x),
  }
}

inline fn Normal.dot(self, offset: Offset) -> Volume {
  @x * offset.x + @y * offset.y + @z * offset.z
}

proof fn slope_fits(normal: ExactVector, volume: Int, axis: Axis, view: View) {
  require not is_edge_on(normal, volume, view)
  claim normal.largest() <= volume.abs() << 23
  claim exact_gradient(normal, volume).along(axis).abs() <= max_slope * view.focal_length

  part_fits(normal.x, volume, axis.x, view.focal_length)
  part_fits(normal.y, volume, axis.y, view.focal_length)
  part_fits(normal.z, volume, axis.z, view.focal_length)
}

proof fn part_fits(normal: Int, volume: Int, factor: pose.Fraction, focal_length: Int) {
  require volume != 0, normal.abs() <= volume.abs() * focal_length * 128

  spec part = (normal << nearness_bits) / volume
  claim (part * factor).abs() <= focal_length << 87

  prove part.abs() <= focal_length << 57
}
