// The camera, and the fixed-point transform from a mesh's vertices to clip space.

must not panic

import ./pose { Axes, Axis, Pose, Position, axes_of, one }
import ./sizing { Extent, SizedPosition }

// An image's width or height, in pixels.
pub type Side = Int where 1 <= it <= 16_384

// In pixels. Half the image's width gives a field of view of 90 degrees.
pub type FocalLength = Int where 1 <= it <= 65_536

pub type NearDistance = Int where 1 <= it < 1 << 31

pub data Camera {
  pose: Pose,
  focal_length: FocalLength,
  near: NearDistance = 100,  // Nothing is drawn that's less than this far ahead.
}

// A turned vertex is within about 3 * 2^39 of its object on each axis, which is within 2^32 of the
// eye.
const max_turned = 3 * ((1 << 39) + (1 << 31))
pub const max_reach = max_turned + (1 << 32)
pub type Reach = Int where -max_reach <= it <= max_reach

// A place relative to the eye, along the world's axes.
pub data Offset { x: Reach, y: Reach, z: Reach }

// Lanes take offsets that are under this, so that the difference of two fits in 32 bits.
pub const close_bits = 30

pub spec fn is_close(x: Int, y: Int, z: Int) -> Bool {
  -1 << close_bits < x < 1 << close_bits
    and -1 << close_bits < y < 1 << close_bits
    and -1 << close_bits < z < 1 << close_bits
}

pub inline fn is_far(x: Reach, y: Reach, z: Reach) -> Bool {
  claim result == not is_close(x, y, z)

  (x.abs() | y.abs() | z.abs()) >= 1 << close_bits
}

// Clip space has this many bits below the world's unit.
pub const clip_bits = 24

// Triangles are clipped 2^14 pixels from the middle of the image, well outside the largest one.
pub const guard_bits = 14

pub type ClipValue = i128 where -1 << 69 < it < 1 << 69

// w is the distance ahead of the eye. x / w and y / w run from -1 to 1 across the guard band, to
// the right and downward.
pub data ClipPoint { x: ClipValue, y: ClipValue, w: ClipValue }

// Lanes can hold these, and the product of two fits in an i128.
pub const narrow_bits = 61
pub type NarrowValue = Int where -1 << narrow_bits < it < 1 << narrow_bits
pub data NarrowPoint { x: NarrowValue, y: NarrowValue, w: NarrowValue }

pub spec fn NarrowPoint.widened(self) -> ClipPoint { ClipPoint { x: @x, y: @y, w: @w } }

type Factor = Int where -1 << 26 <= it <= 1 << 26
data MatrixRow { x: Factor, y: Factor, z: Factor }

// A camera that's ready to draw an image of some size.
pub type View {
  pub readonly width: Side,
  pub readonly height: Side,
  pub readonly focal_length: FocalLength,
  pub readonly near: NearDistance,
  pub readonly axes: Axes,
  eye: Position,
  to_x: MatrixRow,
  to_y: MatrixRow,
  to_w: MatrixRow,
}

pub fn View.new(camera: Camera, width: Side, height: Side) -> View {
  axes = axes_of(camera.pose)
  View {
    width,
    height,
    focal_length: camera.focal_length,
    near: camera.near,
    axes,
    eye: camera.pose.position,
    to_x: matrix_row(axes.right, camera.focal_length),
    to_y: matrix_row(axes.up, -camera.focal_length),
    to_w: matrix_row(axes.forward, 1 << guard_bits),
  }
}

fn matrix_row(axis: Axis, scale: Int) -> MatrixRow {
  require -65_536 <= scale <= 65_536

  divisor = one << guard_bits >> clip_bits
  MatrixRow {
    x: axis.x * scale / divisor,
    y: axis.y * scale / divisor,
    z: axis.z * scale / divisor,
  }
}

// Places a vertex of an object, to the nearest unit. That's exact if the object is turned only by
// right angles, so separate meshes can share an edge.
pub inline fn View.offset_of(self, vertex: SizedPosition, origin: Position, axes: Axes) -> Offset {
  Axes { right, forward, up } = axes
  Offset {
    x: turn(vertex, Axis { x: right.x, y: forward.x, z: up.x }) + origin.x - @eye.x,
    y: turn(vertex, Axis { x: right.y, y: forward.y, z: up.y }) + origin.y - @eye.y,
    z: turn(vertex, Axis { x: right.z, y: forward.z, z: up.z }) + origin.z - @eye.z,
  }
}

type Turned = Int where -max_turned <= it <= max_turned

// Lanes multiply 32 bits, so each coordinate is split into two signed halves.
inline fn turn(vertex: SizedPosition, along: Axis) -> Turned {
  claim result == (along.x * vertex.x + along.y * vertex.y + along.z * vertex.z + one / 2) >> 30

  (x, y, z) = (Int(i32(along.x)), Int(i32(along.y)), Int(i32(along.z)))
  low = x * i32.wrap(vertex.x) + y * i32.wrap(vertex.y) + z * i32.wrap(vertex.z)
  high = x * high_half(vertex.x) + y * high_half(vertex.y) + z * high_half(vertex.z)
  4 * high + ((low + one / 2) >> 30)
}

type HighHalf = i32 where -128 <= it <= 128

// This is 0 for any i32, and so at a mesh's natural size.
inline fn high_half(coordinate: Extent) -> HighHalf { i32((coordinate + (1 << 31)) >> 32) }

// Nothing is rounded here, so a straight edge stays straight however close it comes.
pub fn View.to_clip(self, offset: Offset) -> ClipPoint {
  ClipPoint { x: @to_x.times(offset), y: @to_y.times(offset), w: @to_w.times(offset) }
}

// The same for an offset that fits in 32 bits, and meaningless for any other.
pub inline fn View.close_to_clip(self, x: Int, y: Int, z: Int) -> NarrowPoint {
  claim if max(x.abs(), max(y.abs(), z.abs())) < 1 << 31 {
    result.widened() == @to_clip(Offset { x, y, z })
  }

  claim if is_close(x, y, z) {
    max(result.x.abs(), max(result.y.abs(), result.w.abs())) < 1 << 58
  }

  at = Position { x: i32.wrap(x), y: i32.wrap(y), z: i32.wrap(z) }
  NarrowPoint { x: @to_x.times_close(at), y: @to_y.times_close(at), w: @to_w.times_close(at) }
}

inline fn MatrixRow.times_close(self, at: Position) -> NarrowValue {
  Int(i32(@x)) * at.x + Int(i32(@y)) * at.y + Int(i32(@z)) * at.z
}

fn MatrixRow.times(self, offset: Offset) -> ClipValue {
  i128(@x) * offset.x + i128(@y) * offset.y + i128(@z) * offset.z
}
