// Enlarges or shrinks a mesh's vertices, before they're turned and placed.

must not panic

import ./pose { Position }

// In 256ths of the size that a mesh was made at.
pub type ObjectSize = Int where 0 <= it <= 65_536

pub const natural_size = 256

// The largest size multiplies an i32 by 256.
pub type Extent = Int where -1 << 39 <= it < 1 << 39

// Where a vertex is once its object has a size, from the mesh's own origin.
pub data SizedPosition { x: Extent, y: Extent, z: Extent }

pub inline fn sized(vertex: Position, size: ObjectSize) -> SizedPosition {
  claim is_nearest(result.x, vertex.x, size)
    and is_nearest(result.y, vertex.y, size)
    and is_nearest(result.z, vertex.z, size)

  // No recorded flight moves, and nothing is left at size 0.
  claim if size == 256 {
    result == SizedPosition { x: vertex.x, y: vertex.y, z: vertex.z }
  }

  claim if size == 0 { result == SizedPosition { x: 0, y: 0, z: 0 } }

  SizedPosition { x: times(vertex.x, size), y: times(vertex.y, size), z: times(vertex.z, size) }
}

inline fn times(coordinate: i32, size: ObjectSize) -> Extent {
  (Int(coordinate) * i32(size) + natural_size / 2) >> 8
}

// Whether it's the whole number that's nearest to coordinate * size / 256, with halves going up.
spec fn is_nearest(found: Int, coordinate: Int, size: Int) -> Bool {
  -128 < 256 * found - coordinate * size <= 128
}
