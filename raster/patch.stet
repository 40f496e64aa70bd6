// Divides a mesh into patches, which are small enough to be transformed in vector registers.

import ./pose { Position }
import ./rows { Block, BlockLane, block, block_lanes }

pub type Corner = u8 where it < block_lanes

// Up to a block of consecutive triangles, with their own copy of up to a block of vertices. Spare
// lanes repeat the first vertex, and spare triangles have it for all their corners.
pub data Patch {
  x: Block<i32>,
  y: Block<i32>,
  z: Block<i32>,
  corners: [Block<Corner>; 3],
  first_triangle: Size,
}

pub inline fn Patch.vertex(self, lane: BlockLane) -> Position {
  Position { x: @x[lane], y: @y[lane], z: @z[lane] }
}

pub fn patches_of(triangles: [[u32; 3]], position_of: fn(u32) -> Position) -> List<Patch> {
  var patches = List<Patch>(), vertices = List<u32>(), first = 0
  while first < triangles.size {
    decreases triangles.size - first

    var corners: [Block<Corner>; 3] = [[0; block_lanes]; 3], count = 0
    vertices.clear()
    for triangle in triangles[first..].first_items(block_lanes) {
      before = vertices.size
      for vertex in triangle { vertices.push_unique(vertex) }
      if vertices.size > block_lanes {
        vertices.truncate(before)
        break
      }

      for k, vertex in triangle {
        corners[k][count] = u8(vertices.find(vertex) else panic("it was just added"))
      }

      count += 1
    }

    vertices.grow_to(block_lanes, vertices[0])
    patches.push(Patch {
      x: block(k => position_of(vertices[k]).x),
      y: block(k => position_of(vertices[k]).y),
      z: block(k => position_of(vertices[k]).z),
      corners,
      first_triangle: first,
    })

    first += count
  }

  patches
}
