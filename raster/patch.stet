// Divides a mesh into patches, which are small enough to be transformed in vector registers.

must not panic

import ./mesh { Triangle, Vertex }
import ./pose { Position }
import ./rows { Block, BlockLane, block_lanes }

pub type Corner = u8 where it < block_lanes

// Up to a block of consecutive triangles, with their own copy of up to a block of vertices. Spare
// lanes repeat the first vertex, and spare triangles have it for all their corners.
pub data Patch {
  x: Block<i32>,
  y: Block<i32>,
  z: Block<i32>,
  corners: [Block<Corner>; 3],
  first_triangle: Size,
}

pub inline fn Patch.vertex(self, lane: BlockLane) -> Position {
  Position { x: @x[lane], y: @y[lane], z: @z[lane] }
}

// Whether each lane is one of so many triangles, or else is spare.
pub spec fn Patch.is_among(self, count: Int) -> Bool {
  every lane in 0..block_lanes { @first_triangle + lane < count or @is_spare(lane) }
}

pub spec fn Patch.is_spare(self, lane: BlockLane) -> Bool {
  @corners[0][lane] == 0 and @corners[1][lane] == 0 and @corners[2][lane] == 0
}

pub fn patches_of(vertices: [Vertex], triangles: [Triangle]) -> List<Patch> {
  proved require every triangle in triangles { triangle.all(corner => corner < vertices.size) }
  claim every patch in result { patch.is_among(triangles.size) }

  var patches = List<Patch>(), draft = Draft {}
  for at, triangle in triangles {
    corners = [
      vertices[triangle[0]].position,
      vertices[triangle[1]].position,
      vertices[triangle[2]].position,
    ]
    if draft.add(at, corners) { continue }

    patches.push(draft.patch)
    draft = Draft {}
    _ = draft.add(at, corners)  // One triangle always fits.
  }

  if draft.triangle_count > 0 { patches.push(draft.patch) }
  patches
}

type LaneCount = Int where 0 <= it <= block_lanes

const zeros: Block<i32> = [0; block_lanes]

// A patch that's being filled.
data Draft {
  patch: Patch = Patch {
    x: zeros,
    y: zeros,
    z: zeros,
    corners: [[0; block_lanes]; 3],
    first_triangle: 0,
  },
  vertex_count: LaneCount = 0,
  triangle_count: LaneCount = 0,
}

// Whether its last triangle is the one before this.
spec fn Draft.is_up_to(self, number: Int) -> Bool {
  (@triangle_count == 0 or @patch.first_triangle + @triangle_count == number)
    and every lane in @triangle_count..block_lanes { @patch.is_spare(lane) }
}

// Returns false if there's no room. That may leave a vertex that no triangle uses.
fn Draft.add(edit self, number: Size, corners: [Position; 3]) -> Bool {
  proved require @is_up_to(number)
  claim @is_up_to(number + Int(result))
  claim result or old @vertex_count > 0 or old @triangle_count > 0

  lane = @triangle_count
  if lane == block_lanes { return false }
  if lane == 0 {
    @patch.first_triangle = number
    (@patch.x, @patch.y, @patch.z) =
      ([corners[0].x; block_lanes], [corners[0].y; block_lanes], [corners[0].z; block_lanes])
  }

  a = @corner_at(corners[0]) else return false
  b = @corner_at(corners[1]) else return false
  c = @corner_at(corners[2]) else return false
  (@patch.corners[0][lane], @patch.corners[1][lane], @patch.corners[2][lane]) = (a, b, c)
  @triangle_count = lane + 1
  true
}

// Vertices in the same place share a lane, whatever their texture coordinates and light.
fn Draft.corner_at(edit self, position: Position) -> Corner? {
  count = @vertex_count
  for lane in reverse 0..count {
    if @patch.vertex(lane) == position { return u8(lane) }
  }

  if count == block_lanes { return none }
  (@patch.x[count], @patch.y[count], @patch.z[count]) = (position.x, position.y, position.z)
  @vertex_count = count + 1
  u8(count)
}
