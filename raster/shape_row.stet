// Eight of a tile's triangles side by side.

import ./batch { Piece }
import ./outline { Point }
import ./rows { BlockLane, Lane, Row, high_of, lanes, low_of }
import ./view { Offset, is_close }

// As in `Placed`.
pub data CornerRow { points: Row<Int>, grounds: Row<Int>, heights: Row<Int> }

pub inline fn CornerRow.point(self, lane: Lane) -> Point {
  Point { x: low_of(@points[lane]), y: high_of(@points[lane]) }
}

pub inline fn CornerRow.offset(self, lane: Lane) -> Offset {
  Offset { x: low_of(@grounds[lane]), y: high_of(@grounds[lane]), z: low_of(@heights[lane]) }
}

pub spec fn CornerRow.is_point(self, lane: Lane) -> Bool { is_on_grid(@points[lane]) }

pub spec fn is_on_grid(both: Int) -> Bool {
  -1 << 23 <= i32.wrap(both) <= 1 << 23 and -1 << 23 <= both >> 32 <= 1 << 23
}

pub spec fn point_of(both: Int) -> Point {
  require is_on_grid(both)

  Point { x: i32.wrap(both), y: i32(both >> 32) }
}

pub spec fn CornerRow.is_close(self, lane: Lane) -> Bool {
  is_close(low_of(@grounds[lane]), high_of(@grounds[lane]), @heights[lane])
}

// A shape that was drawn from an outline has all its corners at the eye.
pub data ShapeRow { corners: [CornerRow; 3], objects: Row<Size>, triangles: Row<Size> }

const no_corners = CornerRow { points: [0; lanes], grounds: [0; lanes], heights: [0; lanes] }
pub const blank = ShapeRow { corners: [no_corners; 3], objects: [0; lanes], triangles: [0; lanes] }

// `from` is the triangle's lane in its piece.
pub inline fn ShapeRow.set(edit self, lane: Lane, piece: Piece, from: BlockLane) {
  for k in 0..3 {
    vertex = piece.corners[k][from]
    @corners[k].points[lane] = piece.placed.points[vertex]
    @corners[k].grounds[lane] = piece.placed.grounds[vertex]
    @corners[k].heights[lane] = piece.placed.heights[vertex]
  }

  (@objects[lane], @triangles[lane]) = (piece.object, piece.first_triangle + from)
}

pub fn ShapeRow.forget_corners(edit self, lane: Lane) {
  for edit corner in @corners {
    (corner.points[lane], corner.grounds[lane], corner.heights[lane]) = (0, 0, 0)
  }
}

pub inline fn ShapeRow.copy_lane(edit self, lane: Lane, other: ShapeRow, from: Lane) {
  for k in 0..3 {
    @corners[k].points[lane] = other.corners[k].points[from]
    @corners[k].grounds[lane] = other.corners[k].grounds[from]
    @corners[k].heights[lane] = other.corners[k].heights[from]
  }

  (@objects[lane], @triangles[lane]) = (other.objects[from], other.triangles[from])
}
