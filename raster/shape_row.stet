// Eight of a tile's triangles side by side.

import ./batch { Piece }
import ./mesh { Object }
import ./outline { Point }
import ./placing { fits_lanes }
import ./rows { BlockLane, Lane, Row, high_of, lanes, low_of }
import ./view { Offset, View, is_close }

// As in `Placed`.
pub data CornerRow { points: Row<Int>, grounds: Row<Int>, heights: Row<Int> }

pub inline fn CornerRow.point(self, lane: Lane) -> Point {
  Point { x: low_of(@points[lane]), y: high_of(@points[lane]) }
}

pub inline fn CornerRow.offset(self, lane: Lane) -> Offset {
  Offset { x: low_of(@grounds[lane]), y: high_of(@grounds[lane]), z: low_of(@heights[lane]) }
}

pub spec fn CornerRow.is_point(self, lane: Lane) -> Bool { is_on_grid(@points[lane]) }

pub spec fn is_on_grid(both: Int) -> Bool {
  -1 << 23 <= i32.wrap(both) <= 1 << 23 and -1 << 23 <= both >> 32 <= 1 << 23
}

pub spec fn point_of(both: Int) -> Point {
  require is_on_grid(both)

  Point { x: i32.wrap(both), y: i32(both >> 32) }
}

pub spec fn CornerRow.is_close(self, lane: Lane) -> Bool {
  is_close(low_of(@grounds[lane]), high_of(@grounds[lane]), @heights[lane])
}

// A shape that was drawn from an outline has all its corners at the eye.
pub data ShapeRow { corners: [CornerRow; 3], objects: Row<Size>, triangles: Row<Size> }

const no_corners = CornerRow { points: [0; lanes], grounds: [0; lanes], heights: [0; lanes] }
pub const blank = ShapeRow { corners: [no_corners; 3], objects: [0; lanes], triangles: [0; lanes] }

pub spec fn do_fit_lanes(corners: [CornerRow; 3], lane: Lane, view: View) -> Bool {
  every k in 0..3 {
    fits_lanes(corners[k].points[lane], corners[k].grounds[lane], corners[k].heights[lane], view)
  }
}

pub spec fn ShapeRow.is_triangle(self, lane: Lane, objects: [Object]) -> Bool {
  @objects[lane] < objects.size and @triangles[lane] < objects[@objects[lane]].mesh.triangles.size
}

// Even spare lanes have to fit, since they're worked on with the rest.
pub spec fn do_all_fit(shapes: [ShapeRow], view: View) -> Bool {
  every group in shapes {
    every lane in 0..lanes { do_fit_lanes(group.corners, lane, view) }
  }
}

pub spec fn are_triangles(shapes: [ShapeRow], count: Int, objects: [Object]) -> Bool {
  count <= shapes.size * lanes
    and every k in 0..count { shapes[k / lanes].is_triangle(k % lanes, objects) }
}

pub spec fn ShapeRow.is_like(self, lane: Lane, other: ShapeRow, from: Lane) -> Bool {
  @objects[lane] == other.objects[from]
    and @triangles[lane] == other.triangles[from]
    and every k in 0..3 {
      @corners[k].points[lane] == other.corners[k].points[from]
        and @corners[k].grounds[lane] == other.corners[k].grounds[from]
        and @corners[k].heights[lane] == other.corners[k].heights[from]
    }
}

// `from` is the triangle's lane in its piece.
pub inline fn ShapeRow.set(edit self, lane: Lane, piece: Piece, from: BlockLane) {
  proved require piece.first_triangle + from < 1 << 56
  claim every other in 0..lanes { other == lane or @is_like(other, old self, other) }
  claim @objects[lane] == piece.object and @triangles[lane] == piece.first_triangle + from
  claim every k in 0..3 {
    (corner, vertex) = (@corners[k], piece.corners[k][from])
    if has_bit(piece.outlined, from) {
      corner.points[lane] == 0 and corner.grounds[lane] == 0 and corner.heights[lane] == 0
    } else {
      corner.points[lane] == piece.placed.points[vertex]
        and corner.grounds[lane] == piece.placed.grounds[vertex]
        and corner.heights[lane] == piece.placed.heights[vertex]
    }
  }

  for k in 0..3 {
    vertex = piece.corners[k][from]
    @corners[k].points[lane] = piece.placed.points[vertex]
    @corners[k].grounds[lane] = piece.placed.grounds[vertex]
    @corners[k].heights[lane] = piece.placed.heights[vertex]
  }

  (@objects[lane], @triangles[lane]) = (piece.object, piece.first_triangle + from)
  if piece.is_outlined(from) { @forget_corners(lane) }
}

fn ShapeRow.forget_corners(edit self, lane: Lane) {
  for edit corner in @corners {
    (corner.points[lane], corner.grounds[lane], corner.heights[lane]) = (0, 0, 0)
  }
}

pub inline fn ShapeRow.copy_lane(edit self, lane: Lane, other: ShapeRow, from: Lane) {
  claim @is_like(lane, other, from)
  claim every k in 0..lanes { k == lane or @is_like(k, old self, k) }

  for k in 0..3 {
    @corners[k].points[lane] = other.corners[k].points[from]
    @corners[k].grounds[lane] = other.corners[k].grounds[from]
    @corners[k].heights[lane] = other.corners[k].heights[from]
  }

  (@objects[lane], @triangles[lane]) = (other.objects[from], other.triangles[from])
}

// Copies one of a list's shapes over another.
pub fn move(
  edit shapes: [ShapeRow],
  from: Size,
  to: Size,
  count: ProofOnly<Int>,
  _objects: [Object],
  _view: View,
) {
  require to <= from < shapes.size * lanes
  proved require from < count, do_all_fit(shapes, _view), are_triangles(shapes, count, _objects)
  claim do_all_fit(shapes, _view) and are_triangles(shapes, count, _objects)

  source = shapes[from / lanes]
  prove do_fit_lanes(source.corners, from % lanes, _view)
    and source.is_triangle(from % lanes, _objects)
  shapes[to / lanes].copy_lane(to % lanes, source, from % lanes)
  prove every lane in 0..lanes { do_fit_lanes(shapes[to / lanes].corners, lane, _view) }
}
