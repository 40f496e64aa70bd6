// One of a piece's triangles, as the first stage left it. That's either an outline, or three of the
// piece's lanes.

import ./batch { Batch, Piece }
import ./depth { DepthPlane, SurfaceNearness, nearest_of }
import ./mesh { Object }
import ./outline { Point }
import ./pose { axes_of }
import ./rows { BlockLane, high_of, low_of }
import ./surface { Surface }
import ./triple { map_three }
import ./view { ClipValue, Offset, View }

pub data PieceTriangle { batch: read Batch, piece: read Piece, lane: BlockLane }

// Whether it's one that can be seen.
pub spec fn PieceTriangle.suits(self, objects: [Object], view: View) -> Bool {
  @piece.suits(objects, view) and @piece.bounds.right[@lane] > 0 and @has_outlines()
}

pub spec fn PieceTriangle.has_outlines(self) -> Bool {
  @batch.has_corners() and @batch.has_outlines_of(@piece)
}

// What it takes to draw a triangle by itself. The corners are as they were snapped or clipped.
pub data Figure { corners: List<Point>, depth: DepthPlane, surface: Surface }

pub fn PieceTriangle.figure(self, objects: [Object], view: View) -> Figure {
  proved require @suits(objects, view)

  // A triangle is skipped by `nearest` before it has a figure. If its plane came any nearer than
  // that, layers that show would be lost.
  claim result.depth.nearest == @nearest(view)

  object = objects[@piece.object]
  vertices = object.mesh.vertices_of(@piece.first_triangle + @lane)
  if @piece.is_outlined(@lane) {
    shape = @batch.outline_of(@piece, @lane)
    offsets = object.offsets_of(map_three(vertices, it => it.position), axes_of(object.pose), view)
    surface = Surface(vertices, offsets, object.texture, view)
    return Figure { corners: copy @batch.corners_of(shape), depth: shape.depth, surface }
  }

  var corners = List<Point>()
  for k in 0..3 {
    both = @piece.placed.points[@piece.corners[k][@lane]]
    corners.push(Point { x: low_of(both), y: high_of(both) })
  }

  offsets = @placed_offsets()
  surface = Surface(vertices, offsets, object.texture, view)
  Figure { corners, depth: DepthPlane(offsets, view), surface }
}

// No pixel of it is nearer than this, which takes far less work than its figure.
pub inline fn PieceTriangle.nearest(self, view: View) -> SurfaceNearness {
  proved require @has_outlines()

  if @piece.is_outlined(@lane) { return @batch.outline_of(@piece, @lane).depth.nearest }

  // Corners that fit in lanes are close, so these are the same as `depth.ahead_of` gives.
  ahead = map_three(@placed_offsets(), it => ClipValue(view.close_to_clip(it.x, it.y, it.z).w))
  nearest_of(ahead, view)
}

// These are meaningless if it has an outline.
inline fn PieceTriangle.placed_offsets(self) -> [Offset; 3] {
  map_three(@piece.corners, at => @piece.placed.offset(at[@lane]))
}
