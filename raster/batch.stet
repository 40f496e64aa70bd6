// The second stage of a frame, which clips and snaps triangles, and sorts them into tiles.

import ./clip { Clipper }
import ./depth { DepthPlane }
import ./geometry { Geometry, Placed }
import ./grid { Grid }
import ./mesh { Object }
import ./outline { Point, Rect, Sides, bounds, twice_area }
import ./triple { map_three }
import ./view { View }

// Where a triangle came from: its object, and its position in that object's mesh.
pub data Source { object: Size, triangle: Size }

// What's left of a triangle on the screen.
pub data Shape {
  source: Source,
  sides: Sides,
  first_corner: Size,
  corner_count: u8,
  area: Rect,
  depth: DepthPlane,
}

// The shapes of consecutive triangles, which one worker sets up. Its lists are used again each
// frame.
pub type Batch {
  pub readonly shapes: List<Shape> = [],
  corners: List<Point> = [],
  binned: List<Size> = [],  // Positions in `shapes`, by tile and then in submission order.
  // Where each tile's begin in `binned`, and where the last one's end.
  bin_starts: List<Size> = [],
  clipper: Clipper = Clipper(),
}

pub fn Batch.new() -> Batch { Batch {} }

// Replaces the batch with the frame's triangles from..to.
pub fn Batch.set_up(
  edit self,
  from: Int,
  to: Int,
  objects: [Object],
  geometry: Geometry,
  view: View,
  grid: Grid,
) {
  @shapes.clear()
  @corners.clear()
  geometry.triangles.each_part(from, to, (object, first, end) => {
    placed = geometry.vertices_from(object)
    triangles = objects[object].mesh.triangles
    for triangle in first..end {
      [a, b, c] = triangles[triangle]
      @add(
        Source { object, triangle },
        objects[object].sides,
        placed[a],
        placed[b],
        placed[c],
        view,
      )
    }
  })

  @sort_into_tiles(grid)
}

inline fn Batch.add(
  edit self,
  source: Source,
  sides: Sides,
  a: Placed,
  b: Placed,
  c: Placed,
  view: View,
) {
  if (a.outcode & b.outcode & c.outcode) != 0 { return }

  first_corner = @corners.size
  var area: Rect? = none
  if a.point is some(p) and b.point is some(q) and c.point is some(r) {
    if not sides.show(twice_area(p, q, r)) { return }
    area = bounds([p, q, r], view.width, view.height)
    @corners.extend([p, q, r])
  } else {
    triangle = map_three([a.offset, b.offset, c.offset], offset => view.to_clip(offset))
    @clipper.add_outline(triangle, view, edit @corners)
    area = bounds(@corners[first_corner..], view.width, view.height)
  }

  if area is some(found) {
    corner_count = u8(@corners.size - first_corner)
    depth = DepthPlane([a.offset, b.offset, c.offset], [a.ahead, b.ahead, c.ahead], view)
    @shapes.push(Shape { source, sides, first_corner, corner_count, area: found, depth })
  } else {
    @corners.truncate(first_corner)
  }
}

// A counting sort. Each bin is filled from its end, with the last shape first.
fn Batch.sort_into_tiles(edit self, grid: Grid) {
  @bin_starts.clear()
  @bin_starts.grow_to(grid.tile_count() + 1, 0)
  for shape in @shapes {
    grid.each_tile_in(shape.area, tile => { @bin_starts[tile] += 1 })
  }

  var total: Size = 0
  for edit start in @bin_starts {
    total += start
    start = total
  }

  @binned.grow_to(total, 0)
  for index, shape in reverse @shapes {
    grid.each_tile_in(shape.area, tile => {
      @bin_starts[tile] -= 1
      @binned[@bin_starts[tile]] = index
    })
  }
}

// The positions of the shapes that may touch a tile, in submission order.
pub fn Batch.bin(self, tile: Int) -> [Size] { @binned[@bin_starts[tile]..@bin_starts[tile + 1]] }

pub fn Batch.corners_of(self, shape: Shape) -> [Point] {
  from self

  @corners[shape.first_corner..shape.first_corner + shape.corner_count]
}
