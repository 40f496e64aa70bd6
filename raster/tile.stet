// The third stage of a frame, which fills a tile. It first finds the nearest shape at each pixel,
// and only then colours the pixels in, so nothing that's hidden is ever textured.

import arrays
import ./batch { Batch, Shape, Source }
import ./colour { Colour }
import ./depth { Nearness }
import ./geometry { Geometry }
import ./grid { Grid }
import ./mesh { Object }
import ./outline { Point, Rect, run_from }
import ./sky { Haze }
import ./strip { Strip, strip_size }
import ./surface { Surface }
import ./view { View }

// All that the earlier stages know about a frame.
pub data Frame {
  view: View,
  haze: Haze,
  grid: Grid,
  objects: [Object],
  geometry: read Geometry,
  batches: [Batch],
}

// A shape that was drawn in this tile. It only gets a surface once it's known to be seen.
data Owner { source: Source, surface: Size? = none }

// One worker's buffers, which it uses for each of its tiles in turn.
pub type Canvas {
  stride: Size,
  depths: List<Nearness>,
  owned_by: List<Size>,  // Counts `owners` from 1, and is 0 for the sky.
  owners: List<Owner> = [],
  surfaces: List<Surface> = [],
  strip: Strip = Strip(),
}

pub fn Canvas.new(grid: Grid) -> Canvas {
  size = grid.tile_width * grid.tile_height
  Canvas { stride: grid.tile_width, depths: List.filled(size, 0), owned_by: List.filled(size, 0) }
}

// Writes the tile's rows to `pixels`, a whole tile's width apart.
pub fn Canvas.fill(edit self, tile: Int, frame: Frame, edit pixels: [Colour]) {
  area = frame.grid.area_of(tile)
  @depths.fill(0)
  @owned_by.fill(0)
  @owners.clear()
  @surfaces.clear()

  // The batches and their bins are in submission order, and only a nearer shape takes a pixel.
  for batch in frame.batches {
    for index in batch.bin(tile) {
      shape = batch.shapes[index]
      @owners.push(Owner { source: shape.source })
      @draw_runs(shape, batch.corners_of(shape), area)
    }
  }

  @colour_in(area, frame, edit pixels)
}

fn Canvas.draw_runs(edit self, shape: Shape, corners: [Point], tile: Rect) {
  area = shape.area.within(tile)
  for y in area.top..area.bottom {
    row = (y - tile.top) * @stride - tile.left
    var left = area.left
    while left < area.right {
      run = run_from(corners, left, y, area.right)
      if shape.sides.show(run.winding) {
        for x in left..run.end {
          nearness = shape.depth.at(x, y)
          if nearness > @depths[row + x] {
            @depths[row + x] = nearness
            @owned_by[row + x] = @owners.size
          }
        }
      }

      left = run.end
    }
  }
}

fn Canvas.colour_in(edit self, area: Rect, frame: Frame, edit pixels: [Colour]) {
  for y in area.top..area.bottom {
    for left in area.left..area.right by strip_size {
      start = (y - area.top) * @stride + left - area.left
      end = start + min(strip_size, area.right - left)
      (depths, owned_by) = (@depths[start..end], @owned_by[start..end])

      var from = 0
      while from < owned_by.size {
        var to = from + 1
        while to < owned_by.size and owned_by[to] == owned_by[from] { to += 1 }
        if owned_by[from] == 0 {
          @strip.set_sky(from, to)
        } else {
          edit owner = @owners[owned_by[from] - 1]
          surface = owner.surface else @surfaces.size
          if surface == @surfaces.size {
            @surfaces.push(surface_of(owner.source, frame))
            owner.surface = surface
          }

          texture = frame.objects[owner.source.object].texture
          @strip.set(from, to, left, y, depths, @surfaces[surface], texture, frame.haze)
        }

        from = to
      }

      @strip.finish(frame.haze, edit pixels[start..end])
    }
  }
}

fn surface_of(source: Source, frame: Frame) -> Surface {
  object = frame.objects[source.object]
  placed = frame.geometry.vertices_from(source.object)
  triangle = object.mesh.triangles[source.triangle]
  vertices = arrays.map(triangle, at => object.mesh.vertices[at])
  Surface(vertices, arrays.map(triangle, at => placed[at].offset), object.texture, frame.view)
}
