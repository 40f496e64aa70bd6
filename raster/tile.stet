// The third stage of a frame, which fills a tile. It first finds the nearest shape at each pixel,
// and only then colours the pixels in, so nothing that's hidden is ever textured.

import ./batch { Batch, Source }
import ./colour { Colour }
import ./depth_buffer { DepthBuffer }
import ./geometry { Geometry }
import ./grid { Grid, max_tile_height, max_tile_width }
import ./mesh { Object }
import ./outline { Rect }
import ./sky { Haze }
import ./strip { Strip, strip_size }
import ./surface { Surface }
import ./triple { map_three }
import ./view { View }

// All that the earlier stages know about a frame.
pub data Frame {
  view: View,
  haze: Haze,
  grid: Grid,
  objects: [Object],
  geometry: read Geometry,
  batches: [Batch],
}

// A shape that was drawn in this tile. It only gets a surface once it's known to be seen.
data Owner { source: Source, surface: Size? = none }

// One worker's buffers, which it uses for each of its tiles in turn.
pub type Canvas {
  buffer: DepthBuffer,  // Its owners count from 1.
  owners: List<Owner> = [],
  surfaces: List<Surface> = [],
  strip: Strip = Strip(),
}

pub fn Canvas.new() -> Canvas {
  Canvas { buffer: DepthBuffer(max_tile_width, max_tile_height) }
}

// `pixels` is the band's own rows of the image.
pub fn Canvas.fill_band(edit self, band: Int, frame: Frame, edit pixels: [Colour]) {
  for column in 0..frame.grid.columns {
    @fill(band * frame.grid.columns + column, frame, edit pixels)
  }
}

fn Canvas.fill(edit self, tile: Int, frame: Frame, edit pixels: [Colour]) {
  area = frame.grid.area_of(tile)
  @buffer.clear()
  @owners.clear()
  @surfaces.clear()

  // The batches and their bins are in submission order, and only a nearer shape takes a pixel.
  for batch in frame.batches {
    bin = batch.bin(tile)
    for k, index in bin {
      if bin.get(k + 4) is some(later) { batch.shapes.prefetch(later) }
      shape = batch.shapes[index]
      @owners.push(Owner { source: shape.source })
      @buffer.draw(
        batch.corners_of(shape),
        shape.sides,
        shape.area,
        shape.depth,
        @owners.size,
        area,
      )
    }
  }

  @colour_in(area, frame, edit pixels)
}

fn Canvas.colour_in(edit self, area: Rect, frame: Frame, edit pixels: [Colour]) {
  for y in area.top..area.bottom {
    for left in area.left..area.right by strip_size {
      count = min(strip_size, area.right - left)
      start = (y - area.top) * @buffer.stride() + left - area.left
      (depths, owned_by) =
        (@buffer.depths[start..start + count], @buffer.owners[start..start + count])

      var from = 0
      while from < owned_by.size {
        var to = from + 1
        while to < owned_by.size and owned_by[to] == owned_by[from] { to += 1 }
        if owned_by[from] == 0 {
          @strip.set_sky(from, to)
        } else {
          edit owner = @owners[owned_by[from] - 1]
          surface = owner.surface else @surfaces.size
          if surface == @surfaces.size {
            @surfaces.push(surface_of(owner.source, frame))
            owner.surface = surface
          }

          texture = frame.objects[owner.source.object].texture
          @strip.set(from, to, left, y, depths, @surfaces[surface], texture, frame.haze)
        }

        from = to
      }

      first = (y - area.top) * frame.grid.width + left
      @strip.finish(frame.haze, edit pixels[first..first + count])
    }
  }
}

fn surface_of(source: Source, frame: Frame) -> Surface {
  object = frame.objects[source.object]
  placed = frame.geometry.vertices_from(source.object)
  triangle = object.mesh.triangles[source.triangle]
  vertices = map_three(triangle, at => object.mesh.vertices[at])
  Surface(vertices, map_three(triangle, at => placed[at].offset), object.texture, frame.view)
}
