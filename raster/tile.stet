// The third stage of a frame, which fills a tile. It first finds the nearest shape at each pixel,
// and only then colours the pixels in, so nothing that's hidden is ever textured.

import ./depth { Nearness }
import ./batch { Batch, Source }
import ./colour { Colour }
import ./depth_buffer { DepthBuffer, first_rank, rank_bits, rank_of, stencil_of }
import ./geometry { Geometry }
import ./grid { Grid }
import ./mesh { Object }
import ./outline { Rect, twice_area }
import ./rows { lanes }
import ./sky { Haze }
import ./strip { Strip, strip_size }
import ./surface { Surface }
import ./triple { map_three }
import ./view { View }

// All that the earlier stages know about a frame.
pub data Frame {
  view: View,
  haze: Haze,
  grid: Grid,
  objects: [Object],
  geometry: read Geometry,
  batches: [Batch],
}

// A shape that was drawn in this tile. It only gets a surface once it's known to be seen.
data Owner { source: Source, surface: Size? = none }

// One worker's buffers, which it uses for each of its tiles in turn.
pub type Canvas {
  buffer: DepthBuffer,
  owners: List<Owner> = [],  // From the first rank down.
  surfaces: List<Surface> = [],
  strip: Strip = Strip(),
}

pub fn Canvas.new() -> Canvas { Canvas { buffer: DepthBuffer() } }

// `pixels` is the band's own rows of the image.
pub fn Canvas.fill_band(edit self, band: Int, frame: Frame, edit pixels: [Colour]) {
  for column in 0..frame.grid.columns {
    @fill(band * frame.grid.columns + column, frame, edit pixels)
  }
}

fn Canvas.fill(edit self, tile: Int, frame: Frame, edit pixels: [Colour]) {
  area = frame.grid.area_of(tile)
  @buffer.clear()
  @owners.clear()
  @surfaces.clear()

  // The batches and their bins are in submission order, and only a nearer shape takes a pixel.
  for batch in frame.batches {
    bin = batch.bin(tile)
    for k, index in bin {
      if bin.get(k + 4) is some(later) { batch.shapes.prefetch(later) }
      shape = batch.shapes[index]
      if @owners.size == first_rank { @forget_hidden() }
      rank = first_rank - @owners.size
      @owners.push(Owner { source: shape.source })

      corners = batch.corners_of(shape)
      part = shape.area.within(area)
      if corners is [a, b, c] {
        winding = twice_area(a, b, c)
        if not shape.sides.show(winding) { continue }
        facing = if winding > 0 { [a, b, c] } else { [a, c, b] }
        if stencil_of(facing, shape.depth, rank, part, area) is some(stencil) {
          @buffer.draw_triangle(stencil)
          continue
        }
      }

      @buffer.draw_outline(corners, shape.sides, shape.depth, rank, part, area)
    }
  }

  @colour_in(area, frame, edit pixels)
}

// Frees the ranks of the shapes that have no pixels. A tile has fewer pixels than there are ranks.
fn Canvas.forget_hidden(edit self) {
  var is_seen = [false; first_rank + 1], ranks = [0; first_rank + 1], kept = 0
  @buffer.rerank(rank => {
    is_seen[rank] = true
    rank
  })

  for k in 0..@owners.size {
    if not is_seen[first_rank - k] { continue }
    ranks[first_rank - k] = first_rank - kept
    @owners[kept] = @owners[k]
    kept += 1
  }

  @owners.truncate(kept)
  @buffer.rerank(rank => ranks[rank])
}

fn Canvas.colour_in(edit self, area: Rect, frame: Frame, edit pixels: [Colour]) {
  var all_depths: [Nearness; strip_size] = [0; strip_size], ranks = [0; strip_size]
  for y in area.top..area.bottom {
    for left in area.left..area.right by strip_size {
      count = min(strip_size, area.right - left)
      for k in 0..count {
        key = @buffer.keys[k / lanes][y - area.top][k % lanes]
        (all_depths[k], ranks[k]) = (key >> rank_bits, rank_of(key))
      }

      (depths, owned_by) = (all_depths[..count], ranks[..count])
      var from = 0
      while from < owned_by.size {
        var to = from + 1
        while to < owned_by.size and owned_by[to] == owned_by[from] { to += 1 }
        if owned_by[from] == 0 {
          @strip.set_sky(from, to)
        } else {
          edit owner = @owners[first_rank - owned_by[from]]
          surface = owner.surface else @surfaces.size
          if surface == @surfaces.size {
            @surfaces.push(surface_of(owner.source, frame))
            owner.surface = surface
          }

          texture = frame.objects[owner.source.object].texture
          @strip.set(from, to, left, y, depths, @surfaces[surface], texture, frame.haze)
        }

        from = to
      }

      first = (y - area.top) * frame.grid.width + left
      @strip.finish(frame.haze, edit pixels[first..first + count])
    }
  }
}

fn surface_of(source: Source, frame: Frame) -> Surface {
  object = frame.objects[source.object]
  placed = frame.geometry.vertices_from(source.object)
  triangle = object.mesh.triangles[source.triangle]
  vertices = map_three(triangle, at => object.mesh.vertices[at])
  Surface(vertices, map_three(triangle, at => placed[at].offset), object.texture, frame.view)
}
