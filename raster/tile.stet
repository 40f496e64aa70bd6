// The third stage of a frame, which fills a tile. It first finds the nearest shape at each pixel,
// and only then colours the pixels in, so nothing that's hidden is ever textured.

import ./batch { Batch, Source }
import ./colour { Colour }
import ./depth_buffer { DepthBuffer, first_rank, rank_bits, rank_of, stencil_of }
import ./geometry { Geometry }
import ./grid { Grid }
import ./mesh { Object }
import ./outline { Rect, twice_area }
import ./rows { block, lanes }
import ./sky { Haze }
import ./shader { Scene, Shader, batch_size, put }
import ./surface_row { SurfaceRow }
import ./survey { BlockNumber, Survey, corner_of }
import ./surface { Surface }
import ./triple { map_three }
import ./view { View }

// All that the earlier stages know about a frame.
pub data Frame {
  view: View,
  haze: Haze,
  grid: Grid,
  objects: [Object],
  geometry: read Geometry,
  batches: [Batch],
}

// One worker's buffers, which it uses for each of its tiles in turn.
pub type Canvas {
  buffer: DepthBuffer,
  owners: List<Source> = [],  // From the first rank down.
  survey: Survey = Survey(),
  surfaces: List<SurfaceRow> = [surface_row.blank],  // The first row is the sky's.
  slots: [u16; first_rank + 1] = [0; first_rank + 1],
  shader: Shader = Shader(),
}

pub fn Canvas.new() -> Canvas { Canvas { buffer: DepthBuffer() } }

// `pixels` is the band's own rows of the image.
pub fn Canvas.fill_band(edit self, band: Int, frame: Frame, edit pixels: [Colour]) {
  for column in 0..frame.grid.columns {
    @fill(band * frame.grid.columns + column, frame, edit pixels)
  }
}

fn Canvas.fill(edit self, tile: Int, frame: Frame, edit pixels: [Colour]) {
  area = frame.grid.area_of(tile)
  @buffer.clear()
  @owners.clear()

  // The batches and their bins are in submission order, and only a nearer shape takes a pixel.
  for batch in frame.batches {
    bin = batch.bin(tile)
    for k, index in bin {
      if bin.get(k + 4) is some(later) { batch.shapes.prefetch(later) }
      shape = batch.shapes[index]
      if @owners.size == first_rank { @forget_hidden() }
      rank = first_rank - @owners.size
      @owners.push(shape.source)

      corners = batch.corners_of(shape)
      part = shape.area.within(area)
      if corners is [a, b, c] {
        winding = twice_area(a, b, c)
        if not shape.sides.show(winding) { continue }
        facing = if winding > 0 { [a, b, c] } else { [a, c, b] }
        if stencil_of(facing, shape.depth, rank, part, area) is some(stencil) {
          @buffer.draw_triangle(stencil)
          continue
        }
      }

      @buffer.draw_outline(corners, shape.sides, shape.depth, rank, part, area)
    }
  }

  @colour_in(area, frame, edit pixels)
}

// Frees the ranks of the shapes that have no pixels. A tile has fewer pixels than there are ranks.
fn Canvas.forget_hidden(edit self) {
  var is_seen = [false; first_rank + 1], ranks = [0; first_rank + 1], kept = 0
  @buffer.rerank(rank => {
    is_seen[rank] = true
    rank
  })

  for k in 0..@owners.size {
    if not is_seen[first_rank - k] { continue }
    ranks[first_rank - k] = first_rank - kept
    @owners[kept] = @owners[k]
    kept += 1
  }

  @owners.truncate(kept)
  @buffer.rerank(rank => ranks[rank])
}

fn Canvas.colour_in(edit self, area: Rect, frame: Frame, edit pixels: [Colour]) {
  @survey.take_in(@buffer, area.right - area.left, area.bottom - area.top, frame.haze)
  @set_up_surfaces(frame)

  stride = frame.grid.width
  for number in @survey.hazed.all() {
    put(block(_ => frame.haze.colour), number, area, edit pixels, stride)
  }

  scene = Scene {
    area,
    survey: @survey,
    surfaces: @surfaces,
    slots: @slots,
    objects: frame.objects,
    haze: frame.haze,
  }

  for are_mixed in [false, true] {
    list = if are_mixed { @survey.mixed.all() } else { @survey.single.all() }
    for blocks in list.chunks(batch_size) {
      var doubts = @shader.colour(blocks, are_mixed, scene, edit pixels, stride)
      while doubts != 0 {
        colour_singly(blocks[doubts.trailing_zeros()], @buffer, @owners, area, frame, edit pixels)
        doubts &= doubts - 1
      }
    }
  }
}

// A shape only gets a surface once it's known to be seen.
fn Canvas.set_up_surfaces(edit self, frame: Frame) {
  var slot = lanes
  for k, source in @owners {
    if not @survey.take_seen(first_rank - k) { continue }
    @slots[first_rank - k] = u16(slot)
    @surfaces.grow_to(slot / lanes + 1, surface_row.blank)
    texture = frame.objects[source.object].texture
    @surfaces[slot / lanes].set(slot % lanes, surface_of(source, frame), texture, source.object)
    slot += 1
  }
}

// This is exact for any surface, but far slower than the shader.
fn colour_singly(
  number: BlockNumber,
  buffer: DepthBuffer,
  owners: [Source],
  tile: Rect,
  frame: Frame,
  edit pixels: [Colour],
) {
  (left, top) = corner_of(number)
  var last_rank = 0, surface: Surface? = none
  for y in top..min(top + 2, tile.bottom - tile.top) {
    for x in left..min(left + lanes, tile.right - tile.left) {
      key = buffer.keys[x / lanes][y][x % lanes]
      if key == 0 { continue }

      source = owners[first_rank - rank_of(key)]
      if replace(edit last_rank, rank_of(key)) != rank_of(key) {
        surface = surface_of(source, frame)
      }

      texture = frame.objects[source.object].texture
      fragment = (surface else panic("no shape has the sky's rank")).fragment_at(
        tile.left + x,
        tile.top + y,
        key >> rank_bits,
        texture,
        frame.haze,
      )
      pixels[y * frame.grid.width + tile.left + x] = fragment.colour(frame.haze)
    }
  }
}

fn surface_of(source: Source, frame: Frame) -> Surface {
  object = frame.objects[source.object]
  placed = frame.geometry.vertices_from(source.object)
  triangle = object.mesh.triangles[source.triangle]
  vertices = map_three(triangle, at => object.mesh.vertices[at])
  Surface(vertices, map_three(triangle, at => placed[at].offset), object.texture, frame.view)
}
