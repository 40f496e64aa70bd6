// The second stage of a frame, which fills a tile. It first finds the nearest shape at each pixel,
// and only then colours the pixels in, so nothing that's hidden is ever textured.

import ./batch { Batch, Piece }
import ./colour { Colour }
import ./depth_buffer { DepthBuffer, Rank, first_rank, rank_bits, rank_of }
import ./depth_row { plain_depth }
import ./grid { Grid }
import ./mesh { Object }
import ./outline { Rect, bounds }
import ./pose { axes_of }
import ./rows { BlockLane, block, block_lanes, lanes }
import ./scene { Scene }
import ./shader { Shader, put }
import ./shape_row { CornerRow, ShapeRow }
import ./sky { Haze }
import ./spans { Spans }
import ./stencil_row { StencilRow }
import ./surface { Surface }
import ./surface_row { SeenRow, SurfaceRow }
import ./survey { BlockNumber, Survey, corner_of }
import ./triple { map_three }
import ./view { View }

// All that the first stage knows about a frame.
pub data Frame { view: View, haze: Haze, grid: Grid, objects: [Object], batches: [Batch] }

// Where a piece is kept.
data Address { batch: Size, piece: Size }

// The pieces that reach a row of tiles, in submission order, and the columns that each could cover.
data Band { pieces: List<Address> = [], widths: Spans = Spans() }

// One worker's buffers, which it uses for each of its tiles in turn.
pub type Canvas {
  shapes: List<ShapeRow> = [],  // Those that reach the tile, from the first rank down.
  shape_count: Size = 0,
  buffer: DepthBuffer = DepthBuffer(),
  survey: Survey = Survey(),
  seen: List<u16> = [],  // Positions in `shapes`.
  sources: List<SeenRow> = [],
  surfaces: List<SurfaceRow> = [surface_row.blank],  // The first row is the sky's.
  slots: [u16; first_rank + 1] = [0; first_rank + 1],
  shader: Shader = Shader(),
}

// A canvas starts with room to see this many shapes in a tile, and to hide as many more.
const usual_shapes = 1024

// Lists that grew a step at a time would leave their smaller copies all over the heap.
pub inline fn Canvas.new() -> Canvas {
  var canvas = Canvas {}
  canvas.shapes.reserve(2 * usual_shapes / lanes)
  canvas.sources.reserve(usual_shapes / lanes)
  canvas.surfaces.reserve(usual_shapes / lanes)
  canvas
}

// `pixels` is the band's own rows of the image.
pub fn Canvas.fill_band(edit self, row: Int, frame: Frame, edit pixels: [Colour]) {
  band = band_of(frame.grid.area_of(0, row), frame.batches)
  for column in 0..frame.grid.columns {
    area = frame.grid.area_of(column, row)
    @buffer.clear(area)
    @draw_shapes(band, area, frame)
    @colour_in(area, frame, edit pixels)
  }
}

simd fn band_of(first_tile: Rect, batches: [Batch]) -> Band {
  var band = Band {}
  for number, batch in batches {
    batch.heights.each_overlapping(first_tile.top, first_tile.bottom, piece => {
      batch.pieces[piece].prefetch()
      band.pieces.push(Address { batch: number, piece })
      band.widths.push(batch.pieces[piece].left, batch.pieces[piece].right)
    })
  }

  band
}

// A shape's rank settles ties, so it doesn't matter that outlines are drawn before their turn.
simd fn Canvas.draw_shapes(edit self, band: Band, area: Rect, frame: Frame) {
  @shape_count = 0
  var drawn = 0
  band.widths.each_overlapping(area.left, area.right, at => {
    if @shape_count > first_rank - block_lanes {
      @draw_triangles(drawn, area, frame.view)
      @forget_hidden()
      drawn = @shape_count
    }

    @shapes.grow_to((@shape_count + block_lanes).ceil_div(lanes), shape_row.blank)
    batch = frame.batches[band.pieces[at].batch]
    piece = batch.pieces[band.pieces[at].piece]
    var found = piece.bounds.overlapping(area)
    while found != 0 {
      lane = found.trailing_zeros()
      @shapes[@shape_count / lanes].set(@shape_count % lanes, piece, lane)
      if (piece.outlined >> lane) & 1 == 1 { @draw_outline(batch, piece, lane, area, frame) }
      @shape_count += 1
      found &= found - 1
    }
  })

  @draw_triangles(drawn, area, frame.view)
}

fn Canvas.draw_outline(
  edit self,
  batch: Batch,
  piece: Piece,
  lane: BlockLane,
  tile: Rect,
  frame: Frame,
) {
  @shapes[@shape_count / lanes].forget_corners(@shape_count % lanes)
  shape = batch.outline_of(piece, lane)
  sides = frame.objects[piece.object].sides
  @buffer.draw_outline(
    batch.corners_of(shape),
    sides,
    shape.depth,
    first_rank - @shape_count,
    shape.area.within(tile),
    tile,
  )
}

// Draws the shapes from this one on.
fn Canvas.draw_triangles(edit self, from: Size, tile: Rect, view: View) {
  for first in from / lanes * lanes..@shape_count by lanes {
    corners = @shapes[first / lanes].corners
    wanted = (u32(1) << min(@shape_count - first, lanes)) - (u32(1) << max(from - first, 0))
    var left = StencilRow(corners, first_rank - first, tile, view).draw(wanted, edit @buffer)
    while left != 0 {
      lane = left.trailing_zeros()
      draw_singly(corners, lane, first_rank - first - lane, tile, view, edit @buffer)
      left &= left - 1
    }
  }
}

// This is exact for any triangle, but far slower.
fn draw_singly(
  corners: [CornerRow; 3],
  lane: rows.Lane,
  rank: Rank,
  tile: Rect,
  view: View,
  edit buffer: DepthBuffer,
) {
  points = map_three(corners, corner => corner.point(lane))
  area = (bounds(points, view.width, view.height) else return).within(tile)
  buffer.draw_outline(points, :both, plain_depth(corners, lane, view), rank, area, tile)
}

// Frees the ranks of the shapes that have no pixels. A tile has far fewer pixels than ranks.
fn Canvas.forget_hidden(edit self) {
  var is_seen = [false; first_rank + 1], ranks = [0; first_rank + 1], kept = 0
  @buffer.rerank(rank => {
    is_seen[rank] = true
    rank
  })

  for k in 0..@shape_count {
    if not is_seen[first_rank - k] { continue }
    ranks[first_rank - k] = first_rank - kept
    @shapes[kept / lanes].copy_lane(kept % lanes, @shapes[k / lanes], k % lanes)
    kept += 1
  }

  @shape_count = kept
  @buffer.rerank(rank => ranks[rank])
}

fn Canvas.colour_in(edit self, area: Rect, frame: Frame, edit pixels: [Colour]) {
  @survey.take_in(@buffer, area.right - area.left, area.bottom - area.top, frame.haze)
  @set_up_surfaces(frame)

  stride = frame.grid.width
  for number in @survey.hazed.all() {
    put(block(_ => frame.haze.colour), number, area, edit pixels, stride)
  }

  scene = Scene {
    area,
    survey: @survey,
    surfaces: @surfaces,
    slots: @slots,
    objects: frame.objects,
    haze: frame.haze,
  }

  doubts = @shader.colour(scene, edit pixels, stride)
  if not doubts.all().is_empty() { @colour_singly(doubts.all(), area, frame, edit pixels) }
}

// A shape only gets a surface once it's known to be seen.
fn Canvas.set_up_surfaces(edit self, frame: Frame) {
  @seen.grow_to(@shape_count, 0)
  var count = 0
  for k in 0..@shape_count {
    @seen[count] = u16(k)
    count += Int(@survey.take_seen(first_rank - k))
  }

  @sources.grow_to(count.ceil_div(lanes), surface_row.unseen)
  for slot, k in @seen[..count] {
    @slots[first_rank - k] = u16(lanes + slot)
    @sources[slot / lanes].set(slot % lanes, @shapes[k / lanes], k % lanes, frame.objects)
  }

  @surfaces.grow_to(count.ceil_div(lanes) + 1, surface_row.blank)
  for first in 0..count by lanes {
    source = @sources[first / lanes]
    edit surfaces = @surfaces[first / lanes + 1]
    var left = ~surfaces.set_all(source, frame.view) & ((u32(1) << min(count - first, lanes)) - 1)
    while left != 0 {
      lane = left.trailing_zeros()
      object = source.shapes.objects[lane]
      surfaces.set(
        lane,
        surface_of(source.shapes, lane, frame),
        frame.objects[object].texture,
        object,
      )
      left &= left - 1
    }
  }
}

// This is exact for any surface, but far slower than the shader.
fn Canvas.colour_singly(
  self,
  blocks: [BlockNumber],
  tile: Rect,
  frame: Frame,
  edit pixels: [Colour],
) {
  var last: (Rank, Surface)? = none
  for number in blocks {
    (left, top) = corner_of(number)
    for y in top..min(top + 2, tile.bottom - tile.top) {
      for x in left..min(left + lanes, tile.right - tile.left) {
        key = @buffer.keys[x / lanes][y][x % lanes]
        if key == 0 { continue }

        k = first_rank - rank_of(key)
        (shapes, lane) = (@shapes[k / lanes], k % lanes)
        if last?.0 != rank_of(key) { last = (rank_of(key), surface_of(shapes, lane, frame)) }
        (_, surface) = last else panic("it was just set")
        texture = frame.objects[shapes.objects[lane]].texture
        fragment =
          surface.fragment_at(tile.left + x, tile.top + y, key >> rank_bits, texture, frame.haze)
        pixels[y * frame.grid.width + tile.left + x] = fragment.colour(frame.haze)
      }
    }
  }
}

fn surface_of(shapes: ShapeRow, lane: rows.Lane, frame: Frame) -> Surface {
  object = frame.objects[shapes.objects[lane]]
  vertices =
    map_three(object.mesh.triangles[shapes.triangles[lane]], at => object.mesh.vertices[at])
  axes = axes_of(object.pose)
  offsets = map_three(vertices, it => frame.view.offset_of(it.position, object.pose.position, axes))
  Surface(vertices, offsets, object.texture, frame.view)
}
