// The second stage of a frame, which fills a tile. It first finds the nearest shape at each pixel,
// and only then colours the pixels in, so nothing that's hidden is ever textured.

import ./batch { Batch, Piece }
import ./colour { Colour }
import ./depth_buffer { DepthBuffer, Rank, first_rank, rank_bits, rank_of }
import ./depth_row { plain_depth }
import ./grid { Grid, Tile }
import ./mesh { Object }
import ./outline { bounds }
import ./palette { Palette, surface_of }
import ./rows { BlockLane, block, block_lanes, lanes }
import ./scene { Scene }
import ./shader { Shader, holds_tile, put }
import ./shape_row { CornerRow, ShapeRow }
import ./sky { Haze }
import ./spans { Spans }
import ./stencil_row { StencilRow }
import ./surface { Surface }
import ./survey { BlockNumber, Survey, corner_of }
import ./triple { map_three }
import ./view { View }

// All that the first stage knows about a frame.
pub data Frame { view: View, haze: Haze, grid: Grid, objects: [Object], batches: [Batch] }

// Where a piece is kept.
data Address { batch: Size, piece: Size }

// The pieces that reach a row of tiles, in submission order, and the columns that each could cover.
data Band { pieces: List<Address> = [], widths: Spans = Spans() }

// One worker's buffers, which it uses for each of its tiles in turn.
pub type Canvas {
  shapes: List<ShapeRow> = [],  // Those that reach the tile, from the first rank down.
  shape_count: Size = 0,
  buffer: DepthBuffer = DepthBuffer(),
  survey: Survey = Survey(),
  palette: Palette = Palette(),
  shader: Shader = Shader(),
}

// A canvas only serves one frame, since its surfaces name that frame's objects.
pub spec fn Canvas.suits(self, objects: [Object]) -> Bool {
  objects.size == 0 or @palette.suits(objects)
}

// A canvas starts with room to see this many shapes in a tile, and to hide as many more.
const usual_shapes = 1024

// Lists that grew a step at a time would leave their smaller copies all over the heap.
pub inline fn Canvas.new() -> Canvas {
  var canvas = Canvas {}
  canvas.shapes.reserve(2 * usual_shapes / lanes)
  canvas.palette.reserve(usual_shapes)
  canvas
}

// `pixels` is the band's own rows of the image.
pub fn Canvas.fill_band(edit self, row: Int, frame: Frame, edit pixels: [Colour]) {
  require 0 <= row < frame.grid.rows
  proved require @suits(frame.objects), pixels.size == frame.grid.height_of(row) * frame.grid.width
  claim @suits(frame.objects)

  band = band_of(frame.grid.area_of(0, row), frame.batches)
  for column in 0..frame.grid.columns {
    invariant @suits(frame.objects)

    area = frame.grid.area_of(column, row)
    @buffer.clear(area)
    @draw_shapes(band, area, frame)
    @colour_in(area, frame, edit pixels)
  }
}

simd fn band_of(first_tile: Tile, batches: [Batch]) -> Band {
  var band = Band {}
  for number, batch in batches {
    batch.heights.each_overlapping(first_tile.top, first_tile.bottom, piece => {
      batch.pieces[piece].prefetch()
      band.pieces.push(Address { batch: number, piece })
      band.widths.push(batch.pieces[piece].left, batch.pieces[piece].right)
    })
  }

  band
}

// A shape's rank settles ties, so it doesn't matter that outlines are drawn before their turn.
simd fn Canvas.draw_shapes(edit self, band: Band, area: Tile, frame: Frame) {
  @shape_count = 0
  var drawn = 0
  band.widths.each_overlapping(area.left, area.right, at => {
    if @shape_count > first_rank - block_lanes {
      @draw_triangles(drawn, area, frame.view)
      @forget_hidden()
      drawn = @shape_count
    }

    @shapes.grow_to((@shape_count + block_lanes).ceil_div(lanes), shape_row.blank)
    batch = frame.batches[band.pieces[at].batch]
    piece = batch.pieces[band.pieces[at].piece]
    var found = piece.bounds.overlapping(area)
    while found != 0 {
      lane = found.trailing_zeros()
      @shapes[@shape_count / lanes].set(@shape_count % lanes, piece, lane)
      if (piece.outlined >> lane) & 1 == 1 { @draw_outline(batch, piece, lane, area, frame) }
      @shape_count += 1
      found &= found - 1
    }
  })

  @draw_triangles(drawn, area, frame.view)
}

fn Canvas.draw_outline(
  edit self,
  batch: Batch,
  piece: Piece,
  lane: BlockLane,
  tile: Tile,
  frame: Frame,
) {
  @shapes[@shape_count / lanes].forget_corners(@shape_count % lanes)
  shape = batch.outline_of(piece, lane)
  sides = frame.objects[piece.object].sides
  @buffer.draw_outline(
    batch.corners_of(shape),
    sides,
    shape.depth,
    first_rank - @shape_count,
    shape.area.within(tile),
    tile,
  )
}

// Draws the shapes from this one on.
fn Canvas.draw_triangles(edit self, from: Size, tile: Tile, view: View) {
  for first in from / lanes * lanes..@shape_count by lanes {
    corners = @shapes[first / lanes].corners
    wanted = (u32(1) << min(@shape_count - first, lanes)) - (u32(1) << max(from - first, 0))
    var left = StencilRow(corners, first_rank - first, tile, view).draw(wanted, edit @buffer)
    while left != 0 {
      lane = left.trailing_zeros()
      draw_singly(corners, lane, first_rank - first - lane, tile, view, edit @buffer)
      left &= left - 1
    }
  }
}

// This is exact for any triangle, but far slower.
fn draw_singly(
  corners: [CornerRow; 3],
  lane: rows.Lane,
  rank: Rank,
  tile: Tile,
  view: View,
  edit buffer: DepthBuffer,
) {
  points = map_three(corners, corner => corner.point(lane))
  area = (bounds(points, view.width, view.height) else return).within(tile)
  buffer.draw_outline(points, :both, plain_depth(corners, lane, view), rank, area, tile)
}

// Frees the ranks of the shapes that have no pixels. A tile has far fewer pixels than ranks.
fn Canvas.forget_hidden(edit self) {
  var is_seen = [false; first_rank + 1], ranks = [0; first_rank + 1], kept = 0
  @buffer.rerank(rank => {
    is_seen[rank] = true
    rank
  })

  for k in 0..@shape_count {
    if not is_seen[first_rank - k] { continue }
    ranks[first_rank - k] = first_rank - kept
    @shapes[kept / lanes].copy_lane(kept % lanes, @shapes[k / lanes], k % lanes)
    kept += 1
  }

  @shape_count = kept
  @buffer.rerank(rank => ranks[rank])
}

fn Canvas.colour_in(edit self, area: Tile, frame: Frame, edit pixels: [Colour]) {
  proved require @suits(frame.objects), holds_tile(pixels.size, frame.grid.width, area)
  claim @suits(frame.objects)

  @survey.take_in(@buffer, area.right - area.left, area.bottom - area.top, frame.haze)

  stride = frame.grid.width
  for number in @survey.hazed.all() {
    put(block(_ => frame.haze.colour), number, area, edit pixels, stride)
  }

  if frame.objects.is_empty() { return }

  @palette.set_up(@shapes, @shape_count, edit @survey, frame.objects, frame.view)
  scene = Scene {
    area,
    survey: @survey,
    surfaces: @palette.surfaces,
    slots: @palette.slots,
    objects: frame.objects,
    haze: frame.haze,
  }

  doubts = @shader.colour(scene, edit pixels, stride)
  if not doubts.all().is_empty() { @colour_singly(doubts.all(), area, frame, edit pixels) }
}

// This is exact for any surface, but far slower than the shader.
fn Canvas.colour_singly(
  self,
  blocks: [BlockNumber],
  tile: Tile,
  frame: Frame,
  edit pixels: [Colour],
) {
  var last: (Rank, Surface)? = none
  for number in blocks {
    (left, top) = corner_of(number)
    for y in top..min(top + 2, tile.bottom - tile.top) {
      for x in left..min(left + lanes, tile.right - tile.left) {
        key = @buffer.keys[x / lanes][y][x % lanes]
        if key == 0 { continue }

        k = first_rank - rank_of(key)
        (shapes, lane) = (@shapes[k / lanes], k % lanes)
        if last?.0 != rank_of(key) {
          last = (rank_of(key), surface_of(shapes, lane, frame.objects, frame.view))
        }

        (_, surface) = last else panic("it was just set")
        texture = frame.objects[shapes.objects[lane]].texture
        fragment =
          surface.fragment_at(tile.left + x, tile.top + y, key >> rank_bits, texture, frame.haze)
        pixels[y * frame.grid.width + tile.left + x] = fragment.colour(frame.haze)
      }
    }
  }
}
