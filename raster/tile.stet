// The second stage of a frame, which fills a tile. It first finds the nearest shape at each pixel,
// and only then colours the pixels in, so nothing that's hidden is ever textured.

import ./batch { Batch, Outline, Piece }
import ./colour { Colour }
import ./depth_buffer { DepthBuffer, Rank, first_rank, rank_bits, rank_of }
import ./depth_row { are_points, plain_depth }
import ./grid { Grid, Tile }
import ./mesh { Object }
import ./outline { Sides, bounds }
import ./palette { Palette, surface_of }
import ./placing { fits_lanes }
import ./rows { BlockLane, block, block_lanes, first_bit_is_cleared, lanes }
import ./scene { Scene }
import ./shader { Shader, holds_tile, put }
import ./shape_row { CornerRow, ShapeRow, are_triangles, do_all_fit }
import ./sky { Haze }
import ./spans { Spans }
import ./stencil_row { StencilRow }
import ./surface { Surface }
import ./survey { BlockNumber, Survey, corner_of }
import ./triple { map_three }
import ./view { View }

// All that the first stage knows about a frame.
pub data Frame { view: View, haze: Haze, grid: Grid, objects: [Object], batches: [Batch] }

pub spec fn Frame.is_valid(self) -> Bool {
  every batch in @batches { batch.suits(@objects, @view) }
}

// Where a piece is kept.
data Address { batch: Size, piece: Size }

// The pieces that reach a row of tiles, in submission order, and the columns that each could cover.
data Band { pieces: List<Address> = [], widths: Spans = Spans() }

spec fn Band.is_among(self, batches: [Batch]) -> Bool {
  @widths.size == @pieces.size and every address in @pieces {
    address.batch < batches.size and address.piece < batches[address.batch].pieces.size
  }
}

// One worker's buffers, which it uses for each of its tiles in turn.
pub type Canvas {
  shapes: List<ShapeRow> = [],  // Those that reach the tile, from the first rank down.
  shape_count: Int where 0 <= it <= first_rank = 0,
  buffer: DepthBuffer = DepthBuffer(),
  survey: Survey = Survey(),
  palette: Palette = Palette(),
  shader: Shader = Shader(),
}

// A canvas only serves one frame, since its surfaces name that frame's objects.
pub spec fn Canvas.suits(self, frame: Frame) -> Bool {
  @has_shapes(frame) and (frame.objects.size == 0 or @palette.suits(frame.objects))
}

spec fn Canvas.has_shapes(self, frame: Frame) -> Bool {
  do_all_fit(@shapes, frame.view) and are_triangles(@shapes, @shape_count, frame.objects)
}

// A canvas starts with room to see this many shapes in a tile, and to hide as many more.
const usual_shapes = 1024

// Lists that grew a step at a time would leave their smaller copies all over the heap.
pub inline fn Canvas.new() -> Canvas {
  var canvas = Canvas {}
  canvas.shapes.reserve(2 * usual_shapes / lanes)
  canvas.palette.reserve(usual_shapes)
  canvas
}

// `pixels` is the band's own rows of the image.
pub fn Canvas.fill_band(edit self, row: Int, frame: Frame, edit pixels: [Colour]) {
  require 0 <= row < frame.grid.rows
  proved require frame.is_valid(),
    @suits(frame),
    pixels.size == frame.grid.height_of(row) * frame.grid.width
  claim @suits(frame)

  band = band_of(frame.grid.area_of(0, row), frame.batches)
  for column in 0..frame.grid.columns {
    invariant @suits(frame)

    area = frame.grid.area_of(column, row)
    @buffer.clear(area)
    @draw_shapes(band, area, frame)
    @colour_in(area, frame, edit pixels)
  }
}

simd fn band_of(first_tile: Tile, batches: [Batch]) -> Band {
  proved require every batch in batches { batch.heights.size == batch.pieces.size }
  claim result.is_among(batches)
  claim never panics

  var band = Band {}
  for number, batch in batches {
    invariant band.is_among(batches)

    batch.heights.each_overlapping(first_tile.top, first_tile.bottom, piece => {
      invariant band.is_among(batches)

      batch.pieces[piece].prefetch()
      band.pieces.push(Address { batch: number, piece })
      band.widths.push(batch.pieces[piece].left, batch.pieces[piece].right)
    })
  }

  band
}

// A shape's rank settles ties, so it doesn't matter that outlines are drawn before their turn.
simd fn Canvas.draw_shapes(edit self, band: Band, area: Tile, frame: Frame) {
  proved require frame.is_valid(), band.is_among(frame.batches), @has_shapes(frame)
  claim @has_shapes(frame)

  @shape_count = 0
  var drawn = 0
  band.widths.each_overlapping(area.left, area.right, at => {
    invariant @has_shapes(frame) and 0 <= drawn <= @shape_count

    if @shape_count > first_rank - block_lanes {
      @draw_triangles(drawn, area, frame)
      @forget_hidden(frame)
      drawn = @shape_count
    }

    batch = frame.batches[band.pieces[at].batch]
    @add_piece(batch, batch.pieces[band.pieces[at].piece], area, frame)
  })

  @draw_triangles(drawn, area, frame)
}

// Adds the piece's triangles that may reach the tile, and draws those that have outlines.
inline fn Canvas.add_piece(edit self, batch: Batch, piece: Piece, tile: Tile, frame: Frame) {
  require @shape_count <= first_rank - block_lanes
  proved require piece.suits(frame.objects, frame.view), @has_shapes(frame)
  proved require batch.has_corners(), batch.has_outlines_of(piece)
  claim @has_shapes(frame) and @shape_count >= old @shape_count

  prove fits_lanes(0, 0, 0, frame.view)
  @shapes.grow_to((@shape_count + block_lanes).ceil_div(lanes), shape_row.blank)
  var found = piece.bounds.overlapping(tile)
  while found != 0 {
    spec added = @shape_count - old @shape_count

    invariant @has_shapes(frame) and @shapes.size * lanes >= old @shape_count + block_lanes
    invariant added >= 0 and found < 1 << block_lanes
    invariant every k in 0..block_lanes {
      if has_bit(found, k) { k >= added and piece.bounds.right[k] > 0 }
    }

    proof first_bit_is_cleared(found)
    lane = found.trailing_zeros()
    @shapes[@shape_count / lanes].set(@shape_count % lanes, piece, lane)
    if (piece.outlined >> lane) & 1 == 1 {
      sides = frame.objects[piece.object].sides
      draw_outline(
        batch,
        batch.outline_of(piece, lane),
        sides,
        first_rank - @shape_count,
        tile,
        edit @buffer,
      )
    }

    @shape_count += 1
    found &= found - 1
  }
}

fn draw_outline(
  batch: Batch,
  shape: Outline,
  sides: Sides,
  rank: Rank,
  tile: Tile,
  edit buffer: DepthBuffer,
) {
  proved require batch.has_corners_of(shape)

  buffer.draw_outline(
    batch.corners_of(shape),
    sides,
    shape.depth,
    rank,
    shape.area.within(tile),
    tile,
  )
}

// Draws the shapes from this one on.
fn Canvas.draw_triangles(edit self, from: Size, tile: Tile, frame: Frame) {
  require from <= @shape_count
  proved require @has_shapes(frame)
  claim never panics

  for first in from / lanes * lanes..@shape_count by lanes {
    corners = @shapes[first / lanes].corners
    wanted = (u32(1) << min(@shape_count - first, lanes)) - (u32(1) << max(from - first, 0))
    left = StencilRow(corners, first_rank - first, tile, frame.view).draw(wanted, edit @buffer)
    if left == 0 { continue }

    for lane in 0..min(@shape_count - first, lanes) {
      if (left >> lane) & 1 == 1 {
        draw_singly(corners, lane, first_rank - first - lane, tile, frame.view, edit @buffer)
      }
    }
  }
}

// This is exact for any triangle, but far slower.
fn draw_singly(
  corners: [CornerRow; 3],
  lane: rows.Lane,
  rank: Rank,
  tile: Tile,
  view: View,
  edit buffer: DepthBuffer,
) {
  proved require are_points(corners, lane)

  points = map_three(corners, corner => corner.point(lane))
  area = (bounds(points, view.width, view.height) else return).within(tile)
  buffer.draw_outline(points, :both, plain_depth(corners, lane, view), rank, area, tile)
}

// Frees the ranks of the shapes that have no pixels. A tile has far fewer pixels than ranks.
fn Canvas.forget_hidden(edit self, frame: Frame) {
  proved require @has_shapes(frame)
  claim @has_shapes(frame)

  var is_seen = [false; first_rank + 1], ranks = [0; first_rank + 1], kept = 0
  @buffer.rerank(rank => {
    is_seen[rank] = true
    rank
  })

  for k in 0..@shape_count {
    invariant @has_shapes(frame) and 0 <= kept <= k

    if not is_seen[first_rank - k] { continue }
    ranks[first_rank - k] = first_rank - kept
    shape_row.move(edit @shapes, k, kept, proof_only(@shape_count), frame.objects, frame.view)
    kept += 1
  }

  @shape_count = kept
  @buffer.rerank(rank => ranks[rank])
}

fn Canvas.colour_in(edit self, area: Tile, frame: Frame, edit pixels: [Colour]) {
  proved require @suits(frame), holds_tile(pixels.size, frame.grid.width, area)
  claim @suits(frame)

  @survey.take_in(@buffer, area.right - area.left, area.bottom - area.top, frame.haze)

  stride = frame.grid.width
  for number in @survey.hazed.all() {
    put(block(_ => frame.haze.colour), number, area, edit pixels, stride)
  }

  if frame.objects.is_empty() { return }

  @palette.set_up(@shapes, @shape_count, edit @survey, frame.objects, frame.view)
  scene = Scene {
    area,
    survey: @survey,
    surfaces: @palette.surfaces,
    slots: @palette.slots,
    objects: frame.objects,
    haze: frame.haze,
  }

  doubts = @shader.colour(scene, edit pixels, stride)
  if not doubts.all().is_empty() { @colour_singly(doubts.all(), area, frame, edit pixels) }
}

// This is exact for any surface, but far slower than the shader.
fn Canvas.colour_singly(
  self,
  blocks: [BlockNumber],
  tile: Tile,
  frame: Frame,
  edit pixels: [Colour],
) {
  proved require @has_shapes(frame), holds_tile(pixels.size, frame.grid.width, tile)

  var last: (Rank, Surface)? = none
  for number in blocks {
    (left, top) = corner_of(number)
    for y in top..min(top + 2, tile.bottom - tile.top) {
      for x in left..min(left + lanes, tile.right - tile.left) {
        key = @buffer.keys[x / lanes][y][x % lanes]
        if key == 0 { continue }

        k = first_rank - rank_of(key)
        if k >= @shape_count { panic("a pixel's owner is one of the tile's shapes") }
        (shapes, lane) = (@shapes[k / lanes], k % lanes)
        if last?.0 != rank_of(key) {
          last = (rank_of(key), surface_of(shapes, lane, frame.objects, frame.view))
        }

        (_, surface) = last else panic("it was just set")
        texture = frame.objects[shapes.objects[lane]].texture
        fragment =
          surface.fragment_at(tile.left + x, tile.top + y, key >> rank_bits, texture, frame.haze)
        pixels[y * frame.grid.width + tile.left + x] = fragment.colour(frame.haze)
      }
    }
  }
}
