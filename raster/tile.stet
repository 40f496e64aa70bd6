// The second stage of a frame, which fills a tile. It first finds the nearest shape at each pixel,
// and only then colours the pixels in, so nothing that's hidden is ever textured. Anything
// see-through is then laid over them.

import ./batch { Batch, Outline, Piece }
import ./colour { Colour }
import ./depth_buffer { ByRank, DepthBuffer, Rank, first_rank, is_owned, rank_bits, rank_of }
import ./depth_row { are_points, plain_depth }
import ./grid { Grid, Tile }
import ./mesh { Object }
import ./outline { Rect, Sides, bounds }
import ./palette { Palette, surface_of }
import ./pane { Backdrop }
import ./panes { Panes }
import ./placing { fits_lanes }
import ./rows { BlockLane, block, block_lanes, first_bit_is_cleared, lanes }
import ./scene { Scene }
import ./shader { Shader, holds_tile, put }
import ./shape_row { CornerRow, ShapeRow, are_triangles, do_all_fit }
import ./sky { Haze }
import ./spans { Spans }
import ./stacks { Stacks }
import ./stencil_row { draw_row, fitting_corners_are_near, greatest_plain_key }
import ./surface { Surface }
import ./survey { BlockNumber, Survey, corner_of }
import ./triple { map_three }
import ./view { View }

// All that the first stage knows about a frame.
pub data Frame { view: View, haze: Haze, grid: Grid, objects: [Object], batches: [Batch] }

pub spec fn Frame.is_valid(self) -> Bool {
  every batch in @batches { batch.suits(@objects, @view) }
}

// Where a piece is kept.
data Address { batch: Size, piece: Size }

// The pieces that reach a row of tiles, in submission order.
data Band {
  pieces: List<Address> = [],  // The solid ones.
  widths: Spans = Spans(),     // The columns that each of those could cover.
  see_through: List<Address> = [],
}

spec fn Band.is_among(self, batches: [Batch]) -> Bool {
  @widths.size == @pieces.size and are_among(@pieces, batches) and are_among(@see_through, batches)
}

spec fn are_among(addresses: [Address], batches: [Batch]) -> Bool {
  every address in addresses {
    address.batch < batches.size and address.piece < batches[address.batch].pieces.size
  }
}

// One worker's buffers, which it uses for each of its tiles in turn.
pub type Canvas {
  shapes: List<ShapeRow> = [],  // Those that reach the tile, from the first rank down.
  shape_count: Int where 0 <= it <= first_rank = 0,
  buffer: DepthBuffer = DepthBuffer(),
  survey: Survey = Survey(),
  palette: Palette = Palette(),
  shader: Shader = Shader(),
  stacks: Stacks = Stacks(),
}

// A canvas only serves one frame, since its surfaces name that frame's objects.
pub spec fn Canvas.suits(self, frame: Frame) -> Bool {
  @has_shapes(frame) and (frame.objects.size == 0 or @palette.suits(frame.objects))
}

// Each of the tile's pixels is the sky's, or belongs to one of the shapes.
spec fn Canvas.is_drawing(self, tile: Tile, frame: Frame) -> Bool {
  @has_shapes(frame) and @buffer.is_owned(tile, @shape_count)
}

spec fn Canvas.has_shapes(self, frame: Frame) -> Bool {
  do_all_fit(@shapes, frame.view) and are_triangles(@shapes, @shape_count, frame.objects)
}

// A canvas starts with room to see this many shapes in a tile, and to hide as many more.
const usual_shapes = 1024

// Lists that grew a step at a time would leave their smaller copies all over the heap.
pub inline fn Canvas.new() -> Canvas {
  var canvas = Canvas {}
  canvas.shapes.reserve(2 * usual_shapes / lanes)
  canvas.palette.reserve(usual_shapes)
  canvas
}

// `pixels` is the band's own rows of the image.
pub fn Canvas.fill_band(edit self, row: Int, frame: Frame, edit pixels: [Colour]) {
  require 0 <= row < frame.grid.rows
  proved require frame.is_valid(),
    @suits(frame),
    pixels.size == frame.grid.height_of(row) * frame.grid.width
  claim @suits(frame)

  whole = Rect { ..frame.grid.area_of(0, row), right: frame.grid.width }
  band = band_of(whole, frame)
  var panes = panes_of(band, whole, frame)
  for column in 0..frame.grid.columns {
    area = frame.grid.area_of(column, row)
    @draw_shapes(band, area, frame)
    @colour_in(area, frame, edit pixels)
    backdrop = Backdrop { tile: area, buffer: @buffer, shapes: @shapes }
    panes.lay_over(backdrop, frame.haze, edit @stacks, edit pixels, frame.grid.width)
  }
}

simd fn band_of(area: Rect, frame: Frame) -> Band {
  proved require frame.is_valid()
  claim result.is_among(frame.batches)

  var band = Band {}
  for number, batch in frame.batches {
    batch.heights.each_overlapping(area.top, area.bottom, at => {
      piece = batch.pieces[at]
      piece.prefetch()
      if frame.objects[piece.object].is_see_through() {
        band.see_through.push(Address { batch: number, piece: at })
      } else {
        band.pieces.push(Address { batch: number, piece: at })
        band.widths.push(piece.left, piece.right)
      }
    })
  }

  band
}

fn panes_of(band: Band, area: Rect, frame: Frame) -> Panes {
  proved require frame.is_valid(), band.is_among(frame.batches)

  var panes = Panes(frame.objects, frame.view)
  for address in band.see_through {
    batch = frame.batches[address.batch]
    panes.add(batch, batch.pieces[address.piece], area)
  }

  panes
}

// A shape's rank settles ties, so it doesn't matter that outlines are drawn before their turn.
simd fn Canvas.draw_shapes(edit self, band: Band, area: Tile, frame: Frame) {
  proved require frame.is_valid(), band.is_among(frame.batches), @has_shapes(frame)
  claim @is_drawing(area, frame)

  @buffer.clear(area)
  @shape_count = 0
  var drawn = 0
  band.widths.each_overlapping(area.left, area.right, at => {
    if @shape_count > first_rank - block_lanes {
      @draw_triangles(drawn, area, frame)
      @forget_hidden(area, frame)
      drawn = @shape_count
    }

    batch = frame.batches[band.pieces[at].batch]
    @add_piece(batch, batch.pieces[band.pieces[at].piece], area, frame)
  })

  @draw_triangles(drawn, area, frame)
}

// Adds the piece's triangles that may reach the tile, and draws those that have outlines.
inline fn Canvas.add_piece(edit self, batch: Batch, piece: Piece, tile: Tile, frame: Frame) {
  require @shape_count <= first_rank - block_lanes
  proved require piece.suits(frame.objects, frame.view), @is_drawing(tile, frame)
  proved require batch.has_corners(), batch.has_outlines_of(piece)
  claim @is_drawing(tile, frame) and @shape_count >= old @shape_count

  prove fits_lanes(0, 0, 0, frame.view)
  @shapes.grow_to((@shape_count + block_lanes).ceil_div(lanes), shape_row.blank)
  var found = piece.bounds.overlapping(tile)
  while found != 0 {
    spec added = @shape_count - old @shape_count

    invariant @is_drawing(tile, frame) and @shapes.size * lanes >= old @shape_count + block_lanes
    invariant added >= 0 and found < 1 << block_lanes
    invariant every k in 0..block_lanes {
      if has_bit(found, k) { k >= added and piece.bounds.right[k] > 0 }
    }

    proof first_bit_is_cleared(found)
    lane = found.trailing_zeros()
    @shapes[@shape_count / lanes].set(@shape_count % lanes, piece, lane)
    if piece.is_outlined(lane) {
      sides = frame.objects[piece.object].sides
      draw_outline(
        batch,
        batch.outline_of(piece, lane),
        sides,
        first_rank - @shape_count,
        tile,
        edit @buffer,
      )
    }

    @shape_count += 1
    found &= found - 1
  }
}

fn draw_outline(
  batch: Batch,
  shape: Outline,
  sides: Sides,
  rank: Rank,
  tile: Tile,
  edit buffer: DepthBuffer,
) {
  proved require batch.has_corners_of(shape), buffer.is_owned(tile, first_rank - rank)
  claim buffer.is_owned(tile, first_rank - rank + 1)

  buffer.draw_outline(
    batch.corners_of(shape),
    sides,
    shape.depth,
    rank,
    shape.area.within(tile),
    tile,
  )
}

// Draws the shapes from this one on.
fn Canvas.draw_triangles(edit self, from: Size, tile: Tile, frame: Frame) {
  require from <= @shape_count
  proved require @is_drawing(tile, frame)
  claim @buffer.is_owned(tile, @shape_count)

  for group in from / lanes..@shape_count.ceil_div(lanes) {
    invariant @buffer.is_owned(tile, @shape_count)

    (first, corners) = (group * lanes, @shapes[group].corners)
    count = min(@shape_count - first, lanes)
    wanted = (u32(1) << count) - (u32(1) << max(from - first, 0))
    left = draw_row(corners, first_rank - first, wanted, tile, frame.view, edit @buffer)
    prove every x in tile.left..tile.right {
      every y in tile.top..tile.bottom {
        is_owned(
          greatest_plain_key(corners, first_rank - first, wanted & ~left, lanes, x, y, frame.view),
          first + count,
        )
      }
    } by {
      plain_key_is_owned(corners, first, count, wanted & ~left, lanes, x, y, frame.view)
    }

    if left == 0 { continue }

    for lane in 0..count {
      if (left >> lane) & 1 == 1 { @draw_singly(first + lane, tile, frame) }
    }
  }
}

proof fn plain_key_is_owned(
  corners: [CornerRow; 3],
  first: Rank,
  count: Int,
  wanted: u32,
  done: Int,
  x: outline.Pixel,
  y: outline.Pixel,
  view: View,
) {
  require 0 <= count <= lanes, wanted < 1 << count, 0 <= done <= lanes
  claim is_owned(
    greatest_plain_key(corners, first_rank - first, wanted, done, x, y, view),
    first + count,
  )

  if done > 0 {
    plain_key_is_owned(corners, first, count, wanted, done - 1, x, y, view)
    prove if has_bit(wanted, done - 1) { done <= count }
  }
}

// This is exact for any triangle, but far slower.
fn Canvas.draw_singly(edit self, shape: Size, tile: Tile, frame: Frame) {
  require shape < @shape_count
  proved require @is_drawing(tile, frame)
  claim @buffer.is_owned(tile, @shape_count)

  (corners, lane, seen) = (@shapes[shape / lanes].corners, shape % lanes, frame.view)
  proof fitting_corners_are_near(corners, lane, seen)
  points = map_three(corners, corner => corner.point(lane))
  area = (bounds(points, seen.width, seen.height) else return).within(tile)
  @buffer.draw_outline(
    points,
    :both,
    plain_depth(corners, lane, seen),
    first_rank - shape,
    area,
    tile,
  )
}

// Frees the ranks of the shapes that have no pixels. A tile has far fewer pixels than ranks.
fn Canvas.forget_hidden(edit self, tile: Tile, frame: Frame) {
  proved require @is_drawing(tile, frame)
  claim @is_drawing(tile, frame) and @shape_count <= first_rank - block_lanes

  owners = @buffer.owners(tile)
  var ranks: ByRank<Rank> = [0; first_rank + 1], kept = 0
  for k in 0..@shape_count {
    invariant @has_shapes(frame) and 0 <= kept <= k and ranks[0] == 0
    invariant kept == owners[first_rank + 1 - k..].count(is_seen => is_seen)
    invariant every rank in first_rank + 1 - k..=first_rank {
      if owners[rank] { ranks[rank] > first_rank - kept }
    }

    if not owners[first_rank - k] { continue }
    ranks[first_rank - k] = first_rank - kept
    shape_row.move(edit @shapes, k, kept, proof_only(@shape_count), frame.objects, frame.view)
    kept += 1
  }

  @shape_count = kept
  @buffer.rerank(ranks)
}

fn Canvas.colour_in(edit self, area: Tile, frame: Frame, edit pixels: [Colour]) {
  proved require @buffer.is_owned(area, @shape_count)
  proved require @suits(frame), holds_tile(pixels.size, frame.grid.width, area)
  claim @suits(frame)

  @survey.take_in(@buffer, area.right - area.left, area.bottom - area.top, frame.haze)

  stride = frame.grid.width
  for number in @survey.hazed.all() {
    put(block(_ => frame.haze.colour), number, area, edit pixels, stride)
  }

  if frame.objects.is_empty() { return }

  @palette.set_up(@shapes, @shape_count, edit @survey, frame.objects, frame.view)
  scene = Scene {
    area,
    survey: @survey,
    surfaces: @palette.surfaces,
    slots: @palette.slots,
    objects: frame.objects,
    haze: frame.haze,
  }

  doubts = @shader.colour(scene, edit pixels, stride)
  if not doubts.all().is_empty() { @colour_singly(doubts.all(), area, frame, edit pixels) }
}

// This is exact for any surface, but far slower than the shader.
fn Canvas.colour_singly(
  self,
  blocks: [BlockNumber],
  tile: Tile,
  frame: Frame,
  edit pixels: [Colour],
) {
  proved require @is_drawing(tile, frame), holds_tile(pixels.size, frame.grid.width, tile)

  var last: (Rank, Surface)? = none
  for number in blocks {
    (left, top) = corner_of(number)
    for y in top..min(top + 2, tile.bottom - tile.top) {
      for x in left..min(left + lanes, tile.right - tile.left) {
        key = @buffer.keys[x / lanes][y][x % lanes]
        if key == 0 { continue }

        k = first_rank - rank_of(key)
        (shapes, lane) = (@shapes[k / lanes], k % lanes)
        if last?.0 != rank_of(key) {
          last = (rank_of(key), surface_of(shapes, lane, frame.objects, frame.view))
        }

        (_, surface) = last else never
        texture = frame.objects[shapes.objects[lane]].texture
        fragment =
          surface.fragment_at(tile.left + x, tile.top + y, key >> rank_bits, texture, frame.haze)
        pixels[y * frame.grid.width + tile.left + x] = fragment.colour(frame.haze)
      }
    }
  }
}
