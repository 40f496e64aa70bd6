// A band's see-through triangles, which are laid over each tile once its solid ones have been
// coloured in.
//
// They're taken from near to far, so most of what's hidden is never set up or textured. Their
// layers are sorted at each pixel, so they may cross. Only two rows' layers are kept at a time.

import ./batch { Batch, Piece }
import ./colour { Colour }
import ./depth { SurfaceNearness }
import ./grid { Tile, max_tile_width }
import ./mesh { Object }
import ./outline { Rect }
import ./pane { Backdrop, Pane }
import ./piece_triangle { PieceTriangle }
import ./rows { block_lanes }
import ./shader { holds_tile }
import ./sky { Haze }
import ./spans { Spans }
import ./stacks { Stacks }
import ./view { Side, View }

// A triangle that may reach the band.
data Candidate {
  triangle: PieceTriangle,
  nearest: SurfaceNearness,
  pane: Box<Pane>? = none,  // It only gets one once it might be seen.
}

// The candidates are in submission order.
pub type Panes { objects: [Object], view: View, all: List<Candidate> = [], widths: Spans = Spans() }
  claim @widths.size == @all.size
  claim every it in @all { it.triangle.suits(@objects, @view) }
  // What a candidate is sorted and skipped by is its pane's own limit.
  claim every it in @all { it.nearest == it.triangle.nearest(@view) }
  claim every it in @all {
    if it.pane is some(pane) { pane.nearest() == it.nearest }
  }

pub fn Panes.new(objects: [Object], view: View) -> Panes { Panes { objects, view } }

// Adds the piece's triangles that may reach the band.
pub fn Panes.add(edit self, batch: Batch, piece: Piece, band: Rect) {
  from batch, piece
  proved require piece.suits(@objects, @view), batch.has_corners(), batch.has_outlines_of(piece)

  found = piece.bounds.overlapping(band)
  for lane in 0..block_lanes {
    if (found >> lane) & 1 == 0 { continue }

    @widths.push(piece.bounds.left[lane], piece.bounds.right[lane])
    triangle = PieceTriangle { batch, piece, lane }
    @all.push(Candidate { triangle, nearest: triangle.nearest(@view) })
  }
}

// A candidate that reaches a tile, with a bit for each of the tile's columns that it could cover.
data Visitor { order: Size, nearest: SurfaceNearness, columns: u64, top: i16, bottom: i16 }

// From near to far.
inline fn Panes.visitors_to(self, tile: Tile) -> List<Visitor> {
  claim every visitor in result { visitor.order < @all.size }

  var visitors = List<Visitor>()
  @widths.each_overlapping(tile.left, tile.right, order => {
    Candidate { triangle, nearest, .. } = @all[order]
    (bounds, lane) = (triangle.piece.bounds, triangle.lane)
    columns = columns_before(bounds.right[lane], tile) & ~columns_before(bounds.left[lane], tile)
    (top, bottom) = (bounds.top[lane], bounds.bottom[lane])
    visitors.push(Visitor { order, nearest, columns, top, bottom })
  })

  visitors.sort_by_int(visitor => -visitor.nearest)
  visitors
}

// A bit for each of the tile's columns that's to the left of one of the image's.
inline fn columns_before(x: i16, tile: Tile) -> u64 {
  count = min(Int(x), tile.right) - tile.left
  if count > 0 { u64.max_value() >> (max_tile_width - count) } else { 0 }
}

// `pixels` is the rows of the tile's band. `stacks` is empty before and after.
pub simd fn Panes.lay_over(
  edit self,
  backdrop: Backdrop,
  haze: Haze,
  edit stacks: Stacks,
  edit pixels: [Colour],
  stride: Side,
) {
  proved require backdrop.is_valid(), holds_tile(pixels.size, stride, backdrop.tile)

  tile = backdrop.tile
  visitors = @visitors_to(tile)
  if visitors.is_empty() { return }

  var heights = Spans()
  for visitor in visitors { heights.push(visitor.top, visitor.bottom) }

  for top in tile.top..tile.bottom by 2 {
    bottom = min(top + 2, tile.bottom)
    stacks.begin(backdrop.buffer, top - tile.top, tile.bottom - tile.top)
    heights.each_overlapping(top, bottom, at => {
      Visitor { order, nearest, columns, .. } = visitors[at]
      if not stacks.might_show(nearest, columns) { return }

      if @all[order].pane is none { @set_up(order) }
      if @all[order].pane is some(pane) { pane.add_layers(top, backdrop, haze, edit stacks) }
    })

    for y in top..bottom {
      first = (y - tile.top) * stride
      stacks.mix_row(y - top, edit pixels[first + tile.left..first + tile.right])
    }
  }
}

fn Panes.set_up(edit self, order: Size) {
  require order < @all.size

  pane = Pane(@all[order].triangle, order, @objects, @view) else return
  @all[order].pane = Box.of(pane)
}
