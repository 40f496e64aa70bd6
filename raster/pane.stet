// See-through triangles, which are laid over a tile once its solid ones have been coloured in.
//
// They're sorted at each pixel, so they may cross. Only two rows' layers are kept at a time.

import cpu/simd
import ./batch { Batch, Piece }
import ./colour { Colour }
import ./depth { DepthPlane }
import ./depth_buffer { DepthBuffer, first_rank, is_owned, rank_bits, rank_of }
import ./grid { Tile, max_tile_width }
import ./layers { Layer, mix_layers }
import ./mesh { Object }
import ./outline { Pixel, Point, Rect, run_from }
import ./pose { axes_of }
import ./rows { BlockLane, Row, block_lanes, high_of, lanes, low_of, row, row_bits }
import ./shader { holds_tile }
import ./shape_row { ShapeRow }
import ./sizing { sized }
import ./sky { Haze }
import ./spans { Spans }
import ./surface { Surface }
import ./tint_block { Depth, TintBlock, suits_lanes, tints_of }
import ./triple { map_three }
import ./view { Side, View }

// A see-through triangle that's ready to be drawn.
data Pane {
  object: read Object,
  order: Size,  // Its object's position in the frame.
  corners: List<Point>,
  area: Rect,
  depth: DepthPlane,
  surface: Surface,
  suits_lanes: Bool,
}

// The panes that reach a band, in submission order.
pub type Panes { all: List<Pane> = [], widths: Spans = Spans() }
  claim @widths.size == @all.size

pub fn Panes.new() -> Panes { Panes {} }

// Adds the piece's triangles that may reach the band.
pub fn Panes.add(edit self, batch: Batch, piece: Piece, band: Rect, objects: [Object], view: View) {
  from objects
  proved require piece.suits(objects, view), batch.has_corners(), batch.has_outlines_of(piece)

  object = objects[piece.object]
  axes = axes_of(object.pose)
  found = piece.bounds.overlapping(band)
  for lane in 0..block_lanes {
    if (found >> lane) & 1 == 0 { continue }

    triangle = object.mesh.triangles[piece.first_triangle + lane]
    vertices = map_three(triangle, at => object.mesh.vertices[at])
    offsets = map_three(
      vertices,
      it => view.offset_of(sized(it.position, object.size), object.pose.position, axes),
    )
    corners = corners_of(batch, piece, lane, view)
    area = outline.bounds(corners, view.width, view.height) else continue

    surface = Surface(vertices, offsets, object.texture, view)
    @widths.push(i16(area.left), i16(area.right))
    @all.push(Pane {
      object,
      order: piece.object,
      corners,
      area,
      depth: DepthPlane(offsets, map_three(offsets, offset => view.to_clip(offset).w), view),
      suits_lanes: suits_lanes(surface, object.texture),
      surface,
    })
  }
}

// As the first stage snapped or clipped them.
fn corners_of(batch: Batch, piece: Piece, lane: BlockLane, _view: View) -> List<Point> {
  proved require batch.has_corners(), batch.has_outlines_of(piece)
  proved require has_bit(piece.outlined, lane)
    or every k in 0..3 { piece.placed.fits(piece.corners[k][lane], _view) }

  if (piece.outlined >> lane) & 1 == 1 {
    return copy batch.corners_of(batch.outline_of(piece, lane))
  }

  var corners = List<Point>()
  for k in 0..3 {
    both = piece.placed.points[piece.corners[k][lane]]
    corners.push(Point { x: low_of(both), y: high_of(both) })
  }

  corners
}

// A tile's solid surfaces.
pub data Backdrop { tile: Tile, buffer: read DepthBuffer, shapes: [ShapeRow] }

// Each of the tile's pixels is the sky's, or belongs to one of the shapes.
pub spec fn Backdrop.is_valid(self) -> Bool { @buffer.is_owned(@tile, @shapes.size * lanes) }

// A bit for each pixel of a row of lanes where a layer wouldn't be hidden. An object is wholly
// solid or wholly see-through, so the order of the objects settles a tie.
inline fn Backdrop.shows(self, column: Int, down: Int, nearness: Row<Depth>, order: Size) -> u32 {
  require 0 <= column * lanes < @tile.right - @tile.left, 0 <= down < @tile.bottom - @tile.top
  proved require @is_valid()

  keys = @buffer.keys[column][down]
  var shown = row_bits(k => nearness[k] > keys[k] >> rank_bits)
  if row_bits(k => nearness[k] == keys[k] >> rank_bits) == 0 { return shown }

  for k in 0..min(@tile.right - @tile.left - column * lanes, lanes) {
    if nearness[k] != keys[k] >> rank_bits { continue }

    prove is_owned(@buffer.key_at(column * lanes + k, down), @shapes.size * lanes)
    shape = first_rank - rank_of(keys[k])
    if order < @shapes[shape / lanes].objects[shape % lanes] { shown |= u32(1) << k }
  }

  shown
}

// The layers at each pixel of two of a tile's rows, in submission order.
pub type Stacks = [[List<Layer>; max_tile_width]; 2]

// `pixels` is the rows of the tile's band. `stacks` is empty before and after.
pub fn Panes.lay_over(
  self,
  backdrop: Backdrop,
  haze: Haze,
  edit stacks: Stacks,
  edit pixels: [Colour],
  stride: Side,
) {
  proved require backdrop.is_valid(), holds_tile(pixels.size, stride, backdrop.tile)

  tile = backdrop.tile
  var reaching = List<Size>(), heights = Spans()
  @widths.each_overlapping(tile.left, tile.right, at => {
    reaching.push(at)
    heights.push(i16(@all[at].area.top), i16(@all[at].area.bottom))
  })

  if reaching.is_empty() { return }

  for top in tile.top..tile.bottom by 2 {
    bottom = min(top + 2, tile.bottom)
    heights.each_overlapping(top, bottom, at => {
      @all[reaching[at]].add_layers(top, backdrop, haze, edit stacks)
    })

    for y in top..bottom {
      first = (y - tile.top) * stride
      mix_row(edit stacks[y - top], edit pixels[first + tile.left..first + tile.right])
    }
  }
}

fn mix_row(edit stacks: [List<Layer>; max_tile_width], edit pixels: [Colour]) {
  require pixels.size <= max_tile_width

  for x, edit pixel in pixels {
    if stacks[x].is_empty() { continue }
    pixel = mix_layers(edit stacks[x], pixel)
    stacks[x].clear()
  }
}

// Adds a layer to each pixel of two rows that the pane covers, unless it's hidden or clear there.
simd fn Pane.add_layers(self, top: Pixel, backdrop: Backdrop, haze: Haze, edit stacks: Stacks) {
  require backdrop.tile.top <= top < backdrop.tile.bottom
  proved require backdrop.is_valid()

  simd.enable_gathers()
  (tile, area) = (backdrop.tile, @area.within(backdrop.tile))
  covered = [@coverage(top, tile), @coverage(top + 1, tile)]
  for column in (area.left - tile.left) / lanes..(area.right - tile.left).ceil_div(lanes) {
    (across, left) = (column * lanes, tile.left + column * lanes)
    var shown = [u32((covered[0] >> across) & 255), u32((covered[1] >> across) & 255)]
    if (shown[0] | shown[1]) == 0 { continue }

    nearness = [@nearness_from(left, top), @nearness_from(left, top + 1)]
    shown[0] &= backdrop.shows(column, top - tile.top, nearness[0], @order)
    if top + 1 < tile.bottom {
      shown[1] &= backdrop.shows(column, top - tile.top + 1, nearness[1], @order)
    }

    if (shown[0] | shown[1]) == 0 { continue }

    tints = @tints_at(left, top, nearness, haze)
    for down in 0..2 {
      @push_layers(
        shown[down],
        tints,
        down,
        nearness[down],
        edit stacks[down][across..across + lanes],
      )
    }
  }
}

// For the pixels of one of a block's rows that have their bit in `shown`.
inline fn Pane.push_layers(
  self,
  shown: u32,
  tints: TintBlock,
  down: Int,
  nearness: Row<Depth>,
  edit stacks: [List<Layer>],
) {
  require 0 <= down <= 1, stacks.size == lanes

  var rest = shown & row_bits(k => tints.opacities[2 * k + down] > 0)
  while rest != 0 {
    decreases rest

    k = rest.trailing_zeros() % lanes
    stacks[k].push(Layer {
      nearness: nearness[k],
      tint: tints.at(2 * k + down).faded(@object.opacity),
    })

    rest &= rest - 1
  }
}

// Of the block that begins at (x, y).
inline fn Pane.tints_at(
  self,
  x: Pixel,
  y: Pixel,
  nearness: [Row<Depth>; 2],
  haze: Haze,
) -> TintBlock {
  if @suits_lanes and tints_of(@surface, x, y, nearness, @object.texture, haze) is some(found) {
    return found
  }

  @tints_singly(x, y, nearness, haze)
}

// This is exact for any surface, but far slower.
fn Pane.tints_singly(self, x: Pixel, y: Pixel, nearness: [Row<Depth>; 2], haze: Haze) -> TintBlock {
  claim never panics

  var tints = TintBlock {}
  for down in 0..min(@area.bottom - y, 2) {
    for k in 0..min(@area.right - x, lanes) {
      tint = @surface.tint_at(x + k, y + down, nearness[down][k], @object.texture, haze)
      (tints.colours[2 * k + down], tints.opacities[2 * k + down]) = (tint.colour, tint.opacity)
    }
  }

  tints
}

// A bit for each pixel of one of the tile's rows that the pane covers.
fn Pane.coverage(self, y: Pixel, tile: Tile) -> u64 {
  area = @area.within(tile)
  if not (area.top <= y < area.bottom) { return 0 }

  var covered = u64(0), x = area.left
  while x < area.right {
    decreases area.right - x

    run = run_from(@corners, x, y, area.right)
    if @object.sides.show(run.winding) {
      covered |= (u64.max_value() >> (64 - (run.end - x))) <<% (x - tile.left)
    }

    x = run.end
  }

  covered
}

type Step = Int where -7 << 59 <= it <= 7 << 59

// As `DepthPlane.at` gives for a row of lanes.
inline fn Pane.nearness_from(self, x: Pixel, y: Pixel) -> Row<Depth> {
  first = @depth.narrowed_at(x, y)
  steps = row(k => Step(@depth.per_column * k))
  row(k => Depth(@depth.limit(first + steps[k])))
}
