// One see-through triangle, and the layers that it adds to a tile's pixels.

import cpu/simd
import ./depth { DepthPlane, SurfaceNearness }
import ./depth_buffer { DepthBuffer, first_rank, is_owned, rank_bits, rank_of }
import ./grid { Tile }
import ./mesh { Object }
import ./opacity { Opacity }
import ./outline { Pixel, Point, Rect, run_from }
import ./piece_triangle { Figure, PieceTriangle }
import ./rows { Row, lanes, row, row_bits }
import ./shape_row { ShapeRow }
import ./sky { Haze }
import ./stacks { LayerRow, PixelRow, Stacks }
import ./surface { Surface }
import ./surface_row { suits_lanes }
import ./tint_block { TintBlock, tints_of }
import ./view { View }

// A see-through triangle that's ready to be drawn.
pub type Pane {
  object: read Object,
  object_order: Size,  // Its object's position in the frame.
  order: Size,         // Its own, among its band's see-through triangles.
  corners: List<Point>,
  area: Rect,
  depth: DepthPlane,
  surface: Surface,
  suits_lanes: Bool,
}

// It's none if the triangle covers no pixel.
pub fn Pane.new(triangle: PieceTriangle, order: Size, objects: [Object], view: View) -> Pane? {
  from objects
  proved require triangle.suits(objects, view)
  claim if result is some(pane) { pane.nearest() == triangle.nearest(view) }

  object = objects[triangle.piece.object]
  Figure { corners, depth, surface } = triangle.figure(objects, view)
  area = try outline.bounds(corners, view.width, view.height)
  Pane {
    object,
    object_order: triangle.piece.object,
    order,
    corners,
    area,
    depth,
    suits_lanes: suits_lanes(surface, object.texture),
    surface,
  }
}

// None of its layers is nearer than this.
pub inline fn Pane.nearest(self) -> SurfaceNearness { @depth.nearest }

// A tile's solid surfaces.
pub data Backdrop { tile: Tile, buffer: read DepthBuffer, shapes: [ShapeRow] }

// Each of the tile's pixels is the sky's, or belongs to one of the shapes.
pub spec fn Backdrop.is_valid(self) -> Bool { @buffer.is_owned(@tile, @shapes.size * lanes) }

// A bit for each pixel of a row of lanes where a layer wouldn't be hidden. An object is wholly
// solid or wholly see-through, so the order of the objects settles a tie.
inline fn Backdrop.shows(
  self,
  column: Int,
  down: Int,
  nearness: Row<SurfaceNearness>,
  order: Size,
) -> u32 {
  require 0 <= column * lanes < @tile.right - @tile.left, 0 <= down < @tile.bottom - @tile.top
  proved require @is_valid()

  keys = @buffer.keys[column][down]
  var shown = row_bits(k => nearness[k] > keys[k] >> rank_bits)
  if row_bits(k => nearness[k] == keys[k] >> rank_bits) == 0 { return shown }

  for k in 0..min(@tile.right - @tile.left - column * lanes, lanes) {
    if nearness[k] != keys[k] >> rank_bits { continue }

    prove is_owned(@buffer.key_at(column * lanes + k, down), @shapes.size * lanes)
    shape = first_rank - rank_of(keys[k])
    if order < @shapes[shape / lanes].objects[shape % lanes] { shown |= u32(1) << k }
  }

  shown
}

// Adds a layer to each pixel of two rows that the pane covers, unless it's hidden or clear there.
pub simd fn Pane.add_layers(self, top: Pixel, backdrop: Backdrop, haze: Haze, edit stacks: Stacks) {
  require backdrop.tile.top <= top < backdrop.tile.bottom
  proved require backdrop.is_valid()

  simd.enable_gathers()
  (tile, area) = (backdrop.tile, @area.within(backdrop.tile))
  covered = [@coverage(top, tile), @coverage(top + 1, tile)]
  if (covered[0] | covered[1]) == 0 { return }

  for column in (area.left - tile.left) / lanes..(area.right - tile.left).ceil_div(lanes) {
    (across, left) = (column * lanes, tile.left + column * lanes)
    var shown = [u32((covered[0] >> across) & 255), u32((covered[1] >> across) & 255)]
    if (shown[0] | shown[1]) == 0 { continue }

    nearness = [@nearness_from(left, top), @nearness_from(left, top + 1)]
    for down in 0..2 {
      shown[down] &= stacks.open_to(nearness[down], PixelRow { column, down })
    }

    shown[0] &= backdrop.shows(column, top - tile.top, nearness[0], @object_order)
    if top + 1 < tile.bottom {
      shown[1] &= backdrop.shows(column, top - tile.top + 1, nearness[1], @object_order)
    }

    if (shown[0] | shown[1]) == 0 { continue }

    tints = @tints_at(left, top, shown, nearness, haze)
    for down in 0..2 {
      layers = @layers_of(tints, down, shown[down], nearness[down])
      stacks.push(layers, PixelRow { column, down }, @nearest())
    }
  }
}

// For the pixels of one of a block's rows that have their bit in `shown`.
inline fn Pane.layers_of(
  self,
  tints: TintBlock,
  down: Int,
  shown: u32,
  nearness: Row<SurfaceNearness>,
) -> LayerRow {
  require 0 <= down <= 1

  faded = row(k => tints.at(2 * k + down).faded(@object.opacity).opacity)
  LayerRow {
    nearness,
    order: @order,
    colours: row(k => tints.colours[2 * k + down]),
    opacities: row(k => Opacity(if (shown >> k) & 1 == 1 { faded[k] } else { 0 })),
  }
}

// Of the block that begins at (x, y). Only the pixels that have their bit in `shown` are wanted.
inline fn Pane.tints_at(
  self,
  x: Pixel,
  y: Pixel,
  shown: [u32; 2],
  nearness: [Row<SurfaceNearness>; 2],
  haze: Haze,
) -> TintBlock {
  if @suits_lanes and tints_of(@surface, x, y, nearness, @object.texture, haze) is some(found) {
    return found
  }

  @tints_singly(x, y, shown, nearness, haze)
}

// This is exact for any surface, but far slower.
fn Pane.tints_singly(
  self,
  x: Pixel,
  y: Pixel,
  shown: [u32; 2],
  nearness: [Row<SurfaceNearness>; 2],
  haze: Haze,
) -> TintBlock {
  claim never panics

  var tints = TintBlock {}
  for down in 0..min(@area.bottom - y, 2) {
    for k in 0..min(@area.right - x, lanes) {
      if (shown[down] >> k) & 1 == 0 { continue }

      tint = @surface.tint_at(x + k, y + down, nearness[down][k], @object.texture, haze)
      (tints.colours[2 * k + down], tints.opacities[2 * k + down]) = (tint.colour, tint.opacity)
    }
  }

  tints
}

// A bit for each pixel of one of the tile's rows that the pane covers.
inline fn Pane.coverage(self, y: Pixel, tile: Tile) -> u64 {
  area = @area.within(tile)
  if not (area.top <= y < area.bottom) { return 0 }

  var covered = u64(0), x = area.left
  while x < area.right {
    decreases area.right - x

    run = run_from(@corners, x, y, area.right)
    if @object.sides.show(run.winding) {
      covered |= (u64.max_value() >> (64 - (run.end - x))) <<% (x - tile.left)
    }

    x = run.end
  }

  covered
}

type Step = Int where -7 << 59 <= it <= 7 << 59

// As `DepthPlane.at` gives for a row of lanes.
inline fn Pane.nearness_from(self, x: Pixel, y: Pixel) -> Row<SurfaceNearness> {
  first = @depth.narrowed_at(x, y)
  steps = row(k => Step(@depth.per_column * k))
  row(k => SurfaceNearness(@depth.limit(first + steps[k])))
}
