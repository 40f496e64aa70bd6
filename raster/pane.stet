// See-through triangles, which are laid over a tile once its solid ones have been coloured in.
//
// They're sorted at each pixel, so they may cross. Only one row's layers are kept at a time.

import ./batch { Batch, Piece }
import ./colour { Colour }
import ./depth { DepthPlane, Nearness }
import ./depth_buffer { DepthBuffer, first_rank, rank_bits, rank_of }
import ./grid { Tile, max_tile_width }
import ./layers { Layer, mix_layers }
import ./mesh { Object }
import ./outline { Pixel, Point, Rect, run_from }
import ./pose { axes_of }
import ./rows { BlockLane, block_lanes, high_of, lanes, low_of }
import ./shader { holds_tile }
import ./shape_row { ShapeRow }
import ./sky { Haze }
import ./spans { Spans }
import ./surface { Surface }
import ./triple { map_three }
import ./view { Side, View }

// A see-through triangle that's ready to be drawn.
data Pane {
  object: read Object,
  order: Size,  // Its object's position in the frame.
  corners: List<Point>,
  area: Rect,
  depth: DepthPlane,
  surface: Surface,
}

// The panes that reach a band, in submission order.
pub type Panes { all: List<Pane> = [], widths: Spans = Spans() }

pub fn Panes.new() -> Panes { Panes {} }

// Adds the piece's triangles that may reach the band.
pub fn Panes.add(edit self, batch: Batch, piece: Piece, band: Rect, objects: [Object], view: View) {
  from objects

  object = objects[piece.object]
  axes = axes_of(object.pose)
  found = piece.bounds.overlapping(band)
  for lane in 0..block_lanes {
    if (found >> lane) & 1 == 0 { continue }

    triangle = object.mesh.triangles[piece.first_triangle + lane]
    vertices = map_three(triangle, at => object.mesh.vertices[at])
    offsets = map_three(vertices, it => view.offset_of(it.position, object.pose.position, axes))
    corners = corners_of(batch, piece, lane)
    area = outline.bounds(corners, view.width, view.height) else continue

    @widths.push(i16(area.left), i16(area.right))
    @all.push(Pane {
      object,
      order: piece.object,
      corners,
      area,
      depth: DepthPlane(offsets, map_three(offsets, offset => view.to_clip(offset).w), view),
      surface: Surface(vertices, offsets, object.texture, view),
    })
  }
}

// As the first stage snapped or clipped them.
fn corners_of(batch: Batch, piece: Piece, lane: BlockLane) -> List<Point> {
  if (piece.outlined >> lane) & 1 == 1 {
    return copy batch.corners_of(batch.outline_of(piece, lane))
  }

  piece.corners.map(at => {
    both = piece.placed.points[at[lane]]
    Point { x: low_of(both), y: high_of(both) }
  })
}

// A tile's solid surfaces.
pub data Backdrop { tile: Tile, buffer: read DepthBuffer, shapes: [ShapeRow] }

// An object is wholly solid or wholly see-through, so the order of the objects settles a tie.
inline fn Backdrop.hides(self, x: Pixel, y: Pixel, nearness: Nearness, order: Size) -> Bool {
  across = x - @tile.left
  key = @buffer.keys[across / lanes][y - @tile.top][across % lanes]
  if key >> rank_bits != nearness { return key >> rank_bits > nearness }

  shape = first_rank - rank_of(key)
  @shapes[shape / lanes].objects[shape % lanes] < order
}

// The layers at each pixel of one of a tile's rows, in submission order.
pub type Stacks = [List<Layer>; max_tile_width]

// `pixels` is the rows of the tile's band. `stacks` is empty before and after.
pub fn Panes.lay_over(
  self,
  backdrop: Backdrop,
  haze: Haze,
  edit stacks: Stacks,
  edit pixels: [Colour],
  stride: Side,
) {
  proved require holds_tile(pixels.size, stride, backdrop.tile)

  if @all.is_empty() { return }

  tile = backdrop.tile
  var reaching = List<Size>(), heights = Spans()
  @widths.each_overlapping(tile.left, tile.right, at => {
    reaching.push(at)
    heights.push(i16(@all[at].area.top), i16(@all[at].area.bottom))
  })

  if reaching.is_empty() { return }

  for y in tile.top..tile.bottom {
    heights.each_overlapping(y, y + 1, at => {
      @all[reaching[at]].add_layers(y, backdrop, haze, edit stacks)
    })

    for across in 0..tile.right - tile.left {
      edit stack = stacks[across]
      if stack.is_empty() { continue }

      at = (y - tile.top) * stride + tile.left + across
      pixels[at] = mix_layers(edit stack, pixels[at])
      stack.clear()
    }
  }
}

// Adds a layer to each pixel of the row that the pane covers, unless it's hidden or clear there.
fn Pane.add_layers(self, y: Pixel, backdrop: Backdrop, haze: Haze, edit stacks: Stacks) {
  Rect { left, right, .. } = @area.within(backdrop.tile)
  var start = left
  while start < right {
    run = run_from(@corners, start, y, right)
    if @object.sides.show(run.winding) {
      for x in start..run.end {
        nearness = @depth.at(x, y)
        if backdrop.hides(x, y, nearness, @order) { continue }

        tint = @surface.tint_at(x, y, nearness, @object.texture, haze).faded(@object.opacity)
        if tint.opacity > 0 {
          stacks[x - backdrop.tile.left].push(Layer { nearness, tint })
        }
      }
    }

    start = run.end
  }
}
