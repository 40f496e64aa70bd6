// The first stage of a frame, which transforms patches, and finds the pixels that each triangle
// could cover.

import ./clip { Clipper, outcode, snap }
import ./depth { DepthPlane }
import ./mesh { Object }
import ./numbering { Numbering }
import ./outline { Point, Rect, Sides, bounds, subpixel_bits, subpixels, twice_area }
import ./patch { Corner, Patch }
import ./placing { Placed, place }
import ./pose { Axes, axes_of }
import ./rows { Block, BlockLane, Halves, block, block_lanes, halves, high_of, low_of }
import ./spans { Spans }
import ./triple { map_three }
import ./view { View }

// The bounds of each of a patch's triangles. One that can't be seen has none that overlap anything.
pub data Bounds { left: Block<i16>, top: Block<i16>, right: Block<i16>, bottom: Block<i16> }

// A patch that may be seen.
pub data Piece {
  bounds: Bounds,
  corners: [Block<Corner>; 3],
  object: Size,
  first_triangle: Size,
  first_outline: Size,
  outlined: u32,  // A bit for each triangle that has an outline.
  left: i16,
  right: i16,
  placed: Placed,
}

// Another core probably wrote it, so this asks for all of its cache lines at once.
pub inline fn Piece.prefetch(self) {
  @bounds.left[..].prefetch(0)
  @bounds.right[..].prefetch(0)
  @corners[0][..].prefetch(0)
  @placed.heights[..].prefetch(0)
  for k in 0..2 {
    @placed.points[..].prefetch(k * rows.lanes)
    @placed.grounds[..].prefetch(k * rows.lanes)
  }
}

// What's left of a triangle that has to be clipped, or is too far away for lanes.
pub data Outline { first_corner: Size, corner_count: u8, area: Rect, depth: DepthPlane }

// The pieces of consecutive patches, which one worker sets up. Its lists are used again each frame.
pub type Batch {
  pub readonly pieces: List<Piece> = [],
  pub readonly heights: Spans = Spans(),  // The rows that each piece could cover.
  outlines: List<Outline> = [],
  corners: List<Point> = [],
  clipper: Clipper = Clipper(),
}

pub fn Batch.new() -> Batch { Batch {} }

// Replaces the batch with the frame's patches from..to.
pub fn Batch.set_up(
  edit self,
  from: Int,
  to: Int,
  objects: [Object],
  patches: Numbering,
  view: View,
) {
  @pieces.clear()
  @heights.clear()
  @outlines.clear()
  @corners.clear()
  patches.each_part(from, to, (index, first, end) => {
    object = objects[index]
    @add(object.mesh.patches[first..end], index, object, axes_of(object.pose), view)
  })
}

simd fn Batch.add(
  edit self,
  patches: [Patch],
  index: Size,
  object: Object,
  axes: Axes,
  view: View,
) {
  for patch in patches {
    placed = place(patch, object.pose.position, axes, view) else continue
    var found = bounds_of(patch, placed, object.sides, view), outlined = u32(0)
    first_outline = @outlines.size
    if placed.awkward != 0 {
      outlined = @add_outlines(patch, placed.awkward, object, axes, view, edit found)
    }

    (left, top, right, bottom) = found.overall()
    if right == 0 { continue }

    @heights.push(top, bottom)
    @pieces.push(Piece {
      bounds: found,
      corners: patch.corners,
      object: index,
      first_triangle: patch.first_triangle,
      first_outline,
      outlined,
      left,
      right,
      placed,
    })
  }
}

// As `outline.bounds` gives, for each triangle that shows its side. It's meaningless for one that
// has an awkward corner.
inline fn bounds_of(patch: Patch, placed: Placed, sides: Sides, view: View) -> Bounds {
  (x, y) = (block(k => low_of(placed.points[k])), block(k => high_of(placed.points[k])))
  [a, b, c] = patch.corners
  (a_x, b_x, c_x) = (block(k => x[a[k]]), block(k => x[b[k]]), block(k => x[c[k]]))
  (a_y, b_y, c_y) = (block(k => y[a[k]]), block(k => y[b[k]]), block(k => y[c[k]]))

  // Only its sign is wanted, so the low half just has to stay 0 or not.
  winding = block(k => {
    area = Int(c_x[k] -% a_x[k]) * (b_y[k] -% a_y[k]) -% Int(c_y[k] -% a_y[k]) * (b_x[k] -% a_x[k])
    i32(area.clamp(-1, 1))
  })

  left = block(k => max(pixel_from(min(a_x[k], min(b_x[k], c_x[k]))), 0))
  top = block(k => max(pixel_from(min(a_y[k], min(b_y[k], c_y[k]))), 0))
  right = block(k => min(pixel_from(max(a_x[k], max(b_x[k], c_x[k]))), i32(view.width)))
  bottom = block(k => min(pixel_from(max(a_y[k], max(b_y[k], c_y[k]))), i32(view.height)))

  either = if sides is :both { i32(1) } else { i32(-1) }
  shown = block(k => {
    is_shown = ((winding[k] & either) > 0) | (winding[k] > 0)
    if is_shown & (left[k] < right[k]) & (top[k] < bottom[k]) { i32(-1) } else { 0 }
  })

  Bounds {
    left: block(k => i16.wrap(left[k] | (~shown[k] & 0x7fff))),
    top: block(k => i16.wrap(top[k] | (~shown[k] & 0x7fff))),
    right: block(k => i16.wrap(right[k] & shown[k])),
    bottom: block(k => i16.wrap(bottom[k] & shown[k])),
  }
}

// Its left, top, right and bottom.
inline fn Bounds.overall(self) -> (i16, i16, i16, i16) {
  lows = halves(k => if k < block_lanes { @left[k] } else { @top[k - block_lanes] })
  highs = halves(k => if k < block_lanes { @right[k] } else { @bottom[k - block_lanes] })

  // Each half is folded in two, until its first lane has met all the others.
  var least = halves(k => if k % block_lanes < 8 {
    min(lows[k], lows[k ^ 8])
  } else {
    ~max(highs[k], highs[k ^ 8])
  })

  least = fold(least, 4)
  least = fold(least, 2)
  least = fold(least, 1)
  (least[0], least[block_lanes], ~least[8], ~least[block_lanes + 8])
}

inline fn fold(values: Halves, apart: Int) -> Halves {
  require apart == 1 or apart == 2 or apart == 4

  halves(k => min(values[k], values[k ^ apart]))
}

inline fn pixel_from(at: i32) -> i32 { (at +% (subpixels - 1)) >> subpixel_bits }

// Clips each triangle that has an awkward corner, and mends its bounds. Returns a bit for each one
// that's left with an outline.
fn Batch.add_outlines(
  edit self,
  patch: Patch,
  awkward: u32,
  object: Object,
  axes: Axes,
  view: View,
  edit found: Bounds,
) -> u32 {
  var outlined = u32(0)
  for lane in 0..block_lanes {
    corners = map_three(patch.corners, corner => corner[lane])
    if corners.all(corner => (awkward >> corner) & 1 == 0) { continue }

    offsets = map_three(corners, at => view.offset_of(patch.vertex(at), object.pose.position, axes))
    triangle = map_three(offsets, offset => view.to_clip(offset))
    first_corner = @corners.size
    if map_three(triangle, point => snap(point, view)) is [some(a), some(b), some(c)] {
      if object.sides.show(twice_area(a, b, c)) { @corners.extend([a, b, c]) }
    } else {
      [a, b, c] = map_three(triangle, point => outcode(point, view.near))
      if (a & b & c) == 0 { @clipper.add_outline(triangle, view, edit @corners) }
    }

    if bounds(@corners[first_corner..], view.width, view.height) is some(area) {
      depth = DepthPlane(offsets, map_three(triangle, point => point.w), view)
      @outlines.push(Outline {
        first_corner,
        corner_count: u8(@corners.size - first_corner),
        area,
        depth,
      })

      outlined |= u32(1) << lane
      found.set(lane, i16(area.left), i16(area.top), i16(area.right), i16(area.bottom))
    } else {
      @corners.truncate(first_corner)
      found.set(lane, i16.max_value(), i16.max_value(), 0, 0)
    }
  }

  outlined
}

fn Bounds.set(edit self, lane: BlockLane, left: i16, top: i16, right: i16, bottom: i16) {
  (@left[lane], @top[lane], @right[lane], @bottom[lane]) = (left, top, right, bottom)
}

// A bit for each triangle that could cover a pixel of the area.
pub inline fn Bounds.overlapping(self, area: Rect) -> u32 {
  rows.bits(k => {
    (@left[k] < i16(area.right))
      & (@right[k] > i16(area.left))
      & (@top[k] < i16(area.bottom))
      & (@bottom[k] > i16(area.top))
  })
}

// The lane has to be one of the piece's that's outlined.
pub fn Batch.outline_of(self, piece: Piece, lane: BlockLane) -> read Outline {
  from self

  @outlines[piece.first_outline + (piece.outlined & ((u32(1) << lane) - 1)).count_ones()]
}

pub fn Batch.corners_of(self, shape: Outline) -> [Point] {
  from self

  @corners[shape.first_corner..shape.first_corner + shape.corner_count]
}
