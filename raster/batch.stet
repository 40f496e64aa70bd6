// The first stage of a frame, which transforms patches, and finds the pixels that each triangle
// could cover.

import ./clip { Clipper, outcode, snap }
import ./depth { DepthPlane }
import ./mesh { Object }
import ./numbering { Numbering }
import ./outline { Point, Rect, Sides, bounds, subpixel_bits, subpixels, twice_area }
import ./patch { Corner, Patch }
import ./placing { Placed, place }
import ./pose { Axes, axes_of }
import ./rows { Block, BlockLane, Halves, block, block_lanes, halves, high_of, low_of }
import ./shape_row { is_on_grid, point_of }
import ./sizing { natural_size }
import ./spans { Spans }
import ./triple { map_three }
import ./view { Offset, View }

// The bounds of each of a patch's triangles. One that can't be seen has none that overlap anything.
pub data Bounds { left: Block<i16>, top: Block<i16>, right: Block<i16>, bottom: Block<i16> }

// A patch that may be seen.
pub data Piece {
  bounds: Bounds,
  corners: [Block<Corner>; 3],
  object: Size,
  first_triangle: Size,
  first_outline: Size,
  outlined: u32,  // A bit for each triangle that has an outline.
  left: i16,
  right: i16,
  placed: Placed,
}

// Its object hasn't faded right out, so no later stage spends any time on one that has. Each
// triangle that can be seen is one of its mesh's, and either has an outline or fits in lanes.
pub spec fn Piece.suits(self, objects: [Object], view: View) -> Bool {
  @object < objects.size and objects[@object].opacity > 0 and every lane in 0..block_lanes {
    if @bounds.right[lane] > 0 {
      @first_triangle + lane < objects[@object].mesh.triangles.size
        and (has_bit(@outlined, lane) or every k in 0..3 { @placed.fits(@corners[k][lane], view) })
    }
  }
}

pub inline fn Piece.is_outlined(self, lane: BlockLane) -> Bool { (@outlined >> lane) & 1 == 1 }

// Another core probably wrote it, so this asks for all of its cache lines at once.
pub inline fn Piece.prefetch(self) {
  @bounds.left[..].prefetch(0)
  @bounds.right[..].prefetch(0)
  @corners[0][..].prefetch(0)
  @placed.heights[..].prefetch(0)
  for k in 0..2 {
    @placed.points[..].prefetch(k * rows.lanes)
    @placed.grounds[..].prefetch(k * rows.lanes)
  }
}

// What's left of a triangle that has to be clipped, or is too far away for lanes.
pub data Outline { first_corner: Size, corner_count: u8, area: Rect, depth: DepthPlane }

// The pieces of consecutive patches, which one worker sets up. Its lists are used again each frame.
pub type Batch {
  pub readonly pieces: List<Piece> = [],
  pub readonly heights: Spans = Spans(),  // The rows that each piece could cover.
  pub readonly room: Size = 0,            // The most pieces that it has ever held.
  outlines: List<Outline> = [],
  corners: List<Point> = [],
  clipper: Clipper = Clipper(),
}

pub spec fn Batch.suits(self, objects: [Object], view: View) -> Bool {
  @heights.size == @pieces.size
    and @has_corners()
    and every piece in @pieces { piece.suits(objects, view) and @has_outlines_of(piece) }
}

pub spec fn Batch.has_outlines_of(self, piece: Piece) -> Bool {
  piece.first_outline + piece.outlined.count_ones() <= @outlines.size
}

pub spec fn Batch.has_corners(self) -> Bool {
  every shape in @outlines { @has_corners_of(shape) }
}

pub spec fn Batch.has_corners_of(self, shape: Outline) -> Bool {
  shape.first_corner + shape.corner_count <= @corners.size
}

pub fn Batch.new() -> Batch { Batch {} }

// Replaces the batch with the frame's patches from..to.
pub fn Batch.set_up(
  edit self,
  from: Int,
  to: Int,
  objects: [Object],
  patches: Numbering,
  view: View,
) {
  proved require patches.is_for(objects), from >= 0, to <= patches.total
  claim @suits(objects, view)

  @pieces.clear()
  @heights.clear()
  @outlines.clear()
  @corners.clear()
  patches.each_part(from, to, (index, first, end) => {
    object = objects[index]
    @add(object.mesh.patches[first..end], index, objects, axes_of(object.pose), view)
  })

  @room = max(@room, @pieces.size)
}

simd fn Batch.add(
  edit self,
  patches: [Patch],
  index: Size,
  objects: [Object],
  axes: Axes,
  view: View,
) {
  require index < objects.size
  proved require @suits(objects, view)
  proved require every patch in patches { patch.is_among(objects[index].mesh.triangles.size) }
  claim @suits(objects, view)

  object = objects[index]
  if object.opacity == 0 { return }

  for patch in patches {
    invariant @suits(objects, view)

    // The natural size gets its own copy of the code, in which half of the turn drops out.
    seen = if object.size == natural_size {
      place(patch, natural_size, object.pose.position, axes, view)
    } else {
      place(patch, object.size, object.pose.position, axes, view)
    }

    placed = seen else continue
    var found = bounds_of(patch, placed, object.sides, view), outlined = u32(0)
    first_outline = @outlines.size
    if placed.awkward != 0 {
      outlined = @add_outlines(patch, placed.awkward, object, axes, view, edit found)
    }

    (left, top, right, bottom) = found.overall()
    if right == 0 { continue }

    prove every lane in 0..block_lanes {
      if found.right[lane] > 0 {
        not patch.is_spare(lane)
          and (has_bit(outlined, lane) or not is_awkward(patch, lane, placed.awkward))
      }
    }

    @heights.push(top, bottom)
    @pieces.push(Piece {
      bounds: found,
      corners: patch.corners,
      object: index,
      first_triangle: patch.first_triangle,
      first_outline,
      outlined,
      left,
      right,
      placed,
    })
  }
}

// As `outline.bounds` gives, for each triangle that shows its side. It's meaningless for one that
// has an awkward corner.
inline fn bounds_of(patch: Patch, placed: Placed, sides: Sides, view: View) -> Bounds {
  claim every k in 0..block_lanes {
    if patch.is_spare(k) { result.right[k] == 0 }
  }

  claim every k in 0..block_lanes {
    result.is_plain(
      k,
      placed.points[patch.corners[0][k]],
      placed.points[patch.corners[1][k]],
      placed.points[patch.corners[2][k]],
      sides,
      view,
    )
  }

  (x, y) = (block(k => low_of(placed.points[k])), block(k => high_of(placed.points[k])))
  [a, b, c] = patch.corners
  (a_x, b_x, c_x) = (block(k => x[a[k]]), block(k => x[b[k]]), block(k => x[c[k]]))
  (a_y, b_y, c_y) = (block(k => y[a[k]]), block(k => y[b[k]]), block(k => y[c[k]]))
  winding =
    block(k => sign_of_area(b_x[k] -% a_x[k], b_y[k] -% a_y[k], c_x[k] -% a_x[k], c_y[k] -% a_y[k]))

  left = block(k => max(pixel_from(min(a_x[k], min(b_x[k], c_x[k]))), 0))
  top = block(k => max(pixel_from(min(a_y[k], min(b_y[k], c_y[k]))), 0))
  right = block(k => min(pixel_from(max(a_x[k], max(b_x[k], c_x[k]))), i32(view.width)))
  bottom = block(k => min(pixel_from(max(a_y[k], max(b_y[k], c_y[k]))), i32(view.height)))

  either = if sides is :both { i32(1) } else { i32(-1) }
  shown = block(k => {
    is_shown = ((winding[k] & either) > 0) | (winding[k] > 0)
    if is_shown & (left[k] < right[k]) & (top[k] < bottom[k]) { i32(-1) } else { 0 }
  })

  found = Bounds {
    left: block(k => i16.wrap(left[k] | (~shown[k] & 0x7fff))),
    top: block(k => i16.wrap(top[k] | (~shown[k] & 0x7fff))),
    right: block(k => i16.wrap(right[k] & shown[k])),
    bottom: block(k => i16.wrap(bottom[k] & shown[k])),
  }

  prove every k in 0..block_lanes {
    found.is_plain(k, placed.points[a[k]], placed.points[b[k]], placed.points[c[k]], sides, view)
  } by {
    (p, q, r) =
      (point_of(placed.points[a[k]]), point_of(placed.points[b[k]]), point_of(placed.points[c[k]]))
    prove a_x[k] == p.x
      and b_x[k] == q.x
      and c_x[k] == r.x
      and a_y[k] == p.y
      and b_y[k] == q.y
      and c_y[k] == r.y
    prove winding[k] == twice_area(p, q, r).clamp(-1, 1)
    bounds_of_triangle(p, q, r, left[k], top[k], right[k], bottom[k], view)
    prove shown[k]
        == -Int(sides.show(twice_area(p, q, r)) and left[k] < right[k] and top[k] < bottom[k]) by {
      cases sides, winding[k]
    }

    cases shown[k] == 0
  }

  found
}

// Takes the steps from a triangle's first corner to the other two.
inline fn sign_of_area(b_x: i32, b_y: i32, c_x: i32, c_y: i32) -> i32 {
  claim result == (Int(c_x) * b_y - Int(c_y) * b_x).clamp(-1, 1)

  i32((Int(c_x) * b_y -% Int(c_y) * b_x).clamp(-1, 1))
}

// The corners are pairs, as in `Placed`.
spec fn Bounds.is_plain(
  self,
  k: BlockLane,
  a: Int,
  b: Int,
  c: Int,
  sides: Sides,
  view: View,
) -> Bool {
  if not (is_on_grid(a) and is_on_grid(b) and is_on_grid(c)) { return true }
  (p, q, r) = (point_of(a), point_of(b), point_of(c))
  if sides.show(twice_area(p, q, r)) and bounds([p, q, r], view.width, view.height) is some(area) {
    @left[k] == area.left
      and @top[k] == area.top
      and @right[k] == area.right
      and @bottom[k] == area.bottom
  } else {
    @right[k] == 0
  }
}

proof fn bounds_of_triangle(
  a: Point,
  b: Point,
  c: Point,
  left: Int,
  top: Int,
  right: Int,
  bottom: Int,
  view: View,
) {
  require left == max(pixel_from(min(a.x, min(b.x, c.x))), 0),
    top == max(pixel_from(min(a.y, min(b.y, c.y))), 0)
  require right == min(Int(pixel_from(max(a.x, max(b.x, c.x)))), view.width)
  require bottom == min(Int(pixel_from(max(a.y, max(b.y, c.y)))), view.height)
  claim match bounds([a, b, c], view.width, view.height) {
    some(area) => area.left == left
      and area.top == top
      and area.right == right
      and area.bottom == bottom
      and left < right
      and top < bottom
    none => left >= right or top >= bottom
  }
}

// Its left, top, right and bottom.
inline fn Bounds.overall(self) -> (i16, i16, i16, i16) {
  lows = halves(k => if k < block_lanes { @left[k] } else { @top[k - block_lanes] })
  highs = halves(k => if k < block_lanes { @right[k] } else { @bottom[k - block_lanes] })

  // Each half is folded in two, until its first lane has met all the others.
  var least = halves(k => if k % block_lanes < 8 {
    min(lows[k], lows[k ^ 8])
  } else {
    ~max(highs[k], highs[k ^ 8])
  })

  least = fold(least, 4)
  least = fold(least, 2)
  least = fold(least, 1)
  (least[0], least[block_lanes], ~least[8], ~least[block_lanes + 8])
}

inline fn fold(values: Halves, apart: Int) -> Halves {
  require apart == 1 or apart == 2 or apart == 4

  halves(k => min(values[k], values[k ^ apart]))
}

inline fn pixel_from(at: i32) -> i32 { (at +% (subpixels - 1)) >> subpixel_bits }

// Clips each triangle that has an awkward corner, and mends its bounds. Returns a bit for each one
// that's left with an outline.
fn Batch.add_outlines(
  edit self,
  patch: Patch,
  awkward: u32,
  object: Object,
  axes: Axes,
  view: View,
  edit found: Bounds,
) -> u32 {
  proved require @has_corners()
  claim @has_corners() and @outlines.size == old @outlines.size + result.count_ones()
  claim every lane in 0..block_lanes {
    is_mended(patch, lane, awkward, result, (old found).right[lane], found.right[lane])
  }

  var outlined = u32(0)
  for lane in 0..block_lanes {
    invariant outlined < 1 << lane and @has_corners()
    invariant every k in 0..lane {
      is_mended(patch, k, awkward, outlined, (old found).right[k], found.right[k])
    }

    if not is_awkward(patch, lane, awkward) { continue }

    offsets = object.offsets_of(map_three(patch.corners, at => patch.vertex(at[lane])), axes, view)
    if @add_outline(offsets, object.sides, view) is some(area) {
      outlined |= u32(1) << lane
      found.set(lane, i16(area.left), i16(area.top), i16(area.right), i16(area.bottom))
    } else {
      found.set(lane, i16.max_value(), i16.max_value(), 0, 0)
    }
  }

  outlined
}

inline fn is_awkward(patch: Patch, lane: BlockLane, awkward: u32) -> Bool {
  [a, b, c] = patch.corners
  (awkward >> a[lane]) & 1 == 1 or (awkward >> b[lane]) & 1 == 1 or (awkward >> c[lane]) & 1 == 1
}

// An awkward triangle is only seen if it has an outline, and any other keeps its bounds.
spec fn is_mended(
  patch: Patch,
  lane: BlockLane,
  awkward: u32,
  outlined: u32,
  old_right: Int,
  right: Int,
) -> Bool {
  if is_awkward(patch, lane, awkward) {
    right == 0 or (has_bit(outlined, lane) and not patch.is_spare(lane))
  } else {
    right == old_right
  }
}

// Returns the outline's bounds, or none if nothing of the triangle can be seen.
fn Batch.add_outline(edit self, offsets: [Offset; 3], sides: Sides, view: View) -> Rect? {
  proved require @has_corners()
  claim @has_corners() and @outlines.size == old @outlines.size + Int(result is not none)
  claim if identical(offsets[0], offsets[1]) and identical(offsets[0], offsets[2]) {
    result is none
  }

  triangle = map_three(offsets, offset => view.to_clip(offset))
  first_corner = @corners.size
  if map_three(triangle, point => snap(point, view)) is [some(a), some(b), some(c)] {
    if sides.show(twice_area(a, b, c)) { @corners.extend([a, b, c]) }
  } else {
    [a, b, c] = map_three(triangle, point => outcode(point, view.near))
    if (a & b & c) == 0 { @clipper.add_outline(triangle, view, edit @corners) }
  }

  prove if identical(offsets[0], offsets[1]) and identical(offsets[0], offsets[2]) {
    @corners.size == first_corner
  } by {
    prove identical(triangle[0], triangle[1]) and identical(triangle[0], triangle[2])
  }

  area = bounds(@corners[first_corner..], view.width, view.height) else {
    @corners.truncate(first_corner)
    return none
  }

  depth = DepthPlane(offsets, view)
  @outlines.push(Outline {
    first_corner,
    corner_count: u8(@corners.size - first_corner),
    area,
    depth,
  })

  area
}

fn Bounds.set(edit self, lane: BlockLane, left: i16, top: i16, right: i16, bottom: i16) {
  (@left[lane], @top[lane], @right[lane], @bottom[lane]) = (left, top, right, bottom)
}

// A bit for each triangle that could cover a pixel of the area.
pub inline fn Bounds.overlapping(self, area: Rect) -> u32 {
  claim result < 1 << block_lanes
  claim every k in 0..block_lanes {
    if has_bit(result, k) { @right[k] > 0 }
  }

  rows.bits(k => {
    (@left[k] < i16(area.right))
      & (@right[k] > i16(area.left))
      & (@top[k] < i16(area.bottom))
      & (@bottom[k] > i16(area.top))
  })
}

pub fn Batch.outline_of(self, piece: Piece, lane: BlockLane) -> read Outline {
  from self
  proved require @has_corners(), @has_outlines_of(piece), has_bit(piece.outlined, lane)
  claim @has_corners_of(result)

  prove (piece.outlined & ((u32(1) << lane) - 1)).count_ones() < piece.outlined.count_ones()

  @outlines[piece.first_outline + (piece.outlined & ((u32(1) << lane) - 1)).count_ones()]
}

pub fn Batch.corners_of(self, shape: Outline) -> [Point] {
  from self
  proved require @has_corners_of(shape)

  @corners[shape.first_corner..shape.first_corner + shape.corner_count]
}
