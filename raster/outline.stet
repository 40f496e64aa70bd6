// Which pixels a snapped outline covers.
//
// Coverage is by winding number, which is a sum over the outline's edges. An edge that two outlines
// share counts for one exactly what it counts against the other, so they can't leave a gap or
// overlap there. That holds even when snapping dents a clipped outline, where a fan of triangles
// would spill over its neighbour.

must not panic

part proofs/outline

import ./view { Side }

pub const subpixel_bits = 8
pub const subpixels = 1 << subpixel_bits

pub type Coordinate = i32 where -1 << 23 <= it <= 1 << 23

// A place on the subpixel grid. The centre of the pixel at (x, y) is at (x, y) * subpixels.
pub data Point { x: Coordinate, y: Coordinate }

// A column or a row of pixels, or the one past the last.
pub type Pixel = Int where 0 <= it <= 16_384

// The pixels in columns left..right and rows top..bottom.
pub data Rect { left: Pixel, top: Pixel, right: Pixel, bottom: Pixel }

pub spec fn Rect.has(self, x: Int, y: Int) -> Bool { @left <= x < @right and @top <= y < @bottom }

pub fn Rect.within(self, other: Rect) -> Rect {
  Rect {
    left: max(@left, other.left),
    top: max(@top, other.top),
    right: min(@right, other.right),
    bottom: min(@bottom, other.bottom),
  }
}

// From the front, a triangle's corners run anticlockwise.
pub type Sides = both | front

pub fn Sides.show(self, winding: Int) -> Bool {
  match self {
    :both => winding != 0
    :front => winding > 0
  }
}

// The image's pixels whose centres the outline could cover, or none if there aren't any.
pub fn bounds(corners: [Point], width: Side, height: Side) -> Rect? {
  claim if corners.is_empty() { result is none }

  var low = try corners.first(), high = low
  for corner in corners {
    low = Point { x: min(low.x, corner.x), y: min(low.y, corner.y) }
    high = Point { x: max(high.x, corner.x), y: max(high.y, corner.y) }
  }

  left = max(first_pixel_from(low.x), 0)
  top = max(first_pixel_from(low.y), 0)
  right = min(first_pixel_from(high.x), width)
  bottom = min(first_pixel_from(high.y), height)
  if left < right and top < bottom { Rect { left, top, right, bottom } } else { none }
}

inline fn first_pixel_from(at: Coordinate) -> Int { (Int(at) + subpixels - 1) >> subpixel_bits }

// Positive on the inner side of an edge of a front-facing outline, and zero on the edge itself.
pub inline fn edge_function(from: Point, to: Point, x: Pixel, y: Pixel) -> Int {
  (x * subpixels - from.x) * (Int(to.y) - from.y) - (y * subpixels - from.y) * (Int(to.x) - from.x)
}

// Positive if the triangle faces front. Any pixel that it covers has a winding of the same sign.
pub inline fn twice_area(a: Point, b: Point, c: Point) -> Int {
  (Int(c.x) - a.x) * (Int(b.y) - a.y) - (Int(c.y) - a.y) * (Int(b.x) - a.x)
}

type Step = Int where -1 << 32 <= it <= 1 << 32

// An edge of a front-facing triangle, whose value is 0 or more at the pixels on its inner side.
// This is the plain form, which the laws and the tests use. stencil_row.stet makes eight at once.
pub data Edge { per_column: Step, per_row: Step, at_origin: Int where -1 << 49 <= it <= 1 << 49 }

// A centre that's exactly on the edge is inside only if this is a left edge or a level top one.
pub inline fn Edge.new(from: Point, to: Point) -> Edge {
  (across, down) = (Int(to.x) - from.x, Int(to.y) - from.y)
  keeps_centres = (down > 0) | ((down == 0) & (across < 0))
  Edge {
    per_column: down * subpixels,
    per_row: -across * subpixels,
    at_origin: edge_function(from, to, 0, 0) - Int(not keeps_centres),
  }
}

pub inline fn Edge.at(self, x: Pixel, y: Pixel) -> Int {
  @at_origin + @per_row * y + @per_column * x
}

// Pixels of one row, up to but not including `end`, that an outline winds around equally often.
pub data Run { winding: Int, end: Pixel }

// The run that begins at (x, y), and stops at the next edge or at `limit`. A pixel's centre that's
// exactly on an edge counts as being to its right, or below it if the edge is level.
pub fn run_from(corners: [Point], x: Pixel, y: Pixel, limit: Pixel) -> Run {
  require x < limit
  claim x < result.end <= limit
  claim every column in x..result.end { winding_at(corners, column, y) == result.winding }

  var winding = 0, end = limit
  for i, to in corners {
    invariant x < end <= limit and -i <= winding <= i
    invariant every column in x..end { turns_before(corners, i, column, y) == winding }

    from = corners[if i == 0 { corners.size - 1 } else { i - 1 }]
    goes_down = from.y < to.y
    (upper, lower) = if goes_down { (from, to) } else { (to, from) }
    if not (upper.y <= y * subpixels < lower.y) { continue }

    here = edge_function(upper, lower, x, y)
    step = (Int(lower.y) - upper.y) * subpixels
    if here >= 0 {
      winding += if goes_down { 1 } else { -1 }
    } else if here + (end - 1 - x) * step >= 0 {
      end = x + (-here).ceil_div(step)
    }
  }

  Run { winding, end }
}

// Whether no edge comes near the area's pixels, so that the outline winds around them all alike.
pub fn is_uncrossed(corners: [Point], area: Rect) -> Bool {
  claim if result {
    every x in area.left..area.right {
      every y in area.top..area.bottom {
        winding_at(corners, x, y) == winding_at(corners, area.left, area.top)
      }
    }
  }

  for i, to in corners {
    from = corners[if i == 0 { corners.size - 1 } else { i - 1 }]
    if may_cross(from, to, area) { return false }
  }

  prove every x in area.left..area.right {
    every y in area.top..area.bottom {
      winding_at(corners, x, y) == winding_at(corners, area.left, area.top)
    }
  } by {
    if corners.size > 0 { changes_cancel(corners, corners.size, area, x, y) }
  }

  true
}

inline fn may_cross(from: Point, to: Point, area: Rect) -> Bool {
  Rect { left, top, right, bottom } = area
  if max(from.x, to.x) < left * subpixels or min(from.x, to.x) > right * subpixels { return false }
  if max(from.y, to.y) < top * subpixels or min(from.y, to.y) > bottom * subpixels { return false }

  (a, b) = (edge_function(from, to, left, top), edge_function(from, to, right, top))
  (c, d) = (edge_function(from, to, left, bottom), edge_function(from, to, right, bottom))
  min(min(a, b), min(c, d)) <= 0 <= max(max(a, b), max(c, d))
}

// What coverage means, for the claims here and in joins.stet.

// How many times an outline winds anticlockwise around a pixel's centre.
pub spec fn winding_at(corners: [Point], x: Int, y: Int) -> Int {
  turns_before(corners, corners.size, x, y)
}

// The sum over the edges that end at the first `count` corners.
pub spec fn turns_before(corners: [Point], count: Int, x: Int, y: Int) -> Int {
  if count <= 0 or count > corners.size { return 0 }
  from = corners[if count == 1 { corners.size - 1 } else { count - 2 }]
  turns_before(corners, count - 1, x, y) + turn(from, corners[count - 1], x, y)
}

// 1 if the edge runs down through the pixel's centre or to its left, and -1 if it runs up.
pub spec fn turn(from: Point, to: Point, x: Int, y: Int) -> Int {
  if from.y <= y * subpixels < to.y and side_of(from, to, x, y) >= 0 { return 1 }
  if to.y <= y * subpixels < from.y and side_of(to, from, x, y) >= 0 { return -1 }
  0
}

pub spec fn side_of(from: Point, to: Point, x: Int, y: Int) -> Int {
  (x * subpixels - from.x) * (to.y - from.y) - (y * subpixels - from.y) * (to.x - from.x)
}
