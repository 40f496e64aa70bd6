// Clips triangles at the near plane and the guard band, and snaps what's left to the subpixel grid.

must not panic

part proofs/clip

import ./outline { Point, subpixel_bits, subpixels }
import ./view { ClipPoint, ClipValue, NearDistance, View, clip_bits, guard_bits }

type Boundary = near | left | right | top | bottom

// Negative for a point that the boundary cuts off.
fn Boundary.margin(self, point: ClipPoint, near: NearDistance) -> i128 {
  match self {
    :near => point.w - (near << clip_bits)
    :left => point.w + point.x
    :right => point.w - point.x
    :top => point.w + point.y
    :bottom => point.w - point.y
  }
}

// Has a bit for each boundary that cuts the point off.
pub fn outcode(point: ClipPoint, near: NearDistance) -> u8 {
  claim (result == 0) == is_inside(point, near, 5)

  var code: u8 = 0
  for bit, boundary in Boundary.all { code |= u8(Int(boundary.margin(point, near) < 0)) << bit }
  code
}

// The nearest place on the grid, or none for a point that has to be clipped.
pub fn snap(point: ClipPoint, view: View) -> Point? {
  claim (result is not none) == is_inside(point, view.near, 5)
  claim if result is some(snapped) { is_in_band(snapped.x, snapped.y, view) }

  ClipPoint { x, y, w } = point
  if w < view.near << clip_bits or x.abs() > w or y.abs() > w { return none }

  Point {
    x: i32(project(x, w) + (view.width - 1) * subpixels / 2),
    y: i32(project(y, w) + (view.height - 1) * subpixels / 2),
  }
}

const guard = 1 << (guard_bits + subpixel_bits)

pub spec fn is_in_band(x: Int, y: Int, view: View) -> Bool {
  -guard <= x - (view.width - 1) * subpixels / 2 <= guard
    and -guard <= y - (view.height - 1) * subpixels / 2 <= guard
}

// In subpixels from the middle of the image.
fn project(across: ClipValue, w: ClipValue) -> Int {
  require w > 0, -w <= across <= w
  claim -guard <= result <= guard

  Int(((across + w) * guard + w / 2) / w) - guard
}

// Scratch space, which is kept from one triangle to the next.
pub type Clipper { kept: List<ClipPoint> = [], spare: List<ClipPoint> = [] }

pub fn Clipper.new() -> Clipper { Clipper {} }

// Appends the corners of the part of a triangle that's inside every boundary.
pub fn Clipper.add_outline(edit self, triangle: [ClipPoint; 3], view: View, edit to: List<Point>) {
  claim old to.size <= to.size <= old to.size + 96

  // What's left of each edge depends on that edge alone, and is an edge of the outline.
  claim every k in 0..3 {
    has_part_of(to[old to.size..], corner_before(triangle, k), triangle[k], view)
  }

  @kept.clear()
  @kept.extend(triangle)

  // The near plane is first, since the others mean nothing behind the eye.
  for done, boundary in Boundary.all {
    // No cut undoes an earlier one.
    invariant every point in @kept { is_inside(point, view.near, done) }
    invariant @kept.size <= 3 << done
    invariant every k in 0..3 {
      if edge_after(corner_before(triangle, k), triangle[k], view.near, done) is some((a, b)) {
        has_edge(@kept, a, b)
      }
    }

    cut(@kept, boundary, view.near, edit @spare)
    prove every k in 0..3 {
      if edge_after(corner_before(triangle, k), triangle[k], view.near, done + 1) is some((a, b)) {
        has_edge(@spare, a, b)
      }
    } by {
      if edge_after(corner_before(triangle, k), triangle[k], view.near, done) is some((p, q)) {
        cut_keeps_edge(@kept, boundary, view.near, @spare, p, q)
      }
    }

    swap(edit @kept, edit @spare)
  }

  for done, point in @kept {
    invariant to.size == old to.size + done
    invariant every i in 0..done { snap(@kept[i], view) == to[old to.size + i] }

    to.push(snap(point, view) else never)
  }

  prove every k in 0..3 {
    has_part_of(to[old to.size..], corner_before(triangle, k), triangle[k], view)
  } by {
    if edge_after(corner_before(triangle, k), triangle[k], view.near, 5) is some((p, q)) {
      snapping_keeps_edge(@kept, to[old to.size..], p, q, view)
    }
  }
}

// Whether none of the first `count` boundaries cuts the point off.
spec fn is_inside(point: ClipPoint, near: Int, count: Int) -> Bool {
  (count < 1 or point.w >= near << clip_bits)
    and (count < 2 or point.x >= -point.w)
    and (count < 3 or point.x <= point.w)
    and (count < 4 or point.y >= -point.w)
    and (count < 5 or point.y <= point.w)
}

// One pass of Sutherland and Hodgman's method.
fn cut(polygon: [ClipPoint], boundary: Boundary, near: NearDistance, edit kept: List<ClipPoint>) {
  proved require every point in polygon { is_inside(point, near, Int(boundary)) }
  claim every point in kept { is_inside(point, near, Int(boundary) + 1) }
  claim kept.size <= 2 * polygon.size and is_cut_up_to(polygon, polygon.size, boundary, near, kept)

  kept.clear()
  for i, to in polygon {
    from = polygon[if i == 0 { polygon.size - 1 } else { i - 1 }]
    if crossing(from, to, boundary, near) is some(point) { kept.push(point) }
    if boundary.margin(to, near) >= 0 { kept.push(to) }
  }
}

// Where an edge passes through a boundary. Both triangles on the edge get the same point, though
// they run along it in opposite directions.
fn crossing(a: ClipPoint, b: ClipPoint, boundary: Boundary, near: NearDistance) -> ClipPoint? {
  claim if result is some(point)
      and is_inside(a, near, Int(boundary))
      and is_inside(b, near, Int(boundary)) {
    is_inside(point, near, Int(boundary) + 1)
  }

  of_a = boundary.margin(a, near)
  of_b = boundary.margin(b, near)
  if (of_a < 0) == (of_b < 0) { return none }

  proof mean_is_inside(a, of_b.abs(), b, of_a.abs(), boundary, near)
  ClipPoint {
    x: mean(a.x, of_b.abs(), b.x, of_a.abs()),
    y: mean(a.y, of_b.abs(), b.y, of_a.abs()),
    w: mean(a.w, of_b.abs(), b.w, of_a.abs()),
  }
}

type Weight = i128 where 0 <= it < 1 << 70

// This has to round toward zero. That keeps x and y between -w and w, so rounding never moves a
// point back outside a boundary.
fn mean(a: ClipValue, of_a: Weight, b: ClipValue, of_b: Weight) -> ClipValue {
  require of_a + of_b > 0
  claim result == exact_mean(a, of_a, b, of_b)

  // The sum of those products may not fit in an i128, so this steps up from the lower end.
  (low, high, of_high) = if a <= b { (a, b, of_b) } else { (b, a, of_a) }
  (rise, whole) = (high - low, of_a + of_b)
  spec sum = a * of_a + b * of_b
  prove sum == low * whole + rise * of_high

  below = low + (rise.mul_div(of_high, whole, :floor) else never)
  prove below * whole <= sum < (below + 1) * whole
  if below >= 0 { return below }

  above = low + (rise.mul_div(of_high, whole, :ceiling) else never)
  prove sum < 0 and (above - 1) * whole < sum <= above * whole
  above
}

// The two triangles on an edge clip it at the same point.
pub proof fn edge_is_cut_alike(a: ClipPoint, b: ClipPoint, near: NearDistance) {
  claim every boundary: Boundary {
    crossing(a, b, boundary, near) == crossing(b, a, boundary, near)
  }
}

// Two triangles share the edge from a to b. If any of it is left, their outlines share that too,
// with the same two snapped ends. Nothing calls this.
pub fn neighbours_share_their_edge(
  a: ClipPoint,
  b: ClipPoint,
  one: [ClipPoint; 3],
  other: [ClipPoint; 3],
  view: View,
) -> ProofOnly<Bool> {
  claim if has_edge(one, a, b) and has_edge(other, b, a) { result }

  var clipper = Clipper(), first = List<Point>(), second = List<Point>()
  clipper.add_outline(one, view, edit first)
  clipper.add_outline(other, view, edit second)
  proof edge_is_clipped_alike(a, b, view.near, 5)
  proof_only(
    if edge_after(a, b, view.near, 5) is some((from, to)) {
      snap(from, view) is some(p)
        and snap(to, view) is some(q)
        and has_edge(first, p, q)
        and has_edge(second, q, p)
    }
  )
}
