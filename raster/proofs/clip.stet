// Why clipping a triangle clips each of its edges as if that were alone.

part of clip

spec fn corner_before<T: Exact>(corners: [T], at: Int) -> T {
  require 0 <= at < corners.size

  corners[if at == 0 { corners.size - 1 } else { at - 1 }]
}

spec fn has_edge<T: Exact>(corners: [T], from: T, to: T) -> Bool {
  any at in 0..corners.size {
    identical(corners[at], to) and identical(corner_before(corners, at), from)
  }
}

// What one boundary leaves of an edge.
spec fn edge_inside(
  a: ClipPoint,
  b: ClipPoint,
  boundary: Boundary,
  near: NearDistance,
) -> (ClipPoint, ClipPoint)? {
  starts_inside = boundary.margin(a, near) >= 0
  if crossing(a, b, boundary, near) is some(point) {
    return if starts_inside { (a, point) } else { (point, b) }
  }

  if starts_inside { (a, b) } else { none }
}

// And what the first `count` boundaries do.
spec fn edge_after(
  a: ClipPoint,
  b: ClipPoint,
  near: NearDistance,
  count: Int,
) -> (ClipPoint, ClipPoint)? {
  if count <= 0 or count > 5 { return (a, b) }
  (from, to) = edge_after(a, b, near, count - 1) else return none
  edge_inside(from, to, Boundary.all[count - 1], near)
}

spec fn has_part_of(corners: [Point], a: ClipPoint, b: ClipPoint, view: View) -> Bool {
  if edge_after(a, b, view.near, 5) is some((from, to)) {
    snap(from, view) is some(p) and snap(to, view) is some(q) and has_edge(corners, p, q)
  }
}

proof fn edge_is_clipped_alike(a: ClipPoint, b: ClipPoint, near: NearDistance, count: Int) {
  require 0 <= count <= 5
  claim match edge_after(a, b, near, count) {
    some((from, to)) =>
      edge_after(b, a, near, count) is some((p, q)) and identical(p, to) and identical(q, from)
    none => edge_after(b, a, near, count) is none
  }

  if count > 0 { edge_is_clipped_alike(a, b, near, count - 1) }
}

// How many corners a cut keeps for the edges that end at the first `count` of the polygon's.
spec fn kept_count(
  polygon: [ClipPoint],
  count: Int,
  boundary: Boundary,
  near: NearDistance,
) -> Int {
  claim result >= 0

  if count <= 0 or count > polygon.size { return 0 }
  (from, to) = (corner_before(polygon, count - 1), polygon[count - 1])
  kept_count(polygon, count - 1, boundary, near)
    + Int(crossing(from, to, boundary, near) is not none)
    + Int(boundary.margin(to, near) >= 0)
}

spec fn is_cut_at(
  polygon: [ClipPoint],
  at: Int,
  boundary: Boundary,
  near: NearDistance,
  kept: [ClipPoint],
) -> Bool {
  require 0 <= at < polygon.size

  (start, end) =
    (kept_count(polygon, at, boundary, near), kept_count(polygon, at + 1, boundary, near))
  end <= kept.size
    and (if crossing(corner_before(polygon, at), polygon[at], boundary, near) is some(point) {
      start < end and identical(kept[start], point)
    })
    and (if boundary.margin(polygon[at], near) >= 0 {
      start < end and identical(kept[end - 1], polygon[at])
    })
}

spec fn is_cut_up_to(
  polygon: [ClipPoint],
  count: Int,
  boundary: Boundary,
  near: NearDistance,
  kept: [ClipPoint],
) -> Bool {
  require count <= polygon.size

  kept.size == kept_count(polygon, count, boundary, near)
    and every at in 0..count { is_cut_at(polygon, at, boundary, near, kept) }
}

proof fn cut_keeps_edge(
  polygon: [ClipPoint],
  boundary: Boundary,
  near: NearDistance,
  kept: [ClipPoint],
  a: ClipPoint,
  b: ClipPoint,
) {
  require is_cut_up_to(polygon, polygon.size, boundary, near, kept), has_edge(polygon, a, b)
  claim if edge_inside(a, b, boundary, near) is some((from, to)) { has_edge(kept, from, to) }

  prove every at in 0..polygon.size {
    if edge_inside(corner_before(polygon, at), polygon[at], boundary, near) is some((from, to)) {
      has_edge(kept, from, to)
    }
  } by {
    cut_keeps_edge_at(polygon, boundary, near, kept, at)
  }
}

proof fn cut_keeps_edge_at(
  polygon: [ClipPoint],
  boundary: Boundary,
  near: NearDistance,
  kept: [ClipPoint],
  at: Int,
) {
  require 0 <= at < polygon.size, is_cut_up_to(polygon, polygon.size, boundary, near, kept)

  spec left = edge_inside(corner_before(polygon, at), polygon[at], boundary, near)
  claim if left is some((from, to)) { has_edge(kept, from, to) }

  prove is_cut_at(polygon, at, boundary, near, kept)
}

proof fn snapping_keeps_edge(
  kept: [ClipPoint],
  corners: [Point],
  a: ClipPoint,
  b: ClipPoint,
  view: View,
) {
  require has_edge(kept, a, b), corners.size == kept.size
  require every at in 0..kept.size { snap(kept[at], view) == corners[at] }
  claim snap(a, view) is some(p) and snap(b, view) is some(q) and has_edge(corners, p, q)
}

spec fn exact_mean(a: Int, of_a: Int, b: Int, of_b: Int) -> Int {
  require of_a + of_b > 0

  (a * of_a + b * of_b) / (of_a + of_b)
}

// Rounding toward zero keeps two sums in order, and treats both signs alike.
proof fn quotients_keep_order(across: Int, w: Int, whole: Int) {
  require whole > 0
  claim if across <= w { across / whole <= w / whole }
  claim if -w <= across { -(w / whole) <= across / whole }
}

proof fn mean_is_inside(
  a: ClipPoint,
  of_a: Int,
  b: ClipPoint,
  of_b: Int,
  boundary: Boundary,
  near: NearDistance,
) {
  require of_a == boundary.margin(b, near).abs(), of_b == boundary.margin(a, near).abs()
  require (boundary.margin(a, near) < 0) != (boundary.margin(b, near) < 0)

  spec x = exact_mean(a.x, of_a, b.x, of_b)
  spec y = exact_mean(a.y, of_a, b.y, of_b)
  spec w = exact_mean(a.w, of_a, b.w, of_b)
  spec count = Int(boundary) + 1
  claim if is_inside(a, near, Int(boundary)) and is_inside(b, near, Int(boundary)) {
    w >= near << clip_bits
      and (count < 2 or x >= -w)
      and (count < 3 or x <= w)
      and (count < 4 or y >= -w)
      and (count < 5 or y <= w)
  }

  quotients_keep_order(a.x * of_a + b.x * of_b, a.w * of_a + b.w * of_b, of_a + of_b)
  quotients_keep_order(a.y * of_a + b.y * of_b, a.w * of_a + b.w * of_b, of_a + of_b)
}
