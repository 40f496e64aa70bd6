// Laws about the pixels where two snapped outlines meet. None of this is compiled.

import ./outline {
  Edge, Pixel, Point, side_of, subpixels, turn, turn_of_edge, turns_before, twice_area, winding_at,
}

// The quick test for a narrow triangle picks the pixels that it winds around.
pub proof fn edges_agree_with_winding(a: Point, b: Point, c: Point, x: Pixel, y: Pixel) {
  require twice_area(a, b, c) > 0
  claim winding_at([a, b, c], x, y)
    == Int(Edge(a, b).at(x, y) >= 0 and Edge(b, c).at(x, y) >= 0 and Edge(c, a).at(x, y) >= 0)

  triangle_winding(a, b, c, x, y)
  (ab, bc, ca) = (side_of(a, b, x, y), side_of(b, c, x, y), side_of(c, a, x, y))
  (to_a, to_b, to_c) = (a.y - y * subpixels, b.y - y * subpixels, c.y - y * subpixels)

  // The weights sum to more than 0, and balance at the pixel's row.
  sides_are_weights(a, b, c, x, y)

  // Both tests of the first edge depend only on signs.
  edge_by_signs(a, b, c, x, y)

  // So do those of the other two, which leaves a finite number of cases.
  edge_by_signs(b, c, a, x, y)
  edge_by_signs(c, a, b, x, y)
  signs_agree(ab, bc, ca, to_a, to_b, to_c)
}

// The test that lanes apply to a triangle that faces either way.
pub spec fn is_within_edges(a: Point, b: Point, c: Point, x: Int, y: Int) -> Bool {
  if twice_area(a, b, c) < 0 {
    is_inner_side(b, a, x, y) and is_inner_side(c, b, x, y) and is_inner_side(a, c, x, y)
  } else {
    is_inner_side(a, b, x, y) and is_inner_side(b, c, x, y) and is_inner_side(c, a, x, y)
  }
}

pub spec fn is_inner_side(from: Point, to: Point, x: Int, y: Int) -> Bool {
  side = side_of(from, to, x, y)
  side > 0 or (side == 0 and (to.y > from.y or (to.y == from.y and to.x < from.x)))
}

// Whether a triangle has some area, and winds around the pixel one way or the other.
pub spec fn is_covered(a: Point, b: Point, c: Point, x: Int, y: Int) -> Bool {
  opaque

  twice_area(a, b, c) != 0 and winding_at([a, b, c], x, y) != 0
}

// That test picks the pixels that a triangle covers, and they're all in its bounds.
pub proof fn edges_pick_covered_pixels(a: Point, b: Point, c: Point, x: Pixel, y: Pixel) {
  claim is_within_edges(a, b, c, x, y) == is_covered(a, b, c, x, y)
  claim if is_covered(a, b, c, x, y) {
    min(a.x, min(b.x, c.x)) <= x * subpixels < max(a.x, max(b.x, c.x))
      and min(a.y, min(b.y, c.y)) <= y * subpixels < max(a.y, max(b.y, c.y))
  }

  triangle_winding(a, b, c, x, y)
  turn_of_edge(a, b, x, y)
  turn_of_edge(b, c, x, y)
  turn_of_edge(c, a, x, y)
  if twice_area(a, b, c) > 0 {
    edges_agree_with_winding(a, b, c, x, y)
  } else {
    if twice_area(a, b, c) < 0 { edges_agree_with_winding(a, c, b, x, y) }
  }
}

// Two triangles on opposite sides of an edge never share a pixel.
pub proof fn neighbours_never_overlap(a: Point, b: Point, c: Point, d: Point, x: Pixel, y: Pixel) {
  require twice_area(a, b, c) > 0, twice_area(b, a, d) > 0
  claim winding_at([a, b, c], x, y) == 0 or winding_at([b, a, d], x, y) == 0

  edges_agree_with_winding(a, b, c, x, y)
  edges_agree_with_winding(b, a, d, x, y)
}

// A pixel whose centre is on that edge, between its ends, belongs to exactly one of them.
pub proof fn join_has_one_owner(a: Point, b: Point, c: Point, d: Point, x: Pixel, y: Pixel) {
  require twice_area(a, b, c) > 0, twice_area(b, a, d) > 0
  require side_of(a, b, x, y) == 0
  require min(a.x, b.x) < x * subpixels < max(a.x, b.x)
    or min(a.y, b.y) < y * subpixels < max(a.y, b.y)
  claim winding_at([a, b, c], x, y) + winding_at([b, a, d], x, y) == 1

  edges_agree_with_winding(a, b, c, x, y)
  edges_agree_with_winding(b, a, d, x, y)
  between_the_ends(a, b, c, x, y)
  between_the_ends(b, a, d, x, y)
}

// Two outlines with any number of corners, as clipping leaves them, share the edge from a to b.
// Between them they cover each pixel just as often as their joint outline does, which has no such
// edge. So the join adds no pixel and loses none.
pub proof fn join_leaves_no_trace(
  a: Point,
  b: Point,
  one: [Point],
  other: [Point],
  x: Int,
  y: Int,
) {
  claim winding_at([b] + one + [a], x, y) + winding_at([a] + other + [b], x, y)
    == winding_at([b] + one + [a] + other, x, y)

  first = [b] + one + [a]
  second = [a] + other + [b]
  joint = first + other
  same_path(first, 0, joint, 0, first.size - 1, x, y)
  same_path(second, 0, joint, first.size - 1, other.size, x, y)
}

// Wherever two outlines take the same `edges` steps, those add the same to their sums.
proof fn same_path(
  one: [Point],
  from: Int,
  other: [Point],
  other_from: Int,
  edges: Int,
  x: Int,
  y: Int,
) {
  require edges >= 0,
    0 <= from,
    from + edges < one.size,
    0 <= other_from,
    other_from + edges < other.size
  require every k in 0..=edges { one[from + k] == other[other_from + k] }
  claim turns_before(one, from + edges + 1, x, y) - turns_before(one, from + 1, x, y)
    == turns_before(other, other_from + edges + 1, x, y) - turns_before(other, other_from + 1, x, y)

  if edges > 0 { same_path(one, from, other, other_from, edges - 1, x, y) }
}

proof fn triangle_winding(a: Point, b: Point, c: Point, x: Int, y: Int) {
  claim winding_at([a, b, c], x, y) == turn(c, a, x, y) + turn(a, b, x, y) + turn(b, c, x, y)
}

// The three edge functions are the pixel's barycentric weights.
pub proof fn sides_are_weights(a: Point, b: Point, c: Point, x: Int, y: Int) {
  spec (ab, bc, ca) = (side_of(a, b, x, y), side_of(b, c, x, y), side_of(c, a, x, y))
  claim ab + bc + ca == twice_area(a, b, c)
  claim ab * (c.y - y * subpixels) + bc * (a.y - y * subpixels) + ca * (b.y - y * subpixels) == 0
  claim ab * (c.x - x * subpixels) + bc * (a.x - x * subpixels) + ca * (b.x - x * subpixels) == 0
}

// These restate an edge's two tests in terms of its edge function, and of how far below the pixel
// each corner is.
spec fn keeps(side: Int, from: Int, to: Int, opposite: Int) -> Bool {
  side > 0 or (side == 0 and (to > from or (to == from and opposite > from)))
}

spec fn turn_by_signs(side: Int, from: Int, to: Int) -> Int {
  if from <= 0 < to and side >= 0 { 1 } else if to <= 0 < from and side <= 0 { -1 } else { 0 }
}

proof fn edge_by_signs(a: Point, b: Point, c: Point, x: Pixel, y: Pixel) {
  require twice_area(a, b, c) > 0

  spec (to_a, to_b, to_c) = (a.y - y * subpixels, b.y - y * subpixels, c.y - y * subpixels)
  claim (Edge(a, b).at(x, y) >= 0) == keeps(side_of(a, b, x, y), to_a, to_b, to_c)
  claim turn(a, b, x, y) == turn_by_signs(side_of(a, b, x, y), to_a, to_b)
}

proof fn signs_agree(ab: Int, bc: Int, ca: Int, a: Int, b: Int, c: Int) {
  require ab + bc + ca > 0, ab * c + bc * a + ca * b == 0, a != b or b != c
  claim turn_by_signs(ab, a, b) + turn_by_signs(bc, b, c) + turn_by_signs(ca, c, a)
    == Int(keeps(ab, a, b, c) and keeps(bc, b, c, a) and keeps(ca, c, a, b))
}

// A point inside one edge is strictly on the inner side of the other two.
proof fn between_the_ends(a: Point, b: Point, c: Point, x: Int, y: Int) {
  require twice_area(a, b, c) > 0, side_of(a, b, x, y) == 0
  require min(a.x, b.x) < x * subpixels < max(a.x, b.x)
    or min(a.y, b.y) < y * subpixels < max(a.y, b.y)
  claim side_of(b, c, x, y) > 0 and side_of(c, a, x, y) > 0

  sides_are_weights(a, b, c, x, y)
}
