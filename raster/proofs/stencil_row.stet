// Why the lanes cover the pixels that a triangle winds around, and give them the plain keys.

part of stencil_row

// The lane covers just those of the tile's pixels that its triangle winds around. If it's called
// exact, each of them gets the plain key.
spec fn StencilRow.is_plain(
  self,
  k: Lane,
  corners: [CornerRow; 3],
  first_rank: Rank,
  tile: Tile,
  view: View,
) -> Bool {
  are_points(corners, k)
    and @has_coverage(k, corners, tile)
    and if has_bit(@exact, k) and k <= first_rank {
      has_keys(@stencil(k), k, corners, plain_depth(corners, k, view), first_rank - k, tile)
    }
}

proof fn greatest_keys_agree(
  found: StencilRow,
  corners: [CornerRow; 3],
  first_rank: Rank,
  wanted: u32,
  count: Int,
  x: Pixel,
  y: Pixel,
  tile: Tile,
  view: View,
) {
  require 0 <= count <= lanes, tile.has(x, y), wanted < 1 << min(first_rank + 1, lanes)
  require every k in 0..lanes { found.is_plain(k, corners, first_rank, tile, view) }

  spec drawn = wanted & found.cover.touching & found.exact
  spec done = wanted & ~(wanted & found.cover.touching & ~found.exact)
  claim found.greatest_key(drawn, count, x - tile.left, y - tile.top)
    == greatest_plain_key(corners, first_rank, done, count, x, y, view)

  if count > 0 {
    k = count - 1
    greatest_keys_agree(found, corners, first_rank, wanted, k, x, y, tile, view)
    prove found.is_plain(k, corners, first_rank, tile, view)
    prove has_bit(drawn, k) == (has_bit(done, k) and has_bit(found.cover.touching, k))

    prove if has_bit(drawn, k) { has_bit(found.exact, k) and k <= first_rank }
  }
}

spec fn StencilRow.has_coverage(self, k: Lane, corners: [CornerRow; 3], tile: Tile) -> Bool {
  require are_points(corners, k)

  every x in tile.left..tile.right {
    every y in tile.top..tile.bottom {
      (has_bit(@cover.touching, k) and @stencil(k).covers(x - tile.left, y - tile.top))
        == triangle_at(corners, k).covers(x, y)
    }
  }
}

spec fn has_keys(
  stencil: Stencil,
  k: Lane,
  corners: [CornerRow; 3],
  plane: DepthPlane,
  rank: Rank,
  tile: Tile,
) -> Bool {
  opaque

  require are_points(corners, k)

  every x in tile.left..tile.right {
    every y in tile.top..tile.bottom {
      if triangle_at(corners, k).covers(x, y) {
        stencil.key_at(x - tile.left, y - tile.top) == key_of(plane.at(x, y), rank)
      }
    }
  }
}

// Each pixel has the greatest of its old key and those of the first `count` lanes that are wanted
// and cover it.
spec fn StencilRow.are_drawn(
  self,
  wanted: u32,
  count: Int,
  was: DepthBuffer,
  now: DepthBuffer,
) -> Bool {
  every column in 0..tile_columns {
    every y in 0..=max_tile_height {
      every k in 0..lanes {
        @is_greatest(
          wanted,
          count,
          column * lanes + k,
          y,
          was.keys[column][y][k],
          now.keys[column][y][k],
        )
      }
    }
  }
}

spec fn StencilRow.is_greatest(
  self,
  wanted: u32,
  count: Int,
  x: Int,
  y: Int,
  was: Int,
  now: Int,
) -> Bool {
  if was >= 0 { now == max(was, @greatest_key(wanted, count, x, y)) }
}

spec fn StencilRow.greatest_key(self, wanted: u32, count: Int, x: Int, y: Int) -> Int {
  if count <= 0 or count > lanes { return 0 }
  (earlier, stencil) = (@greatest_key(wanted, count - 1, x, y), @stencil(count - 1))
  if has_bit(wanted, count - 1) and stencil.covers(x, y) {
    max(earlier, stencil.key_at(x, y))
  } else {
    earlier
  }
}

proof fn next_bit(all: u32, done: Int, left: u32) {
  require all < 1 << lanes, 0 <= done <= lanes, left == (all >> done) << done, left != 0

  spec next = left.trailing_zeros()
  claim done <= next < lanes
    and has_bit(all, next)
    and left & (left - 1) == (all >> (next + 1)) << (next + 1)
  claim every k in done..next { not has_bit(all, k) }
}

proof fn unwanted_add_nothing(
  found: StencilRow,
  wanted: u32,
  from: Int,
  to: Int,
  was: DepthBuffer,
  now: DepthBuffer,
) {
  require 0 <= from <= to <= lanes, found.are_drawn(wanted, from, was, now)
  require every k in from..to { not has_bit(wanted, k) }
  claim found.are_drawn(wanted, to, was, now)

  if from < to { unwanted_add_nothing(found, wanted, from, to - 1, was, now) }
}

proof fn one_more_is_drawn(
  found: StencilRow,
  wanted: u32,
  done: Int,
  next: Lane,
  first: DepthBuffer,
  was: DepthBuffer,
  now: DepthBuffer,
) {
  require 0 <= done <= next, has_bit(wanted, next), found.are_drawn(wanted, done, first, was)
  require every k in done..next { not has_bit(wanted, k) }
  require every column in 0..tile_columns {
    found.stencil(next).is_drawn(column, was.keys[column], now.keys[column])
  }

  claim found.are_drawn(wanted, next + 1, first, now)

  unwanted_add_nothing(found, wanted, done, next, first, was)
}

spec data Triangle { a: Point, b: Point, c: Point }

spec fn triangle_at(corners: [CornerRow; 3], k: Lane) -> Triangle {
  require are_points(corners, k)

  Triangle {
    a: point_of(corners[0].points[k]),
    b: point_of(corners[1].points[k]),
    c: point_of(corners[2].points[k]),
  }
}

spec fn Triangle.covers(self, x: Int, y: Int) -> Bool { is_covered(@a, @b, @c, x, y) }
spec fn Triangle.area(self) -> Int { twice_area(@a, @b, @c) }

// Its bounds, from the tile's corner.
spec fn Triangle.left(self, tile: Tile) -> Int {
  within(min(@a.x, min(@b.x, @c.x)), tile.left, tile.right)
}

spec fn Triangle.right(self, tile: Tile) -> Int {
  within(max(@a.x, max(@b.x, @c.x)), tile.left, tile.right)
}

spec fn Triangle.top(self, tile: Tile) -> Int {
  within(min(@a.y, min(@b.y, @c.y)), tile.top, tile.bottom)
}

spec fn Triangle.bottom(self, tile: Tile) -> Int {
  within(max(@a.y, max(@b.y, @c.y)), tile.top, tile.bottom)
}

spec fn within(place: Int, start: Int, end: Int) -> Int {
  min(max(((place + subpixels - 1) >> subpixel_bits) - start, 0), end - start)
}

spec fn is_near_image(x: Int, y: Int) -> Bool { 0 <= x <= 1 << 15 and 0 <= y <= 1 << 15 }

spec fn signed(step: Int, winding: Int) -> Int {
  if winding < 0 { -step } else { step }
}

spec fn limited(value: Int) -> Int { min(max(value, -max_edge_value), max_edge_value) }

spec fn edge_value(from: Point, per_column: Int, per_row: Int, x: Int, y: Int) -> Int {
  loses_centres = per_column < 0 or (per_column == 0 and per_row <= 0)
  ((x * subpixels - from.x) * per_column + (y * subpixels - from.y) * per_row - Int(loses_centres))
    >> subpixel_bits
}

// Whether these are an edge's numbers, for a ramp that begins at (x, y).
spec fn is_ramp_of(
  first: Int,
  per_column: Int,
  per_row: Int,
  from: Point,
  to: Point,
  winding: Int,
  x: Int,
  y: Int,
) -> Bool {
  opaque

  per_column == signed(to.y - from.y, winding)
    and per_row == signed(from.x - to.x, winding)
    and first == limited(edge_value(from, per_column, per_row, x, y))
}

spec fn is_edge(ramp: EdgeRamp, from: Point, to: Point, winding: Int, x: Int, y: Int) -> Bool {
  is_ramp_of(ramp.first, ramp.per_column, ramp.per_row, from, to, winding, x, y)
}

spec fn reaches(ramp: EdgeRamp, across: Int, down: Int) -> Bool {
  opaque

  ramp.first + Int(max(ramp.per_column, 0)) * across + Int(max(ramp.per_row, 0)) * down >= 0
}

spec fn RampRow.is_narrowed(self, k: Lane, wide: EdgeRow) -> Bool {
  @first[k] == wide.first[k]
    and @per_column[k] == low_of(wide.per_column[k])
    and @per_row[k] == low_of(wide.per_row[k])
}

spec fn CoverRow.is_set_up(self, k: Lane, shape: Triangle, tile: Tile) -> Bool {
  (left, top, right, bottom) =
    (shape.left(tile), shape.top(tile), shape.right(tile), shape.bottom(tile))
  (x, y) = (tile.left + @first_column[k] * lanes, tile.top + top)
  (across, down) = (right - 1 - @first_column[k] * lanes, bottom - 1 - top)
  (ab, bc, ca) = (@edges[0].ramp(k), @edges[1].ramp(k), @edges[2].ramp(k))
  @first_column[k] == left >> 3
    and @end_column[k] == (right + 7) >> 3
    and @top[k] == top
    and @bottom[k] == bottom
    and is_edge(ab, shape.a, shape.b, shape.area(), x, y)
    and is_edge(bc, shape.b, shape.c, shape.area(), x, y)
    and is_edge(ca, shape.c, shape.a, shape.area(), x, y)
    and if left < right
        and top < bottom
        and reaches(ab, across, down)
        and reaches(bc, across, down)
        and reaches(ca, across, down) {
          has_bit(@touching, k)
        }
}

proof fn narrowing_keeps_edge(
  wide: EdgeRow,
  narrow: RampRow,
  k: Lane,
  from: Int,
  to: Int,
  winding: Int,
  x: Int,
  y: Int,
  across: Int,
  down: Int,
) {
  require is_on_grid(from),
    is_on_grid(to),
    narrow.is_narrowed(k, wide),
    across.abs() <= 128,
    down.abs() <= 128
  require is_ramp_of(
    wide.first[k],
    wide.per_column[k],
    wide.per_row[k],
    point_of(from),
    point_of(to),
    winding,
    x,
    y,
  )
  claim is_edge(narrow.ramp(k), point_of(from), point_of(to), winding, x, y)
  claim reaches(narrow.ramp(k), across, down) == (wide.most(k, across, down) >= 0)
}

// Neither dropping eight bits nor limiting the first value changes an edge's sign in a tile.
proof fn ramp_has_sign(
  ramp: EdgeRamp,
  from: Point,
  to: Point,
  winding: Int,
  x: Int,
  y: Int,
  across: Int,
  down: Int,
  most_across: Int,
  most_down: Int,
) {
  require is_edge(ramp, from, to, winding, x, y)
  require 0 <= across <= most_across <= max_tile_width, 0 <= down <= most_down <= max_tile_height
  claim (ramp.at(across, down) >= 0)
    == if winding < 0 {
      is_inner_side(to, from, x + across, y + down)
    } else {
      is_inner_side(from, to, x + across, y + down)
    }

  claim if ramp.at(across, down) >= 0 { reaches(ramp, most_across, most_down) }

  rise = Int(ramp.per_column) * across + Int(ramp.per_row) * down
  prove rise.abs() < max_edge_value
}

proof fn coverage_is_plain(found: StencilRow, k: Lane, corners: [CornerRow; 3], tile: Tile) {
  require are_points(corners, k), found.cover.is_set_up(k, triangle_at(corners, k), tile)
  claim found.has_coverage(k, corners, tile)

  shape = triangle_at(corners, k)
  prove every x in tile.left..tile.right {
    every y in tile.top..tile.bottom {
      (has_bit(found.cover.touching, k) and found.stencil(k).covers(x - tile.left, y - tile.top))
        == shape.covers(x, y)
    }
  } by {
    pixel_is_plain(found, k, shape, tile, x, y)
  }
}

proof fn pixel_is_plain(
  found: StencilRow,
  k: Lane,
  shape: Triangle,
  tile: Tile,
  x: Pixel,
  y: Pixel,
) {
  require found.cover.is_set_up(k, shape, tile),
    tile.left <= x < tile.right,
    tile.top <= y < tile.bottom
  claim (has_bit(found.cover.touching, k) and found.stencil(k).covers(x - tile.left, y - tile.top))
    == shape.covers(x, y)

  edges_pick_covered_pixels(shape.a, shape.b, shape.c, x, y)
  (left, top) = (tile.left + found.cover.first_column[k] * lanes, tile.top + shape.top(tile))
  (right, bottom) = (tile.left + shape.right(tile), tile.top + shape.bottom(tile))

  if left <= x and top <= y {
    (across, down) = (max(right - 1, x) - left, max(bottom - 1, y) - top)
    edges = found.cover.edges
    ramp_has_sign(
      edges[0].ramp(k),
      shape.a,
      shape.b,
      shape.area(),
      left,
      top,
      x - left,
      y - top,
      across,
      down,
    )
    ramp_has_sign(
      edges[1].ramp(k),
      shape.b,
      shape.c,
      shape.area(),
      left,
      top,
      x - left,
      y - top,
      across,
      down,
    )
    ramp_has_sign(
      edges[2].ramp(k),
      shape.c,
      shape.a,
      shape.area(),
      left,
      top,
      x - left,
      y - top,
      across,
      down,
    )
  }
}

proof fn keys_are_plain(
  stencil: Stencil,
  depths: DepthRow,
  k: Lane,
  corners: [CornerRow; 3],
  plane: DepthPlane,
  rank: Rank,
  tile: Tile,
  view: View,
) {
  require are_points(corners, k), depths.has(k, plane, view), depths.is_gentle(k)

  spec shape = triangle_at(corners, k)
  spec left = tile.left + stencil.first_column * lanes
  spec top = tile.top + stencil.top

  require depths.is_limited_at(k, shape.a),
    depths.is_limited_at(k, shape.b),
    depths.is_limited_at(k, shape.c)
  require stencil.keys.first == first_key(depths, k, left, top, rank)
  require stencil.keys.per_column == depths.per_column[k] <<% rank_bits,
    stencil.keys.per_row == depths.per_row[k] <<% rank_bits

  claim has_keys(stencil, k, corners, plane, rank, tile)

  first = plane.at_origin + plane.per_row * top + plane.per_column * left
  prove depths.at_origin[k] +% depths.per_row[k] *% top +% depths.per_column[k] *% left == first
  rank_is_added(first, rank)
  prove every x in tile.left..tile.right {
    every y in tile.top..tile.bottom {
      if shape.covers(x, y) {
        stencil.key_at(x - tile.left, y - tile.top) == key_of(plane.at(x, y), rank)
      }
    }
  } by {
    limits_hold_between_corners(plane, shape, x, y)
    wrapping_cancels(stencil.keys, plane, rank, left, top, x, y)
  }
}

proof fn rank_is_added(nearness: Int, rank: Rank) {
  require -1 << 63 <= nearness < 1 << 63
  claim (nearness <<% rank_bits) | rank == Int.wrap((nearness << rank_bits) + rank)
}

// A ramp's first key may wrap, but that's undone by the time that it gets to a covered pixel.
proof fn wrapping_cancels(
  keys: KeyRamp,
  plane: DepthPlane,
  rank: Rank,
  left: Int,
  top: Int,
  x: Pixel,
  y: Pixel,
) {
  require keys.first == Int.wrap(
    ((plane.at_origin + plane.per_row * top + plane.per_column * left) << rank_bits) + rank
  )
  require keys.per_column == plane.per_column << rank_bits,
    keys.per_row == plane.per_row << rank_bits
  require plane.farthest <= plane.unlimited_at(x, y) <= plane.nearest
  claim keys.at(x - left, y - top) == key_of(plane.at(x, y), rank)
}

spec fn height_at(plane: DepthPlane, at: Point) -> Int {
  (plane.at_origin << subpixel_bits) + plane.per_column * at.x + plane.per_row * at.y
}

spec fn is_limited(plane: DepthPlane, at: Point) -> Bool {
  plane.farthest << subpixel_bits <= height_at(plane, at) <= plane.nearest << subpixel_bits
}

// A covered pixel is a weighted mean of the corners, and so is its depth.
proof fn limits_hold_between_corners(plane: DepthPlane, shape: Triangle, x: Pixel, y: Pixel) {
  require shape.covers(x, y),
    is_limited(plane, shape.a),
    is_limited(plane, shape.b),
    is_limited(plane, shape.c)
  claim plane.farthest <= plane.unlimited_at(x, y) <= plane.nearest

  (a, b, c) = (shape.a, shape.b, shape.c)
  edges_pick_covered_pixels(a, b, c, x, y)
  (ab, bc, ca) = (side_of(a, b, x, y), side_of(b, c, x, y), side_of(c, a, x, y))
  mean_is_between(
    bc,
    ca,
    ab,
    height_at(plane, a),
    height_at(plane, b),
    height_at(plane, c),
    plane.unlimited_at(x, y) << subpixel_bits,
    plane.farthest << subpixel_bits,
    plane.nearest << subpixel_bits,
  )
}

proof fn mean_is_between(
  of_a: Int,
  of_b: Int,
  of_c: Int,
  a: Int,
  b: Int,
  c: Int,
  mean: Int,
  low: Int,
  high: Int,
) {
  require min(of_a, min(of_b, of_c)) >= 0 or max(of_a, max(of_b, of_c)) <= 0
  require of_a + of_b + of_c != 0, of_a * a + of_b * b + of_c * c == (of_a + of_b + of_c) * mean
  require low <= a <= high, low <= b <= high, low <= c <= high
  claim low <= mean <= high
}

spec fn is_short(from: Int, to: Int) -> Bool {
  (Int(i32.wrap(to)) - i32.wrap(from)).abs() <= max_edge_step
    and ((to >> 32) - (from >> 32)).abs() <= max_edge_step
}

spec fn has_short_edges(corners: [CornerRow; 3], k: Lane) -> Bool {
  (a, b, c) = (corners[0].points[k], corners[1].points[k], corners[2].points[k])
  is_short(a, b) and is_short(b, c) and is_short(c, a)
}

spec fn EdgeRow.is_narrow(self, k: Lane) -> Bool {
  @per_column[k].abs() <= max_edge_step and @per_row[k].abs() <= max_edge_step
}

pub proof fn fitting_corners_are_near(corners: [CornerRow; 3], k: Lane, view: View) {
  require do_fit_lanes(corners, k, view)
  claim are_points(corners, k) and are_close(corners, k) and has_short_edges(corners, k)
}
