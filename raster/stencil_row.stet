// Gets eight triangles ready to be drawn in a tile.

part proofs/stencil_row

import ./depth { DepthPlane }
import ./depth_buffer {
  DepthBuffer, EdgeRamp, EdgeStep, EdgeValue, KeyRamp, Rank, Stencil, key_of, max_edge_step,
  max_edge_value, rank_bits, tile_columns,
}
import ./depth_row { DepthRow, are_close, are_points, depth_row, plain_depth }
import ./grid { Tile, max_tile_height, max_tile_width }
import ./joins {
  edges_pick_covered_pixels, is_covered, is_inner_side, is_within_edges, sides_are_weights,
}
import ./outline { Pixel, Point, side_of, subpixel_bits, subpixels, twice_area }
import ./rows { Lane, Row, lanes, low_of, row, row_bits, signed_as, times_signed }
import ./shape_row { CornerRow, do_fit_lanes, is_on_grid, point_of }
import ./view { View }

type WideValue = Int where -max_edge_value <= it <= max_edge_value
type TileColumn = Int where 0 <= it <= max_tile_width
type Column = Int where 0 <= it <= tile_columns
type TileRow = Int where 0 <= it <= max_tile_height

data EdgeRow { first: Row<WideValue>, per_column: Row<Int>, per_row: Row<Int> }

// The same in 32 bits, which can go straight from memory to every lane.
data RampRow { first: Row<EdgeValue>, per_column: Row<EdgeStep>, per_row: Row<EdgeStep> }

// Which pixels the triangles cover.
data CoverRow {
  edges: [RampRow; 3],
  first_column: Row<Column>,
  end_column: Row<Column>,
  top: Row<TileRow>,
  bottom: Row<TileRow>,
  touching: u32,  // A bit for each triangle that may cover a pixel of the tile.
}

pub type StencilRow {
  first_keys: Row<Int>,
  per_column: Row<Int>,
  per_row: Row<Int>,
  cover: CoverRow,
  exact: u32,  // A bit for each triangle whose depths fit, and stay within their limits.
}

// Draws the triangles that have their bit in `wanted`, and returns the bits of those that it
// couldn't. The first lane has `first_rank`, and each of the others has one less than the last.
pub inline fn draw_row(
  corners: [CornerRow; 3],
  first_rank: Rank,
  wanted: u32,
  tile: Tile,
  view: View,
  edit buffer: DepthBuffer,
) -> u32 {
  require wanted < 1 << min(first_rank + 1, lanes)
  proved require every k in 0..lanes { do_fit_lanes(corners, k, view) }
  claim every x in 0..tile.right - tile.left {
    every y in 0..tile.bottom - tile.top {
      plain = greatest_plain_key(
        corners,
        first_rank,
        wanted & ~result,
        lanes,
        tile.left + x,
        tile.top + y,
        view,
      )
      if (old buffer).key_at(x, y) >= 0 {
        buffer.key_at(x, y) == max((old buffer).key_at(x, y), plain)
      }
    }
  }

  stencils = StencilRow(corners, first_rank, tile, view)
  left = stencils.draw(wanted, edit buffer)
  spec drawn = wanted & stencils.cover.touching & stencils.exact
  prove every x in 0..tile.right - tile.left {
    every y in 0..tile.bottom - tile.top {
      stencils.greatest_key(drawn, lanes, x, y) == greatest_plain_key(
        corners,
        first_rank,
        wanted & ~left,
        lanes,
        tile.left + x,
        tile.top + y,
        view,
      )
    }
  } by {
    greatest_keys_agree(
      stencils,
      corners,
      first_rank,
      wanted,
      lanes,
      tile.left + x,
      tile.top + y,
      tile,
      view,
    )
  }

  left
}

// By the plain arithmetic, the greatest key of the first `count` triangles that are wanted and wind
// around a pixel.
pub spec fn greatest_plain_key(
  corners: [CornerRow; 3],
  first_rank: Rank,
  wanted: u32,
  count: Int,
  x: Pixel,
  y: Pixel,
  view: View,
) -> Int {
  k = count - 1
  if k < 0 or k >= lanes { return 0 }
  earlier = greatest_plain_key(corners, first_rank, wanted, k, x, y, view)
  if k <= first_rank
      and has_bit(wanted, k)
      and are_points(corners, k)
      and triangle_at(corners, k).covers(x, y) {
    max(earlier, key_of(plain_depth(corners, k, view).at(x, y), first_rank - k))
  } else {
    earlier
  }
}

pub simd fn StencilRow.new(
  corners: [CornerRow; 3],
  first_rank: Rank,
  tile: Tile,
  view: View,
) -> StencilRow {
  proved require every k in 0..lanes { do_fit_lanes(corners, k, view) }
  claim every k in 0..lanes { result.is_plain(k, corners, first_rank, tile, view) }

  prove every k in 0..lanes {
    are_points(corners, k) and are_close(corners, k) and has_short_edges(corners, k)
  }

  cover = cover_of(corners, tile)
  depths = depth_row(corners, view)
  within_limits = depths.is_within_limits(corners)
  found = StencilRow {
    first_keys: row(
      k => first_key(
        depths,
        k,
        tile.left + cover.first_column[k] * lanes,
        tile.top + cover.top[k],
        first_rank - k,
      )
    ),
    per_column: row(k => depths.per_column[k] <<% rank_bits),
    per_row: row(k => depths.per_row[k] <<% rank_bits),
    cover,
    exact: depths.exact & within_limits,
  }

  prove every k in 0..lanes {
    if has_bit(found.exact, k)
        and are_points(corners, k)
        and are_close(corners, k)
        and k <= first_rank {
      has_keys(found.stencil(k), k, corners, plain_depth(corners, k, view), first_rank - k, tile)
    }
  } by {
    keys_are_plain(
      found.stencil(k),
      depths,
      k,
      corners,
      plain_depth(corners, k, view),
      first_rank - k,
      tile,
      view,
    )
  }

  prove every k in 0..lanes {
    if are_points(corners, k) { found.has_coverage(k, corners, tile) }
  } by {
    coverage_is_plain(found, k, corners, tile)
  }

  found
}

inline fn first_key(depths: DepthRow, k: Lane, x: Int, y: Int, rank: Int) -> Int {
  ((depths.at_origin[k] +% depths.per_row[k] *% y +% depths.per_column[k] *% x) <<% rank_bits)
    | rank
}

inline fn cover_of(corners: [CornerRow; 3], tile: Tile) -> CoverRow {
  proved require every k in 0..lanes { has_short_edges(corners, k) }

  claim every k in 0..lanes {
    if are_points(corners, k) { result.is_set_up(k, triangle_at(corners, k), tile) }
  }

  (a, b, c) = (corners[0].points, corners[1].points, corners[2].points)
  BoundsRow { left, top, right, bottom } = bounds_of(corners, tile)
  (x, y) = (row(k => tile.left + (left[k] & -lanes)), row(k => tile.top + top[k]))
  winding = row(k => winding_of(a[k], b[k], c[k]))
  (ab, bc, ca) =
    (edge_row(a, b, winding, x, y), edge_row(b, c, winding, x, y), edge_row(c, a, winding, x, y))
  across = row(k => right[k] - 1 - (left[k] & -lanes))
  down = row(k => bottom[k] - 1 - top[k])
  touching = row_bits(k => {
    are_signs_clear(
      ab.most(k, across[k], down[k]),
      bc.most(k, across[k], down[k]),
      ca.most(k, across[k], down[k]),
      right[k] - 1 - left[k],
      down[k],
    )
  })

  cover = CoverRow {
    edges: [ab.narrowed(), bc.narrowed(), ca.narrowed()],
    first_column: row(k => Column(left[k] >> 3)),
    end_column: row(k => Column((right[k] + lanes - 1) >> 3)),
    top,
    bottom,
    touching,
  }

  prove every k in 0..lanes {
    if are_points(corners, k) { cover.is_set_up(k, triangle_at(corners, k), tile) }
  } by {
    narrowing_keeps_edge(
      ab,
      cover.edges[0],
      k,
      a[k],
      b[k],
      winding[k],
      x[k],
      y[k],
      across[k],
      down[k],
    )
    narrowing_keeps_edge(
      bc,
      cover.edges[1],
      k,
      b[k],
      c[k],
      winding[k],
      x[k],
      y[k],
      across[k],
      down[k],
    )
    narrowing_keeps_edge(
      ca,
      cover.edges[2],
      k,
      c[k],
      a[k],
      winding[k],
      x[k],
      y[k],
      across[k],
      down[k],
    )
  }

  cover
}

inline fn are_signs_clear(a: Int, b: Int, c: Int, d: Int, e: Int) -> Bool {
  claim result == (a >= 0 and b >= 0 and c >= 0 and d >= 0 and e >= 0)

  (a | b | c | d | e) >= 0
}

// The part of each triangle's bounds that's in the tile, from its corner.
data BoundsRow {
  left: Row<TileColumn>,
  top: Row<TileRow>,
  right: Row<TileColumn>,
  bottom: Row<TileRow>,
}

inline fn bounds_of(corners: [CornerRow; 3], tile: Tile) -> BoundsRow {
  claim every k in 0..lanes {
    if are_points(corners, k) {
      shape = triangle_at(corners, k)
      result.left[k] == shape.left(tile)
        and result.right[k] == shape.right(tile)
        and result.top[k] == shape.top(tile)
        and result.bottom[k] == shape.bottom(tile)
    }
  }

  (a, b, c) = (corners[0].points, corners[1].points, corners[2].points)
  (width, height) = (TileColumn(tile.right - tile.left), TileRow(tile.bottom - tile.top))

  // Pairs are in the order of their high halves, so the shifts put x there.
  (p, q, r) = (row(k => a[k] <<% 32), row(k => b[k] <<% 32), row(k => c[k] <<% 32))
  prove every k in 0..lanes {
    p[k] == Int(low_of(a[k])) << 32
      and q[k] == Int(low_of(b[k])) << 32
      and r[k] == Int(low_of(c[k])) << 32
  }

  BoundsRow {
    left: row(k => TileColumn(min(pixel_from(min(p[k], min(q[k], r[k])), tile.left), width))),
    right: row(k => TileColumn(min(pixel_from(max(p[k], max(q[k], r[k])), tile.left), width))),
    top: row(k => TileRow(min(pixel_from(min(a[k], min(b[k], c[k])), tile.top), height))),
    bottom: row(k => TileRow(min(pixel_from(max(a[k], max(b[k], c[k])), tile.top), height))),
  }
}

inline fn winding_of(a: Int, b: Int, c: Int) -> Int {
  spec are_on_grid = is_on_grid(a) and is_on_grid(b) and is_on_grid(c)
  claim if are_on_grid { result == twice_area(point_of(a), point_of(b), point_of(c)) }

  proof if are_on_grid {
    prove low_of(c -% a) == Int(low_of(c)) - low_of(a)
      and low_of(b -% a) == Int(low_of(b)) - low_of(a)
  }

  times_signed(c -% a, (b >> 32) - (a >> 32)) -% times_signed((c >> 32) - (a >> 32), b -% a)
}

// Of the columns or rows from `start` on, the first whose centre isn't before a pair's high half.
inline fn pixel_from(both: Int, start: Pixel) -> Int {
  max(((both >> 32) + (subpixels - 1 - start * subpixels)) >> subpixel_bits, 0)
}

// As `Edge.new` does, but turned around if the triangle faces away.
inline fn edge_row(
  from: Row<Int>,
  to: Row<Int>,
  winding: Row<Int>,
  x: Row<Int>,
  y: Row<Int>,
) -> EdgeRow {
  claim every k in 0..lanes {
    if is_short(from[k], to[k]) { result.is_narrow(k) }
  }

  claim every k in 0..lanes {
    if is_on_grid(from[k]) and is_on_grid(to[k]) and is_near_image(x[k], y[k]) {
      is_ramp_of(
        result.first[k],
        result.per_column[k],
        result.per_row[k],
        point_of(from[k]),
        point_of(to[k]),
        winding[k],
        x[k],
        y[k],
      )
    }
  }

  per_column = signed_as(row(k => (to[k] >> 32) - (from[k] >> 32)), winding)
  per_row = signed_as(row(k => ((from[k] <<% 32) >> 32) - ((to[k] <<% 32) >> 32)), winding)

  first = row(k => first_value(from[k], per_column[k], per_row[k], x[k], y[k]))
  EdgeRow { first, per_column, per_row }
}

inline fn first_value(from: Int, per_column: Int, per_row: Int, x: Int, y: Int) -> WideValue {
  spec fits =
    is_on_grid(from) and is_near_image(x, y) and max(per_column.abs(), per_row.abs()) <= 1 << 24
  claim if fits {
    result == limited(edge_value(point_of(from), per_column, per_row, x, y))
  }

  across = times_signed((x <<% subpixel_bits) -% from, per_column)
  down = times_signed((y <<% subpixel_bits) -% (from >> 32), per_row)
  loses_centres = (per_column <<% 32) +% per_row <= 0
  proof if fits {
    // The factors of both products fit in 32 bits.
    prove low_of((x <<% subpixel_bits) -% from) == x * subpixels - low_of(from)
      and low_of(per_column) == per_column
    prove low_of((y <<% subpixel_bits) -% (from >> 32)) == y * subpixels - (from >> 32)
      and low_of(per_row) == per_row
  }

  value = (across +% down -% Int(loses_centres)) >> subpixel_bits
  min(max(value, -max_edge_value), max_edge_value)
}

// An edge's greatest value, up to so many pixels across and down.
inline fn EdgeRow.most(self, lane: Lane, across: Int, down: Int) -> Int {
  @first[lane]
    + times_signed(max(@per_column[lane], 0), across)
    + times_signed(max(@per_row[lane], 0), down)
}

inline fn EdgeRow.narrowed(self) -> RampRow {
  proved require every k in 0..lanes { @is_narrow(k) }

  claim every k in 0..lanes { result.is_narrowed(k, self) }

  RampRow {
    first: row(k => EdgeValue(i32(@first[k]))),
    per_column: steps_of(@per_column),
    per_row: steps_of(@per_row),
  }
}

// No two points in the guard band are farther apart than a step can be.
inline fn steps_of(wide: Row<Int>) -> Row<EdgeStep> {
  proved require every k in 0..lanes { wide[k].abs() <= max_edge_step }

  claim every k in 0..lanes { result[k] == low_of(wide[k]) }

  narrow = row(k => low_of(wide[k]))
  var steps: Row<EdgeStep> = [0; lanes]
  for k in 0..lanes { steps[k] = narrow[k] }
  steps
}

inline fn RampRow.ramp(self, lane: Lane) -> EdgeRamp {
  EdgeRamp { first: @first[lane], per_column: @per_column[lane], per_row: @per_row[lane] }
}

inline fn StencilRow.stencil(self, k: Lane) -> Stencil {
  Stencil {
    edges: [@cover.edges[0].ramp(k), @cover.edges[1].ramp(k), @cover.edges[2].ramp(k)],
    keys: KeyRamp { first: @first_keys[k], per_column: @per_column[k], per_row: @per_row[k] },
    first_column: @cover.first_column[k],
    end_column: @cover.end_column[k],
    top: @cover.top[k],
    bottom: @cover.bottom[k],
  }
}

// Draws the lanes that have their bit in `wanted`. Returns the bits of those that it couldn't.
pub simd fn StencilRow.draw(self, wanted: u32, edit buffer: DepthBuffer) -> u32 {
  require wanted < 1 << lanes
  claim result == wanted & @cover.touching & ~@exact and result < 1 << lanes
  claim @are_drawn(wanted & @cover.touching & @exact, lanes, old buffer, buffer)

  spec all = wanted & @cover.touching & @exact
  spec var done = 0
  var left = wanted & @cover.touching & @exact
  while left != 0 {
    // The first `done` lanes have been drawn, and `left` has the others.
    invariant 0 <= done <= lanes,
      left == (all >> done) << done,
      @are_drawn(all, done, old buffer, buffer)

    k = left.trailing_zeros() % lanes
    proof next_bit(all, done, left)
    left &= left - 1
    spec before = buffer
    buffer.draw_triangle(@stencil(k))
    proof one_more_is_drawn(self, all, done, k, old buffer, before, buffer)
    spec done = k + 1
  }

  proof unwanted_add_nothing(self, all, done, lanes, old buffer, buffer)
  wanted & @cover.touching & ~@exact
}
