// A tile's depth buffer, which also records the shape that's nearest at each pixel.
//
// A pixel has one key, which is its nearness followed by its owner's rank. Earlier shapes rank
// higher, so keeping the greater of two keys is both the depth test and the rule for ties.

must not panic

import ./depth { DepthPlane, Nearness }
import ./grid { Tile, max_tile_height, max_tile_width }
import ./outline { Point, Rect, Sides, is_uncrossed, run_from, winding_at }
import ./rows {
  Block, Lane, Row, block, block_columns, block_lanes, block_rows, columns_of, lanes, row,
}

pub const rank_bits = 12

// 0 is the sky's.
pub type Rank = Int where 0 <= it < 1 << rank_bits
pub const first_rank = (1 << rank_bits) - 1

pub inline fn key_of(nearness: Nearness, rank: Rank) -> Int {
  claim result == (nearness << rank_bits) + rank

  (nearness << rank_bits) | rank
}

pub inline fn rank_of(key: Int) -> Rank { key & first_rank }

pub const tile_columns = max_tile_width / lanes

// The tile is kept as columns that are one vector wide. A triangle is drawn two rows at a time, so
// each column has a spare one.
pub type DepthBuffer { pub keys: [Column; tile_columns] }
pub type Column = [Row<Int>; max_tile_height + 1]

pub fn DepthBuffer.new() -> DepthBuffer {
  DepthBuffer { keys: [[[0; lanes]; max_tile_height + 1]; tile_columns] }
}

// These count from the tile's corner.
pub spec fn DepthBuffer.key_at(self, x: Int, y: Int) -> Int {
  require 0 <= x < max_tile_width, 0 <= y <= max_tile_height

  @keys[x / lanes][y][x % lanes]
}

// Whether each of the tile's pixels is the sky's, or belongs to one of the first `count` shapes.
pub spec fn DepthBuffer.is_owned(self, tile: Tile, count: Int) -> Bool {
  every x in 0..tile.right - tile.left {
    every y in 0..tile.bottom - tile.top { is_owned(@key_at(x, y), count) }
  }
}

pub spec fn is_owned(key: Int, count: Int) -> Bool {
  key == 0 or (key > first_rank and key % (first_rank + 1) > first_rank - count)
}

// Clears only the part that a tile will use, with its spare row.
pub simd fn DepthBuffer.clear(edit self, tile: Tile) {
  claim every x in 0..tile.right - tile.left {
    every y in 0..tile.bottom - tile.top { @key_at(x, y) == 0 }
  }

  height = tile.bottom - tile.top + 1
  for column in 0..(tile.right - tile.left).ceil_div(lanes) {
    clear_column(edit @keys[column], height)
  }
}

spec fn is_clear(column: Column, height: Int) -> Bool {
  every y in 0..min(height, max_tile_height + 1) {
    every k in 0..lanes { column[y][k] == 0 }
  }
}

inline fn clear_column(edit column: Column, height: Int) {
  require 0 <= height <= max_tile_height + 1
  claim is_clear(column, height)

  for y in 0..height { column[y] = row(_ => 0) }
}

// An edge function without its last eight bits, which are the same at every pixel.
pub data EdgeRamp { first: EdgeValue, per_column: EdgeStep, per_row: EdgeStep }

// An edge that's any farther away doesn't reach the tile, so only its sign matters.
pub const max_edge_value = 1 << 30
pub const max_edge_step = 1 << 23

pub type EdgeValue = i32 where -max_edge_value <= it <= max_edge_value
pub type EdgeStep = i32 where -max_edge_step <= it <= max_edge_step

// Keys that rise evenly. They wrap, but only at pixels that the shape doesn't cover.
pub data KeyRamp { first: Int, per_column: Int, per_row: Int }

// A front-facing triangle that's ready to be drawn in a tile. Its ramps begin at the first pixel of
// its first column and row, and none of its pixels' depths needs `DepthPlane.limit`.
pub data Stencil {
  edges: [EdgeRamp; 3],
  keys: KeyRamp,
  first_column: Int where 0 <= it <= tile_columns,
  end_column: Int where 0 <= it <= tile_columns,
  top: Int where 0 <= it <= max_tile_height,
  bottom: Int where 0 <= it <= max_tile_height,
}

// These count pixels from the ramp's first.
pub spec fn EdgeRamp.at(self, across: Int, down: Int) -> Int {
  Int(@first) + Int(@per_column) * across + Int(@per_row) * down
}

pub spec fn KeyRamp.at(self, across: Int, down: Int) -> Int {
  Int.wrap(@first + @per_column * across + @per_row * down)
}

// And these count from the tile's corner. A stencil with an odd number of rows gets one more.
pub spec fn Stencil.covers(self, x: Int, y: Int) -> Bool {
  (across, down) = (x - @first_column * lanes, y - @top)
  0 <= across
    and x < @end_column * lanes
    and 0 <= down
    and y - down % 2 < @bottom
    and @edges[0].at(across, down) >= 0
    and @edges[1].at(across, down) >= 0
    and @edges[2].at(across, down) >= 0
}

pub spec fn Stencil.key_at(self, x: Int, y: Int) -> Int {
  @keys.at(x - @first_column * lanes, y - @top)
}

// Whether drawing the stencil takes a pixel from one key to the other.
pub spec fn Stencil.takes(self, x: Int, y: Int, was: Int, now: Int) -> Bool {
  opaque

  now >= was
    and if was >= 0 {
      now == if @covers(x, y) { max(was, @key_at(x, y)) } else { was }
    }
}

const max_first_value = max_edge_value + lanes * max_edge_step

type FirstEdgeValue = i32 where -max_first_value <= it <= max_first_value

inline fn EdgeRamp.across_block(self) -> Block<i32> {
  claim @is_block_at(result, 0, 0)

  values = block(k => {
    upper = @first + @per_column * block_columns[k]
    FirstEdgeValue(if block_rows[k] == 1 { upper + @per_row } else { upper })
  })

  block(k => i32(values[k]))
}

// Whether these are the edge's values in the block that's this far from its first.
spec fn EdgeRamp.is_block_at(self, values: Block<i32>, across: Int, down: Int) -> Bool {
  every k in 0..block_lanes { values[k] == @at(across + k / 2, down + k % 2) }
}

spec fn KeyRamp.is_row_at(self, keys: Row<Int>, across: Int, down: Int) -> Bool {
  every k in 0..lanes { keys[k] == @at(across + k, down) }
}

// Whether the stencil has been drawn in one column of the buffer.
pub spec fn Stencil.is_drawn(self, column: Int, was: Column, now: Column) -> Bool {
  every y in 0..=max_tile_height {
    every k in 0..lanes { @takes(column * lanes + k, y, was[y][k], now[y][k]) }
  }
}

// Each pixel that the stencil covers keeps the greater key, and no other changes.
pub inline fn DepthBuffer.draw_triangle(edit self, stencil: Stencil) {
  claim every column in 0..tile_columns {
    stencil.is_drawn(column, (old @keys)[column], @keys[column])
  }

  [a, b, c] = stencil.edges
  ramp = stencil.keys
  var top_a = a.across_block(), top_b = b.across_block(), top_c = c.across_block()
  var top_keys = row(k => ramp.first +% ramp.per_column *% k)

  for column in stencil.first_column..stencil.end_column {
    spec across = (column - stencil.first_column) * lanes

    // The rows hold the ramps' values at the top of this column.
    invariant a.is_block_at(top_a, across, 0),
      b.is_block_at(top_b, across, 0),
      c.is_block_at(top_c, across, 0),
      ramp.is_row_at(top_keys, across, 0)

    stencil.draw_column(column, [top_a, top_b, top_c], top_keys, edit @keys[column])
    top_keys = ramp.moved(top_keys, lanes, 0, proof_only((across, 0)))
    top_a = a.moved(top_a, lanes, 0, proof_only((across, 0)))
    top_b = b.moved(top_b, lanes, 0, proof_only((across, 0)))
    top_c = c.moved(top_c, lanes, 0, proof_only((across, 0)))
  }
}

// Goes down a column, a block at a time.
inline fn Stencil.draw_column(
  self,
  _column: Int,
  tops: [Block<i32>; 3],
  top_keys: Row<Int>,
  edit kept: Column,
) {
  spec across = (_column - @first_column) * lanes
  proved require @first_column <= _column < @end_column, @keys.is_row_at(top_keys, across, 0)
  proved require @edges[0].is_block_at(tops[0], across, 0),
    @edges[1].is_block_at(tops[1], across, 0),
    @edges[2].is_block_at(tops[2], across, 0)
  claim @is_drawn(_column, old kept, kept)

  [a, b, c] = @edges
  var at_a = copy tops[0], at_b = copy tops[1], at_c = copy tops[2], keys = copy top_keys
  for y in @top..@bottom by 2 {
    invariant (y - @top) % 2 == 0
    invariant a.is_block_at(at_a, across, y - @top), b.is_block_at(at_b, across, y - @top)
    invariant c.is_block_at(at_c, across, y - @top), @keys.is_row_at(keys, across, y - @top)
    invariant every other in 0..=max_tile_height {
      if @top <= other < y {
        every k in 0..lanes {
          @takes(_column * lanes + k, other, (old kept)[other][k], kept[other][k])
        }
      } else {
        identical(kept[other], (old kept)[other])
      }
    }

    spec down = y - @top
    signs = block(k => at_a[k] | at_b[k] | at_c[k])
    prove every k in 0..block_lanes {
      (signs[k] >= 0) == @covers(_column * lanes + k / 2, y + k % 2)
    } by {
      prove (signs[k] >= 0) == (at_a[k] >= 0 and at_b[k] >= 0 and at_c[k] >= 0)
    }

    (upper, lower) = (row(k => Int(signs[2 * k]) << 32), columns_of(signs))

    offer(edit kept[y], keys, upper)
    prove every k in 0..lanes { @takes(_column * lanes + k, y, (old kept)[y][k], kept[y][k]) }
    keys = @keys.moved(keys, 0, 1, proof_only((across, down)))
    offer(edit kept[y + 1], keys, lower)
    prove every k in 0..lanes {
      @takes(_column * lanes + k, y + 1, (old kept)[y + 1][k], kept[y + 1][k])
    }

    keys = @keys.moved(keys, 0, 1, proof_only((across, down + 1)))
    at_a = a.moved(at_a, 0, 2, proof_only((across, down)))
    at_b = b.moved(at_b, 0, 2, proof_only((across, down)))
    at_c = c.moved(at_c, 0, 2, proof_only((across, down)))
  }
}

// How many pixels across and down a block is from its ramp's first.
type Progress = ProofOnly<(Int, Int)>

inline fn EdgeRamp.moved(
  self,
  values: Block<i32>,
  across: i32,
  down: i32,
  so_far: Progress,
) -> Block<i32> {
  require 0 <= across <= lanes, 0 <= down <= 2
  proved require 0 <= so_far.0 <= max_tile_width, 0 <= so_far.1 <= max_tile_height
  proved require @is_block_at(values, so_far.0, so_far.1)
  claim @is_block_at(result, so_far.0 + across, so_far.1 + down)

  step = across * @per_column + down * @per_row
  plus(values, step)
}

inline fn KeyRamp.moved(
  self,
  keys: Row<Int>,
  across: Int,
  down: Int,
  so_far: Progress,
) -> Row<Int> {
  proved require @is_row_at(keys, so_far.0, so_far.1)
  claim @is_row_at(result, so_far.0 + across, so_far.1 + down)

  step = across *% @per_column +% down *% @per_row
  row(k => keys[k] +% step)
}

// The sums never wrap. But that takes claims to prove, so a plain `+` would keep a costly guard.
inline fn plus(values: Block<i32>, step: i32) -> Block<i32> {
  proved require every k in 0..block_lanes { -1 << 31 <= Int(values[k]) + step < 1 << 31 }
  claim every k in 0..block_lanes { result[k] == Int(values[k]) + step }

  block(k => values[k] +% step)
}

// A pixel is covered if its sign is clear. Any other gets a negative key, which always loses.
inline fn offer(edit kept: Row<Int>, keys: Row<Int>, signs: Row<Int>) {
  claim every k in 0..lanes { kept[k] >= (old kept)[k] }
  claim every k in 0..lanes {
    if (old kept)[k] >= 0 {
      kept[k] == if signs[k] >= 0 { max((old kept)[k], keys[k]) } else { (old kept)[k] }
    }
  }

  for k in 0..lanes {
    kept[k] = max(kept[k], keys[k] | (signs[k] & Int.min_value()))
  }
}

// Draws any outline, at any depth. `area` is the part of its bounds that's in the tile.
pub simd fn DepthBuffer.draw_outline(
  edit self,
  corners: [Point],
  sides: Sides,
  plane: DepthPlane,
  rank: Rank,
  area: Rect,
  tile: Tile,
) {
  require tile.left <= area.left, area.right <= tile.right
  require tile.top <= area.top, area.bottom <= tile.bottom

  // Each pixel of the area that the outline winds around is offered its key, and no other changes.
  claim @has_outline_before(
    area.left,
    area.bottom,
    old self,
    corners,
    sides,
    ShapeKeys { plane, rank, tile },
    area,
  )

  if area.left >= area.right or area.top >= area.bottom { return }

  shape = ShapeKeys { plane, rank, tile }
  (left, right) = (area.left - tile.left, area.right - tile.left)
  if is_uncrossed(corners, area) {
    if not sides.show(run_from(corners, area.left, area.top, area.right).winding) { return }
    if is_within_limits(plane, area) and area == tile {
      @cover(shape)
    } else {
      @fill(Rect { left, right, top: area.top - tile.top, bottom: area.bottom - tile.top }, shape)
    }

    return
  }

  for y in area.top..area.bottom {
    var x = area.left
    while x < area.right {
      invariant area.left <= x <= area.right
        and @has_outline_before(x, y, old self, corners, sides, shape, area)
      decreases area.right - x

      run = run_from(corners, x, y, area.right)
      if sides.show(run.winding) {
        top = y - tile.top
        @fill(Rect { left: x - tile.left, right: run.end - tile.left, top, bottom: top + 1 }, shape)
      }

      x = run.end
    }
  }
}

// A shape's keys all over a tile.
pub data ShapeKeys { plane: DepthPlane, rank: Rank, tile: Tile }

// Whether a pixel has kept the greater of its old key and the shape's, if it was offered that.
pub spec fn ShapeKeys.takes(self, x: Int, y: Int, is_offered: Bool, was: Int, now: Int) -> Bool {
  if was >= 0 {
    now == if is_offered { max(was, @key_at(x, y)) } else { was }
  }
}

// These count from the tile's corner.
pub spec fn ShapeKeys.key_at(self, x: Int, y: Int) -> Int {
  opaque

  claim result > first_rank and result % (first_rank + 1) == @rank

  (min(max(@unlimited_at(x, y), @plane.farthest), @plane.nearest) << rank_bits) + @rank
}

spec fn ShapeKeys.unlimited_at(self, x: Int, y: Int) -> Int {
  @plane.at_origin + @plane.per_row * (@tile.top + y) + @plane.per_column * (@tile.left + x)
}

// Whether an outline has been drawn, row by row, up to this pixel of the image.
pub spec fn DepthBuffer.has_outline_before(
  self,
  end_x: Int,
  end_y: Int,
  was: DepthBuffer,
  corners: [Point],
  sides: Sides,
  shape: ShapeKeys,
  area: Rect,
) -> Bool {
  tile = shape.tile
  every across in 0..tile.right - tile.left {
    every down in 0..tile.bottom - tile.top {
      (x, y) = (tile.left + across, tile.top + down)
      is_reached = area.has(x, y) and (y < end_y or (y == end_y and x < end_x))
      winding = winding_at(corners, x, y)
      is_shown = winding > 0 or (winding < 0 and sides is :both)
      shape.takes(
        across,
        down,
        is_reached and is_shown,
        was.key_at(across, down),
        @key_at(across, down),
      )
    }
  }
}

spec fn DepthBuffer.has_part(self, was: DepthBuffer, part: Rect, shape: ShapeKeys) -> Bool {
  every x in 0..max_tile_width {
    every y in 0..max_tile_height {
      shape.takes(x, y, part.has(x, y), was.key_at(x, y), @key_at(x, y))
    }
  }
}

// The same for the first rows of one column, where the others are as they were.
spec fn has_part_in(
  column: Int,
  end: Int,
  was: Column,
  now: Column,
  part: Rect,
  shape: ShapeKeys,
) -> Bool {
  every y in 0..max_tile_height {
    every k in 0..lanes {
      x = column * lanes + k
      if y < end {
        shape.takes(x, y, part.has(x, y), was[y][k], now[y][k])
      } else {
        now[y][k] == was[y][k]
      }
    }
  }
}

spec fn DepthBuffer.has_part_before(
  self,
  end: Int,
  was: DepthBuffer,
  part: Rect,
  shape: ShapeKeys,
) -> Bool {
  every column in 0..tile_columns {
    if column < end {
      has_part_in(column, max_tile_height, was.keys[column], @keys[column], part, shape)
    } else {
      identical(@keys[column], was.keys[column])
    }
  }
}

// Whether none of an area's pixels needs `DepthPlane.limit`.
inline fn is_within_limits(plane: DepthPlane, area: Rect) -> Bool {
  first = plane.unlimited_at(area.left, area.top)
  across = i128(plane.per_column) * (area.right - 1 - area.left)
  down = i128(plane.per_row) * (area.bottom - 1 - area.top)
  plane.farthest <= first + min(across, 0) + min(down, 0)
    and first + max(across, 0) + max(down, 0) <= plane.nearest
}

// Offers the shape every pixel, as a sheet of cloud needs in most of its tiles.
inline fn DepthBuffer.cover(edit self, shape: ShapeKeys) {
  proved require is_within_limits(shape.plane, shape.tile)
  claim @has_part(old self, shape.whole(), shape)

  for column in 0..(shape.tile.right - shape.tile.left).ceil_div(lanes) {
    cover_column(edit @keys[column], column, shape)
  }
}

spec fn ShapeKeys.whole(self) -> Rect {
  Rect { left: 0, top: 0, right: @tile.right - @tile.left, bottom: @tile.bottom - @tile.top }
}

inline fn cover_column(edit kept: Column, column: Int, shape: ShapeKeys) {
  require 0 <= column < tile_columns
  proved require is_within_limits(shape.plane, shape.tile)
  claim has_part_in(column, max_tile_height, old kept, kept, shape.whole(), shape)

  ShapeKeys { plane, rank, tile } = shape
  (x, width) = (column * lanes, tile.right - tile.left)
  first = (Int.wrap(plane.unlimited_at(tile.left, tile.top)) <<% rank_bits) +% rank
  (per_column, per_row) = (plane.per_column <<% rank_bits, plane.per_row <<% rank_bits)
  var keys = row(k => if x + k < width { first +% per_column *% (x + k) } else { 0 })
  steps = row(k => if x + k < width { per_row } else { 0 })
  for y in 0..tile.bottom - tile.top {
    // The rows above are drawn, and `keys` has this one's.
    invariant has_part_in(column, y, old kept, kept, shape.whole(), shape)
    invariant every k in 0..lanes {
      keys[k]
        == if x + k < width {
          Int.wrap((shape.unlimited_at(x + k, y) << rank_bits) + rank)
        } else {
          0
        }
    }

    prove every k in 0..lanes {
      if x + k < width { keys[k] == shape.key_at(x + k, y) }
    } by {
      limits_hold_inside(shape, x + k, y)
    }

    keep_greater(edit kept[y], keys)
    keys = row(k => keys[k] +% steps[k])
  }
}

proof fn limits_hold_inside(shape: ShapeKeys, x: Int, y: Int) {
  require is_within_limits(shape.plane, shape.tile), shape.whole().has(x, y)
  claim shape.plane.farthest <= shape.unlimited_at(x, y) <= shape.plane.nearest
}

inline fn keep_greater(edit kept: Row<Int>, keys: Row<Int>) {
  claim every k in 0..lanes { kept[k] == max((old kept)[k], keys[k]) }

  for k in 0..lanes { kept[k] = max(kept[k], keys[k]) }
}

// `part` counts from the tile's corner.
inline fn DepthBuffer.fill(edit self, part: Rect, shape: ShapeKeys) {
  require part.left < part.right <= shape.tile.right - shape.tile.left
  require part.top < part.bottom <= shape.tile.bottom - shape.tile.top
  claim @has_part(old self, part, shape)

  across = row(k => shape.plane.per_column * k)
  for column in part.left / lanes..part.right.ceil_div(lanes) {
    invariant @has_part_before(column, old self, part, shape)

    fill_column(edit @keys[column], column, across, part, shape)
  }
}

inline fn fill_column(
  edit kept: Column,
  column: Int,
  across: Row<Int>,
  part: Rect,
  shape: ShapeKeys,
) {
  require 0 <= column * lanes < shape.tile.right - shape.tile.left
  require part.top < part.bottom <= shape.tile.bottom - shape.tile.top
  proved require every k in 0..lanes { across[k] == shape.plane.per_column * k }
  claim has_part_in(column, max_tile_height, old kept, kept, part, shape)

  ShapeKeys { plane, rank, tile } = shape
  x = column * lanes
  ranks = row(k => if (part.left <= x + k) & (x + k < part.right) { rank } else { Int.min_value() })
  for y in part.top..part.bottom {
    invariant has_part_in(column, y, old kept, kept, part, shape)

    first = plane.narrowed_at(tile.left + x, tile.top + y)
    keys = row(k => key_of(plane.limit(first +% across[k]), 0) +% ranks[k])
    prove every k in 0..lanes {
      if part.has(x + k, y) { keys[k] == shape.key_at(x + k, y) } else { keys[k] < 0 }
    }

    keep_greater(edit kept[y], keys)
  }
}

pub type ByRank<T> = [T; first_rank + 1]

// Says which ranks have any of the tile's pixels.
pub fn DepthBuffer.owners(self, tile: Tile) -> ByRank<Bool> {
  claim result[..].count(is_seen => is_seen) <= max_tile_width * max_tile_height
  claim every x in 0..tile.right - tile.left {
    every y in 0..tile.bottom - tile.top { result[rank_of(@key_at(x, y))] }
  }

  var owners = [false; first_rank + 1]
  height = tile.bottom - tile.top
  for x in 0..tile.right - tile.left {
    invariant owners[..].count(is_seen => is_seen) <= x * max_tile_height

    for y in 0..height {
      invariant owners[..].count(is_seen => is_seen) <= x * max_tile_height + y
      invariant every done in 0..x {
        every other in 0..height { owners[rank_of(@key_at(done, other))] }
      }

      invariant every done in 0..y { owners[rank_of(@key_at(x, done))] }

      owners[rank_of(@keys[x / lanes][y][x % lanes])] = true
    }
  }

  owners
}

// Gives each pixel's owner the rank that's listed for its old one.
pub fn DepthBuffer.rerank(edit self, ranks: ByRank<Rank>) {
  claim every column in 0..tile_columns { is_reranked((old @keys)[column], @keys[column], ranks) }

  for column in 0..tile_columns { rerank_column(edit @keys[column], ranks) }
}

fn rerank_column(edit column: Column, ranks: ByRank<Rank>) {
  claim is_reranked(old column, column, ranks)

  for edit keys in column { keys = row(k => reranked(keys[k], ranks)) }
}

pub inline fn reranked(key: Int, ranks: ByRank<Rank>) -> Int {
  key - rank_of(key) + ranks[rank_of(key)]
}

pub spec fn is_reranked(was: Column, now: Column, ranks: ByRank<Rank>) -> Bool {
  every y in 0..=max_tile_height {
    every k in 0..lanes { now[y][k] == reranked(was[y][k], ranks) }
  }
}
