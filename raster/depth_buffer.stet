// A tile's depth buffer, which also records the shape that's nearest at each pixel.
//
// A pixel has one key, which is its nearness followed by its owner's rank. Earlier shapes rank
// higher, so keeping the greater of two keys is both the depth test and the rule for ties.

must not panic

import ./depth { DepthPlane, Nearness }
import ./grid { max_tile_height, max_tile_width }
import ./outline { Point, Rect, Sides, is_uncrossed, run_from }
import ./rows { Block, Row, block, block_columns, block_lanes, block_rows, columns_of, lanes, row }

pub const rank_bits = 12

// 0 is the sky's.
pub type Rank = Int where 0 <= it < 1 << rank_bits
pub const first_rank = (1 << rank_bits) - 1

pub inline fn key_of(nearness: Nearness, rank: Rank) -> Int { (nearness << rank_bits) | rank }
pub inline fn rank_of(key: Int) -> Rank { key & first_rank }

pub const tile_columns = max_tile_width / lanes

// The tile is kept as columns that are one vector wide. A triangle is drawn two rows at a time, so
// each column has a spare one.
pub type DepthBuffer { pub keys: [[Row<Int>; max_tile_height + 1]; tile_columns] }

pub fn DepthBuffer.new() -> DepthBuffer {
  DepthBuffer { keys: [[[0; lanes]; max_tile_height + 1]; tile_columns] }
}

// Clears only the part that a tile will use, with its spare row.
pub simd fn DepthBuffer.clear(edit self, tile: Rect) {
  require is_tile(tile)

  for edit column in @keys[..(tile.right - tile.left).ceil_div(lanes)] {
    for edit keys in column[..tile.bottom - tile.top + 1] { keys = row(_ => 0) }
  }
}

// An edge function without its last eight bits, which are the same at every pixel.
pub data EdgeRamp { first: EdgeValue, per_column: EdgeStep, per_row: EdgeStep }

// An edge that's any farther away doesn't reach the tile, so only its sign matters.
pub const max_edge_value = 1 << 30
pub const max_edge_step = 1 << 23

pub type EdgeValue = i32 where -max_edge_value <= it <= max_edge_value
pub type EdgeStep = i32 where -max_edge_step <= it <= max_edge_step

// Keys that rise evenly. They wrap, but only at pixels that the shape doesn't cover.
pub data KeyRamp { first: Int, per_column: Int, per_row: Int }

// A front-facing triangle that's ready to be drawn in a tile. Its ramps begin at the first pixel of
// its first column and row, and none of its pixels' depths needs `DepthPlane.limit`.
pub data Stencil {
  edges: [EdgeRamp; 3],
  keys: KeyRamp,
  first_column: Int where 0 <= it <= tile_columns,
  end_column: Int where 0 <= it <= tile_columns,
  top: Int where 0 <= it <= max_tile_height,
  bottom: Int where 0 <= it <= max_tile_height,
}

const max_first_value = max_edge_value + lanes * max_edge_step

type FirstEdgeValue = i32 where -max_first_value <= it <= max_first_value

inline fn EdgeRamp.across_block(self) -> Block<i32> {
  values = block(k => {
    upper = @first + @per_column * block_columns[k]
    FirstEdgeValue(if block_rows[k] == 1 { upper + @per_row } else { upper })
  })

  block(k => i32(values[k]))
}

// Goes down each of the triangle's columns, a block at a time.
pub inline fn DepthBuffer.draw_triangle(edit self, stencil: Stencil) {
  [a, b, c] = stencil.edges
  ramp = stencil.keys
  var top_a = a.across_block(), top_b = b.across_block(), top_c = c.across_block()
  var top_keys = row(k => ramp.first +% ramp.per_column *% k)

  for column in stencil.first_column..stencil.end_column {
    invariant every k in 0..block_lanes { is_edge_after(top_a[k], column * lanes) }
    invariant every k in 0..block_lanes { is_edge_after(top_b[k], column * lanes) }
    invariant every k in 0..block_lanes { is_edge_after(top_c[k], column * lanes) }

    var at_a = copy top_a, at_b = copy top_b, at_c = copy top_c, keys = copy top_keys
    for y in stencil.top..stencil.bottom by 2 {
      invariant every k in 0..block_lanes { is_edge_after(at_a[k], max_tile_width + y) }
      invariant every k in 0..block_lanes { is_edge_after(at_b[k], max_tile_width + y) }
      invariant every k in 0..block_lanes { is_edge_after(at_c[k], max_tile_width + y) }

      signs = block(k => at_a[k] | at_b[k] | at_c[k])
      offer(edit @keys[column][y], keys, row(k => Int(signs[2 * k]) << 32))
      keys = row(k => keys[k] +% ramp.per_row)
      offer(edit @keys[column][y + 1], keys, columns_of(signs))
      keys = row(k => keys[k] +% ramp.per_row)
      at_a = plus(at_a, 2 * a.per_row)
      at_b = plus(at_b, 2 * b.per_row)
      at_c = plus(at_c, 2 * c.per_row)
    }

    top_keys = row(k => top_keys[k] +% lanes *% ramp.per_column)
    top_a = plus(top_a, lanes * a.per_column)
    top_b = plus(top_b, lanes * b.per_column)
    top_c = plus(top_c, lanes * c.per_column)
  }
}

inline fn plus(values: Block<i32>, step: i32) -> Block<i32> {
  proved require every k in 0..block_lanes { -1 << 31 <= Int(values[k]) + step < 1 << 31 }
  claim every k in 0..block_lanes { result[k] == Int(values[k]) + step }

  var sums = copy values
  for k in 0..block_lanes {
    invariant every done in 0..k { sums[done] == Int(values[done]) + step }

    sums[k] = values[k] + step
  }

  sums
}

// How large an edge's value can be, this many pixels across and down from its first block.
spec fn is_edge_after(edge: Int, steps: Int) -> Bool {
  edge.abs() <= max_first_value + steps * max_edge_step
}

// A pixel is covered if its sign is clear. Any other gets a negative key, which always loses.
inline fn offer(edit kept: Row<Int>, keys: Row<Int>, signs: Row<Int>) {
  for k in 0..lanes {
    kept[k] = max(kept[k], keys[k] | (signs[k] & Int.min_value()))
  }
}

// Draws any outline, at any depth. `area` is the part of its bounds that's in the tile.
pub simd fn DepthBuffer.draw_outline(
  edit self,
  corners: [Point],
  sides: Sides,
  plane: DepthPlane,
  rank: Rank,
  area: Rect,
  tile: Rect,
) {
  require is_tile(tile)
  require tile.left <= area.left < area.right <= tile.right
  require tile.top <= area.top < area.bottom <= tile.bottom

  (left, right) = (area.left - tile.left, area.right - tile.left)
  if is_uncrossed(corners, area) {
    if not sides.show(run_from(corners, area.left, area.top, area.right).winding) { return }
    if is_within_limits(plane, area) and area == tile {
      @cover(plane, rank, tile)
    } else {
      @fill(
        Rect { left, right, top: area.top - tile.top, bottom: area.bottom - tile.top },
        plane,
        rank,
        tile,
      )
    }

    return
  }

  for y in area.top..area.bottom {
    var x = area.left
    while x < area.right {
      decreases area.right - x

      run = run_from(corners, x, y, area.right)
      if sides.show(run.winding) {
        top = y - tile.top
        @fill(
          Rect { left: x - tile.left, right: run.end - tile.left, top, bottom: top + 1 },
          plane,
          rank,
          tile,
        )
      }

      x = run.end
    }
  }
}

inline fn is_tile(area: Rect) -> Bool {
  0 < area.right - area.left <= max_tile_width and 0 < area.bottom - area.top <= max_tile_height
}

// Whether none of an area's pixels needs `DepthPlane.limit`.
inline fn is_within_limits(plane: DepthPlane, area: Rect) -> Bool {
  first = plane.unlimited_at(area.left, area.top)
  across = plane.per_column * (area.right - 1 - area.left)
  down = plane.per_row * (area.bottom - 1 - area.top)
  plane.farthest <= first + min(across, 0) + min(down, 0)
    and first + max(across, 0) + max(down, 0) <= plane.nearest
}

// Offers the shape every pixel, as a layer of cloud needs in most of its tiles.
inline fn DepthBuffer.cover(edit self, plane: DepthPlane, rank: Rank, tile: Rect) {
  require is_tile(tile)

  first = (plane.unlimited_at(tile.left, tile.top) <<% rank_bits) | rank
  (per_column, per_row) = (plane.per_column << rank_bits, plane.per_row << rank_bits)
  for column in 0..(tile.right - tile.left).ceil_div(lanes) {
    (x, width) = (column * lanes, tile.right - tile.left)
    var keys = row(k => if x + k < width { first +% per_column *% (x + k) } else { 0 })
    steps = row(k => if x + k < width { per_row } else { 0 })
    for edit kept in @keys[column][..tile.bottom - tile.top] {
      for k in 0..lanes { kept[k] = max(kept[k], keys[k]) }
      keys = row(k => keys[k] +% steps[k])
    }
  }
}

// `part` counts from the tile's corner.
inline fn DepthBuffer.fill(edit self, part: Rect, plane: DepthPlane, rank: Rank, tile: Rect) {
  require is_tile(tile), part.right <= tile.right - tile.left, part.bottom <= tile.bottom - tile.top

  across = row(k => plane.per_column * k)
  for column in part.left / lanes..part.right.ceil_div(lanes) {
    x = column * lanes
    ranks =
      row(k => if (part.left <= x + k) & (x + k < part.right) { rank } else { Int.min_value() })
    for y in part.top..part.bottom {
      first = plane.unlimited_at(tile.left + x, tile.top + y)
      edit kept = @keys[column][y]
      for k in 0..lanes {
        kept[k] = max(kept[k], key_of(plane.limit(first + across[k]), 0) | ranks[k])
      }
    }
  }
}

// Gives each pixel's owner the rank that `new_rank` returns for its old one.
pub fn DepthBuffer.rerank(edit self, new_rank: fn(Rank) -> Rank) {
  for edit column in @keys {
    for edit keys in column {
      for edit key in keys { key = (key & ~first_rank) | new_rank(rank_of(key)) }
    }
  }
}
