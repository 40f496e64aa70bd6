// A tile's depth buffer, which also records the shape that's nearest at each pixel.
//
// A pixel has one key, which is its nearness followed by its owner's rank. Earlier shapes rank
// higher, so keeping the greater of two keys is both the depth test and the rule for ties.

import ./depth { DepthPlane, Nearness }
import ./grid { max_tile_height, max_tile_width }
import ./outline { Point, Rect, Sides, is_uncrossed, run_from }
import ./rows { Block, Row, block, block_columns, block_lanes, block_rows, columns_of, lanes, row }

pub const rank_bits = 12

// 0 is the sky's.
pub type Rank = Int where 0 <= it < 1 << rank_bits
pub const first_rank = (1 << rank_bits) - 1

pub inline fn key_of(nearness: Nearness, rank: Rank) -> Int { (nearness << rank_bits) | rank }
pub inline fn rank_of(key: Int) -> Rank { key & first_rank }

pub const tile_columns = max_tile_width / lanes

// The tile is kept as columns that are one vector wide. A triangle is drawn two rows at a time, so
// each column has a spare one.
pub type DepthBuffer { pub keys: [[Row<Int>; max_tile_height + 1]; tile_columns] }

pub fn DepthBuffer.new() -> DepthBuffer {
  DepthBuffer { keys: [[[0; lanes]; max_tile_height + 1]; tile_columns] }
}

pub simd fn DepthBuffer.clear(edit self) {
  for edit column in @keys {
    for edit keys in column { keys = row(_ => 0) }
  }
}

// An edge function without its last eight bits, which are the same at every pixel.
pub data EdgeRamp { first: EdgeValue, per_column: EdgeStep, per_row: EdgeStep }

// An edge that's any farther away doesn't reach the tile, so only its sign matters.
pub const max_edge_value = 1 << 30
pub const max_edge_step = 1 << 23

pub type EdgeValue = i32 where -max_edge_value <= it <= max_edge_value
pub type EdgeStep = i32 where -max_edge_step <= it <= max_edge_step

// Keys across a triangle, before they're held to the depths that it spans.
pub data KeyRamp { first: KeyValue, per_column: KeyStep, per_row: KeyStep }

pub type KeyValue = Int where -1 << 62 <= it <= 1 << 62
pub type KeyStep = Int where -1 << 55 <= it <= 1 << 55

// A front-facing triangle that's ready to be drawn in a tile. Its ramps begin at the first pixel of
// its first column and row.
pub data Stencil {
  edges: [EdgeRamp; 3],
  keys: KeyRamp,
  farthest: Int,
  nearest: Int,
  first_column: Int where 0 <= it <= tile_columns,
  end_column: Int where 0 <= it <= tile_columns,
  top: Int where 0 <= it <= max_tile_height,
  bottom: Int where 0 <= it <= max_tile_height,
}

// None if the depths are too steep or too near for a ramp, and the triangle has to be drawn as an
// outline.
pub fn stencil_of(
  corners: [Point; 3],
  plane: DepthPlane,
  rank: Rank,
  area: Rect,
  tile: Rect,
) -> Stencil? {
  first_column = (area.left - tile.left) / lanes
  (x, y) = (tile.left + first_column * lanes, area.top)
  first = plane.unlimited_at(x, y)
  if first.abs() >= 1 << 50 or max(plane.per_column.abs(), plane.per_row.abs()) > 1 << 43 {
    return none
  }

  [a, b, c] = corners
  Stencil {
    edges: [ramp_of(a, b, x, y), ramp_of(b, c, x, y), ramp_of(c, a, x, y)],
    keys: KeyRamp {
      first: (first << rank_bits) | rank,
      per_column: plane.per_column << rank_bits,
      per_row: plane.per_row << rank_bits,
    },
    farthest: key_of(plane.farthest, rank),
    nearest: key_of(plane.nearest, rank),
    first_column,
    end_column: (area.right - tile.left).ceil_div(lanes),
    top: area.top - tile.top,
    bottom: area.bottom - tile.top,
  }
}

fn ramp_of(from: Point, to: Point, x: Int, y: Int) -> EdgeRamp {
  edge = outline.Edge(from, to)
  EdgeRamp {
    first: i32((edge.at(x, y) >> 8).clamp(-max_edge_value, max_edge_value)),
    per_column: i32(edge.per_column >> 8),
    per_row: i32(edge.per_row >> 8),
  }
}

const max_first_value = max_edge_value + lanes * max_edge_step

type FirstEdgeValue = i32 where -max_first_value <= it <= max_first_value

inline fn EdgeRamp.across_block(self) -> Block<FirstEdgeValue> {
  block(k => FirstEdgeValue(@first + @per_column * block_columns[k] + @per_row * block_rows[k]))
}

// Goes down each of the triangle's columns, a block at a time.
pub inline fn DepthBuffer.draw_triangle(edit self, stencil: Stencil) {
  [a, b, c] = stencil.edges
  ramp = stencil.keys
  (first_a, first_b, first_c) = (a.across_block(), b.across_block(), c.across_block())
  first_keys = row(k => ramp.first + ramp.per_column * k)

  for column in stencil.first_column..stencil.end_column {
    x = i32(column - stencil.first_column) * lanes
    var at_a = plus(block(k => i32(first_a[k])), x * a.per_column)
    var at_b = plus(block(k => i32(first_b[k])), x * b.per_column)
    var at_c = plus(block(k => i32(first_c[k])), x * c.per_column)
    keys = row(k => KeyAtTop(first_keys[k] + x * ramp.per_column))
    for y in stencil.top..stencil.bottom by 2 {
      invariant every k in 0..block_lanes { is_edge_at(at_a[k], y) }
      invariant every k in 0..block_lanes { is_edge_at(at_b[k], y) }
      invariant every k in 0..block_lanes { is_edge_at(at_c[k], y) }

      drop = (y - stencil.top) * ramp.per_row
      signs = block(k => at_a[k] | at_b[k] | at_c[k])
      offer(
        edit @keys[column][y],
        row(k => keys[k] + drop),
        row(k => Int(signs[2 * k]) << 32),
        stencil,
      )
      offer(
        edit @keys[column][y + 1],
        row(k => keys[k] + drop + ramp.per_row),
        columns_of(signs),
        stencil,
      )
      at_a = plus(at_a, 2 * a.per_row)
      at_b = plus(at_b, 2 * b.per_row)
      at_c = plus(at_c, 2 * c.per_row)
    }
  }
}

inline fn plus(values: Block<i32>, step: i32) -> Block<i32> {
  proved require every k in 0..block_lanes { -1 << 31 <= Int(values[k]) + step < 1 << 31 }
  claim every k in 0..block_lanes { result[k] == Int(values[k]) + step }

  var sums = copy values
  for k in 0..block_lanes {
    invariant every done in 0..k { sums[done] == Int(values[done]) + step }

    sums[k] = values[k] + step
  }

  sums
}

// How large a ramp can be in a row of the tile.
spec fn is_edge_at(edge: Int, y: Int) -> Bool {
  edge.abs() <= max_edge_value + (max_tile_width + y) * max_edge_step
}

type KeyAtTop = Int where -3 << 61 <= it <= 3 << 61

// A pixel is covered if its sign is clear. Any other gets a negative key, which always loses.
inline fn offer(edit kept: Row<Int>, keys: Row<Int>, signs: Row<Int>, stencil: Stencil) {
  for k in 0..lanes {
    key = min(max(keys[k], stencil.farthest), stencil.nearest)
    kept[k] = max(kept[k], key | (signs[k] & Int.min_value()))
  }
}

// Draws any outline, at any depth. `area` is the part of its bounds that's in the tile.
pub simd fn DepthBuffer.draw_outline(
  edit self,
  corners: [Point],
  sides: Sides,
  plane: DepthPlane,
  rank: Rank,
  area: Rect,
  tile: Rect,
) {
  (left, right) = (area.left - tile.left, area.right - tile.left)
  if is_uncrossed(corners, area) {
    if not sides.show(run_from(corners, area.left, area.top, area.right).winding) { return }
    @fill(
      Rect { left, right, top: area.top - tile.top, bottom: area.bottom - tile.top },
      plane,
      rank,
      tile,
    )
    return
  }

  for y in area.top..area.bottom {
    var x = area.left
    while x < area.right {
      decreases area.right - x

      run = run_from(corners, x, y, area.right)
      if sides.show(run.winding) {
        top = y - tile.top
        @fill(
          Rect { left: x - tile.left, right: run.end - tile.left, top, bottom: top + 1 },
          plane,
          rank,
          tile,
        )
      }

      x = run.end
    }
  }
}

// `part` counts from the tile's corner.
inline fn DepthBuffer.fill(edit self, part: Rect, plane: DepthPlane, rank: Rank, tile: Rect) {
  across = row(k => plane.per_column * k)
  for column in part.left / lanes..part.right.ceil_div(lanes) {
    x = column * lanes
    ranks =
      row(k => if (part.left <= x + k) & (x + k < part.right) { rank } else { Int.min_value() })
    for y in part.top..part.bottom {
      first = plane.unlimited_at(tile.left + x, tile.top + y)
      edit kept = @keys[column][y]
      for k in 0..lanes {
        kept[k] = max(kept[k], key_of(plane.limit(first + across[k]), 0) | ranks[k])
      }
    }
  }
}

// Gives each pixel's owner the rank that `new_rank` returns for its old one.
pub fn DepthBuffer.rerank(edit self, new_rank: fn(Rank) -> Rank) {
  for edit column in @keys {
    for edit keys in column {
      for edit key in keys { key = (key & ~first_rank) | new_rank(rank_of(key)) }
    }
  }
}
