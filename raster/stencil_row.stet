// Gets eight triangles ready to be drawn in a tile.

import ./depth_buffer {
  DepthBuffer, EdgeRamp, EdgeStep, EdgeValue, KeyRamp, Rank, Stencil, max_edge_value, rank_bits,
  tile_columns,
}
import ./depth_row { depth_row }
import ./grid { max_tile_height, max_tile_width }
import ./outline { Rect, subpixel_bits, subpixels }
import ./rows { Lane, Row, lanes, low_of, row, row_bits, signed_as, times_signed }
import ./shape_row { CornerRow }
import ./view { View }

type WideValue = Int where -max_edge_value <= it <= max_edge_value
type TileColumn = Int where 0 <= it <= max_tile_width
type Column = Int where 0 <= it <= tile_columns
type TileRow = Int where 0 <= it <= max_tile_height

data EdgeRow { first: Row<WideValue>, per_column: Row<Int>, per_row: Row<Int> }

// The same in 32 bits, which can go straight from memory to every lane.
data RampRow { first: Row<EdgeValue>, per_column: Row<EdgeStep>, per_row: Row<EdgeStep> }

pub type StencilRow {
  first_keys: Row<Int>,
  per_column: Row<Int>,
  per_row: Row<Int>,
  edges: [RampRow; 3],
  first_column: Row<Column>,
  end_column: Row<Column>,
  top: Row<TileRow>,
  bottom: Row<TileRow>,
  touching: u32,  // A bit for each triangle that may cover a pixel of the tile.
  exact: u32,     // And for each whose depths fit, and stay within their limits.
}

// The first lane has `first_rank`, and each of the others has one less than the last.
pub simd fn StencilRow.new(
  corners: [CornerRow; 3],
  first_rank: Rank,
  tile: Rect,
  view: View,
) -> StencilRow {
  (a, b, c) = (corners[0].points, corners[1].points, corners[2].points)
  (width, height) = (TileColumn(tile.right - tile.left), TileRow(tile.bottom - tile.top))

  // Pairs are in the order of their high halves, so the shifts put x there.
  (p, q, r) = (row(k => a[k] <<% 32), row(k => b[k] <<% 32), row(k => c[k] <<% 32))
  left = row(k => TileColumn(min(pixel_from(min(p[k], min(q[k], r[k])), tile.left), width)))
  right = row(k => TileColumn(min(pixel_from(max(p[k], max(q[k], r[k])), tile.left), width)))
  top = row(k => TileRow(min(pixel_from(min(a[k], min(b[k], c[k])), tile.top), height)))
  bottom = row(k => TileRow(min(pixel_from(max(a[k], max(b[k], c[k])), tile.top), height)))
  (x, y) = (row(k => tile.left + (left[k] & -lanes)), row(k => tile.top + top[k]))

  winding = row(k => {
    times_signed(c[k] -% a[k], (b[k] >> 32) - (a[k] >> 32))
      -% times_signed((c[k] >> 32) - (a[k] >> 32), b[k] -% a[k])
  })

  (ab, bc, ca) =
    (edge_row(a, b, winding, x, y), edge_row(b, c, winding, x, y), edge_row(c, a, winding, x, y))
  across = row(k => right[k] - 1 - (left[k] & -lanes))
  down = row(k => bottom[k] - 1 - top[k])
  touching = row_bits(k => {
    (ab.most(k, across[k], down[k])
        | bc.most(k, across[k], down[k])
        | ca.most(k, across[k], down[k])
        | (right[k] - 1 - left[k])
        | down[k])
      >= 0
  })

  depths = depth_row(corners, view)
  first = row(k => depths.at_origin[k] +% depths.per_row[k] *% y[k] +% depths.per_column[k] *% x[k])
  StencilRow {
    first_keys: row(k => (first[k] <<% rank_bits) | (first_rank - k)),
    per_column: row(k => depths.per_column[k] <<% rank_bits),
    per_row: row(k => depths.per_row[k] <<% rank_bits),
    edges: [ab.narrowed(), bc.narrowed(), ca.narrowed()],
    first_column: row(k => Column(left[k] >> 3)),
    end_column: row(k => Column((right[k] + lanes - 1) >> 3)),
    top,
    bottom,
    touching,
    exact: depths.exact & depths.is_within_limits(corners),
  }
}

// Of the columns or rows from `start` on, the first whose centre isn't before a pair's high half.
inline fn pixel_from(both: Int, start: outline.Pixel) -> Int {
  max(((both >> 32) + (subpixels - 1 - start * subpixels)) >> subpixel_bits, 0)
}

// As `Edge.new` does, but turned around if the triangle faces away.
inline fn edge_row(
  from: Row<Int>,
  to: Row<Int>,
  winding: Row<Int>,
  x: Row<Int>,
  y: Row<Int>,
) -> EdgeRow {
  per_column = signed_as(row(k => (to[k] >> 32) - (from[k] >> 32)), winding)
  per_row = signed_as(row(k => ((from[k] <<% 32) >> 32) - ((to[k] <<% 32) >> 32)), winding)
  first = row(k => {
    across = times_signed((x[k] <<% subpixel_bits) -% from[k], per_column[k])
    down = times_signed((y[k] <<% subpixel_bits) -% (from[k] >> 32), per_row[k])
    loses_centres = (per_column[k] <<% 32) +% per_row[k] <= 0
    value = (across +% down -% Int(loses_centres)) >> subpixel_bits
    WideValue(min(max(value, -max_edge_value), max_edge_value))
  })

  EdgeRow { first, per_column, per_row }
}

// An edge's greatest value, up to so many pixels across and down.
inline fn EdgeRow.most(self, lane: Lane, across: Int, down: Int) -> Int {
  @first[lane]
    + times_signed(max(@per_column[lane], 0), across)
    + times_signed(max(@per_row[lane], 0), down)
}

inline fn EdgeRow.narrowed(self) -> RampRow {
  RampRow {
    first: row(k => EdgeValue(i32(@first[k]))),
    per_column: steps_of(@per_column),
    per_row: steps_of(@per_row),
  }
}

// No two points in the guard band are farther apart than a step can be.
inline fn steps_of(wide: Row<Int>) -> Row<EdgeStep> {
  narrow = row(k => low_of(wide[k]))
  var steps: Row<EdgeStep> = [0; lanes]
  for k in 0..lanes { steps[k] = narrow[k] }
  steps
}

inline fn RampRow.ramp(self, lane: Lane) -> EdgeRamp {
  EdgeRamp { first: @first[lane], per_column: @per_column[lane], per_row: @per_row[lane] }
}

// Draws the lanes that have their bit in `wanted`. Returns the bits of those that it couldn't.
pub simd fn StencilRow.draw(self, wanted: u32, edit buffer: DepthBuffer) -> u32 {
  var left = wanted & @touching & @exact
  while left != 0 {
    k = left.trailing_zeros() % lanes
    left &= left - 1
    buffer.draw_triangle(Stencil {
      edges: [@edges[0].ramp(k), @edges[1].ramp(k), @edges[2].ramp(k)],
      keys: KeyRamp { first: @first_keys[k], per_column: @per_column[k], per_row: @per_row[k] },
      first_column: @first_column[k],
      end_column: @end_column[k],
      top: @top[k],
      bottom: @bottom[k],
    })
  }

  wanted & @touching & ~@exact
}
