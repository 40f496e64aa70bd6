// Gets eight triangles ready to be drawn in a tile.

import ./depth_buffer {
  DepthBuffer, EdgeRamp, EdgeStep, EdgeValue, KeyRamp, Rank, Stencil, max_edge_step, max_edge_value,
  rank_bits, tile_columns,
}
import ./depth_row { depth_row }
import ./grid { max_tile_height }
import ./outline { Rect, subpixel_bits, subpixels }
import ./rows { Lane, Row, high_of, lanes, low_of, row, row_bits, times_signed }
import ./shape_row { CornerRow }
import ./view { View }

type WideValue = Int where -max_edge_value <= it <= max_edge_value
type WideStep = Int where -max_edge_step <= it <= max_edge_step
type Column = Int where 0 <= it <= tile_columns
type TileRow = Int where 0 <= it <= max_tile_height

data EdgeRow { first: Row<WideValue>, per_column: Row<WideStep>, per_row: Row<WideStep> }

// The same in 32 bits, which can go straight from memory to every lane.
data RampRow { first: Row<EdgeValue>, per_column: Row<EdgeStep>, per_row: Row<EdgeStep> }

pub type StencilRow {
  first_keys: Row<Int>,
  per_column: Row<Int>,
  per_row: Row<Int>,
  edges: [RampRow; 3],
  first_column: Row<Column>,
  end_column: Row<Column>,
  top: Row<TileRow>,
  bottom: Row<TileRow>,
  touching: u32,  // A bit for each triangle that may cover a pixel of the tile.
  exact: u32,     // And for each whose depths fit, and stay within their limits.
}

// The first lane has `first_rank`, and each of the others has one less than the last.
pub simd fn StencilRow.new(
  corners: [CornerRow; 3],
  first_rank: Rank,
  tile: Rect,
  view: View,
) -> StencilRow {
  require tile.right - tile.left <= tile_columns * lanes, tile.bottom - tile.top <= max_tile_height

  (a, b, c) = (corners[0].points, corners[1].points, corners[2].points)
  (width, height) = (max(tile.right - tile.left, 0), max(tile.bottom - tile.top, 0))
  left = row(k => pixel_from(min(low_of(a[k]), min(low_of(b[k]), low_of(c[k]))), tile.left, width))
  right = row(k => pixel_from(max(low_of(a[k]), max(low_of(b[k]), low_of(c[k]))), tile.left, width))
  top = row(k => pixel_from(min(a[k], min(b[k], c[k])) >> 32, tile.top, height))
  bottom = row(k => pixel_from(max(a[k], max(b[k], c[k])) >> 32, tile.top, height))
  (x, y) = (row(k => tile.left + (left[k] & -lanes)), row(k => tile.top + top[k]))

  winding = row(k => {
    times_signed(c[k] -% a[k], (b[k] >> 32) - (a[k] >> 32))
      -% times_signed((c[k] >> 32) - (a[k] >> 32), b[k] -% a[k])
  })

  (ab, bc, ca) =
    (edge_row(a, b, winding, x, y), edge_row(b, c, winding, x, y), edge_row(c, a, winding, x, y))
  across = row(k => right[k] - 1 - (left[k] & -lanes))
  down = row(k => bottom[k] - 1 - top[k])
  touching = row_bits(k => {
    (ab.most(k, across[k], down[k])
        | bc.most(k, across[k], down[k])
        | ca.most(k, across[k], down[k])
        | (right[k] - 1 - left[k])
        | down[k])
      >= 0
  })

  depths = depth_row(corners, view)
  first = row(k => depths.at_origin[k] +% depths.per_row[k] *% y[k] +% depths.per_column[k] *% x[k])
  StencilRow {
    first_keys: row(k => (first[k] <<% rank_bits) | (first_rank - k)),
    per_column: row(k => depths.per_column[k] <<% rank_bits),
    per_row: row(k => depths.per_row[k] <<% rank_bits),
    edges: [ab.narrowed(), bc.narrowed(), ca.narrowed()],
    first_column: row(k => Column(left[k] >> 3)),
    end_column: row(k => Column((right[k] + lanes - 1) >> 3)),
    top: row(k => TileRow(top[k])),
    bottom: row(k => TileRow(bottom[k])),
    touching,
    exact: depths.exact & depths.is_within_limits(corners),
  }
}

// The first of a tile's columns or rows whose centre isn't before a place.
inline fn pixel_from(at: Int, start: outline.Pixel, size: outline.Pixel) -> Int {
  require -1 << 32 < at < 1 << 32

  min(max(((at + subpixels - 1) >> subpixel_bits) - start, 0), size)
}

// As `Edge.new` does, but turned around if the triangle faces away.
inline fn edge_row(
  from: Row<Int>,
  to: Row<Int>,
  winding: Row<Int>,
  x: Row<Int>,
  y: Row<Int>,
) -> EdgeRow {
  per_column = row(k => WideStep(turned((to[k] >> 32) - (from[k] >> 32), winding[k])))
  per_row = row(k => WideStep(turned(Int(low_of(from[k])) - low_of(to[k]), winding[k])))
  first = row(k => {
    value = times_signed((x[k] <<% subpixel_bits) -% from[k], per_column[k])
      + times_signed((y[k] <<% subpixel_bits) -% (from[k] >> 32), per_row[k])
    loses_centres = (per_column[k] << 32) + per_row[k] <= 0
    WideValue(
      min(max((value - Int(loses_centres)) >> subpixel_bits, -max_edge_value), max_edge_value)
    )
  })

  EdgeRow { first, per_column, per_row }
}

inline fn turned(step: Int, winding: Int) -> Int {
  require -1 << 33 < step < 1 << 33

  if winding < 0 { -step } else { step }
}

// An edge's greatest value, up to so many pixels across and down.
inline fn EdgeRow.most(self, lane: Lane, across: Int, down: Int) -> Int {
  @first[lane]
    + times_signed(max(@per_column[lane], 0), across)
    + times_signed(max(@per_row[lane], 0), down)
}

inline fn EdgeRow.narrowed(self) -> RampRow {
  RampRow {
    first: row(k => EdgeValue(i32(@first[k]))),
    per_column: row(k => EdgeStep(i32(@per_column[k]))),
    per_row: row(k => EdgeStep(i32(@per_row[k]))),
  }
}

inline fn RampRow.ramp(self, lane: Lane) -> EdgeRamp {
  EdgeRamp { first: @first[lane], per_column: @per_column[lane], per_row: @per_row[lane] }
}

// Draws the lanes that have their bit in `wanted`. Returns the bits of those that it couldn't.
pub simd fn StencilRow.draw(self, wanted: u32, edit buffer: DepthBuffer) -> u32 {
  var left = wanted & @touching & @exact
  while left != 0 {
    k = left.trailing_zeros() % lanes
    left &= left - 1
    buffer.draw_triangle(Stencil {
      edges: [@edges[0].ramp(k), @edges[1].ramp(k), @edges[2].ramp(k)],
      keys: KeyRamp { first: @first_keys[k], per_column: @per_column[k], per_row: @per_row[k] },
      first_column: @first_column[k],
      end_column: @end_column[k],
      top: @top[k],
      bottom: @bottom[k],
    })
  }

  wanted & @touching & ~@exact
}
