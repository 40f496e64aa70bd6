// The depth planes of eight triangles at once, with the answers of `DepthPlane.new`.

import ./depth { nearness_bits }
import ./outline { subpixel_bits }
import ./pose { Axis }
import ./quotient { Divisors, divisors_of }
import ./rows { Row, low_of, row, row_bits, signed_as, size_of, times_signed }
import ./shape_row { CornerRow }
import ./view { View, clip_bits }

// A lane is meaningless unless it has its bit in `exact`. Triangles that are huge or almost edge-on
// don't, since their numbers are too wide.
pub data DepthRow {
  per_column: Row<Int>,
  per_row: Row<Int>,
  at_origin: Row<Int>,
  least: Row<Int>,  // Distances ahead, from which `nearest` and `farthest` would come.
  most: Row<Int>,
  exact: u32,
}

pub data Vectors { x: Row<Int>, y: Row<Int>, z: Row<Int> }

pub inline fn offsets_of(corner: CornerRow) -> Vectors {
  Vectors {
    x: row(k => (corner.grounds[k] <<% 32) >> 32),
    y: row(k => corner.grounds[k] >> 32),
    z: corner.heights,
  }
}

// The triangles' normals, and their `volume`. A lane is meaningless unless it has its bit in
// `exact`.
pub data Pyramids { normals: Vectors, volumes: Row<Int>, exact: u32 }

const max_normal_bits = 40

pub inline fn pyramids_of(a: Vectors, b: Vectors, c: Vectors) -> Pyramids {
  (ab, ac) = (b.minus(a), c.minus(a))
  normals = Vectors {
    x: row(k => times_signed(ab.y[k], ac.z[k]) -% times_signed(ab.z[k], ac.y[k])),
    y: row(k => times_signed(ab.z[k], ac.x[k]) -% times_signed(ab.x[k], ac.z[k])),
    z: row(k => times_signed(ab.x[k], ac.y[k]) -% times_signed(ab.y[k], ac.x[k])),
  }

  // Each of a volume's three terms has to be under 2^60.
  (sizes, reaches) = (normals.largest(), a.largest())
  Pyramids {
    normals,
    volumes: row(k => normals.x[k] *% a.x[k] +% normals.y[k] *% a.y[k] +% normals.z[k] *% a.z[k]),
    exact: row_bits(
      k => sizes[k].leading_zeros() >= max(68 - reaches[k].leading_zeros(), 64 - max_normal_bits)
    ),
  }
}

inline fn Vectors.minus(self, other: Vectors) -> Vectors {
  Vectors {
    x: row(k => @x[k] -% other.x[k]),
    y: row(k => @y[k] -% other.y[k]),
    z: row(k => @z[k] -% other.z[k]),
  }
}

inline fn Vectors.largest(self) -> Row<Int> {
  row(k => max(size_of(@x[k]), max(size_of(@y[k]), size_of(@z[k]))))
}

pub inline fn depth_row(corners: [CornerRow; 3], view: View) -> DepthRow {
  (a, b, c) = (offsets_of(corners[0]), offsets_of(corners[1]), offsets_of(corners[2]))
  Pyramids { normals, volumes, exact } = pyramids_of(a, b, c)
  sizes = row(k => size_of(volumes[k]))
  (by_volume, by_focal_length) = divisors_of(sizes, row(_ => Int(view.focal_length)))
  gradients = Vectors {
    x: gradient_of(normals.x, volumes, by_volume),
    y: gradient_of(normals.y, volumes, by_volume),
    z: gradient_of(normals.z, volumes, by_volume),
  }

  (right, up, forward) = (
    gradients.along(view.axes.right),
    gradients.along(view.axes.up),
    gradients.along(view.axes.forward),
  )
  per_column = by_focal_length.divide_signed(right, 0)
  per_row = by_focal_length.divide_signed(row(k => 0 -% up[k]), 0)

  (of_a, of_b, of_c) = (a.ahead(view), b.ahead(view), c.ahead(view))
  largest = normals.largest()
  DepthRow {
    per_column,
    per_row,
    at_origin: row(
      k => forward[k] -% (per_column[k] *% (view.width - 1) +% per_row[k] *% (view.height - 1)) / 2
    ),
    least: row(k => max(min(of_a[k], min(of_b[k], of_c[k])) >> clip_bits, view.near)),
    most: row(k => max(max(of_a[k], max(of_b[k], of_c[k])) >> clip_bits, view.near) + 1),
    exact: exact
      & row_bits(k => largest[k] < sizes[k])
      & row_bits(k => (size_of(per_column[k]) | size_of(per_row[k])) < 1 << max_slope_bits),
  }
}

// A slope times a place on the subpixel grid has to fit.
const max_slope_bits = 38

// A bit for each triangle whose plane stays within its limits, at these corners and so between
// them. This multiplies where `DepthPlane.new` divides.
pub inline fn DepthRow.is_within_limits(self, corners: [CornerRow; 3]) -> u32 {
  (a, b, c) = (@rise_to(corners[0]), @rise_to(corners[1]), @rise_to(corners[2]))
  low = row(k => @at_origin[k] +% (min(a[k], min(b[k], c[k])) >> subpixel_bits))
  high = row(k => @at_origin[k] +% (max(a[k], max(b[k], c[k])) >> subpixel_bits) +% 1)
  row_bits(k => {
    products_fit = (low[k] | high[k]).leading_zeros() + @most[k].leading_zeros() > 64
    products_fit
      & (low[k] *% @most[k] >= 1023 << (nearness_bits - 10))
      & (high[k] *% @least[k] <= 1025 << (nearness_bits - 10))
  })
}

inline fn DepthRow.rise_to(self, corner: CornerRow) -> Row<Int> {
  row(
    k => @per_column[k] *% ((corner.points[k] <<% 32) >> 32)
      +% @per_row[k] *% (corner.points[k] >> 32)
  )
}

inline fn gradient_of(normals: Row<Int>, volumes: Row<Int>, by_size: Divisors) -> Row<Int> {
  sizes = by_size.divide(row(k => size_of(normals[k])), nearness_bits)
  signed_as(sizes, row(k => normals[k] ^ volumes[k]))
}

inline fn Vectors.ahead(self, view: View) -> Row<view.ClipValue> {
  row(k => view.close_to_clip(@x[k], @y[k], @z[k]).w)
}

// Each part is split into two signed halves, so that all the products fit.
inline fn Vectors.along(self, axis: Axis) -> Row<Int> {
  row(k => {
    (x, y, z, half) = (@x[k], @y[k], @z[k], 1 << 31)
    high = axis_times(axis, (x +% half) >> 32, (y +% half) >> 32, (z +% half) >> 32)
    (high <<% 2) +% (axis_times(axis, x, y, z) >> 30)
  })
}

inline fn axis_times(axis: Axis, x: Int, y: Int, z: Int) -> Int {
  Int(i32(axis.x)) * low_of(x) + Int(i32(axis.y)) * low_of(y) + Int(i32(axis.z)) * low_of(z)
}
