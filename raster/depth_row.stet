// The depth planes of eight triangles at once, with the answers of `DepthPlane.new`.

part proofs/depth_row

import ./depth {
  DepthPlane, ExactVector, exact_gradient, exact_normal, exact_volume, far_limit, is_plane_of,
  max_distance, near_limit, nearness_bits,
}
import ./outline { Point, subpixel_bits }
import ./pose { Axis }
import ./quotient { Divisors, divisors_of }
import ./rows { Lane, Row, lanes, low_of, row, row_bits, signed_as, size_of, determinant }
import ./shape_row { CornerRow, point_of }
import ./view { Offset, View, clip_bits, is_close }

// A lane is meaningless unless it has its bit in `exact`. Triangles that are huge or almost edge-on
// don't, since their numbers are too wide.
pub data DepthRow {
  per_column: Row<Int>,
  per_row: Row<Int>,
  at_origin: Row<Int>,
  least: Row<Int>,  // Distances ahead, from which `nearest` and `farthest` would come.
  most: Row<Int>,
  exact: u32,
}

// Whether a lane is this plane.
pub spec fn DepthRow.has(self, lane: Lane, plane: DepthPlane, view: View) -> Bool {
  @per_column[lane] == plane.per_column
    and @per_row[lane] == plane.per_row
    and @at_origin[lane] == plane.at_origin
    and 0 < @least[lane] < @most[lane] <= max_distance
    and plane.farthest == far_limit(@most[lane], view)
    and plane.nearest == near_limit(@least[lane], view)
}

pub data Vectors { x: Row<Int>, y: Row<Int>, z: Row<Int> }

pub spec fn Vectors.is_close(self, lane: Lane) -> Bool { is_close(@x[lane], @y[lane], @z[lane]) }

pub spec fn Vectors.at(self, lane: Lane) -> ExactVector {
  ExactVector { x: @x[lane], y: @y[lane], z: @z[lane] }
}

// For a lane that's close.
pub spec fn Vectors.offset(self, lane: Lane) -> Offset {
  Offset { x: low_of(@x[lane]), y: low_of(@y[lane]), z: low_of(@z[lane]) }
}

pub inline fn offsets_of(corner: CornerRow) -> Vectors {
  claim every k in 0..lanes {
    result.is_close(k) == corner.is_close(k) and result.offset(k) == corner.offset(k)
  }

  Vectors {
    x: row(k => (corner.grounds[k] <<% 32) >> 32),
    y: row(k => corner.grounds[k] >> 32),
    z: corner.heights,
  }
}

// The triangles' normals, and their `volume`. A lane is meaningless unless it has its bit in
// `exact`.
pub data Pyramids { normals: Vectors, volumes: Row<Int>, exact: u32 }

const max_normal_bits = 40

pub inline fn pyramids_of(a: Vectors, b: Vectors, c: Vectors) -> Pyramids {
  claim every k in 0..lanes {
    if has_bit(result.exact, k) and a.is_close(k) and b.is_close(k) and c.is_close(k) {
      result.normals.at(k) == exact_normal(a.offset(k), b.offset(k), c.offset(k))
        and result.normals.at(k).largest() < 1 << max_normal_bits
        and result.volumes[k] == exact_volume(a.offset(k), b.offset(k), c.offset(k))
        and result.volumes[k].abs() < 1 << 62
    }
  }

  normals = normals_of(a, b, c)

  // Each of a volume's three terms has to be under 2^60.
  (sizes, reaches) = (normals.largest(), a.largest())
  volumes = row(k => normals.x[k] *% a.x[k] +% normals.y[k] *% a.y[k] +% normals.z[k] *% a.z[k])
  exact = row_bits(k => does_volume_fit(sizes[k], reaches[k]))
  prove every k in 0..lanes {
    if has_bit(exact, k) and a.is_close(k) and b.is_close(k) and c.is_close(k) {
      volumes[k] == normals.x[k] * a.x[k] + normals.y[k] * a.y[k] + normals.z[k] * a.z[k]
        and volumes[k].abs() < 1 << 62
        and sizes[k] < 1 << max_normal_bits
    }
  } by {
    term_fits(normals.x[k], a.x[k], sizes[k], reaches[k])
    term_fits(normals.y[k], a.y[k], sizes[k], reaches[k])
    term_fits(normals.z[k], a.z[k], sizes[k], reaches[k])
  }

  Pyramids { normals, volumes, exact }
}

inline fn does_volume_fit(size: Int, reach: Int) -> Bool {
  size.leading_zeros() >= max(68 - reach.leading_zeros(), 64 - max_normal_bits)
}

inline fn normals_of(a: Vectors, b: Vectors, c: Vectors) -> Vectors {
  claim every k in 0..lanes {
    if a.is_close(k) and b.is_close(k) and c.is_close(k) {
      result.at(k) == exact_normal(a.offset(k), b.offset(k), c.offset(k))
        and result.at(k).largest() < 1 << 63
    }
  }

  (ab, ac) = (b.minus(a), c.minus(a))
  Vectors {
    x: row(k => determinant(ab.y[k], ac.z[k], ab.z[k], ac.y[k])),
    y: row(k => determinant(ab.z[k], ac.x[k], ab.x[k], ac.z[k])),
    z: row(k => determinant(ab.x[k], ac.y[k], ab.y[k], ac.x[k])),
  }
}

inline fn Vectors.minus(self, other: Vectors) -> Vectors {
  Vectors {
    x: row(k => @x[k] -% other.x[k]),
    y: row(k => @y[k] -% other.y[k]),
    z: row(k => @z[k] -% other.z[k]),
  }
}

inline fn Vectors.largest(self) -> Row<Int> {
  claim every k in 0..lanes {
    if @at(k).largest() < 1 << 63 { result[k] == @at(k).largest() }
  }

  row(k => max(size_of(@x[k]), max(size_of(@y[k]), size_of(@z[k]))))
}

pub spec fn are_close(corners: [CornerRow; 3], lane: Lane) -> Bool {
  corners[0].is_close(lane) and corners[1].is_close(lane) and corners[2].is_close(lane)
}

// One lane's plane, by the plain arithmetic.
pub fn plain_depth(corners: [CornerRow; 3], lane: Lane, view: View) -> DepthPlane {
  (a, b, c) = (corners[0].offset(lane), corners[1].offset(lane), corners[2].offset(lane))
  DepthPlane([a, b, c], view)
}

pub inline fn depth_row(corners: [CornerRow; 3], view: View) -> DepthRow {
  claim every k in 0..lanes {
    if has_bit(result.exact, k) and are_close(corners, k) {
      result.has(k, plain_depth(corners, k, view), view)
    }
  }

  claim every k in 0..lanes {
    if has_bit(result.exact, k) and are_close(corners, k) { result.is_gentle(k) }
  }

  (a, b, c) = (offsets_of(corners[0]), offsets_of(corners[1]), offsets_of(corners[2]))
  Pyramids { normals, volumes, exact } = pyramids_of(a, b, c)
  terms = terms_of(normals, volumes, view)
  (of_a, of_b, of_c) = (a.ahead(view), b.ahead(view), c.ahead(view))
  found = DepthRow {
    per_column: terms.per_column,
    per_row: terms.per_row,
    at_origin: terms.at_origin,
    least: row(k => max(min(of_a[k], min(of_b[k], of_c[k])) >> clip_bits, view.near)),
    most: row(k => max(max(of_a[k], max(of_b[k], of_c[k])) >> clip_bits, view.near) + 1),
    exact: exact & terms.exact,
  }

  prove every k in 0..lanes {
    if has_bit(found.exact, k) and are_close(corners, k) {
      found.has(k, plain_depth(corners, k, view), view) and found.is_gentle(k)
    }
  } by {
    prove has_bit(exact, k) and has_bit(terms.exact, k)
    (p, q, r) = (corners[0].offset(k), corners[1].offset(k), corners[2].offset(k))
    prove normals.at(k) == exact_normal(p, q, r) and volumes[k] == exact_volume(p, q, r)
    prove is_narrow(normals.at(k), volumes[k])
    prove of_a[k] == view.to_clip(p).w
      and of_b[k] == view.to_clip(q).w
      and of_c[k] == view.to_clip(r).w
    lane_is_plain(found, k, p, q, r, view)
  }

  found
}

// A plane's terms. They're meaningless unless it has its bit in `exact`.
data Terms { per_column: Row<Int>, per_row: Row<Int>, at_origin: Row<Int>, exact: u32 }

inline fn terms_of(normals: Vectors, volumes: Row<Int>, view: View) -> Terms {
  claim every k in 0..lanes {
    if has_bit(result.exact, k) and is_narrow(normals.at(k), volumes[k]) {
      result.has(k, normals.at(k), volumes[k], view)
    }
  }

  sizes = row(k => size_of(volumes[k]))
  (by_volume, by_focal_length) = divisors_of(sizes, row(_ => Int(view.focal_length)))
  gradients = Vectors {
    x: gradient_of(normals.x, volumes, by_volume),
    y: gradient_of(normals.y, volumes, by_volume),
    z: gradient_of(normals.z, volumes, by_volume),
  }

  (right, up, forward) = (
    gradients.along(view.axes.right),
    gradients.along(view.axes.up),
    gradients.along(view.axes.forward),
  )
  down = row(k => 0 -% up[k])
  per_column = by_focal_length.divide_signed(right, 0)
  per_row = by_focal_length.divide_signed(down, 0)

  largest = normals.largest()
  beyond_a_unit = row_bits(k => largest[k] < sizes[k])
  gentle = row_bits(k => (size_of(per_column[k]) | size_of(per_row[k])) < 1 << max_slope_bits)
  terms = Terms {
    per_column,
    per_row,
    at_origin: row(k => origin_of(forward[k], per_column[k], per_row[k], view)),
    exact: beyond_a_unit & gentle,
  }

  prove every k in 0..lanes {
    if has_bit(terms.exact, k) and is_narrow(normals.at(k), volumes[k]) {
      terms.has(k, normals.at(k), volumes[k], view)
    }
  } by {
    prove has_bit(beyond_a_unit, k) and has_bit(gentle, k)
    prove gradients.at(k) == exact_gradient(normals.at(k), volumes[k])
    prove gradients.at(k).largest() <= 1 << nearness_bits
    prove by_focal_length.can_divide(k, right[k].abs())
      and by_focal_length.can_divide(k, down[k].abs())
    prove per_column[k] == right[k] / view.focal_length and per_row[k] == -up[k] / view.focal_length
  }

  terms
}

inline fn origin_of(middle: Int, per_column: Int, per_row: Int, view: View) -> Int {
  claim if middle.abs() < 1 << 52 and max(per_column.abs(), per_row.abs()) < 1 << max_slope_bits {
    result == middle - (per_column * (view.width - 1) + per_row * (view.height - 1)) / 2
      and result.abs() < 1 << 54
  }

  middle -% (per_column *% (view.width - 1) +% per_row *% (view.height - 1)) / 2
}

// A slope times a place on the subpixel grid has to fit.
const max_slope_bits = 38

pub spec fn DepthRow.is_gentle(self, lane: Lane) -> Bool {
  max(@per_column[lane].abs(), @per_row[lane].abs()) < 1 << max_slope_bits
    and @at_origin[lane].abs() < 1 << 54
}

// A bit for each triangle whose plane stays within the narrowest that its limits can be, at these
// corners and so between them. This multiplies where `far_limit` and `near_limit` divide.
pub inline fn DepthRow.is_within_limits(self, corners: [CornerRow; 3]) -> u32 {
  claim every k in 0..lanes {
    if has_bit(result, k)
        and @is_gentle(k)
        and 0 < @least[k] < @most[k]
        and are_points(corners, k) {
      @is_limited_at(k, point_of(corners[0].points[k]))
        and @is_limited_at(k, point_of(corners[1].points[k]))
        and @is_limited_at(k, point_of(corners[2].points[k]))
    }
  }

  (a, b, c) = (@rise_to(corners[0]), @rise_to(corners[1]), @rise_to(corners[2]))
  low = row(k => @at_origin[k] +% (min(a[k], min(b[k], c[k])) >> subpixel_bits))
  high = row(k => @at_origin[k] +% (max(a[k], max(b[k], c[k])) >> subpixel_bits) +% 1)
  row_bits(k => are_limited(low[k], high[k], @least[k], @most[k]))
}

inline fn are_limited(low: Int, high: Int, least: Int, most: Int) -> Bool {
  claim if result and 0 < least < most {
    (1023 << (nearness_bits - 10)) / most <= low and high <= (1025 << (nearness_bits - 10)) / least
  }

  products_fit = (low | high).leading_zeros() + most.leading_zeros() > 64
  proof if products_fit and 0 < least < most { limit_products_fit(low, high, least, most) }
  products_fit
    & (low *% most >= 1023 << (nearness_bits - 10))
    & (high *% least <= 1025 << (nearness_bits - 10))
}

pub spec fn DepthRow.is_limited_at(self, lane: Lane, at: Point) -> Bool {
  require 0 < @least[lane] < @most[lane]

  nearness = (@at_origin[lane] << subpixel_bits) + @per_column[lane] * at.x + @per_row[lane] * at.y
  ((1023 << (nearness_bits - 10)) / @most[lane]) << subpixel_bits <= nearness
    and nearness <= ((1025 << (nearness_bits - 10)) / @least[lane]) << subpixel_bits
}

pub spec fn are_points(corners: [CornerRow; 3], lane: Lane) -> Bool {
  corners[0].is_point(lane) and corners[1].is_point(lane) and corners[2].is_point(lane)
}

inline fn DepthRow.rise_to(self, corner: CornerRow) -> Row<Int> {
  claim every k in 0..lanes {
    if @is_gentle(k) and corner.is_point(k) {
      at = point_of(corner.points[k])
      result[k] == @per_column[k] * at.x + @per_row[k] * at.y and result[k].abs() <= 1 << 62
    }
  }

  row(
    k => rise(@per_column[k], (corner.points[k] <<% 32) >> 32)
      +% rise(@per_row[k], corner.points[k] >> 32)
  )
}

inline fn rise(slope: Int, distance: Int) -> Int {
  claim if slope.abs() < 1 << max_slope_bits and distance.abs() <= 1 << 23 {
    result == slope * distance and result.abs() <= 1 << 61
  }

  slope *% distance
}

inline fn gradient_of(normals: Row<Int>, volumes: Row<Int>, by_size: Divisors) -> Row<Int> {
  proved require every k in 0..lanes { by_size.is_ready(k, size_of(volumes[k])) }
  claim every k in 0..lanes {
    if normals[k].abs() < 1 << max_normal_bits and normals[k].abs() < volumes[k].abs() < 1 << 62 {
      result[k] == (normals[k] << nearness_bits) / volumes[k]
        and result[k].abs() <= 1 << nearness_bits
    }
  }

  sizes = by_size.divide(row(k => size_of(normals[k])), nearness_bits)
  gradients = signed_as(sizes, row(k => normals[k] ^ volumes[k]))
  prove every k in 0..lanes {
    if normals[k].abs() < 1 << max_normal_bits and normals[k].abs() < volumes[k].abs() < 1 << 62 {
      gradients[k] == (normals[k] << nearness_bits) / volumes[k]
        and gradients[k].abs() <= 1 << nearness_bits
    }
  } by {
    sign_is_restored(normals[k], volumes[k], sizes[k])
  }

  gradients
}

inline fn Vectors.ahead(self, view: View) -> Row<view.NarrowValue> {
  claim every k in 0..lanes {
    if @is_close(k) { result[k] == view.to_clip(@offset(k)).w }
  }

  row(k => view.close_to_clip(@x[k], @y[k], @z[k]).w)
}

inline fn Vectors.along(self, axis: Axis) -> Row<Int> {
  claim every k in 0..lanes {
    if @at(k).largest() <= 1 << nearness_bits {
      result[k] == @at(k).along(axis) and result[k].abs() < 1 << 52
    }
  }

  row(k => part_along(axis, @x[k], @y[k], @z[k]))
}

// Each part is split into two signed halves, so that all the products fit.
inline fn part_along(axis: Axis, x: Int, y: Int, z: Int) -> Int {
  spec vector = ExactVector { x, y, z }
  claim if vector.largest() <= 1 << nearness_bits {
    result == vector.along(axis) and result.abs() < 1 << 52
  }

  half = 1 << 31
  high = axis_times(axis, (x +% half) >> 32, (y +% half) >> 32, (z +% half) >> 32)
  proof if vector.largest() <= 1 << nearness_bits {
    halves_multiply(x, axis.x)
    halves_multiply(y, axis.y)
    halves_multiply(z, axis.z)
  }

  (high <<% 2) +% (axis_times(axis, x, y, z) >> 30)
}

inline fn axis_times(axis: Axis, x: Int, y: Int, z: Int) -> Int {
  Int(i32(axis.x)) * low_of(x) + Int(i32(axis.y)) * low_of(y) + Int(i32(axis.z)) * low_of(z)
}
