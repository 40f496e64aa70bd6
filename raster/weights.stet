// A block's perspective-correct weights, with the answers of `Surface.weights_at`.

must not panic

import ./reciprocal { least_top, reciprocals_of }
import ./rows {
  Block, Row, block_lanes, lanes, row, times_signed, times_unsigned, weave, weave_high,
}

pub type PlaneValue = Int where -5 << 59 <= it <= 5 << 59

type Shift = Int where 0 <= it <= 33

// The three corners' planes, at a row of pixels.
pub type Planes = [Row<PlaneValue>; 3]

// Of the second and third corners. Until they're divided, they're the top bits of the planes.
data WeightRow { second: Row<Int>, third: Row<Int> }

pub type Weights { upper: WeightRow, lower: WeightRow, sums: Block<u32> }

pub fn Weights.new() -> Weights {
  zeros = WeightRow { second: [0; lanes], third: [0; lanes] }
  Weights { upper: zeros, lower: zeros, sums: [0; block_lanes] }
}

pub inline fn Weights.begin(edit self, upper: Planes, lower: Planes) {
  @sums = weave(@upper.begin(upper), @lower.begin(lower))
}

// Returns the top bits of the sum of all three planes.
inline fn WeightRow.begin(edit self, planes: Planes) -> Row<Int> {
  (second, third) = (row(k => max(planes[1][k], 0)), row(k => max(planes[2][k], 0)))
  sums = row(k => max(planes[0][k], 0) + second[k] + third[k])
  shifts = row(k => Shift(33 - (sums[k] | least_top).leading_zeros()))
  @second = row(k => second[k] >> shifts[k])
  @third = row(k => third[k] >> shifts[k])
  row(k => sums[k] >> shifts[k])
}

// Returns false if a sum is too small to have 31 top bits, which leaves its weights meaningless.
pub inline fn Weights.divide(edit self) -> Bool {
  sums = @sums
  (upper, lower) = reciprocals_of(sums)
  @upper.scale(upper)
  @lower.scale(lower)
  not rows.any(k => sums[k] < least_top)
}

inline fn WeightRow.scale(edit self, reciprocals: Row<Int>) {
  @second = row(k => Int(u64.wrap(times_unsigned(@second[k], reciprocals[k])) >> 32))
  @third = row(k => Int(u64.wrap(times_unsigned(@third[k], reciprocals[k])) >> 32))
}

// How far each pixel is from the first corner's value, in halves and rounded down, given the steps
// to the other two corners. Only the low 32 bits are kept.
pub inline fn Weights.blend(self, second: Block<i32>, third: Block<i32>) -> Block<u32> {
  (upper, lower) = @products(second, third)
  weave(row(k => Int(u64.wrap(upper[k]) >> 28)), row(k => Int(u64.wrap(lower[k]) >> 28)))
}

// The same, but quicker, for small steps that are given in sixteenths.
pub inline fn Weights.blend_sixteenths(self, second: Block<i32>, third: Block<i32>) -> Block<u32> {
  (upper, lower) = @products(second, third)
  weave_high(upper, lower)
}

inline fn Weights.products(self, second: Block<i32>, third: Block<i32>) -> (Row<Int>, Row<Int>) {
  (
    row(
      k => times_signed(@upper.second[k], second[2 * k])
        +% times_signed(@upper.third[k], third[2 * k])
    ),
    row(
      k => times_signed(@lower.second[k], second[2 * k + 1])
        +% times_signed(@lower.third[k], third[2 * k + 1])
    ),
  )
}
