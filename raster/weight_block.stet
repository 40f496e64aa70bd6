// A block's perspective-correct weights, with the answers of `Surface.weights_at`.

must not panic

part proofs/weight_block

import ./reciprocal { least_top, reciprocals_of }
import ./rows {
  Block, Lane, Row, block_lanes, lanes, row, times_signed, times_unsigned, weave, weave_high,
}
import ./surface { weights_of }

pub type PlaneValue = Int where -5 << 59 <= it <= 5 << 59

type Shift = Int where 0 <= it <= 33

// The three corners' planes, at a row of pixels.
pub type Planes = [Row<PlaneValue>; 3]

// Of the second and third corners. Until they're divided, they're the top bits of the planes.
data WeightRow { second: Row<Int>, third: Row<Int> }

pub type WeightBlock { upper: WeightRow, lower: WeightRow, sums: Block<u32> }

pub fn WeightBlock.new() -> WeightBlock {
  zeros = WeightRow { second: [0; lanes], third: [0; lanes] }
  WeightBlock { upper: zeros, lower: zeros, sums: [0; block_lanes] }
}

pub inline fn WeightBlock.begin(edit self, upper: Planes, lower: Planes) {
  claim every k in 0..lanes { @upper.is_begun(k, @sums[2 * k], upper) }
  claim every k in 0..lanes { @lower.is_begun(k, @sums[2 * k + 1], lower) }

  @sums = weave(@upper.begin(upper), @lower.begin(lower))
}

// Returns the top bits of the sum of all three planes.
inline fn WeightRow.begin(edit self, planes: Planes) -> Row<Int> {
  claim every k in 0..lanes { @is_begun(k, result[k], planes) and 0 <= result[k] < 1 << 31 }

  (second, third) = (row(k => max(planes[1][k], 0)), row(k => max(planes[2][k], 0)))
  sums = row(k => max(planes[0][k], 0) + second[k] + third[k])
  shifts = row(k => shift_for(sums[k]))
  @second = row(k => second[k] >> shifts[k])
  @third = row(k => third[k] >> shifts[k])
  row(k => sums[k] >> shifts[k])
}

inline fn shift_for(sum: Int) -> Shift {
  require sum >= 0
  claim result == (sum >> 31).bit_width() and sum >> result < 1 << 31

  33 - (sum | least_top).leading_zeros()
}

// Returns false if a sum is too small to have 31 top bits, which leaves its weights meaningless.
pub inline fn WeightBlock.divide(edit self) -> Bool {
  claim every k in 0..lanes {
    if result { @upper.is_divided(k, old @upper, (old @sums)[2 * k]) }
  }

  claim every k in 0..lanes {
    if result { @lower.is_divided(k, old @lower, (old @sums)[2 * k + 1]) }
  }

  sums = @sums
  (upper, lower) = reciprocals_of(sums)
  @upper.scale(upper)
  @lower.scale(lower)
  not rows.any(k => sums[k] < least_top)
}

inline fn WeightRow.scale(edit self, reciprocals: Row<Int>) {
  claim every k in 0..lanes { @second[k] == high_product((old @second)[k], reciprocals[k]) }
  claim every k in 0..lanes { @third[k] == high_product((old @third)[k], reciprocals[k]) }

  @second = row(k => high_product(@second[k], reciprocals[k]))
  @third = row(k => high_product(@third[k], reciprocals[k]))
}

inline fn high_product(a: Int, b: Int) -> Int {
  claim result == (Int(u32.wrap(a)) * u32.wrap(b)) >> 32

  Int(u64.wrap(times_unsigned(a, b)) >> 32)
}

// How far each pixel is from the first corner's value, in halves and rounded down, given the steps
// to the other two corners. Only the low 32 bits are kept.
pub inline fn WeightBlock.blend(self, second: Block<i32>, third: Block<i32>) -> Block<u32> {
  claim every k in 0..lanes {
    if @upper.is_whole(k) {
      result[2 * k] == u32.wrap(@upper.sum(k, second[2 * k], third[2 * k]) >> 28)
    }
  }

  claim every k in 0..lanes {
    if @lower.is_whole(k) {
      result[2 * k + 1] == u32.wrap(@lower.sum(k, second[2 * k + 1], third[2 * k + 1]) >> 28)
    }
  }

  (upper, lower) = @products(second, third)
  weave(row(k => Int(u64.wrap(upper[k]) >> 28)), row(k => Int(u64.wrap(lower[k]) >> 28)))
}

// The same, but quicker, for small steps that are given in sixteenths.
pub inline fn WeightBlock.blend_sixteenths(
  self,
  second: Block<i32>,
  third: Block<i32>,
) -> Block<u32> {
  claim every k in 0..lanes {
    if @upper.is_whole(k) {
      result[2 * k] == u32.wrap(@upper.sum(k, second[2 * k], third[2 * k]) >> 32)
    }
  }

  claim every k in 0..lanes {
    if @lower.is_whole(k) {
      result[2 * k + 1] == u32.wrap(@lower.sum(k, second[2 * k + 1], third[2 * k + 1]) >> 32)
    }
  }

  (upper, lower) = @products(second, third)
  weave_high(upper, lower)
}

inline fn WeightBlock.products(
  self,
  second: Block<i32>,
  third: Block<i32>,
) -> (Row<Int>, Row<Int>) {
  claim every k in 0..lanes {
    if @upper.is_whole(k) { result.0[k] == @upper.sum(k, second[2 * k], third[2 * k]) }
  }

  claim every k in 0..lanes {
    if @lower.is_whole(k) {
      result.1[k] == @lower.sum(k, second[2 * k + 1], third[2 * k + 1])
    }
  }

  (
    row(
      k => times_signed(@upper.second[k], second[2 * k])
        +% times_signed(@upper.third[k], third[2 * k])
    ),
    row(
      k => times_signed(@lower.second[k], second[2 * k + 1])
        +% times_signed(@lower.third[k], third[2 * k + 1])
    ),
  )
}
