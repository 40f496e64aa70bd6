// Exact reciprocals in vector lanes, which have no instruction for dividing integers.
//
// A parabola from a table gives 15 bits, one step of Newton's method doubles that, and a
// product settles the last bit. tests/compare.stet also tries every divisor on real vectors.

must not panic

part proofs/reciprocal

import ./rows {
  Block, Row, block, block_lanes, columns_of, halves, halves_of, lanes, row, times_signed,
  times_unsigned, whole_of,
}

// A divisor is given by its top 31 bits, rounded down. So it's from 2^30 up to but not 2^31.
pub const top_bits = 31
pub const least_top: u32 = 1 << (top_bits - 1)

pub const reciprocal_bits = 61

// 2^61 / (top + 1) for each of a block's two rows, in the low half of each lane. It's meaningless
// in a lane that isn't a top.
pub inline fn reciprocals_of(tops: Block<u32>) -> (Row<Int>, Row<Int>) {
  claim every k in 0..lanes { is_reciprocal(result.0[k], tops[2 * k]) }
  claim every k in 0..lanes { is_reciprocal(result.1[k], tops[2 * k + 1]) }

  guesses = columns_of(guesses_of(tops))
  divisors = columns_of(block(k => i32.wrap(tops[k] +% 1)))
  prove every k in 0..block_lanes {
    if least_top <= tops[k] < 1 << top_bits { is_close(guess_of(tops[k] >> 10), Int(tops[k]) + 1) }
  } by {
    guess_is_close(tops[k])
  }

  (row(k => refine(guesses[k], divisors[k])), row(k => refine(guesses[k] >> 32, divisors[k] >> 32)))
}

pub spec fn is_reciprocal(lane: Int, top: Int) -> Bool {
  if least_top <= top < 1 << top_bits { u32.wrap(lane) == (1 << reciprocal_bits) / (top + 1) }
}

// Always too small, by less than 1 part in 2^15. The parabolas only need the low half of each lane.
inline fn guesses_of(tops: Block<u32>) -> Block<i32> {
  claim every k in 0..block_lanes { u32.wrap(result[k]) == guess_of(tops[k] >> 10) }

  segments = block(k => (tops[k] >> 26) & 15)
  along = halves_of(block(k => tops[k] >> 10))
  (slope, bend) =
    (halves_of(block(k => slopes[segments[k]])), halves_of(block(k => bends[segments[k]])))
  drops = whole_of(halves(k => high_product(slope[k] -% high_product(bend[k], along[k]), along[k])))
  block(k => i32.wrap(starts[segments[k]] -% (drops[k] <<% 11)))
}

inline fn high_product(a: i16, b: i16) -> i16 {
  i16.wrap((u32(u16.wrap(a)) * u32(u16.wrap(b))) >> 16)
}

// The guess's product is just under 2^61. So 32 bits from its middle, as a signed number, are how
// far it falls short. Newton's step then gives the answer or one more.
inline fn refine(guess: Int, divisor: Int) -> Int {
  spec rough = Int(u32.wrap(guess))
  spec exact = Int(u32.wrap(divisor))
  claim if is_close(rough, exact) { u32.wrap(result) == (1 << reciprocal_bits) / exact }

  middle = times_unsigned(guess, divisor) >> 15
  better = guess -% (times_signed(middle, guess) >> 46)
  proof if is_close(rough, exact) {
    newton_step(rough, exact)
    prove i32.wrap(middle) == ((rough * exact) >> 15) - (1 << 46)
    prove u32.wrap(better) == rough - (times_signed(middle, guess) >> 46)
    last_bit_is_settled(u32.wrap(better), exact)
  }

  better -% Int(times_unsigned(better, divisor) > 1 << reciprocal_bits)
}

// The parabolas are all lowered by this, which is more than any of them is wrong by.
const margin = 20_000

const starts: Block<u32> = block(segment => u32(coefficient(segment, 0, 31) - margin))
const slopes: Block<u32> = block(segment => u32(coefficient(segment, 1, 16)))
const bends: Block<u32> = block(segment => u32(coefficient(segment, 2, 12)))

// Each sixteenth of the way from 1 to 2 has the parabola that meets 1 / x at 1/15, 1/2 and 14/15 of
// the way along it, which are close to Chebyshev's nodes. This is the size of its term in
// (x - start)^power, with so many bits after the point.
fn coefficient(segment: rows.BlockLane, power: Int, bits: u8) -> Int {
  require bits < 32

  // These are all in 480ths.
  start = 480 + 30 * segment
  (a, b, c) = (start + 2, start + 15, start + 28)
  (sum, pairs, product) = (a + b + c, a * b + b * c + c * a, a * b * c)
  term = match power {
    0 => (pairs - sum * start + start * start) * 480
    1 => (sum - 2 * start) * 480 * 480
    else => 480 * 480 * 480
  }

  (term * (1 << bits) + product / 2) / product
}
