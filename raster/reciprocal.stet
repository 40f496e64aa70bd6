// Exact reciprocals in vector lanes, which have no instruction for dividing integers.
//
// A parabola from a table gives 15 bits, one step of Newton's method doubles that, and the
// remainder settles the last bit. tests/compare.stet tries every possible divisor.

must not panic

import ./rows { Block, Row, block, row, times_unsigned }

// A divisor is given by its top 31 bits, rounded down. So it's from 2^30 up to but not 2^31.
pub const top_bits = 31
pub const least_top: u32 = 1 << (top_bits - 1)

pub const reciprocal_bits = 61

// 2^61 / (top + 1) for each of a block's two rows. It's meaningless in a lane that isn't a top.
pub inline fn reciprocals_of(tops: Block<u32>) -> (Row<Int>, Row<Int>) {
  guesses = block(k => guess(tops[k]))
  divisors = block(k => tops[k] +% 1)
  (
    row(k => refine(guesses[2 * k], divisors[2 * k])),
    row(k => refine(guesses[2 * k + 1], divisors[2 * k + 1])),
  )
}

// Always too small, by less than 1 part in 2^15.
inline fn guess(top: u32) -> u32 {
  (segment, along) = (Int((top >> 26) & 15), (top >> 10) & 0xffff)
  slope = (slopes[segment] -% ((bends[segment] *% along) >> 16))
  starts[segment] -% ((slope *% along) >> 5)
}

inline fn refine(guess: u32, divisor: u32) -> Int {
  better = Int(guess) + ((times_unsigned(remainder(guess, divisor) >> 15, guess) >> 46) & 0x3ffff)
  better + Int(remainder(better, divisor) >= divisor)
}

inline fn remainder(quotient: Int, divisor: u32) -> Int {
  (1 << reciprocal_bits) -% times_unsigned(quotient, divisor)
}

// The parabolas are all lowered by this, which is more than any of them is wrong by.
const margin = 19_000

const starts: Block<u32> = block(segment => u32(coefficient(segment, 0, 31) - margin))
const slopes: Block<u32> = block(segment => u32(coefficient(segment, 1, 16)))
const bends: Block<u32> = block(segment => u32(coefficient(segment, 2, 12)))

// Each sixteenth of the way from 1 to 2 has the parabola that meets 1 / x at 1/15, 1/2 and 14/15 of
// the way along it, which are close to Chebyshev's nodes. This is the size of its term in
// (x - start)^power, with so many bits after the point.
fn coefficient(segment: rows.BlockLane, power: Int, bits: u8) -> Int {
  require bits < 32

  // These are all in 480ths.
  start = 480 + 30 * segment
  (a, b, c) = (start + 2, start + 15, start + 28)
  (sum, pairs, product) = (a + b + c, a * b + b * c + c * a, a * b * c)
  term = match power {
    0 => (pairs - sum * start + start * start) * 480
    1 => (sum - 2 * start) * 480 * 480
    else => 480 * 480 * 480
  }

  (term * (1 << bits) + product / 2) / product
}
