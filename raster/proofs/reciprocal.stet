// Why the reciprocals are exact.

part of reciprocal

// One lane of `guesses_of`, for a top without its last ten bits.
fn guess_of(prefix: u32) -> u32 {
  (segment, along) = ((prefix >> 16) & 15, i16.wrap(prefix))
  slope = i16.wrap(slopes[segment]) -% high_product(i16.wrap(bends[segment]), along)
  starts[segment] -% (u32(u16.wrap(high_product(slope, along))) << 11)
}

// Close enough for one step of Newton's method, but not so close that its rounding overshoots.
spec fn is_close(guess: Int, divisor: Int) -> Bool {
  short = (1 << reciprocal_bits) - guess * divisor
  0 < guess < 1 << 31
    and 0 < divisor <= 1 << 31
    and 1 << 38 <= short <= 1 << 46
    and short * short < divisor << reciprocal_bits
}

proof fn guess_is_close(top: u32) {
  require least_top <= top < 1 << top_bits
  claim is_close(guess_of(top >> 10), Int(top) + 1)

  (segment, along) = ((top >> 26) & 15, (top >> 10) & 0xffff)
  first = first_top(segment, along)
  guess_follows_parabola(top >> 10, segment, along)
  parabola_is_close(segment, along)
  close_after_rounding(guess_of(top >> 10), parabola(segment, along), first, Int(top) + 1, segment)
}

// The least of the 1,024 tops that share a guess.
spec fn first_top(segment: Int, along: Int) -> Int { (1 << 30) + (segment << 26) + (along << 10) }

// 2^21 times the guess, if nothing were rounded.
spec fn parabola(segment: rows.BlockLane, along: Int) -> Int {
  (Int(starts[segment]) << 21)
    - (Int(slopes[segment]) << 16) * along
    + Int(bends[segment]) * along * along
}

proof fn guess_follows_parabola(prefix: u32, segment: rows.BlockLane, along: Int) {
  require segment == (prefix >> 16) & 15, along == prefix & 0xffff
  claim ((Int(guess_of(prefix)) << 21) - parabola(segment, along)).abs() <= 1 << 32

  (start, slope, bend) = (Int(starts[segment]), Int(slopes[segment]), Int(bends[segment]))
  product_grows(bend, along, bend, 1 << 16)
  mean_slope = slope - ((bend * along) >> 16)
  prove u16.wrap(i16.wrap(slope) -% high_product(i16.wrap(bend), i16.wrap(prefix))) == mean_slope
  prove guess_of(prefix) == start - (((mean_slope * along) >> 16) << 11)
  product_grows(bend * along - ((slope - mean_slope) << 16), along, 1 << 16, 1 << 16)
}

// The most that a guess's product may fall short of 2^61 by.
spec fn most_short(segment: Int) -> Int { (181 + 4 * segment) << 38 }

// The product is a cubic, which is nearly a multiple of Chebyshev's.
proof fn parabola_is_close(segment: rows.BlockLane, along: Int) {
  require 0 <= along < 1 << 16

  spec first = first_top(segment, along)
  claim (1 << 82) - (parabola(segment, along) + (1 << 32)) * (first + 1024) >= 1 << 59
  claim (1 << 82) - (parabola(segment, along) - (1 << 32)) * first <= most_short(segment) << 21

  chebyshev_is_bounded(along - (1 << 15))
}

proof fn chebyshev_is_bounded(u: Int) {
  require -1 << 15 <= u <= 1 << 15
  claim -1 << 45 <= 4 * u * u * u - (3 << 30) * u <= 1 << 45, u * u >= 0

  // The gap to the lower bound is a multiple of a square.
  mul_nonnegative((1 << 15) + u, (2 * u - (1 << 15)) * (2 * u - (1 << 15)))

  // So is the gap to the upper one.
  mul_nonnegative((1 << 15) - u, (2 * u + (1 << 15)) * (2 * u + (1 << 15)))
}

proof fn close_after_rounding(
  guess: Int,
  exact: Int,
  first: Int,
  divisor: Int,
  segment: rows.BlockLane,
) {
  require ((guess << 21) - exact).abs() <= 1 << 32, guess >= 0
  require first_top(segment, 0) <= first < divisor <= first + 1024, divisor <= 1 << 31
  require (1 << 82) - (exact + (1 << 32)) * (first + 1024) >= 1 << 59
  require (1 << 82) - (exact - (1 << 32)) * first <= most_short(segment) << 21
  claim is_close(guess, divisor)

  short = (1 << 61) - guess * divisor
  product_grows(guess << 21, divisor, exact + (1 << 32), first + 1024)
  mul_monotonic(exact - (1 << 32), guess << 21, first)
  product_grows(short, short, most_short(segment), most_short(segment))
}

// The step gives the answer or one more.
proof fn newton_step(guess: Int, divisor: Int) {
  require is_close(guess, divisor)

  spec middle = ((guess * divisor) >> 15) - (1 << 46)
  spec better = guess - ((middle * guess) >> 46)
  claim (better - 1) * divisor <= 1 << 61 < (better + 1) * divisor
  claim 0 < better < 1 << 32

  (short, step) = ((1 << 61) - guess * divisor, better - guess)
  mul_monotonic(short, -middle << 15, guess)
  mul_monotonic(-middle << 15, short + (1 << 15), guess)
  product_grows(1 << 38, 1 << 38, short, short)
}

proof fn last_bit_is_settled(better: Int, divisor: Int) {
  require divisor > 0, (better - 1) * divisor <= 1 << 61 < (better + 1) * divisor
  claim (1 << 61) / divisor == better - Int(better * divisor > 1 << 61)
}
