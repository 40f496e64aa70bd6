// Exact division of wide numbers in vector lanes.
//
// A guess from a reciprocal has 28 bits, and is never too large. A second guess at what that leaves
// over is right or one too small, and the remainder says which.

must not panic

part proofs/quotient

import ./reciprocal { is_reciprocal, reciprocal_bits, reciprocals_of }
import ./rows { Lane, Row, lanes, row, signed_as, size_of, times_unsigned, weave_high }

// Numbers from 1 to 2^62 that are ready to divide by. A lane with any other gives no useful answer.
pub data Divisors { values: Row<Int>, zeros: Row<Zeros>, reciprocals: Row<Int> }

// How many leading zeros a number has after its sign.
pub type Zeros = Int where 0 <= it < 64

// Whether a lane is ready to divide by this value. Its reciprocal is short by under 1 part in 2^29.
pub spec fn Divisors.is_ready(self, lane: Lane, value: Int) -> Bool {
  @values[lane] == value
    and if 1 <= value <= 1 << 62 { is_inverse(value, @zeros[lane], @reciprocals[lane]) }
}

pub spec fn is_inverse(value: Int, zeros: Zeros, reciprocal: Int) -> Bool {
  opaque

  raised = value * (1 << zeros)
  1 << 62 <= raised < 1 << 63
    and u32.wrap(reciprocal) < 1 << 31
    and (1 << 93) - (1 << 64) <= raised * u32.wrap(reciprocal) <= 1 << 93
}

// Two rows cost little more than one.
pub inline fn divisors_of(first: Row<Int>, second: Row<Int>) -> (Divisors, Divisors) {
  claim every k in 0..lanes { result.0.is_ready(k, first[k]) }
  claim every k in 0..lanes { result.1.is_ready(k, second[k]) }

  (a, b) = (row(k => zeros_of(first[k])), row(k => zeros_of(second[k])))
  tops = weave_high(row(k => first[k] <<% a[k]), row(k => second[k] <<% b[k]))
  (of_first, of_second) = reciprocals_of(tops)
  prove every k in 0..lanes {
    if 1 <= first[k] <= 1 << 62 { is_inverse(first[k], a[k], of_first[k]) }
  } by {
    top_gives_inverse(first[k], a[k], tops[2 * k], of_first[k])
  }

  (
    Divisors { values: first, zeros: a, reciprocals: of_first },
    Divisors { values: second, zeros: b, reciprocals: of_second },
  )
}

inline fn zeros_of(value: Int) -> Zeros { (value.leading_zeros() - 1) & 63 }

// Each number times 2^shift over its divisor, rounded down. The numbers can't be negative, and that
// product has to be under 2^90, and the answer under 2^56. Then each remainder is under 2^63, so
// its low 64 bits are all of it.
pub inline fn Divisors.divide(self, numbers: Row<Int>, shift: Zeros) -> Row<Int> {
  claim every k in 0..lanes {
    if @can_divide(k, numbers[k] * (1 << shift)) {
      result[k] == numbers[k] * (1 << shift) / @values[k]
    }
  }

  row(k => @divide_lane(k, numbers[k], shift))
}

pub spec fn Divisors.can_divide(self, lane: Lane, number: Int) -> Bool {
  value = @values[lane]
  1 <= value <= 1 << 62
    and @is_ready(lane, value)
    and 0 <= number < 1 << 90
    and number < value << 56
}

inline fn Divisors.divide_lane(self, lane: Lane, number: Int, shift: Zeros) -> Int {
  spec whole = number * (1 << shift)
  claim if @can_divide(lane, whole) { result == whole / @values[lane] }

  value = @values[lane]
  first = @guess(lane, number, shift)
  left = (number <<% shift) -% first *% value
  second = @guess(lane, left, 0)
  rest = left -% second *% value
  proof if @can_divide(lane, whole) {
    prove left == whole - first * value
    prove rest == left - second * value

    // What's left is under the divisor, so this is the quotient.
    division_is_unique(
      whole,
      value,
      first + second + Int(rest >= value),
      if rest >= value { rest - value } else { rest },
    )
  }

  first +% second +% Int(rest >= value)
}

// The same for numbers of either sign, rounded toward zero.
pub inline fn Divisors.divide_signed(self, numbers: Row<Int>, shift: Zeros) -> Row<Int> {
  claim every k in 0..lanes {
    if shift == 0 and numbers[k].abs() < 1 << 63 and @can_divide(k, numbers[k].abs()) {
      result[k] == numbers[k] / @values[k]
    }
  }

  signed_as(@divide(row(k => size_of(numbers[k])), shift), numbers)
}

inline fn Divisors.guess(self, lane: Lane, number: Int, shift: Zeros) -> Int {
  spec whole = number * (1 << shift)
  claim if @can_divide(lane, whole) { is_near_quotient(result, whole, @values[lane]) }

  zeros = number.leading_zeros()
  product = times_unsigned((number <<% (zeros & 63)) >> 32, @reciprocals[lane])
  count = zeros + (reciprocal_bits - shift - @zeros[lane])
  proof if @can_divide(lane, whole) and number != 0 {
    guess_is_near(number, shift, @values[lane], @zeros[lane], @reciprocals[lane], product, count)
  }

  Int.wrap(u64.wrap(product) >> Int(min(u64.wrap(count), 63)))
}
