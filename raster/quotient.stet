// Exact division of wide numbers in vector lanes.
//
// A guess from a reciprocal has 28 bits, and is never too large. A second guess at what that leaves
// over is right or one too small, and the remainder says which.

must not panic

import ./reciprocal { reciprocal_bits, reciprocals_of }
import ./rows { Row, row, signed_as, size_of, times_unsigned, weave_high }

// Numbers from 1 to 2^62 that are ready to divide by. A lane with any other gives no useful answer.
pub data Divisors { values: Row<Int>, zeros: Row<Zeros>, reciprocals: Row<Int> }

// How many leading zeros a number has after its sign.
pub type Zeros = Int where 0 <= it < 64

// Two rows cost little more than one.
pub inline fn divisors_of(first: Row<Int>, second: Row<Int>) -> (Divisors, Divisors) {
  (a, b) = (row(k => zeros_of(first[k])), row(k => zeros_of(second[k])))
  tops = weave_high(row(k => first[k] <<% a[k]), row(k => second[k] <<% b[k]))
  (of_first, of_second) = reciprocals_of(tops)
  (
    Divisors { values: first, zeros: a, reciprocals: of_first },
    Divisors { values: second, zeros: b, reciprocals: of_second },
  )
}

inline fn zeros_of(value: Int) -> Zeros { (value.leading_zeros() - 1) & 63 }

// Each number times 2^shift over its divisor, rounded down. The numbers can't be negative, and that
// product has to be under 2^90, and the answer under 2^56. Then each remainder is under 2^63, so
// its low 64 bits are all of it.
pub inline fn Divisors.divide(self, numbers: Row<Int>, shift: Zeros) -> Row<Int> {
  row(k => {
    first = @guess(k, numbers[k], shift)
    left = (numbers[k] <<% shift) -% first *% @values[k]
    second = @guess(k, left, 0)
    first +% second +% Int(left -% second *% @values[k] >= @values[k])
  })
}

// The same for numbers of either sign, rounded toward zero.
pub inline fn Divisors.divide_signed(self, numbers: Row<Int>, shift: Zeros) -> Row<Int> {
  signed_as(@divide(row(k => size_of(numbers[k])), shift), numbers)
}

inline fn Divisors.guess(self, lane: rows.Lane, number: Int, shift: Zeros) -> Int {
  zeros = number.leading_zeros()
  product = times_unsigned((number <<% (zeros & 63)) >> 32, @reciprocals[lane])
  Int.wrap(
    u64.wrap(product) >> Int(min(u64.wrap(zeros + (reciprocal_bits - shift - @zeros[lane])), 63))
  )
}
