// Why a guess at a quotient is close enough.

part of quotient

// It's never too large, and is short by at most 5 parts in 2^31 before it's rounded down.
spec fn is_near_quotient(guess: Int, number: Int, divisor: Int) -> Bool {
  left = number - guess * divisor
  left >= 0 and (left - divisor) << 31 < 5 * number
}

proof fn top_gives_inverse(value: Int, zeros: Zeros, top: u32, reciprocal: Int) {
  require 1 <= value <= 1 << 62, zeros == zeros_of(value)
  require top == u32.wrap((value <<% zeros) >> 32), is_reciprocal(reciprocal, top)
  claim is_inverse(value, zeros, reciprocal)

  (raised, inverse) = (value * (1 << zeros), Int(u32.wrap(reciprocal)))
  prove 1 << 62 <= raised < 1 << 63
  prove top == raised >> 32
}

proof fn guess_is_near(
  number: Int,
  shift: Zeros,
  value: Int,
  zeros: Zeros,
  reciprocal: Int,
  product: Int,
  count: Int,
) {
  require 0 < number < 1 << 63, -1 << 63 <= reciprocal < 1 << 63
  require value > 0, is_inverse(value, zeros, reciprocal), number * (1 << shift) < value << 56
  require product == times_unsigned((number <<% (number.leading_zeros() & 63)) >> 32, reciprocal)
  require count == number.leading_zeros() + 61 - shift - zeros
  claim count >= 0
    and product >= 0
    and is_near_quotient(product >> min(count, 63), number * (1 << shift), value)

  spare = number.leading_zeros()
  (whole, raised, inverse) =
    (number * (1 << shift), number * (1 << spare), Int(u32.wrap(reciprocal)))
  top_of_number(number)
  product_grows(raised >> 32, inverse, (1 << 32) - 1, 1 << 31)
  prove product == (raised >> 32) * inverse
  tops_multiply(raised, value * (1 << zeros), inverse)
  count_is_not_negative(number, spare, shift, value, zeros)

  // Both tops were raised by powers of two, which the count undoes.
  shift_of_sum(shift, zeros)
  shift_of_sum(shift + zeros, count)
  shift_of_sum(spare, 61)
  prove (1 << shift) * (1 << zeros) * (1 << count) == (1 << spare) << 61
  scales_cancel(product >> min(count, 63), product, whole, value, 1 << zeros, 1 << count)
}

proof fn top_of_number(number: Int) {
  require 0 < number < 1 << 63

  spec raised = number * (1 << number.leading_zeros())
  claim 1 << 63 <= raised < 1 << 64
  claim u32.wrap((number <<% (number.leading_zeros() & 63)) >> 32) == raised >> 32

  cases number.leading_zeros()
}

proof fn tops_multiply(number: Int, divisor: Int, inverse: Int) {
  require number >= 1 << 63, (1 << 93) - (1 << 64) <= divisor * inverse <= 1 << 93
  claim number * ((1 << 61) - (5 << 30)) <= (number >> 32) * inverse * divisor <= number << 61
}

proof fn count_is_not_negative(number: Int, spare: Int, shift: Zeros, value: Int, zeros: Zeros) {
  require number > 0, spare >= 0, number * (1 << spare) >= 1 << 63, value * (1 << zeros) < 1 << 63
  require number * (1 << shift) < value << 56
  claim shift + zeros < spare + 56

  if shift + zeros >= spare + 56 {
    mul_monotonic((1 << spare) << 56, (1 << shift) * (1 << zeros), number)
  }
}

proof fn scales_cancel(guess: Int, product: Int, number: Int, divisor: Int, up: Int, down: Int) {
  require up > 0, down > 0, divisor > 0, guess * down <= product < (guess + 1) * down
  require product * divisor * up <= number * down * up
  require number * down * up * ((1 << 31) - 5) <= (product * divisor * up) << 31
  claim is_near_quotient(guess, number, divisor)

  prove number * down * ((1 << 31) - 5) <= (product * divisor) << 31
}
