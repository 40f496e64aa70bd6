import random

test "lanes divide exactly, at and around each multiple" (seed: u32) {
  var rng = random.new(seed)
  shift = rng.below(51)
  values = row(_ => max((1 << rng.below(62)) + rng.below(1 << rng.below(62)) - rng.below(3), 1))
  numbers = row(k => {
    most = Int(min((i128(values[k]) << 55) >> shift, min(i128(1) << (89 - shift), 1 << 61)))
    any = rng.below(1 + (most >> rng.below(40)))
    multiple = any / values[k] * values[k]
    [any, multiple, max(multiple - 1, 0)][rng.below(3)] * (1 - 2 * rng.below(2))
  })

  (first, second) = divisors_of(values, values)
  expected = row(k => Int(i128(numbers[k]) * (1 << shift) / values[k]))
  expect first.divide_signed(numbers, shift) == expected
  expect second.divide_signed(numbers, shift) == expected
}
