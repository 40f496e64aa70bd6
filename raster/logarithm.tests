expect [1, 2, 3, 4, 5, 1 << 62].map(n => log2(n)) == [0, 64, 96, 128, 144, 62 * 64]
expect log2(Int.max_value()) == 63 * octave - 1

test "a wide number's logarithm agrees with a narrow one's" {
  shift = each(0..125)
  expect wide_log2(i128(5) << shift) == log2(5) + shift * octave
}

test "the log of a sum of squares is within a tenth of an octave" (a: Term, b: Term) {
  exact = (F64(a) * F64(a) + F64(b) * F64(b) + 1.0).log2()
  expect -0.01 <= exact - F64(log_of_squares(a, b)) / F64(octave) <= 0.11
}
