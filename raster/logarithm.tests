expect [1, 2, 3, 4, 5, 1 << 62].map(n => log2(n)) == [0, 64, 96, 128, 144, 62 * 64]
expect log2(Int.max_value()) == 63 * octave - 1

test "a wide number's logarithm agrees with a narrow one's" {
  shift = each(0..125)
  expect wide_log2(i128(5) << shift) == log2(5) + shift * octave
}
