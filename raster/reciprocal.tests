fn is_exact_from(first: u32) -> Bool {
  tops = block(k => first + u32(k))
  (upper, lower) = reciprocals_of(tops)
  row(k => (upper[k] & 0xffff_ffff, lower[k] & 0xffff_ffff))
    == row(k => ((1 << 61) / (Int(tops[2 * k]) + 1), (1 << 61) / (Int(tops[2 * k + 1]) + 1)))
}

test "reciprocals are exact at both ends of each segment" {
  start = least_top + (u32(each(0..16)) << 26)
  expect is_exact_from(start) and is_exact_from(start + (1 << 26) - 16)
}

test "reciprocals are exact" (bits: u32) {
  expect is_exact_from(least_top + bits % (least_top - 15))
}
