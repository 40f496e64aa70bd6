test "mixing treats each channel by itself" (a: Colour, b: Colour, of_b: Share) {
  mixed = mix(a, b, of_b)
  expect mixed >> 24 == 0
  for shift in [0, 8, 16] {
    (from, to) = (Int((a >> shift) & 255), Int((b >> shift) & 255))
    expect (mixed >> shift) & 255 == (from * (256 - of_b) + to * of_b + 128) / 256
  }
}

expect average([0xff_ff_00, 0xff_00_01, 0xff_00_01, 0xff_00_00]) == 0xff_40_01
