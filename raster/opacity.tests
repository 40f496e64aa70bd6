import ./colour { average }
import ./triple { map_three }

const clear_magenta = Tint { colour: 0xff_00_ff, opacity: 0 }
const solid_green = Tint { colour: 0x00_ff_00, opacity: solid }

expect Tint.of_texel(0xff_00_ff_00) == solid_green
expect Tint.of_texel(0x00_ff_00_ff) == Tint { colour: 0, opacity: 0 }
expect Tint.of_texel(0x33_12_34_56) == Tint { colour: 0x12_34_56, opacity: (solid + 2) / 5 }

expect mix_tints(solid_green, clear_magenta, 192) == Tint { ..solid_green, opacity: solid / 4 }
expect mix_tints(clear_magenta, solid_green, 192) == Tint { ..solid_green, opacity: solid / 4 * 3 }

expect average_tints([clear_magenta, solid_green, clear_magenta, clear_magenta])
  == Tint { ..solid_green, opacity: solid / 4 }

test "a colour counts for as much as its opacity" {
  (red, blue) =
    (Tint { colour: 0xc8_00_00, opacity: 3000 }, Tint { colour: 0x00_00_c8, opacity: 1000 })
  expected = Tint { colour: 0x96_00_32, opacity: 2000 }
  expect mix_tints(red, blue, 128) == expected
  expect average_tints([red, blue, blue, red]) == expected
}

test "a mixed channel is within 1 of the weighted mean" (a: Tint, b: Tint, of_b: Share) {
  (from_a, from_b) = (Int(a.opacity) * (256 - of_b), Int(b.opacity) * of_b)
  mixed = mix_tints(a, b, of_b)
  expect (256 * Int(mixed.opacity) - from_a - from_b).abs() <= 128
  for shift in [0, 8, 16] {
    [x, y, found] = map_three([a, b, mixed], tint => Int((tint.colour >> shift) & 255))
    expect (found * (from_a + from_b) - x * from_a - y * from_b).abs() <= from_a + from_b
  }
}

test "equally opaque colours average as ordinary ones do" (four: [Colour; 4], opacity: Opacity) {
  [a, b, c, d] = four.map(colour => Tint { colour, opacity }) else panic("there are four")
  averaged = average_tints([a, b, c, d])
  expect averaged == Tint { colour: if opacity == 0 { 0 } else { average(four) }, opacity }
}
