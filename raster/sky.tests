import ./colour { mix }

fn black_at(distance: Int, sky: Sky) -> Colour {
  haze = Haze(sky)
  mix(0, haze.colour, haze.thickness_at(u16(log2((1 << nearness_bits) / distance))))
}

const hazy = Sky { colour: 0x20_40_fe, haze_distance: 1 << 20 }

expect black_at(each(1, 1 << 15), hazy) == 0
expect black_at(1 << 20, hazy) == 0x10_20_7f
expect black_at(each(1 << 25, 1 << 35), hazy) == 0x20_40_fe
expect black_at(each(1, 1 << 35), Sky { colour: 0xff_ff_ff }) == 0

test "haze thickens smoothly" {
  for step in 0..last_step { expect 0 <= thickness[step + 1] - thickness[step] <= 2 }
}
