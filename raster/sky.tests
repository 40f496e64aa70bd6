import ./colour { mix }

fn black_at(distance: Int, sky: Sky) -> Colour {
  haze = Haze(sky)
  mix(0, haze.colour, haze.thickness_at(u16(log2((1 << nearness_bits) / distance))))
}

const hazy = Sky { colour: 0x20_40_fe, haze_distance: 1 << 20 }

expect black_at(each(1, 1 << 15), hazy) == 0
expect black_at(1 << 20, hazy) == 0x10_20_7f
expect black_at(each(1 << 25, 1 << 35), hazy) == 0x20_40_fe
expect black_at(each(1, 1 << 35), Sky { colour: 0xff_ff_ff }) == 0

test "haze thickens smoothly" {
  for step in 0..last_step { expect 0 <= thickness[step + 1] - thickness[step] <= 2 }
}

// The first and the last number that have each of an octave's logarithms.
fn ends_of_steps(power: Int) -> List<Int> {
  List.filled_by(2 * octave, k => max((((octave + (k + 1) / 2) << power) >> 6) - k % 2, 1))
}

// In 256ths, at this multiple of the haze's distance.
fn true_thickness(distance: F64) -> F64 {
  256.0 * distance * distance / (1.0 + distance * distance)
}

test "haze is never thinner than its true curve, nor as thick as that is 22% farther away" {
  power = each(0, 5, 20, 33)
  for haze_distance in ends_of_steps(power) {
    haze = Haze(Sky { colour: 0, haze_distance })
    for octaves_away in -6..=6 {
      for nearness in ends_of_steps(min(nearness_bits - power - octaves_away, nearness_bits)) {
        distance = F64(1 << nearness_bits) / F64(nearness) / F64(haze_distance)
        found = F64(haze.thickness_at(u16(log2(nearness))))
        expect true_thickness(distance) - 0.5 <= found < true_thickness(1.22 * distance) + 0.5
        expect found < true_thickness(distance) + 25.0
      }
    }
  }
}

test "a thing at the haze's distance is from 128 to 150 parts in 256 hidden" {
  for distance in ends_of_steps(each(0..35)) {
    haze = Haze(Sky { colour: 0, haze_distance: distance })
    expect 128 <= haze.thickness_at(u16(log2((1 << nearness_bits) / distance))) <= 150
  }
}

expect black_at(1 << 35, Sky { colour: 0xff, haze_distance: each(1 << 41, Int.max_value()) }) == 0
