import random

fn half(colour: Colour, nearness: Nearness, order: Size = 0) -> Layer {
  Layer { nearness, order, tint: Tint { colour, opacity: solid / 2 } }
}

fn mixed(take layers: List<Layer>, behind: Colour) -> Colour { mix_layers(edit layers, behind) }

expect mixed([], 0xff_12_34_56) == 0x12_34_56

test "the nearer layer is on top, whichever comes first" {
  (near, far) = (half(0xc8_00_00, 9), half(0x00_c8_00, 8))
  expect mixed(each([near, far], [far, near]), 0xc8) == 0x64_32_32
}

test "at equal depth the first is on top, however many there are" {
  others = List.filled_by(each(1, 30, 3000), k => half(0, 7, 2 + k))
  first = [half(0, 1, 0), half(0xc8_00_00, 7, 1)]
  expect mixed(each(first + others, others + first), 0) == 0x64_00_00
}

test "a clear layer changes nothing" (layers: List<Layer>, clear: Layer, behind: Colour) {
  extra = Layer { ..clear, tint: Tint { ..clear.tint, opacity: 0 } }
  expect mixed([extra] + layers, behind) == mixed(layers, behind)
}

test "nothing shows behind a solid layer" (layers: List<Layer>, wall: Layer, behind: Colour) {
  first = Layer { ..wall, order: 0, tint: Tint { ..wall.tint, opacity: solid } }
  in_front = layers.filter(layer => layer.nearness > wall.nearness)
  expect mixed([first] + layers, behind) == mixed(in_front, wall.tint.colour)
}

test "a thousand layers, however faint, mix as real numbers do" {
  most = 1 << each(4, 9, 12, 16, 20, opacity_bits)
  var rng = random.new(most), layers = List<Layer>(), exact = [255.0, 0.0, 77.0]
  for nearness in 1..=1000 {
    tint = Tint { colour: u32(rng.below(1 << 24)), opacity: u32(rng.below(most)) }
    layers.push(Layer { nearness, order: 0, tint })
    share = F64(tint.opacity) / F64(solid)
    for k in 0..3 {
      exact[k] = F64((tint.colour >> (8 * k)) & 255) * share + exact[k] * (1.0 - share)
    }
  }

  rng.shuffle(edit layers)
  found = mixed(layers, 0x4d_00_ff)
  for k in 0..3 {
    expect (F64((found >> (8 * k)) & 255) - exact[k]).abs() <= 0.501
  }
}

test "layers that hide the rest give the same colour whatever is put behind them" (
  layers: List<Layer>,
  others: List<Layer>,
  limit: Nearness,
  behind: [Colour; 2],
) {
  var sorted = copy layers
  if hide_the_rest(edit sorted, limit) {
    farther = others.map(layer => Layer { ..layer, nearness: min(layer.nearness, limit) })
    expect mixed(layers + farther, behind[0]) == mixed(layers, behind[1])
  }
}

test "nine half-clear layers hide the rest, if they're all nearer than it" {
  var layers = List.filled_by(9, k => half(0x30_60_20, 10 + k))
  expect hide_the_rest(edit layers, 9) and not hide_the_rest(edit layers, 10)
}
