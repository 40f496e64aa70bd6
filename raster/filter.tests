import random
import ./colour
import ./texture { Sample }

// Favours the ends of the range.
fn any_up_to(edit rng: random.Rng, most: Int) -> Block<u32> {
  block(_ => u32((rng.below(most + 60) - 30).clamp(0, most)))
}

test "lanes give the colours that mixing one pixel does" (seed: u32, sky: Colour) {
  var rng = random.new(seed)
  (across, down) = (any_up_to(edit rng, 255), any_up_to(edit rng, 255))
  (light, haze) = (any_up_to(edit rng, 256), any_up_to(edit rng, 256))
  fragments = Fragments {
    upper_pairs: block(_ => u64(rng.below(1 << 62)) * u64(rng.below(3))),
    lower_pairs: block(_ => ~(u64(rng.below(1 << 62)) * u64(rng.below(3)))),
    across: block(k => (across[k] << 8) | (seed & 0xffff_00ff)),
    down: block(k => (down[k] << 8) | (~seed & 0xffff_00ff)),
    light: block(k => fraction_of(light[k])),
    haze: block(k => fraction_of(haze[k]) * 0x1_0001),
  }

  for k, found in fragments.colours(sky) {
    (upper, lower) = (fragments.upper_pairs[k], fragments.lower_pairs[k])
    texels = [u32.wrap(upper >> 8), u32(upper >> 32), u32.wrap(lower >> 8), u32(lower >> 32)]
    texel = Sample { texels, across: across[k], down: down[k] }.filtered()
    expect found == colour.mix(colour.mix(0, texel, light[k]), sky, haze[k])
  }
}
