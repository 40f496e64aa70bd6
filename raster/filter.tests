import random
import ./colour
import ./texture { Sample }

// Favours the ends of the range.
fn any_up_to(edit rng: random.Rng, most: Int) -> Block<u32> {
  block(_ => u32((rng.below(most + 60) - 30).clamp(0, most)))
}

test "lanes give the colours that mixing one pixel does" (seed: u32, sky: Colour) {
  var rng = random.new(seed)
  fragments = Fragments {
    upper_pairs: block(_ => u64(rng.below(1 << 62)) * u64(rng.below(3))),
    lower_pairs: block(_ => ~(u64(rng.below(1 << 62)) * u64(rng.below(3)))),
    across: any_up_to(edit rng, 255),
    down: any_up_to(edit rng, 255),
    light: any_up_to(edit rng, 256),
    haze: any_up_to(edit rng, 256),
  }

  for k, found in fragments.colours(sky) {
    (upper, lower) = (fragments.upper_pairs[k], fragments.lower_pairs[k])
    texels = [u32.wrap(upper), u32.wrap(upper >> 24), u32.wrap(lower), u32.wrap(lower >> 24)]
    texel = Sample { texels, across: fragments.across[k], down: fragments.down[k] }.filtered()
    expect found == colour.mix(colour.mix(0, texel, fragments.light[k]), sky, fragments.haze[k])
  }
}
