// Compares the largest image with the plain drawing, and then textures on each side of the size
// where lanes give way to the plain arithmetic. slow/largest.sh runs this.

import countryside { Texture }
import random
import ./scenes

fn is_drawn(side: Int, focal_length: Int, textures: [Texture], seed: Int) -> Bool {
  var rng = random.new(seed)
  scenes.compare_framed(side, side, focal_length, textures, edit rng) is some(colours)
    and colours > 1
}

fn main() -> u8 {
  var rng = random.new(1)
  if not is_drawn(16_384, 65_536, [scenes.noise(11, 11, edit rng)], 1) {
    Log.line("the largest image is blank, or differs from the plain drawing")
    return 1
  }

  for (width_bits, height_bits) in [(13, 13), (16, 13), (13, 16), (16, 14)] {
    textures = [scenes.noise(width_bits, height_bits, edit rng)]
    for seed in 0..40 {
      if not is_drawn(512, 512, textures, seed) {
        Log.line("scene {seed} with 2^{width_bits} by 2^{height_bits} texels is blank, or differs")
        return 1
      }
    }
  }

  0
}
