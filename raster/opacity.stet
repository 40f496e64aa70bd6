// See-through colours. Each counts for as much as its opacity when they're filtered, so a clear one
// leaves no fringe.

must not panic

import ./colour { Colour, Share, mix }

// Far finer than a texel's byte, or a thousand faint layers would add up its rounding. It's
// still narrow enough to be weighed by a `Share` in a 32-bit lane.
pub const opacity_bits = 22
pub const solid = 1 << opacity_bits

pub type Opacity = u32 where it <= solid

pub data Tint { colour: Colour, opacity: Opacity }

// The texel's top byte is its opacity. A clear texel's colour is forgotten here.
pub fn Tint.of_texel(texel: u32) -> Tint {
  claim if texel >> 24 == 0 {
    result.opacity == 0 and result.colour == 0
  } else {
    result.colour == texel & 0xff_ffff
  }

  claim (255 * Int(result.opacity) - Int(texel >> 24) * solid).abs() <= 127

  byte = Int(texel >> 24)
  Tint {
    colour: if byte == 0 { 0 } else { texel & 0xff_ffff },
    opacity: u32((byte * solid + 127) / 255),
  }
}

pub inline fn Tint.faded(self, share: Share) -> Tint {
  claim result.colour == @colour
  claim (256 * Int(result.opacity) - Int(@opacity) * share).abs() <= 128

  Tint { colour: @colour, opacity: u32((Int(@opacity) * share + 128) >> 8) }
}

pub inline fn mix_tints(a: Tint, b: Tint, of_b: Share) -> Tint {
  claim (256 * Int(result.opacity) - Int(a.opacity) * (256 - of_b) - Int(b.opacity) * of_b).abs()
    <= 128
  claim if a.opacity == b.opacity { result.colour == mix(a.colour, b.colour, of_b) }

  // A clear colour leaves no trace in anything that can be seen.
  claim if result.opacity > 0 and a.opacity == 0 { result.colour == b.colour & 0xff_ffff }
  claim if result.opacity > 0 and b.opacity == 0 { result.colour == a.colour & 0xff_ffff }

  if a.opacity == b.opacity {
    return Tint { colour: mix(a.colour, b.colour, of_b), opacity: a.opacity }
  }

  (from_a, from_b) = (Int(a.opacity) * (256 - of_b), Int(b.opacity) * of_b)
  sum = from_a + from_b
  proof mixing_keeps_the_ends(a.colour, b.colour)
  Tint { colour: mix(a.colour, b.colour, share_of(from_b, sum)), opacity: u32((sum + 128) >> 8) }
}

// To the nearest 256th.
inline fn share_of(part: Int, whole: Int) -> Share {
  require 0 <= part <= whole <= 256 * solid
  claim if part == 0 { result == 0 } else { part < whole or result == 256 }

  if whole == 0 { 0 } else { u32((256 * part + whole / 2) / whole) }
}

proof fn mixing_keeps_the_ends(a: Colour, b: Colour) {
  claim mix(a, b, 0) == a & 0xff_ffff and mix(a, b, 256) == b & 0xff_ffff
}

// For four that are equally opaque, the colour is exactly what `average` gives.
pub fn average_tints(four: [Tint; 4]) -> Tint {
  [a, b, c, d] = four
  sum = Int(a.opacity) + b.opacity + c.opacity + d.opacity
  if sum == 0 { return Tint { colour: 0, opacity: 0 } }

  var colour: Colour = 0
  for shift in 0..24 by 8 {
    weighed = a.weighed(shift) + b.weighed(shift) + c.weighed(shift) + d.weighed(shift)
    colour |= u32((weighed + sum / 2) / sum) << shift
  }

  Tint { colour, opacity: u32((sum + 2) / 4) }
}

// One channel, times the opacity.
inline fn Tint.weighed(self, shift: Int) -> Int {
  require 0 <= shift < 24

  Int((@colour >> shift) & 255) * @opacity
}
