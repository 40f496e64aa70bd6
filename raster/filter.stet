// Filters, lights and hazes a block's pixels in 16-bit lanes, with the same answers as `mix`.

must not panic

import ./colour { Colour }
import ./rows { Block, Halves, block, halves, halves_of, whole_of }

// All that goes into a block's colours.
pub data Fragments {
  upper_pairs: Block<u64>,  // Of texels, as they're read from a texture.
  lower_pairs: Block<u64>,
  across: Block<u32>,  // The second byte is the share of the right-hand texels.
  down: Block<u32>,    // And here of the lower ones.
  light: Block<u32>,   // The low half is a `fraction_of`.
  haze: Block<u32>,    // Both halves are.
}

// A share in units of 2^-15. A whole one doesn't fit, but one unit less gives the same colours.
pub inline fn fraction_of(share: u32) -> u32 { min((share & 511) << 7, 0x7fff) }

// A pixel's blue and red, and its green and a channel that's ignored.
data Channels { blue_red: Halves, green: Halves }

pub inline fn Fragments.colours(self, sky: Colour) -> Block<Colour> {
  (across, down) = (second_bytes(@across), second_bytes(@down))
  @shaded(mix(mix_pair(@upper_pairs, across), mix_pair(@lower_pairs, across), down), sky)
}

// The same with these shares of the right-hand texels and of the lower ones, each out of 256.
pub inline fn Fragments.weighed_colours(
  self,
  upper: Block<u32>,
  lower: Block<u32>,
  down: Block<u32>,
  sky: Colour,
) -> Block<Colour> {
  above = mix_pair(@upper_pairs, low_halves(block(k => fraction_of(upper[k]))))
  below = mix_pair(@lower_pairs, low_halves(block(k => fraction_of(lower[k]))))
  @shaded(mix(above, below, low_halves(block(k => fraction_of(down[k])))), sky)
}

inline fn Fragments.shaded(self, texel: Channels, sky: Colour) -> Block<Colour> {
  light = low_halves(@light)
  lit = Channels {
    blue_red: halves(k => scale(texel.blue_red[k], light[k])),
    green: halves(k => scale(texel.green[k], light[k])),
  }

  hazy = mix(lit, channels_of(block(_ => sky)), halves_of(@haze))
  (blue_red, green) = (whole_of(hazy.blue_red), whole_of(hazy.green))
  block(k => blue_red[k] | ((green[k] <<% 8) & 0xff_00))
}

inline fn mix_pair(pairs: Block<u64>, share: Halves) -> Channels {
  left = block(k => u32.wrap(pairs[k]))
  (words, bytes) = (halves_of(left), halves_of(block(k => (left[k] >> 16) & 255)))
  from = Channels { blue_red: halves(k => i16(u16.wrap(words[k]) >> 8)), green: bytes }
  mix(from, channels_of(block(k => u32(pairs[k] >> 32))), share)
}

inline fn mix(from: Channels, to: Channels, share: Halves) -> Channels {
  Channels {
    blue_red: halves(k => from.blue_red[k] +% scale(to.blue_red[k] -% from.blue_red[k], share[k])),
    green: halves(k => from.green[k] +% scale(to.green[k] -% from.green[k], share[k])),
  }
}

// By a fraction of 2^15, to the nearest whole number. This is one instruction.
inline fn scale(value: i16, fraction: i16) -> i16 {
  i16.wrap((i32(value) * i32(fraction) + (1 << 14)) >> 15)
}

inline fn channels_of(colours: Block<Colour>) -> Channels {
  words = halves_of(colours)
  Channels {
    blue_red: halves(k => words[k] & 255),
    green: halves(k => i16(u16.wrap(words[k]) >> 8)),
  }
}

// As fractions, in both of each pixel's lanes.
inline fn second_bytes(places: Block<u32>) -> Halves {
  low_halves(block(k => (places[k] >> 1) & 0x7f_80))
}

inline fn low_halves(values: Block<u32>) -> Halves {
  words = halves_of(values)
  halves(k => words[k & ~1])
}

// Sixteen bits are enough to mix two channels, to the nearest whole number.
pub proof fn mixing_is_exact(from: u8, to: u8, share: colour.Share) {
  claim i16(from) +% scale(i16(to) -% i16(from), i16(fraction_of(share)))
    == (Int(from) * (256 - Int(share)) + Int(to) * share + 128) / 256
}
