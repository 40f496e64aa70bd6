// Filters, lights and hazes a block's pixels in 16-bit lanes, with the same answers as `mix`.

must not panic

import ./colour { Colour }
import ./rows { Block, block, block_lanes }

// All that goes into a block's colours. Each share is from 0 to 256, but `across` and `down` are
// never 256. A pair is two texels side by side, at three bytes each.
pub data Fragments {
  upper_pairs: Block<u64>,
  lower_pairs: Block<u64>,
  across: Block<u32>,
  down: Block<u32>,
  light: Block<u32>,
  haze: Block<u32>,
}

// Two numbers for each pixel.
type Halves = [i16; 2 * block_lanes]

// A pixel's blue and red, and its green and a channel that's ignored.
data Channels { blue_red: Halves, green: Halves }

pub inline fn Fragments.colours(self, sky: Colour) -> Block<Colour> {
  (across, down) = (doubled(@across, 128), doubled(@down, 128))
  texel = mix(mix_pair(@upper_pairs, across), mix_pair(@lower_pairs, across), down)

  // A share of 256 would be 2^15, which doesn't fit. So light is halved, and haze is negated.
  (light, haze) = (doubled(@light, 64), doubled(@haze, -128))
  far = channels_of(block(_ => sky))
  blue_red = fade(texel.blue_red, light, far.blue_red, haze)
  green = fade(texel.green, light, far.green, haze)

  bytes = halves(k => blue_red[k] | (green[k] <<% 8))
  block(k => (u32(u16.wrap(bytes[2 * k])) | (u32(u16.wrap(bytes[2 * k + 1])) << 16)) & 0xff_ffff)
}

inline fn fade(texel: Halves, light: Halves, sky: Halves, haze: Halves) -> Halves {
  lit = halves(k => scale(texel[k] +% texel[k], light[k]))
  halves(k => lit[k] +% scale(lit[k] -% sky[k], haze[k]))
}

inline fn mix_pair(pairs: Block<u64>, share: Halves) -> Channels {
  mix(
    channels_of(block(k => u32.wrap(pairs[k]))),
    channels_of(block(k => u32.wrap(pairs[k] >> 24))),
    share,
  )
}

inline fn mix(from: Channels, to: Channels, share: Halves) -> Channels {
  Channels {
    blue_red: halves(k => from.blue_red[k] +% scale(to.blue_red[k] -% from.blue_red[k], share[k])),
    green: halves(k => from.green[k] +% scale(to.green[k] -% from.green[k], share[k])),
  }
}

// By a fraction of 2^15, to the nearest whole number. This is one instruction.
inline fn scale(value: i16, fraction: i16) -> i16 {
  i16.wrap((i32(value) * i32(fraction) + (1 << 14)) >> 15)
}

inline fn channels_of(colours: Block<Colour>) -> Channels {
  words = split(colours)
  Channels {
    blue_red: halves(k => words[k] & 255),
    green: halves(k => i16(u16.wrap(words[k]) >> 8)),
  }
}

// Each share times a factor, in both of its pixel's lanes.
inline fn doubled(shares: Block<u32>, factor: i16) -> Halves {
  words = split(shares)
  halves(k => words[k & ~1] *% factor)
}

inline fn split(values: Block<u32>) -> Halves {
  halves(k => i16.wrap(values[k / 2] >> (16 * (k % 2))))
}

type HalfLane = Int where 0 <= it < 2 * block_lanes

inline fn halves(f: fn(HalfLane) -> i16) -> Halves {
  var items = [i16(0); 2 * block_lanes]
  for k in 0..2 * block_lanes { items[k] = f(k) }
  items
}
