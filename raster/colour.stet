// Colours, and mixing them in a way that suits 32-bit vector lanes.

must not panic

// 0xRRGGBB. The top byte is ignored, and is 0 in an image.
pub type Colour = u32

// How much of something there is, out of 256.
pub type Share = u32 where it <= 256

const red_and_blue: u32 = 0xff_00_ff
const green: u32 = 0x00_ff_00

pub inline fn mix(a: Colour, b: Colour, of_b: Share) -> Colour {
  mix_channels(a, b, of_b, red_and_blue) | mix_channels(a, b, of_b, green)
}

// The difference wraps if b is the darker, and the sum then wraps back.
inline fn mix_channels(a: Colour, b: Colour, of_b: Share, channels: u32) -> Colour {
  (from, to) = (a & channels, b & channels)
  (((from << 8) +% (to -% from) *% of_b +% (channels & 0x80_80_80)) >> 8) & channels
}

pub fn average(four: [Colour; 4]) -> Colour {
  average_channels(four, red_and_blue) | average_channels(four, green)
}

inline fn average_channels(four: [Colour; 4], channels: u32) -> Colour {
  [a, b, c, d] = four
  sum = (a & channels) + (b & channels) + (c & channels) + (d & channels)
  ((sum + (channels & 0x02_02_02)) >> 2) & channels
}
