// Colours, and mixing all three of their channels in one multiplication.

must not panic

// 0xRRGGBB. The top byte is ignored, and is 0 in an image.
pub type Colour = u32

// How much of something there is, out of 256.
pub type Share = Int where 0 <= it <= 256

// A colour with a spare byte above each channel, as 0x00GG_00RR_00BB.
pub type Spread = Int where 0 <= it <= channels

const channels = 0x00ff_00ff_00ff
const halves = 0x0080_0080_0080

pub inline fn spread(colour: Colour) -> Spread { (Int(colour) | (Int(colour) << 24)) & channels }

pub inline fn pack(colour: Spread) -> Colour { u32((colour | (colour >> 24)) & 0xff_ffff) }

pub inline fn mix(a: Spread, b: Spread, of_b: Share) -> Spread {
  ((a * 256 + (b - a) * of_b + halves) >> 8) & channels
}

pub fn average(a: Colour, b: Colour, c: Colour, d: Colour) -> Colour {
  pack(((spread(a) + spread(b) + spread(c) + spread(d) + (halves >> 6)) >> 2) & channels)
}
