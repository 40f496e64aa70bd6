// Repeating textures, with mipmaps and bilinear filtering.

must not panic

import ./colour { Colour, Share, average, mix }
import ./opacity { Opacity, Tint, average_tints, mix_tints, solid }

pub const span_bits = 16

// A texture coordinate goes up by this much from one side of a texture to the other.
pub const texture_span = 1 << span_bits

pub const texel_size = 3

// Any more, and a texture coordinate couldn't tell one texel from the next.
const max_side = texture_span

type TextureSide = Int where 1 <= it <= max_side

pub type TextureError = bad_side(Int) | wrong_texel_count(Int)

pub TextureError is Shown {
  fn text(self) -> Text {
    match self {
      :bad_side(side) => "a texture's side is {side}, and not a power of two up to {max_side}"
      :wrong_texel_count(count) =>
        "a texture has {count} texels, and not its width times its height"
    }
  }
}

// The base-2 logarithm of a side.
internal type SideBits = u32 where it <= span_bits

// Each level is half as wide and high as the one before, and the last is a single texel.
//
// All the levels are in one list, smallest first, at three bytes a texel. Each repeats its first
// column and its first row after its last, so that two reads of eight bytes fetch any square of
// four texels.
pub type Texture {
  internal readonly width_bits: SideBits,
  internal readonly height_bits: SideBits,
  internal readonly bytes: List<u8>,
  // One for every three bytes, if it's see-through.
  internal readonly opacities: List<Opacity> = [],
}
  where bytes.size == level_of(width_bits, height_bits).end()
    and (opacities.size == 0 or opacities.size == bytes.size / texel_size)

// The texels go row by row, from the top left. Their top bytes are ignored.
pub fn Texture.new(width: Int, height: Int, take texels: List<Colour>) -> Texture
    fails TextureError {
  claim if succeeds {
    1 << Int(result.width_bits) == width and 1 << Int(result.height_bits) == height
  }

  (width_bits, height_bits) = checked_sides(width, height, texels.size)
  with_mipmaps(width_bits, height_bits, texels, is_see_through: false)
}

// The same, but each texel's top byte is its opacity, from 0 (clear) to 255 (solid).
pub fn Texture.see_through(width: Int, height: Int, take texels: List<Colour>) -> Texture
    fails TextureError {
  claim if succeeds {
    1 << Int(result.width_bits) == width and 1 << Int(result.height_bits) == height
  }

  (width_bits, height_bits) = checked_sides(width, height, texels.size)
  with_mipmaps(width_bits, height_bits, texels, is_see_through: true)
}

fn checked_sides(width: Int, height: Int, texel_count: Size) -> (SideBits, SideBits)
    fails TextureError {
  claim if succeeds {
    1 << Int(result.0) == width and 1 << Int(result.1) == height and texel_count == width * height
  }

  (across, down) = (checked_side(width), checked_side(height))
  if texel_count != across * down { fail :wrong_texel_count(texel_count) }

  (bits_of(across), bits_of(down))
}

pub fn Texture.of_colour(colour: Colour) -> Texture {
  with_mipmaps(0, 0, [colour], is_see_through: false)
}

fn bits_of(side: TextureSide) -> SideBits {
  require side.is_power_of_two()
  claim 1 << Int(result) == side

  u32(side.bit_width() - 1)
}

// It's inline so that the kind of texture isn't tested at each texel.
inline fn with_mipmaps(
  width_bits: SideBits,
  height_bits: SideBits,
  texels: [u32],
  is_see_through: Bool,
) -> Texture {
  require texels.size == (1 << Int(width_bits)) * (1 << Int(height_bits))

  var larger = level_of(width_bits, height_bits)
  var bytes = List.filled(larger.end(), u8(0))
  opacity_count = if is_see_through { bytes.size / texel_size } else { 0 }
  var opacities: List<Opacity> = List.filled(opacity_count, 0)
  larger.each_texel((place, x, y) => {
    texel = texels[y * larger.width + x]
    if is_see_through {
      store_tint(edit bytes, edit opacities, place, Tint.of_texel(texel))
    } else {
      store(edit bytes, place, texel)
    }
  })

  for number in 1..=Int(max(width_bits, height_bits)) {
    level = mipmap_of(width_bits, height_bits, number)
    halve(edit bytes, edit opacities, larger, level)
    larger = level
  }

  Texture { width_bits, height_bits, bytes, opacities }
}

// Fills a level from the one before. There are no opacities if the texture isn't see-through.
fn halve(edit bytes: [u8], edit opacities: [Opacity], larger: Level, level: Level) {
  require larger.end() <= bytes.size, level.end() <= bytes.size
  require larger.stride == texel_size * (larger.width + 1)
  require opacities.size == 0 or opacities.size == bytes.size / texel_size

  if opacities.is_empty() {
    level.each_texel((place, x, y) => {
      store(edit bytes, place, average(larger.square_at(bytes, 2 * x, 2 * y)))
    })
  } else {
    level.each_texel((place, x, y) => {
      tint = average_tints(larger.tints_at(bytes, opacities, 2 * x, 2 * y))
      store_tint(edit bytes, edit opacities, place, tint)
    })
  }
}

// Calls visit(place, x, y), and does so again where the first column and row are repeated.
inline fn Level.each_texel(self, visit: fn(Int, Int, Int)) {
  for y in 0..=@height {
    for x in 0..=@width {
      visit(@place_of(x, y), if x == @width { 0 } else { x }, if y == @height { 0 } else { y })
    }
  }
}

inline fn store(edit bytes: [u8], place: Int, colour: Colour) {
  proved require 0 <= place, place + pair_size <= bytes.size

  bytes.store_le16(place + 1, u16.wrap(colour))
  bytes[place + 3] = u8.wrap(colour >> 16)
}

inline fn store_tint(edit bytes: [u8], edit opacities: [Opacity], place: Int, tint: Tint) {
  proved require 0 <= place, place + pair_size <= bytes.size
  proved require opacities.size == bytes.size / texel_size

  store(edit bytes, place, tint.colour)
  opacities[place / texel_size] = tint.opacity
}

fn checked_side(side: Int) -> TextureSide fails TextureError {
  if 1 <= side <= max_side and side.is_power_of_two() { side } else { fail :bad_side(side) }
}

pub inline fn Texture.is_see_through(self) -> Bool { not @opacities.is_empty() }

// A strip is one texel high or wide, but not both.
internal inline fn is_strip(width_bits: SideBits, height_bits: SideBits) -> Bool {
  (width_bits == 0) != (height_bits == 0)
}

internal inline fn Texture.last_level(self) -> Int { max(@width_bits, @height_bits) }

pub fn Texture.texel_count(self) -> Size {
  claim result > 0

  1 << Int(@width_bits + @height_bits)
}

// `start` and `stride` count bytes.
internal data Level { width: TextureSide, height: TextureSide, start: Start, stride: Stride }

internal type Start = Int where 0 <= it < 1 << 33
internal type Stride = Int where 0 <= it < 1 << 18

internal inline fn Texture.level(self, number: Int) -> Level {
  require 0 <= number <= span_bits
  claim result.end() <= @bytes.size

  mipmap_of(@width_bits, @height_bits, number)
}

inline fn mipmap_of(width_bits: SideBits, height_bits: SideBits, number: Int) -> Level {
  require 0 <= number <= span_bits
  claim result.end() <= level_of(width_bits, height_bits).end()

  level_of(u32(max(Int(width_bits) - number, 0)), u32(max(Int(height_bits) - number, 0)))
}

// A level starts far enough in to leave room for all the smaller ones. That depends only on its own
// sides, so vector lanes need no table for it.
internal inline fn level_of(width_bits: SideBits, height_bits: SideBits) -> Level {
  (width, height) = (1 << Int(width_bits), 1 << Int(height_bits))
  start = width * height + room_per_side * (width + height)
  Level { width, height, start, stride: texel_size * (width + 1) }
}

internal const room_per_side = 16

// A pair is two texels side by side, with a spare byte at each end. That puts each texel in one
// half.
internal const pair_size = 8

// Of the pair that begins with this texel.
inline fn Level.place_of(self, x: Int, y: Int) -> Int {
  require 0 <= x <= max_side, 0 <= y <= max_side

  @start + y * @stride + x * texel_size
}

internal inline fn Level.end(self) -> Size { @place_of(@width, @height) + pair_size }

// The texture repeats in both directions.
inline fn Level.square_at(self, bytes: [u8], x: Int, y: Int) -> [Colour; 4] {
  proved require @end() <= bytes.size

  place = @place_of(x & (@width - 1), y & (@height - 1))
  (upper, lower) = (bytes.load_le64(place), bytes.load_le64(place + @stride))
  [u32.wrap(upper >> 8), u32(upper >> 32), u32.wrap(lower >> 8), u32(lower >> 32)]
}

// The same with their opacities. If there are none, the texels are solid.
inline fn Level.tints_at(self, bytes: [u8], opacities: [Opacity], x: Int, y: Int) -> [Tint; 4] {
  proved require @end() <= bytes.size
  proved require opacities.size == 0 or opacities.size == bytes.size / texel_size

  colours = @square_at(bytes, x, y)
  upper = @place_of(x & (@width - 1), y & (@height - 1)) / texel_size
  lower = upper + @width + 1
  four: [Opacity; 4] = if opacities.is_empty() {
    [solid; 4]
  } else {
    [opacities[upper], opacities[upper + 1], opacities[lower], opacities[lower + 1]]
  }

  [
    Tint { colour: colours[0], opacity: four[0] },
    Tint { colour: colours[1], opacity: four[1] },
    Tint { colour: colours[2], opacity: four[2] },
    Tint { colour: colours[3], opacity: four[3] },
  ]
}

// A place along a texture has this many bits more than a texture coordinate.
internal const fine_bits = 8

internal type Place = Int where -1 << 42 <= it <= 1 << 42

// With any longer side, whole texture coordinates would take under 16 steps from one texel to the
// next. Lanes only have whole ones, so this is their limit.
pub const max_lane_side_bits = span_bits - 4

internal inline fn is_large(width_bits: SideBits, height_bits: SideBits) -> Bool {
  max(width_bits, height_bits) > max_lane_side_bits
}

// The first of the four texels around a place, and how far it is from that to the others.
data Spot { level: Level, x: Int, y: Int, across: Share, down: Share }

// Level 0 is the texture as it was given, and any level outside the mipmaps gets the closest one.
inline fn spot_at(texture: Texture, u: Place, v: Place, wanted_level: Int) -> Spot {
  claim result.level.end() <= texture.bytes.size

  level = texture.level(wanted_level.clamp(0, texture.last_level()))

  // These are in 256ths of a texel, from the centre of the first.
  across = ((u * level.width) >> (8 + fine_bits)) - 128
  down = ((v * level.height) >> (8 + fine_bits)) - 128
  Spot { level, x: across >> 8, y: down >> 8, across: u32(across & 255), down: u32(down & 255) }
}

// The four texels around a place, row by row, and how far it is from the first to the others.
pub data Sample { texels: [Colour; 4], across: Share, down: Share }

pub inline fn sample(texture: Texture, u: Place, v: Place, wanted_level: Int) -> Sample {
  Spot { level, x, y, across, down } = spot_at(texture, u, v, wanted_level)
  Sample { texels: level.square_at(texture.bytes, x, y), across, down }
}

pub inline fn Sample.filtered(self) -> Colour {
  mix(mix(@texels[0], @texels[1], @across), mix(@texels[2], @texels[3], @across), @down)
}

// Samples and filters a texture of either kind, with its opacity.
pub inline fn filtered_tint(texture: Texture, u: Place, v: Place, wanted_level: Int) -> Tint {
  Spot { level, x, y, across, down } = spot_at(texture, u, v, wanted_level)
  [a, b, c, d] = level.tints_at(texture.bytes, texture.opacities, x, y)
  mix_tints(mix_tints(a, b, across), mix_tints(c, d, across), down)
}

// The first mipmap has the texture's own sides. Each of the others is half as wide and high as the
// one before, down to one texel, and lies wholly before it in the bytes.
pub proof fn mipmaps_halve(texture: Texture, number: Int) {
  require 0 <= number <= texture.last_level()

  spec level = texture.level(number)
  claim if number == 0 {
    level.width == 1 << Int(texture.width_bits) and level.height == 1 << Int(texture.height_bits)
  } else {
    larger = texture.level(number - 1)
    level.width == max(larger.width / 2, 1)
      and level.height == max(larger.height / 2, 1)
      and level.start + level.stride * (level.height + 1) <= larger.start
  }

  claim (number == texture.last_level()) == (level.width == 1 and level.height == 1)
}

// A texture has the bytes of any level that's no larger than its own.
pub proof fn level_is_inside(texture: Texture, width_bits: SideBits, height_bits: SideBits) {
  require width_bits <= texture.width_bits, height_bits <= texture.height_bits
  claim level_of(width_bits, height_bits).end() <= texture.bytes.size
}
