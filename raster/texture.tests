import random

const quarter = texture_span / 4

fn four_colours() -> Texture {
  Texture(2, 2, [0x80_00_00, 0x00_80_00, 0x00_00_80, 0x00_00_00])
}

fn colour_at(texture: Texture, u: Int, v: Int, level: Int = 0) -> Colour {
  sample(texture, i32(u), i32(v), level).filtered()
}

expect colour_at(four_colours(), quarter, quarter) == 0x80_00_00
expect colour_at(four_colours(), 3 * quarter, quarter) == 0x00_80_00
expect colour_at(four_colours(), quarter, 3 * quarter) == 0x00_00_80
expect colour_at(four_colours(), quarter * 3 / 2, quarter) == 0x60_20_00

test "a texture's edge blends with the opposite one" {
  expect colour_at(four_colours(), 0, quarter) == 0x40_40_00
  expect colour_at(four_colours(), quarter, 0) == 0x40_00_40
}

test "a texture repeats" (u: u16, v: u16, across: i16, down: i16) {
  moved = colour_at(four_colours(), u + texture_span * across, v + texture_span * down)
  expect moved == colour_at(four_colours(), u, v)
}

test "each level averages the one before, even in a texture that isn't square" {
  texture = each(Texture(4, 1, [0, 4, 16, 28]), Texture(1, 4, [0, 4, 16, 28]))
  expect colour_at(texture, quarter, quarter, 1) == 2
  expect colour_at(texture, 3 * quarter, 3 * quarter, 1) == 22
  expect colour_at(texture, quarter, quarter, each(2, 99)) == 12
  expect colour_at(texture, quarter / 2, quarter / 2, -5) == 0
}

test "a plain colour is the same everywhere" (colour: Colour, u: i32, v: i32, level: Int) {
  expect colour_at(Texture.of_colour(colour), u, v, level) == colour & 0xff_ffff
}

expect Texture(3, 1, [0, 0, 0]) fails :bad_side(3)
expect Texture(1, 0, []) fails :bad_side(0)
expect Texture(1 << 17, 1, []) fails :bad_side(131_072)
expect Texture(2, 2, [0, 0, 0]) fails :wrong_texel_count(3)

// The plain way to keep mipmaps: a list of texels for each, which is halved to make the next.
data PlainLevel { width: Int, height: Int, texels: List<Colour> }

fn PlainLevel.square_at(self, x: Int, y: Int) -> [Colour; 4] {
  [a, b, c, d] = [(x, y), (x + 1, y), (x, y + 1), (x + 1, y + 1)].map(((column, row)) => {
    @texels[row % @height * @width + column % @width] & 0xff_ffff
  }) else panic("there are four")

  [a, b, c, d]
}

fn PlainLevel.halved(self) -> PlainLevel {
  (width, height) = (max(@width / 2, 1), max(@height / 2, 1))
  texels = List.filled_by(width * height, at => average(@square_at(at % width * 2, at / width * 2)))
  PlainLevel { width, height, texels }
}

test "every square of every level is the plain mipmap's, whatever the texture's shape" {
  (width, height) = (1 << each(0..6), 1 << each(0..6))
  var rng = random.new(width + height)
  texels = List.filled_by(width * height, _ => u32(rng.below(1 << 32)))
  texture = Texture(width, height, texels)

  var plain = PlainLevel { width, height, texels }
  for number in 0..=texture.last_level() {
    for at in 0..plain.texels.size {
      (x, y) = (at % plain.width, at / plain.width)
      square = texture.level(number).square_at(texture.bytes, x, y)
      expect square.map(texel => texel & 0xff_ffff) == plain.square_at(x, y)[..]
    }

    plain = plain.halved()
  }
}

test "levels never overlap, even in the largest textures" {
  (width_bits, height_bits) = (u32(each(0..=16)), u32(each(0..=16)))
  for number in 0..Int(max(width_bits, height_bits)) {
    (level, smaller) =
      (mipmap_of(width_bits, height_bits, number), mipmap_of(width_bits, height_bits, number + 1))
    expect smaller.start + smaller.stride * (smaller.height + 1) <= level.start
  }
}
