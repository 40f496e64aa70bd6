import random

const quarter = texture_span / 4

fn four_colours() -> Texture {
  Texture(2, 2, [0x80_00_00, 0x00_80_00, 0x00_00_80, 0x00_00_00])
}

fn colour_at(texture: Texture, u: Int, v: Int, level: Int = 0) -> Colour {
  sample(texture, u << fine_bits, v << fine_bits, level).filtered()
}

expect colour_at(four_colours(), quarter, quarter) == 0x80_00_00
expect colour_at(four_colours(), 3 * quarter, quarter) == 0x00_80_00
expect colour_at(four_colours(), quarter, 3 * quarter) == 0x00_00_80
expect colour_at(four_colours(), quarter * 3 / 2, quarter) == 0x60_20_00

test "a texture's edge blends with the opposite one" {
  expect colour_at(four_colours(), 0, quarter) == 0x40_40_00
  expect colour_at(four_colours(), quarter, 0) == 0x40_00_40
}

test "a texture repeats" (u: u16, v: u16, across: i16, down: i16) {
  moved = colour_at(four_colours(), u + texture_span * across, v + texture_span * down)
  expect moved == colour_at(four_colours(), u, v)
}

test "each level averages the one before, even in a texture that isn't square" {
  texture = each(Texture(4, 1, [0, 4, 16, 28]), Texture(1, 4, [0, 4, 16, 28]))
  expect colour_at(texture, quarter, quarter, 1) == 2
  expect colour_at(texture, 3 * quarter, 3 * quarter, 1) == 22
  expect colour_at(texture, quarter, quarter, each(2, 99)) == 12
  expect colour_at(texture, quarter / 2, quarter / 2, -5) == 0
}

test "a plain colour is the same everywhere" (colour: Colour, u: i32, v: i32, level: Int) {
  expect colour_at(Texture.of_colour(colour), u, v, level) == colour & 0xff_ffff
}

expect Texture(3, 1, [0, 0, 0]) fails :bad_side(3)
expect Texture(1, 0, []) fails :bad_side(0)
expect Texture(1 << 17, 1, []) fails :bad_side(131_072)
expect Texture(2, 2, [0, 0, 0]) fails :wrong_texel_count(3)

// The plain way to keep mipmaps: a list of texels for each, which is halved to make the next.
data PlainLevel { width: Int, height: Int, texels: List<Colour> }

fn PlainLevel.square_at(self, x: Int, y: Int) -> [Colour; 4] {
  [a, b, c, d] = [(x, y), (x + 1, y), (x, y + 1), (x + 1, y + 1)].map(((column, row)) => {
    @texels[row % @height * @width + column % @width] & 0xff_ffff
  }) else panic("there are four")

  [a, b, c, d]
}

fn PlainLevel.halved(self) -> PlainLevel {
  (width, height) = (max(@width / 2, 1), max(@height / 2, 1))
  texels = List.filled_by(width * height, at => average(@square_at(at % width * 2, at / width * 2)))
  PlainLevel { width, height, texels }
}

test "every square of every level is the plain mipmap's, whatever the texture's sides" {
  (width, height) = (1 << each(0..6), 1 << each(0..6))
  var rng = random.new(width + height)
  texels = List.filled_by(width * height, _ => u32(rng.below(1 << 32)))
  texture = Texture(width, height, texels)

  var plain = PlainLevel { width, height, texels }
  for number in 0..=texture.last_level() {
    for at in 0..plain.texels.size {
      (x, y) = (at % plain.width, at / plain.width)
      square = texture.level(number).square_at(texture.bytes, x, y)
      expect square.map(texel => texel & 0xff_ffff) == plain.square_at(x, y)[..]
    }

    plain = plain.halved()
  }
}

test "levels never overlap, even in the largest textures" {
  (width_bits, height_bits) = (u32(each(0..=16)), u32(each(0..=16)))
  for number in 0..Int(max(width_bits, height_bits)) {
    (level, smaller) =
      (mipmap_of(width_bits, height_bits, number), mipmap_of(width_bits, height_bits, number + 1))
    expect smaller.start + smaller.stride * (smaller.height + 1) <= level.start
  }
}

expect Texture.see_through(3, 1, [0, 0, 0]) fails :bad_side(3)
expect Texture.see_through(1, 0, []) fails :bad_side(0)
expect Texture.see_through(1 << 17, 1, []) fails :bad_side(131_072)
expect Texture.see_through(2, 2, [0, 0, 0]) fails :wrong_texel_count(3)

test "an ordinary texture is solid, whatever its top bytes" (texel: u32, u: Place, v: Place) {
  expect filtered_tint(Texture(1, 1, [texel]), u, v, 0).opacity == solid
}

test "solid texels are filtered as an ordinary texture's are" (seed: u32, u: Place, v: Place) {
  var rng = random.new(seed)
  (width, height) = (1 << rng.below(5), 1 << rng.below(5))
  texels = List.filled_by(width * height, _ => u32(rng.below(1 << 24)) | 0xff_00_00_00)
  (ordinary, glass) = (Texture(width, height, texels), Texture.see_through(width, height, texels))
  for level in 0..5 {
    expected = Tint { colour: sample(ordinary, u, v, level).filtered(), opacity: solid }
    expect filtered_tint(glass, u, v, level) == expected
    expect filtered_tint(ordinary, u, v, level) == expected
  }
}

test "the colours of clear texels make no difference" (texels: [u32; 8], hidden: u32, clear: u8) {
  [one, other] = [0, hidden & 0xff_ffff].map(colour => {
    cut_out = List.filled_by(8, k => if (clear >> k) & 1 == 1 { colour } else { texels[k] })
    Texture.see_through(4, 2, cut_out)
  }) else panic("there are two")

  expect one == other
}

test "one faint leaf keeps its colour and its cover in every mipmap" {
  (width, height) = each((64, 64), (128, 2), (1, 32))
  var texels = List.filled(width * height, u32(0x00_ff_00_ff))
  texels[each(0, 21)] = 0x01_30_c0_10
  texture = Texture.see_through(width, height, texels)

  for number in 0..=texture.last_level() {
    level = texture.level(number)
    var cover = 0
    for at in 0..level.width * level.height {
      // This is halfway between two columns and two rows.
      (u, v) = (at % level.width * texture_span, at / level.width * texture_span)
      tint = filtered_tint(
        texture,
        (u / level.width) << fine_bits,
        (v / level.height) << fine_bits,
        number,
      )
      expect tint.opacity == 0 or tint.colour == 0x30_c0_10
      cover += tint.opacity
    }

    expect (cover - (solid / 255 * level.width * level.height) / texels.size).abs() <= 4
  }
}

test "every texel of every level has the mean opacity and weighted colour of those it covers" {
  (width, height) = (1 << each(0..5), 1 << each(0..5))
  var rng = random.new(width + height)
  texels = List.filled_by(width * height, _ => u32(rng.below(1 << 32) >> (8 * rng.below(2))))
  texture = Texture.see_through(width, height, texels)

  for number in 0..=texture.last_level() {
    level = texture.level(number)
    (across, down) = (width / level.width, height / level.height)
    for at in 0..4 * level.width * level.height {
      (x, y, corner) = (at / 4 % level.width, at / 4 / level.width, at % 4)
      (left, top) = ((x + corner % 2) * across % width, (y + corner / 2) * down % height)
      covered =
        List.filled_by(across * down, k => texels[(top + k / across) * width + left + k % across])
      total = covered.sum(texel => Int(texel >> 24))
      tint = level.tints_at(texture.bytes, texture.opacities, x, y)[corner]
      expect (tint.opacity - total * solid / 255 / covered.size).abs() <= number + 1

      // Each level rounds a channel by up to a half.
      for shift in [0, 8, 16] {
        weighed = covered.sum(texel => Int(texel >> 24) * ((texel >> shift) & 255))
        expect 2 * (total * ((tint.colour >> shift) & 255) - weighed).abs() <= number * total
      }
    }
  }
}
