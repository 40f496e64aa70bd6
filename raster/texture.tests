const quarter = texture_span / 4

fn four_colours() -> Texture {
  Texture(2, 2, [0x80_00_00, 0x00_80_00, 0x00_00_80, 0x00_00_00])
}

fn colour_at(texture: Texture, u: Int, v: Int, level: Int = 0) -> Colour {
  sample(texture, i32(u), i32(v), level).filtered()
}

expect colour_at(four_colours(), quarter, quarter) == 0x80_00_00
expect colour_at(four_colours(), 3 * quarter, quarter) == 0x00_80_00
expect colour_at(four_colours(), quarter, 3 * quarter) == 0x00_00_80
expect colour_at(four_colours(), quarter * 3 / 2, quarter) == 0x60_20_00

test "a texture's edge blends with the opposite one" {
  expect colour_at(four_colours(), 0, quarter) == 0x40_40_00
  expect colour_at(four_colours(), quarter, 0) == 0x40_00_40
}

test "a texture repeats" (u: u16, v: u16, across: i16, down: i16) {
  moved = colour_at(four_colours(), u + texture_span * across, v + texture_span * down)
  expect moved == colour_at(four_colours(), u, v)
}

test "each level averages the one before, even in a texture that isn't square" {
  texture = each(Texture(4, 1, [0, 4, 16, 28]), Texture(1, 4, [0, 4, 16, 28]))
  expect colour_at(texture, quarter, quarter, 1) == 2
  expect colour_at(texture, 3 * quarter, 3 * quarter, 1) == 22
  expect colour_at(texture, quarter, quarter, each(2, 99)) == 12
  expect colour_at(texture, quarter / 2, quarter / 2, -5) == 0
}

test "a plain colour is the same everywhere" (colour: Colour, u: i32, v: i32, level: Int) {
  expect colour_at(Texture.of_colour(colour), u, v, level) == colour & 0xff_ffff
}

expect Texture(3, 1, [0, 0, 0]) fails :bad_side(3)
expect Texture(1, 0, []) fails :bad_side(0)
expect Texture(1 << 17, 1, []) fails :bad_side(131_072)
expect Texture(2, 2, [0, 0, 0]) fails :wrong_texel_count(3)
