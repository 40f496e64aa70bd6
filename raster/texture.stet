// Repeating textures, with mipmaps and bilinear filtering.

must not panic

import ./colour { Colour, Share, average, mix }

// A texture coordinate goes up by this much from one side of a texture to the other.
pub const texture_span = 1 << 16

// Any more, and a texture coordinate couldn't tell one texel from the next.
const max_side = texture_span

type TextureSide = Int where 1 <= it <= max_side

pub type TextureError = bad_side(Int) | wrong_texel_count(Int)

pub TextureError is Shown {
  fn text(self) -> Text {
    match self {
      :bad_side(side) => "a texture's side is {side}, and not a power of two up to {max_side}"
      :wrong_texel_count(count) =>
        "a texture has {count} texels, and not its width times its height"
    }
  }
}

type Level { width: TextureSide, height: TextureSide, texels: List<Colour> }
  where texels.size == width * height

// Each level is half as wide and high as the one before, and the last is a single texel.
pub type Texture { levels: List<Level> } where levels.size > 0

// The texels go row by row, from the top left.
pub fn Texture.new(width: Int, height: Int, take texels: List<Colour>) -> Texture
    fails TextureError {
  (across, down) = (checked_side(width), checked_side(height))
  if texels.size != across * down { fail :wrong_texel_count(texels.size) }

  var levels = List<Level>(), level = Level { width: across, height: down, texels }
  while level.width > 1 or level.height > 1 {
    decreases level.width + level.height

    smaller = level.halved()
    levels.push(replace(edit level, smaller))
  }

  levels.push(level)
  Texture { levels }
}

pub fn Texture.of_colour(colour: Colour) -> Texture {
  Texture { levels: [Level { width: 1, height: 1, texels: [colour] }] }
}

fn checked_side(side: Int) -> TextureSide fails TextureError {
  if 1 <= side <= max_side and side.is_power_of_two() { side } else { fail :bad_side(side) }
}

fn Level.halved(self) -> Level {
  claim result.width == max(@width / 2, 1) and result.height == max(@height / 2, 1)

  (width, height) = (max(@width / 2, 1), max(@height / 2, 1))
  texels = List.filled_by(width * height, at => {
    (x, y) = (at % width * 2, at / width * 2)
    average(@square_at(x, y))
  })

  Level { width, height, texels }
}

// The texture repeats in both directions.
inline fn Level.texel(self, x: Int, y: Int) -> Colour {
  @texels[(y & (@height - 1)) * @width + (x & (@width - 1))]
}

inline fn Level.square_at(self, x: Int, y: Int) -> [Colour; 4] {
  require x < 1 << 62, y < 1 << 62

  [@texel(x, y), @texel(x + 1, y), @texel(x, y + 1), @texel(x + 1, y + 1)]
}

pub fn Texture.texel_count(self) -> Size {
  claim result > 0

  @levels[0].texels.size
}

// The four texels around a place, row by row, and how far it is from the first to the others.
pub data Sample { texels: [Colour; 4], across: Share, down: Share }

// Level 0 is the texture as it was given, and any level outside the mipmaps gets the closest one.
pub inline fn sample(texture: Texture, u: i32, v: i32, wanted_level: Int) -> Sample {
  level = texture.levels[wanted_level.clamp(0, texture.levels.size - 1)]

  // These are in 256ths of a texel, from the centre of the first.
  across = ((Int(u) * level.width) >> 8) - 128
  down = ((Int(v) * level.height) >> 8) - 128
  Sample {
    texels: level.square_at(across >> 8, down >> 8),
    across: u32(across & 255),
    down: u32(down & 255),
  }
}

pub inline fn Sample.filtered(self) -> Colour {
  mix(mix(@texels[0], @texels[1], @across), mix(@texels[2], @texels[3], @across), @down)
}
