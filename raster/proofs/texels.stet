// Why the places that lanes find are the plain ones, and are inside their texture.

part of texels

// Whether a mipmap has the pair that's this far from its start, and the pair below that.
pub spec fn is_in_level(place: Int, width_bits: SideBits, height_bits: SideBits) -> Bool {
  opaque

  level = level_of(width_bits, height_bits)
  level.start + place + level.stride + pair_size <= level.end()
}

// Whether a texture that has these sides has the pair at this place.
pub spec fn is_in_mipmaps(place: Int, width_bits: Int, height_bits: Int) -> Bool {
  0 <= width_bits <= span_bits
    and 0 <= height_bits <= span_bits
    and place + pair_size <= level_of(u32(width_bits), u32(height_bits)).end()
}

proof fn texel_is_inside(x: Int, y: Int, width_bits: SideBits, height_bits: SideBits) {
  spec level = level_of(width_bits, height_bits)

  require 0 <= x < level.width, 0 <= y < level.height

  claim is_in_level(x * texel_size + y * level.stride, width_bits, height_bits)
}

// The texture has the second pair of sides, and the mipmap has the first.
proof fn texel_place_is_inside(
  across: u32,
  down: u32,
  width_bits: u32,
  height_bits: u32,
  whole_width_bits: SideBits,
  whole_height_bits: SideBits,
) {
  require width_bits <= whole_width_bits, height_bits <= whole_height_bits

  spec place = texel_place(across, down, width_bits, height_bits)
  claim is_in_mipmaps(place, whole_width_bits, whole_height_bits)
  claim is_in_mipmaps(place +% stride_of(width_bits), whole_width_bits, whole_height_bits)

  // The place is one of its mipmap's texels, and that mipmap is inside the texture.
  level = level_of(width_bits, height_bits)
  texel_place_is_plain(across, down, width_bits, height_bits)
  texel_is_inside(
    Int(across >> 16) % level.width,
    Int(down >> 16) % level.height,
    width_bits,
    height_bits,
  )
  prove level.end() <= level_of(whole_width_bits, whole_height_bits).end()
}

// Every place in a mipmap of up to 2^29 texels fits in 32 bits. Only the proof below needs this
// bound. It isn't the lanes' limit, which is `max_lane_side_bits`.
const max_addressable_bits = 29

// A place is the low 32 bits of the true one. That's all of it, in a texture that lanes accept.
proof fn texel_place_is_plain(across: u32, down: u32, width_bits: SideBits, height_bits: SideBits) {
  spec level = level_of(width_bits, height_bits)
  spec x = Int(across >> 16) % level.width
  spec y = Int(down >> 16) % level.height
  claim stride_of(width_bits) == level.stride
  claim texel_place(across, down, width_bits, height_bits)
    == u32.wrap(level.start + x * texel_size + y * level.stride)
  claim if width_bits + height_bits <= max_addressable_bits { level.end() < 1 << 32 }
  claim if not is_large(width_bits, height_bits) { level.end() < 1 << 32 }

  (width, height) = (u32(1) << Int(width_bits & 31), u32(1) << Int(height_bits & 31))
  prove width == level.width and (across >> 16) & (width -% 1) == x
  prove height == level.height and (down >> 16) & (height -% 1) == y
}
