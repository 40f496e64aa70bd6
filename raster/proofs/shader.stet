// Why every texel that the shader reads is inside its texture.

part of shader

spec fn Shader.has_plans(self, count: Int, scene: Scene) -> Bool {
  require count <= batch_size

  every i in 0..count { @plans[@plan_of[i]].is_valid(scene.objects) }
}

// Whether a mipmap has the pair that's this far from its start, and the pair below that.
spec fn is_in_level(place: Int, width_bits: SideBits, height_bits: SideBits) -> Bool {
  opaque

  level = level_of(width_bits, height_bits)
  level.start + place + level.stride + pair_size <= level.end()
}

spec fn are_in_level(places: Block<u32>, plan: Plan) -> Bool {
  every k in 0..block_lanes { is_in_level(places[k], plan.width_bits, plan.height_bits) }
}

spec fn can_read(side_bits: i32, rank: u32, scene: Scene) -> Bool {
  object = scene.object_of(rank)
  0 <= object < scene.objects.size and are_sides_within(side_bits, scene.objects[object].texture)
}

spec fn is_in_texture(place: Int, rank: u32, scene: Scene) -> Bool {
  object = scene.object_of(rank)
  0 <= object < scene.objects.size and place + pair_size <= scene.objects[object].texture.bytes.size
}

spec fn Shader.has_skins(self, count: Int, scene: Scene) -> Bool {
  require count <= batch_size

  every i in 0..count {
    ranks = scene.survey.ranks[@numbers[i]]
    every k in 0..block_lanes {
      can_read(@skins[i].side_bits[k], ranks[k], scene)
        and (not @has_one_texture[i] or scene.object_of(ranks[k]) == scene.object_of(ranks[0]))
    }
  }
}

spec fn Shader.has_places(self, count: Int, scene: Scene) -> Bool {
  require count <= batch_size

  every i in 0..count {
    ranks = scene.survey.ranks[@numbers[i]]
    every k in 0..block_lanes {
      is_in_texture(@work[i].upper_places[k], ranks[k], scene)
        and is_in_texture(@work[i].lower_places[k], ranks[k], scene)
    }
  }
}

proof fn texel_is_inside(x: Int, y: Int, width_bits: SideBits, height_bits: SideBits) {
  spec level = level_of(width_bits, height_bits)

  require 0 <= x < level.width, 0 <= y < level.height

  claim is_in_level(x * texel_size + y * level.stride, width_bits, height_bits)
}

// Nothing is lost by multiplying in 16 signed bits.
proof fn planned_place_is_inside(texel: u32, plan: Plan) {
  require plan.has_layout()

  spec x = Int(i16.wrap(texel & plan.last_texel))
  spec y = Int(i16.wrap((texel & plan.last_texel) >> 16))
  claim i16.wrap(plan.place_steps) == texel_size and i16.wrap(plan.place_steps >> 16) == plan.stride
  claim 0 <= x * texel_size + y * plan.stride < 1 << 31
  claim is_in_level(x * texel_size + y * plan.stride, plan.width_bits, plan.height_bits)

  mask_limits_halves(texel, plan.last_texel)
}

proof fn mask_limits_halves(word: u32, mask: u32) {
  claim u16.wrap(word & mask) <= u16.wrap(mask) and (word & mask) >> 16 <= mask >> 16
}

pub proof fn mixed_place_is_inside(
  across: u32,
  down: u32,
  width_bits: u32,
  height_bits: u32,
  texture: Texture,
) {
  require width_bits <= texture.width_bits, height_bits <= texture.height_bits

  spec place = mixed_place(across, down, width_bits, height_bits)
  claim place + pair_size <= texture.bytes.size
  claim (place +% stride_of(width_bits)) + pair_size <= texture.bytes.size

  level = level_of(width_bits, height_bits)
  mixed_place_is_plain(across, down, width_bits, height_bits)
  texel_is_inside(
    Int(across >> 16) % level.width,
    Int(down >> 16) % level.height,
    width_bits,
    height_bits,
  )
  level_is_inside(texture, width_bits, height_bits)
}

// Every place in a mipmap of up to 2^29 texels fits in 32 bits. Only the proof below needs this
// bound. It isn't the lanes' limit, which is `max_lane_side_bits`.
const max_addressable_bits = 29

// A place is the low 32 bits of the true one. That's all of it, in a texture that lanes accept.
pub proof fn mixed_place_is_plain(
  across: u32,
  down: u32,
  width_bits: SideBits,
  height_bits: SideBits,
) {
  spec level = level_of(width_bits, height_bits)
  spec x = Int(across >> 16) % level.width
  spec y = Int(down >> 16) % level.height
  claim stride_of(width_bits) == level.stride
  claim mixed_place(across, down, width_bits, height_bits)
    == u32.wrap(level.start + x * texel_size + y * level.stride)
  claim if width_bits + height_bits <= max_addressable_bits { level.end() < 1 << 32 }
  claim if not is_large(width_bits, height_bits) { level.end() < 1 << 32 }

  (width, height) = (u32(1) << Int(width_bits & 31), u32(1) << Int(height_bits & 31))
  prove width == level.width and (across >> 16) & (width -% 1) == x
  prove height == level.height and (down >> 16) & (height -% 1) == y
}
