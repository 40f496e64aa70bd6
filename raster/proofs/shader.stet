// Why every texel that the shader reads is inside its texture.

part of shader

spec fn Shader.has_plans(self, count: Int, scene: Scene) -> Bool {
  require count <= batch_size

  every i in 0..count { @plans[@plan_of[i]].is_valid(scene.objects) }
}

spec fn are_in_level(places: Block<u32>, plan: Plan) -> Bool {
  every k in 0..block_lanes { is_in_level(places[k], plan.width_bits, plan.height_bits) }
}

spec fn can_read(side_bits: i32, rank: u32, scene: Scene) -> Bool {
  object = scene.object_of(rank)
  0 <= object < scene.objects.size and are_sides_within(side_bits, scene.objects[object].texture)
}

spec fn is_in_texture(place: Int, rank: u32, scene: Scene) -> Bool {
  object = scene.object_of(rank)
  0 <= object < scene.objects.size and place + pair_size <= scene.objects[object].texture.bytes.size
}

spec fn Shader.has_skins(self, count: Int, scene: Scene) -> Bool {
  require count <= batch_size

  every i in 0..count {
    ranks = scene.survey.ranks[@numbers[i]]
    every k in 0..block_lanes {
      can_read(@skins[i].side_bits[k], ranks[k], scene)
        and (not @has_one_texture[i] or scene.object_of(ranks[k]) == scene.object_of(ranks[0]))
    }
  }
}

spec fn Shader.has_places(self, count: Int, scene: Scene) -> Bool {
  require count <= batch_size

  every i in 0..count {
    ranks = scene.survey.ranks[@numbers[i]]
    every k in 0..block_lanes {
      is_in_texture(@work[i].upper_places[k], ranks[k], scene)
        and is_in_texture(@work[i].lower_places[k], ranks[k], scene)
    }
  }
}

// Nothing is lost by multiplying in 16 signed bits.
proof fn planned_place_is_inside(texel: u32, plan: Plan) {
  require plan.has_layout()

  spec x = Int(i16.wrap(texel & plan.last_texel))
  spec y = Int(i16.wrap((texel & plan.last_texel) >> 16))
  claim i16.wrap(plan.place_steps) == texel_size and i16.wrap(plan.place_steps >> 16) == plan.stride
  claim 0 <= x * texel_size + y * plan.stride < 1 << 31
  claim is_in_level(x * texel_size + y * plan.stride, plan.width_bits, plan.height_bits)

  mask_limits_halves(texel, plan.last_texel)
}

proof fn mask_limits_halves(word: u32, mask: u32) {
  claim u16.wrap(word & mask) <= u16.wrap(mask) and (word & mask) >> 16 <= mask >> 16
}
