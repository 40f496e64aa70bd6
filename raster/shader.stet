// Colours in a tile's blocks, with exactly the answers of `Surface.fragment_at`.
//
// Each step is done for a batch of blocks before the next begins. The short loops keep several
// blocks in flight, and let many texels be on their way from memory at once.

part proofs/shader

import ./colour { Colour }
import ./filter { Fragments, fraction_of }
import ./grid { Tile }
import ./plan { Plan }
import ./rows { Block, BlockLane, block, block_lanes, halves_of, lanes, row }
import ./scene { Scene }
import ./sky { fractions_in }
import ./surface_row { Skin, are_sides_within }
import ./survey { BlockList, BlockNumber, corner_of, tile_blocks }
import ./texels { Halvings, check_places, fetch, in_texels, is_in_level, level_for, locate }
import ./texture { level_is_inside, pair_size, texel_size }
import ./view { Side }
import ./weight_block { PlaneValue, Planes, WeightBlock }

const batch_size = 16

type BatchPlace = u8 where it < batch_size

// A block that's being coloured.
data Work {
  weights: WeightBlock = WeightBlock(),
  upper_places: Block<u32> = words,  // Of each pair of texels, in the texture's bytes.
  lower_places: Block<u32> = words,
  fragments: Fragments = Fragments {
    upper_pairs: [0; block_lanes],
    lower_pairs: [0; block_lanes],
    across: words,
    down: words,
    light: words,
    haze: words,
  },
}

const words: Block<u32> = [0; block_lanes]
const signed: Block<i32> = [0; block_lanes]

const no_skin = Skin {
  u_and_v: signed,
  u_steps: [signed; 2],
  v_steps: [signed; 2],
  light_steps: signed,
  light_and_footprint: signed,
  side_bits: signed,
}

// A batch's blocks either each have a plan, or each have a skin with numbers for every pixel.
pub type Shader {
  work: [Work; batch_size] = [Work {}; batch_size],
  numbers: [BlockNumber; batch_size] = [0; batch_size],
  count: Int where 0 <= it <= batch_size = 0,
  plans: [Plan; batch_size] = [Plan {}; batch_size],
  plan_of: [BatchPlace; batch_size] = [0; batch_size],
  skins: [Skin<Block<i32>>; batch_size] = [no_skin; batch_size],
  has_one_texture: [Bool; batch_size] = [false; batch_size],
}

pub fn Shader.new() -> Shader { Shader {} }

// Colours the blocks that aren't hazed. Returns those that lanes couldn't do exactly.
pub fn Shader.colour(edit self, scene: Scene, edit pixels: [Colour], stride: Side) -> BlockList {
  proved require scene.is_valid(), holds_tile(pixels.size, stride, scene.area)

  var doubts = BlockList(), mixed = copy scene.survey.mixed
  single = scene.survey.single.all()
  for batch in 0..single.size.ceil_div(batch_size) {
    invariant doubts.size + mixed.size
      <= scene.survey.mixed.size + min(batch * batch_size, single.size)

    @weigh_planned(single.chunk_up_to(batch, batch_size), scene, edit mixed)
    @divide(edit doubts)
    @locate_planned(scene)
    @fetch_planned(scene)
    @finish(scene, edit pixels, stride)
  }

  for batch in 0..mixed.size.ceil_div(batch_size) {
    invariant doubts.size + max(mixed.size - batch * batch_size, 0) <= tile_blocks

    @weigh_mixed(mixed.all().chunk_up_to(batch, batch_size), scene)
    @divide(edit doubts)
    @locate_mixed(scene)
    @fetch_mixed(scene)
    @finish(scene, edit pixels, stride)
  }

  doubts
}

// Whether so many pixels, in rows of this length, have all of a tile's.
pub spec fn holds_tile(size: Int, stride: Int, tile: Tile) -> Bool {
  tile.right <= stride and (tile.bottom - tile.top) * stride <= size
}

// Leaves any block that no one plan serves to be coloured as a mixed one.
simd fn Shader.weigh_planned(
  edit self,
  blocks: [BlockNumber],
  scene: Scene,
  edit mixed: BlockList,
) {
  require 0 < blocks.size <= batch_size
  proved require scene.is_valid(), mixed.size + blocks.size <= tile_blocks
  claim mixed.size + @count == old mixed.size + blocks.size
  claim @has_plans(@count, scene)

  var count = 0, last = 0
  @plans[0].reset(blocks[0], scene)
  for done, number in blocks {
    invariant 0 <= last <= count <= done
      and last < batch_size
      and mixed.size + count == old mixed.size + done
    invariant every i in 0..count { @plan_of[i] <= @plan_of[count - 1] <= last }
    invariant count == 0 or @plan_of[count - 1] < count
    invariant @has_plans(count, scene), @plans[last].is_valid(scene.objects)

    if not @plans[last].serves(number, scene) {
      if count > 0 and @plan_of[count - 1] == last { last += 1 }
      @plans[last].reset(number, scene)
      if not @plans[last].serves(number, scene) {
        mixed.add_if(true, number)
        continue
      }
    }

    (x, y) = corner_of(number)
    plan = @plans[last]
    var upper: Planes = [[0; lanes]; 3], lower: Planes = [[0; lanes]; 3]
    for corner in 0..3 {
      moved = plan.per_row[corner] * y + plan.per_column[corner] * x
      upper[corner] = row(k => PlaneValue(plan.first_rows[corner][k] + moved))
      lower[corner] =
        row(k => PlaneValue(plan.first_rows[corner][k] + moved + plan.per_row[corner]))
    }

    @work[count].weights.begin(upper, lower)
    (@numbers[count], @plan_of[count]) = (number, u8(last))
    count += 1
  }

  @count = count
}

// Each of a block's shapes puts its own numbers in the lanes that it owns.
simd fn Shader.weigh_mixed(edit self, blocks: [BlockNumber], scene: Scene) {
  require blocks.size <= batch_size
  proved require scene.is_valid()
  claim @count == blocks.size and @has_skins(@count, scene)

  @count = blocks.size
  for i, number in blocks {
    (across, down) = corner_of(number)
    (x, y) = (scene.area.left + across, scene.area.top + down)
    ranks = scene.survey.ranks[number]
    (upper_ranks, lower_ranks) = (row(k => Int(ranks[2 * k])), row(k => Int(ranks[2 * k + 1])))

    var upper: Planes = [[0; lanes]; 3], lower: Planes = [[0; lanes]; 3]
    var u_and_v = signed, u_steps = [signed; 2], v_steps = [signed; 2]
    var light_steps = signed, light_and_footprint = signed, side_bits = signed
    var left = u32(0xffff), first_object = Int.max_value(), last_object = 0
    while left != 0 {
      invariant every k in 0..block_lanes {
        has_bit(left, k) or can_read(side_bits[k], ranks[k], scene)
      }

      invariant every k in 0..block_lanes {
        has_bit(left, k) or first_object <= scene.object_of(ranks[k]) <= last_object
      }

      decreases left

      first = left.trailing_zeros() % block_lanes
      rank = scene.survey.ranks[number][first]
      others = rows.bits(k => ranks[k] != rank)
      left &= others
      (group, lane) = scene.surface_at(number, first)
      surface = scene.surfaces[group]
      for corner in 0..3 {
        plane = surface.planes[corner]
        start = plane.at_origin[lane] + plane.per_row[lane] * y + plane.per_column[lane] * x
        above = row(k => start + plane.per_column[lane] * k)
        upper[corner] =
          row(k => if upper_ranks[k] == rank { PlaneValue(above[k]) } else { upper[corner][k] })
        lower[corner] = row(k => if lower_ranks[k] == rank {
          PlaneValue(above[k] + plane.per_row[lane])
        } else {
          lower[corner][k]
        })
      }

      skin = surface.skin
      adopt(edit u_and_v, skin.u_and_v[lane], ranks, rank)
      for k in 0..2 {
        adopt(edit u_steps[k], skin.u_steps[k][lane], ranks, rank)
        adopt(edit v_steps[k], skin.v_steps[k][lane], ranks, rank)
      }

      adopt(edit light_steps, skin.light_steps[lane], ranks, rank)
      adopt(edit light_and_footprint, skin.light_and_footprint[lane], ranks, rank)
      adopt(edit side_bits, skin.side_bits[lane], ranks, rank)
      first_object = min(first_object, surface.objects[lane])
      last_object = max(last_object, surface.objects[lane])
    }

    @work[i].weights.begin(upper, lower)
    edit skin = @skins[i]
    (skin.u_and_v, skin.light_steps) = (u_and_v, light_steps)
    (skin.light_and_footprint, skin.side_bits) = (light_and_footprint, side_bits)
    for k in 0..2 {
      (skin.u_steps[k], skin.v_steps[k]) = (u_steps[k], v_steps[k])
    }

    (@numbers[i], @has_one_texture[i]) = (number, first_object == last_object)
  }
}

inline fn adopt(edit values: Block<i32>, value: i32, ranks: Block<u32>, rank: u32) {
  claim every k in 0..block_lanes {
    values[k] == if ranks[k] == rank { value } else { (old values)[k] }
  }

  for k in 0..block_lanes {
    values[k] = if ranks[k] == rank { value } else { values[k] }
  }
}

simd fn Shader.divide(edit self, edit doubts: BlockList) {
  require doubts.size + @count <= tile_blocks
  claim doubts.size <= old doubts.size + @count

  for i in 0..@count {
    if not @work[i].weights.divide() { doubts.add_if(true, @numbers[i]) }
  }
}

// Finds each pixel's texels, light and haze.
simd fn Shader.locate_planned(edit self, scene: Scene) {
  proved require @has_plans(@count, scene)
  claim every i in 0..@count { are_in_level(@work[i].upper_places, @plans[@plan_of[i]]) }

  for i in 0..@count {
    invariant every done in 0..i {
      are_in_level(@work[done].upper_places, @plans[@plan_of[done]])
    }

    plan = @plans[@plan_of[i]]
    edit work = @work[i]
    u = work.weights.blend(block(_ => plan.u_steps[0]), block(_ => plan.u_steps[1]))
    v = work.weights.blend(block(_ => plan.v_steps[0]), block(_ => plan.v_steps[1]))
    across = block(k => in_texels(u[k] +% plan.first_u, plan.width_bits))
    down = block(k => in_texels(v[k] +% plan.first_v, plan.height_bits))
    (work.fragments.across, work.fragments.down) = (across, down)
    work.upper_places = planned_places(across, down, plan)

    if (plan.light_steps[0] | plan.light_steps[1]) == 0 {
      work.fragments.light = block(_ => fraction_of(plan.first_light >> 1))
    } else {
      light = work.weights.blend_sixteenths(
        block(_ => plan.light_steps[0]),
        block(_ => plan.light_steps[1]),
      )
      work.fragments.light = block(k => fraction_of((light[k] +% plan.first_light) >> 1))
    }

    logs = scene.survey.logs[@numbers[i]]
    work.fragments.haze = fractions_in(plan.haze, block(k => u32.wrap(logs[k] -% plan.least_log)))
  }
}

// From the start of the plan's mipmap.
inline fn planned_places(across: Block<u32>, down: Block<u32>, plan: Plan) -> Block<u32> {
  proved require plan.has_layout()
  claim are_in_level(result, plan)

  both = block(k => ((across[k] >> 16) | (down[k] & 0xffff_0000)) & plan.last_texel)
  (texels, steps) = (halves_of(both), halves_of(block(_ => plan.place_steps)))
  places = block(
    k => u32.wrap(
      i32(texels[2 * k]) * i32(steps[2 * k]) +% i32(texels[2 * k + 1]) * i32(steps[2 * k + 1])
    )
  )

  prove every k in 0..block_lanes { is_in_level(places[k], plan.width_bits, plan.height_bits) } by {
    planned_place_is_inside((across[k] >> 16) | (down[k] & 0xffff_0000), plan)
  }

  places
}

simd fn Shader.locate_mixed(edit self, scene: Scene) {
  proved require @has_skins(@count, scene)
  claim @has_places(@count, scene)

  for i in 0..@count {
    invariant @has_places(i, scene)

    spec ranks = scene.survey.ranks[@numbers[i]]
    (skin, logs) = (@skins[i], scene.survey.logs[@numbers[i]])
    edit work = @work[i]
    u = work.weights.blend(skin.u_steps[0], skin.u_steps[1])
    v = work.weights.blend(skin.v_steps[0], skin.v_steps[1])
    firsts = block(k => u32.wrap(skin.u_and_v[k]))
    spots = locate(
      block(k => u[k] +% ((firsts[k] <<% 1) | 1)),
      block(k => v[k] +% ((firsts[k] >> 15) | 1)),
      block(k => level_for(skin.light_and_footprint[k] >> 16, logs[k])),
      block(k => Halvings(skin.side_bits[k] & 31)),
      block(k => Halvings((skin.side_bits[k] >> 16) & 31)),
    )

    prove every k in 0..block_lanes {
      is_in_texture(spots.upper_places[k], ranks[k], scene)
        and is_in_texture(spots.lower_places[k], ranks[k], scene)
    } by {
      level_is_inside(
        scene.objects[scene.object_of(ranks[k])].texture,
        u32(skin.side_bits[k] & 31),
        u32((skin.side_bits[k] >> 16) & 31),
      )
    }

    (work.fragments.across, work.fragments.down) = (spots.across, spots.down)
    (work.upper_places, work.lower_places) = (spots.upper_places, spots.lower_places)

    light = work.weights.blend_sixteenths(
      block(k => (skin.light_steps[k] <<% 16) >> 12),
      block(k => (skin.light_steps[k] >> 16) << 4),
    )

    work.fragments.light =
      block(k => fraction_of(((light[k] +% 1) >> 1) +% u32.wrap(skin.light_and_footprint[k])))
    work.fragments.haze = scene.haze.fractions_at(block(k => i32(logs[k])))
  }
}

simd fn Shader.fetch_planned(edit self, scene: Scene) {
  proved require @has_plans(@count, scene)
  proved require every i in 0..@count { are_in_level(@work[i].upper_places, @plans[@plan_of[i]]) }

  var i = 0
  while i < @count {
    run = @plan_of[i]
    plan = @plans[run]
    bytes = scene.objects[plan.object].texture.bytes[plan.start..]
    (upper, lower) = (bytes[..bytes.size - plan.stride], bytes[plan.stride..])
    while i < @count and @plan_of[i] == run {
      edit work = @work[i]
      places = work.upper_places
      check_places(places, upper.size)

      // Two pixels at a time, since two stores to one cache line take no longer than one.
      for column in 0..lanes {
        k = 2 * column
        (one, other) = (places[k], places[k + 1])
        (a, b) = (upper.load_le64(one), upper.load_le64(other))
        (c, d) = (lower.load_le64(one), lower.load_le64(other))
        (work.fragments.upper_pairs[k], work.fragments.upper_pairs[k + 1]) = (a, b)
        (work.fragments.lower_pairs[k], work.fragments.lower_pairs[k + 1]) = (c, d)
      }

      i += 1
    }
  }
}

simd fn Shader.fetch_mixed(edit self, scene: Scene) {
  proved require scene.is_valid(), @has_skins(@count, scene), @has_places(@count, scene)

  for i in 0..@count {
    edit work = @work[i]
    if @has_one_texture[i] {
      bytes = texture_at(scene, @numbers[i], 0)
      fetch(work.upper_places, bytes, edit work.fragments.upper_pairs)
      fetch(work.lower_places, bytes, edit work.fragments.lower_pairs)
    } else {
      for k in 0..block_lanes {
        bytes = texture_at(scene, @numbers[i], k)
        work.fragments.upper_pairs[k] = bytes.load_le64(work.upper_places[k])
        work.fragments.lower_pairs[k] = bytes.load_le64(work.lower_places[k])
      }
    }
  }
}

inline fn texture_at(scene: Scene, number: BlockNumber, pixel: BlockLane) -> [u8] {
  spec object = scene.object_of(scene.survey.ranks[number][pixel])
  proved require scene.is_valid()
  claim 0 <= object < scene.objects.size and result.size == scene.objects[object].texture.bytes.size

  (group, lane) = scene.surface_at(number, pixel)
  scene.objects[scene.surfaces[group].objects[lane]].texture.bytes
}

simd fn Shader.finish(self, scene: Scene, edit pixels: [Colour], stride: Side) {
  proved require holds_tile(pixels.size, stride, scene.area)

  for i in 0..@count {
    put(@work[i].fragments.colours(scene.haze.colour), @numbers[i], scene.area, edit pixels, stride)
  }
}

// `pixels` is the rows of the tile's band.
pub inline fn put(
  colours: Block<Colour>,
  number: BlockNumber,
  tile: Tile,
  edit pixels: [Colour],
  stride: Side,
) {
  proved require holds_tile(pixels.size, stride, tile)

  (x, y) = corner_of(number)
  at = y * stride + tile.left + x
  if tile.left + x + lanes <= tile.right and tile.top + y + 2 <= tile.bottom {
    edit upper = pixels[at..at + lanes]
    for k in 0..lanes { upper[k] = colours[2 * k] }
    edit lower = pixels[at + stride..at + stride + lanes]
    for k in 0..lanes { lower[k] = colours[2 * k + 1] }
  } else {
    put_part(colours, number, tile, edit pixels, stride)
  }
}

fn put_part(
  colours: Block<Colour>,
  number: BlockNumber,
  tile: Tile,
  edit pixels: [Colour],
  stride: Side,
) {
  proved require holds_tile(pixels.size, stride, tile)

  (left, top) = corner_of(number)
  for y in 0..min(tile.bottom - tile.top - top, 2) {
    for x in 0..min(tile.right - tile.left - left, lanes) {
      pixels[(top + y) * stride + tile.left + left + x] = colours[2 * x + y]
    }
  }
}
