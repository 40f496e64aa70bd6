// What's the same for a run of blocks that have one surface, one mipmap and one window of haze.

import ./logarithm { octave }
import ./mesh { Object }
import ./plane_row { PlaneStep }
import ./rows { Row, lanes, row }
import ./scene { Scene }
import ./sky { WindowStart, window }
import ./survey { BlockNumber }
import ./texels { level_for, logs_per_level }
import ./texture { SideBits, level_is_inside, level_of, max_lane_side_bits, texel_size }

pub type TileStart = Int where -17 << 57 <= it <= 17 << 57

pub data Plan {
  first_rows: [Row<TileStart>; 3] = [[0; lanes]; 3],  // Each plane, at the tile's first pixels.
  per_column: [PlaneStep; 3] = [0; 3],
  per_row: [PlaneStep; 3] = [0; 3],
  rank: u32 = 0,
  least_log: i32 = 0,
  log_count: u32 = 0,  // How many logs it serves, from the least up.
  haze: WindowStart = 0,
  // A first value is in halves, and has one more so as to round to the nearest.
  first_u: u32 = 0,
  first_v: u32 = 0,
  first_light: u32 = 0,
  u_steps: [i32; 2] = [0; 2],
  v_steps: [i32; 2] = [0; 2],
  light_steps: [i32; 2] = [0; 2],  // In sixteenths.
  width_bits: SideBits = 0,
  height_bits: SideBits = 0,
  last_texel: u32 = 0,   // The mipmap's last column, and in the high half its last row.
  place_steps: u32 = 0,  // How many bytes a column takes, and a row.
  start: Size = 0,
  stride: Size = 0,
  object: Size = 0,
}

// Whether it has the layout of a mipmap that's inside its object's texture.
pub spec fn Plan.is_valid(self, objects: [Object]) -> Bool {
  @has_layout()
    and @object < objects.size
    and level_of(@width_bits, @height_bits).end() <= objects[@object].texture.bytes.size
}

// The lanes' limit on its sides keeps the steps, and a texel's column and row, in 16 signed bits.
pub spec fn Plan.has_layout(self) -> Bool {
  opaque

  level = level_of(@width_bits, @height_bits)
  @start == level.start
    and @stride == level.stride
    and max(@width_bits, @height_bits) <= max_lane_side_bits
    and @last_texel == level.width - 1 + ((level.height - 1) << 16)
    and @place_steps == texel_size + (level.stride << 16)
}

// Makes this the plan for a block's first pixel.
pub simd fn Plan.reset(edit self, number: BlockNumber, scene: Scene) {
  proved require scene.is_valid()
  claim @is_valid(scene.objects)

  (group, lane) = scene.surface_at(number, 0)
  surface = scene.surfaces[group]
  for corner in 0..3 {
    plane = surface.planes[corner]
    (per_column, per_row) = (plane.per_column[lane], plane.per_row[lane])
    first = plane.at_origin[lane] + per_row * scene.area.top + per_column * scene.area.left
    @first_rows[corner] = row(k => TileStart(first + per_column * k))
    (@per_column[corner], @per_row[corner]) = (per_column, per_row)
  }

  skin = surface.skin
  (@first_u, @first_v) =
    (first_in_halves(skin.u_and_v[lane]), first_in_halves(skin.u_and_v[lane] >> 16))
  @first_light = first_in_halves(skin.light_and_footprint[lane])
  @u_steps = [skin.u_steps[0][lane], skin.u_steps[1][lane]]
  @v_steps = [skin.v_steps[0][lane], skin.v_steps[1][lane]]
  @light_steps = [16 * i32(i16.wrap(skin.light_steps[lane])), 16 * (skin.light_steps[lane] >> 16)]
  (@rank, @object) = (scene.survey.ranks[number][0], surface.objects[lane])

  // It serves the logs near the first pixel's for which `level_for` gives the same mipmap.
  (footprint, log) = (skin.light_and_footprint[lane] >> 16, scene.survey.logs[number][0])
  wanted = Int(level_for(footprint, log))
  excess = Int(footprint) + octave - wanted * logs_per_level
  least = max((excess - logs_per_level).floor_div(3) + 1, Int(log) - window / 2)
  most = if wanted == 0 { least + window } else { excess.floor_div(3) }
  (@least_log, @log_count) = (i32(least), u32(min(most + 1 - least, window)))
  @haze = scene.haze.window_from(@least_log)

  @width_bits = u32(max(Int(skin.side_bits[lane] & 0xffff) - wanted, 0))
  @height_bits = u32(max(Int(skin.side_bits[lane] >> 16) - wanted, 0))
  level = level_of(@width_bits, @height_bits)
  (@start, @stride) = (level.start, level.stride)
  @last_texel = u32(level.width - 1 + ((level.height - 1) << 16))
  @place_steps = u32(texel_size + (level.stride << 16))
}

inline fn first_in_halves(first: i32) -> u32 { 2 * u32(first & 0xffff) + 1 }

// Whether a block that has one surface can use this plan.
pub inline fn Plan.serves(self, number: BlockNumber, scene: Scene) -> Bool {
  logs = scene.survey.logs[number]
  (scene.survey.ranks[number][0] == @rank)
    & (not rows.any(k => u32.wrap(logs[k] -% @least_log) >= @log_count))
}
