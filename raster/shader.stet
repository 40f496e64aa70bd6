// Colours in a tile's blocks, with exactly the answers of `Surface.fragment_at`.
//
// Each step is done for a batch of blocks before the next begins. The short loops keep several
// blocks in flight, and let many texels be on their way from memory at once.

import ./colour { Colour }
import ./filter { Fragments }
import ./logarithm { octave }
import ./mesh { Object }
import ./outline { Rect }
import ./reciprocal { least_top, reciprocals_of }
import ./rows {
  Block, BlockLane, Lane, Row, block, block_lanes, lanes, row, times_signed, times_unsigned, weave,
}
import ./sky { Haze }
import ./surface_row { Blend, Skin, SurfaceRow }
import ./survey { BlockNumber, Survey, corner_of }
import ./texture { span_bits, texel_size }
import ./weight_row { PlaneRow }

pub const batch_size = 16

// What the shader needs to know about a tile.
pub data Scene {
  area: Rect,
  survey: read Survey,
  surfaces: [SurfaceRow],
  slots: [u16],  // Where each rank's surface is, counting lanes.
  objects: [Object],
  haze: Haze,
}

inline fn Scene.surface_at(self, number: BlockNumber, lane: BlockLane) -> (Int, Lane) {
  slot = Int(@slots[@survey.rank_at(number, lane)])
  (slot / lanes, slot % lanes)
}

// One row's second and third corners' weights. They start as the top bits of a numerator.
data Weights { second: Row<Int>, third: Row<Int> }

// A block that's being coloured.
data Work {
  upper: Weights,
  lower: Weights,
  tops: Block<u32>,          // Of the sum of each pixel's weights.
  upper_places: Block<u32>,  // Of each pair of texels, in the texture's bytes.
  lower_places: Block<u32>,
  fragments: Fragments,
}

pub type Shader {
  work: [Work; batch_size],
  skins: [Skin<Block<i32>>; batch_size],
  has_one_texture: [Bool; batch_size],
}

pub fn Shader.new() -> Shader {
  (words, wide, signed) = ([u32(0); block_lanes], [u64(0); block_lanes], [i32(0); block_lanes])
  weights = Weights { second: [0; lanes], third: [0; lanes] }
  blend = Blend { first: signed, second: signed, third: signed }
  Shader {
    work: [Work {
      upper: weights,
      lower: weights,
      tops: words,
      upper_places: words,
      lower_places: words,
      fragments: Fragments {
        upper_pairs: wide,
        lower_pairs: wide,
        across: words,
        down: words,
        light: words,
        haze: words,
      },
    }; batch_size],
    skins: [Skin {
      u: blend,
      v: blend,
      light: blend,
      log_footprint: signed,
      width_bits: signed,
      height_bits: signed,
      total_texels: signed,
    }; batch_size],
    has_one_texture: [false; batch_size],
  }
}

// Colours up to a batch of blocks. Returns a bit for each one that lanes couldn't do exactly.
pub fn Shader.colour(
  edit self,
  blocks: [BlockNumber],
  are_mixed: Bool,
  scene: Scene,
  edit pixels: [Colour],
  stride: Size,
) -> u32 {
  require blocks.size <= batch_size

  if are_mixed { @weigh_mixed(blocks, scene) } else { @weigh_single(blocks, scene) }
  doubts = divide(edit @work[..blocks.size])
  if are_mixed { @locate_mixed(blocks, scene) } else { @locate_single(blocks, scene) }
  @fetch(blocks, scene)
  @finish(blocks, scene, edit pixels, stride)
  doubts
}

// The three corners' planes, at a row of pixels.
type Planes = [Row<PlaneValue>; 3]
type PlaneValue = Int where -5 << 59 <= it <= 5 << 59

inline fn plane_at(
  plane: PlaneRow,
  lane: Lane,
  x: Int,
  y: Int,
) -> (Row<PlaneValue>, Row<PlaneValue>) {
  require 0 <= x < 1 << 15, 0 <= y < 1 << 15, x + y < 35_000

  first = plane.at_origin[lane] + plane.per_row[lane] * y + plane.per_column[lane] * x
  upper = row(k => first + plane.per_column[lane] * k)
  (row(k => PlaneValue(upper[k])), row(k => PlaneValue(upper[k] + plane.per_row[lane])))
}

simd fn Shader.weigh_single(edit self, blocks: [BlockNumber], scene: Scene) {
  require blocks.size <= batch_size

  for i, number in blocks {
    (x, y) = corner_of(number)
    (group, lane) = scene.surface_at(number, 0)
    planes = scene.surfaces[group].planes
    (upper_a, lower_a) = plane_at(planes[0], lane, scene.area.left + x, scene.area.top + y)
    (upper_b, lower_b) = plane_at(planes[1], lane, scene.area.left + x, scene.area.top + y)
    (upper_c, lower_c) = plane_at(planes[2], lane, scene.area.left + x, scene.area.top + y)
    @work[i].begin([upper_a, upper_b, upper_c], [lower_a, lower_b, lower_c])
    @has_one_texture[i] = true
  }
}

// Each of a block's shapes puts its own numbers in the lanes that it owns.
simd fn Shader.weigh_mixed(edit self, blocks: [BlockNumber], scene: Scene) {
  require blocks.size <= batch_size

  var upper: Planes = [[0; lanes]; 3], lower: Planes = [[0; lanes]; 3], skin = copy @skins[0]
  for i, number in blocks {
    (x, y) = corner_of(number)
    ranks = scene.survey.ranks[number]
    (upper_ranks, lower_ranks) = (row(k => Int(ranks[2 * k])), row(k => Int(ranks[2 * k + 1])))
    var left = u32(0xffff), least = Int.max_value(), most = 0
    while left != 0 {
      first = left.trailing_zeros() & 15
      rank = ranks_at(scene, number, first)
      (group, lane) = scene.surface_at(number, first)
      surface = scene.surfaces[group]
      for corner in 0..3 {
        (above, below) =
          plane_at(surface.planes[corner], lane, scene.area.left + x, scene.area.top + y)
        upper[corner] = row(k => if upper_ranks[k] == rank { above[k] } else { upper[corner][k] })
        lower[corner] = row(k => if lower_ranks[k] == rank { below[k] } else { lower[corner][k] })
      }

      adopt_blend(edit skin.u, surface.skin.u, lane, ranks, rank)
      adopt_blend(edit skin.v, surface.skin.v, lane, ranks, rank)
      adopt_blend(edit skin.light, surface.skin.light, lane, ranks, rank)
      adopt(edit skin.log_footprint, surface.skin.log_footprint[lane], ranks, rank)
      adopt(edit skin.width_bits, surface.skin.width_bits[lane], ranks, rank)
      adopt(edit skin.height_bits, surface.skin.height_bits[lane], ranks, rank)
      adopt(edit skin.total_texels, surface.skin.total_texels[lane], ranks, rank)
      (least, most) = (min(least, surface.objects[lane]), max(most, surface.objects[lane]))
      left &= rows.bits(k => ranks[k] != rank)
    }

    @work[i].begin(upper, lower)
    @skins[i] = skin
    @has_one_texture[i] = least == most
  }
}

inline fn ranks_at(scene: Scene, number: BlockNumber, lane: BlockLane) -> u32 {
  scene.survey.ranks[number][lane]
}

inline fn adopt_blend(
  edit to: Blend<Block<i32>>,
  from: Blend<Row<i32>>,
  lane: Lane,
  ranks: Block<u32>,
  rank: u32,
) {
  adopt(edit to.first, from.first[lane], ranks, rank)
  adopt(edit to.second, from.second[lane], ranks, rank)
  adopt(edit to.third, from.third[lane], ranks, rank)
}

inline fn adopt(edit values: Block<i32>, value: i32, ranks: Block<u32>, rank: u32) {
  for k in 0..block_lanes {
    values[k] = if ranks[k] == rank { value } else { values[k] }
  }
}

inline fn Work.begin(edit self, upper: Planes, lower: Planes) {
  @tops = weave(@upper.begin(upper), @lower.begin(lower))
}

// Keeps the top bits of two corners' weights, and returns those of the sum of all three.
inline fn Weights.begin(edit self, planes: Planes) -> Row<Int> {
  (second, third) = (row(k => max(planes[1][k], 0)), row(k => max(planes[2][k], 0)))
  sums = row(k => max(planes[0][k], 0) + second[k] + third[k])
  shifts = row(k => 33 - (sums[k] | least_top).leading_zeros())
  @second = row(k => second[k] >> shifts[k])
  @third = row(k => third[k] >> shifts[k])
  row(k => sums[k] >> shifts[k])
}

// Returns a bit for each block with a sum that's too small to have 31 top bits.
simd fn divide(edit batch: [Work]) -> u32 {
  require batch.size <= batch_size

  var doubts = u32(0)
  for i, edit work in batch {
    tops = work.tops
    doubts |= u32(Int(rows.any(k => tops[k] < least_top))) << i
    (upper, lower) = reciprocals_of(tops)
    work.upper.scale(upper)
    work.lower.scale(lower)
  }

  doubts
}

inline fn Weights.scale(edit self, reciprocals: Row<Int>) {
  @second = row(k => Int(u64.wrap(times_unsigned(@second[k], reciprocals[k])) >> 32))
  @third = row(k => Int(u64.wrap(times_unsigned(@third[k], reciprocals[k])) >> 32))
}

simd fn Shader.locate_single(edit self, blocks: [BlockNumber], scene: Scene) {
  require blocks.size <= batch_size

  for i, number in blocks {
    (group, lane) = scene.surface_at(number, 0)
    skin = scene.surfaces[group].skin
    @work[i].locate(
      Skin {
        u: spread(skin.u, lane),
        v: spread(skin.v, lane),
        light: spread(skin.light, lane),
        log_footprint: block(_ => skin.log_footprint[lane]),
        width_bits: block(_ => skin.width_bits[lane]),
        height_bits: block(_ => skin.height_bits[lane]),
        total_texels: block(_ => skin.total_texels[lane]),
      },
      scene.survey.logs[number],
    )

    @work[i].fragments.haze = scene.haze.thicknesses_at(scene.survey.logs[number])
  }
}

inline fn spread(blend: Blend<Row<i32>>, lane: Lane) -> Blend<Block<i32>> {
  Blend {
    first: block(_ => blend.first[lane]),
    second: block(_ => blend.second[lane]),
    third: block(_ => blend.third[lane]),
  }
}

simd fn Shader.locate_mixed(edit self, blocks: [BlockNumber], scene: Scene) {
  require blocks.size <= batch_size

  for i, number in blocks {
    @work[i].locate(@skins[i], scene.survey.logs[number])
    @work[i].fragments.haze = scene.haze.thicknesses_at(scene.survey.logs[number])
  }
}

// Finds each pixel's texels and light.
inline fn Work.locate(edit self, skin: Skin<Block<i32>>, logs: Block<i32>) {
  (u, v, light) = (@blend(skin.u), @blend(skin.v), @blend(skin.light))
  @fragments.light = block(k => light[k] & 511)

  levels = block(k => {
    wanted = (skin.log_footprint[k] -% 3 *% logs[k] +% octave) >> 7
    min(max(wanted, 0), max(skin.width_bits[k], skin.height_bits[k]))
  })

  width_bits = block(k => Int(max(skin.width_bits[k] -% levels[k], 0) & 31))
  height_bits = block(k => Int(max(skin.height_bits[k] -% levels[k], 0) & 31))
  (widths, heights) = (block(k => u32(1) << width_bits[k]), block(k => u32(1) << height_bits[k]))

  // These are in 256ths of a texel, from the centre of the first.
  across = block(k => ((u[k] <<% width_bits[k]) >> 8) -% 128)
  down = block(k => ((v[k] <<% height_bits[k]) >> 8) -% 128)
  @fragments.across = block(k => across[k] & 255)
  @fragments.down = block(k => down[k] & 255)

  texels = block(k => {
    (x, y) = ((across[k] >> 8) & (widths[k] -% 1), (down[k] >> 8) & (heights[k] -% 1))
    full = (u32(1) << Int(skin.width_bits[k] & 31)) +% (u32(1) << Int(skin.height_bits[k] & 31))
    larger = u32.wrap(skin.total_texels[k]) & (0 -% ((widths[k] +% widths[k]) <<% height_bits[k]))
    larger
      +% 2 *% (full -% widths[k] -% heights[k] +% u32.wrap(levels[k]))
      +% (y <<% width_bits[k])
      +% y
      +% x
  })

  @upper_places = block(k => texels[k] *% texel_size)
  @lower_places = block(k => (texels[k] +% widths[k] +% 1) *% texel_size)
}

// The low 16 bits are right, and they're all that a texture or a light needs.
inline fn Work.blend(self, corners: Blend<Block<i32>>) -> Block<u32> {
  sums = weave(
    row(
      k => (
        times_signed(@upper.second[k], corners.second[2 * k])
          +% times_signed(@upper.third[k], corners.third[2 * k])
      ) >> 28
    ),
    row(
      k => (
        times_signed(@lower.second[k], corners.second[2 * k + 1])
          +% times_signed(@lower.third[k], corners.third[2 * k + 1])
      ) >> 28
    ),
  )

  block(k => ((sums[k] +% 1) >> 1) +% u32.wrap(corners.first[k]))
}

fn Shader.fetch(edit self, blocks: [BlockNumber], scene: Scene) {
  require blocks.size <= batch_size

  for i, number in blocks {
    edit work = @work[i]
    if @has_one_texture[i] {
      bytes = scene.texture_at(number, 0)
      for k in 0..block_lanes { work.fetch(k, bytes) }
    } else {
      for k in 0..block_lanes { work.fetch(k, scene.texture_at(number, k)) }
    }
  }
}

inline fn Scene.texture_at(self, number: BlockNumber, lane: BlockLane) -> [u8] {
  (group, at) = @surface_at(number, lane)
  @objects[@surfaces[group].objects[at]].texture.bytes
}

inline fn Work.fetch(edit self, lane: BlockLane, bytes: [u8]) {
  @fragments.upper_pairs[lane] = bytes.load_le64(@upper_places[lane])
  @fragments.lower_pairs[lane] = bytes.load_le64(@lower_places[lane])
}

simd fn Shader.finish(
  self,
  blocks: [BlockNumber],
  scene: Scene,
  edit pixels: [Colour],
  stride: Size,
) {
  require blocks.size <= batch_size

  for i, number in blocks {
    put(@work[i].fragments.colours(scene.haze.colour), number, scene.area, edit pixels, stride)
  }
}

// `pixels` is the rows of the tile's band.
pub inline fn put(
  colours: Block<Colour>,
  number: BlockNumber,
  tile: Rect,
  edit pixels: [Colour],
  stride: Size,
) {
  (x, y) = corner_of(number)
  at = y * stride + tile.left + x
  if tile.left + x + lanes <= tile.right and tile.top + y + 2 <= tile.bottom {
    edit upper = pixels[at..at + lanes]
    for k in 0..lanes { upper[k] = colours[2 * k] }
    edit lower = pixels[at + stride..at + stride + lanes]
    for k in 0..lanes { lower[k] = colours[2 * k + 1] }
  } else {
    put_part(
      colours,
      tile.right - tile.left - x,
      tile.bottom - tile.top - y,
      edit pixels[at..],
      stride,
    )
  }
}

fn put_part(colours: Block<Colour>, width: Int, height: Int, edit pixels: [Colour], stride: Size) {
  for y in 0..min(height, 2) {
    for x in 0..min(width, lanes) { pixels[y * stride + x] = colours[2 * x + y] }
  }
}
