// The tints of a block of a see-through surface, with exactly the answers of `Surface.tint_at`.

import ./colour { Colour, Share }
import ./depth { SurfaceNearness }
import ./depth_buffer { key_of }
import ./filter { Fragments, fraction_of }
import ./opacity { Opacity, Tint, solid }
import ./outline { Pixel }
import ./rows { Block, BlockLane, Row, block, block_lanes, lanes, row }
import ./sky { Haze }
import ./surface { Surface }
import ./survey { logs_of }
import ./texels { Halvings, Spots, fetch, level_for, locate }
import ./texture { Texture, pair_size, texel_size }
import ./triple { map_three }
import ./weight_block { PlaneValue, Planes, WeightBlock }

// A colour is meaningless where its opacity is 0.
pub data TintBlock {
  colours: Block<Colour> = [0; block_lanes],
  opacities: Block<Opacity> = [0; block_lanes],
}

pub inline fn TintBlock.at(self, lane: BlockLane) -> Tint {
  Tint { colour: @colours[lane], opacity: @opacities[lane] }
}

// The block begins at (x, y). It's none if lanes can't do it exactly, and meaningless unless the
// surface `suits_lanes`.
pub inline fn tints_of(
  surface: Surface,
  x: Pixel,
  y: Pixel,
  nearness: [Row<SurfaceNearness>; 2],
  texture: Texture,
  haze: Haze,
) -> TintBlock? {
  claim never panics

  weights = try weights_at(surface, x, y)
  logs = logs_of(row(k => key_of(nearness[0][k], 0)), row(k => key_of(nearness[1][k], 0)))
  Spots { across, down, upper_places, lower_places } = locate(
    blend_in_halves(surface.u, weights),
    blend_in_halves(surface.v, weights),
    block(k => level_for(surface.log_footprint, logs[k])),
    block(_ => Halvings(texture.width_bits)),
    block(_ => Halvings(texture.height_bits)),
  )

  upper = weigh_pairs(upper_places, across, texture)
  lower = weigh_pairs(lower_places, across, texture)
  whole = weigh(upper.opacities, lower.opacities, down)
  if not rows.any(k => whole.opacities[k] > 0) { return TintBlock {} }

  light = blend_in_halves(map_three(surface.light, share => i32(share)), weights)
  var fragments = Fragments {
    upper_pairs: [0; block_lanes],
    lower_pairs: [0; block_lanes],
    across,
    down,
    light: block(k => fraction_of(light[k] >> 1)),
    haze: haze.fractions_at(block(k => i32(logs[k]))),
  }

  fetch(upper_places, texture.bytes, edit fragments.upper_pairs)
  fetch(lower_places, texture.bytes, edit fragments.lower_pairs)
  colours = fragments.weighed_colours(upper.shares, lower.shares, whole.shares, haze.colour)
  TintBlock { colours, opacities: whole.opacities }
}

inline fn weights_at(surface: Surface, x: Pixel, y: Pixel) -> WeightBlock? {
  var upper: Planes = [[0; lanes]; 3], lower: Planes = [[0; lanes]; 3]
  for corner in 0..3 {
    plane = surface.planes[corner]
    start = plane.at_origin + plane.per_row * y + plane.per_column * x
    upper[corner] = row(k => PlaneValue(start + plane.per_column * k))
    lower[corner] = row(k => PlaneValue(start + plane.per_column * k + plane.per_row))
  }

  var weights = WeightBlock()
  weights.begin(upper, lower)
  if weights.divide() { weights } else { none }
}

// Blends the corners' values. It adds a half, so that halving this rounds to the nearest.
inline fn blend_in_halves(corners: [i32; 3], weights: WeightBlock) -> Block<u32> {
  [a, b, c] = corners
  moved = weights.blend(block(_ => b -% a), block(_ => c -% a))
  block(k => moved[k] +% (u32.wrap(a) <<% 1) +% 1)
}

// As `mix_tints` finds for each lane: the mixture's opacity, and the second colour's share in it.
data Weighed { opacities: Block<Opacity>, shares: Block<u32> }

inline fn weigh_pairs(places: Block<u32>, across: Block<u32>, texture: Texture) -> Weighed {
  proved require every k in 0..block_lanes { Int(places[k]) + pair_size <= texture.bytes.size }

  if not texture.is_see_through() {
    return weigh([solid; block_lanes], [solid; block_lanes], across)
  }

  texels = block(k => places[k] / texel_size)
  (lefts, rights) = (texture.opacities[..texture.opacities.size - 1], texture.opacities[1..])
  var left: Block<Opacity> = [0; block_lanes], right: Block<Opacity> = [0; block_lanes]
  for k in 0..block_lanes { left[k] = lefts[texels[k]] }
  for k in 0..block_lanes { right[k] = rights[texels[k]] }
  weigh(left, right, across)
}

// The second byte of each place is the share that an ordinary texture would give to `b`.
inline fn weigh(a: Block<Opacity>, b: Block<Opacity>, places: Block<u32>) -> Weighed {
  of_b = block(k => Share((places[k] >> 8) & 255))
  if not rows.any(k => a[k] != b[k]) {
    return Weighed { opacities: a, shares: block(k => u32(of_b[k])) }
  }

  sums = block(k => weighted_sum(a[k], b[k], of_b[k]))
  Weighed {
    opacities: block(k => Opacity((sums[k] + 128) >> 8)),
    shares: shares_of(block(k => b[k] * of_b[k]), sums),
  }
}

type WeightedSum = u32 where it <= 256 * solid

inline fn weighted_sum(a: Opacity, b: Opacity, of_b: Share) -> WeightedSum {
  a * (256 - of_b) + b * of_b
}

// Each part as a share of its whole, to the nearest 256th. Lanes can't divide, so this is long
// division, to one more bit than that.
inline fn shares_of(parts: Block<u32>, wholes: Block<WeightedSum>) -> Block<u32> {
  var left = parts, found: Block<u32> = [0; block_lanes]
  for _ in 0..9 {
    for k in 0..block_lanes {
      twice = left[k] <<% 1
      found[k] = (found[k] <<% 1) | if twice >= wholes[k] { u32(1) } else { 0 }
      left[k] = if twice >= wholes[k] { twice -% wholes[k] } else { twice }
    }
  }

  block(k => (found[k] +% 1) >> 1)
}
