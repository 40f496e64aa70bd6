// Finds and fetches a block's texels in vector lanes, with the answers of `texture.sample`. Solid
// surfaces and see-through ones both come here.

part proofs/texels

import ./logarithm { octave }
import ./rows { Block, block, block_lanes }
import ./texture { SideBits, is_large, level_of, pair_size, room_per_side, span_bits, texel_size }

// Each mipmap has a quarter of the texels of the one before, which is two octaves.
pub const logs_per_level = 2 * octave
const level_shift = logs_per_level.trailing_zeros()

// A number of halvings, such as a mipmap's number or the logarithm of a side.
pub type Halvings = i32 where it >= 0

// The closest mipmap, as `Surface.level_by_area` finds it. It may be beyond the texture's last.
pub inline fn level_for(log_footprint: i32, log_nearness: i32) -> Halvings {
  max((log_footprint +% octave -% log_nearness -% (log_nearness <<% 1)) >> level_shift, 0)
}

// Where each of a block's pixels reads its texture.
pub data Spots {
  across: Block<u32>,  // As `in_texels` gives.
  down: Block<u32>,
  upper_places: Block<u32>,  // Of each pair of texels, in the texture's bytes.
  lower_places: Block<u32>,
}

// Takes texture coordinates in halves. Each pixel has its own mipmap, and its own texture's sides.
pub inline fn locate(
  u: Block<u32>,
  v: Block<u32>,
  levels: Block<Halvings>,
  width_bits: Block<Halvings>,
  height_bits: Block<Halvings>,
) -> Spots {
  proved require every k in 0..block_lanes { max(width_bits[k], height_bits[k]) <= span_bits }

  claim every k in 0..block_lanes {
    is_in_mipmaps(result.upper_places[k], width_bits[k], height_bits[k])
      and is_in_mipmaps(result.lower_places[k], width_bits[k], height_bits[k])
  }

  widths = block(k => u32(max(width_bits[k] - levels[k], 0)))
  heights = block(k => u32(max(height_bits[k] - levels[k], 0)))
  across = block(k => in_texels(u[k], widths[k]))
  down = block(k => in_texels(v[k], heights[k]))
  upper_places = block(k => texel_place(across[k], down[k], widths[k], heights[k]))
  lower_places = block(k => upper_places[k] +% stride_of(widths[k]))

  prove every k in 0..block_lanes {
    is_in_mipmaps(upper_places[k], width_bits[k], height_bits[k])
      and is_in_mipmaps(lower_places[k], width_bits[k], height_bits[k])
  } by {
    texel_place_is_inside(
      across[k],
      down[k],
      widths[k],
      heights[k],
      u32(width_bits[k]),
      u32(height_bits[k]),
    )
  }

  Spots { across, down, upper_places, lower_places }
}

// Takes a texture coordinate in halves. Returns it in 65,536ths of a texel from the first's centre.
pub inline fn in_texels(coordinate: u32, side_bits: u32) -> u32 {
  ((coordinate >> 1) <<% Int(side_bits & 31)) -% (1 << 15)
}

// These two follow `level_of`. The place is from the start of the texture.
inline fn texel_place(across: u32, down: u32, width_bits: u32, height_bits: u32) -> u32 {
  (width, height) = (u32(1) << Int(width_bits & 31), u32(1) << Int(height_bits & 31))
  (x, y) = ((across >> 16) & (width -% 1), (down >> 16) & (height -% 1))
  start = (height <<% Int(width_bits & 31)) +% room_per_side *% (width +% height)
  start +% y *% stride_of(width_bits) +% texel_size *% x
}

inline fn stride_of(width_bits: u32) -> u32 {
  texel_size *% ((u32(1) << Int(width_bits & 31)) +% 1)
}

// A guard that takes claims to prove is still compiled. So one comparison for the block takes the
// place of a guard on each read.
pub inline fn check_places(places: Block<u32>, size: Size) {
  proved require every k in 0..block_lanes { Int(places[k]) + pair_size <= size }
  claim every k in 0..block_lanes { Int(places[k]) + pair_size <= size }

  last = u32(min(size - pair_size, u32.max_value()))
  var beyond = u32(0)
  for k in 0..block_lanes {
    invariant beyond <= k and (beyond > 0 or every done in 0..k { places[done] <= last })

    beyond += u32(Int(places[k] > last))
  }

  if beyond > 0 { never }
}

pub inline fn fetch(places: Block<u32>, bytes: [u8], edit pairs: Block<u64>) {
  proved require every k in 0..block_lanes { Int(places[k]) + pair_size <= bytes.size }

  check_places(places, bytes.size)
  for k in 0..block_lanes { pairs[k] = bytes.load_le64(places[k]) }
}
