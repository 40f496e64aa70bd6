// Sorts a tile's blocks by how much work they'll take to colour, and finds the shapes that are
// seen.

must not panic

import ./depth_buffer { DepthBuffer, Rank, first_rank, rank_bits, tile_columns }
import ./grid { max_tile_height }
import ./logarithm { log2, octave }
import ./rows { Block, Row, block, block_lanes, lanes, row, weave, weave_high }
import ./sky { Haze }

const column_blocks = max_tile_height / 2
pub const tile_blocks = tile_columns * column_blocks

// A tile's blocks are numbered down each column in turn.
pub type BlockNumber = u16 where it < tile_blocks

// The block's first pixel, from the tile's corner.
pub inline fn corner_of(number: BlockNumber) -> (Int, Int) {
  (Int(number / column_blocks) * lanes, Int(number % column_blocks) * 2)
}

pub type BlockList {
  numbers: [BlockNumber; tile_blocks] = [0; tile_blocks],
  pub readonly size: Int where 0 <= it <= tile_blocks = 0,
}

pub inline fn BlockList.all(self) -> [BlockNumber] { @numbers[..@size] }

pub fn BlockList.new() -> BlockList { BlockList {} }

// This takes no branch, since the answer is hard to predict.
pub inline fn BlockList.add_if(edit self, is_wanted: Bool, number: BlockNumber) {
  require @size < tile_blocks

  @numbers[@size] = number
  @size += Int(is_wanted)
}

pub type NearnessLog = i32 where -1 << 13 <= it <= 1 << 13

pub type Survey {
  pub readonly hazed: BlockList = BlockList {},   // Nothing shows but the sky's colour.
  pub readonly single: BlockList = BlockList {},  // One shape has every pixel.
  pub readonly mixed: BlockList = BlockList {},
  pub readonly ranks: [Block<u32>; tile_blocks] = [[0; block_lanes]; tile_blocks],
  // Of each pixel's nearness. The sky's is negative.
  pub readonly logs: [Block<NearnessLog>; tile_blocks] = [[0; block_lanes]; tile_blocks],
  is_seen: [Bool; first_rank + 1] = [false; first_rank + 1],
}

pub fn Survey.new() -> Survey { Survey {} }

// Looks at the blocks that have any of the tile's first `width` by `height` pixels.
pub simd fn Survey.take_in(edit self, buffer: DepthBuffer, width: Int, height: Int, haze: Haze) {
  require 0 < width <= tile_columns * lanes, 0 < height <= max_tile_height
  claim @single.size + @mixed.size <= tile_blocks

  (@hazed.size, @single.size, @mixed.size) = (0, 0, 0)
  hidden = haze.hides_up_to()
  for column in 0..width.ceil_div(lanes) {
    for pair in 0..height.ceil_div(2) {
      invariant @hazed.size + @single.size + @mixed.size <= column * column_blocks + pair

      (upper, lower) = (buffer.keys[column][2 * pair], buffer.keys[column][2 * pair + 1])
      low_halves = weave(upper, lower)
      ranks = block(k => low_halves[k] & first_rank)
      logs = logs_of(upper, lower)

      number = BlockNumber(u16(column * column_blocks + pair))
      (@ranks[number], @logs[number]) = (ranks, logs)
      is_clear = rows.any(k => logs[k] > hidden)
      is_mixed = rows.any(k => ranks[k] != ranks[0])
      @hazed.add_if(not is_clear, number)
      @single.add_if(is_clear & (not is_mixed), number)
      @mixed.add_if(is_clear & is_mixed, number)
    }
  }

  for number in @single.all() { @is_seen[@rank_at(number, 0)] = true }
  for number in @mixed.all() {
    for k in 0..block_lanes { @is_seen[@rank_at(number, k)] = true }
  }
}

pub inline fn Survey.rank_at(self, number: BlockNumber, lane: rows.BlockLane) -> Rank {
  Int(@ranks[number][lane] & first_rank)
}

// Whether a shape has a pixel in a block that isn't hazed. Ask this once for each shape, since it
// also forgets the answer, ready for the next tile.
pub inline fn Survey.take_seen(edit self, rank: Rank) -> Bool {
  replace(edit @is_seen[rank], false)
}

// As `log2` gives for each key's nearness, which always has more than the seven bits that it needs.
pub inline fn logs_of(upper: Row<Int>, lower: Row<Int>) -> Block<NearnessLog> {
  claim every k in 0..lanes {
    is_log_of(result[2 * k], upper[k]) and is_log_of(result[2 * k + 1], lower[k])
  }

  upper_zeros = row(k => upper[k].leading_zeros())
  lower_zeros = row(k => lower[k].leading_zeros())
  zeros = weave(upper_zeros, lower_zeros)
  tops = weave_high(
    row(k => upper[k] <<% (upper_zeros[k] & 63)),
    row(k => lower[k] <<% (lower_zeros[k] & 63)),
  )

  prove every k in 0..lanes { is_log_of(log_by_zeros(upper[k]), upper[k]) } by {
    log_is_plain(upper[k])
  }

  prove every k in 0..lanes { is_log_of(log_by_zeros(lower[k]), lower[k]) }

  // The top bit adds an octave.
  block(k => NearnessLog((62 - rank_bits - i32(zeros[k] & 127)) * octave + i32(tops[k] >> 25)))
}

spec fn is_log_of(log: Int, key: Int) -> Bool {
  opaque

  (key != 0 or log < 0)
    and if 1 << (rank_bits + 6) <= key < 1 << 63 { log == log2(key >> rank_bits) }
}

spec fn log_by_zeros(key: Int) -> Int {
  require -1 << 63 <= key < 1 << 63

  zeros = key.leading_zeros()
  (62 - rank_bits - zeros) * octave + (u32.wrap((key <<% (zeros & 63)) >> 32) >> 25)
}

proof fn log_is_plain(key: Int) {
  require -1 << 63 <= key < 1 << 63
  claim is_log_of(log_by_zeros(key), key)

  unfold is_log_of(log_by_zeros(key), key)
  cases key.leading_zeros()
}
