// The see-through layers at each pixel of two of a tile's rows.

import ./colour { Colour }
import ./depth { SurfaceNearness }
import ./depth_buffer { DepthBuffer, rank_bits, tile_columns }
import ./grid { max_tile_height, max_tile_width }
import ./layers { Layer, hide_the_rest, mix_layers }
import ./opacity { Opacity, Tint, opacity_bits, solid }
import ./rows { Row, lanes, row, row_bits }

// Eight pixels side by side: which of the tile's columns they're in, and which of the two rows.
pub data PixelRow { column: Int where 0 <= it < tile_columns, down: Int where 0 <= it <= 1 }

// One triangle's layers at a `PixelRow`. Where an opacity is 0, there's none.
pub data LayerRow {
  nearness: Row<SurfaceNearness>,
  order: Size,
  colours: Row<Colour>,
  opacities: Row<Opacity>,
}

// How much of the light from behind a pixel's layers gets through them. It's rough, and only says
// when to ask whether they hide the rest.
type Light = u32 where it <= all_light

const light_bits = 15
const all_light = 1 << light_bits
const faint_light = all_light / 512

pub type Stacks {
  layers: [[List<Layer>; max_tile_width]; 2] = [[[]; max_tile_width]; 2],
  // A layer that's less near than its pixel's cutoff can't change that pixel.
  cutoffs: [[Row<Int>; tile_columns]; 2] = [[[0; lanes]; tile_columns]; 2],
  cutoff_bound: Int = 0,  // No cutoff is nearer than this.
  light: [[Row<Light>; tile_columns]; 2] = [[[0; lanes]; tile_columns]; 2],
}

pub fn Stacks.new() -> Stacks { Stacks {} }

// Starts on the rows that are this far down a tile, whose solid surfaces are in `buffer`. If the
// lower one is past the tile's height, it's open to nothing.
pub inline fn Stacks.begin(edit self, buffer: DepthBuffer, top: Int, height: Int) {
  require 0 <= top < height <= max_tile_height

  var bounds = [0; lanes]
  for down in 0..2 {
    is_inside = top + down < height
    for column in 0..tile_columns {
      keys = buffer.keys[column][top + down]
      cutoffs = row(k => if is_inside { keys[k] >> rank_bits } else { Int.max_value() })
      @cutoffs[down][column] = cutoffs
      @light[down][column] = [all_light; lanes]
      bounds = row(k => max(bounds[k], cutoffs[k]))
    }
  }

  @cutoff_bound = bounds.max() else never
}

// A bit for each of the pixels that a layer this near might change.
pub inline fn Stacks.open_to(self, nearness: Row<SurfaceNearness>, pixels: PixelRow) -> u32 {
  cutoffs = @cutoffs[pixels.down][pixels.column]
  row_bits(k => nearness[k] >= cutoffs[k])
}

// Whether anything that's no nearer than `nearest` might change a pixel that has its bit in
// `wanted`, in either row.
pub inline fn Stacks.might_show(self, nearest: SurfaceNearness, wanted: u64) -> Bool {
  if nearest >= @cutoff_bound { return true }

  nearness = row(_ => nearest)
  var open = u64(0)
  for column in wanted.trailing_zeros() / lanes..wanted.bit_width().ceil_div(lanes) {
    (upper, lower) = (PixelRow { column, down: 0 }, PixelRow { column, down: 1 })
    open |= u64(@open_to(nearness, upper) | @open_to(nearness, lower)) <<% (column * lanes)
  }

  open & wanted != 0
}

// Each layer has to be one that its pixel is open to. Neither it nor any that's pushed later may be
// nearer than `nearest`.
pub inline fn Stacks.push(edit self, new: LayerRow, pixels: PixelRow, nearest: SurfaceNearness) {
  edit stacks = @layers[pixels.down][pixels.column * lanes..pixels.column * lanes + lanes]
  added = row_bits(k => new.opacities[k] > 0)
  each_lane(added, k => {
    tint = Tint { colour: new.colours[k], opacity: new.opacities[k] }
    stacks[k].push(Layer { nearness: new.nearness[k], order: new.order, tint })
  })

  edit light = @light[pixels.down][pixels.column]
  light = row(k => dimmed(light[k], new.opacities[k]))
  dense = added & row_bits(k => light[k] < faint_light)
  if dense == 0 { return }

  edit cutoffs = @cutoffs[pixels.down][pixels.column]
  cutoffs = row(k => if new.opacities[k] == solid { Int(new.nearness[k]) } else { cutoffs[k] })
  each_lane(dense & row_bits(k => new.opacities[k] < solid), k => {
    if is_due(stacks[k].size) and hide_the_rest(edit stacks[k], nearest) {
      cutoffs[k] = nearest + 1
    }
  })

  @cutoff_bound = max(@cutoff_bound, nearest + 1)
}

inline fn dimmed(light: Light, opacity: Opacity) -> Light {
  (light * ((solid - opacity) >> (opacity_bits - light_bits))) >> light_bits
}

// Asking takes as long as mixing, so it's done ever less often: at 1, 2, 3, 4, 6, 8, 12 layers and
// so on.
inline fn is_due(count: Size) -> Bool { count.bit_width() - count.trailing_zeros() <= 2 }

inline fn each_lane(mask: u32, visit: fn(rows.Lane)) {
  var rest = mask
  while rest != 0 {
    decreases rest

    visit(rest.trailing_zeros() % lanes)
    rest &= rest - 1
  }
}

// Lays one row's layers over its pixels, and empties their stacks.
pub fn Stacks.mix_row(edit self, down: Int, edit pixels: [Colour]) {
  require 0 <= down <= 1, pixels.size <= max_tile_width

  for x, edit pixel in pixels {
    edit stack = @layers[down][x]
    if stack.is_empty() { continue }
    pixel = mix_layers(edit stack, pixel)
    stack.clear()
  }
}
