// How an image is divided into tiles. A row of them is a band.

import ./outline { Rect }
import ./view { Side }

// The largest tile, whose buffers fit in a core's first cache.
pub const max_tile_width = 64
pub const max_tile_height = 32

pub type Tile = Rect
  where 0 < it.right - it.left <= max_tile_width and 0 < it.bottom - it.top <= max_tile_height

pub type Grid {
  pub readonly width: Side,
  pub readonly height: Side,
  pub readonly tile_width: Side where it <= max_tile_width,
  pub readonly tile_height: Side where it <= max_tile_height,
  pub readonly columns: Side,
  pub readonly rows: Side,
}
  where (columns - 1) * tile_width < width
    and (rows - 1) * tile_height < height <= rows * tile_height

// A short image gets thinner bands, in steps of this many rows, so that more workers have one.
const band_step = 8

pub fn Grid.new(width: Side, height: Side, tile_size: Side, workers: Int) -> Grid {
  require workers > 0

  tile_width = min(tile_size, max_tile_width)
  tile_height = min(min(tile_size, max_tile_height), height.ceil_div(workers).round_up(band_step))
  Grid {
    width,
    height,
    tile_width,
    tile_height,
    columns: width.ceil_div(tile_width),
    rows: height.ceil_div(tile_height),
  }
}

pub spec fn Grid.height_of(self, row: Int) -> Int {
  min(@tile_height, @height - row * @tile_height)
}

// A tile at the right or the bottom is cut short by the image's edge.
pub fn Grid.area_of(self, column: Int, row: Int) -> Tile {
  require 0 <= column < @columns, 0 <= row < @rows
  claim result.right <= @width and result.bottom - result.top == @height_of(row)

  (left, top) = (column * @tile_width, row * @tile_height)
  Rect {
    left,
    top,
    right: min(left + @tile_width, @width),
    bottom: min(top + @tile_height, @height),
  }
}

// Whether so many pixels divide into exactly the bands from this one on.
pub spec fn is_whole_bands(grid: Grid, first: Int, size: Size) -> Bool {
  band_size = grid.tile_height * grid.width
  every k in 0..size.ceil_div(band_size) {
    first + k < grid.rows
      and min(band_size, size - k * band_size) == grid.height_of(first + k) * grid.width
  }
}

pub proof fn share_is_whole_bands(grid: Grid, bands: Int, start: Size, size: Size) {
  spec band_size = grid.tile_height * grid.width

  require bands > 0, start % (bands * band_size) == 0
  require size == min(bands * band_size, grid.width * grid.height - start)

  claim is_whole_bands(grid, start / band_size, size)

  first = start / (bands * band_size) * bands
  division_is_unique(start, band_size, first, 0)
  prove every k in 0..size.ceil_div(band_size) {
    first + k < grid.rows
      and min(band_size, size - k * band_size) == grid.height_of(first + k) * grid.width
  } by {
    prove k * band_size < size
    left = grid.height - (first + k) * grid.tile_height
    prove min(band_size, size - k * band_size) == min(band_size, left * grid.width)
  }
}
