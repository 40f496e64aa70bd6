// How an image is divided into tiles, which are numbered row by row.

import ./outline { Rect }
import ./view { Side }

// The largest tile, whose buffers fit in a core's first cache.
pub const max_tile_width = 64
pub const max_tile_height = 32

pub type Grid {
  pub readonly width: Side,
  pub readonly height: Side,
  pub readonly tile_width: Side where it <= max_tile_width,
  pub readonly tile_height: Side where it <= max_tile_height,
  pub readonly columns: Side,
  pub readonly rows: Side,
}

pub fn Grid.new(width: Side, height: Side, tile_size: Side) -> Grid {
  (tile_width, tile_height) = (min(tile_size, max_tile_width), min(tile_size, max_tile_height))
  Grid {
    width,
    height,
    tile_width,
    tile_height,
    columns: width.ceil_div(tile_width),
    rows: height.ceil_div(tile_height),
  }
}

pub fn Grid.tile_count(self) -> Size { @columns * @rows }

// A tile at the right or the bottom is cut short by the image's edge.
pub fn Grid.area_of(self, tile: Int) -> Rect {
  require 0 <= tile < @tile_count()

  left = tile % @columns * @tile_width
  top = tile / @columns * @tile_height
  Rect {
    left,
    top,
    right: min(left + @tile_width, @width),
    bottom: min(top + @tile_height, @height),
  }
}

// Visits each tile that has a pixel of the area, which has to be inside the image.
pub inline fn Grid.each_tile_in(self, area: Rect, visit: fn(Int)) {
  for row in area.top / @tile_height..area.bottom.ceil_div(@tile_height) {
    for column in area.left / @tile_width..area.right.ceil_div(@tile_width) {
      visit(row * @columns + column)
    }
  }
}
