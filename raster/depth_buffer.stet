// A tile's depth buffer, which also records the shape that's nearest at each pixel.

must not panic

import ./depth { DepthPlane, Nearness, Slope }
import ./outline { Edge, Point, Rect, Sides, run_from, twice_area }
import ./view { Side }

const lanes = 4

// A triangle that's any wider is quicker to fill in runs than to test at every pixel.
const narrow = 24

// Each row has `lanes` spare places, which a vector at the tile's right edge may write to.
pub type DepthBuffer {
  pub readonly width: Side,
  pub readonly height: Side,
  pub readonly depths: List<Nearness>,
  pub readonly owners: List<Size>,  // 0 where there's only sky.
} where depths.size == (width + lanes) * height and owners.size == depths.size

pub fn DepthBuffer.new(width: Side, height: Side) -> DepthBuffer {
  size = (width + lanes) * height
  DepthBuffer { width, height, depths: List.filled(size, 0), owners: List.filled(size, 0) }
}

pub fn DepthBuffer.clear(edit self) {
  @depths.fill(0)
  @owners.fill(0)
}

pub inline fn DepthBuffer.stride(self) -> Int { @width + lanes }

// Gives `owner` each pixel that the outline covers, unless something's already there that's as
// near.
pub fn DepthBuffer.draw(
  edit self,
  corners: [Point],
  sides: Sides,
  bounds: Rect,
  plane: DepthPlane,
  owner: Size,
  tile: Rect,
) {
  require tile.right - tile.left <= @width, tile.bottom - tile.top <= @height

  area = bounds.within(tile)
  if corners is [a, b, c] and area.right - area.left <= narrow {
    winding = twice_area(a, b, c)
    if sides.show(winding) {
      @draw_triangle(if winding > 0 { [a, b, c] } else { [a, c, b] }, plane, owner, area, tile)
    }
  } else {
    @draw_runs(corners, sides, plane, owner, area, tile)
  }
}

// Goes down the triangle in columns that are one vector wide.
simd fn DepthBuffer.draw_triangle(
  edit self,
  corners: [Point; 3],
  plane: DepthPlane,
  owner: Size,
  area: Rect,
  tile: Rect,
) {
  require tile.left <= area.left, area.right - tile.left <= @width
  require tile.top <= area.top, area.bottom - tile.top <= @height

  [a, b, c] = corners
  (first, second, third) = (Edge(a, b), Edge(b, c), Edge(c, a))
  (past_first, past_second) = (across(first.per_column), across(second.per_column))
  (past_third, past_plane) = (across(third.per_column), across(plane.per_column))

  for left in area.left..area.right by lanes {
    for y in area.top..area.bottom {
      (at_first, at_second, at_third) = (first.at(left, y), second.at(left, y), third.at(left, y))
      at_plane = plane.unlimited_at(left, y)
      at = (y - tile.top) * @stride() + left - tile.left
      edit depths = @depths[at..at + lanes]
      edit owners = @owners[at..at + lanes]
      for k in 0..lanes {
        signs =
          (at_first + past_first[k]) | (at_second + past_second[k]) | (at_third + past_third[k])
        nearness = plane.limit(at_plane + past_plane[k])
        wins = (signs >= 0) & (nearness > depths[k])
        depths[k] = if wins { nearness } else { depths[k] }
        owners[k] = if wins { owner } else { owners[k] }
      }
    }
  }
}

type LaneStep = Int where -1 << 50 <= it <= 1 << 50

inline fn across(per_column: Slope) -> [LaneStep; lanes] {
  [0, per_column, 2 * per_column, 3 * per_column]
}

simd fn DepthBuffer.draw_runs(
  edit self,
  corners: [Point],
  sides: Sides,
  plane: DepthPlane,
  owner: Size,
  area: Rect,
  tile: Rect,
) {
  require tile.left <= area.left, area.right - tile.left <= @width
  require tile.top <= area.top, area.bottom - tile.top <= @height

  for y in area.top..area.bottom {
    row = (y - tile.top) * @stride() - tile.left
    var left = area.left
    while left < area.right {
      decreases area.right - left

      run = run_from(corners, left, y, area.right)
      if sides.show(run.winding) {
        for x in left..run.end {
          nearness = plane.at(x, y)
          if nearness > @depths[row + x] {
            @depths[row + x] = nearness
            @owners[row + x] = owner
          }
        }
      }

      left = run.end
    }
  }
}
