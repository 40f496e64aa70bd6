import ./outline { Edge, bounds, subpixels, twice_area }
import ./triple

// In half pixels, so that corners and edges often fall exactly on pixels' centres.
type Half = Int where -4 <= it <= 22

fn at(half: (Half, Half)) -> Point {
  Point { x: i32(half.0 * subpixels / 2), y: i32(half.1 * subpixels / 2) }
}

const tile = Rect { left: 1, top: 2, right: 10, bottom: 8 }

fn flat(nearness: Nearness) -> DepthPlane {
  DepthPlane { per_column: 0, per_row: 0, at_origin: nearness, farthest: 1, nearest: 99 }
}

fn DepthBuffer.rank_at(self, x: Int, y: Int) -> Rank {
  rank_of(@keys[(x - tile.left) / lanes][y - tile.top][(x - tile.left) % lanes])
}

fn stencil_of(corners: [Point; 3], plane: DepthPlane, rank: Rank, area: Rect) -> Stencil {
  [a, b, c] = corners
  first_column = (area.left - tile.left) / lanes
  edges = triple.map_three([Edge(a, b), Edge(b, c), Edge(c, a)], edge => EdgeRamp {
    first: i32(edge.at(tile.left + first_column * lanes, area.top) >> 8),
    per_column: i32(edge.per_column >> 8),
    per_row: i32(edge.per_row >> 8),
  })

  Stencil {
    edges,
    keys: KeyRamp { first: key_of(Int(plane.at_origin), rank), per_column: 0, per_row: 0 },
    first_column,
    end_column: (area.right - tile.left).ceil_div(lanes),
    top: area.top - tile.top,
    bottom: area.bottom - tile.top,
  }
}

// In lanes if it's a triangle and `as_outline` is false, and otherwise in runs.
fn DepthBuffer.draw(
  edit self,
  corners: [Point],
  sides: Sides,
  plane: DepthPlane,
  rank: Rank,
  as_outline: Bool,
) {
  area = (bounds(corners, 16, 16) else return).within(tile)
  if area.left >= area.right or area.top >= area.bottom { return }

  if corners is [a, b, c] and not as_outline {
    winding = twice_area(a, b, c)
    facing = if winding > 0 { [a, b, c] } else { [a, c, b] }
    if sides.show(winding) { @draw_triangle(stencil_of(facing, plane, rank, area)) }
  } else {
    @draw_outline(corners, sides, plane, rank, area, tile)
  }
}

test "a triangle's vectors cover the same pixels as its runs" (
  triangles: List<[(Half, Half); 3]>,
  sides: Sides,
  as_outline: Bool,
) {
  for triangle in triangles {
    corners = triangle.map(half => at(half))
    var buffer = DepthBuffer()
    buffer.draw(corners, sides, flat(5), 1, as_outline)
    for y in tile.top..tile.bottom {
      for x in tile.left..tile.right {
        expect buffer.rank_at(x, y) == Int(sides.show(run_from(corners, x, y, x + 1).winding))
      }
    }
  }
}

test "only a nearer shape takes a pixel" {
  corners = [at((-4, -4)), at((-4, 22)), at((22, 22)), at((22, -4))][..each(3, 4)]
  var buffer = DepthBuffer()
  for (rank, nearness, seen) in [(4, 5, 4), (3, 4, 4), (2, 5, 4), (1, 6, 1)] {
    buffer.draw(corners, :front, flat(nearness), rank, false)
    expect buffer.rank_at(2, 6) == seen
  }
}
