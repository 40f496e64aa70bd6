import ./outline { bounds, subpixels }

// In half pixels, so that corners and edges often fall exactly on pixels' centres.
type Half = Int where -4 <= it <= 22

fn at(half: (Half, Half)) -> Point {
  Point { x: i32(half.0 * subpixels / 2), y: i32(half.1 * subpixels / 2) }
}

const tile = Rect { left: 1, top: 2, right: 10, bottom: 8 }

fn flat(nearness: Nearness) -> DepthPlane {
  DepthPlane { per_column: 0, per_row: 0, at_origin: nearness, farthest: 1, nearest: 99 }
}

fn DepthBuffer.owner_at(self, x: Int, y: Int) -> Int {
  @owners[(y - tile.top) * @stride() + x - tile.left]
}

test "a triangle's vectors cover the same pixels as its runs" (
  triangles: List<[(Half, Half); 3]>,
  sides: Sides,
) {
  for triangle in triangles {
    corners = triangle.map(half => at(half))
    var buffer = DepthBuffer(9, 6)
    buffer.draw(corners, sides, bounds(corners, 16, 16) else continue, flat(5), 1, tile)
    for y in tile.top..tile.bottom {
      for x in tile.left..tile.right {
        expect buffer.owner_at(x, y) == Int(sides.show(run_from(corners, x, y, x + 1).winding))
      }
    }
  }
}

test "only a nearer shape takes a pixel" {
  corners = [at((-4, -4)), at((-4, 22)), at((22, 22)), at((22, -4))][..each(3, 4)]
  var buffer = DepthBuffer(9, 6)
  for (owner, nearness, seen) in [(1, 5, 1), (2, 4, 1), (3, 5, 1), (4, 6, 4)] {
    buffer.draw(corners, :front, tile, flat(nearness), owner, tile)
    expect buffer.owner_at(2, 6) == seen
  }
}
