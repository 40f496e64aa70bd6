import random
import ./clip { snap }
import ./depth { DepthPlane }
import ./depth_buffer { first_rank }
import ./outline { Rect, bounds }
import ./pose { Pose }
import ./rows { pair }
import ./triple { map_three }
import ./view { Camera, Offset }

const tile = Rect { left: 3, top: 2, right: 23, bottom: 12 }

fn corners_of(offsets: [Row<Offset>; 3], view: View) -> [CornerRow; 3] {
  map_three(offsets, at => CornerRow {
    points: row(k => {
      point = snap(view.to_clip(at[k]), view) else panic("it's well inside")
      pair(point.x, point.y)
    }),
    grounds: row(k => pair(at[k].x, at[k].y)),
    heights: row(k => Int(at[k].z)),
  })
}

// Many of these are slivers, or almost edge-on, or have corners and edges on pixels' centres.
test "a triangle that lanes draw leaves the keys that its outline does" (seed: u32) {
  var rng = random.new(seed)
  view = View(Camera { pose: Pose {}, focal_length: 16, near: 1 }, 25, 15)
  unit = 1 << rng.below(22)
  (wide, high) = (1 + rng.below(2 << rng.below(7)), 1 + rng.below(2 << rng.below(5)))
  offsets = map_three([0; 3], _ => row(_ => Offset {
    x: (rng.below(2 * wide) - wide) * unit,
    y: 16 * unit + rng.below(2) * rng.below(200 * unit),
    z: (rng.below(2 * high) - high) * unit + rng.below(2),
  }))

  corners = corners_of(offsets, view)
  var found = DepthBuffer(), expected = DepthBuffer()
  undone = StencilRow(corners, first_rank, tile, view).draw(0xff, edit found)
  for k in 0..lanes {
    (points, own) = (map_three(corners, it => it.point(k)), map_three(offsets, it => it[k]))
    area = (bounds(points, view.width, view.height) else continue).within(tile)
    if (undone >> k) & 1 == 1 or area.left >= area.right or area.top >= area.bottom { continue }
    plane = DepthPlane(own, view)
    expected.draw_outline(points, :both, plane, first_rank - k, area, tile)
  }

  for y in 0..10 {
    for x in 0..20 {
      expect found.keys[x / lanes][y][x % lanes] == expected.keys[x / lanes][y][x % lanes]
    }
  }
}

// Lanes that left every triangle to the plain arithmetic would keep all their claims.
test "lanes draw all of some ordinary triangles" {
  view = View(Camera { pose: Pose {}, focal_length: 16, near: 1 }, 25, 15)
  offsets = map_three([(-3000, -2000), (3000, -2000), (0, 2000)], ((x, z)) => {
    row(k => Offset { x, y: 9000 + 100 * k + x / 10, z })
  })

  var buffer = DepthBuffer()
  expect draw_row(corners_of(offsets, view), first_rank, 0xff, tile, view, edit buffer) == 0
  expect depth_buffer.rank_of(buffer.keys[1][5][1]) == first_rank
}
