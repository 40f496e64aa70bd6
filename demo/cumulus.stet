// Made-up cumulus, and their shadows on the hills.

import countryside { Mesh, Position, Texture, Triangle, Vertex, texture_span }
import ./terrain { blend, cell, cut_out, hash, height_at, metre, noise, pictures, position, reach }

const side = 256

// A ball of cloud, in texels. A texel is twice as wide as it's high, so `y` counts two of them.
data Puff { x: Int, y: Int, radius: Int }

const base = 112

// A heap of puffs on a flat, grey base, lit from the upper left. Each seed gives another.
pub fn picture(seed: Int) -> Texture {
  puffs = List.filled_by(44, k => {
    (radius, aside) = (11 + hash(k, seed, 6) % 13, hash(k, seed, 7) % 181 - 90)
    rise = (78 - aside.abs() * 3 / 4) * (hash(k, seed, 8) % 100) / 100
    Puff { x: side / 2 + aside, y: base - 4 - rise, radius }
  })

  cut_out(side, (column, row) => {
    // Pushing each texel about makes the puffs ragged.
    (x, y) = (16 * column + ripple(column, 2 * seed * side + row), 8 * row + ripple(row, column))
    var density = 0, lit = 0
    for puff in puffs {
      (across, down) = ((x - 16 * puff.x) * 16 / puff.radius, (y - 16 * puff.y) * 16 / puff.radius)
      inside = max(256 - (across * across + down * down) / 256, 0)
      density += inside * inside
      lit += inside * inside * (across + 2 * down)
    }

    above_base = 16 * base - y
    shade = (lit / max(density, 1) / 4 + 25).clamp(0, 110) + (150 - above_base / 3).clamp(0, 146)
    opacity = min(density / 110, 255) * above_base.clamp(0, 120) / 120
    (blend(0xff_fe_fa, 0x94_a2_bc, shade), opacity)
  })
}

// In sixteenths of a texel.
fn ripple(x: Int, y: Int) -> Int {
  (2 * noise(x, y, 16, 4096) + noise(x, y, 8, 4096) + noise(x, y, 4, 4096) - 131_072) / 1600
}

// Three upright pictures, one behind another, that stand on the same base.
pub fn heap(width: Int) -> Mesh {
  // A negative size mirrors the picture.
  parts = [
    (0, 0, width),
    (-width / 5, -width / 9, -width * 3 / 5),
    (width / 4, width / 8, -width * 2 / 3),
  ]
  pictures(parts.map(((x, y, size)) => {
    (left, right) = (x - size / 2, x + size / 2)
    (low, high) = ((base - side / 2) * size.abs() / side, base * size.abs() / side)
    [
      position(left, y, low),
      position(right, y, low),
      position(right, y, high),
      position(left, y, high),
    ]
  }))
}

pub fn shade() -> Texture {
  cut_out(64, (x, y) => {
    spread = (x - 32) * (x - 32) + (y - 32) * (y - 32) + noise(x, y, 8, 64) / 150
    (0x08_14_30, ((900 - spread) / 3).clamp(0, 90))
  })
}

const shadow_cells = 16

// A shadow under each of the clouds that's over the hills. They have the hills' own triangles, so
// they tie with them, and are seen if they're submitted first.
pub fn shadows(clouds: [Position]) -> Mesh {
  var vertices = List<Vertex>(), triangles = List<Triangle>()
  for cloud in clouds {
    if max(cloud.x.abs(), cloud.y.abs()) > reach - shadow_cells * cell { continue }

    (west, south) = (cloud.x / cell - shadow_cells / 2, cloud.y / cell - shadow_cells / 2)
    for row in 0..=shadow_cells {
      for column in 0..=shadow_cells {
        (x, y) = ((west + column) * cell, (south + row) * cell)
        (u, v) = (i32(column * texture_span / shadow_cells), i32(row * texture_span / shadow_cells))
        (at, above) = (u32(vertices.size), u32(vertices.size + shadow_cells + 1))
        vertices.push(Vertex { position: position(x, y, height_at(x, y)), u, v })
        if row < shadow_cells and column < shadow_cells {
          triangles.extend([[at, at + 1, above + 1], [at, above + 1, above]])
        }
      }
    }
  }

  Mesh(vertices, triangles) catch _ { panic("the grids have every corner") }
}

// Where their bases are: 16 by 15 of them, loosely in rows.
pub fn places() -> List<Position> {
  List.filled_by(240, k => {
    x = (k % 16 * 1300 - 10_400 + hash(k, 0, 9) % 1200) * metre
    y = (k / 16 * 1200 - 3000 + hash(k, 1, 9) % 1100) * metre
    position(x, y, (1250 + hash(k, 2, 9) % 60) * metre)
  })
}
