// The meshes that tests and test programs are made from.

import countryside { Mesh, Share, Triangle, Vertex, texture_span }
import ../demo/terrain { position }

pub fn vertex(x: Int, y: Int, z: Int) -> Vertex { Vertex { position: position(x, y, z) } }

// The least and the greatest of some coordinates, columns or rows.
pub type Span = (Int, Int)

// An upright rectangle that faces south. Its east edge is `slant` farther north than its west one.
// `u` and `v` go from 0 at its top left to the values given. `lights` has the bottom corners and
// then the top ones, from west to east.
pub fn card(
  x: Span = (-1000, 1000),
  z: Span = (-1000, 1000),
  y: Int = 0,
  slant: Int = 0,
  u: Int = texture_span,
  v: Int = texture_span,
  lights: [Share; 4] = [256; 4],
) -> Mesh {
  grid(1, (east, up) => Vertex {
    position: position([x.0, x.1][east], y + east * slant, [z.0, z.1][up]),
    u: i32(east * u),
    v: i32((1 - up) * v),
    light: lights[2 * up + east],
  })
}

// So many cells each way, of two triangles each. It calls vertex_at(column, row) for each corner,
// row by row, and both count from 0 to `cells`.
pub fn grid(cells: Int, vertex_at: fn(Int, Int) -> Vertex) -> Mesh {
  var vertices = List<Vertex>(), triangles = List<Triangle>()
  for row in 0..=cells {
    for column in 0..=cells {
      (at, above) = (u32(vertices.size), u32(vertices.size + cells + 1))
      vertices.push(vertex_at(column, row))
      if row < cells and column < cells {
        triangles.extend([[at, at + 1, above + 1], [at, above + 1, above]])
      }
    }
  }

  Mesh(vertices, triangles) catch _ { panic("the grid has every corner") }
}

// Triangles that share no vertices.
pub fn loose_triangles(all: [[Vertex; 3]]) -> Mesh {
  triangles = List.filled_by(all.size, k => [u32(3 * k), u32(3 * k + 1), u32(3 * k + 2)])
  Mesh(all.flat_map(corners => copy corners[..]), triangles) catch _ { panic("each has three") }
}
