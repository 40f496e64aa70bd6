// Random places, meshes and textures, for tests and test programs.

import countryside { Mesh, Pose, Position, Texture, Vertex, degree }
import random
import ../demo/terrain { position }
import ../raster/triple { map_three }

// From -reach to reach, but never beyond an i32.
pub fn any_coordinate(edit rng: random.Rng, reach: Int) -> Int {
  rng.below(reach + min(reach, i32.max_value()) + 1) - reach
}

pub fn somewhere(edit rng: random.Rng, reach: Int) -> Position {
  [x, y, z] = map_three([0; 3], _ => any_coordinate(edit rng, reach))
  position(x, y, z)
}

pub fn any_pose(edit rng: random.Rng, reach: Int) -> Pose {
  [heading, pitch, roll] = map_three([0; 3], _ => rng.below(360 * degree))
  Pose { position: somewhere(edit rng, reach), heading, pitch, roll }
}

// Its texture coordinates are up to `spread` from 0.
pub fn any_vertex(edit rng: random.Rng, reach: Int, spread: Int) -> Vertex {
  Position { x: u, y: v, .. } = somewhere(edit rng, spread)
  Vertex { position: somewhere(edit rng, reach), u, v, light: u32(rng.below(257)) }
}

// So many triangles among a few vertices. They often share an edge, coincide or have no area.
pub fn tangle_of(edit rng: random.Rng, vertices: [Vertex], count: Int) -> Mesh {
  triangles = List.filled_by(count, _ => map_three([0; 3], _ => u32(rng.below(vertices.size))))
  Mesh(vertices, triangles) catch _ { panic("a tangle has every corner") }
}

pub fn any_texture(edit rng: random.Rng, width_bits: Int, height_bits: Int) -> Texture {
  (width, height) = (1 << width_bits, 1 << height_bits)
  texels = List.filled_by(width * height, _ => u32(rng.below(1 << 32)))
  Texture(width, height, texels) catch _ { panic("the sides are powers of two") }
}

// The same, but a third of its texels are clear, and a third are solid.
pub fn any_cut_out(edit rng: random.Rng, width_bits: Int, height_bits: Int) -> Texture {
  (width, height) = (1 << width_bits, 1 << height_bits)
  texels = List.filled_by(width * height, _ => {
    u32(([0, 255, rng.below(256)][rng.below(3)] << 24) | rng.below(1 << 24))
  })

  Texture.see_through(width, height, texels) catch _ { panic("the sides are powers of two") }
}
