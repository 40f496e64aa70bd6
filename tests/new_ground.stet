// Flies along a strip of ground, seeing as much of it in each frame, and fails if the whole flight
// needs far more memory than its first frame. test/memory.sh runs this.

import countryside {
  Camera, Mesh, Object, Pose, Position, Renderer, Sky, Texture, Triangle, Vertex, degree,
}
import ./long_flight { peak_memory }

const cells = 64
const cell_size = 1600
const field_size = cells * cell_size
const fields = 1024
const frames = 64

// The flight may need this many times its first frame's memory, not counting the image.
const allowance = 4

fn field() -> Mesh {
  var vertices = List<Vertex>(), triangles = List<Triangle>()
  for row in 0..=cells {
    for column in 0..=cells {
      (at, above) = (u32(vertices.size), u32(vertices.size + cells + 1))
      vertices.push(Vertex {
        position: Position { x: i32(column * cell_size), y: i32(row * cell_size) },
      })

      if row < cells and column < cells {
        triangles.extend([[at, at + 1, above + 1], [at, above + 1, above]])
      }
    }
  }

  Mesh(vertices, triangles) catch _ { panic("the grid has every corner") }
}

// Looks straight down, and sees 16 fields.
fn camera_at(frame: Int) -> Camera {
  position = Position {
    y: i32((2 * frame + 1) * fields * field_size / frames / 2),
    z: 8 * field_size,
  }

  Camera { pose: Pose { position, pitch: -90 * degree }, focal_length: 512 }
}

fn main() -> u8 {
  (mesh, texture, sky) = (field(), Texture.of_colour(0x50_a0_30), Sky { colour: 0xff })
  var objects = List<Object>()
  for k in 0..fields {
    objects.push(Object {
      mesh,
      texture,
      pose: Pose { position: Position { y: i32(k * field_size) } },
    })
  }

  var renderer = Renderer(128, 1024)
  renderer.draw(camera_at(0), sky, [])
  empty = peak_memory()
  renderer.draw(camera_at(0), sky, objects)
  first = peak_memory() - empty
  for frame in 1..frames { renderer.draw(camera_at(frame), sky, objects) }
  all = peak_memory() - empty

  Console.print("the first frame took {first} bytes, and the flight {all}")
  if all <= allowance * first { 0 } else { 1 }
}
