// Flies along a strip of ground, seeing as much of it in each frame, and fails if the whole flight
// needs far more memory than its first frame. test/new_ground.sh runs this.

import cli
import countryside {
  Camera, FocalLength, Mesh, Object, Pose, Position, Renderer, Sky, Texture, WorkerCount, degree,
}
import ./long_flight { peak_memory }
import ./shapes { grid, vertex }

const field_size = 1 << 20
const fields = 1024
const frames = 32

// The flight may need this many times its first frame's memory, not counting the image. Its lists
// can reach three times, and the heap keeps some of what they free.
const allowance = 8

// Measures the memory of a flight over new ground.
data Options {
  workers: WorkerCount,       // how many jobs each stage is divided into
  high: Bool = false,         // fly so high that every triangle is too far away for lanes
  see_through: Bool = false,  // fade the ground
}

Options is cli.Cli

fn field(cells: Int) -> Mesh {
  grid(cells, (column, row) => vertex(column * field_size / cells, row * field_size / cells, 0))
}

// Looks straight down, from a height at which a field is 64 pixels long.
fn camera_at(frame: Int, focal_length: FocalLength) -> Camera {
  position = Position {
    y: i32((2 * frame + 1) * fields * field_size / frames / 2),
    z: i32(focal_length * field_size / 64),
  }

  Camera { pose: Pose { position, pitch: -90 * degree }, focal_length }
}

fn main() -> u8 {
  options = cli.read<Options>("new_ground") catch e { return cli.report(e) }
  (mesh, focal_length) = if options.high { (field(32), 65_536) } else { (field(64), 512) }
  (texture, sky) = (Texture.of_colour(0x50_a0_30), Sky { colour: 0xff })
  var objects = List<Object>()
  for k in 0..fields {
    pose = Pose { position: Position { y: i32(k * field_size) } }
    objects.push(Object {
      mesh,
      texture,
      pose,
      opacity: if options.see_through { 128 } else { 256 },
    })
  }

  var renderer = Renderer(128, 1024, workers: options.workers)
  renderer.draw(camera_at(0, focal_length), sky, [])
  empty = peak_memory()
  renderer.draw(camera_at(0, focal_length), sky, objects)
  first = peak_memory() - empty
  for frame in 1..frames { renderer.draw(camera_at(frame, focal_length), sky, objects) }
  all = peak_memory() - empty

  Console.print("the first frame took {first} bytes, and the flight {all}")
  if all <= allowance * first { 0 } else { 1 }
}
