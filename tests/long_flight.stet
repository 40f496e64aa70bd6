// Flies the same laps again and again, and fails if the later ones need more memory than the first.
// test/long_flight.sh runs this.

import cli
import countryside {
  Camera, Mesh, Object, Pose, Position, Renderer, Share, Texture, Vertex, degree,
}
import unix { Process }
import ../demo/landscape { Landscape, camera_at, flight_time, sky }
import ../demo/soaring { Soaring }

const lap = 60

// In bytes. Which core takes which job changes the peak a little.
const allowance = 1 << 20
const sample_flight_limit = 56 << 20

// Measures the memory of a long flight.
data Options {
  soaring: Bool = false,  // fly with see-through things
}

Options is cli.Cli

pub fn peak_memory() -> Int {
  :ok(_, _, bytes) = Process.resource_usage() else panic("a process can read its own usage")
  bytes
}

// How much the peak rises over all but the first fifth of the laps.
fn growth_over(laps: Int, draw: fn(Int)) -> Int {
  for frame in 0..laps / 5 * lap { draw(frame % lap) }
  settled = peak_memory()
  for frame in laps / 5 * lap..laps * lap { draw(frame % lap) }
  peak_memory() - settled
}

// This has so many frames that it would show a leak of eight bytes in each.
fn growth_while_circling(opacity: Share) -> Int {
  corners = [(-9, -9), (9, -9), (0, 9), (0, 2), (1, 2), (0, 3)].map(((x, y)) => Vertex {
    position: Position { x: i32(1000 * x), y: i32(1000 * y), z: -500 },
  })

  field = Mesh(corners, [[3, 4, 5], [0, 1, 2]])
  grass = Texture.of_colour(0x50_a0_30)
  var renderer = Renderer(16, 16, workers: 2)
  growth_over(5000, frame => {
    camera = Camera { pose: Pose { heading: frame * 360 * degree / lap }, focal_length: 8 }
    renderer.draw(camera, sky, [Object { mesh: field, texture: grass, opacity }])
  })
}

fn growth_over_the_sample() -> Int {
  land = Landscape()
  var renderer = Renderer(1280, 800)
  growth_over(25, frame => {
    time = frame * flight_time / lap
    renderer.draw(camera_at(time, renderer.width()), sky, land.objects(time))
  })
}

fn growth_while_soaring() -> Int {
  (land, day) = (Landscape(), Soaring())
  var renderer = Renderer(640, 400)
  growth_over(10, frame => {
    time = frame * flight_time / lap
    renderer.draw(camera_at(time, renderer.width()), sky, day.objects(time) + land.objects(time))
  })
}

fn main() -> u8 {
  options = cli.read<Options>("long_flight") catch e { return cli.report(e) }

  // The small flight goes first, or the large one's peak would hide its growth.
  (small, large) = if options.soaring {
    (growth_while_circling(128), growth_while_soaring())
  } else {
    (growth_while_circling(256), growth_over_the_sample())
  }

  Console.print("the peak grew by {small} and {large} bytes, to {peak_memory()}")
  if max(small, large) <= allowance and peak_memory() <= sample_flight_limit { 0 } else { 1 }
}
