// Compares full-size frames of the sample flight, and many generated scenes, with the plain
// drawing. Tests run on one thread and a lane at a time, so test/flight.sh runs this to try real
// threads and vectors.

import countryside { Renderer }
import ../demo/landscape { Landscape, camera_at, sky }
import ../raster/reciprocal { least_top, reciprocals_of }
import ../raster/rows { block, block_lanes, lanes }
import ./plain
import ./scenes

const width = 1280
const height = 800

simd fn are_all_reciprocals_exact() -> Bool {
  for first in Int(least_top)..2 * Int(least_top) by block_lanes {
    (upper, lower) = reciprocals_of(block(k => u32(first + k)))
    for k in 0..lanes {
      if u32.wrap(upper[k]) != (1 << 61) / (first + 2 * k + 1) { return false }
      if u32.wrap(lower[k]) != (1 << 61) / (first + 2 * k + 2) { return false }
    }
  }

  true
}

fn main() -> u8 {
  if not are_all_reciprocals_exact() {
    Log.line("a reciprocal is wrong")
    return 1
  }

  land = Landscape()
  var renderers = [(7, 5), (32, 2), (64, 32), (100, 3), (2000, 4)].map(((tile_size, workers)) => {
    Renderer(width, height, tile_size, workers)
  })

  // The camera skims the ground at 7000.
  for time in [0, 4000, 6900, 7000] {
    objects = land.objects(time)
    camera = camera_at(time, width)
    expected = plain.draw(width, height, camera, sky, objects)
    for k, edit renderer in renderers {
      renderer.draw(camera, sky, objects)
      if renderer.pixels != expected {
        Log.line("renderer {k} differs from the plain drawing at time {time}")
        return 1
      }
    }
  }

  for seed in 0..500 {
    if not scenes.matches_plain(seed, 300, 100, 60) {
      Log.line("scene {seed} differs from the plain drawing")
      return 1
    }
  }

  var colourful = 0
  for seed in 0..150 {
    colours = scenes.compare_at_limits(seed) else {
      Log.line("scene {seed} at the limits differs from the plain drawing")
      return 1
    }

    colourful += Int(colours > 100)
  }

  // A scene that showed only sky would match whatever the renderer did.
  if colourful < 120 {
    Log.line("only {colourful} of the scenes at the limits show much")
    return 1
  }

  0
}
