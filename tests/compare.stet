// Compares full-size frames of the sample flight, and many generated scenes, with the plain
// drawing. Tests run on one thread and a lane at a time, so the three test/compare_*.sh scripts
// run this to try real threads and vectors.

import cli
import countryside { Renderer }
import ../demo/landscape { Landscape, camera_at, sky }
import ../demo/soaring { Soaring }
import ../raster/reciprocal { least_top, reciprocals_of }
import ../raster/rows { block, block_lanes, lanes }
import ./plain
import ./scenes

const width = 1280
const height = 800

// Compares the renderer with the plain drawing.
data Options {
  kind: scenes.Kind,  // which scenes to draw
}

Options is cli.Cli { kind as "--kind" }

simd fn are_all_reciprocals_exact() -> Bool {
  for first in Int(least_top)..2 * Int(least_top) by block_lanes {
    (upper, lower) = reciprocals_of(block(k => u32(first + k)))
    for k in 0..lanes {
      if u32.wrap(upper[k]) != (1 << 61) / (first + 2 * k + 1) { return false }
      if u32.wrap(lower[k]) != (1 << 61) / (first + 2 * k + 2) { return false }
    }
  }

  true
}

data Counts { scenes: Int, strips: Int }

// Enlarged things cover many more pixels, so the plain drawing has time for fewer of them.
table counts_of(kind: scenes.Kind) -> Counts {
  :solid or :mixed => Counts { scenes: 500, strips: 150 }
  :resized         => Counts { scenes: 150, strips: 40 }
}

fn do_scenes_match(kind: scenes.Kind) -> Bool {
  for seed in 0..counts_of(kind).scenes {
    if not scenes.matches_plain(seed, 300, 100, 60, kind) {
      Log.line("{kind} scene {seed} differs from the plain drawing")
      return false
    }
  }

  scenes.TextureLimit.all.all(limit => do_strips_match(kind, limit))
}

fn do_strips_match(kind: scenes.Kind, limit: scenes.TextureLimit) -> Bool {
  strip_count = counts_of(kind).strips
  var colourful = 0
  for seed in 0..strip_count {
    colours = scenes.compare_at_limits(seed, kind, limit) else {
      Log.line("{kind} strip {seed} at the limit of the {limit} differs from the plain drawing")
      return false
    }

    colourful += Int(colours > 100)
  }

  // A scene that showed only sky would match whatever the renderer did.
  enough = strip_count * 4 / 5
  if colourful < enough {
    Log.line("only {colourful} of the {kind} strips at the limit of the {limit} show much")
  }

  colourful >= enough
}

fn does_flight_match(kind: scenes.Kind) -> Bool {
  (land, day) = (Landscape(), Soaring())
  var renderers = [(7, 5), (32, 2), (64, 32), (100, 3), (2000, 4)].map(((tile_size, workers)) => {
    Renderer(width, height, tile_size, workers)
  })

  // The camera skims the ground at 7000.
  for time in [0, 4000, 6900, 7000] {
    objects = if kind is :mixed {
      day.objects(time) + land.objects(time)
    } else {
      land.objects(time)
    }

    camera = camera_at(time, width)
    expected = plain.draw(width, height, camera, sky, objects)
    for k, edit renderer in renderers {
      renderer.draw(camera, sky, objects)
      if renderer.pixels != expected {
        Log.line("renderer {k} differs from the plain drawing at time {time}")
        return false
      }
    }
  }

  true
}

fn main() -> u8 {
  options = cli.read<Options>("compare") catch e { return cli.report(e) }
  if not are_all_reciprocals_exact() {
    Log.line("a reciprocal is wrong")
    return 1
  }

  // The sample flights have no sizes.
  if options.kind is not :resized and not does_flight_match(options.kind) { return 1 }
  if do_scenes_match(options.kind) { 0 } else { 1 }
}
