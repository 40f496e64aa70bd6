// Checks that surfaces in one plane tie, in any unit and anywhere in the widest images. The plain
// drawing can't show that, since it shares its depths with the package.

import countryside { Camera, Mesh, Object, Pose, Position, Renderer, Sky, Texture, degree }
import random
import ../raster/pose { Axis, axes_of, one }
import ../raster/triple { map_three }
import ./shapes { grid, vertex }

// A plane through the origin, which rises by so many sixteenths to the east and to the north.
data Slant { east: Int, north: Int }

// A square of the plane, with this many cells on each side of the origin.
fn slope(slant: Slant, cells: Int, reach: Int) -> Mesh {
  step = reach / cells / 16
  grid(2 * cells, (column, row) => {
    (x, y) = ((column - cells) * step, (row - cells) * step)
    vertex(16 * x, 16 * y, slant.east * x + slant.north * y)
  })
}

fn Slant.facing(self, axis: Axis) -> F64 { F64(16 * axis.z - @east * axis.x - @north * axis.y) }

// As NOTES.md has it. (x, y) is to the right of the image's middle, and above it.
fn Slant.is_near_horizon(self, x: F64, y: F64, camera: Camera) -> Bool {
  axes = axes_of(camera.pose)
  (across, up, ahead) = (@facing(axes.right), @facing(axes.up), @facing(axes.forward))
  focal = F64(camera.focal_length)
  pixels_away = (across * x + up * y + ahead * focal).abs() / across.hypot(up)
  pixels_away < 10.0 * max(x.hypot(y) / focal, 1.0)
}

// Looks down at the origin, at any angle.
fn camera_at(distance: Int, focal_length: Int, edit rng: random.Rng) -> Camera {
  turned = Pose {
    heading: rng.below(360 * degree),
    pitch: -(rng.below(90 * degree) >> (rng.below(2) * rng.below(12))),
    roll: rng.below(360 * degree),
  }

  ahead = axes_of(turned).forward
  [x, y, z] = map_three([ahead.x, ahead.y, ahead.z], part => i32(-part * distance / one))
  Camera { pose: Pose { ..turned, position: Position { x, y, z } }, focal_length, near: 1 }
}

test "a later surface never shows through an earlier one in its plane, away from their horizon" {
  (first_colour, second_colour) = (Texture.of_colour(1), Texture.of_colour(2))
  sky = Sky { colour: 0 }
  var rng = random.new(each(0..4)), tied = 0
  size = each(256, 65_536)

  for _ in 0..40 {
    (long, short) = (16_384 >> rng.below(5), 1 + rng.below(3))
    (width, height) = if rng.below(2) == 0 { (long, short) } else { (short, long) }
    distance = ((1 << 31) - 1) >> (rng.below(2) * rng.below(20))
    focal_length = max((4 * long) >> rng.below(4 << (2 * rng.below(2))), 1)
    camera = camera_at(distance, focal_length, edit rng)

    slant = Slant { east: rng.below(15) - 7, north: rng.below(15) - 7 }
    reach = min(distance * long / focal_length, (1 << 31) - 1)
    meshes = List.filled_by(2, _ => slope(slant, 1 + rng.below(20), reach))
    first = Object { mesh: meshes[0], texture: first_colour, size }
    second = Object { mesh: meshes[1], texture: second_colour, size }

    var renderer = Renderer(width, height)
    renderer.draw(camera, sky, [first])
    alone = copy renderer.pixels
    renderer.draw(camera, sky, [first, second])
    for at, pixel in renderer.pixels {
      (x, y) = (F64(2 * (at % width) + 1 - width) / 2.0, F64(height - 1 - 2 * (at / width)) / 2.0)
      if alone[at] == sky.colour or slant.is_near_horizon(x, y, camera) { continue }

      expect pixel == alone[at]
      tied += 1
    }
  }

  expect tied > 100_000
}
