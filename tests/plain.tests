// Checks the plain drawing, and so the arithmetic that it shares with the package, against a ray
// tracer that shares none of it.

import random
import ../raster/mesh { Mesh, Vertex }
import ../raster/pose { Pose, Position }
import ../raster/texture { Texture }
import ./generators { any_pose, somewhere }

const width = 32
const height = 24

data Vector { x: F64, y: F64, z: F64 }

fn Vector.plus(self, other: Vector, times: F64) -> Vector {
  Vector { x: @x + other.x * times, y: @y + other.y * times, z: @z + other.z * times }
}

fn Vector.dot(self, other: Vector) -> F64 { @x * other.x + @y * other.y + @z * other.z }

fn Vector.cross(self, b: Vector) -> Vector {
  Vector { x: @y * b.z - @z * b.y, y: @z * b.x - @x * b.z, z: @x * b.y - @y * b.x }
}

fn vector(at: Position) -> Vector { Vector { x: F64(at.x), y: F64(at.y), z: F64(at.z) } }

fn rotate(a: F64, b: F64, angle: Int) -> (F64, F64) {
  radians = (F64(angle) / 1000.0).to_radians()
  (a * radians.cos() - b * radians.sin(), a * radians.sin() + b * radians.cos())
}

// Rolls, then pitches, then turns.
fn turned(own: Vector, pose: Pose) -> Vector {
  (rolled_z, rolled_x) = rotate(own.z, own.x, pose.roll)
  (pitched_y, z) = rotate(own.y, rolled_z, pose.pitch)
  (y, x) = rotate(pitched_y, rolled_x, pose.heading)
  Vector { x, y, z }
}

// The light that a ray through (x, y) finds, or none if it reaches the sky.
fn cast_ray(x: F64, y: F64, camera: Camera, object: Object) -> F64? {
  focal = F64(camera.focal_length)
  across = (x - F64(width - 1) / 2.0) / focal
  ray = turned(Vector { x: across, y: 1.0, z: (F64(height - 1) / 2.0 - y) / focal }, camera.pose)
  origin = vector(object.pose.position).plus(vector(camera.pose.position), -1.0)

  var nearest = F64.infinity(), light: F64? = none
  for triangle in object.mesh.triangles {
    vertices = map_three(triangle, at => object.mesh.vertices[at])
    [a, b, c] = map_three(
      vertices,
      it => origin.plus(turned(vector(it.position), object.pose), F64(object.size) / 256.0),
    )
    weights = [b.cross(c).dot(ray), c.cross(a).dot(ray), a.cross(b).dot(ray)]
    sum = weights[0] + weights[1] + weights[2]
    distance = b.cross(c).dot(a) / sum
    is_shown = object.sides == :both or sum < 0.0
    if is_shown and weights.all(it => it / sum >= 0.0) and F64(camera.near) <= distance < nearest {
      nearest = distance
      var total = 0.0
      for k in 0..3 { total += weights[k] / sum * F64(vertices[k].light) }
      light = total
    }
  }

  light
}

// Takes a white object, and returns how many pixels it has.
fn compare_with_rays(camera: Camera, object: Object) -> Int {
  sky = Sky { colour: 0xff_00_00 }
  var lit = 0
  for at, pixel in draw(width, height, camera, sky, [object]) {
    // Snapping moves an edge a little, so the pixel has to match one of several close rays.
    expect [(0.0, 0.0), (-0.01, -0.01), (-0.01, 0.01), (0.01, -0.01), (0.01, 0.01)].any(
      ((dx, dy)) => {
        match cast_ray(F64(at % width) + dx, F64(at / width) + dy, camera, object) {
          some(light) =>
            pixel != sky.colour and (F64(pixel & 255) - light * 255.0 / 256.0).abs() <= 1.1
          none => pixel == sky.colour
        }
      }
    )

    lit += Int(pixel != sky.colour)
  }

  lit
}

test "the drawing shows what a ray tracer sees" {
  white = Texture.of_colour(0xff_ff_ff)
  var rng = random.new(2), lit = 0

  for _ in 0..40 {
    reach = 1 << (20 + rng.below(12))
    vertices = List.filled_by(12, _ => {
      Vertex { position: somewhere(edit rng, reach), light: u32(rng.below(257)) }
    })

    mesh = Mesh(vertices, [[0, 1, 2], [3, 4, 5], [6, 7, 8], [9, 10, 11]])
    pose = any_pose(edit rng, reach / 8)
    object = Object {
      mesh,
      texture: white,
      pose,
      sides: if rng.below(2) == 0 { :both } else { :front },
    }

    near = reach >> (2 + rng.below(12))
    camera = Camera { pose: any_pose(edit rng, reach / 8), focal_length: 8 << rng.below(4), near }
    lit += compare_with_rays(camera, object)
  }

  expect lit > 40 * width * height / 10
}

test "so does a triangle that's been enlarged far beyond an i32" {
  white = Texture.of_colour(0xff_ff_ff)
  var rng = random.new(4), lit = 0

  for _ in 0..100 {
    vertices = List.filled_by(3, _ => {
      Vertex { position: somewhere(edit rng, 1 << 31), light: u32(rng.below(257)) }
    })

    (mesh, size) = (Mesh(vertices, [[0, 1, 2]]), 65_536 - rng.below(65_000) * rng.below(2))
    object = Object { mesh, texture: white, pose: any_pose(edit rng, 1 << 31), size }
    camera = Camera { pose: any_pose(edit rng, 1 << 31), focal_length: 4 << rng.below(4) }
    lit += compare_with_rays(camera, object)
  }

  expect lit > 100 * width * height / 50
}

test "triangles that skim the eye hide each other as a ray tracer says" {
  white = Texture.of_colour(0xff_ff_ff)
  var rng = random.new(3), lit = 0

  for _ in 0..40 {
    var vertices = List<Vertex>()
    for light in [u32(40), 100, 160, 220] {
      // The triangle's middle is a third of the way from the eye to `aside`.
      reach = 1 << (6 + rng.below(24))
      (a, b, aside) = (
        somewhere(edit rng, reach),
        somewhere(edit rng, reach),
        somewhere(edit rng, 2 << rng.below(3)),
      )
      c = Position { x: aside.x - a.x - b.x, y: aside.y - a.y - b.y, z: aside.z - a.z - b.z }
      vertices.extend(map_three([a, b, c], position => Vertex { position, light }))
    }

    mesh = Mesh(vertices, [[0, 1, 2], [3, 4, 5], [6, 7, 8], [9, 10, 11]])
    pose = Pose { ..any_pose(edit rng, 1), position: Position {} }
    camera = Camera { pose, focal_length: 1 << rng.below(8), near: 1 }
    lit += compare_with_rays(camera, Object { mesh, texture: white })
  }

  expect lit > 40 * width * height / 10
}
