import random
import ./pose { Pose, degree }
import ./triple { map_three }
import ./view { Camera, Side }

fn plane_of(corners: [(Int, Int, Int); 3], view: View) -> DepthPlane {
  offsets = map_three(corners, ((x, y, z)) => Offset { x, y, z })
  DepthPlane(offsets, view)
}

fn distance_at(plane: DepthPlane, x: Pixel, y: Pixel) -> Int {
  nearness = plane.at(x, y)
  ((1 << nearness_bits) + nearness / 2) / nearness
}

// The middle of the image is the centre of the pixel at (500, 500).
fn view_from(pose: Pose) -> View {
  View(Camera { pose, focal_length: 1000, near: 1 }, 1001, 1001)
}

test "a slanting wall gets farther from left to right" {
  wall =
    plane_of([(-1000, 2000, 0), (9000, 12_000, -9000), (9000, 12_000, 9000)], view_from(Pose {}))
  expect [0, 500, 1000].map(x => distance_at(wall, x, 77)) == [2000, 3000, 6000]
}

test "ground one unit below the eye is right up to the horizon" {
  far = 1 << each(32, 39)
  ground = plane_of([(-far, -far, -1), (far, -far, -1), (0, far, -1)], view_from(Pose {}))
  expect [501, 510, 1000].map(y => distance_at(ground, 0, y)) == [1000, 100, 2]
}

test "triangles in one plane tie exactly" (heading: u16) {
  view = view_from(Pose { heading, pitch: -80 * degree, roll: 7 * degree })
  field = plane_of([(-9000, -9000, -8000), (9000, -9000, -2000), (0, 9000, -5000)], view)
  road = plane_of([(-3000, -2777, -6000), (3, 4111, -4999), (2400, -1901, -4200)], view)
  for y in 400..600 by 13 { expect field.at(y + 11, y) == road.at(y + 11, y) }
}

test "a small triangle ties with a vast one, whose normal is too wide to shift" (heading: u16) {
  view = view_from(Pose { heading, pitch: -80 * degree, roll: 7 * degree })
  (far, rise) = (3 << 37, 1 << 37)
  corners = [(-far, -far, -rise - 5000), (far, -far, rise - 5000), (0, far, -5000)]
  field =
    plane_of(if heading % 2 == 0 { corners } else { [corners[0], corners[2], corners[1]] }, view)
  road = plane_of([(-3000, -2777, -6000), (3, 4111, -4999), (2400, -1901, -4200)], view)
  for y in 400..600 by 13 { expect field.at(y + 11, y) == road.at(y + 11, y) }
}

test "an edge-on triangle is as far as its farthest corner" {
  sliver = plane_of([(0, 1000, 0), (500, 2000, 0), (-500, 4000, 0)], view_from(Pose {}))
  expect 4000 <= distance_at(sliver, 500, 500) <= 4005
}

test "a triangle that's almost edge-on is held to its corners' depths" {
  sliver = plane_of([(0, 1000, -1), (500, 2000, -1), (-500, 4000, -1)], view_from(Pose {}))
  expect (distance_at(sliver, 500, 502), distance_at(sliver, 500, 500)) == (999, 4005)
}

test "any triangle has a depth" (corners: [Offset; 3], camera: Camera, side: Side, x: Pixel) {
  view = View(camera, side, side)
  plane = DepthPlane(corners, view)
  expect plane.at(x, x) > 0
}

// Of the ray that's so many pixels to the right of the image's middle, and above it.
fn true_nearness(corners: [Offset; 3], across: F64, up: F64, view: View) -> F64 {
  normal = normal_of(corners)
  [of_right, of_up, of_forward] = map_three(
    [view.axes.right, view.axes.up, view.axes.forward],
    axis => {
      F64(normal.x * axis.x + normal.y * axis.y + normal.z * axis.z) / F64(pose.one)
    },
  )

  facing = of_forward + (of_right * across + of_up * up) / F64(view.focal_length)
  facing / F64(volume(corners)) * F64(1 << nearness_bits)
}

test "a depth is out by about a step for each row and column from the image's middle, at most" {
  var rng = random.new(1)
  for _ in 0..2000 {
    (width, height) = (1 + rng.below(2 << rng.below(14)), 1 + rng.below(2 << rng.below(14)))
    [heading, pitch, roll] = map_three([0; 3], _ => rng.below(360 * degree))
    focal_length = 1 + rng.below(2 << rng.below(16))
    view = View(Camera { pose: Pose { heading, pitch, roll }, focal_length }, width, height)

    reach = 1 << (12 + rng.below(29))
    corners = map_three([0; 3], _ => {
      [x, y, z] = map_three([0; 3], _ => rng.below(2 * reach) - reach)
      Offset { x, y, z }
    })

    plane = DepthPlane(corners, view)
    (x, y) = (rng.below(width), rng.below(height))
    (across, up) = (F64(2 * x + 1 - width) / 2.0, F64(height - 1 - 2 * y) / 2.0)
    error = F64(plane.unlimited_at(x, y)) - true_nearness(corners, across, up, view)
    expect error.abs() <= (across.abs() + up.abs()) * (1.0 + 2.0 / F64(focal_length)) + 4.0
  }
}
