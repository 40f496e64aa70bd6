import random
import ./outline { run_from }
import ./pose { Pose }
import ./triple { map_three }
import ./view { Camera, Offset }

const side = 16

// It sees 45 degrees to each side.
fn test_view(near: NearDistance) -> View {
  View(Camera { pose: Pose {}, focal_length: side / 2, near }, side, side)
}

fn outline_of(triangle: [ClipPoint; 3], view: View) -> List<Point> {
  var clipper = Clipper(), corners = List<Point>()
  clipper.add_outline(triangle, view, edit corners)
  corners
}

// Each corner is (right, ahead, up), and comes back in half pixels from the middle of the image.
fn on_screen(triangle: [(Int, Int, Int); 3]) -> List<(Int, Int)> {
  view = test_view(100)
  points = map_three(triangle, ((x, y, z)) => view.to_clip(Offset { x, y, z }))
  outline_of(points, view).map(point => (Int(point.x) / 128 - 15, Int(point.y) / 128 - 15))
}

expect on_screen([(0, 800, 0), (800, 800, 0), (0, 800, 400)]) == [(0, 0), (16, 0), (0, -8)]
expect on_screen([(0, 99, 0), (800, 99, 0), (0, -800, 400)]) == []

test "the near plane cuts off a corner" {
  expect on_screen([(0, 0, -100), (200, 200, -100), (-200, 200, -100)])
    == [(-16, 16), (16, 16), (16, 8), (-16, 8)]
}

test "the guard band cuts off a corner that's far to one side" {
  expect on_screen([(0, 128, 128), (0, 128, -128), (1 << 19, 128, 0)])
    == [(1 << 15, -8), (0, -16), (0, 16), (1 << 15, 8)]
}

test "a point is snapped exactly if no boundary cuts it off" (
  point: ClipPoint,
  near: NearDistance,
) {
  expect (snap(point, test_view(near)) is none) == (outcode(point, near) != 0)
}

test "any triangle can be clipped" (triangle: [ClipPoint; 3], near: NearDistance) {
  _ = outline_of(triangle, test_view(near))
}

test "a mean is rounded toward zero, even when its products need over 128 bits" {
  (far, heavy) = ((i128(1) << 69) - 1, (i128(1) << 69) + 1)
  sign = each(1, -1)
  expect mean(sign * far, heavy, sign * (3 - far), heavy) == sign
  expect mean(sign * far, heavy, sign * (1 - far), heavy) == 0
  expect mean(sign * far, 0, sign * -far, heavy) == sign * -far
}

test "a mean is the plain one wherever that fits" (a: i32, of_a: u16, b: i32, of_b: u16) {
  whole = Int(of_a) + of_b + 1
  expect mean(a, Int(of_a) + 1, b, of_b) == (Int(a) * (Int(of_a) + 1) + Int(b) * of_b) / whole
}

// The eye is inside each of these octahedra, so their faces have to tile the image.
test "each pixel belongs to exactly one face of a room around the eye" {
  var rng = random.new(1)
  for _ in 0..300 {
    pose = Pose { heading: rng.below(360_000), pitch: rng.below(360_000), roll: rng.below(360_000) }
    view = View(Camera { pose, focal_length: 8 << rng.below(14), near: 1 }, side, side)
    reach = List.filled_by(6, _ => 8 + rng.below(1 << (1 + rng.below(40))))

    var owners = [0; side * side]
    for face in 0..8 {
      (east, north, up) = (face & 1, face >> 1 & 1, face >> 2)
      a = view.to_clip(Offset { x: reach[east] * (2 * east - 1), y: 0, z: 0 })
      b = view.to_clip(Offset { x: 0, y: reach[2 + north] * (2 * north - 1), z: 0 })
      c = view.to_clip(Offset { x: 0, y: 0, z: reach[4 + up] * (2 * up - 1) })
      corners = outline_of(if (east + north + up) % 2 == 0 { [a, b, c] } else { [a, c, b] }, view)
      for at, edit count in owners {
        count += run_from(corners, at % side, at / side, side).winding
      }
    }

    expect owners.all(count => count == 1)
  }
}
