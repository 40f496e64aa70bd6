import ./pose { Pose, Position }
import ./sky { Sky }
import ./triple { map_three }
import ./view { Camera }

const clear = Haze(Sky { colour: 0 })

// The middle of the image is the centre of the pixel at (500, 500).
fn level_view() -> View {
  View(Camera { pose: Pose {}, focal_length: 1000, near: 1 }, 1001, 1001)
}

// Each corner's x and y are its texture coordinates too.
fn ground(corners: [(Int, Int); 3], height: Int, texture: Texture) -> Surface {
  vertices = map_three(corners, ((x, y)) => Vertex { position: Position {}, u: i32(x), v: i32(y) })
  Surface(
    vertices,
    map_three(corners, ((x, y)) => Offset { x, y, z: -height }),
    texture,
    level_view(),
  )
}

fn Surface.place_at(self, x: Pixel, y: Pixel) -> (Int, Int) {
  weights = @weights_at(x, y)
  (weights.blend(@u[0], @u[1], @u[2]), weights.blend(@v[0], @v[1], @v[2]))
}

test "ground that runs behind the eye is in true perspective, from either side" {
  [a, b, c] = [(-900_000, -5000), (900_000, -5000), (0, 900_000)]
  surface = ground(each([a, b, c], [a, c, b]), 100, Texture.of_colour(0))
  expect surface.place_at(500, 1000) == (0, 200)
  expect surface.place_at(750, 600) == (250, 1000)
  expect surface.place_at(0, 501) == (-50_000, 100_000)
}

test "the largest triangle is right to a few units, when it's one unit below the eye" {
  far = (1 << 31) - 1
  surface = ground([(-far, -far), (far, -far), (0, far)], 1, Texture.of_colour(0))
  for (y, ahead) in [(501, 1000), (510, 100), (1000, 2)] {
    (u, v) = surface.place_at(1000, y)
    expect (u - ahead / 2).abs() <= 16 and (v - ahead).abs() <= 16
  }
}

test "ground that's 256 times as large has its texture in the same places" {
  (far, white) = ((1 << 31) - 1, Texture.of_colour(0xff_ff_ff))
  flat = [(-far, -far), (far, -far), (0, far)]
  small = ground(flat, 1000, white)
  vertices = map_three(flat, ((u, v)) => Vertex { position: Position {}, u: i32(u), v: i32(v) })
  corners = map_three(flat, ((x, y)) => Offset { x: 256 * x, y: 256 * y, z: -256_000 })
  vast = Surface(vertices, corners, white, level_view())
  for y in 501..1000 by 7 {
    expect vast.place_at(y - 300, y) == small.place_at(y - 300, y)
  }

  expect vast.log_footprint == small.log_footprint - 24 * octave
}

test "a mipmap is used once a pixel covers several texels" {
  stripes = Texture(2, 2, [0, 0xfe, 0, 0xfe])
  wall = [(0, 0), (1 << 30, 0), (0, 1 << 30)]
  vertices =
    map_three(wall, ((u, v)) => Vertex { position: Position {}, u: i32(u + 16_384), v: i32(v) })

  // A texel is 2^15 units wide, so it's one pixel wide at 1000 times that.
  for (distance, expected) in [(1000 << 15, 0), (2000 << 15, 0x7f)] {
    corners = map_three(wall, ((x, z)) => Offset { x, y: distance, z })
    surface = Surface(vertices, corners, stripes, level_view())
    nearness = (1 << nearness_bits) / distance
    expect surface.fragment_at(500, 500, nearness, stripes, clear).colour(clear) == expected
  }
}

test "any triangle has a colour at any pixel" (
  vertices: [Vertex; 3],
  corners: [Offset; 3],
  camera: Camera,
  x: Pixel,
  y: Pixel,
  nearness: Nearness,
) {
  blue = Texture.of_colour(0xff)
  surface = Surface(vertices, corners, blue, View(camera, 16_384, 16_384))
  expect surface.fragment_at(x, y, max(nearness, 1), blue, clear).colour(clear) <= 0xff
}
