// How textures look from near and far, as a caller sees them.

import countryside {
  Camera, Colour, Mesh, Object, Pose, Position, Renderer, Sky, Texture, Vertex, degree,
  texture_span,
}
import ../demo/terrain { position }

const night = Sky { colour: 0 }

// It's 2,000 square. `u` and `v` go from 0 at its top left to these.
fn card(u: Int = texture_span, v: Int = texture_span) -> Mesh {
  corners = [(0, 0), (1, 0), (1, 1), (0, 1)].map(((across, down)) => Vertex {
    position: position(2000 * across - 1000, 0, 1000 - 2000 * down),
    u: i32(across * u),
    v: i32(down * v),
  })

  Mesh(corners, [[0, 1, 2], [0, 2, 3]])
}

fn image_of(
  mesh: Mesh,
  texture: Texture,
  place: Position,
  focal_length: Int,
  roll: Int = 0,
) -> List<Colour> {
  var renderer = Renderer(64, 64)
  camera = Camera { pose: Pose { roll }, focal_length }
  renderer.draw(camera, night, [Object { mesh, texture, pose: Pose { position: place } }])
  renderer.pixels
}

fn is_grey(pixel: Colour, shade: Int, margin: Int = 0) -> Bool {
  pixel == (pixel & 255) * 0x01_01_01 and (Int(pixel & 255) - shade).abs() <= margin
}

// Whether the square in the middle of a 64 by 64 image is half white.
fn is_middle_grey(image: [Colour], side: Int) -> Bool {
  from = 32 - side / 2
  image[from * 64..(from + side) * 64].chunks(64)
    .all(row => { row[from..from + side].all(pixel => is_grey(pixel, 128, 2)) })
}

// Of either kind.
fn palings() -> Texture {
  texels = List.filled_by(64, k => u32(if k % 2 == 0 { 0xff_ff_ff_ff } else { 0 }))
  each(Texture.see_through(64, 1, texels), Texture(64, 1, texels))
}

// Draws the fence, and checks that its `v` makes no difference.
fn fence(place: Position, roll: Int = 0) -> List<Colour> {
  texture = palings()
  image = image_of(card(), texture, place, 64, roll)
  for v in [0, 30_000 * texture_span] {
    expect image_of(card(v: v), texture, place, 64, roll) == image
  }

  image
}

test "a distant fence keeps its cover, wherever it falls between pixels" {
  expect is_middle_grey(fence(position(each(16, 47), 8000, 0)), 16)
}

test "a fence has no false stripes, at any distance or roll" {
  place = position(each(0, 16, 47), each(5000, 7000, 11_000, 16_000), 0)
  expect is_middle_grey(fence(place, each(0, 45, 90) * degree), 4)
}

test "a fence is sharp close up" {
  for at, pixel in fence(position(0, 1000, 0)) { expect is_grey(pixel, [191, 191, 64, 64][at % 4]) }
}

test "stripes across a runway turn grey in the distance, and stay sharp nearby" {
  corners = [(-1, -1), (1, -1), (1, 1), (-1, 1)].map(((x, y)) => Vertex {
    position: position(x * 1_000_000, y * 1_000_000, 0),
    v: i32(y * 500 * texture_span),
  })

  mesh = Mesh(corners, [[0, 1, 2], [0, 2, 3]])
  texture = Texture(1, 64, List.filled_by(64, k => u32(k / 32 * 0xff_ff_ff)))
  (north, middle, bottom) = each((0, 0, 255), (1000, 255, 0))

  // These are columns 639 and 640 of an image that's 1280 wide.
  var renderer = Renderer(2, 800)
  camera = Camera { pose: Pose { position: position(0, north, 1000) }, focal_length: 640 }
  renderer.draw(camera, night, [Object { mesh, texture }])
  column = renderer.pixels.chunks(2).map(row => row[1])
  expect column[401..416].all(pixel => is_grey(pixel, 128, 2))
  expect is_grey(column[640], middle) and is_grey(column[799], bottom)
}
