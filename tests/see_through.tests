// See-through things, as a caller sees them.

import countryside {
  Camera, Colour, Mesh, Object, Pose, Position, Sky, Texture, Triangle, degree, texture_span,
}
import random
import ./images { blue, filled, green, image_of, level_camera, red, white }
import ./shapes { card, grid, vertex }

// A card that fills the view, and shows its texture so many times each way.
fn sheet(north: Int, slant: Int = 0, repeats: Int = 1) -> Mesh {
  card((-4000, 4000), (-4000, 4000), north, slant, repeats * texture_span, repeats * texture_span)
}

fn glass(colour: Colour) -> Texture { Texture.see_through(1, 1, [0x80_00_00_00 | colour]) }

fn is_near(pixel: Colour, r: Int, g: Int, b: Int) -> Bool {
  pixel >> 24 == 0 and [(16, r), (8, g), (0, b)].all(((shift, wanted)) => {
    (Int((pixel >> shift) & 255) - wanted).abs() <= 2
  })
}

fn are_near(pixels: [Colour], r: Int, g: Int, b: Int) -> Bool {
  pixels.all(pixel => is_near(pixel, r, g, b))
}

fn before_blue(north: Int, texture: Texture, opacity: u32) -> List<Colour> {
  (front, back, paint) = (sheet(north), sheet(2000), Texture.of_colour(blue))
  image_of([Object { mesh: front, texture, opacity }, Object { mesh: back, texture: paint }])
}

test "a texture's opacity and its object's multiply" {
  expect are_near(before_blue(1000, glass(red), 256), 128, 0, 127)
  expect are_near(before_blue(1000, glass(red), 128), 64, 0, 191)
}

test "glass that's clear or hidden changes nothing" {
  (north, opacity) = each((1000, 0), (3000, 256))
  expect before_blue(north, glass(red), u32(opacity)).all(pixel => pixel == blue)
}

test "an ordinary texture ignores its top byte, and fades with its object" {
  paint = Texture(1, 1, [0x80_00_00_00 | red])
  expect before_blue(1000, paint, 256).all(pixel => pixel == red)
  expect are_near(before_blue(1000, paint, 128), 128, 0, 128)
}

test "sheets that cross are each on top where they're nearer" {
  (one, other) = (sheet(1000, slant: 2000), sheet(3000, slant: -2000))
  (red_glass, green_glass) = (glass(red), glass(green))
  (a, b) = (Object { mesh: one, texture: red_glass }, Object { mesh: other, texture: green_glass })
  image = image_of([a, b])
  for row in image.chunks(64) {
    expect are_near(row[..32], 128, 64, 0) and are_near(row[32..], 64, 128, 0)
  }

  expect image_of([b, a]) == image
}

test "a shadow darkens ground that's submitted after it, and is hidden by ground that's before" {
  (mesh, dark, paint) = (sheet(1000), glass(0), Texture.of_colour(white))
  (shadow, ground) = (Object { mesh, texture: dark }, Object { mesh, texture: paint })
  expect are_near(image_of([shadow, ground]), 127, 127, 127)
  expect image_of([ground, shadow]).all(pixel => pixel == white)
  expect image_of([shadow, ground, shadow, ground]) == image_of([shadow, ground])
}

test "at equal depth, the first glass is on top" {
  (mesh, red_glass, green_glass) = (sheet(1000), glass(red), glass(green))
  image = image_of([Object { mesh, texture: red_glass }, Object { mesh, texture: green_glass }])
  expect are_near(image, 128, 64, 0)
}

test "so is a marking on cut-out ground that comes nearer than it does" {
  [marking, ground] = [3000, 200].map(from => {
    Mesh(
      [vertex(-9000, from, -500), vertex(9000, from, -500), vertex(0, 90_000, -500)],
      [[0, 1, 2]],
    )
  }) else panic("there are two")

  (paint, grass) = (Texture.see_through(1, 1, [0xff_ff_ff_ff]), glass(each(green, 0xff_00_ff_00)))
  on_top = Object { mesh: marking, texture: paint }
  image = image_of([on_top] + List.filled(30, Object { mesh: ground, texture: grass }))
  expect image[35 * 64..36 * 64].all(pixel => pixel == white) and image[60 * 64] == green
}

fn leaves(clear: Colour, repeats: Int) -> List<Colour> {
  texture = Texture.see_through(2, 1, [0xff_00_00_00 | green, clear])
  mesh = sheet(3000, repeats: repeats)
  image_of([Object { mesh, texture }])
}

test "a cut-out has no fringe, and keeps its cover far away" {
  (close, far) = (leaves(red | blue, 1), leaves(red | blue, 1000))
  expect close.all(pixel => pixel & (red | blue) == 0) and Set.of(close).size > 20
  expect are_near(far, 0, 128, 0)
  expect leaves(white, 1) == close and leaves(white, 1000) == far
}

test "no faint sheet is lost, in any order" {
  (count, r, g, b) = each((100, 65, 32, 13), (1000, 196, 98, 39))
  (mesh, texture) = (sheet(1000), Texture.see_through(1, 1, [0x01_c8_64_28]))
  var objects = List<Object>(), rng = random.new(count)
  for k in 0..count {
    objects.push(Object { mesh, texture, pose: Pose { position: Position { y: i32(k) } } })
  }

  image = image_of(objects)
  expect are_near(image, r, g, b)
  rng.shuffle(edit objects)
  expect image_of(objects) == image
}

test "a wall shows through three sheets, and not through twenty" {
  (count, alone, before_wall) = each((3, 0x2a_54_1c, 0x4a_74_3c), (20, 0x30_60_20, 0x30_60_20))
  (mesh, texture, paint) = (card(), glass(0x30_60_20), Texture.of_colour(white))
  var sheets = List<Object>()
  for k in 0..count {
    sheets.push(Object {
      mesh,
      texture,
      pose: Pose { position: Position { y: i32(900 - 10 * k) } },
    })
  }

  wall = Object { mesh, texture: paint, pose: Pose { position: Position { y: 990 } } }
  expect image_of(sheets) == filled(u32(alone))
  expect image_of(sheets + [wall]) == filled(u32(before_wall))
}

test "glass is hazed at its own distance, and stays as opaque" {
  (mesh, dark, paint) = (sheet(1024), glass(0), Texture.of_colour(0))
  hazy = Sky { colour: white, haze_distance: 1024 }
  expect image_of([Object { mesh, texture: paint }], sky: hazy).all(pixel => pixel == 0x80_80_80)
  expect are_near(image_of([Object { mesh, texture: dark }], sky: hazy), 191, 191, 191)
}

test "level glass that skims the eye has no seams" {
  mesh = grid(8, (column, row) => vertex(250_000 * (column - 4), 250_000 * (row - 4), -50))
  (pale, paint) = (glass(white), Texture.of_colour(white))
  camera = Camera { ..level_camera, pose: Pose { pitch: -30 * degree, roll: 20 * degree }, near: 1 }
  covered = image_of([Object { mesh, texture: paint }], camera)
  expect covered.count(pixel => pixel == white) == 3305
  expect image_of([Object { mesh, texture: pale }], camera)
    == covered.map(pixel => pixel & 0x80_80_80)
}

test "the back of a closed mesh is a layer too, unless it shows only fronts" {
  corners = List.filled_by(8, k => {
    vertex(1000 * (k & 1) - 500, 1000 * ((k >> 1) & 1) + 2000, 1000 * (k >> 2) - 500)
  })

  faces: List<[u32; 4]> = [
    [0, 1, 5, 4],
    [1, 3, 7, 5],
    [3, 2, 6, 7],
    [2, 0, 4, 6],
    [4, 5, 7, 6],
    [2, 3, 1, 0],
  ]
  var triangles = List<Triangle>()
  for [a, b, c, d] in faces { triangles.extend([[a, b, c], [a, c, d]]) }

  (mesh, texture) = (Mesh(corners, triangles), glass(white))
  expect is_near(image_of([Object { mesh, texture }])[30 * 64 + 25], 192, 192, 192)
  expect is_near(image_of([Object { mesh, texture, sides: :front }])[30 * 64 + 25], 128, 128, 128)
}
