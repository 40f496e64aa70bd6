// See-through things, as a caller sees them.

import countryside {
  Camera, Colour, Mesh, Object, Pose, Position, Renderer, Sky, Texture, Triangle, Vertex, degree,
  texture_span,
}
import random

const red: Colour = 0xff_00_00
const green: Colour = 0x00_ff_00
const blue: Colour = 0x00_00_ff
const white: Colour = 0xff_ff_ff

const level_camera = Camera { pose: Pose {}, focal_length: 32 }
const night = Sky { colour: 0 }

fn image_of(objects: [Object], sky: Sky = night, camera: Camera = level_camera) -> List<Colour> {
  var renderer = Renderer(64, 64)
  renderer.draw(camera, sky, objects)
  renderer.pixels
}

fn vertex(x: Int, y: Int, z: Int) -> Vertex {
  Vertex { position: Position { x: i32(x), y: i32(y), z: i32(z) } }
}

// An upright sheet that fills the view, whose ends are this far north.
fn slanted(west: Int, east: Int, repeats: Int = 1) -> Mesh {
  corners = [(0, 0), (1, 0), (1, 1), (0, 1)].map(((x, z)) => Vertex {
    ..vertex(8000 * x - 4000, if x == 0 { west } else { east }, 8000 * z - 4000),
    u: i32(x * repeats * texture_span),
    v: i32(z * repeats * texture_span),
  })

  Mesh(corners, [[0, 1, 2], [0, 2, 3]])
}

fn sheet(north: Int) -> Mesh { slanted(north, north) }

fn glass(colour: Colour) -> Texture { Texture.see_through(1, 1, [0x80_00_00_00 | colour]) }

fn is_near(pixel: Colour, r: Int, g: Int, b: Int) -> Bool {
  pixel >> 24 == 0 and [(16, r), (8, g), (0, b)].all(((shift, wanted)) => {
    (Int((pixel >> shift) & 255) - wanted).abs() <= 2
  })
}

fn are_near(pixels: [Colour], r: Int, g: Int, b: Int) -> Bool {
  pixels.all(pixel => is_near(pixel, r, g, b))
}

fn before_blue(north: Int, texture: Texture, opacity: u32) -> List<Colour> {
  (front, back, paint) = (sheet(north), sheet(2000), Texture.of_colour(blue))
  image_of([Object { mesh: front, texture, opacity }, Object { mesh: back, texture: paint }])
}

test "a texture's opacity and its object's multiply" {
  expect are_near(before_blue(1000, glass(red), 256), 128, 0, 127)
  expect are_near(before_blue(1000, glass(red), 128), 64, 0, 191)
}

test "glass that's clear or hidden changes nothing" {
  (north, opacity) = each((1000, 0), (3000, 256))
  expect before_blue(north, glass(red), u32(opacity)).all(pixel => pixel == blue)
}

test "an ordinary texture ignores its top byte, and fades with its object" {
  paint = Texture(1, 1, [0x80_00_00_00 | red])
  expect before_blue(1000, paint, 256).all(pixel => pixel == red)
  expect are_near(before_blue(1000, paint, 128), 128, 0, 128)
}

test "sheets that cross are each on top where they're nearer" {
  (one, other) = (slanted(1000, 3000), slanted(3000, 1000))
  (red_glass, green_glass) = (glass(red), glass(green))
  (a, b) = (Object { mesh: one, texture: red_glass }, Object { mesh: other, texture: green_glass })
  image = image_of([a, b])
  for row in image.chunks(64) {
    expect are_near(row[..32], 128, 64, 0) and are_near(row[32..], 64, 128, 0)
  }

  expect image_of([b, a]) == image
}

test "a shadow darkens ground that's submitted after it, and is hidden by ground that's before" {
  (mesh, dark, paint) = (sheet(1000), glass(0), Texture.of_colour(white))
  (shadow, ground) = (Object { mesh, texture: dark }, Object { mesh, texture: paint })
  expect are_near(image_of([shadow, ground]), 127, 127, 127)
  expect image_of([ground, shadow]).all(pixel => pixel == white)
  expect image_of([shadow, ground, shadow, ground]) == image_of([shadow, ground])
}

test "at equal depth, the first glass is on top" {
  (mesh, red_glass, green_glass) = (sheet(1000), glass(red), glass(green))
  image = image_of([Object { mesh, texture: red_glass }, Object { mesh, texture: green_glass }])
  expect are_near(image, 128, 64, 0)
}

test "so is a marking on cut-out ground that comes nearer than it does" {
  [marking, ground] = [3000, 200].map(from => {
    Mesh(
      [vertex(-9000, from, -500), vertex(9000, from, -500), vertex(0, 90_000, -500)],
      [[0, 1, 2]],
    )
  }) else panic("there are two")

  (paint, grass) = (Texture.see_through(1, 1, [0xff_ff_ff_ff]), glass(each(green, 0xff_00_ff_00)))
  on_top = Object { mesh: marking, texture: paint }
  image = image_of([on_top] + List.filled(30, Object { mesh: ground, texture: grass }))
  expect image[35 * 64..36 * 64].all(pixel => pixel == white) and image[60 * 64] == green
}

fn leaves(clear: Colour, repeats: Int) -> List<Colour> {
  texture = Texture.see_through(2, 1, [0xff_00_00_00 | green, clear])
  mesh = slanted(3000, 3000, repeats)
  image_of([Object { mesh, texture }])
}

test "a cut-out has no fringe, and keeps its cover far away" {
  (close, far) = (leaves(red | blue, 1), leaves(red | blue, 1000))
  expect close.all(pixel => pixel & (red | blue) == 0) and Set.of(close).size > 20
  expect are_near(far, 0, 128, 0)
  expect leaves(white, 1) == close and leaves(white, 1000) == far
}

test "no faint sheet is lost, in any order" {
  (count, r, g, b) = each((100, 65, 32, 13), (1000, 196, 98, 39))
  (mesh, texture) = (sheet(1000), Texture.see_through(1, 1, [0x01_c8_64_28]))
  var objects = List<Object>(), rng = random.new(count)
  for k in 0..count {
    objects.push(Object { mesh, texture, pose: Pose { position: Position { y: i32(k) } } })
  }

  image = image_of(objects)
  expect are_near(image, r, g, b)
  rng.shuffle(edit objects)
  expect image_of(objects) == image
}

test "glass is hazed at its own distance, and stays as opaque" {
  (mesh, dark, paint) = (sheet(1024), glass(0), Texture.of_colour(0))
  hazy = Sky { colour: white, haze_distance: 1024 }
  expect image_of([Object { mesh, texture: paint }], hazy).all(pixel => pixel == 0x80_80_80)
  expect are_near(image_of([Object { mesh, texture: dark }], hazy), 191, 191, 191)
}

test "level glass that skims the eye has no seams" {
  var vertices = List<Vertex>(), triangles = List<Triangle>()
  for row in 0..=8 {
    for column in 0..=8 {
      at = u32(vertices.size)
      vertices.push(vertex(250_000 * (column - 4), 250_000 * (row - 4), -50))
      if row < 8 and column < 8 {
        triangles.extend([[at, at + 1, at + 10], [at, at + 10, at + 9]])
      }
    }
  }

  (mesh, pale, paint) = (Mesh(vertices, triangles), glass(white), Texture.of_colour(white))
  camera = Camera { ..level_camera, pose: Pose { pitch: -30 * degree, roll: 20 * degree }, near: 1 }
  covered = image_of([Object { mesh, texture: paint }], night, camera)
  expect covered.count(pixel => pixel == white) == 3305
  expect image_of([Object { mesh, texture: pale }], night, camera)
    == covered.map(pixel => pixel & 0x80_80_80)
}

test "the back of a closed mesh is a layer too, unless it shows only fronts" {
  corners = List.filled_by(8, k => {
    vertex(1000 * (k & 1) - 500, 1000 * ((k >> 1) & 1) + 2000, 1000 * (k >> 2) - 500)
  })

  faces: List<[u32; 4]> = [
    [0, 1, 5, 4],
    [1, 3, 7, 5],
    [3, 2, 6, 7],
    [2, 0, 4, 6],
    [4, 5, 7, 6],
    [2, 3, 1, 0],
  ]
  var triangles = List<Triangle>()
  for [a, b, c, d] in faces { triangles.extend([[a, b, c], [a, c, d]]) }

  (mesh, texture) = (Mesh(corners, triangles), glass(white))
  expect is_near(image_of([Object { mesh, texture }])[30 * 64 + 25], 192, 192, 192)
  expect is_near(image_of([Object { mesh, texture, sides: :front }])[30 * 64 + 25], 128, 128, 128)
}
