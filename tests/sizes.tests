// One mesh at many sizes, as a caller sees it.

import countryside {
  Camera, Colour, Mesh, Object, ObjectSize, Pose, Position, Renderer, Sky, Texture, Vertex, degree,
  texture_span,
}

const red: Colour = 0xff_00_00
const blue: Colour = 0x00_00_ff
const white: Colour = 0xff_ff_ff

const level_camera = Camera { pose: Pose {}, focal_length: 32 }
const night = Sky { colour: 0 }
const ahead = Pose { position: Position { y: 1000 } }

fn image_of(objects: [Object], camera: Camera = level_camera, sky: Sky = night) -> List<Colour> {
  var renderer = Renderer(64, 64)
  renderer.draw(camera, sky, objects)
  renderer.pixels
}

// The first and the last of some columns or rows, or a mesh's least and greatest x or z.
type Span = (Int, Int)

fn filled(colour: Colour) -> List<Colour> { List.filled(64 * 64, colour) }

fn painted(
  columns: Span,
  rows: Span,
  colour: Colour = white,
  under: [Colour] = filled(0),
) -> List<Colour> {
  List.filled_by(64 * 64, at => {
    is_inside = columns.0 <= at % 64 <= columns.1 and rows.0 <= at / 64 <= rows.1
    if is_inside { colour } else { under[at] }
  })
}

fn upright(x: Span, z: Span, y: Int = 0, lights: [u32; 4] = [256; 4]) -> Mesh {
  corners = [(x.0, z.0, 0, 0), (x.1, z.0, 1, 0), (x.1, z.1, 1, 1), (x.0, z.1, 0, 1)]
  vertices = List.filled_by(4, k => {
    (east, up, u, v) = corners[k]
    Vertex {
      position: Position { x: i32(east), y: i32(y), z: i32(up) },
      u: i32(u * texture_span),
      v: i32(v * texture_span),
      light: lights[k],
    }
  })

  Mesh(vertices, [[0, 1, 2], [0, 2, 3]])
}

fn square(half: Int = 100) -> Mesh { upright((-half, half), (-half, half)) }

fn white_at(
  size: ObjectSize,
  mesh: Mesh,
  pose: Pose = ahead,
  camera: Camera = level_camera,
) -> List<Colour> {
  texture = Texture.of_colour(white)
  image_of([Object { mesh, texture, pose, size }], camera)
}

expect ObjectSize.of(each(-1, 65_537)) is none
expect ObjectSize.of(each(0, 65_536)) is not none

test "one renderer draws one mesh at each size in turn" {
  (mesh, texture) = (square(), Texture.of_colour(white))
  object = Object { mesh, texture, pose: ahead }
  var renderer = Renderer(64, 64)
  renderer.draw(level_camera, night, [object])
  expect renderer.pixels == painted((29, 34), (29, 34))

  for (size, span) in [(256, (29, 34)), (512, (26, 37)), (128, (30, 33))] {
    renderer.draw(level_camera, night, [Object { ..object, size }])
    expect renderer.pixels == painted(span, span)
  }

  renderer.draw(level_camera, night, [Object { ..object, size: 0 }])
  expect renderer.pixels == filled(0)
}

test "an object grows about its mesh's origin, so its foot stays put" {
  (tree, pose) = (upright((-100, 100), (0, 200)), Pose { position: Position { y: 1000, z: -200 } })
  expect white_at(256, tree, pose) == painted((29, 34), (32, 37))
  expect white_at(512, tree, pose) == painted((26, 37), (26, 37))
}

test "halves go up, on both sides of the origin" {
  (pose, camera) = (Pose { position: Position { y: 32 } }, Camera { ..level_camera, near: 1 })
  expect white_at(384, square(3), pose, camera) == painted((28, 36), (27, 35))
}

expect white_at(65_536, square(1)) == painted((24, 39), (24, 39))

test "a size changes an object's depth, and the first still wins a tie" {
  (card, backing) =
    (upright((-100, 100), (-100, 100), -400), upright((-4000, 4000), (-4000, 4000), 2000))
  (red_paint, blue_paint) = (Texture.of_colour(red), Texture.of_colour(blue))
  sheet = Object { mesh: backing, texture: blue_paint }
  object = Object { mesh: card, texture: red_paint, pose: Pose { position: Position { y: 2500 } } }

  expect image_of([Object { ..object, size: 256 }, sheet]) == filled(blue)
  expect image_of([sheet, Object { ..object, size: 512 }])
    == painted((28, 35), (28, 35), red, filled(blue))
  expect image_of([Object { ..object, size: 320 }, sheet])
    == painted((30, 33), (30, 33), red, filled(blue))
  expect image_of([sheet, Object { ..object, size: 320 }]) == filled(blue)
}

test "shrinking can bring a mesh into view" {
  aside = upright((1900, 2100), (-100, 100))
  expect white_at(256, aside) == filled(0)
  expect white_at(64, aside) == painted((47, 48), (31, 32))
}

test "see-through objects can share a mesh at two sizes" {
  (mesh, texture) = (square(), Texture.see_through(1, 1, [0x80_ff_ff_ff]))
  object = Object { mesh, texture, pose: ahead }
  outer = painted((26, 37), (26, 37), 0x80_80_80)
  expect image_of([object, Object { ..object, size: 512 }])
    == painted((29, 34), (29, 34), 0xc0_c0_c0, outer)
}

test "a turned, lit and textured object looks just like a mesh that's made at its size" {
  texture =
    Texture(8, 8, List.filled_by(64, at => if (at + at / 8) % 2 == 0 { white } else { red }))
  lights: [u32; 4] = [256, 200, 130, 60]
  small = upright((-100, 100), (-100, 100), 0, lights)
  large = upright((-391, 391), (-391, 391), 0, lights)
  pose = Pose { ..ahead, heading: 30 * degree, roll: 20 * degree }

  image = image_of([Object { mesh: small, texture, pose, size: 1000 }])
  expect image == image_of([Object { mesh: large, texture, pose }])
  expect Set.of(image).size > 100
}
