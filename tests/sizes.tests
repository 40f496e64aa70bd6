// One mesh at many sizes, as a caller sees it.

import countryside {
  Camera, Colour, Mesh, Object, ObjectSize, Pose, Position, Renderer, Share, Sky, Texture, Vertex,
  degree, texture_span,
}
import random
import ../raster/triple { map_three }
import ./generators { any_cut_out, any_pose, any_texture, any_vertex, tangle_of }
import ./images { ahead, blue, filled, image_of, level_camera, night, painted, red, white }
import ./shapes { card }

fn square(half: Int = 100) -> Mesh { card((-half, half), (-half, half)) }

fn white_at(
  size: ObjectSize,
  mesh: Mesh,
  pose: Pose = ahead,
  camera: Camera = level_camera,
) -> List<Colour> {
  texture = Texture.of_colour(white)
  image_of([Object { mesh, texture, pose, size }], camera)
}

expect ObjectSize.of(each(-1, 65_537)) is none
expect ObjectSize.of(each(0, 65_536)) is not none

test "one renderer draws one mesh at each size in turn" {
  (mesh, texture) = (square(), Texture.of_colour(white))
  object = Object { mesh, texture, pose: ahead }
  var renderer = Renderer(64, 64)
  renderer.draw(level_camera, night, [object])
  expect renderer.pixels == painted((29, 34), (29, 34))

  for (size, span) in [(256, (29, 34)), (512, (26, 37)), (128, (30, 33))] {
    renderer.draw(level_camera, night, [Object { ..object, size }])
    expect renderer.pixels == painted(span, span)
  }

  renderer.draw(level_camera, night, [Object { ..object, size: 0 }])
  expect renderer.pixels == filled(0)
}

test "an object grows about its mesh's origin, so its foot stays put" {
  (tree, pose) = (card((-100, 100), (0, 200)), Pose { position: Position { y: 1000, z: -200 } })
  expect white_at(256, tree, pose) == painted((29, 34), (32, 37))
  expect white_at(512, tree, pose) == painted((26, 37), (26, 37))
}

test "halves go up, on both sides of the origin" {
  (pose, camera) = (Pose { position: Position { y: 32 } }, Camera { ..level_camera, near: 1 })
  expect white_at(384, square(3), pose, camera) == painted((28, 36), (27, 35))
}

expect white_at(65_536, square(1)) == painted((24, 39), (24, 39))

test "a size changes an object's depth, and the first still wins a tie" {
  (small, backing) =
    (card((-100, 100), (-100, 100), -400), card((-4000, 4000), (-4000, 4000), 2000))
  (red_paint, blue_paint) = (Texture.of_colour(red), Texture.of_colour(blue))
  sheet = Object { mesh: backing, texture: blue_paint }
  object = Object { mesh: small, texture: red_paint, pose: Pose { position: Position { y: 2500 } } }

  expect image_of([Object { ..object, size: 256 }, sheet]) == filled(blue)
  expect image_of([sheet, Object { ..object, size: 512 }])
    == painted((28, 35), (28, 35), red, filled(blue))
  expect image_of([Object { ..object, size: 320 }, sheet])
    == painted((30, 33), (30, 33), red, filled(blue))
  expect image_of([sheet, Object { ..object, size: 320 }]) == filled(blue)
}

test "shrinking can bring a mesh into view" {
  aside = card((1900, 2100), (-100, 100))
  expect white_at(256, aside) == filled(0)
  expect white_at(64, aside) == painted((47, 48), (31, 32))
}

test "see-through objects can share a mesh at two sizes" {
  (mesh, texture) = (square(), Texture.see_through(1, 1, [0x80_ff_ff_ff]))
  object = Object { mesh, texture, pose: ahead }
  outer = painted((26, 37), (26, 37), 0x80_80_80)
  expect image_of([object, Object { ..object, size: 512 }])
    == painted((29, 34), (29, 34), 0xc0_c0_c0, outer)
}

test "a distant fence that has a size and an opacity keeps its cover" {
  texels = List.filled_by(64, k => u32(if k % 2 == 0 { 0xff_ff_ff_ff } else { 0 }))
  (mesh, palings, paint) = (card(), Texture.see_through(64, 1, texels), Texture.of_colour(blue))
  (near, far) = (Pose { position: Position { y: 8000 } }, Pose { position: Position { y: 9000 } })
  fence = Object { mesh, texture: palings, pose: near, opacity: 128, size: 512 }
  wall = Object { mesh, texture: paint, pose: far, size: 2560 }
  expect image_of([fence, wall]) == painted((24, 39), (24, 39), 0x40_40_ff, filled(blue))
}

test "a turned, lit and textured object looks just like a mesh that's made at its size" {
  texture =
    Texture(8, 8, List.filled_by(64, at => if (at + at / 8) % 2 == 0 { white } else { red }))
  lights: [Share; 4] = [256, 200, 60, 130]
  small = card((-100, 100), (-100, 100), lights: lights)
  large = card((-391, 391), (-391, 391), lights: lights)
  pose = Pose { ..ahead, heading: 30 * degree, roll: 20 * degree }

  image = image_of([Object { mesh: small, texture, pose, size: 1000 }])
  expect image == image_of([Object { mesh: large, texture, pose }])
  expect Set.of(image).size > 100
}

// The copy that a caller would otherwise need.
fn made_at(size: Int, mesh: Mesh) -> Mesh {
  vertices = mesh.vertices.map(vertex => {
    at = vertex.position
    [x, y, z] = map_three([at.x, at.y, at.z], part => i32((Int(part) * size + 128).floor_div(256)))
    Vertex { ..vertex, position: Position { x, y, z } }
  })

  Mesh(vertices, mesh.triangles) catch _ { panic("it has the same corners") }
}

test "any object has the pixels of a mesh that's made at its size" {
  var rng = random.new(each(0..4)), colourful = 0
  textures = [any_texture(edit rng, 3, 2), any_cut_out(edit rng, 2, 3)]
  for _ in 0..20 {
    sizes = List.filled_by(3, _ => rng.below(65_537) >> rng.below(14))
    reach = min(8 << rng.below(29), ((1 << 31) - 1) * 256 / max(sizes.max() else 0, 256))
    vertices = List.filled_by(7, _ => any_vertex(edit rng, reach, texture_span))
    mesh = tangle_of(edit rng, vertices, 20)
    copies = sizes.map(size => made_at(size, mesh))
    spread = reach * sizes[0] / 512
    var resized = List<Object>(), remade = List<Object>()
    for k, size in sizes {
      object = Object {
        mesh,
        texture: textures[rng.below(2)],
        pose: any_pose(edit rng, spread),
        sides: if rng.below(2) == 0 { :both } else { :front },
        opacity: u32(min(rng.below(999), 256)),
      }

      resized.push(Object { ..object, size })
      remade.push(Object { ..object, mesh: copies[k] })
    }

    camera = Camera { pose: any_pose(edit rng, spread), focal_length: 20, near: 1 }
    hazy = Sky { colour: blue, haze_distance: 4 * spread + 1 }
    image = image_of(resized, camera, hazy)
    expect image == image_of(remade, camera, hazy)
    colourful += Int(Set.of(image).size > 100)
  }

  expect colourful >= 10
}

test "nothing is drawn at size 0, wherever the object is" (
  vertices: [Vertex; 3],
  pose: Pose,
  camera: Camera,
) {
  (mesh, texture) = (Mesh(copy vertices[..], [[0, 1, 2]]), Texture.of_colour(white))
  opacity = each(u32(256), 128)
  expect image_of([Object { mesh, texture, pose, opacity, size: 0 }], camera) == filled(0)
}

const widest = (1 << 31) - 1

// The same square, laid flat.
const level = Pose { pitch: -90 * degree }

test "the widest ground can grow, and still reaches the horizon and hides what's under it" {
  (mesh, size) = (square(widest), each(257, 512, 65_536))
  (grass, rock) = (Texture.of_colour(white), Texture.of_colour(red))
  pose = Pose { position: Position { z: 1 }, heading: each(0, 45, 200) * degree }
  camera = Camera { pose, focal_length: each(32, 1000, 65_536), near: 1 }
  buried = Pose { ..level, position: Position { z: -1 } }
  land = Object { mesh, texture: grass, pose: level, size }

  expect image_of([Object { ..land, texture: rock, pose: buried }, land], camera)
    == painted((0, 63), (32, 63))
  expect image_of([Object { ..land, opacity: 128 }], camera)
    == painted((0, 63), (32, 63), 0x80_80_80)
}

test "a marking ties with ground that has outgrown an i32" {
  (small, wide) = (square(), square(widest))
  (red_paint, blue_paint) = (Texture.of_colour(red), Texture.of_colour(blue))
  pose = Pose { ..ahead, heading: each(0, 180) * degree }
  marking = Object { mesh: small, texture: red_paint, pose }
  land = Object { mesh: wide, texture: blue_paint, pose, size: 65_536 }
  expect image_of([marking, land]) == painted((29, 34), (29, 34), red, filled(blue))
  expect image_of([land, marking]) == filled(blue)
}

test "a vertex that has outgrown an i32 can be placed back beside the camera" {
  // At twice its size it's 2^31 + 1000 north of its origin.
  distant = card((-50, 50), (-50, 50), (1 << 30) + 500)
  pose = Pose { position: Position { y: i32.min_value() } }
  expect white_at(512, distant, pose) == painted((29, 34), (29, 34))
}

test "a square that's 2^39 away keeps its shape" {
  distant = card((-widest / 10, widest / 10), (-widest / 10, widest / 10), widest)
  expect white_at(65_536, distant, Pose {}) == painted((29, 34), (29, 34))
}

test "the farthest things get no haze from a clear sky, and tie, even in the widest image" {
  // The camera looks at the far corner of a cube, where two triangles stand in one plane.
  shapes = [1 << 29, 1 << 30].map(half => {
    corners = [(0, 0), (half, 0), (0, half)].map(((left, down)) => Vertex {
      position: Position { x: i32(widest - left), y: i32(widest), z: i32(widest - down) },
    })

    Mesh(corners, [[0, 1, 2]])
  })

  (black, red_paint) = (Texture.of_colour(0), Texture.of_colour(red))
  first = Object { mesh: shapes[0], texture: black, size: 65_536 }
  second = Object { mesh: shapes[1], texture: red_paint, size: 65_536 }
  pose = Pose { heading: each(40, 50, 70) * degree, pitch: 34 * degree }
  (camera, clear) = (Camera { pose, focal_length: 8192 }, Sky { colour: white })

  var renderer = Renderer(16_384, 1)
  renderer.draw(camera, clear, [first])
  alone = renderer.pixels.count(pixel => pixel == 0)
  expect alone > 100 and renderer.pixels.all(pixel => pixel == 0 or pixel == white)

  renderer.draw(camera, clear, [first, second])
  expect renderer.pixels.count(pixel => pixel == 0) == alone
}
