import random
import ./raster/texture { max_lane_side_bits }
import ./tests/generators { any_cut_out, any_pose, any_texture, any_vertex, somewhere, tangle_of }
import ./tests/images { ahead, filled, greys, image_of }
import ./tests/plain
import ./tests/scenes
import ./tests/shapes { card, grid, loose_triangles, vertex }

const blue_sky = Sky { colour: 0x00_00_ff }

fn wall(left: Int, right: Int, north: Int) -> Mesh { card((left, right), (-9000, 9000), north) }

// One row of four pixels, each 100 units wide at 1000 ahead.
fn row_of(objects: [Object]) -> List<Colour> {
  var renderer = Renderer(4, 1, tile_size: each(1, 3, 64), workers: each(1, 2, 32))
  renderer.draw(Camera { pose: Pose {}, focal_length: 10 }, blue_sky, objects)
  renderer.pixels
}

expect row_of([]) == [0xff, 0xff, 0xff, 0xff]

test "a renderer that has drawn nothing is black" {
  renderer = Renderer(3, 2)
  expect renderer.width() == 3 and renderer.height() == 2 and renderer.pixels == [0, 0, 0, 0, 0, 0]
}

test "a hazy field keeps its pixels as the camera turns" {
  field = grid(1, (column, row) => Vertex {
    ..vertex((2 * column - 1) * 1_000_000, (2 * row - 1) * 1_000_000, 0),
    u: i32((2 * column - 1) * 10 * texture_span),
    v: i32((2 * row - 1) * 10 * texture_span),
  })

  grass = Texture(2, 2, [0x50_a0_30, 0x80_c0_40, 0x80_c0_40, 0x50_a0_30])
  hazy = Sky { colour: 0xd0_e0_f0, haze_distance: 5_000_000 }
  var renderer = Renderer(640, 480)
  for frame, expected in [0x68_b0_38, 0x74_b9_3c, 0x7d_be_3f] {
    view = Pose {
      position: Position { z: 50_000 },
      heading: frame * 10 * degree,
      pitch: -15 * degree,
    }

    renderer.draw(Camera { pose: view, focal_length: 500 }, hazy, [
      Object { mesh: field, texture: grass },
    ])
    expect renderer.pixels[400 * 640 + 320] == expected
  }
}

fn error_of(attempt: fn() fails TextureError | MissingVertex) -> Text? {
  attempt() catch e { return "{e}" }
  none
}

test "each error says what's wrong" {
  expect error_of(() => { _ = Texture(3, 1, [0, 0, 0]) })
    == "a texture's side is 3, and not a power of two up to 65536"
  expect error_of(() => { _ = Texture.see_through(2, 2, [0, 0, 0]) })
    == "a texture has 3 texels, and not its width times its height"
  expect error_of(() => { _ = Mesh([vertex(0, 0, 0)], [[0, 0, 0], [0, 0, 1]]) })
    == "triangle 1 names a vertex that its mesh doesn't have"
}

test "a card is drawn at exactly the near distance, and not a unit closer" {
  (north, opacity, seen) = each(
    (100, 256, 0xff_ff_ff),
    (100, 128, 0x89_9a_ab),
    (99, 256, 0x12_34_56),
    (99, 128, 0x12_34_56),
  )
  (shape, white) = (card(), Texture.of_colour(0xff_ff_ff))
  placed = Pose { position: Position { y: i32(north) } }
  object = Object { mesh: shape, texture: white, pose: placed, opacity: u32(opacity) }
  expect image_of([object], sky: Sky { colour: 0xff_12_34_56 }) == filled(u32(seen))
}

test "light is spread evenly across a card" {
  (shape, white) = (card(lights: [0, 256, 0, 256]), Texture.of_colour(0xff_ff_ff))
  for row in image_of([Object { mesh: shape, texture: white, pose: ahead }]).chunks(64) {
    expect [0, 31, 32, 63].map(column => row[column]) == greys([2, 126, 129, 253])
  }
}

test "a caller may set no limit on the workers" {
  var renderer = Renderer(4, 1, workers: Int.max_value())
  renderer.draw(Camera { pose: Pose {}, focal_length: 10 }, blue_sky, [])
  expect renderer.pixels == [0xff, 0xff, 0xff, 0xff]
}

test "the nearer wall is seen, whichever comes first" {
  (near_wall, far_wall) = (wall(-200, 0, 1000), wall(-100, 100, 1001))
  (one, two) = (Texture.of_colour(1), Texture.of_colour(2))
  near = Object { mesh: near_wall, texture: one }
  far = Object { mesh: far_wall, texture: two }
  expect row_of(each([near, far], [far, near])) == [1, 1, 2, 0xff]
}

test "at equal depth, the earlier wall is seen" {
  (left_wall, right_wall) = (wall(-200, 100, 1000), wall(-100, 7777, 1000))
  (one, two) = (Texture.of_colour(1), Texture.of_colour(2))
  left = Object { mesh: left_wall, texture: one }
  right = Object { mesh: right_wall, texture: two }
  (objects, seen) = each(([left, right], [u32(1), 1, 1, 2]), ([right, left], [u32(1), 2, 2, 2]))
  expect row_of(objects) == seen
}

test "a marking on a very distant wall wins its tie, even at the side of a wide image" {
  far = (1 << 31) - 1
  (marking, backing) = (wall(800_000_000, 900_000_000, far), wall(-far, far, far))
  (one, two) = (Texture.of_colour(1), Texture.of_colour(2))
  var renderer = Renderer(3840, 1)
  renderer.draw(Camera { pose: Pose { heading: 400 }, focal_length: 3840 }, blue_sky, [
    Object { mesh: marking, texture: one },
    Object { mesh: backing, texture: two },
  ])
  expect renderer.pixels.count(pixel => pixel == 1) == 178
}

// A change to any of these would change every recorded flight.
test "black at the haze's distance, under a white sky, is a little lighter than half" {
  (distance, grey) = each((1 << 20, 128), (1_000_000, 133), (3_000_000, 149), (5_000_000, 144))
  (shape, black) = (wall(-9000, 9000, distance), Texture.of_colour(0))
  white = Sky { colour: 0xff_ff_ff, haze_distance: distance }
  var renderer = Renderer(1, 1)
  renderer.draw(Camera { pose: Pose {}, focal_length: 1000 }, white, [
    Object { mesh: shape, texture: black },
  ])
  expect renderer.pixels == [u32(grey * 0x01_01_01)]
}

fn tangle(edit rng: random.Rng, reach: Int) -> Mesh {
  vertices = List.filled_by(3 + rng.below(8), _ => any_vertex(edit rng, reach, 4 * texture_span))
  count = rng.below(16)
  tangle_of(edit rng, vertices, count)
}

test "frame after frame matches the plain drawing, whatever the tile size and the workers" {
  var rng = random.new(each(0..12))
  (width, height) = (1 + rng.below(70), 1 + rng.below(50))
  var renderers = [(1, 3), (5, 1), (8, 7), (16, 64), (33, 2), (16_384, 4)].map(
    ((size, workers)) => { Renderer(width, height, size, workers) }
  )

  for _ in 0..5 {
    reach = 1 << (3 + rng.below(29))
    meshes = List.filled_by(3, _ => tangle(edit rng, max(reach >> rng.below(5), 2)))
    textures = List.filled_by(2, _ => any_texture(edit rng, 3, 2))
    poses = List.filled_by(4, _ => any_pose(edit rng, reach / 2))
    var objects = List<Object>()
    for _ in 0..rng.below(20) {
      objects.push(Object {
        mesh: meshes[rng.below(3)],
        texture: textures[rng.below(2)],
        pose: poses[rng.below(4)],
        sides: Sides.all[rng.below(2)],
      })
    }

    near = 1 + rng.below(reach / 4)
    camera = Camera { pose: any_pose(edit rng, reach), focal_length: 1 + rng.below(40), near }
    hazy = Sky { colour: u32(rng.below(1 << 32)), haze_distance: reach }
    expected = plain.draw(width, height, camera, hazy, objects)
    for edit renderer in renderers {
      renderer.draw(camera, hazy, objects)
      expect renderer.pixels == expected
    }
  }
}

test "any tile size and worker count that's allowed gives the plain drawing" (
  tile_size: Side,
  workers: WorkerCount,
  seed: u32,
) {
  var rng = random.new(seed)
  (shape, texture) = (tangle(edit rng, 1000), any_texture(edit rng, 3, 2))
  objects = [Object { mesh: shape, texture }]
  camera = Camera { pose: any_pose(edit rng, 200), focal_length: 4 }

  var renderer = Renderer(11, 9, tile_size, workers)
  renderer.draw(camera, blue_sky, objects)
  expect renderer.pixels == plain.draw(11, 9, camera, blue_sky, objects)
}

test "generated countryside matches the plain drawing, in any unit" {
  expect scenes.matches_plain(each(0..24), 150, 40, 12)
}

test "so does countryside with see-through things in it" {
  expect scenes.matches_plain(each(0..24), 150, 40, 12, :mixed)
}

test "and countryside whose objects have sizes" {
  expect scenes.matches_plain(each(0..24), 150, 40, 12, :resized)
}

// Some tangles that often cross or coincide.
fn tangled(shapes: [Mesh], textures: [Texture], edit rng: random.Rng) -> List<Object> {
  from shapes, textures

  var objects = List<Object>()
  for _ in 0..8 {
    objects.push(Object {
      mesh: shapes[rng.below(shapes.size)],
      texture: textures[rng.below(textures.size)],
      opacity: u32(min(rng.below(600), 256)),
    })
  }

  objects
}

test "see-through things give the plain drawing too, with any tile size and worker count" (
  tile_size: Side,
  workers: WorkerCount,
  seed: u32,
) {
  var rng = random.new(seed)
  shapes = List.filled_by(2, _ => tangle(edit rng, 1000))
  textures = [any_texture(edit rng, 3, 2), any_cut_out(edit rng, 2, 1)]
  objects = tangled(shapes, textures, edit rng)
  camera = Camera { pose: any_pose(edit rng, 200), focal_length: 4 }

  var renderer = Renderer(11, 9, tile_size, workers)
  renderer.draw(camera, blue_sky, objects)
  expect renderer.pixels == plain.draw(11, 9, camera, blue_sky, objects)
}

test "so do deep thickets, whose triangles cross, tie and hide each other" (
  tile_size: Side,
  seed: u32,
) {
  var rng = random.new(seed), objects = List<Object>()
  shapes = List.filled_by(12, _ => tangle(edit rng, 1000))
  textures = [any_texture(edit rng, 3, 2), any_cut_out(edit rng, 2, 1), any_cut_out(edit rng, 1, 1)]
  poses = List.filled_by(3, _ => Pose { position: somewhere(edit rng, 3000) })
  for _ in 0..8 {
    for object in tangled(shapes, textures, edit rng) {
      if object.is_see_through() { objects.push(Object { ..object, pose: poses[rng.below(3)] }) }
    }
  }

  camera = Camera { pose: Pose { position: Position { y: -4000 } }, focal_length: 12 }
  var renderer = Renderer(19, 9, tile_size)
  renderer.draw(camera, blue_sky, objects)
  expect renderer.pixels == plain.draw(19, 9, camera, blue_sky, objects)
}

test "solid texels draw as an ordinary texture's do, and clear ones as nothing" {
  var rng = random.new(each(0..20)), renderer = Renderer(40, 30)
  shapes = List.filled_by(3, _ => tangle(edit rng, 1000))
  texels = List.filled_by(32, _ => u32(rng.below(1 << 24)))
  (paint, clear) = (Texture(8, 4, texels), Texture.see_through(8, 4, texels))
  thick = Texture.see_through(8, 4, texels.map(texel => texel | 0xff_00_00_00))
  camera = Camera { pose: any_pose(edit rng, 200), focal_length: 12 }
  hazy = Sky { ..blue_sky, haze_distance: 1000 }

  textures = [paint]
  ordinary = tangled(shapes, textures, edit rng)
  var changed = List<Object>()
  for object in ordinary {
    changed.push(Object { mesh: shapes[rng.below(3)], texture: clear })
    changed.push(if rng.below(2) == 0 { object } else { Object { ..object, texture: thick } })
  }

  renderer.draw(camera, hazy, ordinary)
  expected = renderer.pixels
  renderer.draw(camera, hazy, changed)
  expect renderer.pixels == expected
}

test "a shadow keeps its place in a tie, even once the tile has run out of ranks" {
  (far, near) = (wall(-200, 200, 1001), wall(-200, 200, 1000))
  (black, grey) = (Texture.of_colour(0), Texture.of_colour(0x80))
  var objects = List.filled(4500, Object { mesh: far, texture: black })
  (ground, shadow, seen) = each((1, 0, 0x40), (1, 4499, 0x80), (4499, 1, 0x40), (3000, 3001, 0x80))
  objects[ground] = Object { mesh: near, texture: grey }
  objects[shadow] = Object { mesh: near, texture: black, opacity: 128 }

  var renderer = Renderer(4, 1)
  renderer.draw(Camera { pose: Pose {}, focal_length: 10 }, blue_sky, objects)
  expect renderer.pixels == List.filled(4, u32(seen))
}

test "a tile can hold any number of triangles, and the first of them still wins a tie" {
  (far, near) = (wall(-200, 200, 1001), wall(-200, 100, 1000))
  (one, two, three) = (Texture.of_colour(1), Texture.of_colour(2), Texture.of_colour(3))
  var objects = List.filled(4500, Object { mesh: far, texture: three })
  objects[0] = Object { mesh: far, texture: one }

  // The tile runs out of ranks between walls 2039 and 2040.
  objects[each(1, 2039, 2040, 2500, 4499)] = Object { mesh: near, texture: two }

  var renderer = Renderer(4, 1)
  renderer.draw(Camera { pose: Pose {}, focal_length: 10 }, blue_sky, objects)
  expect renderer.pixels == [2, 2, 2, 1]
}

test "two views in turn keep their memory, and a third frees it without changing the image" {
  (shape, one) = (wall(-200, 0, 1000), Texture.of_colour(1))
  var objects = List<Object>(), renderer = Renderer(4, 1, workers: 3)
  for k in 0..3 {
    pose = Pose { position: Position { x: i32(9000 * k) } }
    objects.push(Object { mesh: shape, texture: one, pose })
  }

  for (k, room) in [(0, 1), (1, 2), (0, 2), (1, 2), (2, 0), (0, 1)] {
    renderer.draw(Camera { pose: objects[k].pose, focal_length: 10 }, blue_sky, objects)
    expect renderer.pixels == [1, 1, 0xff, 0xff]
    expect renderer.batches.sum(batch => batch.room) == room
  }
}

// Lanes leave any longer texture to the plain arithmetic.
const lane_limit = 1 << max_lane_side_bits

test "the longest textures match the plain drawing, close up and across their seams" {
  (long, short) = (each(lane_limit / 4, lane_limit / 2, lane_limit, 8192, 16_384, 65_536), 2)
  (width, height) = each((long, short), (short, long))
  var rng = random.new(long)
  paint = Texture(width, height, List.filled_by(width * height, _ => u32(rng.below(1 << 32))))

  // It shows the last few texels and the first few. Lanes find them in one way for a block that has
  // one triangle, and in another for one that has several or is see-through.
  cells = each(1, 20)
  shape = grid(cells, (column, row) => {
    (x, z) = (8000 * column / cells - 2000, 8000 * row / cells - 2000)
    Vertex {
      ..vertex(x, 1000, z),
      u: i32(7 * x * texture_span / (1000 * width)),
      v: i32(7 * z * texture_span / (1000 * height)),
    }
  })

  objects = [Object { mesh: shape, texture: paint, opacity: each(u32(256), 128) }]
  camera = Camera { pose: Pose {}, focal_length: 10 }
  var renderer = Renderer(16, 16)
  renderer.draw(camera, blue_sky, objects)
  expect renderer.pixels == plain.draw(16, 16, camera, blue_sky, objects)
  expect Set.of(renderer.pixels).size > 50
}

fn expect_plain_in_small_tiles(camera: Camera, background: Sky, objects: [Object]) {
  var renderer = Renderer(9, 7, tile_size: 4, workers: 3)
  renderer.draw(camera, background, objects)
  expect renderer.pixels == plain.draw(9, 7, camera, background, objects)
}

fn chequers() -> Texture { Texture(2, 2, [0, 0xff_ff_ff, 0xff_ff_ff, 0]) }

test "extreme values match the plain drawing too" (
  triangles: List<[Vertex; 3]>,
  placed: Pose,
  sides: Sides,
  camera: Camera,
  background: Sky,
) {
  (shape, texture) = (loose_triangles(triangles), chequers())
  expect_plain_in_small_tiles(camera, background, [
    Object { mesh: shape, texture, pose: placed, sides },
  ])
}

test "and so do extreme values that are see-through" (
  triangles: List<[Vertex; 3]>,
  texels: [u32; 4],
  opacity: Share,
  placed: Pose,
  camera: Camera,
  background: Sky,
) {
  shape = loose_triangles(triangles)
  (glass, paint) = (Texture.see_through(2, 2, copy texels[..]), Texture.of_colour(0xff_00))
  expect_plain_in_small_tiles(camera, background, [
    Object { mesh: shape, texture: glass, pose: placed, opacity },
    Object { mesh: shape, texture: paint, pose: placed, sides: :front },
  ])
}

test "and extreme values at any size" (
  triangles: List<[Vertex; 3]>,
  sizes: [ObjectSize; 2],
  placed: Pose,
  camera: Camera,
  background: Sky,
) {
  (shape, texture) = (loose_triangles(triangles), chequers())
  expect_plain_in_small_tiles(camera, background, [
    Object { mesh: shape, texture, pose: placed, opacity: 128, size: sizes[0] },
    Object { mesh: shape, texture, pose: placed, size: sizes[1] },
  ])
}

// Level ground in uneven cells about `cell` wide, with the origin near its middle.
fn ground(edit rng: random.Rng, cell: Int) -> Mesh {
  grid(3, (column, row) => {
    x = (2 * column - 3) * cell / 2 + rng.below(cell / 8)
    y = (2 * row - 3) * cell / 2 + rng.below(cell / 8)
    vertex(x, y, 0)
  })
}

test "ground that skims the camera has no cracks, and no pixel in two triangles" {
  var rng = random.new(each(0..4)), renderer = Renderer(24, 16, tile_size: 8, workers: 2)
  white = Texture.of_colour(0xff_ff_ff)

  for _ in 0..25 {
    land = ground(edit rng, 1 << (12 + rng.below(19)))

    // The eye is a few units above a corner that six triangles share, and sees only ground.
    corner = land.vertices[5].position
    position = Position { x: corner.x + i32(rng.below(9)), y: corner.y, z: i32(2 + rng.below(9)) }
    pitch = -55 * degree - rng.below(35 * degree)
    tilted = Pose {
      position,
      heading: rng.below(360 * degree),
      pitch,
      roll: rng.below(360 * degree),
    }

    camera = Camera { pose: tilted, focal_length: 12, near: 1 }

    var owners = [0; 24 * 16]
    for triangle in land.triangles {
      alone = Mesh(land.vertices, [triangle])
      renderer.draw(camera, blue_sky, [Object { mesh: alone, texture: white }])
      for at, pixel in renderer.pixels { owners[at] += Int(pixel != blue_sky.colour) }
    }

    expect owners.all(count => count == 1)

    renderer.draw(camera, blue_sky, [Object { mesh: land, texture: white, opacity: 128 }])
    expect renderer.pixels.all(pixel => pixel == 0x80_80_ff)
  }
}

test "nor does ground that has outgrown an i32" {
  var rng = random.new(each(0..4)), renderer = Renderer(24, 16, tile_size: 8, workers: 2)
  white = Texture.of_colour(0xff_ff_ff)

  for _ in 0..25 {
    // The eye is a few units above the corner that six triangles share, which is the origin.
    cells = ground(edit rng, 1 << (26 + rng.below(4)))
    corner = cells.vertices[5].position
    moved = cells.vertices.map(it => vertex(it.position.x - corner.x, it.position.y - corner.y, 0))
    land = Mesh(moved, cells.triangles)

    position = Position { x: i32(rng.below(9)), z: i32(2 + rng.below(9)) }
    pitch = -55 * degree - rng.below(35 * degree)
    tilted = Pose { ..any_pose(edit rng, 1), position, pitch }
    pose = Pose { heading: rng.below(360 * degree) }
    size = 65_536 - rng.below(60_000)
    renderer.draw(Camera { pose: tilted, focal_length: 12, near: 1 }, blue_sky, [
      Object { mesh: land, texture: white, pose, opacity: 128, size },
    ])
    expect renderer.pixels.all(pixel => pixel == 0x80_80_ff)
  }
}

test "the corners of the world can be drawn from its far side, and from one unit above" {
  far = (1 << 31) - 1
  world = grid(1, (east, north) => vertex([-far - 1, far][east], [-far - 1, far][north], 0))
  green = Texture.of_colour(0xff_00)
  position = Position { y: i32(each(0, 9_999_999 - far)), z: 1 }
  camera = Camera { pose: Pose { position }, focal_length: each(8, 1000, 65_536), near: 1 }

  var renderer = Renderer(8, 8)
  renderer.draw(camera, blue_sky, [Object { mesh: world, texture: green, sides: :front }])
  expect renderer.pixels == List.filled(32, blue_sky.colour) + List.filled(32, u32(0xff_00))
}

// What the camera sees of green ground that runs through the origin and has red rock under it. Both
// rise northward, by so many parts in a thousand.
fn over_buried_rock(rise: Int, camera: Camera) -> List<Colour> {
  (far, high) = (1_000_000, 1000 * rise)
  corners = [vertex(-far, -far, -high), vertex(far, -far, -high), vertex(0, far, high)]
  land = Mesh(corners, [[0, 1, 2]])
  (green, red) = (Texture.of_colour(0xff_00), Texture.of_colour(0xff_00_00))

  var renderer = Renderer(8, 8)
  renderer.draw(camera, blue_sky, [
    Object { mesh: land, texture: green },
    Object { mesh: land, texture: red, pose: Pose { position: Position { z: -10 } } },
  ])
  renderer.pixels
}

test "ground one unit below a wide lens hides what's buried under it" {
  camera = Camera { pose: Pose { position: Position { z: 1 } }, focal_length: each(4..=8), near: 1 }
  expect over_buried_rock(0, camera)
    == List.filled(32, blue_sky.colour) + List.filled(32, u32(0xff_00))
}

test "a slope that passes a fraction of a unit below the eye hides what's buried under it" {
  // The eye is 0.003 above the slope, whose horizon is just under the image's top.
  camera = Camera { pose: Pose { position: Position { y: -3 } }, focal_length: 3000, near: 1 }
  expect over_buried_rock(1, camera)
    == List.filled(8, blue_sky.colour) + List.filled(56, u32(0xff_00))
}
