// Generated scenes, to compare the renderer with the plain drawing. Each is a small countryside in
// a unit of its own, so between them they reach the renderer's fast paths and the ranges where
// those give way to exact wide arithmetic.

import countryside {
  Camera, FocalLength, Mesh, Object, Pose, Position, Renderer, Side, Sides, Sky, Texture, Vertex,
  degree,
}
import random
import ../raster/pose { axes_of, one }
import ../raster/texture { max_lane_side_bits }
import ../raster/triple { map_three }
import ./generators { any_coordinate, any_cut_out, any_texture, tangle_of }
import ./plain
import ./shapes { grid }

// Whether a scene is all solid, or has see-through objects among its solid ones, or has those and
// objects of many sizes too.
pub type Kind = solid | mixed | resized

// Whether a few frames of the scene with this seed match. It has up to `detail` cells each way.
pub fn matches_plain(
  seed: Int,
  max_width: Side,
  max_height: Side,
  detail: Int,
  kind: Kind = :solid,
) -> Bool {
  var rng = random.new(seed)
  (width, height) = (1 + rng.below(max_width), 1 + rng.below(max_height))
  workers = 1 + rng.below(40 >> rng.below(6))  // Often few, or a short image has no tall tiles.
  var renderer = Renderer(width, height, 1 + rng.below(2 << rng.below(9)), workers)

  cells = 1 + rng.below(detail)
  reach = cells + rng.below(16 << rng.below(27))
  meshes = [hills(edit rng, cells, reach), hills(edit rng, 1, (1 << 31) - 1), tree(edit rng, reach)]
  textures = List.filled_by(3, _ => any_texture(edit rng, rng.below(7), rng.below(7)))
  cut_outs = cut_outs_for(kind, edit rng)

  for _ in 0..3 {
    var objects = List<Object>()
    for _ in 0..rng.below(3 * detail) {
      objects.push(placed(edit rng, meshes[2], textures, pose_above_ground(edit rng, reach, 8)))
    }

    // The same hills twice tie at every pixel.
    ground = if rng.below(2) == 0 { Pose {} } else { pose_above_ground(edit rng, reach / 4, 30) }
    for _ in 0..=rng.below(2) { objects.push(placed(edit rng, meshes[0], textures, ground)) }
    if rng.below(2) == 0 { objects.push(placed(edit rng, meshes[1], textures, Pose {})) }

    camera = Camera {
      pose: pose_above_ground(edit rng, reach, 60),
      focal_length: min(1 + rng.below(width << rng.below(4)), 65_536),
      near: 1 + (reach >> (3 + rng.below(20))),
    }

    haze = 1 + rng.below(reach << rng.below(8))
    sky = Sky {
      colour: u32(rng.below(1 << 32)),
      haze_distance: if rng.below(4) == 0 { none } else { haze },
    }

    var shown = some_see_through(objects, cut_outs, edit rng)
    if kind is :resized { resize_some(edit shown, edit rng) }
    renderer.draw(camera, sky, shown)
    if renderer.pixels != plain.draw(width, height, camera, sky, shown) { return false }
  }

  true
}

// Whose limit a scene's textures come up to. Most of those that are near the package's are too long
// or too thin for lanes, so they only try the plain arithmetic.
pub type TextureLimit = lanes | package

// The base-2 logarithms of a long side and a short one.
fn sides_near(limit: TextureLimit, edit rng: random.Rng) -> (Int, Int) {
  match limit {
    :lanes => (max_lane_side_bits - rng.below(2), 1 + rng.below(3))
    :package => (16 - rng.below(6), rng.below(4))
  }
}

// A scene whose image, lens and textures are each often as long as they're allowed to be. The image
// is a strip, so that the plain drawing is quick. Returns how many colours it has, or none if it
// doesn't match.
pub fn compare_at_limits(seed: Int, kind: Kind, limit: TextureLimit) -> Size? {
  var rng = random.new(seed)
  (long, short) = (often_near(16_384, edit rng), 1 + rng.below(40))
  (width, height) = if rng.below(2) == 0 { (long, short) } else { (short, long) }
  textures = List.filled_by(2, _ => {
    (long_bits, short_bits) = sides_near(limit, edit rng)
    is_wide = rng.below(2) == 0
    (width_bits, height_bits) = if is_wide {
      (long_bits, short_bits)
    } else {
      (short_bits, long_bits)
    }

    if kind is not :solid and rng.below(2) == 0 {
      any_cut_out(edit rng, width_bits, height_bits)
    } else {
      any_texture(edit rng, width_bits, height_bits)
    }
  })

  compare_framed(width, height, often_near(65_536, edit rng), textures, edit rng, kind)
}

// The same for hills and trees that about fill an image, from a camera that's aimed at them.
pub fn compare_framed(
  width: Side,
  height: Side,
  focal_length: FocalLength,
  textures: [Texture],
  edit rng: random.Rng,
  kind: Kind = :solid,
) -> Size? {
  // Lanes give way to the plain arithmetic at 2^30.
  distance = 1024 + rng.below((1 << min(12 + rng.below(24), 31)) - 1024)
  reach = (distance * max(width, height) / focal_length / 2).clamp(64, 1 << 30)
  (land, plant) = (hills(edit rng, 1 + rng.below(60), reach), tree(edit rng, reach))
  var objects = List<Object>()
  for _ in 0..rng.below(20) {
    objects.push(placed(edit rng, plant, textures, pose_above_ground(edit rng, reach / 2, 8)))
  }

  // The ground only grows, so that it still fills the image.
  if kind is :resized { resize_some(edit objects, edit rng) }
  size = if kind is :resized { max(often_near(65_536, edit rng) >> rng.below(9), 256) } else { 256 }
  objects.push(Object { mesh: land, texture: textures[0], size })

  turned = pose_above_ground(edit rng, 0, 60)
  ahead = axes_of(turned).forward
  [x, y, z] = map_three([ahead.x, ahead.y, ahead.z], part => i32(-part * distance / one))
  camera = Camera {
    pose: Pose { ..turned, position: Position { x, y, z } },
    focal_length,
    near: 1 + (distance >> (1 + rng.below(31))),
  }

  sky = Sky { colour: u32(rng.below(1 << 32)), haze_distance: distance << rng.below(8) }
  var renderer = Renderer(width, height, often_near(64, edit rng), 1 + rng.below(40))
  renderer.draw(camera, sky, objects)
  if renderer.pixels != plain.draw(width, height, camera, sky, objects) { return none }
  Set.of(renderer.pixels).size
}

// The limit, or just under it, or anything from 1 up to it.
fn often_near(limit: Int, edit rng: random.Rng) -> Int {
  limit - rng.below([1, 9, limit][rng.below(3)])
}

fn cut_outs_for(kind: Kind, edit rng: random.Rng) -> List<Texture> {
  if kind is :solid { return [] }
  List.filled_by(3, _ => any_cut_out(edit rng, rng.below(7), rng.below(7)))
}

// Gives about half of the objects a cut-out, if there are any, and fades some of each half.
fn some_see_through(objects: [Object], cut_outs: [Texture], edit rng: random.Rng) -> List<Object> {
  from objects, cut_outs

  if cut_outs.is_empty() { return copy objects }

  var shown = List<Object>()
  for object in objects {
    opacity = u32([256, 256, 256, 0, 255, rng.below(257)][rng.below(6)])
    if rng.below(2) == 0 {
      shown.push(Object { ..object, opacity })
    } else {
      shown.push(Object { ..object, texture: cut_outs[rng.below(cut_outs.size)], opacity })
    }
  }

  shown
}

fn resize_some(edit objects: [Object], edit rng: random.Rng) {
  for edit object in objects {
    object.size = [256, 0, 65_536, rng.below(512), rng.below(65_537) >> rng.below(9)][rng.below(5)]
  }
}

fn placed(edit rng: random.Rng, mesh: Mesh, textures: [Texture], pose: Pose) -> Object {
  from mesh, textures

  Object { mesh, texture: textures[rng.below(textures.size)], pose, sides: Sides.all[rng.below(2)] }
}

// Somewhere above the ground, and tilted by up to so many degrees.
fn pose_above_ground(edit rng: random.Rng, reach: Int, tilt: Int) -> Pose {
  (x, y) = (any_coordinate(edit rng, reach), any_coordinate(edit rng, reach))
  Pose {
    position: Position { x: i32(x), y: i32(y), z: i32(rng.below(2 + (reach >> rng.below(8)))) },
    heading: rng.below(360 * degree),
    pitch: any_coordinate(edit rng, tilt * degree) - tilt * degree / 3,
    roll: any_coordinate(edit rng, tilt * degree) * rng.below(2),
  }
}

fn textured_vertex(
  edit rng: random.Rng,
  x: Int,
  y: Int,
  z: Int,
  spread: Int,
  is_lit: Bool,
) -> Vertex {
  Vertex {
    position: Position { x: i32(x), y: i32(y), z: i32(z) },
    u: i32(any_coordinate(edit rng, spread)),
    v: i32(any_coordinate(edit rng, spread)),
    light: if is_lit { u32(rng.below(257)) } else { 200 },
  }
}

fn hills(edit rng: random.Rng, cells: Int, reach: Int) -> Mesh {
  (spread, is_lit) = ((1 << min(8 + rng.below(28), 31)) - 1, rng.below(3) > 0)
  rise = (reach / cells) >> rng.below(34)
  land = grid(cells, (column, row) => {
    (x, y) = (reach * (2 * column - cells) / cells, reach * (2 * row - cells) / cells)
    textured_vertex(edit rng, x, y, any_coordinate(edit rng, rise), spread, is_lit)
  })

  if rng.below(4) > 0 { return land }

  var triangles = copy land.triangles
  rng.shuffle(edit triangles)
  Mesh(land.vertices, triangles) catch _ { panic("it has the same corners") }
}

fn tree(edit rng: random.Rng, reach: Int) -> Mesh {
  size = 1 + (reach >> (2 + rng.below(5)))
  vertices = List.filled_by(7, _ => {
    [x, y, z] = map_three([0; 3], _ => any_coordinate(edit rng, size))
    textured_vertex(edit rng, x, y, z, 100_000, true)
  })

  count = rng.below(40)
  tangle_of(edit rng, vertices, count)
}
