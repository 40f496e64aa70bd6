// The sample countryside, and a flight over it.

import countryside {
  Camera, Mesh, Object, Pose, Side, Sky, Texture, Triangle, Vertex, degree, texture_span,
}
import ./terrain { blend, hash, height_at, is_hedge, metre, noise, painted, position, reach }

pub const sky = Sky { colour: 0xd0_e0_f0, haze_distance: 9000 * metre }

data Model { mesh: Mesh, texture: Texture }

pub type Landscape {
  hills: Model,
  plain: Mesh,
  clouds: Model,
  trees: List<Model>,
  house: Model,
  glider: Model,
  tree_poses: List<Pose>,
  house_poses: List<Pose>,
}

pub fn Landscape.new() -> Landscape {
  Landscape {
    hills: Model { mesh: terrain.hills(), texture: terrain.fields() },
    plain: terrain.plain(),
    clouds: Model { mesh: terrain.cloud_layer(), texture: terrain.clouds() },
    trees: [tree(7, 17, 0x3c_78_30), tree(5, 24, 0x2c_5c_38), tree(9, 15, 0x58_88_30)],
    house: house(),
    glider: glider(),
    tree_poses: scatter(
      1800,
      3,
      (x, y) => is_hedge(x, y) and noise(x, y, 500 * metre, 2 * reach) > 34_000,
    ),
    house_poses: scatter(160, 4, (x, y) => noise(x, y, 400 * metre, 2 * reach) > 59_000),
  }
}

// Everything that's there at a moment of the flight, from the smallest to the largest.
pub fn Landscape.objects(self, time: Time) -> List<Object> {
  var objects: List<Object> = [
    Object { mesh: @glider.mesh, texture: @glider.texture, pose: companion(time) },
  ]
  for k, pose in @tree_poses { objects.push(@trees[k % @trees.size].fronts_at(pose)) }
  for pose in @house_poses { objects.push(@house.fronts_at(pose)) }
  objects.push(@hills.fronts_at(Pose {}))
  objects.push(Object { mesh: @plain, texture: @hills.texture })
  objects.push(Object { mesh: @clouds.mesh, texture: @clouds.texture })
  objects
}

// It shows only the fronts of its triangles.
fn Model.fronts_at(self, pose: Pose) -> Object {
  Object { mesh: @mesh, texture: @texture, pose, sides: :front }
}

pub fn scatter(count: Int, salt: Int, suits: fn(Int, Int) -> Bool) -> List<Pose> {
  var poses = List<Pose>(), attempt = 0
  while poses.size < count {
    attempt += 1
    x = (hash(attempt, 0, salt) - 32_768) * reach / 65_536
    y = (hash(attempt, 1, salt) - 32_768) * reach / 40_000
    if suits(x, y) {
      poses.push(Pose { position: position(x, y, height_at(x, y)), heading: hash(x, y, salt) })
    }
  }

  poses
}

// Lengths are in tenths of a metre, and `v` is in sixteenths of the texture.
fn corner(x: Int, y: Int, z: Int, v: Int, light: Int) -> Vertex {
  at = position(x * 100, y * 100, z * 100)
  Vertex {
    position: at,
    u: i32((x + y) * texture_span / 100),
    v: i32(v * texture_span / 16),
    light: u32(light),
  }
}

fn model(
  take vertices: List<Vertex>,
  take triangles: List<Triangle>,
  take texture: Texture,
) -> Model {
  Model {
    mesh: Mesh(vertices, triangles) catch _ { panic("a model has all its corners") },
    texture,
  }
}

// Two five-sided pyramids, base to base.
fn tree(radius: Int, height: Int, leaves: u32) -> Model {
  var vertices: List<Vertex> = [corner(0, 0, 10 * height, 0, 256), corner(0, 0, -20, 24, 50)]
  var triangles = List<Triangle>()
  for k, (x, y) in [(10, 0), (3, 10), (-8, 6), (-8, -6), (3, -10)] {
    vertices.push(corner(x * radius, y * radius, 3 * height, 16, 180 - 5 * (x + y)))
    (here, next) = (u32(2 + k), u32(2 + (k + 1) % 5))
    triangles.extend([[0, here, next], [1, next, here]])
  }

  model(vertices, triangles, painted(32, (x, y) => blend(leaves, 0x10_20_08, hash(x, y, 5) >> 9)))
}

fn house() -> Model {
  var vertices = List<Vertex>()
  for (z, v) in [(-30, 15), (55, 8)] {
    for (x, y) in [(-80, -50), (80, -50), (80, 50), (-80, 50)] {
      vertices.push(corner(x, y, z, v, 215 - (x + y) / 4))
    }
  }

  vertices.extend([corner(-60, 0, 100, 1, 256), corner(60, 0, 100, 1, 220)])
  var triangles: List<Triangle> = [[4, 5, 9], [4, 9, 8], [6, 7, 8], [6, 8, 9], [5, 6, 9], [7, 4, 8]]
  for k in 0..4 {
    (here, next) = (u32(k), u32((k + 1) % 4))
    triangles.extend([[here, next, next + 4], [here, next + 4, here + 4]])
  }

  model(vertices, triangles, painted(32, (x, y) => {
    if y < 16 { 0xb8_50_38 } else if 18 <= y < 21 and x % 8 < 3 { 0x40_50_60 } else { 0xff_f4_e0 }
  }))
}

// White, with red tips to its wings and fin.
fn glider() -> Model {
  var vertices: List<Vertex> = [
    corner(0, 25, 0, 4, 256),   // The nose.
    corner(0, -48, 2, 4, 230),  // The tail.
    corner(0, 6, 5, 4, 256),
    corner(0, 6, -4, 4, 150),
    corner(0, -41, 2, 4, 220),  // The fin.
    corner(0, -50, 15, 11, 240),
  ]

  var triangles: List<Triangle> = [[1, 4, 5]]
  for side in [-1, 1] {
    at = u32(vertices.size)
    light = 225 - 25 * side
    vertices.extend([
      corner(4 * side, 6, 0, 4, light),
      corner(0, 6, 3, 1, 256),  // The wing.
      corner(0, -5, 2, 1, 225),
      corner(80 * side, 3, 8, 9, 256),
      corner(80 * side, -2, 8, 9, 225),
      corner(0, -45, 15, 4, 256),  // The tailplane.
      corner(14 * side, -50, 15, 4, 240),
    ])

    triangles.extend([[0, 2, at], [0, 3, at], [1, 2, at], [1, 3, at], [5, at + 5, at + 6]])
    triangles.extend([[at + 1, at + 2, at + 3], [at + 2, at + 3, at + 4]])
  }

  model(vertices, triangles, painted(32, (_, y) => if y < 16 { 0xff_ff_ff } else { 0xe0_30_20 }))
}

pub const flight_time = 10_000

pub type Time = Int where 0 <= it <= flight_time

// The flight weaves north. It dives from 600 metres to skim the ground, and climbs away again.
pub fn pose_at(time: Time) -> Pose {
  from_low = time - 7000
  x = 150 * metre * wave(time) / 1000
  y = -3900 * metre + time * 250
  Pose {
    position: position(x, y, height_at(x, y) + 300 + from_low * from_low / 82),
    heading: 18 * wave(time + 1250),
    pitch: from_low * 2 - degree,
    roll: -22 * wave(time),
  }
}

// Roughly a sine wave, from -1000 to 1000, with a period of 5000.
fn wave(time: Int) -> Int {
  phase = time % 2500
  size = phase * (2500 - phase) / 1563
  if time % 5000 < 2500 { size } else { -size }
}

pub fn camera_at(time: Time, width: Side) -> Camera {
  Camera { pose: pose_at(time), focal_length: (width * 3).ceil_div(4) }
}

// Another glider, which flies just ahead.
pub fn companion(time: Time) -> Pose {
  own = pose_at(time)
  x = own.position.x + 9 * wave(time + 1250) + 5 * metre
  y = own.position.y + 28 * metre
  z = max(own.position.z + own.pitch * 2 / 3 - metre, height_at(x, y) + 5 * metre)
  Pose { ..own, position: position(x, y, z), pitch: own.pitch / 3, roll: own.roll * 3 / 2 }
}
