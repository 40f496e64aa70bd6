// The see-through things that make the sample flight a good soaring day.

import countryside { Mesh, Object, Pose, Position, Texture, Vertex, texture_span }
import ./cumulus
import ./landscape { Time, companion, pose_at, scatter }
import ./terrain { blend, cut_out, hash, height_at, metre, noise, pictures, position, reach }

pub type Soaring {
  heaps: List<Mesh>,
  clouds: List<Texture>,
  cloud_places: List<Position>,
  cloud_shadows: Mesh,
  shade: Texture,
  tree: Mesh,
  foliage: List<Texture>,
  tree_poses: List<Pose>,
  glider_shadow: Mesh,
  silhouette: Texture,
  canopy: Mesh,
  perspex: Texture,
}

pub fn Soaring.new() -> Soaring {
  cloud_places = cumulus.places()
  Soaring {
    heaps: [600, 800, 1000, 1250].map(width => cumulus.heap(width * metre)),
    clouds: List.filled_by(5, seed => cumulus.picture(seed)),
    cloud_shadows: cumulus.shadows(cloud_places),
    cloud_places,
    shade: cumulus.shade(),
    tree: crossed(11 * metre, 22 * metre),
    foliage: [broadleaf(0x78_a8_3c), broadleaf(0x54_90_38), conifer()],
    tree_poses: scatter(5000, 10, (x, y) => is_wooded(x, y)),
    glider_shadow: level_square(9 * metre),
    silhouette: silhouette(),
    canopy: canopy(),
    perspex: perspex(),
  }
}

// These go before the landscape's objects, so that the shadows win their ties with the hills.
pub fn Soaring.objects(self, time: Time) -> List<Object> {
  own = pose_at(time)
  var objects: List<Object> = [
    Object { mesh: @canopy, texture: @perspex, pose: own },
    Object {
      mesh: @glider_shadow,
      texture: @silhouette,
      pose: under(companion(time)),
      opacity: 120,
    },
    Object { mesh: @cloud_shadows, texture: @shade },
  ]

  for k, pose in @tree_poses {
    objects.push(Object { mesh: @tree, texture: @foliage[k % @foliage.size], pose })
  }

  // The clouds turn to face the glider, and some of them fade as their thermals die.
  for k, place in @cloud_places {
    objects.push(Object {
      mesh: @heaps[hash(k, 3, 9) % @heaps.size],
      texture: @clouds[k % @clouds.size],
      pose: Pose { position: place, heading: own.heading },
      opacity: if k % 7 == 0 { u32(256 - 256 * time / landscape.flight_time) } else { 256 },
    })
  }

  objects
}

// There are woods on each side of the flight's path, which skims the ground.
fn is_wooded(x: Int, y: Int) -> Bool {
  60 * metre < x.abs() < 1400 * metre and noise(x, y, 200 * metre, 2 * reach) > 52_000
}

// Two upright pictures at right angles, sunk a metre into the ground.
fn crossed(radius: Int, height: Int) -> Mesh {
  pictures([(radius, 0), (0, radius)].map(((x, y)) => {
    [
      position(-x, -y, -metre),
      position(x, y, -metre),
      position(x, y, height),
      position(-x, -y, height),
    ]
  }))
}

fn level_square(half: Int) -> Mesh {
  pictures([
    [
      position(-half, -half, 0),
      position(half, -half, 0),
      position(half, half, 0),
      position(-half, half, 0),
    ],
  ])
}

// Takes how far a texel is inside the crown. Leaves are ragged, and darker low down on the right.
fn foliage(leaves: u32, depth_at: fn(Int, Int) -> Int) -> Texture {
  cut_out(128, (x, y) => {
    clump = (noise(x, y, 8, 128) + noise(x, y, 4, 128) + hash(x, y, 11) / 2) / 1280
    if 8 * depth_at(x, y) > clump and clump < 104 {
      (blend(leaves, 0x0c_20_0c, (clump + (x + y) / 2 - 50).clamp(0, 256)), 255)
    } else {
      (0x48_38_28, if 60 < y < 126 and (x - 64).abs() < y / 30 { 255 } else { 0 })
    }
  })
}

fn broadleaf(leaves: u32) -> Texture {
  foliage(leaves, (x, y) => 56 - ((x - 64) * (x - 64) * 5 / 6 + (y - 57) * (y - 57)).isqrt())
}

fn conifer() -> Texture {
  foliage(0x38_70_40, (x, y) => min(y / 3 + y % 12 / 2 + 3 - (x - 64).abs(), 2 * min(116 - y, y)))
}

// A glider from above.
fn silhouette() -> Texture {
  cut_out(128, (x, y) => {
    aside = (x - 64).abs()
    is_wing = aside < 57 and 60 + aside / 24 <= y < 68 - aside / 24
    is_body = 46 <= y < 99 and aside < if y < 70 { 4 } else { 2 }
    is_tail = aside < 10 and 96 <= y < 100
    (0, if is_wing or is_body or is_tail { 255 } else { 0 })
  })
}

// On the ground's slope, and just clear of it. These take a small angle's tangent for its radians.
fn under(glider: Pose) -> Pose {
  (x, y, step, radian) = (glider.position.x, glider.position.y, 8 * metre, 57_296)
  aside = step * glider.heading / radian
  ahead = height_at(x + aside, y + step) - height_at(x - aside, y - step)
  left = height_at(x - step, y + aside) - height_at(x + step, y - aside)
  Pose {
    position: position(x, y, height_at(x, y) + 150),
    heading: glider.heading,
    pitch: ahead * radian / (2 * step),
    roll: left * radian / (2 * step),
  }
}

// It's 60 cm ahead of the eye, and wide enough for an image of any shape.
fn canopy() -> Mesh {
  far = 10_000 * metre
  corners = [(-far, -far), (far, -far), (far, far), (-far, far)].map(((x, z)) => Vertex {
    position: position(x, 600, z),
    u: i32(x * texture_span / metre),
    v: i32(z * texture_span / metre),
  })

  Mesh(corners, [[0, 1, 2], [0, 2, 3]]) catch _ { panic("the canopy has four corners") }
}

// Faintly blue, with a streak of reflected light.
fn perspex() -> Texture {
  cut_out(64, (x, y) => {
    glint = max(4 - ((x - y + 64) % 64 - 36).abs(), 0)
    (blend(0x30_78_d0, 0xff_ff_ff, 40 * glint), 20 + 2 * glint)
  })
}
