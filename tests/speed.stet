// Times flights that have to take seconds. test/speed.sh runs this.

import countryside { Camera, Mesh, Object, Pose, Renderer, Sky, Texture, degree }
import random
import unix { Process }
import ../demo/landscape { Landscape, flight_time }
import ../demo/terrain { blend, cut_out, hash, metre, pictures, position }
import ./generators { any_cut_out, any_texture }

// Scripts run side by side, so a flight is held to the processor time that this many cores have.
const cores = 4

fn processor_time() -> Duration {
  :ok(user, system, _) = Process.resource_usage() else panic("a process can read its own usage")
  1us * (user + system)
}

// Draws so many frames, evenly spread over a flight of a hundred. Returns their checksum, or none
// if the whole flight would take over the limit.
fn fly(
  name: Str,
  objects: [Object],
  frames: Int,
  limit: Duration,
  camera_at: fn(Int) -> Camera,
) -> u64? {
  var renderer = Renderer(1280, 800), checksum: u64 = 0, work = 0s, elapsed = 0s
  for frame in 0..frames {
    (start, worked) = (Clock.monotonic(), processor_time())
    renderer.draw(camera_at((200 * frame + 100) / (2 * frames)), Sky { colour: 0 }, objects)
    elapsed += Clock.monotonic() - start
    work += processor_time() - worked
    for pixel in renderer.pixels {
      checksum = (checksum.rotate_left(5) ^ pixel) *% 0x100_0000_01b3
    }
  }

  (each_core, whole) = (work * 100 / (frames * cores), elapsed * 100 / frames)
  Console.print("{name}: {each_core.ms()} ms a core, {whole.ms()} ms in all, {checksum.hex(16)}")
  if each_core <= limit { checksum } else { none }
}

// Two upright cards that cross.
fn tree() -> Mesh {
  pictures([(6 * metre, 0), (0, 6 * metre)].map(((x, y)) => {
    [
      position(-x, -y, 0),
      position(x, y, 0),
      position(x, y, 20 * metre),
      position(-x, -y, 20 * metre),
    ]
  }))
}

fn is_in_crown(x: Int, y: Int) -> Bool { (x - 64) * (x - 64) + (y - 64) * (y - 64) <= 60 * 60 }

fn round_crown() -> Texture {
  cut_out(128, (x, y) => (0x30_60_20, if is_in_crown(x, y) { 255 } else { 0 }))
}

// It's 1.3 km square, and has 99,856 triangles.
fn wood(mesh: Mesh, texture: Texture) -> List<Object> {
  from mesh, texture

  var trees = List<Object>()
  for i in 0..158 {
    for j in 0..158 {
      place = position(8 * metre * (i - 79), 8 * metre * j, 0)
      pose = Pose { position: place, heading: 37 * degree * (158 * i + j) }
      trees.push(Object { mesh, texture, pose })
    }
  }

  trees
}

fn approach(frame: Int, height: Int) -> Camera {
  Camera { pose: Pose { position: position(0, (frame - 100) * metre, height) }, focal_length: 960 }
}

// Each has a height in metres, a limit and a checksum. If that changes, so have recorded flights.
const landings: List<(Int, Duration, u64)> = [
  (10, 15s, 0x8e66_28e1_91b9_3ba5),
  (30, 20s, 0x409d_d660_259b_1566),
]

fn are_landings_quick() -> Bool {
  (mesh, texture) = (tree(), round_crown())
  var trees = wood(mesh, texture), are_quick = true
  for order in ["in order", "in reverse"] {
    for (height, limit, checksum) in landings {
      found = fly("{height} m up, {order}", trees, 100, limit, it => approach(it, height * metre))
      if found != checksum { are_quick = false }
    }

    trees.reverse()
  }

  are_quick
}

// It has so many gaps in a hundred. From far away, none of a crown that has gaps is solid.
fn leafy_crown(gaps: Int) -> Texture {
  cut_out(128, (x, y) => {
    is_leaf = is_in_crown(x, y) and hash(x / 2, y / 2, 1) % 100 >= gaps
    (blend(0x78_a8_3c, 0x0c_20_0c, hash(x / 4, y / 4, 2) % 256), if is_leaf { 255 } else { 0 })
  })
}

// From 30 m up to the ground.
fn descent(frame: Int) -> Camera { approach(frame, (100 - frame) * 30 * metre / 100) }

// So is a descent to any wood, in any order, even with a sheet of mist that runs through it.
fn are_woods_quick() -> Bool {
  far = 5000 * metre
  sheet = pictures([
    [
      position(-far, -far, 0),
      position(far, -far, 0),
      position(far, far, 0),
      position(-far, far, 0),
    ],
  ])
  (mesh, white) = (tree(), Texture.of_colour(0xff_ff_ff))
  mist = Object {
    mesh: sheet,
    texture: white,
    pose: Pose { position: position(0, 0, metre) },
    opacity: 64,
  }

  var rng = random.new(1), are_quick = true
  for gaps in [0, 10, 25, 50] {
    texture = leafy_crown(gaps)
    var objects = wood(mesh, texture) + [mist]
    rng.shuffle(edit objects)
    if fly("crowns with {gaps}% gaps", objects, 10, 20s, descent) is none { are_quick = false }
  }

  are_quick
}

// Lanes leave these textures to the plain arithmetic.
fn are_awkward_textures_quick() -> Bool {
  var rng = random.new(1), are_quick = true
  land = Landscape()
  for (across, down) in [(6, 0), (13, 7)] {
    for texture in [any_texture(edit rng, across, down), any_cut_out(edit rng, across, down)] {
      var objects = List<Object>()
      for object in land.objects(0) { objects.push(Object { ..object, texture }) }

      name = "2^{across} by 2^{down} texels, see-through: {texture.is_see_through()}"
      found = fly(name, objects, 5, 20s, it => landscape.camera_at(it * flight_time / 100, 1280))
      if found is none { are_quick = false }
    }
  }

  are_quick
}

// A hundred sheets that fill the view, and have faded right out.
fn are_faded_sheets_quick() -> Bool {
  half = 100 * metre
  corners = [
    position(-half, 0, -half),
    position(half, 0, -half),
    position(half, 0, half),
    position(-half, 0, half),
  ]
  (mesh, texture) = (pictures([corners]), Texture.of_colour(0xff_ff_ff))
  var sheets = List<Object>()
  for k in 0..100 {
    pose = Pose { position: position(0, metre + 10 * k, 0) }
    sheets.push(Object { mesh, texture, pose, opacity: 0 })
  }

  // Only black pixels leave the checksum at 0.
  fly("faded sheets", sheets, 100, 2s, _ => Camera { pose: Pose {}, focal_length: 640 }) == 0
}

fn main() -> u8 {
  results = [
    are_landings_quick(),
    are_woods_quick(),
    are_awkward_textures_quick(),
    are_faded_sheets_quick(),
  ]
  if results.has(false) { 1 } else { 0 }
}
