// How textures look from near and far, as a caller sees them.

import countryside {
  Camera, Colour, Mesh, Object, Pose, Position, Renderer, Sky, Texture, Vertex, degree,
  texture_span,
}
import random
import ../demo/terrain { position }
import ../raster/pose { Axes, axes_of, one }
import ../raster/triple { map_three }
import ./images { ahead, blue, greys, image_of, night, red }
import ./shapes { card, grid }

fn image_at(
  mesh: Mesh,
  texture: Texture,
  place: Position,
  lens: Int,
  roll: Int = 0,
) -> List<Colour> {
  camera = Camera { pose: Pose { roll }, focal_length: lens }
  image_of([Object { mesh, texture, pose: Pose { position: place } }], camera)
}

fn is_grey(pixel: Colour, shade: Int, margin: Int = 0) -> Bool {
  pixel == (pixel & 255) * 0x01_01_01 and (Int(pixel & 255) - shade).abs() <= margin
}

// Whether the square in the middle of a 64 by 64 image is half white.
fn is_middle_grey(image: [Colour], size: Int) -> Bool {
  from = 32 - size / 2
  image[from * 64..(from + size) * 64].chunks(64)
    .all(row => { row[from..from + size].all(pixel => is_grey(pixel, 128, 2)) })
}

// Of either kind.
fn palings() -> Texture {
  texels = List.filled_by(64, k => u32(if k % 2 == 0 { 0xff_ff_ff_ff } else { 0 }))
  each(Texture.see_through(64, 1, texels), Texture(64, 1, texels))
}

// Draws the fence, and checks that its `v` makes no difference.
fn fence(place: Position, roll: Int = 0) -> List<Colour> {
  texture = palings()
  image = image_at(card(), texture, place, 64, roll)
  for v in [0, 30_000 * texture_span] {
    expect image_at(card(v: v), texture, place, 64, roll) == image
  }

  image
}

test "a distant fence keeps its cover, wherever it falls between pixels" {
  expect is_middle_grey(fence(position(each(16, 47), 8000, 0)), 16)
}

test "a fence has no false stripes, at any distance or roll" {
  place = position(each(0, 16, 47), each(5000, 7000, 11_000, 16_000), 0)
  expect is_middle_grey(fence(place, each(0, 45, 90) * degree), 4)
}

test "a fence is sharp close up" {
  for at, pixel in fence(position(0, 1000, 0)) { expect is_grey(pixel, [191, 191, 64, 64][at % 4]) }
}

test "stripes across a runway turn grey in the distance, and stay sharp nearby" {
  mesh = grid(1, (column, row) => Vertex {
    position: position((2 * column - 1) * 1_000_000, (2 * row - 1) * 1_000_000, 0),
    v: i32((2 * row - 1) * 500 * texture_span),
  })

  texture = Texture(1, 64, List.filled_by(64, k => u32(k / 32 * 0xff_ff_ff)))
  (north, middle, bottom) = each((0, 0, 255), (1000, 255, 0))

  // These are columns 639 and 640 of an image that's 1280 wide.
  var renderer = Renderer(2, 800)
  camera = Camera { pose: Pose { position: position(0, north, 1000) }, focal_length: 640 }
  renderer.draw(camera, night, [Object { mesh, texture }])
  column = renderer.pixels.chunks(2).map(row => row[1])
  expect column[401..416].all(pixel => is_grey(pixel, 128, 2))
  expect is_grey(column[640], middle) and is_grey(column[799], bottom)
}

// Its even texels are black, or clear if it's see-through, and its odd ones are white.
fn stripes(width: Int, height: Int, is_see_through: Bool = false) -> Texture {
  texels = List.filled_by(width * height, at => u32(at % 2 * 0xff_ff_ff_ff))
  if is_see_through {
    Texture.see_through(width, height, texels)
  } else {
    Texture(width, height, texels)
  }
}

test "the largest textures shade smoothly from one texel to the next" {
  (width, height) = each((65_536, 1), (8192, 1), (16_384, 2), (1, 65_536))
  four_texels = 4 * texture_span / max(width, height)
  mesh = if width > 1 { card(u: four_texels) } else { card(v: four_texels) }
  image = image_at(mesh, stripes(width, height, each(false, true)), position(0, 1000, 0), 32)
  for line in 0..64 {
    along = List.filled_by(64, k => image[if width > 1 { line * 64 + k } else { k * 64 + line }])
    expect along[..8] == greys([120, 104, 88, 72, 56, 40, 24, 8])
    for k in 8..24 { expect is_grey(along[k], 8 + 16 * (k - 8), 1) }
    for k in 1..64 { expect is_grey(along[k], along[k - 1] & 255, 18) }
  }
}

test "one that's 4,096 wide keeps the shades that recorded flights have" {
  for row in image_at(card(u: 64), stripes(4096, 1), position(0, 1000, 0), 32).chunks(64) {
    expect row[..8] == greys([128, 112, 96, 80, 64, 48, 32, 16])
  }
}

test "a texture that lanes can read and one that they can't are drawn side by side" {
  (opacity, middle) = each(
    (u32(256), [0x8f_8f_8f, 0x80_80_80, 0x77_77_77, 0x65_65_65]),
    (u32(128), [0x48_48_c7, 0x40_40_c0, 0x3c_3c_bb, 0x33_33_b2]),
  )
  (west, east) = (card((-1000, 125), u: 32), card((125, 1000), u: 16))
  (smaller, larger) = (stripes(4096, 2), stripes(8192, 2))
  first = Object { mesh: west, texture: smaller, pose: ahead, opacity }
  second = Object { mesh: east, texture: larger, pose: ahead, opacity }

  sky = Sky { colour: blue }
  (left, right) = (image_of([first], sky: sky), image_of([second], sky: sky))
  both = image_of([first, second], sky: sky)
  expect both == List.filled_by(64 * 64, at => if at % 64 <= 35 { left[at] } else { right[at] })
  for row in both.chunks(64) { expect row[34..38].map(pixel => Int(pixel)) == middle }
}

test "a picture is mirrored exactly when `u` runs backwards" {
  (texture, place) = (Texture(2, 2, [red, blue, red, blue]), position(0, 1000, 0))
  image = image_at(card(), texture, place, 32)
  for row in image.chunks(64) {
    expect row[15..17] == [0xfb_00_04, 0xfb_00_04] and row[47..49] == [0x04_00_fb, 0x04_00_fb]
  }

  expect image_at(card(u: -texture_span), texture, place, 32)
    == List.filled_by(64 * 64, at => image[at / 64 * 64 + 63 - at % 64])
}

// A black picture that fills the lower half of the texture, inside a clear border.
fn hedge(width: Int, height: Int, border: Int) -> Texture {
  Texture.see_through(width, height, List.filled_by(width * height, at => {
    (x, y) = (at % width, at / width)
    u32(
      if border <= x < width - border and height / 2 <= y < height - border {
        0xff << 24
      } else {
        0
      }
    )
  }))
}

// README.md's rule, for a picture that has so many texels to each `length`.
fn clean_border(distance: Int, lens: Int, texels: Int, length: Int) -> Int {
  (3 * distance * texels).ceil_div(lens * length)
}

const day = Sky { colour: 0xff_ff_ff }

// The middle 80 columns of an image that's 1280 by 800, which have all of a hedge that's 10 m
// square.
fn hedge_image(texture: Texture, north: Int, height: Int) -> List<Colour> {
  var renderer = Renderer(80, 800)
  (mesh, pose) = (card(), Pose { position: position(0, north, height) })
  renderer.draw(Camera { pose: Pose {}, focal_length: 640 }, day, [
    Object { mesh, texture, pose, size: 5 * 256 },
  ])
  renderer.pixels
}

test "a border that's too thin for README.md's rule leaves a line above a hedge" {
  expect clean_border(100_000, 640, 256, 10_000) == 12
  expect is_grey(hedge_image(hedge(256, 256, 1), 100_000, 78)[367 * 80 + 40], 159)
}

test "the sky above a hedge is clean if its border is wide enough" {
  (border, north, highest, clean_rows) = each((12, 100_000, 156, 384), (16, 400_000, 625, 395))
  texture = hedge(256, 256, border)
  for step in 0..=26 {
    image = hedge_image(texture, north, highest * step / 26)
    expect image[..clean_rows * 80].all(pixel => pixel == day.colour) and image.has(0)
  }
}

// How many pixels the top quarter of a hedge's card changes, in any pose that README.md's rule
// allows. Its border is so many thirds of what the rule gives.
fn stray_pixels(seed: Int, thirds: Int) -> Int {
  var rng = random.new(seed)
  (width, height) = (64 << rng.below(2), 64 << rng.below(2))
  (wide, high) = (4 * (2000 + rng.below(4000)), 4 * (2000 + rng.below(4000)))
  (texels, length) = if width * high > height * wide { (width, wide) } else { (height, high) }
  mesh = card((-wide / 2, wide / 2), (-high / 4, 0), v: texture_span / 4)

  loop {
    lens = 32 + rng.below(1000)
    north = (20 + rng.below(140)) * lens * length / (30 * texels)
    (heading, pitch) = [(0, 0), (59, 0), (0, 59), (44, 44)][rng.below(4)]
    pose = Pose {
      position: position(0, north, 0),
      heading: heading * degree,
      pitch: pitch * degree,
    }

    // The farthest corner is also the one that's seen at the greatest slant.
    Axes { right, forward, up } = axes_of(pose)
    distance = mesh.vertices
        .map(it => {
          along = right.y * it.position.x + up.y * it.position.z
          (
            north * north
              + 2 * north * (along / one)
              + Int(it.position.x).pow(2)
              + Int(it.position.z).pow(2)
          ).isqrt()
        })
        .max()
      else never

    // With a wider border, the hedge's own blur could reach the top quarter.
    border = clean_border(distance, lens, texels, length)
    if 2 * north * forward.y / one < distance or border > height / 4 { continue }

    texture = hedge(width, height, (border * thirds).ceil_div(3))
    aim = Pose {
      heading: rng.below(degree),
      pitch: rng.below(degree),
      roll: rng.below(360 * degree),
    }

    var renderer = Renderer(48, 48)
    renderer.draw(Camera { pose: aim, focal_length: lens }, day, [Object { mesh, texture, pose }])
    return renderer.pixels.count(pixel => pixel != day.colour)
  }
}

test "README.md's rule keeps any cut-out's edge clean" (seed: u32) {
  expect stray_pixels(seed, 3) == 0
}

test "a third of that border often wouldn't" {
  expect List.filled_by(40, seed => stray_pixels(seed, 1)).count(it => it > 0) >= 10
}

// The rest compare any triangle with what a ray finds. They share no arithmetic with the package.

const side = 24
const focal_length = 32

// Of three vertices that are relative to the eye.
fn u_at(vertices: [Vertex; 3], x: F64, y: F64) -> F64 {
  middle = F64(side - 1) / 2.0
  (right, forward, up) = (x - middle, F64(focal_length), middle - y)
  var total = 0.0, sum = 0.0
  for k in 0..3 {
    (b, c) = (vertices[(k + 1) % 3].position, vertices[(k + 2) % 3].position)
    weight = right * F64(Int(b.y) * c.z - Int(b.z) * c.y)
      + forward * F64(Int(b.z) * c.x - Int(b.x) * c.z)
      + up * F64(Int(b.x) * c.y - Int(b.y) * c.x)
    total += weight * F64(vertices[k].u)
    sum += weight
  }

  total / sum
}

// Where a pixel is along a texture that has so many texels, and the most of them that it spans.
fn place_and_span(vertices: [Vertex; 3], length: Int, pixel: Int) -> (F64, F64) {
  (x, y, step) = (F64(pixel % side), F64(pixel / side), 0.01)
  across = u_at(vertices, x + step, y) - u_at(vertices, x - step, y)
  down = u_at(vertices, x, y + step) - u_at(vertices, x, y - step)
  scale = F64(length) / F64(texture_span)
  (u_at(vertices, x, y) * scale, (across * across + down * down).sqrt() / (2.0 * step) * scale)
}

// Each has the means of pairs in the one before.
fn mipmaps_of(shades: [Int]) -> List<List<F64>> {
  var all: List<List<F64>> = [shades.map(shade => F64(shade))]
  while all[all.size - 1].size > 1 {
    all.push(all[all.size - 1].chunks(2).map(it => it.sum() / 2.0))
  }

  all
}

// Whether a shade is the one that's within 1/30 of a texel of this place, in the mipmap that's
// closest to this span.
fn is_filtered(shade: Int, mipmaps: [List<F64>], place: F64, span: F64) -> Bool {
  [-0.07, 0.07].any(doubt => {
    level = (span.log2() + doubt).round().to_int_clamped(0, mipmaps.size - 1)
    (shades, at) = (mipmaps[level], place / F64(1 << level) - 0.5)
    first = at.floor().to_int_clamped(Int.min_value() / 2, Int.max_value() / 2)
    [before, from, to, after] =
      [-1, 0, 1, 2].map(k => shades[(first + k).floor_mod(shades.size)]) else return false
    steepest = max((to - from).abs(), max((from - before).abs(), (after - to).abs()))
    rounding = 1.5 + F64(level) / 2.0
    (F64(shade) - from - (to - from) * (at - F64(first))).abs() <= steepest / 25.0 + rounding
  })
}

// A triangle at any slant, with steps in `u` of up to `reach`, and any `v`.
fn any_triangle(reach: Int, edit rng: random.Rng) -> [Vertex; 3] {
  start = rng.below(1 << 30) - (1 << 30)
  map_three([(-1, -1), (1, -1), (0, 1)], ((x, z)) => Vertex {
    position: position(
      x * 9000 + rng.below(9000) - 4500,
      rng.below(30_000) - 4000,
      z * 9000 + rng.below(9000) - 4500,
    ),
    u: i32(start + rng.below(reach)),
    v: i32(rng.below(1 << 32) - (1 << 31)) >> rng.below(32),
  })
}

// Draws equal rows of grey texels that run along `u`, or else along `v` with the two swapped.
// Returns each pixel's shade, or none where it shows the sky.
fn shades_seen(
  vertices: [Vertex; 3],
  shades: [Int],
  rows: Int,
  edit rng: random.Rng,
) -> List<Int?> {
  (is_wide, is_see_through) = (rng.below(2) == 0, rng.below(2) == 0)
  (width, height) = if is_wide { (shades.size, rows) } else { (rows, shades.size) }
  texels = List.filled_by(width * height, at => {
    u32(0xff_00_00_00 + shades[if is_wide { at % width } else { at / width }] * 0x01_01_01)
  })

  texture = if is_see_through {
    Texture.see_through(width, height, texels)
  } else {
    Texture(width, height, texels)
  }

  mesh = Mesh(vertices.map(it => if is_wide { it } else { Vertex { ..it, u: it.v, v: it.u } }), [
    [0, 1, 2],
  ])

  var renderer = Renderer(side, side)
  renderer.draw(Camera { pose: Pose {}, focal_length }, Sky { colour: 1 }, [
    Object { mesh, texture },
  ])
  renderer.pixels.map(pixel => if pixel == 1 { none } else { Int(pixel & 255) })
}

test "a texture that's one texel high or wide takes the mipmap for the most that a pixel spans" {
  set_time_limit(120s)
  length = 1 << each(1..=16)
  var rng = random.new(length), compared = 0
  shades = List.filled_by(length, _ => rng.below(256))
  mipmaps = mipmaps_of(shades)
  for _ in 0..30 {
    vertices = any_triangle(max((texture_span << rng.below(13)) / length, 2), edit rng)
    for pixel, seen in shades_seen(vertices, shades, 1, edit rng) {
      shade = seen else continue
      (place, span) = place_and_span(vertices, length, pixel)
      expect is_filtered(shade, mipmaps, place, span)
      compared += 1
    }
  }

  expect compared > 5000
}

test "any texture shades smoothly close up, however often it repeats over a triangle" {
  set_time_limit(120s)
  (length, rows) = (1 << each(13..=16), each(1, 2))
  var rng = random.new(length + rows)
  shades = List.filled_by(length, _ => rng.below(256))
  mipmaps = mipmaps_of(shades)
  for far in [400, 100_000, 30_000_000, 2_000_000_000] {
    // A slanting wall, on which a texel is a few pixels wide.
    vertices = map_three([(-1, -1), (1, -1), (0, 1)], ((x, z)) => Vertex {
      position: position(x * far, 120 + x * far / 20, z * far),
      u: i32(x * far * (texture_span / length) / 16),
    })

    for pixel, seen in shades_seen(vertices, shades, rows, edit rng) {
      (place, span) = place_and_span(vertices, length, pixel)
      expect seen is some(shade) and is_filtered(shade, mipmaps, place, span)
    }
  }
}
