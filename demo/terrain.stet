// Made-up hills, fields and clouds. Lengths are in millimetres, and nothing here uses floats
// either.

import countryside { Colour, Mesh, Position, Texture, Triangle, Vertex, texture_span }

pub const metre = 1000

const cells = 200
pub const cell = 40 * metre

// The hills run this far from the origin in each direction.
pub const reach = cells * cell / 2

pub fn position(x: Int, y: Int, z: Int) -> Position { Position { x: i32(x), y: i32(y), z: i32(z) } }

// A number from 0 to 65,535 that depends only on the arguments.
pub fn hash(x: Int, y: Int, salt: Int) -> Int {
  var bits = u64.wrap(x * 73_856_093 + y * 19_349_663 + salt * 83_492_791)
  for _ in 0..2 { bits = (bits ^ (bits >> 31)) *% 0x9e37_79b9_7f4a_7c15 }
  Int(bits >> 48)
}

// Smooth noise from 0 to 65,535, with bumps `size` apart, that repeats every `period`.
pub fn noise(x: Int, y: Int, size: Int, period: Int) -> Int {
  (column, row, count) = (x.floor_div(size), y.floor_div(size), period / size)
  (across, down) = (ease(x.floor_mod(size) * 4096 / size), ease(y.floor_mod(size) * 4096 / size))
  var sum = 0
  for (dx, dy) in [(0, 0), (1, 0), (0, 1), (1, 1)] {
    share =
      (if dx == 0 { 4096 - across } else { across }) * (if dy == 0 { 4096 - down } else { down })
    sum += share * hash((column + dx).floor_mod(count), (row + dy).floor_mod(count), size)
  }

  sum >> 24
}

// An S-shaped curve from 0 to 4096.
fn ease(t: Int) -> Int { (t * t * (3 * 4096 - 2 * t)) >> 24 }

// The hills sink to 0 at the edge, where the plain begins.
fn corner_height(column: Int, row: Int) -> Int {
  rolling =
    9 * noise(column, row, 32, 256) + 3 * noise(column, row, 16, 256) + noise(column, row, 8, 256)
  inland = min(min(column, cells - column), min(row, cells - row))
  (rolling * rolling / 1_300_000 * ease(inland.clamp(0, 32) * 128)) >> 12
}

// The height of the hills' mesh.
pub fn height_at(x: Int, y: Int) -> Int {
  (column, row) = ((x + reach) / cell, (y + reach) / cell)
  (east, north) = ((x + reach) % cell, (y + reach) % cell)
  (first, last) = (corner_height(column, row), corner_height(column + 1, row + 1))
  middle = if east > north {
    corner_height(column + 1, row)
  } else {
    corner_height(column, row + 1)
  }

  first + ((middle - first) * max(east, north) + (last - middle) * min(east, north)) / cell
}

const fields_repeat = 4096 * metre

fn mapped_vertex(x: Int, y: Int, z: Int, repeat: Int, light: Int) -> Vertex {
  (u, v) = (i32(x * texture_span / repeat), i32(y * texture_span / repeat))
  Vertex { position: position(x, y, z), u, v, light: u32(light) }
}

const level_light = 205

// 80,000 triangles, lit from the southwest.
pub fn hills() -> Mesh {
  var vertices = List<Vertex>(), triangles = List<Triangle>()
  for row in 0..=cells {
    for column in 0..=cells {
      rise = corner_height(column + 1, row + 1) - corner_height(column - 1, row - 1)
      light = (level_light + rise / 350).clamp(90, 256)
      (x, y) = (column * cell - reach, row * cell - reach)
      at = u32(vertices.size)
      vertices.push(mapped_vertex(x, y, corner_height(column, row), fields_repeat, light))
      if row < cells and column < cells {
        triangles.extend([[at, at + 1, at + cells + 2], [at, at + cells + 2, at + cells + 1]])
      }
    }
  }

  Mesh(vertices, triangles) catch _ { panic("the grid has every corner") }
}

pub fn plain() -> Mesh { sheet(-metre, fields_repeat, level_light) }
pub fn cloud_layer() -> Mesh { sheet(2200 * metre, 24_000 * metre, 256) }

// Two triangles that are 4,000 km wide, and so are clipped in every frame.
fn sheet(height: Int, repeat: Int, light: Int) -> Mesh {
  far = 2_000_000 * metre
  corners = [(-far, -far), (far, -far), (far, far), (-far, far)]
  vertices = corners.map(((x, y)) => mapped_vertex(x, y, height, repeat, light))
  Mesh(vertices, [[0, 1, 2], [0, 2, 3]]) catch _ { panic("a sheet has four corners") }
}

// Draws a square texture whose side is a power of two.
pub fn painted(side: Int, colour_at: fn(Int, Int) -> Colour) -> Texture {
  texels = List.filled_by(side * side, at => colour_at(at % side, at / side))
  Texture(side, side, texels) catch _ { panic("the side is a power of two") }
}

// The same for a see-through one. Each texel has a colour, and an opacity out of 255.
pub fn cut_out(side: Int, texel_at: fn(Int, Int) -> (Colour, Int)) -> Texture {
  texels = List.filled_by(side * side, at => {
    (colour, opacity) = texel_at(at % side, at / side)
    (u32(opacity) << 24) | colour
  })

  Texture.see_through(side, side, texels) catch _ { panic("the side is a power of two") }
}

// Each shows the whole texture. Its corners go from the bottom left to the bottom right, and round.
pub fn pictures(all: [[Position; 4]]) -> Mesh {
  var vertices = List<Vertex>(), triangles = List<Triangle>()
  for corners in all {
    at = u32(vertices.size)
    for k, (u, v) in [(0, 1), (1, 1), (1, 0), (0, 0)] {
      vertices.push(Vertex {
        position: corners[k],
        u: i32(u * texture_span),
        v: i32(v * texture_span),
      })
    }

    triangles.extend([[at, at + 1, at + 2], [at, at + 2, at + 3]])
  }

  Mesh(vertices, triangles) catch _ { panic("each picture has four corners") }
}

// `of_b` is out of 256.
pub fn blend(a: Colour, b: Colour, of_b: Int) -> Colour {
  var colour: Colour = 0
  for shift in [0, 8, 16] {
    (from, to) = (Int((a >> shift) & 255), Int((b >> shift) & 255))
    colour |= u32(from + (to - from) * of_b / 256) << shift
  }

  colour
}

const fields_side = 2048
const field_size = 64

const crops: List<Colour> = [
  0x6f_a8_3c, 0x82_b8_48, 0x5c_98_38, 0x94_c0_58, 0x74_a4_4c,
  0xdc_c4_68, 0xe8_d8_48, 0xa4_7c_54, 0xb4_bc_60,
]

// Each field is the land that's nearest to one of a scattering of points. Returns a number for the
// field that a texel is in, and whether the texel is on the hedge around it.
fn field_at(x: Int, y: Int) -> (Int, Bool) {
  count = fields_side / field_size
  var best = 1 << 30, second = 1 << 30, field = 0
  for row in y / field_size - 1..=y / field_size + 1 {
    for column in x / field_size - 1..=x / field_size + 1 {
      seed = hash(column.floor_mod(count), row.floor_mod(count), 1)
      (dx, dy) =
        (column * field_size + 8 + seed % 48 - x, row * field_size + 8 + seed / 48 % 48 - y)
      distance = dx * dx + dy * dy
      second = min(second, max(best, distance))
      if distance < best { (best, field) = (distance, seed) }
    }
  }

  (field, second - best < 150)
}

pub fn is_hedge(x: Int, y: Int) -> Bool {
  texel = fields_repeat / fields_side
  field_at(x.floor_mod(fields_repeat) / texel, y.floor_mod(fields_repeat) / texel).1
}

pub fn fields() -> Texture {
  painted(fields_side, (x, y) => {
    (field, is_edge) = field_at(x, y)
    grain = hash(x, y, 2) >> 12
    if is_edge { return blend(0x3c_64_2c, 0, 4 * grain) }

    furrow = (if field % 2 == 0 { x } else { y }) % 4 / 2 * (field / 2 % 3) * 8
    blend(
      crops[field / 8 % crops.size],
      0x20_30_10,
      grain + furrow + (noise(x, y, 16, fields_side) >> 11),
    )
  })
}

pub fn clouds() -> Texture {
  painted(1024, (x, y) => {
    var cover = 0
    for size in [64, 32, 16, 8, 4] { cover += noise(x, y, size, 1024) * size / 124 }
    blend(0x4c_8c_e0, 0xff_ff_ff, ((cover - 35_000) / 40).clamp(0, 256))
  })
}
