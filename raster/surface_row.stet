// Eight surfaces side by side, in the form that the shader reads.

import ./depth { nearness_bits }
import ./depth_row { Vectors, offsets_of, pyramids_of }
import ./logarithm { log2, octave }
import ./mesh { Object }
import ./rows { Lane, Row, lanes, row, row_bits, size_of, times_signed }
import ./shape_row { ShapeRow }
import ./surface { Surface }
import ./texture { Texture, span_bits }
import ./view { View }
import ./weight_row { PlaneRow, weight_row }

// How a vertex's u, v or light changes across a triangle. The other corners' are differences.
pub data Blend<T> { first: T, second: T, third: T }

// What a surface's weights are turned into, where T is one number for each of some lanes.
pub data Skin<T> {
  u: Blend<T>,
  v: Blend<T>,
  light: Blend<T>,
  log_footprint: T,
  width_bits: T,
  height_bits: T,
  total_texels: T,
}

// A surface that doesn't fit in lanes has planes of 0. Its pixels are then coloured one at a time.
pub data SurfaceRow { planes: [PlaneRow; 3], skin: Skin<Row<i32>>, objects: Row<Size> }

const zeros: Row<i32> = [0; lanes]
const no_blend = Blend { first: zeros, second: zeros, third: zeros }

// Any pixel has valid weights in these, so they can stand for the sky.
pub const blank = SurfaceRow {
  planes: [PlaneRow {
    per_column: [0; lanes],
    per_row: [0; lanes],
    at_origin: [1 << 40; lanes],
  }; 3],
  skin: Skin {
    u: no_blend,
    v: no_blend,
    light: no_blend,
    log_footprint: zeros,
    width_bits: zeros,
    height_bits: zeros,
    total_texels: [1; lanes],
  },
  objects: [0; lanes],
}

// A texel's place in a larger texture doesn't fit in 32 bits.
const max_texels = 1 << 30

pub fn SurfaceRow.set(edit self, lane: Lane, surface: Surface, texture: Texture, object: Size) {
  fits = set_blend(edit @skin.u, lane, surface.u)
    & set_blend(edit @skin.v, lane, surface.v)
    & set_blend(edit @skin.light, lane, [
      i32(surface.light[0]),
      i32(surface.light[1]),
      i32(surface.light[2]),
    ])
    & (texture.total_texels <= max_texels)

  for k, plane in surface.planes {
    @planes[k].per_column[lane] = if fits { plane.per_column } else { 0 }
    @planes[k].per_row[lane] = if fits { plane.per_row } else { 0 }
    @planes[k].at_origin[lane] = if fits { plane.at_origin } else { 0 }
  }

  @skin.log_footprint[lane] = surface.log_footprint
  @skin.width_bits[lane] = if fits { i32(texture.width_bits) } else { 0 }
  @skin.height_bits[lane] = if fits { i32(texture.height_bits) } else { 0 }
  @skin.total_texels[lane] = if fits { i32(texture.total_texels) } else { 1 }
  @objects[lane] = object
}

// Returns whether the differences fit.
fn set_blend(edit blend: Blend<Row<i32>>, lane: Lane, corners: [i32; 3]) -> Bool {
  blend.first[lane] = corners[0]
  blend.second[lane] = i32.of(Int(corners[1]) - corners[0]) else return false
  blend.third[lane] = i32.of(Int(corners[2]) - corners[0]) else return false
  true
}

// Eight triangles that are seen, with all that their surfaces are made from.
pub data SeenRow {
  shapes: ShapeRow,
  u: [Row<i32>; 3],
  v: [Row<i32>; 3],
  light: [Row<i32>; 3],
  width_bits: Row<i32>,
  height_bits: Row<i32>,
  total_texels: Row<Size>,
}

pub const unseen = SeenRow {
  shapes: shape_row.blank,
  u: [zeros; 3],
  v: [zeros; 3],
  light: [zeros; 3],
  width_bits: zeros,
  height_bits: zeros,
  total_texels: [1; lanes],
}

pub inline fn SeenRow.set(edit self, lane: Lane, shapes: ShapeRow, from: Lane, objects: [Object]) {
  @shapes.copy_lane(lane, shapes, from)
  object = objects[shapes.objects[from]]
  triangle = object.mesh.triangles[shapes.triangles[from]]
  for k in 0..3 {
    vertex = object.mesh.vertices[triangle[k]]
    (@u[k][lane], @v[k][lane], @light[k][lane]) = (vertex.u, vertex.v, i32(vertex.light))
  }

  @width_bits[lane] = i32(object.texture.width_bits)
  @height_bits[lane] = i32(object.texture.height_bits)
  @total_texels[lane] = object.texture.total_texels
}

// Sets all the lanes at once. Returns a bit for each that's exact, and the others need `set`.
pub simd fn SurfaceRow.set_all(edit self, seen: SeenRow, view: View) -> u32 {
  corners = seen.shapes.corners
  (a, b, c) = (offsets_of(corners[0]), offsets_of(corners[1]), offsets_of(corners[2]))
  pyramids = pyramids_of(a, b, c)
  volumes = pyramids.volumes

  // Swapping two corners negates the weight planes, and changes nothing else about a pixel.
  weights = weight_row([a, either(b, c, volumes), either(c, b, volumes)], view)
  @planes = weights.planes
  (u, v) = (differences(seen.u, volumes), differences(seen.v, volumes))
  @skin.u = narrowed(u)
  @skin.v = narrowed(v)
  @skin.light = narrowed(differences(seen.light, volumes))

  footprints = row(k => {
    area = times_signed(u.second[k], v.third[k]) -% times_signed(u.third[k], v.second[k])
    texels =
      log_of_size(area) + (Int(seen.width_bits[k]) + seen.height_bits[k] - 2 * span_bits) * octave
    texels + 3 * nearness_bits * octave - 2 * log2(view.focal_length) - log_of_size(volumes[k])
  })

  @skin.log_footprint = row(k => i32.wrap(footprints[k]))
  @skin.width_bits = seen.width_bits
  @skin.height_bits = seen.height_bits
  @skin.total_texels = row(k => i32.wrap(seen.total_texels[k]))
  @objects = seen.shapes.objects

  pyramids.exact & weights.exact & row_bits(k => {
    steps = size_of(u.second[k]) | size_of(u.third[k]) | size_of(v.second[k]) | size_of(v.third[k])
    (volumes[k] != 0) & (steps < 1 << 31) & (seen.total_texels[k] <= max_texels)
  })
}

// `log2` of one more than a number's size.
inline fn log_of_size(number: Int) -> Int {
  size = size_of(number) +% 1
  spare = size.leading_zeros()
  (63 - spare) * octave + (((size <<% (spare & 63)) >> 57) & (octave - 1))
}

inline fn pick(usual: Row<Int>, reversed: Row<Int>, volumes: Row<Int>) -> Row<Int> {
  row(k => if volumes[k] < 0 { reversed[k] } else { usual[k] })
}

inline fn either(usual: Vectors, reversed: Vectors, volumes: Row<Int>) -> Vectors {
  Vectors {
    x: pick(usual.x, reversed.x, volumes),
    y: pick(usual.y, reversed.y, volumes),
    z: pick(usual.z, reversed.z, volumes),
  }
}

inline fn differences(corners: [Row<i32>; 3], volumes: Row<Int>) -> Blend<Row<Int>> {
  first = row(k => Int(corners[0][k]))
  (b, c) =
    (row(k => Int(corners[1][k]) - corners[0][k]), row(k => Int(corners[2][k]) - corners[0][k]))
  Blend { first, second: pick(b, c, volumes), third: pick(c, b, volumes) }
}

inline fn narrowed(blend: Blend<Row<Int>>) -> Blend<Row<i32>> {
  Blend {
    first: row(k => i32.wrap(blend.first[k])),
    second: row(k => i32.wrap(blend.second[k])),
    third: row(k => i32.wrap(blend.third[k])),
  }
}
