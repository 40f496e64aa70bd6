// Eight surfaces side by side, in the form that the shader reads.

part proofs/surface_row

import ./depth { exact_volume, nearness_bits }
import ./depth_row { Vectors, are_close, offsets_of, pyramids_of }
import ./logarithm { log2, octave, wide_log2 }
import ./mesh { Object }
import ./plane_row { PlaneRow, has_planes, corner_planes }
import ./rows { Lane, Row, lanes, row, row_bits, size_of, determinant }
import ./shape_row { ShapeRow }
import ./surface { Surface, footprint_of, weight_planes }
import ./texture { SideBits, Texture, is_large, is_strip, max_lane_side_bits, span_bits }
import ./view { View }

// What a surface's weights are turned into, where T has one number for each of some lanes. Each
// step is from the first corner to the second or the third. Numbers that need only 16 bits share a
// lane, with the first in the low half.
pub data Skin<T> {
  u_and_v: T,  // At the first corner. Textures repeat, so 16 bits are all that matter.
  u_steps: [T; 2],
  v_steps: [T; 2],
  light_steps: T,
  light_and_footprint: T,
  side_bits: T,  // Of the texture's width and height.
}

inline fn both(low: Int, high: Int) -> i32 {
  claim result >> 16 == i16.wrap(high) and result & 0xffff == low & 0xffff

  i32.wrap((low & 0xffff) | (high <<% 16))
}

// A surface that doesn't fit in lanes has planes of 0. Its pixels are then coloured one at a time.
pub data SurfaceRow { planes: [PlaneRow; 3], skin: Skin<Row<i32>>, objects: Row<Size> }

// Whether a lane names one of the objects, and has sides that lanes can read in its texture.
pub spec fn SurfaceRow.suits(self, lane: Lane, objects: [Object]) -> Bool {
  @objects[lane] < objects.size
    and are_sides_within(@skin.side_bits[lane], objects[@objects[lane]].texture)
}

pub spec fn are_sides_within(side_bits: i32, texture: Texture) -> Bool {
  side_bits & 0xffff <= min(texture.width_bits, max_lane_side_bits)
    and 0 <= side_bits >> 16 <= min(texture.height_bits, max_lane_side_bits)
}

const zeros: Row<i32> = [0; lanes]

const level_plane = PlaneRow {
  per_column: [0; lanes],
  per_row: [0; lanes],
  at_origin: [1 << 40; lanes],
}

// Any pixel has valid weights in these, so they can stand for the sky.
pub const blank = SurfaceRow {
  planes: [level_plane; 3],
  skin: Skin {
    u_and_v: zeros,
    u_steps: [zeros; 2],
    v_steps: [zeros; 2],
    light_steps: zeros,
    light_and_footprint: zeros,
    side_bits: zeros,
  },
  objects: [0; lanes],
}

// Whether lanes can read a texture that has these sides. They only have whole texture coordinates,
// and only choose a mipmap by area.
pub inline fn can_lanes_read(width_bits: SideBits, height_bits: SideBits) -> Bool {
  claim if result { max(width_bits, height_bits) <= max_lane_side_bits }

  not (is_large(width_bits, height_bits) | is_strip(width_bits, height_bits))
}

// Whether lanes can colour a surface, be it solid or see-through. They keep each step from its
// first corner in 32 bits. `set_skins` asks the same of eight triangles at once.
pub inline fn suits_lanes(surface: Surface, texture: Texture) -> Bool {
  can_lanes_read(texture.width_bits, texture.height_bits)
    and are_steps_narrow(surface.u)
    and are_steps_narrow(surface.v)
}

inline fn are_steps_narrow(corners: [i32; 3]) -> Bool {
  (Int(corners[1]) - corners[0]).abs() < 1 << 31 and (Int(corners[2]) - corners[0]).abs() < 1 << 31
}

// A texture that lanes can't read counts as one texel, so no lane ever has sides beyond the limit.
inline fn lane_sides(width_bits: SideBits, height_bits: SideBits) -> i32 {
  if can_lanes_read(width_bits, height_bits) { both(width_bits, height_bits) } else { 0 }
}

pub fn SurfaceRow.set(edit self, lane: Lane, surface: Surface, texture: Texture, object: Size) {
  claim @objects[lane] == object and are_sides_within(@skin.side_bits[lane], texture)
  claim every k in 0..lanes {
    k == lane
      or (@objects[k] == (old @objects)[k] and @skin.side_bits[k] == (old @skin.side_bits)[k])
  }

  (u, v, light) = (surface.u, surface.v, surface.light)
  fits = suits_lanes(surface, texture)

  for k, plane in surface.planes {
    @planes[k].per_column[lane] = if fits { plane.per_column } else { 0 }
    @planes[k].per_row[lane] = if fits { plane.per_row } else { 0 }
    @planes[k].at_origin[lane] = if fits { plane.at_origin } else { 0 }
  }

  @skin.u_and_v[lane] = both(u[0], v[0])
  for k in 0..2 {
    @skin.u_steps[k][lane] = if fits { u[k + 1] - u[0] } else { 0 }
    @skin.v_steps[k][lane] = if fits { v[k + 1] - v[0] } else { 0 }
  }

  @skin.light_steps[lane] = both(Int(light[1]) - light[0], Int(light[2]) - light[0])
  @skin.light_and_footprint[lane] = both(light[0], surface.log_footprint)
  @skin.side_bits[lane] = if fits { both(texture.width_bits, texture.height_bits) } else { 0 }
  @objects[lane] = object
}

// Eight triangles that are seen, with all that their surfaces are made from.
pub data SeenRow {
  shapes: ShapeRow,
  u: [Row<i32>; 3],
  v: [Row<i32>; 3],
  light: [Row<i32>; 3],
  width_bits: Row<SideBits>,
  height_bits: Row<SideBits>,
}

pub spec fn SeenRow.suits(self, lane: Lane, objects: [Object]) -> Bool {
  object = @shapes.objects[lane]
  object < objects.size
    and @width_bits[lane] <= objects[object].texture.width_bits
    and @height_bits[lane] <= objects[object].texture.height_bits
}

pub const unseen = SeenRow {
  shapes: shape_row.blank,
  u: [zeros; 3],
  v: [zeros; 3],
  light: [zeros; 3],
  width_bits: [0; lanes],
  height_bits: [0; lanes],
}

pub inline fn SeenRow.set(edit self, lane: Lane, shapes: ShapeRow, from: Lane, objects: [Object]) {
  proved require shapes.is_triangle(from, objects)
  claim every k in 0..lanes {
    if k == lane or (old @shapes).is_triangle(k, objects) { @shapes.is_triangle(k, objects) }
  }

  claim every k in 0..lanes {
    if k == lane or (old self).suits(k, objects) { @suits(k, objects) }
  }

  @shapes.copy_lane(lane, shapes, from)
  object = objects[shapes.objects[from]]
  triangle = object.mesh.triangles[shapes.triangles[from]]
  for k in 0..3 {
    vertex = object.mesh.vertices[triangle[k]]
    (@u[k][lane], @v[k][lane], @light[k][lane]) = (vertex.u, vertex.v, i32(vertex.light))
  }

  @width_bits[lane] = object.texture.width_bits
  @height_bits[lane] = object.texture.height_bits
}

// Sets all the lanes at once. Returns a bit for each that's exact, and the others need `set`.
pub simd fn SurfaceRow.set_all(edit self, seen: SeenRow, view: View) -> u32 {
  claim every k in 0..lanes {
    @objects[k] == seen.shapes.objects[k]
      and @skin.side_bits[k] == lane_sides(seen.width_bits[k], seen.height_bits[k])
  }

  claim every k in 0..lanes {
    if has_bit(result, k) and are_close(seen.shapes.corners, k) {
      has_planes(@planes, k, weight_planes(seen.ordered_offsets(k), false, view))
        and is_skin_of(@skin, k, seen, seen.volume(k), view)
    }
  }

  corners = seen.shapes.corners
  (a, b, c) = (offsets_of(corners[0]), offsets_of(corners[1]), offsets_of(corners[2]))
  pyramids = pyramids_of(a, b, c)
  volumes = pyramids.volumes

  // Swapping two corners negates the weight planes, and changes nothing else about a pixel.
  (second, third) = (either(b, c, volumes), either(c, b, volumes))
  weights = corner_planes([a, second, third], view)
  @planes = weights.planes
  fitting = set_skins(edit @skin, seen, volumes, view)
  @objects = seen.shapes.objects

  exact = pyramids.exact & weights.exact & fitting
  prove every k in 0..lanes {
    if has_bit(exact, k) and are_close(corners, k) {
      has_planes(@planes, k, weight_planes(seen.ordered_offsets(k), false, view))
        and is_skin_of(@skin, k, seen, seen.volume(k), view)
    }
  } by {
    prove has_bit(pyramids.exact, k) and has_bit(weights.exact, k) and has_bit(fitting, k)
    prove volumes[k] == seen.volume(k)
    prove identical(seen.ordered_offsets(k), [a.offset(k), second.offset(k), third.offset(k)])
  }

  exact
}

// Returns a bit for each lane whose numbers fit.
inline fn set_skins(
  edit skin: Skin<Row<i32>>,
  seen: SeenRow,
  volumes: Row<Int>,
  view: View,
) -> u32 {
  claim every k in 0..lanes {
    skin.side_bits[k] == lane_sides(seen.width_bits[k], seen.height_bits[k])
  }

  claim every k in 0..lanes {
    if has_bit(result, k) and volumes[k].abs() < 1 << 62 {
      is_skin_of(skin, k, seen, volumes[k], view)
    }
  }

  (u, v) = (differences(seen.u, volumes), differences(seen.v, volumes))
  light = differences(seen.light, volumes)
  footprints = row(k => {
    footprint(
      determinant(u.second[k], v.third[k], u.third[k], v.second[k]),
      volumes[k],
      seen.width_bits[k] + seen.height_bits[k],
      view,
    )
  })

  skin = Skin {
    u_and_v: row(k => both(seen.u[0][k], seen.v[0][k])),
    u_steps: [row(k => i32.wrap(u.second[k])), row(k => i32.wrap(u.third[k]))],
    v_steps: [row(k => i32.wrap(v.second[k])), row(k => i32.wrap(v.third[k]))],
    light_steps: row(k => both(light.second[k], light.third[k])),
    light_and_footprint: row(k => both(seen.light[0][k], footprints[k])),
    side_bits: row(k => lane_sides(seen.width_bits[k], seen.height_bits[k])),
  }

  row_bits(k => {
    (volumes[k] != 0)
      & do_steps_fit(u.second[k], u.third[k], v.second[k], v.third[k])
      & can_lanes_read(seen.width_bits[k], seen.height_bits[k])
  })
}

inline fn do_steps_fit(a: Int, b: Int, c: Int, d: Int) -> Bool {
  spec largest = max(max(a.abs(), b.abs()), max(c.abs(), d.abs()))
  claim if result and largest < 1 << 63 { largest < 1 << 31 }

  (size_of(a) | size_of(b) | size_of(c) | size_of(d)) < 1 << 31
}

inline fn footprint(area: Int, volume: Int, texel_bits: u32, view: View) -> Int {
  require texel_bits <= 2 * span_bits
  claim if area.abs() < Int.max_value() and volume.abs() < Int.max_value() {
    result == footprint_of(area, volume, u16(texel_bits * octave), view) and result.abs() < 1 << 15
  }

  texels = log_of_size(area) + (Int(texel_bits) - 2 * span_bits) * octave
  texels + 3 * nearness_bits * octave - 2 * log2(view.focal_length) - log_of_size(volume)
}

// `log2` of one more than a number's size.
inline fn log_of_size(number: Int) -> Int {
  claim if number.abs() < Int.max_value() { result == wide_log2(number.abs() + 1) }

  proof if number.abs() < Int.max_value() { logs_agree(number.abs() + 1) }

  size = size_of(number) +% 1
  spare = size.leading_zeros()
  (63 - spare) * octave + (((size <<% (spare & 63)) >> 57) & (octave - 1))
}

inline fn pick(usual: Row<Int>, reversed: Row<Int>, volumes: Row<Int>) -> Row<Int> {
  row(k => if volumes[k] < 0 { reversed[k] } else { usual[k] })
}

inline fn either(usual: Vectors, reversed: Vectors, volumes: Row<Int>) -> Vectors {
  claim every k in 0..lanes {
    result.at(k) == if volumes[k] < 0 { reversed.at(k) } else { usual.at(k) }
  }

  Vectors {
    x: pick(usual.x, reversed.x, volumes),
    y: pick(usual.y, reversed.y, volumes),
    z: pick(usual.z, reversed.z, volumes),
  }
}

data Steps { second: Row<Int>, third: Row<Int> }

inline fn differences(corners: [Row<i32>; 3], volumes: Row<Int>) -> Steps {
  claim every k in 0..lanes {
    result.second[k] == step_to(corners, 0, k, volumes[k])
      and result.third[k] == step_to(corners, 1, k, volumes[k])
  }

  b = row(k => Int(corners[1][k]) - corners[0][k])
  c = row(k => Int(corners[2][k]) - corners[0][k])
  Steps { second: pick(b, c, volumes), third: pick(c, b, volumes) }
}
