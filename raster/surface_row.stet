// Eight surfaces side by side, in the form that the shader reads.

import ./rows { Lane, Row, lanes }
import ./surface { Surface }
import ./texture { Texture }

// How a vertex's u, v or light changes across a triangle. The other corners' are differences.
pub data Blend<T> { first: T, second: T, third: T }

// What a surface's weights are turned into, where T is one number for each of some lanes.
pub data Skin<T> {
  u: Blend<T>,
  v: Blend<T>,
  light: Blend<T>,
  log_footprint: T,
  width_bits: T,
  height_bits: T,
  total_texels: T,
}

pub type PlaneStep = Int where -1 << 45 <= it <= 1 << 45
pub type PlaneStart = Int where -1 << 60 <= it <= 1 << 60

pub data PlaneRow {
  per_column: Row<PlaneStep>,
  per_row: Row<PlaneStep>,
  at_origin: Row<PlaneStart>,
}

// A surface that doesn't fit in lanes has planes of 0. Its pixels are then coloured one at a time.
pub data SurfaceRow { planes: [PlaneRow; 3], skin: Skin<Row<i32>>, objects: Row<Size> }

const zeros: Row<i32> = [0; lanes]
const no_blend = Blend { first: zeros, second: zeros, third: zeros }

// Any pixel has valid weights in these, so they can stand for the sky.
pub const blank = SurfaceRow {
  planes: [PlaneRow {
    per_column: [0; lanes],
    per_row: [0; lanes],
    at_origin: [1 << 40; lanes],
  }; 3],
  skin: Skin {
    u: no_blend,
    v: no_blend,
    light: no_blend,
    log_footprint: zeros,
    width_bits: zeros,
    height_bits: zeros,
    total_texels: [1; lanes],
  },
  objects: [0; lanes],
}

// A texel's place in a larger texture doesn't fit in 32 bits.
const max_texels = 1 << 29

pub fn SurfaceRow.set(edit self, lane: Lane, surface: Surface, texture: Texture, object: Size) {
  fits = set_blend(edit @skin.u, lane, surface.u)
    & set_blend(edit @skin.v, lane, surface.v)
    & set_blend(edit @skin.light, lane, [
      i32(surface.light[0]),
      i32(surface.light[1]),
      i32(surface.light[2]),
    ])
    & (texture.texel_count() <= max_texels)

  for k, plane in surface.planes {
    @planes[k].per_column[lane] = if fits { plane.per_column } else { 0 }
    @planes[k].per_row[lane] = if fits { plane.per_row } else { 0 }
    @planes[k].at_origin[lane] = if fits { plane.at_origin } else { 0 }
  }

  @skin.log_footprint[lane] = surface.log_footprint
  @skin.width_bits[lane] = if fits { i32(texture.width_bits) } else { 0 }
  @skin.height_bits[lane] = if fits { i32(texture.height_bits) } else { 0 }
  @skin.total_texels[lane] = if fits { i32(texture.total_texels()) } else { 1 }
  @objects[lane] = object
}

// Returns whether the differences fit.
fn set_blend(edit blend: Blend<Row<i32>>, lane: Lane, corners: [i32; 3]) -> Bool {
  blend.first[lane] = corners[0]
  blend.second[lane] = i32.of(Int(corners[1]) - corners[0]) else return false
  blend.third[lane] = i32.of(Int(corners[2]) - corners[0]) else return false
  true
}
