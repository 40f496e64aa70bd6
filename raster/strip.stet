// Colours in a row of pixels, one step at a time for all of them. Short loops keep many pixels in
// flight, and the last step runs in vector lanes.

must only panic explicitly

import ./colour { Colour, Share }
import ./depth { Nearness }
import ./outline { Pixel }
import ./sky { Haze }
import ./surface { Fragment, Surface }
import ./texture { Sample, Texture }

pub const strip_size = 64

// The fragments of consecutive pixels, with an array for each field.
pub type Strip {
  texels: [[Colour; strip_size]; 4],
  across: [Share; strip_size],
  down: [Share; strip_size],
  light: [Share; strip_size],
  haze: [Share; strip_size],
}

pub fn Strip.new() -> Strip {
  zeros: [Share; strip_size] = [0; strip_size]
  Strip { texels: [[0; strip_size]; 4], across: zeros, down: zeros, light: zeros, haze: zeros }
}

// Sets places from..to, where place 0 is the pixel at (left, y).
pub simd fn Strip.set(
  edit self,
  from: Size,
  to: Size,
  left: Pixel,
  y: Pixel,
  depths: [Nearness],
  surface: Surface,
  texture: Texture,
  haze: Haze,
) {
  require to <= depths.size <= strip_size, left + to <= 16_384

  for k in from..to {
    if depths[k] == 0 { panic("a pixel that has an owner has a depth") }
    fragment = surface.fragment_at(left + k, y, depths[k], texture, haze)
    for corner in 0..4 { @texels[corner][k] = fragment.sample.texels[corner] }
    @across[k] = fragment.sample.across
    @down[k] = fragment.sample.down
    @light[k] = fragment.light
    @haze[k] = fragment.haze
  }
}

// Thick enough haze hides whatever else was there.
pub fn Strip.set_sky(edit self, from: Size, to: Size) {
  require to <= strip_size

  for k in from..to { @haze[k] = 256 }
}

pub simd fn Strip.finish(self, haze: Haze, edit pixels: [Colour]) {
  require pixels.size <= strip_size

  for k in 0..pixels.size {
    texels = [@texels[0][k], @texels[1][k], @texels[2][k], @texels[3][k]]
    sample = Sample { texels, across: @across[k], down: @down[k] }
    pixels[k] = Fragment { sample, light: @light[k], haze: @haze[k] }.colour(haze)
  }
}
