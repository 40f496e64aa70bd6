// Perspective-correct texturing and lighting.
//
// A pixel's weights say where its ray meets the whole, unclipped triangle. They come from the
// corners in clip space, which are valid even behind the eye, so clipping never moves a texture.

must not panic

import ./colour { Colour, Share, mix }
import ./depth { Nearness, Volume, nearness_bits, volume }
import ./logarithm { log2, log_of_squares, octave, wide_log2 }
import ./mesh { Vertex }
import ./opacity { Tint }
import ./outline { Pixel }
import ./sky { Haze }
import ./texture {
  Place, Sample, Texture, filtered_tint, fine_bits, is_large, is_strip, sample, span_bits,
  texture_span,
}
import ./view {
  ClipPoint, ClipValue, NarrowPoint, NarrowValue, Offset, View, guard_bits, is_far, narrow_bits,
}

pub const plane_bits = 44

// One corner's weight across the image, before it's divided by the sum of all three.
pub data WeightPlane {
  per_column: Int where -1 << 45 <= it <= 1 << 45,
  per_row: Int where -1 << 45 <= it <= 1 << 45,
  at_origin: Int where -1 << 60 <= it <= 1 << 60,
}

// A triangle that's ready to be coloured in.
pub type Surface {
  pub readonly planes: [WeightPlane; 3],
  pub readonly u: [i32; 3],
  pub readonly v: [i32; 3],
  pub readonly light: [Share; 3],
  pub readonly log_footprint: i32,  // Of the texels that a pixel would cover at a nearness of 1.
}

pub fn Surface.new(
  vertices: [Vertex; 3],
  corners: [Offset; 3],
  texture: Texture,
  view: View,
) -> Surface {
  [a, b, c] = vertices
  pyramid = volume(corners)
  Surface {
    planes: weight_planes(corners, pyramid < 0, view),
    u: [a.u, b.u, c.u],
    v: [a.v, b.v, c.v],
    light: [a.light, b.light, c.light],
    log_footprint: log_footprint(vertices, pyramid, texture, view),
  }
}

// At a distance z, a pixel covers z³ / (focal length² * pyramid) of the triangle's area.
fn log_footprint(vertices: [Vertex; 3], pyramid: Volume, texture: Texture, view: View) -> i32 {
  [a, b, c] = vertices
  area = (i128(b.u) - a.u) * (i128(c.v) - a.v) - (i128(c.u) - a.u) * (i128(b.v) - a.v)
  footprint_of(area, pyramid, u16(log2(texture.texel_count())), view)
}

// `area` is in texture coordinates.
pub fn footprint_of(area: i128, pyramid: Volume, log_texel_count: u16, view: View) -> i32 {
  require -1 << 106 < area < 1 << 106

  // Adding 1 lets an area or a volume of 0 pick the first or the last mipmap.
  texels = wide_log2(area.abs() + 1) + log_texel_count - 2 * log2(texture_span)
  spread = 2 * log2(view.focal_length) + wide_log2(pyramid.abs() + 1)
  i32(texels + 3 * nearness_bits * octave - spread)
}

pub type Product = i128 where -1 << 123 < it < 1 << 123

// The line through two points of clip space.
pub data Line { x: Product, y: Product, w: Product }

pub fn line_through(a: NarrowPoint, b: NarrowPoint) -> Line {
  Line {
    x: i128(a.y) * b.w - i128(a.w) * b.y,
    y: i128(a.w) * b.x - i128(a.x) * b.w,
    w: i128(a.x) * b.y - i128(a.y) * b.x,
  }
}

// A corner's weight is 0 along the opposite edge. Only the ratios matter, so all three are scaled
// down together until they fit.
pub fn weight_planes(corners: [Offset; 3], is_reversed: Bool, view: View) -> [WeightPlane; 3] {
  [a, b, c] = narrow_points(corners, view)
  lines = if is_reversed {
    [line_through(c, b), line_through(a, c), line_through(b, a)]
  } else {
    [line_through(b, c), line_through(c, a), line_through(a, b)]
  }

  planes_of(lines, view)
}

// The corners in clip space. Most triangles don't need its whole width.
inline fn narrow_points(corners: [Offset; 3], view: View) -> [NarrowPoint; 3] {
  [a, b, c] = corners
  if is_far(a.x, a.y, a.z) | is_far(b.x, b.y, b.z) | is_far(c.x, c.y, c.z) {
    return narrowed(view.to_clip(a), view.to_clip(b), view.to_clip(c))
  }

  [
    view.close_to_clip(a.x, a.y, a.z),
    view.close_to_clip(b.x, b.y, b.z),
    view.close_to_clip(c.x, c.y, c.z),
  ]
}

// Scales a vast triangle down until its lines fit. That drops at most 8 of the 24 bits that clip
// space has below a unit.
fn narrowed(a: ClipPoint, b: ClipPoint, c: ClipPoint) -> [NarrowPoint; 3] {
  // Any other triangle is left alone.
  claim if max(largest_of(a), max(largest_of(b), largest_of(c))) < 1 << narrow_bits {
    result[0].widened() == a and result[1].widened() == b and result[2].widened() == c
  }

  shift = Int(max(largest_of(a), max(largest_of(b), largest_of(c))) >> narrow_bits).bit_width()
  [narrowed_by(a, shift), narrowed_by(b, shift), narrowed_by(c, shift)]
}

fn largest_of(point: ClipPoint) -> ClipValue {
  max(point.x.abs(), max(point.y.abs(), point.w.abs()))
}

fn narrowed_by(point: ClipPoint, shift: Int) -> NarrowPoint {
  proved require 0 <= shift <= 8, largest_of(point) < i128(1) << (narrow_bits + shift)

  NarrowPoint {
    x: scaled_down(point.x, shift),
    y: scaled_down(point.y, shift),
    w: scaled_down(point.w, shift),
  }
}

inline fn scaled_down(value: ClipValue, shift: Int) -> NarrowValue {
  proved require 0 <= shift <= 8, value.abs() < i128(1) << (narrow_bits + shift)

  size = Int(value.abs() >> shift)
  if value < 0 { -size } else { size }
}

pub inline fn planes_of(lines: [Line; 3], view: View) -> [WeightPlane; 3] {
  largest = max(lines[0].largest(), max(lines[1].largest(), lines[2].largest()))
  shift = excess_bits(largest)
  [lines[0].plane(shift, view), lines[1].plane(shift, view), lines[2].plane(shift, view)]
}

pub fn Line.largest(self) -> Product { max(@x.abs(), max(@y.abs(), @w.abs())) }

pub type Shift = Int where 0 <= it <= 123 - plane_bits

pub fn excess_bits(largest: Product) -> Shift {
  require largest >= 0
  claim largest < i128(1) << (result + plane_bits)

  high = Int(largest >> 60)
  if high > 0 { high.bit_width() + 60 - plane_bits } else { Int(largest >> plane_bits).bit_width() }
}

fn Line.plane(self, shift: Shift, view: View) -> WeightPlane {
  proved require @largest() < i128(1) << (shift + plane_bits)

  (x, y, w) = (scaled(@x, shift), scaled(@y, shift), scaled(@w, shift))

  // Everything is doubled, since the middle of the image may lie between two pixels.
  WeightPlane {
    per_column: 2 * x,
    per_row: 2 * y,
    at_origin: w * (2 << guard_bits) - x * (view.width - 1) - y * (view.height - 1),
  }
}

type Scaled = Int where -1 << plane_bits <= it <= 1 << plane_bits

fn scaled(product: Product, shift: Shift) -> Scaled {
  proved require product.abs() < i128(1) << (shift + plane_bits)

  Int(product >> shift)
}

// Snapping can cover a pixel that's just outside the true triangle. It's treated as on the edge.
inline fn WeightPlane.at(self, x: Pixel, y: Pixel) -> Int {
  max(@at_origin + @per_row * y + @per_column * x, 0)
}

const weight_bits = 29
const whole = 1 << weight_bits

pub type Weight = Int where 0 <= it <= whole

// The shares of the second and third corners. The first has the rest.
pub data Weights { second: Weight, third: Weight } where second + third <= whole

inline fn Surface.weights_at(self, x: Pixel, y: Pixel) -> Weights {
  weights_of(@planes[0].at(x, y), @planes[1].at(x, y), @planes[2].at(x, y))
}

pub type PlaneHeight = Int where 0 <= it <= 5 << 59

// This has the one division that a pixel needs.
pub inline fn weights_of(first: PlaneHeight, second: PlaneHeight, third: PlaneHeight) -> Weights {
  sum = first + second + third
  shift = (sum >> 31).bit_width()
  prove (second >> shift) + (third >> shift) <= sum >> shift
  ratios(second >> shift, third >> shift, (sum >> shift) + 1)
}

inline fn ratios(second: Int, third: Int, sum: Int) -> Weights {
  proved require second >= 0, third >= 0, second + third < sum

  reciprocal = (whole << 32) / sum
  Weights { second: (second * reciprocal) >> 32, third: (third * reciprocal) >> 32 }
}

inline fn Weights.blend(self, a: i32, b: i32, c: i32) -> i32 {
  i32(a + ((@second * (Int(b) - a) + @third * (Int(c) - a) + whole / 2) >> weight_bits))
}

// To the nearest whole texture coordinate.
inline fn Weights.whole_place(self, corners: [i32; 3]) -> Place {
  Int(@blend(corners[0], corners[1], corners[2])) << fine_bits
}

// To the nearest place. The weights are too coarse for this, if a texture repeats often.
inline fn Surface.fine_place(self, corners: [i32; 3], x: Pixel, y: Pixel) -> Place {
  place_among(corners, @planes[0].at(x, y), @planes[1].at(x, y), @planes[2].at(x, y))
}

inline fn place_among(corners: [i32; 3], a: PlaneHeight, b: PlaneHeight, c: PlaneHeight) -> Place {
  // It's the weighted mean, to within a half.
  spec exact = (a * corners[0] + b * corners[1] + c * corners[2]) << fine_bits
  claim 2 * (result * (a + b + c) - exact).abs() <= a + b + c

  total = i128(a) * corners[0] + i128(b) * corners[1] + i128(c) * corners[2]
  sum = max(a + b + c, 1)
  Int((total * (1 << fine_bits) + sum / 2).floor_div(sum))
}

// Where a pixel reads its texture, and how it's lit and hazed.
data Reading { u: Place, v: Place, level: Int, light: Share, haze: Share }

inline fn Surface.reading_at(
  self,
  x: Pixel,
  y: Pixel,
  nearness: Nearness,
  texture: Texture,
  haze: Haze,
) -> Reading {
  require nearness > 0

  weights = @weights_at(x, y)
  (u, v) = @places_at(x, y, weights, texture)
  light = weights.blend(i32(@light[0]), i32(@light[1]), i32(@light[2]))

  log_nearness = log2(nearness)
  level = if is_strip(texture.width_bits, texture.height_bits) {
    @level_by_span(x, y, u, v, texture)
  } else {
    @level_by_area(log_nearness)
  }

  Reading { u, v, level, light: u32(light), haze: haze.thickness_at(u16(log_nearness)) }
}

// A pixel's `u` and `v`, as finely as its texture needs them.
inline fn Surface.places_at(
  self,
  x: Pixel,
  y: Pixel,
  weights: Weights,
  texture: Texture,
) -> (Place, Place) {
  if is_large(texture.width_bits, texture.height_bits) {
    (@fine_place(@u, x, y), @fine_place(@v, x, y))
  } else {
    (weights.whole_place(@u), weights.whole_place(@v))
  }
}

// The mipmap for the area that a pixel covers.
inline fn Surface.level_by_area(self, log_nearness: Int) -> Int {
  require 0 <= log_nearness < 63 * octave

  closest_level(@log_footprint - 3 * log_nearness)
}

// A strip has no detail across it, so a pixel counts as a square that's as long as its span.
inline fn Surface.level_by_span(
  self,
  x: Pixel,
  y: Pixel,
  u: Place,
  v: Place,
  strip: Texture,
) -> Int {
  (corners, here) = if strip.height_bits == 0 { (@u, u) } else { (@v, v) }
  log_texels_per_place = (strip.last_level() - span_bits - fine_bits) * octave
  closest_level(@log_squared_slope(corners, here, x, y) + 2 * log_texels_per_place)
}

// Takes the log of how many texels a pixel covers. Each level has a quarter of the texels of the
// one before.
inline fn closest_level(log_texels: Int) -> Int {
  require -1 << 32 < log_texels < 1 << 32

  (log_texels + octave).floor_div(2 * octave)
}

// The log of the square of how many places a pixel spans, in whichever direction that's most. A
// place is a ratio of the planes. So its slope is their slopes, each weighed by its corner's
// distance from `here`, over the planes' sum.
inline fn Surface.log_squared_slope(
  self,
  corners: [i32; 3],
  here: Place,
  x: Pixel,
  y: Pixel,
) -> Int {
  [a, b, c] = @planes
  (to_a, to_b, to_c) = (gap(here, corners[0]), gap(here, corners[1]), gap(here, corners[2]))
  across = to_a * a.per_column + to_b * b.per_column + to_c * c.per_column
  down = to_a * a.per_row + to_b * b.per_row + to_c * c.per_row
  log_of_squares(across, down) - log_of_squares(a.at(x, y) + b.at(x, y) + c.at(x, y), 0)
}

inline fn gap(from: Place, corner: i32) -> i128 { (Int(corner) << fine_bits) - from }

// All that goes into a pixel's colour.
pub data Fragment { sample: Sample, light: Share, haze: Share }

pub inline fn Surface.fragment_at(
  self,
  x: Pixel,
  y: Pixel,
  nearness: Nearness,
  texture: Texture,
  haze: Haze,
) -> Fragment {
  require nearness > 0

  at = @reading_at(x, y, nearness, texture, haze)
  Fragment { sample: sample(texture, at.u, at.v, at.level), light: at.light, haze: at.haze }
}

pub inline fn Fragment.colour(self, haze: Haze) -> Colour {
  shaded(@sample.filtered(), @light, haze, @haze)
}

// The same for a see-through surface. Light and haze leave its opacity alone.
pub inline fn Surface.tint_at(
  self,
  x: Pixel,
  y: Pixel,
  nearness: Nearness,
  texture: Texture,
  haze: Haze,
) -> Tint {
  require nearness > 0

  at = @reading_at(x, y, nearness, texture, haze)
  texel = filtered_tint(texture, at.u, at.v, at.level)
  Tint { ..texel, colour: shaded(texel.colour, at.light, haze, at.haze) }
}

inline fn shaded(texel: Colour, light: Share, haze: Haze, thickness: Share) -> Colour {
  mix(mix(0, texel, light), haze.colour, thickness)
}
