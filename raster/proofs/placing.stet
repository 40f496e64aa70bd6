// Why the lanes snap a vertex where the plain code does.

part of placing

spec fn ClipRow.at(self, lane: Lane) -> ClipPoint {
  ClipPoint { x: @x[lane], y: @y[lane], w: @w[lane] }
}

spec fn Half.has(self, lane: Lane, offset: Offset, view: View) -> Bool {
  if is_close(offset.x, offset.y, offset.z) {
    not has_bit(@far, lane)
      and @clip.at(lane) == view.to_clip(offset)
      and @grounds[lane] == pair(offset.x, offset.y)
      and @heights[lane] == offset.z
  } else {
    has_bit(@far, lane)
  }
}

spec fn is_snapped(both: Int, point: ClipPoint, view: View) -> Bool {
  if snap(point, view) is some(snapped) { low_of(both) == snapped.x and high_of(both) == snapped.y }
}

proof fn lane_is_vertex(
  half: Half,
  lane: Lane,
  offset: Offset,
  is_awkward: Bool,
  point: Int,
  view: View,
) {
  require half.has(lane, offset, view), is_snapped(point, half.clip.at(lane), view)
  require is_awkward == (has_bit(half.far, lane) or snap(half.clip.at(lane), view) is none)
  claim is_vertex(offset, is_awkward, point, half.grounds[lane], i32.wrap(half.heights[lane]), view)

  unfold is_vertex(
    offset,
    is_awkward,
    point,
    half.grounds[lane],
    i32.wrap(half.heights[lane]),
    view,
  )
}

proof fn bits_are_joined(a: u32, b: u32, c: u32, d: u32, k: BlockLane) {
  require a < 256, b < 256, c < 256, d < 256
  claim has_bit(a | (c << lanes) | b | (d << lanes), k)
    == if k < lanes {
      has_bit(a, k) or has_bit(b, k)
    } else {
      has_bit(c, k - lanes) or has_bit(d, k - lanes)
    }
}

proof fn projection_is_near(number: Int, w: Int, zeros: Zeros, reciprocal: Int, guess: Int) {
  require 0 < w < 1 << 61, 0 <= number <= 2 * w, is_inverse(w, zeros, reciprocal)
  require guess == times_unsigned((number <<% zeros) >> 32, reciprocal) >> 39
  claim 0 <= (number << band_bits) - guess * w, 2 * ((number << band_bits) - guess * w) < 3 * w

  unfold is_inverse(w, zeros, reciprocal)
  (up, inverse) = (1 << zeros, Int(u32.wrap(reciprocal)))
  top = (number * up) >> 32
  product_grows(number, up, 2 * w, up)
  prove u32.wrap((number <<% zeros) >> 32) == top
  product_grows(top, inverse, (1 << 32) - 1, 1 << 31)
  prove guess == (top * inverse) >> 39
  mul_monotonic((1 << 93) - (1 << 64), w * up * inverse, top)
  mul_monotonic(w * up * inverse, 1 << 93, top)
  scale_cancels(top * inverse, number, w, up)
  mul_monotonic(guess << 39, top * inverse, w)
  mul_monotonic(top * inverse, (guess + 1) << 39, w)
}

proof fn scale_cancels(product: Int, number: Int, w: Int, up: Int) {
  require up > 0, ((number << 61) - (w << 35)) * up <= product * w * up <= (number << 61) * up
  claim (number << 61) - (w << 35) <= product * w <= number << 61
}

proof fn vertex_fits(placed: Placed, lane: BlockLane, offset: Offset, view: View) {
  require placed.has(lane, offset, view)
  claim has_bit(placed.awkward, lane) or placed.fits(lane, view)
}
