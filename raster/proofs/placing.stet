// Why the lanes snap a vertex where the plain code does.

part of placing

spec fn ClipRow.at(self, lane: Lane) -> ClipPoint {
  ClipPoint { x: @x[lane], y: @y[lane], w: @w[lane] }
}

spec fn Half.has(self, lane: Lane, offset: Offset, view: View) -> Bool {
  if is_close(offset.x, offset.y, offset.z) {
    not has_bit(@far, lane)
      and @clip.at(lane) == view.to_clip(offset)
      and @grounds[lane] == pair(offset.x, offset.y)
      and @heights[lane] == offset.z
  } else {
    has_bit(@far, lane)
  }
}

spec fn is_snapped(both: Int, point: ClipPoint, view: View) -> Bool {
  if snap(point, view) is some(snapped) { low_of(both) == snapped.x and high_of(both) == snapped.y }
}

proof fn projection_is_near(number: Int, w: Int, zeros: Zeros, reciprocal: Int, guess: Int) {
  require 0 < w < 1 << 61, 0 <= number <= 2 * w, is_inverse(w, zeros, reciprocal)
  require guess == times_unsigned((number <<% zeros) >> 32, reciprocal) >> 39
  claim 0 <= (number << band_bits) - guess * w, 2 * ((number << band_bits) - guess * w) < 3 * w

  unfold is_inverse(w, zeros, reciprocal)
  (up, inverse) = (1 << zeros, Int(u32.wrap(reciprocal)))
  top = (number * up) >> 32
  prove guess == (top * inverse) >> 39

  // The inverse is bounded on both sides, and so is its product with `top`.
  mul_monotonic((1 << 93) - (1 << 64), w * up * inverse, top)
  mul_monotonic(w * up * inverse, 1 << 93, top)
  scale_cancels(top * inverse, number, w, up)
  mul_monotonic(guess << 39, top * inverse, w)
}

proof fn scale_cancels(product: Int, number: Int, w: Int, up: Int) {
  require up > 0, ((number << 61) - (w << 35)) * up <= product * w * up <= (number << 61) * up
  claim (number << 61) - (w << 35) <= product * w <= number << 61
}
