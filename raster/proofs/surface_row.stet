// What it means for a lane to have the plain surface.

part of surface_row

spec fn SeenRow.volume(self, k: Lane) -> Int {
  exact_volume(
    @shapes.corners[0].offset(k),
    @shapes.corners[1].offset(k),
    @shapes.corners[2].offset(k),
  )
}

// A triangle's corners, in an order that leaves its volume positive.
spec fn SeenRow.ordered_offsets(self, k: Lane) -> [view.Offset; 3] {
  (a, b, c) =
    (@shapes.corners[0].offset(k), @shapes.corners[1].offset(k), @shapes.corners[2].offset(k))
  if @volume(k) < 0 { [a, c, b] } else { [a, b, c] }
}

// From the first corner to another, in that same order. `other` is 0 for the second.
spec fn step_to(corners: [Row<i32>; 3], other: Int, k: Lane, volume: Int) -> Int {
  opaque

  claim result.abs() < 1 << 32

  (if (other == 0) == (volume < 0) { Int(corners[2][k]) } else { Int(corners[1][k]) })
    - corners[0][k]
}

// The texture fits, no step across it has lost any bits, and the footprint is the plain one.
spec fn is_skin_of(skin: Skin<Row<i32>>, k: Lane, seen: SeenRow, volume: Int, view: View) -> Bool {
  (u, v) = (
    [step_to(seen.u, 0, k, volume), step_to(seen.u, 1, k, volume)],
    [step_to(seen.v, 0, k, volume), step_to(seen.v, 1, k, volume)],
  )
  area = u[0] * v[1] - u[1] * v[0]
  texel_bits = seen.width_bits[k] + seen.height_bits[k]
  can_lanes_read(seen.width_bits[k], seen.height_bits[k])
    and skin.u_steps[0][k] == u[0]
    and skin.u_steps[1][k] == u[1]
    and skin.v_steps[0][k] == v[0]
    and skin.v_steps[1][k] == v[1]
    and area.abs() < 1 << 63
    and volume.abs() < 1 << 63
    and skin.light_and_footprint[k] >> 16
      == footprint_of(area, volume, u16(texel_bits * octave), view)
}

proof fn logs_agree(size: Int) {
  require 0 < size < 1 << 63

  spec spare = size.leading_zeros()
  claim wide_log2(size) == (63 - spare) * octave + (((size <<% (spare & 63)) >> 57) & (octave - 1))
}
