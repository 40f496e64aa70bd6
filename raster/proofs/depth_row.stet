// Why the limits on a lane's numbers keep all its wrapping arithmetic exact.

part of depth_row

spec fn is_narrow(normal: ExactVector, volume: Int) -> Bool {
  normal.largest() < 1 << max_normal_bits and volume.abs() < 1 << 62
}

spec fn Terms.has(self, lane: Lane, normal: ExactVector, volume: Int, view: View) -> Bool {
  normal.largest() < volume.abs()
    and max(@per_column[lane].abs(), @per_row[lane].abs()) < 1 << max_slope_bits
    and @at_origin[lane].abs() < 1 << 54
    and is_plane_of(
      exact_gradient(normal, volume),
      @per_column[lane],
      @per_row[lane],
      @at_origin[lane],
      view,
    )
}

proof fn term_fits(normal: Int, offset: Int, size: Int, reach: Int) {
  require normal.abs() <= size < 1 << 63,
    offset.abs() <= reach < 1 << 63,
    does_volume_fit(size, reach)
  claim (normal * offset).abs() < 1 << 60,
    normal *% offset == normal * offset,
    size < 1 << max_normal_bits

  prove size * reach < 1 << 60
}

proof fn sign_is_restored(normal: Int, volume: Int, size: Int) {
  require normal.abs() < volume.abs() < 1 << 62,
    size == (normal.abs() << nearness_bits) / volume.abs()
  claim 0 <= size <= 1 << nearness_bits
  claim (normal << nearness_bits) / volume == if (normal ^ volume) < 0 { -size } else { size }
}

proof fn halves_multiply(part: Int, factor: pose.Fraction) {
  require part.abs() <= 1 << nearness_bits

  spec high = Int(low_of((part +% (1 << 31)) >> 32))
  claim part * factor == ((factor * high) << 32) + factor * low_of(part)
  claim (part * factor).abs() <= 1 << 80, (factor * high).abs() <= 1 << 49
}

proof fn lane_is_plain(found: DepthRow, k: Lane, a: Offset, b: Offset, c: Offset, view: View) {
  spec ahead = depth.ahead_of([a, b, c], view)

  require exact_normal(a, b, c).largest() < exact_volume(a, b, c).abs(), found.is_gentle(k)
  require is_plane_of(
    exact_gradient(exact_normal(a, b, c), exact_volume(a, b, c)),
    found.per_column[k],
    found.per_row[k],
    found.at_origin[k],
    view,
  )
  require found.least[k] == max(min(ahead[0], min(ahead[1], ahead[2])) >> clip_bits, view.near)
  require found.most[k] == max(max(ahead[0], max(ahead[1], ahead[2])) >> clip_bits, view.near) + 1

  claim found.has(k, DepthPlane([a, b, c], view), view)
}

proof fn limit_products_fit(low: Int, high: Int, least: Int, most: Int) {
  require -1 << 63 <= low < 1 << 63, -1 << 63 <= high < 1 << 63, 0 < least < most < 1 << 63
  require (low | high).leading_zeros() + most.leading_zeros() > 64
  claim low *% most == low * most, high *% least == high * least

  prove 0 <= low <= low | high and 0 <= high <= low | high
  prove (low | high) * most < 1 << 63
}
