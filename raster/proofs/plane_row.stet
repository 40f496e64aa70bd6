// Why products that are made in parts give the plain weight planes.

part of plane_row

spec fn is_part(number: Int) -> Bool { -1 << part_bits <= number <= 1 << part_bits }

spec fn Parts.at(self, lane: Lane) -> Int { (@high[lane] << part_bits) + @low[lane] }
spec fn Parts.is_split(self, lane: Lane) -> Bool { is_part(@high[lane]) and is_part(@low[lane]) }

spec fn ClipRow.is_split(self, lane: Lane) -> Bool {
  @x.is_split(lane) and @y.is_split(lane) and @w.is_split(lane)
}

spec fn ClipRow.at(self, lane: Lane) -> NarrowPoint {
  require @is_split(lane)

  NarrowPoint { x: @x.at(lane), y: @y.at(lane), w: @w.at(lane) }
}

spec fn Wide.has(self, lane: Lane, number: Int) -> Bool {
  (@top[lane] << plane_bits) + @rest[lane] == number
    and 0 <= @rest[lane] < 1 << plane_bits
    and -1 << 62 < @top[lane] < 1 << 62
}

spec fn Wide.has_if_narrow(self, lane: Lane, number: Int) -> Bool {
  @high[lane] > Int.min_value() and if @high[lane].abs() < 1 << max_high_bits { @has(lane, number) }
}

spec fn Line.has(self, lane: Lane, plain: surface.Line) -> Bool {
  @x.has(lane, plain.x)
    and @y.has(lane, plain.y)
    and @w.has(lane, plain.w)
    and is_as_wide(@excess[lane], plain.largest() >> plane_bits)
}

spec fn Line.has_if_narrow(self, lane: Lane, plain: surface.Line) -> Bool {
  @highs[lane] >= 0 and if @highs[lane] < 1 << max_high_bits { @has(lane, plain) }
}

spec fn Line.gives(self, lane: Lane, shift: Shift, plane: WeightPlane, view: View) -> Bool {
  x = scaled(@x.top[lane], @x.rest[lane], shift)
  y = scaled(@y.top[lane], @y.rest[lane], shift)
  is_plane_of(plane, x, y, scaled(@w.top[lane], @w.rest[lane], shift), view)
}

spec fn is_plane_of(plane: WeightPlane, x: Int, y: Int, w: Int, view: View) -> Bool {
  plane.per_column == 2 * x
    and plane.per_row == 2 * y
    and plane.at_origin == w * (2 << guard_bits) - x * (view.width - 1) - y * (view.height - 1)
}

spec fn is_as_wide(a: Int, b: Int) -> Bool {
  0 <= a < 1 << 63 and 0 <= b < 1 << 63 and a.leading_zeros() == b.leading_zeros()
}

proof fn each_is_at_most_all_bits(a: Int, b: Int, c: Int) {
  require 0 <= a < 1 << 63, 0 <= b < 1 << 63, 0 <= c < 1 << 63
  claim max(a, max(b, c)) <= a | b | c
}

proof fn widest_has_all_bits(a: Int, b: Int, like_a: Int, like_b: Int) {
  require is_as_wide(a, like_a), is_as_wide(b, like_b)
  claim is_as_wide(a | b, max(like_a, like_b))

  wider_of_two(u64(a), u64(b))
}

proof fn wider_of_two(a: u64, b: u64) {
  claim (a | b).leading_zeros() == min(a.leading_zeros(), b.leading_zeros()) by bits
  claim max(a, b).leading_zeros() == min(a.leading_zeros(), b.leading_zeros()) by bits
}

proof fn line_is_plain(line: Line, k: Lane, plain: surface.Line) {
  require line.x.has_if_narrow(k, plain.x),
    line.y.has_if_narrow(k, plain.y),
    line.w.has_if_narrow(k, plain.w)
  require line.excess[k] == line.x.excess(k) | line.y.excess(k) | line.w.excess(k)
  require line.highs[k]
    == size_of(line.x.high[k]) | size_of(line.y.high[k]) | size_of(line.w.high[k])
  claim line.has_if_narrow(k, plain)

  if line.highs[k] < 1 << max_high_bits {
    (x, y, w) = (line.x.excess(k), line.y.excess(k), line.w.excess(k))
    widest_has_all_bits(x | y, w, max(x, y), w)
  }
}

proof fn shift_is_plain(excess: Int, largest: surface.Product) {
  require largest >= 0, is_as_wide(excess, largest >> plane_bits)
  claim shift_for(excess) == surface.excess_bits(largest)
}

proof fn scaling_is_exact(top: Int, rest: Int, shift: Shift, number: Int) {
  require number == (top << plane_bits) + rest,
    0 <= rest < 1 << plane_bits,
    -1 << 62 < top < 1 << 62
  require number.abs() < 1 << (shift + plane_bits)
  claim scaled(top, rest, shift) == number >> shift

  cases shift
}

proof fn plane_is_plain(
  line: Line,
  k: Lane,
  plain: surface.Line,
  shift: Shift,
  plane: WeightPlane,
  view: View,
) {
  require line.has(k, plain),
    line.gives(k, shift, plane, view),
    plain.largest() < 1 << (shift + plane_bits)
  claim is_plane_of(plane, plain.x >> shift, plain.y >> shift, plain.w >> shift, view)

  scaling_is_exact(line.x.top[k], line.x.rest[k], shift, plain.x)
  scaling_is_exact(line.y.top[k], line.y.rest[k], shift, plain.y)
  scaling_is_exact(line.w.top[k], line.w.rest[k], shift, plain.w)
}

proof fn planes_are_plain(
  a: Line,
  b: Line,
  c: Line,
  k: Lane,
  lines: [surface.Line; 3],
  shift: Shift,
  planes: [PlaneRow; 3],
  view: View,
) {
  require a.has(k, lines[0]), b.has(k, lines[1]), c.has(k, lines[2])
  require shift == shift_for(a.excess[k] | b.excess[k] | c.excess[k])
  require a.gives(k, shift, planes[0].at(k), view), b.gives(k, shift, planes[1].at(k), view)
  require c.gives(k, shift, planes[2].at(k), view)
  claim has_planes(planes, k, surface.planes_of(lines, view))

  (of_a, of_b, of_c) = (lines[0].largest(), lines[1].largest(), lines[2].largest())
  widest_has_all_bits(
    a.excess[k] | b.excess[k],
    c.excess[k],
    max(of_a >> plane_bits, of_b >> plane_bits),
    of_c >> plane_bits,
  )
  shift_is_plain(a.excess[k] | b.excess[k] | c.excess[k], max(of_a, max(of_b, of_c)))
  plane_is_plain(a, k, lines[0], shift, planes[0].at(k), view)
  plane_is_plain(b, k, lines[1], shift, planes[1].at(k), view)
  plane_is_plain(c, k, lines[2], shift, planes[2].at(k), view)
}

proof fn lines_give_planes(
  corners: [view.Offset; 3],
  a: NarrowPoint,
  b: NarrowPoint,
  c: NarrowPoint,
  view: View,
) {
  require a.widened() == view.to_clip(corners[0]),
    b.widened() == view.to_clip(corners[1]),
    c.widened() == view.to_clip(corners[2])
  claim weight_planes(corners, false, view) == surface.planes_of(
    [surface.line_through(b, c), surface.line_through(c, a), surface.line_through(a, b)],
    view,
  )
}
