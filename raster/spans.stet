// A list of ranges of pixels, which vector lanes search for those that overlap another.

import ./outline { Pixel }

const width = 32

// The last group may have unused lanes.
data Group { starts: [i16; width] = [0; width], ends: [i16; width] = [0; width] }

pub type Spans { groups: List<Group> = [], pub readonly size: Size = 0 }
  where groups.size == (size + width - 1) / width

pub fn Spans.new() -> Spans {
  claim result.size == 0

  Spans {}
}

pub fn Spans.clear(edit self) {
  claim @size == 0

  @groups.clear()
  @size = 0
}

pub inline fn Spans.push(edit self, start: i16, end: i16) {
  claim @size == old @size + 1

  if @size % width == 0 { @groups.push(Group {}) }
  edit group = @groups[@size / width]
  (group.starts[@size % width], group.ends[@size % width]) = (start, end)
  @size += 1
}

// Visits the position of each range that overlaps start..end, in order.
pub inline fn Spans.each_overlapping(self, start: Pixel, end: Pixel, visit: fn(Int)) {
  for number, group in @groups {
    var found = u32(0)
    for k in 0..width {
      overlaps = (group.starts[k] < i16(end)) & (group.ends[k] > i16(start))
      found |= if overlaps { u32(1) << k } else { 0 }
    }

    while found != 0 {
      at = number * width + found.trailing_zeros()
      if at < @size { visit(at) }
      found &= found - 1
    }
  }
}
