// A list of ranges of pixels, which vector lanes search for those that overlap another.

import ./outline { Pixel }

const width = 32

// Unused lanes end at 0, and so overlap nothing.
data Group { starts: [i16; width] = [0; width], ends: [i16; width] = [0; width] }

pub type Spans { groups: List<Group> = [], size: Size = 0 }

pub fn Spans.new() -> Spans { Spans {} }

pub fn Spans.clear(edit self) {
  @groups.clear()
  @size = 0
}

pub inline fn Spans.push(edit self, start: i16, end: i16) {
  if @size % width == 0 { @groups.push(Group {}) }
  edit group = @groups[@size / width]
  (group.starts[@size % width], group.ends[@size % width]) = (start, end)
  @size += 1
}

// Visits the position of each range that overlaps start..end, in order.
pub inline fn Spans.each_overlapping(self, start: Pixel, end: Pixel, visit: fn(Int)) {
  for number, group in @groups {
    var found = u32(0)
    for k in 0..width {
      overlaps = (group.starts[k] < i16(end)) & (group.ends[k] > i16(start))
      found |= if overlaps { u32(1) << k } else { 0 }
    }

    while found != 0 {
      visit(number * width + found.trailing_zeros())
      found &= found - 1
    }
  }
}
