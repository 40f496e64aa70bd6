// Why an outline winds alike around all of an area that none of its edges comes near.

part of outline

spec fn none_cross(corners: [Point], count: Int, area: Rect) -> Bool {
  require count <= corners.size

  every i in 0..count {
    not may_cross(corners[if i == 0 { corners.size - 1 } else { i - 1 }], corners[i], area)
  }
}

// 1 for a corner to the left of the area, that's passed on the way down from its top to row y.
spec fn passed(corner: Point, area: Rect, y: Int) -> Int {
  Int(corner.x < area.left * subpixels and area.top * subpixels < corner.y <= y * subpixels)
}

// What one edge loses at a corner, the next one gains.
proof fn changes_cancel(corners: [Point], count: Int, area: Rect, x: Int, y: Int) {
  require 0 <= count <= corners.size, corners.size > 0, none_cross(corners, corners.size, area)
  require area.left <= x < area.right, area.top <= y < area.bottom

  spec last = corners[corners.size - 1]
  claim turns_before(corners, count, x, y) - turns_before(corners, count, area.left, area.top)
    == passed(last, area, y) - passed(if count == 0 { last } else { corners[count - 1] }, area, y)

  if count > 0 {
    changes_cancel(corners, count - 1, area, x, y)
    turn_changes_at_corners(
      if count == 1 { last } else { corners[count - 2] },
      corners[count - 1],
      area,
      x,
      y,
    )
  }
}

proof fn turn_changes_at_corners(from: Point, to: Point, area: Rect, x: Int, y: Int) {
  require not may_cross(from, to, area), area.left <= x < area.right, area.top <= y < area.bottom
  claim turn(from, to, x, y) - turn(from, to, area.left, area.top)
    == passed(from, area, y) - passed(to, area, y)

  turn_of_edge(from, to, x, y)
  turn_of_edge(from, to, area.left, area.top)
  if is_all_inside(from, to, area) { turn_changes_beside_line(from, to, area, x, y) }
  if is_all_inside(to, from, area) { turn_changes_beside_line(to, from, area, x, y) }
}

spec fn is_all_inside(from: Point, to: Point, area: Rect) -> Bool {
  side_of(from, to, area.left, area.top) > 0
    and side_of(from, to, area.right, area.top) > 0
    and side_of(from, to, area.left, area.bottom) > 0
    and side_of(from, to, area.right, area.bottom) > 0
}

proof fn turn_changes_beside_line(from: Point, to: Point, area: Rect, x: Int, y: Int) {
  require is_all_inside(from, to, area), area.left <= x < area.right, area.top <= y < area.bottom
  claim turn(from, to, x, y) - turn(from, to, area.left, area.top)
    == passed(from, area, y) - passed(to, area, y)

  left = area.left * subpixels
  place_is_inside(from, to, area, x * subpixels, y * subpixels)

  if area.top * subpixels < to.y <= y * subpixels { place_is_inside(from, to, area, left, to.y) }
}

proof fn place_is_inside(from: Point, to: Point, area: Rect, x: Int, y: Int) {
  require is_all_inside(from, to, area)
  require area.left * subpixels <= x <= area.right * subpixels,
    area.top * subpixels <= y <= area.bottom * subpixels
  claim (x - from.x) * (to.y - from.y) - (y - from.y) * (to.x - from.x) > 0
}

pub proof fn turn_of_edge(from: Point, to: Point, x: Int, y: Int) {
  claim turn(to, from, x, y) == -turn(from, to, x, y)
  claim if x * subpixels < min(from.x, to.x) { turn(from, to, x, y) == 0 }
  claim if x * subpixels >= max(from.x, to.x) {
    turn(from, to, x, y) == Int(to.y > y * subpixels) - Int(from.y > y * subpixels)
  }
}
