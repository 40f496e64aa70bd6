// In half pixels, so that corners and edges often fall exactly on pixels' centres.
type Half = Int where -2 <= it <= 14

fn at(x: Half, y: Half) -> Point {
  Point { x: i32(x * subpixels / 2), y: i32(y * subpixels / 2) }
}

fn windings(corners: [Point], y: Pixel, width: Pixel) -> List<Int> {
  var row = List<Int>()
  while row.size < width {
    run = run_from(corners, row.size, y, width)
    row.grow_to(run.end, run.winding)
  }

  row
}

fn picture(corners: [Point], sides: Sides) -> Text {
  rows = List.filled_by(4, y => windings(corners, y, 4))
  rows
    .map(row => row.map(winding => if sides.show(winding) { "#" } else { "." }).join(""))
    .join(" ")
}

test "centres on the top and left edges are inside, and those on the others aren't" {
  square = [at(0, 0), at(0, 6), at(6, 6), at(6, 0)]
  expect picture(square, :front) == "###. ###. ###. ...."
  expect bounds(square, 9, 9) == Rect { left: 0, top: 0, right: 3, bottom: 3 }
}

test "the two halves of a square share out its diagonal" {
  expect picture([at(0, 0), at(0, 6), at(6, 6)], :front) == ".... #... ##.. ...."
  expect picture([at(0, 0), at(6, 6), at(6, 0)], :front) == "###. .##. ..#. ...."
}

test "a clockwise outline shows only if both sides do" {
  clockwise = [at(0, 0), at(6, 0), at(6, 6)]
  expect picture(clockwise, :front) == ".... .... .... ...."
  expect picture(clockwise, :both) == "###. .##. ..#. ...."
}

test "a dent stays empty" {
  dented = [at(0, 0), at(0, 8), at(8, 8), at(8, 0), at(4, 6)]
  expect picture(dented, :both) == ".... #... ##.# ####"
}

test "an outline between pixels, or off the image, has no bounds" {
  expect bounds([], 4, 4) is none
  expect bounds([at(1, 0), at(1, 8), at(2, 8)], 4, 4) is none
  expect bounds([at(8, 0), at(8, 8), at(12, 8)], 4, 4) is none
}

test "a long run is the same as its pixels one at a time" (corners: List<Point>, y: u8) {
  expect windings(corners, y, 40) == List.filled_by(40, x => run_from(corners, x, y, x + 1).winding)
}

test "nothing is covered outside the bounds" (halves: List<(Half, Half)>) {
  corners = halves.map(((x, y)) => at(x, y))
  box = bounds(corners, 6, 6) else Rect { left: 0, top: 0, right: 0, bottom: 0 }
  for y in 0..6 {
    for x, winding in windings(corners, y, 6) {
      expect winding == 0 or (box.left <= x < box.right and box.top <= y < box.bottom)
    }
  }
}

test "an outline that crosses no part of an area winds around all of it alike" (
  halves: List<(Half, Half)>,
) {
  corners = halves.first_items(5).map(((x, y)) => at(x, y))
  for top in 0..6 {
    for left in 0..6 {
      if not is_uncrossed(corners, Rect { left, top, right: left + 2, bottom: top + 2 }) {
        continue
      }

      (upper, lower) = (windings(corners, top, 8), windings(corners, top + 1, 8))
      expect [upper[left + 1], lower[left], lower[left + 1]].all(winding => winding == upper[left])
    }
  }
}
