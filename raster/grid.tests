type Small = Int where 1 <= it <= 12

test "each pixel is in exactly one tile" (width: Small, height: Small, size: Small) {
  grid = Grid(width, height, size, each(1, 2, 32))
  var counts = List.filled(width * height, 0)
  for row in 0..grid.rows {
    for column in 0..grid.columns {
      area = grid.area_of(column, row)
      expect area.left < area.right <= width and area.top < area.bottom <= height
      for y in area.top..area.bottom {
        for x in area.left..area.right { counts[y * width + x] += 1 }
      }
    }
  }

  expect counts.all(count => count == 1)
}

test "a short image has thinner bands, unless one worker has them all" {
  expect Grid(1280, 800, 64, 32).tile_height == 32
  expect Grid(1280, 24, 64, 32).tile_height == 8
  expect Grid(1280, 24, 64, 1).tile_height == 24
}
