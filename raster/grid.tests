type Small = Int where 1 <= it <= 12

test "each pixel is in exactly one tile, and is sorted into that one" (
  width: Small,
  height: Small,
  size: Small,
) {
  grid = Grid(width, height, size)
  var count = 0
  for tile in 0..grid.tile_count() {
    area = grid.area_of(tile)
    for y in area.top..area.bottom {
      for x in area.left..area.right {
        var found = List<Int>()
        grid.each_tile_in(
          Rect { left: x, top: y, right: x + 1, bottom: y + 1 },
          at => found.push(at),
        )
        expect found == [tile] and x < width and y < height
        count += 1
      }
    }
  }

  expect count == width * height
}
