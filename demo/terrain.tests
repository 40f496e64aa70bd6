import ../raster/triple { map_three }

test "the height of the ground is that of its mesh" {
  mesh = hills()
  expect mesh.triangles.size == 80_000
  for at in 20_000..20_040 {
    [a, b, c] = map_three(mesh.triangles[at], corner => mesh.vertices[corner].position)
    expect height_at(a.x, a.y) == a.z
    expect (
      4 * height_at((2 * a.x + b.x + c.x) / 4, (2 * a.y + b.y + c.y) / 4) - (2 * a.z + b.z + c.z)
    ).abs() <= 4
  }
}

test "noise repeats, so that textures have no seams" (x: i16, y: i16) {
  expect noise(x, y, 16, 64) == noise(Int(x) + 64, Int(y) - 64, 16, 64)
}
