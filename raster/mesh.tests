const origin = Vertex { position: Position {} }

expect Mesh([], []).triangles.is_empty()
expect Mesh([origin, origin], [[0, 1, 1]]).triangles == [[0, 1, 1]]

test "a mesh is refused if a triangle names a vertex that it lacks" {
  bad: Triangle = each([2, 0, 0], [0, 2, 0], [0, 0, 2])
  expect Mesh([origin, origin], [[0, 1, 1], bad]) fails MissingVertex { triangle: 1 }
}
