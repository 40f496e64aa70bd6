type Few = u32 where it < 40

test "patches hold every triangle once, in order, with its own corners" (given: List<[Few; 3]>) {
  triangles = given.map(([a, b, c]) => [u32(a), u32(b), u32(c)])
  vertices =
    List.filled_by(40, at => Vertex { position: Position { x: i32(at), y: -i32(at), z: 7 } })
  patches = patches_of(vertices, triangles)

  var next = 0
  for k, patch in patches {
    expect patch.first_triangle == next
    next = patches.get(k + 1)?.first_triangle else triangles.size
    for lane in 0..block_lanes {
      at = patch.first_triangle + lane
      for side, corners in patch.corners {
        vertex =
          i32(if at < next { triangles[at][side] } else { triangles[patch.first_triangle][0] })
        corner = corners[lane]
        expect (patch.x[corner], patch.y[corner], patch.z[corner]) == (vertex, -vertex, 7)
      }
    }

    expect 0 < next - patch.first_triangle <= block_lanes
  }

  expect next == triangles.size
}
