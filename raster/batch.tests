import ./mesh { Mesh, Vertex }
import ./pose { Pose, Position }
import ./texture { Texture }
import ./view { Camera }

test "the triangles that can be seen are sorted into tiles, in submission order" {
  // Each is (right, ahead, up), and 100 units are a pixel at 800 ahead.
  triangles = [
    [(-700, 800, -700), (700, 800, -700), (0, 800, 700)],       // In all four tiles.
    [(100, 800, 100), (700, 800, 100), (100, 800, 700)],        // At the top right.
    [(100, 800, 100), (100, 800, 700), (700, 800, 100)],        // Facing away.
    [(100, -800, 100), (700, -800, 100), (100, -800, 700)],     // Behind.
    [(900, 800, 100), (1700, 800, 100), (900, 800, 700)],       // Off the image.
    [(-100, -50, -100), (-100, 800, -100), (-700, 800, -100)],  // Clipped, at the bottom left.
  ]

  vertices = triangles.flat_map(corners => {
    corners.map(((x, y, z)) => Vertex { position: Position { x: i32(x), y: i32(y), z: i32(z) } })
  })

  mesh = Mesh(vertices, List.filled_by(6, k => [u32(3 * k), u32(3 * k + 1), u32(3 * k + 2)]))
  texture = Texture.of_colour(0)
  objects = [Object { mesh, texture, sides: :front }]
  view = View(Camera { pose: Pose {}, focal_length: 8 }, 16, 16)

  var geometry = Geometry(), batch = Batch()
  geometry.transform(objects, view, 1)
  batch.set_up(0, 6, objects, geometry, view, Grid(16, 16, 8))
  bins = List.filled_by(4, tile => batch.bin(tile).map(at => Int(batch.shapes[at].source.triangle)))
  expect bins == [[0], [0, 1], [0, 5], [0]]
  expect batch.shapes.map(shape => batch.corners_of(shape).size) == [3, 3, 4]
}
