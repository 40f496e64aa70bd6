import ./grid { Grid }
import ./mesh { Mesh, Vertex }
import ./pose { Pose, Position }
import ./texture { Texture }
import ./view { Camera }

test "the triangles that can be seen are sorted into tiles, in submission order" {
  // Each is (right, ahead, up), and 100 units are a pixel at 800 ahead.
  triangles = [
    [(-700, 800, -700), (700, 800, -700), (0, 800, 700)],       // In all four tiles.
    [(100, 800, 100), (700, 800, 100), (100, 800, 700)],        // At the top right.
    [(100, 800, 100), (100, 800, 700), (700, 800, 100)],        // Facing away.
    [(100, -800, 100), (700, -800, 100), (100, -800, 700)],     // Behind.
    [(900, 800, 100), (1700, 800, 100), (900, 800, 700)],       // Off the image.
    [(-100, -50, -100), (-100, 800, -100), (-700, 800, -100)],  // Clipped, at the bottom left.
  ]

  vertices = triangles.flat_map(corners => {
    corners.map(((x, y, z)) => Vertex { position: Position { x: i32(x), y: i32(y), z: i32(z) } })
  })

  mesh = Mesh(vertices, List.filled_by(6, k => [u32(3 * k), u32(3 * k + 1), u32(3 * k + 2)]))
  texture = Texture.of_colour(0)
  objects = [Object { mesh, texture, sides: :front }]
  view = View(Camera { pose: Pose {}, focal_length: 8 }, 16, 16)

  var patches = Numbering(), batch = Batch()
  patches.reset(objects)
  batch.set_up(0, patches.total, objects, patches, view)
  bins = List.filled_by(4, tile => {
    area = Grid(16, 16, 8, 1).area_of(tile % 2, tile / 2)
    var found = List<Int>()
    batch.heights.each_overlapping(area.top, area.bottom, at => {
      piece = batch.pieces[at]
      for lane in 0..block_lanes {
        if (piece.bounds.overlapping(area) >> lane) & 1 == 1 {
          found.push(piece.first_triangle + lane)
        }
      }
    })

    found
  })

  expect bins == [[0], [0, 1], [0, 5], [0]]
  expect batch.pieces.map(piece => piece.outlined) == [1 << 5]
  expect batch.corners_of(batch.outline_of(batch.pieces[0], 5)).size == 4
}
