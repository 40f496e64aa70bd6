import ./mesh { Mesh, Vertex }
import ./pose { Pose, Position }
import ./texture { Texture }
import ./view { Camera }

type Few = Int where 0 <= it <= 5

test "workers share out each vertex once, whatever the objects' sizes" (
  sizes: List<Few>,
  spare: Few,
) {
  view = View(Camera { pose: Pose {}, focal_length: 8 }, 16, 16)
  texture = Texture.of_colour(0)
  meshes = sizes.map(size => {
    Mesh(List.filled_by(size, k => Vertex { position: Position { x: i32(k) } }), [])
  })

  var objects = List<Object>()
  for k, mesh in meshes {
    objects.push(Object { mesh, texture, pose: Pose { position: Position { y: i32(k) } } })
  }

  var geometry = Geometry()
  geometry.transform(objects, view, 1 + spare)
  expect geometry.placed.size == sizes.sum()
  for y, size in sizes {
    for x in 0..size {
      expect geometry.vertices_from(y)[x].offset == Offset { x, y, z: 0 }
    }
  }
}
