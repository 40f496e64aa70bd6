import ./mesh { Mesh, Vertex }
import ./pose { Position }
import ./texture { Texture }

type Few = Int where 0 <= it <= 5

test "workers share out each patch once, whatever the objects' sizes" (
  sizes: List<Few>,
  spare: Few,
) {
  texture = Texture.of_colour(0)
  meshes =
    sizes.map(size => Mesh([Vertex { position: Position {} }], List.filled(16 * size, [0; 3])))
  var objects = List<Object>(), expected = List<(Int, Int)>()
  for k, mesh in meshes {
    objects.push(Object { mesh, texture })
    for patch in 0..sizes[k] { expected.push((k, patch)) }
  }

  var numbering = Numbering(), found = List<(Int, Int)>()
  numbering.reset(objects)
  for from in 0..numbering.total by 1 + spare {
    numbering.each_part(from, min(from + 1 + spare, numbering.total), (object, first, end) => {
      for patch in first..end { found.push((object, patch)) }
    })
  }

  expect found == expected
}
