import random
import ./depth_buffer { DepthBuffer }
import ./mesh { Mesh, Vertex }
import ./numbering { Numbering }
import ./pose { Pose, Position }
import ./sky { Sky }
import ./texture { Texture }
import ./view { Camera }

// How many of a hundred triangles are set up, when each fills the view and they come in no order.
fn set_up_among_a_hundred(texel: u32) -> Int {
  corners = [(-9000, -3000), (9000, -3000), (0, 9000)].map(((x, z)) => Vertex {
    position: Position { x: i32(x), z: i32(z) },
  })

  (mesh, texture) = (Mesh(corners, [[0, 1, 2]]), Texture.see_through(1, 1, [texel]))
  var objects = List<Object>(), rng = random.new(each(0..3))
  for k in 0..100 {
    objects.push(Object {
      mesh,
      texture,
      pose: Pose { position: Position { y: i32(1000 + 9 * k) } },
    })
  }

  rng.shuffle(edit objects)

  view = View(Camera { pose: Pose {}, focal_length: 16 }, 20, 3)
  var patches = Numbering(), batch = Batch()
  patches.reset(objects)
  batch.set_up(0, patches.total, objects, patches, view)

  tile = Rect { left: 0, top: 0, right: 20, bottom: 3 }
  var panes = Panes(objects, view), stacks = Stacks(), pixels = List.filled(60, u32(0))
  for piece in batch.pieces { panes.add(batch, piece, tile) }
  backdrop = Backdrop { tile, buffer: DepthBuffer(), shapes: [] }
  panes.lay_over(backdrop, Haze(Sky { colour: 0 }), edit stacks, edit pixels, 20)
  panes.all.count(candidate => candidate.pane is not none)
}

expect set_up_among_a_hundred(0x01_30_60_20) == 100
expect set_up_among_a_hundred(0xff_30_60_20) == 1
expect set_up_among_a_hundred(0x80_30_60_20) == 12
