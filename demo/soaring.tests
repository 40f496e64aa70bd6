import countryside { Renderer, Sky }
import ./landscape { camera_at }

test "the canopy tints the whole view, whatever its shape" {
  (width, height) = each((64, 40), (1, 16_384))
  (mesh, texture) = (canopy(), perspex())
  var renderer = Renderer(width, height)
  camera = camera_at(each(0, 1250, 7000), width)
  renderer.draw(camera, Sky { colour: 0 }, [Object { mesh, texture, pose: camera.pose }])
  expect renderer.pixels.all(pixel => pixel != 0)
}
