// The plain, untiled, single-threaded drawing that the package has to match.
//
// It shares the arithmetic of a single triangle with the package, and nothing else. It sends every
// triangle through the clipper, tests each pixel by itself, and colours it in at once. What's
// see-through goes in one list for the whole image, which is sorted and mixed at the end.

import ../raster/clip { Clipper }
import ../raster/colour { Colour }
import ../raster/depth { DepthPlane }
import ../raster/mesh { Object }
import ../raster/opacity { Tint, solid }
import ../raster/outline { Point, subpixels }
import ../raster/pose { Position, axes_of }
import ../raster/sizing { SizedPosition }
import ../raster/sky { Haze, Sky }
import ../raster/surface { Surface }
import ../raster/triple { map_three }
import ../raster/view { Camera, Side, View }

data Layer { pixel: Int, depth: Int, order: Int, tint: Tint }

pub fn draw(
  width: Side,
  height: Side,
  camera: Camera,
  sky: Sky,
  objects: [Object],
) -> List<Colour> {
  view = View(camera, width, height)
  haze = Haze(sky)
  var pixels = List.filled(width * height, sky.colour & 0xff_ffff)
  var depths = List.filled(width * height, 0)
  var layers = List<Layer>()

  for object in objects {
    axes = axes_of(object.pose)
    for triangle in object.mesh.triangles {
      vertices = map_three(triangle, at => object.mesh.vertices[at])
      offsets = map_three(
        vertices,
        it => view.offset_of(at_size(it.position, object.size), object.pose.position, axes),
      )
      points = map_three(offsets, offset => view.to_clip(offset))
      var clipper = Clipper(), corners = List<Point>()
      clipper.add_outline(points, view, edit corners)

      plane = DepthPlane(offsets, view)
      surface = Surface(vertices, offsets, object.texture, view)
      (left, right) = extent(corners.map(corner => Int(corner.x)), width)
      (top, bottom) = extent(corners.map(corner => Int(corner.y)), height)
      for y in top..bottom {
        for x in left..right {
          turns = winding(corners, x * subpixels, y * subpixels)
          is_covered = turns > 0 or (turns < 0 and object.sides == :both)
          if not is_covered { continue }

          (pixel, depth) = (y * width + x, plane.at(x, y))
          if depth <= depths[pixel] { continue }

          if object.opacity == 256 and not object.texture.is_see_through() {
            depths[pixel] = depth
            pixels[pixel] = surface.fragment_at(x, y, depth, object.texture, haze).colour(haze)
          } else {
            tint = surface.tint_at(x, y, depth, object.texture, haze).faded(object.opacity)
            layers.push(Layer { pixel, depth, order: layers.size, tint })
          }
        }
      }
    }
  }

  // A layer that ties with a solid surface is only in the list if it came first.
  layers.retain(layer => layer.depth >= depths[layer.pixel])
  layers.sort_by(layer => (layer.pixel, layer.depth, -layer.order))
  for stack in layers.chunks_by(layer => layer.pixel) {
    pixels[stack[0].pixel] = mixed(stack, pixels[stack[0].pixel])
  }

  pixels
}

// Multiplies by the size over 256, and rounds to the nearest unit. Halves go up.
fn at_size(position: Position, size: Int) -> SizedPosition {
  [x, y, z] = map_three([position.x, position.y, position.z], part => {
    exact = Int(part) * size
    exact.floor_div(256) + Int(exact.floor_mod(256) >= 128)
  })

  SizedPosition { x, y, z }
}

// Takes the layers from far to near. A channel is kept to the same precision as an opacity.
fn mixed(stack: [Layer], behind: Colour) -> Colour {
  var colour: Colour = 0
  for shift in [0, 8, 16] {
    var channel = Int((behind >> shift) & 255) * solid
    for layer in stack {
      (own, opacity) = (Int((layer.tint.colour >> shift) & 255) * solid, Int(layer.tint.opacity))
      channel = (own * opacity + channel * (solid - opacity) + solid / 2) / solid
    }

    colour |= u32((channel + solid / 2) / solid) << shift
  }

  colour
}

// The columns or rows that are worth trying, with some to spare.
fn extent(places: [Int], size: Side) -> (Int, Int) {
  low = places.min() else return (0, 0)
  high = places.max() else return (0, 0)
  (max(low / subpixels - 1, 0), min(high / subpixels + 2, size))
}

// Counts the edges at or to the left of a point: 1 for each that runs down, and -1 for up.
fn winding(corners: [Point], x: Int, y: Int) -> Int {
  var turns = 0
  for i, from in corners {
    to = corners[(i + 1) % corners.size]
    side = (x - from.x) * (to.y - from.y) - (y - from.y) * (to.x - from.x)
    if from.y <= y < to.y and side >= 0 { turns += 1 }
    if to.y <= y < from.y and side <= 0 { turns -= 1 }
  }

  turns
}
