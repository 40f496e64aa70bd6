import random
import ./clip { snap }
import ./outline { Point }
import ./pose { Pose, axes_of }
import ./rows { block_lanes, high_of, low_of }
import ./sizing { natural_size }
import ./triple
import ./view { Camera, close_bits }

test "lanes snap each vertex where the plain code does, and drop only what's off the image" (
  seed: u32,
) {
  var rng = random.new(seed)
  size = 2 << rng.below(31)
  [x, y, z] = triple.map_three([0; 3], _ => block(_ => i32(rng.below(size) - size / 2)))
  patch = Patch { x, y, z, corners: [[0; block_lanes]; 3], first_triangle: 0 }
  origin = Position { x: i32(rng.below(size / 2)), y: i32(rng.below(min(size << 4, 1 << 31))) }
  axes = axes_of(Pose { heading: rng.below(360_000), roll: rng.below(360_000) })
  pose = Pose { heading: rng.below(60_000), pitch: rng.below(9000) }
  camera = Camera {
    pose,
    focal_length: 1 + rng.below(1 << rng.below(17)),
    near: 1 + rng.below(size / 2),
  }

  view = View(camera, 1 + rng.below(16_384), 1 + rng.below(16_384))

  scale = [natural_size, rng.below(65_537) >> rng.below(17)][rng.below(2)]
  placed = place(patch, scale, origin, axes, view)
  for k in 0..block_lanes {
    offset = view.offset_of(sized(patch.vertex(k), scale), origin, axes)
    point = snap(view.to_clip(offset), view)
    if placed is some(found) {
      is_far = max(offset.x.abs(), max(offset.y.abs(), offset.z.abs())) >= 1 << close_bits
      expect ((found.awkward >> k) & 1 == 1) == (is_far or point is none)
      if is_far or point is none { continue }
      expect point == Point { x: low_of(found.points[k]), y: high_of(found.points[k]) }
      expect (low_of(found.grounds[k]), high_of(found.grounds[k]), found.heights[k])
        == (i32(offset.x), i32(offset.y), i32(offset.z))
    } else if point is some(at) {
      expect not (-128 <= at.x <= view.width * subpixels - 128
        and -128 <= at.y <= view.height * subpixels - 128)
    }
  }
}
