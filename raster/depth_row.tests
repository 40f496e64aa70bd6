import random
import ./depth { DepthPlane }
import ./pose { Pose }
import ./rows { lanes }
import ./samples { any_corners, any_view }
import ./triple { map_three }
import ./view { Camera }

test "each plane that lanes call exact is the plain one" (seed: u32) {
  var rng = random.new(seed)
  (corners, view) =
    (any_corners(edit rng, 1 << rng.below(30), 1 << rng.below(30)), any_view(edit rng))
  found = depth_row(corners, view)
  for k in 0..lanes {
    if (found.exact >> k) & 1 == 0 { continue }
    offsets = map_three(corners, corner => corner.offset(k))
    plain = DepthPlane(offsets, view)
    expect (found.per_column[k], found.per_row[k], found.at_origin[k])
      == (plain.per_column, plain.per_row, plain.at_origin)
    expect far_limit(found.most[k], view) == plain.farthest
    expect near_limit(found.least[k], view) == plain.nearest
  }
}

test "lanes do all of some ordinary triangles" {
  var rng = random.new(1)
  view = View(Camera { pose: Pose { heading: 7000 }, focal_length: 960 }, 1280, 800)
  expect depth_row(any_corners(edit rng, 8_000_000, 40_000), view).exact == 0xff
}
