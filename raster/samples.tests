// Generated triangles and views, for the tests of rows.

import random
import ./pose { Pose }
import ./rows { lanes, pair, row }
import ./shape_row { CornerRow }
import ./triple { map_three }
import ./view { Camera, View }

// Triangles that are up to `size` wide, at up to `reach` from the eye.
pub fn any_corners(edit rng: random.Rng, reach: Int, size: Int) -> [CornerRow; 3] {
  [x, y, z] = map_three([0; 3], _ => row(_ => rng.below(2 * reach) - reach))
  map_three([0; 3], _ => CornerRow {
    points: [0; lanes],
    grounds: row(k => pair(x[k] + rng.below(size), y[k] + rng.below(size))),
    heights: row(k => z[k] + rng.below(size)),
  })
}

pub fn any_view(edit rng: random.Rng) -> View {
  pose = Pose { heading: rng.below(360_000), pitch: rng.below(360_000), roll: rng.below(360_000) }
  camera = Camera {
    pose,
    focal_length: 1 + rng.below(1 << rng.below(17)),
    near: 1 << rng.below(31),
  }

  View(camera, 1 + rng.below(16_384), 1 + rng.below(16_384))
}
