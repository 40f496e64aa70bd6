// What the shader knows about a tile.

import ./mesh { Object }
import ./outline { Rect }
import ./rows { BlockLane, Lane, lanes }
import ./sky { Haze }
import ./surface_row { SurfaceRow }
import ./survey { BlockNumber, Survey }

pub data Scene {
  area: Rect,
  survey: read Survey,
  surfaces: [SurfaceRow],
  slots: [u16],  // Where each rank's surface is, counting lanes.
  objects: [Object],
  haze: Haze,
}

// The row and the lane of a pixel's surface.
pub inline fn Scene.surface_at(self, number: BlockNumber, pixel: BlockLane) -> (Int, Lane) {
  slot = Int(@slots[@survey.rank_at(number, pixel)])
  (slot / lanes, slot % lanes)
}
