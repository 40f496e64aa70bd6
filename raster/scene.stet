// What the shader knows about a tile.

import ./depth_buffer { first_rank }
import ./grid { Tile }
import ./mesh { Object }
import ./rows { BlockLane, Lane, lanes }
import ./sky { Haze }
import ./surface_row { SurfaceRow }
import ./survey { BlockNumber, Survey, tile_blocks }

pub data Scene {
  area: Tile,
  survey: read Survey,
  surfaces: [SurfaceRow],
  slots: [u16],  // Where each rank's surface is, counting lanes.
  objects: [Object],
  haze: Haze,
}

// Every rank has a surface, and every surface has an object whose texture it can read.
pub spec fn Scene.is_valid(self) -> Bool {
  @survey.single.size + @survey.mixed.size <= tile_blocks
    and @slots.size > first_rank
    and are_surfaces_valid(@surfaces, @slots, @objects)
}

pub spec fn are_surfaces_valid(surfaces: [SurfaceRow], slots: [u16], objects: [Object]) -> Bool {
  (every slot in slots { slot < surfaces.size * lanes }) and every group in surfaces {
    every lane in 0..lanes { group.suits(lane, objects) }
  }
}

// The row and the lane of a pixel's surface.
pub inline fn Scene.surface_at(self, number: BlockNumber, pixel: BlockLane) -> (Int, Lane) {
  proved require @is_valid()
  claim 0 <= result.0 < @surfaces.size and @surfaces[result.0].suits(result.1, @objects)
  claim @surfaces[result.0].objects[result.1] == @object_of(@survey.ranks[number][pixel])

  slot = Int(@slots[@survey.rank_at(number, pixel)])
  (slot / lanes, slot % lanes)
}

pub spec fn Scene.object_of(self, rank: u32) -> Int {
  slot = Int(@slots.get(Int(rank & first_rank)) else 0)
  if slot / lanes < @surfaces.size { @surfaces[slot / lanes].objects[slot % lanes] } else { 0 }
}
