// The surfaces of the shapes that are seen in a tile. No other shape gets one.

import ./depth_buffer { first_rank }
import ./mesh { Object }
import ./pose { axes_of }
import ./rows { Lane, lanes }
import ./scene { are_surfaces_valid }
import ./shape_row { ShapeRow, are_triangles }
import ./surface { Surface }
import ./surface_row { SeenRow, SurfaceRow }
import ./survey { Survey }
import ./triple { map_three }
import ./view { View }

pub type Palette {
  seen: List<u16> = [],  // Positions among the tile's shapes.
  sources: List<SeenRow> = [],
  pub readonly surfaces: List<SurfaceRow> = [surface_row.blank],    // The first row is the sky's.
  pub readonly slots: [u16; first_rank + 1] = [0; first_rank + 1],  // As in `Scene`.
}

// This holds for spare lanes too, and for what's left from the frame's earlier tiles.
pub spec fn Palette.suits(self, objects: [Object]) -> Bool {
  are_surfaces_valid(@surfaces, @slots, objects) and do_sources_suit(@sources, objects)
}

spec fn do_sources_suit(sources: [SeenRow], objects: [Object]) -> Bool {
  every source in sources {
    every lane in 0..lanes { source.suits(lane, objects) }
  }
}

pub inline fn Palette.new() -> Palette { Palette {} }

pub inline fn Palette.reserve(edit self, shapes: Size) {
  @sources.reserve(shapes / lanes)
  @surfaces.reserve(shapes / lanes)
}

pub fn Palette.set_up(
  edit self,
  shapes: [ShapeRow],
  shape_count: Size,
  edit survey: Survey,
  objects: [Object],
  view: View,
) {
  require shape_count <= first_rank
  proved require objects.size > 0, @suits(objects), are_triangles(shapes, shape_count, objects)
  claim @suits(objects)

  @seen.grow_to(shape_count, 0)
  var count = 0
  for k in 0..shape_count {
    invariant 0 <= count <= k and every slot in 0..count { @seen[slot] < shape_count }

    @seen[count] = u16(k)
    count += Int(survey.take_seen(first_rank - k))
  }

  @sources.grow_to(count.ceil_div(lanes), surface_row.unseen)
  @surfaces.grow_to(count.ceil_div(lanes) + 1, surface_row.blank)
  for slot, k in @seen[..count] {
    invariant @suits(objects)
    invariant every done in 0..slot {
      @sources[done / lanes].shapes.is_triangle(done % lanes, objects)
    }

    @slots[first_rank - k] = u16(lanes + slot)
    @sources[slot / lanes].set(slot % lanes, shapes[k / lanes], k % lanes, objects)
  }

  for group in 0..count.ceil_div(lanes) {
    prove every lane in 0..min(count - group * lanes, lanes) {
      @sources[group].shapes.is_triangle(lane, objects)
    } by {
      slot = group * lanes + lane
      prove @sources[slot / lanes].shapes.is_triangle(slot % lanes, objects)
    }

    set_surfaces(
      edit @surfaces[group + 1],
      @sources[group],
      min(count - group * lanes, lanes),
      objects,
      view,
    )
  }
}

// Only the first `count` lanes are wanted.
fn set_surfaces(
  edit surfaces: SurfaceRow,
  source: SeenRow,
  count: Int,
  objects: [Object],
  view: View,
) {
  require 0 <= count <= lanes
  proved require every lane in 0..count { source.shapes.is_triangle(lane, objects) }
  proved require every lane in 0..lanes { source.suits(lane, objects) }
  claim every lane in 0..lanes { surfaces.suits(lane, objects) }

  exact = surfaces.set_all(source, view)
  if ~exact & ((u32(1) << count) - 1) == 0 { return }

  for lane in 0..count {
    if (exact >> lane) & 1 == 1 { continue }
    object = source.shapes.objects[lane]
    surfaces.set(
      lane,
      surface_of(source.shapes, lane, objects, view),
      objects[object].texture,
      object,
    )
  }
}

// By the plain arithmetic.
pub fn surface_of(shapes: ShapeRow, lane: Lane, objects: [Object], view: View) -> Surface {
  proved require shapes.is_triangle(lane, objects)

  object = objects[shapes.objects[lane]]
  vertices = object.mesh.vertices_of(shapes.triangles[lane])
  offsets = object.offsets_of(map_three(vertices, it => it.position), axes_of(object.pose), view)
  Surface(vertices, offsets, object.texture, view)
}
