// Numbers the patches of all the objects, one object after another, so that threads can take equal
// shares of them however large or small the objects are.

import ./mesh { Object }

pub type Numbering { starts: List<Size> = [], pub readonly total: Size = 0 }

pub fn Numbering.new() -> Numbering { Numbering {} }

pub spec fn Numbering.is_for(self, objects: [Object]) -> Bool {
  are_numbered(@starts, @total, objects, objects.size)
}

spec fn are_numbered(starts: [Size], total: Int, objects: [Object], count: Int) -> Bool {
  starts.size == count
    and count <= objects.size
    and (if count == 0 { total == 0 } else { starts[0] == 0 })
    and every k in 0..count {
      starts[k] + objects[k].mesh.patches.size == if k + 1 < count { starts[k + 1] } else { total }
    }
}

pub fn Numbering.reset(edit self, objects: [Object]) {
  claim @is_for(objects)

  @starts.clear()
  @total = 0
  for object in objects {
    @starts.push(@total)
    @total = Size.of(@total + object.mesh.patches.size) else too_many_patches()
  }
}

pub fn too_many_patches() -> never { panic("a frame has no more than 2^56 patches") }

// Calls visit(object, first, end) with the part of each object that's among the patches from..to.
pub inline fn Numbering.each_part(self, from: Int, to: Int, visit: fn(Int, Int, Int)) {
  if from >= to { return }

  for object in @starts.partition_point(start => start <= from) - 1..@starts.size {
    start = @starts[object]
    if start >= to { break }
    next = if object + 1 < @starts.size { @starts[object + 1] } else { @total }
    visit(object, max(from, start) - start, min(to, next) - start)
  }
}
