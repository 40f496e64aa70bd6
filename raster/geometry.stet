// The first stage of a frame, which transforms every vertex once.

import ./clip { outcode, snap }
import ./mesh { Object }
import ./outline { Point }
import ./pose { axes_of }
import ./view { ClipValue, Offset, View }

// A vertex as the camera sees it. It has no point if it has to be clipped.
pub data Placed { offset: Offset, ahead: ClipValue, outcode: u8, point: Point? }

const unused = Placed { offset: Offset { x: 0, y: 0, z: 0 }, ahead: 0, outcode: 0, point: none }

// Numbers the items of all the objects, one object after another, so that threads can take equal
// shares of them however large or small the objects are.
pub type Numbering { starts: List<Size> = [], total: Size = 0 }

fn Numbering.reset(edit self, objects: [Object], count_of: fn(Object) -> Size) {
  @starts.clear()
  @total = 0
  for object in objects {
    @starts.push(@total)
    @total += count_of(object)
  }
}

// Calls visit(object, first, end) with the part of each object that's among the items from..to.
pub fn Numbering.each_part(self, from: Int, to: Int, visit: fn(Int, Int, Int)) {
  if from >= to { return }

  for object in @starts.partition_point(start => start <= from) - 1..@starts.size {
    start = @starts[object]
    if start >= to { break }
    next = if object + 1 < @starts.size { @starts[object + 1] } else { @total }
    visit(object, max(from, start) - start, min(to, next) - start)
  }
}

pub type Geometry {
  pub readonly triangles: Numbering = Numbering {},
  vertices: Numbering = Numbering {},
  placed: List<Placed> = [],
}

pub fn Geometry.new() -> Geometry { Geometry {} }

pub fn Geometry.triangle_count(self) -> Size { @triangles.total }

pub fn Geometry.transform(edit self, objects: [Object], view: View, workers: Int) {
  require workers > 0

  @triangles.reset(objects, object => object.mesh.triangles.size)
  @vertices.reset(objects, object => object.mesh.vertices.size)
  @placed.grow_to(@vertices.total, unused)
  @placed.truncate(@vertices.total)

  numbering = @vertices
  @placed.parallel_chunks(max(numbering.total.ceil_div(workers), 1), (from, edit chunk) => {
    place_vertices(objects, numbering, view, from, edit chunk)
  })
}

fn place_vertices(
  objects: [Object],
  numbering: Numbering,
  view: View,
  from: Int,
  edit chunk: [Placed],
) {
  var next = 0
  numbering.each_part(from, from + chunk.size, (index, first, end) => {
    object = objects[index]
    axes = axes_of(object.pose)
    for vertex in object.mesh.vertices[first..end] {
      offset = view.offset_of(vertex.position, object.pose.position, axes)
      clip = view.to_clip(offset)
      chunk[next] = Placed {
        offset,
        ahead: clip.w,
        outcode: outcode(clip, view.near),
        point: snap(clip, view),
      }

      next += 1
    }
  })
}

// An object's vertices, in its mesh's order, and then those of the later objects.
pub fn Geometry.vertices_from(self, object: Int) -> [Placed] { @placed[@vertices.starts[object]..] }
