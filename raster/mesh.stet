// What a caller gives the package to draw.

must not panic

import ./colour { Share }
import ./outline { Sides }
import ./patch { Patch, patches_of }
import ./pose { Axes, Pose, Position }
import ./sizing { ObjectSize, natural_size, sized }
import ./texture { Texture }
import ./view { Offset, View }

pub data Vertex {
  position: Position,
  u: i32 = 0,          // Across the texture, which repeats every texture_span.
  v: i32 = 0,          // Down the texture.
  light: Share = 256,  // 0 is black, and 256 is the texture's own colour.
}

// The positions of three vertices in their mesh.
pub type Triangle = [u32; 3]

pub type Mesh {
  pub readonly vertices: List<Vertex>,
  pub readonly triangles: List<Triangle>,
  internal readonly patches: List<Patch>,
}
  claim every triangle in @triangles { triangle.all(corner => corner < @vertices.size) }
  claim every patch in @patches { patch.is_among(@triangles.size) }

pub data MissingVertex { triangle: Int }

pub MissingVertex is Shown {
  fn text(self) -> Text {
    "triangle {@triangle} names a vertex that its mesh doesn't have"
  }
}

pub fn Mesh.new(take vertices: List<Vertex>, take triangles: List<Triangle>) -> Mesh
    fails MissingVertex {
  claim succeeds
    == (old triangles).all(triangle => triangle.all(corner => corner < (old vertices).size))

  if triangles.find_where(triangle => not is_within(triangle, vertices.size)) is some(triangle) {
    fail MissingVertex { triangle }
  }

  patches = patches_of(vertices, triangles)
  Mesh { vertices, triangles, patches }
}

fn is_within(triangle: Triangle, vertex_count: Size) -> Bool {
  triangle[0] < vertex_count and triangle[1] < vertex_count and triangle[2] < vertex_count
}

internal inline fn Mesh.vertices_of(self, triangle: Int) -> [Vertex; 3] {
  proved require 0 <= triangle < @triangles.size

  [a, b, c] = @triangles[triangle]
  [@vertices[a], @vertices[b], @vertices[c]]
}

// A mesh in the world. Its own x is to the pose's right, y is forward and z is up.
pub data Object {
  mesh: read Mesh,
  texture: read Texture,
  pose: Pose = Pose {},
  sides: Sides = :both,
  opacity: Share = 256,             // 0 is clear, and 256 leaves the texture as opaque as it is.
  size: ObjectSize = natural_size,  // In 256ths, about the mesh's own origin.
}

pub inline fn Object.is_see_through(self) -> Bool { @opacity < 256 or @texture.is_see_through() }

// Sizes, turns and places three of its mesh's corners. `axes` are those of its pose.
internal inline fn Object.offsets_of(
  self,
  corners: [Position; 3],
  axes: Axes,
  view: View,
) -> [Offset; 3] {
  [
    view.offset_of(sized(corners[0], @size), @pose.position, axes),
    view.offset_of(sized(corners[1], @size), @pose.position, axes),
    view.offset_of(sized(corners[2], @size), @pose.position, axes),
  ]
}
