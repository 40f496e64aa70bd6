// Compares the largest image with the plain drawing, and then textures from the largest that lanes
// read up to 2^30 texels. It does both with see-through things too, and the first with sizes.
// slow/largest.sh runs this.

import countryside { Camera, Mesh, Object, Pose, Position, Renderer, Side, Sky, Texture, Vertex }
import random
import ./generators { any_cut_out, any_texture }
import ./scenes

fn is_drawn(
  side: Int,
  focal_length: Int,
  textures: [Texture],
  seed: Int,
  kind: scenes.Kind = :solid,
) -> Bool {
  var rng = random.new(seed)
  scenes.compare_framed(side, side, focal_length, textures, edit rng, kind) is some(colours)
    and colours > 1
}

// Whether so many sheets of faint glass that fill an image, in no order, tint every pixel like
// this.
fn are_sheets_mixed(side: Side, count: Int, expected: u32) -> Bool {
  corners = [(-3, -1), (3, -1), (0, 3)].map(((x, z)) => Vertex {
    position: Position { x: i32(x << 20), z: i32(z << 20) },
  })

  (mesh, texture) = (Mesh(corners, [[0, 1, 2]]), Texture.see_through(1, 1, [0x01_ff_ff_ff]))
  var objects = List<Object>(), renderer = Renderer(side, side)
  for k in 0..count {
    pose = Pose { position: Position { y: i32(1000 + k * 7919 % count) } }
    objects.push(Object { mesh, texture, pose, opacity: if count == 1 { 256 } else { 1 } })
  }

  renderer.draw(Camera { pose: Pose {}, focal_length: side }, Sky { colour: 0 }, objects)
  renderer.pixels.all(pixel => pixel == expected)
}

fn main() -> u8 {
  var rng = random.new(1)
  paints = [any_texture(edit rng, 11, 11)]
  for kind in [scenes.Kind.solid, :resized] {
    if not is_drawn(16_384, 65_536, paints, 1, kind) {
      Log.line("the largest {kind} image is blank, or differs from the plain drawing")
      return 1
    }
  }

  for (width_bits, height_bits) in [(12, 12), (13, 13), (16, 13), (13, 16), (16, 14)] {
    textures = [any_texture(edit rng, width_bits, height_bits)]
    for seed in 0..40 {
      if not is_drawn(512, 512, textures, seed) {
        Log.line("scene {seed} with 2^{width_bits} by 2^{height_bits} texels is blank, or differs")
        return 1
      }
    }
  }

  // 255 * (1 - (1 - 1 / 65,280)^100,000) is 199.9.
  if not (are_sheets_mixed(16_384, 1, 0x01_01_01) and are_sheets_mixed(64, 100_000, 0xc8_c8_c8)) {
    Log.line("the largest image, or the one with the most layers, isn't tinted as it should be")
    return 1
  }

  for (width_bits, height_bits) in [(12, 12), (13, 16), (16, 14)] {
    textures = [any_cut_out(edit rng, width_bits, height_bits)]
    for seed in 0..40 {
      if not is_drawn(512, 512, textures, seed) {
        Log.line(
          "cut-out {seed} with 2^{width_bits} by 2^{height_bits} texels is blank, or differs"
        )
        return 1
      }
    }
  }

  0
}
