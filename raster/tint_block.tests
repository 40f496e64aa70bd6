import random
import ./mesh { Vertex }
import ./opacity { mix_tints }
import ./pose { Pose, Position }
import ./sky { Sky }
import ./surface_row { suits_lanes }
import ./view { Camera, Offset, View }

test "lanes weigh two texels as `mix_tints` does" (a: Opacity, b: Opacity, seed: u32) {
  var rng = random.new(seed)
  (first, second) = (block(k => Opacity(a >> (k % 4 * 7))), block(k => Opacity(b >> (k / 4 * 7))))
  of_b = block(_ => u32((rng.below(300) - 20).clamp(0, 255)))
  found = weigh(first, second, block(k => (of_b[k] << 8) | (seed & 0xffff_00ff)))
  for k in 0..block_lanes {
    // Black and white show the share in a channel.
    (black, white) =
      (Tint { colour: 0, opacity: first[k] }, Tint { colour: 255, opacity: second[k] })
    plain = mix_tints(black, white, of_b[k])
    expect found.opacities[k] == plain.opacity
    expect plain.opacity == 0 or colour.mix(0, 255, found.shares[k]) == plain.colour
  }
}

test "lanes take on an ordinary surface, and give its plain tints" {
  var rng = random.new(each(0..40))
  texels = List.filled_by(128, _ => u32(rng.below(1 << 32) >> (8 * rng.below(2))))
  texture = each(Texture.see_through(16, 8, texels), Texture(16, 8, texels))
  haze = Haze(Sky { colour: 0xd0_e0_f0, haze_distance: 20_000 })

  corners = map_three([(-9000, -9000), (9000, -9000), (0, 9000)], ((x, z)) => {
    Offset { x, y: 9000 + rng.below(9000), z }
  })

  vertices = map_three([0; 3], _ => Vertex {
    position: Position {},
    u: i32(rng.below(1 << 21) - (1 << 20)),
    v: i32(rng.below(1 << 21) - (1 << 20)),
    light: u32(rng.below(257)),
  })

  view = View(Camera { pose: Pose {}, focal_length: 100 }, 100, 100)
  surface = Surface(vertices, corners, texture, view)
  expect suits_lanes(surface, texture)

  nearness = [row(k => SurfaceNearness(1 << (34 + k))), row(_ => SurfaceNearness(1 << 36))]
  tints = tints_of(surface, 48, 50, nearness, texture, haze) else panic("lanes refused it")
  for k in 0..block_lanes {
    plain = surface.tint_at(48 + k / 2, 50 + k % 2, nearness[k % 2][k / 2], texture, haze)
    expect tints.at(k) == plain or (plain.opacity == 0 and tints.opacities[k] == 0)
  }
}
