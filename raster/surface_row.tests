import random
import ./mesh { Mesh, Vertex }
import ./pose { Position }
import ./samples { any_corners, any_view }
import ./triple { map_three }

// Sets every lane both ways. Returns the bits of those that lanes could do.
fn compare(edit rng: random.Rng, reach: Int, size: Int, spread: Int) -> u32 {
  vertices = List.filled_by(3 * lanes, _ => Vertex {
    position: Position {},
    u: i32(rng.below(spread) - spread / 2),
    v: i32(rng.below(spread) - spread / 2),
    light: u32(rng.below(257)),
  })

  mesh = Mesh(vertices, List.filled_by(lanes, k => map_three([0, 1, 2], at => u32(3 * k + at))))
  texture = Texture(4, 2, List.filled(8, 0))
  corners = any_corners(edit rng, reach, size)
  shapes = ShapeRow { corners, objects: [0; lanes], triangles: row(k => Size(k)) }
  view = any_view(edit rng)

  var seen = unseen, found = blank, plain = blank
  for k in 0..lanes { seen.set(k, shapes, k, [Object { mesh, texture }]) }
  exact = found.set_all(seen, view)
  for k in 0..lanes {
    offsets = map_three(corners, corner => corner.offset(k))
    order = if depth.volume(offsets) < 0 { [0, 2, 1] } else { [0, 1, 2] }
    own = map_three(order, at => vertices[3 * k + at])
    plain.set(k, Surface(own, map_three(order, at => offsets[at]), texture, view), texture, 0)
    if (exact >> k) & 1 == 1 { expect found.lane(k) == plain.lane(k) }
  }

  exact
}

fn SurfaceRow.lane(self, k: Lane) -> List<Int> {
  var all = @planes.flat_map(it => [Int(it.per_column[k]), it.per_row[k], it.at_origin[k]])
  for it in [@skin.u_and_v, @skin.light_steps, @skin.light_and_footprint, @skin.side_bits] {
    all.push(it[k])
  }

  for it in @skin.u_steps[..] + @skin.v_steps { all.push(it[k]) }
  all
}

test "each surface that lanes call exact is the plain one" (seed: u32) {
  var rng = random.new(seed)
  _ = compare(edit rng, 1 << rng.below(30), 1 << rng.below(30), 1 << rng.below(33))
}

test "lanes do all of some ordinary triangles" {
  var rng = random.new(1)
  expect compare(edit rng, 8_000_000, 40_000, 100_000) == 0xff
}
