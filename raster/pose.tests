const east = Axis { x: one, y: 0, z: 0 }
const north = Axis { x: 0, y: one, z: 0 }
const south = Axis { x: 0, y: -one, z: 0 }
const above = Axis { x: 0, y: 0, z: one }
const below = Axis { x: 0, y: 0, z: -one }

expect axes_of(Pose {}) == Axes { right: east, forward: north, up: above }
expect axes_of(Pose { heading: 90 * degree }) == Axes { right: south, forward: east, up: above }
expect axes_of(Pose { pitch: 90 * degree }) == Axes { right: east, forward: above, up: south }
expect axes_of(Pose { roll: 90 * degree }) == Axes { right: below, forward: north, up: east }
expect axes_of(Pose { heading: -270 * degree }) == axes_of(Pose { heading: 90 * degree })

test "sines and cosines are right to eight places" {
  for angle in -360 * degree..=360 * degree by 125 {
    (sine, cosine) = sine_and_cosine(angle)
    radians = (F64(angle) / 1000.0).to_radians()
    expect (F64(sine) / F64(one) - radians.sin()).abs() < 5e-9
    expect (F64(cosine) / F64(one) - radians.cos()).abs() < 5e-9
  }
}

fn dot(a: Axis, b: Axis) -> Int { (a.x * b.x + a.y * b.y + a.z * b.z) / one }

test "the axes are perpendicular and of unit length" (pose: Pose) {
  Axes { right, forward, up } = axes_of(pose)
  for (a, b) in [(right, forward), (forward, up), (up, right)] {
    expect dot(a, b).abs() < 32
    expect (dot(a, a) - one).abs() < 32
  }
}
