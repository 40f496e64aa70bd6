import ./pose { degree }

fn view_from(pose: Pose) -> View { View(Camera { pose, focal_length: 1 << 13 }, 640, 480) }

test "clip space runs right, down and ahead" {
  clip = view_from(Pose {}).to_clip(Offset { x: 6, y: 10, z: 4 })
  expect clip == ClipPoint { x: 3 << clip_bits, y: -2 << clip_bits, w: 10 << clip_bits }
}

test "a camera that heads east has the south on its right" {
  clip = view_from(Pose { heading: 90 * degree }).to_clip(Offset { x: 10, y: -6, z: 0 })
  expect clip == ClipPoint { x: 3 << clip_bits, y: 0, w: 10 << clip_bits }
}

test "a quarter turn places a vertex exactly" (
  vertex: SizedPosition,
  origin: Position,
  eye: Position,
) {
  axes = axes_of(Pose { heading: 90 * degree })
  expect view_from(Pose { position: eye }).offset_of(vertex, origin, axes) == Offset {
    x: Int(origin.x) + vertex.y - eye.x,
    y: Int(origin.y) - vertex.x - eye.y,
    z: Int(origin.z) + vertex.z - eye.z,
  }
}
