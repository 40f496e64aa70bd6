expect sized(Position { x: 3, y: -3, z: -1 }, 384) == SizedPosition { x: 5, y: -4, z: -1 }
expect sized(Position { x: 127, y: 128, z: -129 }, 1) == SizedPosition { x: 0, y: 1, z: -1 }

test "the largest size takes the farthest vertex beyond an i32" {
  expect sized(Position { x: i32.min_value(), y: i32.max_value() }, 65_536)
    == SizedPosition { x: -1 << 39, y: (1 << 39) - 256, z: 0 }
}
