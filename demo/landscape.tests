test "the camera skims the ground, and never goes under it" {
  clearances = List.filled_by(101, k => {
    at = camera_at(k * flight_time / 100, 1280).pose.position
    at.z - height_at(at.x, at.y)
  })

  expect clearances.min() == 300
}
