import ./hull { dome_corner, dome_height, half_width }

fn is_under_dome(point: Point) -> Bool {
  past_side = max(point.0.abs() - (half_width - dome_corner), 0.0)
  past_top = max(-point.1 - (dome_height - dome_corner), 0.0)
  point.1 <= 0.0 and past_side.hypot(past_top) <= dome_corner
}

test "no edge of the canvas cuts the dome, whatever its shape and however the camera rolls" {
  (width, height) = (each(300.0, 430.0, 930.0), each(130.0, 200.0, 570.0))
  camera = Camera { width, height, roll: each(0.0, 4.0, 15.0, 30.0) }
  expect is_under_dome(camera.point_under((width / 2.0, height / 2.0)))
  for step in 0..=100 {
    (x, y) = (width * F64(step) / 100.0, height * F64(step) / 100.0)
    for pixel in [(x, 0.0), (x, height), (0.0, y), (width, y)] {
      expect not is_under_dome(camera.point_under(pixel))
    }
  }
}
