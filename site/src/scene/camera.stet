// Fits the ship to the canvas. In the scene, (0, 0) is the middle of the street, y grows downward,
// and the engine and the new sun are to the right.
import browser
import ./paint { Pen, Point }

const focus_x = 70.0
const focus_y = -180.0
const view_width = 1270.0
const view_height = 690.0

// A ship that's turned needs this much more height for each degree.
const height_per_degree = 11.5

// The size is the canvas's, in CSS pixels, and `roll` turns the scene clockwise, in degrees.
pub data Camera { width: F64, height: F64, roll: F64 = 0.0 }

fn Camera.zoom(self) -> F64 {
  min(@width / view_width, @height / (view_height + height_per_degree * @roll))
}

pub fn Camera.aim(self, pen: Pen) {
  pen.translate(@width / 2.0, @height / 2.0)
  pen.scale(@zoom(), @zoom())
  pen.rotate(@roll.to_radians())
  pen.translate(-focus_x, -focus_y)
}

// The point of the scene that a pixel of the canvas shows. This undoes `aim`.
pub fn Camera.point_under(self, pixel: Point) -> Point {
  x = (pixel.0 - @width / 2.0) / @zoom()
  y = (pixel.1 - @height / 2.0) / @zoom()
  (sine, cosine) = (@roll.to_radians().sin(), @roll.to_radians().cos())
  (focus_x + x * cosine + y * sine, focus_y - x * sine + y * cosine)
}

test "a rolled camera finds what's under a pixel" {
  (x, y) = Camera { width: 635.0, height: 2000.0, roll: 30.0 }.point_under((317.5, 1050.0))
  expect x.is_near(70.0 + 50.0, 0.01) and y.is_near(-180.0 + 86.6, 0.01)
}
