// Fits the ship to the canvas. In the scene, (0, 0) is the middle of the street, y grows downward,
// and the engine and the new sun are to the right.
import browser
import ./paint { Pen }

const focus_x = 70.0
const focus_y = -180.0
const view_width = 1270.0
const view_height = 690.0

// A ship that's turned needs this much more height for each degree.
const height_per_degree = 11.5

// The size is the canvas's, in CSS pixels, and `roll` turns the scene clockwise, in degrees.
pub data Camera { width: F64, height: F64, roll: F64 = 0.0 }

fn Camera.zoom(self) -> F64 {
  min(@width / view_width, @height / (view_height + height_per_degree * @roll))
}

pub fn Camera.aim(self, pen: Pen) {
  pen.translate(@width / 2.0, @height / 2.0)
  pen.scale(@zoom(), @zoom())
  pen.rotate(@roll.to_radians())
  pen.translate(-focus_x, -focus_y)
}
