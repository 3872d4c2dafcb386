// The pond, seen from the side. Its surface stays level for the tilt, so it climbs the far bank.
import browser
import ../rules/spills { Hazard }
import ./land
import ./motion { Motion }
import ./paint { Pen, disc, line, oval, shape, upright }

pub const near_bank = 322.0
pub const far_bank = 484.0

const middle = 402.0
const resting_level = 7.0

// The y of the water at `x`, under a tilt in degrees.
pub fn surface(x: F64, tilt: F64) -> F64 { resting_level - (x - middle) * tilt.to_radians().tan() }

// The bank is just as high as the rules say that the water may climb.
pub fn crest() -> F64 { surface(far_bank, F64(Hazard.pond.limit)) }

pub fn draw(pen: Pen, motion: Motion) {
  draw_bank(pen, motion)
  pen.save()
  trace_bed(pen)
  pen.stroke_style = "#a08a68"
  pen.line_width = 7
  pen.stroke()
  pen.quadratic_curve_to(middle + 30.0, -2, near_bank, 0)
  pen.fill_style = "#7b7650"
  pen.fill()

  trace_bed(pen)
  pen.line_to(far_bank, -90)
  pen.clip()
  draw_water(pen, motion, "#bfeaf7", 0.0)
  draw_water(pen, motion, "#4aa8dc", 2.5)
  draw_water(pen, motion, "#3689c4", 22.0)
  pen.restore()

  for index, size in [1.2, 0.7, 0.7] {
    x = middle + 14.0 - 19.0 * F64(index) + 1.5 * motion.sway + 5.0 * (0.7 * motion.seconds).sin()
    upright(pen, x, surface(x, motion.sway), motion.sway, () => draw_duck(pen, size))
  }
}

fn trace_bed(pen: Pen) {
  pen.begin_path()
  pen.move_to(near_bank, 1)
  pen.bezier_curve_to(near_bank + 20.0, 66, far_bank - 14.0, 82, far_bank, crest())
}

fn draw_bank(pen: Pen, motion: Motion) {
  top = crest() - 2.0
  for reed in 0..3 {
    height = 24.0 + 7.0 * F64(reed * 2 % 3)
    upright(pen, far_bank + 5.0 + 6.0 * F64(reed), top + 4.0, motion.tilt, () => {
      line(pen, "#3d6e3e", 1.6, [(0.0, 0.0), (0.0, -height)])
      line(pen, "#6b4226", 4.0, [(0.0, 9.0 - height), (0.0, 2.0 - height)])
    })
  }

  slope = [(far_bank, top + 3.0), (far_bank + 14.0, top + 4.0), (far_bank + 30.0, -4.0)]
  shape(pen, "#5b4033", slope + [(far_bank + 30.0, 20.0), (far_bank - 20.0, 20.0)])
  line(pen, land.grass_color(motion), 8.0, slope)
}

fn draw_water(pen: Pen, motion: Motion, color: Str, depth: F64) {
  swell = 0.7 + min(motion.sway_speed.abs() / 20.0, 2.2)
  waves = List.filled_by(28, step => {
    x = near_bank + 6.0 * F64(step)
    (x, surface(x, motion.sway) + depth + swell * (x / 9.0 - 4.0 * motion.seconds).sin())
  })

  shape(pen, color, waves + [(far_bank, 90.0), (near_bank, 90.0)])
}

fn draw_duck(pen: Pen, size: F64) {
  feathers = if size > 1.0 { "#fffaf0" } else { "#ffdf6b" }
  pen.scale(size, size)
  shape(pen, feathers, [(-11.0, -8.0), (0.0, -5.0), (-6.0, 0.0)])
  oval(pen, feathers, 0.0, -2.5, 8.0, 4.5)
  shape(pen, "#f08a2c", [(8.0, -11.5), (13.5, -9.5), (8.0, -8.0)])
  disc(pen, feathers, 5.5, -9.5, 3.8)
  disc(pen, "#2a2030", 6.6, -10.4, 0.8)
}

expect surface(far_bank, 0.0) == surface(near_bank, 0.0)
expect surface(far_bank, 25.0) < crest() < surface(far_bank, 23.0)
