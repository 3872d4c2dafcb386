// The ship itself: the glass dome, the hull with its fuel tanks, and the engine.
import browser
import math { pi }
import ../rules/ship { full_tank, max_thrust }
import ./motion { Motion }
import ./paint { Pen, box, disc, glow, line, shape }

pub const half_width = 520.0
pub const dome_height = 480.0
pub const dome_corner = 250.0

const tank_count = 10

// Draws something that's cut off at the glass.
pub fn under_dome(pen: Pen, draw: fn()) {
  pen.save()
  trace_dome(pen, half_width)
  pen.clip()
  draw()
  pen.restore()
}

fn trace_dome(pen: Pen, reach: F64) {
  corner = dome_corner * reach / half_width
  pen.begin_path()
  pen.move_to(-reach, 4)
  pen.ellipse(corner - reach, dome_corner - dome_height, corner, dome_corner, 0, pi, 1.5 * pi)
  pen.ellipse(reach - corner, dome_corner - dome_height, corner, dome_corner, 0, 1.5 * pi, 0)
  pen.line_to(reach, 4)
}

pub fn draw_ribs(pen: Pen) {
  pen.stroke_style = "#e8f3ff24"
  pen.line_width = 2
  for reach in [100.0, 285.0, 430.0] {
    trace_dome(pen, reach)
    pen.stroke()
  }
}

pub fn draw_rim(pen: Pen) {
  trace_dome(pen, half_width)
  for (color, width) in [("#8fc4ff22", 20), ("#4b5680", 9), ("#b9c8ea", 3)] {
    pen.stroke_style = color
    pen.line_width = width
    pen.stroke()
  }

  for side in [-1.0, 1.0] {
    box(pen, "#c9974c", side * half_width - 12.0, -18.0, 24.0, 30.0, radius: 5.0)
  }
}

pub fn draw_body(pen: Pen, fuel: Int) {
  metal = pen.create_linear_gradient(0, 0, 0, 130)
  metal.add_color_stop(0, "#59648f")
  metal.add_color_stop(1, "#262c4c")
  pen.fill_style = metal
  pen.begin_path()
  pen.round_rect(-half_width - 10.0, 0, 2.0 * half_width + 20.0, 130, [0, 0, 50, 125])
  pen.fill()

  for rivet in 0..36 { disc(pen, "#7783b0", -420.0 + 26.0 * F64(rivet), 120.0, 1.6) }
  line(pen, "#c9974c", 5.0, [(-400.0, 91.0), (490.0, 91.0), (525.0, 66.0)])

  // The tanks empty one at a time, and the last is the one beside the engine.
  tanks_left = F64(tank_count * fuel) / F64(full_tank)
  for tank in 0..tank_count {
    x = 390.0 - 89.0 * F64(tank)
    box(pen, "#8793bf", x - 3.0, 76.0, 78.0, 30.0, radius: 15.0)
    box(pen, "#151931", x, 79.0, 72.0, 24.0, radius: 12.0)
    box(
      pen,
      "#ffab4a",
      x + 3.0,
      82.0,
      66.0 * (tanks_left - F64(tank)).clamp(0.0, 1.0),
      18.0,
      radius: 9.0,
    )
    line(pen, "#ffffff55", 2.0, [(x + 13.0, 86.0), (x + 59.0, 86.0)])
  }
}

// The ship flies engine first, so that firing it slows the ship down.
pub fn draw_engine(pen: Pen, motion: Motion, is_warm: Bool) {
  power = motion.tilt / F64(max_thrust)
  if power > 0.01 { draw_flame(pen, power.sqrt(), motion.seconds) }

  // The nozzle is small on a phone, so its glow reaches well beyond it.
  if is_warm { glow(pen, "200 45 30", 0.85, 580.0, 60.0, 125.0) }
  (bell, shade, lip) = if is_warm {
    ("#ad3426", "#84231b", "#c74c32")
  } else {
    ("#6e7aa8", "#4b5680", "#c9974c")
  }

  shape(pen, bell, [
    (545.0, 42.0), (566.0, 22.0), (594.0, 12.0), (594.0, 108.0), (566.0, 98.0), (545.0, 78.0),
  ])
  shape(pen, shade, [(545.0, 66.0), (594.0, 76.0), (594.0, 108.0), (566.0, 98.0), (545.0, 78.0)])
  box(pen, "#3a4269", 520.0, 30.0, 28.0, 60.0, radius: 6.0)
  box(pen, lip, 590.0, 8.0, 9.0, 104.0, radius: 4.0)
}

fn draw_flame(pen: Pen, power: F64, seconds: F64) {
  glow(pen, "255 150 60", 0.85 * power, 620.0, 60.0, 270.0)
  for layer, color in ["#ff6a3cbb", "#ffb347", "#fff6d8"] {
    size = power * (1.0 - 0.28 * F64(layer))
    length = size * (250.0 + 16.0 * (seconds * 31.0 + 2.0 * F64(layer)).sin())
    pen.fill_style = color
    pen.begin_path()
    pen.move_to(596, 60.0 - 46.0 * size)
    pen.quadratic_curve_to(596.0 + 0.35 * length, 60.0 - 60.0 * size, 596.0 + length, 60)
    pen.quadratic_curve_to(596.0 + 0.35 * length, 60.0 + 60.0 * size, 596, 60.0 + 46.0 * size)
    pen.fill()
  }
}
