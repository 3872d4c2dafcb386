// What's outside: the stars streaming past, and the new sun growing ahead.
import browser
import ../rules/ship { Fate }
import ./motion { Motion }
import ./paint { Pen, disc, glow, line, oval, scatter }

const field_width = 2000.0
const field_height = 1400.0
const star_colors = ["#ffffff", "#b9ccff", "#ffe0b8"]

pub fn draw(pen: Pen, motion: Motion, fate: Fate?) {
  draw_stars(pen, motion)
  left_behind = if fate == :flyby { motion.finale } else { 0.0 }
  draw_sun(
    pen,
    605.0 - 1115.0 * left_behind,
    -370.0 - 90.0 * left_behind,
    motion.progress - 0.3 * left_behind,
  )
  if fate == :orbit { draw_planet(pen, motion.finale) }
}

fn draw_stars(pen: Pen, motion: Motion) {
  for star in 0..260 {
    nearness = scatter(star, 1).powi(3)
    travel = motion.drift * (8.0 + 110.0 * nearness)
    x = (scatter(star, 2) * field_width - travel).floor_mod(field_width) - 930.0
    y = scatter(star, 3) * field_height - 880.0
    streak = 0.1 + 20.0 * nearness * motion.pace.powi(2)
    line(pen, star_colors[star % 3], 0.9 + 1.3 * nearness, [(x, y), (x + streak, y)])
  }
}

fn draw_sun(pen: Pen, x: F64, y: F64, progress: F64) {
  radius = 3.0 + 9.0 * progress + 36.0 * progress.powi(7)
  glow(pen, "255 190 110", 0.9, x, y, 36.0 + 4.5 * radius)
  disc(pen, "#fff4d0", x, y, radius)
}

// The new world rises behind the ship as it settles into orbit.
fn draw_planet(pen: Pen, finale: F64) {
  (x, y, radius) = (-40.0, 1900.0 - 1130.0 * finale, 1090.0)
  pen.save()
  for haze in [5.0, 14.0] { disc(pen, "#8fd0ff44", x, y, radius + haze) }
  disc(pen, "#24639f", x, y, radius)
  pen.clip()
  for patch in 0..320 {
    (left, top) = (2000.0 * scatter(patch, 17) - 1000.0, 900.0 * scatter(patch, 18) - radius)
    size = 16.0 + 44.0 * scatter(patch, 19)
    (color, height) = if patch < 230 { ("#55a070", 0.5) } else { ("#ffffff66", 0.1) }
    oval(pen, color, x + left, y + top, size, size * height)
  }

  pen.restore()
}
