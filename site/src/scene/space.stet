// What's outside: the stars streaming past, and the new sun growing ahead.
import ./motion { Motion }
import ./paint { Pen, disc, glow, line, scatter }

const field_width = 2000.0
const field_height = 1400.0
const star_colors = ["#ffffff", "#b9ccff", "#ffe0b8"]

pub fn draw(pen: Pen, motion: Motion) {
  for star in 0..260 {
    nearness = scatter(star, 1).powi(3)
    travel = motion.drift * (8.0 + 110.0 * nearness)
    x = (scatter(star, 2) * field_width - travel).floor_mod(field_width) - 930.0
    y = scatter(star, 3) * field_height - 880.0
    streak = 0.1 + 20.0 * nearness * motion.pace.powi(2)
    line(pen, star_colors[star % 3], 0.9 + 1.3 * nearness, [(x, y), (x + streak, y)])
  }

  radius = 3.0 + 9.0 * motion.progress + 42.0 * motion.progress.powi(7)
  glow(pen, "255 190 110", 0.9, 605.0, -335.0, 36.0 + 4.5 * radius)
  disc(pen, "#fff4d0", 605.0, -335.0, radius)
}
