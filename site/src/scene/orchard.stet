// The apple trees, and the baskets that fill at harvest.
import browser
import ../rules/calendar { harvest_in, year_of }
import ../rules/spills { is_mopping }
import ../rules/voyage { Voyage }
import ./land { seasonal }
import ./motion { Motion }
import ./paint { Pen, disc, line, scatter, shape, upright }

pub const apple_red = "#e03b30"

// Each tree's x, and its height.
const trees = [(-428.0, 104.0), (-478.0, 70.0), (-378.0, 68.0)]
const deep_leaves = [(96, 160, 92), (52, 122, 70), (150, 128, 52), (168, 190, 196)]
const bright_leaves = [(250, 200, 214), (84, 156, 80), (196, 168, 66), (240, 246, 250)]

pub fn draw(pen: Pen, voyage: Voyage, motion: Motion) {
  week = voyage.ship.latest_week()
  harvest = harvest_in(year_of(week))
  is_lost = week >= harvest.start and is_mopping(voyage.entries, :apples, week)

  // This runs from 0 to 1 over the harvest. The apples swell before it, and are carried off after.
  picked = (motion.week - F64(harvest.start)) / F64(harvest.end - harvest.start)

  // Once the engine has nothing to do the years race by, and the crop would only flicker.
  has_crop = not is_lost and -2.0 < picked < 1.5 and voyage.ship.can_burn()
  for index, (x, height) in trees {
    upright(pen, x, 0.0, -0.35 * motion.sway, () => {
      draw_tree(pen, height, motion)
      if has_crop { draw_fruit(pen, index, height, picked) }
    })

    if has_crop and picked >= 0.0 { draw_basket(pen, x + 20.0, min(picked, 1.0)) }
  }
}

fn draw_tree(pen: Pen, height: F64, motion: Motion) {
  shape(pen, "#63432f", [(-6.5, 3.0), (-3.0, -height), (3.0, -height), (6.5, 3.0)])
  deep = seasonal(motion, deep_leaves)
  for (x, y) in [(-17.0, 6.0), (17.0, 6.0), (0.0, -12.0)] { disc(pen, deep, x, y - height, 22.0) }
  bright = seasonal(motion, bright_leaves)
  for (x, y) in [(-12.0, -1.0), (20.0, 1.0), (4.0, -16.0)] {
    disc(pen, bright, x, y - height, 16.0)
  }
}

fn draw_fruit(pen: Pen, tree: Int, height: F64, picked: F64) {
  for apple in 0..10 {
    if F64(apple) < 10.0 * picked { continue }
    angle = 2.4 * F64(apple + tree)
    reach = 9.5 * F64(apple).sqrt()
    disc(
      pen,
      apple_red,
      reach * angle.cos(),
      0.8 * reach * angle.sin() - height,
      min(2.5 * (picked + 2.0), 4.4),
    )
  }
}

fn draw_basket(pen: Pen, x: F64, fullness: F64) {
  for apple in 0..5 {
    disc(
      pen,
      apple_red,
      x - 8.0 + 4.0 * F64(apple),
      -10.0 - fullness * (6.0 + 6.0 * scatter(apple, 15)),
      4.4,
    )
  }

  shape(pen, "#d0a05a", [(x - 14.0, -16.0), (x + 14.0, -16.0), (x + 10.0, 0.0), (x - 10.0, 0.0)])
  line(pen, "#96692f", 1.5, [(x - 12.0, -9.0), (x + 12.0, -9.0)])
}
