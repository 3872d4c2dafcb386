// Draws the houses.
import browser
import ../rules/village { House, Village }
import ./motion { Motion }
import ./paint { Pen, Point, box, disc, line, scatter, shape, upright }
import ./skyline { Site, sites_of }

const wall_colors = [
  "#f6e7c8", "#f0b8a0", "#f4d58a", "#c4dcc8", "#fbf3e2", "#b9cfe6", "#e8c1cf", "#f3c98f",
]

const roof_colors = ["#b9503c", "#47627f", "#cf7a3e", "#6f4a68", "#3f7a70"]
const timber = "#63432f"

// A new house takes this many weeks to rise.
const raising_weeks = 6.0

// A later house is drawn first, so that its footing is hidden behind the roof below.
pub fn draw(pen: Pen, village: Village, motion: Motion, is_over: Bool) {
  sites = sites_of(village.houses)
  for index, site in reverse sites {
    house = village.houses[index]
    is_on_top = village.is_on_top(index)
    if is_on_top { draw_smoke(pen, site, index, motion) }
    upright(pen, site.x, site.y, site.lean, () => {
      pen.scale(1, share_raised(house, motion.week, is_over))
      draw_walls(pen, site, index)
      draw_openings(pen, site, index)
      if is_on_top { draw_gable(pen, site, index, motion) } else { draw_eaves(pen, site, index) }
    })
  }
}

// Which house `draw` leaves in front at a point of the scene. The street hides what's below it.
pub fn house_at(point: Point, village: Village, motion: Motion, is_over: Bool) -> Int? {
  if point.1 > 0.0 { return none }
  for index, site in sites_of(village.houses) {
    raised = share_raised(village.houses[index], motion.week, is_over)
    if site.covers(point, village.is_on_top(index), raised) { return index }
  }

  none
}

pub fn draw_outline(pen: Pen, site: Site) {
  upright(pen, site.x, site.y, site.lean, () => {
    pen.stroke_style = "#ffffff"
    pen.line_width = 4
    pen.stroke_rect(-site.width / 2.0, -site.height, site.width, site.height)
  })
}

fn share_raised(house: House, week: F64, is_over: Bool) -> F64 {
  if house.built == 0 or is_over { return 1.0 }
  ((week + 1.0 - F64(house.built)) / raising_weeks).clamp(0.01, 1.0).sqrt()
}

fn draw_walls(pen: Pen, site: Site, index: Int) {
  (half, top) = (site.width / 2.0, -site.height)
  shape(pen, if site.story == 0 { "#8d8578" } else { timber }, site.footing())
  shape(pen, wall_colors[index % wall_colors.size], site.walls())
  box(pen, "#3a20401f", -half, top, 9.0, site.height)
  box(pen, "#3a20402b", -half, top, site.width, 8.0)
  line(pen, timber, 2.2, [(-half, top), (-half, 0.0), (half, 0.0), (half, top)])
  if site.story > 0 and scatter(index, 13) < 0.55 {
    rail = 0.26 * top
    line(pen, timber, 1.5, [
      (-half, rail),
      (half, rail),
      (half / 2.0, 0.0),
      (0.0, rail),
      (-half / 2.0, 0.0),
      (-half, rail),
    ])
  }
}

fn draw_openings(pen: Pen, site: Site, index: Int) {
  trim = roof_colors[(index + 2) % roof_colors.size]
  (x, y) = (site.width * (if index % 2 == 0 { 0.22 } else { -0.22 }), -0.56 * site.height)
  if site.story == 0 {
    box(pen, trim, -x - 8.0, -31.0, 16.0, 38.0, radius: 8.0)
    disc(pen, "#ffe08a", 4.0 - x, -13.0, 1.4)
    draw_window(pen, x, y)
  } else if site.width > 56.0 {
    draw_window(pen, x, y)
    draw_window(pen, -x, y)
  } else {
    box(pen, trim, -14.0, y - 8.0, 28.0, 16.0, radius: 1.0)
    draw_window(pen, 0.0, y)
  }
}

fn draw_window(pen: Pen, x: F64, y: F64) {
  box(pen, timber, x - 7.5, y - 8.5, 15.0, 17.0, radius: 2.0)
  pen.fill_style = "#ffdf82"
  for (left, top) in [(-5.7, -6.7), (0.7, -6.7), (-5.7, 0.7), (0.7, 0.7)] {
    pen.fill_rect(x + left, y + top, 5, 6)
  }
}

fn draw_eaves(pen: Pen, site: Site, index: Int) {
  shape(pen, roof_colors[index % roof_colors.size], site.eaves())
}

fn draw_gable(pen: Pen, site: Site, index: Int, motion: Motion) {
  (half, top) = (site.width / 2.0, -site.height)
  [left, peak, right] = site.gable()
  shape(pen, "#8a5a48", site.chimney())
  shape(pen, roof_colors[index % roof_colors.size], [left, peak, right])
  shape(pen, "#20103026", [left, peak, (-0.3 * half, top + 3.0)])
  disc(pen, "#ffdf82", 0.0, top - 0.3 * half, 3.4)
  line(pen, "rgb(255 255 255 / {motion.share_of(:winter)})", 4.0, [left, peak, right])
}

// Smoke rises straight up for the present tilt, whichever way its chimney points.
fn draw_smoke(pen: Pen, site: Site, index: Int, motion: Motion) {
  (x, y) = site.point(site.width / 4.0, site.height + site.width / 2.0)
  upright(pen, x, y, motion.tilt, () => {
    for puff in 0..6 {
      age = (0.3 * motion.seconds + F64(puff) / 6.0 + scatter(index, 14)).floor_mod(1.0)
      wander = 3.0 * (7.0 * age + F64(index)).sin()
      disc(pen, "rgb(255 250 240 / {0.45 * (1.0 - age)})", wander, -58.0 * age, 2.5 + 7.0 * age)
    }
  })
}
