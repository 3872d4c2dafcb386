// The country under the dome: its sky, hills and street, through the seasons.
import browser
import ./hull { dome_height, half_width }
import ./motion { Motion }
import ./paint { Pen, Point, box, disc, glow, line, oval, scatter, shape, upright }
import ../rules/calendar { Season }

// A color for each season, as red, green and blue.
const far_hills = [(132, 178, 160), (122, 172, 148), (176, 166, 136), (178, 194, 204)]
const near_hills = [(116, 172, 112), (98, 158, 98), (170, 150, 88), (186, 206, 204)]
const grass = [(124, 188, 92), (100, 170, 78), (168, 164, 76), (222, 234, 236)]

// Mixes the four seasons' colors for the time of year.
pub fn seasonal(motion: Motion, colors: [(Int, Int, Int)]) -> Text {
  var red = 0.0, green = 0.0, blue = 0.0
  for index, color in colors {
    share = motion.share_of(Season.all[index])
    red += share * F64(color.0)
    green += share * F64(color.1)
    blue += share * F64(color.2)
  }

  "rgb({red.round()} {green.round()} {blue.round()})"
}

pub fn grass_color(motion: Motion) -> Text { seasonal(motion, grass) }

pub fn draw_distance(pen: Pen, motion: Motion) {
  sky = pen.create_linear_gradient(0, -dome_height, 0, 0)
  sky.add_color_stop(0, "#27407e66")
  sky.add_color_stop(0.4, "#4f7fb5dd")
  sky.add_color_stop(0.68, "#a9c3cf")
  sky.add_color_stop(0.88, "#fbdcae")
  pen.fill_style = sky
  pen.fill_rect(-half_width, -dome_height, 2.0 * half_width, dome_height + 4.0)

  shape(pen, seasonal(motion, far_hills), ridge(92.0, 1.0))
  shape(pen, seasonal(motion, near_hills), ridge(52.0, 3.6))
}

fn ridge(height: F64, phase: F64) -> List<Point> {
  var points: List<Point> = [(half_width, 4.0), (-half_width, 4.0)]
  for step in -26..=26 {
    x = F64(step) * half_width / 26.0
    points.push((x, -height * (1.0 + 0.24 * (x / 105.0 + phase).sin() + 0.08 * (x / 47.0).sin())))
  }

  points
}

pub fn draw_street(pen: Pen, motion: Motion) {
  box(pen, "#5b4033", 14.0 - half_width, 0.0, 2.0 * half_width - 22.0, 62.0, radius: 24.0)
  for pebble in 0..60 {
    x = 960.0 * scatter(pebble, 4) - 480.0
    oval(pen, "#735342", x, 26.0 + 28.0 * scatter(pebble, 5), 2.0 + 4.0 * scatter(pebble, 6), 2.2)
  }

  box(pen, grass_color(motion), -half_width, -1.0, 2.0 * half_width, 15.0)
  for cobble in 0..40 {
    color = if cobble % 3 == 0 { "#cdbda3" } else { "#b3a38d" }
    box(pen, color, 14.0 * F64(cobble) - 345.0, -1.0, 13.5, 10.0, radius: 3.0)
  }
}

// When the lamp goes out, the whole country goes dim.
pub fn draw_dusk(pen: Pen, motion: Motion) {
  if motion.daylight == 1.0 { return }
  shade = "rgb(8 10 40 / {0.62 * (1.0 - motion.daylight)})"
  box(pen, shade, -half_width, -dome_height, 2.0 * half_width, dome_height + 4.0)
}

// Clouds lie level for the tilt, and slide down it.
pub fn draw_clouds(pen: Pen, motion: Motion) {
  for cloud in 0..4 {
    travel = (4.0 * motion.seconds + 150.0 * motion.slide) * (0.7 + scatter(cloud, 9))
    x = (330.0 * F64(cloud) + 60.0 + travel).floor_mod(1240.0) - 620.0
    upright(pen, x, -140.0 - 42.0 * F64(cloud * 3 % 4), motion.tilt, () => {
      pen.fill_style = "#ffffff55"
      pen.begin_path()
      pen.round_rect(-62, -12, 124, 22, [11])
      pen.round_rect(-38, -32, 50, 40, [20])
      pen.round_rect(0, -23, 40, 30, [15])
      pen.fill()
    })
  }
}

// The village's sun hangs on a long chain, which makes it the biggest plumb line aboard.
pub fn draw_lamp(pen: Pen, motion: Motion) {
  upright(pen, 285.0, -dome_height, motion.sway, () => {
    line(pen, "#d8b06a", 2.5, [(0.0, 0.0), (0.0, 140.0)])
    glow(pen, "255 226 150", 0.95 * motion.daylight, 0.0, 166.0, 210.0)
    disc(pen, "#5a5568", 0.0, 166.0, 24.0)
    disc(pen, "rgb(255 247 214 / {motion.daylight})", 0.0, 166.0, 25.0)
    shape(pen, "#c9974c", [(-7.0, 132.0), (7.0, 132.0), (30.0, 154.0), (-30.0, 154.0)])
  })
}

// Petals, leaves and snow all fall along the tilt.
pub fn draw_weather(pen: Pen, motion: Motion) {
  for (season, color, count) in [
    (Season.spring, "#ffd3e2", 26),
    (Season.autumn, "#e8913c", 22),
    (Season.winter, "#ffffff", 80),
  ] {
    if motion.share_of(season) < 0.02 { continue }
    pen.global_alpha = 0.85 * motion.share_of(season)
    for flake in 0..count {
      speed = 50.0 + 60.0 * scatter(flake, 7)
      x = (1040.0 * scatter(flake, count) + speed * motion.slide).floor_mod(2.0 * half_width)
      y = (480.0 * scatter(flake, 8) + speed * motion.seconds).floor_mod(dome_height)
      disc(pen, color, x - half_width, y - dome_height, speed / 45.0)
    }
  }

  pen.global_alpha = 1
}
