// The villagers, who grow up, marry and grow old in the street.
import browser
import math { pi }
import ../rules/calendar { weeks_per_year }
import ../rules/people { Couple, Person }
import ../rules/spills { is_mopping }
import ../rules/voyage { Voyage }
import ./motion { Motion }
import ./paint { Pen, box, disc, line, scatter, shape, upright }

pub const cake_x = 272.0

const clothes = ["#c2453a", "#31609b", "#e0a030", "#3f8560", "#7d4b8f", "#d9743f", "#2f8c9b"]
const skins = ["#f6d0ac", "#d9a273", "#a96f45", "#744a30"]
const hair_colors = ["#2c2026", "#6b3f22", "#b9652c"]
const flower_colors = ["#ffffff", "#f48fb1", "#ffd95e"]

pub fn draw(pen: Pen, voyage: Voyage, motion: Motion) {
  week = voyage.ship.latest_week()
  draw_arch(pen, motion)
  for index, couple in voyage.couples {
    festivity = festivity_of(couple, motion.week)
    if festivity > 0.0 {
      pen.global_alpha = festivity
      draw_table(pen, motion, not is_mopping(voyage.entries, :cake, week))
      pen.global_alpha = 1
    }

    for side, person in [couple.builder, couple.partner] {
      // Half of the village is indoors, or nobody could see the apples for legs.
      if not person.is_alive(week) or (side == 1 and festivity == 0.0) { continue }
      number = index + 101 * side
      place = cake_x + (if side == 0 { -30.0 } else { 30.0 })
      x = if festivity > 0.0 { place } else { stroll(number, motion.seconds) }
      upright(
        pen,
        x,
        3.0,
        motion.sway,
        () => draw_person(pen, person, number, motion, festivity > 0.0),
      )
    }
  }
}

// This is 1 during a wedding, and fades to 0 in the weeks on each side of it.
fn festivity_of(couple: Couple, week: F64) -> F64 {
  weeks_away = max(F64(couple.wedding.start) - week, week - F64(couple.wedding.end))
  (3.0 - weeks_away / 2.0).clamp(0.0, 1.0)
}

fn stroll(number: Int, seconds: F64) -> F64 {
  home = 570.0 * (0.618 * F64(number)).floor_mod(1.0) - 410.0
  home + 70.0 * (seconds * (0.15 + 0.2 * scatter(number, 16)) + F64(number)).sin()
}

fn draw_person(pen: Pen, person: Person, number: Int, motion: Motion, is_marrying: Bool) {
  age = (motion.week - F64(person.born)) / F64(weeks_per_year)
  size = 0.5 + 0.55 * min(age / 17.0, 1.0)
  pen.scale(size, size)

  stride = if is_marrying { 2.0 } else { 3.5 * (6.0 * motion.seconds + F64(number)).sin() }
  line(pen, "#33283a", 2.4, [(-stride, 0.0), (0.0, -11.0), (stride, 0.0)])

  // Their arms go out for balance when the floor lurches.
  flail = min(motion.sway_speed.abs() / 3.0, 11.0)
  hand_x = 7.0 + 0.5 * flail
  skin = skins[number % skins.size]
  line(pen, skin, 2.2, [(-hand_x, -12.0 - flail), (0.0, -21.0), (hand_x, -12.0 - flail)])
  coat = if is_marrying { "#ffffff" } else { clothes[number % clothes.size] }
  shape(pen, coat, [(-3.6, -22.0), (3.6, -22.0), (6.2, -7.0), (-6.2, -7.0)])
  disc(
    pen,
    if age > 58.0 { "#eeeeee" } else { hair_colors[number % hair_colors.size] },
    0.0,
    -27.5,
    4.9,
  )
  disc(pen, skin, 0.6, -25.6, 3.9)
}

fn draw_arch(pen: Pen, motion: Motion) {
  bow = List.filled_by(13, step => {
    angle = pi * F64(step) / 12.0
    (cake_x - 42.0 * angle.cos(), -56.0 - 38.0 * angle.sin())
  })

  line(pen, "#3d6e3e", 4.0, [(cake_x - 42.0, 0.0)] + bow + [(cake_x + 42.0, 0.0)])
  for step, (x, y) in bow {
    if step % 3 == 0 {
      upright(pen, x, y, 1.2 * motion.sway, () => {
        line(pen, "#63432f", 1.0, [(0.0, 0.0), (0.0, 12.0)])
        box(pen, "#ffcf5e", -3.5, 11.0, 7.0, 9.0, radius: 3.0)
      })
    }

    disc(pen, flower_colors[step % 3], x, y, 3.6)
  }
}

fn draw_table(pen: Pen, motion: Motion, has_cake: Bool) {
  box(pen, "#d96a94", cake_x - 20.0, -17.0, 40.0, 17.0, radius: 2.0)
  if not has_cake { return }
  upright(pen, cake_x, -17.0, -min(2.0 * motion.sway, 12.0), () => {
    for tier in 0..4 {
      (half, top) = (16.0 - 3.6 * F64(tier), -10.0 * F64(tier + 1))
      box(pen, "#fff8ee", -half, top, 2.0 * half, 10.0, radius: 2.0)
      box(pen, "#f48fb1", -half, top, 2.0 * half, 3.0, radius: 1.5)
    }

    disc(pen, "#e03b30", 0.0, -43.0, 3.0)
  })
}
