// The canvas, and the loop that paints it.
import browser
import ../clock
import ../on_show
import ../preferences
import ../rules/calendar { year_of }
import ../rules/village { House, degrees_text }
import ../scene/houses
import ../scene/skyline { sites_of }
import ../scene/camera { Camera }
import ../scene/motion { ease, longest_step }
import ../scene/paint { Pen, Point }
import ../scene/scene { Scene }

// Outside the villagers' view, the camera rolls by this share of the tilt, so that a burn is felt.
const usual_roll = 0.13

var scene = Scene()
var leaps_seen = 0
var roll = 0.0
var pointer: Point? = none
var pointed_house: House? = none

fn animate(canvas: HTMLCanvasElement) {
  pen = canvas.get_context("2d") else return
  var last_frame = await Window.next_frame()
  follow_leaps()
  loop {
    paint_frame(canvas, pen)
    frame = await Window.next_frame()
    follow_leaps()
    seconds = min(frame - last_frame, clock.longest_frame_ms) / 1000.0
    steps = (seconds / longest_step).ceil().to_int_clamped(1, 10)
    for _ in 0..steps { advance(seconds / F64(steps)) }
    last_frame = frame
  }
}

fn wants_calm() -> Bool { Window.matches_media("(prefers-reduced-motion: reduce)") }

// A voyage that's taken up is shown as it stands, without acting out all its spills again.
fn follow_leaps() {
  if @leaps_seen == on_show.leaps { return }
  @leaps_seen = on_show.leaps
  is_new = on_show.voyage.ship.week == 0
  @scene = if is_new { Scene() } else { Scene.settled(on_show.voyage, is_calm: wants_calm()) }
}

fn advance(seconds: F64) {
  is_calm = wants_calm()
  if clock.phase != :paused or on_show.is_from_logbook {
    @scene.advance(on_show.voyage, on_show.now, seconds, is_calm)
  }

  share = if preferences.is_villagers_view { 1.0 } else if is_calm { 0.0 } else { usual_roll }
  @roll = ease(@roll, share * @scene.motion.tilt, 4.0 * seconds)
}

fn paint_frame(canvas: HTMLCanvasElement, pen: Pen) {
  view_from = Camera {
    width: F64(canvas.client_width),
    height: F64(canvas.client_height),
    roll: @roll,
  }

  sharpness = min(window.device_pixel_ratio, 2.0)
  width = (view_from.width * sharpness).to_int_clamped(1, 8192)
  height = (view_from.height * sharpness).to_int_clamped(1, 8192)
  if canvas.width != width { canvas.width = width }
  if canvas.height != height { canvas.height = height }

  pen.clear_rect(0, 0, width, height)
  pen.save()
  pen.scale(sharpness, sharpness)
  view_from.aim(pen)
  @scene.draw(pen, on_show.voyage)
  @pointed_house = outline_pointed_house(pen, view_from)
  pen.restore()
}

// This is asked in every frame, since a burn can roll a house out from under a still pointer.
fn outline_pointed_house(pen: Pen, view_from: Camera) -> House? {
  point = view_from.point_under(try @pointer)
  village = on_show.voyage.village
  index = try houses.house_at(point, village, @scene.motion, not on_show.voyage.ship.is_under_way())
  houses.draw_outline(pen, sites_of(village.houses)[index])
  village.houses[index]
}

pub view Picture() {
  <canvas
    role="img"
    aria-label="A village of {on_show.voyage.village.houses.size} houses under a starship's dome"
    on.mount={await animate(element)}
    on.pointermove={@pointer = (event.x, event.y)}
    on.pointerup={@pointer = (event.x, event.y)}
    on.pointerleave={if not event.touch { @pointer = none }}
  ></canvas>
  if @pointed_house is some(house) { <Plaque house={house}/> }
}

view Plaque(house: House) {
  builder = house.couple.builder

  <p class="plaque">
    if house.built == 0 {
      "{builder.name} built this before the first burn, so it stands straight."
    } else {
      "{builder.name} built this in Year {year_of(house.built - 1)}, after "
      "{builder.age(house.built)} years at an average tilt of {degrees_text(house.lean)}."
    }
  </p>
}
