import random
import test_tabs { BrowserTab, becomes_true, css, open_blank_tab, open_tab, wait }
import ../rules/ship { Ship }
import ../testing/playing { start_burning, wait_weeks }
import ../testing/reading { fuel, is_burning, shown }

with test_tabs

test "the briefest click fires the engine for one week" {
  tab = open_tab("/")
  tab.click(css("#burn"))
  wait(1s)
  expect fuel(tab) == 33_000 - 12
}

test "a pointer that slides off the button still lets go of it" {
  tab = open_tab("/")
  tab.hover(css("#burn"))
  tab.pointer_down()
  tab.point_at(css("h1"), 5.0, 5.0)
  expect is_burning(tab)
  tab.pointer_up()
  expect not is_burning(tab)
}

test "the engine burns until the key and the pointer have both let go" {
  tab = open_tab("/")
  tab.key_down("space")
  tab.click(css("#burn"))
  expect is_burning(tab)
  tab.key_up("space")
  expect not is_burning(tab)
}

test "Enter holds the button while it has the focus" {
  tab = open_tab("/")
  tab.focus(css("#burn"))
  tab.key_down("enter")
  expect is_burning(tab)
  tab.key_up("enter")
  expect not is_burning(tab)
}

test "an interrupted touch lets go" {
  tab = open_blank_tab()
  tab.add_touch_screen()
  tab.visit("/")
  tab.finger_down(css("#burn"), 30.0, 30.0)
  expect is_burning(tab)
  tab.cancel_touch()
  expect not is_burning(tab)
}

test "leaving the tab lets go and stops the clock" {
  tab = open_tab("/")
  start_burning(tab, 3)
  tab.hide()
  tab.show()
  wait(1s)
  expect not is_burning(tab) and fuel(tab) == 33_000 - 22 and shown(tab, "#tilt") == "6°"
}

// A click with no press before it, as voice control or a switch may send.
fn bare_click(tab: BrowserTab) { tab.fire_event(css("#burn"), "click") }

// Starts the voyage with a bare click, and stops between two weeks.
fn start_by_bare_click(tab: BrowserTab, weeks: Int) {
  bare_click(tab)
  wait(55ms)
  wait_weeks(weeks)
}

// Six weeks of burning cost 10 + 2 + 4 + … + 12, and dying away costs 9 + 6 + 3.
fn expect_level_after_six_weeks_burn(tab: BrowserTab) {
  for weeks in [4, 10] {
    wait_weeks(weeks)
    expect shown(tab, "#tilt") == "0°" and fuel(tab) == 32_930 and not is_burning(tab)
  }
}

test "a bare click holds the button down, and the next lets go" {
  tab = open_tab("/")
  start_by_bare_click(tab, 6)
  expect shown(tab, "#tilt") == "12°" and fuel(tab) == 32_948
  expect is_burning(tab) and shown(tab, "#burn small") == "Click again to level out"
  bare_click(tab)
  expect_level_after_six_weeks_burn(tab)
}

test "a pause lets go of a bare click" {
  tab = open_tab("/")
  start_by_bare_click(tab, 6)
  tab.press("p")
  tab.press("p")
  expect_level_after_six_weeks_burn(tab)
}

test "a real press takes over from a bare click" {
  tab = open_tab("/")
  start_by_bare_click(tab, 3)
  tab.key_down("space")
  wait_weeks(3)
  expect shown(tab, "#burn small") == "Let go to level out"
  tab.key_up("space")
  expect_level_after_six_weeks_burn(tab)
}

test "a bare click in the middle of a press doesn't outlast it" {
  tab = open_tab("/")
  tab.hover(css("#burn"))
  tab.pointer_down()
  bare_click(tab)
  expect is_burning(tab)
  tab.pointer_up()
  expect not is_burning(tab)
}

type Press = mouse | finger | space | enter

test "a tap's own click doesn't leave the engine on" {
  tab = open_tab("/")
  tab.focus(css("#burn"))
  match each(Press.all) {
    :mouse => tab.click(css("#burn"))
    :finger => tab.tap(css("#burn"))
    :space => tab.press("space")
    :enter => tab.press("enter")
  }

  wait_weeks(10)
  expect shown(tab, "#tilt") == "0°" and fuel(tab) == 32_988
}

test "an Enter that repeats burns for just as long as it's held" {
  tab = open_tab("/")
  tab.focus(css("#burn"))
  tab.key_down("enter")
  wait(55ms)
  for _ in 0..6 {
    tab.key_repeat("enter")
    wait_weeks(1)
  }

  tab.key_up("enter")
  expect_level_after_six_weeks_burn(tab)
}

test "a new voyage doesn't inherit a bare click, whether the last was abandoned or ended" {
  set_time_limit(3m)
  tab = open_tab("/")
  tab.set_frame_rate(4)
  start_by_bare_click(tab, 6)
  if each(true, false) {
    tab.click("Start over")
    tab.click("Abandon it")
  } else {
    wait_weeks(1750)
    tab.click("New village")
  }

  expect not is_burning(tab) and shown(tab, "#burn small") == "or hold Space"
  bare_click(tab)
  expect is_burning(tab)
}

// `work` begins a press, or ends it if it's down already.
type Move = work(Press) | bare_click | repeat_keys | shift_enter | pause | leave | week

// The button as the player was told that it works.
type Model {
  ship: Ship = Ship(),
  is_flying: Bool = false,
  is_started: Bool = false,
  // A pause lets go of the button, though the player's fingers may stay down.
  down: List<Press> = [],
  holding: List<Press> = [],
  is_clicked_on: Bool = false,
  was_pressed_this_week: Bool = false,
}

fn Model.is_held(self) -> Bool { @is_clicked_on or not @holding.is_empty() }

fn Model.fire(edit self) {
  self = Model { ..self, is_flying: true, is_started: true, was_pressed_this_week: true }
}

fn Model.stop(edit self) {
  self = Model { ship: @ship, is_started: @is_started, down: @down }
}

fn Model.follow(edit self, move: Move) {
  match move {
    :work(press) if @down.has(press) => {
      @down.retain(other => other != press)
      @holding.retain(other => other != press)
    }
    :work(press) => {
      @fire()
      @down.push(press)
      @holding.push(press)
      @is_clicked_on = false
    }
    :bare_click if @is_held() => @is_clicked_on = false
    :bare_click => {
      @fire()
      @is_clicked_on = true
    }
    :pause if not @is_flying => @is_flying = @is_started
    :pause | :leave => @stop()
    :week if @is_flying => {
      @ship = @ship.after_week(@is_held() or @was_pressed_this_week)
      @was_pressed_this_week = false
    }
    :week | :repeat_keys | :shift_enter => {}
  }
}

fn work(tab: BrowserTab, press: Press, is_down: Bool) {
  match press {
    :mouse => if is_down { tab.pointer_up() } else { tab.pointer_down() }
    :finger => if is_down { tab.finger_up() } else { tab.finger_down(css("#burn"), 30.0, 30.0) }
    :space | :enter => if is_down { tab.key_up(press.name) } else { tab.key_down(press.name) }
  }
}

fn make_move(tab: BrowserTab, move: Move, down: [Press]) {
  match move {
    :work(press) => work(tab, press, down.has(press))
    :bare_click => bare_click(tab)
    :repeat_keys => {
      for key in down.filter(press => press is :space | :enter) { tab.key_repeat(key.name) }
    }
    :shift_enter => if not down.has(:enter) { tab.press("shift+enter") }
    :pause => tab.press("p")
    :leave => {
      tab.hide()
      tab.show()
    }
    :week => {
      // The almanac's trace grows by a point each week.
      trace = tab.attribute(css(".almanac polygon"), "points")
      _ = becomes_true(200ms, () => tab.attribute(css(".almanac polygon"), "points") != trace)
    }
  }
}

test "however the button is worked, the engine fires in just the weeks that were asked for" {
  set_time_limit(5m)
  tab = open_tab("/")
  tab.focus(css("#burn"))
  tab.hover(css("#burn"))
  var rng = random.new(each(1, 2)), model = Model {}
  moves = Press.all.map(press => Move.work(press))
    + [Move.bare_click, :bare_click, :repeat_keys, :shift_enter, :pause, :leave, :week, :week]

  for _ in 0..250 {
    // Presses end sooner than they begin, or the button would seldom be free.
    is_ending = not model.down.is_empty() and rng.below(3) == 0
    move = if is_ending { Move.work(model.down[0]) } else { moves[rng.below(moves.size)] }
    make_move(tab, move, model.down)
    model.follow(move)
    expect is_burning(tab) == model.is_held() and fuel(tab) == model.ship.fuel
    expect (shown(tab, "#burn small") == "Click again to level out") == model.is_clicked_on
  }
}
