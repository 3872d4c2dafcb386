// The game that's being played: its clock, and whatever is holding the button down.
import storage
import widgets/toasts
import ./current
import ./keeping
import ./logbook
import ./old_tabs
import ./rules/flight { Flight }
import ./rules/village_number { VillageNumber }
import ./rules/voyage { Voyage }

const week_ms = 70.0

// Once the engine has nothing more to do, the years pass this many times faster.
const haste = 6.0

// A hidden or stalled tab gets no frames, and mustn't skip a harvest when it comes back.
pub const longest_frame_ms = 250.0

pub type Phase = waiting | flying | paused | ended

// The engine burns until the last of these lets go. A bare click is one with no press before it.
pub type Grip = key(Text) | pointer(Int) | bare_click

pub data Opened { id: Text, voyage: Voyage }

pub var phase = Phase.waiting

// The logbook's voyage that's being looked at. The clock can't be started meanwhile.
pub var opened: Opened? = none

// This counts the times that the voyage on show has changed other than by flying a week here.
pub var leaps = 0

// How much of the latest week has been shown, from 0 to 1.
var week_part = 0.0
var grips: List<Grip> = []

// A tap can begin and end between two weeks, and still counts for the second.
var has_fresh_press = false

pub live is_held = not @grips.is_empty()
pub live is_held_by_click = @grips.has(:bare_click)
pub live can_burn = current.voyage.ship.can_burn()
pub live is_hurrying = @phase == :flying and not @can_burn

// How far the clock has got, in weeks.
pub live now = max(F64(current.voyage.ship.week - 1) + @week_part, 0.0)

// Pressing the button also starts the voyage, or takes it up again.
pub fn hold(grip: Grip) {
  // A real press takes over from a bare click, so that the burn ends when the press does.
  claim if old @phase != :ended and @opened is none {
    @grips.has(:bare_click) == (grip == :bare_click)
  }

  claim if @opened is not none { @phase == old @phase }

  if @phase == :ended or @opened is not none { return }
  @phase = :flying
  @has_fresh_press = true
  release(:bare_click)
  if not @grips.has(grip) { @grips.push(grip) }
}

pub fn release(grip: Grip) {
  claim every other: Grip {
    @grips.has(other) == (other != grip and (old @grips).has(other))
  }

  @grips.retain(other => other != grip)
}

// One bare click holds the button down, and the next lets go. During a real press it does nothing.
pub fn click_bare() {
  if @is_held { release(:bare_click) } else { hold(:bare_click) }
}

pub fn pause() {
  claim if old @phase == :flying { @grips.is_empty() and not @has_fresh_press }
  claim @phase != :flying and current.voyage == old current.voyage

  if @phase == :flying { stop(:paused) }
}

pub fn toggle_pause() {
  claim if @opened is not none { @phase != :flying }

  if @phase == :paused and @opened is none { @phase = :flying } else { pause() }
}

pub fn open_entry(flight: Flight) {
  claim @phase != :flying and current.voyage == old current.voyage

  @opened = Opened { id: flight.id, voyage: flight.replay() }
  pause()
  @leaps += 1
}

pub fn close_entry() {
  @opened = none
  @leaps += 1
}

// Gives up a voyage, which app.stet only allows once the player has agreed.
pub fn abandon(village: VillageNumber?) { start_over(village) }

pub fn fly_again(village: VillageNumber?) {
  spec ship = old current.voyage.ship
  claim if ship.week > 0 and ship.is_under_way() {
    current.voyage == old current.voyage
  } else {
    current.voyage.presses.is_empty() and (village is none or current.voyage.number == village)
  }

  if not current.voyage.ship.is_in_mid_flight() { start_over(village) }
}

fn start_over(village: VillageNumber?) {
  current.begin_anew(village)
  keeping.keep()
  close_entry()
  come_to_rest()
}

// Takes up the voyage that was kept, or else keeps the new one.
pub fn open() {
  finding = keeping.follow()
  if finding == :taken_up { come_to_rest() } else { keeping.keep() }
  logbook.bring_up_to_date()
  if finding == :damaged {
    toasts.show("Your voyage couldn't be read, so this is a new one.", kind: :warning, duration: 0s)
  }
}

// Stops at wherever another tab has left the voyage. A tab that was frozen has heard nothing, so
// this also comes before each week, and before starting over.
pub fn catch_up() {
  if keeping.follow() == :taken_up { come_to_rest() }
}

live other_tabs = storage.watch(keeping.storage_key, on.outside_change: catch_up())

task catch_up_on_return {
  loop {
    await Window.wait_for(["focus", "visibilitychange", "pageshow"])
    catch_up()
    logbook.catch_up()
  }
}

// A voyage that's new to this tab is stopped, with the button let go.
fn come_to_rest() {
  ship = current.voyage.ship
  stop(if not ship.is_under_way() { :ended } else if ship.week == 0 { :waiting } else { :paused })
  @week_part = 0.0
  @leaps += 1
}

fn stop(next: Phase) {
  @phase = next
  @grips = []
  @has_fresh_press = false
}

task fly {
  run while @phase == :flying

  var last_frame = await Window.next_frame()
  loop {
    frame = await Window.next_frame()
    weeks = min(frame - last_frame, longest_frame_ms) / week_ms
    pass_time(if @is_hurrying { weeks * haste } else { weeks })
    last_frame = frame
  }
}

fn pass_time(weeks: F64) {
  @week_part += weeks
  if @week_part >= 1.0 { catch_up() }
  while @week_part >= 1.0 and @phase == :flying {
    @week_part -= 1.0
    current.pass_week(@is_held or @has_fresh_press)
    @has_fresh_press = false
    keeping.keep()
    if keeping.is_kept { old_tabs.shut_out() }
    if not current.voyage.ship.is_under_way() {
      stop(:ended)
      logbook.bring_up_to_date()
    }
  }
}

// A key that's let go in another window is never reported, so leaving has to stop the engine.
task pause_when_away {
  loop {
    await Window.wait_for(["blur", "visibilitychange"])
    pause()
  }
}
