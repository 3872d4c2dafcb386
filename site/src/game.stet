// The game that's being played: its clock, and when it's saved and started over.
import storage
import widgets/toasts
import ./current
import ./grips
import ./keeping
import ./logbook
import ./old_tabs
import ./on_show
import ./rules/village_number { VillageNumber }

const week_ms = 70.0

// Once the engine has nothing more to do, the years pass this many times faster.
const haste = 6.0

// A hidden or stalled tab gets no frames, and mustn't skip a harvest when it comes back.
pub const longest_frame_ms = 250.0

pub type Phase = waiting | flying | paused | ended

pub var phase = Phase.waiting

// How much of the latest week has been shown, from 0 to 1.
var week_part = 0.0

pub live is_hurrying = @phase == :flying and not current.voyage.ship.can_burn()

// How far the clock has got, in weeks.
pub live now = max(F64(current.voyage.ship.week - 1) + @week_part, 0.0)

// Sets the clock going, or returns false if it can't go now.
pub fn start() -> Bool {
  claim if on_show.entry is not none { @phase == old @phase }

  if @phase == :ended or on_show.entry is not none { return false }
  @phase = :flying
  true
}

pub fn pause() {
  claim if old @phase == :flying { grips.holding.is_empty() and not grips.has_fresh_press }
  claim @phase != :flying and current.voyage == old current.voyage

  if @phase == :flying { stop(:paused) }
}

pub fn toggle_pause() {
  claim if on_show.entry is not none { @phase != :flying }

  if @phase == :paused { _ = start() } else { pause() }
}

// Gives up a voyage, which app.stet only allows once the player has agreed.
pub fn abandon(village: VillageNumber?) { start_over(village) }

pub fn fly_again(village: VillageNumber?) {
  spec ship = old current.voyage.ship
  claim if ship.week > 0 and ship.is_under_way() {
    current.voyage == old current.voyage
  } else {
    current.voyage.presses.is_empty() and (village is none or current.voyage.number == village)
  }

  if not current.voyage.ship.is_in_mid_flight() { start_over(village) }
}

fn start_over(village: VillageNumber?) {
  current.begin_anew(village)
  keeping.keep()
  on_show.close_entry()
  come_to_rest()
}

// Takes up the voyage that was kept, or else keeps the new one.
pub fn open() {
  finding = keeping.follow()
  if finding == :taken_up { come_to_rest() } else { keeping.keep() }
  logbook.bring_up_to_date()
  if finding == :damaged {
    toasts.show("Your voyage couldn't be read, so this is a new one.", kind: :warning, duration: 0s)
  }
}

// Stops at wherever another tab has left the voyage. A tab that was frozen has heard nothing, so
// this also comes before each week, and before starting over.
pub fn catch_up() {
  if keeping.follow() == :taken_up { come_to_rest() }
}

live other_tabs = storage.watch(keeping.storage_key, on.outside_change: catch_up())

task catch_up_on_return {
  loop {
    await Window.wait_for(["focus", "visibilitychange", "pageshow"])
    catch_up()
    logbook.catch_up()
  }
}

// A voyage that's new to this tab is stopped, with the button let go.
fn come_to_rest() {
  ship = current.voyage.ship
  stop(if not ship.is_under_way() { :ended } else if ship.week == 0 { :waiting } else { :paused })
  @week_part = 0.0
  on_show.count_leap()
}

fn stop(next: Phase) {
  @phase = next
  grips.release_all()
}

task fly {
  run while @phase == :flying

  var last_frame = await Window.next_frame()
  loop {
    frame = await Window.next_frame()
    weeks = min(frame - last_frame, longest_frame_ms) / week_ms
    pass_time(if @is_hurrying { weeks * haste } else { weeks })
    last_frame = frame
  }
}

fn pass_time(weeks: F64) {
  @week_part += weeks
  if @week_part >= 1.0 { catch_up() }
  while @week_part >= 1.0 and @phase == :flying {
    @week_part -= 1.0
    current.pass_week(grips.is_held or grips.has_fresh_press)
    grips.end_week()
    keeping.keep()
    if keeping.is_kept { old_tabs.shut_out() }
    if not current.voyage.ship.is_under_way() {
      stop(:ended)
      logbook.bring_up_to_date()
    }
  }
}

// A key that's let go in another window is never reported, so leaving has to stop the engine.
task pause_when_away {
  loop {
    await Window.wait_for(["blur", "visibilitychange"])
    pause()
  }
}
