// The clock, which passes the voyage's weeks, and what starts and stops it.
import ./current
import ./grips
import ./on_show
import ./syncing

const week_ms = 70.0

// Once the engine has nothing more to do, the years pass this many times faster.
const haste = 6.0

// A hidden or stalled tab gets no frames, and mustn't skip a harvest when it comes back.
pub const longest_frame_ms = 250.0

pub type Phase = waiting | flying | paused | ended

pub var phase = Phase.waiting

// How much of the latest week has been shown, from 0 to 1.
var week_part = 0.0

pub live is_hurrying = @phase == :flying and not current.voyage.ship.can_burn()

// How far the clock has got, in weeks.
pub live now = max(F64(current.voyage.ship.week - 1) + @week_part, 0.0)

// Sets the clock going, or returns false if it can't go now.
pub fn start() -> Bool {
  claim if on_show.entry is not none { @phase == old @phase }

  if @phase == :ended or on_show.entry is not none { return false }
  @phase = :flying
  true
}

pub fn pause() {
  claim if old @phase == :flying { grips.holding.is_empty() and not grips.has_fresh_press }
  claim @phase != :flying and current.voyage == old current.voyage

  if @phase == :flying { stop(:paused) }
}

pub fn toggle_pause() {
  claim if on_show.entry is not none { @phase != :flying }

  if @phase == :paused { _ = start() } else { pause() }
}

// A voyage that's new to this tab is stopped, with the button let go.
pub fn come_to_rest() {
  ship = current.voyage.ship
  stop(if not ship.is_under_way() { :ended } else if ship.week == 0 { :waiting } else { :paused })
  @week_part = 0.0
  on_show.count_leap()
}

fn stop(next: Phase) {
  @phase = next
  grips.release_all()
}

task fly {
  run while @phase == :flying

  var last_frame = await Window.next_frame()
  loop {
    frame = await Window.next_frame()
    weeks = min(frame - last_frame, longest_frame_ms) / week_ms
    pass_time(if @is_hurrying { weeks * haste } else { weeks })
    last_frame = frame
  }
}

fn pass_time(weeks: F64) {
  @week_part += weeks
  if @week_part >= 1.0 { syncing.catch_up() }
  while @week_part >= 1.0 and @phase == :flying {
    @week_part -= 1.0
    current.pass_week(grips.is_held or grips.has_fresh_press)
    grips.end_week()
    syncing.save_week()
    if not current.voyage.ship.is_under_way() { stop(:ended) }
  }
}

// A key that's let go in another window is never reported, so leaving has to stop the engine.
task pause_when_away {
  loop {
    await Window.wait_for(["blur", "visibilitychange"])
    pause()
  }
}
