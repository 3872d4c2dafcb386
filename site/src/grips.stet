// Whatever is holding the engine's button down.
import ./clock
import ./on_show

// The engine burns until the last of these lets go. A bare click is one with no press before it.
pub type Grip = key(Text) | pointer(Int) | bare_click

pub var holding: List<Grip> = []

// A tap can begin and end between two weeks, and still counts for the second.
pub var has_fresh_press = false

pub live is_held = not @holding.is_empty()
pub live is_held_by_click = @holding.has(:bare_click)

// Pressing the button also starts the voyage, or takes it up again.
pub fn hold(grip: Grip) {
  // A real press takes over from a bare click, so that the burn ends when the press does.
  claim if old clock.phase != :ended and on_show.entry is none {
    @holding.has(:bare_click) == (grip == :bare_click)
  }

  claim if on_show.entry is not none { clock.phase == old clock.phase }

  if not clock.start() { return }
  @has_fresh_press = true
  release(:bare_click)
  if not @holding.has(grip) { @holding.push(grip) }
}

pub fn release(grip: Grip) {
  claim every other: Grip {
    @holding.has(other) == (other != grip and (old @holding).has(other))
  }

  @holding.retain(other => other != grip)
}

// One bare click holds the button down, and the next lets go. During a real press it does nothing.
pub fn click_bare() {
  if @is_held { release(:bare_click) } else { hold(:bare_click) }
}

// A tap counts for just one week.
pub fn end_week() { @has_fresh_press = false }

pub fn release_all() {
  @holding = []
  @has_fresh_press = false
}
