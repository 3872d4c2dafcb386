// The one control that matters.
import icons { Icon }
import ../current
import ../game

live words = if not game.can_burn {
  (
    if current.voyage.ship.is_slow_enough() { "Braking done" } else { "Tank empty" },
    "The years fly by",
  )
} else if game.is_held {
  ("Burning", "Let go to level out")
} else {
  ("Hold to burn", "or hold Space")
}

pub view BurnButton() {
  <button
    id="burn"
    class="burn"
    aria-pressed={game.is_held and game.can_burn}
    aria-disabled={not game.can_burn}
    on.pointerdown={if event.button == 0 { game.hold(:pointer(event.id)) }}
    // With this handler, the button follows a pointer that slides off it, and hears it let go.
    on.pointermove={}
    on.pointerup={game.release(:pointer(event.id))}
    on.pointercancel={game.release(:pointer(event.id))}
    on.keydown.enter={if not event.repeat { game.hold(:key(event.key)) }}
    on.contextmenu.prevent={}
  >
    <Icon name={icons.flame}/>
    <strong>{@words.0}</strong>
    <small>{@words.1}</small>
  </button>
}
