// The one control that matters.
import browser
import icons { Icon }
import ../current
import ../game

live words = if not game.can_burn {
  (
    if current.voyage.ship.is_slow_enough() { "Braking done" } else { "Tank empty" },
    "The years fly by",
  )
} else if game.is_held_by_click {
  ("Burning", "Click again to level out")
} else if game.is_held {
  ("Burning", "Let go to level out")
} else {
  ("Hold to burn", "or hold Space")
}

// A key's click would look just like a bare one.
fn prevent_click(event: KeyEvent) {
  if event.key is "Enter" | " " { event.prevent_default() }
}

// A mouse sends pointerdown only for its first button, and pointerup for its last. While another is
// down, the left's presses and releases come as moves.
fn follow_left_button(event: PointerEvent) {
  mouse = browser.event_of(event.handle)?.as<MouseEvent>() else return
  is_over = 0.0 <= event.x <= event.width and 0.0 <= event.y <= event.height
  if mouse.buttons & 1 == 0 {
    game.release(:pointer(event.id))
  } else if mouse.button == 0 and is_over {
    // The other button may have been pressed elsewhere, and then nothing is following this pointer.
    document.element("button#burn").set_pointer_capture(event.id)
    game.hold(:pointer(event.id))
  }
}

pub view BurnButton() {
  // A click of the mouse or a finger comes straight after a mouseup, and has a count. Neither sign
  // is enough alone, since a mouseup may bring no click, and a bare click may have a count.
  var is_click_due = false

  <button
    id="burn"
    class="burn"
    aria-pressed={game.is_held and game.can_burn}
    aria-disabled={not game.can_burn}
    on.pointerdown={if event.button == 0 { game.hold(:pointer(event.id)) }}
    // With this handler, the button follows a pointer that slides off it, and hears it let go.
    on.pointermove={follow_left_button(event)}
    on.pointerup={game.release(:pointer(event.id))}
    on.pointercancel={game.release(:pointer(event.id))}
    on.keydown.enter={if not event.repeat { game.hold(:key(event.key)) }}
    on.keydown={prevent_click(event)}
    on.keyup={prevent_click(event)}
    on.mouseup={if event.button == 0 { @is_click_due = true }}
    on.click={
      if not @is_click_due or event.click_count == 0 { game.click_bare() }
      @is_click_due = false
    }
    on.contextmenu.prevent={}
    // Dragging selected text would take the pointer away.
    on.dragstart.prevent={}
  >
    <Icon name={icons.flame}/>
    <strong>{@words.0}</strong>
    <small>{@words.1}</small>
  </button>
}
