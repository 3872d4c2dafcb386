// The one control that matters.
import browser
import icons { Icon }
import ../current
import ../grips
import ./clicks { Listener, sign_of_pointer_down }

live can_burn = current.voyage.ship.can_burn()

live words = if not @can_burn {
  (
    if current.voyage.ship.is_slow_enough() { "Braking done" } else { "Tank empty" },
    "The years fly by",
  )
} else if grips.is_held_by_click {
  ("Burning", "Click again to level out")
} else if grips.is_held {
  ("Burning", "Let go to level out")
} else {
  ("Hold to burn", "or hold Space")
}

// A key's click would look just like a bare one.
fn prevent_click(event: KeyEvent) {
  if event.key is "Enter" | " " { event.prevent_default() }
}

// A mouse sends pointerdown only for its first button, and pointerup for its last. While another is
// down, the left's presses and releases come as moves.
fn follow_left_button(event: PointerEvent) {
  mouse = browser.event_of(event.handle)?.as<MouseEvent>() else return
  is_over = 0.0 <= event.x <= event.width and 0.0 <= event.y <= event.height
  if mouse.buttons & 1 == 0 {
    grips.release(:pointer(event.id))
  } else if mouse.button == 0 and is_over {
    // The other button may have been pressed elsewhere, and then nothing is following this pointer.
    document.element("button#burn").set_pointer_capture(event.id)
    grips.hold(:pointer(event.id))
  }
}

pub view BurnButton() {
  var listener = Listener()

  <button
    id="burn"
    class="burn"
    aria-pressed={grips.is_held and @can_burn}
    aria-disabled={not @can_burn}
    on.pointerdown={if event.button == 0 { @listener.hear(sign_of_pointer_down(event)) }}
    on.mousedown={if event.click_count > 0 { @listener.hear(:counted_mouse_down) }}
    on.pointerup={@listener.hear(:pointer_up(event.id))}
    on.mouseup={if event.button == 0 { @listener.hear(:mouse_up) }}
    on.click={@listener.hear(:click(event.click_count != 0))}
    // With this handler, the button follows a pointer that slides off it, and hears it let go.
    on.pointermove={follow_left_button(event)}
    on.pointercancel={grips.release(:pointer(event.id))}
    on.keydown.enter={if not event.repeat { grips.hold(:key(event.key)) }}
    on.keydown={prevent_click(event)}
    on.keyup={prevent_click(event)}
    on.contextmenu.prevent={}
    // Dragging selected text would take the pointer away.
    on.dragstart.prevent={}
  >
    <Icon name={icons.flame}/>
    <strong>{@words.0}</strong>
    <small>{@words.1}</small>
  </button>
}
