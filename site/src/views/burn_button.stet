// The one control that matters.
import browser
import icons { Icon }
import ../current
import ../grips

live can_burn = current.voyage.ship.can_burn()

live words = if not @can_burn {
  (
    if current.voyage.ship.is_slow_enough() { "Braking done" } else { "Tank empty" },
    "The years fly by",
  )
} else if grips.is_held_by_click {
  ("Burning", "Click again to level out")
} else if grips.is_held {
  ("Burning", "Let go to level out")
} else {
  ("Hold to burn", "or hold Space")
}

// A key's click would look just like a bare one.
fn prevent_click(event: KeyEvent) {
  if event.key is "Enter" | " " { event.prevent_default() }
}

// A mouse sends pointerdown only for its first button, and pointerup for its last. While another is
// down, the left's presses and releases come as moves.
fn follow_left_button(event: PointerEvent) {
  mouse = browser.event_of(event.handle)?.as<MouseEvent>() else return
  is_over = 0.0 <= event.x <= event.width and 0.0 <= event.y <= event.height
  if mouse.buttons & 1 == 0 {
    grips.release(:pointer(event.id))
  } else if mouse.button == 0 and is_over {
    // The other button may have been pressed elsewhere, and then nothing is following this pointer.
    document.element("button#burn").set_pointer_capture(event.id)
    grips.hold(:pointer(event.id))
  }
}

// Chromium makes up a press of the mouse to go with a click from voice control or a switch. That
// has no pressure and names no device, but in some browsers neither does a real one.
fn may_be_made_up(event: PointerEvent) -> Bool {
  if event.touch or event.pen or event.pressure > 0.0 { return false }
  press = browser.event_of(event.handle)?.as<browser.PointerEvent>() else return false
  press.is_trusted and (press.persistent_device_id else 0.0) == 0.0
}

pub view BurnButton() {
  // A click of the mouse or a finger comes straight after a mouseup, and has a count. Neither sign
  // is enough alone, since a mouseup may bring no click, and a bare click may have a count.
  var is_click_due = false

  // The pointer of a press that may be made up. If it's real, its mousedown comes at once, and has
  // a count. If not, it neither holds nor lets go, and its click is a bare one.
  var doubted: Int? = none

  fn press(event: PointerEvent) {
    if event.button != 0 { return }
    @doubted = if may_be_made_up(event) { event.id } else { none }
    if @doubted is none { grips.hold(:pointer(event.id)) }
  }

  <button
    id="burn"
    class="burn"
    aria-pressed={grips.is_held and @can_burn}
    aria-disabled={not @can_burn}
    on.pointerdown={press(event)}
    on.mousedown={
      if event.click_count > 0 and @doubted.take() is some(id) { grips.hold(:pointer(id)) }
    }
    // With this handler, the button follows a pointer that slides off it, and hears it let go.
    on.pointermove={follow_left_button(event)}
    on.pointerup={if @doubted is none { grips.release(:pointer(event.id)) }}
    on.pointercancel={grips.release(:pointer(event.id))}
    on.keydown.enter={if not event.repeat { grips.hold(:key(event.key)) }}
    on.keydown={prevent_click(event)}
    on.keyup={prevent_click(event)}
    on.mouseup={if event.button == 0 { @is_click_due = true }}
    on.click={
      if @doubted is not none or not @is_click_due or event.click_count == 0 { grips.click_bare() }
      @is_click_due = false
      @doubted = none
    }
    on.contextmenu.prevent={}
    // Dragging selected text would take the pointer away.
    on.dragstart.prevent={}
  >
    <Icon name={icons.flame}/>
    <strong>{@words.0}</strong>
    <small>{@words.1}</small>
  </button>
}
