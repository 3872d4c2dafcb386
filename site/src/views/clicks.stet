// Tells a real press of the engine's button from a bare click. These are what a browser sends:
//
//   A real press        pointerdown, mousedown with a count, pointerup, mouseup, click with a count
//   A script's click    click, which may have a count
//   A switch's press    pointerdown, mousedown with no count, pointerup, mouseup, click
//
// Chromium makes up the last for voice control or a switch. A finger sends a real press, but its
// mousedown and mouseup come after it lifts, and only for a tap.
import browser
import ../grips

pub type Sign =
  | real_pointer_down(pointer: Int)
  | doubtful_pointer_down(pointer: Int)
  | counted_mouse_down
  | pointer_up(pointer: Int)
  | mouse_up
  | click(has_count: Bool)

// What has been heard since the last click. Each click starts it afresh.
pub type Listener { doubted_pointer: Int? = none, has_mouse_lifted: Bool = false }

pub fn Listener.new() -> Listener { Listener {} }

pub fn Listener.hear(edit self, sign: Sign) {
  match sign {
    // A switch's press stays in doubt to the end. It neither holds nor lets go, and its click is
    // bare.
    :doubtful_pointer_down(pointer) => @doubted_pointer = pointer
    :pointer_up(_) if @doubted_pointer is not none => {}
    :click(_) if @doubted_pointer is not none => grips.click_bare()

    // A real press holds the button at once, or as soon as its mousedown has cleared any doubt. Its
    // click does nothing. That click is known by both its mouseup and its count, since a mouseup
    // may bring no click, and a script's click may have a count.
    :real_pointer_down(pointer) => @hold(pointer)
    :counted_mouse_down => if @doubted_pointer is some(pointer) { @hold(pointer) }
    :pointer_up(pointer) => grips.release(:pointer(pointer))
    :mouse_up => @has_mouse_lifted = true
    :click(true) if @has_mouse_lifted => {}

    // A script's click is any other.
    :click(_) => grips.click_bare()
  }

  if sign is :click(_) { self = Listener() }
}

fn Listener.hold(edit self, pointer: Int) {
  @doubted_pointer = none
  grips.hold(:pointer(pointer))
}

// A switch's pointerdown has no pressure and names no device, but in some browsers neither does a
// real mouse's.
pub fn sign_of_pointer_down(event: PointerEvent) -> Sign {
  if may_be_made_up(event) {
    :doubtful_pointer_down(event.id)
  } else {
    :real_pointer_down(event.id)
  }
}

fn may_be_made_up(event: PointerEvent) -> Bool {
  if event.touch or event.pen or event.pressure > 0.0 { return false }
  press = browser.event_of(event.handle)?.as<browser.PointerEvent>() else return false
  press.is_trusted and (press.persistent_device_id else 0.0) == 0.0
}
