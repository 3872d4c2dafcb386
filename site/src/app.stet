// The page's layout, and the keys that work anywhere on it.
import widgets/dialog
import widgets/toasts
import widgets/tooltips
import ./clock
import ./current
import ./grips
import ./links
import ./on_show
import ./starting
import ./syncing
import ./views/almanac { Almanac }
import ./views/arrival { Arrival }
import ./views/burn_button { BurnButton }
import ./views/forecast_panel { ForecastPanel }
import ./views/gauges { Gauges }
import ./views/picture { Picture }
import ./views/records { Records }
import ./views/notice { Notice }
import ./views/toolbar { Toolbar }

// A voyage that's under way is never thrown away unless the player has said yes.
claim before starting.abandon(_) { dialog.confirm returned true }
claim never uses current.begin_anew except [starting.abandon, starting.begin_unasked]

task begin {
  syncing.load()
  links.follow()
}

// Whether the latest press of Space was the engine's. It can outlast the voyage, or a reload.
var is_space_taken = true

// Space is the engine's wherever the focus is, so it never presses the button that was last
// clicked.
fn press_key(event: KeyEvent) {
  if event.key == " " {
    if not event.repeat {
      @is_space_taken = on_show.voyage.ship.is_under_way()
      grips.hold(:key(event.key))
    }

    if @is_space_taken { event.prevent_default() }
  } else if event.key is "p" | "P" and not (event.repeat or event.ctrl or event.meta) {
    clock.toggle_pause()
  }
}

fn release_key(event: KeyEvent) {
  if event.key == " " and @is_space_taken { event.prevent_default() }
  grips.release(:key(event.key))
}

view Page() {
  <main id="top" class="dark" on.keydown={press_key(event)} on.keyup={release_key(event)}>
    <header>
      <h1>"The Village Under " <span>"Thrust"</span></h1>
      <Gauges/>
      <Toolbar/>
    </header>
    <section class="stage" aria-label="The ship">
      <Picture/>
      <Notice/>
    </section>
    if on_show.voyage.ship.fate() is some(fate) {
      <Arrival key={(on_show.id, on_show.is_from_logbook)} fate={fate}/>
    } else {
      <section class="console" aria-label="The engine">
        <BurnButton/>
        <Almanac/>
      </section>
    }
    <aside>
      <ForecastPanel/>
      <Records/>
    </aside>
    <dialog.ConfirmDialog/>
    <toasts.ToastList/>
    <tooltips.Tooltips/>
  </main>
}
