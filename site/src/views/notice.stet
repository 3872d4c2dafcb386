// The words in the village's sky, while the clock is stopped.
import ../clock
import ../current
import ../keeping
import ../logbook
import ../on_show
import ../rules/ship { lamp_years }
import ../rules/village_number { village_name }

pub view Notice() {
  live village = village_name(current.voyage.number)

  if on_show.is_from_logbook {
    <p class="tag from-logbook">"From the logbook"</p>
    return
  }

  if clock.phase == :waiting {
    <div class="notice welcome">
      <h2>"We're going too fast for our new sun."</h2>
      <p>
        "Hold the button to brake, and the whole village leans. Let go for harvests and weddings. "
        "Children build for the tilt they grow up with, so each generation can take a harder burn."
      </p>
      <p>
        "Don't slow down too soon: our lamp lasts {lamp_years} years. "
        <b class="village">{@village}</b>
      </p>
    </div>
  } else if clock.phase == :paused {
    <div class="notice paused">
      <h2>"Paused"</h2>
      <b class="village">{@village}</b>
      <p>"Press P, or fire the engine, to go on."</p>
    </div>
  }

  if not keeping.is_kept or logbook.has_lost_current {
    <p class="tag unkept" role="alert">"This voyage won't be kept."</p>
  }
}
