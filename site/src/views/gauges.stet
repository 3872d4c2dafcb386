// The figures along the top of the picture.
import ../on_show
import ../rules/calendar { date_of }
import ../rules/ship { speed_text }

pub view Gauges() {
  live ship = on_show.voyage.ship

  <dl class="gauges">
    <div class="date"><dt>"Date"</dt><dd id="date">{date_of(@ship.latest_week())}</dd></div>
    <div><dt>"Tilt"</dt><dd id="tilt">"{@ship.tilt()}°"</dd></div>
    <div><dt>"Speed"</dt><dd id="speed">{speed_text(@ship.speed)}</dd></div>
    <div><dt>"Fuel"</dt><dd id="fuel">{@ship.fuel.with_commas()}</dd></div>
    <div><dt>"Spills"</dt><dd id="spills">"{on_show.voyage.spill_count()}"</dd></div>
  </dl>
}
