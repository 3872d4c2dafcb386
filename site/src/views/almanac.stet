// A strip of time that slides to the left. The tilt is traced along it, and harvests and weddings
// hang down from its top as far as the tilt that they can bear.
import icons { Icon }
import ../clock
import ../current
import ../rules/calendar { Span, harvest_in, year_of }
import ../rules/ship { max_thrust }
import ../rules/spills { Hazard, kitchen_range }
import ./almanac_labels { kitchen_label_heights }

// These add up to 100, so a week is 1% of the strip's width.
const weeks_behind = 26
const weeks_ahead = 74
const degrees_high = 32

live week = current.voyage.ship.latest_week()
live kitchens = kitchen_range(current.voyage.village.top_houses())
live kitchen_labels = kitchen_label_heights(@kitchens.0, @kitchens.1)

live weddings = current.voyage.couples.filter(
  couple => max(@week - weeks_behind, 0) < couple.wedding.end
    and couple.wedding.start <= @week + weeks_ahead
)

// Each week's tilt is drawn at that week's middle.
live trace = {
  tilts = current.voyage.village.tilts
  first = max(tilts.size - weeks_behind - 2, 0)
  var points = "{first},0"
  for past in first..tilts.size { points.add(" {past}.5,{-tilts[past]}") }
  "{points} {tilts.size},{-current.voyage.ship.tilt()} {tilts.size},0"
}

fn percent_up(degrees: Int) -> F64 { 100.0 * F64(degrees) / F64(degrees_high) }

pub view Almanac() {
  <div class="almanac" role="group" aria-label="The almanac">
    <Limit id="pond-limit" name="Pond ≤" degrees={Hazard.pond.limit} label_at={Hazard.pond.limit}/>
    <Limit id="kitchen-limit" name="Kitchens ≤" degrees={@kitchens.1} label_at={@kitchen_labels.1}/>
    <Limit id="kitchen-floor" name="Kitchens ≥" degrees={@kitchens.0} label_at={@kitchen_labels.0}/>
    <div class="weeks">
      for year in max(year_of(@week) - 1, 1)..=year_of(@week) + 2 {
        <Occasion span={harvest_in(year)} hazard={:apples} name="Harvest"/>
      }
      for couple in @weddings key couple.wedding.start {
        <Occasion span={couple.wedding} hazard={:cake} name="Wedding"/>
      }
      <svg
        viewBox="{clock.now - F64(weeks_behind)} {-degrees_high} {weeks_behind} {degrees_high}"
        preserveAspectRatio="none"
        aria-hidden="true"
        style.width="{weeks_behind}%"
      >
        <polygon points={@trace}/>
      </svg>
      <div class="now" style.left="{weeks_behind}%">
        <b style.bottom="{percent_up(current.voyage.ship.tilt())}%"></b>
        <span>"now"</span>
      </div>
    </div>
  </div>
}

// A limit that no tilt can pass isn't drawn.
view Limit(id: HtmlName, name: Str, degrees: Int, label_at: Int) {
  if 0 < degrees < max_thrust {
    <div id={id} class="limit" style.bottom="{percent_up(degrees)}%">
      <span style.bottom="{percent_up(label_at)}%">"{name} {degrees}°"</span>
    </div>
  }
}

view Occasion(span: Span, hazard: Hazard, name: Str) {
  live is_spoiled =
    current.voyage.entries.any(entry => span.has(entry.week) and entry.hazard() == hazard)

  <div
    class="occasion {hazard.name}"
    class.spoiled={@is_spoiled}
    style.left="{F64(span.start + weeks_behind) - clock.now}%"
    style.width="{span.end - span.start}%"
    style.bottom="{percent_up(hazard.limit)}%"
  >
    <Icon
      name={if @is_spoiled { icons.x } else if hazard == :cake { icons.cake } else { icons.apple }}
    />
    <span>{name}</span>
    <small>"{hazard.limit}°"</small>
  </div>
}
