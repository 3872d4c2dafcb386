// The arrival forecast, in words and as a chart of speed against the distance flown.
import ../on_show
import ../rules/calendar { year_of }
import ../rules/forecast { Plan, course, course_flown, course_if_let_go }
import ../rules/outlook { outlook }
import ../rules/ship { Ship, cruise_speed, orbit_speed, speed_text, whole_distance }

live pace = Plan.same_pace(on_show.voyage.presses)
live verdict = outlook(on_show.voyage.ship, @pace)
live at_pace = course(on_show.voyage.ship, @pace)
live coasting = course_if_let_go(on_show.voyage.ship)
live so_far = course_flown(on_show.voyage)

fn chart_x(distance: Int) -> F64 { 282.0 - 274.0 * F64(distance) / F64(whole_distance) }

fn chart_y(speed: Int) -> F64 { 110.0 - 100.0 * F64(speed) / F64(cruise_speed) }

fn points(marks: [Ship]) -> Text {
  marks
    .map(mark => "{chart_x(mark.distance).to_fixed(1)},{chart_y(mark.speed).to_fixed(1)}")
    .join(" ")
}

fn describe(marks: [Ship]) -> Text {
  end = marks.last() else panic("a course always has an end")
  year = year_of(end.latest_week())
  match end.fate() else panic("a course ends with the voyage") {
    :orbit => "Orbit in Year {year}"
    :flyby => "Fly past in Year {year}, at {speed_text(end.speed)}"
    :dark => "The lamp goes out in Year {year}"
  }
}

pub view ForecastPanel() {
  <section class="forecast" class.good={@verdict.is_good} aria-label="Arrival forecast">
    if not on_show.voyage.ship.is_under_way() {
      <h2>"The course we flew"</h2>
      <Chart/>
    } else {
      <h2>"Arrival forecast"</h2>
      <p id="advice" role="status">{@verdict.advice}</p>
      <Chart/>
      <dl>
        <dt class="pace">"At this pace"</dt>
        <dd id="at-pace">{describe(@at_pace)}</dd>
        <dt class="coast">"If you let go"</dt>
        <dd id="coasting">{describe(@coasting)}</dd>
      </dl>
    }
  </section>
}

view Chart() {
  live ship = on_show.voyage.ship

  <svg viewBox="0 0 300 112" role="img" aria-label="The ship's speed along its way to the new sun">
    <line class="goal" x1="8" x2={chart_x(0)} y1={chart_y(orbit_speed)} y2={chart_y(orbit_speed)}/>
    <circle class="sun" cx={chart_x(0)} cy={chart_y(orbit_speed)} r="7"/>
    <text x="8" y="102">"Slow to {speed_text(orbit_speed)} by the new sun"</text>
    <polyline class="coast" points={points(@coasting)}/>
    <polyline class="pace" points={points(@at_pace)}/>
    <polyline class="so-far" points={points(@so_far)}/>
    if @at_pace.last() is some(end) {
      <circle class="pace" cx={chart_x(end.distance)} cy={chart_y(end.speed)} r="3"/>
    }
    <circle cx={chart_x(@ship.distance)} cy={chart_y(@ship.speed)} r="4.5"/>
  </svg>
}
