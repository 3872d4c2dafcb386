// How a finished voyage is summed up.
import ./calendar { year_of }
import ./ship { Fate, Ship, speed_text }
import ./village { degrees_text }
import ./voyage { Voyage }

pub fn headline(ship: Ship, fate: Fate) -> Text {
  year = year_of(ship.latest_week())
  match fate {
    :orbit => "Home at last, in Year {year}"
    :flyby => "We flew past in Year {year}, at {speed_text(ship.speed)}"
    :dark => "The lamp went out in Year {year}"
  }
}

pub fn verdict(voyage: Voyage, fate: Fate) -> Text {
  match fate {
    :orbit => "The village will remember you as {nickname(voyage.spill_count())}."
    :flyby if voyage.ship.is_short_of_fuel() =>
      "Lighting the engine costs fuel, so try fewer, longer burns."
    :flyby => "Everyone waved. Next time, burn a little more each year."
    :dark => "It's a long way to go by candle. Next time, keep some speed for later."
  }
}

table nickname(spills: Int) -> Str {
  0       => "the Steady Hand"
  1..=15  => "the Cake's Friend"
  16..=45 => "Old Wobble"
  46..=90 => "the Terror of Teapots"
  else    => "the Great Upheaval"
}

pub fn skyline_summary(voyage: Voyage) -> Text {
  houses = voyage.village.houses
  steepest = houses.max_by(house => house.lean) else panic("the founders have houses")
  if steepest.lean == 0 { return "All {houses.size} houses stand straight." }
  "Of {houses.size} houses, {steepest.couple.builder.name}'s leans most, at {degrees_text(steepest.lean)}."
}

// What a postcard says under its headline.
pub fn small_print(voyage: Voyage) -> Text {
  "{skyline_summary(voyage)} We had {voyage.spill_count().with_noun("spill", "spills")}."
}
