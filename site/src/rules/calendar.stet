// The village's calendar. Time is counted in weeks from the start of the voyage, which is week 0.

pub const weeks_per_year = 52
pub const weeks_per_season = 13

const harvest_start = 30
const harvest_weeks = 8

pub table Season | label: Str {
  spring         | "Spring"
  summer         | "Summer"
  autumn         | "Autumn"
  winter         | "Winter"
}

// A run of weeks, which includes `start` and stops just before `end`.
pub data Span { start: Int, end: Int }

pub fn Span.has(self, week: Int) -> Bool { @start <= week < @end }

// The voyage begins in Year 1.
pub fn year_of(week: Int) -> Int { week.floor_div(weeks_per_year) + 1 }

pub fn first_week_of(year: Int) -> Int { (year - 1) * weeks_per_year }

pub fn season_of(week: Int) -> Season {
  Season.all[week.floor_mod(weeks_per_year) / weeks_per_season]
}

pub fn date_of(week: Int) -> Text { "{season_of(week).label}, Year {year_of(week)}" }

pub fn harvest_in(year: Int) -> Span {
  start = first_week_of(year) + harvest_start
  Span { start, end: start + harvest_weeks }
}

expect date_of(0) == "Spring, Year 1"
expect date_of(13) == "Summer, Year 1"
expect date_of(51) == "Winter, Year 1"
expect date_of(52) == "Spring, Year 2"
expect harvest_in(2) == Span { start: 82, end: 90 }
