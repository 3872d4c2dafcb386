// Where the almanac writes the kitchens' limits. They move as houses are built, and share one
// column with the pond's. Every height is in degrees, up from the foot of the strip.
import ../rules/spills { Hazard }

// On the lowest strip, a line of text is nearly this high.
const label_height = 4

// The middles of the labels for the least and the most tilt that suit the kitchens.
pub fn kitchen_label_heights(least: Int, most: Int) -> (Int, Int) {
  require 0 <= least <= 15 <= most

  // No two labels overlap, and the lowest isn't cut off.
  claim 2 <= result.0 <= result.1 - 4
  claim (result.0 - 24).abs() >= 4 and (result.1 - 24).abs() >= 4

  // Each stays by its own line, and on the same side of the pond's.
  claim (result.0 - least).abs() <= 4 and (result.1 - most).abs() <= 4
  claim (result.1 > 24) == (most > 24)

  pond = Hazard.pond.limit
  upper = if most > pond { max(most, pond + label_height) } else { min(most, pond - label_height) }
  (least.clamp(label_height / 2, upper - label_height), upper)
}

test kitchen_label_heights {
  1, 16  => (2, 16)
  5, 24  => (5, 20)
  5, 25  => (5, 28)
  14, 16 => (12, 16)
}
