import test_tabs { TestColor, open_tab }
import ./testing/pixels { color_on, lamplight, saved_postcard, skyline_in_register, window_light }
import ./testing/playing { start_burning, wait_weeks }
import ./testing/png_reading { Png }
import ./testing/reading { shown }

with test_tabs

const paper = TestColor { r: 0xf6, g: 0xec, b: 0xd6, a: 255 }

// Where each piece of writing starts and ends, between two heights.
fn writing(card: Png, top: Int, bottom: Int) -> List<(Int, Int)> {
  var pieces = List<(Int, Int)>()
  for x in 0..card.width {
    if List.filled_by(bottom - top, y => card.color(x, top + y)).all(it => it == paper) { continue }
    if pieces.last() is some((start, end)) and x - end < 40 {
      pieces[pieces.size - 1] = (start, x)
    } else {
      pieces.push((x, x))
    }
  }

  pieces
}

test "the postcard shows each stack at the leans in the register, above a caption that fits" {
  set_time_limit(5m)
  tab = open_tab("/")
  tab.set_frame_rate(4)
  tab.press("space")
  wait_weeks(1300)
  start_burning(tab, 1070)
  expect shown(tab, ".arrival h2") == "Home at last, in Year 46"
  card = saved_postcard(tab)
  expect color_on(card, 285.0, -310.0) == lamplight

  sites = skyline_in_register(tab)
  expect sites.size == 27

  // Each of these houses tops a stack, so it has a round window in its gable.
  for index in [18, 19, 20, 21, 24, 25, 26] {
    (x, y) = sites[index].point(0.0, sites[index].height + 0.15 * sites[index].width)
    expect color_on(card, x, y) == window_light
  }

  [title, village] = writing(card, 882, 970) else panic("the top line isn't in two pieces")
  [summary, credit] = writing(card, 970, 1040) else panic("the small print has run together")
  expect (title.0 - 50).abs() < 6 and (summary.0 - 50).abs() < 6 and (credit.1 - 1550).abs() < 6
  expect title.1 > 450 and summary.1 > 600
  expect (village.1 - 1550).abs() < 6 and village.0 < 1400
}
