import test_tabs { css, open_tab }
import ../testing/playing { start_burning }

with test_tabs

test "the chronicle tells each spill, newest first" {
  tab = open_tab("/")
  expect tab.count(css(".chronicle li")) == 1
  start_burning(tab, 35)
  expect tab.texts(css(".spill small"))
    == ["Autumn, Year 1, at 30°", "Summer, Year 1, at 25°", "Spring, Year 1, at 17°"]
  expect tab.texts(css(".spill p"))[1] == "The pond climbed its bank and had a look round."
}

test "the register lists a new house at the lean that its builder's life gives" {
  tab = open_tab("/")
  tab.set_frame_rate(4)
  start_burning(tab, 115)

  // The story reads "Ada, 21, married Bram and built at 2.4°. …".
  story = tab.texts(css(".chronicle li:not(.spill) p"))[0]
  tab.click("Houses")
  cells = tab.texts(css("tbody td")).filter(cell => not cell.is_empty())
  expect story.starts_with("{cells[0]}, ") and cells[1] == "2" and story.contains("at {cells[2]}.")
  expect cells[4..6] == ["before", "0.0°"]
  expect tab.bounding_box(css("table")).width <= tab.bounding_box(css(".pages")).width

  // The wedding ended in a week from 63 to 103, by when the tilts add up to 1,599 or 2,799.
  age = story.split(',').list()[1].trim().to_float() else panic("the story has no age")
  lean = cells[2].replace("°", "").to_float() else panic("the lean isn't a number")
  expect 1599.0 / (52.0 * (age + 1.0)) - 0.05 <= lean <= 2799.0 / (52.0 * age) + 0.05
}
