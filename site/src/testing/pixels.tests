// Reads the scene, on the canvas and on a postcard.
import test_tabs { BrowserTab, TestColor, becomes_true, css, open_blank_tab }
import ../rules/village { House, couple_born }
import ../scene/skyline { Site, sites_of }
import ./playing { wait_weeks }
import ./png_reading { Png, read_png }

pub const window_light = TestColor { r: 0xff, g: 0xdf, b: 0x82, a: 255 }
pub const lamplight = TestColor { r: 255, g: 247, b: 214, a: 255 }

// With reduced motion the camera doesn't roll, so the scene stays where these tests look for it.
pub fn open_still_tab() -> BrowserTab {
  tab = open_blank_tab()
  tab.set_reduced_motion(true)
  tab.visit("/")
  tab.set_frame_rate(20)
  tab
}

// The pixel of the canvas that shows a point of the scene.
pub fn pixel_of(tab: BrowserTab, x: F64, y: F64, view_height: F64 = 690.0) -> (F64, F64) {
  canvas = tab.bounding_box(css("canvas"))
  zoom = min(canvas.width / 1270.0, canvas.height / view_height)
  (canvas.width / 2.0 + (x - 70.0) * zoom, canvas.height / 2.0 + (y + 180.0) * zoom)
}

pub fn color(tab: BrowserTab, x: F64, y: F64, view_height: F64 = 690.0) -> TestColor {
  (left, top) = pixel_of(tab, x, y, view_height: view_height)
  tab.color_at(css("canvas"), left, top)
}

pub fn plaque_at(tab: BrowserTab, x: F64, y: F64) -> Text {
  (left, top) = pixel_of(tab, x, y)
  tab.point_at(css("canvas"), left, top)
  wait_weeks(4)
  tab.texts(css(".plaque")).join("")
}

pub fn saved_postcard(tab: BrowserTab) -> Png {
  tab.click("Save a postcard")
  expect becomes_true(20s, () => tab.downloads().size == 1)
  card = read_png(tab.downloads()[0].body)
  expect card.width == 1600 and card.height == 1040
  card
}

// The color that a postcard has at a point of the scene.
pub fn color_on(card: Png, x: F64, y: F64) -> TestColor {
  zoom = 1600.0 / 1270.0
  left = (800.0 + (x - 70.0) * zoom).to_int_clamped(0, 1599)
  card.color(left, (440.0 + (y + 180.0) * zoom).to_int_clamped(0, 1039))
}

// Where the houses should stand, at the leans that the register gives them.
pub fn skyline_in_register(tab: BrowserTab) -> List<Site> {
  tab.click("Houses")
  leans =
    tab.texts(css("tbody td")).filter_map(cell => cell.strip_suffix("°")?.replace(".", "").to_int())
  sites_of(leans.reversed().map(lean => House { couple: couple_born(0), built: 0, lean }))
}
