import codec
import test_tabs { BrowserTab, TestColor, css }
import ../rules/pilots { played }
import ../testing/pixels { open_still_tab, pixel_of, plaque_at, skyline_in_register }
import ../testing/playing { start_burning, wait_weeks }

test "a chimney is part of its house, and the street below it isn't" {
  village = played(1, 0, _ => false).village
  site = sites_of(village.houses)[2]
  chimney_top = site.point(site.width / 4.0, site.height + site.width / 2.0 - 2.0)
  expect house_at(chimney_top, village, Motion {}, false) == 2
  expect house_at(site.point(0.0, -5.0), village, Motion {}, false) is none
}

test "a new house's gable can't be pointed at until it has risen" {
  village = played(1, 104, _ => false).village
  (site, built) = (sites_of(village.houses)[5], F64(village.houses[5].built))
  gable = site.point(0.0, site.height + 10.0)
  expect house_at(gable, village, Motion { week: built }, false) is none
  expect house_at(gable, village, Motion { week: built + 6.0 }, false) == 5
}

// What the canvas shows at a point of the scene, as the houses' colors are written. It's none where
// the sky shows through, and empty at an edge.
fn paint_at(tab: BrowserTab, point: (F64, F64)) -> Text? {
  (x, y) = pixel_of(tab, point.0, point.1)
  around = [(-1.5, -1.5), (1.5, -1.5), (-1.5, 1.5), (1.5, 1.5)].map(
    ((dx, dy)) => tab.color_at(css("canvas"), x + dx, y + dy)
  )

  if around.all(color => color.a < 255) { return none }
  TestColor { r, g, b, .. } = around[0]
  if around.all(color => color == around[0]) { "#{codec.hex([u8(r), u8(g), u8(b)])}" } else { "" }
}

// A house's walls, its roof, and its door or shutters.
fn paints_of(index: Int) -> List<Text> {
  [wall_colors[index % 8], roof_colors[index % 5], roof_colors[(index + 2) % 5]]
}

// Points of a house's walls, eaves and gable, and of whatever is just beside and above them.
fn points_around(site: Site) -> List<(F64, F64)> {
  (half, top) = (site.width / 2.0, site.height)
  one_side = [
    (half - 5.0, top / 2.0),
    (half + 4.0, top / 2.0),
    (half + 1.0, top - 1.0),
    (half - 7.0, top + 3.0),
    (half - 2.0, top + 14.0),
    (half / 3.0, top + half / 2.0),
    (half / 2.0, top + half - 5.0),
  ]

  one_side.flat_map(((across, up)) => [site.point(across, up), site.point(-across, up)])
}

// A hard burn and a long rest leave stacks that lean across one another.
test "the plaque names whichever house is painted under the pointer, and never the sky"
    with test_tabs {
  set_time_limit(10m)
  tab = open_still_tab()
  tab.set_frame_rate(4)
  start_burning(tab, 1200)
  tab.press("p")
  tab.resize(1920, 1080)
  wait_weeks(4)
  sites = skyline_in_register(tab)

  // The colors are read first, since pointing draws an outline.
  samples = sites[7..].flat_map(site => points_around(site)).map(at => (at, paint_at(tab, at)))
  plaques = sites.map(site => {
    (x, y) = site.point(0.0, site.height / 2.0)
    plaque_at(tab, x, y)
  })

  expect Set.of(plaques).size == sites.size and not plaques.has("")
  var painted = 0
  for ((x, y), found) in samples {
    if found is some(paint) {
      if not (wall_colors.has(paint) or roof_colors.has(paint)) { continue }
      expect plaques.find(plaque_at(tab, x, y)).map(index => paints_of(index).has(paint)) == true
      painted += 1
    } else {
      expect plaque_at(tab, x, y) == ""
    }
  }

  expect painted > 50 and samples.count(sample => sample.1 is none) > 10
}
