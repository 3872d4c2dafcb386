import ../rules/pilots { played }
import ./hull { dome_corner, dome_height, half_width }

test "a house leans away from the engine" {
  (x, y) =
    Site { x: 0.0, y: 0.0, width: 50.0, height: 100.0, lean: 30.0, story: 0 }.point(0.0, 100.0)
  expect x.is_near(-50.0, 0.01) and y.is_near(-86.6, 0.01)
}

test "every house is placed at its own lean, and a century of them fits under the dome" {
  weeks_held = each(30, 38, 52)
  houses = played(1, 5200, it => it.ship.week % 52 < weeks_held).village.houses
  for index, site in sites_of(houses) {
    expect (10.0 * site.lean).round() == F64(houses[index].lean)
    (x, y) = site.point(0.0, site.height + site.width / 2.0)
    past_side = max(x.abs() - (half_width - dome_corner), 0.0)
    past_top = max(-y - (dome_height - dome_corner), 0.0)
    expect past_side.hypot(past_top) <= dome_corner
  }
}
