// Where each house stands. One that's built on another starts from the middle of its roof, so each
// stack bends with the history of the burns.
import ../rules/village { House, plot_count, plot_of }
import ./paint { Point, scatter }

// (x, y) is the middle of the house's floor, and `lean` is in degrees.
pub data Site { x: F64, y: F64, width: F64, height: F64, lean: F64, story: Int }

// The point of the scene that's `across` the house's floor and `up` its walls.
pub fn Site.point(self, across: F64, up: F64) -> Point {
  (sine, cosine) = (@lean.to_radians().sin(), @lean.to_radians().cos())
  (@x + across * cosine - up * sine, @y - across * sine - up * cosine)
}

// Whether a point of the scene is on the house's walls or eaves.
pub fn Site.covers(self, point: Point) -> Bool {
  (sine, cosine) = (@lean.to_radians().sin(), @lean.to_radians().cos())
  (x, y) = (point.0 - @x, point.1 - @y)
  (x * cosine - y * sine).abs() <= @width / 2.0 and 0.0 <= -x * sine - y * cosine <= @height + 6.0
}

// A site for each house, in the same order.
pub fn sites_of(houses: [House]) -> List<Site> {
  var sites = List<Site>(), tops = List<Site?>.filled(plot_count, none)
  for index, house in houses {
    plot = plot_of(index)
    story = tops[plot].map(below => below.story + 1) else 0
    (x, y) = match tops[plot] {
      some(below) => below.point(12.0 * scatter(index, 10) - 6.0, below.height + 6.0)
      none => (80.0 * F64(plot) - 296.0, 0.0)
    }

    // The stories shrink as they rise, so that a hundred years of them fit under the dome.
    width = 56.0 + 16.0 * scatter(index, 11) - 2.6 * F64(story)
    height = 54.0 + 6.0 * scatter(index, 12) - 4.0 * F64(story)
    site = Site { x, y, width, height, lean: F64(house.lean) / 10.0, story }
    sites.push(site)
    tops[plot] = site
  }

  sites
}
