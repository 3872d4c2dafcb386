// Where each house stands. One that's built on another starts from the middle of its roof, so each
// stack bends with the history of the burns.
import ../rules/village { House, plot_count, plot_of }
import ./paint { Point, scatter }

// (x, y) is the middle of the house's floor, and `lean` is in degrees.
pub data Site { x: F64, y: F64, width: F64, height: F64, lean: F64, story: Int }

// The point of the scene that's `across` the house's floor and `up` its walls.
pub fn Site.point(self, across: F64, up: F64) -> Point {
  (sine, cosine) = (@lean.to_radians().sin(), @lean.to_radians().cos())
  (@x + across * cosine - up * sine, @y - across * sine - up * cosine)
}

// These are the corners of the house's parts, clockwise, as it's drawn upright about the middle of
// its floor. The pen and the pointer both go by them.
pub fn Site.walls(self) -> List<Point> { block(-@width / 2.0, -@height, @width, @height) }

pub fn Site.footing(self) -> List<Point> { block(4.0 - @width / 2.0, -1.0, @width - 8.0, 15.0) }

pub fn Site.chimney(self) -> List<Point> {
  half = @width / 2.0
  block(0.5 * half - 4.0, -@height - half, 9.0, half)
}

pub fn Site.gable(self) -> [Point; 3] {
  (half, top) = (@width / 2.0, -@height)
  [(-half - 7.0, top + 3.0), (0.0, top - half), (half + 7.0, top + 3.0)]
}

pub fn Site.eaves(self) -> List<Point> {
  (half, top) = (@width / 2.0, -@height)
  [
    (-half - 6.0, top + 3.0),
    (3.0 - half, top - 6.0),
    (half - 3.0, top - 6.0),
    (half + 6.0, top + 3.0),
  ]
}

fn block(x: F64, y: F64, width: F64, height: F64) -> List<Point> {
  [(x, y), (x + width, y), (x + width, y + height), (x, y + height)]
}

// Whether a point of the scene is on the house, which has been `raised` to a share of its height.
pub fn Site.covers(self, point: Point, is_on_top: Bool, raised: F64) -> Bool {
  (sine, cosine) = (@lean.to_radians().sin(), @lean.to_radians().cos())
  (x, y) = (point.0 - @x, point.1 - @y)
  at = (x * cosine - y * sine, (x * sine + y * cosine) / raised)
  if encloses(@walls(), at) or encloses(@footing(), at) { return true }
  if is_on_top {
    encloses(@gable(), at) or encloses(@chimney(), at)
  } else {
    encloses(@eaves(), at)
  }
}

// The corners have to go clockwise round a shape with no dents.
fn encloses(corners: [Point], point: Point) -> Bool {
  for index, from in corners {
    to = corners[(index + 1) % corners.size]
    if (to.0 - from.0) * (point.1 - from.1) < (to.1 - from.1) * (point.0 - from.0) { return false }
  }

  true
}

// A site for each house, in the same order.
pub fn sites_of(houses: [House]) -> List<Site> {
  var sites = List<Site>(), tops = List<Site?>.filled(plot_count, none)
  for index, house in houses {
    plot = plot_of(index)
    story = tops[plot].map(below => below.story + 1) else 0
    (x, y) = match tops[plot] {
      some(below) => below.point(12.0 * scatter(index, 10) - 6.0, below.height + 6.0)
      none => (80.0 * F64(plot) - 296.0, 0.0)
    }

    // The stories shrink as they rise, so that a hundred years of them fit under the dome.
    width = 56.0 + 16.0 * scatter(index, 11) - 2.6 * F64(story)
    height = 54.0 + 6.0 * scatter(index, 12) - 4.0 * F64(story)
    site = Site { x, y, width, height, lean: F64(house.lean) / 10.0, story }
    sites.push(site)
    tops[plot] = site
  }

  sites
}
