// Draws one frame, from the back of the picture to the front.
import ../rules/voyage { Voyage }
import ./houses
import ./hull
import ./land
import ./motion { Motion }
import ./paint { Pen }
import ./orchard
import ./pond
import ./space

pub fn draw(pen: Pen, voyage: Voyage, motion: Motion) {
  space.draw(pen, motion)
  hull.draw_engine(pen, motion)
  hull.draw_body(pen, voyage.ship.fuel)
  hull.under_dome(pen, () => {
    land.draw_distance(pen, motion)
    hull.draw_ribs(pen)
    land.draw_lamp(pen, motion)
    houses.draw(pen, voyage.village, motion, not voyage.ship.is_under_way())
    orchard.draw(pen, voyage, motion)
    land.draw_weather(pen, motion)
  })

  land.draw_street(pen, motion)
  pond.draw(pen, motion)
  hull.draw_rim(pen)
}
