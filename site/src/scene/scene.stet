// Draws one frame, from the back of the picture to the front.
import ../rules/voyage { Voyage }
import ./hull
import ./motion { Motion }
import ./paint { Pen }
import ./space

pub fn draw(pen: Pen, voyage: Voyage, motion: Motion) {
  space.draw(pen, motion)
  hull.draw_engine(pen, motion)
  hull.draw_body(pen, voyage.ship.fuel)
  hull.draw_ribs(pen)
  hull.draw_rim(pen)
}
