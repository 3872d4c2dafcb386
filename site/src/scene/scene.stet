// The whole moving picture of one voyage.
import browser
import ../rules/voyage { Voyage }
import ./commotion { Commotion }
import ./folk
import ./houses
import ./hull
import ./land
import ./motion { Motion, longest_step }
import ./paint { Pen }
import ./orchard
import ./pond
import ./space

pub type Scene { pub readonly motion: Motion, commotion: Commotion, entries_seen: Int }

pub fn Scene.new() -> Scene {
  Scene { motion: Motion {}, commotion: Commotion(), entries_seen: 0 }
}

// The scene ten seconds after a voyage has stopped, when everything has come to rest.
pub fn Scene.settled(voyage: Voyage, is_calm: Bool = false) -> Scene {
  var scene = Scene { ..Scene(), entries_seen: voyage.entries.size }
  while scene.motion.seconds < 10.0 {
    scene.advance(voyage, F64(voyage.ship.latest_week()), longest_step, is_calm)
  }

  scene
}

pub fn Scene.advance(edit self, voyage: Voyage, week: F64, seconds: F64, is_calm: Bool) {
  @motion.follow(voyage.ship, week, seconds, is_calm)
  for entry in voyage.entries[@entries_seen..] { @commotion.act_out(entry.event, voyage.village) }
  @entries_seen = voyage.entries.size
  @commotion.advance(@motion.tilt, seconds)
}

// Draws one frame, from the back of the picture to the front.
pub fn Scene.draw(self, pen: Pen, voyage: Voyage) {
  pen.line_cap = :round
  pen.line_join = :round
  space.draw(pen, @motion, voyage.ship.fate())
  hull.draw_engine(pen, @motion, voyage.ship.is_warm())
  hull.draw_body(pen, voyage.ship.fuel)
  hull.under_dome(pen, () => {
    land.draw_distance(pen, @motion)
    hull.draw_ribs(pen)
    land.draw_clouds(pen, @motion)
    land.draw_lamp(pen, @motion)
    houses.draw(pen, voyage.village, @motion, not voyage.ship.is_under_way())
    orchard.draw(pen, voyage, @motion)
    land.draw_weather(pen, @motion)
    land.draw_dusk(pen, @motion)
  })

  land.draw_street(pen, @motion)
  pond.draw(pen, @motion)
  folk.draw(pen, voyage, @motion)
  hull.draw_rim(pen)
  @commotion.draw(pen)
}
