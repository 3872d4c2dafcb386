// Acts out what has just gone into the chronicle, with flying things and a word or two.
import browser
import ../rules/spills { Event }
import ../rules/village { Village, degrees_text }
import ./folk { cake_x }
import ./orchard { apple_red }
import ./paint { Pen, Point, box, disc, line, oval, upright }
import ./pond
import ./skyline { sites_of }
import ./tumble { Bit, Tumble }

const cry_seconds = 1.6

data Cry { words: Text, at: Point, is_glad: Bool, age: F64 = 0.0 }

pub type Commotion { tumble: Tumble, cries: List<Cry> }

pub fn Commotion.new() -> Commotion { Commotion { tumble: Tumble(), cries: [] } }

pub fn Commotion.act_out(edit self, event: Event, village: Village) {
  match event {
    :harvest_saved => @cry("Harvest home!", (-415.0, -150.0), is_glad: true)
    :house_built(index) => {
      site = sites_of(village.houses)[index]
      words = "Built at {degrees_text(village.houses[index].lean)}"
      @cry(words, site.point(0.0, site.height + 42.0), is_glad: true)
    }
    :spill(:apples, _, _) => {
      @cry("The apples!", (-415.0, -150.0))
      for x in [-470.0, -420.0, -370.0] { @tumble.throw(:apple, 12, (x, -60.0), 170.0) }
    }
    :spill(:cake, _, _) => {
      @cry("The cake!", (cake_x, -115.0))
      @tumble.throw(:cake, 7, (cake_x, -45.0), 150.0)
    }
    :spill(:pond, _, _) => {
      @cry("Sploosh!", (445.0, -85.0))
      @tumble.throw(:drop, 30, (pond.far_bank - 10.0, pond.crest()), 260.0)
    }
    :spill(:kitchen, _, names) => @empty_kitchen(village, names)
  }
}

fn Commotion.empty_kitchen(edit self, village: Village, names: Str) {
  index = village.houses.find_last_where(house => house.couple.names() == names) else return
  site = sites_of(village.houses)[index]
  window = site.point(0.0, site.height / 2.0)
  @cry("Crash!", site.point(0.0, site.height + 42.0))
  @tumble.throw(:plate, 7, window, 170.0)
  @tumble.throw(:teapot, 1, window, 170.0)
}

fn Commotion.cry(edit self, words: Str, at: Point, is_glad: Bool = false) {
  @cries.retain(other => other.at != at)
  @cries.push(Cry { words, at, is_glad })
}

pub fn Commotion.advance(edit self, tilt: F64, seconds: F64) {
  @tumble.advance(tilt, seconds)
  for edit cry in @cries { cry.age += seconds / cry_seconds }
  @cries.retain(cry => cry.age < 1.0)
}

pub fn Commotion.draw(self, pen: Pen) {
  pen.save()
  for bit in @tumble.bits {
    pen.global_alpha = min(2.0 * bit.life, 1.0)
    upright(pen, bit.x, bit.y, -(bit.x / bit.kind.radius).to_degrees(), () => draw_bit(pen, bit))
  }

  for cry in @cries { draw_cry(pen, cry) }
  pen.restore()
}

fn draw_bit(pen: Pen, bit: Bit) {
  match bit.kind {
    :apple => {
      disc(pen, apple_red, 0.0, 0.0, bit.kind.radius)
      oval(pen, "#3d7a34", 1.5, -5.0, 2.6, 1.4)
    }
    :plate => {
      disc(pen, "#ffffff", 0.0, 0.0, bit.kind.radius)
      disc(pen, "#5b8bd0", 0.0, 0.0, 3.5)
    }
    :teapot => {
      line(pen, "#35589e", 3.0, [(-9.0, -3.0), (-8.0, 2.0), (6.0, 2.0), (11.0, -5.0)])
      disc(pen, "#35589e", 0.0, 0.0, bit.kind.radius)
      disc(pen, "#ffffff", 0.0, -7.5, 2.0)
    }
    :cake => {
      box(pen, "#fff8ee", -8.0, -5.0, 16.0, 10.0, radius: 2.0)
      box(pen, "#f48fb1", -8.0, -5.0, 16.0, 4.0, radius: 2.0)
    }
    :drop => disc(pen, "#7cc8ee", 0.0, 0.0, bit.kind.radius)
  }
}

fn draw_cry(pen: Pen, cry: Cry) {
  (x, y) = (cry.at.0, cry.at.1 - 30.0 * cry.age.sqrt())
  pen.global_alpha = min(4.0 * (1.0 - cry.age), 1.0)
  pen.font = "italic bold 25px Georgia, serif"
  pen.text_align = :center
  pen.line_width = 6
  pen.stroke_style = "#1b1836"
  pen.stroke_text(cry.words, x, y)
  pen.fill_style = if cry.is_glad { "#e2f7c8" } else { "#ffb3a0" }
  pen.fill_text(cry.words, x, y)
}
