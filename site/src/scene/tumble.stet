// Loose things, which fall, bounce and roll under the tilt. They're only for show.
import random { Rng }
import ../rules/spills { Hazard }
import ./hull { half_width }
import ./paint { Point }
import ./pond

const gravity = 620.0
const windfalls = 7

// Whatever the player does, a frame has no more than this to draw.
const most_bits = 400

// `life` is in seconds.
pub table Kind | radius: F64 | bounce: F64 | life: F64 {
  apple        | 5.0         | 0.5         | 14.0
  plate        | 6.5         | 0.4         | 4.0
  teapot       | 7.0         | 0.3         | 4.0
  cake         | 7.0         | 0.3         | 3.0
  drop         | 2.4         | 0.2         | 0.7
}

pub data Bit { kind: Kind, x: F64, y: F64, speed_x: F64 = 0.0, speed_y: F64 = 0.0, life: F64 }

pub type Tumble { pub readonly bits: List<Bit>, rng: Rng }

pub fn Tumble.new() -> Tumble { Tumble { bits: [], rng: random.new(1) } }

pub fn Tumble.throw(edit self, kind: Kind, count: Int, from: Point, force: F64) {
  for _ in 0..min(count, most_bits - @bits.size) {
    speed_x = force * (1.6 * @rng.float() - 0.3)
    speed_y = -force * @rng.float()
    @bits.push(Bit { kind, x: from.0, y: from.1, speed_x, speed_y, life: kind.life })
  }
}

pub fn Tumble.advance(edit self, tilt: F64, seconds: F64) {
  // There are always a few windfalls, so that every burn has something to roll.
  if @bits.count(bit => bit.kind == :apple) < windfalls and @rng.float() < 3.0 * seconds {
    x = 130.0 * @rng.float() - 490.0
    @throw(:apple, 1, (x, -60.0), 10.0)
  }

  if tilt > F64(Hazard.pond.limit) + 0.5 and @rng.float() < 40.0 * seconds {
    @throw(:drop, 2, (pond.far_bank, pond.surface(pond.far_bank, tilt)), 70.0)
  }

  for edit bit in @bits { bit.advance(tilt, seconds) }
  @bits.retain(bit => bit.life > 0.0)
}

fn Bit.advance(edit self, tilt: F64, seconds: F64) {
  @life -= seconds
  is_at_rest = @y >= -@kind.radius - 0.5 and tilt <= F64(Hazard.apples.limit) + 0.5
  @speed_x += seconds
    * (if is_at_rest { -3.0 * @speed_x } else { gravity * tilt.to_radians().tan() })
  @speed_y += seconds * gravity
  @x = (@x + @speed_x * seconds).clamp(10.0 - half_width, half_width - 10.0)
  @y += @speed_y * seconds
  if @x > pond.near_bank + 12.0 and @kind != :drop { @float(tilt) } else { @land() }
}

fn Bit.land(edit self) {
  if @y < -@kind.radius { return }
  @y = -@kind.radius
  @speed_y = if @speed_y > 50.0 { -@kind.bounce * @speed_y } else { 0.0 }
}

// Everything ends up in the pond, where it bobs for a moment and sinks.
fn Bit.float(edit self, tilt: F64) {
  @x = min(@x, pond.far_bank - 12.0)
  water = pond.surface(@x, tilt)
  if @y < water { return }
  (@y, @speed_x, @speed_y) = (water, 0.7 * @speed_x, 0.0)
  @life = min(@life, 1.0)
}
