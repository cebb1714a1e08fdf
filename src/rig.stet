// The basket on its rope. The player's action only ever changes the rope's length, so all pumping
// and calming of the swing comes out of the physics.
import ./units { Point, point }

// `speed` is how fast the rope gets longer, in meters a second.
pub table Action | speed: F64 {
  haul           | -2.0
  brake          | 0.0
  pay_out        | 2.0
}

pub const gravity = 9.8
pub const shortest_rope = 2.0
pub const longest_rope = 20.0

// The air's push on the basket, in meters a second squared, when they differ by a meter a second.
const drag = 0.01

// How quickly the gatherer changes the rope's speed. It's less than gravity, so that starting to
// pay out doesn't drop the basket.
const reel_acceleration = 8.0

// The rope slows near either of its limits, by this many meters a second for each meter that's
// left.
const easing = 4.0

// A tick is split into steps, which keeps a short, fast swing accurate.
const steps_per_tick = 16
const step_time = units.to_seconds(1) / F64(steps_per_tick)

pub type Rig {
  pub readonly position: Point,
  pub readonly velocity: Point = point(0.0, 0.0),
  // All the rope that's out, including any slack.
  pub readonly length: F64,
  reel_speed: F64 = 0.0,
}

// A basket that's at rest at `position`, on a taut rope.
pub fn Rig.new(position: Point) -> Rig { Rig { position, length: position.length() } }

// `wind` is the air's speed to the right.
pub fn Rig.tick(edit self, action: Action, wind: F64) {
  for _ in 0..steps_per_tick {
    @reel(action)
    @fly(wind)
  }
}

fn Rig.reel(edit self, action: Action) {
  wanted = action.speed.clamp((shortest_rope - @length) * easing, (longest_rope - @length) * easing)
  most = reel_acceleration * step_time
  @reel_speed += (wanted - @reel_speed).clamp(-most, most)
  @length += @reel_speed * step_time
}

// The basket flies freely for one step, and then the rope pulls it back if it has gone too far.
fn Rig.fly(edit self, wind: F64) {
  airflow = point(wind, 0.0) - @velocity
  acceleration = point(0.0, gravity) + airflow * (drag * airflow.length())
  unheld = @position + (@velocity + acceleration * step_time) * step_time
  target = @within_rope(unheld)
  @velocity = (target - @position) / step_time
  @position = target
}

// The nearest place to `place` that the rope reaches. A rope pulls, but never pushes.
fn Rig.within_rope(self, place: Point) -> Point {
  distance = place.length()
  if distance <= @length { place } else { place * (@length / distance) }
}
