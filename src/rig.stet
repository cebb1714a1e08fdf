// The basket on its rope. The player's action only ever changes the rope's length, so all pumping
// and calming of the swing comes out of the physics.
import ./rock { Contact, Rock }
import ./route { Route }
import ./units { Point, point }

// In meters a second. A blow of 0.5 m/s is the hardest that spills nothing, so this is a hair less,
// or a rounding error could make a bump of a basket that's set straight down.
const slow_rope = 0.5 - 1e-9

// `speed` is how fast the rope gets longer, in meters a second. The slow rope has `slow_speed`.
pub table Action | speed: F64 | slow_speed: F64 {
  haul           | -2.0       | -slow_rope
  brake          | 0.0        | 0.0
  pay_out        | 2.0        | slow_rope
}

// The player's hold on the rope: the rope key that's in force, and whether the slow rope is on.
pub data Grip { action: Action, is_slow: Bool }

// Every basket starts this way.
pub const braked = Grip { action: :brake, is_slow: false }

fn Grip.rope_speed(self) -> F64 {
  // Hauling and paying out ask for 2 m/s, or for just under 0.5 m/s while the slow rope is on.
  spec pace = if @action is :haul { -result } else { result }
  claim if @action is :brake {
    pace == 0.0
  } else if @is_slow {
    0.499999 < pace < 0.5
  } else {
    pace == 2.0
  }

  if @is_slow { @action.slow_speed } else { @action.speed }
}

pub const gravity = 9.8
pub const shortest_rope = 2.0
pub const longest_rope = 20.0

// The air's push on the basket, in meters a second squared, when they differ by a meter a second.
const drag = 0.01

const friction = 0.6

// The gatherer stops paying out when the basket has come to rest and this much rope hangs loose.
const most_slack = 1.0

// The rope stretches by this many meters before it slips in the gatherer's hands.
const stretch = 0.0005

// The rope's give takes this much of a jerk, in meters a second.
const give = 2.0

// A basket that's hauled this close to a corner rides up over it.
const lip_distance = 0.15

// How quickly the gatherer changes the rope's speed. It's less than gravity, so that starting to
// pay out doesn't drop the basket.
const reel_acceleration = 8.0

// The rope slows near either of its limits, by this many meters a second for each meter that's
// left.
const easing = 4.0

// A tick is split into steps, which keeps a short, fast swing accurate.
const steps_per_tick = 16
const step_time = units.to_seconds(1) / F64(steps_per_tick)

pub type Rig {
  pub readonly position: Point,
  pub readonly velocity: Point = point(0.0, 0.0),
  // All the rope that's out, including any slack.
  pub readonly length: F64,
  pub readonly route: Route = Route(),
  // How fast the gatherer works the rope, and how fast it really runs. They differ in a stall.
  reel_speed: F64 = 0.0,
  run_speed: F64 = 0.0,
  // Whether the rope held the basket back in the last step.
  is_taut: Bool = false,
}

// A basket that's at rest at `position`, on a taut rope.
pub fn Rig.new(position: Point) -> Rig { Rig { position, length: position.length() } }

// The rope below the pivot, which sets the pace of the swing.
pub fn Rig.free_length(self) -> F64 { @length - @route.length() }

pub fn Rig.slack(self) -> F64 { @free_length() - (@position - @route.pivot()).length() }

pub fn Rig.is_rope_still(self) -> Bool { @run_speed.abs() < 0.1 }

// `wind` is the air's speed to the right. Returns the speed of the tick's hardest blow, from
// rock or the rope, which is 0 if there was none.
pub fn Rig.tick(edit self, grip: Grip, wind: F64, rocks: [Rock]) -> F64 {
  speed = grip.rope_speed()
  var impact = 0.0
  for _ in 0..steps_per_tick { impact = max(impact, @step(speed, wind, rocks)) }
  impact
}

// `speed` is what the player's keys ask of the rope.
fn Rig.step(edit self, speed: F64, wind: F64, rocks: [Rock]) -> F64 {
  length_before = @length
  @reel(speed)
  is_at_lip = @reel_speed < 0.0 and @free_length() < lip_distance
  against_lip = if is_at_lip { @ride_over_lip() } else { 0.0 }

  // The basket flies freely, and then the rope pulls it back if it has gone too far.
  unheld = @place_after_flight(wind)
  held = @within_rope(unheld)
  against_rope = @set_taut(held != unheld)
  against_face = @advance((held - @position) / step_time, rocks)

  // Hauling stalls while rock holds the basket back.
  if @slack() < -stretch { @length -= @slack() + stretch }
  @run_speed = (@length - length_before) / step_time
  max(against_lip, max(against_rope, against_face))
}

fn Rig.reel(edit self, speed: F64) {
  // A key works the rope, and never touches the basket.
  claim identical(self, Rig { ..old self, length: @length, reel_speed: @reel_speed })

  spare = max(min(longest_rope - @length, most_slack - @slack()), 0.0)
  wanted = speed.clamp(min(shortest_rope - @length, 0.0) * easing, spare * easing)
  most = reel_acceleration * step_time
  @reel_speed += (wanted - @reel_speed).clamp(-most, most)
  @length += @reel_speed * step_time
}

// The rope can't pull the basket through the corner that it's bent over, so the basket scrapes
// around it, and loses its swing. Returns the speed of that blow, which leaves out the haul's own.
fn Rig.ride_over_lip(edit self) -> F64 {
  // A lip never throws the basket.
  claim identical(self, old self) or @velocity == point(0.0, 0.0)

  up_rope = (@route.pivot() - @position).normalize_or_zero()
  hauled = up_rope * @velocity.dot(up_rope).clamp(0.0, -@reel_speed)
  swing = @velocity - hauled

  @position = @route.lift_over_corner() else return 0.0
  @velocity = point(0.0, 0.0)
  @length -= @slack()
  swing.length()
}

// Where the basket would be after a step, with no rope and no rock in its way.
fn Rig.place_after_flight(self, wind: F64) -> Point {
  airflow = point(wind, 0.0) - @velocity
  acceleration = point(0.0, gravity) + airflow * (drag * airflow.length())
  @position + (@velocity + acceleration * step_time) * step_time
}

// Returns the speed of the blow if the rope has just snapped taut. It can take two steps to stop
// the basket, so the whole jerk is counted in the first.
fn Rig.set_taut(edit self, is_taut: Bool) -> F64 {
  was_taut = replace(edit @is_taut, is_taut)
  if was_taut or not is_taut { return 0.0 }

  down_rope = (@position - @route.pivot()).normalize_or_zero()
  jerk = @velocity.dot(down_rope) - max(@reel_speed, 0.0)
  max(jerk - give, 0.0)
}

// Moves for one step, and slides along any rock that it meets. Returns the speed of the blow.
fn Rig.advance(edit self, velocity: Point, rocks: [Rock]) -> F64 {
  arriving = replace(edit @velocity, velocity)
  first = @travel(step_time, rocks) else return 0.0
  impact = -arriving.dot(first.normal)

  @velocity = slide(velocity, first.normal)
  second = @travel(step_time * (1.0 - first.fraction), rocks) else return impact

  // It's wedged between two faces.
  @velocity = point(0.0, 0.0)
  max(impact, -arriving.dot(second.normal))
}

// Moves in a straight line for `time`, or until it meets rock.
fn Rig.travel(edit self, time: F64, rocks: [Rock]) -> Contact? {
  move = @velocity * time
  contact = rock.first_contact(rocks, @position, @position + move)
  reached = @position + move * (contact?.fraction else 1.0)
  @route.follow(@position, reached, rocks)
  @position = reached
  contact
}

// Wicker doesn't bounce. Rock takes all the speed into its face, and friction takes some of the
// rest.
fn slide(velocity: Point, normal: Point) -> Point {
  into_face = -velocity.dot(normal)
  along_face = velocity + normal * into_face
  along_face.normalize_or_zero() * max(along_face.length() - friction * into_face, 0.0)
}

// The nearest place to `place` that the rope reaches. A rope pulls, but never pushes.
fn Rig.within_rope(self, place: Point) -> Point {
  pivot = @route.pivot()
  distance = (place - pivot).length()
  if distance <= @free_length() { return place }
  pivot + (place - pivot) * (@free_length() / distance)
}
