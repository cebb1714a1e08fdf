// Checks one step of the physics against the rules in NOTES.md. It has its own geometry and its own
// numbers, so that a slip in the game's can't hide here too.
import ./rig { Rig }
import ./rock { Rock }
import ./units { Point, point }

// How far `place` is inside the face that begins at corner number `index`.
fn depth_behind(stone: Rock, index: Size, place: Point) -> F64 {
  start = stone.corners[index]
  edge = stone.corners[(index + 1) % stone.corners.size] - start
  edge.cross(place - start) / edge.length()
}

// Whether any part of a straight line is inside the rock. Touching it doesn't count.
fn enters(stone: Rock, from: Point, to: Point) -> Bool {
  var first = 0.0, last = 1.0
  for index in 0..stone.corners.size {
    start = depth_behind(stone, index, from) - 1e-6
    end = depth_behind(stone, index, to) - 1e-6
    if start <= 0.0 and end <= 0.0 { return false }
    if start <= 0.0 { first = max(first, start / (start - end)) }
    if end <= 0.0 { last = min(last, start / (start - end)) }
  }

  first < last
}

test "a line that only clips a corner enters the rock, and one that touches it doesn't" {
  square = Rock([(0.0, 0.0), (2.0, 0.0), (2.0, 2.0), (0.0, 2.0)])
  expect enters(square, point(-10.0, 10.001), point(10.001, -10.0))
  expect enters(square, point(0.5, 0.5), point(0.5, 0.5))
  expect not enters(square, point(-10.0, 10.0), point(10.0, -10.0))
  expect not enters(square, point(-1.0, 0.0), point(3.0, 0.0))
}

fn is_open(way: [Point], rocks: [Rock]) -> Bool {
  for index in 1..way.size {
    if rocks.any(stone => enters(stone, way[index - 1], way[index])) { return false }
  }

  true
}

// Whether the basket, and all of the rope, is out of rock.
pub fn is_clear_of(basket: Rig, rocks: [Rock]) -> Bool {
  is_open(basket.route.points() + [basket.position], rocks)
}

// `reel_speed` is how fast the gatherer let out rope, and `blow` is what the step reported.
// `was_held` is whether the rope held the basket back in the step before.
pub data Step {
  before: Rig,
  after: Rig,
  seconds: F64,
  wind: F64,
  reel_speed: F64,
  blow: F64,
  was_held: Bool,
}

// That's the only time when the basket goes much farther than its speed takes it.
pub fn Step.rides_over_lip(self) -> Bool {
  moved = (@after.position - @before.position).length()
  moved > @before.velocity.length() * @seconds + 0.02
}

pub fn Step.check(self, rocks: [Rock]) {
  @check_rope(rocks)
  @check_no_free_stop()
  expect @after.is_rope_still() == ((@after.length - @before.length).abs() / @seconds < 0.1)
  if @rides_over_lip() { return @check_ride(rocks) }
  expect is_open([@before.position, @after.position], rocks)
  if not @is_free_flight() { @check_touch(rocks) }

  // No jerk is left out, and in the open air nothing else is a blow.
  expect max(@blow, 0.0) >= @rope_blow() - 1e-9
  if not is_near_rock(@after.position, rocks, 0.1) { expect @blow.is_near(@rope_blow(), 1e-9) }

  // A basket that ends up against a face can't have hit it harder than the step reported. Sinking
  // by a rounding error, which is up to a nanometer in a step, isn't a blow.
  expect max(@blow, 0.0) >= @speed_into_faces(rocks, 1e-9) - 2e-9 / @seconds

  // Rock has taken all of its speed into that face.
  expect faces_near(@after.position, rocks, 1e-9).all(inward => @after.velocity.dot(inward) < 1e-6)

  // The rope runs as it's reeled, and slips only when it's stretched.
  slip = @after.length - @reeled_length()
  expect @reel_speed.abs() <= 2.0
  expect slip == 0.0 or (slip > 0.0 and @after.slack() < -0.0004)
}

fn Step.reeled_length(self) -> F64 { @before.length + @reel_speed * @seconds }

// The rope runs from the gatherer by corners of rock, and there's enough of it to reach.
fn Step.check_rope(self, rocks: [Rock]) {
  expect is_clear_of(@after, rocks)
  bends = @after.route.points()
  expect bends[0] == point(0.0, 0.0)
  expect bends[1..].all(bend => rocks.any(stone => stone.corners.has(bend)))

  way = bends + [@after.position]
  var needed = 0.0
  for index in 1..way.size { needed += (way[index] - way[index - 1]).length() }
  expect needed < @after.length + 0.001
  expect (@after.length - needed).is_near(@after.slack(), 1e-9)
  expect 1.99 < @after.length < 20.01
}

// However rock slows the basket, it does so by a blow that's reported. Friction, or a wedge's
// second face, can double what a blow takes, and the same goes for a tug that drags the basket into
// rock.
fn Step.check_no_free_stop(self) {
  tug = (@held_velocity() - @before.velocity).length()
  lost = @before.velocity.length() - @after.velocity.length()

  // A haul that rock holds up takes its own speed out of the basket.
  expect lost <= 2.0 * (max(@blow, 0.0) + tug) + max(-@reel_speed, 0.0) + 1e-9
}

// Only a basket that's hauled right up to a lip rides over it. It goes by the corner, and is left
// with no more than a step's worth of gravity and wind.
fn Step.check_ride(self, rocks: [Rock]) {
  lip = @before.route.pivot()
  expect @reel_speed < 0.0
  expect (@before.position - lip).length() < 0.16 and (@after.position - lip).length() < 0.16
  expect is_open([@before.position, lip, @after.position], rocks)
  expect @after.velocity.length() < 12.5 * @seconds and @after.slack().abs() < 0.001

  // The blow has all of its speed across the rope, and whatever the haul doesn't explain along it.
  up_rope = (lip - @before.position).normalize_or_zero()
  climbing = @before.velocity.dot(up_rope)
  unexplained = max(max(-climbing, climbing + @reel_speed), 0.0)
  expect @blow.is_near(@before.velocity.cross(up_rope).hypot(unexplained), 1e-9)
}

// What gravity and the air alone would make of the basket's velocity.
fn Step.falling_velocity(self) -> Point {
  air = point(@wind, 0.0) - @before.velocity
  @before.velocity + (point(0.0, 9.8) + air * (0.01 * air.length())) * @seconds
}

// What gravity, the air and the rope would make of the basket's velocity, with no rock in its way.
fn Step.held_velocity(self) -> Point {
  rope = @before.position + @falling_velocity() * @seconds - @before.route.pivot()
  too_far = max(@before.route.length() + rope.length() - @reeled_length(), 0.0)
  @falling_velocity() - rope.normalize_or_zero() * (too_far / @seconds)
}

pub fn Step.is_held(self) -> Bool { @held_velocity() != @falling_velocity() }

// If the rope comes taut in this step, it's how fast the basket was leaving the pole or the lip,
// less the speed of a rope that's paying out.
pub fn Step.jerk(self) -> F64? {
  if @was_held or not @is_held() { return none }
  rope = @before.position - @before.route.pivot()
  @before.velocity.dot(rope) / rope.length() - max(@reel_speed, 0.0)
}

// The rope's give takes the first 2 m/s of a jerk.
fn Step.rope_blow(self) -> F64 {
  if @jerk() is some(jerk) and jerk > 2.0 { jerk - 2.0 } else { 0.0 }
}

// Whether the step is explained by gravity, the air and a pull along the rope, which has to be
// taut.
fn Step.is_free_flight(self) -> Bool {
  moved = @after.position - @before.position
  rope = @after.position - @before.route.pivot()
  is_taut = (@before.route.length() + rope.length()).is_near(@reeled_length(), 1e-9)
  rest = @after.velocity - @falling_velocity()
  pull = if is_taut { rope.normalize_or_zero() * -rest.length() } else { point(0.0, 0.0) }
  (rest - pull).length() < 1e-9
    and (moved - @after.velocity * @seconds).length() < 1e-12
    and @blow <= @rope_blow() + 1e-9
}

// Anything else has to be the work of rock that's right there, and rock adds no speed.
fn Step.check_touch(self, rocks: [Rock]) {
  taken_in = max(-@before.slack() / @seconds - @reel_speed, 0.0)
  fastest = @falling_velocity().length() + taken_in + 1e-9
  expect @after.velocity.length() <= fastest
  expect (@after.position - @before.position).length() <= fastest * @seconds
  expect is_near_rock(@after.position, rocks, fastest * @seconds)
  expect @blow <= max(@speed_into_faces(rocks, fastest * @seconds), @rope_blow()) + 1e-9
}

// The fastest that the basket was closing on any face that it ends up within `margin` of.
fn Step.speed_into_faces(self, rocks: [Rock], margin: F64) -> F64 {
  var speed = 0.0
  for inward in faces_near(@after.position, rocks, margin) {
    speed = max(speed, @before.velocity.dot(inward))
  }

  speed
}

pub fn is_near_rock(place: Point, rocks: [Rock], margin: F64) -> Bool {
  not faces_near(place, rocks, margin).is_empty()
}

// The inward normals of the faces that are within `margin` of a basket, which keeps 2 cm from rock.
fn faces_near(place: Point, rocks: [Rock], margin: F64) -> List<Point> {
  var normals = List<Point>()
  for stone in rocks {
    gaps = List.filled_by(stone.corners.size, index => -depth_behind(stone, index, place) - 0.02)
    if gaps.any(gap => gap > margin) { continue }
    for index, gap in gaps {
      edge = stone.corners[(index + 1) % gaps.size] - stone.corners[index]
      if gap >= -margin { normals.push(point(-edge.y, edge.x) / edge.length()) }
    }
  }

  normals
}
