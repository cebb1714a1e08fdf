// Checks one step of the physics against the rules in NOTES.md. It has its own geometry and its own
// numbers, so that a slip in the game's can't hide here too.
import ./rig { Rig }
import ./rock { Rock }
import ./units { Point, point }

// How far `place` is inside the face that begins at corner number `index`.
fn depth_behind(stone: Rock, index: Size, place: Point) -> F64 {
  start = stone.corners[index]
  edge = stone.corners[(index + 1) % stone.corners.size] - start
  edge.cross(place - start) / edge.length()
}

// Whether any part of a straight line is inside the rock. Touching it doesn't count.
fn enters(stone: Rock, from: Point, to: Point) -> Bool {
  var first = 0.0, last = 1.0
  for index in 0..stone.corners.size {
    start = depth_behind(stone, index, from) - 1e-6
    end = depth_behind(stone, index, to) - 1e-6
    if start <= 0.0 and end <= 0.0 { return false }
    if start <= 0.0 { first = max(first, start / (start - end)) }
    if end <= 0.0 { last = min(last, start / (start - end)) }
  }

  first < last
}

test "a line that only clips a corner enters the rock, and one that touches it doesn't" {
  square = Rock([(0.0, 0.0), (2.0, 0.0), (2.0, 2.0), (0.0, 2.0)])
  expect enters(square, point(-10.0, 10.001), point(10.001, -10.0))
  expect enters(square, point(0.5, 0.5), point(0.5, 0.5))
  expect not enters(square, point(-10.0, 10.0), point(10.0, -10.0))
  expect not enters(square, point(-1.0, 0.0), point(3.0, 0.0))
}

fn is_open(way: [Point], rocks: [Rock]) -> Bool {
  for index in 1..way.size {
    if rocks.any(stone => enters(stone, way[index - 1], way[index])) { return false }
  }

  true
}

// Whether the basket, and all of the rope, is out of rock.
pub fn is_clear_of(basket: Rig, rocks: [Rock]) -> Bool {
  is_open(basket.route.points() + [basket.position], rocks)
}

pub data Step { before: Rig, after: Rig, seconds: F64 }

// That's the only time when the basket goes much farther than its speed takes it.
pub fn Step.rides_over_lip(self) -> Bool {
  moved = (@after.position - @before.position).length()
  moved > @before.velocity.length() * @seconds + 0.02
}

pub fn Step.check(self, rocks: [Rock]) {
  @check_rope(rocks)
  if @rides_over_lip() {
    expect is_open([@before.position, @before.route.pivot(), @after.position], rocks)
  } else {
    expect is_open([@before.position, @after.position], rocks)
  }
}

// The rope runs from the gatherer by corners of rock, and there's enough of it to reach.
fn Step.check_rope(self, rocks: [Rock]) {
  expect is_clear_of(@after, rocks)
  bends = @after.route.points()
  expect bends[0] == point(0.0, 0.0)
  expect bends[1..].all(bend => rocks.any(stone => stone.corners.has(bend)))

  way = bends + [@after.position]
  var needed = 0.0
  for index in 1..way.size { needed += (way[index] - way[index - 1]).length() }
  expect needed < @after.length + 0.001
  expect (@after.length - needed).is_near(@after.slack(), 1e-9)
  expect 1.99 < @after.length < 20.01
}
