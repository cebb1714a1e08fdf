import math { tau }
import ./audit
import ./cliffs { Cliff }
import ./pilot { fast, released, slow }
import ./units { ticks_per_second }
import ./wild { Habits }

// A key that's left in force for up to a second and a half.
data Move { grip: Grip, ticks: Hold }
type Hold = Int where 1 <= it <= 45

fn Rig.hold(edit self, grip: Grip, ticks: Int, wind: F64 = 0.0, rocks: [Rock] = []) {
  for _ in 0..ticks { _ = @tick(grip, wind, rocks) }
}

fn Rig.angle(self) -> F64 { @position.x.atan2(@position.y) }

// For each kilogram of basket.
fn Rig.energy(self) -> F64 { @velocity.length_squared() / 2.0 - gravity * @position.y }

// Brakes, and measures how far out the basket then swings.
fn widest_degrees(take rig: Rig) -> F64 {
  var widest = 0.0
  for _ in 0..10 * ticks_per_second {
    rig.hold(fast(:brake), 1)
    widest = max(widest, rig.angle().abs())
  }

  widest.to_degrees()
}

// The bottom of a swing is the half of the time when it has more speed than height.
fn Rig.is_at_bottom(self) -> Bool {
  across = @velocity.cross(@position) / @length
  across * across / 2.0 > gravity * (@length - @position.y)
}

fn after_timing(take rig: Rig, at_bottom: Action, at_ends: Action) -> Rig {
  for _ in 0..10 * ticks_per_second {
    rig.hold(fast(if rig.is_at_bottom() { at_bottom } else { at_ends }), 1)
  }

  rig
}

test "hauling at the bottom and paying out at the ends grows a swing" {
  start = released(each(5.0, 8.0, 12.0), each(-10.0, 10.0, 20.0))
  expect widest_degrees(after_timing(start, :haul, :pay_out)) > 1.5 * widest_degrees(start)
}

test "the opposite timing quiets it" {
  start = released(each(5.0, 8.0, 12.0), each(-10.0, 20.0, 40.0))
  expect widest_degrees(after_timing(start, :pay_out, :haul)) < 0.6 * widest_degrees(start)
}

test "a small swing has a pendulum's period" {
  length = each(3.0, 9.8, 18.0)
  var rig = released(length, 3.0), ticks = 0
  while rig.position.x > 0.0 {
    rig.hold(fast(:brake), 1)
    ticks += 1
  }

  expect units.to_seconds(ticks).is_near(tau * (length / 9.8).sqrt() / 4.0, 0.04)
}

// The textbook equation for a pendulum whose length changes: (L² θ')' = L F, where F is the
// force across the rope. It's told only the wind, and the rope's length after each tick.
test "the swing follows the equation of a pendulum of changing length" (moves: [Move; 6]) {
  wind = each(0.0, -6.0)
  var rig = released(10.0, 15.0), angle = rig.angle(), momentum = 0.0
  for move in moves {
    for _ in 0..min(move.ticks, 15) {
      before = rig.length
      _ = rig.tick(move.grip, wind, [])
      for slice in 0..50 {
        length = before + (rig.length - before) * (F64(slice) + 0.5) / 50.0
        air_across = wind * angle.cos() - momentum / length
        air_along = wind * angle.sin() - (rig.length - before) * 30.0
        force = 0.01 * air_across * air_across.hypot(air_along) - 9.8 * angle.sin()
        momentum += length * force / 1500.0
        angle += momentum / (length * length) / 1500.0
      }

      expect (rig.angle() - angle).abs() < 0.003
    }
  }
}

test "no keys start a swing in a basket that hangs still in still air" (moves: List<Move>) {
  var rig = released(5.0, 0.0)
  for move in moves {
    rig.hold(move.grip, move.ticks)
    expect rig.position.x == 0.0
  }
}

test "a braked basket never gains energy, even from a slack rope" {
  var rig = released(each(2.0, 7.0, 20.0), each(5.0, 60.0, 130.0))
  start = rig.energy()
  for _ in 0..20 * ticks_per_second {
    rig.hold(fast(:brake), 1)
    expect rig.energy() <= start
  }
}

test "the rope stops at both of its ends" {
  (is_slow, seconds) = each((false, 15), (true, 40))
  var rig = released(5.0, 0.0)
  rig.hold(Grip { action: :pay_out, is_slow }, seconds * ticks_per_second)
  expect rig.position.y.is_near(20.0, 0.001)
  rig.hold(Grip { action: :haul, is_slow }, seconds * ticks_per_second)
  expect rig.position.y.is_near(2.0, 0.001)
}

// Each is a grip, and the speed that the rope should reach.
const rope_speeds = [
  (fast(:haul), -2.0),
  (slow(:haul), -0.5),
  (fast(:brake), 0.0),
  (slow(:brake), 0.0),
  (slow(:pay_out), 0.5),
  (fast(:pay_out), 2.0),
]

test "the rope goes from any speed to any other at 8 m/s², from the next tick on" {
  (first, from) = each(rope_speeds)
  (grip, to) = each(rope_speeds)
  var rig = released(10.0, 0.0)
  rig.hold(first, 10)
  for tick in 1..=20 {
    rig.hold(grip, 1)
    most = 8.0 * units.to_seconds(tick)
    expect rig.velocity.y.is_near(from + (to - from).clamp(-most, most), 1e-6)
  }
}

test "the slow rope makes no difference to a brake" (moves: [Move; 6], gust: i8) {
  var rig = released(6.0, 40.0)
  for move in moves {
    rig.hold(move.grip, move.ticks, rocks: crags)
    var slowed = copy rig, usual = copy rig
    wind = F64(gust) / 8.0
    expect slowed.tick(slow(:brake), wind, crags) == usual.tick(fast(:brake), wind, crags)
    expect slowed == usual
  }
}

test "wind pushes the basket the way that it blows" {
  var rig = released(5.0, 0.0)
  wind = each(-8.0, 8.0)
  rig.hold(fast(:brake), ticks_per_second, wind: wind)
  expect rig.position.x * wind.sign() > 0.2
}

const floor = Rock([(-9.0, 8.0), (9.0, 8.0), (9.0, 9.0), (-9.0, 9.0)])

// Returns the speed of each blow that's more than a touch.
fn Rig.blows(edit self, grip: Grip, seconds: Int, rocks: [Rock]) -> List<F64> {
  var blows = List<F64>()
  for _ in 0..seconds * ticks_per_second {
    impact = @tick(grip, 0.0, rocks)
    if impact > 0.1 { blows.push(impact) }
  }

  blows
}

test "a basket that's paid out onto a ledge strikes it once, and lifts off again" {
  var rig = released(5.0, 0.0)
  [blow] = rig.blows(fast(:pay_out), 10, [floor]) else panic("there wasn't one blow")
  expect blow.is_near(2.0, 0.01)
  expect rig.position.y.is_near(7.98, 1e-6) and rig.slack().is_near(1.0, 0.01)
  expect rig.blows(fast(:haul), 2, [floor]).is_empty() and rig.position.y < 6.0
}

test "a basket that the slow rope sets straight down meets a ledge at no more than 0.5 m/s" {
  depth = F64(each(5..20))
  ledge = Rock([(-9.0, depth), (9.0, depth), (0.0, depth + 1.0)])
  var rig = released(depth - 0.5, 0.0)
  [blow] = rig.blows(slow(:pay_out), 6, [ledge]) else panic("there wasn't one blow")
  expect 0.4999 < blow <= 0.5
  expect rig.slack().is_near(1.0, 0.01) and rig.is_rope_still()
}

test "a wall stops a swing, with a blow at the swing's speed" {
  wall = Rock([(-2.0, 1.0), (0.0, 1.0), (0.0, 9.0), (-2.0, 9.0)])
  var rig = released(5.0, 20.0)
  blows = rig.blows(fast(:brake), 5, [wall])
  expect blows[0].is_near((2.0 * 9.8 * 5.0 * (1.0 - 20.0.to_radians().cos())).sqrt(), 0.05)
  expect rig.position.x > 0.0 and rig.velocity.length() < 0.1
}

test "a basket that skids into a wedge takes the blow from its second face" {
  wall = Rock([(1.0, 5.0), (3.0, 5.0), (3.0, 9.0), (1.0, 9.0)])
  rocks = each([floor, wall], [wall, floor])
  var rig = Rig { position: point(0.97, 7.98), velocity: point(3.0, 0.0), length: 9.0 }
  var audited = Audited { rig }
  _ = audited.tick(fast(:brake), 0.0, rocks)

  [blow] = rig.blows(fast(:brake), 1, rocks) else panic("there wasn't one blow")
  expect blow.is_near(3.0, 0.05)
  expect (rig.position - point(0.98, 7.98)).length() < 1e-6 and rig.velocity.length() == 0.0
}

test "a basket doesn't bounce, and skids to a stop" {
  var rig = Rig { position: point(-2.0, 7.9), velocity: point(4.0, 2.0), length: 9.0 }
  _ = rig.blows(fast(:brake), 2, [floor])
  expect rig.position.y.is_near(7.98, 1e-6) and rig.velocity.length() == 0.0

  // It lands at 2.36 m/s after 0.15 m. Friction of 0.6 leaves it 2.58 m/s, which lasts for 0.57 m.
  expect rig.position.x.is_near(-2.0 + 0.15 + 0.57, 0.03)
}

test "the brake holds a basket that hangs against a steep face" {
  slope = Rock([(-1.0, 2.0), (2.0, 9.0), (-1.0, 9.0)])
  var rig = released(6.0, 12.0)
  _ = rig.blows(fast(:brake), 30, [slope])
  expect rig.length == released(6.0, 12.0).length and rig.slack().abs() < 0.001
}

const overhang = Rock([(-9.0, 3.0), (1.0, 4.0), (0.8, 4.5), (-9.0, 6.0)])

const crags = [
  overhang,
  Rock([(-1.5, 10.0), (9.0, 9.0), (9.0, 13.0), (-1.0, 10.6)]),
  Rock([(5.0, -2.0), (9.0, -2.0), (9.0, 20.0), (4.0, 20.0)]),
  Rock([(-9.0, -2.0), (-4.0, -2.0), (-6.0, 20.0), (-9.0, 20.0)]),
]

test "below an overhang the basket hangs from the lip, and can be hauled back over it" {
  var rig = released(8.0, 20.0)
  _ = rig.blows(fast(:brake), 1, [overhang])
  expect rig.route.pivot() == point(1.0, 4.0)
  expect rig.free_length().is_near(8.0 - 17.0.sqrt(), 1e-9)

  _ = rig.blows(fast(:haul), 10, [overhang])
  expect rig.route.pivot() == point(0.0, 0.0) and rig.length.is_near(2.0, 0.001)
}

// A rig that's audited at every step, with the rides over a lip and the jerks that the audit saw.
type Audited { rig: Rig, is_held: Bool = false, lips: Int = 0, jerks: List<F64> = [] }

// Returns the tick's hardest blow.
fn Audited.tick(edit self, grip: Grip, wind: F64, rocks: [Rock]) -> F64 {
  var stepped = copy @rig, hardest = 0.0
  for _ in 0..steps_per_tick {
    before = copy stepped
    blow = stepped.step(grip.rope_speed(), wind, rocks)
    step = audit.Step {
      before,
      after: stepped,
      seconds: step_time,
      wind,
      reel_speed: stepped.reel_speed,
      blow,
      was_held: @is_held,
    }

    step.check(rocks)
    hardest = max(hardest, blow)
    @is_held = step.is_held()
    if step.rides_over_lip() { @lips += 1 }
    if step.jerk() is some(jerk) { @jerks.push(jerk) }
  }

  expect @rig.tick(grip, wind, rocks) == hardest
  expect @rig == stepped
  hardest
}

test "no keys or wind take the basket or the rope into rock" (moves: [(Move, i8); 12]) {
  var audited = Audited { rig: released(6.0, 40.0) }
  for (move, gust) in moves {
    for _ in 0..move.ticks { _ = audited.tick(move.grip, F64(gust) / 8.0, crags) }
  }
}

// Plays a real cliff from its start.
fn audit_play(cliff: Cliff, ticks: Int, grip_at: fn(Int, Rig) -> Grip) -> Audited {
  var audited = Audited { rig: released(4.0, 0.0) }
  for tick in 0..ticks {
    wind = cliff.wind.speed_at(units.to_seconds(tick))
    _ = audited.tick(grip_at(tick, audited.rig), wind, cliff.rocks)
  }

  audited
}

test "every step of the wild swing passes the audit, which finds its five jerks" {
  audited =
    audit_play(cliffs.all[2], 25 * ticks_per_second, (tick, _) => fast(pilot.wild_key(tick)))
  jerks = audited.jerks.filter(jerk => jerk > 1.0)
  expect jerks.size == 5
  for index, speed in [1.15, 4.85, 1.32, 7.67, 9.03] { expect jerks[index].is_near(speed, 0.05) }
}

test "every step passes the audit, down each cliff and back up" {
  index = each(0..cliffs.count)
  (_, down) = pilot.fly(cliffs.all[index], pilot.plans[index], reaction_ticks: 8)
  ticks = down.size + 10 * ticks_per_second
  _ = audit_play(cliffs.all[index], ticks, (tick, _) => fast(down.get(tick) else :haul))
}

fn audit_wild_play(habits: Habits) {
  cliff = each(cliffs.all)
  var player = wild.Player(habits, u64(each(0..5)))
  _ = audit_play(cliff, 45 * ticks_per_second, (_, rig) => player.next_grip(rig))
}

// Generated moves are mostly short and tame, so this player holds each key for up to 5 s, and
// spends two moves in five growing the swing.
test "every step of wild play passes the audit" {
  audit_wild_play(Habits { pace: :in_turns(200, 150), moves: wild.keys_and_pumps(2) })
}

test "every step passes the audit when wild play switches the slow rope on and off" {
  audit_wild_play(Habits { pace: :by_chance(75), moves: wild.keys_and_pumps(2), presses_s: true })
}

test "rock never gives energy to a braked basket" (moves: [Move; 6]) {
  var rig = released(6.0, 40.0)
  for move in moves { rig.hold(move.grip, move.ticks, rocks: crags) }

  _ = rig.blows(fast(:brake), 1, crags)
  start = rig.energy()
  for _ in 0..4 * ticks_per_second {
    _ = rig.tick(fast(:brake), 0.0, crags)
    expect rig.energy() <= start + gravity * stretch
  }
}

// A basket that has been taken around this lip, and hangs still 1 m below it.
fn hung_from(lip: Point, rocks: [Rock]) -> Rig {
  var rig = Rig(lip + point(lip.x.sign(), 1.0))
  rig.route.follow(rig.position, lip + point(0.0, 1.0), rocks)
  rig.position = lip + point(0.0, 1.0)
  rig.length = lip.length() + 1.0
  expect rig.route.pivot() == lip
  rig
}

// Each is a cliff's number, and a lip on it that a basket can hang from.
const hanging_lips = [
  (0, point(0.8, 14.0)),
  (3, point(2.0, 8.0)),
  (4, point(-2.0, 7.5)),
  (5, point(1.5, 6.5)),
]

test "a basket that's hauled straight up to a lip rides over it, and loses its swing" {
  (index, lip) = each(hanging_lips)
  rocks = cliffs.all[index].rocks
  var audited = Audited { rig: hung_from(lip, rocks) }
  for _ in 0..ticks_per_second { _ = audited.tick(fast(:haul), 0.0, rocks) }
  rig = audited.rig
  expect audited.lips == 1 and rig.position.y < lip.y - 0.5

  // All the swing that it has now came from hanging off to one side.
  expect rig.velocity.cross(rig.position) * lip.x < 0.0
}

test "a basket that hangs still is hauled over a lip without a blow" {
  (index, lip) = each(hanging_lips)
  rocks = cliffs.all[index].rocks
  var rig = hung_from(lip, rocks)
  expect rig.blows(fast(:haul), 1, rocks).is_empty() and rig.position.y < lip.y
}

test "the slow rope hauls it over a lip too, once and without a blow" {
  (index, lip) = each(hanging_lips)
  rocks = cliffs.all[index].rocks
  var audited = Audited { rig: hung_from(lip, rocks) }
  for _ in 0..5 * ticks_per_second { expect audited.tick(slow(:haul), 0.0, rocks) <= 0.5 }

  expect audited.lips == 1 and audited.rig.position.y < lip.y - 1.0
}

type Depth = Int where 0 <= it <= 20

test "every step passes the audit as a basket whips around a lip" (
  speed: i8,
  depth: Depth,
  grip: Grip,
) {
  (index, lip) = each(hanging_lips)
  rocks = cliffs.all[index].rocks

  // It's from 5 cm to 1 m below the lip, and goes either way at up to 16 m/s.
  var rig = hung_from(lip, rocks)
  rig.position.y -= 0.95 * F64(depth) / 20.0
  rig.length -= 0.95 * F64(depth) / 20.0
  rig.velocity = point(F64(speed) / 8.0, 0.0)
  rig.reel_speed = grip.rope_speed()
  var audited = Audited { rig }
  for _ in 0..ticks_per_second / 2 { _ = audited.tick(grip, 0.0, rocks) }
}

// The slack is in quarters of a step's fall, so the snap comes at each part of each step of a tick.
test "a snap is one blow, of the basket's speed less the rope's give and any paying out" {
  (grip, speed) = each(rope_speeds)
  expected = 5.0 - max(speed, 0.0)
  lip = point(2.0, 8.0)
  rocks = cliffs.all[3].rocks
  for quarters in 1..=80 {
    // It falls at 7 m/s, from the pole or from a lip, and gains up to 0.4 m/s before it's caught.
    for start in [released(5.0, 0.0), hung_from(lip, rocks)] {
      var rig = copy start
      rig.velocity = point(0.0, 7.0)
      rig.reel_speed = speed
      rig.length += (7.0 - speed) * step_time * F64(quarters) / 4.0
      blows = List.filled_by(4, _ => rig.tick(grip, 0.0, rocks)).filter(blow => blow > 0.0)
      expect blows.size == 1 and expected <= blows[0] < expected + 0.4
    }
  }
}
