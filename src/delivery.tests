import ./cliffs
import ./helper { Helper }
import ./pilot { fast, hold, second, slow }
import ./rig { Action }
import ./rock { Rock }
import ./units { ticks_per_second }
import ./wild
import ./wind { Wind }

// The helper's hands are 10 m straight below the anchor, and there's no wind.
const open_air = Cliff {
  name: "",
  advice: "",
  rocks: [],
  helper: Helper { feet: point(0.75, 11.5), facing: :left },
  wind: Wind { peak: 0.0, period: 10.0 },
}

fn with_floor_at(depth: F64) -> Cliff {
  Cliff { ..open_air, rocks: [Rock([(-9.0, depth), (9.0, depth), (0.0, depth + 1.0)])] }
}

test "a basket that's braked within reach is delivered whole" {
  var delivery = Delivery(open_air)
  hold(edit delivery, fast(:pay_out), 3 * second)
  expect delivery.verdict() is :too_fast and delivery.status is :under_way
  hold(edit delivery, fast(:brake), second)
  expect delivery.status is :accepted and delivery.honey.delivered == 5000
}

test "a basket that's paid out past the helper isn't taken" {
  var delivery = Delivery(open_air)
  hold(edit delivery, fast(:pay_out), 4 * second)
  hold(edit delivery, fast(:brake), second)
  expect delivery.verdict() is :too_far and delivery.honey.delivered == 0
}

test "a basket that's paid out slowly is taken as it comes within reach, with no brake" {
  var delivery = Delivery(open_air)
  hold(edit delivery, slow(:pay_out), 10 * second)
  expect delivery.status is :accepted and delivery.rig.position.y.is_near(8.75, 0.02)
}

test "a basket that the slow rope sets straight down on rock spills nothing" {
  var delivery = Delivery(with_floor_at(8.5))
  hold(edit delivery, slow(:pay_out), 12 * second)
  expect delivery.rig.position.y.is_near(8.48, 1e-6) and delivery.bumps.is_empty()
}

test "a basket that's dropped at the helper's feet is delivered short" {
  var delivery = Delivery(with_floor_at(11.0))
  hold(edit delivery, fast(:pay_out), 4 * second)
  expect delivery.status is :accepted and delivery.bumps.size == 1
  expect delivery.honey.delivered == 4600 and delivery.honey.spilled() == 400
}

test "a blow of just under 0.5 m/s spills nothing, and one of just over does" {
  // The rope gathers speed at 8 m/s², and the basket stops 2 cm short of the floor.
  (speed, grams) = each((0.45, 0), (0.55, 30), (1.0, 100), (1.4, 196))
  var delivery = Delivery(with_floor_at(4.02 + speed * speed / 16.0))
  hold(edit delivery, fast(:pay_out), second)
  expect delivery.bumps.size == min(grams, 1)
  expect (delivery.honey.spilled() - grams).abs() <= grams / 10
}

test "enough bumps empty the basket" {
  var delivery = Delivery(with_floor_at(5.0))
  for _ in 0..13 {
    hold(edit delivery, fast(:pay_out), second)
    hold(edit delivery, fast(:haul), second)
  }

  expect delivery.status is :emptied and delivery.honey.spilled() == 5000
  expect delivery.bumps.size == 13
}

test "waiting draws bees four times as fast as working the rope" {
  var waiting = Delivery(open_air), working = Delivery(open_air)
  hold(edit waiting, fast(:brake), 16 * second)
  for _ in 0..8 {
    hold(edit working, fast(:pay_out), second)
    hold(edit working, fast(:haul), second)
  }

  expect waiting.swarm.count() == 8 and waiting.honey.spilled_by_bees == 128
  expect working.swarm.count() == 2 and working.honey.spilled_by_bees == 20
}

test "to the bees, a slow rope is a moving rope" {
  var delivery = Delivery(open_air)
  hold(edit delivery, slow(:pay_out), 8 * second)
  hold(edit delivery, slow(:haul), 8 * second)
  expect delivery.swarm.count() == 2 and delivery.honey.spilled_by_bees == 20
}

test "bees empty a basket that's left hanging, whichever key was pressed last" {
  var delivery = Delivery(open_air)
  hold(edit delivery, fast(each(Action.all)), 110 * second)
  expect delivery.status is :emptied and delivery.honey.spilled_by_bees == 5000
}

test "a haul that has stalled counts as waiting" {
  // These keys snag the basket under the needle's eye.
  var delivery = Delivery(cliffs.all[2])
  hold(edit delivery, fast(:brake), 3 * second)
  hold(edit delivery, fast(:pay_out), 5 * second)
  hold(edit delivery, fast(:brake), 3 * second)
  hold(edit delivery, fast(:haul), 5 * second)

  snagged = copy delivery
  hold(edit delivery, each(fast(:haul), slow(:haul)), 8 * second)
  expect delivery.status is :under_way and delivery.rig.length.is_near(snagged.rig.length, 1e-6)
  expect delivery.swarm.count() == snagged.swarm.count() + 4

  hold(edit delivery, fast(:pay_out), second)
  expect delivery.rig.position.y > snagged.rig.position.y + 1.0
}

test "a basket that's whipped into a lip by a haul spills honey" {
  // These keys swing it under the needle's eye, and then haul it up to the eye's left corner.
  var delivery = Delivery(cliffs.all[2]), fastest = 0.0
  hold(edit delivery, fast(:haul), 5 * second)
  hold(edit delivery, fast(:pay_out), 15 * second)
  while delivery.rig.position.y > 12.5 {
    fastest = max(fastest, delivery.rig.velocity.length())
    delivery.tick(fast(:haul))
  }

  // All the speed that it has left is the rope's.
  expect fastest > 4.0 and delivery.rig.velocity.length().is_near(2.0, 0.01)
  expect delivery.bumps.size == 1
  expect (delivery.bumps[0].place - point(-1.0, 12.5)).length() < 0.25
  expect delivery.honey.spilled_by_bumps > 1000
}

test "each hard jerk of the wild swing is one bump, and the third empties the basket" {
  delivery = pilot.wild_swing(30.0)
  expect delivery.bumps.size == 3
  for index, (seconds, jerk) in [(11.7, 4.85), (16.1, 7.67), (24.3, 9.03)] {
    bump = delivery.bumps[index]
    expect units.to_seconds(bump.tick).is_near(seconds, 0.05)
    expect bump.speed.is_near(jerk - 2.0, 0.05)
  }

  expect (delivery.bumps[0].grams - 810).abs() <= 60
  expect (delivery.bumps[1].grams - 3210).abs() <= 60
  expect delivery.status is :emptied and delivery.ticks == delivery.bumps[2].tick
  expect delivery.honey.delivered == 0 and delivery.honey.spilled() == 5000
}

test "hauling a slack rope taut lifts a basket off rock without a bump" {
  var delivery = Delivery(cliffs.all[3])
  hold(edit delivery, fast(:pay_out), 4 * second)
  hold(edit delivery, fast(:brake), second)
  expect delivery.bumps.map(bump => bump.grams) == [376]
  expect delivery.rig.slack().is_near(1.0, 0.01)

  hold(edit delivery, fast(:haul), 4 * second)
  expect delivery.bumps.size == 1 and delivery.rig.position.y < 4.0
}

// This looks only at how the basket moves, and not at what stopped it.
fn check_stops_in_wild_play(cliff: Size, seed: u64, presses_s: Bool = false) {
  var rigs: List<Rig> = [Delivery(cliffs.all[cliff]).rig]
  delivery =
    wild.play(cliffs.all[cliff], seed, wild.usual(presses_s), so_far => rigs.push(so_far.rig))

  // A blow at the very end of a tick does most of its stopping in the next.
  for tick in 1..=delivery.ticks {
    lost = rigs[tick - 1].velocity.length() - rigs[tick].velocity.length()
    expect lost < 3.0 or delivery.bumps.any(bump => tick - 1 <= bump.tick <= tick)
  }

  for bump in delivery.bumps.filter(bump => bump.tick < delivery.ticks) {
    [before, during, after] = rigs[bump.tick - 1..bump.tick + 2] else panic("a tick is missing")
    jolt =
      (during.velocity - before.velocity).length() + (after.velocity - during.velocity).length()

    // Within the tick, gravity and a haul can give back some of the speed that the blow took.
    regained = 0.4 + max(before.length - during.length, 0.0) * F64(ticks_per_second)
    expect jolt + regained > bump.speed
  }
}

test "in wild play every hard stop is a bump, and no bump comes without a jolt" (seed: u64) {
  check_stops_in_wild_play(each(0..cliffs.count), seed)
}

test "with the slow rope too, every hard stop is a bump, and no bump comes without a jolt" (
  seed: u64,
) {
  check_stops_in_wild_play(each(0..cliffs.count), seed, presses_s: true)
}

test "a bump has a jolt even if rock stops the basket and a haul takes it on in the same tick" {
  check_stops_in_wild_play(5, 3287790883446483645)
}

test grams_spilled_at {
  0.6 => 36
  2.0 => 400
  8.0 => 6400
}
