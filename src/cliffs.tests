import math { tau }
import ./audit
import ./delivery { Delivery }
import ./pilot { fast, hold, second }
import ./rig { Action, Rig }
import ./wild

test "every rock is convex, with its corners clockwise" {
  for stone in each(all).rocks {
    expect stone.depth_at(stone.center) > 0.0
    expect stone.corners.all(corner => stone.depth_at(corner).abs() < 1e-9)
  }
}

test "every helper stands on a ledge, and can't reach through rock" {
  cliff = each(all)
  expect cliff.rocks.any(stone => stone.depth_at(cliff.helper.feet).abs() < 1e-9)
  for spoke in 0..36 {
    angle = tau * F64(spoke) / 36.0
    fingertips = cliff.helper.hands() + point(angle.cos(), angle.sin()) * helper.reach
    expect rock.first_contact(cliff.rocks, cliff.helper.hands(), fingertips) is none
  }
}

test "a player who follows the cues can make every delivery without a bump" {
  index = each(0..all.size)
  (landed, _) = pilot.fly(all[index], pilot.plans[index], reaction_ticks: each(6, 8))
  expect landed.status is :accepted and landed.bumps.is_empty()
  expect landed.honey.delivered >= 4750
}

test "only the first delivery can be made by paying out at once and then braking" {
  cliff = all[each(1..all.size)]
  (landed, _) = pilot.fly(cliff, [:pay_out_to(each(11.5, 16.0, 18.3))], reaction_ticks: 8)
  expect landed.status is :emptied
}

test "any keys on any cliff end with all the honey weighed" (
  choice: u8,
  moves: [(Action, u8); 12],
) {
  var attempt = Delivery(all[choice % all.size])
  for (action, ticks) in moves {
    for _ in 0..ticks / 4 {
      attempt.tick(fast(action))
      expect attempt.cliff.rocks.all(stone => stone.depth_at(attempt.rig.position) < 0.0)
    }
  }

  hold(edit attempt, fast(:brake), 110 * second)
  expect attempt.honey.delivered + attempt.honey.spilled() == 5000
}

test "wild play never takes the basket or the rope into a cliff" (
  choice: u8,
  moves: [(wild.Move, u8); 12],
) {
  cliff = all[choice % all.size]
  var basket = Rig(point(1.0, 4.0)), ticks = 0
  for (move, length) in moves {
    for _ in 0..length {
      action = move.action(basket)
      impact = basket.tick(fast(action), cliff.wind.speed_at(units.to_seconds(ticks)), cliff.rocks)
      expect 0.0 <= impact < 100.0
      expect audit.is_clear_of(basket, cliff.rocks) and basket.slack() > -0.001
      expect 1.99 < basket.length < 20.01
      ticks += 1
    }
  }
}

test "the basket moves by the rope and the wind that's shown, whatever bees and spills do" (
  choice: u8,
  moves: [(Action, u8); 8],
) {
  var attempt = Delivery(all[choice % all.size]), bare = copy attempt.rig
  for (action, ticks) in moves {
    for _ in 0..ticks {
      if attempt.status is not :under_way { return }
      _ = bare.tick(fast(action), attempt.wind_speed(), attempt.cliff.rocks)
      attempt.tick(fast(action))
      expect attempt.rig.position == bare.position
    }
  }
}
