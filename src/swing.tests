import ./pilot { fast, released }
import ./units { ticks_per_second }

test "a swing's size reads the same all the way across" {
  var basket = released(8.0, -20.0)
  expect Swing.of(basket).side().is_near(-1.0, 1e-9)
  while basket.velocity.x >= 0.0 {
    _ = basket.tick(fast(:brake), 0.0, [])
    expect Swing.of(basket).widest.to_degrees().is_near(20.0, 0.8)
  }

  expect Swing.of(basket).side().is_near(1.0, 0.01)
}

test "a basket that hangs still has no swing" { expect Swing.of(released(8.0, 0.0)).widest == 0.0 }

test "a basket that would go over the top reads as 180°" {
  var basket = released(6.0, 85.0)
  while Swing.of(basket).widest.to_degrees() < 180.0 and basket.length > 2.01 {
    _ = basket.tick(fast(:haul), 0.0, [])
  }

  expect Swing.of(basket).widest.to_degrees() == 180.0
}

// The size of a swing of 15° after ten seconds of following the cues, `delay` ticks late.
fn degrees_after_cues(length: F64, aim: Aim, delay: Size) -> F64 {
  var basket = released(length, 15.0), actions = List.filled(delay, Action.brake)
  for tick in 0..10 * ticks_per_second {
    actions.push(Swing.of(basket).cue(aim))
    _ = basket.tick(fast(actions[tick]), 0.0, [])
  }

  Swing.of(basket).widest.to_degrees()
}

test "the cues work for a quick player and a slow one" {
  length = each(5.0, 8.0, 11.0)
  delay = each(4, 8, 12)
  expect degrees_after_cues(length, :grow, delay) > 21.0
  expect degrees_after_cues(length, :calm, delay) < 9.0
}
