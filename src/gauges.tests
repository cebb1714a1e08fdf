import ./audit
import ./cliffs
import ./pilot { fast, hold, second }
import ./units
import ./wild { Habits }

fn gauges_for(delivery: Delivery, action: Action) -> Text {
  var session = ui.Session.new((23, 12))
  session
    .render((edit provider) => with ui.View = edit provider { show(delivery, fast(action)) })
    .text()
}

fn gauges_after(cliff: Size, action: Action, ticks: Int) -> Text {
  var delivery = Delivery(cliffs.all[cliff])
  hold(edit delivery, fast(action), ticks)
  gauges_for(delivery, action)
}

test "a fresh basket is full, and has no swing to work with" {
  shown = gauges_after(0, :brake, 0)
  expect shown.contains("██████ 5.000 kg") and shown.contains("To grow wait for wind")
  expect shown.contains("━━━───────●───────━━━")
}

test "the wind reading gives a gust's speed and direction, or the wait for the next" {
  expect gauges_after(1, :brake, 45).contains("10 m/s ››››")
  expect gauges_after(2, :brake, 45).contains("14 m/s ‹‹‹‹‹‹")
  expect gauges_after(1, :brake, 4 * units.ticks_per_second).contains("gust in 12 s")
}

test "a basket that's passing the helper is called fast" {
  expect gauges_after(0, :pay_out, 130).contains("2.0 m/s fast!")
  expect not gauges_after(0, :pay_out, 60).contains("fast!")
}

test "the wild swing is called wide once it has grown" {
  expect gauges_for(pilot.wild_swing(7.5), :haul).lines().has("Swing    43°")
  expect gauges_for(pilot.wild_swing(9.5), :haul).lines().has("Swing    70° wide!")
}

test "a reading of 55° or more is called wide, in the color of a basket that's called fast" {
  (degrees, line) = each(
    (54.4, "Swing    54°"),
    (54.6, "Swing    55° wide!"),
    (55.0, "Swing    55° wide!"),
    (180.0, "Swing   180° wide!"),
  )

  var session = ui.Session.new((23, 1))
  frame = session.render((edit provider) => with ui.View = edit provider { swing_reading(degrees) })
  expect frame.text().lines()[0] == line

  rows = frame.runs()
  expect rows[0].all(run => run.text.contains("wide!") == (run.style.color == palette.bad))
}

test "the two cues are always opposite, and no reading is cut short" {
  shown = gauges_after(2, :pay_out, each(50, 70, 90, 110))
  expect shown.contains("To grow ↑ haul") == shown.contains("To calm ↓ pay out")
  expect shown.contains("To grow ↓ pay out") == shown.contains("To calm ↑ haul")
  expect not shown.contains("…")
}

test "a basket that's lying on rock gets no swing cues" {
  shown = gauges_after(3, :pay_out, 120)
  expect shown.contains("The rope is slack") and not shown.contains("To grow")
}

test "a basket that's lying on rock gets no swing cues, even if its rope is taut" {
  delivery = pilot.play(3, "p60 b90")
  expect delivery.rig.velocity.length() == 0.0 and delivery.rig.slack() < 0.1

  shown = gauges_for(delivery, :brake)
  expect shown.lines().has("Swing  none") and not shown.contains("To grow")
  expect shown.contains("The basket is against") and not shown.contains("slack")
}

// The panel's words, however they're wrapped.
fn words_for(delivery: Delivery) -> Text {
  shown = gauges_for(delivery, :brake)
  shown.words().list().join(" ")
}

test "a slack rope gets the advice to haul on rock, and not in mid-air" {
  lying = pilot.play(3, "p120 b30")
  expect words_for(lying).ends_with("The rope is slack. Haul to lift the basket.")
  expect words_for(pilot.wild_swing(11.5))
    .ends_with("The rope is slack. The basket is flying free.")
}

// Whether the basket has been in one place for the last half second.
fn has_lain_still(delivery: Delivery) -> Bool {
  delivery.ticks >= 15
    and delivery.path.last_items(16)
      .all(past => (past.place - delivery.rig.position).length() < 1e-6)
}

fn check_swing_reading(delivery: Delivery) {
  shown = gauges_for(delivery, :brake)
  basket = delivery.rig
  if has_lain_still(delivery) { expect (number_beside("Swing", shown) else 0.0) == 0.0 }
  if audit.is_near_rock(basket.position, delivery.cliff.rocks, 1e-6) or basket.slack() > 0.2 {
    expect shown.lines().has("Swing  none") and not shown.contains("To grow")
  } else if not audit.is_near_rock(basket.position, delivery.cliff.rocks, 0.01) {
    expect basket.slack() > 0.01 or shown.contains("To grow")
  }
}

test "the panel gives cues for a basket that hangs free, and no swing for one that doesn't" {
  // Paying out comes twice as often, so that the basket gets down to the rock.
  moves = wild.keys_and_pumps(0) + [:hold(:pay_out)]
  habits = Habits { pace: :in_turns(0, 90), moves }
  _ = wild.play(each(cliffs.all), u64(each(0..5)), habits, seconds: 48.0, delivery => {
    if delivery.ticks % 10 == 0 { check_swing_reading(delivery) }
  })
}

// The audit's own geometry says where the rock is.
fn check_notice(delivery: Delivery) {
  said = words_for(delivery)
  is_slack = delivery.rig.slack() > 0.1
  place = delivery.rig.position
  if audit.is_near_rock(place, delivery.cliff.rocks, 1e-6) {
    expect said.contains("Haul to lift") == is_slack and not said.contains("flying")
    expect said.contains("against rock") == not is_slack
  } else if not audit.is_near_rock(place, delivery.cliff.rocks, 0.01) {
    expect not said.contains("Haul to lift") and not said.contains("against rock")
    expect said.contains("flying free") == is_slack
  }

  expect said.contains("The rope is slack.") == is_slack

  // Rock can hold a basket for good, so there the panel has to name a key, and not be cut short.
  if audit.is_near_rock(place, delivery.cliff.rocks, 1e-6) {
    expect said.ends_with(if is_slack { "Haul to lift the basket." } else { "snagged, pay out." })
  }
}

test "what the panel says of rock and a slack rope is true in wild play, and offers a way out" {
  habits = Habits { pace: :by_chance(60), moves: wild.keys_and_pumps(2) }
  _ = wild.play(each(cliffs.all), u64(each(0..5)), habits, delivery => {
    if delivery.ticks % 5 == 0 { check_notice(delivery) }
  })
}

// Returns how far out the basket swings after 8 s of doing what the panel's `row` says, 0.2 s late.
fn width_after_obeying(row: Str) -> F64 {
  var delivery = Delivery(cliffs.all[1]), keys = List.filled(6, Action.brake), width = 0.0
  hold(edit delivery, fast(:brake), 3 * second)
  for tick in 0..8 * units.ticks_per_second {
    shown = gauges_for(delivery, :brake)
    keys.push(
      if shown.contains("{row} ↑") {
        :haul
      } else if shown.contains("{row} ↓") {
        :pay_out
      } else {
        :brake
      }
    )
    delivery.tick(fast(keys[tick]))
  }

  // The next gust comes at 16 s.
  while delivery.seconds() < 16.0 {
    delivery.tick(fast(:brake))
    width = max(width, delivery.rig.position.x.abs())
  }

  width
}

test "pressing what the panel says grows or calms the swing, as it promises" {
  left_alone = width_after_obeying("a row that isn't there")
  expect width_after_obeying("To grow") > 2.0 * left_alone
  expect width_after_obeying("To calm") < 0.5 * left_alone
}

test "the honey reading is what's still in the basket" {
  // This basket has met the sloping overhang at 1.94 m/s, and the others have waited for bees.
  expect gauges_after(3, :pay_out, 120).contains("Honey  ██████ 4.624 kg")
  expect gauges_after(0, :brake, 60 * 30).contains("Honey  ████.. 3.200 kg")
  expect gauges_after(0, :brake, 99 * 30).contains("Honey  █..... 0.100 kg")
}

test "the bee reading counts them, and warns while the rope is still" {
  expect gauges_after(0, :brake, 0).lines().has("Bees   0, coming fast")
  expect gauges_after(0, :brake, 200).lines().has("Bees   3, coming fast")
  expect gauges_after(0, :pay_out, 100).lines().has("Bees   0")
}

// The number on the row with this name, if there is one.
fn number_beside(name: Str, shown: Str) -> F64? {
  lines = shown.lines()
  line = try lines.first_where(row => row.starts_with(name))
  (try line[7..].words().first()).trim_suffix("°").to_float()
}

test "the wind, rope and speed readings are true all the way down" {
  index = each(2, 4)
  (_, actions) = pilot.fly(cliffs.all[index], pilot.plans[index], reaction_ticks: 8)
  var delivery = Delivery(cliffs.all[index])
  for tick, action in actions {
    if tick % 7 == 0 {
      shown = gauges_for(delivery, action)
      expect (number_beside("Wind", shown) else 0.0).is_near(delivery.wind_speed().abs(), 0.5)
      expect number_beside("Rope", shown)?.is_near(delivery.rig.length, 0.051) == true
      expect number_beside("Speed", shown)?.is_near(delivery.rig.velocity.length(), 0.051) == true
    }

    delivery.tick(fast(action))
  }
}

test "at the end of a swing, the marker is at that end of its track, beside the angle" {
  side = each(-1.0, 1.0)
  var delivery = Delivery(cliffs.all[1])
  while delivery.seconds() < 3.0 or delivery.rig.velocity.x * side < 0.1 {
    delivery.tick(fast(:brake))
  }

  while delivery.rig.velocity.x * side > 0.0 { delivery.tick(fast(:brake)) }

  shown = gauges_for(delivery, :brake)
  track = if side < 0.0 { "●━━───────────────━━━" } else { "━━━───────────────━━●" }
  degrees = delivery.rig.position.x.abs().atan2(delivery.rig.position.y).to_degrees()
  expect shown.contains(track) and number_beside("Swing", shown)?.is_near(degrees, 0.6) == true
}
