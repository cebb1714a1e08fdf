import extra/tui { Color, Frame }
import ./cliffs
import ./honey { Honey }
import ./ink
import ./pilot { fast, hold, second }
import ./rig { Action }
import ./wild

fn drawn(delivery: Delivery) -> Frame {
  var frame = Frame.new((56, 23))
  of(delivery, 56, 23, :pixels).draw(edit frame)
  frame
}

// The rows that have any ink of this color.
fn rows_with(delivery: Delivery, color: Color) -> List<Int> {
  var rows = List<Int>()
  for row, runs in drawn(delivery).runs() {
    if runs.any(run => run.style.color == color or run.style.background == color) { rows.push(row) }
  }

  rows
}

test "wind is drawn whenever it blows, and only then" {
  var delivery = Delivery(each(cliffs.all))
  for _ in 0..4 * units.ticks_per_second {
    expect rows_with(delivery, palette.wind).is_empty() == (delivery.wind_speed() == 0.0)
    delivery.tick(fast(:brake))
  }
}

test "the basket is drawn at the end of the rope, a row down for each meter" {
  var delivery = Delivery(cliffs.all[0])
  expect rows_with(delivery, palette.wicker) == [6]
  hold(edit delivery, fast(:pay_out), 3 * second)
  expect rows_with(delivery, palette.wicker) == [12]
  expect rows_with(delivery, palette.rope).count(row => 3 <= row < 11) == 8
}

test "bees gather around a basket that waits" {
  var delivery = Delivery(cliffs.all[0])
  expect drawn(delivery).text().count("*") == 1
  hold(edit delivery, fast(:brake), 30 * second)
  expect drawn(delivery).text().count("*") >= 8
}

test "a bump throws drops of honey, which fall away" {
  var delivery = Delivery(cliffs.all[3])
  while delivery.bumps.is_empty() { delivery.tick(fast(:pay_out)) }
  hold(edit delivery, fast(:brake), 10)
  expect drawn(delivery).text().contains("•")
  hold(edit delivery, fast(:brake), 30)
  expect not drawn(delivery).text().contains("•")
}

test "a jerk throws drops too, but only a bump by rock leaves a stain" {
  expect drawn(pilot.wild_swing(12.0)).text().contains("•")

  struck = pilot.play(3, "p120 h120")
  (delivery, is_stained) = each((struck, true), (pilot.wild_swing(14.0), false))
  wax = ink.places(seen(delivery), :pixel, palette.wax)
  expect ink.is_near_any(delivery.bumps[0].place, wax, 0.25) == is_stained
}

test "the forecast shows where a swing is going" {
  var delivery = Delivery(cliffs.all[2])

  // By now it's crossing the bottom. Near an end, the basket itself can hide the dots.
  hold(edit delivery, fast(:brake), 165)
  expect not rows_with(delivery, palette.faint).is_empty()
}

test "the gorge's wall reaches the edge of a very wide or tall picture" {
  (columns, rows) = each((300, 21), (51, 80))
  var frame = Frame.new((columns, rows))
  of(Delivery(cliffs.all[0]), columns, rows, :pixels).draw(edit frame)
  expect frame.text().lines().all(line => line.starts_with("█") or line.starts_with("▀"))
}

fn seen(delivery: Delivery) -> List<ink.Spot> {
  ink.of(of(delivery, ink.columns, ink.rows, :pixels))
}

// The pilot's delivery, at every so many ticks.
fn moments(cliff: Size, every_ticks: Int) -> List<Delivery> {
  (_, actions) = pilot.fly(cliffs.all[cliff], pilot.plans[cliff], reaction_ticks: 8)
  var delivery = Delivery(cliffs.all[cliff]), all = List<Delivery>()
  for action in actions {
    delivery.tick(fast(action))
    if delivery.ticks % every_ticks == 0 { all.push(delivery) }
  }

  all
}

test "streaks drift with the wind, at its speed" {
  var delivery = pilot.play(each(0..cliffs.count), "b{each(35, 43, 51)}"), blown = 0.0
  before = ink.places(seen(delivery), :dot, palette.wind)
  for _ in 0..4 {
    blown += delivery.wind_speed() / 30.0
    delivery.tick(fast(:brake))
  }

  // Find the sideways shift that lays the most dots of one picture on the other's.
  after = ink.places(seen(delivery), :dot, palette.wind)
  shifts = List.filled_by(49, dots => F64(dots - 24) / 8.0)
  best = shifts.max_by(shift => {
    before.count(place => ink.is_near_any(place + point(shift, 0.0), after, 0.01))
  })

  expect best is some(shift) and shift.is_near(blown, 0.2) and blown.abs() > 0.5
}

test "streaks are longer in a faster wind" {
  rising = ink.places(seen(pilot.play(1, "b15")), :dot, palette.wind)
  expect ink.places(seen(pilot.play(1, "b45")), :dot, palette.wind).size > 2 * rising.size
}

test "the helper's ring goes all the way around, 1.25 m from their hands" {
  delivery = Delivery(each(cliffs.all))
  hands = delivery.cliff.helper.hands()
  ring = ink.places(seen(delivery), :dot, palette.good)
  expect ring.all(place => (place - hands).length().is_near(1.25, ink.dot_radius))

  // The helper's own body hides some of it.
  expect ring.size >= 11 and (ink.middle(ring) - hands).length() < 0.5
}

test "the ring is red while the basket is inside it and too fast" {
  (ticks, is_red) = each((100, false), (130, true))
  spots = seen(pilot.play(0, "p{ticks}"))
  expect ink.places(spots, :dot, palette.bad).is_empty() == not is_red
  expect ink.places(spots, :dot, palette.good).is_empty() == is_red
}

test "the dots are where the basket would go in the next 1.5 s if the rope were braked" {
  var most_shown = 0
  for delivery in moments(each(1, 4), 170) {
    var braked = copy delivery, ahead = List<Point>()
    for tick in 1..=45 {
      braked.tick(fast(:brake))
      if tick % 5 == 0 { ahead.push(braked.rig.position) }
    }

    dots = ink.places(seen(delivery), :dot, palette.faint)
    expect dots.all(dot => ink.is_near_any(dot, ahead, ink.dot_radius))
    most_shown = max(most_shown, dots.size)
  }

  expect most_shown >= 7
}

test "the whole rope is drawn, over each lip, and nowhere else" {
  var most_lips = 0
  for delivery in moments(each(3, 4, 5), 150) {
    basket = delivery.rig
    way = basket.route.points() + [basket.position]
    most_lips = max(most_lips, way.size - 2)
    dots = ink.places(seen(delivery), :dot, palette.rope)
    margin = ink.dot_radius + basket.slack().abs()

    // Above the pole's tip is the rope in the gatherer's hands.
    var stray = dots.filter(dot => dot.y > 0.125)
    for index in 1..way.size {
      stray.retain(dot => ink.distance_to_line(dot, way[index - 1], way[index]) > margin)
      for sample in 0..=20 {
        place = way[index - 1].mix(way[index], F64(sample) / 20.0)
        is_behind_basket = (place - basket.position).length() < 1.5
        expect is_behind_basket or ink.is_near_any(place, dots, margin + ink.dot_radius)
      }
    }

    expect stray.is_empty()
  }

  expect most_lips > 0
}

test "the basket is drawn where it is" {
  for delivery in moments(each(1, 4), 170) {
    wicker = ink.places(seen(delivery), :pixel, palette.wicker)
    expect (ink.middle(wicker) - delivery.rig.position).length() < 0.4
  }
}

// The basket is drawn where it is, or else one arrow on the edge points straight at it.
fn check_basket_is_found(delivery: Delivery, columns: Size, rows: Size) {
  picture = of(delivery, columns, rows, :pixels)
  expect picture.place_of(0, 0)
    == of(Delivery(delivery.cliff), columns, rows, :pixels).place_of(0, 0)

  spots = ink.of(picture)
  place = delivery.rig.position
  pixel = 1.0 / picture.scale
  low = picture.place_of(0, 0) - point(pixel, pixel) / 2.0
  high = low + point(F64(columns), F64(rows * 2)) * pixel
  nearest = place.max(low).min(high)
  arrows = spots.filter(spot => spot.kind is :letter('←'..='↙'))
  if nearest == place {
    expect arrows.is_empty()
    expect ink.is_near_any(place, ink.places(spots, :pixel, palette.wicker), pixel)
    return
  }

  [arrow] = arrows else panic("there wasn't one arrow")
  off = (arrow.place - nearest).abs()
  expect off.x <= 0.501 * pixel and off.y <= 1.001 * pixel
  away = (place - nearest).map(part => if part == 0.0 { 0.0 } else { part.sign() })
  expect arrow.kind
    == :letter("↖↑↗← →↙↓↘".char_list()[(4.0 + away.x + 3.0 * away.y).to_int_clamped(0, 8)])
}

test "in wild play the picture keeps its size, and always shows where the basket is" {
  (columns, rows) = each((51, 21), (55, 23), (90, 21), (51, 40))
  var outermost = point(0.0, 0.0)
  for seed, cliff in wild.all_cliffs {
    _ = wild.play(cliff, u64(seed), delivery => {
      place = delivery.rig.position
      is_far_out = place.y < -2.0 or place.x.abs() > 13.0
      if delivery.ticks % (if is_far_out { 4 } else { 150 }) == 0 {
        check_basket_is_found(delivery, columns, rows)
        outermost = point(max(outermost.x, place.x.abs()), min(outermost.y, place.y))
      }
    })
  }

  expect outermost.x > 15.0 and outermost.y < -3.0
}

test "the rock that's drawn is the rock that's there, and the helper stands on it" {
  delivery = Delivery(each(cliffs.all))
  spots = seen(delivery)
  stone = [palette.lit_rock, palette.grass] + palette.rock_layers[..]
  air = List.filled_by(ink.rows, row => palette.sky(F64(row) / F64(ink.rows))) + [palette.mountain]
  for spot in spots {
    is_in_rock = delivery.cliff.rocks.any(rock => rock.depth_at(spot.place) >= 0.0)
    expect not (if is_in_rock { air.has(spot.color) } else { stone.has(spot.color) })
  }

  shirt = ink.middle(ink.places(spots, :pixel, ink.shirt))
  expect (shirt - delivery.cliff.helper.feet - point(0.0, -1.1)).length() < 0.4
}

test "the heap of comb shrinks as honey is spilled" {
  (spilled, lumps) = each((0, 3), (2000, 2), (4999, 1), (5000, 0))
  var picture = Picture(8, 4, point(0.0, 0.0), point(4.0, 4.0)), load = Honey()
  _ = load.spill_by_bump(spilled)
  basket.draw(edit picture, point(2.0, 2.0), load, :pixels)
  expect ink.places(ink.of(picture), :pixel, palette.honey).size == lumps
}

test "the ghost is a hollow outline, around the place where it is" {
  place = point(5.1, 8.3)
  spots = ink.of(of(Delivery(cliffs.all[0]), ink.columns, ink.rows, :pixels, place))
  outline = ink.outline(spots)
  expect outline.size == spots.count(spot => spot.color == palette.ghost)
  expect outline.all(edge => (edge - place).length() < 1.3)
  expect ink.middle(outline).x.is_near(place.x, 0.25) and ink.is_near_any(place, outline, 0.3)
  expect not ink.is_near_any(place - point(0.0, 0.6), outline, 0.3)
  expect ink.outline(seen(Delivery(cliffs.all[0]))).is_empty()
}

test "the ghost never covers my basket" (
  across: i8,
  down: i8,
  extra_columns: ink.Extra,
  extra_rows: ink.Extra,
) {
  delivery = pilot.play(0, "p60")
  (columns, rows) = (51 + extra_columns, 21 + extra_rows)
  place = delivery.rig.position + point(F64(across), F64(down)) / 64.0
  (alone, haunted) = (
    ink.of(of(delivery, columns, rows, :pixels)),
    ink.of(of(delivery, columns, rows, :pixels, place)),
  )
  for color in [palette.wicker, palette.honey] {
    expect ink.places(haunted, :pixel, color) == ink.places(alone, :pixel, color)
  }
}

test "a ghost that's out of the picture gets no arrow" {
  delivery = Delivery(cliffs.all[0])
  place = each(point(0.0, -3.5), point(-20.0, 5.0), point(20.0, 25.0))
  expect ink.of(of(delivery, 55, 23, :pixels, place)) == ink.of(of(delivery, 55, 23, :pixels))
}

test "without color, the basket has a shape of its own, in the air, on rock and over the ghost" (
  cliff: cliffs.CliffNumber,
  keys: [(Action, u8); 4],
  extra_columns: ink.Extra,
  extra_rows: ink.Extra,
) {
  var delivery = Delivery(cliffs.all[cliff])
  for (action, ticks) in [(Action.pay_out, u8(100))] + keys[..] {
    hold(edit delivery, fast(action), ticks)
  }

  place = delivery.rig.position
  picture = of(delivery, 51 + extra_columns, 21 + extra_rows, :letters, ghost: place)
  if ink.covers(picture, place) { ink.check_basket_shape(picture, place) }
}
