import extra/tui { Color, Frame }
import ./cliffs
import ./delivery { Waypoint }
import ./helper { Facing, Helper }
import ./ink
import ./pilot { fast, hold }
import ./scene
import ./wild

// The first delivery, paid out until it thumps down on the helper's ledge and then hauled back.
fn bumped() -> Delivery {
  var delivery = Delivery(cliffs.all[0])
  while delivery.status is :under_way {
    delivery.tick(fast(if delivery.bumps.is_empty() { :pay_out } else { :haul }))
  }

  delivery
}

// The first delivery, after a wait that lets the bees at it.
fn delayed(seconds: Int) -> Delivery {
  var delivery = Delivery(cliffs.all[0])
  hold(edit delivery, fast(:brake), seconds * units.ticks_per_second)
  while delivery.status is :under_way {
    delivery.tick(fast(if delivery.rig.length < 12.0 { :pay_out } else { :brake }))
  }

  delivery
}

fn panel_for(delivery: Delivery, seconds: F64 = 5.0) -> Frame {
  var session = ui.Session.new((23, 20))
  session.render((edit provider) => with ui.View = edit provider {
    show(delivery, seconds, none, is_saved: true)
  })
}

fn grams_beside(name: Str, shown: Str) -> Int {
  lines = shown.lines()
  line = lines.first_where(row => row.contains(name)) else panic("there's no {name}")
  line[14..].replace(".", "").replace("kg", "").trim().to_int() else panic("it isn't a weight")
}

test "the weights on the screen add up to the load" {
  (clean, _) = pilot.fly(cliffs.all[5], pilot.plans[5], reaction_ticks: 8)
  (emptied, _) = pilot.fly(cliffs.all[3], [:pay_out_to(20.0)], reaction_ticks: 8)
  delivery = each(clean, emptied, bumped())
  shown = panel_for(delivery).text()
  expect grams_beside("Delivered", shown) == delivery.honey.delivered
  expect grams_beside("Delivered", shown) + grams_beside("Spilled", shown) == 5000
  expect grams_beside("bump", shown) == delivery.bumps.sum(bump => bump.grams)
  expect grams_beside("bump", shown) + grams_beside("bee", shown) == grams_beside("Spilled", shown)
  expect grams_beside("Load", shown) == 5000
}

test "the trace marks a bump" {
  expect ink.frame_of(trace_picture(bumped(), 55, 23, :pixels)).text().count("X") == 1
}

test "the trace crosses every row that the basket did, in the color of its last pass" {
  (straight, _) = pilot.fly(cliffs.all[0], pilot.plans[0], reaction_ticks: 8)
  (delivery, action) = each((straight, Action.pay_out), (bumped(), Action.haul))
  rows = ink.frame_of(trace_picture(delivery, 55, 23, :pixels)).runs()
  for row in 7..13 {
    expect rows[row].any(run => run.style.color == gauges.action_color(action))
  }
}

test "the needle starts at zero, and settles on the weight" {
  expect ink.frame_of(dial(5000, 0.0, 23, 6)).text() == ink.frame_of(dial(0, 9.0, 23, 6)).text()
  expect ink.frame_of(dial(5000, 9.0, 23, 6)).text() != ink.frame_of(dial(4000, 9.0, 23, 6)).text()
  expect needle_direction(2500.0).x.is_near(0.0, 1e-9)
}

test "the trace follows the basket's whole path, in the color of each key, and goes nowhere else" {
  index = each(0..cliffs.count)
  (delivery, _) = pilot.fly(cliffs.all[index], pilot.plans[index], reaction_ticks: 8)
  path = delivery.path
  spots = ink.of(trace_picture(delivery, ink.columns, ink.rows, :pixels))
  var trace = List<Point>()
  for action in Action.all {
    dots = ink.places(spots, :dot, gauges.action_color(action)).filter(dot => dot.y > 0.125)
    for dot in dots {
      expect any_move(
        path,
        action,
        (from, to) => ink.distance_to_line(dot, from, to) <= ink.dot_radius,
      )
    }

    trace.append(dots)
  }

  // A later pass in another color takes over a whole cell, and the two sprites cover the end.
  for waypoint in path {
    is_covered = (waypoint.place - delivery.cliff.helper.hands()).length() < 2.5
    expect is_covered or ink.is_near_any(waypoint.place, trace, 0.55)
  }

  expect (ink.middle(ink.places(spots, :pixel, palette.wicker)) - delivery.rig.position).length()
    < 0.4
}

fn trace_dots(spots: [ink.Spot]) -> List<Point> {
  Action.all.flat_map(action => ink.places(spots, :dot, gauges.action_color(action)))
}

// These are the pictures on screens of 76 by 22 and 80 by 24.
test "the wild swing's weighing shows the top of its loop, and the helper" {
  (columns, rows) = each((51, 21), (55, 23))
  spots = ink.of(trace_picture(pilot.wild_swing(30.0), columns, rows, :pixels))
  expect ink.is_near_any(point(-0.3, -3.5), trace_dots(spots), 0.3)
  expect ink.is_near_any(point(-1.0, 17.75), ink.places(spots, :pixel, :rgb(200, 195, 205)), 0.9)

  // Shrinking has left out none of the helper's hat, skin or shirt.
  for (color, count) in [(ink.hat, 3), (ink.skin, 2), (ink.shirt, 3)] {
    expect ink.places(spots, :pixel, color).count(place => place.y > 10.0) == count
  }
}

// Every place on the path has the trace, an X or one of the two sprites in its cell, and the helper
// is in view. Returns whether all that would have fit in the picture that was seen during play.
fn check_all_is_shown(delivery: Delivery, columns: Size, rows: Size) -> Bool {
  picture = trace_picture(delivery, columns, rows, :pixels)
  spots = ink.of(picture)
  pixel = 1.0 / picture.scale
  marks = ink.places(spots, :letter('X'), palette.bad)
  inked = trace_dots(spots) + marks
  for waypoint in delivery.path {
    expect ink.covers(picture, waypoint.place)
    is_covered = (waypoint.place - delivery.cliff.helper.hands()).length() < 3.5
      or (waypoint.place - delivery.rig.position).length() < 2.0
    expect is_covered or ink.is_near_any(waypoint.place, inked, 2.0 * pixel)
  }

  expect delivery.bumps.all(bump => ink.is_near_any(bump.place, marks, 1.2 * pixel))
  expect ink.covers(picture, delivery.cliff.helper.feet)

  in_play = scene.of(delivery, columns, rows, :pixels)
  did_fit = delivery.path.all(waypoint => ink.covers(in_play, waypoint.place))
  if did_fit {
    expect picture.scale == in_play.scale and picture.place_of(0, 0) == in_play.place_of(0, 0)
  } else {
    // It has shrunk no more than it had to, if at all, so some of the path is right at an edge.
    expect picture.scale <= in_play.scale
    expect picture.scale == in_play.scale
      or delivery.path.any(waypoint => not ink.covers(picture, waypoint.place, pixel))
  }

  did_fit
}

test "the weighing shows all of a wild path, and its picture changes only if it has to" {
  (columns, rows) = each((51, 21), (55, 23), (90, 21), (51, 26))
  var fitted = 0
  for seed, cliff in wild.all_cliffs {
    delivery = wild.play(cliff, u64(seed), _ => {})
    if check_all_is_shown(delivery, columns, rows) { fitted += 1 }
  }

  _ = check_all_is_shown(pilot.wild_swing(30.0), columns, rows)
  expect 0 < fitted < wild.all_cliffs.size
}

// The weighing has as many pixels of these colors as the helper and the basket have when they're
// drawn far apart. The gatherer and the combs are left of x = -3.4 or above y = 5.
fn check_sprites_are_whole(
  delivery: Delivery,
  columns: Size,
  rows: Size,
  colors: [Color],
  look: basket.Look,
) {
  picture = trace_picture(delivery, columns, rows, look)
  spots = ink.of(picture).filter(spot => spot.place.x > -3.4 or spot.place.y > 5.0)

  var apart = Picture(60, 30, point(0.0, 0.0), point(60.0, 60.0) / picture.scale)
  scenery.draw_helper(edit apart, Helper { feet: point(2.0, 4.0), facing: :right })
  basket.draw(edit apart, point(6.0, 4.0), delivery.honey, :pixels)
  whole = ink.of(apart)
  for color in colors {
    expect ink.places(spots, :pixel, color).size == ink.places(whole, :pixel, color).size
  }
}

test "wherever a helper takes the basket, their hat and face show, and so does all of it" (
  across: i8,
  down: i8,
  facing: Facing,
  extra_columns: ink.Extra,
  extra_rows: ink.Extra,
) {
  // The basket comes to rest 10 m down, anywhere within their reach.
  offset = point(F64(across), F64(down)) / 100.0
  within = offset.normalize_or_zero() * min(offset.length(), 1.2)
  feet = point(-0.75 * facing.sign, 11.5) + within
  var delivery = Delivery(cliffs.Cliff { ..cliffs.all[0], helper: Helper { feet, facing } })
  while delivery.status is :under_way {
    delivery.tick(fast(if delivery.ticks < 90 { :pay_out } else { :brake }))
  }

  expect delivery.status is :accepted
  colors = [ink.hat, ink.skin, palette.wicker, palette.honey]
  check_sprites_are_whole(delivery, 51 + extra_columns, 21 + extra_rows, colors, :pixels)
  check_sprites_are_whole(delivery, 51 + extra_columns, 21 + extra_rows, colors[..2], :letters)
}

test "the X of a jerk beside the helper's head doesn't hide it" {
  // This replays a wild delivery, with the helper's face at its one jerk or half a meter from it.
  jerked = wild.play(cliffs.all[1], 19, _ => {})
  face = jerked.bumps[0].place + point(F64(each(-1..=1)), F64(each(-1..=1))) / 2.0
  moved = Helper { feet: face + point(0.0, 1.75), facing: :right }
  var delivery = Delivery(cliffs.Cliff { ..jerked.cliff, helper: moved })
  for waypoint in jerked.path[1..] { delivery.tick(waypoint.grip) }

  expect delivery.bumps == jerked.bumps
  check_sprites_are_whole(delivery, 55, 23, [ink.hat, ink.skin], :pixels)
}

// Whether `is_match` holds for any tick's move that was made with this action.
fn any_move(path: [Waypoint], action: Action, is_match: fn(Point, Point) -> Bool) -> Bool {
  for index, waypoint in path {
    if waypoint.grip.action == action and is_match(path[max(index - 1, 0)].place, waypoint.place) {
      return true
    }
  }

  false
}

test "each key has a color of its own" {
  expect Action.all.map(gauges.action_color).group_by(color => "{color}").size == 3
}

test "a bump is marked where it happened" {
  delivery = bumped()
  spots = ink.of(trace_picture(delivery, ink.columns, ink.rows, :pixels))
  [mark] = ink.places(spots, :letter('X'), palette.bad) else panic("there wasn't one mark")
  expect (mark - delivery.bumps[0].place).length() < 0.3
}

// The weight that a place on the dial stands for. Its scale runs from 14.4° to 165.6°.
fn grams_toward(place: Point) -> F64 {
  ((-place.y).atan2(-place.x).to_degrees() - 14.4) / 151.2 * 5000.0
}

test "the panel's needle points at what was delivered, and its numbers are kilograms" {
  (wait, least, most) = each((0, 5000, 5000), (40, 3500, 4300), (75, 1000, 2200), (110, 0, 0))
  delivery = delayed(wait)
  expect least <= delivery.honey.delivered <= most

  // By this time the screen has stopped redrawing, so the needle has to be at rest.
  spots = ink.in_frame(panel_for(delivery, settling_seconds), dial(0, 0.0, 23, 6))
  needle = ink.places(spots, :dot, palette.honey)
  tip = needle.max_by(dot => dot.length()) else panic("there's no needle")
  expect grams_toward(tip).is_near(F64(delivery.honey.delivered), 100.0)

  for kilogram, digit in "012345".char_list() {
    [number] = ink.places(spots, :letter(digit), palette.rope) else panic("there's no {digit}")
    expect grams_toward(number).is_near(F64(kilogram * 1000), 200.0)
  }
}

test "the panel counts the bumps, the bees and the seconds" {
  delivery = bumped()
  shown = panel_for(delivery).text()
  expect shown.contains("by 1 bump ") and shown.contains("by 48 bees")
  expect shown.contains("Its path, in 106.0 s")
  expect panel_for(delayed(40)).text().contains("by 0 bumps")
}

fn remark_on(grams: Int) -> Text {
  var load = Honey()
  _ = load.spill_by_bump(5000 - grams)
  load.hand_over()
  "{remark(load)}"
}

test remark_on {
  5000 => "Not a drop lost!"
  4999 => "A fine basket"
  4749 => "Sticky, but welcome"
  1    => "More wax than honey"
  0    => "Nothing left to weigh"
}

test "without color, the basket has a shape of its own, however its delivery ended" {
  (columns, rows) = each((51, 21), (55, 23), (90, 40))

  // This one lies empty on the overhang, among so many Xs that they cover it.
  var endings: List<Delivery> = [pilot.play(3, "b80 p80 h40 p70 h20 p3100"), bumped(), delayed(0)]
  for seed, cliff in wild.all_cliffs {
    endings.push(wild.play(cliff, u64(seed), _ => {}))
  }

  for delivery in endings {
    picture = trace_picture(delivery, columns, rows, :letters)
    ink.check_basket_shape(picture, delivery.rig.position)
  }
}
