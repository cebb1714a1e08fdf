import extra/tui { Frame }
import ./cliffs
import ./pilot

// The first delivery, paid out until it thumps down on the helper's ledge and then hauled back.
fn bumped() -> Delivery {
  var delivery = Delivery(cliffs.all[0])
  while delivery.status is :under_way {
    delivery.tick(if delivery.bumps.is_empty() { :pay_out } else { :haul })
  }

  delivery
}

fn panel_for(delivery: Delivery) -> Text {
  var session = ui.Session.new((23, 20))
  session.render((edit provider) => with ui.View = edit provider { show(delivery, 5.0) }).text()
}

fn grams_beside(name: Str, shown: Str) -> Int {
  lines = shown.lines()
  line = lines.first_where(row => row.contains(name)) else panic("there's no {name}")
  line[14..].replace(".", "").replace("kg", "").trim().to_int() else panic("it isn't a weight")
}

fn drawn(picture: Picture) -> Frame {
  var frame = Frame.new((picture.columns, picture.rows))
  picture.draw(edit frame)
  frame
}

test "the weights on the screen add up to the load" {
  (clean, _) = pilot.fly(cliffs.all[5], pilot.plans[5], reaction_ticks: 8)
  (emptied, _) = pilot.fly(cliffs.all[3], [:pay_out_to(20.0)], reaction_ticks: 8)
  delivery = each(clean, emptied, bumped())
  shown = panel_for(delivery)
  expect grams_beside("Delivered", shown) == delivery.honey.delivered
  expect grams_beside("Delivered", shown) + grams_beside("Spilled", shown) == 5000
  expect grams_beside("bump", shown) == delivery.bumps.sum(bump => bump.grams)
  expect grams_beside("bump", shown) + grams_beside("bee", shown) == grams_beside("Spilled", shown)
  expect grams_beside("Load", shown) == 5000
}

test "the trace marks a bump" {
  expect drawn(trace_picture(bumped(), 55, 23)).text().count("X") == 1
}

test "the trace crosses every row that the basket did, in the color of its last pass" {
  (straight, _) = pilot.fly(cliffs.all[0], pilot.plans[0], reaction_ticks: 8)
  (delivery, action) = each((straight, Action.pay_out), (bumped(), Action.haul))
  rows = drawn(trace_picture(delivery, 55, 23)).runs()
  for row in 7..13 {
    expect rows[row].any(run => run.style.color == gauges.action_color(action))
  }
}

test "the needle starts at zero, and settles on the weight" {
  expect drawn(dial(5000, 0.0, 23, 6)).text() == drawn(dial(0, 9.0, 23, 6)).text()
  expect drawn(dial(5000, 9.0, 23, 6)).text() != drawn(dial(4000, 9.0, 23, 6)).text()
  expect needle_direction(2500.0).x.is_near(0.0, 1e-9)
}
