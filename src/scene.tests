import extra/tui { Frame }
import ./cliffs

fn drawn(delivery: Delivery) -> Frame {
  var frame = Frame.new((56, 23))
  of(delivery, 56, 23).draw(edit frame)
  frame
}

// The rows that have any ink of this color.
fn rows_with(delivery: Delivery, color: Color) -> List<Int> {
  var rows = List<Int>()
  for row, runs in drawn(delivery).runs() {
    if runs.any(run => run.style.color == color or run.style.background == color) { rows.push(row) }
  }

  rows
}

test "wind is drawn whenever it blows, and only then" {
  var delivery = Delivery(each(cliffs.all))
  for _ in 0..4 * units.ticks_per_second {
    expect rows_with(delivery, palette.wind).is_empty() == (delivery.wind_speed() == 0.0)
    delivery.tick(:brake)
  }
}

test "the basket is drawn at the end of the rope, a row down for each meter" {
  var delivery = Delivery(cliffs.all[0])
  expect rows_with(delivery, palette.wicker) == [6]
  for _ in 0..3 * units.ticks_per_second { delivery.tick(:pay_out) }
  expect rows_with(delivery, palette.wicker) == [12]
  expect rows_with(delivery, palette.rope).count(row => 3 <= row < 11) == 8
}

test "bees gather around a basket that waits" {
  var delivery = Delivery(cliffs.all[0])
  expect drawn(delivery).text().count("*") == 1
  for _ in 0..30 * units.ticks_per_second { delivery.tick(:brake) }
  expect drawn(delivery).text().count("*") >= 8
}

test "a bump throws drops of honey, which fall away" {
  var delivery = Delivery(cliffs.all[3])
  while delivery.bumps.is_empty() { delivery.tick(:pay_out) }
  for _ in 0..10 { delivery.tick(:brake) }
  expect drawn(delivery).text().contains("•")
  for _ in 0..30 { delivery.tick(:brake) }
  expect not drawn(delivery).text().contains("•")
}

test "the forecast shows where a swing is going" {
  var delivery = Delivery(cliffs.all[2])

  // By now it's crossing the bottom. Near an end, the basket itself can hide the dots.
  for _ in 0..165 { delivery.tick(:brake) }
  expect not rows_with(delivery, palette.faint).is_empty()
}

test "the gorge's wall reaches the edge of a very wide or tall picture" {
  (columns, rows) = each((300, 21), (51, 80))
  var frame = Frame.new((columns, rows))
  of(Delivery(cliffs.all[0]), columns, rows).draw(edit frame)
  expect frame.text().lines().all(line => line.starts_with("█") or line.starts_with("▀"))
}
