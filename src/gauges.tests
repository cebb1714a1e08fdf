import ./cliffs
import ./units

fn gauges_after(cliff: Size, action: Action, ticks: Int) -> Text {
  var delivery = Delivery(cliffs.all[cliff]), session = ui.Session.new((23, 12))
  for _ in 0..ticks { delivery.tick(action) }
  session.render((edit provider) => with ui.View = edit provider { show(delivery, action) }).text()
}

test kilograms {
  0    => "0.000 kg"
  4050 => "4.050 kg"
}

test "a fresh basket is full, and has no swing to work with" {
  shown = gauges_after(0, :brake, 0)
  expect shown.contains("██████ 5.000 kg") and shown.contains("To grow wait for wind")
  expect shown.contains("━━━───────●───────━━━")
}

test "the wind reading gives a gust's speed and direction, or the wait for the next" {
  expect gauges_after(1, :brake, 45).contains("10 m/s ››››")
  expect gauges_after(2, :brake, 45).contains("14 m/s ‹‹‹‹‹‹")
  expect gauges_after(1, :brake, 4 * units.ticks_per_second).contains("gust in 12 s")
}

test "a basket that's passing the helper is called fast" {
  expect gauges_after(0, :pay_out, 130).contains("2.0 m/s fast!")
  expect not gauges_after(0, :pay_out, 60).contains("fast!")
}

test "the two cues are always opposite, and no reading is cut short" {
  shown = gauges_after(2, :pay_out, each(50, 70, 90, 110))
  expect shown.contains("To grow ↑ haul") == shown.contains("To calm ↓ pay out")
  expect shown.contains("To grow ↓ pay out") == shown.contains("To calm ↑ haul")
  expect not shown.contains("…")
}

test "a basket that's lying on rock gets no swing cues" {
  shown = gauges_after(3, :pay_out, 120)
  expect shown.contains("The rope is slack") and not shown.contains("To grow")
}
