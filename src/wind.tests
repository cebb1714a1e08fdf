import ./units

const breeze = Wind { peak: -8.0, period: 10.0 }

test "a gust swells, dies and comes again" {
  expect breeze.speed_at(0.0) == 0.0
  expect breeze.speed_at(each(1.5, 11.5)).is_near(-8.0, 1e-9)
  expect breeze.speed_at(each(3.0, 9.9)) == 0.0
}

test "the air is still for as long as the forecast says" {
  expect breeze.seconds_to_gust(14.0) == 6.0
  expect breeze.seconds_to_gust(11.0) is none
}

test "what drifts on the wind moves at the wind's speed" {
  var carried = 0.0
  for tick in 0..1000 {
    carried += breeze.speed_at(units.to_seconds(tick)) * units.to_seconds(1)
    expect breeze.drift_at(units.to_seconds(tick) + units.to_seconds(1) / 2.0)
      .is_near(carried, 0.01)
  }
}
