import ./pilot

test "a best is replaced by a heavier try, or by one that's as heavy and quicker" {
  var book = Book()
  for (keys, grams, ticks, is_best) in [
    ("b30 p125 b4", 4998, 159, true),
    ("p140 b4", 5000, 144, true),
    ("p125 b4", 5000, 129, true),
    ("b30 p125 b4", 4998, 159, false),
    ("p140 b4", 5000, 144, false),
    ("p112 b4", 5000, 116, true),
    ("p110 b6", 5000, 116, false),
  ] {
    weighed = pilot.play(0, keys)
    expect weighed.honey.delivered == grams and weighed.ticks == ticks
    before = copy book.best[0]
    expect book.enter(0, weighed) == is_best
    expect book.best[0] == if is_best { Frozen.of(weighed) } else { before }
  }

  expect book.total() == 5000 and book.grams(1) is none
}

test "a first try is a best even at nothing, but a quicker nothing doesn't replace it" {
  (slow, quick) = (pilot.play(2, "b9999"), pilot.wild_swing(30.0))
  expect slow.status is :emptied and quick.status is :emptied and quick.ticks < slow.ticks

  var book = Book()
  expect book.enter(2, slow) and not book.enter(2, quick)
  expect book.grams(2) == 0 and book.best[2]?.ticks == slow.ticks
}
