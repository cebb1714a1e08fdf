// The screen of a basket on the scale.
import ./ink
import ./palette
import ./player { Player }
import ./scene
import ./weighing
import /test/keyboard { down, enter, escape }

test "a basket that's taken is weighed" {
  var player = Player()
  player.press(enter)
  player.deliver_first_basket()
  expect player.screen().contains("Delivered      5.000 kg")
  expect player.screen().contains("Not a drop lost!")
}

test "an emptied basket is weighed at nothing" {
  var player = Player()
  player.press(enter + " ")
  while player.game.stage is :lowering { player.game.tick() }
  expect player.screen().contains("Delivered      0.000 kg")
  expect player.screen().contains("Nothing left to weigh")
  player.press(escape)
  expect player.game.book.grams(0) == 0 and player.screen().contains("Straight down     0.000")
  expect player.screen().contains("The far ledge         -")
}

test "the wild swing is weighed at nothing, after three bumps" {
  (columns, rows) = each((76, 22), (80, 24))
  var player = Player()
  player.session.resize((columns, rows))
  player.swing_wildly(30.0)
  expect player.screen().contains("by 3 bumps")
  expect player.screen().contains("Delivered      0.000 kg")
  expect player.screen().contains("Spilled        5.000 kg")
  expect player.sees(weighing.trace_picture(player.game.delivery, columns - 25, rows - 1, :pixels))
}

test "a weighing's remark changes at 4.750 kg and at 3.500 kg" {
  (keys, weight, remark) = each(
    ("b530 h30 p155 b4", "4.750 kg", "A fine basket"),
    ("b561 p125 b4", "4.748 kg", "Sticky, but welcome"),
    ("b1525 p125 b4", "3.500 kg", "Sticky, but welcome"),
    ("b1530 p120 b4", "3.498 kg", "More wax than honey"),
  )

  var player = Player()
  player.press(enter)
  player.play(keys)
  expect player.shows(["Delivered      {weight}", remark])
}

test "a weighing says that it's a new best, or else gives the best's weight and time" {
  var player = Player()
  player.press(enter)
  for (keys, grams, time, standing) in [
    ("p125 b4", "5.000 kg", "4.3 s", "New best!"),
    ("b30 p125 b4", "4.998 kg", "5.3 s", "Best: 5.000 kg, 4.3 s"),
    ("p140 b4", "5.000 kg", "4.8 s", "Best: 5.000 kg, 4.3 s"),
    ("p112 b4", "5.000 kg", "3.9 s", "New best!"),
    ("p110 b6", "5.000 kg", "3.9 s", "Best: 5.000 kg, 3.9 s"),
  ] {
    player.play(keys)
    expect player.shows(["Delivered      {grams}", "Its path, in {time}", standing])
    expect player.shows(["New best!"]) != player.shows(["Best:"])
    player.press("r")
  }
}

test "the screen shows the basket on its way, and then its trace beside a needle that comes to rest" {
  var player = Player()
  player.press(enter + down, 45)
  expect player.sees(scene.of(player.game.delivery, 55, 23, :pixels))

  player.press("", 80)
  player.press(" ", 10)
  expect player.sees(weighing.trace_picture(player.game.delivery, 55, 23, :pixels))

  // Its clock stops after 2 s, and more time wouldn't have moved the needle.
  swinging = player.screen()
  player.press("", 70)
  settled = player.screen()
  expect player.game.stage == :weighing(60) and settled != swinging
  for _ in 0..300 { player.game.tick() }
  expect player.screen() == settled
}

test "a clean delivery is weighed with the rock where it was, and the face and the basket in view" {
  var player = Player()
  player.press(enter)
  in_play = player.spots()
  player.deliver_first_basket()
  expect player.screen().contains("Delivered      5.000 kg")

  weighed = player.spots()
  for color in [palette.lit_rock, palette.grass] + palette.rock_layers[..] {
    expect ink.places(weighed, :pixel, color) == ink.places(in_play, :pixel, color)
  }

  for color in [ink.hat, ink.skin, palette.wicker, palette.honey] {
    expect ink.places(weighed, :pixel, color).size == ink.places(in_play, :pixel, color).size
  }
}

test "the weighing's legend has every key, and the bump" {
  var player = Player.smallest()
  player.press(enter)
  player.play("p125 b4")
  expect player.shows(["⠒⠒ ↑ haul", "⠒⠒ ■ brake", "⠒⠒ ↓ pay out", "X bump"])
}

test "the weighing has room to say that a best wasn't saved, until it has been" {
  var player = Player.smallest()
  player.press(enter)
  player.play("p125 b4")
  expect player.game.is_save_due
  player.game.note_save(did_work: false)
  expect player.shows(["New best!", "Not saved", "X bump"])
  player.check_fit_and_hints()
  player.game.note_save(did_work: true)
  expect not player.shows(["Not saved"])
}
