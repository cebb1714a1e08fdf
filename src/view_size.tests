// The smallest terminal, and one that's too small.
import ./cliffs
import ./gauges
import ./pilot
import ./player { Player }
import /test/keyboard { down, enter, right }

test "the game waits while the terminal is too small" {
  var player = Player()
  player.press(enter + down, 10)
  player.session.resize(each((75, 22), (76, 21)))
  player.press("", 30)
  expect player.game.delivery.ticks == 10 and player.screen().contains("at least 76 by 22")
  player.session.resize((76, 22))
  player.press("", 5)
  expect player.game.delivery.ticks == 15
}

test "at the smallest size each screen of a first try fits, with its hints and all its advice" {
  cliff = each(0..cliffs.count)
  var player = Player.smallest()
  for keys in [down.repeat(cliff), enter, "s"] {
    player.press(keys)
    player.check_fit_and_hints()
  }

  words = player.panel_words()
  expect words.contains("{cliffs.all[cliff].advice} ↑, ↓ or Space begins")
  expect words.contains("Slow rope ON") and words.contains("s slow g hide ghost")
  expect player.shows(["q quit"])

  player.play("s p9999")
  expect player.game.stage is :weighing(_)
  player.check_fit_and_hints()
}

test "at the smallest size each screen of a replay and a practice fits, with its hints" {
  // Bees take 100 s to empty a basket, which is as wide as a time gets.
  cliff = each(0..cliffs.count)
  emptied = pilot.play(cliff, "b9999")
  var player = Player.smallest("{cliff + 1} 0 b{emptied.ticks}\n" + "bad\n".repeat(100_000))
  for keys in [down.repeat(cliff), "w", right, enter, "g", "s"] {
    player.press(keys)
    player.check_fit_and_hints()
  }

  player.play("b9999")
  player.check_fit_and_hints()
  expect player.shows(["Practice", "Best: 0.000 kg, {gauges.time(emptied)}"])
  player.press("w" + right.repeat(110))
  player.check_fit_and_hints()
  expect player.shows(["The end"])
}
