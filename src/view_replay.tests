// Watching a delivery, and taking over from it to practice.
import ./ink
import ./pilot
import ./player { Player }
import ./weighing
import /test/keyboard { down, enter, escape, left, right, up }

test "w does nothing on a cliff that has no best, and replays the best of one that has" {
  var player = Player("3 4998 b18 p195 b26")
  list = player.screen()
  player.press("w")
  expect player.screen() == list and not list.contains("w watch")

  player.press(down + down)
  chosen = player.screen()
  player.press("w", 10)
  expect chosen.contains("w watch") and player.shows(["The needle's eye", "Replay 0.0 s"])
  player.press(" ", 300)
  expect player.shows(["Replay 8.0 s", "4.998 kg", "The end"])
  player.press(escape)
  expect player.screen() == chosen and not player.game.is_save_due
}

test "Space plays and pauses a replay, and the arrows pause it and move a second" {
  var player = Player("1 5000 p125 b4")
  player.press("w")
  for (keys, ticks, time) in [
    (left, 5, "0.0"),
    (" ", 15, "0.5"),
    (" ", 15, "0.5"),
    (" ", 3, "0.6"),
    (right, 15, "1.6"),
    (" ", 3, "1.7"),
    (left, 15, "0.7"),
    (left, 0, "0.0"),
    (right.repeat(5), 0, "4.3"),
    (" ", 5, "4.3"),
    (left, 5, "3.3"),
  ] {
    player.press(keys, ticks)
    expect player.shows(["Replay {time} s"])
  }
}

test "the wild swing can be watched from its weighing, which is the same afterward" {
  var player = Player()
  player.swing_wildly(30.0)
  player.press("", 70)
  weighed = player.screen()
  expect player.game.delivery.ticks == 730 and player.shows(["by 3 bumps", "New best!"])

  player.press("w" + right.repeat(12))
  expect player.shows(["Replay 12.0 s", "4.171 kg", "2.2 m"])
  player.press(left)
  expect player.shows(["Replay 11.0 s", "4.986 kg", "3.6 m"])
  player.press(right.repeat(20))
  player.press(enter)
  expect player.shows(["Replay 24.3 s"]) and not player.shows(["practice"])
  player.press(escape)
  expect player.screen() == weighed

  // A best of nothing has no ghost.
  player.press("r" + down, 30)
  expect ink.outline(player.spots()).is_empty() and player.game.ghost() is none
}

test "a replay of a try that isn't the best looks as it did in play, both forward and back" {
  var player = Player("1 5000 p125 b4"), seconds = List<List<ink.Spot>>()
  player.press(enter + "g")
  seconds.push(player.picture_and_readings())
  for keys in ["p30", "p30", "p30", "p30", "p30", "p20 h10"] {
    player.play(keys)
    seconds.push(player.picture_and_readings())
  }

  player.play("h20 b4")
  player.press("w")
  for seen in seconds {
    expect player.picture_and_readings() == seen
    player.press(" ", 30)
    player.press(" ")
  }

  player.press(left.repeat(7) + right.repeat(6))
  for seen in seconds.reversed() {
    expect player.picture_and_readings() == seen
    player.press(left)
  }
}

test "the keys of a try do nothing in a replay, or to the practice that follows it" {
  var player = Player("1 5000 p125 b4")
  player.press("w" + right + right)
  watched = player.screen()
  for key in ["r", "p", "g", "w", up, down] {
    player.press(key, 1)
    expect player.screen() == watched
  }

  player.press(enter)
  expect player.shows(["Practice", "7.8 m", "g hide ghost"])
}

const bumpy_book = "1 4601 p170 h30 b4"

test "a practice is weighed from the top and never becomes a best, and r returns to its moment" {
  var player = Player(bumpy_book)
  player.press("w" + right.repeat(4) + enter, 10)
  taken_over = player.screen()
  expect player.game.delivery == pilot.play(0, "p120")
  expect player.shows(["Practice", "5.000 kg", "11.8 m", "Space resumes"])

  player.press(" ", 4)
  expect player.shows(["Practice", "Delivered      5.000 kg", "in 4.1 s", "Best: 4.601 kg, 6.8 s"])
  expect player.sees(weighing.trace_picture(pilot.play(0, "p120 b4"), 55, 23, :pixels))
  expect player.game.unsaved.is_empty() and not player.game.is_save_due

  player.press("r", 10)
  expect player.screen() == taken_over
  player.press(up, 20)
  player.press("r", 10)
  expect player.screen() == taken_over
  player.press(escape)
  expect player.shows(["Straight down     4.601"])
}

test "a practice keeps the bumps from before it" {
  var player = Player(bumpy_book)
  player.press("w" + right.repeat(6) + enter)
  player.play("h20 b4")
  expect player.shows(["Practice", "Delivered      4.601 kg", "in 6.8 s", "by 1 bump "])
  expect player.picture(80).sum(row => row.count(shown => shown == 'X')) == 1
}

test "taking over from a replay that's playing, or at 0, is a paused practice too" {
  ticks = each(0, 17)
  var player = Player(bumpy_book)
  player.press("w ", ticks)
  player.press(enter, 10)
  expect player.game.delivery == pilot.play(0, "p{ticks}") and player.game.stage is :paused
  player.play("p{125 - ticks} b4")
  expect player.shows(["Practice", "Delivered      5.000 kg", "Best: 4.601 kg"])
}

test "starting from the list, or going on, begins a real try" {
  var player = Player(bumpy_book)
  player.press("w" + right.repeat(4) + enter + " ", 4)
  for key in each([enter, "r"], [escape, enter]) { player.press(key) }
  expect player.game.stage is :paused and player.game.delivery.ticks == 0
  expect not player.shows(["Practice"])
  player.play("b9999")
  expect (player.game.book.grams(1) == 0) == (player.game.cliff == 1)
}

test "a practice can be watched, and is still a practice afterward, unless it's taken over again" {
  var player = Player(bumpy_book)
  player.press("w" + right.repeat(4) + enter + " ", 70)
  weighed = player.screen()
  player.press("w" + right.repeat(9))
  expect player.shows(["Replay 4.1 s"])
  player.press(escape)
  expect player.screen() == weighed
  player.press("r")
  expect player.game.delivery.ticks == 120

  player.press(" ", 4)
  player.press("w" + right + enter + down, 5)
  player.press("r")
  expect player.game.delivery.ticks == 30 and player.shows(["Practice"])
}

test "a practice's weighing tries again to save a best from before it" {
  var player = Player.smallest()
  player.press(enter)
  player.play("p170 h30 b4")
  player.game.note_save(did_work: false)
  player.press("w" + right.repeat(4) + enter)
  expect not player.game.is_save_due
  player.press(" ", 4)
  expect player.game.is_save_due and player.game.unsaved == "{bumpy_book}\n"
  expect player.shows(["Practice", "Best: 4.601 kg", "Not saved"])
  player.check_fit_and_hints()
}
