// The key s, on each screen.
import ./book_line
import ./pilot
import ./player { Player }
import /test/keyboard { down, enter, escape, left, right, up }

// A player who has started a try on the first cliff, at the smallest size.
fn ready_player() -> Player {
  var player = Player.smallest("1 5000 p112 b4")
  player.press(enter)
  player
}

test "s turns the slow rope on without starting the clock, and a retry begins with it off" {
  var player = ready_player()
  expect player.shows(["Slow rope off", "s slow"])
  player.press("s", 10)
  expect player.shows(["Slow rope ON", "Space begins"]) and player.game.delivery.ticks == 0
  player.press(down, 60)
  expect player.shows(["5.0 m ↓ pay out", "Speed   0.5 m/s"])
  player.press("r")
  player.press(down, 60)
  expect player.shows(["Slow rope off", "7.8 m ↓ pay out"])
}

test "a slow haul stops at the shortest rope" {
  var player = ready_player()
  player.press("s" + up, 60)
  expect player.shows(["3.0 m ↑ haul"])
  player.press("", 240)
  expect player.shows(["2.0 m ↑ haul"]) and player.game.delivery.rig.is_rope_still()
}

test "s alone slows a rope that's already running, or speeds it up" {
  (first, rope, speed) = each(("", "8.9", "0.5"), ("s", "8.8", "2.0"))
  var player = ready_player()
  player.press(first + down, 60)
  player.press("s", 60)
  expect player.shows(["{rope} m ↓ pay out", "Speed   {speed} m/s"])
}

test "the slow rope stays on through braking and a pause, where s switches it and no more" {
  var player = ready_player()
  player.press("s" + down, 60)
  player.press(" ", 30)
  expect player.shows(["5.0 m ■ brake", "Slow rope ON"])
  player.press("p")
  expect player.shows(["Slow rope ON"])
  player.press("s", 10)
  expect player.shows(["Slow rope off", "Space resumes"]) and player.game.delivery.ticks == 90
  player.press("s" + down, 30)
  expect player.shows(["Slow rope ON", "5.5 m ↓ pay out"])
}

test "the slow rope can take a basket all the way, at the cost of a bee" {
  var player = ready_player()
  player.play("s p239")
  expect player.shows(["Bees   0"])
  player.press("", 1)
  expect player.shows(["Bees   1"])
  player.press("", 200)
  expect player.game.delivery.ticks == 440
  expect player.shows(["Delivered      4.986 kg", "in 14.7 s", "by 0 bumps", "Best: 5.000 kg"])
  player.check_trace_is_paying_out()
}

test "a basket that's eased in is taken with no brake, and its trace has one color" {
  var player = ready_player()
  player.play("p100 s")
  player.press("", 43)
  expect player.game.delivery.ticks == 143 and player.shows(["Delivered      5.000 kg", "in 4.8 s"])
  player.check_trace_is_paying_out()
}

test "every new try from the top begins with the slow rope off" {
  var player = ready_player()
  player.play("p100 s p43")
  for key in each("r", enter, escape + enter).chars { player.press("{key}") }
  expect player.shows(["Slow rope off", "Space begins"])
}

test "s does nothing on the list, at a weighing or in a replay" {
  var player = ready_player()
  player.play(each("p100 s p43", "p125 b4"))
  for keys in ["", "w", escape, escape] {
    player.press(keys, 1)
    before = copy player.game
    player.press("s")
    expect player.game == before
  }
}

test "the slow rope works in practice" {
  var player = Player("1 5000 p112 b4")
  player.press("w" + right.repeat(3) + enter)
  player.press("s" + down, 82)
  expect player.game.delivery.ticks == 172
  expect player.shows(["Practice", "Delivered      5.000 kg", "in 5.7 s"])
}

test "a replay shows the slow rope as it was, and a practice begins and is retried that way" {
  (seconds, before, after) =
    each((0, "off", "ON"), (1, "ON", "off"), (2, "ON", "off"), (3, "off", "ON"))
  var player = Player(book_line.write(0, pilot.play(0, "s p30 b30 s p110 b9")))
  player.press("w" + right.repeat(4) + left.repeat(4 - seconds))
  expect player.shows(["Replay {seconds}.0 s", "Slow rope {before}"])
  player.press(enter)
  taken_over = player.screen()
  expect player.shows(["Practice", "Slow rope {before}"])
  player.press("s" + down, 10)
  expect player.shows(["Slow rope {after}"])
  player.press("r")
  expect player.screen() == taken_over
}
