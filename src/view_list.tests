// The list of cliffs.
import ./cliffs
import ./player { Player }
import /test/keyboard { down, enter, escape, up }

test "the list of cliffs wraps around, and Enter starts the one that's chosen" {
  var player = Player()
  player.press(up + up + down + enter)
  expect player.game.stage is :paused and player.screen().contains("The long way down")
  player.press(escape)
  expect player.game.stage is :choosing and player.game.cliff == 5
}

test "the list highlights the cliff that's chosen, and no other" {
  var player = Player()
  player.press(down + down)
  frame = player.frame()
  rows = frame.runs()
  lit = rows[..23].flat_map(runs => runs.filter(run => run.style.reverse))
  expect lit.size == 1 and lit[0].text.starts_with("The needle's eye")
}

test "a best weight is still listed after going on, retrying and changing cliffs" {
  var player = Player()
  player.press(enter)
  player.deliver_first_basket()
  for key in [enter, "r", escape, up, down, enter, escape] { player.press(key) }
  expect player.game.stage is :choosing and player.screen().contains("Straight down     5.000")
  for cliff in cliffs.all[1..] { expect player.screen().contains("{cliff.name.pad_end(22)}-") }
}

test "the list gives the best time of the cliff that's chosen" {
  var player = Player()
  player.press(enter)
  player.play("p125 b4")
  player.press(escape)
  expect player.shows(["Best time         4.3 s"])
  player.press(down)
  expect not player.shows(["Best time"])
}

test "the list counts the book's bad lines, and has room to at the smallest size" {
  (count, notice) = each((0, ""), (1, "1 bad line skipped"), (5, "5 bad lines skipped"))
  var player = Player.smallest("1 4998 b30 p125 b4\n" + "1 5000 p125 b3\n".repeat(count))
  expect player.shows(["Straight down     4.998", "Best time         5.3 s", notice])
  expect player.shows(["skipped"]) == (count > 0)
  player.check_fit_and_hints()
}

test "the list says so on every cliff while any best is unsaved, and has room to" {
  var player = Player.smallest("bad\n".repeat(100_000))
  player.press(enter)
  player.play("p125 b4")
  player.game.note_save(did_work: false)
  for key in [escape] + List.filled(cliffs.count, down) {
    player.press(key)
    expect player.shows(["Not saved", "skipped"])
    player.check_fit_and_hints()
  }

  player.game.note_save(did_work: true)
  expect not player.shows(["Not saved"])
}
