import ./book_line
import ./cliffs
import ./ink
import ./pilot { key_for }
import ./player { Player }
import /test/keyboard { down, enter, escape, left, right, up }

test "each rope key lasts until the next" {
  var player = Player()
  player.press(enter)
  player.press(down, 30)
  player.press(" ", 30)
  expect player.screen().contains("6.0 m ■ brake")
  player.press(up, 15)
  player.press(" ", 30)
  expect player.screen().contains("5.0 m ■ brake")
}

test "a basket that's taken is weighed" {
  var player = Player()
  player.press(enter)
  player.deliver_first_basket()
  expect player.screen().contains("Delivered      5.000 kg")
  expect player.screen().contains("Not a drop lost!")
}

test "the list of cliffs wraps around, and Enter starts the one that's chosen" {
  var player = Player()
  player.press(up + up + down + enter)
  expect player.game.stage is :paused and player.screen().contains("The long way down")
  player.press(escape)
  expect player.game.stage is :choosing and player.game.cliff == 5
}

test "the list highlights the cliff that's chosen, and no other" {
  var player = Player()
  player.press(down + down)
  frame = player.frame()
  rows = frame.runs()
  lit = rows[..23].flat_map(runs => runs.filter(run => run.style.reverse))
  expect lit.size == 1 and lit[0].text.starts_with("The needle's eye")
}

test "a retry hangs a full basket, and a worse one leaves the best weight alone" {
  var player = Player()
  player.press(enter)
  player.deliver_first_basket()
  player.press("r")
  expect player.screen().contains("4.0 m ■ brake") and player.game.delivery.ticks == 0
  player.press(" ", 150)
  player.deliver_first_basket()
  expect player.game.stage is :weighing(_) and player.game.delivery.honey.delivered < 5000
  player.press(escape)
  expect player.screen().contains("Straight down     5.000")
}

test "a best weight is still listed after going on, retrying and changing cliffs" {
  var player = Player()
  player.press(enter)
  player.deliver_first_basket()
  for key in [enter, "r", escape, up, down, enter, escape] { player.press(key) }
  expect player.game.stage is :choosing and player.screen().contains("Straight down     5.000")
  for cliff in cliffs.all[1..] { expect player.screen().contains("{cliff.name.pad_end(22)}-") }
}

// A game with an empty basket weighed on the last cliff, and a clean one on three others.
fn game_with_weights() -> Game {
  var game = Game()
  for index in [0, 1, 3, 5] {
    game.choose(index - game.cliff)
    (_, actions) = pilot.fly(cliffs.all[index], pilot.plans[index], reaction_ticks: 8)
    game.start()
    while game.stage is not :weighing(_) {
      game.act(if index == 5 { :brake } else { actions[game.delivery.ticks] })
      game.tick()
    }
  }

  game
}

// The keys come from the view, so one that's added later is tried too.
test "no key changes a best weight, on any screen of any cliff" {
  var game = game_with_weights()
  expect game.book.best.count(best => best?.status == :accepted) == 3 and game.book.grams(5) == 0

  game.choose(each(0..cliffs.count))
  var screens: List<Game> = [game]
  game.start()
  screens.push(game)
  game.act(:pay_out)
  game.tick()
  screens.push(game)
  while game.stage is :lowering { game.tick() }
  screens.push(game)
  for watching in [screens[0], game] {
    screens.push(watching)
    screens[screens.size - 1].watch()
  }

  game.watch()
  game.take_over()
  screens.push(game)
  game.act(:pay_out)
  while game.stage is :lowering { game.tick() }
  screens.push(game)

  for before in screens {
    var looking = Player { ..Player(), game: before }
    _ = looking.screen()
    events = looking.session.active_events()
    expect events.size >= 4
    for event in events {
      var player = Player { ..Player(), game: before }
      _ = player.screen()
      player.session.send_event(event)
      _ = player.screen()
      expect player.game.book.best == before.book.best
    }
  }
}

test "an emptied basket is weighed at nothing" {
  var player = Player()
  player.press(enter + " ")
  while player.game.stage is :lowering { player.game.tick() }
  expect player.screen().contains("Delivered      0.000 kg")
  expect player.screen().contains("Nothing left to weigh")
  player.press(escape)
  expect player.game.book.grams(0) == 0 and player.screen().contains("Straight down     0.000")
  expect player.screen().contains("The far ledge         -")
}

test "a day of empty baskets ends with no praise" {
  var player = Player()
  player.press(enter)
  for _ in cliffs.all {
    player.press(up)
    while player.game.stage is :lowering { player.game.tick() }
    player.press(enter)
  }

  expect player.game.stage is :choosing and player.screen().contains("The day's baskets")
  expect player.screen().contains("Delivered      0.000 kg")
  expect player.screen().contains("out of        30.000 kg")
}

test "a basket that's abandoned isn't weighed" {
  var player = Player()
  player.press(enter + down, 30)
  player.press(escape)
  expect player.game.book.best[0] is none
}

test "a whole day can be played by its keys, and ends with the total" {
  var player = Player(), total = 0
  player.press(enter)
  for index, cliff in cliffs.all {
    (landed, actions) = pilot.fly(cliff, pilot.plans[index], reaction_ticks: 8)

    // Drawing every tick would make this slow, so the game is ticked directly between keys.
    for tick, action in actions {
      if tick == 0 or action != actions[tick - 1] { player.press(key_for(action)) }
      player.game.tick()
    }

    expect player.screen().contains("Delivered      {gauges.kilograms(landed.honey.delivered)}")
    total += landed.honey.delivered
    player.press(enter)
  }

  expect player.screen().contains("Delivered     {gauges.kilograms(total)}")
  expect player.screen().contains("Every helper has")
}

test "nothing moves before the first rope key, or during a pause" {
  var player = Player()
  player.press(enter, 30)
  expect player.game.delivery.ticks == 0 and player.screen().contains("Space begins")
  player.press(down, 10)
  player.press("p", 30)
  expect player.game.delivery.ticks == 10 and player.screen().contains("Space resumes")
  player.press(up, 5)
  expect player.game.delivery.ticks == 15 and player.game.grip.action is :haul
}

test "the game waits while the terminal is too small" {
  var player = Player()
  player.press(enter + down, 10)
  player.session.resize(each((75, 22), (76, 21)))
  player.press("", 30)
  expect player.game.delivery.ticks == 10 and player.screen().contains("at least 76 by 22")
  player.session.resize((76, 22))
  player.press("", 5)
  expect player.game.delivery.ticks == 15
}

test "nothing is cut short at the smallest size" {
  var player = Player.smallest()
  player.press(down.repeat(each(0..cliffs.count)))
  expect not player.screen().contains("…")
  player.press(enter)
  expect not player.screen().contains("…") and player.screen().contains("q quit")
  player.press(down)
  while player.game.stage is :lowering { player.game.tick() }
  expect not player.screen().contains("…")
}

test "any keys can be pressed, on a screen of any size" (columns: u8, rows: u8, choices: [u8; 12]) {
  var player = Player()
  player.session.resize((Int(columns / 2), Int(rows / 6)))
  for choice in choices {
    player.press([up, down, left, right, " ", enter, escape, "p", "r", "w", "g", "s"][choice % 12])
    for _ in 0..choice { player.game.tick() }
    expect player.game.delivery.cliff.name == cliffs.all[player.game.cliff].name
  }
}

test "the screen shows the basket on its way, and then its trace beside a needle that comes to rest" {
  var player = Player()
  player.press(enter + down, 45)
  expect player.sees(scene.of(player.game.delivery, 55, 23))

  player.press("", 80)
  player.press(" ", 10)
  expect player.sees(weighing.trace_picture(player.game.delivery, 55, 23))

  // Its clock stops after 2 s, and more time wouldn't have moved the needle.
  swinging = player.screen()
  player.press("", 70)
  settled = player.screen()
  expect player.game.stage == :weighing(60) and settled != swinging
  for _ in 0..300 { player.game.tick() }
  expect player.screen() == settled
}

test "a clean delivery is weighed with the rock where it was, and the face and the basket in view" {
  var player = Player()
  player.press(enter)
  in_play = player.spots()
  player.deliver_first_basket()
  expect player.screen().contains("Delivered      5.000 kg")

  weighed = player.spots()
  for color in [palette.lit_rock, palette.grass] + palette.rock_layers[..] {
    expect ink.places(weighed, :pixel, color) == ink.places(in_play, :pixel, color)
  }

  for color in [ink.hat, ink.skin, palette.wicker, palette.honey] {
    expect ink.places(weighed, :pixel, color).size == ink.places(in_play, :pixel, color).size
  }
}

test "an arrow on the top row points up at a basket that has flown out of the picture" {
  (seconds, is_out) = each((14.0, false), (15.0, true), (16.0, false))
  var player = Player()
  player.swing_wildly(seconds)
  rows = player.picture(80)
  expect rows.sum(row => row.count(shown => shown is '←'..='↙')) == if is_out { 1 } else { 0 }

  // The pole's tip is in the middle of column 27, and a column is 0.51 m wide.
  if is_out {
    expect (player.game.delivery.rig.position - units.point(-0.5, -3.5)).length() < 0.1
    expect rows[0][26] == '↑'
  }
}

test "the wild swing is weighed at nothing, after three bumps" {
  (columns, rows) = each((76, 22), (80, 24))
  var player = Player()
  player.session.resize((columns, rows))
  player.swing_wildly(30.0)
  expect player.screen().contains("by 3 bumps")
  expect player.screen().contains("Delivered      0.000 kg")
  expect player.screen().contains("Spilled        5.000 kg")
  expect player.sees(weighing.trace_picture(player.game.delivery, columns - 25, rows - 1))
}

test "the game's clock keeps real time" {
  var player = Player()
  player.press(enter + down)
  for _ in 0..120 {
    player.session.advance(1s / 60 + 1us)
    _ = player.screen()
  }

  expect player.game.delivery.seconds().is_near(2.0, 0.04)
}

test "a weighing says that it's a new best, or else gives the best's weight and time" {
  var player = Player()
  player.press(enter)
  for (keys, grams, time, standing) in [
    ("p125 b4", "5.000 kg", "4.3 s", "New best!"),
    ("b30 p125 b4", "4.998 kg", "5.3 s", "Best: 5.000 kg, 4.3 s"),
    ("p140 b4", "5.000 kg", "4.8 s", "Best: 5.000 kg, 4.3 s"),
    ("p112 b4", "5.000 kg", "3.9 s", "New best!"),
    ("p110 b6", "5.000 kg", "3.9 s", "Best: 5.000 kg, 3.9 s"),
  ] {
    player.play(keys)
    expect player.shows(["Delivered      {grams}", "Its path, in {time}", standing])
    expect player.shows(["New best!"]) != player.shows(["Best:"])
    player.press("r")
  }
}

test "the list gives the best time of the cliff that's chosen" {
  var player = Player()
  player.press(enter)
  player.play("p125 b4")
  player.press(escape)
  expect player.shows(["Best time         4.3 s"])
  player.press(down)
  expect not player.shows(["Best time"])
}

test "the weighing's legend has every key, and the bump" {
  var player = Player.smallest()
  player.press(enter)
  player.play("p125 b4")
  expect player.shows(["⠒⠒ ↑ haul", "⠒⠒ ■ brake", "⠒⠒ ↓ pay out", "X bump"])
}

test "the list counts the book's bad lines, and has room to at the smallest size" {
  (count, notice) = each((0, ""), (1, "1 bad line skipped"), (5, "5 bad lines skipped"))
  var player = Player.smallest("1 4998 b30 p125 b4\n" + "1 5000 p125 b3\n".repeat(count))
  expect player.shows(["Straight down     4.998", "Best time         5.3 s", notice])
  expect player.shows(["skipped"]) == (count > 0) and not player.shows(["…"])
}

test "the weighing has room to say that a best wasn't saved, until it has been" {
  var player = Player.smallest()
  player.press(enter)
  player.play("p125 b4")
  expect player.game.is_save_due
  player.game.note_save(did_work: false)
  expect player.shows(["New best!", "Not saved", "X bump"]) and not player.shows(["…"])
  player.game.note_save(did_work: true)
  expect not player.shows(["Not saved"])
}

test "the list says so on every cliff while any best is unsaved, and has room to" {
  var player = Player.smallest("bad\n".repeat(100_000))
  player.press(enter)
  player.play("p125 b4")
  player.game.note_save(did_work: false)
  for key in [escape] + List.filled(cliffs.count, down) {
    player.press(key)
    expect player.shows(["Not saved", "skipped"]) and not player.shows(["…"])
  }

  player.game.note_save(did_work: true)
  expect not player.shows(["Not saved"])
}

test "w does nothing on a cliff that has no best, and replays the best of one that has" {
  var player = Player("3 4998 b18 p195 b26")
  list = player.screen()
  player.press("w")
  expect player.screen() == list and not list.contains("w watch")

  player.press(down + down)
  chosen = player.screen()
  player.press("w", 10)
  expect chosen.contains("w watch") and player.shows(["The needle's eye", "Replay 0.0 s"])
  player.press(" ", 300)
  expect player.shows(["Replay 8.0 s", "4.998 kg", "The end"])
  player.press(escape)
  expect player.screen() == chosen and not player.game.is_save_due
}

test "Space plays and pauses a replay, and the arrows pause it and move a second" {
  var player = Player("1 5000 p125 b4")
  player.press("w")
  for (keys, ticks, time) in [
    (left, 5, "0.0"),
    (" ", 15, "0.5"),
    (" ", 15, "0.5"),
    (" ", 3, "0.6"),
    (right, 15, "1.6"),
    (" ", 3, "1.7"),
    (left, 15, "0.7"),
    (left, 0, "0.0"),
    (right.repeat(5), 0, "4.3"),
    (" ", 5, "4.3"),
    (left, 5, "3.3"),
  ] {
    player.press(keys, ticks)
    expect player.shows(["Replay {time} s"])
  }
}

test "the wild swing can be watched from its weighing, which is the same afterward" {
  var player = Player()
  player.swing_wildly(30.0)
  player.press("", 70)
  weighed = player.screen()
  expect player.game.delivery.ticks == 730 and player.shows(["by 3 bumps", "New best!"])

  player.press("w" + right.repeat(12))
  expect player.shows(["Replay 12.0 s", "4.171 kg", "2.2 m"])
  player.press(left)
  expect player.shows(["Replay 11.0 s", "4.986 kg", "3.6 m"])
  player.press(right.repeat(20))
  player.press(enter)
  expect player.shows(["Replay 24.3 s"]) and not player.shows(["practice"])
  player.press(escape)
  expect player.screen() == weighed

  // A best of nothing has no ghost.
  player.press("r" + down, 30)
  expect ink.outline(player.spots()).is_empty() and player.game.ghost() is none
}

test "a replay of a try that isn't the best looks as it did in play, both forward and back" {
  var player = Player("1 5000 p125 b4"), seconds = List<List<ink.Spot>>()
  player.press(enter + "g")
  seconds.push(player.picture_and_readings())
  for keys in ["p30", "p30", "p30", "p30", "p30", "p20 h10"] {
    player.play(keys)
    seconds.push(player.picture_and_readings())
  }

  player.play("h20 b4")
  player.press("w")
  for seen in seconds {
    expect player.picture_and_readings() == seen
    player.press(" ", 30)
    player.press(" ")
  }

  player.press(left.repeat(7) + right.repeat(6))
  for seen in seconds.reversed() {
    expect player.picture_and_readings() == seen
    player.press(left)
  }
}

const bumpy_book = "1 4601 p170 h30 b4"

test "a practice is weighed from the top and never becomes a best, and r returns to its moment" {
  var player = Player(bumpy_book)
  player.press("w" + right.repeat(4) + enter, 10)
  taken_over = player.screen()
  expect player.game.delivery == pilot.play(0, "p120")
  expect player.shows(["Practice", "5.000 kg", "11.8 m", "Space resumes"])

  player.press(" ", 4)
  expect player.shows(["Practice", "Delivered      5.000 kg", "in 4.1 s", "Best: 4.601 kg, 6.8 s"])
  expect player.sees(weighing.trace_picture(pilot.play(0, "p120 b4"), 55, 23))
  expect player.game.unsaved.is_empty() and not player.game.is_save_due

  player.press("r", 10)
  expect player.screen() == taken_over
  player.press(up, 20)
  player.press("r", 10)
  expect player.screen() == taken_over
  player.press(escape)
  expect player.shows(["Straight down     4.601"])
}

test "a practice keeps the bumps from before it" {
  var player = Player(bumpy_book)
  player.press("w" + right.repeat(6) + enter)
  player.play("h20 b4")
  expect player.shows(["Practice", "Delivered      4.601 kg", "in 6.8 s", "by 1 bump "])
  expect player.picture(80).sum(row => row.count(shown => shown == 'X')) == 1
}

test "taking over from a replay that's playing, or at 0, is a paused practice too" {
  ticks = each(0, 17)
  var player = Player(bumpy_book)
  player.press("w ", ticks)
  player.press(enter, 10)
  expect player.game.delivery == pilot.play(0, "p{ticks}") and player.game.stage is :paused
  player.play("p{125 - ticks} b4")
  expect player.shows(["Practice", "Delivered      5.000 kg", "Best: 4.601 kg"])
}

test "starting from the list, or going on, begins a real try" {
  var player = Player(bumpy_book)
  player.press("w" + right.repeat(4) + enter + " ", 4)
  for key in each([enter, "r"], [escape, enter]) { player.press(key) }
  expect player.game.stage is :paused and player.game.delivery.ticks == 0
  expect not player.shows(["Practice"])
  player.play("b9999")
  expect (player.game.book.grams(1) == 0) == (player.game.cliff == 1)
}

test "a practice can be watched, and is still a practice afterward, unless it's taken over again" {
  var player = Player(bumpy_book)
  player.press("w" + right.repeat(4) + enter + " ", 70)
  weighed = player.screen()
  player.press("w" + right.repeat(9))
  expect player.shows(["Replay 4.1 s"])
  player.press(escape)
  expect player.screen() == weighed
  player.press("r")
  expect player.game.delivery.ticks == 120

  player.press(" ", 4)
  player.press("w" + right + enter + down, 5)
  player.press("r")
  expect player.game.delivery.ticks == 30 and player.shows(["Practice"])
}

test "a practice's weighing tries again to save a best from before it" {
  var player = Player.smallest()
  player.press(enter)
  player.play("p170 h30 b4")
  player.game.note_save(did_work: false)
  player.press("w" + right.repeat(4) + enter)
  expect not player.game.is_save_due
  player.press(" ", 4)
  expect player.game.is_save_due and player.game.unsaved == "{bumpy_book}\n"
  expect player.shows(["Practice", "Best: 4.601 kg", "Not saved"]) and not player.shows(["…"])
}

test "the ghost is where the best was at the same tick, and stays where that ended" {
  var player = Player("1 5000 p125 b4")
  player.press(enter)
  wicker = ink.places(player.spots(), :pixel, palette.wicker).size
  player.play("b60")
  expect player.game.delivery.rig.position.y.is_near(4.0, 0.005) and player.has_ghost_at(7.75)
  for keys in ["p69", "p1", "p30"] {
    player.play(keys)
    expect player.has_ghost_at(12.28)
  }

  player.play("p25 b3")
  expect player.game.delivery.rig.position.y.is_near(12.24, 0.005)
  expect ink.places(player.spots(), :pixel, palette.wicker).size == wicker
  player.play("b1")
  expect player.shows(["Delivered      4.990 kg", "in 6.3 s"])
  expect ink.outline(player.spots()).is_empty()
}

test "g hides the ghost on every cliff, or shows it again, and my basket weighs the same" {
  var player = Player("1 5000 p125 b4\n3 4998 b18 p195 b26")
  player.press(enter)
  player.play("b60 p50")
  player.press("g", 75)
  expect ink.outline(player.spots()).is_empty() and player.shows(["g show ghost"])
  player.play("b4")
  expect player.game.delivery == pilot.play(0, "b60 p125 b4")

  player.press(enter + enter)
  player.press(escape)
  player.press(down + enter + up, 60)
  expect player.game.cliff == 2 and ink.outline(player.spots()).is_empty()
  player.press("g")
  expect player.has_ghost_at(pilot.play(2, "b18 p42").rig.position.y)
}

test "a practice has the ghost, and a replay and a cliff with no best have none" {
  var player = Player("1 5000 p125 b4")
  player.press(enter)
  player.play("b60 p125 b4")
  player.press("w" + right.repeat(2))
  expect ink.outline(player.spots()).is_empty()
  player.press(enter)
  expect player.shows(["Practice"]) and player.has_ghost_at(7.75)
  player.press(escape)
  player.press(down + enter + up, 30)
  expect ink.outline(player.spots()).is_empty()
}

test "at the smallest size every screen fits, with a hint for each key" {
  // Bees take 100 s to empty a basket, which is as wide as a time gets.
  cliff = each(0..cliffs.count)
  emptied = pilot.play(cliff, "b9999")
  var player = Player.smallest("{cliff + 1} 0 b{emptied.ticks}\n" + "bad\n".repeat(100_000))
  for keys in [down.repeat(cliff), "w", right, enter, "g", "s"] {
    player.press(keys)
    player.check_fit_and_hints()
  }

  player.play("b9999")
  player.check_fit_and_hints()
  expect player.shows(["Practice", "Best: 0.000 kg, {gauges.time(emptied)}"])
  player.press("w" + right.repeat(110))
  player.check_fit_and_hints()
  expect player.shows(["The end"])
}

// A player who has started a try on the first cliff, at the smallest size.
fn ready_player() -> Player {
  var player = Player.smallest("1 5000 p112 b4")
  player.press(enter)
  player
}

test "s turns the slow rope on without starting the clock, and a retry begins with it off" {
  var player = ready_player()
  expect player.shows(["Slow rope off", "s slow"])
  player.press("s", 10)
  expect player.shows(["Slow rope ON", "Space begins"]) and player.game.delivery.ticks == 0
  player.press(down, 60)
  expect player.shows(["5.0 m ↓ pay out", "Speed   0.5 m/s"])
  player.press("r")
  player.press(down, 60)
  expect player.shows(["Slow rope off", "7.8 m ↓ pay out"])
}

test "a slow haul stops at the shortest rope" {
  var player = ready_player()
  player.press("s" + up, 60)
  expect player.shows(["3.0 m ↑ haul"])
  player.press("", 240)
  expect player.shows(["2.0 m ↑ haul"]) and player.game.delivery.rig.is_rope_still()
}

test "s alone slows a rope that's already running, or speeds it up" {
  (first, rope, speed) = each(("", "8.9", "0.5"), ("s", "8.8", "2.0"))
  var player = ready_player()
  player.press(first + down, 60)
  player.press("s", 60)
  expect player.shows(["{rope} m ↓ pay out", "Speed   {speed} m/s"])
}

test "the slow rope stays on through braking and a pause, where s switches it and no more" {
  var player = ready_player()
  player.press("s" + down, 60)
  player.press(" ", 30)
  expect player.shows(["5.0 m ■ brake", "Slow rope ON"])
  player.press("p")
  expect player.shows(["Slow rope ON"])
  player.press("s", 10)
  expect player.shows(["Slow rope off", "Space resumes"]) and player.game.delivery.ticks == 90
  player.press("s" + down, 30)
  expect player.shows(["Slow rope ON", "5.5 m ↓ pay out"])
}

test "the slow rope can take a basket all the way, at the cost of a bee" {
  var player = ready_player()
  player.play("s p239")
  expect player.shows(["Bees   0"])
  player.press("", 1)
  expect player.shows(["Bees   1"])
  player.press("", 200)
  expect player.game.delivery.ticks == 440
  expect player.shows(["Delivered      4.986 kg", "in 14.7 s", "by 0 bumps", "Best: 5.000 kg"])
  player.check_trace_is_paying_out()
}

test "a basket that's eased in is taken with no brake, and its trace has one color" {
  var player = ready_player()
  player.play("p100 s")
  player.press("", 43)
  expect player.game.delivery.ticks == 143 and player.shows(["Delivered      5.000 kg", "in 4.8 s"])
  player.check_trace_is_paying_out()
}

test "the slow rope works in practice" {
  var player = Player("1 5000 p112 b4")
  player.press("w" + right.repeat(3) + enter)
  player.press("s" + down, 82)
  expect player.game.delivery.ticks == 172
  expect player.shows(["Practice", "Delivered      5.000 kg", "in 5.7 s"])
}

test "every new try from the top begins with the slow rope off" {
  var player = ready_player()
  player.play("p100 s p43")
  for key in each("r", enter, escape + enter).chars { player.press("{key}") }
  expect player.shows(["Slow rope off", "Space begins"])
}

test "s does nothing on the list, at a weighing or in a replay" {
  var player = ready_player()
  player.play(each("p100 s p43", "p125 b4"))
  for keys in ["", "w", escape, escape] {
    player.press(keys, 1)
    before = copy player.game
    player.press("s")
    expect player.game == before
  }
}

test "a replay shows the slow rope as it was, and a practice begins and is retried that way" {
  (seconds, before, after) =
    each((0, "off", "ON"), (1, "ON", "off"), (2, "ON", "off"), (3, "off", "ON"))
  var player = Player(book_line.write(0, pilot.play(0, "s p30 b30 s p110 b9")))
  player.press("w" + right.repeat(4) + left.repeat(4 - seconds))
  expect player.shows(["Replay {seconds}.0 s", "Slow rope {before}"])
  player.press(enter)
  taken_over = player.screen()
  expect player.shows(["Practice", "Slow rope {before}"])
  player.press("s" + down, 10)
  expect player.shows(["Slow rope {after}"])
  player.press("r")
  expect player.screen() == taken_over
}

test "at the smallest size, the slow rope's row leaves room for all of each cliff's advice" {
  cliff = each(0..cliffs.count)
  var player = Player.smallest()
  player.press(down.repeat(cliff) + enter + "s")
  words = player.panel_words()
  expect words.contains("{cliffs.all[cliff].advice} ↑, ↓ or Space begins")
  expect words.contains("Slow rope ON") and words.contains("s slow g hide ghost")
}

test "a snagged basket gets the advice to pay out, which frees it" {
  var player = Player.smallest()
  player.press(down + down + enter)
  player.play("h267 p218 h175")
  for key in ["", "p"] {
    player.press(key)
    expect player.shows(["4.352 kg", "12.6 m"]) and not player.shows(["…"])
    expect player.panel_words().contains("The basket is against rock. If it's snagged, pay out.")
  }

  player.play("p30")
  expect player.shows(["4.338 kg", "13.8 m", "To grow"]) and not player.shows(["snagged"])
}

test "a weighing's remark changes at 4.750 kg and at 3.500 kg" {
  (keys, weight, remark) = each(
    ("b530 h30 p155 b4", "4.750 kg", "A fine basket"),
    ("b561 p125 b4", "4.748 kg", "Sticky, but welcome"),
    ("b1525 p125 b4", "3.500 kg", "Sticky, but welcome"),
    ("b1530 p120 b4", "3.498 kg", "More wax than honey"),
  )

  var player = Player()
  player.press(enter)
  player.play(keys)
  expect player.shows(["Delivered      {weight}", remark])
}

test "the keys of a try do nothing in a replay, or to the practice that follows it" {
  var player = Player("1 5000 p125 b4")
  player.press("w" + right + right)
  watched = player.screen()
  for key in ["r", "p", "g", "w", up, down] {
    player.press(key, 1)
    expect player.screen() == watched
  }

  player.press(enter)
  expect player.shows(["Practice", "7.8 m", "g hide ghost"])
}
