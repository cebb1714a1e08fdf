// What holds on every screen, or across them. Each view_*.tests has one screen or one feature.
import ./cliffs
import ./pilot { key_for }
import ./player { Player }
import ./weights
import /test/keyboard { down, enter, escape, left, right, up }

// A game with an empty basket weighed on the last cliff, and a clean one on three others.
fn game_with_weights() -> Game {
  var game = Game()
  for index in [0, 1, 3, 5] {
    game.choose(index - game.cliff)
    (_, actions) = pilot.fly(cliffs.all[index], pilot.plans[index], reaction_ticks: 8)
    game.start()
    while game.stage is not :weighing(_) {
      game.act(if index == 5 { :brake } else { actions[game.delivery.ticks] })
      game.tick()
    }
  }

  game
}

// The keys come from the view, so one that's added later is tried too.
test "no key changes a best weight, on any screen of any cliff" {
  var game = game_with_weights()
  expect game.book.best.count(best => best?.status == :accepted) == 3 and game.book.grams(5) == 0

  game.choose(each(0..cliffs.count))
  var screens: List<Game> = [game]
  game.start()
  screens.push(game)
  game.act(:pay_out)
  game.tick()
  screens.push(game)
  while game.stage is :lowering { game.tick() }
  screens.push(game)
  for watching in [screens[0], game] {
    screens.push(watching)
    screens[screens.size - 1].watch()
  }

  game.watch()
  game.take_over()
  screens.push(game)
  game.act(:pay_out)
  while game.stage is :lowering { game.tick() }
  screens.push(game)

  for before in screens {
    var looking = Player { ..Player(), game: before }
    _ = looking.screen()
    events = looking.session.active_events()
    expect events.size >= 4
    for event in events {
      var player = Player { ..Player(), game: before }
      _ = player.screen()
      player.session.send_event(event)
      _ = player.screen()
      expect player.game.book.best == before.book.best
    }
  }
}

test "any keys can be pressed, on a screen of any size" (columns: u8, rows: u8, choices: [u8; 12]) {
  var player = Player()
  player.session.resize((Int(columns / 2), Int(rows / 6)))
  for choice in choices {
    player.press([up, down, left, right, " ", enter, escape, "p", "r", "w", "g", "s"][choice % 12])
    for _ in 0..choice { player.game.tick() }
    expect player.game.delivery.cliff.name == cliffs.all[player.game.cliff].name
  }
}

test "a whole day can be played by its keys, and ends with the total" {
  var player = Player(), total = 0
  player.press(enter)
  for index, cliff in cliffs.all {
    (landed, actions) = pilot.fly(cliff, pilot.plans[index], reaction_ticks: 8)

    // Drawing every tick would make this slow, so the game is ticked directly between keys.
    for tick, action in actions {
      if tick == 0 or action != actions[tick - 1] { player.press(key_for(action)) }
      player.game.tick()
    }

    expect player.screen().contains("Delivered      {weights.kilograms(landed.honey.delivered)}")
    total += landed.honey.delivered
    player.press(enter)
  }

  expect player.screen().contains("Delivered     {weights.kilograms(total)}")
  expect player.screen().contains("Every helper has")
}

test "a day of empty baskets ends with no praise" {
  var player = Player()
  player.press(enter)
  for _ in cliffs.all {
    player.press(up)
    while player.game.stage is :lowering { player.game.tick() }
    player.press(enter)
  }

  expect player.game.stage is :choosing and player.screen().contains("The day's baskets")
  expect player.screen().contains("Delivered      0.000 kg")
  expect player.screen().contains("out of        30.000 kg")
}
