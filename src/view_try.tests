// The screen of a basket on its way.
import ./player { Player }
import ./units
import /test/keyboard { down, enter, escape, up }

test "each rope key lasts until the next" {
  var player = Player()
  player.press(enter)
  player.press(down, 30)
  player.press(" ", 30)
  expect player.screen().contains("6.0 m ■ brake")
  player.press(up, 15)
  player.press(" ", 30)
  expect player.screen().contains("5.0 m ■ brake")
}

test "nothing moves before the first rope key, or during a pause" {
  var player = Player()
  player.press(enter, 30)
  expect player.game.delivery.ticks == 0 and player.screen().contains("Space begins")
  player.press(down, 10)
  player.press("p", 30)
  expect player.game.delivery.ticks == 10 and player.screen().contains("Space resumes")
  player.press(up, 5)
  expect player.game.delivery.ticks == 15 and player.game.grip.action is :haul
}

test "the game's clock keeps real time" {
  var player = Player()
  player.press(enter + down)
  for _ in 0..120 {
    player.session.advance(1s / 60 + 1us)
    _ = player.screen()
  }

  expect player.game.delivery.seconds().is_near(2.0, 0.04)
}

test "a retry hangs a full basket, and a worse one leaves the best weight alone" {
  var player = Player()
  player.press(enter)
  player.deliver_first_basket()
  player.press("r")
  expect player.screen().contains("4.0 m ■ brake") and player.game.delivery.ticks == 0
  player.press(" ", 150)
  player.deliver_first_basket()
  expect player.game.stage is :weighing(_) and player.game.delivery.honey.delivered < 5000
  player.press(escape)
  expect player.screen().contains("Straight down     5.000")
}

test "a basket that's abandoned isn't weighed" {
  var player = Player()
  player.press(enter + down, 30)
  player.press(escape)
  expect player.game.book.best[0] is none
}

test "an arrow on the top row points up at a basket that has flown out of the picture" {
  (seconds, is_out) = each((14.0, false), (15.0, true), (16.0, false))
  var player = Player()
  player.swing_wildly(seconds)
  rows = player.picture(80)
  expect rows.sum(row => row.count(shown => shown is '←'..='↙')) == if is_out { 1 } else { 0 }

  // The pole's tip is in the middle of column 27, and a column is 0.51 m wide.
  if is_out {
    expect (player.game.delivery.rig.position - units.point(-0.5, -3.5)).length() < 0.1
    expect rows[0][26] == '↑'
  }
}

test "a snagged basket gets the advice to pay out, which frees it" {
  var player = Player.smallest()
  player.press(down + down + enter)
  player.play("h267 p218 h175")
  for key in ["", "p"] {
    player.press(key)
    expect player.shows(["4.352 kg", "12.6 m"])
    player.check_fit_and_hints()
    expect player.panel_words().contains("The basket is against rock. If it's snagged, pay out.")
  }

  player.play("p30")
  expect player.shows(["4.338 kg", "13.8 m", "To grow"]) and not player.shows(["snagged"])
}
