// Racing a cliff's best.
import ./ink
import ./palette
import ./pilot
import ./player { Player }
import /test/keyboard { down, enter, escape, right, up }

test "the ghost is where the best was at the same tick, and stays where that ended" {
  var player = Player("1 5000 p125 b4")
  player.press(enter)
  wicker = ink.places(player.spots(), :pixel, palette.wicker).size
  player.play("b60")
  expect player.game.delivery.rig.position.y.is_near(4.0, 0.005) and player.has_ghost_at(7.75)
  for keys in ["p69", "p1", "p30"] {
    player.play(keys)
    expect player.has_ghost_at(12.28)
  }

  player.play("p25 b3")
  expect player.game.delivery.rig.position.y.is_near(12.24, 0.005)
  expect ink.places(player.spots(), :pixel, palette.wicker).size == wicker
  player.play("b1")
  expect player.shows(["Delivered      4.990 kg", "in 6.3 s"])
  expect ink.outline(player.spots()).is_empty()
}

test "g hides the ghost on every cliff, or shows it again, and my basket weighs the same" {
  var player = Player("1 5000 p125 b4\n3 4998 b18 p195 b26")
  player.press(enter)
  player.play("b60 p50")
  player.press("g", 75)
  expect ink.outline(player.spots()).is_empty() and player.shows(["g show ghost"])
  player.play("b4")
  expect player.game.delivery == pilot.play(0, "b60 p125 b4")

  player.press(enter + enter)
  player.press(escape)
  player.press(down + enter + up, 60)
  expect player.game.cliff == 2 and ink.outline(player.spots()).is_empty()
  player.press("g")
  expect player.has_ghost_at(pilot.play(2, "b18 p42").rig.position.y)
}

test "a practice has the ghost, and a replay and a cliff with no best have none" {
  var player = Player("1 5000 p125 b4")
  player.press(enter)
  player.play("b60 p125 b4")
  player.press("w" + right.repeat(2))
  expect ink.outline(player.spots()).is_empty()
  player.press(enter)
  expect player.shows(["Practice"]) and player.has_ghost_at(7.75)
  player.press(escape)
  player.press(down + enter + up, 30)
  expect ink.outline(player.spots()).is_empty()
}
