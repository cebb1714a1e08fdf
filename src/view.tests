// A Session runs the view with no terminal.

const up = "\x1b[A"
const down = "\x1b[B"

type Player { game: Game, session: ui.Session }

fn Player.new() -> Player { Player { game: Game(), session: ui.Session.new((80, 24)) } }

fn Player.screen(edit self) -> Text {
  @session.render((edit provider) => with ui.View = edit provider { show(edit @game) }).text()
}

// Types the keys, and then lets that many ticks pass.
fn Player.press(edit self, keys: Str, ticks: Int = 0) {
  @session.send_keys(keys)
  _ = @screen()
  for _ in 0..ticks {
    @session.advance(tick_time)
    _ = @screen()
  }
}

test "each rope key lasts until the next" {
  var player = Player()
  player.press(down, 30)
  player.press(" ", 30)
  expect player.screen().contains("6.0 m ■ brake")
  player.press(up, 15)
  player.press(" ", 30)
  expect player.screen().contains("5.0 m ■ brake")
}

test "a basket that's taken is weighed" {
  var player = Player()
  player.press(down, 125)
  player.press(" ", 10)
  expect player.screen().contains("Delivered      5.000 kg")
  expect player.screen().contains("Not a drop lost!")
}
