// Runs whole games on a simulated machine, where they share a disk and can be killed.
import io
import tasks
import extra/tui
import server/scenarios { HostProcess, becomes_true, main_host, start_command }
import ./main as program
import ./pilot

pub fn with_machine(scene: fn()) { scenarios.run(program.main, autostart: false, scene) }

// Works on the machine's files, as another program would.
pub fn on_disk(work: fn() fails io.Error) {
  main_host().run_function(() => work() catch e { panic("{e}") })
}

pub fn make_folder(name: Path) { on_disk(() => io.make_folders(name)) }

pub fn screen(game: HostProcess) -> Text {
  var pane = tui.Pane.new(80, 24, 0)
  _ = pane.push(game.terminal_output().bytes)
  pane.frame(0).text()
}

pub fn press(game: HostProcess, keys: Str, expected: Str) {
  game.type_text(keys)
  expect becomes_true(1s, () => screen(game).contains(expected))
}

pub fn open_game(book: Str = "book") -> HostProcess {
  game = start_command("--book {book}", has_terminal: true)
  press(game, "", "Honey on a Long Rope")
  game
}

// Plays keys that are written as in the book. Each is pressed halfway between two ticks.
pub fn play(game: HostProcess, keys: Str) {
  var lag = 1s / 60
  for typing in pilot.presses_of(keys) {
    game.type_text(typing.typed)
    if typing.ticks > 0 {
      _ = tasks.sleep(1s / 30 * typing.ticks + replace(edit lag, 0s))
    }
  }
}

// Starts a try by these keys, plays it, and waits for its weighing.
pub fn deliver(game: HostProcess, start: Str, keys: Str) {
  press(game, start, "Space begins")
  play(game, keys)
  press(game, "", "Its path")
}
