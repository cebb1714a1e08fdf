// Types into the built program, PROGRAM, on a terminal of its own, and checks what it draws.
//
// Keep this to starting, a few keys, a stuck terminal and the largest book. Test whole screens with
// a ui.Session.
import exec
import io
import net
import settings
import tasks
import extra/tui
import ./keyboard { down, enter, escape, left, right, up }

// Plays the program's output on `screen`, which is a terminal emulator, until that shows `text`.
fn wait_for(terminal: net.Conn, edit screen: tui.Pane, text: Str) {
  while not screen.frame(0).text().contains(text) {
    output = tasks.limit_waits(10s, () => terminal.next()) catch _ { none }
    _ = screen.push(output else panic("it didn't show {text}, but {screen.frame(0).text()}"))
  }
}

// Starts the game, calls `play`, and quits.
fn with_game<E>(play: fn(net.Conn, edit tui.Pane) fails E) {
  program = settings.program("PROGRAM") else panic("PROGRAM isn't set")
  options = exec.Start {
    input: :terminal,
    output: :terminal,
    rows: 24,
    columns: 80,
    // The script starts in an empty folder. The book goes there, and the player's is left alone.
    settings: [exec.EnvVar { name: "HOME", value: "." }],
    input_permit: exec.any_input(),
  }

  :started(child) = exec.start(program, options) else panic("it didn't start")
  terminal = Exec.stream(child, :input) else panic("it has no terminal")
  var screen = tui.Pane.new(80, 24, 0)
  wait_for(terminal, edit screen, "Honey on a Long Rope")
  play(terminal, edit screen)
  terminal.add("q".bytes)

  // Read to the end, since it can't end while the terminal's buffer is full.
  while tasks.limit_waits(10s, () => terminal.next()) is not none {}
  if not exec.wait_for_end(child) is :exited(0) { panic("it didn't end cleanly") }
}

// Takes the game's output for 1 s, and then none of it for 6 s. It types `key` halfway through
// that.
fn freeze(terminal: net.Conn, edit screen: tui.Pane, key: Str) {
  end = Clock.monotonic() + 1s
  while Clock.monotonic() < end { _ = screen.push(terminal.next() else panic("it ended")) }
  _ = tasks.sleep(3s)
  terminal.add(key.bytes)
  _ = tasks.sleep(3s)
}

fn check_reading(screen: tui.Pane, name: Str, is_right: fn(F64) -> Bool) {
  shown = screen.frame(0).text()
  (_, after) = shown.cut_text(name)
  if not (after?.words().first()?.to_float() is some(number) and is_right(number)) {
    panic("{name} is wrong in {shown}")
  }
}

fn check_stuck_terminal() {
  io.save(".honey-book", "1 4986 s p440\n")
  with_game((terminal, edit screen) => {
    terminal.add("{enter}{down}".bytes)
    freeze(terminal, edit screen, down)
    terminal.add("p".bytes)
    wait_for(terminal, edit screen, "Space resumes")
    check_reading(screen, "Rope ", meters => 4.0 < meters < 7.5)
    check_reading(screen, "Honey  ██████", kilograms => kilograms == 5.0)
    check_reading(screen, "Bees ", bees => bees == 0.0)

    terminal.add(escape.bytes)
    wait_for(terminal, edit screen, "w watch")
    terminal.add("w ".bytes)
    freeze(terminal, edit screen, "")
    terminal.add(" ".bytes)
    wait_for(terminal, edit screen, "Space plays")
    check_reading(screen, "Replay ", seconds => 0.0 < seconds < 2.0)
  })
}

fn main() {
  with_game((terminal, edit screen) => {
    terminal.add(enter.bytes)
    wait_for(terminal, edit screen, "4.0 m ■ brake")
    terminal.add(up.bytes)
    wait_for(terminal, edit screen, "2.0 m ↑ haul")
    terminal.add("s{down}".bytes)
    wait_for(terminal, edit screen, "Slow rope ON")
    wait_for(terminal, edit screen, "Speed   0.5 m/s")
  })

  check_stuck_terminal()

  // A large book, whose best on the far ledge is about as long as the bees let a delivery be.
  longest = "2 0 {"p13 h13 ".repeat(234)}p6\n"
  book = longest.repeat(20) + "1 4601 p170 h30 b4\n".repeat(1000) + "x".repeat(1_000_000)
  io.save(".honey-book", book)
  with_game((terminal, edit screen) => {
    wait_for(terminal, edit screen, "1 bad line skipped")
    terminal.add("{down}w{right.repeat(210)}{left}".bytes)
    wait_for(terminal, edit screen, "Replay 202.0 s")
    terminal.add("{enter} ".bytes)
    wait_for(terminal, edit screen, "Best: 0.000 kg, 203.0 s")
  })

  // The longest kind of line switches the slow rope at every tick.
  switching = "2 0 {"{"p1 s ".repeat(13)}{"h1 s ".repeat(13)}".repeat(212)}{"p1 s ".repeat(7)}p1\n"
  io.save(".honey-book", switching.repeat(20))
  with_game((terminal, edit screen) => {
    terminal.add("{down}w{right.repeat(190)}{left}".bytes)
    wait_for(terminal, edit screen, "Replay 183.0 s")
    terminal.add(enter.bytes)
    wait_for(terminal, edit screen, "Practice")
    wait_for(terminal, edit screen, "Slow rope ON")
    terminal.add(" ".bytes)
    wait_for(terminal, edit screen, "Best: 0.000 kg, 184.0 s")
  })
}
