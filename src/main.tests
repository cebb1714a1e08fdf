// These tests run the real main on a fake terminal. Time is simulated, so waiting takes no time.
import sockets { FakeSignals }
import system { FakeDisk, FakeEnv, FakeLog, FakeStdin, FakeStdout }
import tasks
import unix { FakeStderr, FakeTerminal }
import extra/tui
import ./book { Book }
import ./delivery { Delivery }
import ./ink
import ./pilot
import ./scene
import /test/keyboard { ctrl_c, ctrl_l, down, enter, right, up }

with Env = FakeEnv { vars: Map.of_pairs([("HOME", "/home/ann")]) },
  Fs, Disk, FileInfo, FileControl = disk_with_home(),
  Log = FakeLog.new(),
  Signals = FakeSignals.new(),
  Stderr = FakeStderr.new(),
  Stdin = FakeStdin { input: [], stays_open: true },
  Stdout, Console = FakeStdout.new(),
  Terminal = FakeTerminal.new()

fn disk_with_home() -> FakeDisk {
  var disk = FakeDisk.new()
  disk.files["/home/ann/.profile"] = []
  disk
}

test "q quits, and the terminal is put back" {
  // If the q were lost, the program would rightly keep running.
  run_as_written()
  Stdin.after(1s, enter)
  Stdin.after(2s, "q")
  expect main() == 0 and Terminal.mode is :normal
  expect Stdout.out.contains("Swing")
}

test "Ctrl-C isn't a success" {
  run_as_written()
  Stdin.after(1s, ctrl_c)
  expect main() == 130
}

test "the terminal is put back after SIGTERM" {
  run_as_written()  // If the signal were lost, the program would rightly keep running.
  Signals.after(1s, :term)
  _ = main()
  expect Terminal.mode is :normal and Signals.exit_signal == :term
}

test "it says so if there's no terminal" {
  Terminal.attached = false
  expect main() == 1 and Log.lines.any(line => line.contains("can't use the terminal"))
}

test "a basket is delivered and weighed, in real time" {
  run_as_written()
  Stdin.after(1s, enter)
  Stdin.after(2s, down)
  Stdin.after(6s, " ")
  Stdin.after(9s, "q")
  expect main() == 0 and Stdout.out.contains("Not a drop lost!")
}

test "the book is .honey-book in the home folder, unless --book names another" {
  run_as_written()
  Fs.files["/home/ann/.honey-book"] = copy "1 4601 p170 h30 b4\n".bytes
  Fs.files["other"] = copy "1 4998 b30 p125 b4\n".bytes
  is_named = each(false, true)
  if is_named { Env.arguments = ["--book", "other"] }
  Stdin.after(1s, "q")
  expect main() == 0
  expect Stdout.out.contains("4.998") == is_named and Stdout.out.contains("4.601") != is_named
}

test "it says why a book can't be read, and exits with 1" {
  run_as_written()
  Fs.denied = ["/home/ann/.honey-book"]
  (arguments, reason) = each(("--book /home/ann", "it's a folder"), ("", "denied"))
  Env.arguments = arguments.words().map(word => "{word}")
  expect main() == 1 and Stdout.out.is_empty()
  expect Log.lines.any(line => line.contains("can't read the book") and line.contains(reason))
}

test "it says so if there's no home folder for the book" {
  run_as_written()
  Env.vars = Map()
  expect main() == 1 and Log.lines.any(line => line.contains("HOME"))
}

// Runs the game on a terminal of this size, and quits after this long. Returns its last screen.
fn last_screen(columns: Size, rows: Size, time: Duration, link: Link) -> Text {
  (Terminal.columns, Terminal.rows) = (columns, rows)
  Stdin.after(time, "q")
  with Stdout = link { expect main() == 0 }

  var pane = tui.Pane.new(columns, rows, 0)
  _ = pane.push(Stdout.out.cut_bytes("\x1b[?1049l").0)
  pane.frame(0).text()
}

test "a terminal that's too small is told so, and q still quits" {
  run_as_written()
  shown = last_screen(60, 10, 1s, Link())
  expect shown.contains("Make the terminal at least 76 by 22.") and shown.contains("q quit")
}

test "without color, the basket has a character of its own on every screen, and in color it hasn't" {
  run_as_written()
  has_color = each(false, true)
  Env.vars["TERM"] = "xterm-256color"
  if not has_color { Env.vars["NO_COLOR"] = "1" }
  Fs.files["/home/ann/.honey-book"] = copy "1 4601 p170 h30 b4\n".bytes

  overhang = "{down}{down}{down}{enter}"
  (first, second, reading) = each(
    ("", "", "Best time"),
    ("", overhang, "Space begins"),
    ("{overhang}{down}", "p", "4.624 kg"),
    ("{enter}{down}", " ", "Not a drop lost!"),
    ("", "w{right.repeat(6)}", "Replay 6.0 s"),
  )

  Stdin.after(1s, first)
  Stdin.after(5s + 20ms, second)
  shown = last_screen(76, 22, 6s, Link())
  expect shown.contains(reading)
  picture = shown.lines()[..21].flat_map(line => copy line.char_list().first_items(51))
  expect picture.all(ink.is_taken) == has_color
}

// The way to a terminal that's stuck for a while, or slow. Like a real write that has begun, one
// that's waiting here can't be canceled.
type Link {
  opened: MonotonicTime,
  stuck_at: Duration,
  stuck_for: Duration,
  time_per_byte: Duration,
}

fn Link.new(
  stuck_at: Duration = 0s,
  stuck_for: Duration = 0s,
  time_per_byte: Duration = 0s,
) -> Link {
  Link { opened: Clock.monotonic(), stuck_at, stuck_for, time_per_byte }
}

Link is Stdout {
  forward write, flush

  fn write_unbuffered(self, data: [u8], more_ms: Int) -> Stdout.write_unbuffered {
    since = Clock.monotonic() - @opened - @stuck_at
    wait = if 0s <= since < @stuck_for { @stuck_for - since } else { @time_per_byte * data.size }
    tasks.uncanceled(forever, () => {
      if wait > 0s { _ = tasks.sleep(wait) }
      Stdout.write_unbuffered(data, more_ms)
    })
  }
}

// Each way to start the clock from the list, on a cliff that has a best.
table Start | keys: Str {
  real_try  | "{enter}{down}"
  practice  | "w{enter}{down}"
  replay    | "w "
}

// Starts the clock after 1 s, and quits `time` later. Returns what was played.
fn played(start: Start, link: Link, time: Duration) -> Delivery {
  Stdin.after(1s, start.keys)
  Stdin.after(1s + time, "q")
  var game = Game(Book.read("1 4986 s p440"))
  with Stdout = link { _ = play(edit game, "book") }
  game.replay?.shown else game.delivery
}

type Lead = Int where 1 <= it <= 300
type Stall = Int where 0 <= it <= 1500

test "a stuck terminal holds up any play, whatever keys arrive, and it then goes on in real time" (
  start: Start,
  before_ms: Lead,
  stall_ms: Stall,
  presses: [(u8, u8); 4],
) {
  run_as_written()
  (before, stall) = (Duration.from_ms(before_ms), Duration.from_ms(stall_ms))

  // None of these leaves the game paused. The last is Ctrl-L, which draws the whole screen again.
  keys = [up, down, "  ", "p{down}", "s", "g", ctrl_l]
  for (when, key) in presses.sorted() {
    Stdin.after(1s + before + stall * Int(when) / 256, keys[key % keys.size])
  }

  link = Link(stuck_at: 1s + before, stuck_for: stall)
  seconds = played(start, link, before + stall + 300ms).seconds()
  unseen = seconds - (before + 300ms).float_seconds()
  expect -0.1 <= unseen <= 0.5
}

test "s and p count while the terminal is stuck, and find the basket where it was" {
  run_as_written()
  Stdin.after(1s, "{enter}{down}")
  Stdin.after(4s, "sp")
  link = Link(stuck_at: 2s, stuck_for: 3s)
  shown = last_screen(80, 24, 7s, link)
  expect shown.contains("Slow rope ON") and shown.contains("↑, ↓ or Space resumes")
  expect shown.contains("5.000 kg")
  expect shown.cut_text("Rope ").1?.words().first()?.to_float() is some(rope) and 4.0 < rope < 7.5
}

// How many of its ticks changed the picture.
fn count_pictures(whole: Delivery) -> Int {
  var again = Delivery(whole.cliff), pictures = List<Text>()
  for waypoint in whole.path[1..] {
    again.tick(waypoint.grip)
    pictures.push(ink.frame_of(scene.of(again, 55, 23)).text())
  }

  pictures.dedup()
  pictures.size
}

test "a slow terminal slows any play down, and is given every picture" {
  run_as_written()
  link = Link(time_per_byte: 1s / each(4000, 20_000, 100_000))
  expect 0
    < count_pictures(played(each(Start.all), link, 10s))
    <= Stdout.write_unbuffered.calls.size
}

// It switches the slow rope at every tick, for as long as the bees allow. A log would cut it short.
test "the longest line is printed whole" {
  run_as_written()
  line = "2 0 {"{"p1 s ".repeat(13)}{"h1 s ".repeat(13)}".repeat(212)}{"p1 s ".repeat(7)}p1"
  var game = Game()
  game.move_on()
  for waypoint in pilot.play(1, line[4..]).path[1..] {
    game.act(waypoint.grip.action)
    game.tick()
    game.toggle_slow()
  }

  Stdin.after(1s, "q")
  _ = play(edit game, "new/book")
  expect Log.lines.size == 1 and Stderr.bytes == "{line}\n".bytes
}

// Delivers a best whose folder is missing. The terminal then sticks for 5 s, and meanwhile the
// player tries a key and then SIGTERM. Returns the book's best and what has been printed, just
// before the terminal comes back.
fn signal_while_stuck(makes_folder: Bool) -> (Int?, List<u8>) {
  run_as_written()
  Env.arguments = ["--book", "new/book"]
  for (time, keys) in [(1s, "{enter}{down}"), (5s, " "), (6s, "r{down}")] {
    Stdin.after(time, keys)
  }

  Stdin.after(7500ms, each("s", "q", ctrl_c))
  Signals.after(8s, :term)

  link = Link(stuck_at: 6500ms, stuck_for: 5s)
  (_, seen) = tasks.all(
    () => with Stdout = link { main() },
    () => {
      _ = tasks.sleep(7s)
      if makes_folder {
        io.make_folders("new") catch e { panic("{e}") }
      }

      _ = tasks.sleep(4s)
      saved = book_file.read("new/book") catch e { panic("{e}") }
      (saved.grams(0), Stderr.bytes)
    },
  )

  seen
}

// A signal ends the game 5 s later, whatever it's doing, so this can't wait for the terminal.
test "a signal saves an unsaved best at once, and a stuck terminal is put back when it can be" {
  expect signal_while_stuck(makes_folder: true).0 == 5000
  expect Terminal.mode is :normal and Signals.exit_signal == :term
  expect Log.lines.is_empty() and Stderr.bytes.is_empty()
}

// Says whether standard error is the terminal.
type Errors { is_on_terminal: Bool }

Errors is Terminal {
  forward size, set_exit_sequence, redirect_output, restore_output, set_input_mode

  fn is_terminal(self, of: unix.Stream) -> Bool { of is not :error or @is_on_terminal }
}

test "a best is printed once, without waiting for a stuck terminal if it's going elsewhere" {
  is_on_terminal = each(false, true)
  (_, printed) = with Terminal = Errors { is_on_terminal } {
    signal_while_stuck(makes_folder: false)
  }

  expect printed.is_empty() == is_on_terminal
  expect Log.lines.size == 1 and Stderr.bytes.utf8_lossy().lines().size == 1
  expect Book.read(Stderr.bytes).grams(0) == 5000
}

// A terminal that the game can take over, but can't put back.
type Jammed {}

Jammed is Stdout {
  forward write

  fn flush(self) -> Stdout.flush { :failed(:other) }

  fn write_unbuffered(self, data: [u8], more_ms: Int) -> Stdout.write_unbuffered {
    if data.contains("\x1b[?1049l") {
      :failed(:other)
    } else {
      Stdout.write_unbuffered(data, more_ms)
    }
  }
}

test "a best is printed once even if the terminal can't be put back" {
  run_as_written()
  Env.arguments = ["--book", "new/book"]
  for (time, keys) in [(1s, "{enter}{down}"), (5s, " "), (6s, ctrl_c)] { Stdin.after(time, keys) }
  with Stdout = Jammed {} { expect main() == 130 }
  expect Log.lines.size == 1 and Log.lines[0].contains("can't save the book")
  expect Stderr.bytes.utf8_lossy().lines().size == 1 and Book.read(Stderr.bytes).grams(0) == 5000
}
