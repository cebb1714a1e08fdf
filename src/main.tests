// These tests run the real main on a fake terminal. Those of leaving are in leaving.tests.
import extra/tui
import ./book { Book }
import ./delivery { Delivery }
import ./ink
import ./scene
import /test/keyboard { ctrl_l, down, enter, right, up }

with main

test "it says so if there's no terminal" {
  Terminal.attached = false
  expect main() == 1 and Log.lines.any(line => line.contains("can't use the terminal"))
}

test "a basket is delivered and weighed, in real time" {
  run_as_written()
  Stdin.after(1s, enter)
  Stdin.after(2s, down)
  Stdin.after(6s, " ")
  Stdin.after(9s, "q")
  expect main() == 0 and Stdout.out.contains("Not a drop lost!")
}

test "the book is .honey-book in the home folder, unless --book names another" {
  run_as_written()
  Fs.files["/home/ann/.honey-book"] = copy "1 4601 p170 h30 b4\n".bytes
  Fs.files["other"] = copy "1 4998 b30 p125 b4\n".bytes
  is_named = each(false, true)
  if is_named { Env.arguments = ["--book", "other"] }
  Stdin.after(1s, "q")
  expect main() == 0
  expect Stdout.out.contains("4.998") == is_named and Stdout.out.contains("4.601") != is_named
}

test "it says why a book can't be read, and exits with 1" {
  run_as_written()
  Fs.denied = ["/home/ann/.honey-book"]
  (arguments, reason) = each(("--book /home/ann", "it's a folder"), ("", "denied"))
  Env.arguments = arguments.words().map(word => "{word}")
  expect main() == 1 and Stdout.out.is_empty()
  expect Log.lines.any(line => line.contains("can't read the book") and line.contains(reason))
}

test "it says so if there's no home folder for the book" {
  run_as_written()
  Env.vars = Map()
  expect main() == 1 and Log.lines.any(line => line.contains("HOME"))
}

// Runs the game on a terminal of this size, and quits after this long. Returns its last screen.
fn last_screen(columns: Size, rows: Size, time: Duration, link: Link) -> Text {
  (Terminal.columns, Terminal.rows) = (columns, rows)
  Stdin.after(time, "q")
  with Stdout = link { expect main() == 0 }

  var pane = tui.Pane.new(columns, rows, 0)
  _ = pane.push(Stdout.out.cut_bytes("\x1b[?1049l").0)
  pane.frame(0).text()
}

test "a terminal that's too small is told so, and q still quits" {
  run_as_written()
  shown = last_screen(60, 10, 1s, Link())
  expect shown.contains("Make the terminal at least 76 by 22.") and shown.contains("q quit")
}

test "without color, the basket has a character of its own on every screen, and in color it hasn't" {
  run_as_written()
  has_color = each(false, true)
  Env.vars["TERM"] = "xterm-256color"
  if not has_color { Env.vars["NO_COLOR"] = "1" }
  Fs.files["/home/ann/.honey-book"] = copy "1 4601 p170 h30 b4\n".bytes

  overhang = "{down}{down}{down}{enter}"
  (first, second, reading) = each(
    ("", "", "Best time"),
    ("", overhang, "Space begins"),
    ("{overhang}{down}", "p", "4.624 kg"),
    ("{enter}{down}", " ", "Not a drop lost!"),
    ("", "w{right.repeat(6)}", "Replay 6.0 s"),
  )

  Stdin.after(1s, first)
  Stdin.after(5s + 20ms, second)
  shown = last_screen(76, 22, 6s, Link())
  expect shown.contains(reading)
  picture = shown.lines()[..21].flat_map(line => copy line.char_list().first_items(51))
  expect picture.all(ink.is_taken) == has_color
}

// Each way to start the clock from the list, on a cliff that has a best.
table Start | keys: Str {
  real_try  | "{enter}{down}"
  practice  | "w{enter}{down}"
  replay    | "w "
}

// Starts the clock after 1 s, and quits `time` later. Returns what was played.
fn played(start: Start, link: Link, time: Duration) -> Delivery {
  Stdin.after(1s, start.keys)
  Stdin.after(1s + time, "q")
  var game = Game(Book.read("1 4986 s p440"))
  with Stdout = link { _ = play(edit game, "book") }
  game.replay?.shown else game.delivery
}

type Lead = Int where 1 <= it <= 300
type Stall = Int where 0 <= it <= 1500

test "a stuck terminal holds up any play, whatever keys arrive, and it then goes on in real time" (
  start: Start,
  before_ms: Lead,
  stall_ms: Stall,
  presses: [(u8, u8); 4],
) {
  run_as_written()
  (before, stall) = (Duration.from_ms(before_ms), Duration.from_ms(stall_ms))

  // None of these leaves the game paused. The last is Ctrl-L, which draws the whole screen again.
  keys = [up, down, "  ", "p{down}", "s", "g", ctrl_l]
  for (when, key) in presses.sorted() {
    Stdin.after(1s + before + stall * Int(when) / 256, keys[key % keys.size])
  }

  link = Link(stuck_at: 1s + before, stuck_for: stall)
  seconds = played(start, link, before + stall + 300ms).seconds()
  unseen = seconds - (before + 300ms).float_seconds()
  expect -0.1 <= unseen <= 0.5
}

test "s and p count while the terminal is stuck, and find the basket where it was" {
  run_as_written()
  Stdin.after(1s, "{enter}{down}")
  Stdin.after(4s, "sp")
  link = Link(stuck_at: 2s, stuck_for: 3s)
  shown = last_screen(80, 24, 7s, link)
  expect shown.contains("Slow rope ON") and shown.contains("↑, ↓ or Space resumes")
  expect shown.contains("5.000 kg")
  expect shown.cut_text("Rope ").1?.words().first()?.to_float() is some(rope) and 4.0 < rope < 7.5
}

// How many of its ticks changed the picture.
fn count_pictures(whole: Delivery) -> Int {
  var again = Delivery(whole.cliff), pictures = List<Text>()
  for waypoint in whole.path[1..] {
    again.tick(waypoint.grip)
    pictures.push(ink.frame_of(scene.of(again, 55, 23, :pixels)).text())
  }

  pictures.dedup()
  pictures.size
}

test "a slow terminal slows any play down, and is given every picture" {
  run_as_written()
  link = Link(time_per_byte: 1s / each(4000, 20_000, 100_000))
  expect 0
    < count_pictures(played(each(Start.all), link, 10s))
    <= Stdout.write_unbuffered.calls.size
}
