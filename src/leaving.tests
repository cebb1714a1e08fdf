// Each way to leave the game: its exit code, the terminal afterward, and the last save.
import tasks
import unix
import server/scenarios { HostProcess, main_host, read_file, write_file }
import ./book { Book }
import ./machine { deliver, make_folder, on_disk, open_game, play, press, screen, with_machine }
import ./main as program { Link }
import ./pilot
import /test/keyboard { ctrl_c, down, enter, escape }

test "q quits, and the terminal is put back" with program {
  // If the q were lost, the program would rightly keep running.
  run_as_written()
  Stdin.after(1s, enter)
  Stdin.after(2s, "q")
  expect program.main() == 0 and Terminal.mode is :normal
  expect Stdout.out.contains("Swing")
}

test "Ctrl-C isn't a success" with program {
  run_as_written()
  Stdin.after(1s, ctrl_c)
  expect program.main() == 130
}

test "the terminal is put back after SIGTERM" with program {
  run_as_written()  // If the signal were lost, the program would rightly keep running.
  Signals.after(1s, :term)
  _ = program.main()
  expect Terminal.mode is :normal and Signals.exit_signal == :term
}

// What the game printed after it had put the terminal back.
fn parting_lines(game: HostProcess) -> List<Text> {
  output = game.terminal_output()
  (_, after) = output.cut_text("\x1b[?1049l")
  (after else panic("it kept the screen")).lines().map(line => "{line}")
}

test "the list says that a best isn't saved, and q saves it once its folder is there"
    with scenarios {
  with_machine(() => {
    game = open_game("new/book")
    deliver(game, enter, "p125 b4")
    expect screen(game).contains("Not saved")
    press(game, escape, "Straight down     5.000")
    expect screen(game).contains("Not saved")

    make_folder("new")
    game.type_text("q")
    expect game.wait_for_exit(1s) == 0 and parting_lines(game).is_empty()
    expect read_file("new/book") == "1 5000 p125 b4\n"
  })
}

test "a best that still can't be saved is printed below the reason, from any screen"
    with scenarios {
  (key, exit_code) = each(("q", 1), (ctrl_c, 130))
  (keys, sign) = each(
    ("", "New best!"),
    (escape, "Honey on a Long Rope"),
    ("w ", "Replay"),
    ("{enter}{down}", "m ↓ pay out"),
  )

  with_machine(() => {
    game = open_game("new/book")
    deliver(game, enter, "p125 b4")
    press(game, keys, sign)
    game.type_text(key)
    expect game.wait_for_exit(1s) == exit_code
    [reason, line] = parting_lines(game) else panic("there weren't two lines")
    expect reason.contains("no such file or folder") and line == "1 5000 p125 b4"
  })
}

test "a best that a later weighing saved is in the book once, and quitting adds nothing"
    with scenarios {
  before = "1 5000 p125 b4\n".repeat(300)
  with_machine(() => {
    make_folder("new")
    write_file("new/book", before)
    game = open_game("new/book")
    on_disk(() => io.rename("new", "away"))
    deliver(game, "{down}{down}{enter}", "b18 p195 b26")
    expect screen(game).contains("4.998 kg") and screen(game).contains("Not saved")

    on_disk(() => io.rename("away", "new"))
    deliver(game, "r", "b18 p195 b26")
    expect not screen(game).contains("Not saved")
    press(game, escape, "The needle's eye  4.998")
    expect not screen(game).contains("Not saved")
    expect read_file("new/book") == "{before}3 4998 b18 p195 b26\n"

    game.type_text("q")
    expect game.wait_for_exit(1s) == 0 and parting_lines(game).is_empty()
    expect read_file("new/book") == "{before}3 4998 b18 p195 b26\n"
  })
}

// Every way to leave that the game gets to hear of. A closed terminal also sends SIGHUP.
table Exit     | signal: unix.SignalKind? | exit_code: Int {
  q            | none                     | 0
  ctrl_c       | none                     | 130
  end_of_input | none                     | 130
  sigterm      | :term                    | 143
  sigint       | :int                     | 130
  sighup       | :hup                     | 129
  sigquit      | :quit                    | 131
}

fn leave(game: HostProcess, exit: Exit) {
  if exit.signal is some(signal) { return game.signal(signal) }
  if exit is :end_of_input { return game.close_input() }
  game.type_text(if exit is :q { "q" } else { ctrl_c })
}

const old_line = "3 4998 b18 p195 b26\n"

// Each of `bests` was added to the book once, or else printed once below the reason.
fn check_parting(game: HostProcess, exit: Exit, bests: [Str], can_save: Bool) {
  expect game.wait_for_exit(5s) == if exit is :q and not can_save { 1 } else { exit.exit_code }
  (book, printed) = (read_file("book") else "", parting_lines(game))
  if can_save {
    expect book == "{old_line}{bests.join("\n")}\n" and printed.is_empty()
  } else {
    expect book == old_line and printed[1..].join("\n") == bests.join("\n")
    expect printed[0].starts_with("honey: can't save the book: ")
  }
}

test "however I leave, and from any screen, every new best is in the book or printed"
    with scenarios {
  set_time_limit(120s)
  (exit, is_mended) = (each(Exit.all), each(false, true))

  // These stay at the weighing, or go to the list, a replay or the next try.
  keys = ["", escape, "w ", "{enter}{down}"][(Int(exit) + if is_mended { 2 } else { 0 }) % 4]
  with_machine(() => {
    write_file("book", old_line)
    game = open_game()
    main_host().set_disk_fault(:full)
    deliver(game, enter, "p125 b4")
    deliver(game, "r", "p112 b4")
    game.type_text(keys)
    _ = tasks.sleep(100ms)

    if is_mended { main_host().set_disk_fault(:ok) }
    leave(game, exit)
    check_parting(game, exit, ["1 5000 p125 b4", "1 5000 p112 b4"], can_save: is_mended)
  })
}

// Another game is in the middle of its own save for this long.
fn hold_book(time: Duration) {
  on_disk(() => io.update("book", _ => {
    _ = tasks.sleep(time)
    copy old_line.bytes
  }))
}

test "leaving while a save waits for another game loses no best, and saves none twice"
    with scenarios {
  (exit, is_let_go) = (each(Exit.all), each(false, true))
  with_machine(() => {
    write_file("book", old_line)
    game = open_game()
    press(game, enter, "Space begins")
    _ = tasks.all(
      () => {
        play(game, "p125 b15")
        leave(game, exit)
        check_parting(game, exit, ["1 5000 p125 b4"], can_save: is_let_go)
      },
      () => hold_book(if is_let_go { 5500ms } else { 1m }),
    )
  })
}

// It switches the slow rope at every tick, for as long as the bees allow. A log would cut it short.
test "the longest line is printed whole" with program {
  run_as_written()
  line = "2 0 {"{"p1 s ".repeat(13)}{"h1 s ".repeat(13)}".repeat(212)}{"p1 s ".repeat(7)}p1"
  var game = Game()
  game.move_on()
  for waypoint in pilot.play(1, line[4..]).path[1..] {
    game.act(waypoint.grip.action)
    game.tick()
    game.toggle_slow()
  }

  Stdin.after(1s, "q")
  _ = program.play(edit game, "new/book")
  expect Log.lines.size == 1 and Stderr.bytes == "{line}\n".bytes
}

// Delivers a best whose folder is missing. The terminal then sticks for 5 s, and meanwhile the
// player tries a key and then SIGTERM. Returns the book's best and what has been printed, just
// before the terminal comes back.
fn signal_while_stuck(makes_folder: Bool) -> (Int?, List<u8>) {
  run_as_written()
  program.plan_unsaved_best()
  program.type_after(6s, "r{down}")
  program.type_after(7500ms, each("s", "q", ctrl_c))
  program.terminate_after(8s)

  link = Link(stuck_at: 6500ms, stuck_for: 5s)
  (_, seen) = tasks.all(
    () => with Stdout = link { program.main() },
    () => {
      _ = tasks.sleep(7s)
      if makes_folder {
        io.make_folders("new") catch e { panic("{e}") }
      }

      _ = tasks.sleep(4s)
      saved = book_file.read("new/book") catch e { panic("{e}") }
      (saved.grams(0), program.printed_so_far())
    },
  )

  seen
}

// A signal ends the game 5 s later, whatever it's doing, so this can't wait for the terminal.
test "a signal saves an unsaved best at once, and a stuck terminal is put back when it can be"
    with program {
  expect signal_while_stuck(makes_folder: true).0 == 5000
  expect Terminal.mode is :normal and Signals.exit_signal == :term
  expect Log.lines.is_empty() and Stderr.bytes.is_empty()
}

// Says whether standard error is the terminal.
type Errors { is_on_terminal: Bool }

Errors is Terminal {
  forward size, set_exit_sequence, redirect_output, restore_output, set_input_mode

  fn is_terminal(self, of: unix.Stream) -> Bool { of is not :error or @is_on_terminal }
}

test "a best is printed once, without waiting for a stuck terminal if it's going elsewhere"
    with program {
  is_on_terminal = each(false, true)
  (_, printed) = with Terminal = Errors { is_on_terminal } {
    signal_while_stuck(makes_folder: false)
  }

  expect printed.is_empty() == is_on_terminal
  expect Log.lines.size == 1 and Stderr.bytes.utf8_lossy().lines().size == 1
  expect Book.read(Stderr.bytes).grams(0) == 5000
}

// A terminal that the game can take over, but can't put back.
type Jammed {}

Jammed is Stdout {
  forward write

  fn flush(self) -> Stdout.flush { :failed(:other) }

  fn write_unbuffered(self, data: [u8], more_ms: Int) -> Stdout.write_unbuffered {
    if data.contains("\x1b[?1049l") {
      :failed(:other)
    } else {
      Stdout.write_unbuffered(data, more_ms)
    }
  }
}

test "a best is printed once even if the terminal can't be put back" with program {
  run_as_written()
  program.plan_unsaved_best()
  Stdin.after(6s, ctrl_c)
  with Stdout = Jammed {} { expect program.main() == 130 }
  expect Log.lines.size == 1 and Log.lines[0].contains("can't save the book")
  expect Stderr.bytes.utf8_lossy().lines().size == 1 and Book.read(Stderr.bytes).grams(0) == 5000
}
