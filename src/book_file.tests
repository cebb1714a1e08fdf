// These tests run whole games on a simulated machine, where they share a disk and can be killed.
import file_details
import sim
import tasks
import unix
import extra/tui
import server/scenarios {
  HostProcess, becomes_true, main_host, read_file, start_command, write_file,
}
import ./main as program
import ./pilot
import /test/keyboard { ctrl_c, down, enter, escape, right }

fn with_machine(scene: fn()) { scenarios.run(program.main, autostart: false, scene) }

// Works on the machine's files, as another program would.
fn on_disk(work: fn() fails io.Error) {
  main_host().run_function(() => work() catch e { panic("{e}") })
}

fn screen(game: HostProcess) -> Text {
  var pane = tui.Pane.new(80, 24, 0)
  _ = pane.push(game.terminal_output().bytes)
  pane.frame(0).text()
}

fn press(game: HostProcess, keys: Str, expected: Str) {
  game.type_text(keys)
  expect becomes_true(1s, () => screen(game).contains(expected))
}

fn open_game(book: Str = "book") -> HostProcess {
  game = start_command("--book {book}", has_terminal: true)
  press(game, "", "Honey on a Long Rope")
  game
}

// Plays keys that are written as in the book. Each is pressed halfway between two ticks.
fn play(game: HostProcess, keys: Str) {
  var lag = 1s / 60
  for typing in pilot.presses_of(keys) {
    game.type_text(typing.typed)
    if typing.ticks > 0 {
      _ = tasks.sleep(1s / 30 * typing.ticks + replace(edit lag, 0s))
    }
  }
}

test "a new best is saved as it's weighed, and is there after a kill" with scenarios {
  with_machine(() => {
    game = open_game()
    expect screen(game).count("   -") == 6 and read_file("book") is none
    press(game, enter, "Space begins")
    play(game, "p125 b4")
    press(game, "", "New best!")
    expect read_file("book") == "1 5000 p125 b4\n"
    expect not game.terminal_output().contains("Not saved")

    game.signal(:kill)
    list = screen(open_game())
    expect list.contains("Straight down     5.000") and list.contains("Best time         4.3 s")
    expect list.contains("Delivered      5.000 kg")
  })
}

// Starts a try by these keys, plays it, and waits for its weighing.
fn deliver(game: HostProcess, start: Str, keys: Str) {
  press(game, start, "Space begins")
  play(game, keys)
  press(game, "", "Its path")
}

test "only a new best is saved, so a tie leaves the first one" with scenarios {
  with_machine(() => {
    game = open_game()
    deliver(game, enter, "p125 b4")
    for keys in ["b30 p125 b4", "p140 b4", "p112 b4", "p110 b6"] { deliver(game, "r", keys) }
    expect read_file("book") == "1 5000 p125 b4\n1 5000 p112 b4\n"
    expect screen(open_game()).contains("Best time         3.9 s")
  })
}

test "a best that used the slow rope is saved like any other, and can be watched later"
    with scenarios {
  with_machine(() => {
    write_file("book", "1 4998 b30 p125 b4\n")
    deliver(open_game(), enter, "p100 s p43")
    expect read_file("book") == "1 4998 b30 p125 b4\n1 5000 p100 s p43\n"

    later = open_game()
    expect screen(later).contains("Best time         4.8 s") and not screen(later).contains("bad")
    press(later, "w{right.repeat(4)}", "Slow rope ON")
  })
}

test "bad lines stay in the file as they were" with scenarios {
  before = """
    1 4998 b30 p125 b4
    1 5000 p125 b3
    1 5000 p125 b5

    3 5000 b18 p195 b26
    3 4998 b18 p195 b26
    7 5000 p125 b4
    2 0 b99999999999999999999
    """
  with_machine(() => {
    write_file("book", before)
    game = open_game()
    for text in [
      "Straight down     4.998",
      "The needle's eye  4.998",
      "9.996 kg",
      "5 bad lines skipped",
    ] {
      expect screen(game).contains(text)
    }

    deliver(game, enter, "p125 b4")
    list = screen(open_game())
    expect list.contains("9.998 kg") and list.contains("5 bad lines skipped")
    expect read_file("book") == "{before}\n1 5000 p125 b4\n"
  })
}

test "a byte order mark stays in the file" with scenarios {
  with_machine(() => {
    write_file("book", "\u{feff}1 4998 b30 p125 b4\n")
    game = open_game()
    expect screen(game).contains("Best time         5.3 s") and not screen(game).contains("bad")
    deliver(game, enter, "p125 b4")
    expect read_file("book") == "\u{feff}1 4998 b30 p125 b4\n1 5000 p125 b4\n"
  })
}

test "a book that's named by a link stays behind it, and keeps its permissions" with scenarios {
  with_machine(() => {
    write_file("real", "1 4998 b30 p125 b4\n")
    on_disk(() => {
      file_details.chmod("real", 0o640)
      file_details.make_symlink("real", "link")
    })

    deliver(open_game("link"), enter, "p125 b4")
    expect read_file("real") == "1 4998 b30 p125 b4\n1 5000 p125 b4\n"
    on_disk(() => {
      expect file_details.link_target("link") == "real".bytes
      expect file_details.metadata("real", follow: false)?.mode == 0o640
    })
  })
}

test "two games on one book keep each other's bests" with scenarios {
  with_machine(() => {
    (first, second) = (open_game(), open_game())
    deliver(first, enter, "p125 b4")
    deliver(second, enter, "b30 p125 b4")
    press(second, enter, "The far ledge")
    press(second, escape, "Honey on a Long Rope")
    deliver(second, "{down}{enter}", "b18 p195 b26")

    list = screen(open_game())
    expect list.contains("Straight down     5.000") and list.contains("The needle's eye  4.998")
  })
}

test "a best that can't be saved is kept, and the next weighing saves it" with scenarios {
  with_machine(() => {
    game = open_game()
    make_folder("book")
    deliver(game, enter, "p125 b4")
    expect screen(game).contains("New best!") and screen(game).contains("Not saved")
    deliver(game, "r", "p140 b4")
    expect screen(game).contains("Not saved")
    press(game, escape, "Straight down     5.000")

    on_disk(() => io.remove("book"))
    deliver(game, enter, "b30 p125 b4")
    expect not screen(game).contains("Not saved") and read_file("book") == "1 5000 p125 b4\n"
  })
}

test "play goes on if the disk is full" with scenarios {
  with_machine(() => {
    write_file("book", "1 4998 b30 p125 b4\n")
    game = open_game()
    main_host().set_disk_fault(:full)
    deliver(game, enter, "p125 b4")
    expect screen(game).contains("Not saved") and read_file("book") == "1 4998 b30 p125 b4\n"
    press(game, enter, "The far ledge")
  })
}

// What the game printed after it had put the terminal back.
fn parting_lines(game: HostProcess) -> List<Text> {
  output = game.terminal_output()
  (_, after) = output.cut_text("\x1b[?1049l")
  (after else panic("it kept the screen")).lines().map(line => "{line}")
}

fn make_folder(name: Path) { on_disk(() => io.make_folders(name)) }

test "the list says that a best isn't saved, and q saves it once its folder is there"
    with scenarios {
  with_machine(() => {
    game = open_game("new/book")
    deliver(game, enter, "p125 b4")
    expect screen(game).contains("Not saved")
    press(game, escape, "Straight down     5.000")
    expect screen(game).contains("Not saved")

    make_folder("new")
    game.type_text("q")
    expect game.wait_for_exit(1s) == 0 and parting_lines(game).is_empty()
    expect read_file("new/book") == "1 5000 p125 b4\n"
  })
}

test "a best that still can't be saved is printed below the reason, from any screen"
    with scenarios {
  (key, exit_code) = each(("q", 1), (ctrl_c, 130))
  (keys, sign) = each(
    ("", "New best!"),
    (escape, "Honey on a Long Rope"),
    ("w ", "Replay"),
    ("{enter}{down}", "m ↓ pay out"),
  )

  with_machine(() => {
    game = open_game("new/book")
    deliver(game, enter, "p125 b4")
    press(game, keys, sign)
    game.type_text(key)
    expect game.wait_for_exit(1s) == exit_code
    [reason, line] = parting_lines(game) else panic("there weren't two lines")
    expect reason.contains("no such file or folder") and line == "1 5000 p125 b4"
  })
}

test "a best that a later weighing saved is in the book once, and quitting adds nothing"
    with scenarios {
  before = "1 5000 p125 b4\n".repeat(300)
  with_machine(() => {
    make_folder("new")
    write_file("new/book", before)
    game = open_game("new/book")
    on_disk(() => io.rename("new", "away"))
    deliver(game, "{down}{down}{enter}", "b18 p195 b26")
    expect screen(game).contains("4.998 kg") and screen(game).contains("Not saved")

    on_disk(() => io.rename("away", "new"))
    deliver(game, "r", "b18 p195 b26")
    expect not screen(game).contains("Not saved")
    press(game, escape, "The needle's eye  4.998")
    expect not screen(game).contains("Not saved")
    expect read_file("new/book") == "{before}3 4998 b18 p195 b26\n"

    game.type_text("q")
    expect game.wait_for_exit(1s) == 0 and parting_lines(game).is_empty()
    expect read_file("new/book") == "{before}3 4998 b18 p195 b26\n"
  })
}

// Every way to leave that the game gets to hear of. A closed terminal also sends SIGHUP.
table Exit     | signal: unix.SignalKind? | exit_code: Int {
  q            | none                     | 0
  ctrl_c       | none                     | 130
  end_of_input | none                     | 130
  sigterm      | :term                    | 143
  sigint       | :int                     | 130
  sighup       | :hup                     | 129
  sigquit      | :quit                    | 131
}

fn leave(game: HostProcess, exit: Exit) {
  if exit.signal is some(signal) { return game.signal(signal) }
  if exit is :end_of_input { return game.close_input() }
  game.type_text(if exit is :q { "q" } else { ctrl_c })
}

// Each of `bests` was added to the book once, or else printed once below the reason.
fn check_parting(game: HostProcess, exit: Exit, bests: [Str], can_save: Bool) {
  expect game.wait_for_exit(5s) == if exit is :q and not can_save { 1 } else { exit.exit_code }
  (book, printed) = (read_file("book") else "", parting_lines(game))
  if can_save {
    expect book == "{old_line}{bests.join("\n")}\n" and printed.is_empty()
  } else {
    expect book == old_line and printed[1..].join("\n") == bests.join("\n")
    expect printed[0].starts_with("honey: can't save the book: ")
  }
}

const old_line = "3 4998 b18 p195 b26\n"

test "however I leave, and from any screen, every new best is in the book or printed"
    with scenarios {
  set_time_limit(120s)
  (exit, is_mended) = (each(Exit.all), each(false, true))

  // These stay at the weighing, or go to the list, a replay or the next try.
  keys = ["", escape, "w ", "{enter}{down}"][(Int(exit) + if is_mended { 2 } else { 0 }) % 4]
  with_machine(() => {
    write_file("book", old_line)
    game = open_game()
    main_host().set_disk_fault(:full)
    deliver(game, enter, "p125 b4")
    deliver(game, "r", "p112 b4")
    game.type_text(keys)
    _ = tasks.sleep(100ms)

    if is_mended { main_host().set_disk_fault(:ok) }
    leave(game, exit)
    check_parting(game, exit, ["1 5000 p125 b4", "1 5000 p112 b4"], can_save: is_mended)
  })
}

// Another game is in the middle of its own save for this long.
fn hold_book(time: Duration) {
  on_disk(() => io.update("book", _ => {
    _ = tasks.sleep(time)
    copy old_line.bytes
  }))
}

test "leaving while a save waits for another game loses no best, and saves none twice"
    with scenarios {
  (exit, is_let_go) = (each(Exit.all), each(false, true))
  with_machine(() => {
    write_file("book", old_line)
    game = open_game()
    press(game, enter, "Space begins")
    _ = tasks.all(
      () => {
        play(game, "p125 b15")
        leave(game, exit)
        check_parting(game, exit, ["1 5000 p125 b4"], can_save: is_let_go)
      },
      () => hold_book(if is_let_go { 5500ms } else { 1m }),
    )
  })
}

// A whole game is too slow to run at every fault, so these run a program that only saves.
fn save_argument() -> u8 {
  add("book", "{Env.args().map(word => "{word}").join(" ")}\n") catch _ { return 1 }
  0
}

test "whatever fails in mid-save, only what was being saved can be lost" with scenarios {
  scenarios.run(save_argument, autostart: false, files: [("book", "1 4998 b30 p125 b4")], () => {
    saved = simulate(() => scenarios.run_command("1 5000 p125 b4")).exit_code == 0
    after = read_file("book")
    expect after == "1 4998 b30 p125 b4\n1 5000 p125 b4\n"
      or (not saved and after == "1 4998 b30 p125 b4")
    expect scenarios.run_command("3 4998 b18 p195 b26").exit_code == 0
    expect Book.read(read_file("book") else "").grams(2) == 4998
  })
}

test "games that save at the same moment lose none of each other's lines" with scenarios {
  lines = ["1 5000 p125 b4", "1 4998 b30 p125 b4", "3 4998 b18 p195 b26"]
  scenarios.run(save_argument, autostart: false, () => {
    sim.set_max_delay(50ms)
    ends =
      simulate(only: [], () => tasks.map_index(3, index => scenarios.run_command(lines[index])))
    expect ends.all(end => end.exit_code == 0)
    contents = read_file("book") else ""
    expect contents.lines().sorted() == lines.sorted()
  })
}

test "a save gives up if another game is stuck in its own" with scenarios {
  scenarios.run(save_argument, autostart: false, () => {
    main_host().set_disk_fault(:slow(1m))
    stuck = start_command("1 5000 p125 b4")
    _ = tasks.sleep(1s)
    expect start_command("3 4998 b18 p195 b26").wait_for_exit(3s) == 1
    expect stuck.wait_for_exit(1h) == 0 and read_file("book") == "1 5000 p125 b4\n"
  })
}
