// These tests run whole games on a simulated machine, or else a program that only saves.
import file_details
import sim
import tasks
import server/scenarios { main_host, read_file, start_command, write_file }
import ./machine { deliver, make_folder, on_disk, open_game, play, press, screen, with_machine }
import /test/keyboard { down, enter, escape, right }

test "a new best is saved as it's weighed, and is there after a kill" with scenarios {
  with_machine(() => {
    game = open_game()
    expect screen(game).count("   -") == 6 and read_file("book") is none
    press(game, enter, "Space begins")
    play(game, "p125 b4")
    press(game, "", "New best!")
    expect read_file("book") == "1 5000 p125 b4\n"
    expect not game.terminal_output().contains("Not saved")

    game.signal(:kill)
    list = screen(open_game())
    expect list.contains("Straight down     5.000") and list.contains("Best time         4.3 s")
    expect list.contains("Delivered      5.000 kg")
  })
}

test "only a new best is saved, so a tie leaves the first one" with scenarios {
  with_machine(() => {
    game = open_game()
    deliver(game, enter, "p125 b4")
    for keys in ["b30 p125 b4", "p140 b4", "p112 b4", "p110 b6"] { deliver(game, "r", keys) }
    expect read_file("book") == "1 5000 p125 b4\n1 5000 p112 b4\n"
    expect screen(open_game()).contains("Best time         3.9 s")
  })
}

test "a best that used the slow rope is saved like any other, and can be watched later"
    with scenarios {
  with_machine(() => {
    write_file("book", "1 4998 b30 p125 b4\n")
    deliver(open_game(), enter, "p100 s p43")
    expect read_file("book") == "1 4998 b30 p125 b4\n1 5000 p100 s p43\n"

    later = open_game()
    expect screen(later).contains("Best time         4.8 s") and not screen(later).contains("bad")
    press(later, "w{right.repeat(4)}", "Slow rope ON")
  })
}

test "bad lines stay in the file as they were" with scenarios {
  before = """
    1 4998 b30 p125 b4
    1 5000 p125 b3
    1 5000 p125 b5

    3 5000 b18 p195 b26
    3 4998 b18 p195 b26
    7 5000 p125 b4
    2 0 b99999999999999999999
    """
  with_machine(() => {
    write_file("book", before)
    game = open_game()
    for text in [
      "Straight down     4.998",
      "The needle's eye  4.998",
      "9.996 kg",
      "5 bad lines skipped",
    ] {
      expect screen(game).contains(text)
    }

    deliver(game, enter, "p125 b4")
    list = screen(open_game())
    expect list.contains("9.998 kg") and list.contains("5 bad lines skipped")
    expect read_file("book") == "{before}\n1 5000 p125 b4\n"
  })
}

test "a byte order mark stays in the file" with scenarios {
  with_machine(() => {
    write_file("book", "\u{feff}1 4998 b30 p125 b4\n")
    game = open_game()
    expect screen(game).contains("Best time         5.3 s") and not screen(game).contains("bad")
    deliver(game, enter, "p125 b4")
    expect read_file("book") == "\u{feff}1 4998 b30 p125 b4\n1 5000 p125 b4\n"
  })
}

test "a book that's named by a link stays behind it, and keeps its permissions" with scenarios {
  with_machine(() => {
    write_file("real", "1 4998 b30 p125 b4\n")
    on_disk(() => {
      file_details.chmod("real", 0o640)
      file_details.make_symlink("real", "link")
    })

    deliver(open_game("link"), enter, "p125 b4")
    expect read_file("real") == "1 4998 b30 p125 b4\n1 5000 p125 b4\n"
    on_disk(() => {
      expect file_details.link_target("link") == "real".bytes
      expect file_details.metadata("real", follow: false)?.mode == 0o640
    })
  })
}

test "two games on one book keep each other's bests" with scenarios {
  with_machine(() => {
    (first, second) = (open_game(), open_game())
    deliver(first, enter, "p125 b4")
    deliver(second, enter, "b30 p125 b4")
    press(second, enter, "The far ledge")
    press(second, escape, "Honey on a Long Rope")
    deliver(second, "{down}{enter}", "b18 p195 b26")

    list = screen(open_game())
    expect list.contains("Straight down     5.000") and list.contains("The needle's eye  4.998")
  })
}

test "a best that can't be saved is kept, and the next weighing saves it" with scenarios {
  with_machine(() => {
    game = open_game()
    make_folder("book")
    deliver(game, enter, "p125 b4")
    expect screen(game).contains("New best!") and screen(game).contains("Not saved")
    deliver(game, "r", "p140 b4")
    expect screen(game).contains("Not saved")
    press(game, escape, "Straight down     5.000")

    on_disk(() => io.remove("book"))
    deliver(game, enter, "b30 p125 b4")
    expect not screen(game).contains("Not saved") and read_file("book") == "1 5000 p125 b4\n"
  })
}

test "play goes on if the disk is full" with scenarios {
  with_machine(() => {
    write_file("book", "1 4998 b30 p125 b4\n")
    game = open_game()
    main_host().set_disk_fault(:full)
    deliver(game, enter, "p125 b4")
    expect screen(game).contains("Not saved") and read_file("book") == "1 4998 b30 p125 b4\n"
    press(game, enter, "The far ledge")
  })
}

// A whole game is too slow to run at every fault, so these run a program that only saves.
fn save_argument() -> u8 {
  add("book", "{Env.args().map(word => "{word}").join(" ")}\n") catch _ { return 1 }
  0
}

test "whatever fails in mid-save, only what was being saved can be lost" with scenarios {
  scenarios.run(save_argument, autostart: false, files: [("book", "1 4998 b30 p125 b4")], () => {
    saved = simulate(() => scenarios.run_command("1 5000 p125 b4")).exit_code == 0
    after = read_file("book")
    expect after == "1 4998 b30 p125 b4\n1 5000 p125 b4\n"
      or (not saved and after == "1 4998 b30 p125 b4")
    expect scenarios.run_command("3 4998 b18 p195 b26").exit_code == 0
    expect Book.read(read_file("book") else "").grams(2) == 4998
  })
}

test "games that save at the same moment lose none of each other's lines" with scenarios {
  lines = ["1 5000 p125 b4", "1 4998 b30 p125 b4", "3 4998 b18 p195 b26"]
  scenarios.run(save_argument, autostart: false, () => {
    sim.set_max_delay(50ms)
    ends =
      simulate(only: [], () => tasks.map_index(3, index => scenarios.run_command(lines[index])))
    expect ends.all(end => end.exit_code == 0)
    contents = read_file("book") else ""
    expect contents.lines().sorted() == lines.sorted()
  })
}

test "a save gives up if another game is stuck in its own" with scenarios {
  scenarios.run(save_argument, autostart: false, () => {
    main_host().set_disk_fault(:slow(1m))
    stuck = start_command("1 5000 p125 b4")
    _ = tasks.sleep(1s)
    expect start_command("3 4998 b18 p195 b26").wait_for_exit(3s) == 1
    expect stuck.wait_for_exit(1h) == 0 and read_file("book") == "1 5000 p125 b4\n"
  })
}
