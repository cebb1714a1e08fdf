// These tests run the real main on a fake terminal. Time is simulated, so waiting takes no time.
import sockets { FakeSignals }
import system { FakeDisk, FakeEnv, FakeLog, FakeStdin, FakeStdout }
import unix { FakeTerminal }

with Env = FakeEnv { vars: Map.of_pairs([("HOME", "/home/ann")]) },
  Fs, Disk, FileInfo, FileControl = disk_with_home(),
  Log = FakeLog.new(),
  Signals = FakeSignals.new(),
  Stdin = FakeStdin { input: [], stays_open: true },
  Stdout, Console = FakeStdout.new(),
  Terminal = FakeTerminal.new()

fn disk_with_home() -> FakeDisk {
  var disk = FakeDisk.new()
  disk.files["/home/ann/.profile"] = []
  disk
}

test "q quits, and the terminal is put back" {
  // If the q were lost, the program would rightly keep running.
  run_as_written()
  Stdin.after(1s, "\r")
  Stdin.after(2s, "q")
  expect main() == 0 and Terminal.mode is :normal
  expect Stdout.out.contains("Swing")
}

test "Ctrl-C isn't a success" {
  run_as_written()
  Stdin.after(1s, "\x03")
  expect main() == 130
}

test "the terminal is put back after SIGTERM" {
  run_as_written()  // If the signal were lost, the program would rightly keep running.
  Signals.after(1s, :term)
  _ = main()
  expect Terminal.mode is :normal and Signals.exit_signal == :term
}

test "it says so if there's no terminal" {
  Terminal.attached = false
  expect main() == 1 and Log.lines.any(line => line.contains("can't use the terminal"))
}

test "a basket is delivered and weighed, in real time" {
  run_as_written()
  Stdin.after(1s, "\r")
  Stdin.after(2s, "\x1b[B")
  Stdin.after(6s, " ")
  Stdin.after(9s, "q")
  expect main() == 0 and Stdout.out.contains("Not a drop lost!")
}

test "the book is .honey-book in the home folder, unless --book names another" {
  run_as_written()
  Fs.files["/home/ann/.honey-book"] = copy "1 4601 p170 h30 b4\n".bytes
  Fs.files["other"] = copy "1 4998 b30 p125 b4\n".bytes
  is_named = each(false, true)
  if is_named { Env.arguments = ["--book", "other"] }
  Stdin.after(1s, "q")
  expect main() == 0
  expect Stdout.out.contains("4.998") == is_named and Stdout.out.contains("4.601") != is_named
}

test "it says why a book can't be read, and exits with 1" {
  run_as_written()
  Fs.denied = ["/home/ann/.honey-book"]
  (arguments, reason) = each(("--book /home/ann", "it's a folder"), ("", "denied"))
  Env.arguments = arguments.words().map(word => "{word}")
  expect main() == 1 and Stdout.out.is_empty()
  expect Log.lines.any(line => line.contains("can't read the book") and line.contains(reason))
}

test "it says so if there's no home folder for the book" {
  run_as_written()
  Env.vars = Map()
  expect main() == 1 and Log.lines.any(line => line.contains("HOME"))
}
