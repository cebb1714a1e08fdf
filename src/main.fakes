// The fakes for a test that calls the real main. Time is simulated, so waiting takes no time.
import sockets { FakeSignals }
import system { FakeDisk, FakeEnv, FakeLog, FakeStdin, FakeStdout }
import tasks
import unix { FakeStderr, FakeTerminal }
import /test/keyboard { down, enter }

with Env = FakeEnv { vars: Map.of_pairs([("HOME", "/home/ann")]) },
  Fs, Disk, FileInfo, FileControl = disk_with_home(),
  Log = FakeLog.new(),
  Signals = FakeSignals.new(),
  Stderr = FakeStderr.new(),
  Stdin = FakeStdin { input: [], stays_open: true },
  Stdout, Console = FakeStdout.new(),
  Terminal = FakeTerminal.new()

fn disk_with_home() -> FakeDisk {
  var disk = FakeDisk.new()
  disk.files["/home/ann/.profile"] = []
  disk
}

// A helper in leaving.tests can't reach these fakes itself, since only some tests there have them.
pub fn type_after(time: Duration, keys: Str) { Stdin.after(time, keys) }

pub fn terminate_after(time: Duration) { Signals.after(time, :term) }

pub fn printed_so_far() -> List<u8> { Stderr.bytes }

// Has the next game deliver a best within 6 s, to a book whose folder is missing.
pub fn plan_unsaved_best() {
  Env.arguments = ["--book", "new/book"]
  Stdin.after(1s, enter + down)
  Stdin.after(5s, " ")
}

// The way to a terminal that's stuck for a while, or slow. Like a real write that has begun, one
// that's waiting here can't be canceled.
pub type Link {
  opened: MonotonicTime,
  stuck_at: Duration,
  stuck_for: Duration,
  time_per_byte: Duration,
}

pub fn Link.new(
  stuck_at: Duration = 0s,
  stuck_for: Duration = 0s,
  time_per_byte: Duration = 0s,
) -> Link {
  Link { opened: Clock.monotonic(), stuck_at, stuck_for, time_per_byte }
}

pub Link is Stdout {
  forward write, flush

  fn write_unbuffered(self, data: [u8], more_ms: Int) -> Stdout.write_unbuffered {
    since = Clock.monotonic() - @opened - @stuck_at
    wait = if 0s <= since < @stuck_for { @stuck_for - since } else { @time_per_byte * data.size }
    tasks.uncanceled(forever, () => {
      if wait > 0s { _ = tasks.sleep(wait) }
      Stdout.write_unbuffered(data, more_ms)
    })
  }
}
