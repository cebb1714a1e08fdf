// The file that keeps the book between games.
import io
import settings
import ./book { Book }
import ./game { Game }

// The screen stands still during a save, so one doesn't wait long for a game that's stuck in its
// own.
const longest_wait = 2s

pub fn usual_path() -> Path {
  settings.path("HOME/.honey-book") else fail settings.invalid("HOME", "it isn't set")
}

pub fn read(path: Path) -> Book {
  contents = io.read(path) catch io.Error { reason: :missing, .. } { return Book() }
  Book.read(contents)
}

// Adds the game's unsaved bests, and tells it how that went. This runs to its end even if the
// player is leaving.
pub fn save(edit game: Game, path: Path) {
  as_cleanup(() => add(path, game.unsaved)) catch e {
    game.note_save(did_work: false)
    fail e
  }

  game.note_save(did_work: true)
}

// Adds lines to whatever the file holds by now, which another game may have added to. It replaces
// the whole file, since a game that was killed as it appended would leave half a line for good.
pub fn add(path: Path, lines: Str) {
  io.update(path, wait: longest_wait, contents => extended(contents else [], lines))
}

fn extended(contents: [u8], lines: Str) -> List<u8> {
  // Every line that was there stays as it was, and nothing is run on to the last of them.
  claim result
    == if contents.is_empty() or contents.last() == '\n' {
      contents + lines.bytes
    } else {
      contents + ['\n'] + lines.bytes
    }

  is_line_open = contents.last() is some(byte) and byte != '\n'
  concat([contents, if is_line_open { "\n" } else { "" }, lines])
}

test "a last line with no end is ended first" {
  expect extended("", "b\n") == "b\n".bytes
  expect extended("a\n", "b\n") == "a\nb\n".bytes
  expect extended("a", "b\n") == "a\nb\n".bytes
}
