// The file that keeps the book between games.
import io
import settings
import ./book { Book }

pub fn usual_path() -> Path {
  settings.path("HOME/.honey-book") else fail settings.invalid("HOME", "it isn't set")
}

pub fn read(path: Path) -> Book {
  contents = io.read(path) catch io.Error { reason: :missing, .. } { return Book() }
  Book.read(contents)
}
