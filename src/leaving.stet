// What becomes of the new bests that are still unsaved when the player leaves. One last save puts
// them all in the book, or else they're all printed, once.
import io
import ./book_file
import ./game { Game }
import ./outbox

// A terminal that takes longer than this to catch up is taken to be stuck.
const stuck_after = 500ms

// Only `save_at_last` makes bests `to_print`, and printing them makes them `printed`.
pub type Bests = in_book | to_print(lines: Text, reason: io.Error) | printed

// Call this while the game still has the terminal. If that's stuck, a signal's time would run out
// before it was put back, and once it's back a second Ctrl-C would kill the program.
pub fn save_at_last(edit game: Game, book: Path, output: outbox.Screen) -> Bests {
  if game.unsaved.is_empty() { return :in_book }
  book_file.save(edit game, book) catch reason {
    var bests = Bests.to_print(game.unsaved, reason)
    if must_print_at_once(output) { bests.print_if_due() }
    return bests
  }

  :in_book
}

// Printing usually waits until the terminal is put back. But a stuck one may never be, and a file
// or a pipe needn't wait for that.
fn must_print_at_once(output: outbox.Screen) -> Bool {
  not Terminal.is_terminal(:error) and not as_cleanup(() => output.wait_for_terminal(stuck_after))
}

pub fn Bests.print_if_due(edit self) {
  :to_print(lines, reason) = self else return
  Log.line("honey: can't save the book: {reason}")

  // The lines don't go through the log, which would cut a long one short.
  io.print_error(lines.trim_end())
  self = :printed
}
