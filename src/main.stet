// honey
//
// Runs the game on the terminal until the player quits.
import cli
import io
import screen_io { ScreenIo }
import terminal
import extra/term_ui as ui
import ./book_file
import ./game { Game }
import ./outbox { Outbox }
import ./view

// The only way that it writes a file is by adding to the book.
claim never uses files except [files.read, book_file.add]

// Honey on a Long Rope: swing baskets of honeycomb down a cliff to your helpers.
data Options is cli.Cli {
  book: cli.File?,  // keep the best deliveries in this file, and not in ~/.honey-book
}

// How long the program has to finish after a signal such as SIGTERM.
const time_to_stop = 5s

// Returns why it failed, if it did. It runs to its end even if the player is leaving.
fn save(edit game: Game, book: Path) -> io.Error? {
  as_cleanup(() => book_file.add(book, game.unsaved)) catch e {
    game.note_save(did_work: false)
    return e
  }

  game.note_save(did_work: true)
  none
}

// The lines don't go through the log, which would cut a long one short.
fn print_unsaved(game: Game, reason: io.Error) {
  Log.line("honey: can't save the book: {reason}")
  io.print_error(game.unsaved.trim_end())
}

fn run_view(edit game: Game, book: Path) -> ui.Ending {
  has_color = ScreenIo.palette() is not :plain | :no_color
  ui.run(edit game, (edit draft, edit provider) => with ui.View = edit provider {
    view.show(edit draft, has_color, is_terminal_behind: not Outbox.is_empty())

    // The view runs once more before it's painted, so the weighing shows how this went.
    if draft.is_save_due { _ = save(edit draft, book) }
  })
}

// Tries once more to save any unsaved bests, and returns why if they're still to be printed.
fn save_at_last(edit game: Game, book: Path, output: outbox.Screen) -> io.Error? {
  if game.unsaved.is_empty() { return none }
  reason = try save(edit game, book)

  // A stuck terminal may never be put back, and a file or a pipe needn't wait for that.
  if Terminal.is_terminal(:error) or as_cleanup(() => output.wait_for_terminal(500ms)) {
    return reason
  }

  print_unsaved(game, reason)
  none
}

// Takes over the terminal, runs the view until it ends, and then puts the terminal back. Any best
// that can't be saved even then is printed.
fn run_on_screen(edit game: Game, book: Path) -> ui.Ending {
  var failure: io.Error? = none
  (ending, received) = terminal.full_screen(time_to_stop, screen => {
    with Outbox = outbox.Unsent(), ScreenIo = screen.io() {
      outbox.while_sending(output => {
        view_ending = with ScreenIo = output { run_view(edit game, book) }

        // This can't wait until the terminal is put back. If it's stuck, a signal's time would run
        // out first, and once it's back a second Ctrl-C would kill the program.
        failure = save_at_last(edit game, book, output)
        view_ending
      })
    }
  }) catch e {
    if failure is some(reason) { print_unsaved(game, reason) }
    fail e
  }

  if failure is some(reason) { print_unsaved(game, reason) }

  // If a signal stopped the program, it exits by that signal once main has returned.
  if received is some(signal) { Signals.exit_with_signal(signal) }
  ending
}

fn book_path(options: Options) -> Path {
  if options.book is some(file) { file.path() } else { book_file.usual_path() }
}

pub fn main() -> u8 {
  options = cli.read<Options>("honey") catch e { return cli.report(e) }
  path = book_path(options) catch e { return io.report(1, "honey: can't find the book: {e}") }
  book = book_file.read(path) catch e { return io.report(1, "honey: can't read the book: {e}") }
  var game = Game(book)
  ending = run_on_screen(edit game, path) catch e {
    return io.report(1, "honey: can't use the terminal: {e}")
  }

  match ending {
    :quit => if game.unsaved.is_empty() { 0 } else { 1 }
    :interrupted => 130  // as a shell reports Ctrl-C
  }
}
