// honey
//
// Runs the game on the terminal until the player quits.
import cli
import io
import screen_io { ScreenIo }
import terminal
import unix
import extra/term_ui as ui
import ./basket
import ./book_file
import ./game { Game }
import ./leaving { Bests }
import ./outbox { Outbox }
import ./view

// The only way that it writes a file is by adding to the book.
claim never uses files except [files.read, book_file.add]

// Honey on a Long Rope: swing baskets of honeycomb down a cliff to your helpers.
data Options is cli.Cli {
  book: cli.File?,  // keep the best deliveries in this file, and not in ~/.honey-book
}

// How long the program has to finish after a signal such as SIGTERM.
const time_to_stop = 5s

// How the game's time on the terminal ended, and by which signal if one stopped it.
type Outcome = left(ui.Ending, unix.SignalKind?) | no_terminal(reason: LogLine)

fn run_view(edit game: Game, book: Path) -> ui.Ending {
  look: basket.Look = if ScreenIo.palette() is :plain | :no_color { :letters } else { :pixels }
  ui.run(edit game, (edit draft, edit provider) => with ui.View = edit provider {
    view.show(edit draft, look, is_terminal_behind: not Outbox.is_empty())

    // The view runs once more before it's painted, so the weighing shows how this went.
    if draft.is_save_due {
      book_file.save(edit draft, book) catch _ {}
    }
  })
}

fn run_and_save(
  edit game: Game,
  book: Path,
  output: outbox.Screen,
  edit bests: Bests,
) -> ui.Ending {
  ending = with ScreenIo = output { run_view(edit game, book) }
  bests = leaving.save_at_last(edit game, book, output)
  ending
}

// Takes over the terminal, and puts it back once the player has left. `bests` is edited, and not
// returned, so that it outlasts a failure of the terminal.
fn run_on_screen(edit game: Game, book: Path, edit bests: Bests) -> Outcome {
  (ending, signal) = terminal.full_screen(time_to_stop, screen => {
    with Outbox = outbox.Unsent(), ScreenIo = screen.io() {
      outbox.while_sending(output => run_and_save(edit game, book, output, edit bests))
    }
  }) catch e {
    return :no_terminal("{e}")
  }

  :left(ending, signal)
}

// Runs the game until the player leaves, and returns the exit code.
pub fn play(edit game: Game, book: Path) -> u8 {
  var bests = Bests.in_book
  outcome = run_on_screen(edit game, book, edit bests)
  bests.print_if_due()

  match outcome {
    :no_terminal(reason) => io.report(1, "honey: can't use the terminal: {reason}")
    :left(ending, signal) => {
      // If a signal stopped the program, it exits by that signal once main has returned.
      if signal is some(received) { Signals.exit_with_signal(received) }
      match ending {
        :quit => if bests is :in_book { 0 } else { 1 }
        :interrupted => 130  // as a shell reports Ctrl-C
      }
    }
  }
}

fn book_path(options: Options) -> Path {
  if options.book is some(file) { file.path() } else { book_file.usual_path() }
}

pub fn main() -> u8 {
  options = cli.read<Options>("honey") catch e { return cli.report(e) }
  path = book_path(options) catch e { return io.report(1, "honey: can't find the book: {e}") }
  book = book_file.read(path) catch e { return io.report(1, "honey: can't read the book: {e}") }
  var game = Game(book)
  play(edit game, path)
}
