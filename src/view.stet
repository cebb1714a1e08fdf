// What the screen shows, and what each key does.
import extra/term_ui as ui
import extra/tui { Color, Style }
import ./basket
import ./book
import ./game { Game }
import ./gauges
import ./palette
import ./picture { Picture }
import ./replay { Replay }
import ./scene
import ./tally
import ./units
import ./weighing

const tick_time = 1s / units.ticks_per_second
const least_columns = 76
const least_rows = 22
const panel_columns = 25
const panel_style = Style { color: palette.rope, background: palette.panel }

// This runs again after every key or timer, so it changes the game only inside a handler.
pub fn show(edit game: Game, look: basket.Look, is_terminal_behind: Bool) {
  // No key, on any screen, erases a best or makes it worse.
  claim book.is_no_worse(old game.book, game.book)

  ui.with_size((columns, rows) => {
    if columns >= least_columns and rows >= least_rows {
      show_game(edit game, look, is_terminal_behind)
    } else {
      // The clock doesn't run here, so the game waits while it can't be seen.
      ui.text("Make the terminal at least {least_columns} by {least_rows}.")
    }

    if ui.is_pressed(:char('q'), help: "quit") { ui.quit() }
    ui.key_help()
  })
}

// Every screen has a picture on the left, and a panel beside it.
fn show_game(edit game: Game, look: basket.Look, is_terminal_behind: Bool) {
  ui.row(height: :fill, () => {
    ui.canvas((edit frame) => picture_of(game, frame.columns, frame.rows, look).draw(edit frame))
    if game.replay is some(replay) { show_replay(edit game, replay) } else { show_stage(edit game) }
  })

  // A beat that comes before the terminal has taken the last picture is dropped, and never made up.
  if is_moving(game) and ui.every("tick", tick_time) and not is_terminal_behind { game.tick() }
}

fn picture_of(game: Game, columns: Size, rows: Size, look: basket.Look) -> Picture {
  if game.replay is some(replay) { return scene.of(replay.shown, columns, rows, look) }
  match game.stage {
    :choosing => scene.of(game.delivery, columns, rows, look)
    :paused | :lowering => scene.of(game.delivery, columns, rows, look, game.ghost())
    :weighing(_) => weighing.trace_picture(game.delivery, columns, rows, look)
  }
}

fn show_stage(edit game: Game) {
  match game.stage {
    :choosing => show_choosing(edit game)
    :paused | :lowering => show_lowering(edit game)
    :weighing(ticks) => show_weighing(edit game, ticks)
  }

  if game.stage is not :choosing {
    if ui.is_pressed(:char('r'), help: "retry") { game.retry() }
    if ui.is_pressed(:escape, help: "cliffs") { game.go_to_list() }
  }
}

// A screen that's still needs no clock.
fn is_moving(game: Game) -> Bool {
  if game.replay is some(replay) { return replay.is_playing }
  match game.stage {
    :choosing | :paused => false
    :lowering => true
    :weighing(ticks) => units.to_seconds(ticks) < weighing.settling_seconds
  }
}

fn show_panel(
  title: Str,
  subtitle: Str,
  subtitle_color: Color = palette.wind,
  hint: Str = "",
  body: fn(),
) {
  ui.column(width: :fixed(panel_columns), padding: (1, 0), style: panel_style, () => {
    ui.label(title, style: Style { color: palette.honey, bold: true })
    ui.label(subtitle, style: Style { color: subtitle_color, bold: true })
    ui.column(height: :fill, gap: 1, body)
    if not hint.is_empty() { ui.label(hint) }
  })
}

fn subtitle_of(game: Game) -> Str {
  if game.practice is none { "" } else { "Practice" }
}

fn show_prompt(prompt: Str) {
  ui.label(prompt, style: Style { color: palette.honey, reverse: true }, align: :center)
}

fn show_choosing(edit game: Game) {
  show_panel(
    "Honey on a Long Rope",
    // At the smallest size, the count of bad lines may have taken every other row.
    if game.unsaved.is_empty() { "" } else { "Not saved" },
    subtitle_color: palette.bad,
    () => tally.show(game),
  )

  if ui.is_pressed(:enter, help: "start") { game.start() }
  if ui.is_pressed(:up, help: "previous cliff") { game.choose(-1) }
  if ui.is_pressed(:down, help: "next cliff") { game.choose(1) }
  if game.book.best[game.cliff] is not none and ui.is_pressed(:char('w'), help: "watch") {
    game.watch()
  }
}

fn show_lowering(edit game: Game) {
  show_panel(
    game.delivery.cliff.name,
    subtitle_of(game),
    // The line of keys is full at the smallest size.
    hint: "s slow  g {if game.is_ghost_hidden { "show" } else { "hide" }} ghost",
    () => {
      gauges.show(game.delivery, game.grip)

      // At the smallest size, there's no room for a gap above the prompt.
      ui.column(() => {
        ui.text(game.delivery.cliff.advice)
        if game.stage is :paused {
          prompt = if game.delivery.ticks == 0 { "begins" } else { "resumes" }
          show_prompt("↑, ↓ or Space {prompt}")
        }
      })
    },
  )

  if ui.is_pressed(:up, help: "haul") { game.act(:haul) }
  if ui.is_pressed(:down, help: "pay out") { game.act(:pay_out) }
  if ui.is_pressed(:char(' '), help: "brake") { game.act(:brake) }
  if ui.is_pressed(:char('p'), help: "pause") { game.pause() }
  if ui.is_pressed(:char('s')) { game.toggle_slow() }
  if ui.is_pressed(:char('g')) { game.toggle_ghost() }
}

fn show_weighing(edit game: Game, ticks: Int) {
  show_panel(
    game.delivery.cliff.name,
    subtitle_of(game),
    () => weighing.show(
      game.delivery,
      units.to_seconds(ticks),
      game.unbeaten(),
      is_saved: game.unsaved.is_empty(),
    ),
  )

  if ui.is_pressed(:enter, help: "go on") { game.move_on() }
  if ui.is_pressed(:char('w'), help: "watch") { game.watch() }
}

fn show_replay(edit game: Game, replay: Replay) {
  shown = replay.shown
  show_panel(shown.cliff.name, "Replay {gauges.time(shown)}", () => {
    gauges.show(shown, shown.last_grip())
    ui.text(shown.cliff.advice)
    if not replay.is_playing {
      show_prompt(if replay.is_at_end() { "The end" } else { "Space plays" })
    }
  })

  if ui.is_pressed(:char(' '), help: "play/pause") { game.play_or_pause_replay() }
  if ui.is_pressed(:left, help: "-1 s") { game.skip_in_replay(-units.ticks_per_second) }
  if ui.is_pressed(:right, help: "+1 s") { game.skip_in_replay(units.ticks_per_second) }
  if not replay.is_at_end() and ui.is_pressed(:enter, help: "practice") { game.take_over() }
  if ui.is_pressed(:escape, help: "back") { game.stop_watching() }
}
