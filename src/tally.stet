// The list of cliffs, with the best weight on each. It's the first screen, and the last.
import extra/term_ui as ui
import extra/tui { Style }
import ./cliffs
import ./game { Game }
import ./gauges
import ./honey
import ./palette
import ./weights

const story = "Send honeycomb down to your helpers. You can only haul, pay out and brake. Bumps spill honey, and waiting draws bees."

pub fn show(game: Game) {
  ui.text(
    if game.book.best.any(best => best is none) { story } else { farewell(game.book.total()) }
  )
  ui.column(() => {
    for index, cliff in cliffs.all {
      weight = if game.book.grams(index) is some(grams) { weights.figure(grams) } else { "-" }

      style = Style { reverse: index == game.cliff }
      ui.label("{cliff.name.pad_end(18)}{weight.pad_start(5)}", style: style)
    }

    // The row is kept for a cliff that has no best, so that nothing below it jumps.
    time = game.book.best[game.cliff].map(best => gauges.time(best.value))
    ui.label(if time is some(shown) { "Best time{shown.pad_start(14)}" } else { "" }, style: Style {
      color: palette.faint,
    })
  })

  ui.column(() => {
    weights.show_row("Delivered", game.book.total(), palette.honey)
    weights.show_row("out of", cliffs.count * honey.full_load, palette.faint)
    if game.book.bad_lines > 0 {
      ui.text("{game.book.bad_lines.with_noun("bad line", "bad lines")} skipped", style: Style {
        color: palette.bad,
      })
    }
  })
}

fn farewell(total: Int) -> Str {
  if total >= cliffs.count * honey.full_load * 95 / 100 {
    "Every helper has a heavy basket. The village will sing about this harvest."
  } else {
    "The day's baskets are all weighed. Go back to any cliff to beat your weight there."
  }
}
