// The list of cliffs, with the best weight on each. It's the first screen, and the last.
import extra/term_ui as ui
import extra/tui { Style }
import ./cliffs
import ./game { Game }
import ./gauges
import ./honey
import ./palette
import ./weighing

const story = "Send honeycomb down to your helpers. You can only haul, pay out and brake. Bumps spill honey, and waiting draws bees."

pub fn show(game: Game) {
  ui.text(if game.best.has(none) { story } else { farewell(game.total()) })
  ui.column(() => {
    for index, cliff in cliffs.all {
      weight = if game.best[index] is some(grams) {
        gauges.kilograms(grams).trim_suffix(" kg")
      } else {
        "-"
      }

      style = Style { reverse: index == game.cliff }
      ui.label("{cliff.name.pad_end(18)}{weight.pad_start(5)}", style: style)
    }
  })

  ui.column(() => {
    weighing.weight("Delivered", game.total(), palette.honey)
    weighing.weight("out of", cliffs.count * honey.full_load, palette.faint)
  })
}

fn farewell(total: Int) -> Str {
  if total >= cliffs.count * honey.full_load * 95 / 100 {
    "Every helper has a heavy basket. The village will sing about this harvest."
  } else {
    "The day's baskets are all weighed. Go back to any cliff to beat your weight there."
  }
}
