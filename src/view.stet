// What the screen shows, and what each key does.
import extra/term_ui as ui
import extra/tui { Style }
import ./game { Game }
import ./gauges
import ./palette
import ./scene
import ./units

const tick_time = 1s / units.ticks_per_second
const panel_style = Style { color: palette.rope, background: palette.panel }

// This runs again after every key or timer, so it changes the game only inside a handler.
pub fn show(edit game: Game) {
  ui.row(height: :fill, () => {
    ui.canvas((edit frame) => scene.of(game.delivery, frame.columns, frame.rows).draw(edit frame))
    ui.column(width: :fixed(25), gap: 1, padding: (1, 0), style: panel_style, () => {
      ui.label(game.delivery.cliff.name, style: Style { color: palette.honey, bold: true })
      gauges.show(game.delivery, game.action)
      ui.text(game.delivery.cliff.advice)
    })
  })

  if ui.is_pressed(:up, help: "haul") { game.act(:haul) }
  if ui.is_pressed(:down, help: "pay out") { game.act(:pay_out) }
  if ui.is_pressed(:char(' '), help: "brake") { game.act(:brake) }
  if ui.is_pressed(:char('q'), help: "quit") { ui.quit() }
  if ui.every("tick", tick_time) { game.tick() }
  ui.key_help()
}
