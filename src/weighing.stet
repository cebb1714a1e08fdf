// The end of a delivery: a trace of the basket's path, and beside it the scale.
import math { pi }
import extra/term_ui as ui
import extra/tui { Run, Style }
import ./basket
import ./delivery { Delivery }
import ./gauges
import ./honey { Honey }
import ./palette
import ./picture { Picture }
import ./rig { Action }
import ./scenery
import ./units { Point, point }
import ./weights { kilograms }

// After this long, the scale's needle has stopped.
pub const settling_seconds = 2.0

// The path takes its color from what the rope was doing, so a player can check their timing.
pub fn trace_picture(delivery: Delivery, columns: Size, rows: Size, look: basket.Look) -> Picture {
  var picture = scenery.sky(columns, rows, delivery.path.map(waypoint => waypoint.place))
  scenery.draw_cliff(edit picture, delivery.cliff)
  var previous = delivery.path[0].place
  for waypoint in delivery.path {
    picture.line(previous, waypoint.place, gauges.action_color(waypoint.grip.action))
    previous = waypoint.place
  }

  place = delivery.rig.position
  marks = delivery.bumps.map(bump => picture.letter_patch(bump.place))
  in_front = marks + [basket.patch(picture, place, look)]
  scenery.draw_helper(edit picture, delivery.cliff.helper, in_front)
  basket.draw(edit picture, place, delivery.honey, look)
  for bump in delivery.bumps { picture.letter(bump.place, 'X', palette.bad) }
  basket.keep_in_sight(edit picture, place, look)
  picture
}

// `seconds` is how long the basket has been on the scale. `unbeaten` is none if it's a new best.
pub fn show(delivery: Delivery, seconds: F64, unbeaten: Frozen<Delivery>?, is_saved: Bool) {
  load = delivery.honey
  ui.column(() => {
    ui.canvas(height: :fixed(6), (edit frame) => {
      dial(load.delivered, seconds, frame.columns, frame.rows).draw(edit frame)
    })

    ui.label(remark(load), style: Style { color: palette.honey, bold: true }, align: :center)
    if unbeaten is some(best) {
      ui.label("Best: {kilograms(best.honey.delivered)}, {gauges.time(best.value)}", align: :center)
    } else {
      ui.label("New best!", style: Style { color: palette.good, bold: true }, align: :center)
    }

    if not is_saved {
      ui.label("Not saved", style: Style { color: palette.bad }, align: :center)
    }
  })

  ui.column(() => {
    weights.show_row("Delivered", load.delivered, palette.honey)
    weights.show_row("Spilled", load.spilled(), palette.rope)
    weights.show_row(
      " by {delivery.bumps.size.with_noun("bump", "bumps")}",
      load.spilled_by_bumps,
      palette.faint,
    )
    weights.show_row(
      " by {delivery.swarm.count().with_noun("bee", "bees")}",
      load.spilled_by_bees,
      palette.faint,
    )
    weights.show_row("Load", honey.full_load, palette.rope)
  })

  ui.column(() => {
    ui.label("Its path, in {gauges.time(delivery)}:")
    ui.styled_text([legend(:haul), legend(:brake)], wraps: false)
    ui.styled_text(
      [legend(:pay_out), Run { text: "X bump", style: Style { color: palette.bad } }],
      wraps: false,
    )
  })
}

fn legend(action: Action) -> Run {
  Run {
    text: "⠒⠒ {gauges.action_label(action)}".pad_end(13),
    style: Style { color: gauges.action_color(action) },
  }
}

fn remark(load: Honey) -> Str {
  match load.delivered {
    0 => "Nothing left to weigh"
    honey.full_load => "Not a drop lost!"
    grams if grams >= 4750 => "A fine basket"
    grams if grams >= 3500 => "Sticky, but welcome"
    else => "More wax than honey"
  }
}

// Where the needle points for this weight, from the left at 0 to the right at a full load.
fn needle_direction(grams: F64) -> Point {
  angle = pi * (0.08 + 0.84 * grams / F64(honey.full_load))
  point(-angle.cos(), -angle.sin())
}

// A spring scale, whose needle overshoots and settles.
fn dial(grams: Int, seconds: F64, columns: Size, rows: Size) -> Picture {
  var picture = Picture(columns, rows, point(-11.5, -11.5), point(11.5, 0.5))
  for row in 0..rows {
    for column in 0..columns { picture.set_backdrop(column, row, palette.panel) }
  }

  for notch in 0..=honey.full_load by 50 {
    picture.dot(needle_direction(F64(notch)) * 8.5, palette.faint)
  }

  for kilogram, digit in "012345".char_list() {
    picture.letter(needle_direction(F64(kilogram * 1000)) * 10.6, digit, palette.rope)
  }

  settled = 1.0 - (-4.0 * seconds).exp() * (6.0 * seconds).cos()
  picture.line(point(0.0, 0.0), needle_direction(F64(grams) * settled) * 8.0, palette.honey)
  picture
}
