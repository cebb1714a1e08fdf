// The readings beside the picture while a basket is on its way.
import extra/term_ui as ui
import extra/tui { Color, Run, Style }
import ./delivery { Delivery }
import ./helper
import ./honey
import ./palette
import ./rig { Action, Grip }
import ./swing { Swing }
import ./weights { kilograms }

// A swing that's smaller than this, in degrees, can't be seen, so it gets no cues.
const smallest_swing = 0.5

// A swing of this many degrees can slacken the rope, which may then snap taut.
const wide_swing = 55.0

// With more loose rope than this, in meters, the basket is resting or falling, and isn't swinging.
const visible_slack = 0.1

// Cells on each side of the middle of the swing's track.
const track_reach = 10

pub table action_label(action: Action) -> Str {
  :haul    => "↑ haul"
  :brake   => "■ brake"
  :pay_out => "↓ pay out"
}

pub table action_color(action: Action) -> Color {
  :haul    => :rgb(255, 140, 200)
  :brake   => palette.rope
  :pay_out => :rgb(90, 225, 235)
}

pub fn time(delivery: Delivery) -> Text { "{delivery.seconds().to_fixed(1)} s" }

// One row, with a name and then a value.
fn reading(name: Str, value: Str, color: Color = palette.rope) {
  runs: List<Run> = [
    Run { text: name.pad_end(7), style: Style { color: palette.faint } },
    Run { text: value, style: Style { color } },
  ]
  ui.styled_text(runs, wraps: false)
}

pub fn show(delivery: Delivery, grip: Grip) {
  ui.column(() => {
    grams = delivery.honey.in_basket()
    reading(
      "Honey",
      "{"█".repeat((grams * 6).ceil_div(honey.full_load)).pad_end(6, '.')} {kilograms(grams)}",
      palette.honey,
    )
    reading(
      "Bees",
      "{delivery.swarm.count()}{if delivery.rig.is_rope_still() { ", coming fast" } else { "" }}",
      palette.bee,
    )
    reading("Wind", wind_text(delivery), palette.wind)
    reading(
      "Rope",
      "{delivery.rig.length.to_fixed(1).pad_start(4)} m {action_label(grip.action)}",
      action_color(grip.action),
    )
    reading(
      "Slow rope ",
      if grip.is_slow { "ON" } else { "off" },
      if grip.is_slow { palette.good } else { palette.faint },
    )
    speed_reading(delivery)
  })

  ui.column(() => {
    is_slack = delivery.rig.slack() > visible_slack
    is_on_rock = delivery.cliff.rocks.any(stone => stone.is_touched_at(delivery.rig.position))
    match (is_slack, is_on_rock) {
      (true, true) => no_swing_notice("The rope is slack. Haul to lift the basket.")
      (true, false) => no_swing_notice("The rope is slack. The basket is flying free.")
      (false, true) => no_swing_notice("The basket is against rock. If it's snagged, pay out.")
      (false, false) => swing_gauge(Swing.of(delivery.rig))
    }
  })
}

fn wind_text(delivery: Delivery) -> Text {
  wind = delivery.cliff.wind
  if wind.seconds_to_gust(delivery.seconds()) is some(wait) { return "gust in {wait.ceil()} s" }
  speed = delivery.wind_speed().abs()
  arrows =
    (if wind.peak < 0.0 { "‹" } else { "›" }).repeat((speed / 2.5).ceil().to_int_clamped(0, 6))
  "{speed.to_fixed(0).pad_start(4)} m/s {arrows}"
}

fn speed_reading(delivery: Delivery) {
  speed = delivery.rig.velocity.length()
  shown = "{speed.to_fixed(1).pad_start(4)} m/s"
  if delivery.verdict() is :too_fast {
    reading("Speed", "{shown} fast!", palette.bad)
  } else {
    reading("Speed", shown, if speed <= helper.safe_speed { palette.good } else { palette.rope })
  }
}

// The warning goes by the number that's shown.
fn swing_reading(degrees: F64) {
  rounded = degrees.round()
  shown = "{rounded.to_fixed(0).pad_start(4)}°"
  if rounded >= wide_swing {
    reading("Swing", "{shown} wide!", palette.bad)
  } else {
    reading("Swing", shown)
  }
}

// It's as tall as the gauge that it replaces, so that nothing below it jumps.
fn no_swing_notice(reason: Str) {
  ui.column(height: :fixed(5), () => {
    reading("Swing", "none")
    ui.text(reason, style: Style { color: palette.bad })
  })
}

// The track always spans the whole swing, so the timing is as easy to see in a small one.
fn swing_gauge(current: Swing) {
  degrees = current.widest.to_degrees()
  is_visible = degrees >= smallest_swing
  marker = if is_visible { (current.side() * F64(track_reach)).round() } else { 0.0 }
  var track = ""
  for cell in -track_reach..=track_reach {
    is_bottom = swing.is_bottom(F64(cell) / F64(track_reach))
    track.add(if F64(cell) == marker { "●" } else if is_bottom { "─" } else { "━" })
  }

  swing_reading(degrees)
  ui.label(track, style: Style { color: palette.honey })
  ui.label("end     bottom    end", style: Style { color: palette.faint })
  for aim in swing.Aim.all {
    if is_visible {
      reading("To {aim.name}", " {action_label(current.cue(aim))}", action_color(current.cue(aim)))
    } else {
      reading("To {aim.name}", if aim is :grow { " wait for wind" } else { "" }, palette.faint)
    }
  }
}
