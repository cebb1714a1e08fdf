// How a weight is written on any screen.
import extra/term_ui as ui
import extra/tui { Color, Style }

// In kilograms, with no unit.
pub fn figure(grams: Int) -> Text { "{grams / 1000}.{(grams % 1000).zero_pad(3)}" }

pub fn kilograms(grams: Int) -> Text { "{figure(grams)} kg" }

pub fn show_row(name: Str, grams: Int, color: Color) {
  ui.label("{name.pad_end(14)}{kilograms(grams).pad_start(9)}", style: Style { color })
}

test kilograms {
  0    => "0.000 kg"
  4050 => "4.050 kg"
}
