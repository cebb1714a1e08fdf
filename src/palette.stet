// The game's colors. The terminal shows the nearest that it has.
import extra/tui { Color }

pub const honey: Color = :rgb(255, 190, 30)
pub const wax: Color = :rgb(205, 130, 25)
pub const wicker: Color = :rgb(190, 110, 60)
pub const rope: Color = :rgb(240, 228, 200)
pub const bamboo: Color = :rgb(190, 200, 110)
pub const bee: Color = :rgb(255, 235, 90)
pub const wind: Color = :rgb(150, 205, 235)
pub const grass: Color = :rgb(95, 150, 75)
pub const good: Color = :rgb(120, 225, 130)
pub const bad: Color = :rgb(255, 105, 90)
pub const ghost: Color = :rgb(205, 215, 235)
pub const faint: Color = :rgb(120, 135, 160)
pub const panel: Color = :rgb(16, 18, 26)

pub const lit_rock: Color = :rgb(146, 128, 112)
pub const rock_layers: [Color; 3] = [:rgb(104, 92, 86), :rgb(94, 84, 80), :rgb(84, 76, 75)]
pub const mountain: Color = :rgb(24, 34, 56)

// From 0 at the top of the sky to 1 at the bottom of the gorge.
pub fn sky(depth: F64) -> Color {
  :rgb(between(14.0, 44.0, depth), between(22.0, 62.0, depth), between(48.0, 92.0, depth))
}

fn between(low: F64, high: F64, part: F64) -> u8 {
  u8((low + (high - low) * part).to_int_clamped(0, 255))
}
