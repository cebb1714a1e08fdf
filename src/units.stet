// Lengths are in meters. The rope hangs from (0, 0), x grows to the right and y grows downward.
import vectors { Vec2 }

pub type Point = Vec2<F64>

pub fn point(x: F64, y: F64) -> Point { Point { x, y } }

// The game moves on in ticks, and the screen is drawn after each one.
pub const ticks_per_second = 30

pub fn to_seconds(ticks: Int) -> F64 { F64(ticks) / F64(ticks_per_second) }
