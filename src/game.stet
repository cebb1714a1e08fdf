// What the player is doing. This module knows nothing about the screen.
import ./rig { Action, Rig }
import ./units { point }
import ./wind { Wind }

const breeze = Wind { peak: 8.0, period: 12.0 }

pub type Game {
  pub readonly rig: Rig,
  // A terminal doesn't say when a key is released, so an action lasts until the next one.
  pub readonly action: Action = :brake,
  ticks: Int = 0,
}

pub fn Game.new() -> Game { Game { rig: Rig(point(0.0, 4.0)) } }

pub fn Game.act(edit self, action: Action) { @action = action }

pub fn Game.wind_speed(self) -> F64 { breeze.speed_at(units.to_seconds(@ticks)) }

pub fn Game.tick(edit self) {
  @ticks += 1
  _ = @rig.tick(@action, @wind_speed(), [])
}
