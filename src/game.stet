// What the player is doing. This module knows nothing about the screen.
import ./rig { Action, Rig }
import ./units { point }

pub type Game {
  pub readonly rig: Rig,
  // A terminal doesn't say when a key is released, so an action lasts until the next one.
  pub readonly action: Action = :brake,
}

pub fn Game.new() -> Game { Game { rig: Rig(point(0.0, 4.0)) } }

pub fn Game.act(edit self, action: Action) { @action = action }

pub fn Game.tick(edit self) { @rig.tick(@action) }
