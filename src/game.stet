// What the player is doing. This module knows nothing about the screen.
import ./cliffs
import ./delivery { Delivery }
import ./rig { Action }

pub type Stage = lowering | weighing(ticks: Int)

pub type Game {
  pub readonly stage: Stage = :lowering,
  pub readonly delivery: Delivery,
  // A terminal doesn't say when a key is released, so an action lasts until the next one.
  pub readonly action: Action = :brake,
}

pub fn Game.new() -> Game { Game { delivery: Delivery(cliffs.all[0]) } }

pub fn Game.act(edit self, action: Action) { @action = action }

pub fn Game.tick(edit self) {
  match @stage {
    :lowering => {
      @delivery.tick(@action)
      if @delivery.status is not :under_way { @stage = :weighing(0) }
    }
    :weighing(ticks) => @stage = :weighing(ticks + 1)
  }
}
