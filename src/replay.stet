// Watching a delivery that has been weighed. Each moment is made by playing its keys again.
import ./delivery { Delivery }

pub type Replay {
  pub readonly whole: Frozen<Delivery>,
  // The delivery as it was at the moment that's being watched.
  pub readonly shown: Delivery,
  pub readonly is_playing: Bool = false,
}
  claim delivery.is_earned(@whole.value)

  // However it was reached, what's shown is what the keys up to that moment made of the basket.
  claim @shown.ticks <= @whole.ticks
    and identical(delivery.played(@whole.cliff, @whole.path[..@shown.ticks + 1]), some(@shown))
  claim delivery.is_earned(@shown) and (@shown.status is :under_way or @shown.ticks == @whole.ticks)
  claim every method { identical(@whole, old @whole) }

pub fn Replay.new(take whole: Frozen<Delivery>) -> Replay {
  proved require delivery.is_earned(whole.value)

  Replay { whole, shown: Delivery(whole.cliff) }
}

pub fn Replay.is_at_end(self) -> Bool { @shown.ticks == @whole.ticks }

pub fn Replay.play_or_pause(edit self) { @is_playing = not @is_playing and not @is_at_end() }

// Pauses, and moves this many ticks on or back, or as far as there is to go.
pub fn Replay.skip(edit self, ticks: Int) {
  @is_playing = false
  @go_to((@shown.ticks + ticks).clamp(0, @whole.ticks))
}

pub fn Replay.tick(edit self) {
  if not @is_playing { return }
  @go_to(@shown.ticks + 1)
  @is_playing = not @is_at_end()
}

// The physics can't run backward, so the way to an earlier moment is from the top.
fn Replay.go_to(edit self, moment: Int) {
  require 0 <= moment <= @whole.ticks
  claim @shown.ticks == moment and @is_playing == old @is_playing

  if moment < @shown.ticks { @shown = Delivery(@whole.cliff) }
  for tick in @shown.ticks..moment {
    invariant @shown.ticks == tick
      and identical(@whole, old @whole)
      and @is_playing == old @is_playing
    invariant delivery.is_earned(@shown) and (@shown.status is :under_way or tick == @whole.ticks)
    invariant identical(delivery.played(@whole.cliff, @whole.path[..tick + 1]), some(@shown))

    @shown.tick(@whole.path[tick + 1].grip)
    proof if tick + 1 < @whole.ticks {
      delivery.passes_through(@whole.cliff, @whole.path, tick + 2)
    }
  }
}
