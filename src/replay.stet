// Watching a delivery that has been weighed. Each moment is made by playing its keys again.
import ./delivery { Delivery }

pub type Replay {
  pub readonly whole: Frozen<Delivery>,
  // The delivery as it was at the moment that's being watched.
  pub readonly shown: Delivery,
  pub readonly is_playing: Bool = false,
}

pub fn Replay.new(take whole: Frozen<Delivery>) -> Replay {
  Replay { whole, shown: Delivery(whole.cliff) }
}

pub fn Replay.is_at_end(self) -> Bool { @shown.ticks == @whole.ticks }

pub fn Replay.play_or_pause(edit self) { @is_playing = not @is_playing and not @is_at_end() }

// Pauses, and moves this many ticks on or back, or as far as there is to go.
pub fn Replay.skip(edit self, ticks: Int) {
  @is_playing = false
  @go_to((@shown.ticks + ticks).clamp(0, @whole.ticks))
}

pub fn Replay.tick(edit self) {
  if not @is_playing { return }
  @go_to(@shown.ticks + 1)
  @is_playing = not @is_at_end()
}

// The physics can't run backward, so the way to an earlier moment is from the top.
fn Replay.go_to(edit self, moment: Int) {
  if moment < @shown.ticks { @shown = Delivery(@whole.cliff) }
  for tick in @shown.ticks..moment { @shown.tick(@whole.path[tick + 1].action) }
}
