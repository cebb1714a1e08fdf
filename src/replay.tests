import ./cliffs { CliffNumber }
import ./wild

type Control = play_or_pause | skip(i8) | wait(u8)

// The moments are kept as they're played, and a counter stands in for the replay.
test "however a moment is reached, it's the one that was played" (
  seed: u64,
  cliff: CliffNumber,
  controls: [Control; 12],
  presses_s: Bool,
) {
  var moments: List<Delivery> = [Delivery(cliffs.all[cliff])]
  whole = wild.play(cliffs.all[cliff], seed, wild.usual(presses_s), so_far => moments.push(so_far))
  var replay = Replay(Frozen.of(whole)), now = 0, is_playing = false
  for control in controls {
    match control {
      :play_or_pause => {
        replay.play_or_pause()
        is_playing = not is_playing
      }
      :skip(distance) => {
        replay.skip(Int(distance) * 7)
        (now, is_playing) = (now + Int(distance) * 7, false)
      }
      :wait(ticks) => {
        for _ in 0..ticks { replay.tick() }
        if is_playing { now += ticks }
      }
    }

    now = min(max(now, 0), whole.ticks)
    if now == whole.ticks { is_playing = false }
    expect replay.shown == moments[now] and replay.is_playing == is_playing
  }
}
