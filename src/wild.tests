// A stand-in for a player who presses keys at random. Random keys seldom build a swing, so it can
// also follow the cue to grow one.
import random
import ./cliffs { Cliff }
import ./delivery { Delivery }
import ./rig { Action, Grip, Rig }
import ./swing { Swing }
import ./wind { Wind }

// When it chooses its next move. It follows the cue until its first.
pub type Pace =
  // At any tick, by this chance.
  | by_chance(one_in: Int)
  // At the tick `first`, and then after holding each move for up to `longest` ticks.
  | in_turns(first: Int, longest: Int)

pub type Move = hold(Action) | pump

pub fn Move.action(self, basket: Rig) -> Action {
  if self is :hold(action) { action } else { Swing.of(basket).cue(:grow) }
}

// Each rope key once, and pumping this many times.
pub fn keys_and_pumps(pumps: Size) -> List<Move> {
  Action.all.map(action => Move.hold(action)) + List.filled(pumps, Move.pump)
}

// Each of `moves` is as likely as the next. If it `presses_s`, that's every 2 s or so.
pub data Habits { pace: Pace, moves: List<Move>, presses_s: Bool = false }

// Moves that last a second or so, five in eight of them pumping.
pub fn usual(presses_s: Bool = false) -> Habits {
  Habits { pace: :by_chance(30), moves: keys_and_pumps(5), presses_s }
}

pub type Player {
  habits: Habits,
  rng: random.Rng,
  move: Move = :pump,
  is_slow: Bool = false,
  ticks: Int = 0,
  // In turns, how many ticks its moves so far will take.
  ticks_chosen: Int = 0,
}

pub fn Player.new(take habits: Habits, seed: u64) -> Player {
  Player { habits, rng: random.new(seed) }
}

// Call this once for each tick.
pub fn Player.next_grip(edit self, basket: Rig) -> Grip {
  match @habits.pace {
    :by_chance(one_in) => if @rng.below(one_in) == 0 { @choose_move() }
    :in_turns(first, longest) => {
      if @ticks == first + @ticks_chosen {
        @choose_move()
        @ticks_chosen += 1 + @rng.below(longest)
      }
    }
  }

  @ticks += 1
  if @habits.presses_s and @rng.below(60) == 0 { @is_slow = not @is_slow }
  Grip { action: @move.action(basket), is_slow: @is_slow }
}

fn Player.choose_move(edit self) { @move = @habits.moves[@rng.below(@habits.moves.size)] }

// Plays until the delivery is over or the time is up, and calls `after_tick` as it goes.
pub fn play(
  cliff: Cliff,
  seed: u64,
  habits: Habits = usual(),
  seconds: F64 = 45.0,
  after_tick: fn(Delivery),
) -> Delivery {
  var delivery = Delivery(cliff), player = Player(habits, seed)
  while delivery.status is :under_way and delivery.seconds() < seconds {
    delivery.tick(player.next_grip(delivery.rig))
    after_tick(delivery)
  }

  delivery
}

// The real cliffs, and two with no rock and a gale, where a basket can get far out to either side.
pub const all_cliffs: List<Cliff> = cliffs.all[..] + [gale(-40.0), gale(40.0)]

fn gale(peak: F64) -> Cliff {
  Cliff { ..cliffs.all[0], rocks: [], wind: Wind { peak, period: 7.0 } }
}
