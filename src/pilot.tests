// A stand-in for a player. It follows the screen's cues and a short plan, and is as slow to react
// as a person.
import ./cliffs { Cliff }
import ./delivery { Delivery }
import ./rig { Action, Grip, Rig }
import ./swing { Aim, Swing }
import ./units { point }
import /test/keyboard { down, up }

// A second, in ticks.
pub const second = units.ticks_per_second

// A basket that has just been let go, this far from straight down.
pub fn released(length: F64, degrees: F64) -> Rig {
  Rig(point(degrees.to_radians().sin(), degrees.to_radians().cos()) * length)
}

// A rope key with the slow rope off, and with it on.
pub fn fast(action: Action) -> Grip { Grip { action, is_slow: false } }

pub fn slow(action: Action) -> Grip { Grip { action, is_slow: true } }

pub fn hold(edit delivery: Delivery, grip: Grip, ticks: Int) {
  for _ in 0..ticks { delivery.tick(grip) }
}

pub type Step =
  // Follow the cues, with about this much rope, until the swing reaches this far from the pivot.
  | work(aim: Aim, rope: F64, width: F64)
  // Brake until the basket swings outward through this x.
  | wait_for(x: F64)
  | pay_out_to(rope: F64)
  // Grow the swing on about this much rope, and settle on that length when the helper is close.
  | reach_out(rope: F64)

// One for each cliff.
pub const plans: List<List<Step>> = [
  [:pay_out_to(11.5)],
  [:work(:grow, 6.0, 3.0), :reach_out(12.0)],
  [:wait_for(-0.5), :work(:calm, 5.0, 0.6), :pay_out_to(15.7)],
  [
    :work(:grow, 5.0, 3.0),
    :pay_out_to(6.3),
    :wait_for(2.0),
    :pay_out_to(14.0),
    :work(:calm, 15.0, 1.5),
    :pay_out_to(16.0),
  ],
  [
    :work(:grow, 5.0, 3.0),
    :pay_out_to(6.0),
    :wait_for(-2.0),
    :pay_out_to(13.0),
    :work(:grow, 14.0, 5.0),
    :reach_out(16.2),
  ],
  [
    :work(:grow, 4.5, 2.5),
    :pay_out_to(5.0),
    :wait_for(1.0),
    :pay_out_to(11.0),
    :work(:grow, 11.0, 2.5),
    :pay_out_to(12.0),
    :wait_for(1.0),
    :pay_out_to(17.5),
    :work(:calm, 18.0, 1.0),
    :pay_out_to(18.3),
  ],
]

fn width_of(basket: Rig) -> F64 { Swing.of(basket).widest * basket.free_length() }

fn follow_cue(basket: Rig, aim: Aim, rope: F64) -> Action {
  cue = Swing.of(basket).cue(aim)
  if (basket.length - rope) * cue.speed.sign() > 0.5 { :brake } else { cue }
}

// Returns none when the step is done.
fn action_for(step: Step, delivery: Delivery) -> Action? {
  basket = delivery.rig
  match step {
    :work(aim, rope, width) => {
      if (aim is :grow) == (width_of(basket) > width) {
        none
      } else {
        follow_cue(basket, aim, rope)
      }
    }
    :wait_for(x) => {
      is_there = (basket.position.x - x).abs() < 0.15
      is_outward = basket.velocity.x * (x - basket.route.pivot().x) > 0.0
      if is_there and is_outward { none } else { :brake }
    }
    :pay_out_to(rope) => if basket.length < rope { :pay_out } else { none }
    :reach_out(rope) => {
      is_close = (basket.position - delivery.cliff.helper.hands()).length() < 3.5
      if not is_close { return follow_cue(basket, :grow, rope) }
      if basket.length < rope - 0.8 { :pay_out } else { :brake }
    }
  }
}

// Returns how the delivery ended, and the action at each tick.
pub fn fly(cliff: Cliff, plan: [Step], reaction_ticks: Size) -> (Delivery, List<Action>) {
  var delivery = Delivery(cliff), actions = List.filled(reaction_ticks, Action.brake), done = 0
  while delivery.status is :under_way {
    while plan.get(done) is some(step) and action_for(step, delivery) is none { done += 1 }
    next = if done < plan.size { action_for(plan[done], delivery) } else { none }
    actions.push(next else :brake)
    delivery.tick(fast(actions[delivery.ticks]))
  }

  actions.truncate(delivery.ticks)
  (delivery, actions)
}

// A newcomer's keys, which brake for 1 s and then haul and pay out by turns, for 1 s each.
pub fn wild_key(tick: Int) -> Action {
  seconds = tick / second
  if seconds == 0 { :brake } else if seconds % 2 == 1 { :haul } else { :pay_out }
}

// Those keys on the needle's eye, where they take the basket over the top of the pole.
pub fn wild_swing(seconds: F64) -> Delivery {
  var delivery = Delivery(cliffs.all[2])
  while delivery.status is :under_way and delivery.seconds() < seconds {
    delivery.tick(fast(wild_key(delivery.ticks)))
  }

  delivery
}

// What's typed for one key, the grip that it leaves, and how long that lasts. An s lasts no ticks.
pub data Press { typed: Text, grip: Grip, ticks: Int }

// Reads keys that are written as in the book, such as "p100 s p43". This is apart from book_line,
// which it checks.
pub fn presses_of(keys: Str) -> List<Press> {
  var grip = fast(:brake), presses = List<Press>()
  for key in keys.words() {
    if key == "s" {
      grip.is_slow = not grip.is_slow
      presses.push(Press { typed: key, grip, ticks: 0 })
    } else {
      grip.action =
        Action.all.first_where(named => named.name[0] == key[0]) else panic("no such key")
      ticks = key[1..].to_int() else panic("it has no ticks")
      presses.push(Press { typed: key_for(grip.action), grip, ticks })
    }
  }

  presses
}

// Plays such keys on a cliff, until they run out or the delivery is over.
pub fn play(cliff: Size, keys: Str) -> Delivery {
  var delivery = Delivery(cliffs.all[cliff])
  for press in presses_of(keys) { hold(edit delivery, press.grip, press.ticks) }
  delivery
}

// What a terminal sends for each rope key.
pub table key_for(action: Action) -> Str {
  :haul    => up
  :brake   => " "
  :pay_out => down
}
