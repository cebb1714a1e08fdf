// Reads a swing the way that a gatherer would: how big it is, and what to do to it next.
import ./rig { Action, Rig, gravity }

// A cue comes this many seconds early, since a player takes time to react, and the rope to reverse.
const cue_lead = 0.35

pub type Aim = grow | calm

pub data Swing {
  // The angle that it would reach if the rope were braked, in radians.
  widest: F64,
  // 0 at the bottom on the way right, and a quarter turn at the right end.
  phase: F64,
  // How fast the phase turns, in radians a second.
  pace: F64,
}

pub fn Swing.of(basket: Rig) -> Swing {
  ray = basket.position - basket.route.pivot()
  down_rope = ray.normalize_or_zero()
  length = basket.free_length()

  // Both kinds of energy are given as heights, in lengths of the rope.
  across = basket.velocity.cross(down_rope)
  from_height = max(1.0 - down_rope.y, 0.0)
  from_speed = across * across / (2.0 * gravity * length)
  Swing {
    widest: max(1.0 - from_height - from_speed, -1.0).acos(),
    phase: from_height.sqrt().copysign(ray.x).atan2(from_speed.sqrt().copysign(across)),
    pace: (gravity / length).sqrt(),
  }
}

// From -1 at the left end to 1 at the right.
pub fn Swing.side(self) -> F64 { @phase.sin() }

// A swing spends half of its time in the bottom, and half in its ends.
pub fn is_bottom(side: F64) -> Bool { side * side < 0.5 }

pub fn Swing.cue(self, aim: Aim) -> Action {
  action_for(aim, is_bottom((@phase + @pace * cue_lead).sin()))
}

table action_for(aim: Aim, is_at_bottom: Bool) -> Action {
  :grow | true  => :haul
  :grow | false => :pay_out
  :calm | true  => :pay_out
  :calm | false => :haul
}
