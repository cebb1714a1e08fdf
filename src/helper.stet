// The helper who waits on a ledge, and when they'll take a basket.
import ./units { Point, point }

// In meters from the helper's hands.
pub const reach = 1.25

// In meters a second. It's half of the rope's full speed, so the player has to brake or slow down.
pub const safe_speed = 1.0

pub table Facing | sign: F64 {
  left           | -1.0
  right          | 1.0
}

pub data Helper { feet: Point, facing: Facing }

pub type Verdict = too_far | too_fast | taken

pub fn Helper.hands(self) -> Point { @feet + point(0.75 * @facing.sign, -1.5) }

// The rule in the player's words, with its own copy of the numbers.
pub spec fn is_near_and_slow(hands: Point, position: Point, velocity: Point) -> Bool {
  (position - hands).length() <= 1.25 and velocity.length() <= 1.0
}

pub fn Helper.judge(self, position: Point, velocity: Point) -> Verdict {
  claim (result is :taken) == is_near_and_slow(@hands(), position, velocity)

  is_near = (position - @hands()).length() <= reach
  if not is_near { :too_far } else if velocity.length() <= safe_speed { :taken } else { :too_fast }
}

test "a helper holds out their hands on the side that they face" {
  expect Helper { feet: point(2.0, 9.0), facing: :left }.hands() == point(1.25, 7.5)
  expect Helper { feet: point(2.0, 9.0), facing: :right }.hands() == point(2.75, 7.5)
}

test "both limits count, and a basket that's right on them is taken" {
  helper = Helper { feet: point(0.75, 11.5), facing: :left }
  expect helper.hands() == point(0.0, 10.0)
  expect helper.judge(point(1.25, 10.0), point(0.0, -1.0)) is :taken
  expect helper.judge(point(0.9, 10.9), point(0.0, 0.0)) is :too_far
  expect helper.judge(point(0.0, 10.0), point(0.8, 0.8)) is :too_fast
  expect helper.judge(point(F64.nan(), 10.0), point(0.0, 0.0)) is :too_far
}
