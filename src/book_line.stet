// One line of the book, such as `1 5000 p125 b4`: the cliff, counted from 1, the grams delivered,
// and each key with its ticks. An `s` between them switches the slow rope, which begins off.
import ./book
import ./cliffs { CliffNumber }
import ./delivery { Delivery }
import ./rig { Action, Grip }

table letter(action: Action) -> Str {
  :haul    => "h"
  :brake   => "b"
  :pay_out => "p"
}

pub fn write(cliff: CliffNumber, weighed: Delivery) -> Text {
  var line = "{cliff + 1} {weighed.honey.delivered}", is_slow = false
  for held in weighed.path[1..].chunks_by(waypoint => waypoint.grip) {
    grip = held[0].grip
    if grip.is_slow != is_slow { line.add(" s") }
    is_slow = grip.is_slow
    line.add(" {letter(grip.action)}{held.size}")
  }

  line
}

// An editor may begin a book with a byte order mark, and books get joined, so any line can have
// one.
fn without_mark(line: [u8]) -> [u8] { line.strip_prefix("\u{feff}") else line }

pub fn is_blank(line: [u8]) -> Bool { without_mark(line).trim().is_empty() }

// Plays a line's keys, and returns none unless they end the delivery on their last tick, at the
// line's weight.
pub fn read(line: [u8]) -> (CliffNumber, Delivery)? {
  claim if result is some((cliff, weighed)) { book.is_whole_try(weighed, cliff) }

  var words = without_mark(line).words()
  number = try (try words.next()).parse_digits(10)
  cliff = try CliffNumber.of(number - 1)
  grams = try (try words.next()).parse_digits(10)

  var played = Delivery(cliffs.all[cliff]), is_slow = false
  while words.next() is some(key) {
    if key == "s".bytes {
      is_slow = not is_slow
      continue
    }

    action = try Action.all.first_where(named => key.starts_with(letter(named)))
    ticks = try key[1..].parse_digits(10)

    // However many ticks a line asks for, the bees end a delivery within a few minutes' worth.
    for _ in 0..ticks {
      if played.status is not :under_way { return none }
      played.tick(Grip { action, is_slow })
    }
  }

  if played.status is :under_way or played.honey.delivered != grams { return none }
  (cliff, played)
}
