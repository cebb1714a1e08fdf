import ./pilot { fast }
import ./wild

test "a line has the cliff, the grams and each key with its ticks" {
  (cliff, keys, line) = each(
    (0, "p125 b4", "1 5000 p125 b4"),
    (0, "p170 h30 b4", "1 4601 p170 h30 b4"),
    (2, "b18 p195 b26", "3 4998 b18 p195 b26"),
    (0, "s p440", "1 4986 s p440"),
    (0, "p100 s p43", "1 5000 p100 s p43"),
    (0, "p125 b2 s b1 s b1", "1 5000 p125 b2 s b1 s b1"),
    (0, "p100 s s p25 b4", "1 5000 p125 b4"),
  )

  weighed = pilot.play(cliff, keys)
  expect write(cliff, weighed) == line
  expect read(line) == (cliff, weighed)
}

fn is_good(line: Str) -> Bool { read(line) is not none }

test is_good {
  "1 5000 p125 b4"                 => true
  " 1\t5000  p125 b4\r"            => true
  "1 5000 p100 h0 p25 b4"          => true
  "1 5000 p100 s p43"              => true
  "1 5000 s s p125 b4 s"           => true
  "1 5000 p100 p43"                => false
  "1 5000 s p125 b4"               => false
  "1 5000 p100 s0 p43"             => false
  "1 5000 p100 sp43"               => false
  "1 5000 p100 S p43"              => false
  "1 5000 p125 b3"                 => false
  "1 5000 p125 b5"                 => false
  "1 5000 p125 b4 h1"              => false
  "1 4999 p125 b4"                 => false
  "1 0 p125 b3"                    => false
  "1 0"                            => false
  "1"                              => false
  "0 5000 p125 b4"                 => false
  "2 5000 p125 b4"                 => false
  "7 5000 p125 b4"                 => false
  "+1 5000 p125 b4"                => false
  "1 5000 p125 b4 h-1"             => false
  "1 5000 p125 b4 h"               => false
  "1 5000 p125 B4"                 => false
  "1 5000 p125b4"                  => false
  "1 5000 p125 b4 é"               => false
  "2 0 b9223372036854775807"       => false
  "2 0 b99999999999999999999"      => false
  "-9223372036854775808 0 p125 b4" => false
}

test "any delivery reads back from its line, exactly as it was played" (
  seed: u64,
  cliff: CliffNumber,
  presses_s: Bool,
) {
  var weighed = wild.play(cliffs.all[cliff], seed, wild.usual(presses_s), _ => {})
  while weighed.status is :under_way { weighed.tick(fast(:brake)) }
  expect read(write(cliff, weighed)) == (cliff, weighed)
}

// The game wrote these lines, and gave these endings, before it had a slow rope.
test "with no s, wild keys play as they always have" {
  (line, x, y) = each(
    ("1 4488 h3 p15 b19 p560 h28 b4", -0.198, 13.167),
    (
      "2 0 h16 p69 h88 p24 h25 p25 h25 p25 h25 p26 h26 p27 h27 p20 b11 h47 p6 h31 p29 h29 p55 h13 p1",
      0.191,
      3.534,
    ),
    ("3 4837 h16 p69 h31 b69 p174 h5", -0.390, 17.035),
    ("4 0 h16 p23 b101 h24 p61 h3 p137 h1 p10 h8 p398 b57 p470 b18 h22 p1 b1740", -0.942, 7.394),
    ("5 0 h16 p23 b101 h24 p61 h3 p137 h1 p10 h8 p398 b57 p470 b18 h22 p1 b1740", 0.726, 6.830),
    ("6 0 h16 p210 b37 p116 h48 p170 h58 p28 h19 b11 h1 p599 h13 p24 b1560", -1.117, 6.383),
  )

  (cliff, weighed) = read(line) else panic("it's no longer a good line")
  expect weighed.rig.position.x.is_near(x, 0.001) and weighed.rig.position.y.is_near(y, 0.001)
  expect write(cliff, weighed) == line
}

test "a damaged line is good only if it still says what its keys do" (position: u8, byte: u8) {
  var line = copy "1 4601 p170 h30 b4".bytes
  line[position % line.size] = byte
  (cliff, weighed) = read(line) else return
  text = line.utf8_lossy()
  words = text.words().list()
  keys = words[2..].join(" ")
  expect weighed == pilot.play(cliff, keys) and weighed.status is not :under_way
  expect words[1].to_int() == weighed.honey.delivered
  expect pilot.presses_of(keys).sum(press => press.ticks) == weighed.ticks
}
