import ./pilot

test "a line has the cliff, the grams and each key with its ticks" {
  (cliff, keys, line) = each(
    (0, "p125 b4", "1 5000 p125 b4"),
    (0, "p170 h30 b4", "1 4601 p170 h30 b4"),
    (2, "b18 p195 b26", "3 4998 b18 p195 b26"),
  )

  weighed = pilot.play(cliff, keys)
  expect write(cliff, weighed) == line
  expect read(line) == (cliff, weighed)
}

fn is_good(line: Str) -> Bool { read(line) is not none }

test is_good {
  "1 5000 p125 b4"                 => true
  " 1\t5000  p125 b4\r"            => true
  "1 5000 p100 h0 p25 b4"          => true
  "1 5000 p125 b3"                 => false
  "1 5000 p125 b5"                 => false
  "1 5000 p125 b4 h1"              => false
  "1 4999 p125 b4"                 => false
  "1 0 p125 b3"                    => false
  "1 0"                            => false
  "1"                              => false
  "0 5000 p125 b4"                 => false
  "2 5000 p125 b4"                 => false
  "7 5000 p125 b4"                 => false
  "+1 5000 p125 b4"                => false
  "1 5000 p125 b4 h-1"             => false
  "1 5000 p125 b4 h"               => false
  "1 5000 p125 B4"                 => false
  "1 5000 p125b4"                  => false
  "1 5000 p125 b4 é"               => false
  "2 0 b9223372036854775807"       => false
  "2 0 b99999999999999999999"      => false
  "-9223372036854775808 0 p125 b4" => false
}

test "any delivery reads back from its line, exactly as it was played" (
  seed: u64,
  cliff: CliffNumber,
) {
  var weighed = pilot.play_wildly(cliffs.all[cliff], seed, _ => {})
  while weighed.status is :under_way { weighed.tick(:brake) }
  expect read(write(cliff, weighed)) == (cliff, weighed)
}

test "a damaged line is good only if it still says what its keys do" (position: u8, byte: u8) {
  var line = copy "1 4601 p170 h30 b4".bytes
  line[position % line.size] = byte
  (cliff, weighed) = read(line) else return
  text = line.utf8_lossy()
  words = text.words().list()
  keys = words[2..].join(" ")
  expect weighed == pilot.play(cliff, keys) and weighed.status is not :under_way
  expect words[1].to_int() == weighed.honey.delivered
  expect pilot.actions_of(keys).size == weighed.ticks
}
