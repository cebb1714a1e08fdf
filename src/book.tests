import ./pilot

test "a best is replaced by a heavier try, or by one that's as heavy and quicker" {
  var book = Book()
  for (keys, grams, ticks, is_best) in [
    ("b30 p125 b4", 4998, 159, true),
    ("p140 b4", 5000, 144, true),
    ("s p440", 4986, 440, false),
    ("p100 s p43", 5000, 143, true),
    ("p125 b4", 5000, 129, true),
    ("b30 p125 b4", 4998, 159, false),
    ("p140 b4", 5000, 144, false),
    ("p112 b4", 5000, 116, true),
    ("p110 b6", 5000, 116, false),
  ] {
    weighed = pilot.play(0, keys)
    expect weighed.honey.delivered == grams and weighed.ticks == ticks
    before = copy book.best[0]
    expect book.enter(0, weighed) == is_best
    expect book.best[0] == if is_best { Frozen.of(weighed) } else { before }
  }

  expect book.total() == 5000 and book.grams(1) is none
}

test "a first try is a best even at nothing, but a quicker nothing doesn't replace it" {
  (slow, quick) = (pilot.play(2, "b9999"), pilot.wild_swing(30.0))
  expect slow.status is :emptied and quick.status is :emptied and quick.ticks < slow.ticks

  var book = Book()
  expect book.enter(2, slow) and not book.enter(2, quick)
  expect book.grams(2) == 0 and book.best[2]?.ticks == slow.ticks
}

test "each cliff's best good line counts, and the bad ones are counted" {
  book = Book.read("""
    1 4998 b30 p125 b4
    1 5000 p125 b3
    1 5000 p125 b5

    3 5000 b18 p195 b26
    3 4998 b18 p195 b26
    7 5000 p125 b4
    2 0 b99999999999999999999
    """)
  expect book.grams(0) == 4998 and book.grams(2) == 4998
  expect book.total() == 9996 and book.bad_lines == 5
}

test "blank lines aren't bad, and bytes that aren't text spoil only their own line" {
  expect Book.read("") == Book()
  book = Book.read(concat([" \t\r\n", [0xff, 0x00], "\n1 5000 p125 b4\r\n\n"]))
  expect book.grams(0) == 5000 and book.bad_lines == 1
}

const mark = "\u{feff}"

test "a byte order mark is ignored at the start of a line, and nowhere else" {
  (text, ticks, bad_lines) = each(
    ("{mark}1 5000 p125 b4", some(129), 0),
    ("1 4986 s p440\n{mark}1 5000 p125 b4", some(129), 0),
    ("{mark}", none, 0),
    ("1 {mark}5000 p125 b4", none, 1),
  )

  book = Book.read(text)
  expect book.best[0]?.ticks == ticks and book.bad_lines == bad_lines
  expect book.total() == if ticks is none { 0 } else { 5000 }
}

// Lines for the first cliff, with their places in a contest. A bad line has none.
table Sample | line: Str            | place: Int? {
  quick      | "1 5000 p112 b4"     | 1
  as_quick   | "1 5000 p110 b6"     | 1
  slower     | "1 5000 p125 b4"     | 2
  lighter    | "1 4998 b30 p125 b4" | 3
  bumped     | "1 4601 p170 h30 b4" | 4
  boast      | "1 5000 p170 h30 b4" | none
  cut_short  | "1 5000 p112 b"      | none
}

test "in books that are joined in any order, the first of the best lines counts" (
  samples: [Sample; 5],
) {
  book = Book.read(samples.map(sample => sample.line).join("\n"))
  good = samples.filter(sample => sample.place is not none)
  top = good.filter_map(sample => sample.place).min()
  winner = good.first_where(sample => sample.place == top)
  expect book.best[0].map(best => book_line.write(0, best.value))
    == winner.map(sample => "{sample.line}")
  expect book.bad_lines == samples.size - good.size
}

test "books read the same when joined, whichever of them had marks or CR LF from an editor" (
  books: [(Sample?, Bool, Bool); 4],
) {
  var plain = "", edited = ""
  for (sample, has_mark, has_cr) in books {
    line = sample?.line else ""
    plain.add("{line}\n")
    edited.add("{if has_mark { mark } else { "" }}{line}{if has_cr { "\r" } else { "" }}\n")
  }

  expect Book.read(edited) == Book.read(plain)
}

test "any other mark makes its line bad, even a second one at the start" {
  line = "{each("", mark)}{each("1 5000 p112 b4", " 1 5000 p112 b4 ", " ")}"
  at = each(1..=line.size)
  book = Book.read(concat([line.bytes[..at], mark, line.bytes[at..]]))
  expect book.total() == 0 and book.bad_lines == 1
}
