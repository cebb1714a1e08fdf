// The best delivery on each cliff.
import ./book_line
import ./cliffs { CliffNumber }
import ./delivery { Delivery }

pub type Book {
  // A cliff has none until a basket has been weighed there. The screen copies the game at every
  // event, so these are shared.
  pub readonly best: [Frozen<Delivery>?; cliffs.count] = [none; cliffs.count],
  // How many lines were skipped as the book was read.
  pub readonly bad_lines: Size = 0,
}
  // Every best was earned by its own keys.
  claim every cliff in 0..cliffs.count {
    if @best[cliff] is some(best) { is_whole_try(best.value, cliff) }
  }

// Its own keys take it from the top of this cliff to the end of the delivery, on their last tick.
pub spec fn is_whole_try(weighed: Delivery, cliff: CliffNumber) -> Bool {
  identical(weighed.cliff, cliffs.all[cliff])
    and delivery.is_earned(weighed)
    and weighed.status is not :under_way
}

pub fn Book.new() -> Book { Book {} }

// A line is read as bytes, so one that isn't even text spoils no other.
pub fn Book.read(contents: [u8]) -> Book {
  // No good line is better than the best that's kept for its cliff.
  claim every line in contents.parts('\n') {
    if book_line.read(line) returns some((cliff, weighed)) {
      not beats(weighed, result.best[cliff])
    }
  }

  var book = Book()
  for index, line in contents.split('\n').list() {
    invariant every done in contents.parts('\n')[..index] {
      if book_line.read(done) returns some((cliff, weighed)) {
        not beats(weighed, book.best[cliff])
      }
    }

    if book_line.read(line) is some((cliff, weighed)) {
      _ = book.enter(cliff, weighed)
    } else if not book_line.is_blank(line) {
      book.bad_lines += 1
    }
  }

  book
}

pub fn Book.grams(self, cliff: CliffNumber) -> Int? { @best[cliff]?.honey.delivered }

pub fn Book.total(self) -> Int { @best.sum(best => best?.honey.delivered else 0) }

// The rule in the player's words.
pub spec fn beats(weighed: Delivery, best: Frozen<Delivery>?) -> Bool {
  held = best else return true
  (grams, best_grams) = (weighed.honey.delivered, held.honey.delivered)
  grams > best_grams or (grams == best_grams and grams > 0 and weighed.ticks < held.ticks)
}

// No cliff's best is gone or lighter, or as heavy and slower.
pub spec fn is_no_worse(before: Book, after: Book) -> Bool {
  every index in 0..cliffs.count {
    if before.best[index] is some(was) {
      after.best[index] is some(now)
        and now.honey.delivered >= was.honey.delivered
        and (now.honey.delivered > was.honey.delivered or now.ticks <= was.ticks)
    }
  }
}

// Returns whether it's the cliff's new best.
pub fn Book.enter(edit self, cliff: CliffNumber, weighed: Delivery) -> Bool {
  proved require is_whole_try(weighed, cliff)
  claim result == beats(weighed, (old @best)[cliff])
  claim is_no_worse(old self, self) and not beats(weighed, @best[cliff])

  if @best[cliff] is some(best) and rank(weighed) <= rank(best.value) { return false }
  @best[cliff] = Frozen.of(weighed)
  true
}

// Weight comes first, and then speed, though there's no merit in emptying a basket sooner.
fn rank(weighed: Delivery) -> (Int, Int) {
  grams = weighed.honey.delivered
  (grams, if grams > 0 { -weighed.ticks } else { 0 })
}
