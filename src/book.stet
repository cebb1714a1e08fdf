// The best delivery on each cliff.
import ./cliffs { CliffNumber }
import ./delivery { Delivery }

pub type Book {
  // A cliff has none until a basket has been weighed there. The screen copies the game at every
  // event, so these are shared.
  pub readonly best: [Frozen<Delivery>?; cliffs.count] = [none; cliffs.count],
}

pub fn Book.new() -> Book { Book {} }

pub fn Book.grams(self, cliff: CliffNumber) -> Int? { @best[cliff]?.honey.delivered }

pub fn Book.total(self) -> Int { @best.sum(best => best?.honey.delivered else 0) }

// The rule in the player's words.
pub spec fn beats(weighed: Delivery, best: Frozen<Delivery>?) -> Bool {
  held = best else return true
  (grams, best_grams) = (weighed.honey.delivered, held.honey.delivered)
  grams > best_grams or (grams == best_grams and grams > 0 and weighed.ticks < held.ticks)
}

// No cliff's best is gone or lighter, or as heavy and slower.
pub spec fn is_no_worse(before: Book, after: Book) -> Bool {
  every index in 0..cliffs.count {
    if before.best[index] is some(was) {
      after.best[index] is some(now)
        and now.honey.delivered >= was.honey.delivered
        and (now.honey.delivered > was.honey.delivered or now.ticks <= was.ticks)
    }
  }
}

// Returns whether it's the cliff's new best.
pub fn Book.enter(edit self, cliff: CliffNumber, weighed: Delivery) -> Bool {
  claim result == beats(weighed, (old @best)[cliff])
  claim is_no_worse(old self, self)

  if @best[cliff] is some(best) and rank(weighed) <= rank(best.value) { return false }
  @best[cliff] = Frozen.of(weighed)
  true
}

// Weight comes first, and then speed, though there's no merit in emptying a basket sooner.
fn rank(weighed: Delivery) -> (Int, Int) {
  grams = weighed.honey.delivered
  (grams, if grams > 0 { -weighed.ticks } else { 0 })
}
