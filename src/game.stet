// What the player is doing, and their bests. This module knows nothing about the screen.
import ./book { Book }
import ./book_line
import ./cliffs { CliffNumber }
import ./delivery { Delivery }
import ./replay { Replay }
import ./rig { Action, Grip }
import ./units { Point }

// A delivery begins paused, so that there's time to look at the cliff.
pub type Stage = choosing | paused | lowering | weighing(ticks: Int)

pub type Game {
  pub readonly stage: Stage = :choosing,
  pub readonly cliff: CliffNumber = 0,
  pub readonly delivery: Delivery = Delivery(cliffs.all[0]),
  // A terminal doesn't say when a key is released, so a grip lasts until a key changes it.
  pub readonly grip: Grip = rig.braked,
  pub readonly book: Book,
  // Whether the basket on the scale has just become its cliff's best.
  is_new_best: Bool = false,
  // The line of each new best that isn't in the book's file yet. Each weighing asks for one save.
  pub readonly unsaved: Text = "",
  pub readonly is_save_due: Bool = false,
  // A replay covers the list or a weighing, which waits underneath as it was.
  pub readonly replay: Replay? = none,
  // The moment of a replay at which the player took over. It's none in a real try.
  pub readonly practice: Frozen<Delivery>? = none,
  pub readonly is_ghost_hidden: Bool = false,
}
  // A weight is kept for the cliff that it was played on.
  claim identical(@delivery.cliff, cliffs.all[@cliff])

  // A delivery is weighed as soon as it's over, and not before.
  claim (@stage is :weighing(_)) == (@delivery.status is not :under_way)

  // Every basket came from the top of the chosen cliff, in a replay and in practice too.
  claim delivery.is_earned(@delivery)
  claim if @replay is some(replay) {
    @stage is :choosing | :weighing(_) and identical(replay.whole.cliff, cliffs.all[@cliff])
  }

  claim if @practice is some(moment) { is_unfinished_try(moment.value, @cliff) }

  // Nothing but a weighing changes a best.
  claim every method except [tick] { identical(@book.best, old @book.best) }

  // Nothing turns a practice into a real try, or lets a real try begin below the top.
  claim every method except [tick] {
    @practice is not none
      or @delivery.ticks == 0
      or (old @practice is none and identical(@delivery, old @delivery))
  }

  // Nothing turns the slow rope on but s, or the start of a practice.
  claim every method except [toggle_slow, take_over, retry, practice_from] {
    if @grip.is_slow { old @grip.is_slow }
  }

spec fn is_unfinished_try(moment: Delivery, cliff: CliffNumber) -> Bool {
  identical(moment.cliff, cliffs.all[cliff])
    and delivery.is_earned(moment)
    and moment.status is :under_way
}

pub fn Game.new(take book: Book = Book()) -> Game { Game { book } }

// The best that the basket on the scale didn't beat, or none if it's the new best.
pub fn Game.unbeaten(self) -> Frozen<Delivery>? {
  if @is_new_best { none } else { @book.best[@cliff] }
}

// Leaves any basket that's on its way, which is never weighed, and hangs a full one on this cliff.
fn Game.set_up(edit self, cliff: CliffNumber, stage: Stage) {
  proved require stage is :choosing | :paused

  (@stage, @cliff, @delivery, @grip) = (stage, cliff, Delivery(cliffs.all[cliff]), rig.braked)
  (@replay, @practice) = (none, none)
}

fn Game.practice_from(edit self, take moment: Frozen<Delivery>) {
  proved require is_unfinished_try(moment.value, @cliff)

  (@stage, @delivery, @grip) = (:paused, moment.value, moment.last_grip())
  (@replay, @practice) = (none, moment)
}

// Moves through the list of cliffs, and wraps around at its ends.
pub fn Game.choose(edit self, step: Int) {
  @set_up((@cliff + step).floor_mod(cliffs.count), :choosing)
}

// The cliff that was being played stays chosen.
pub fn Game.go_to_list(edit self) { @set_up(@cliff, :choosing) }

pub fn Game.start(edit self) {
  claim not @grip.is_slow

  @set_up(@cliff, :paused)
}

pub fn Game.retry(edit self) {
  claim identical(@practice, old @practice) and @stage is :paused
  claim if @practice is some(moment) {
    identical(@delivery, moment.value) and @grip == moment.last_grip()
  } else {
    @delivery.ticks == 0 and not @grip.is_slow
  }

  if @practice is some(moment) { @practice_from(moment) } else { @start() }
}

// Goes on to the next cliff, or after the last to the list with its total.
pub fn Game.move_on(edit self) {
  claim not @grip.is_slow

  if CliffNumber.of(@cliff + 1) is some(next) { @set_up(next, :paused) } else { @choose(1) }
}

pub fn Game.act(edit self, action: Action) {
  // A rope key is kept for the ticks to come, and moves nothing by itself.
  claim @grip.action == action and identical(@delivery, old @delivery) and not @stage is :paused
  claim @grip.is_slow == old @grip.is_slow

  @grip.action = action
  if @stage is :paused { @stage = :lowering }
}

pub fn Game.toggle_slow(edit self) {
  // It moves nothing by itself, and doesn't start the clock.
  claim identical(self, Game {
    ..old self,
    grip: Grip { ..old @grip, is_slow: not old @grip.is_slow },
  })

  @grip.is_slow = not @grip.is_slow
}

pub fn Game.pause(edit self) {
  // A pause stops the basket where it is.
  claim identical(@delivery, old @delivery) and not @stage is :lowering
  claim @grip.is_slow == old @grip.is_slow

  if @stage is :lowering { @stage = :paused }
}

pub fn Game.tick(edit self) {
  // A worse try never costs the player a better one.
  claim book.is_no_worse(old @book, @book)

  // A real try's weighing keeps the better of this basket and the best so far, on this cliff alone.
  spec was_real = old @practice is none
  spec was_lowering = old @stage is :lowering
  spec bests = old @book.best
  claim @cliff == old @cliff and identical(@practice, old @practice)
  claim every index in 0..cliffs.count {
    if was_lowering
        and was_real
        and @stage is :weighing(_)
        and index == @cliff
        and book.beats(@delivery, bests[index]) {
      @book.best[index] is some(best) and identical(best.value, @delivery)
    } else {
      identical(@book.best[index], bests[index])
    }
  }

  // The basket moves only while it's being lowered, and then by one tick of the last key.
  claim if was_lowering {
    @delivery.ticks == (old @delivery).ticks + 1 and @delivery.path.last()?.grip == old @grip
  } else {
    identical(@delivery, old @delivery) and not @stage is :lowering
  }

  // That tick depends on the basket and the keys alone, so a ghost has no part in it.
  claim if was_lowering { identical(@delivery, (old @delivery).after(old @grip)) }

  // Time passing never switches the slow rope.
  claim @grip.is_slow == old @grip.is_slow

  if edit @replay is some(replay) { return replay.tick() }
  match @stage {
    :choosing | :paused => {}
    :lowering => {
      @delivery.tick(@grip)
      if @delivery.status is not :under_way {
        @is_new_best = @practice is none and @book.enter(@cliff, @delivery)
        if @is_new_best { @unsaved.add("{book_line.write(@cliff, @delivery)}\n") }
        @is_save_due = not @unsaved.is_empty()
        @stage = :weighing(0)
      }
    }
    :weighing(ticks) => @stage = :weighing(ticks + 1)
  }
}

pub fn Game.note_save(edit self, did_work: Bool) {
  @is_save_due = false
  if did_work { @unsaved.clear() }
}

// Replays the basket on the scale, or from the list the chosen cliff's best, if it has one.
pub fn Game.watch(edit self) {
  claim identical(self, Game { ..old self, replay: @replay })
  claim if @stage is :choosing { identical(@replay?.whole, @book.best[@cliff]) }
  claim if @stage is :weighing(_) {
    @replay is some(replay) and identical(replay.whole.value, @delivery)
  }

  match @stage {
    :choosing => @replay = @book.best[@cliff].map(best => Replay(best))
    :weighing(_) => @replay = Replay(Frozen.of(@delivery))
    :paused | :lowering => {}
  }
}

pub fn Game.play_or_pause_replay(edit self) {
  if edit @replay is some(replay) { replay.play_or_pause() }
}

pub fn Game.skip_in_replay(edit self, ticks: Int) {
  if edit @replay is some(replay) { replay.skip(ticks) }
}

// Hands the player the rope at the replay's moment, unless the delivery is over by then.
pub fn Game.take_over(edit self) {
  claim if old @replay is some(replay) and replay.shown.ticks < replay.whole.ticks {
    @stage is :paused
      and identical(@delivery, replay.shown)
      and @grip == replay.shown.last_grip()
      and @practice is some(moment)
      and identical(moment.value, replay.shown)
  } else {
    identical(self, old self)
  }

  if @replay is some(replay) and not replay.is_at_end() { @practice_from(Frozen.of(replay.shown)) }
}

pub fn Game.stop_watching(edit self) { @replay = none }

// Where the cliff's best was at this basket's tick, or where it ended.
pub fn Game.ghost(self) -> Point? {
  best = try @book.best[@cliff]
  if @is_ghost_hidden or best.honey.delivered == 0 { return none }
  best.path[min(@delivery.ticks, best.ticks)].place
}

pub fn Game.toggle_ghost(edit self) {
  claim identical(self, Game { ..old self, is_ghost_hidden: not old @is_ghost_hidden })

  @is_ghost_hidden = not @is_ghost_hidden
}
