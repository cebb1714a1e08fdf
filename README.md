# Honey on a Long Rope
This is a terminal game about timing a swing. You're a honey gatherer high on a cliff, and you have
to get six 5 kg baskets down to helpers on the ledges below. All you control is the length of the
rope, so you pump up a swing to get around an overhang, and calm it to land. Bumps and bees spill
honey, and the aim is to deliver as much of it as you can.

## Your first delivery
You need the Stet toolchain, and a terminal of at least 76 by 22 that shows Unicode. The game looks
best in full color. Build it and start it from this folder:

    stet build
    tmp/main

1. Press Enter to start the first cliff, Straight down.
2. Tap ↓ to pay out rope. You don't have to hold it, since a rope key lasts until you press another.
3. After about 4 s, when the panel shows some 12 m of rope, the basket is inside the ring around the
   helper's hands. Press Space to brake, and the helper takes it.
4. The basket is weighed. Press Enter for the next cliff, r to try this one again, or q to quit.

If you'd like to see it done first, write a book of one delivery, and open the game with it:

    echo '1 5000 p125 b4' > tmp/example.book
    tmp/main --book tmp/example.book

Press w to watch it, and then Space to play. The rope pays out for just over 4 s and brakes, and the
helper takes all 5.000 kg. Press q to quit.

## Playing
| Key | What it does |
|-|-|
| ↑ | Haul in |
| ↓ | Pay out |
| Space | Brake |
| s | Turn the slow rope on, or off again |
| p | Pause, until the next rope key |
| r | Try this cliff again, or in practice return to where you took over |
| g | Hide the ghost, or show it |
| w | Watch the chosen cliff's best, or the try just weighed |
| Enter | Start the chosen cliff, or go on after a weighing |
| Esc | Go to the list of cliffs, where ↑ and ↓ choose one |
| q | Quit |

- **To grow a swing,** haul at its bottom and pay out at its ends. **To calm it,** do the opposite.
  The panel shows the key for each. A gust gives you the first small swing to work with.
- **To get around an overhang,** pay out while the basket is beyond its lip. Gray dots show where the
  basket would go if you braked now.
- **To land,** bring the basket inside the helper's ring, 1.25 m from their hands, at 1 m/s or less.
  The rope runs at 2 m/s, so you'll have to brake or use the slow rope.
- **The slow rope** hauls and pays out at 0.5 m/s, from the next tick on. It stays on through braking
  and pauses, and each try from the top begins with it off. A try that uses it counts like any other.
- **Bumps spill honey, and so do bees,** which come four times as fast while the rope is still. A
  slack rope that snaps taut is a bump too, if it catches the basket at over 2.5 m/s.
- **If the basket snags** under a corner as you haul, the rope stalls and the bees come fast. Hauling
  on won't help, so pay out until it hangs free.
- **The panel says "wide!" of a swing of 55° or more,** because the rope can go slack at the ends of
  one so wide, above all as you pay out. The basket then falls until the rope catches it with a jerk.

If the basket flies out of the picture, an arrow on the edge points to it.

Each basket is weighed beside a trace of its path, colored by what you were doing with the rope.

## Your bests
A cliff's first weighed try is its best. Another replaces it by weighing more, or by weighing the
same, above nothing, in less time.

- **Watch** one with w. Space plays and pauses, ← and → move by 1 s, and Esc goes back.
- **Practice** from any moment of a replay but its last, with Enter. A practice is weighed like any
  try, but never becomes a best.
- **Race** the ghost, a pale, hollow basket that shows where your best was at the same moment. A best
  of nothing has none.

Each new best is added to the end of the book, which is `.honey-book` in your home folder, or the file
given by `--book`. A line such as `1 5000 p125 b4` has the cliff, the grams delivered, and the keys:
h (haul), b (brake) or p (pay out), each with its ticks, 30 to the second. An s by itself switches the
slow rope, as in `1 5000 p100 s p43`.

The game plays every line as it starts. One is good only if its keys end the delivery on their last
tick, at that weight. Each cliff's best good line counts, the first on a tie, so you can join a
friend's book to yours. One byte order mark at the start of a line is ignored. Bad lines are
counted on the list, and left in the file.

## If you have trouble
### The game says "Not saved"
If the book can't be saved, the weighing and the list say "Not saved", and the next weighing tries
again. So does leaving, by q, Ctrl-C or a signal that the game catches (SIGTERM, SIGINT, SIGHUP or
SIGQUIT). If that fails too, the game says why on standard error, and below that gives each unsaved
line for you to paste into a book. Then q exits with 1, Ctrl-C with 130, and a signal by that signal.

### The terminal is slow or stuck
If the terminal stops taking output, at most half a second more is played, and a try, practice or
replay goes on from there when the terminal does. So a slow terminal slows the game down. But the game
can't know what a link, such as SSH or the system's own buffer, has accepted and not yet shown. It
plays on unseen until that's full, which can take several seconds if little in the picture is moving.

On a stuck terminal, q and Ctrl-C wait for it to come back, but a signal saves at once, and ends the
game some 5 s later. A terminal that's still stuck by then, or has closed, can't show unsaved lines,
so those bests are lost. To get them even then, send standard error to a file.

### There's no color
Without color, as with `NO_COLOR=1`, the basket is drawn as `###`. Its honey shows above it as `ooo`,
or as fewer of them once much is spilled, but only where it has a row of its own. On a small terminal
the two often share a row, and then you see just `###`, as with a full basket at the top at 76 by 22.
The panel always says how much honey is left. The trace at a weighing needs color to tell its three
keys apart.

## What's proved
What's proved holds for every way of playing, and `stet prove` checks it. What's only tested has been
tried on chosen and generated cases, which `stet test --scripts` runs. The proofs cover the game's
rules. Which key does what, all that's drawn and nearly all of the physics are only tested.

**The honey**
- When a delivery is over, delivered and spilled honey add up to the 5 kg that it began with, and
  its weights can't change afterward. All that's spilled is put down to a recorded bump or to bees.
- A tick has a bump exactly when its hardest blow is over 0.5 m/s, and that spills 100 g times the
  speed squared, or all that's left. Measuring the blow is only tested.
- A bee comes every 8 s while the rope moves and every 2 s while it's still, and each spills 2 g a
  second. They need at least 100 s to spill a whole load. Telling that the rope is still is only
  tested.

**The helper**
- Honey is delivered only when the basket is within reach and slow enough. After each tick, a basket
  that's both, and isn't empty, has been taken. Where a helper's hands are is only tested.

**The basket**
- In a delivery, nothing moves it but the physics, which is given the player's key, whether the slow
  rope is on, the cliff's rock and that moment's wind. So bees and spills can't push it. Working out
  the wind is only tested.
- In the physics, the part that works the rope leaves the basket alone, and the part that lifts it
  over a lip leaves it at rest. The rest of the physics is only tested.
- Its path records where it was after every tick, the key, and whether the slow rope was on.
- Time passing moves the basket only while it's being lowered, and not during a pause. Pausing and
  resuming leave the delivery as it was.

**The slow rope**
- Hauling and paying out ask the rope for 2 m/s, or for just under 0.5 m/s while it's on. That the
  rope then runs at that speed, and that nothing else in the physics changes, are only tested.
- Switching it changes nothing else, so it neither moves the basket nor starts the clock. Rope keys,
  pausing and time passing leave it as it is.
- Starting a cliff, going on to the next and retrying a real try all turn it off.
- Nothing turns it on but switching it, or beginning or retrying a practice. That a practice begins
  with it as it was in the replay is only tested.

**The bests**
- A delivery is weighed as soon as it's over. A real try becomes that cliff's best exactly when it
  beats the best so far, by the rule above. Retrying, pausing, watching and changing cliffs leave
  bests alone.
- Every best, whether it was played or read from the book, is just what its own keys give from the
  top of its own cliff.
- While the game is open, no key on any screen erases a best or makes it worse. This one is proved
  of the keys themselves. That a key can't improve a best either is only tested.
- Reading a book's text keeps, for each cliff, a best that no good line beats. What a line says,
  whether it's good and which wins a tie are only tested.
- Adding lines to a book's text leaves the old text as it was, and starts on a line of its own.
  Nothing but a save writes a file.
- That your bests last from one game to the next is only tested: that each new best is saved and
  nothing else is, that two games take turns, and that the next game starts with what the file holds.

**Replays, practice and the ghost**
- However you reach a moment in a replay, the delivery there is just what the keys up to that tick
  give from the top. Going to the right moment is only tested.
- Taking over gives you that very delivery, paused, or on the last tick does nothing. That r always
  returns to that same moment is only tested.
- Weighing a practice changes no best, and a practice can't turn into a real try without starting
  from the top. Keeping it out of the book, where it would count at the next start, is only tested.
- Each tick of your basket depends on that basket and your keys alone, so the ghost can't change it.
  Hiding or showing the ghost changes nothing else.

The proofs are about calls that return. They don't rule out a crash: indexes and arithmetic that the
compiler couldn't show to be safe are checked as the game runs.

## What's only tested
An audit (src/audit.tests) looks at every step of the physics, 480 to the second, under scripted,
generated and wild play, with and without the slow rope. It checks that:
- Neither the basket nor any part of the rope is in rock, and the basket crossed none. One that rides
  over a lip is moved up to 0.3 m in one step, and there the way by the corner has to be clear.
- Gravity, the wind and a pull along a taut rope explain the basket's motion, or else rock is right
  there and adds no speed.
- A blow is the basket's speed into a face that it met, the swing that it lost to a lip, or a jerk
  less the rope's give. No jerk is left out, nor a face that it ends up against, and rock never stops
  a swing without a blow.

Other tests check that:
- One snap of the rope is one blow, wherever it falls in a tick. In wild play, a basket that loses
  3 m/s in a tick has had a bump, and no bump comes without a jolt.
- The swing follows the textbook equation for a pendulum of changing length. No keys start a swing in
  still, open air, and in still air a braked basket gains no energy.
- The rope goes between any two of its speeds at 8 m/s². The slow rope makes no difference to a
  brake, and sets a still basket down on rock without a spill. Wild deliveries from before there was
  a slow rope still end on the same tick, at the same place and weight.
- The right timing grows a swing and the opposite calms it, even when the panel's cues are followed
  late.
- A scripted player with a person's reaction time makes all six deliveries without a bump.
- The screen tells the truth. Pictures are read back into meters (src/ink.tests), to measure the
  wind's streaks, the rock, rope and basket, the helper's ring, the forecast, the trace and the
  needle. The panel's readings and the weights are compared with the game's, and it shows no swing
  for a basket that's against rock. It advises a haul only for a slack rope and a basket on rock,
  and paying out for one on rock whose rope is taut.
- In wild play the basket is always drawn or pointed to, and the weighing shows its whole path and
  every bump. Neither the basket nor an X hides the helper's face there.
- Without color, the basket has characters that nothing else in the picture has, on every screen.
- Each key does what's listed above, and leaves the bests as they were, on every screen of every
  cliff. At 76 by 22 each screen fits, with a hint for each key. The game keeps real time.
- A try, practice or replay waits for a stuck terminal, whatever keys arrive, and doesn't catch up
  afterward. A slow terminal is given every picture.
- Wild deliveries, slow or not, read back from their lines exactly. Whole games, on a simulated
  machine, keep their bests through a kill, a second game and a book that can't be saved. A save that
  meets a kill, a power cut or a failing disk loses only its own lines, and three at once lose none.
- However you leave, each new best is in the book once, or is printed whole. After a signal, the
  last save doesn't wait for a stuck terminal.
- A replay's picture and readings match those in play, forward and back. The ghost is where the best
  was, never covers the basket, and gets no arrow.

Nothing checks the decoration, such as how bees circle and drops fall.

## The code
In src/, the physics is rig, route, rock and wind. The rules are honey, helper, bees and delivery,
and cliffs has the six cliffs. game has the player's progress, replay plays a delivery again, and
swing works out the cues. book has the bests, book_line their text, and book_file their file. leaving
saves or prints what's unsaved at the end. view lays out the screens and reads the keys, and outbox
has what the terminal hasn't taken yet. The other modules draw for view, and of those only basket
knows what changes without color.

A module's tests are beside it, and the view's are split by screen or feature, in view_*.tests. The
tests share these helpers:
- pilot plays by a plan or by keys that are written as in the book, and wild plays at random.
- player presses keys at the view, and ink reads a picture back into meters.
- machine runs whole games on a simulated machine, and main.fakes gives main a fake terminal.
- test/keyboard.stet names the keys.

The audit, ink, the pilot's reading of keys and the spec functions are kept apart from the code that
they check, so that one slip can't hide in both.
