# Honey on a Long Rope
A terminal game. You're a honey gatherer high on a cliff, and you have to get six 5 kg baskets down
to helpers on the ledges below. All you control is the length of the rope.

    stet build
    tmp/main

It needs a terminal of at least 76 by 22 that shows Unicode, and looks best in full color.

## Playing
| Key | What it does |
|-|-|
| ↑ | Haul in |
| ↓ | Pay out |
| Space | Brake |
| p | Pause, until the next rope key |
| r | Try this cliff again |
| Enter | Start the chosen cliff, or go on after a weighing |
| Esc | Go to the list of cliffs, where ↑ and ↓ choose one |
| q | Quit |

Tap a rope key and don't hold it: it lasts until you press another.

- **To grow a swing,** haul at its bottom and pay out at its ends. **To calm it,** do the opposite.
  The panel shows the key for each. A gust gives you the first small swing to work with.
- **To get around an overhang,** pay out while the basket is beyond its lip. Gray dots show where the
  basket would go if you braked now.
- **To land,** bring the basket inside the helper's ring, 1.25 m from their hands, at 1 m/s or less.
  The rope runs at 2 m/s, so you'll have to brake.
- **Bumps spill honey, and so do bees,** which come four times as fast while the rope is still. A
  slack rope that snaps taut is a bump too, if it catches the basket at over 2.5 m/s.
- **The panel says "wide!" of a swing of 55° or more,** because the rope can go slack at the ends of
  one so wide, above all as you pay out. The basket then falls until the rope catches it with a jerk.

If the basket flies out of the picture, an arrow on the edge points to it.

Each basket is weighed beside a trace of its path, colored by what you were doing with the rope.

## What's proved
**The honey**
- When a delivery is over, delivered and spilled honey add up to the 5 kg that it began with, and
  its weights can't change afterward. All that's spilled is put down to a recorded bump or to bees.
- A tick has a bump exactly when its hardest blow is over 0.5 m/s, and that spills 100 g times the
  speed squared, or all that's left. Measuring the blow is only tested.
- A bee comes every 8 s while the rope moves and every 2 s while it's still, and each spills 2 g a
  second. They need at least 100 s to spill a whole load. Telling that the rope is still is only
  tested.

**The helper**
- Honey is delivered only when the basket is within reach and slow enough. After each tick, a basket
  that's both, and isn't empty, has been taken. Where a helper's hands are is only tested.

**The basket**
- In a delivery, nothing moves it but the physics, which is given the player's key, the cliff's rock
  and that moment's wind. So bees and spills can't push it. Reading the keyboard and working out the
  wind are only tested.
- In the physics, the part that works the rope leaves the basket alone, and the part that lifts it
  over a lip leaves it at rest. The rest of the physics is only tested.
- Its path records where it was after every tick, and the key. Drawing that is only tested.

**The weights**
- A delivery is weighed as soon as it's over. That cliff's best weight becomes the heavier of what
  was delivered and its best so far. Retrying, pausing and changing cliffs leave best weights alone.
- No key, on any screen, lowers or erases a best weight. That's proved of the whole view, so it
  covers any key that's added to it. That a key can't raise one either is only tested.
- Time passing moves the basket only while it's being lowered, and not during a pause. Pausing and
  resuming leave the delivery as it was.

The proofs are about calls that return. They don't rule out a crash: indexes and arithmetic that the
compiler couldn't show to be safe are checked as the game runs.

## What's only tested
An audit (src/audit.tests) looks at every step of the physics, 480 to the second, under scripted,
generated and wild play. It checks that:
- Neither the basket nor any part of the rope is in rock, and the basket crossed none. One that rides
  over a lip is moved up to 0.3 m in one step, and there the way by the corner has to be clear.
- Gravity, the wind and a pull along a taut rope explain the basket's motion, or else rock is right
  there and adds no speed.
- A blow is the basket's speed into a face that it met, the swing that it lost to a lip, or a jerk
  less the rope's give. No jerk is left out, nor a face that it ends up against, and rock never stops
  a swing without a blow.

Other tests check that:
- One snap of the rope is one blow, wherever it falls in a tick. In wild play, a basket that loses
  3 m/s in a tick has had a bump, and no bump comes without a jolt.
- The swing follows the textbook equation for a pendulum of changing length. No keys start a swing in
  still, open air, and in still air a braked basket gains no energy.
- The right timing grows a swing and the opposite calms it, even when the panel's cues are followed
  late.
- A scripted player with a person's reaction time makes all six deliveries without a bump.
- The screen tells the truth. Pictures are read back into meters (src/ink.tests), to measure the
  wind's streaks, the rock, rope and basket, the helper's ring, the forecast, the trace and the
  needle. The panel's readings and the weights are compared with the game's, and it shows no swing
  for a basket that's against rock. It advises a haul only for a slack rope and a basket on rock.
- In wild play the basket is always drawn or pointed to, and the weighing shows its whole path and
  every bump. Neither the basket nor an X hides the helper's face there.
- Each key does what's listed above, and leaves the best weights as they were, on every screen of
  every cliff. The game keeps real time.

Nothing checks the decoration, such as how bees circle and drops fall.

## The code
In src/, the physics is rig, route, rock and wind. The rules are honey, helper, bees and delivery,
and cliffs has the six cliffs. game has the player's progress, and swing works out the cues. view
lays out the screens and reads the keys, and the other modules draw for it.
