# Notes

## Rules that must always hold
1. Delivered and spilled honey add up to the starting load. None appears, and none goes missing.
2. A helper takes the basket when it's within reach and slow enough, and never otherwise.
3. Nothing makes the basket swing but gravity, the wind that I can see and the rope's length. The
   slow rope only changes how fast the rope runs, and rock only stops or turns the basket.
4. Hauling at the bottom of a swing and paying out at its ends makes it grow, and the opposite
   timing quiets it.
5. A hard stop spills honey, whether rock or the rope made it. Nothing else does but bees.
6. Neither the basket nor the rope passes through rock.
7. Every delivery can be made with the three rope keys, without a bump.
8. I can always tell where my basket is, and the weighing shows all of its path.
9. Every best was earned by its own keys, from the top. No key, restart or second game makes a saved
   one worse, and no key makes one worse while the game is open.
10. A replay shows exactly what was played, however I reach a moment in it.
11. The ghost changes nothing that happens to my basket.
12. The game doesn't play on while the terminal is too small, or isn't taking its pictures.
13. When I quit, every new best is either in the book or printed for me. The game writes no file but
    the book, so if the book can't be written and standard error can't take the lines, the best is
    lost.

## Other rules that a player would notice
**The rope and the rock**
- The rope runs from 2 m to 20 m, and every basket starts at rest on 4 m.
- The rope's limits, stalls, jerks and bumps go by the speed that it really has, and not by the speed
  that the key asks for.
- Paying out stops at 1 m of slack, and hauling stalls while rock holds the basket back.
- The basket doesn't bounce, and it's the basket's middle that strikes rock.
- Even a small swing can make a bump of 25 g or more as the slow rope sets the basket down.
- A jerk's speed is the basket's, straight away from the pole or lip that it hangs from, less the
  rope's own if that's paying out. Hauling adds nothing. The rope's give takes the first 2 m/s, and
  the rest is a blow.
- The rope bends over the lip of an overhang, and the basket swings from that lip. A basket that's
  hauled up to it rides over it and loses its swing, which is a blow at the swing's speed. One that
  hangs still goes over without a spill.

**The wind, the bees and the helper**
- A gust lasts 3 s and comes on a steady beat. It blows the same everywhere, even behind rock.
- To the bees, a slow rope is a moving rope. No bee ever leaves.
- A helper looks 30 times a second, and can miss a basket that's near and slow for less than that.
- An empty basket ends the delivery, and is weighed at nothing.
- Any cliff can be played at any time, and a basket that's abandoned isn't weighed.

**The screen**
- A bump leaves a stain only if there's rock within 0.5 m, so a jerk in mid-air leaves none.
- While the rope is slack the panel shows no swing and no cues, and in mid-air it says that the
  basket is flying free. It doesn't work out whether a basket against rock is really snagged.
- During play the picture keeps its size. The arrow shows while the basket's middle is outside it, in
  its column or row, or in the corner if it's beyond two edges.
- If the path doesn't fit that picture, the weighing's shrinks just enough to hold the path and the
  whole gorge. The people and the basket stay at least as large as they are on the smallest screen.
- The weighing draws the basket and each X where they really are. If one would hide the helper's hat
  or face, the helper is drawn just far enough back to be clear of it. Without color, if the Xs would
  cover all of the basket's #s, its middle shows in place of the X there.
- The ghost is drawn in front of the rock and the helper, and behind my basket and its rope.
- The key g works during a try or practice, paused or not, and lasts until the game is closed.
- Keys still count while the terminal is stuck.

**The book**
- No line is ever changed or removed, and a good line that has been beaten isn't counted as bad.
- Any spaces or tabs can part the words, a line can end in CR LF, and a key can last 0 ticks. Numbers
  are plain digits. An s is written only where the slow rope differs from the tick before, so
  switching it on and off again in a pause leaves no mark.
- "New best!" goes by the bests that this game has read or played, so another open game may already
  have saved a better one. The better one counts at the next start.
- "Not saved" shows while any cliff's best is still unsaved, even at the weighing of a practice. A
  save gives up if another game holds the book for 2 s.
- An unsaved best that has since been beaten is still saved or printed, before the one that beat it.
- With no `--book` and no home folder, the game says so and exits with 1.

**Replays**
- A replay's last tick shows the honey that was handed over, and Space does nothing there.
- A replay of a practice starts from the top too. Taking over in it begins a new practice.
- A replay shows the slow rope as it was on that tick, or as off before the first, and s does nothing
  there.
