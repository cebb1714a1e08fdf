# Reviews

## 2027-01-09, after the slow rope (0819f13)
**No bug found.**

What I tried:
- **The built program at 76 by 22:** the ticket's cases 5 and 7, s in a try, a pause and a practice,
  retrying after it, and the panel on every cliff. 3,000 random keys, with resizes, broke nothing.
- **The book:** lines that are cut short, huge numbers, cliff 0, odd uses of s and a million bad
  lines. A book behind a link or a dangling link, and one that's replaced or removed during play.
  Four games that save at once kept all four lines.
- **Reading back:** 1,200 wild deliveries, half of them with s, were all good lines. The 600 without
  it were also good in the program from before the slow rope, so they end on the same tick and weight.
- **The physics:** 24,000 wild deliveries with s had no panic, no basket in rock, no rope past its
  limits, and no lasting spell in which the bees took a moving rope for a still one. Another 1,200
  passed the audit of every step.

For the owner to decide. Each follows NOTES.md or README.md, but can cost a player something:
1. **Quitting loses an unsaved best without a warning.** Start with `--book new/book`, where the
   folder is missing, and deliver on Straight down. The weighing says "Not saved", but not why. Press
   Esc: the list shows 5.000 like any saved best. Make the folder, and press q: the game exits with 0,
   says nothing and writes nothing. Should quitting try once more, or say what's lost?
2. **The slow rope is often too fast to set a basket on rock.** On The overhang press s and ↓, and
   nothing else. With a swing of 5°, the basket touches down at about 8 s and spills 27 g. The slow
   rope's 0.5 m/s is also the limit for a bump, and every cliff's first gust starts a swing. Should it
   be a little slower?
3. **A byte order mark hides the book's first line.** If an editor saves the book with one, a good
   `1 5000 p125 b4` at the top is "1 bad line skipped", and the cliff shows no best. The line stays in
   the file. Should the mark be ignored?

## 2027-01-09, a second look (ff19b86)
**One bug: the game plays on unseen while the terminal is stuck.**

- **Input:** in tmux at 80 by 24, start Straight down and press ↓. After 1 s, freeze the terminal for
  6 s, as a stalled SSH link would: `kill -STOP` the tmux server, and then `kill -CONT` it. A terminal
  that just stops reading the game's output does the same.
- **The right answer:** the basket is still near where I last saw it, with 5.000 kg on 5.8 m of rope.
  NOTES.md says that the game "slows down if the terminal can't keep up".
- **What it did:** it waited about half a second, and then ran at full speed with nothing shown. The
  basket passed the helper and hit the ledge, and the screen came back with 4.601 kg on 15.0 m of
  slack rope. That happened both times. No saved best is lost.
- **A slow terminal is hardly better.** With s and ↓ alone, that cliff takes 14.7 s and draws 680 KB.
  At 20 KB/s it took 20.3 s, but at 4 KB/s only 16.6 s, with a tenth of the output shown. With none
  of it read, the basket was weighed after 15.2 s.

What else I tried, where the last review didn't look:
- **The terminal and the clock:** held keys, both kinds of arrow code, stray bytes, a paste, Ctrl-Z, a
  stopped process, a closed terminal, and one that's too small in mid-try. Signals just after a
  weighing kept the line. It kept time up to 480 by 135, where only a held key made it lag.
- **The book's path:** relative, empty, `-`, 255 letters long, not UTF-8, a loop of links, and a home
  folder that's linked, missing or unset. A save keeps the file's permissions. A named pipe with no
  writer makes the start wait, and a hard link is left with the old lines.
- **Long play:** 60,000 deliveries played to their end, of up to 199 s, had no panic and no rope in
  rock or past its limits. The sharpest stops and starts that I traced all followed NOTES.md.
- **The cues:** followed up to 0.4 s late, on 2 to 19.5 m of rope, slow or not, "To calm" always
  calmed. At 0.5 s late on 4 m or less at full speed, it grew the swing. "To grow" grew a 5° swing
  every time.

For the owner to decide:
1. **A snagged basket gets no advice.** On The needle's eye, `h267 p218` and then a haul snags it under
   a corner. The panel says "The basket is against rock.", and bees empty it if I go on hauling. Paying
   out freed all 8 snags that I found, but neither the panel nor README.md says to. Should one of them?
2. **Without color, a basket on rock looks like the rock.** With `NO_COLOR=1`, pay out for 4 s on The
   overhang: only the rope's end shows where it lies. The trace's three keys look alike too. README.md
   says only that it "looks best" in color. Should the basket have a shape of its own, like the ghost?
