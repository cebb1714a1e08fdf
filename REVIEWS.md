# Reviews

## 2027-01-09, after the slow rope (0819f13)
**No bug found.**

What I tried:
- **The built program at 76 by 22:** the ticket's cases 5 and 7, s in a try, a pause and a practice,
  retrying after it, and the panel on every cliff. 3,000 random keys, with resizes, broke nothing.
- **The book:** lines that are cut short, huge numbers, cliff 0, odd uses of s and a million bad
  lines. A book behind a link or a dangling link, and one that's replaced or removed during play.
  Four games that save at once kept all four lines.
- **Reading back:** 1,200 wild deliveries, half of them with s, were all good lines. The 600 without
  it were also good in the program from before the slow rope, so they end on the same tick and weight.
- **The physics:** 24,000 wild deliveries with s had no panic, no basket in rock, no rope past its
  limits, and no lasting spell in which the bees took a moving rope for a still one. Another 1,200
  passed the audit of every step.

For the owner to decide. Each follows NOTES.md or README.md, but can cost a player something:
1. **Quitting loses an unsaved best without a warning.** Start with `--book new/book`, where the
   folder is missing, and deliver on Straight down. The weighing says "Not saved", but not why. Press
   Esc: the list shows 5.000 like any saved best. Make the folder, and press q: the game exits with 0,
   says nothing and writes nothing. Should quitting try once more, or say what's lost?
2. **The slow rope is often too fast to set a basket on rock.** On The overhang press s and ↓, and
   nothing else. With a swing of 5°, the basket touches down at about 8 s and spills 27 g. The slow
   rope's 0.5 m/s is also the limit for a bump, and every cliff's first gust starts a swing. Should it
   be a little slower?
3. **A byte order mark hides the book's first line.** If an editor saves the book with one, a good
   `1 5000 p125 b4` at the top is "1 bad line skipped", and the cliff shows no best. The line stays in
   the file. Should the mark be ignored?
