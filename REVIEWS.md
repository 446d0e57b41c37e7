# Reviews

## 2027-01-08, at 51b7b3d (after "Skip to the newest message")

**No bug found.** There are four questions for the owner below.

### What I tried

- 2,250 random steps on the built page in Chromium, beside a separate model that follows every
  message. They mixed joins, stops, kills, skips, rewinds, floods, splits, growth, settings and 78
  applied plans. Every position, loss, repeat, key's backlog, skipped count and plan's figure agreed.
- 12,000 random sessions from the lessons' openings, each then run for 15 minutes. Every countdown,
  "Safe" and "will be gone in" came true. The planner was asked in 3,000 of them. Each offered plan
  worked, and of 25 random rivals, none that worked lost less.
- 30,000 sessions of pressing the advice's button until there was none. It never went in a circle,
  or asked for readers when the backlog came from one partition with its own.
- By mouse and keyboard: skipping twice, skipping and rewinding in a sorted table, both at 10×,
  shortcuts while the planner is open, and widths from 320 to 1,440 pixels.
- The limits: 8 partitions, 10 readers and every key flooded, for 20 minutes. A step then took about
  a quarter of a second in headless Chromium, which is too slow for 10×.

### For the owner to decide

The first two follow from rules in README.md. Each case starts paused, at the lesson's opening.

1. **Should a small skip take away the advice that saves a large backlog?** In Hot key, add a
   reader, let 4:00 pass, and stop flooding acme. The advice offers "Keep messages for 5:00". Now
   rewind P1 by 10 seconds, let 1 second pass, and skip P1, which leaves 32 messages unread. The
   button is gone, and 7,172 more messages will be lost. Keeping them for 5:00 would lose just the
   32. The planner still offers it.
2. **Should the advice warn when its own button brings a loss closer?** In Too few partitions, set
   "A reader reads" to 140, and let 2:00 pass. The countdown says 15:00+. Press the advice's "Grow to
   4 partitions". The countdown drops to 5:36, with 23,706 to be lost in 15 minutes, since reader 1
   now has too much. The advice has no button, because the backlog comes from P2. It offers "Add 1
   reader" 16 seconds later, and following it from there loses nothing. A split can do the same.
   Of the 30,000 sessions, 40 were left worse off with no button. In none of those was more lost if
   the later advice was followed too.
3. **Should the advice name overloaded keys when splitting alone isn't enough?** In Hot key, set "A
   flood adds" to 400, and flood birch too. The advice says "The readers are too slow… Either they
   read faster, or less is sent", and has no button. It doesn't mention the two keys, though P0's
   440 a second is more than the slider's fastest reader can read. The planner finds a plan that
   splits both, reads 150 a second and loses nothing.
4. **Does the Positions table have to fit at 960 pixels?** In Hot key, let 15:00 pass. At that
   width, with a scroll bar, the table scrolls sideways and the skip buttons are partly cut off. It
   fits at 390, as the ticket asks, and at 1,000.

### What README.md calls proved

I planted two slips in a copy. With each, the claims in advice.stet and recovery.stet still proved,
and tests failed. README.md now says that these parts are only tested.

- The advice asked for 1 reader, where it had worked out that more would lose the least. "The
  fewest that lose the least" is proved of that search, and not of the advice that's given.
- The planner took a plan to work though a reader was sent too much. Nothing is proved about a trial
  run, and that alone decides whether a plan works and what it loses.
