# Reviews

## 2027-01-08, at ee0a8da (a second look, where the review below didn't)

**Three bugs,** each seen on the built page in Chromium. Each case starts paused, at the lesson's
opening.

### Bugs, worst first

1. **The chart of readers, and the advice's "fewest", don't hold for the "Add reader" button.**
   - Input: in Too few readers, press "Add partition" twice, and stop reader 3. Read the advice and
     the chart "What would more readers do?". Press "Add reader" four times, and let 2:00 pass.
   - Right: the column for 6 readers gives the backlog that 6 readers then have, which is 0. No
     other control makes it 6 here, and the chart names no condition. The advice asks for no more
     than 3, since README.md says "the fewest that end the overload", and after the third press no
     reader is above 96% and the countdown says "Safe".
   - Did: the chart gave 10,980 waiting for each of 4, 5 and 6 readers, and 0 only from 8. So it
     tells a customer that readers won't help where they do. The advice said "Add 5 readers".
   - It can also promise too much. In Free play, set "Usual traffic" to 130%, and stop readers 3 and
     2. The chart gives 0 waiting for 5 readers. Press "Add reader" four times, and one is at 102%,
     with a backlog of 540 after 2:00 that never clears. The advice's "Add 4 readers" does give 0.
   - In 567 of 4,000 random sessions, a column was out by more than 1,000 messages. In 11, a column
     said "0 lost" and messages were lost. Of 717 in which the advice asked for readers to end an
     overload, fewer presses ended it in 70.
2. **The planner says that no allowed change would lose fewer messages, when one would save 7,200.**
   - Input: in Hot key, add a reader, let 4:00 pass, and stop flooding acme. Open the planner, leave
     it at 5:00, and switch off "Read faster".
   - Right: changing nothing is the right plan, but all that's true is that no allowed change *that
     meets the deadline* loses fewer. "Keep messages for 5:00" is switched on, and is the advice's
     button behind the dialog. It loses no more at all, and clears the backlog in 5:20.
   - Did: "Nothing needs to change. The deadline is met as things are, and no allowed change would
     lose fewer messages", above "More messages lost 7,200".
3. **A column's tooltip keeps its first figures while the clock runs.**
   - Input: in Hot key, play at 10×, and rest the pointer on the chart's "now" column for 10 seconds.
   - Right: "19,200 waiting, 5,352 lost" at 4:39, which is the 24.6k above the column. Only the
     tooltip gives the two figures apart.
   - Did: it still said "16,104 waiting, 0 lost", from 3:03. It's the same at 1×.

### For the owner to decide

1. **Should the Keys table hold still under the pointer?** It's sorted by backlog each second, so a
   click can split the wrong key. In Too few readers, take the lesson's step. The order changed 22
   times in the next minute, and a resting pointer was over four keys' switches. The keyboard's focus
   stays with its key.
2. **Does the page have to work in high-contrast mode?** With forced colors, the marks for the saved
   position and the reader's position vanish, as do the readers chart's columns and the legends'
   colors. The Crash lesson points to those marks. The figures can all still be read.

### What else I tried, and found right

- In 4,000 random sessions, the advice's sentences about load and clearing, "15:00+", and the chart's
  "now" column against the forecast. Readers advised for an overload never made the loss greater.
- Sliders and switches while starting over or changing lesson, a drag and an open menu at 10×,
  double clicks, Enter through a whole lesson, and shortcuts with Ctrl, Alt or Meta, or in the help.
- The clock's speed at 1×, 4× and 10×, and closing the planner while it plays.
- An hour of the stream at 10×. It kept pace, and memory stayed under about 7 MB.
- Dark mode, a phone, and the planner on a phone held sideways.

## 2027-01-08, at 51b7b3d (after "Skip to the newest message")

**No bug found.** There are four questions for the owner below.

### What I tried

- 2,250 random steps on the built page in Chromium, beside a separate model that follows every
  message. They mixed joins, stops, kills, skips, rewinds, floods, splits, growth, settings and 78
  applied plans. Every position, loss, repeat, key's backlog, skipped count and plan's figure agreed.
- 12,000 random sessions from the lessons' openings, each then run for 15 minutes. Every countdown,
  "Safe" and "will be gone in" came true. The planner was asked in 3,000 of them. Each offered plan
  worked, and of 25 random rivals, none that worked lost less.
- 30,000 sessions of pressing the advice's button until there was none. It never went in a circle,
  or asked for readers when the backlog came from one partition with its own.
- By mouse and keyboard: skipping twice, skipping and rewinding in a sorted table, both at 10×,
  shortcuts while the planner is open, and widths from 320 to 1,440 pixels.
- The limits: 8 partitions, 10 readers and every key flooded, for 20 minutes. A step then took about
  a quarter of a second in headless Chromium, which is too slow for 10×.

### For the owner to decide

The first two follow from rules in README.md. Each case starts paused, at the lesson's opening.

1. **Should a small skip take away the advice that saves a large backlog?** In Hot key, add a
   reader, let 4:00 pass, and stop flooding acme. The advice offers "Keep messages for 5:00". Now
   rewind P1 by 10 seconds, let 1 second pass, and skip P1, which leaves 32 messages unread. The
   button is gone, and 7,172 more messages will be lost. Keeping them for 5:00 would lose just the
   32. The planner still offers it.
2. **Should the advice warn when its own button brings a loss closer?** In Too few partitions, set
   "A reader reads" to 140, and let 2:00 pass. The countdown says 15:00+. Press the advice's "Grow to
   4 partitions". The countdown drops to 5:36, with 23,706 to be lost in 15 minutes, since reader 1
   now has too much. The advice has no button, because the backlog comes from P2. It offers "Add 1
   reader" 16 seconds later, and following it from there loses nothing. A split can do the same.
   Of the 30,000 sessions, 40 were left worse off with no button. In none of those was more lost if
   the later advice was followed too.
3. **Should the advice name overloaded keys when splitting alone isn't enough?** In Hot key, set "A
   flood adds" to 400, and flood birch too. The advice says "The readers are too slow… Either they
   read faster, or less is sent", and has no button. It doesn't mention the two keys, though P0's
   440 a second is more than the slider's fastest reader can read. The planner finds a plan that
   splits both, reads 150 a second and loses nothing.
4. **Does the Positions table have to fit at 960 pixels?** In Hot key, let 15:00 pass. At that
   width, with a scroll bar, the table scrolls sideways and the skip buttons are partly cut off. It
   fits at 390, as the ticket asks, and at 1,000.

### What README.md calls proved

I planted two slips in a copy. With each, the claims in advice.stet and recovery.stet still proved,
and tests failed. README.md now says that these parts are only tested.

- The advice asked for 1 reader, where it had worked out that more would lose the least. "The
  fewest that lose the least" is proved of that search, and not of the advice that's given.
- The planner took a plan to work though a reader was sent too much. Nothing is proved about a trial
  run, and that alone decides whether a plan works and what it loses.
