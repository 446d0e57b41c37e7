# Message backlog and rebalancing

A console over a simulated message stream, for showing why adding readers doesn't always clear a
backlog. Each partition is a lane in which messages drift toward the edge where they expire. The
page counts down to the first loss, names the cause, and offers a remedy, or a whole plan for a
deadline.

It's written in Stet, whose pages are experimental. It has no server, and saves nothing.

    stet run --watch    # serves it, and prints the address (needs Node 22.15 or later)
    stet test           # a few of the tests need Chromium
    stet prove
    stet release        # writes the site to site/dist

## Using it

Pick one of the five lessons along the top and follow its blue button, or take over at any time:

- Click a key to flood it. The Keys table marks the overloaded ones, and can split them.
- Add readers or partitions. **Stop** shuts a reader down cleanly, and **Kill** crashes it.
- Rewind or skip every partition from the toolbar, or just one from the Positions table.
- Press **Plan a recovery**, beside the advice, to see what would clear the backlog by a deadline.
- Pause, step or speed up the clock, and change the rates under Settings.
- Press `?` for a glossary and the shortcuts.

## Adding several readers

Several new readers are always that many presses of **Add reader** in the same second, each with its
own rebalance. That goes for the chart, the advice, plans and the lessons' buttons, and "fewest"
means fewest presses. Only the readers that a lesson opens with are dealt their partitions together.

After a button adds several, the log has each join, and then a total, which is also the line above
the lanes. That names or counts every partition that the button moved, once each. For a plan, it
includes those that were given out as the stream grew.

## Skipping to the newest message

A skip answers "Can't we just jump past the backlog?" It moves a partition's saved position, and its
reader's place, to just after its newest message, so its backlog is 0. The partition keeps its
reader and pauses for 3 seconds, as after a rewind. It works where the reader is dead, or there's
none. **Skip all** skips every partition that has a backlog, and leaves the others alone. A button
with nothing to skip is disabled. Each press makes one log entry, and leaves the lesson's script.
Neither the advice nor the planner offers a skip.

A skip deletes nothing and reads nothing. So a skipped message that nobody had read is still unread,
and **it's lost when it expires**, like any other. The countdown and the planner's figures count it.
A later rewind counts back from the saved position, as usual, and can save such a message. Reading
it then isn't a repeat.

## Planning a recovery

The planner answers "What would it take to clear this in five minutes?" While it's open, the stream
stands still and can't be changed. It opens at 5:00 with every switch on, each time. Pick a deadline
of 1:00, 2:00, 5:00, 10:00 or 15:00, and switch off any change that the customer wouldn't accept. A
plan is any mix of the rest, or none, made in the same second and in this order:

1. Split all the keys that are now marked overloaded.
2. Read faster, at any higher rate that the slider offers.
3. Keep messages for 5:00.
4. Grow to more partitions, up to 8, in one rebalance.
5. Add readers, one after another, up to one living reader for each partition. None are added if the
   backlog comes from one partition that has a living reader of its own, judged before any change.

A plan works if, at the deadline, the backlog is 0 and every partition has a reader that isn't sent
too much. Of those that work, the planner offers the one that loses the fewest messages by then. One
that misses the deadline may lose fewer. Ties go to the lowest read rate, then no splitting, then
the fewest partitions, then the fewest readers, then keeping messages no longer than now.

It shows the plan's changes, the time from which the backlog stays at 0, how many more messages are
lost, and whose order is broken, beside what happens if nothing changes. **Apply plan** makes the
changes and leaves the lesson's script. If no plan works, the planner names the shortest longer
deadline that could be met with the same switches, or says that none could.

## The rules, and how each is checked

The proofs are about the answers that the simulation, the advice and the planner give. They don't
rule out a crash or a hang. Two more things are only tested, for all of the rules:

- **The page:** that it passes on the right values, and what it draws and says.
- **Trial runs:** the advice and the planner judge a change by simulating it ahead of time. The
  proofs take each trial's result on trust, and tests check it against what then happens.

**A partition never has two readers at once.** A partition has room for one reader's name.

- Proved: no two readers share a name, the name is always a current member's, and anyone else who
  tries to read gets nothing. No partition is read faster than one reader can read. Reading never
  passes over a message that's still kept.
- Only tested: how a reader that's short of time shares it out, and how long a pause lasts.

**A new reader starts from the last saved position,** or from the oldest message if that position
has expired.

- Proved: that holds for a join, a stop, a timeout and a new partition. The last save is the place
  that a living reader had reached when it let go, or what a dead one had saved before it died. A
  dead reader neither reads nor saves, never comes back, and is dropped when its time is up.
- Only tested: that readers save at the set interval, and how far back a rewind goes.

**A skip leaves its partition with no backlog, and changes no other partition.**

- Proved: a skipped partition has no backlog, has saved its newest position, keeps its reader, and
  starts a 3-second pause if it has one. Every other partition, and any that had no backlog, is left
  just as it was. Neither the advice's button nor a plan is ever a skip.
- Only tested: the log's entry, and which buttons are disabled.

**Whoever takes over a skipped partition starts no earlier than the skip,** unless it has been
rewound since.

- Proved: a skip saves its position, nothing but a rewind moves a saved position back, and no reader
  is ever behind it. A rewind of one partition changes no other.

**Messages that expire unread are counted exactly.**

- Proved: each second, the partitions get as many messages as the keys send. Each message is counted
  once, as read, lost or still unread. A second expires just the messages that have been kept for
  the set time, and adds to the lost just those that nobody had read, even if a reader times out in
  it. That includes those that were skipped. No command, such as a join, a kill, a rewind or a skip,
  changes the lost count, or which messages have been read.
- Only tested: the keys' rates, how much of a backlog is each key's, and the count of skipped
  messages that's shown. Two models that follow every message, of a partition and of the whole
  stream, check the counts as well.

**Adding readers is never advised when the backlog comes from one partition that already has its
own reader.** The backlog "comes from" a partition when more than three quarters of it is there.
No readers are advised then, whatever is happening in the other partitions.

- Proved: in that state, the advice neither calls for readers nor has a button that adds them. It
  only says "Another can't help it" of a partition that has its own reader and more than half of the
  backlog.
- Only tested: the lessons' buttons.

**Nor are readers advised while a dead reader holds a partition, or a partition is too much for any
one reader,** unless there are no readers at all.

- Proved: that rule. While a dead reader holds a partition, the advice says so and has no button. It
  only blames a key, too few partitions or slow readers when a partition is too much for one reader.
- Only tested: which of those three it blames, and the remedy that it offers. It may blame slow
  readers when splitting alone isn't enough. One remedy may not be enough: growing or splitting can
  overload a reader, and bring a loss closer until more are added.

**Otherwise, readers are advised when one is sent too much, or when more would lose fewer messages**
in the next 15 minutes. In the first case the advice asks for the fewest that end the overload, and
saving messages may take more after that. In the second, it asks for the fewest that lose the least.
There are two exceptions:

1. If no reader is sent too much, and keeping messages longer would lose fewer, and none but skipped
   ones, that's advised instead.
2. If a partition with its own reader has more than half of the backlog, readers are only advised
   when more would lose fewer messages.

How that's checked:

- Proved: the second exception. And if a loss is coming that more readers would make smaller, the
  advice never just says "The readers will catch up". Nor does it say "Another can't help it" with
  no button, unless the backlog comes from that partition. It considers, and asks for, no more than
  one reader for each partition.
- Only tested: that it asks for the right number of readers, and that they're advised when one is
  sent too much. The tests cover steady load, and the time after a surge.

**A skipped message never stops the advice from keeping messages longer, where that would save all
the others.** It isn't advised when only skipped ones are at stake.

- Proved: it's advised only if every partition has a living reader that isn't sent too much, and in
  a trial run it loses fewer in 15 minutes, and no more than the count of skipped messages. If so,
  it always is advised while there's a backlog and a loss is coming.
- Only tested: that count, and that the ones then lost are the skipped ones.

**The countdown is exact, and "Safe" means that nothing will be lost,** if nothing is changed.

- Proved: the first loss is found if it's within 15 minutes, and every countdown ends at the very
  second of its loss. A stream that's called safe never loses a message, however long it runs.
- Only tested: that every other partition with a loss due in 15 minutes has a countdown too, that a
  stream whose backlog clears without a loss is called safe, the forecast of the backlog, and that
  0:00 shows only while messages are being lost.

**What the chart and the advice say of more readers comes true if "Add reader" is pressed that many
times in that second,** and nothing else is changed. A rebalance has room for only one newcomer, so
there's no other way for readers to join.

- Only tested: on random streams, that adding several leaves the same stream as the presses do,
  and that the chart's columns, the advice's number and a plan's figures are what presses give.

**A rebalance moves as few partitions as it can.**

- Proved, for any number of partitions and readers: the new assignment is even, and no even one
  takes fewer moves.
- Only tested: what the log says of the moves.

**A plan's figures are exactly what happens if it's applied and nothing else changes.** They come
from running a copy of the stream with the plan applied, and so do those for changing nothing.

- Proved: the backlog and the loss are the stream's own at the deadline. The backlog is 0 from the
  time that's given until the deadline, and isn't 0 a second earlier.
- Only tested: that it stays 0 after the deadline, that the changes made are the ones listed, and
  which keys are said to lose their order.

**No plan adds readers while the backlog comes from one partition that has a living reader of its
own.**

- Proved: in that state, applying the plan that's offered leaves no reader that wasn't there before.

**No allowed plan that works is better than the one offered, and the planner says that none works
only when that's true.** There can be nearly 4,000 plans, so each gets a quick trial run that only
counts messages. At the limits, an answer takes under a second in Chromium, as measured by hand.

- Proved: the plan that's offered is allowed, and is the best of those that work in their trial
  runs. If none is offered, then none worked in its trial, and any longer deadline that's named is
  the shortest that one met. If none is named, none was met.
- Only tested: whether a plan really works and how much it loses, since the trial decides both, and
  which keys are overloaded. A slow model runs every plan on the stream itself, in random incidents,
  and has to give the same answer.

**A click in a table acts on the row that the pointer came to rest on.** While the pointer is over
the rows of the Keys or Positions table, or a row's menu is open under it, they keep their order and
their figures go on changing. A new row goes at the end. They're sorted again when it leaves.

- Only tested: with each column's order, with a finger, and as the picture above changes height.

**A column's tooltip gives its present figures,** by pointer or by keyboard. It stays open while
keys run the clock, and closes at Escape, a press or a scroll. That's only tested.

## What I decided where the brief is silent

- A partition has its "own reader" if that reader is alive and holds no other. So a plan may replace
  a killed reader, even before it's dropped.
- A reader that would sit idle is never advised. That's so even just after a spare reader is killed,
  when a rebalance pauses every partition, and a join could spare one pause and a few messages.
- If the readers have time to spare but would catch up too late, the advice is to keep messages for
  longer, provided that none but skipped ones are then lost in the next 15 minutes. Otherwise it's
  to add the fewest readers that lose the least in that time.
- A rate is "too much" if it's at least what a reader can read, since a reader with no time to spare
  never recovers from a pause. So there can be advice while the countdown says "Safe".
- A key that isn't split is "overloaded" if its partition is too much for a reader, and the key
  either is too much by itself or sends at least twice the average. The advice splits no other key.
- Skipped messages that nobody had read count as lost when they expire, and not at the skip. So the
  countdown can run while the backlog is 0. Their lane draws them in pink, and the advice counts
  them.
- Keeping messages longer only puts off the loss of skipped ones. The advice doesn't offer it for
  their sake. A plan may, since it counts losses only to its deadline, and the planner then says
  that the loss is only put off.
- A rewind counts back from the saved position, so whatever wasn't saved is read again as well.
- Opening a lesson or starting over discards the stream that's on show, without asking.
- Time moves in whole seconds, and rates are steady. So the countdown is exact, if nothing is
  changed. It looks 15 minutes ahead.
- A partition that moves, is rewound or is skipped pauses for 3 seconds. A killed reader keeps its
  partitions for 6 seconds, or until the next rebalance. A living one saves before it hands a
  partition over.
- Assignment evens out the number of partitions, and not their traffic. A reader shares its time
  equally among those of its partitions that need it.
- A message that was read once isn't lost, even if it expires while it waits to be read again.
- There are 12 keys, and at most 8 partitions and 10 readers. Partitions can't be removed.

## Known limits

- In high-contrast mode, the marks for the positions, the chart's columns and the legends' colors
  vanish. The figures can all still be read.
- At 960 pixels wide, the Positions table can overflow slightly, and then scrolls sideways.
- With every key flooded, one second of the stream can take up to a quarter of a second to work out
  and draw, which is too slow for 10×.
- When what's above the tables changes height, the browser scrolls to keep their rows under the
  pointer. It can't do that at the very top of the page, so in a window that's tall enough to show
  the tables from there, they can still shift.

## The code

It's all in site/src. These files have the rules, and no state or views:

| File | Job |
|-|-|
| traffic | Keys, their rates, and the partitions that they go to |
| partition, unread | One lane's messages, positions and counts, and which messages nobody has read |
| assignment, rebalancing, reading | Who gets a partition, how it's handed over, and how it's read |
| stream, command | The whole simulation, and what can be done to it |
| forecast, advice | The countdown, and the diagnosis |
| plan, trial, recovery | The plans that are allowed, a quick run of each, and the choice among them |

session.stet has the page's state, and app.stet lays out the views. The longer lemmas are in
site/src/proofs.

Of Stet's parts, it uses the look, icons, data_table, tabs, menus, tooltips, dialog and shortcuts.
It leaves out toasts, because a presenter needs the last event to stay on screen while explaining
it. The chart's columns draw their own tooltip in a floating panel. Stet's keeps the text that it
opened with, and both it and the hover card close at the keys that run the clock.
