# Message backlog and rebalancing

This page lets a messaging team show customers why adding readers doesn't always clear a backlog.
It simulates a stream whose messages are split by key into ordered lanes, called partitions. Each
partition has one reader, and keeps its messages for a limited time. The page counts down to the
moment when unread messages expire, names the cause, and offers a remedy.

It's written in Stet, whose pages are experimental. It has no server, and saves nothing.

    stet run --watch    # serves the page, and prints its address (needs Node 22.15 or later)
    stet test           # a few of the tests need Chromium
    stet prove
    stet release        # writes the site to site/dist

## An example

The page opens on the Hot key lesson, where the key acme is flooding partition P0.

1. Press **Pause**, and then **Start over**. The clock says 3:00, the backlog is 5,280, and the
   countdown says 2:39.
2. Press the blue **Add 5 readers**. The countdown only rises to 3:53, and two readers sit idle,
   because P0 can't have more than one.
3. Press the blue **Split the key acme**. The countdown says "Safe", and the advice says that the
   backlog will be gone in 1:28. The price is that acme's messages lose their order.

There are five lessons, and you can take over at any time. Click a key to flood it, or split it in
the Keys table. Add readers or partitions. **Stop** shuts a reader down cleanly, and **Kill**
crashes it. Rewind or skip every partition from the toolbar, or one from the Positions table. You
can also step or speed up the clock, change the rates under Settings, and press `?` for help.
Opening a lesson or starting over discards the stream without asking.

## The three main rules

These come from SPEC.md. Here and below, a proof covers the answers that the code gives, and doesn't
rule out a crash or a hang. Two things are always only tested. One is the page itself: the values
that it passes on, and what it draws and says. The other is the trial runs by which the advice and
the planner judge a change. The proofs take their results on trust.

**1. A partition never has two readers at once, and a new reader starts from its last saved
position.** If that position has expired, it starts from the oldest message.

It's proved that a partition names at most one reader, who is a current member, that no two readers
share a name, and that anyone else reads nothing. No partition is read faster than one reader can
read, and reading never passes over a message that's still kept. The starting place is proved for a
join, a stop, a timeout and a new partition. A living reader saves as it lets go. A dead one neither
reads nor saves, never comes back, and is dropped when its time is up.

**2. Messages that expire unread are counted exactly.** A message that was read once isn't lost,
even if it expires while it waits to be read again.

It's proved that the partitions get as many messages as the keys send, and that each is counted
once, as read, lost or still unread. Each second expires just those that have been kept for the set
time, and loses just those that nobody had read. No command changes the lost count, or which
messages have been read. The keys' rates and each key's share of a backlog are only tested. Two
models that follow every message check the counts as well.

**3. Adding readers is never advised when the backlog comes from one partition that already has its
own reader,** whatever is happening elsewhere. The backlog "comes from" a partition that has more
than three quarters of it. Its "own reader" is one that's alive and holds no other partition.

It's proved that in this state the advice neither calls for readers nor has a button for them, and
that the offered plan adds none. The lessons' buttons are only tested.

## How the stream behaves

Time moves in whole seconds, and rates are steady. There are 12 keys, and at most 8 partitions and
10 readers. Partitions can't be removed. A reader shares its time equally among the partitions that
need it, and saves at the set interval. A partition that moves, is rewound or is skipped pauses for
3 seconds. The sharing, the interval and the length of a pause are only tested.

**A rebalance moves as few partitions as it can.** It evens out their number, and not their traffic.
It's proved that the result is even, and that no even one takes fewer moves. What the log says of it
is only tested. A killed reader keeps its partitions for 6 seconds, or until the next rebalance.

**Adding several readers is the same as pressing "Add reader" that many times in one second,** each
with its own rebalance. That goes for the chart, the advice, plans and lessons, so their figures
come true by pressing, and "fewest" means fewest presses. Only a lesson's opening readers are dealt
their partitions together. After a button adds several, the log lists each join and then a total,
which is also the line above the lanes. The total counts each partition that moved once, including
those that a plan's growth moved. All of this is only tested.

**A rewind counts back from the saved position,** so whatever wasn't saved is read again too. It's
proved that nothing else moves a saved position back, that no reader is ever behind it, and that
rewinding one partition changes no other. How far it goes is only tested.

**A skip moves a partition's saved position to just after its newest message,** even if its reader
is dead or it has none. It's proved that the partition then has no backlog, keeps any reader and
starts its pause, and that the other partitions, and any with no backlog, are untouched. Whoever
takes over starts no earlier than the skip, unless there's been a rewind. It's also proved that
neither the advice nor a plan ever offers a skip. Each press makes one log entry and leaves the
lesson's script, and a button with nothing to skip is disabled, which is only tested.

A skip deletes nothing and reads nothing. So a skipped message that nobody had read is lost when it
expires, under rule 2, and the countdown can run while the backlog is 0. A rewind can still save it,
and reading it then isn't a repeat. The lanes draw such messages in pink, the planner's figures
include them, and the advice gives their count, which is only tested.

**The countdown is exact if nothing is changed, and "Safe" means that nothing will be lost.** It's
proved that the first loss within 15 minutes is found, that each countdown ends at the very second
of its loss, and that a safe stream never loses a message. The backlog's forecast is only tested. So
is the rest: every partition with a loss due in 15 minutes has a countdown, a stream that clears
without loss is called safe, and 0:00 shows only while messages are being lost.

## What the advice says

A rate is "too much" if it's at least what a reader can read, since a reader with no time to spare
never recovers from a pause. So there can be advice while the countdown says "Safe". Losses are
counted over the next 15 minutes. The first of these cases that applies decides the advice.

1. **There are no readers.** It asks for some.
2. **A dead reader holds a partition.** It says so, and has no button. That's proved.
3. **A partition is too much for one reader.** It blames a key, too few partitions or slow readers.
   It's proved that it does so only then, and asks for no readers. Which it blames, and the remedy,
   are only tested. It only splits an "overloaded" key, which is an unsplit one in such a partition
   that's too much by itself or sends at least twice the average. It may blame slow readers when
   splitting isn't enough. Growing or splitting can overload a reader, and bring a loss closer until
   more are added.
4. **Keeping messages for 5:00 would lose fewer, and none but skipped ones,** and no reader is sent
   too much. It offers that. It's proved that it's offered only then, and always is if there's a
   backlog and a loss is coming. The proof goes by counts, so it's only tested that the ones still
   lost are the skipped ones. Their loss can only be put off, so it isn't offered for their sake.
5. **A partition with its own reader has more than half of the backlog.** Unless rule 3 forbids
   them, it asks for readers as below, but only if more would lose fewer messages. Otherwise it says
   "Another can't help it". It's proved that it says that only of such a partition, asks for
   readers only if they'd lose fewer, and has a button whenever they would and rule 3 allows it.
6. **A reader is sent too much.** It asks for the fewest readers that end the overload, and saving
   messages may take more after that. This is only tested.
7. **More readers would lose fewer messages.** It asks for the fewest that lose the least. It's
   proved that it never just says "The readers will catch up" before such a loss. The number is only
   tested.

Otherwise it says that the readers are keeping up, or will catch up. It's proved that it never asks
for a reader that would sit idle. That's so even where a join could spare a pause, as it can just
after a spare reader is killed if rebalances pause every partition.

## Planning a recovery

**Plan a recovery** answers "What would it take to clear this in five minutes?" While it's open, the
stream stands still and can't be changed. It always opens at 5:00 with every switch on. Pick a
deadline of 1:00, 2:00, 5:00, 10:00 or 15:00, and switch off any change that the customer wouldn't
accept. A plan is any mix of the rest, or none, made in one second and in this order:

1. Split all the keys that are now overloaded.
2. Read faster, at any higher rate that the slider offers.
3. Keep messages for 5:00. A plan counts losses only to its deadline, so it may do this for skipped
   messages, and the planner then says that their loss is only put off.
4. Grow to more partitions, in one rebalance.
5. Add readers, up to one living reader for each partition. Rule 3 is judged before any change, so a
   plan may replace a killed reader even before it's dropped.

A plan works if, at the deadline, the backlog is 0 and every partition has a reader that isn't sent
too much. **The planner offers the working plan that loses the fewest messages by then,** though one
that misses the deadline may lose fewer. Ties go to the lowest read rate, then no splitting, then
the fewest partitions, then the fewest readers, then keeping messages no longer than now. If none
works, it names the shortest longer deadline that the same switches could meet, or says that none
could. **Apply plan** makes the changes, and leaves the lesson's script.

There can be nearly 4,000 plans, so each gets a quick trial run, and an answer takes under a second
in Chromium. It's proved that the offered plan is allowed, and that the answer is right by those
trials. Whether a plan really works, what it loses and which keys are overloaded are only tested. A
slow model runs every plan on the stream itself, and has to give the same answer.

**A plan's figures are exactly what happens if it's applied and nothing else changes.** The planner
shows them beside those for changing nothing. It's proved that the backlog and the loss are the
stream's own at the deadline, and that the backlog is 0 from the time given until then, and not a
second earlier. It's only tested that it stays 0 afterward, that the changes made are those listed,
and that the right keys are said to lose their order.

## Tables and tooltips

Both of these rules are only tested.

**A click in a table acts on the row that the pointer came to rest on.** While the pointer is over
the rows of the Keys or Positions table, or over a row's menu, they keep their order and their
figures go on changing. A new row goes at the end. They're sorted again when the pointer leaves.

**A chart column's tooltip gives its present figures,** by pointer or by keyboard. It stays open
while keys run the clock, and closes at Escape, a press or a scroll.

## Known limits

- In high-contrast mode, the marks for the positions, the chart's columns and the legends' colors
  vanish. The figures can all still be read.
- At 960 pixels wide, the Positions table can overflow slightly, and then scrolls sideways.
- With every key flooded, one second of the stream can take up to a quarter of a second to work out
  and draw, which is too slow for 10×.
- When what's above the tables changes height, the browser scrolls to keep their rows under the
  pointer. It can't do that at the very top of the page, so in a window that's tall enough to show
  the tables from there, they can still shift.

## The code

It's all in site/src. These files have the rules, and no state or views:

| File | Job |
|-|-|
| traffic, settings | The keys, their rates and partitions, and the sliders' limits |
| partition, unread | One lane's messages and positions, and which of them nobody has read |
| assignment, rebalancing, reading | Who gets a partition, how it's handed over, and how it's read |
| stream, stream/clock, stream/group | The whole simulation, what a second does to it, and how its readers change |
| command, button, happening | What can be done to a stream, what a button's press does, and the log's entries |
| measures, advice | What's overloaded or behind, and what to do about it |
| forecast, group_sizes, recording | The countdown, the chart's columns, and the last few minutes |
| plan, trial, recovery, plan_figures | The allowed plans, a quick run of each, the choice among them, and its figures |
| lesson, explanation, wording, track | The lessons' scripts, the advice's words, other wording, and a lane's geometry |

The page's state is in session.stet, its shortcuts are in keyboard.stet, and app.stet lays out the
views, which are the other files. The longer lemmas are in proofs/. The tests share helpers.tests
and page_helpers.tests.

Of Stet's parts, the page uses the look, icons, data_table, tabs, menus, tooltips, dialog and
shortcuts. It leaves out toasts, because a presenter needs the last event to stay on screen. The
chart draws its own tooltip in a floating panel, because Stet's keeps the text that it opened with,
and both it and the hover card close at the keys that run the clock.
