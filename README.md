# Message backlog and rebalancing

A console over a simulated message stream, for showing why adding readers doesn't always clear a
backlog. Each partition is a lane in which messages drift toward the edge where they expire. The
page counts down to the first loss, names the cause, and offers a remedy.

It's written in Stet, whose pages are experimental. It has no server, and saves nothing.

    stet run --watch    # serves it, and prints the address (needs Node 22.15 or later)
    stet test           # a few of the tests need Chromium
    stet prove
    stet release        # writes the site to site/dist

## Using it

Pick one of the five lessons along the top and follow its blue button, or take over at any time:

- Click a key to flood it. The Keys table marks the overloaded ones, and can split them.
- Add readers or partitions. **Stop** shuts a reader down cleanly, and **Kill** crashes it.
- Rewind every partition from the toolbar, or just one from the Positions table.
- Pause, step or speed up the clock, and change the rates under Settings.
- Press `?` for a glossary and the shortcuts.

## The rules, and how each is checked

**A partition never has two readers at once.** A partition has room for one reader's name. It's
proved that no two readers share a name, that the name is always a current member's, and that
anyone else who tries to read gets nothing.

**A new reader starts from the last saved position,** or from the oldest message if that position
has expired. That's proved for a join, a stop, a timeout and a new partition. It's also proved that
killing a reader saves nothing, and that a rebalance saves only for the readers that it's told are
alive. That it's told the right ones, and that a dead reader reads nothing, is only tested.

**Messages that expire unread are counted exactly.** It's proved that every message in a partition
is counted once, as read, lost or still unread, and that an expiry adds to the lost just those
dropped messages that nobody had read. A test compares the counts with a model that follows every
message. That each message reaches exactly one partition is only tested.

**Adding readers is never advised when the backlog comes from one partition that already has its
own reader.** That's proved of the advice's finding and its button. So is that it never asks for
more readers than there are partitions. That it does advise readers when they'd help is only
tested, as are its wording and the lessons' buttons.

A new assignment is proved to be even, and to move nothing if nothing has to move. That it takes
the fewest moves is tested against a search of every assignment, for up to six partitions and four
readers. The countdown is tested against what then happens. What the page draws is only tested.

## What I decided where the brief is silent

- The backlog "comes from" a partition if more than half of it is there. A partition has its "own
  reader" if that reader holds no other.
- If the readers have time to spare but would catch up too late, the advice is to keep messages for
  longer, provided that saves them all. Otherwise it's to add the fewest readers that lose the least.
- Time moves in whole seconds, and rates are steady. So the countdown is exact, if nothing is
  changed. It looks 15 minutes ahead.
- A partition that moves or is rewound pauses for 3 seconds. A killed reader keeps its partitions
  for 6 seconds, or until the next rebalance. A living one saves before it hands a partition over.
- Assignment evens out the number of partitions, and not their traffic. A reader shares its time
  equally among those of its partitions that need it.
- A message that was read once isn't lost, even if it expires while it waits to be read again.
- There are 12 keys, and at most 8 partitions and 10 readers. Partitions can't be removed.

## The code

It's all in site/src. These files have the rules, and no state or views:

| File | Job |
|-|-|
| traffic | Keys, their rates, and the partitions that they go to |
| partition | One lane's messages, positions and counts |
| assignment, rebalancing, reading | Who gets a partition, how it's handed over, and how it's read |
| stream, command | The whole simulation, and what can be done to it |
| forecast, advice | The countdown, and the diagnosis |

session.stet has the page's state, and app.stet lays out the views.

Of Stet's parts, it uses the look, icons, data_table, tabs, menus, tooltips, dialog and shortcuts.
It leaves out toasts, because a presenter needs the last event to stay on screen while explaining it.
