// Wherever the page offers or forecasts several new readers, it gives what as many presses give.
import test_tabs { BrowserTab, css }
import ./button
import ./command { Command }
import ./group_sizes { Outcome, outcomes_by_group_size }
import ./helpers { advice_for, busiest_inflow, in_random_incident, loads, opened, pressed }
import ./page_helpers {
  all_but_readers, countdown, flip, go_on, lane_backlogs, latest, offered, open_lesson, step,
  totals,
}
import ./stream { PartitionCount, Stream }

fn backlog_in_two_minutes(take stream: Stream) -> Int {
  stream.run(120)
  stream.backlog()
}

test "the chart and the advice don't ask for more readers than it takes" {
  stream = opened(:few_readers, [:grow_to(7), :grow_to(8), :stop(3)])
  expect outcomes_by_group_size(stream)[2..6] == [
    Outcome { readers: 3, backlog: 22_020, lost: 0 },
    Outcome { readers: 4, backlog: 10_980, lost: 0 },
    Outcome { readers: 5, backlog: 1260, lost: 0 },
    Outcome { readers: 6, backlog: 0, lost: 0 },
  ]

  expect advice_for(stream).remedy == :add_readers(3)
  for after in [Command.add_readers(3).tried_on(copy stream), pressed(copy stream, 3)] {
    expect loads(after) == [82, 96, 53, 85, 75] and backlog_in_two_minutes(copy after) == 1260
  }

  expect backlog_in_two_minutes(pressed(stream, 4)) == 0
}

test "the chart and the advice don't promise too much of too few readers" {
  stream = opened(:free_play, [:set_traffic(130), :stop(3), :stop(2)])
  expect outcomes_by_group_size(stream)[2..6].map(outcome => outcome.backlog) == [540, 540, 540, 0]
  expect advice_for(stream).remedy == :add_readers(5)
  expect backlog_in_two_minutes(Command.add_readers(5).tried_on(copy stream)) == 0
  after_four = pressed(stream, 4)
  expect loads(after_four).max() == 102 and backlog_in_two_minutes(after_four) == 540
}

type StartingReaders = Int where 0 <= it <= 4
type SpareRate = Int where 1 <= it <= 60

// The advice's button, a lesson's and a plan all add their readers by this command.
test "adding several readers leaves the very stream that as many presses do" (seed: u32) {
  set_time_limit(120s)
  stream = in_random_incident(seed)
  for count in 0..=11 {
    expect Command.add_readers(count).tried_on(copy stream) == pressed(copy stream, count)
  }
}

test "each column for more readers comes true by pressing up to it" (seed: u32) {
  set_time_limit(120s)
  stream = in_random_incident(seed)
  living = stream.living_readers().size
  for outcome in outcomes_by_group_size(stream) {
    if outcome.readers < living { continue }
    var later = pressed(copy stream, outcome.readers - living)
    later.run(120)
    expect (outcome.backlog, outcome.lost) == (later.backlog(), later.lost() - stream.lost())
  }
}

test "for an overload, the advice asks for the fewest presses that end it" (
  partitions: PartitionCount,
  readers: StartingReaders,
  spare: SpareRate,
) {
  set_time_limit(120s)
  var stream = pressed(Stream(partitions), readers)
  stream.settings.read_rate = busiest_inflow(stream) + spare
  needed = List
    .filled_by(11, times => loads(pressed(copy stream, times)))
    .find_where(after => after.max() is some(most) and most < stream.settings.read_rate)
  expect advice_for(stream).remedy
    == if needed == 0 { none } else { needed.map(times => Command.add_readers(times)) }
}

test "a button leaves the stream that its commands do, but for a total if several join" (
  seed: u32,
  partitions: PartitionCount,
) {
  set_time_limit(120s)
  before = in_random_incident(seed)
  for count in 0..=3 {
    after = button.press([:grow_to(partitions), :add_readers(count)], before)
    var expected = pressed(Command.grow_to(partitions).tried_on(copy before), count)
    if expected.living_readers().size - before.living_readers().size > 1 {
      last = after.log.last() else panic("a join is logged")
      expect last.what is :summed_up(_, _)
      expected.note(last.what)
    }

    expect after == expected
  }
}

type NewReaders = Int where 2 <= it <= 4

test "after several join, the log ends with each partition that moved, even as the stream grew" (
  seed: u32,
  partitions: PartitionCount,
  count: NewReaders,
) {
  set_time_limit(120s)
  before = in_random_incident(seed)
  if before.living_readers().size + 2 > 10 { return }
  stream = button.press([:grow_to(partitions), :add_readers(count)], before)
  var moved = Set<Size>(), most_paused = 0
  for entry in stream.log[before.log.size..] {
    :rebalanced(rebalance) = entry.what else continue
    for move in rebalance.moves { moved.add(move.partition) }
    most_paused = max(most_paused, rebalance.paused)
  }

  expect stream.log.last()?.what is some(:summed_up(_, total))
    and total.moves.map(move => move.partition)
      == stream.indexes().filter(index => moved.has(index))
    and total.moves.all(move => stream.partitions[move.partition].reader == move.to)
    and total.paused == max(moved.size, most_paused)
}

fn open_two_readers_on_eight_partitions() -> BrowserTab {
  tab = open_lesson("Too few readers")
  for button in ["Add partition", "Add partition", "Stop reader 3"] { tab.click(button) }

  tab
}

test "the advice's button ends the overload, and the line counts all that moved" with test_tabs {
  tab = open_two_readers_on_eight_partitions()
  expect tab.texts(css(".amount"))[2..6] == ["22.0k", "11.0k", "1.3k", "0"]
  tab.click("Add 3 readers")
  expect tab.texts(css(".load")) == ["82% load", "96% load", "53% load", "85% load", "75% load"]
  expect countdown(tab) == "Safe"
  expect tab.has_text(css(".latest"), " moved 5 partitions, and paused 5 partitions.")
}

test "a plan adds the fewest readers that it would take to press for" with test_tabs {
  tab = open_two_readers_on_eight_partitions()
  tab.click("Plan a recovery")
  flip(tab, all_but_readers)
  expect offered(tab) == ["Add 4 readers", "1:20", "0"]
  tab.click("10:00")
  expect offered(tab) == ["Add 3 readers", "7:15", "0"]
}

test "a lesson's button is as many presses, but a press has its own line" with test_tabs {
  for lesson in ["Hot key", "Too few readers"] {
    tab = open_lesson(lesson)
    go_on(tab)
    readers = tab.texts(css(".who"))
    expect tab.has_text(
      css(".latest"),
      " moved P3 to reader 4, P4 to reader 5, P5 to reader 6, and",
    )
    tab.click("Start over")
    for _ in 3..readers.size { tab.click("Add reader") }
    expect tab.texts(css(".who")) == readers and tab.has_text(css(".latest"), "3:00 A rebalance ")
  }
}

test "a total can come to nothing, and a plan's counts the stream's growth" with test_tabs {
  tab = open_lesson("Too few partitions")
  go_on(tab)
  expect latest(tab) == "3:00 In all, 3 rebalances gave nobody a new partition."
  for button in ["Start over", "Plan a recovery", "2:00", "Apply plan", "Log"] { tab.click(button) }
  expect latest(tab)
    == "3:00 In all, 4 rebalances moved P3 to reader 4, P4 to reader 5, P5 to reader 6, and paused"
      + " 3 partitions."
  log = tab.texts(css(".log li"))
  expect log.size == 9
  expect log[8] == "3:00 The stream grew to 6 partitions, so some keys have moved."
}

test "when rebalances pause every partition, the total counts each pause once" with test_tabs {
  tab = open_lesson("Too few readers")
  tab.click("A rebalance pauses every partition")
  tab.click(css(".verdict button", text: "Add 3 readers"))
  expect latest(tab)
    == "3:00 In all, 3 rebalances moved P3 to reader 4, P4 to reader 5, P5 to reader 6, and paused"
      + " 6 partitions."
  step(tab, 3)
  expect lane_backlogs(tab) == ["1,413", "591", "1,914", "147", "1,536", "1,032"]
  expect totals(tab)[3] == "3"
}
