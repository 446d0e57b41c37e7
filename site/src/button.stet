// What a press of a button does to the stream. A button runs one command, or all of a plan's.
import ./command { Command }
import ./happening { Rebalance }
import ./rebalancing
import ./stream { Stream }

// The line above the lanes is the log's last entry, and each reader joins in its own rebalance. So
// a button that adds several ends with a total, which includes any growth that came first.
pub fn press(commands: [Command], before: Stream) -> Stream {
  var after = command.all_tried_on(commands, copy before)
  news = after.log[before.log.size..]
  if news.count(entry => entry.what is :joined) > 1 {
    rebalances = news.count(entry => entry.what is :rebalanced(_))
    after.note(:summed_up(rebalances, total(before, after)))
  }

  after
}

fn total(before: Stream, after: Stream) -> Rebalance {
  rebalancing.report(
    after.indexes().map(index => before.partitions.get(index)?.reader),
    after.partitions.map(lane => lane.reader),
    after.readers.map(reader => reader.id),
    after.settings.pauses_all,
  )
}
