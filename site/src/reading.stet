// What one reader does to the partitions that it holds.
import ./partition { Partition, ReaderId }

// A reader shares its time equally among its partitions. It starts with the shortest backlog, so
// that the time one partition doesn't need goes to the others.
pub fn read_for_a_second(edit partitions: List<Partition>, reader: ReaderId, rate: Size) {
  // It leaves every other reader's partitions alone.
  claim partitions.size == old partitions.size
  claim every index in 0..partitions.size {
    before = (old partitions)[index]
    partitions[index].reader == before.reader
      and (before.reader == reader or identical(partitions[index], before))
  }

  indexes = List.filled_by(partitions.size, index => Size(index))
  var turns = indexes.filter(
    index => partitions[index].reader == reader and partitions[index].pause_left == 0
  )
  turns.sort_by(index => partitions[index].backlog())
  var left = rate
  for done, index in turns {
    share = min(partitions[index].backlog(), left / (turns.size - done))
    partitions[index].consume(reader, share)
    left -= share
  }
}

pub fn save_positions(edit partitions: List<Partition>, reader: ReaderId) {
  claim partitions.size == old partitions.size
  claim every index, now in partitions {
    was = (old partitions)[index]
    now.saved == if was.reader == reader { was.position } else { was.saved }
  }

  for edit lane in partitions {
    if lane.reader == reader { lane.save() }
  }
}
