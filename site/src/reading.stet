// What one reader does to the partitions that it holds.
import ./partition { Partition, ReaderId }

// Nothing has happened to a partition but reading and saving. Its position has moved on by just the
// number of messages read, so none was skipped.
pub spec fn was_only_read(was: Partition, now: Partition) -> Bool {
  identical(now.batches, was.batches)
    and (now.oldest, now.end, now.lost) == (was.oldest, was.end, was.lost)
    and (now.reader, now.pause_left) == (was.reader, was.pause_left)
    and 0 <= now.position - was.position == now.reads() - was.reads()
}

// A reader shares its time equally among its partitions. It starts with the shortest backlog, so
// that the time one partition doesn't need goes to the others.
pub fn read_for_a_second(edit partitions: List<Partition>, reader: ReaderId, rate: Size) {
  // It leaves every other reader's partitions alone.
  claim partitions.size == old partitions.size
  claim every index in 0..partitions.size {
    before = (old partitions)[index]
    partitions[index].reader == before.reader
      and (before.reader == reader or identical(partitions[index], before))
  }

  claim every index, now in partitions {
    was = (old partitions)[index]
    was_only_read(was, now) and now.reads() - was.reads() <= rate
  }

  indexes = List.filled_by(partitions.size, index => Size(index))
  var turns = indexes.filter(
    index => partitions[index].reader == reader and partitions[index].pause_left == 0
  )
  turns.sort_by(index => partitions[index].backlog())
  var left = rate
  for done, index in turns {
    invariant every at, now in partitions {
      was = (old partitions)[at]
      was_only_read(was, now) and now.reads() - was.reads() <= rate - left
    }

    share = min(partitions[index].backlog(), left / (turns.size - done))
    partitions[index].consume(reader, share)
    left -= share
  }
}

pub fn save_positions(edit partitions: List<Partition>, reader: ReaderId) {
  claim partitions.size == old partitions.size
  claim every index, now in partitions {
    was = (old partitions)[index]
    now.saved == if was.reader == reader { was.position } else { was.saved }
  }

  for edit lane in partitions {
    if lane.reader == reader { lane.save() }
  }
}
