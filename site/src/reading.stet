// What one reader does to the partitions that it holds.
import ./partition { Partition, ReaderId }

// Nothing has happened to a partition but reading and saving. Its position has moved on by just the
// number of messages read, so none was skipped.
pub spec fn was_only_read(was: Partition, now: Partition) -> Bool {
  identical(now.batches, was.batches)
    and (now.oldest, now.end, now.lost) == (was.oldest, was.end, was.lost)
    and (now.reader, now.pause_left) == (was.reader, was.pause_left)
    and 0 <= now.position - was.position == now.reads() - was.reads()
    and now.never_read.is_without(was.never_read, was.position, now.position)
}

pub spec fn waiting_for(partitions: [Partition], reader: ReaderId) -> Int {
  range_list(0, partitions.size)
    .sum(index => if partitions[index].reader == reader { partitions[index].backlog() } else { 0 })
}

pub spec fn has_caught_up(partitions: [Partition], reader: ReaderId) -> Bool {
  every lane in partitions {
    if lane.reader == reader and lane.pause_left == 0 { lane.backlog() == 0 }
  }
}

// A reader shares its time equally among its partitions. It starts with the shortest backlog, so
// that the time one partition doesn't need goes to the others.
pub fn read_for_a_second(edit partitions: List<Partition>, reader: ReaderId, rate: Size) {
  // It leaves every other reader's partitions alone.
  claim partitions.size == old partitions.size
  claim every index in 0..partitions.size {
    before = (old partitions)[index]
    partitions[index].reader == before.reader
      and (before.reader == reader or identical(partitions[index], before))
  }

  claim every index, now in partitions {
    was = (old partitions)[index]
    was_only_read(was, now) and now.saved == was.saved and now.reads() - was.reads() <= rate
  }

  // If it has time for all that's waiting, no way of sharing that time leaves any behind.
  spec has_time = waiting_for(old partitions, reader) <= rate
  claim if has_time { has_caught_up(partitions, reader) }

  indexes = List.filled_by(partitions.size, index => Size(index))
  var turns = indexes.filter(
    index => partitions[index].reader == reader and partitions[index].pause_left == 0
  )
  spec unsorted = turns
  prove indexes == range_list(0, partitions.size)
  prove unsorted.sum(index => partitions[index].backlog()) <= waiting_for(partitions, reader)
  turns.sort_by(index => partitions[index].backlog())

  // The needs are in rising order, so if they all fit in the time left, the next fits in its share.
  spec needs = turns.map(index => Int(partitions[index].backlog()))
  prove needs.sum() == turns.sum(index => partitions[index].backlog())
  prove needs.sum() == unsorted.sum(index => partitions[index].backlog())
  prove needs.sum() <= waiting_for(partitions, reader)
  prove every index, lane in partitions {
    if lane.reader == reader and lane.pause_left == 0 { turns.has(index) }
  }

  prove every later in 0..needs.size {
    every earlier in 0..later { needs[earlier] <= needs[later] }
  }

  var left = rate
  for done, index in turns {
    invariant every at, now in partitions {
      was = (old partitions)[at]
      was_only_read(was, now)
        and now.saved == was.saved
        and now.reads() - was.reads() <= rate - left
    }

    invariant if has_time { needs[done..].sum() <= left }
    invariant every turn in 0..done {
      if has_time { partitions[turns[turn]].backlog() == 0 }
    }

    proof if has_time { least_fits_an_equal_share(needs[done..], left) }
    share = min(partitions[index].backlog(), left / (turns.size - done))
    partitions[index].consume(reader, share)
    left -= share
  }
}

pub fn save_positions(edit partitions: List<Partition>, reader: ReaderId) {
  claim partitions.size == old partitions.size
  claim every index, now in partitions {
    was = (old partitions)[index]
    now.saved == if was.reader == reader { was.position } else { was.saved }
  }

  for edit lane in partitions {
    if lane.reader == reader { lane.save() }
  }
}

proof fn least_fits_an_equal_share(needs: [Int], time: Int) {
  require needs.size > 0 and needs.sum() <= time
  require every need in needs { 0 <= needs[0] <= need }
  claim needs[0] <= time / needs.size
}
