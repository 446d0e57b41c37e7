// Changes to the group: readers that join, stop or are killed, and new partitions to share out.
part of stream

// Since `before`, each partition is untouched or has been handed over by the rule. A new partition
// starts from its first message.
spec fn Stream.resumes_from_last_saves(self, before: Stream, rebalances: Int) -> Bool {
  every index, now in @partitions {
    if before.partitions.get(index) is some(was) {
      could_save = has_living_reader(was, before.readers)
      identical(now, was) or is_handed_over(was, now, could_save, rebalances)
    } else {
      now.saved == 0 and now.position == 0
    }
  }
}

// Adds readers, as many as there's room for, just as that many presses of "Add reader" would.
pub fn Stream.add_readers(edit self, count: Size) {
  claim @resumes_from_last_saves(old self, rebalances: count)
  claim @partitions.size == old @partitions.size
  claim if count > 0 and old @living_readers().size < max_readers {
    @readers.size == min(old @living_readers().size + count, max_readers)
  }

  for joined in 0..min(count, max_readers - @living_readers().size) {
    invariant if joined == 0 {
      identical(self, old self)
    } else {
      @readers.size == old @living_readers().size + joined and every reader in @readers {
        reader.is_alive() and (reader.id >= old @next_id or (old @readers).has(reader))
      }
    }

    invariant @next_id >= old @next_id and @partitions.size == old @partitions.size

    @add_reader()
  }
}

fn Stream.add_reader(edit self) {
  require @living_readers().size < max_readers
  claim @resumes_from_last_saves(old self, rebalances: 1)
  claim @readers.size == old @living_readers().size + 1 and @next_id == old @next_id + 1
  claim every reader in @readers {
    reader.is_alive() and (reader.id == old @next_id or (old @readers).has(reader))
  }

  @note(:joined)
  @regroup(has_newcomer: true)
}

// Shuts a reader down cleanly. It saves its positions and says that it's leaving.
pub fn Stream.stop(edit self, id: ReaderId) {
  claim @resumes_from_last_saves(old self, rebalances: 1)
  claim every reader in @readers { reader.id != id or not reader.is_alive() }

  if not @living_readers().any(reader => reader.id == id) { return }
  @note(:stopped(id))
  @regroup(leaving: id)
}

// Crashes a reader. It saves nothing and tells nobody.
pub fn Stream.kill(edit self, id: ReaderId) {
  spec was_alive = old @readers.any(reader => reader.id == id and reader.is_alive())
  claim if was_alive {
    any reader in @readers {
      reader.id == id and reader.times_out_at == @second + timeout_seconds
    }
  }

  claim @partitions.size == old @partitions.size
  claim every index in 0..@partitions.size {
    (before, after) = ((old @partitions)[index], @partitions[index])
    after.reader == before.reader
      and after.saved == before.saved
      and (not was_alive or before.reader != id or after.position == max(after.saved, after.oldest))
  }

  claim every index, was in old @partitions {
    was.reader == id or identical(@partitions[index], was)
  }

  at = @readers.find_where(reader => reader.id == id and reader.is_alive()) else return
  @readers[at].times_out_at = @second + timeout_seconds
  had_saved = @partitions.all(lane => lane.reader != id or lane.saved == lane.position)
  backlog_before = @backlog()
  for edit lane in @partitions {
    if lane.reader == id { lane.return_to_saved() }
  }

  @note(:killed(id, had_saved, @backlog() - backlog_before))
}

// Adds partitions. New messages are routed afresh, and the old ones stay where they are.
pub fn Stream.grow_to(edit self, partition_count: Size) {
  claim @resumes_from_last_saves(old self, rebalances: 1)

  if not @partitions.size < partition_count <= max_partitions { return }
  @note(:grew(partition_count))
  @regroup(new_partitions: partition_count - @partitions.size)
}

// Changes the group, and reassigns the partitions. Every reader has to answer a rebalance, so any
// that are dead are found out here, even if they haven't timed out yet.
fn Stream.regroup(
  edit self,
  has_newcomer: Bool = false,
  leaving: ReaderId? = none,
  new_partitions: Size = 0,
) {
  require not has_newcomer or @living_readers().size < max_readers
  require @partitions.size + new_partitions <= max_partitions
  claim @resumes_from_last_saves(old self, rebalances: 1)
  claim @partitions.size == old @partitions.size + new_partitions
  claim assignment.is_best_after(
    (old @partitions).map(lane => lane.reader) + List.filled(new_partitions, none),
    @partitions.map(lane => lane.reader),
    @readers.map(reader => reader.id),
  )
  claim if leaving is none {
    @readers.size == old @living_readers().size + (if has_newcomer { 1 } else { 0 })
  }

  claim @next_id == old @next_id + (if has_newcomer { 1 } else { 0 })
  claim every reader in @readers {
    reader.is_alive()
      and ((has_newcomer and reader.id == old @next_id) or (old @readers).has(reader))
  }

  claim every reader in old @readers {
    @readers.has(reader) == (reader.is_alive() and leaving != reader.id)
  }

  for dead in @readers.filter(reader => not reader.is_alive()) { @note(:dropped(dead.id)) }
  able_to_save = @living_readers().map(reader => reader.id)
  @readers.retain(reader => reader.is_alive())
  @readers.retain(reader => leaving != reader.id)
  prove every later in 0..@readers.size {
    every earlier in 0..later { @readers[earlier].id < @readers[later].id }
  }

  prove every reader in @readers { reader.id < @next_id }
  if has_newcomer {
    @readers.push(Reader { id: @next_id })
    @next_id += 1
  }

  @partitions.grow_by(new_partitions, Partition())
  members = @readers.map(reader => reader.id)
  prove every later in 0..members.size {
    every earlier in 0..later { members[earlier] < members[later] }
  }

  report = rebalancing.rebalance(edit @partitions, members, able_to_save, @settings.pauses_all)
  @note(:rebalanced(report))
}
