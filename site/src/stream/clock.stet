// What a second does to the stream: messages arrive, are read and expire, and readers time out.
part of stream

pub fn Stream.tick(edit self) {
  claim @second == old @second + 1 and @partitions.size == old @partitions.size
  claim every index, now in @partitions {
    arrival = (old @traffic).batch(index, @partitions.size)
    now.is_a_second_older((old @partitions)[index], arrival, old @settings.retention)
  }

  // A calm stream loses nothing, and stays calm.
  claim if old @is_calm() { @is_calm() and @has_same_losses(old self) }

  @run_one_second(@traffic.batches(@partitions.size))
}

// This is the same as ticking, but only works out the arrivals once.
pub fn Stream.run(edit self, seconds: Size) {
  claim @second == old @second + seconds

  arrivals = @traffic.batches(@partitions.size)
  for _ in 0..seconds { @run_one_second(arrivals) }
}

// Messages arrive, then they're read, and then the oldest expire.
fn Stream.run_one_second(edit self, arrivals: [Batch]) {
  proved require arrivals.size == @partitions.size
  proved require every index, batch in arrivals {
    batch.size == @traffic.sent_into(index, arrivals.size)
  }

  claim @second == old @second + 1 and @partitions.size == old @partitions.size
  claim every index, now in @partitions {
    now.is_a_second_older((old @partitions)[index], arrivals[index], old @settings.retention)
  }

  // However many readers there are, no partition is read faster than one of them can read. And a
  // living reader's place only moves by what it reads or what expires, even through a handover.
  // If it saves, it saves that place.
  claim every index, now in @partitions {
    was = (old @partitions)[index]
    reads = now.reads() - was.reads()
    0 <= reads <= @settings.read_rate
      and if has_living_reader(was, old @readers) {
        now.position == max(was.position + reads, now.oldest)
          and (now.saved == was.saved or was.position + reads <= now.saved <= now.position)
      }
  }

  // A dead reader neither reads nor saves, up to and including the second that it times out.
  claim every index, was in old @partitions {
    now = @partitions[index]
    if not has_living_reader(was, old @readers) {
      (now.saved, now.delivered, now.repeated) == (was.saved, was.delivered, was.repeated)
    }
  }

  // Whoever then takes over starts from what was saved, or from the oldest message.
  claim every index, now in @partitions {
    now.reader == (old @partitions)[index].reader or now.position == max(now.saved, now.oldest)
  }

  // A dead reader is dropped when its time is up, and a living one never is.
  claim every reader in old @readers {
    if reader.is_alive() { @readers.has(reader) }
  }

  claim every reader in @readers {
    (old @readers).has(reader) and reader.times_out_at != @second
  }

  spec was_calm = old @is_calm()
  claim if was_calm { @is_calm() and @has_same_losses(old self) }
  claim identical(@traffic, old @traffic) and @settings == old @settings

  prove if was_calm and @readers.is_empty() {
    every batch in arrivals { batch.size == 0 }
  }

  @second += 1
  append_all(edit @partitions, arrivals)
  prove every reader in @readers {
    if was_calm {
      waiting_for(@partitions, reader.id) == (old self).sent_to(reader.id)
    }
  }

  if not @indexes().all(index => @is_being_read(index)) { @paused_seconds += 1 }
  spec arrived = @partitions
  @let_readers_read()
  spec after_reading = @partitions
  age_all(edit @partitions, @settings.retention)
  prove every index, now in @partitions {
    was = (old @partitions)[index]
    now.is_a_second_older(was, arrivals[index], @settings.retention)
      and if was.backlog() == 0 and was.unread() == 0 and after_reading[index].backlog() == 0 {
        now.unread() == 0 and now.lost == was.lost
      }
  } by {
    loses_just_the_unread(
      (old @partitions)[index],
      arrived[index],
      after_reading[index],
      now,
      arrivals[index],
      @settings.retention,
    )
  }

  prove every reader in @readers { @sent_to(reader.id) == (old self).sent_to(reader.id) }

  if @readers.any(reader => reader.times_out_at == @second) { @regroup() }
}

fn append_all(edit partitions: List<Partition>, arrivals: [Batch]) {
  proved require arrivals.size == partitions.size
  claim partitions.size == old partitions.size
  claim every index, now in partitions {
    now.is_after_arrival((old partitions)[index], arrivals[index])
  }

  for index, batch in arrivals { partitions[index].append(batch) }
}

fn age_all(edit partitions: List<Partition>, retention: Size) {
  claim partitions.size == old partitions.size
  claim every index, now in partitions { now.is_after_aging((old partitions)[index], retention) }

  for edit lane in partitions {
    lane.count_down_pause()
    lane.expire(retention)
  }
}

fn Stream.let_readers_read(edit self) {
  claim identical(self, Stream { ..old self, partitions: @partitions })
  claim @partitions.size == old @partitions.size
  claim every index, now in @partitions {
    was = (old @partitions)[index]
    reading.was_only_read(was, now)
      and now.reads() - was.reads() <= @settings.read_rate
      and (now.saved == was.saved or now.saved == now.position)
      and (has_living_reader(was, @readers) or identical(now, was))
  }

  claim every reader in @readers {
    if reader.is_alive() and waiting_for(old @partitions, reader.id) <= @settings.read_rate {
      has_caught_up(@partitions, reader.id)
    }
  }

  is_time_to_save = @second % @settings.save_interval == 0
  for done, reader in @readers {
    invariant @partitions.size == old @partitions.size
    invariant every index, now in @partitions {
      was = (old @partitions)[index]
      reading.was_only_read(was, now)
        and now.reads() - was.reads() <= @settings.read_rate
        and (now.saved == was.saved or now.saved == now.position)
        and (has_living_reader(was, @readers[..done]) or identical(now, was))
    }

    invariant every other in @readers[..done] {
      if other.is_alive() and waiting_for(old @partitions, other.id) <= @settings.read_rate {
        has_caught_up(@partitions, other.id)
      }
    }

    if not reader.is_alive() { continue }
    prove waiting_for(@partitions, reader.id) <= waiting_for(old @partitions, reader.id)
    reading.read_for_a_second(edit @partitions, reader.id, @settings.read_rate)
    if is_time_to_save { reading.save_positions(edit @partitions, reader.id) }
  }
}
