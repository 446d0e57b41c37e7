// A stream and its group of readers, simulated a second at a time. Nothing here is random, so
// running a copy ahead says exactly what will happen.
import ./assignment
import ./happening { Entry, Happening, Move, Rebalance }
import ./partition { Partition, ReaderId, have_same_messages }
import ./reading { has_caught_up, waiting_for }
import ./rebalancing { is_handed_over, new_readers_start_from_saved }
import ./settings { Settings }
import ./traffic { Batch, Traffic }
import ./unread

part proofs/stream

pub const max_partitions = 8
pub const max_readers = 10

// The group gives up on a reader after this many seconds of silence.
pub const timeout_seconds = 6

pub type PartitionCount = Int where 1 <= it <= max_partitions
pub type ReaderCount = Int where 0 <= it <= max_readers

// A reader that has been killed keeps its partitions until it times out.
pub data Reader { key id: ReaderId, times_out_at: Size? = none }

pub fn Reader.is_alive(self) -> Bool { @times_out_at is none }

spec fn has_living_reader(lane: Partition, readers: [Reader]) -> Bool {
  any reader in readers { lane.reader == reader.id and reader.times_out_at is none }
}

// A dead reader never comes back, and its timeout is never put off.
spec fn the_dead_stay_dead(before: [Reader], after: [Reader]) -> Bool {
  every was in before {
    was.times_out_at is none or every now in after { now.id != was.id or now == was }
  }
}

spec fn no_save_is_undone(before: [Partition], after: [Partition]) -> Bool {
  before.size <= after.size and every index, was in before { after[index].saved >= was.saved }
}

pub type Stream {
  pub traffic: Traffic,
  pub settings: Settings,
  pub readonly partitions: List<Partition>,
  pub readonly readers: List<Reader> = [],
  pub readonly second: Size = 0,
  // The number of seconds in which at least one partition wasn't being read.
  pub readonly paused_seconds: Size = 0,
  pub readonly log: List<Entry> = [],
  next_id: ReaderId = 1,
}
  claim 1 <= @partitions.size <= max_partitions and @readers.size <= max_readers
  // A partition names one reader at most, and no two readers answer to the same name.
  claim every later in 0..@readers.size {
    every earlier in 0..later { @readers[earlier].id < @readers[later].id }
  }
  claim every reader in @readers { reader.id < @next_id }
  // No partition is left with a reader that has gone, or without one while there are any.
  claim every lane in @partitions {
    if lane.reader is some(id) {
      @readers.any(reader => reader.id == id)
    } else {
      @readers.is_empty()
    }
  }
  // Only the passing of time sends, reads or loses a message.
  claim every method except [tick, run, run_one_second, let_readers_read] {
    @second == old @second and have_same_messages(old @partitions, @partitions)
  }
  // Only a rewind moves a saved position back, and no reader is ever behind the saved position. So
  // whoever takes over a skipped partition starts no earlier than the skip.
  claim every method except [rewind] { no_save_is_undone(old @partitions, @partitions) }
  claim every method { the_dead_stay_dead(old @readers, @readers) }

// The first readers are dealt their partitions together. Any others have to join one at a time.
pub fn Stream.new(
  partition_count: PartitionCount,
  reader_count: ReaderCount = 0,
  traffic: Traffic = Traffic {},
  settings: Settings = Settings {},
) -> Stream {
  members: List<ReaderId> = List.filled_by(reader_count, index => index + 1)
  var partitions = List.filled(partition_count, Partition())
  _ = rebalancing.rebalance(edit partitions, members, [], settings.pauses_all)
  readers = members.map(id => Reader { id })
  Stream { traffic, settings, partitions, readers, next_id: reader_count + 1 }
}

// Returns how many messages reach a partition each second.
pub fn Stream.inflow(self, index: Size) -> Size { @traffic.batch(index, @partitions.size).size }

pub fn Stream.indexes(self) -> List<Size> { List.filled_by(@partitions.size, index => Size(index)) }

pub fn Stream.held_by(self, reader: ReaderId) -> List<Size> {
  @indexes().filter(index => @partitions[index].reader == reader)
}

pub fn Stream.is_being_read(self, index: Size) -> Bool {
  lane = @partitions[index]
  lane.pause_left == 0 and @readers.any(reader => lane.reader == reader.id and reader.is_alive())
}

pub fn Stream.living_readers(self) -> List<Reader> { @readers.filter(reader => reader.is_alive()) }

pub fn Stream.backlog(self) -> Int { @partitions.sum(lane => lane.backlog()) }
pub fn Stream.skipped(self) -> Int { @partitions.sum(lane => lane.skipped()) }
pub fn Stream.lost(self) -> Int { @partitions.sum(lane => lane.lost) }
pub fn Stream.repeated(self) -> Int { @partitions.sum(lane => lane.repeated) }

pub spec fn Stream.has_same_losses(self, before: Stream) -> Bool {
  @partitions.size == before.partitions.size
    and every index, lane in @partitions { lane.lost == before.partitions[index].lost }
}

// Nobody is dead, nothing is paused, waiting or left unread by a skip, and no reader is sent more
// than it can read.
pub fn Stream.is_keeping_up(self) -> Bool { @keeps_up_with(@traffic.batches(@partitions.size)) }

fn Stream.keeps_up_with(self, arrivals: [Batch]) -> Bool {
  require arrivals.size == @partitions.size

  @partitions.all(lane => lane.backlog() == 0 and lane.unread() == 0 and lane.pause_left == 0)
    and @readers.all(
      reader => reader.is_alive()
        and sent_to(@partitions, arrivals, reader.id) <= @settings.read_rate
    )
    and (not @readers.is_empty() or arrivals.all(batch => batch.size == 0))
}

fn sent_to(partitions: [Partition], arrivals: [Batch], reader: ReaderId) -> Int {
  require arrivals.size == partitions.size <= max_partitions
  claim never panics
  claim result
    == range_list(0, partitions.size)
      .sum(index => if partitions[index].reader == reader { arrivals[index].size } else { 0 })

  var sent = 0
  for index, lane in partitions {
    invariant 0 <= sent <= index * Size.largest()

    if lane.reader == reader { sent += arrivals[index].size }
  }

  sent
}

pub fn Stream.tick(edit self) {
  claim @second == old @second + 1 and @partitions.size == old @partitions.size
  claim every index, now in @partitions {
    arrival = (old @traffic).batch(index, @partitions.size)
    now.is_a_second_older((old @partitions)[index], arrival, old @settings.retention)
  }

  // A stream that's keeping up loses nothing, and goes on keeping up.
  claim if old @is_keeping_up() { @is_keeping_up() and @has_same_losses(old self) }

  @run_one_second(@traffic.batches(@partitions.size))
}

// This is the same as ticking, but only works out the arrivals once.
pub fn Stream.run(edit self, seconds: Size) {
  claim @second == old @second + seconds

  arrivals = @traffic.batches(@partitions.size)
  for _ in 0..seconds { @run_one_second(arrivals) }
}

// Messages arrive, then they're read, and then the oldest expire.
fn Stream.run_one_second(edit self, arrivals: [Batch]) {
  proved require arrivals.size == @partitions.size
  claim @second == old @second + 1 and @partitions.size == old @partitions.size
  claim new_readers_start_from_saved(old @partitions, @partitions)
  claim every index, now in @partitions {
    now.is_a_second_older((old @partitions)[index], arrivals[index], old @settings.retention)
  }

  // However many readers there are, no partition is read faster than one of them can read. And a
  // living reader's place only moves by what it reads or what expires, even through a handover.
  // If it saves, it saves that place.
  claim every index, now in @partitions {
    was = (old @partitions)[index]
    reads = now.reads() - was.reads()
    0 <= reads <= @settings.read_rate
      and if has_living_reader(was, old @readers) {
        now.position == max(was.position + reads, now.oldest)
          and (now.saved == was.saved or was.position + reads <= now.saved <= now.position)
      }
  }

  // A dead reader neither reads nor saves, up to and including the second that it times out.
  claim every index, was in old @partitions {
    now = @partitions[index]
    if not has_living_reader(was, old @readers) {
      (now.saved, now.delivered, now.repeated) == (was.saved, was.delivered, was.repeated)
    }
  }

  // It's dropped when its time is up, and a living one never is.
  claim every reader in old @readers {
    if reader.is_alive() { @readers.has(reader) }
  }

  claim every reader in @readers {
    (old @readers).has(reader) and reader.times_out_at != @second
  }

  spec was_keeping_up = old @keeps_up_with(arrivals)
  claim if was_keeping_up { @keeps_up_with(arrivals) and @has_same_losses(old self) }
  claim identical(@traffic, old @traffic) and @settings == old @settings

  @second += 1
  append_all(edit @partitions, arrivals)
  prove every reader in @readers {
    if was_keeping_up {
      waiting_for(@partitions, reader.id) == sent_to(old @partitions, arrivals, reader.id)
    }
  }

  if not @indexes().all(index => @is_being_read(index)) { @paused_seconds += 1 }
  spec arrived = @partitions
  @let_readers_read()
  spec after_reading = @partitions
  age_all(edit @partitions, @settings.retention)
  prove every index, now in @partitions {
    was = (old @partitions)[index]
    now.is_a_second_older(was, arrivals[index], @settings.retention)
      and if was.backlog() == 0 and was.unread() == 0 and after_reading[index].backlog() == 0 {
        now.unread() == 0 and now.lost == was.lost
      }
  } by {
    loses_just_the_unread(
      (old @partitions)[index],
      arrived[index],
      after_reading[index],
      now,
      arrivals[index],
      @settings.retention,
    )
  }

  prove every reader in @readers {
    sent_to(@partitions, arrivals, reader.id) == sent_to(old @partitions, arrivals, reader.id)
  }

  prove if was_keeping_up { @keeps_up_with(arrivals) and @has_same_losses(old self) }
  if @readers.any(reader => reader.times_out_at == @second) { @regroup() }
}

fn append_all(edit partitions: List<Partition>, arrivals: [Batch]) {
  proved require arrivals.size == partitions.size
  claim partitions.size == old partitions.size
  claim every index, now in partitions {
    now.is_after_arrival((old partitions)[index], arrivals[index])
  }

  for index, batch in arrivals { partitions[index].append(batch) }
}

fn age_all(edit partitions: List<Partition>, retention: Size) {
  claim partitions.size == old partitions.size
  claim every index, now in partitions { now.is_after_aging((old partitions)[index], retention) }

  for edit lane in partitions {
    lane.count_down_pause()
    lane.expire(retention)
  }
}

fn Stream.let_readers_read(edit self) {
  claim identical(self, Stream { ..old self, partitions: @partitions })
  claim @partitions.size == old @partitions.size
  claim every index, now in @partitions {
    was = (old @partitions)[index]
    reading.was_only_read(was, now)
      and now.reads() - was.reads() <= @settings.read_rate
      and (now.saved == was.saved or now.saved == now.position)
      and (has_living_reader(was, @readers) or identical(now, was))
  }

  claim every reader in @readers {
    if reader.is_alive() and waiting_for(old @partitions, reader.id) <= @settings.read_rate {
      has_caught_up(@partitions, reader.id)
    }
  }

  is_time_to_save = @second % @settings.save_interval == 0
  for done, reader in @readers {
    invariant @partitions.size == old @partitions.size
    invariant every index, now in @partitions {
      was = (old @partitions)[index]
      reading.was_only_read(was, now)
        and now.reads() - was.reads() <= @settings.read_rate
        and (now.saved == was.saved or now.saved == now.position)
        and (has_living_reader(was, @readers[..done]) or identical(now, was))
    }

    invariant every other in @readers[..done] {
      if other.is_alive() and waiting_for(old @partitions, other.id) <= @settings.read_rate {
        has_caught_up(@partitions, other.id)
      }
    }

    if not reader.is_alive() { continue }
    prove waiting_for(@partitions, reader.id) <= waiting_for(old @partitions, reader.id)
    reading.read_for_a_second(edit @partitions, reader.id, @settings.read_rate)
    if is_time_to_save { reading.save_positions(edit @partitions, reader.id) }
  }
}

// Each partition is untouched, or restarts from the last save: the one that a living reader makes
// as it lets go, or else the one from `before`. A new partition starts from its first message.
spec fn Stream.resumes_from_last_saves(self, before: Stream) -> Bool {
  every index, now in @partitions {
    if before.partitions.get(index) is some(was) {
      identical(now, was) or is_handed_over(was, now, has_living_reader(was, before.readers))
    } else {
      now.saved == 0 and now.position == 0
    }
  }
}

// The same goes for several handovers in one second, except that a reader that passes a partition
// on saves the place that it was given.
spec fn Stream.passes_on_last_saves(self, before: Stream) -> Bool {
  @partitions.size == before.partitions.size and every index, now in @partitions {
    was = before.partitions[index]
    last_saved = if has_living_reader(was, before.readers) { was.position } else { was.saved }
    identical(now, was)
      or (now.position == max(last_saved, was.oldest)
        and (now.saved == last_saved or now.saved == now.position))
  }
}

// Adds readers, as many as there's room for, just as that many presses of "Add reader" would.
pub fn Stream.add_readers(edit self, count: Size) {
  claim new_readers_start_from_saved(old @partitions, @partitions)
  claim @passes_on_last_saves(old self)
  claim if count <= 1 { @resumes_from_last_saves(old self) }
  claim if count > 0 and old @living_readers().size < max_readers {
    @readers.size == min(old @living_readers().size + count, max_readers)
  }

  for joined in 0..min(count, max_readers - @living_readers().size) {
    invariant if joined == 0 {
      identical(self, old self)
    } else {
      @readers.size == old @living_readers().size + joined and every reader in @readers {
        reader.is_alive() and (reader.id >= old @next_id or (old @readers).has(reader))
      }
    }

    invariant @next_id >= old @next_id and @passes_on_last_saves(old self)
    invariant if joined <= 1 { @resumes_from_last_saves(old self) }

    @add_reader()
  }
}

fn Stream.add_reader(edit self) {
  require @living_readers().size < max_readers
  claim new_readers_start_from_saved(old @partitions, @partitions)
  claim @resumes_from_last_saves(old self)
  claim @readers.size == old @living_readers().size + 1 and @next_id == old @next_id + 1
  claim every reader in @readers {
    reader.is_alive() and (reader.id == old @next_id or (old @readers).has(reader))
  }

  @note(:joined)
  @regroup(has_newcomer: true)
}

// Shuts a reader down cleanly. It saves its positions and says that it's leaving.
pub fn Stream.stop(edit self, id: ReaderId) {
  claim new_readers_start_from_saved(old @partitions, @partitions)
  claim @resumes_from_last_saves(old self)
  claim every reader in @readers { reader.id != id or not reader.is_alive() }

  if not @living_readers().any(reader => reader.id == id) { return }
  @note(:stopped(id))
  @regroup(leaving: id)
}

// Crashes a reader. It saves nothing and tells nobody.
pub fn Stream.kill(edit self, id: ReaderId) {
  spec was_alive = old @readers.any(reader => reader.id == id and reader.is_alive())
  claim if was_alive {
    any reader in @readers {
      reader.id == id and reader.times_out_at == @second + timeout_seconds
    }
  }

  claim @partitions.size == old @partitions.size
  claim every index in 0..@partitions.size {
    (before, after) = ((old @partitions)[index], @partitions[index])
    after.reader == before.reader
      and after.saved == before.saved
      and (not was_alive or before.reader != id or after.position == max(after.saved, after.oldest))
  }

  claim every index, was in old @partitions {
    was.reader == id or identical(@partitions[index], was)
  }

  at = @readers.find_where(reader => reader.id == id and reader.is_alive()) else return
  @readers[at].times_out_at = @second + timeout_seconds
  had_saved = @partitions.all(lane => lane.reader != id or lane.saved == lane.position)
  backlog_before = @backlog()
  for edit lane in @partitions {
    if lane.reader == id { lane.return_to_saved() }
  }

  @note(:killed(id, had_saved, @backlog() - backlog_before))
}

// Rewinds the saved position of one partition, or of them all.
pub fn Stream.rewind(edit self, seconds: Size, only: Size? = none) {
  claim every index, was in old @partitions {
    only is none or only == index or identical(@partitions[index], was)
  }

  backlog_before = @backlog()
  for index in 0..@partitions.size {
    if only is none or only == index { @partitions[index].rewind(seconds) }
  }

  @note(:rewound(@backlog() - backlog_before))
}

// Skips one partition to its newest message, or them all. One with no backlog is left alone.
pub fn Stream.skip(edit self, only: Size? = none) {
  claim @partitions.size == old @partitions.size and @readers == old @readers
  claim every index, was in old @partitions {
    now = @partitions[index]
    if (only is none or only == index) and was.backlog() > 0 {
      now.backlog() == 0
        and now.saved == was.end
        and now.reader == was.reader
        and (now.reader is none or now.pause_left == 3)
    } else {
      identical(now, was)
    }
  }

  backlog_before = @backlog()
  for index in 0..@partitions.size {
    is_chosen = only is none or only == index
    if is_chosen and @partitions[index].backlog() > 0 { @partitions[index].skip() }
  }

  if @backlog() < backlog_before { @note(:skipped(backlog_before - @backlog())) }
}

// Adds partitions. New messages are routed afresh, and the old ones stay where they are.
pub fn Stream.grow_to(edit self, partition_count: Size) {
  claim new_readers_start_from_saved(old @partitions, @partitions)
  claim @resumes_from_last_saves(old self)

  if not @partitions.size < partition_count <= max_partitions { return }
  @note(:grew(partition_count))
  @regroup(new_partitions: partition_count - @partitions.size)
}

// If several readers have joined since `before`, ends the log with all that has moved since then.
pub fn Stream.sum_up_joins(edit self, before: Stream) {
  if @next_id - before.next_id < 2 { return }
  owners = @indexes().map(index => before.partitions.get(index)?.reader)
  var moves = List<Move>()
  for index, lane in @partitions {
    if lane.reader is some(to) and owners[index] != to { moves.push(Move { partition: index, to }) }
  }

  paused = if @settings.pauses_all { @partitions.size } else { moves.size }
  moves_if_dealt = assignment.moves_if_dealt(owners, @readers.map(reader => reader.id))
  rebalances = @log[before.log.size..].count(entry => entry.what is :rebalanced(_))
  @note(:summed_up(rebalances, Rebalance { moves, paused, moves_if_dealt }))
}

// Forgets the log and the pauses so far, such as those from starting up.
pub fn Stream.clear_record(edit self) {
  @log.clear()
  @paused_seconds = 0
}

fn Stream.note(edit self, take what: Happening) { @log.push(Entry { second: @second, what }) }

// Changes the group, and reassigns the partitions. Every reader has to answer a rebalance, so any
// that are dead are found out here, even if they haven't timed out yet.
fn Stream.regroup(
  edit self,
  has_newcomer: Bool = false,
  leaving: ReaderId? = none,
  new_partitions: Size = 0,
) {
  require not has_newcomer or @living_readers().size < max_readers
  require @partitions.size + new_partitions <= max_partitions
  claim new_readers_start_from_saved(old @partitions, @partitions)
  claim @resumes_from_last_saves(old self)
  claim @partitions.size == old @partitions.size + new_partitions
  claim assignment.is_best_after(
    (old @partitions).map(lane => lane.reader) + List.filled(new_partitions, none),
    @partitions.map(lane => lane.reader),
    @readers.map(reader => reader.id),
  )
  claim if leaving is none {
    @readers.size == old @living_readers().size + (if has_newcomer { 1 } else { 0 })
  }

  claim @next_id == old @next_id + (if has_newcomer { 1 } else { 0 })
  claim every reader in @readers {
    reader.is_alive()
      and ((has_newcomer and reader.id == old @next_id) or (old @readers).has(reader))
  }

  claim every reader in old @readers {
    @readers.has(reader) == (reader.is_alive() and leaving != reader.id)
  }

  for dead in @readers.filter(reader => not reader.is_alive()) { @note(:dropped(dead.id)) }
  able_to_save = @living_readers().map(reader => reader.id)
  @readers.retain(reader => reader.is_alive())
  @readers.retain(reader => leaving != reader.id)
  prove every later in 0..@readers.size {
    every earlier in 0..later { @readers[earlier].id < @readers[later].id }
  }

  prove every reader in @readers { reader.id < @next_id }
  if has_newcomer {
    @readers.push(Reader { id: @next_id })
    @next_id += 1
  }

  @partitions.grow_by(new_partitions, Partition())
  members = @readers.map(reader => reader.id)
  prove every later in 0..members.size {
    every earlier in 0..later { members[earlier] < members[later] }
  }

  report = rebalancing.rebalance(edit @partitions, members, able_to_save, @settings.pauses_all)
  @note(:rebalanced(report))
}
