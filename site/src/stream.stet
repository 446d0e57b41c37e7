// A stream and its group of readers, simulated a second at a time. Nothing here is random, so
// running a copy ahead says exactly what will happen.
//
// This file has the stream's state, what can be asked of it, and rewinds and skips. The passing of
// time is in stream/clock.stet, and changes to the group are in stream/group.stet.
import ./assignment
import ./happening { Entry, Happening }
import ./partition { Partition, ReaderId, have_same_messages }
import ./reading { has_caught_up, waiting_for }
import ./rebalancing { is_handed_over }
import ./settings { Settings }
import ./traffic { Batch, Key, Traffic }
import ./unread

part stream/clock, stream/group, proofs/stream

pub const max_partitions = 8
pub const max_readers = 10

// The group gives up on a reader after this many seconds of silence.
pub const timeout_seconds = 6

pub type PartitionCount = Int where 1 <= it <= max_partitions
pub type ReaderCount = Int where 0 <= it <= max_readers

// A reader that has been killed keeps its partitions until it times out.
pub data Reader { key id: ReaderId, times_out_at: Size? = none }

pub fn Reader.is_alive(self) -> Bool { @times_out_at is none }

spec fn has_living_reader(lane: Partition, readers: [Reader]) -> Bool {
  any reader in readers { lane.reader == reader.id and reader.times_out_at is none }
}

// A dead reader never comes back, and its timeout is never put off.
spec fn the_dead_stay_dead(before: [Reader], after: [Reader]) -> Bool {
  every was in before {
    was.times_out_at is none or every now in after { now.id != was.id or now == was }
  }
}

spec fn no_save_is_undone(before: [Partition], after: [Partition]) -> Bool {
  before.size <= after.size and every index, was in before { after[index].saved >= was.saved }
}

pub type Stream {
  pub traffic: Traffic,
  pub settings: Settings,
  pub readonly partitions: List<Partition>,
  pub readonly readers: List<Reader> = [],
  pub readonly second: Size = 0,
  // The number of seconds in which at least one partition wasn't being read.
  pub readonly paused_seconds: Size = 0,
  pub readonly log: List<Entry> = [],
  next_id: ReaderId = 1,
}
  claim 1 <= @partitions.size <= max_partitions and @readers.size <= max_readers
  // A partition names one reader at most, and no two readers answer to the same name.
  claim every later in 0..@readers.size {
    every earlier in 0..later { @readers[earlier].id < @readers[later].id }
  }
  claim every reader in @readers { reader.id < @next_id }
  // No partition is left with a reader that has gone, or without one while there are any.
  claim every lane in @partitions {
    if lane.reader is some(id) {
      @readers.any(reader => reader.id == id)
    } else {
      @readers.is_empty()
    }
  }
  // Only the passing of time sends, reads or loses a message.
  claim every method except [tick, run, run_one_second, let_readers_read] {
    @second == old @second and have_same_messages(old @partitions, @partitions)
  }
  // Only a rewind moves a saved position back, and no reader is ever behind the saved position. So
  // whoever takes over a skipped partition starts no earlier than the skip.
  claim every method except [rewind] { no_save_is_undone(old @partitions, @partitions) }
  claim every method { the_dead_stay_dead(old @readers, @readers) }

// The first readers are dealt their partitions together. Any others have to join one at a time.
pub fn Stream.new(
  partition_count: PartitionCount,
  reader_count: ReaderCount = 0,
  traffic: Traffic = Traffic {},
  settings: Settings = Settings {},
) -> Stream {
  members: List<ReaderId> = List.filled_by(reader_count, index => index + 1)
  var partitions = List.filled(partition_count, Partition())
  _ = rebalancing.rebalance(edit partitions, members, [], settings.pauses_all)
  readers = members.map(id => Reader { id })
  Stream { traffic, settings, partitions, readers, next_id: reader_count + 1 }
}

// Returns how many messages reach a partition each second.
pub fn Stream.inflow(self, index: Size) -> Size { @traffic.batch(index, @partitions.size).size }

pub fn Stream.indexes(self) -> List<Size> { List.filled_by(@partitions.size, index => Size(index)) }

pub fn Stream.held_by(self, reader: ReaderId) -> List<Size> {
  @indexes().filter(index => @partitions[index].reader == reader)
}

// Returns how many messages are sent to a reader's partitions each second.
pub fn Stream.load_on(self, reader: ReaderId) -> Int {
  claim result == @sent_to(reader)

  var sent = 0
  for index, lane in @partitions {
    if lane.reader == reader { sent += @inflow(index) }
  }

  sent
}

spec fn Stream.sent_to(self, reader: ReaderId) -> Int {
  range_list(0, @partitions.size).sum(index => {
    is_held = @partitions[index].reader == reader
    if is_held { @traffic.sent_into(index, @partitions.size) } else { 0 }
  })
}

pub fn Stream.is_reader_alive(self, index: Size) -> Bool {
  @readers.any(reader => @partitions[index].reader == reader.id and reader.is_alive())
}

pub fn Stream.is_being_read(self, index: Size) -> Bool {
  @partitions[index].pause_left == 0 and @is_reader_alive(index)
}

pub fn Stream.living_readers(self) -> List<Reader> { @readers.filter(reader => reader.is_alive()) }

pub fn Stream.backlog(self) -> Int { @partitions.sum(lane => lane.backlog()) }
pub fn Stream.skipped(self) -> Int { @partitions.sum(lane => lane.skipped()) }
pub fn Stream.lost(self) -> Int { @partitions.sum(lane => lane.lost) }
pub fn Stream.repeated(self) -> Int { @partitions.sum(lane => lane.repeated) }

pub spec fn Stream.has_same_losses(self, before: Stream) -> Bool {
  @partitions.size == before.partitions.size
    and every index, lane in @partitions { lane.lost == before.partitions[index].lost }
}

// Nobody is dead, nothing is paused, waiting or left unread by a skip, and no reader is sent more
// than it can read. This is what the claims mean by keeping up.
pub spec fn Stream.is_calm(self) -> Bool {
  is_clear = every lane in @partitions {
    lane.backlog() == 0 and lane.unread() == 0 and lane.pause_left == 0
  }

  has_time = every reader in @readers {
    reader.is_alive() and @sent_to(reader.id) <= @settings.read_rate
  }

  is_silent = every sender in Key.all { @traffic.rate(sender) == 0 }
  is_clear and has_time and (not @readers.is_empty() or is_silent)
}

pub fn Stream.is_keeping_up(self) -> Bool {
  claim result == @is_calm()

  @partitions.all(lane => lane.backlog() == 0 and lane.unread() == 0 and lane.pause_left == 0)
    and @readers.all(reader => reader.is_alive() and @load_on(reader.id) <= @settings.read_rate)
    and (not @readers.is_empty() or Key.all.all(sender => @traffic.rate(sender) == 0))
}

// Rewinds the saved position of one partition, or of them all.
pub fn Stream.rewind(edit self, seconds: Size, only: Size? = none) {
  claim every index, was in old @partitions {
    only is none or only == index or identical(@partitions[index], was)
  }

  backlog_before = @backlog()
  for index in 0..@partitions.size {
    if only is none or only == index { @partitions[index].rewind(seconds) }
  }

  @note(:rewound(@backlog() - backlog_before))
}

// Skips one partition to its newest message, or them all. One with no backlog is left alone.
pub fn Stream.skip(edit self, only: Size? = none) {
  claim @partitions.size == old @partitions.size and @readers == old @readers
  claim every index, was in old @partitions {
    now = @partitions[index]
    if (only is none or only == index) and was.backlog() > 0 {
      now.backlog() == 0
        and now.saved == was.end
        and now.reader == was.reader
        and (now.reader is none or now.pause_left == 3)
    } else {
      identical(now, was)
    }
  }

  backlog_before = @backlog()
  for index in 0..@partitions.size {
    is_chosen = only is none or only == index
    if is_chosen and @partitions[index].backlog() > 0 { @partitions[index].skip() }
  }

  if @backlog() < backlog_before { @note(:skipped(backlog_before - @backlog())) }
}

// Forgets the log and the pauses so far, such as those from starting up.
pub fn Stream.clear_record(edit self) {
  @log.clear()
  @paused_seconds = 0
}

pub fn Stream.note(edit self, take what: Happening) { @log.push(Entry { second: @second, what }) }
