// A stream and its group of readers, simulated a second at a time. Nothing here is random, so
// running a copy ahead says exactly what will happen.
import ./assignment
import ./partition { Partition, ReaderId }
import ./settings { Settings }
import ./traffic { Traffic }

pub const max_partitions = 8
pub const max_readers = 10

pub type PartitionCount = Int where 1 <= it <= max_partitions

pub data Reader { key id: ReaderId }

pub type Stream {
  pub traffic: Traffic,
  pub settings: Settings,
  pub readonly partitions: List<Partition>,
  pub readonly readers: List<Reader> = [],
  pub readonly second: Size = 0,
  next_id: ReaderId = 1,
}
  claim 1 <= @partitions.size <= max_partitions and @readers.size <= max_readers
  // A partition names one reader at most, and no two readers answer to the same name.
  claim every later in 0..@readers.size {
    every earlier in 0..later { @readers[earlier].id < @readers[later].id }
  }
  claim every reader in @readers { reader.id < @next_id }

// Every partition that changed hands between two moments starts again from its saved position, or
// from the oldest message if the saved one has expired.
spec fn new_readers_start_from_saved(before: [Partition], after: [Partition]) -> Bool {
  every index in 0..after.size {
    lane = after[index]
    (index < before.size and lane.reader == before[index].reader)
      or lane.position == max(lane.saved, lane.oldest)
  }
}

pub fn Stream.new(
  partition_count: PartitionCount,
  traffic: Traffic = Traffic {},
  settings: Settings = Settings {},
) -> Stream {
  Stream { traffic, settings, partitions: List.filled(partition_count, Partition()) }
}

// Returns how many messages reach a partition each second.
pub fn Stream.inflow(self, index: Size) -> Size { @traffic.batch(index, @partitions.size).size }

pub fn Stream.held_by(self, reader: ReaderId) -> List<Size> {
  indexes = List.filled_by(@partitions.size, index => Size(index))
  indexes.filter(index => @partitions[index].reader == reader)
}

pub fn Stream.backlog(self) -> Int { @partitions.sum(lane => lane.backlog()) }
pub fn Stream.lost(self) -> Int { @partitions.sum(lane => lane.lost) }
pub fn Stream.repeated(self) -> Int { @partitions.sum(lane => lane.repeated) }

// Runs one second. Messages arrive, then they're read, and then the oldest expire.
pub fn Stream.tick(edit self) {
  claim new_readers_start_from_saved(old @partitions, @partitions)

  @second += 1
  partition_count = @partitions.size
  for index in 0..partition_count {
    @partitions[index].append(@traffic.batch(index, partition_count))
  }

  is_time_to_save = @second % @settings.save_interval == 0
  for reader in @readers {
    read_for_a_second(edit @partitions, reader.id, @settings.read_rate)
    if is_time_to_save { save_positions(edit @partitions, reader.id) }
  }

  for edit lane in @partitions {
    lane.count_down_pause()
    lane.expire(@settings.retention)
  }
}

pub fn Stream.run(edit self, seconds: Size) {
  for _ in 0..seconds { @tick() }
}

// A reader shares its time equally among its partitions. It starts with the shortest backlog, so
// that the time one partition doesn't need goes to the others.
fn read_for_a_second(edit partitions: List<Partition>, reader: ReaderId, rate: Size) {
  claim partitions.size == old partitions.size
  claim every index in 0..partitions.size {
    before = (old partitions)[index]
    partitions[index].reader == before.reader
      and (before.reader == reader or identical(partitions[index], before))
  }

  indexes = List.filled_by(partitions.size, index => Size(index))
  var turns = indexes.filter(
    index => partitions[index].reader == reader and partitions[index].pause_left == 0
  )
  turns.sort_by(index => partitions[index].backlog())
  var left = rate
  for done, index in turns {
    share = min(partitions[index].backlog(), left / (turns.size - done))
    partitions[index].consume(reader, share)
    left -= share
  }
}

fn save_positions(edit partitions: List<Partition>, reader: ReaderId) {
  for edit lane in partitions {
    if lane.reader == reader { lane.save() }
  }
}

// Adds readers, as many as there's room for, in one rebalance.
pub fn Stream.add_readers(edit self, count: Size) {
  claim new_readers_start_from_saved(old @partitions, @partitions)

  joining = min(count, max_readers - @readers.size)
  if joining == 0 { return }
  for _ in 0..joining {
    @readers.push(Reader { id: @next_id })
    @next_id += 1
  }

  @rebalance()
}

fn Stream.rebalance(edit self) {
  claim new_readers_start_from_saved(old @partitions, @partitions)

  ids = @readers.map(reader => reader.id)
  before = @partitions.map(lane => lane.reader)
  for index, owner in assignment.assign(before, ids) {
    edit lane = @partitions[index]
    if lane.reader == owner and not @settings.pauses_all { continue }

    // A reader that's still there saves before it lets go, so nothing is repeated.
    if lane.reader is some(id) and ids.has(id) { lane.save() }
    lane.hand_over(owner)
  }
}
