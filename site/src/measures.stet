// Measures of a stream that the advice, the plans and the views share: what's too much for a
// reader, and where the backlog comes from.
import ./partition { ReaderId }
import ./stream { Stream }
import ./traffic { Key }

// A reader that's sent exactly what it can read never recovers from a pause, so that's too much.
pub fn is_too_much(stream: Stream, rate: Int) -> Bool { rate >= stream.settings.read_rate }

// Returns the reader that's sent the most, if that's too much for it.
pub fn full_reader(stream: Stream) -> ReaderId? {
  fullest = try stream.readers.max_by(reader => stream.load_on(reader.id))
  if is_too_much(stream, stream.load_on(fullest.id)) { fullest.id } else { none }
}

// A key is overloaded if its partition is too much for a reader, and the key either is too much by
// itself or sends at least twice the average.
pub fn is_overloaded(stream: Stream, sender: Key) -> Bool {
  if stream.traffic.split.has(sender) { return false }
  rate = stream.traffic.rate(sender)
  stands_out = rate * Key.all.size >= 2 * stream.traffic.total_rate()
  is_home_full = is_too_much(stream, stream.inflow(sender.home(stream.partitions.size)))
  is_home_full and (is_too_much(stream, rate) or stands_out)
}

pub fn overloaded_keys(stream: Stream) -> List<Key> {
  Key.all.filter(sender => is_overloaded(stream, sender))
}

// The partition has more than half of the backlog, and a living reader that holds no other.
pub spec fn has_most_with_own_reader(stream: Stream, index: Size) -> Bool {
  lanes = stream.partitions
  2 * lanes[index].backlog() > lanes.sum(lane => lane.backlog())
    and any reader in stream.readers { lanes[index].reader == reader.id and reader.is_alive() }
    and every other in 0..lanes.size {
      other == index or lanes[other].reader != lanes[index].reader
    }
}

// The backlog comes from a partition if more than three quarters of it is there.
pub spec fn is_source_with_own_reader(stream: Stream, index: Size) -> Bool {
  lanes = stream.partitions
  4 * lanes[index].backlog() > 3 * lanes.sum(lane => lane.backlog())
    and has_most_with_own_reader(stream, index)
}

// Returns the partition that has most of the backlog, if it also has a reader to itself.
pub fn lone_majority(stream: Stream) -> Size? {
  claim if result is some(index) {
    index < stream.partitions.size and has_most_with_own_reader(stream, index)
  } else {
    every index in 0..stream.partitions.size { not has_most_with_own_reader(stream, index) }
  }

  total = stream.backlog()
  for index, lane in stream.partitions {
    if 2 * lane.backlog() > total and has_own_reader(stream, index) { return index }
  }

  none
}

// Returns the partition that the backlog comes from, if it has a reader to itself.
pub fn lone_source(stream: Stream) -> Size? {
  claim if result is some(index) {
    index < stream.partitions.size and is_source_with_own_reader(stream, index)
  } else {
    every index in 0..stream.partitions.size { not is_source_with_own_reader(stream, index) }
  }

  index = try lone_majority(stream)
  if 4 * stream.partitions[index].backlog() > 3 * stream.backlog() { index } else { none }
}

fn has_own_reader(stream: Stream, index: Size) -> Bool {
  if not stream.is_reader_alive(index) { return false }
  for other, lane in stream.partitions {
    if other != index and lane.reader == stream.partitions[index].reader { return false }
  }

  true
}
