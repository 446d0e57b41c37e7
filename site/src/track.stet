// The geometry of a partition's picture. It has a bar for each second's messages, and x is their
// age, so they drift to the right until they expire.
import ./partition { Partition }
import ./stream { Stream }
import ./traffic { Batch, Key }

// The parts of a bar, from the bottom up.
pub table Layer | label: Str {
  waiting       | "Unread"
  flood         | "Unread, from a flooded key"
  repeat        | "To be read again"
  skipped       | "Skipped, never read"
  done          | "Read"
}

// Returns the number of messages that a full-height bar stands for. All partitions share it.
pub fn full_height(stream: Stream) -> Int {
  var tallest: Int = stream.settings.read_rate
  for lane in stream.partitions {
    for batch in lane.batches { tallest = max(tallest, batch.size) }
  }

  tallest * 11 / 10
}

// Returns an SVG path for each layer. A unit is a second across, and a message up from y = 0.
pub fn paths(lane: Partition, flooded: Set<Key>) -> List<Text> {
  var drawn: List<Text> = List.filled(Layer.all.size, ""), newer = 0
  for age, batch in lane.batches {
    end = lane.end - newer
    ahead = (lane.backlog() - newer).clamp(0, batch.size)

    // A skip or a rewind lands between two batches, so a batch's unread messages are its last.
    unread = lane.never_read.count(end - ahead, end)
    skipped = lane.never_read.count(end - batch.size, end - ahead)
    waiting = unread - flooded_among_last(batch, unread, flooded)
    tops = [waiting, unread, ahead, ahead + skipped, batch.size]
    var bottom = 0
    for layer, top in tops {
      if top > bottom { drawn[layer].add("M{age} {-bottom}V{-top}h.75V{-bottom}z") }
      bottom = top
    }

    newer += batch.size
  }

  drawn
}

fn flooded_among_last(batch: Batch, count: Int, flooded: Set<Key>) -> Int {
  var found = 0
  for sender in flooded { found += batch.count_among_last(count, sender) }
  found
}

// Returns where a position falls among the bars.
pub fn age_of(lane: Partition, position: Size) -> F64 {
  var left = lane.end - position
  for age, batch in lane.batches {
    if left == 0 { return F64(age) }
    if left < batch.size { return F64(age) + F64(left) / F64(batch.size) }
    left -= batch.size
  }

  F64(lane.batches.size)
}
