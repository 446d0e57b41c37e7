// Streams for the tests to start from, and ways to measure them.
import random
import ./command { Command }
import ./stream { ReaderCount, Stream }
import ./traffic { Key }

// Six partitions that are sent 40, 32, 44, 28, 40 and 36 a second. The readers have caught up, and
// have just saved. With three of them, reader 1 has P0 and P3, 2 has P1 and P4, and 3 has the rest.
pub fn settled(readers: ReaderCount) -> Stream {
  var stream = Stream(6, readers)
  stream.run(30)
  stream
}

// Presses "Add reader" this many times in the same second.
pub fn pressed(take stream: Stream, times: Size) -> Stream {
  for _ in 0..times { Command.add_readers(1).apply(edit stream) }
  stream
}

pub type Wait = Int where 0 <= it <= 20

// Plays a generated session, in which each command is followed by a wait. Messages are kept only
// briefly, so that many sessions lose some.
pub fn played(session: [(Command, Wait)]) -> Stream {
  var stream = settled(3)
  stream.settings.retention = 30
  for (command, seconds) in session {
    command.apply(edit stream)
    stream.run(seconds)
  }

  stream
}

// Returns a stream of any size that the page allows, just after a surge of up to 15 minutes. Its
// busiest reader is left with about as much as it can read, so backlogs linger and losses come
// late.
pub fn after_random_surge(seed: u32) -> Stream {
  var rng = random.new(seed)
  var stream = Stream(1 + rng.below(8))
  stream.settings.retention = 30 + 10 * rng.below(28)
  stream.settings.save_interval = 1 + rng.below(30)
  stream.settings.pauses_all = rng.below(4) == 0
  stream.traffic.flood_rate = 20 + rng.below(60)
  for sender in Key.all {
    Command.flood(sender, rng.below(12) == 0).apply(edit stream)
    Command.split(sender, rng.below(12) == 0).apply(edit stream)
  }

  stream.add_readers(1 + rng.below(if rng.below(4) == 0 { 10 } else { 4 }))
  loads = stream.readers.map(reader => stream.held_by(reader.id).sum(index => stream.inflow(index)))
  stream.settings.read_rate = ((loads.max() else 0) - 10 + rng.below(40)).clamp(20, 300)
  stream.traffic.percent = 100 + rng.below(100)
  stream.run(rng.below(900))
  stream.traffic.percent = 100
  match rng.below(8) {
    0 => stream.kill(1)
    1 => stream.rewind(rng.below(300))
    else => {}
  }

  stream
}

// Returns a stream in the thick of an incident. There may be a flood that's still going, and in the
// last few seconds a kill, a rewind, a skip, a rebalance or a new retention.
pub fn in_random_incident(seed: u32) -> Stream {
  var stream = after_random_surge(seed), rng = random.new(seed ^ 0x5555)
  if rng.below(2) == 0 {
    stream.traffic.flood_rate = 20 + 10 * rng.below(20)
    stream.traffic.flooded.add(Key.all[rng.below(12)])
    stream.run(rng.below(150))
  }

  for _ in 0..rng.below(5) {
    stream.run(rng.below(4))
    match rng.below(11) {
      0 | 1 => stream.kill(1 + rng.below(4))
      2 => stream.stop(1 + rng.below(4))
      3 => stream.add_readers(1 + rng.below(3))
      4 => stream.grow_to(stream.partitions.size + 1)
      5 => stream.rewind(rng.below(300), only: rng.below(stream.partitions.size))
      6 => stream.settings.retention = 30 + 10 * rng.below(28)
      7 => stream.skip()
      8 | 9 => {
        // The rewind may land among the skipped messages, or before them.
        index = rng.below(stream.partitions.size)
        stream.skip(only: index)
        stream.run(rng.below(20))
        stream.rewind(rng.below(150), only: index)
      }
      else => stream.traffic.percent = 10 * rng.below(15)
    }
  }

  stream
}
