// Streams for the tests to start from, and ways to measure them.
import random
import ./advice { Advice }
import ./command { Command }
import ./explanation { Explanation }
import ./forecast { Forecast }
import ./lesson { Lesson }
import ./stream { ReaderCount, Stream }
import ./traffic { Key, Level }

// Six partitions that are sent 40, 32, 44, 28, 40 and 36 a second. The readers have caught up, and
// have just saved. With three of them, reader 1 has P0 and P3, 2 has P1 and P4, and 3 has the rest.
pub fn settled(readers: ReaderCount) -> Stream {
  var stream = Stream(6, readers)
  stream.run(30)
  stream
}

// A lesson's opening, after these commands and then this many seconds.
pub fn opened(lesson: Lesson, commands: [Command] = [], seconds: Size = 0) -> Stream {
  var stream = lesson.opening().stream
  for command in commands { command.apply(edit stream) }
  stream.run(seconds)
  stream
}

// The readers have fallen behind in a surge, which has just ended. Messages are kept for 5:00.
pub fn after_surge(seconds: Size, readers: ReaderCount = 3, percent: Level = 180) -> Stream {
  var stream = Command.set_retention(300).tried_on(settled(readers))
  Command.set_traffic(percent).apply(edit stream)
  stream.run(seconds)
  Command.set_traffic(100).tried_on(stream)
}

// Presses "Add reader" this many times in the same second.
pub fn pressed(take stream: Stream, times: Size) -> Stream {
  for _ in 0..times { Command.add_readers(1).apply(edit stream) }
  stream
}

pub type Wait = Int where 0 <= it <= 20

// Plays a generated session, in which each command is followed by a wait. Messages are kept only
// briefly, so that many sessions lose some.
pub fn played(session: [(Command, Wait)]) -> Stream {
  var stream = settled(3)
  stream.settings.retention = 30
  for (command, seconds) in session {
    command.apply(edit stream)
    stream.run(seconds)
  }

  stream
}

// Returns a stream of any size that the page allows, just after a surge of up to 15 minutes. Its
// busiest reader is left with about as much as it can read, so backlogs linger and losses come
// late.
pub fn after_random_surge(seed: u32) -> Stream {
  var rng = random.new(seed)
  var stream = Stream(1 + rng.below(8))
  stream.settings.retention = 30 + 10 * rng.below(28)
  stream.settings.save_interval = 1 + rng.below(30)
  stream.settings.pauses_all = rng.below(4) == 0
  stream.traffic.flood_rate = 20 + rng.below(60)
  for sender in Key.all {
    Command.flood(sender, rng.below(12) == 0).apply(edit stream)
    Command.split(sender, rng.below(12) == 0).apply(edit stream)
  }

  stream.add_readers(1 + rng.below(if rng.below(4) == 0 { 10 } else { 4 }))
  stream.settings.read_rate = ((loads(stream).max() else 0) - 10 + rng.below(40)).clamp(20, 300)
  stream.traffic.percent = 100 + rng.below(100)
  stream.run(rng.below(900))
  stream.traffic.percent = 100
  match rng.below(8) {
    0 => stream.kill(1)
    1 => stream.rewind(rng.below(300))
    else => {}
  }

  stream
}

// Returns a stream in the thick of an incident. There may be a flood that's still going, and in the
// last few seconds a kill, a rewind, a skip, a rebalance or a new retention.
pub fn in_random_incident(seed: u32) -> Stream {
  var stream = after_random_surge(seed), rng = random.new(seed ^ 0x5555)
  if rng.below(2) == 0 {
    stream.traffic.flood_rate = 20 + 10 * rng.below(20)
    stream.traffic.flooded.add(Key.all[rng.below(12)])
    stream.run(rng.below(150))
  }

  for _ in 0..rng.below(5) {
    stream.run(rng.below(4))
    match rng.below(11) {
      0 | 1 => stream.kill(1 + rng.below(4))
      2 => stream.stop(1 + rng.below(4))
      3 => stream.add_readers(1 + rng.below(3))
      4 => stream.grow_to(stream.partitions.size + 1)
      5 => stream.rewind(rng.below(300), only: rng.below(stream.partitions.size))
      6 => stream.settings.retention = 30 + 10 * rng.below(28)
      7 => stream.skip()
      8 | 9 => {
        // The rewind may land among the skipped messages, or before them.
        index = rng.below(stream.partitions.size)
        stream.skip(only: index)
        stream.run(rng.below(20))
        stream.rewind(rng.below(150), only: index)
      }
      else => stream.traffic.percent = 10 * rng.below(15)
    }
  }

  stream
}

pub fn backlogs(stream: Stream) -> List<Int> { stream.partitions.map(lane => lane.backlog()) }

// Returns what each reader is sent. It does its own sum, so that it can check the program's.
pub fn loads(stream: Stream) -> List<Int> {
  stream.readers.map(reader => stream.held_by(reader.id).sum(index => stream.inflow(index)))
}

pub fn busiest_inflow(stream: Stream) -> Size {
  stream.indexes().map(index => stream.inflow(index)).max() else panic("there's a partition")
}

// Returns how many more messages are lost in a whole run, with none of the forecast's shortcuts.
pub fn lost_later(stream: Stream, new_readers: Size = 0, seconds: Size = 900) -> Int {
  var later = pressed(copy stream, new_readers)
  later.run(seconds)
  later.lost() - stream.lost()
}

pub fn advice_for(stream: Stream) -> Advice { advice.advise(stream, Forecast(stream)) }

pub fn words_for(stream: Stream) -> Explanation {
  explanation.explain(advice_for(stream).finding, stream, Forecast(stream))
}
