import random
import ./command { Command }
import ./helpers { Wait, in_random_incident, loads, played, settled }
import ./reading

// Gives a trial's answer by running the stream itself, all the way to the deadline.
fn on_the_stream(
  take stream: Stream,
  read_rate: ReadRate,
  retention: Retention,
  deadline: Size,
) -> TrialResult? {
  stream.settings.read_rate = read_rate
  stream.settings.retention = retention
  lost_before = stream.lost()
  var seconds: Size = 1
  for second in 1..=deadline {
    stream.run(1)
    if stream.backlog() > 0 { seconds = second + 1 }
  }

  has_time =
    stream.partitions.all(lane => lane.reader is some(id) and stream.load_on(id) < read_rate)
  if stream.backlog() > 0 or not has_time { return none }
  TrialResult { seconds, lost: stream.lost() - lost_before }
}

// The lowest rates that are enough leave readers the least time to share out.
fn expect_to_match(stream: Stream, spare: Size, retention: Retention) {
  trial = Trial(copy stream)
  var calm = copy stream
  calm.run(6)
  heaviest = loads(calm).max() else 0
  read_rate = (heaviest + spare).clamp(20, 300)
  real = on_the_stream(copy stream, read_rate, retention, 900)
  expect trial.run(read_rate, retention, 900, limit: 900)
    == real.map(found => TrialResult { ..found, seconds: max(found.seconds, trial.shifts.size) })
}

test "a trial matches the stream in any incident" (seed: u32) {
  set_time_limit(120s)
  stream = in_random_incident(seed)
  var rng = random.new(seed)
  for spare in [rng.below(3), rng.below(30), rng.below(200)] {
    expect_to_match(stream, spare, if rng.below(2) == 0 { 300 } else { stream.settings.retention })
  }
}

test "a trial matches the stream after any session" (
  session: List<(Command, Wait)>,
  spare: u8,
  retention: Retention,
) {
  set_time_limit(120s)
  expect_to_match(played(session), spare, retention)
}

test "a trial knows how many skipped messages have expired at any second" (
  seed: u32,
  retention: Retention,
) {
  set_time_limit(120s)
  var stream = in_random_incident(seed)
  stream.skip()
  stream.traffic.percent = 0
  stream.traffic.flooded = Set()
  stream.settings.retention = retention
  (trial, lost_before) = (Trial(copy stream), stream.lost())
  for second in 1..=300 {
    stream.run(1)
    expect trial.skipped_lost(retention, second) == stream.lost() - lost_before
  }
}

test "a backlog that's gone in the deadline's last second counts" {
  // P2's 20 × 44 grow by 3 × 44 in the pause, and then go at 100 - 44 a second, which takes 19.
  trial = Trial(Command.rewind(20, 2).tried_on(settled(6)))
  expect trial.run(100, 120, 22, limit: 22) == TrialResult { seconds: 22, lost: 0 }
  expect trial.run(100, 120, 21, limit: 21) is none
}

test "an empty stream still needs a reader with time to spare" {
  // Reader 3 is sent 80 a second.
  expect Trial(settled(3)).run(80, 120, 60, limit: 60) is none
  expect Trial(settled(3)).run(81, 120, 60, limit: 60) is not none
  var quiet = Stream(6)
  quiet.traffic.percent = 0
  expect Trial(quiet).run(100, 120, 60, limit: 60) is none
}

test "a trial shares out a reader's time as the stream does, even between equal backlogs" {
  // P0 and P4 are both sent 40 a second, so they tie for any message that's left over.
  var stream = Stream(6)
  stream.add_readers(1)
  stream.run(3)
  read_rate: ReadRate = each(20..301)
  var backlogs = Trial(copy stream).backlogs(), partitions = copy stream.partitions
  read(edit backlogs, stream.held_by(1), read_rate)
  reading.read_for_a_second(edit partitions, 1, read_rate)
  expect backlogs == partitions.map(lane => Int(lane.backlog()))
}
