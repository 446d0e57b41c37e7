// Looks ahead by running a copy of the stream, on the assumption that nobody touches it.
import ./stream { Stream, max_readers }

part proofs/forecast

// A loss that's further off than this isn't looked for.
pub const horizon_seconds = 900

// The backlog is always worked out at least this far ahead.
pub const outlook_seconds = 120

pub data Forecast {
  // For each partition, the seconds until it next loses a message.
  losses_in: List<Size?>,
  // The whole backlog after one second, after two, and so on.
  backlogs: List<Int> = [],
  // Whether nothing will ever be lost, even beyond the horizon.
  is_safe: Bool = false,
}

// It's optional so that a proof can speak of a tick that doesn't return, as when a count overflows.
fn ticked(take stream: Stream) -> Stream? {
  stream.tick()
  stream
}

// The stream as it will be once the clock has ticked this many times.
spec fn later(stream: Stream, seconds: Int) -> Stream? {
  if seconds <= 0 { return stream }
  ticked(try later(stream, seconds - 1))
}

spec fn loses_within(stream: Stream, index: Int, seconds: Int) -> Bool {
  later(stream, seconds) is some(then)
    and then.partitions.get(index)?.lost != stream.partitions.get(index)?.lost
}

spec fn Forecast.is_exact_for(self, stream: Stream) -> Bool {
  every index, loss in @losses_in {
    every ahead in 0..=@backlogs.size {
      loses_within(stream, index, ahead) == (loss is some(seconds) and seconds <= ahead)
    }
  }
}

spec fn never_loses(stream: Stream) -> Bool {
  every seconds: Size {
    if later(stream, seconds) is some(then) { then.has_same_losses(stream) }
  }
}

pub fn Forecast.new(take stream: Stream) -> Forecast {
  // As far ahead as it looked, each partition's countdown ends at the very second of its next loss.
  claim result.losses_in.size == old stream.partitions.size
  claim result.is_exact_for(old stream)

  // It only stops short of the horizon if it has found the first loss, or there will never be one.
  claim result.backlogs.size >= outlook_seconds
  claim result.backlogs.size == horizon_seconds
    or result.is_safe
    or any loss in result.losses_in { loss is not none }
  claim if result.is_safe { never_loses(old stream) }

  lost_before = stream.partitions.map(lane => lane.lost)
  var forecast = Forecast { losses_in: List.filled(lost_before.size, none) }
  for ahead in 1..horizon_seconds + 1 {
    invariant forecast.backlogs.size == ahead - 1 and not forecast.is_safe
    invariant identical(later(old stream, ahead - 1), some(stream))
    invariant forecast.losses_in.size == stream.partitions.size == lost_before.size
    invariant every index, lane in stream.partitions {
      if forecast.losses_in[index] is some(seconds) {
        seconds < ahead and lane.lost > lost_before[index]
      } else {
        lane.lost == lost_before[index]
      }
    }

    stream.tick()
    prove identical(later(old stream, ahead), some(stream))
    forecast.backlogs.push(stream.backlog())
    for index, lane in stream.partitions {
      if forecast.losses_in[index] is none and lane.lost > lost_before[index] {
        forecast.losses_in[index] = ahead
      }
    }

    if ahead < outlook_seconds or not forecast.is_decided(stream) { continue }
    if forecast.losses_in.any(loss => loss is not none) { break }
    if stream.is_keeping_up() {
      proof keeping_up_is_safe(old stream, stream, ahead)
      forecast.is_safe = true
      break
    }
  }

  forecast
}

// By now every pause and timeout is long over, so a partition that's keeping up always will.
// That's only tested, so neither the first loss nor `is_safe` rests on it.
fn Forecast.is_decided(self, stream: Stream) -> Bool {
  stream.indexes().all(index => {
    lane = stream.partitions[index]
    @losses_in[index] is not none or (lane.backlog() == 0 and lane.skipped() == 0)
  })
}

pub data Loss { partition: Size, seconds: Size }

pub fn Forecast.first_loss(self) -> Loss? {
  claim (result is none) == every loss in @losses_in { loss is none }
  claim if result is some(first) { @losses_in.get(first.partition) == some(some(first.seconds)) }

  claim every loss in @losses_in {
    if loss is some(other) { result is some(first) and first.seconds <= other }
  }

  seconds = try @losses_in.filter_map(loss => loss).min()
  Loss { partition: try @losses_in.find(seconds), seconds }
}

// Whether a partition's countdown has run out, and it's still losing messages.
pub fn Forecast.is_losing(self, stream: Stream, index: Size) -> Bool {
  @losses_in[index] == 1 and stream.partitions[index].has_just_lost
}

pub fn Forecast.clears_in(self) -> Int? { @backlogs.find(0).map(index => index + 1) }

// Returns how many more messages will have been lost by the horizon.
pub fn loss_ahead(take stream: Stream) -> Size {
  (lost_before, last_second) = (stream.lost(), stream.second + horizon_seconds)
  while stream.second < last_second and not stream.is_keeping_up() {
    stream.run(min(outlook_seconds, last_second - stream.second))
  }

  stream.lost() - lost_before
}

// Where the stream would stand after `outlook_seconds`, if it had this many readers from now on.
pub data Outcome { key readers: Size, backlog: Int, lost: Int }

pub fn outcomes_by_group_size(stream: Stream) -> List<Outcome> {
  List.filled_by(max_readers, index => outcome_with(copy stream, index + 1))
}

fn outcome_with(take stream: Stream, readers: Size) -> Outcome {
  lost_before = stream.lost()
  living = stream.living_readers()
  if readers > living.size {
    stream.add_readers(readers - living.size)
  } else {
    for newest in reverse living[readers..] { stream.stop(newest.id) }
  }

  stream.run(outlook_seconds)
  Outcome { readers, backlog: stream.backlog(), lost: stream.lost() - lost_before }
}

// Where the stream will stand at a deadline, and how many more messages it will have lost.
pub data Figures {
  backlog: Int,
  lost: Int,
  // The second from which the backlog is 0 all the way to the deadline, if it's 0 there.
  gone_in: Size?,
}

spec fn backlog_after(stream: Stream, seconds: Int) -> Int? { later(stream, seconds)?.backlog() }

pub fn figures_at(take stream: Stream, deadline: Size) -> Figures {
  claim later(old stream, deadline) is some(then)
    and (result.backlog, result.lost) == (then.backlog(), then.lost() - old stream.lost())
  claim (result.gone_in is none) == (result.backlog > 0)
  claim if result.gone_in is some(first) {
    first <= deadline
      and (first == 0 or backlog_after(old stream, first - 1) != 0)
      and every seconds in first..deadline + 1 { backlog_after(old stream, seconds) == 0 }
  }

  lost_before = stream.lost()
  var backlogs: List<Int> = [stream.backlog()]
  for ahead in 1..deadline + 1 {
    invariant identical(later(old stream, ahead - 1), some(stream)) and backlogs.size == ahead
    invariant every seconds, backlog in backlogs { backlog_after(old stream, seconds) == backlog }

    stream.tick()
    prove identical(later(old stream, ahead), some(stream))
    backlogs.push(stream.backlog())
  }

  empty_from = if backlogs.find_last_where(backlog => backlog != 0) is some(last) {
    last + 1
  } else {
    0
  }

  Figures {
    backlog: stream.backlog(),
    lost: stream.lost() - lost_before,
    gone_in: if empty_from <= deadline { empty_from } else { none },
  }
}
