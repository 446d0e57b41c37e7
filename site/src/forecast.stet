// Looks ahead by running a copy of the stream, on the assumption that nobody touches it.
import ./stream { Stream }

part proofs/forecast

// A loss that's further off than this isn't looked for.
pub const horizon_seconds = 900

// The backlog is always worked out at least this far ahead.
pub const outlook_seconds = 120

pub data Forecast {
  // For each partition, the seconds until it next loses a message.
  losses_in: List<Size?>,
  // The whole backlog after one second, after two, and so on.
  backlogs: List<Int> = [],
  // Whether nothing will ever be lost, even beyond the horizon.
  is_safe: Bool = false,
}

// It's optional so that a proof can speak of a tick that doesn't return, as when a count overflows.
fn ticked(take stream: Stream) -> Stream? {
  stream.tick()
  stream
}

// The stream as it will be once the clock has ticked this many times.
pub spec fn later(stream: Stream, seconds: Int) -> Stream? {
  if seconds <= 0 { return stream }
  ticked(try later(stream, seconds - 1))
}

spec fn loses_within(stream: Stream, index: Int, seconds: Int) -> Bool {
  later(stream, seconds) is some(then)
    and then.partitions.get(index)?.lost != stream.partitions.get(index)?.lost
}

spec fn Forecast.is_exact_for(self, stream: Stream) -> Bool {
  every index, loss in @losses_in {
    every ahead in 0..=@backlogs.size {
      loses_within(stream, index, ahead) == (loss is some(seconds) and seconds <= ahead)
    }
  }
}

spec fn never_loses(stream: Stream) -> Bool {
  every seconds: Size {
    if later(stream, seconds) is some(then) { then.has_same_losses(stream) }
  }
}

pub fn Forecast.new(take stream: Stream) -> Forecast {
  // As far ahead as it looked, each partition's countdown ends at the very second of its next loss.
  claim result.losses_in.size == old stream.partitions.size
  claim result.is_exact_for(old stream)

  // It only stops short of the horizon if it has found the first loss, or there will never be one.
  claim result.backlogs.size >= outlook_seconds
  claim result.backlogs.size == horizon_seconds
    or result.is_safe
    or any loss in result.losses_in { loss is not none }
  claim if result.is_safe { never_loses(old stream) }

  lost_before = stream.partitions.map(lane => lane.lost)
  var forecast = Forecast { losses_in: List.filled(lost_before.size, none) }
  for ahead in 1..horizon_seconds + 1 {
    invariant forecast.backlogs.size == ahead - 1 and not forecast.is_safe
    invariant identical(later(old stream, ahead - 1), some(stream))
    invariant forecast.losses_in.size == stream.partitions.size == lost_before.size
    invariant every index, lane in stream.partitions {
      if forecast.losses_in[index] is some(seconds) {
        seconds < ahead and lane.lost > lost_before[index]
      } else {
        lane.lost == lost_before[index]
      }
    }

    stream.tick()
    prove identical(later(old stream, ahead), some(stream))
    forecast.backlogs.push(stream.backlog())
    for index, lane in stream.partitions {
      if forecast.losses_in[index] is none and lane.lost > lost_before[index] {
        forecast.losses_in[index] = ahead
      }
    }

    if ahead < outlook_seconds or not forecast.is_decided(stream) { continue }
    if forecast.losses_in.any(loss => loss is not none) { break }
    if stream.is_keeping_up() {
      proof keeping_up_is_safe(old stream, stream, ahead)
      forecast.is_safe = true
      break
    }
  }

  forecast
}

// By now every pause and timeout is long over, so a partition that's keeping up always will.
// That's only tested, so neither the first loss nor `is_safe` rests on it.
fn Forecast.is_decided(self, stream: Stream) -> Bool {
  stream.indexes().all(index => {
    lane = stream.partitions[index]
    @losses_in[index] is not none or (lane.backlog() == 0 and lane.skipped() == 0)
  })
}

pub data Loss { partition: Size, seconds: Size }

pub fn Forecast.first_loss(self) -> Loss? {
  claim (result is none) == every loss in @losses_in { loss is none }
  claim if result is some(first) { @losses_in.get(first.partition) == some(some(first.seconds)) }

  claim every loss in @losses_in {
    if loss is some(other) { result is some(first) and first.seconds <= other }
  }

  seconds = try @losses_in.filter_map(loss => loss).min()
  Loss { partition: try @losses_in.find(seconds), seconds }
}

// Whether a partition's countdown has run out, and it's still losing messages.
pub fn Forecast.is_losing(self, stream: Stream, index: Size) -> Bool {
  @losses_in[index] == 1 and stream.partitions[index].has_just_lost
}

pub fn Forecast.clears_in(self) -> Int? { @backlogs.find(0).map(index => index + 1) }

// Returns how many more messages will have been lost by the horizon.
pub fn loss_ahead(take stream: Stream) -> Size {
  (lost_before, last_second) = (stream.lost(), stream.second + horizon_seconds)
  while stream.second < last_second and not stream.is_keeping_up() {
    stream.run(min(outlook_seconds, last_second - stream.second))
  }

  stream.lost() - lost_before
}
