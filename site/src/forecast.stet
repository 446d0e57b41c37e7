// Looks ahead by running a copy of the stream, on the assumption that nobody touches it.
import ./stream { Stream, max_readers }

// A loss that's further off than this isn't looked for.
pub const horizon_seconds = 900

// The backlog is always worked out at least this far ahead.
pub const outlook_seconds = 120

pub data Forecast {
  // For each partition, the seconds until it next loses a message.
  losses_in: List<Size?>,
  // The whole backlog after one second, after two, and so on.
  backlogs: List<Int> = [],
}

pub fn Forecast.new(take stream: Stream) -> Forecast {
  lost_before = stream.partitions.map(lane => lane.lost)
  var forecast = Forecast { losses_in: List.filled(lost_before.size, none) }
  for ahead in 1..=horizon_seconds {
    stream.tick()
    forecast.backlogs.push(stream.backlog())
    for index, lane in stream.partitions {
      if forecast.losses_in[index] is none and lane.lost > lost_before[index] {
        forecast.losses_in[index] = ahead
      }
    }

    if ahead >= outlook_seconds and forecast.is_decided(stream) { break }
  }

  forecast
}

// By now every pause and timeout is long over, so a partition that's keeping up always will.
fn Forecast.is_decided(self, stream: Stream) -> Bool {
  stream.indexes()
    .all(index => @losses_in[index] is not none or stream.partitions[index].backlog() == 0)
}

pub data Loss { partition: Size, seconds: Size }

pub fn Forecast.first_loss(self) -> Loss? {
  seconds = try @losses_in.filter_map(loss => loss).min()
  Loss { partition: try @losses_in.find(seconds), seconds }
}

// Whether a partition's countdown has run out, and it's still losing messages.
pub fn Forecast.is_losing(self, stream: Stream, index: Size) -> Bool {
  lane = stream.partitions[index]
  @losses_in[index] == 1 and lane.lost > 0 and lane.first_unread == lane.oldest
}

pub fn Forecast.clears_in(self) -> Int? { @backlogs.find(0).map(index => index + 1) }

// Where the stream would stand after `outlook_seconds`, if it had this many readers from now on.
pub data Outcome { key readers: Size, backlog: Int, lost: Int }

pub fn outcomes_by_group_size(stream: Stream) -> List<Outcome> {
  List.filled_by(max_readers, index => outcome_with(copy stream, index + 1))
}

fn outcome_with(take stream: Stream, readers: Size) -> Outcome {
  lost_before = stream.lost()
  living = stream.living_readers()
  if readers > living.size {
    stream.add_readers(readers - living.size)
  } else {
    for newest in reverse living[readers..] { stream.stop(newest.id) }
  }

  stream.run(outlook_seconds)
  Outcome { readers, backlog: stream.backlog(), lost: stream.lost() - lost_before }
}
