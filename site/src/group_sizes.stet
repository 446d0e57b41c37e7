// What each number of readers would do to the backlog, for the columns of the chart.
import ./forecast { outlook_seconds }
import ./stream { Stream, max_readers }

// Where the stream would stand after `outlook_seconds`, if it had this many readers from now on.
pub data Outcome { key readers: Size, backlog: Int, lost: Int }

pub fn outcomes_by_group_size(stream: Stream) -> List<Outcome> {
  List.filled_by(max_readers, index => outcome_with(copy stream, index + 1))
}

fn outcome_with(take stream: Stream, readers: Size) -> Outcome {
  lost_before = stream.lost()
  living = stream.living_readers()
  if readers > living.size {
    stream.add_readers(readers - living.size)
  } else {
    for newest in reverse living[readers..] { stream.stop(newest.id) }
  }

  stream.run(outlook_seconds)
  Outcome { readers, backlog: stream.backlog(), lost: stream.lost() - lost_before }
}
