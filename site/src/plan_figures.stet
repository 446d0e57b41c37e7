// The figures that the planner shows, which come from running a copy of the stream itself.
import ./forecast { later }
import ./stream { Stream }

// Where the stream will stand at a deadline, and how many more messages it will have lost.
pub data Figures {
  backlog: Int,
  lost: Int,
  // The second from which the backlog is 0 all the way to the deadline, if it's 0 there.
  gone_in: Size?,
}

spec fn backlog_after(stream: Stream, seconds: Int) -> Int? { later(stream, seconds)?.backlog() }

pub fn figures_at(take stream: Stream, deadline: Size) -> Figures {
  claim later(old stream, deadline) is some(then)
    and (result.backlog, result.lost) == (then.backlog(), then.lost() - old stream.lost())
  claim (result.gone_in is none) == (result.backlog > 0)
  claim if result.gone_in is some(first) {
    first <= deadline
      and (first == 0 or backlog_after(old stream, first - 1) != 0)
      and every seconds in first..deadline + 1 { backlog_after(old stream, seconds) == 0 }
  }

  lost_before = stream.lost()
  var backlogs: List<Int> = [stream.backlog()]
  for ahead in 1..deadline + 1 {
    invariant identical(later(old stream, ahead - 1), some(stream)) and backlogs.size == ahead
    invariant every seconds, backlog in backlogs { backlog_after(old stream, seconds) == backlog }

    stream.tick()
    prove identical(later(old stream, ahead), some(stream))
    backlogs.push(stream.backlog())
  }

  empty_from = if backlogs.find_last_where(backlog => backlog != 0) is some(last) {
    last + 1
  } else {
    0
  }

  Figures {
    backlog: stream.backlog(),
    lost: stream.lost() - lost_before,
    gone_in: if empty_from <= deadline { empty_from } else { none },
  }
}
