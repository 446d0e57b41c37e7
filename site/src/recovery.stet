// Finds the best plan for clearing the backlog by a deadline.
import ./measures
import ./plan { Allowed, Layout, Plan }
import ./stream { Stream }
import ./trial { Trial, TrialResult }

pub table Deadline | seconds: Size {
  one_minute       | 60
  two_minutes      | 120
  five_minutes     | 300
  ten_minutes      | 600
  fifteen_minutes  | 900
}

pub type Answer = best(Plan) | none_works(shortest_longer: Deadline?)

// A plan that works for some deadline, even if it's longer than the chosen one.
data Candidate { plan: Plan, run: TrialResult }

// How long a plan's trial run takes to clear the backlog, if it works for the longest deadline.
spec fn seconds_taken(stream: Stream, tried: Plan) -> Size? {
  trial_of(stream, tried.layout).seconds_to_clear(tried.read_rate, tried.retention, limit: 900)
}

spec fn works(stream: Stream, allowed: Allowed, tried: Plan, deadline: Deadline) -> Bool {
  allowed.permits(tried, stream)
    and seconds_taken(stream, tried) is some(seconds)
    and seconds <= deadline.seconds
}

spec fn can_be_met(stream: Stream, allowed: Allowed, deadline: Deadline) -> Bool {
  any tried: Plan { works(stream, allowed, tried, deadline) }
}

spec fn lost_by(stream: Stream, tried: Plan, deadline: Deadline) -> Int {
  run = trial_of(stream, tried.layout)
    .run(tried.read_rate, tried.retention, deadline.seconds, limit: 900)
  run?.lost else 0
}

spec fn is_better(stream: Stream, a: Plan, b: Plan, deadline: Deadline) -> Bool {
  (lost_a, lost_b) = (lost_by(stream, a, deadline), lost_by(stream, b, deadline))
  if lost_a != lost_b { return lost_a < lost_b }
  if a.read_rate != b.read_rate { return a.read_rate < b.read_rate }
  if a.layout.splits != b.layout.splits { return b.layout.splits }
  if a.layout.partitions != b.layout.partitions { return a.layout.partitions < b.layout.partitions }
  if a.layout.new_readers != b.layout.new_readers {
    return a.layout.new_readers < b.layout.new_readers
  }

  a.retention < b.retention
}

pub fn answer(stream: Stream, allowed: Allowed, deadline: Deadline) -> Answer {
  claim if result is :best(best) {
    works(stream, allowed, best, deadline) and every rival: Plan {
      if works(stream, allowed, rival, deadline) { not is_better(stream, rival, best, deadline) }
    }
  }

  claim if result is :none_works(longer) {
    not can_be_met(stream, allowed, deadline) and every other: Deadline {
      can_be_met(stream, allowed, other)
        == (longer is some(first) and first.seconds <= other.seconds)
    }
  }

  // Nobody is sold readers for a backlog that comes from one partition that has a living one.
  claim every index in 0..stream.partitions.size {
    if measures.is_source_with_own_reader(stream, index) and result is :best(best) {
      if best.tried_on(stream) returns after {
        every reader in after.readers { stream.readers.has(reader) }
      }
    }
  }

  found = candidates(stream, allowed, deadline)
  prove every tried: Plan {
    if allowed.permits(tried, stream) and seconds_taken(stream, tried) is some(seconds) {
      run = TrialResult { seconds, lost: lost_by(stream, tried, deadline) }
      found.has(Candidate { plan: tried, run })
    }
  }

  in_time = found.filter(candidate => candidate.run.seconds <= deadline.seconds)
  if in_time.min_by(rank) is some(best) { return :best(best.plan) }
  :none_works(
    Deadline.all.first_where(
      longer => found.any(candidate => candidate.run.seconds <= longer.seconds)
    )
  )
}

fn rank(candidate: Candidate) -> (Int, Int, Bool, Int, Int, Int) {
  Plan { layout, read_rate, retention } = candidate.plan
  (candidate.run.lost, read_rate, layout.splits, layout.partitions, layout.new_readers, retention)
}

spec fn matches_its_trial(stream: Stream, candidate: Candidate, deadline: Deadline) -> Bool {
  seconds_taken(stream, candidate.plan) == candidate.run.seconds
    and lost_by(stream, candidate.plan, deadline) == candidate.run.lost
}

// Tries every allowed plan. None is skipped as hopeless, since more of a change isn't always
// better: another reader costs a pause, and another partition can put two busy keys together.
fn candidates(stream: Stream, allowed: Allowed, deadline: Deadline) -> List<Candidate> {
  claim every candidate: Candidate {
    result.has(candidate)
      == (allowed.permits(candidate.plan, stream)
        and matches_its_trial(stream, candidate, deadline))
  }

  layouts = plan.layouts(stream, allowed)
  var found = List<Candidate>()
  for done, layout in layouts {
    invariant every candidate: Candidate {
      is_done = layouts[..done].has(candidate.plan.layout)
      found.has(candidate)
        == (is_done
          and allowed.permits(candidate.plan, stream)
          and matches_its_trial(stream, candidate, deadline))
    }

    found.append(
      candidates_among(stream, layout, plan.plans_with(layout, stream, allowed), deadline)
    )
  }

  found
}

// Plans that have the same layout can share a trial.
fn candidates_among(
  stream: Stream,
  layout: Layout,
  plans: [Plan],
  deadline: Deadline,
) -> List<Candidate> {
  proved require every mix in plans { mix.layout == layout }
  claim every candidate: Candidate {
    result.has(candidate)
      == (plans.has(candidate.plan) and matches_its_trial(stream, candidate, deadline))
  }

  tried = trial_of(stream, layout)
  longest = Deadline.fifteen_minutes.seconds
  var found = List<Candidate>()
  for mix in plans {
    run = tried.run(mix.read_rate, mix.retention, deadline.seconds, limit: longest) else continue
    found.push(Candidate { plan: mix, run })
  }

  found
}

fn trial_of(stream: Stream, layout: Layout) -> Trial {
  Trial(Plan { ..Plan(stream), layout }.tried_on(copy stream))
}
