// Finds the best plan for clearing the backlog by a deadline.
import ./plan { Allowed, Layout, Plan }
import ./stream { Stream }
import ./trial { Trial }

pub table Deadline | seconds: Size {
  one_minute       | 60
  two_minutes      | 120
  five_minutes     | 300
  ten_minutes      | 600
  fifteen_minutes  | 900
}

pub type Answer = best(Plan) | none_works(shortest_longer: Deadline?)

// A plan that works for any deadline of at least `seconds`. It loses no more after that.
data Candidate { plan: Plan, seconds: Size, lost: Int }

pub fn answer(stream: Stream, allowed: Allowed, deadline: Deadline) -> Answer {
  found = candidates(stream, allowed)
  in_time = found.filter(candidate => candidate.seconds <= deadline.seconds)
  if in_time.min_by(rank) is some(best) { return :best(best.plan) }
  :none_works(
    Deadline.all.first_where(longer => found.any(candidate => candidate.seconds <= longer.seconds))
  )
}

fn rank(candidate: Candidate) -> (Int, Int, Bool, Int, Int, Int) {
  Plan { layout, read_rate, retention } = candidate.plan
  (candidate.lost, read_rate, layout.splits, layout.partitions, layout.new_readers, retention)
}

// Tries every allowed plan. None is skipped as hopeless, since more of a change isn't always
// better: another reader costs a pause, and another partition can put two busy keys together.
fn candidates(stream: Stream, allowed: Allowed) -> List<Candidate> {
  (read_rates, retentions) = (plan.read_rates(stream, allowed), plan.retentions(stream, allowed))
  var found = List<Candidate>()
  for layout in plan.layouts(stream, allowed) {
    tried = trial_of(stream, layout)
    for read_rate in read_rates {
      for retention in retentions {
        recovery = tried.run(read_rate, retention, Deadline.fifteen_minutes.seconds) else continue
        found.push(Candidate {
          plan: Plan { layout, read_rate, retention },
          seconds: recovery.seconds,
          lost: recovery.lost,
        })
      }
    }
  }

  found
}

fn trial_of(stream: Stream, layout: Layout) -> Trial {
  Trial(Plan { ..Plan(stream), layout }.tried_on(copy stream))
}
