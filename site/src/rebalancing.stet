// Hands partitions from one reader to the next.
import ./assignment
import ./happening { Move, Rebalance }
import ./partition { Partition, ReaderId, have_same_messages }

// This is the rule for where a new reader starts: from the last save, or from the oldest message if
// that has expired. The last save is the place that the last reader had reached, if it could save.
// Both positions are judged by the partition as it `was`, so a handover can't move the saved one to
// suit itself.
pub spec fn is_handed_over(
  was: Partition,
  now: Partition,
  could_save: Bool,
  rebalances: Int,
) -> Bool {
  last_saved = if could_save { was.position } else { was.saved }

  // A reader that passes the partition on in the same second saves the place that it was given.
  now.position == max(last_saved, was.oldest)
    and (now.saved == last_saved or (rebalances > 1 and now.saved == now.position))
}

// Shares the partitions among `members`. A reader that's able to saves before it lets go of a
// partition, so that nothing is repeated.
pub fn rebalance(
  edit partitions: List<Partition>,
  members: [ReaderId],
  able_to_save: [ReaderId],
  pauses_all: Bool,
) -> Rebalance {
  proved require assignment.are_distinct(members)
  claim partitions.size == old partitions.size
  claim have_same_messages(old partitions, partitions)

  // A partition is either left alone or handed over, and nobody saves on a dead reader's behalf.
  claim every index, now in partitions {
    was = (old partitions)[index]
    could_save = was.reader is some(id) and able_to_save.has(id)
    identical(now, was) or is_handed_over(was, now, could_save, rebalances: 1)
  }

  claim partitions.map(lane => lane.reader)
    == assignment.assign((old partitions).map(lane => lane.reader), members)
  claim every lane in partitions {
    if lane.reader is some(id) { members.has(id) } else { members.is_empty() }
  }

  before = partitions.map(lane => lane.reader)
  owners = assignment.assign(before, members)
  for index, owner in owners {
    edit lane = partitions[index]
    if lane.reader == owner and not pauses_all { continue }
    if lane.reader is some(id) and able_to_save.has(id) { lane.save() }
    lane.hand_over(owner)
  }

  prove every index, lane in partitions { lane.reader == owners[index] }
  report(before, owners, members, pauses_all)
}

// Returns what a change of owners comes to, whether it took one rebalance or several.
pub fn report(
  before: [ReaderId?],
  after: [ReaderId?],
  members: [ReaderId],
  pauses_all: Bool,
) -> Rebalance {
  var moves = List<Move>()
  for index, owner in after {
    if owner is some(to) and before[index] != to { moves.push(Move { partition: index, to }) }
  }

  // A partition that has no reader isn't paused.
  paused = if pauses_all { after.count(owner => owner is not none) } else { moves.size }
  Rebalance { moves, paused, moves_if_dealt: assignment.moves_if_dealt(before, members) }
}
