// Decides which reader gets which partition. Like a real stream's coordinator, it evens out the
// number of partitions, and knows nothing of how busy they are.
import ./partition { ReaderId }

part proofs/assignment

pub fn held_by(owners: [ReaderId?], reader: ReaderId) -> Size {
  owners.count(owner => owner == reader)
}

// Every partition belongs to a reader in the group, unless the group is empty.
pub spec fn is_complete(owners: [ReaderId?], readers: [ReaderId]) -> Bool {
  every owner in owners {
    if owner is some(reader) { readers.has(reader) } else { readers.is_empty() }
  }
}

// The claims count for themselves, so that a slip in `held_by` can't fool them.
spec fn tally(owners: [ReaderId?], owner: ReaderId?) -> Int {
  owners.count(other => other == owner)
}

spec fn is_even(owners: [ReaderId?], readers: [ReaderId]) -> Bool {
  every a in readers {
    every b in readers { tally(owners, a) <= tally(owners, b) + 1 }
  }
}

pub spec fn are_distinct(readers: [ReaderId]) -> Bool {
  every later in 0..readers.size {
    every earlier in 0..later { readers[earlier] != readers[later] }
  }
}

spec fn move_count(before: [ReaderId?], after: [ReaderId?]) -> Int {
  range_list(0, before.size).count(index => before.get(index) != after.get(index))
}

// The new assignment is even, and no even one takes fewer moves.
pub spec fn is_best_after(before: [ReaderId?], after: [ReaderId?], readers: [ReaderId]) -> Bool {
  is_even(after, readers) and every rival: List<ReaderId?> {
    if rival.size == before.size and is_complete(rival, readers) and is_even(rival, readers) {
      move_count(before, after) <= move_count(before, rival)
    }
  }
}

// Returns each partition's next owner, and moves as few partitions as it can.
pub fn assign(before: [ReaderId?], readers: [ReaderId]) -> List<ReaderId?> {
  proved require are_distinct(readers)
  claim result.size == before.size
  claim is_complete(result, readers)
  claim is_even(result, readers)
  claim if is_complete(before, readers) and is_even(before, readers) { result == before }
  claim every rival: List<ReaderId?> {
    if rival.size == before.size and is_complete(rival, readers) and is_even(rival, readers) {
      move_count(before, result) <= move_count(before, rival)
    }
  } by {
    thrift_takes_fewest_moves(before, result, rival, readers)
  }

  var owners = adopt_orphans(before, readers)
  loop {
    invariant is_thrifty(before, owners, readers)

    fullest = readers.max_by(reader => held_by(owners, reader)) else return owners
    emptiest = readers.min_by(reader => held_by(owners, reader)) else return owners
    if held_by(owners, fullest) <= held_by(owners, emptiest) + 1 { return owners }
    moved = owners.find_last_where(owner => owner == fullest) else panic("it has at least two")
    proof evening_out_is_thrifty(before, owners, readers, moved, emptiest)
    owners[moved] = emptiest
  }
}

// Gives each partition whose reader has gone to whoever then has the fewest.
fn adopt_orphans(before: [ReaderId?], readers: [ReaderId]) -> List<ReaderId?> {
  claim result.size == before.size and is_complete(result, readers)
  claim if is_complete(before, readers) { result == before }
  claim is_thrifty(before, result, readers)

  var owners: List<ReaderId?> = before
  for index, owner in before {
    invariant every at in 0..before.size {
      owners[at] == before[at]
        or (at < index
          and not is_member(before[at], readers)
          and is_among_emptiest(owners, owners[at], readers))
    }

    if owner is some(reader) and readers.has(reader) { continue }
    owners[index] = readers.min_by(reader => held_by(owners, reader))
  }

  owners
}

// Returns how many partitions would move if they were all dealt out afresh, like cards.
pub fn moves_if_dealt(before: [ReaderId?], readers: [ReaderId]) -> Size {
  if readers.is_empty() { return 0 }
  var moves: Size = 0
  for index, owner in before {
    if owner != readers[index % readers.size] { moves += 1 }
  }

  moves
}
