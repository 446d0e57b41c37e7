// Decides which reader gets which partition. Like a real stream's coordinator, it evens out the
// number of partitions, and knows nothing of how busy they are.
import ./partition { ReaderId }

pub fn held_by(owners: [ReaderId?], reader: ReaderId) -> Size {
  owners.count(owner => owner == reader)
}

// Every partition belongs to a reader in the group, unless the group is empty.
pub spec fn is_complete(owners: [ReaderId?], readers: [ReaderId]) -> Bool {
  every owner in owners {
    if owner is some(reader) { readers.has(reader) } else { readers.is_empty() }
  }
}

spec fn is_even(owners: [ReaderId?], readers: [ReaderId]) -> Bool {
  every a in readers {
    every b in readers { held_by(owners, a) <= held_by(owners, b) + 1 }
  }
}

// Returns each partition's next owner, and moves as few partitions as it can.
pub fn assign(before: [ReaderId?], readers: [ReaderId]) -> List<ReaderId?> {
  claim result.size == before.size
  claim is_complete(result, readers)
  claim is_even(result, readers)
  claim if is_complete(before, readers) and is_even(before, readers) { result == before }

  var owners = adopt_orphans(before, readers)
  loop {
    fullest = readers.max_by(reader => held_by(owners, reader)) else return owners
    emptiest = readers.min_by(reader => held_by(owners, reader)) else return owners
    if held_by(owners, fullest) <= held_by(owners, emptiest) + 1 { return owners }
    moved = owners.find_last_where(owner => owner == fullest) else panic("it has at least two")
    owners[moved] = emptiest
  }
}

// Gives each partition whose reader has gone to whoever then has the fewest.
fn adopt_orphans(before: [ReaderId?], readers: [ReaderId]) -> List<ReaderId?> {
  claim result.size == before.size and is_complete(result, readers)
  claim if is_complete(before, readers) { result == before }

  var owners: List<ReaderId?> = before
  for index, owner in before {
    if owner is some(reader) and readers.has(reader) { continue }
    owners[index] = readers.min_by(reader => held_by(owners, reader))
  }

  owners
}

// Returns how many partitions would move if they were all dealt out afresh, like cards.
pub fn moves_if_dealt(before: [ReaderId?], readers: [ReaderId]) -> Size {
  if readers.is_empty() { return 0 }
  var moves: Size = 0
  for index, owner in before {
    if owner != readers[index % readers.size] { moves += 1 }
  }

  moves
}
