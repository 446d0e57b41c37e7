// Lemmas for the claim that no even assignment takes fewer moves.
part of assignment

spec fn is_member(owner: ReaderId?, readers: [ReaderId]) -> Bool {
  owner is some(reader) and readers.has(reader)
}

spec fn is_among_emptiest(owners: [ReaderId?], owner: ReaderId?, readers: [ReaderId]) -> Bool {
  every reader in readers { tally(owners, owner) <= tally(owners, reader) + 1 }
}

spec fn is_among_fullest(owners: [ReaderId?], owner: ReaderId?, readers: [ReaderId]) -> Bool {
  every reader in readers { tally(owners, owner) >= tally(owners, reader) - 1 }
}

// Partitions have only gone from the fullest readers to the emptiest. No reader has both given and
// taken, and none that has given is left with fewer than one that has taken.
spec fn is_thrifty(before: [ReaderId?], after: [ReaderId?], readers: [ReaderId]) -> Bool {
  before.size == after.size and every given in 0..before.size {
    if before[given] != after[given] {
      is_among_emptiest(after, after[given], readers)
        and if is_member(before[given], readers) {
          is_among_fullest(after, before[given], readers) and every taken in 0..before.size {
            if before[taken] != after[taken] {
              after[taken] != before[given]
                and tally(after, after[taken]) <= tally(after, before[given])
            }
          }
        }
    }
  }
}

proof fn evening_out_is_thrifty(
  before: [ReaderId?],
  owners: [ReaderId?],
  readers: [ReaderId],
  moved: Size,
  emptiest: ReaderId,
) {
  require is_thrifty(before, owners, readers) and moved < owners.size
  require readers.has(emptiest) and is_member(owners[moved], readers)
  require every reader in readers {
    tally(owners, emptiest) <= tally(owners, reader) <= tally(owners, owners[moved])
  }

  require tally(owners, owners[moved]) > tally(owners, emptiest) + 1
  claim is_thrifty(before, owners.with_item_at(moved, some(emptiest)), readers)
}

// Each partition's owner if it stayed put, and none if it moved.
spec fn stayers(before: [ReaderId?], after: [ReaderId?]) -> [ReaderId?] {
  range_list(0, min(before.size, after.size))
    .map(index => if before[index] == after[index] { after[index] } else { none })
}

proof fn tallies_add_up(owners: [ReaderId?], readers: [ReaderId]) {
  require are_distinct(readers)
  claim readers.sum(reader => tally(owners, reader))
    == owners.count(owner => is_member(owner, readers))

  if readers.last() is some(last) {
    rest = readers[..readers.size - 1]
    tallies_add_up(owners, rest)
  }
}

proof fn tally_is_at_most(some_of: [ReaderId?], all_of: [ReaderId?], reader: ReaderId) {
  require some_of.size == all_of.size
  claim if every index, owner in some_of { owner != reader or all_of[index] == reader } {
    tally(some_of, reader) <= tally(all_of, reader)
  }

  if some_of.size > 0 {
    tally_is_at_most(some_of[..some_of.size - 1], all_of[..all_of.size - 1], reader)
  }
}

proof fn what_stays_is_not_moved(before: [ReaderId?], after: [ReaderId?], readers: [ReaderId]) {
  require are_distinct(readers) and not readers.is_empty()
  require before.size == after.size and is_complete(after, readers)
  claim move_count(before, after)
    == before.size - readers.sum(reader => tally(stayers(before, after), reader))
  claim readers.sum(reader => tally(after, reader)) == after.size

  tallies_add_up(stayers(before, after), readers)
  tallies_add_up(after, readers)
}

proof fn took_nothing_if_fuller(
  before: [ReaderId?],
  after: [ReaderId?],
  readers: [ReaderId],
  giver: ReaderId,
  reader: ReaderId,
) {
  require is_thrifty(before, after, readers)
  require readers.has(giver) and tally(after, giver) < tally(before, giver)
  claim if tally(after, reader) > tally(after, giver) {
    tally(after, reader) <= tally(before, reader)
  }
}

// A rival can only let a giver keep one more by leaving another reader one fewer. That reader isn't
// a taker, so it has to give up one that it had kept.
proof fn thrift_takes_fewest_moves(
  before: [ReaderId?],
  ours: [ReaderId?],
  rival: [ReaderId?],
  readers: [ReaderId],
) {
  require are_distinct(readers) and is_thrifty(before, ours, readers) and rival.size == before.size
  require is_complete(ours, readers) and is_even(ours, readers)
  require is_complete(rival, readers) and is_even(rival, readers)
  claim move_count(before, ours) <= move_count(before, rival)

  if readers.is_empty() {
    prove ours == rival
    return
  }

  what_stays_is_not_moved(before, ours, readers)
  what_stays_is_not_moved(before, rival, readers)
  (we_keep, they_keep) = (stayers(before, ours), stayers(before, rival))
  prove every reader in readers {
    tally(they_keep, reader) <= min(tally(before, reader), tally(rival, reader))
  } by {
    tally_is_at_most(they_keep, before, reader)
    tally_is_at_most(they_keep, rival, reader)
  }

  prove every reader in readers {
    tally(we_keep, reader) >= min(tally(before, reader), tally(ours, reader))
  } by {
    tally_is_at_most(before, we_keep, reader)
    tally_is_at_most(ours, we_keep, reader)
  }

  spared = readers.first_where(
    reader => tally(ours, reader) < min(tally(before, reader), tally(rival, reader))
  )
  if spared is some(giver) {
    prove every reader in readers {
      tally(they_keep, reader) + tally(ours, reader)
        <= tally(we_keep, reader) + tally(rival, reader)
    } by {
      took_nothing_if_fuller(before, ours, readers, giver, reader)
      prove tally(rival, giver) <= tally(rival, reader) + 1
    }

    prove readers.sum(reader => tally(they_keep, reader) + tally(ours, reader))
      <= readers.sum(reader => tally(we_keep, reader) + tally(rival, reader))
  } else {
    sum_le(readers, reader => tally(they_keep, reader), reader => tally(we_keep, reader))
  }
}
