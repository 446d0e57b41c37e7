// Lemmas that tie a count of messages, one by one, to the sizes of the gaps.
part of unread

spec fn overlap(gaps: [Gap], from: Int, to: Int) -> Int {
  gaps.sum(gap => max(min(to, gap.to) - max(from, gap.from), 0))
}

proof fn sizes_add_up(unread: Unread, from: Int, to: Int) {
  claim unread.among(from, to)
    == max(to - max(from, unread.rest), 0) + overlap(unread.gaps, from, to)
  decreases max(to - from, 0)

  if from < to {
    sizes_add_up(unread, from, to - 1)
    is_in_one_gap_at_most(unread.gaps, from, to - 1)
  }
}

proof fn is_in_one_gap_at_most(gaps: [Gap], from: Int, number: Int) {
  require from <= number
  require every later in 0..gaps.size {
    every earlier in 0..later { gaps[earlier].to <= gaps[later].from }
  }

  claim overlap(gaps, from, number + 1) - overlap(gaps, from, number)
    == Int(any gap in gaps { gap.from <= number < gap.to })

  if gaps.size > 0 { is_in_one_gap_at_most(gaps[..gaps.size - 1], from, number) }
}

// A count over any range drops by just what was taken out of that range.
pub proof fn count_after_removing(
  before: Unread,
  after: Unread,
  from: Int,
  to: Int,
  low: Int,
  high: Int,
) {
  require after.is_without(before, from, to) and low <= from
  claim after.among(low, high) == before.among(low, high) - before.among(from, min(to, high))
  decreases max(high - low, 0)

  if low < high { count_after_removing(before, after, from, to, low, high - 1) }
}

pub proof fn counts_join(unread: Unread, from: Int, middle: Int, to: Int) {
  require from <= middle <= to
  claim unread.among(from, to) == unread.among(from, middle) + unread.among(middle, to)
  decreases to - middle

  if middle < to { counts_join(unread, from, middle, to - 1) }
}
