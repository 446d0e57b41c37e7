// The numbers of a partition's messages that are yet to be read or lost, including those to come.
//
// That's usually all from some number on. But a reader that skips ahead leaves a gap behind it, and
// a rewind can land in the middle of that, so there can be any number of gaps.

part proofs/unread

// The messages from `from` up to, but not including, `to`.
data Gap { from: Size, to: Size }

pub type Unread {
  gaps: List<Gap> = [],
  // No message from this one on has been read or lost.
  pub readonly rest: Size = 0,
}
  claim every gap in @gaps { gap.from < gap.to <= @rest }
  claim every later in 0..@gaps.size {
    every earlier in 0..later { @gaps[earlier].to <= @gaps[later].from }
  }

pub fn Unread.new() -> Unread { Unread {} }

pub spec fn Unread.has(self, number: Int) -> Bool {
  number >= @rest or any gap in @gaps { gap.from <= number < gap.to }
}

pub spec fn Unread.among(self, from: Int, to: Int) -> Int {
  range_list(from, to).count(number => @has(number))
}

pub spec fn Unread.is_without(self, before: Unread, from: Int, to: Int) -> Bool {
  every number: Int {
    @has(number) == (before.has(number) and not from <= number < to)
  }
}

// Returns how many are unread from `from` up to, but not including, `to`.
pub fn Unread.count(self, from: Size, to: Size) -> Size {
  claim result == @among(from, to) by { sizes_add_up(self, from, to) }

  max(to - max(from, @rest), 0) + @gaps.sum(gap => max(min(to, gap.to) - max(from, gap.from), 0))
}

// Takes out those from `from` up to `to`, as they're read or expire. Returns how many there were.
pub fn Unread.remove(edit self, from: Size, to: Size) -> Size {
  claim result == (old self).among(from, to)
  claim @is_without(old self, from, to)

  if to <= from { return 0 }
  removed = @count(from, to)
  if not @gaps.is_empty() { @gaps = without(@gaps, from, to) }
  if @rest < from { @gaps.push(Gap { from: @rest, to: from }) }
  @rest = max(@rest, to)
  removed
}

fn without(gaps: [Gap], from: Size, to: Size) -> List<Gap> {
  var left = List<Gap>()
  for gap in gaps {
    if gap.from < from { left.push(Gap { from: gap.from, to: min(gap.to, from) }) }
    if gap.to > to { left.push(Gap { from: max(gap.from, to), to: gap.to }) }
  }

  left
}
