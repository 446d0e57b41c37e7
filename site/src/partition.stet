// One ordered lane of messages, and how far its reader has got.
//
// Messages are numbered from 0 as they arrive, and each position is the number of a message:
//
//     oldest          saved      position            end
//       |-- done with --|- unsaved -|---- backlog ----|
//
// Which of them have ever been read is kept apart, since a position can move without reading.
import ./traffic { Batch, Key }
import ./unread { Unread }

pub type ReaderId = Int

// A partition that changes hands, is rewound or is skipped, isn't read for this long.
pub const pause_seconds = 3

pub type Partition {
  // There's a batch for each second, newest first, so a batch's index is its age.
  pub readonly batches: List<Batch> = [],
  pub readonly reader: ReaderId? = none,
  pub readonly pause_left: Size = 0,
  pub readonly oldest: Size = 0,
  pub readonly saved: Size = 0,
  pub readonly position: Size = 0,
  pub readonly end: Size = 0,
  pub readonly never_read: Unread = Unread(),
  pub readonly delivered: Size = 0,
  pub readonly repeated: Size = 0,
  pub readonly lost: Size = 0,
  // Whether any message expired unread in the second that has just ended.
  pub readonly has_just_lost: Bool = false,
}
  // The saved position may be older than the oldest message, since messages expire regardless.
  claim max(@oldest, @saved) <= @position <= @end and @never_read.rest <= @end
  claim @end - @oldest == @batches.sum(batch => batch.size)
  // Every message that ever arrived has been read, has been lost, or is still waiting.
  claim @end == @delivered + @lost + @never_read.among(@oldest, @end)
  // Whoever reads next after a pause, or after a time with no reader, starts from what was saved.
  claim if @pause_left > 0 or @reader is none { @position == max(@saved, @oldest) }

pub fn Partition.new() -> Partition { Partition {} }

// Returns how many messages the reader has ahead of it, including those that it will repeat.
pub fn Partition.backlog(self) -> Size { @end - @position }

pub fn Partition.unread(self) -> Size { @end - @delivered - @lost }

// Returns how many unread messages are behind the reader, where only a rewind would reach them.
pub fn Partition.skipped(self) -> Size { @never_read.count(@oldest, @position) }

pub spec fn Partition.reads(self) -> Int { @delivered + @repeated }

// No message has arrived, been read, expired or been lost since it was `before`.
pub spec fn Partition.has_same_messages(self, before: Partition) -> Bool {
  identical(@batches, before.batches)
    and identical(@never_read, before.never_read)
    and (@oldest, @end) == (before.oldest, before.end)
    and (@delivered, @repeated, @lost) == (before.delivered, before.repeated, before.lost)
    and @has_just_lost == before.has_just_lost
}

// The same goes for every partition, and any that's new has never had a message.
pub spec fn have_same_messages(before: [Partition], after: [Partition]) -> Bool {
  before.size <= after.size and every index, lane in after {
    if index < before.size { lane.has_same_messages(before[index]) } else { lane.end == 0 }
  }
}

pub proof fn same_messages_same_loss(before: [Partition], after: [Partition]) {
  require have_same_messages(before, after)
  claim after.sum(lane => lane.lost) == before.sum(lane => lane.lost)

  if after.size > 0 {
    same_messages_same_loss(before[..min(before.size, after.size - 1)], after[..after.size - 1])
  }
}

// A second has gone by, in which `arrival` came. Just the batches of the last `retention` seconds
// are left, and what's newly lost is each dropped message that still hadn't been read.
pub spec fn Partition.is_a_second_older(
  self,
  before: Partition,
  arrival: Batch,
  retention: Size,
) -> Bool {
  read_to = before.position + (@reads() - before.reads())
  @batches == ([arrival] + before.batches)[..min(retention, before.batches.size + 1)]
    and @end == before.end + arrival.size
    and @lost - before.lost == range_list(before.oldest, @oldest)
      .count(n => before.never_read.has(n) and not before.position <= n < read_to)
    and @has_just_lost == (@lost > before.lost)
}

pub spec fn Partition.is_after_arrival(self, before: Partition, batch: Batch) -> Bool {
  @batches == [batch] + before.batches
    and @end == before.end + batch.size
    and (@reader, @pause_left, @saved) == (before.reader, before.pause_left, before.saved)
    and (@oldest, @position) == (before.oldest, before.position)
    and identical(@never_read, before.never_read)
    and (@delivered, @repeated, @lost) == (before.delivered, before.repeated, before.lost)
}

pub spec fn Partition.is_after_aging(self, before: Partition, retention: Size) -> Bool {
  @batches == before.batches[..min(retention, before.batches.size)]
    and @lost - before.lost
      == range_list(before.oldest, @oldest).count(n => before.never_read.has(n))
    and @has_just_lost == (@lost > before.lost)
    and @position == max(before.position, @oldest)
    and @never_read.is_without(before.never_read, before.oldest, @oldest)
    and @pause_left == max(before.pause_left - 1, 0)
    and (@reader, @saved, @end) == (before.reader, before.saved, before.end)
    and (@delivered, @repeated) == (before.delivered, before.repeated)
}

pub fn Partition.append(edit self, take batch: Batch) {
  claim @unread() == old @unread() + batch.size and @lost == old @lost

  @end += batch.size
  @batches.insert(0, batch)
}

// Reads up to `limit` messages in order. Anyone but the partition's own reader gets nothing.
pub fn Partition.consume(edit self, reader: ReaderId, limit: Size) {
  spec is_allowed = old @reader == reader and old @pause_left == 0
  claim if not is_allowed { identical(self, old self) }
  claim if is_allowed { @position == min(old @position + limit, @end) }
  claim @repeated - old @repeated
    == range_list(old @position, @position).count(n => not (old @never_read).has(n))
  claim @never_read.is_without(old @never_read, old @position, @position) and @lost == old @lost

  if @reader != reader or @pause_left > 0 { return }
  count = min(limit, @backlog())
  first_reads = @never_read.remove(@position, @position + count)
  proof unread.count_after_removing(
    old @never_read,
    @never_read,
    @position,
    @position + count,
    @oldest,
    @end,
  )
  @position += count
  @delivered += first_reads
  @repeated += count - first_reads
}

pub fn Partition.save(edit self) { @saved = @position }

pub fn Partition.count_down_pause(edit self) {
  if @pause_left > 0 { @pause_left -= 1 }
}

// Drops the messages that have been kept for `retention` seconds.
pub fn Partition.expire(edit self, retention: Size) {
  claim @batches == (old @batches)[..min(retention, old @batches.size)]

  // What's lost is each dropped message that nobody had read, and no other.
  claim @lost - old @lost == range_list(old @oldest, @oldest).count(n => (old @never_read).has(n))

  @has_just_lost = false
  if @batches.size <= retention { return }
  dropped = @batches[retention..].sum(batch => batch.size)
  newly_lost = @never_read.remove(@oldest, @oldest + dropped)
  proof unread.count_after_removing(
    old @never_read,
    @never_read,
    @oldest,
    @oldest + dropped,
    @oldest,
    @end,
  )
  proof unread.counts_join(@never_read, @oldest, @oldest + dropped, @end)
  @oldest += dropped
  @batches.truncate(retention)
  @position = max(@position, @oldest)
  @lost += newly_lost
  @has_just_lost = newly_lost > 0
}

// Forgets the progress that wasn't saved, as a reader does when it dies.
pub fn Partition.return_to_saved(edit self) { @position = max(@saved, @oldest) }

// Takes the partition from whoever has it, and gives it to `reader`, or to nobody.
pub fn Partition.hand_over(edit self, reader: ReaderId?) {
  claim @reader == reader and @saved == old @saved and @position == max(@saved, @oldest)

  @return_to_saved()
  @reader = reader
  @pause_left = if reader is none { 0 } else { pause_seconds }
}

// Returns how many whole seconds of arrivals come after a position.
fn Partition.seconds_after(self, position: Size) -> Size {
  var first: Int = @end
  for age, batch in @batches {
    first -= batch.size
    if first < position { return age }
  }

  @batches.size
}

// Moves the saved position back over `seconds` of arrivals, or as many as are still kept, and
// restarts the reader from there.
pub fn Partition.rewind(edit self, seconds: Size) {
  // A rewind never skips a message, and never brings a lost one back.
  claim @saved == @position <= old @position
  claim @lost == old @lost and identical(@never_read, old @never_read) and @reader == old @reader

  @hand_over(@reader)
  batch_count = min(@seconds_after(@position) + seconds, @batches.size)
  first = @end - @batches[..batch_count].sum(batch => batch.size)
  @position = min(@position, first)
  @saved = @position
}

// Moves the saved position to just after the newest message, and restarts the reader from there.
// Nothing is deleted or read, so what nobody had read is still lost when it expires.
pub fn Partition.skip(edit self) {
  (@saved, @position) = (@end, @end)
  @hand_over(@reader)
}

// Returns how much of the backlog is one key's.
pub fn Partition.backlog_from(self, sender: Key) -> Int {
  var left: Int = @backlog(), found = 0
  for batch in @batches {
    if left <= 0 { break }
    found += batch.count_among_last(left, sender)
    left -= batch.size
  }

  found
}
