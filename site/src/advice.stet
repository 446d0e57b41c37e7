// Works out why there's a backlog, and what would help.
import ./command { Command }
import ./forecast { Forecast }
import ./measures {
  full_reader, has_most_with_own_reader, is_source_with_own_reader, is_too_much, lone_majority,
  lone_source, overloaded_keys,
}
import ./partition { ReaderId }
import ./settings { ReadRate, max_retention, read_rate_step }
import ./stream { Stream, max_partitions }
import ./traffic { Key }

pub type Finding =
  | keeping_up
  | catching_up
  | no_readers
  | dead_reader(ReaderId)
  | too_few_readers(fullest: ReaderId)
  // Both losses are counted as far as the forecast's horizon, and more may follow.
  | catching_up_too_late(lost: Int, lost_with_more: Int)
  | overloaded_key(Key)
  | too_few_partitions(busiest: Size)
  | slow_readers(busiest: Size)
  | one_partition_behind(Size)

pub data Advice { finding: Finding, remedy: Command? = none }

spec fn asks_for_readers(advice: Advice) -> Bool {
  advice.remedy is some(:add_readers(_))
    or advice.finding is :no_readers | :too_few_readers(_) | :catching_up_too_late(_, _)
}

// One reader, with nothing else to do, would never get ahead of this partition.
spec fn outruns_a_reader(stream: Stream, index: Size) -> Bool {
  index < stream.partitions.size and stream.inflow(index) >= stream.settings.read_rate
}

// Each of these findings tells the user that more readers won't clear a partition.
spec fn is_fair_to_readers(finding: Finding, stream: Stream) -> Bool {
  match finding {
    :overloaded_key(sender) => outruns_a_reader(stream, sender.home(stream.partitions.size))
    :too_few_partitions(index) | :slow_readers(index) => outruns_a_reader(stream, index)
    else => true
  }
}

// Every partition has a living reader that isn't sent too much.
spec fn has_time_to_spare(stream: Stream) -> Bool {
  not stream.readers.is_empty()
    and every index in 0..stream.partitions.size { not outruns_a_reader(stream, index) }
    and every reader in stream.readers {
      stream.load_on(reader.id) < stream.settings.read_rate
        and (reader.is_alive() or stream.held_by(reader.id).is_empty())
    }
}

// Keeping messages for 5:00 loses fewer, and only the skipped ones, which no retention saves.
spec fn is_worth_keeping_longer(stream: Stream) -> Bool {
  lost = forecast.loss_ahead(Command.set_retention(300).tried_on(copy stream))
  stream.settings.retention < 300
    and lost < forecast.loss_ahead(copy stream)
    and lost <= stream.skipped()
}

// `outlook` is the stream's forecast, which the page has already worked out for the countdown.
pub fn advise(stream: Stream, outlook: Forecast) -> Advice {
  claim every index in 0..stream.partitions.size {
    if is_source_with_own_reader(stream, index) { not asks_for_readers(result) }
  }

  // With a smaller majority there, they're advised only if more of them would lose less.
  claim every index in 0..stream.partitions.size {
    if has_most_with_own_reader(stream, index) and asks_for_readers(result) {
      not is_least_loss(stream, loss_after_adding(stream, 0))
    }
  }

  // They aren't advised for a flood that one reader can't match, however small its backlog is yet.
  claim every index in 0..stream.partitions.size {
    if outruns_a_reader(stream, index) { stream.readers.is_empty() or not asks_for_readers(result) }
  }

  // While a dead reader holds a partition, the advice says so, and asks for nothing.
  claim every reader in stream.readers {
    if not reader.is_alive() and not stream.held_by(reader.id).is_empty() {
      result.finding is :dead_reader(_) and result.remedy is none
    }
  }

  claim result.remedy is not some(:skip(_))

  // Messages are kept longer just when that saves all that weren't skipped, however many were.
  claim if result.remedy is some(:set_retention(seconds)) {
    seconds == 300 and has_time_to_spare(stream) and is_worth_keeping_longer(stream)
  }

  claim if outlook.first_loss() is not none
      and stream.backlog() > 0
      and has_time_to_spare(stream)
      and is_worth_keeping_longer(stream) {
    result.remedy == :set_retention(300)
  }

  // Nobody is told to pay for a reader that would sit idle.
  claim if result.remedy is some(:add_readers(count)) {
    1 <= count and stream.living_readers().size + count <= stream.partitions.size
  }

  // Nobody is told just to wait for a loss that more readers would make smaller.
  claim if outlook.first_loss() is not none and result == Advice { finding: :catching_up } {
    is_least_loss(stream, loss_after_adding(stream, 0))
  }

  // Nor are they left without a remedy for one, unless the backlog comes from a single partition.
  claim if result.finding is :one_partition_behind(index) and result.remedy is none {
    is_source_with_own_reader(stream, index) or is_least_loss(stream, loss_after_adding(stream, 0))
  }

  // Nor are they put off with a reason that isn't true.
  claim is_fair_to_readers(result.finding, stream)
  claim if result.finding is :dead_reader(id) {
    stream.readers.any(reader => reader.id == id and not reader.is_alive())
  }

  claim if result.finding is :keeping_up { stream.backlog() == 0 }
  claim if result.finding is :one_partition_behind(index) {
    index < stream.partitions.size and has_most_with_own_reader(stream, index)
  }

  if stream.readers.is_empty() {
    return Advice { finding: :no_readers, remedy: :add_readers(readers_needed(stream) else 1) }
  }

  dead = stream.readers.first_where(
    reader => not reader.is_alive() and not stream.held_by(reader.id).is_empty()
  )
  if dead is some(reader) { return Advice { finding: :dead_reader(reader.id) } }
  if advise_on_full_partition(stream) is some(advice) { return advice }

  // From here on, one reader could keep up with any one partition. What's left is to keep messages
  // longer, to add readers, or to wait.
  majority = lone_majority(stream)
  waiting = Advice { finding: finding_without_readers(stream, majority) }
  is_backlog_at_risk = stream.backlog() > 0 and outlook.first_loss() is not none
  if is_backlog_at_risk and should_keep_longer(stream) {
    return Advice { ..waiting, remedy: :set_retention(max_retention) }
  }

  if lone_source(stream) is not none { return waiting }

  // Another reader can't help a partition that has its own. So while one has most of the backlog,
  // it's trial runs alone that decide whether more would help the rest.
  if advise_on_full_reader(stream) is some(advice) {
    return if majority is none or would_more_readers_lose_less(stream) { advice } else { waiting }
  }

  if majority is none and not is_backlog_at_risk { return waiting }
  advise_on_late_recovery(stream) else waiting
}

fn finding_without_readers(stream: Stream, majority: Size?) -> Finding {
  if majority is some(index) { return :one_partition_behind(index) }
  if stream.backlog() == 0 { :keeping_up } else { :catching_up }
}

// A backlog that's shrinking can still lose its oldest messages, unless they're kept for longer.
// It's enough if only skipped ones are then lost, since a loss that's beyond the horizon gets its
// own advice later. While any reader is full, that would only put the loss off.
fn should_keep_longer(stream: Stream) -> Bool {
  if full_reader(stream) is not none or stream.settings.retention == max_retention { return false }
  lost = forecast.loss_ahead(Command.set_retention(max_retention).tried_on(copy stream))

  // Every skipped message expires within the horizon, so any more than that many is another's loss.
  lost <= stream.skipped() and lost < forecast.loss_ahead(copy stream)
}

fn advise_on_full_reader(stream: Stream) -> Advice? {
  reader = try full_reader(stream)
  Advice { finding: :too_few_readers(reader), remedy: :add_readers(try readers_needed(stream)) }
}

fn loss_after_adding(stream: Stream, readers: Size) -> Size {
  forecast.loss_ahead(Command.add_readers(readers).tried_on(copy stream))
}

// Readers beyond this many would have no partition.
fn room_for_readers(stream: Stream) -> Int { stream.partitions.size - stream.living_readers().size }

spec fn is_least_loss(stream: Stream, lost: Int) -> Bool {
  every count in 1..=room_for_readers(stream) { lost <= loss_after_adding(stream, count) }
}

fn would_more_readers_lose_less(stream: Stream) -> Bool {
  claim result == not is_least_loss(stream, loss_after_adding(stream, 0))

  lost = loss_after_adding(stream, 0)
  if lost == 0 { return false }
  for count in 1..room_for_readers(stream) + 1 {
    if loss_after_adding(stream, count) < lost { return true }
  }

  false
}

// Readers that have time to spare can still be too few to reach the oldest messages before they
// expire. This asks for the fewest new ones that lose the least, if any would lose less.
fn advise_on_late_recovery(stream: Stream) -> Advice? {
  claim if result is some(advice) {
    advice.remedy is some(:add_readers(count))
      and advice.finding
        == :catching_up_too_late(loss_after_adding(stream, 0), loss_after_adding(stream, count))
      and 1 <= count <= room_for_readers(stream)
      and is_least_loss(stream, loss_after_adding(stream, count))
      and every fewer in 0..count {
        loss_after_adding(stream, fewer) > loss_after_adding(stream, count)
      }
  } else {
    is_least_loss(stream, loss_after_adding(stream, 0))
  }

  lost = loss_after_adding(stream, 0)
  var best: Size = 0, least = lost
  for count in 1..room_for_readers(stream) + 1 {
    invariant best < count and least == loss_after_adding(stream, best)
    invariant every tried in 0..count {
      least <= loss_after_adding(stream, tried)
        and (tried >= best or least < loss_after_adding(stream, tried))
    }

    if least == 0 { break }
    lost_with_more = loss_after_adding(stream, count)
    if lost_with_more < least { (best, least) = (count, lost_with_more) }
  }

  if best == 0 { return none }
  Advice { finding: :catching_up_too_late(lost, least), remedy: :add_readers(best) }
}

// No number of readers helps a partition that's too much for one of them.
fn advise_on_full_partition(stream: Stream) -> Advice? {
  claim if result is some(advice) {
    not asks_for_readers(advice)
      and advice.finding is :overloaded_key(_) | :too_few_partitions(_) | :slow_readers(_)
      and is_fair_to_readers(advice.finding, stream)
  } else {
    every index in 0..stream.partitions.size { not outruns_a_reader(stream, index) }
  }

  busiest = try stream.indexes().max_by(index => stream.inflow(index))
  if not is_too_much(stream, stream.inflow(busiest)) { return none }
  could_be_spread = not is_too_much(stream, stream.traffic.total_rate() / max_partitions)
  overloaded = overloaded_keys(stream)
  if could_be_spread and overloaded.max_by(sender => stream.traffic.rate(sender)) is some(hottest) {
    return Advice { finding: :overloaded_key(hottest), remedy: :split(hottest, true) }
  }

  if partitions_needed(stream) is some(count) {
    return Advice { finding: :too_few_partitions(busiest), remedy: :grow_to(count) }
  }

  fast_enough = ReadRate.of((stream.inflow(busiest) / read_rate_step + 1) * read_rate_step)
  Advice {
    finding: :slow_readers(busiest),
    remedy: fast_enough.map(rate => Command.set_read_rate(rate)),
  }
}

// Returns the fewest new readers that leave every reader with time to spare.
fn readers_needed(stream: Stream) -> Size? {
  claim if result is some(count) {
    1 <= count and stream.living_readers().size + count <= stream.partitions.size
  }

  for count in 1..=room_for_readers(stream) {
    if full_reader(Command.add_readers(count).tried_on(copy stream)) is none { return count }
  }

  none
}

// Returns the fewest partitions, more than there are now, with which none is too much for a reader.
fn partitions_needed(stream: Stream) -> Size? {
  for count in stream.partitions.size + 1..=max_partitions {
    inflows = List.filled_by(count, index => stream.traffic.batch(index, count).size)
    if not inflows.any(inflow => is_too_much(stream, inflow)) { return count }
  }

  none
}
