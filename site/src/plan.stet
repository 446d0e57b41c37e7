// The changes that a recovery can be made of, and which mixes of them are allowed.
import ./command { Command }
import ./measures { is_source_with_own_reader, lone_source, overloaded_keys }
import ./settings { ReadRate, Retention, max_read_rate, max_retention, read_rate_step }
import ./stream { PartitionCount, Stream, max_partitions }
import ./traffic { Key }

// The changes that the customer would accept.
pub data Allowed {
  splitting: Bool = true,
  reading_faster: Bool = true,
  keeping_longer: Bool = true,
  growing: Bool = true,
  adding_readers: Bool = true,
}

// The part of a plan that decides where messages go, and who reads them.
pub data Layout { splits: Bool, partitions: PartitionCount, new_readers: Size }

// A plan holds the settings to end up with, so whatever is already so isn't a change.
pub data Plan { layout: Layout, read_rate: ReadRate, retention: Retention }

// Returns the plan that changes nothing.
pub fn Plan.new(stream: Stream) -> Plan {
  Plan {
    layout: Layout { splits: false, partitions: stream.partitions.size, new_readers: 0 },
    read_rate: stream.settings.read_rate,
    retention: stream.settings.retention,
  }
}

pub spec fn Allowed.permits(self, plan: Plan, stream: Stream) -> Bool {
  @permits_layout(plan.layout, stream)
    and @permits_read_rate(plan.read_rate, stream)
    and @permits_retention(plan.retention, stream)
}

pub spec fn Allowed.permits_layout(self, layout: Layout, stream: Stream) -> Bool {
  now = stream.partitions.size
  is_lone = any index in 0..now { is_source_with_own_reader(stream, index) }
  has_room = stream.living_readers().size + layout.new_readers <= layout.partitions
  (not layout.splits or (@splitting and not overloaded_keys(stream).is_empty()))
    and (layout.partitions == now or (@growing and layout.partitions > now))
    and (layout.new_readers == 0 or (@adding_readers and has_room and not is_lone))
}

pub spec fn Allowed.permits_read_rate(self, rate: ReadRate, stream: Stream) -> Bool {
  now = stream.settings.read_rate
  rate == now or (@reading_faster and rate > now and rate % 10 == 0)
}

pub spec fn Allowed.permits_retention(self, retention: Retention, stream: Stream) -> Bool {
  retention == stream.settings.retention or (@keeping_longer and retention == 300)
}

pub fn layouts(stream: Stream, allowed: Allowed) -> List<Layout> {
  claim every layout: Layout { result.has(layout) == allowed.permits_layout(layout, stream) }

  may_split = allowed.splitting and not overloaded_keys(stream).is_empty()
  may_add = allowed.adding_readers and lone_source(stream) is none
  most_partitions = if allowed.growing { max_partitions } else { stream.partitions.size }
  var found = List<Layout>()
  for partitions in stream.partitions.size..most_partitions + 1 {
    room = if may_add { max(partitions - stream.living_readers().size, 0) } else { 0 }
    for new_readers in 0..room + 1 {
      invariant every layout: Layout {
        is_done = (layout.partitions, layout.new_readers) < (partitions, new_readers)
        found.has(layout) == (allowed.permits_layout(layout, stream) and is_done)
      }

      found.push(Layout { splits: false, partitions, new_readers })
      if may_split { found.push(Layout { splits: true, partitions, new_readers }) }
    }
  }

  found
}

// Returns the layout at each allowed read rate and retention.
pub fn plans_with(layout: Layout, stream: Stream, allowed: Allowed) -> List<Plan> {
  claim every plan: Plan {
    result.has(plan)
      == (plan.layout == layout
        and allowed.permits_read_rate(plan.read_rate, stream)
        and allowed.permits_retention(plan.retention, stream))
  }

  kept = retentions(stream, allowed)
  read_rates(stream, allowed)
    .flat_map(read_rate => kept.map(retention => Plan { layout, read_rate, retention }))
}

fn read_rates(stream: Stream, allowed: Allowed) -> List<ReadRate> {
  claim every rate: ReadRate { result.has(rate) == allowed.permits_read_rate(rate, stream) }

  var rates: List<ReadRate> = [stream.settings.read_rate]
  if not allowed.reading_faster { return rates }
  for rate in stream.settings.read_rate + 1..max_read_rate + 1 {
    if rate % read_rate_step == 0 { rates.push(rate) }
  }

  rates
}

fn retentions(stream: Stream, allowed: Allowed) -> List<Retention> {
  claim every kept: Retention { result.has(kept) == allowed.permits_retention(kept, stream) }

  now = stream.settings.retention
  if allowed.keeping_longer and now < max_retention { [now, max_retention] } else { [now] }
}

pub fn Plan.keys_split(self, stream: Stream) -> List<Key> {
  if @layout.splits { overloaded_keys(stream) } else { [] }
}

// Returns the unsplit keys whose new messages would go to another partition.
pub fn Plan.keys_moved(self, stream: Stream) -> List<Key> {
  newly_split = @keys_split(stream)
  Key.all.filter(
    sender => not (stream.traffic.split.has(sender) or newly_split.has(sender))
      and sender.home(@layout.partitions) != sender.home(stream.partitions.size)
  )
}

// Returns the changes, in the order that they're made.
pub fn Plan.commands(self, stream: Stream) -> List<Command> {
  claim every change in result { change is not :skip(_) }
  claim if @layout.new_readers == 0 {
    every change in result {
      change is :split(_, _) | :set_read_rate(_) | :set_retention(_) | :grow_to(_)
    }
  }

  var commands = @keys_split(stream).map(sender => Command.split(sender, true))
  if @read_rate != stream.settings.read_rate { commands.push(:set_read_rate(@read_rate)) }
  if @retention != stream.settings.retention { commands.push(:set_retention(@retention)) }
  if @layout.partitions != stream.partitions.size { commands.push(:grow_to(@layout.partitions)) }
  if @layout.new_readers > 0 { commands.push(:add_readers(@layout.new_readers)) }
  commands
}

// Returns the stream as it would be after this plan's changes.
pub fn Plan.tried_on(self, take stream: Stream) -> Stream {
  claim if @layout.new_readers == 0 {
    every reader in result.readers { (old stream).readers.has(reader) }
  }

  command.all_tried_on(@commands(stream), stream)
}
