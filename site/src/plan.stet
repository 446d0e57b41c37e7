// The changes that a recovery can be made of, and which mixes of them are allowed.
import ./advice
import ./command { Command }
import ./settings { ReadRate, Retention, max_read_rate, max_retention, read_rate_step }
import ./stream { PartitionCount, Stream, max_partitions }
import ./traffic { Key }

// The changes that the customer would accept.
pub data Allowed {
  splitting: Bool = true,
  reading_faster: Bool = true,
  keeping_longer: Bool = true,
  growing: Bool = true,
  adding_readers: Bool = true,
}

// The part of a plan that decides where messages go, and who reads them.
pub data Layout { splits: Bool, partitions: PartitionCount, new_readers: Size }

// A plan holds the settings to end up with, so whatever is already so isn't a change.
pub data Plan { layout: Layout, read_rate: ReadRate, retention: Retention }

// Returns the plan that changes nothing.
pub fn Plan.new(stream: Stream) -> Plan {
  Plan {
    layout: Layout { splits: false, partitions: stream.partitions.size, new_readers: 0 },
    read_rate: stream.settings.read_rate,
    retention: stream.settings.retention,
  }
}

pub fn layouts(stream: Stream, allowed: Allowed) -> List<Layout> {
  may_split = allowed.splitting and not overloaded_keys(stream).is_empty()
  may_add = allowed.adding_readers and advice.lone_source(stream) is none
  most_partitions = if allowed.growing { max_partitions } else { stream.partitions.size }
  var found = List<Layout>()
  for partitions in stream.partitions.size..most_partitions + 1 {
    room = if may_add { max(partitions - stream.living_readers().size, 0) } else { 0 }
    for new_readers in 0..room + 1 {
      found.push(Layout { splits: false, partitions, new_readers })
      if may_split { found.push(Layout { splits: true, partitions, new_readers }) }
    }
  }

  found
}

pub fn read_rates(stream: Stream, allowed: Allowed) -> List<ReadRate> {
  var rates: List<ReadRate> = [stream.settings.read_rate]
  if not allowed.reading_faster { return rates }
  for rate in stream.settings.read_rate + 1..max_read_rate + 1 {
    if rate % read_rate_step == 0 { rates.push(rate) }
  }

  rates
}

pub fn retentions(stream: Stream, allowed: Allowed) -> List<Retention> {
  now = stream.settings.retention
  if allowed.keeping_longer and now < max_retention { [now, max_retention] } else { [now] }
}

fn overloaded_keys(stream: Stream) -> List<Key> {
  Key.all.filter(sender => advice.is_overloaded(stream, sender))
}

pub fn Plan.keys_split(self, stream: Stream) -> List<Key> {
  if @layout.splits { overloaded_keys(stream) } else { [] }
}

// Returns the unsplit keys whose new messages would go to another partition.
pub fn Plan.keys_moved(self, stream: Stream) -> List<Key> {
  newly_split = @keys_split(stream)
  Key.all.filter(
    sender => not (stream.traffic.split.has(sender) or newly_split.has(sender))
      and sender.home(@layout.partitions) != sender.home(stream.partitions.size)
  )
}

// Returns the changes, in the order that they're made.
pub fn Plan.commands(self, stream: Stream) -> List<Command> {
  var commands = @keys_split(stream).map(sender => Command.split(sender, true))
  if @read_rate != stream.settings.read_rate { commands.push(:set_read_rate(@read_rate)) }
  if @retention != stream.settings.retention { commands.push(:set_retention(@retention)) }
  if @layout.partitions != stream.partitions.size { commands.push(:grow_to(@layout.partitions)) }
  if @layout.new_readers > 0 { commands.push(:add_readers(@layout.new_readers)) }
  commands
}

// Returns the stream as it would be after this plan's changes.
pub fn Plan.tried_on(self, take stream: Stream) -> Stream {
  for command in @commands(stream) { command.apply(edit stream) }
  stream
}
