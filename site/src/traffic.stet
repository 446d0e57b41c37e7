// Who sends messages, how many, and which partition each one goes to.
part proofs/traffic

// A key names a customer. All of a key's messages go to one partition, which keeps them in order.
pub table Key | usual_rate: Size {
  acme        | 24
  birch       | 18
  cobalt      | 22
  dune        | 12
  ember       | 20
  fjord       | 26
  grove       | 16
  harbor      | 14
  iris        | 22
  juno        | 16
  kite        | 20
  lumen       | 10
}

pub const min_level = 0
pub const max_level = 400
pub const min_flood_rate = 20
pub const max_flood_rate = 400

// A level is a percentage of the keys' usual rates.
pub type Level = Int where min_level <= it <= max_level
pub type FloodRate = Int where min_flood_rate <= it <= max_flood_rate

// A key can be flooded with extra messages, or split, which deals its messages to every partition.
pub data Traffic {
  percent: Level = 100,
  flood_rate: FloodRate = 120,
  flooded: Set<Key> = Set(),
  split: Set<Key> = Set(),
}

// One key's messages within a batch.
pub data Run { sender: Key, size: Size }

// The messages that reach one partition in one second, in the order that they're read.
pub type Batch { pub readonly runs: List<Run>, pub readonly size: Size }
  claim @size == @runs.sum(run => run.size)

pub fn Batch.new(take runs: List<Run>) -> Batch {
  size = runs.sum(run => run.size)
  Batch { runs, size }
}

// Returns how many of the batch's last `count` messages are one key's.
pub fn Batch.count_among_last(self, count: Int, sender: Key) -> Int {
  var left = count, found = 0
  for run in reverse @runs {
    taken = min(left, run.size)
    left -= taken
    if run.sender == sender { found += taken }
  }

  found
}

// Returns how many messages a key sends each second.
pub fn Traffic.rate(self, sender: Key) -> Size {
  flood = if @flooded.has(sender) { @flood_rate } else { 0 }
  sender.usual_rate * @percent / 100 + flood
}

pub fn Traffic.total_rate(self) -> Int { Key.all.sum(sender => @rate(sender)) }

// A real stream hashes the key. Here its place in the list stands in for the hash.
pub fn Key.home(self, partition_count: Size) -> Size {
  require partition_count > 0

  Int(self) % partition_count
}

// Returns how many of a key's messages go to one partition each second.
pub fn Traffic.rate_into(self, sender: Key, partition: Size, partition_count: Size) -> Size {
  require partition < partition_count
  claim result == share(self, sender, partition, partition_count)

  rate = @rate(sender)
  places_from_home = (partition - sender.home(partition_count)).floor_mod(partition_count)
  if not @split.has(sender) {
    return if places_from_home == 0 { rate } else { 0 }
  }

  rate / partition_count + (if places_from_home < rate % partition_count { 1 } else { 0 })
}

pub fn Traffic.batch(self, partition: Size, partition_count: Size) -> Batch {
  require partition < partition_count
  claim result.size == @sent_into(partition, partition_count)

  runs = Key.all.map(sender => Run { sender, size: @rate_into(sender, partition, partition_count) })
  prove runs.filter(run => run.size > 0).sum(run => run.size) == runs.sum(run => run.size)
  Batch(runs.filter(run => run.size > 0))
}

// Returns what reaches each partition in one second.
pub fn Traffic.batches(self, partition_count: Size) -> List<Batch> {
  // Every message that's sent reaches exactly one partition.
  claim if partition_count > 0 {
    result.sum(batch => batch.size) == Key.all.sum(sender => @rate(sender))
  }

  batches = List.filled_by(partition_count, partition => @batch(partition, partition_count))
  proof if partition_count > 0 { all_shares_add_up(self, batches) }
  batches
}

pub spec fn Traffic.sent_into(self, partition: Int, partition_count: Int) -> Int {
  Key.all.sum(sender => share(self, sender, partition, partition_count))
}

// A key's messages go to its home, or if it's split, they're dealt like cards from there.
spec fn share(traffic: Traffic, sender: Key, partition: Int, partition_count: Int) -> Int {
  if partition_count <= 0 { return 0 }
  (rate, home) = (traffic.rate(sender), Int(sender) % partition_count)
  if not traffic.split.has(sender) {
    return if partition == home { rate } else { 0 }
  }

  place = if partition >= home { partition - home } else { partition + partition_count - home }
  rate / partition_count + (if place < rate % partition_count { 1 } else { 0 })
}
