import random
import ./helpers { Wait, played, pressed, settled }
import ./stream { PartitionCount }

test "flooding a key twice is the same as flooding it once" {
  flooded = Command.flood(:acme, true).tried_on(Command.flood(:acme, true).tried_on(settled(3)))
  expect flooded.inflow(0) == 160
  expect Command.flood(:acme, false).tried_on(flooded).inflow(0) == 40
}

test "after any session, a reader reads all that it can and no more" (
  session: List<(Command, Wait)>,
) {
  before = played(session)
  var after = copy before
  after.tick()
  for reader in before.readers {
    var available = 0, reads = 0
    for index in before.held_by(reader.id) {
      (was, now) = (before.partitions[index], after.partitions[index])
      if reader.is_alive() and was.pause_left == 0 {
        available += was.backlog() + before.inflow(index)
      }

      reads += now.delivered + now.repeated - was.delivered - was.repeated
    }

    expect reads == min(available, before.settings.read_rate)
  }
}

// A model of the whole stream that follows every message. All that it takes from the real one is
// the settings, the keys' rates, who is assigned each partition, and where a rewind lands.
data Message { sent_at: Int, reads: Int = 0 }

data Lane {
  messages: List<Message> = [],
  owner: ReaderId? = none,
  paused_through: Int = 0,
  expired: Int = 0,
  saved: Int = 0,
  next: Int = 0,
}

data Member { id: ReaderId, killed_at: Int? = none }
data Model { lanes: List<Lane>, members: List<Member> = [], joins: Int = 0, now: Int = 0 }

fn Lane.restart(edit self, now: Int) {
  @next = max(@saved, @expired)
  @paused_through = now + 3
}

fn Model.living(self) -> List<ReaderId?> {
  @members.filter(member => member.killed_at is none).map(member => some(member.id))
}

fn Model.rebalance(edit self, real: Stream, leaving: ReaderId? = none) {
  living = @living()
  @members.retain(member => member.killed_at is none and leaving != member.id)
  for index in 0..@lanes.size {
    edit lane = @lanes[index]
    if lane.owner == real.partitions[index].reader and not real.settings.pauses_all { continue }
    if living.has(lane.owner) { lane.saved = lane.next }
    lane.owner = real.partitions[index].reader
    lane.restart(@now)
  }
}

fn Model.follow(edit self, command: Command, before: Stream, real: Stream) {
  match command {
    // Each reader joins in its own rebalance.
    :add_readers(count) => for joined in 1..=min(count, 10 - @living().size) {
      @joins += 1
      @members.push(Member { id: @joins })
      @rebalance(pressed(copy before, joined))
    }
    :stop(id) if @living().has(id) => @rebalance(real, leaving: id)
    :kill(id) if @living().has(id) => {
      for edit member in @members {
        if member.id == id { member.killed_at = @now }
      }

      for edit lane in @lanes {
        if lane.owner == id { lane.next = max(lane.saved, lane.expired) }
      }
    }
    :grow_to(count) if @lanes.size < count <= 8 => {
      @lanes.grow_by(count - @lanes.size, Lane {})
      @rebalance(real)
    }
    // How far a rewind goes is modeled in partition.tests.
    :rewind(_, only) => for index in 0..@lanes.size {
      if only is not none and only != index { continue }
      @lanes[index].saved = real.partitions[index].saved
      @lanes[index].restart(@now)
    }
    :skip(only) => for index in 0..@lanes.size {
      edit lane = @lanes[index]
      if (only is not none and only != index) or lane.next == lane.messages.size { continue }
      lane.saved = lane.messages.size
      lane.restart(@now)
    }
    else => {}
  }
}

// A reader takes one message from each of its partitions in turn, starting with the longest.
fn Model.read(edit self, reader: ReaderId?, rate: Int) {
  var queue = Deque<Int>(), left = rate
  indexes = List.filled_by(@lanes.size, index => Int(index))
  for index in indexes.sorted_by(at => @lanes[at].messages.size - @lanes[at].next) {
    if @lanes[index].owner == reader and @lanes[index].paused_through < @now {
      queue.push_front(index)
    }
  }

  while left > 0 and queue.pop_front() is some(index) {
    edit lane = @lanes[index]
    if lane.next == lane.messages.size { continue }
    lane.messages[lane.next].reads += 1
    lane.next += 1
    left -= 1
    queue.push_back(index)
  }
}

fn Model.tick(edit self, real: Stream) {
  @now += 1
  for place, sender in Key.all {
    for sent in 0..real.traffic.rate(sender) {
      turn = if real.traffic.split.has(sender) { place + sent } else { place }
      @lanes[turn % @lanes.size].messages.push(Message { sent_at: @now })
    }
  }

  living = @living()
  for reader in living { @read(reader, real.settings.read_rate) }
  for edit lane in @lanes {
    if living.has(lane.owner) and @now % real.settings.save_interval == 0 { lane.saved = lane.next }
    while lane.messages.get(lane.expired) is some(oldest)
        and @now - oldest.sent_at >= real.settings.retention {
      lane.expired += 1
    }

    lane.next = max(lane.next, lane.expired)
  }

  if @members.any(member => member.killed_at == @now - 6) { @rebalance(real) }
}

fn Model.expect_same_positions(self, real: Stream) {
  expect real.readers.map(reader => reader.id) == @members.map(member => member.id)
  expect real.partitions.map(lane => (lane.reader, Int(lane.saved), Int(lane.position)))
    == @lanes.map(lane => (lane.owner, lane.saved, lane.next))
}

fn Model.expect_same_totals(self, real: Stream) {
  expect real.lost()
    == @lanes.sum(lane => lane.messages[..lane.expired].count(message => message.reads == 0))
  expect real.repeated()
    == @lanes.sum(lane => lane.messages.sum(message => max(message.reads - 1, 0)))
  expect real.backlog() == @lanes.sum(lane => lane.messages.size - lane.next)
}

fn expect_to_match_the_model(partition_count: PartitionCount, session: [(Command, Wait)]) {
  var real = Stream(partition_count), model = Model { lanes: List.filled(partition_count, Lane {}) }
  opening: List<(Command, Wait)> = [(:set_retention(30), 20), (:add_readers(3), 5)]
  for (command, seconds) in opening + session {
    before = copy real
    command.apply(edit real)
    model.follow(command, before, real)
    model.expect_same_positions(real)
    var run_at_once = copy real
    run_at_once.run(seconds)
    for _ in 0..seconds {
      real.tick()
      model.tick(real)
      model.expect_same_positions(real)
    }

    model.expect_same_totals(real)
    expect run_at_once == real
  }
}

test "the whole stream matches a model that follows every message" (
  partition_count: PartitionCount,
  session: List<(Command, Wait)>,
) {
  set_time_limit(120s)
  expect_to_match_the_model(partition_count, session)
}

test "the stream matches the model when skips, rewinds and handovers come close together" (
  seed: u32,
) {
  set_time_limit(120s)
  var rng = random.new(seed), session: List<(Command, Wait)> = [(:flood(:acme, true), 10)]
  for _ in 0..12 {
    only: Size? = if rng.below(2) == 0 { none } else { rng.below(3) }
    command: Command = match rng.below(8) {
      0..=2 => :skip(only)
      3 | 4 => :rewind(rng.below(30), only)
      5 => :kill(1 + rng.below(5))
      6 => :stop(1 + rng.below(5))
      else => :add_readers(1)
    }

    session.push((command, rng.below(10)))
  }

  expect_to_match_the_model(3, session)
}
