// A quick way to try a stream at many read rates and retentions.
//
// There can be nearly 4,000 plans, which is too many to run on the stream itself. But who reads
// what, and when, doesn't depend on those two settings, and a handover never changes a backlog. So
// a trial takes its readers from one real run, and after that only has to count messages.
import ./partition { Partition }
import ./settings { ReadRate, Retention }
import ./stream { Stream }

// For each reader, the partitions that it reads in one second.
type Shift = List<List<Size>>

// `newest[n]` is how many of the messages that are kept now came in the last n seconds.
data Supply { inflow: Int, newest: List<Int> }

data Waiting { backlog: Int, unread: Int }

pub type Trial {
  supplies: List<Supply>,
  waiting: List<Waiting>,
  // There's one for each second until every pause and timeout is over. The last goes on for good.
  shifts: List<Shift>,
}

// After this many seconds, the backlog is 0 for good.
pub data Recovery { seconds: Size, lost: Int }

pub fn Trial.new(take stream: Stream) -> Trial {
  supplies = stream.indexes().map(index => supply(stream.partitions[index], stream.inflow(index)))
  waiting =
    stream.partitions.map(lane => Waiting { backlog: lane.backlog(), unread: lane.unread() })
  var shifts: List<Shift> = [shift(stream)]
  while stream.readers.any(reader => not reader.is_alive())
      or stream.partitions.any(lane => lane.pause_left > 0) {
    stream.tick()
    shifts.push(shift(stream))
  }

  Trial { supplies, waiting, shifts }
}

fn supply(lane: Partition, inflow: Size) -> Supply {
  var newest: List<Int> = [0]
  for age, batch in lane.batches { newest.push(newest[age] + batch.size) }
  Supply { inflow, newest }
}

fn shift(stream: Stream) -> Shift {
  stream.readers.map(
    reader => stream.held_by(reader.id).filter(index => stream.is_being_read(index))
  )
}

// Returns how many messages the partition will hold once this many seconds have passed.
fn Supply.kept_after(self, seconds: Int, retention: Retention) -> Int {
  if seconds >= retention { return @inflow * retention }
  @inflow * seconds + @newest[min(retention - seconds, @newest.size - 1)]
}

// Returns none unless, by the deadline, the backlog is 0 and every partition has a reader that
// isn't sent too much.
pub fn Trial.run(self, read_rate: ReadRate, retention: Retention, deadline: Size) -> Recovery? {
  loads = @shifts[@shifts.size - 1].map(held => held.sum(index => @supplies[index].inflow))
  if try loads.max() >= read_rate { return none }
  var lanes = copy @waiting, lost = 0
  for second in 1..=deadline {
    for index, given in @supplies {
      lanes[index].backlog += given.inflow
      lanes[index].unread += given.inflow
    }

    for held in @shifts[min(second, @shifts.size) - 1] { read(edit lanes, held, read_rate) }
    for index, given in @supplies {
      edit lane = lanes[index]
      kept = given.kept_after(second, retention)
      lane.unread = min(lane.unread, lane.backlog)
      lost += max(lane.unread - kept, 0)
      lane.unread = min(lane.unread, kept)
      lane.backlog = min(lane.backlog, kept)
    }

    if second >= @shifts.size and lanes.all(lane => lane.backlog == 0) {
      return Recovery { seconds: second, lost }
    }
  }

  none
}

// This shares a reader's time as `reading.read_for_a_second` does.
fn read(edit lanes: List<Waiting>, held: [Size], read_rate: ReadRate) {
  // Most readers in most plans have one partition, and it's much quicker not to sort that.
  if held is [only] {
    lanes[only].backlog -= min(lanes[only].backlog, read_rate)
    return
  }

  var left: Int = read_rate
  for done, index in held.sorted_by(index => lanes[index].backlog) {
    share = min(lanes[index].backlog, left / (held.size - done))
    lanes[index].backlog -= share
    left -= share
  }
}
