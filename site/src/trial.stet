// A quick way to try a stream at many read rates and retentions.
//
// There can be nearly 4,000 plans, which is too many to run on the stream itself. But who reads
// what, and when, doesn't depend on those two settings, and a handover never changes a backlog. So
// a trial takes its readers from one real run, and after that only has to count messages.
import ./partition { Partition }
import ./settings { ReadRate, Retention }
import ./stream { Stream }
import ./unread { Unread }

// For each reader, the partitions that it reads in one second.
type Shift = List<List<Size>>

data Supply {
  inflow: Int,
  // `newest[n]` is how many of the messages that are kept now came in the last n seconds.
  newest: List<Int>,
  position: Size,
  end: Size,
  // A reader only goes forward in a trial, so this stays true of all that's ahead of it.
  never_read: Unread,
}

pub type Trial {
  supplies: List<Supply>,
  // There's one for each second until every pause and timeout is over. The last goes on for good.
  shifts: List<Shift>,
}

// After this many seconds, the backlog is 0 for good. If that's within the deadline, this many
// messages have been lost by the deadline, including skipped ones.
pub data TrialResult { seconds: Size, lost: Int }

pub fn Trial.new(take stream: Stream) -> Trial {
  supplies = stream.indexes().map(index => supply(stream.partitions[index], stream.inflow(index)))
  var shifts: List<Shift> = [shift(stream)]
  while stream.readers.any(reader => not reader.is_alive())
      or stream.partitions.any(lane => lane.pause_left > 0) {
    stream.tick()
    shifts.push(shift(stream))
  }

  Trial { supplies, shifts }
}

fn supply(lane: Partition, inflow: Size) -> Supply {
  var newest: List<Int> = [0]
  for age, batch in lane.batches { newest.push(newest[age] + batch.size) }
  Supply { inflow, newest, position: lane.position, end: lane.end, never_read: lane.never_read }
}

fn shift(stream: Stream) -> Shift {
  stream.readers.map(
    reader => stream.held_by(reader.id).filter(index => stream.is_being_read(index))
  )
}

// Returns how many messages the partition will hold once this many seconds have passed.
fn Supply.kept_after(self, seconds: Int, retention: Retention) -> Int {
  if seconds >= retention { return @inflow * retention }
  @inflow * seconds + @newest[min(retention - seconds, @newest.size - 1)]
}

fn Supply.end_after(self, seconds: Int) -> Int { @end + @inflow * seconds }

// Returns how many skipped messages expire unread by the deadline. No read rate changes that.
fn Trial.skipped_lost(self, retention: Retention, deadline: Size) -> Int {
  @supplies.sum(given => {
    oldest = given.end_after(deadline) - given.kept_after(deadline, retention)
    given.never_read.count(0, min(oldest, given.position))
  })
}

fn Trial.backlogs(self) -> List<Int> { @supplies.map(given => given.end - given.position) }

// Returns none unless, within `limit` seconds, the backlog is 0 and every partition has a reader
// that isn't sent too much. A limit beyond the deadline shows which longer deadlines could be met.
pub fn Trial.run(
  self,
  read_rate: ReadRate,
  retention: Retention,
  deadline: Size,
  limit: Size,
) -> TrialResult? {
  claim result?.seconds == @seconds_to_clear(read_rate, retention, limit)

  (seconds, lost) = try @clear_backlog(read_rate, retention, limit)

  // The backlog's losses end when it's gone, but skipped messages go on expiring after that.
  TrialResult { seconds, lost: lost + @skipped_lost(retention, deadline) }
}

// The time doesn't depend on the deadline, so one run speaks for every deadline up to its limit.
pub spec fn Trial.seconds_to_clear(
  self,
  read_rate: ReadRate,
  retention: Retention,
  limit: Size,
) -> Size? {
  (try @clear_backlog(read_rate, retention, limit)).0
}

// Returns how many seconds it takes, and how many of the backlog's messages are lost meanwhile.
fn Trial.clear_backlog(
  self,
  read_rate: ReadRate,
  retention: Retention,
  limit: Size,
) -> (Size, Int)? {
  loads = @shifts[@shifts.size - 1].map(held => held.sum(index => @supplies[index].inflow))
  if try loads.max() >= read_rate { return none }
  var backlogs = @backlogs(), lost = 0
  for second in 1..=limit {
    for index, given in @supplies { backlogs[index] += given.inflow }
    for held in @shifts[min(second, @shifts.size) - 1] { read(edit backlogs, held, read_rate) }
    for index, given in @supplies {
      kept = given.kept_after(second, retention)
      if backlogs[index] <= kept { continue }
      end = given.end_after(second)
      lost += given.never_read.count(end - backlogs[index], end - kept)
      backlogs[index] = kept
    }

    if second >= @shifts.size and backlogs.all(backlog => backlog == 0) { return (second, lost) }
  }

  none
}

// This shares a reader's time as `reading.read_for_a_second` does.
fn read(edit backlogs: List<Int>, held: [Size], read_rate: ReadRate) {
  // Most readers in most plans have one partition, and it's much quicker not to sort that.
  if held is [only] {
    backlogs[only] -= min(backlogs[only], read_rate)
    return
  }

  var left: Int = read_rate
  for done, index in held.sorted_by(index => backlogs[index]) {
    share = min(backlogs[index], left / (held.size - done))
    backlogs[index] -= share
    left -= share
  }
}
