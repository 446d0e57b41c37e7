import random
import ./forecast { Forecast }
import ./helpers {
  Wait, advice_for, after_random_surge, after_surge, backlogs, busiest_inflow, loads, lost_later,
  opened, played, settled, words_for,
}
import ./traffic { Traffic }

fn after(readers: Size, commands: [Command]) -> Advice {
  var stream = settled(readers)
  for command in commands { command.apply(edit stream) }
  stream.run(5)
  advice_for(stream)
}

expect after(3, []) == Advice { finding: :keeping_up }
expect after(0, []) == Advice { finding: :no_readers, remedy: :add_readers(3) }
expect after(1, []) == Advice { finding: :too_few_readers(1), remedy: :add_readers(2) }
expect after(3, [:kill(2)]) == Advice { finding: :dead_reader(2) }
expect after(7, [:kill(7)]) == Advice { finding: :keeping_up }
expect after(3, [:rewind(20, none)]) == Advice { finding: :catching_up }
expect after(6, [:rewind(20, 4)]) == Advice { finding: :one_partition_behind(4) }

test "an overloaded key is to be split, however many readers there are" {
  expect after(each(1..11), [:flood(:juno, true)])
    == Advice { finding: :overloaded_key(:juno), remedy: :split(:juno, true) }
}

test "a flood that one reader could handle does call for a reader" {
  expect after(3, [:set_flood_rate(40), :flood(:acme, true)]).remedy == :add_readers(1)
}

test "a partition that's sent exactly what a reader can read is full" {
  expect after(6, [:set_flood_rate(60), :flood(:acme, true)]).finding == :overloaded_key(:acme)
  expect after(6, [:set_flood_rate(59), :flood(:acme, true)]).finding == :keeping_up
}

test "readers aren't advised for a lone partition's backlog, even while another reader is full" {
  // Of five readers, only reader 1 has two partitions, which send it 76 a second.
  expect after(5, [:set_read_rate(60)]).remedy == :add_readers(1)
  expect after(5, [:set_read_rate(60), :rewind(20, 2)])
    == Advice { finding: :one_partition_behind(2) }
}

test "even traffic that's too heavy calls for partitions, and then for faster readers" {
  var stream = Stream(2)
  stream.add_readers(2)
  expect advice_for(stream) == Advice { finding: :too_few_partitions(0), remedy: :grow_to(3) }
  expect after(6, [:set_traffic(400)])
    == Advice { finding: :slow_readers(2), remedy: :set_read_rate(180) }
}

test "a backlog that's shrinking too slowly calls for keeping messages longer" {
  var stream = Command.flood(:acme, true).tried_on(settled(6))
  stream.run(300)
  Command.flood(:acme, false).apply(edit stream)
  expect advice_for(stream)
    == Advice { finding: :one_partition_behind(0), remedy: :set_retention(300) }
}

test "when the advice is to wait or to add readers, that leaves every reader time to spare" (
  session: List<(Command, Wait)>,
) {
  var stream = played(session)
  advice = advice_for(stream)
  is_to_wait = advice.finding is :keeping_up | :catching_up
  is_to_add = advice.finding is :too_few_readers(_) | :catching_up_too_late(_, _)
  if not (is_to_wait or is_to_add) { return }
  if advice.remedy is some(remedy) { remedy.apply(edit stream) }
  expect loads(stream).all(load => load < stream.settings.read_rate)
}

fn lost_if_kept_longer(stream: Stream) -> Int {
  lost_later(Command.set_retention(300).tried_on(copy stream))
}

test "readers are advised after a surge, if those that there are would catch up too late" {
  stream = after_surge(700)
  expect List.filled_by(5, count => lost_later(stream, new_readers: count))
    == [4600, 4600, 4600, 0, 0]
  expect advice_for(stream)
    == Advice { finding: :catching_up_too_late(4600, 0), remedy: :add_readers(3) }
}

expect advice_for(after_surge(500)) == Advice { finding: :catching_up }

test "readers are advised after a surge even if they can't save every message" {
  // P3, P4 and P5 pause for 3 seconds as they move. P4 and P5 have no time left, and lose what the
  // surge sent them.
  stream = after_surge(1500)
  expect advice_for(stream).finding == :catching_up_too_late(19_200, 3 * (72 + 64))
  expect words_for(stream).detail.ends_with(" 408 would.")
}

test "after any surge, following the advice leaves nothing that more readers would save" (
  seed: u32,
) {
  set_time_limit(120s)
  var stream = after_random_surge(seed)
  stream.run(6)
  var advice = advice_for(stream), clicks = 0
  while advice.remedy is some(remedy) {
    if advice.finding is :catching_up_too_late(lost, lost_with_more) {
      losses = List.filled_by(10, count => lost_later(stream, new_readers: count))
      expect lost == losses[0] and lost_with_more == losses.min()
      expect remedy is :add_readers(count) and count == losses.find(lost_with_more)
      expect lost_if_kept_longer(stream) > 0
    }

    remedy.apply(edit stream)
    if remedy is :set_retention(_) { expect lost_later(stream) == 0 }
    advice = advice_for(stream)
    clicks += 1
    expect clicks <= 20
  }

  // In these two cases readers aren't the answer, even if they'd help some other partition.
  if advice.finding is :slow_readers(_) { return }
  if advice.finding is :one_partition_behind(index)
      and 4 * backlogs(stream)[index] > 3 * stream.backlog() {
    return
  }

  expect List.filled_by(10, count => lost_later(stream, new_readers: count)).min()
    == lost_later(stream)
}

test "with nothing skipped, keeping messages longer is advised only if it saves them all" {
  expect advice_for(Command.set_retention(200).tried_on(after_surge(500))).remedy
    == :set_retention(300)
  expect advice_for(Command.set_retention(200).tried_on(after_surge(700))).remedy == :add_readers(3)
}

test "the advice goes as far as the eighth partition, and asks for a rate above the inflow" {
  // Harbor's 84 a second share a partition with acme's 24 until there are eight.
  traffic = Traffic { flood_rate: 70, flooded: Set.of([Key.harbor]) }
  expect partitions_needed(Stream(7, traffic: traffic)) == 8

  // P2 is sent exactly 110.
  expect after(6, [:set_traffic(250), :set_read_rate(20)]).remedy == :set_read_rate(120)
}

// Free play, 10 seconds after a reader was added. P0 and P3 have their own readers.
fn four_readers() -> Stream { opened(:free_play, [:add_readers(1)], 10) }

fn after_flood(take stream: Stream, senders: [Key], seconds: Size) -> Stream {
  for sender in senders { Command.flood(sender, true).apply(edit stream) }
  stream.run(seconds)
  for sender in senders { Command.flood(sender, false).apply(edit stream) }
  stream
}

test "a backlog that's in two places calls for no readers if no loss is coming" {
  var stream = four_readers()
  for index in [0, 1] { stream.rewind(30, only: index) }
  expect backlogs(stream) == [1200, 960, 0, 0, 0, 0] and Forecast(stream).is_safe
  expect advice_for(stream) == Advice { finding: :one_partition_behind(0) }
  expect words_for(stream).detail.ends_with("The backlog will be gone in 0:41.")
}

test "a backlog that's in several places is kept for longer, if that saves it all" {
  var stream = after_flood(four_readers(), [:acme], 300)
  for index in [1, 2] { stream.rewind(max_retention, only: index) }
  expect backlogs(stream)[0] == 18_000 and stream.backlog() == 27_120
  expect advice_for(stream)
    == Advice { finding: :one_partition_behind(0), remedy: :set_retention(300) }
}

test "a backlog that's in several places calls for no readers if they'd save nothing" {
  var stream = after_flood(Command.set_retention(300).tried_on(four_readers()), [:acme], 900)
  for index in [1, 2] { stream.rewind(max_retention, only: index) }
  expect backlogs(stream)[0] == 48_000 and stream.backlog() == 70_800
  expect List.filled_by(7, count => lost_later(stream, new_readers: count))
    == List.filled(7, 18_000)
  expect advice_for(stream) == Advice { finding: :one_partition_behind(0) }
}

test "a reader that would sit idle isn't advised, even if its joining would spare a pause" {
  var stream = after_flood(Command.set_retention(300).tried_on(settled(6)), [:acme], 900)
  for index in [1, 2] { stream.rewind(max_retention, only: index) }
  stream.settings.pauses_all = true
  stream.add_readers(1)
  stream.kill(7)

  // Every partition is paused, and will be again when reader 7 times out. A join would drop it now.
  expect backlogs(stream)[0] == 48_000 and stream.backlog() == 70_800
  expect lost_later(stream) - lost_later(stream, new_readers: 1) == 3 * 100
  expect advice_for(stream) == Advice { finding: :one_partition_behind(0) }
}

test "a reader is advised if it saves the partition that has just under half of the backlog" {
  var stream = opened(:hot_key, [:set_flood_rate(50), :flood(:birch, true)], 600)
  stream.add_readers(1)
  expect backlogs(stream) == [10_800, 9840, 0, 0, 0, 0] and lost_later(stream) == 19_800
  expect advice_for(stream) == Advice { finding: :too_few_readers(2), remedy: :add_readers(1) }
  expect words_for(stream).title == "More readers will help"
  expect words_for(stream).detail
    .starts_with("Reader 2 is sent 122 messages a second and can read 100.")

  stream.add_readers(1)
  expect advice_for(stream) == Advice { finding: :one_partition_behind(0) }
  expect lost_later(stream) == 0
}

test "a reader is advised if two floods have ended, and it saves some of the smaller backlog" {
  stream = after_flood(four_readers(), [:acme, :birch], 420)
  expect backlogs(stream) == [19_200, 18_240, 0, 0, 0, 0]
  expect advice_for(stream)
    == Advice { finding: :catching_up_too_late(18_240, 13_440), remedy: :add_readers(1) }
  expect words_for(stream).title == "More readers will help"
  expect words_for(stream).detail
    == "Each reader can read more than it's sent, but 18,240 messages will expire in the next"
      + " 15 minutes. With the partitions shared out, 13,440 would."
}

// Returns a stream soon after two floods: one in a partition that has its own reader, and a shorter
// one in a partition that shares a reader. No partition is then too much for a reader.
fn after_two_floods(seed: u32) -> Stream {
  var rng = random.new(seed)
  var stream = Stream(4 + rng.below(5))
  stream.settings.retention = if rng.below(3) == 0 { 300 } else { 30 + 10 * rng.below(28) }
  stream.settings.pauses_all = rng.below(4) == 0
  stream.add_readers(stream.partitions.size / 2 + 1)
  (alone, sharing) = (keys_read(stream, among: 1), keys_read(stream, among: 2))
  stream.settings.read_rate = busiest_inflow(stream) + 1 + rng.below(60)
  stream.traffic.flood_rate = 50 + rng.below(350)
  Command.flood(alone[rng.below(alone.size)], true).apply(edit stream)
  stream.run(rng.below(100))
  Command.flood(sharing[rng.below(sharing.size)], true).apply(edit stream)
  stream.run(rng.below(100))
  stream.traffic.flooded = Set()
  stream.run(rng.below(30))
  stream
}

// Returns the keys whose partition's reader holds this many partitions.
fn keys_read(stream: Stream, among: Size) -> List<Key> {
  Key.all.filter(sender => {
    home = stream.partitions[sender.home(stream.partitions.size)]
    stream.partitions.count(lane => lane.reader == home.reader) == among
  })
}

// Works out the advice from whole runs, if a partition with its own reader has most of the backlog.
fn advice_by_the_rule(stream: Stream) -> Advice? {
  index = try backlogs(stream).find_where(backlog => 2 * backlog > stream.backlog())
  reader = try stream.partitions[index].reader
  if stream.held_by(reader).size > 1 { return none }
  losses = List.filled_by(6, count => lost_later(stream, new_readers: count))
  least = try losses.min()
  full = full_reader(stream)
  finding = Finding.one_partition_behind(index)
  if losses[0] > 0 and full is none and lost_if_kept_longer(stream) == 0 {
    return Advice { finding, remedy: :set_retention(300) }
  }

  if 4 * backlogs(stream)[index] > 3 * stream.backlog() or least == losses[0] {
    return Advice { finding }
  }

  if full is some(id) {
    return Advice {
      finding: :too_few_readers(id),
      remedy: :add_readers(try readers_needed(stream)),
    }
  }

  Advice {
    finding: :catching_up_too_late(losses[0], least),
    remedy: :add_readers(try losses.find(least)),
  }
}

test "however two partitions share a backlog, the advice is what the rule and whole runs give" (
  seed: u32,
) {
  set_time_limit(120s)
  stream = after_two_floods(seed)
  expected = advice_by_the_rule(stream) else return
  expect advice_for(stream) == expected
}

test "after a skip, messages are still kept longer, in place of readers, to save the rest" {
  var stream = Command.set_traffic(300).tried_on(four_readers())
  stream.run(180)
  Command.set_traffic(100).apply(edit stream)
  stream.skip(only: 0)
  expect advice_for(stream).remedy == :set_retention(300)
  expect words_for(stream).detail.ends_with(" Skipping left 3,600 messages to expire unread.")
  expect stream.lost() + lost_if_kept_longer(stream) == 3600
}

test "a few skipped messages don't stop a partition with its own reader being kept for longer" {
  var stream = after_flood(opened(:hot_key, [:add_readers(1)]), [:acme], 240)
  stream.rewind(10, only: 1)
  stream.run(1)
  stream.skip(only: 1)
  expect stream.lost() == 540 and stream.lost() + lost_later(stream) == 7712
  expect advice_for(stream)
    == Advice { finding: :one_partition_behind(0), remedy: :set_retention(300) }
  expect stream.lost() + lost_if_kept_longer(stream) == 572
}

test "keeping messages longer isn't advised when only skipped ones are at stake" {
  stream = opened(:hot_key, [:flood(:acme, false), :skip(none)], 3)
  expect stream.backlog() == 120 and lost_later(stream) == 5280
  expect advice_for(stream).remedy is none
}

type AnyPartition = Int where 0 <= it <= 7

test "whatever was skipped, messages are kept longer just when that saves all the others" (
  seed: u32,
  chosen: AnyPartition,
  seconds: Wait,
) {
  set_time_limit(120s)
  var stream = after_two_floods(seed)
  index = chosen % stream.partitions.size
  stream.rewind(10, only: index)
  stream.run(seconds)
  skipped = stream.partitions[index].unread()
  stream.skip(only: index)
  saves_the_others = lost_if_kept_longer(stream) == skipped and lost_later(stream) > skipped
  expect (advice_for(stream).remedy == :set_retention(300))
    == (saves_the_others and full_reader(stream) is none)
}
