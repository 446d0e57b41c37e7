import ./helpers { backlogs, settled }

expect settled(3).backlog() == 0

test "a flooded partition gets only the time that its reader has left" {
  var stream = settled(3)
  stream.traffic.flooded.add(:acme)
  stream.run(10)

  // P0 is sent 160 a second, and P3 takes 28 of the reader's 100.
  expect backlogs(stream) == [880, 0, 0, 0, 0, 0]
}

test "with no reader, messages are lost from the second that they expire" {
  var stream = Stream(6)
  stream.run(120)
  expect stream.lost() == 0
  stream.run(2)
  expect (stream.lost(), stream.backlog()) == (440, 26_400)
}

test "a new reader pauses only the partition that moves, and nothing is repeated" {
  var stream = settled(3)
  stream.run(4)
  stream.add_readers(1)
  stream.run(3)
  expect backlogs(stream) == [0, 0, 0, 84, 0, 0]
  stream.run(2)
  expect (stream.backlog(), stream.repeated()) == (0, 0)
}

test "a rebalance can pause every partition" {
  var stream = settled(3)
  stream.settings.pauses_all = true
  stream.add_readers(1)
  stream.run(3)
  expect backlogs(stream) == [120, 96, 132, 84, 120, 108]
}

test "the group stops growing at its limit" {
  var stream = settled(0)
  stream.add_readers(99)
  expect stream.readers.size == 10
}

fn owners(stream: Stream) -> List<Int> { stream.partitions.map(lane => lane.reader else 0) }

test "a killed reader holds its partitions until it times out, and its unsaved work is repeated" {
  var stream = settled(3)
  stream.run(7)
  stream.kill(1)
  stream.run(5)
  expect owners(stream) == [1, 2, 3, 1, 2, 3]

  // Killing it again doesn't put the timeout off.
  stream.kill(1)
  stream.run(1)
  expect owners(stream) == [2, 2, 3, 3, 2, 3]
  expect stream.partitions[0].position == 30 * 40
  stream.run(30)
  expect stream.repeated() == 7 * (40 + 28)
  expect stream.paused_seconds - settled(3).paused_seconds == 6 + 3
}

test "a stopped reader hands over at once, and nothing is repeated" {
  var stream = settled(3)
  stream.run(7)
  stream.stop(1)
  expect owners(stream) == [2, 2, 3, 3, 2, 3]
  expect stream.partitions[0].position == 37 * 40
  stream.run(30)
  expect stream.repeated() == 0
}

test "a reader that joins takes a dead one's place without waiting for the timeout" {
  var stream = settled(3)
  stream.kill(2)
  stream.add_readers(1)
  expect owners(stream) == [1, 4, 3, 1, 4, 3]
}

test "rewinding one partition repeats its messages alone" {
  var stream = settled(6)
  stream.rewind(10, only: 2)
  expect backlogs(stream) == [0, 0, 440, 0, 0, 0]
  stream.run(20)
  expect (stream.backlog(), stream.repeated(), stream.lost()) == (0, 440, 0)
}

test "skipping one partition pauses it alone, and one with no backlog isn't touched" {
  var stream = settled(6)
  for index in [1, 2] { stream.rewind(10, only: index) }
  stream.run(3)
  before = copy stream
  stream.skip(only: 0)
  expect stream == before
  stream.skip(only: 2)
  expect backlogs(stream) == [0, 13 * 32, 0, 0, 0, 0]
  expect stream.partitions.map(lane => Int(lane.pause_left)) == [0, 0, 3, 0, 0, 0]
  expect stream.log[before.log.size..] == [Entry { second: 33, what: :skipped(13 * 44) }]

  // The ten seconds that were rewound had been read, and the three of the pause hadn't.
  stream.run(200)
  expect (stream.lost(), stream.repeated()) == (3 * 44, 10 * 32)
}

test "a new partition goes to an idle reader, and there are never more than eight" {
  var stream = settled(7)
  stream.grow_to(7)
  stream.grow_to(9)
  stream.grow_to(2)
  expect owners(stream) == [1, 2, 3, 4, 5, 6, 7]
}

test "a stream is keeping up only while nothing waits, nobody is dead and no reader is outrun" {
  var stream = settled(3)

  // Reader 3 is sent 80 a second.
  stream.settings.read_rate = 80
  expect stream.is_keeping_up()
  stream.settings.read_rate = 79
  expect not stream.is_keeping_up()
  stream.tick()
  stream.settings.read_rate = 100
  expect not stream.is_keeping_up()
  stream.tick()
  expect stream.is_keeping_up()
  stream.run(8)
  stream.kill(1)
  expect stream.backlog() == 0 and not stream.is_keeping_up()
}

expect not Stream(6).is_keeping_up() and Stream(6, traffic: Traffic { percent: 0 }).is_keeping_up()
