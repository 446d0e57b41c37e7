import ./helpers { settled }

fn backlogs(stream: Stream) -> List<Int> { stream.partitions.map(lane => Int(lane.backlog())) }

expect settled(3).backlog() == 0

test "a flooded partition gets only the time that its reader has left" {
  var stream = settled(3)
  stream.traffic.flooded.add(:acme)
  stream.run(10)

  // P0 is sent 160 a second, and P3 takes 28 of the reader's 100.
  expect backlogs(stream) == [880, 0, 0, 0, 0, 0]
}

test "with no reader, messages are lost from the second that they expire" {
  var stream = Stream(6)
  stream.run(120)
  expect stream.lost() == 0
  stream.run(2)
  expect (stream.lost(), stream.backlog()) == (440, 26_400)
}

test "a new reader pauses only the partition that moves, and nothing is repeated" {
  var stream = settled(3)
  stream.run(4)
  stream.add_readers(1)
  stream.run(3)
  expect backlogs(stream) == [0, 0, 0, 84, 0, 0]
  stream.run(2)
  expect (stream.backlog(), stream.repeated()) == (0, 0)
}

test "a rebalance can pause every partition" {
  var stream = settled(3)
  stream.settings.pauses_all = true
  stream.add_readers(1)
  stream.run(3)
  expect backlogs(stream) == [120, 96, 132, 84, 120, 108]
}

test "the group stops growing at its limit" { expect settled(99).readers.size == 10 }
