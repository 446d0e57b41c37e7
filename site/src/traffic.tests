fn rates(traffic: Traffic, partition_count: Size) -> List<Int> {
  List.filled_by(partition_count, partition => Int(traffic.batch(partition, partition_count).size))
}

expect rates(Traffic {}, 6) == [40, 32, 44, 28, 40, 36]
expect rates(Traffic { percent: 50 }, 3) == [34, 36, 40]

test "a flood lands on its key's partition alone" {
  expect rates(Traffic { flooded: Set.of([Key.iris]) }, 6) == [40, 32, 164, 28, 40, 36]
}

test "a split key is dealt evenly, with what's left over starting at its home" {
  // Iris sends 142, which is 23 each and 4 over.
  traffic = Traffic { flooded: Set.of([Key.iris]), split: Set.of([Key.iris]) }
  expect rates(traffic, 6) == [63, 55, 46, 52, 64, 60]
}

test "every message that's sent reaches exactly one partition" (traffic: Traffic) {
  expect rates(traffic, each(1..9)).sum() == Key.all.sum(sender => traffic.rate(sender))
}
