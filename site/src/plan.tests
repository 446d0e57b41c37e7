import ./helpers { opened, settled }

const nothing = Allowed {
  splitting: false,
  reading_faster: false,
  keeping_longer: false,
  growing: false,
  adding_readers: false,
}

fn names(keys: [Key]) -> Text { keys.map(sender => sender.name).join(" ") }

test "with every switch off, the only plan is to change nothing" {
  stream = opened(:hot_key)
  expect layouts(stream, nothing) == [Plan(stream).layout]
  expect read_rates(stream, nothing) == [100] and retentions(stream, nothing) == [120]
  expect Plan(stream).commands(stream).is_empty()
}

test "with every switch on, each change goes up to its limit" {
  // Split or not, with up to 3 new readers for 6 partitions, 4 for 7, and 5 for 8.
  var stream = opened(:hot_key)
  expect layouts(stream, Allowed {}).size == 2 * (4 + 5 + 6)
  expect retentions(stream, Allowed {}) == [120, 300]
  stream.settings.read_rate = 270
  stream.settings.retention = 300
  expect read_rates(stream, Allowed {}) == [270, 280, 290, 300]
  expect retentions(stream, Allowed {}) == [300]

  // No key is overloaded at that rate.
  expect layouts(stream, Allowed {}).size == 4 + 5 + 6
}

fn most_new_readers(stream: Stream) -> Size? {
  layouts(stream, Allowed { growing: false }).map(layout => layout.new_readers).max()
}

expect most_new_readers(settled(10)) == 0
expect most_new_readers(Command.kill(1).tried_on(settled(3))) == 4

test "readers may be added at three quarters, and not above it" {
  // Of five readers, only reader 1 has two partitions. P2 is sent 44 a second, and P4 is sent 40.
  var stream = settled(5)
  stream.settings.retention = 300
  stream.run(300)
  stream.rewind(11, only: 4)
  stream.rewind(30, only: 2)
  expect (stream.partitions[2].backlog(), stream.backlog()) == (1320, 1760)
  expect most_new_readers(stream) == 1
  stream.rewind(1, only: 2)
  expect layouts(stream, Allowed {}).all(layout => layout.new_readers == 0)
}

const everything = Plan {
  layout: Layout { splits: true, partitions: 8, new_readers: 2 },
  read_rate: 150,
  retention: 300,
}

test "a plan's changes are made in order, on the keys that were overloaded before any of them" {
  stream = opened(:hot_key, [:flood(:juno, true)])
  expect everything.commands(stream) == [
    :split(:acme, true),
    :split(:juno, true),
    :set_read_rate(150),
    :set_retention(300),
    :grow_to(8),
    :add_readers(2),
  ]

  after = everything.tried_on(stream)
  expect (after.partitions.size, after.readers.size, after.second) == (8, 5, 180)
  expect after.log.count(entry => entry.what is :rebalanced(_)) == 1 + 2
}

test "a key that's split, now or by the plan, isn't said to move" {
  stream = opened(:hot_key, [:flood(:juno, true), :split(:kite, true)])
  expect names(everything.keys_split(stream)) == "acme juno"
  expect names(everything.keys_moved(stream)) == "grove harbor iris lumen"
}
