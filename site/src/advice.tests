import ./helpers { Wait, played, settled }

fn advice_for(stream: Stream) -> Advice {
  advise(stream, Forecast(stream).first_loss() is not none)
}

fn after(readers: Size, commands: [Command]) -> Advice {
  var stream = settled(readers)
  for command in commands { command.apply(edit stream) }
  stream.run(5)
  advice_for(stream)
}

expect after(3, []) == Advice { finding: :keeping_up }
expect after(0, []) == Advice { finding: :no_readers, remedy: :add_readers(3) }
expect after(1, []) == Advice { finding: :too_few_readers(1), remedy: :add_readers(2) }
expect after(3, [:kill(2)]) == Advice { finding: :dead_reader(2) }
expect after(7, [:kill(7)]) == Advice { finding: :keeping_up }
expect after(3, [:rewind(20, none)]) == Advice { finding: :catching_up }
expect after(6, [:rewind(20, 4)]) == Advice { finding: :one_partition_behind(4) }

test "an overloaded key is to be split, however many readers there are" {
  expect after(each(1..11), [:flood(:juno, true)])
    == Advice { finding: :overloaded_key(:juno), remedy: :split(:juno, true) }
}

test "a flood that one reader could handle does call for a reader" {
  expect after(3, [:set_flood_rate(40), :flood(:acme, true)]).remedy == :add_readers(1)
}

test "a partition that's sent exactly what a reader can read is full" {
  expect after(6, [:set_flood_rate(60), :flood(:acme, true)]).finding == :overloaded_key(:acme)
  expect after(6, [:set_flood_rate(59), :flood(:acme, true)]).finding == :keeping_up
}

test "readers aren't advised for a lone partition's backlog, even while another reader is full" {
  // Of five readers, only reader 1 has two partitions, which send it 76 a second.
  expect after(5, [:set_read_rate(60)]).remedy == :add_readers(1)
  expect after(5, [:set_read_rate(60), :rewind(20, 2)])
    == Advice { finding: :one_partition_behind(2) }
}

test "even traffic that's too heavy calls for partitions, and then for faster readers" {
  var stream = Stream(2)
  stream.add_readers(2)
  expect advice_for(stream) == Advice { finding: :too_few_partitions(0), remedy: :grow_to(3) }
  expect after(6, [:set_traffic(400)])
    == Advice { finding: :slow_readers(2), remedy: :set_read_rate(180) }
}

test "a backlog that's shrinking too slowly calls for keeping messages longer" {
  var stream = Command.flood(:acme, true).tried_on(settled(6))
  stream.run(300)
  Command.flood(:acme, false).apply(edit stream)
  expect advice_for(stream)
    == Advice { finding: :one_partition_behind(0), remedy: :set_retention(300) }
}

test "when the advice is to wait or to add readers, that leaves every reader time to spare" (
  session: List<(Command, Wait)>,
) {
  var stream = played(session)
  advice = advice_for(stream)
  if advice.finding is not (:keeping_up | :catching_up | :too_few_readers(_)) { return }
  if advice.remedy is some(remedy) { remedy.apply(edit stream) }
  expect stream.readers.all(reader => load_on(stream, reader.id) < stream.settings.read_rate)
}
