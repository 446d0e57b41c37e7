import ./helpers { Wait, played, settled }

test "flooding a key twice is the same as flooding it once" {
  flooded = Command.flood(:acme, true).tried_on(Command.flood(:acme, true).tried_on(settled(3)))
  expect flooded.inflow(0) == 160
  expect Command.flood(:acme, false).tried_on(flooded).inflow(0) == 40
}

test "after any session, a reader reads all that it can and no more" (
  session: List<(Command, Wait)>,
) {
  before = played(session)
  var after = copy before
  after.tick()
  for reader in before.readers {
    var available = 0, reads = 0
    for index in before.held_by(reader.id) {
      (was, now) = (before.partitions[index], after.partitions[index])
      if reader.is_alive() and was.pause_left == 0 {
        available += was.backlog() + before.inflow(index)
      }

      reads += now.delivered + now.repeated - was.delivered - was.repeated
    }

    expect reads == min(available, before.settings.read_rate)
  }
}
