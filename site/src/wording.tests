import ./command { Command }
import ./helpers { Wait, played }

test "the log tells whether a killed reader had saved, and how much goes back" (
  session: List<(Command, Wait)>,
  seconds: Wait,
) {
  // P0 has its own reader, and is so far behind that what's read expires at once.
  opening: List<(Command, Wait)> = [
    (:add_readers(1), 0), (:set_flood_rate(400), 0), (:flood(:acme, true), 20),
  ]
  var before = played(opening + session)
  before.run(20 + seconds)
  for reader in before.living_readers() {
    after = Command.kill(reader.id).tried_on(copy before)
    text = describe((after.log.last() else panic("a kill is logged")).what)
    had_saved =
      before.partitions.all(lane => lane.reader != reader.id or lane.saved == lane.position)
    expect text.contains("nothing unsaved") == had_saved

    put_back = after.backlog() - before.backlog()
    expect text.contains(" {messages(put_back)} ") == (put_back > 0)
  }
}
