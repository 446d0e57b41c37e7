import ./helpers { settled }
import ./traffic { Level }

fn detail_for(stream: Stream) -> Text {
  outlook = Forecast(stream)
  explain(advice.advise(stream, outlook.first_loss() is not none).finding, stream, outlook).detail
}

fn lost_within(stream: Stream, seconds: Size) -> Int {
  var later = copy stream
  later.run(seconds)
  later.lost() - stream.lost()
}

// A surge has just ended, and the readers are far behind.
fn after_surge(readers: Size, percent: Level, seconds: Size) -> Stream {
  var stream = Command.set_retention(300).tried_on(settled(readers))
  stream.traffic.percent = percent
  stream.run(seconds)
  Command.set_traffic(100).tried_on(stream)
}

test "a loss that goes on for longer than the advice looks ahead isn't given as the total" {
  var stream = after_surge(3, 180, 1500)
  stream.traffic.percent = 110
  stream.settings.read_rate = 90

  // P2 is sent 48 a second, and gets 45 of its reader's time until P5 has caught up.
  expect lost_within(stream, 900) == 28_800 and lost_within(stream, 3600) == 32_850
  expect detail_for(stream)
    == "Each reader can read more than it's sent, but 28,800 messages will expire in the next"
      + " 15 minutes. With the partitions shared out, 408 would."
}
