import ./command { Command }
import ./helpers { Wait, after_random_surge, played, settled }

fn flooded(readers: Size) -> Stream { Command.flood(:acme, true).tried_on(settled(readers)) }

expect Forecast(settled(3)).first_loss() is none

test "the countdown for a flooded partition" {
  // After t seconds, 160 (t - 120) of the flood has expired and 100 t has been read. Those are
  // equal at 320.
  expect Forecast(flooded(6)).first_loss() == Loss { partition: 0, seconds: 321 }
}

test "the time to catch up includes the pause" {
  // 400 are rewound, 120 arrive in the pause of 3 seconds, and then 60 go each second.
  expect Forecast(Command.rewind(10, 0).tried_on(settled(6))).clears_in() == 3 + 9
}

// Runs all 15 minutes, even if the forecast stopped early.
fn expect_forecast_to_come_true(start: Stream) {
  forecast = Forecast(start)
  var stream = copy start
  for ahead in 1..=900 {
    stream.tick()
    if forecast.backlogs.get(ahead - 1) is some(backlog) { expect stream.backlog() == backlog }
    for index, lane in stream.partitions {
      is_due = forecast.losses_in[index] is some(seconds) and seconds <= ahead
      expect (lane.lost > start.partitions[index].lost) == is_due
    }
  }

  expect loss_ahead(copy start) == stream.lost() - start.lost()
  expect forecast.is_safe == (stream.lost() == start.lost() and stream.backlog() == 0)
}

test "each countdown ends at the very second of the loss" (session: List<(Command, Wait)>) {
  set_time_limit(120s)
  expect_forecast_to_come_true(played(session))
}

test "after a long surge, each countdown ends at the very second of the loss" (seed: u32) {
  set_time_limit(120s)
  expect_forecast_to_come_true(after_random_surge(seed))
}

test "a loss comes into view when it's 15 minutes away, and isn't called safe before that" {
  // 110 (t - 120) first exceeds 100 t at 1,321.
  var stream = Command.set_flood_rate(70).tried_on(flooded(6))
  stream.run(420)
  expect Forecast(stream).first_loss() is none and not Forecast(stream).is_safe
  stream.tick()
  expect Forecast(stream).first_loss() == Loss { partition: 0, seconds: 900 }
}

test "a reader that's sent exactly what it can read is safe only while it has no backlog" {
  stream = Command.set_read_rate(80).tried_on(settled(3))
  expect Forecast(stream).is_safe
  expect not Forecast(Command.rewind(1, 2).tried_on(stream)).is_safe
}

test "a partition that lost some earlier isn't losing again until its countdown runs out" {
  var stream = flooded(6)
  stream.run(330)
  expect Forecast(stream).is_losing(stream, 0)
  stream.settings.retention = 130

  // Ten seconds more is a lead of 1,600, which shrinks by 60 a second.
  stream.run(26)
  expect Forecast(stream).losses_in[0] == 1 and not Forecast(stream).is_losing(stream, 0)
  stream.tick()
  expect Forecast(stream).is_losing(stream, 0)
}

test "skipped messages have a countdown, even if it's long and another partition's ends first" {
  var stream = Command.set_retention(300).tried_on(settled(6))
  stream.rewind(0, only: 1)
  stream.run(3)
  stream.skip()
  stream.run(200)
  stream.rewind(0, only: 4)
  stream.run(3)
  stream.skip()
  stream.run(10)

  // Each skipped what came in its pause. P1's oldest is 215 seconds old, and P4's is 12.
  expect stream.backlog() == 0 and not stream.is_keeping_up()
  expect Forecast(stream).losses_in == [none, 85, none, none, 288, none]
  expect loss_ahead(copy stream) == 3 * 32 + 3 * 40
  expect_forecast_to_come_true(stream)
}
