import ./command { Command }
import ./helpers { Wait, played, settled }

fn flooded(readers: Size) -> Stream { Command.flood(:acme, true).tried_on(settled(readers)) }

expect Forecast(settled(3)).first_loss() is none

test "the countdown for a flooded partition" {
  // After t seconds, 160 (t - 120) of the flood has expired and 100 t has been read. Those are
  // equal at 320.
  expect Forecast(flooded(6)).first_loss() == Loss { partition: 0, seconds: 321 }
}

test "the time to catch up includes the pause" {
  // 400 are rewound, 120 arrive in the pause of 3 seconds, and then 60 go each second.
  expect Forecast(Command.rewind(10, 0).tried_on(settled(6))).clears_in() == 3 + 9
}

test "readers stop helping once the flooded partition has its own" {
  outcomes = outcomes_by_group_size(flooded(3))
  expect outcomes[2] == Outcome { readers: 3, backlog: 88 * 120, lost: 0 }
  expect outcomes[3..].all(outcome => outcome.backlog == 60 * 120)
}

test "each countdown ends at the very second of the loss" (session: List<(Command, Wait)>) {
  set_time_limit(120s)
  start = played(session)
  losses_in = Forecast(start).losses_in
  var stream = copy start
  for ahead in 1..=400 {
    stream.tick()
    for index, lane in stream.partitions {
      is_due = losses_in[index] is some(seconds) and seconds <= ahead
      expect (lane.lost > start.partitions[index].lost) == is_due
    }
  }
}
