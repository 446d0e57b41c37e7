import ./traffic { Run }

test "each bar is divided into what's unread, flooded, to repeat and read" {
  var lane = Partition()
  lane.hand_over(1)
  for _ in 0..3 {
    lane.append(Batch([Run { sender: :acme, size: 6 }, Run { sender: :birch, size: 4 }]))
    lane.count_down_pause()
  }

  lane.consume(1, 5)
  lane.save()
  lane.consume(1, 8)
  lane.return_to_saved()
  expect paths(lane, Set.of([Key.acme])) == [
    "M0 0V-4h.75V0zM1 0V-4h.75V0z",
    "M0 -4V-10h.75V-4zM1 -4V-7h.75V-4z",
    "M1 -7V-10h.75V-7zM2 0V-5h.75V0z",
    "",
    "M2 -5V-10h.75V-5z",
  ]
  expect age_of(lane, lane.position) == 2.5 and age_of(lane, lane.end) == 0.0

  // After a skip, the same 17 are unread. A rewind puts the newest ten back in the backlog.
  lane.skip()
  lane.rewind(1)
  expect paths(lane, Set.of([Key.acme])) == [
    "M0 0V-4h.75V0z",
    "M0 -4V-10h.75V-4z",
    "",
    "M1 0V-7h.75V0z",
    "M1 -7V-10h.75V-7zM2 0V-10h.75V0z",
  ]
}
