import ./helpers { advice_for, after_surge, loads, lost_later, settled, words_for }

test "a loss that goes on for longer than the advice looks ahead isn't given as the total" {
  var stream = after_surge(1500)
  stream.traffic.percent = 110
  stream.settings.read_rate = 90

  // P2 is sent 48 a second, and gets 45 of its reader's time until P5 has caught up.
  expect lost_later(stream) == 28_800 and lost_later(stream, seconds: 3600) == 32_850
  expect words_for(stream).detail
    == "Each reader can read more than it's sent, but 28,800 messages will expire in the next"
      + " 15 minutes. With the partitions shared out, 408 would."
}

// Reads the count that a text gives just after some words, in which "none" is 0.
fn count_after(text: Str, words: Str) -> Int? {
  (word, _) = (try text.cut_text(words).1).cut(' ')
  if word == "none" { 0 } else { word.replace(",", "").to_int() }
}

type UpToThreeReaders = Int where 1 <= it <= 3
type SlimSpareRate = Int where 1 <= it <= 12
type SurgeMinutes = Int where 4 <= it <= 12

test "each loss that the advice foretells is what's lost in the time that it speaks of" (
  readers: UpToThreeReaders,
  spare: SlimSpareRate,
  surge: SurgeMinutes,
) {
  set_time_limit(120s)
  var stream = after_surge(60 * surge, readers: readers, percent: 300)
  stream.settings.read_rate = (loads(stream).max() else panic("there are readers")) + spare
  detail = words_for(stream).detail
  remedy = advice_for(stream).remedy else panic("more readers would lose less")

  // A sentence that names no time speaks of all time, for which an hour has to do.
  seconds = 60 * (count_after(detail, "in the next ") else 60)
  expect count_after(detail, "but ") == lost_later(stream, seconds: seconds)
  expect count_after(detail, "shared out, ")
    == lost_later(remedy.tried_on(stream), seconds: seconds)
}

test "a loss in another partition isn't put down to the one that has most of the backlog" {
  var stream = Command.set_read_rate(60).tried_on(settled(5))
  stream.rewind(20, only: 2)

  // P2 has its own reader, and is safe. Reader 1 has P0's 40 a second, and P5's 36.
  losses_in = Forecast(stream).losses_in
  expect losses_in[2] is none and losses_in[0] is not none
  expect words_for(stream).detail
    == "Most of the backlog is in P2, whose reader has 16 a second to spare for it. Meanwhile,"
      + " reader 1 is sent 76 messages a second and can read 60. Messages will still expire"
      + " unread, first in P0."
}

type UpToSixReaders = Int where 1 <= it <= 6
type SlowRate = Int where 40 <= it <= 90
type SettledPartition = Int where 0 <= it <= 5

test "whatever else it says, the advice tells of an overload, and of where a loss will be" (
  readers: UpToSixReaders,
  rate: SlowRate,
  rewound: SettledPartition,
) {
  set_time_limit(120s)
  var stream = settled(readers)
  stream.settings.read_rate = rate
  stream.settings.retention = 30
  stream.rewind(30, only: rewound)
  detail = words_for(stream).detail
  is_overloaded = loads(stream).any(load => load >= rate)
  expect detail.contains("can read {rate}") == is_overloaded
  if detail.contains("expire unread") {
    expect count_after(detail.replace(".", " "), "first in P")
      == Forecast(stream).first_loss().map(loss => Int(loss.partition))
  }
}
