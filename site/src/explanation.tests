import ./helpers { settled }
import ./traffic { Level }

fn detail_for(stream: Stream) -> Text {
  outlook = Forecast(stream)
  explain(advice.advise(stream, outlook.first_loss() is not none).finding, stream, outlook).detail
}

fn lost_within(stream: Stream, seconds: Size) -> Int {
  var later = copy stream
  later.run(seconds)
  later.lost() - stream.lost()
}

// A surge has just ended, and the readers are far behind.
fn after_surge(readers: Size, percent: Level, seconds: Size) -> Stream {
  var stream = Command.set_retention(300).tried_on(settled(readers))
  stream.traffic.percent = percent
  stream.run(seconds)
  Command.set_traffic(100).tried_on(stream)
}

test "a loss that goes on for longer than the advice looks ahead isn't given as the total" {
  var stream = after_surge(3, 180, 1500)
  stream.traffic.percent = 110
  stream.settings.read_rate = 90

  // P2 is sent 48 a second, and gets 45 of its reader's time until P5 has caught up.
  expect lost_within(stream, 900) == 28_800 and lost_within(stream, 3600) == 32_850
  expect detail_for(stream)
    == "Each reader can read more than it's sent, but 28,800 messages will expire in the next"
      + " 15 minutes. With the partitions shared out, 408 would."
}

// Reads the count that a text gives just after some words, in which "none" is 0.
fn count_after(text: Str, words: Str) -> Int? {
  (word, _) = (try text.cut_text(words).1).cut(' ')
  if word == "none" { 0 } else { word.replace(",", "").to_int() }
}

type FewReaders = Int where 1 <= it <= 3
type SpareRate = Int where 1 <= it <= 12
type SurgeMinutes = Int where 4 <= it <= 12

test "each loss that the advice foretells is what's lost in the time that it speaks of" (
  readers: FewReaders,
  spare: SpareRate,
  surge: SurgeMinutes,
) {
  set_time_limit(120s)
  var stream = after_surge(readers, 300, 60 * surge)
  loads = stream.readers.map(reader => advice.load_on(stream, reader.id))
  stream.settings.read_rate = (loads.max() else panic("there are readers")) + spare
  detail = detail_for(stream)
  remedy = advice.advise(stream, true).remedy else panic("more readers would lose less")

  // A sentence that names no time speaks of all time, for which an hour has to do.
  seconds = 60 * (count_after(detail, "in the next ") else 60)
  expect count_after(detail, "but ") == lost_within(stream, seconds)
  expect count_after(detail, "shared out, ") == lost_within(remedy.tried_on(stream), seconds)
}

test "a loss in another partition isn't put down to the one that has most of the backlog" {
  var stream = Command.set_read_rate(60).tried_on(settled(5))
  stream.rewind(20, only: 2)

  // P2 has its own reader, and is safe. Reader 1 has P0's 40 a second, and P5's 36.
  losses_in = Forecast(stream).losses_in
  expect losses_in[2] is none and losses_in[0] is not none
  expect detail_for(stream)
    == "Most of the backlog is in P2, whose reader has 16 a second to spare for it. Meanwhile,"
      + " reader 1 is sent 76 messages a second and can read 60. Messages will still expire"
      + " unread, first in P0."
}

type SomeReaders = Int where 1 <= it <= 6
type SlowRate = Int where 40 <= it <= 90
type Lane = Int where 0 <= it <= 5

test "whatever else it says, the advice tells of an overload, and of where a loss will be" (
  readers: SomeReaders,
  rate: SlowRate,
  rewound: Lane,
) {
  set_time_limit(120s)
  var stream = settled(readers)
  stream.settings.read_rate = rate
  stream.settings.retention = 30
  stream.rewind(30, only: rewound)
  detail = detail_for(stream)
  is_overloaded = stream.readers.any(
    reader => stream.held_by(reader.id).sum(index => stream.inflow(index)) >= rate
  )
  expect detail.contains("can read {rate}") == is_overloaded
  if detail.contains("expire unread") {
    expect count_after(detail.replace(".", " "), "first in P")
      == Forecast(stream).first_loss().map(loss => Int(loss.partition))
  }
}
