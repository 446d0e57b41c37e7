import ./command { Command }
import ./helpers { in_random_incident, opened, pressed }
import ./measures
import ./plan_figures { Figures, figures_at }
import ./traffic { Key }

fn after_outage(seconds: Size) -> Stream {
  opened(:free_play, [:kill(1), :kill(2), :kill(3)], seconds)
}

const only_readers = Allowed {
  splitting: false,
  reading_faster: false,
  keeping_longer: false,
  growing: false,
}

data Offer { changes: List<Command>, gone_in: Size?, lost: Int = 0, moved: List<Key> = [] }

fn offer(stream: Stream, deadline: Deadline, allowed: Allowed = Allowed {}) -> Offer? {
  :best(best) = answer(stream, allowed, deadline) else return none
  figures = figures_at(best.tried_on(copy stream), deadline.seconds)
  Offer {
    changes: best.commands(stream),
    gone_in: figures.gone_in,
    lost: figures.lost,
    moved: best.keys_moved(stream),
  }
}

test "a hot key is split, and a shorter deadline takes faster reading" {
  stream = opened(:hot_key)
  expect offer(stream, :five_minutes)
    == Offer { changes: [:split(:acme, true), :add_readers(3)], gone_in: 88 }
  expect offer(stream, :one_minute)
    == Offer { changes: [:split(:acme, true), :set_read_rate(130), :add_readers(1)], gone_in: 59 }
  expect figures_at(stream, 300) == Figures { backlog: 19_200, lost: 12_480, gone_in: none }
}

test "a hot key that has to stay in order takes faster reading, and readers alone won't do" {
  stream = opened(:hot_key)
  expect offer(stream, :five_minutes, Allowed { splitting: false, growing: false })
    == Offer { changes: [:set_read_rate(180), :add_readers(1)], gone_in: 264 }
  expect answer(stream, only_readers, :five_minutes) == :none_works(none)
}

test "no readers are added for a backlog that's all in a partition with its own" {
  stream = opened(:hot_key, [:add_readers(1)], 10)
  expect measures.lone_source(stream) == 0
  expect stream.partitions[0].backlog() == 5880 and stream.backlog() == 5880
  expect offer(stream, :five_minutes) == Offer {
    changes: [:split(:acme, true), :set_read_rate(110), :grow_to(8)],
    gone_in: 164,
    moved: [:grove, :harbor, :iris, :juno, :kite, :lumen],
  }

  expect answer(stream, Allowed { reading_faster: false }, each(Deadline.all)) == :none_works(none)
}

test "too few partitions take more of them, or faster reading" {
  stream = opened(:few_partitions)
  expect offer(stream, :two_minutes) == Offer {
    changes: [:grow_to(6), :add_readers(3)],
    gone_in: 115,
    moved: [:dune, :ember, :fjord, :juno, :kite, :lumen],
  }

  expect offer(stream, :five_minutes, Allowed { growing: false })
    == Offer { changes: [:set_read_rate(160)], gone_in: 140 }
}

test "after an outage, the deadline decides how many readers it takes" {
  stream = after_outage(110)
  expect answer(stream, only_readers, :one_minute) == :none_works(Deadline.two_minutes)
  expect offer(stream, :two_minutes, only_readers)
    == Offer { changes: [:add_readers(6)], gone_in: 92 }
  expect offer(stream, :ten_minutes, only_readers)
    == Offer { changes: [:add_readers(3)], gone_in: 455 }
}

test "messages are kept for longer if that loses fewer" {
  stream = after_outage(130)
  expect offer(stream, :ten_minutes)
    == Offer { changes: [:set_retention(300), :add_readers(3)], gone_in: 495 }
  expect offer(stream, :ten_minutes, Allowed { keeping_longer: false })
    == Offer { changes: [:add_readers(3)], gone_in: 483, lost: 660 }
}

expect offer(opened(:free_play), :five_minutes) == Offer { changes: [], gone_in: 0 }

test "a plan that ends in the deadline's very last second works" {
  stream = opened(:free_play, [:set_traffic(400), :set_flood_rate(400), :flood(:acme, true)], 30)
  expect answer(stream, Allowed {}, :one_minute) == :none_works(Deadline.two_minutes)
  offered = offer(stream, :two_minutes) else panic("there's a plan")
  expect offered.changes == [
    :split(:acme, true), :split(:fjord, true), :set_read_rate(270), :grow_to(7), :add_readers(4),
  ]
  expect (offered.gone_in, offered.lost) == (some(120), 0)
  expect figures_at(stream, 120) == Figures { backlog: 137_700, lost: 9300, gone_in: none }
}

test "a backlog that's 0 now isn't gone for good until a pause has been made up" {
  // P3 moves, and its 3 × 28 go at 100 - 28 a second.
  stream = opened(:free_play, [:add_readers(1)])
  expect stream.backlog() == 0
  expect offer(stream, :one_minute) == Offer { changes: [], gone_in: 5 }
}

test "skipped messages count against a plan if they expire by its deadline" {
  // The 5,280 came in the last 33 seconds, so they expire from 1:28 to 2:00 from now.
  var stream = opened(:hot_key, [:flood(:acme, false)])
  stream.skip()
  expect offer(stream, :one_minute) == Offer { changes: [], gone_in: 7 }
  expect offer(stream, :two_minutes) == Offer { changes: [:set_retention(300)], gone_in: 7 }
  expect offer(stream, :five_minutes) == Offer { changes: [], gone_in: 7, lost: 5280 }
}

test "an offered plan's figures come true, and still hold long after the deadline" (
  seed: u32,
  allowed: Allowed,
  deadline: Deadline,
) {
  set_time_limit(120s)
  var stream = in_random_incident(seed)
  offered = offer(stream, deadline, allowed) else return
  gone_in = offered.gone_in else panic("a plan was offered that doesn't work")
  lost_before = stream.lost()
  for change in offered.changes { change.apply(edit stream) }
  var still_skipped = 0
  for second in 0..deadline.seconds + 400 {
    if second == deadline.seconds {
      expect stream.lost() - lost_before == offered.lost
      still_skipped = stream.skipped()
    }

    if second >= gone_in - 1 { expect (stream.backlog() == 0) == (second >= gone_in) }
    stream.tick()
  }

  expect stream.lost() - lost_before == offered.lost + still_skipped
}

test "the most plans that the page allows are all tried, on the longest backlog" {
  set_time_limit(120s)
  surge: List<Command> = [:set_traffic(400), :set_read_rate(20), :set_retention(290)]
  var stream =
    opened(:few_partitions, surge + [:kill(1), :kill(2), :kill(3), :flood(:acme, true)], 300)
  stream.traffic.percent = 10
  stream.traffic.flood_rate = 20
  expect candidates(stream, Allowed {}, :fifteen_minutes).size > 3000
  offered = offer(stream, :fifteen_minutes) else panic("there's a plan")
  expect offered.changes[..2] == [:set_read_rate(300), :set_retention(300)] and offered.lost > 0
}

// What follows is a slow model of the planner, as README.md describes it under "Planning a
// recovery". It runs every plan on the stream itself.
data Mix { rate: Int, splits: Bool, partitions: Size, readers: Size, keeps: Bool }

// Lists the mixes in the order that ties are settled.
fn every_mix(stream: Stream, allowed: Allowed) -> List<Mix> {
  lanes = stream.partitions
  is_lone = lanes.any(
    lane => 4 * lane.backlog() > 3 * stream.backlog()
      and lane.reader is some(id)
      and stream.held_by(id).size == 1
      and stream.living_readers().any(reader => reader.id == id)
  )
  var mixes = List<Mix>()
  for rate in stream.settings.read_rate..=300 {
    if rate > stream.settings.read_rate and not (allowed.reading_faster and rate % 10 == 0) {
      continue
    }

    for splits in [false, true] {
      for partitions in lanes.size..=8 {
        for readers in 0..=8 {
          for keeps in [false, true] {
            has_room = stream.living_readers().size + readers <= partitions
            if splits and not allowed.splitting { continue }
            if keeps and not allowed.keeping_longer { continue }
            if partitions > lanes.size and not allowed.growing { continue }
            if readers > 0 and (is_lone or not has_room or not allowed.adding_readers) { continue }
            mixes.push(Mix { rate, splits, partitions, readers, keeps })
          }
        }
      }
    }
  }

  mixes
}

fn Mix.made_on(self, before: Stream) -> Stream {
  var stream = copy before
  for sender in Key.all {
    if @splits and measures.is_overloaded(before, sender) { stream.traffic.split.add(sender) }
  }

  stream.settings.read_rate = @rate
  if @keeps { stream.settings.retention = 300 }
  stream.grow_to(@partitions)
  pressed(stream, @readers)
}

fn has_recovered(stream: Stream) -> Bool {
  stream.backlog() == 0
    and stream.partitions.all(
      lane => lane.reader is some(id) and stream.load_on(id) < stream.settings.read_rate
    )
}

// Returns the best mix for each deadline, and what it loses.
fn best_mixes(stream: Stream, allowed: Allowed) -> List<(Mix, Int)?> {
  var bests: List<(Mix, Int)?> = [none, none, none, none, none]
  for mix in every_mix(stream, allowed) {
    var later = mix.made_on(stream)
    for index, seconds in [60, 120, 300, 600, 900] {
      later.run(stream.second + seconds - later.second)
      lost = later.lost() - stream.lost()
      is_beaten = bests[index] is some((_, least)) and least <= lost
      if has_recovered(later) and not is_beaten { bests[index] = (mix, lost) }
    }
  }

  bests
}

test "the answer is the one that running every plan on the stream would give" (
  seed: u32,
  allowed: Allowed,
) {
  set_time_limit(240s)
  stream = in_random_incident(seed)
  bests = best_mixes(stream, allowed)
  for index, deadline in Deadline.all {
    answered = answer(stream, allowed, deadline)
    if bests[index] is some((mix, lost)) {
      expect answered is :best(best) and best.tried_on(copy stream) == mix.made_on(stream)
      expect offer(stream, deadline, allowed)?.lost == lost
    } else {
      longer =
        Deadline.all.first_where(other => Int(other) > index and bests[Int(other)] is not none)
      expect answered == :none_works(longer)
    }
  }
}

type FloodSeconds = Int where 150 <= it <= 400

test "when nothing needs to change, no allowed change that meets the deadline would lose fewer" (
  seconds: FloodSeconds,
  allowed: Allowed,
) {
  set_time_limit(120s)
  stream = Command.flood(:acme, false).tried_on(opened(:hot_key, [:add_readers(1)], seconds))
  for deadline in Deadline.all {
    if answer(stream, allowed, deadline) != :best(Plan(stream)) { continue }
    lost = figures_at(stream, deadline.seconds).lost
    if lost == 0 { continue }
    for mix in every_mix(stream, allowed) {
      var later = mix.made_on(stream)
      later.run(deadline.seconds)
      if has_recovered(later) { expect later.lost() - stream.lost() >= lost }
    }
  }
}
