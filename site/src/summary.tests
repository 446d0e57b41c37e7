import test_tabs { css, open_tab, wait }
import ./page_helpers {
  backlog, countdown, lane_backlogs, latest, lost, open_lesson, open_paused, step, totals, verdict,
}

with test_tabs

test "the countdown reaches zero as the first messages are lost, and they're counted exactly" {
  set_time_limit(240s)

  // After 219 seconds of flood, 99 × 160 = 15,840 of it has expired and 219 × 72 = 15,768 is read.
  tab = open_tab("/")
  expect countdown(tab) == "2:39"
  wait(158s)
  expect countdown(tab) == "0:01" and totals(tab) == ["19,184", "0", "0", "0"]
  expect tab.texts(css(".standing small")) == ["loss in 0:01"]
  wait(1s)
  expect countdown(tab) == "0:00" and totals(tab) == ["19,200", "72", "0", "0"]
  expect tab.is_visible("Expiring unread now in P0")
  wait(1s)
  expect tab.texts(css(".standing small")) == ["160 lost"]
}

test "the advice for a flood is to split the key, however many readers are added" {
  tab = open_paused()
  for _ in 0..7 {
    expect tab.texts(css(".verdict button")) == ["Split the key acme"]
    tab.click("Add reader")
  }

  expect tab.has_text(css(".verdict p"), "P0 is sent 160 messages a second")
  expect tab.has_text(css(".verdict p"), "can read 100. Of those sent, 144 are acme's.")
  tab.click("Split the key acme")
  expect countdown(tab) == "Safe" and tab.count(css(".verdict button")) == 0

  // P0 is now sent 16 + 24 a second, so 5,280 go in 88 seconds.
  expect tab.texts(css(".verdict p")) == [
    "Most of the backlog is in P0, whose reader has 60 a second to spare for it."
      + " The backlog will be gone in 1:28.",
  ]
}

test "a crash shows up as advice to wait, then as a pause and as repeats" {
  set_time_limit(120s)
  tab = open_paused()
  step(tab, 4)
  tab.click("Kill reader 2")
  expect tab.is_visible("Reader 2 is dead, but the group doesn't know yet")
  step(tab, 20)
  expect totals(tab)[1..] == ["0", "288", "9"]
}

test "a backlog that grows too slowly for the countdown isn't called safe" {
  tab = open_paused()

  // Reader 1 is sent 188 a second.
  tab.type("A reader reads", "180")
  expect countdown(tab) == "15:00+"
  tab.type("A reader reads", "200")
  expect countdown(tab) == "Safe"
}

test "readers are advised when a surge has left more than can be read in time" {
  set_time_limit(120s)
  tab = open_lesson("Free play")
  tab.type("Messages are kept for", "300")
  tab.type("A flood adds", "400")
  floods = ["Flood cobalt", "Flood iris", "Flood fjord", "Flood lumen"]
  for flood in floods { tab.click(flood) }
  step(tab, 20)
  for flood in floods { tab.click(flood) }

  // P2 got 20 × 844 and P5 got 20 × 836. Reader 3 has time for 320 × 50 of each.
  expect tab.texts(css(".verdict h2, .verdict p")) == [
    "More readers will help",
    "Each reader can read more than it's sent, but 1,600 messages will expire in the next 15"
      + " minutes. With the partitions shared out, none would.",
  ]
  tab.click("Add 3 readers")
  expect countdown(tab) == "Safe"

  // P2 has just over half of the backlog.
  expect tab.is_visible("P2 already has its own reader. Another can't help it")
}

test "readers are advised as soon as a partition's share of the backlog is down to three quarters" {
  set_time_limit(120s)
  tab = open_lesson("Free play")
  for _ in 0..2 { tab.click("Add reader") }
  step(tab, 10)
  tab.type("A reader reads", "60")
  tab.click("Positions")
  tab.click("Rewind P3")
  tab.click("By 10 seconds")
  step(tab, 4)
  expect lane_backlogs(tab)[3] == "332" and backlog(tab) == "412"
  expect tab.is_visible("First in P2, if nothing changes")
  expect verdict(tab) == ["P3 already has its own reader. Another can't help it"]

  step(tab, 1)
  expect lane_backlogs(tab)[3] == "300" and backlog(tab) == "400"
  expect tab.texts(css(".verdict h2, .verdict p, .verdict button")) == [
    "More readers will help",
    "Reader 3 is sent 80 messages a second and can read 60. They come from several partitions,"
      + " which can be shared out.",
    "Add 1 reader",
  ]
  tab.click("Add 1 reader")
  expect countdown(tab) == "Safe"
}

test "a second countdown doesn't skip its last second" {
  set_time_limit(120s)
  tab = open_paused()
  for id in 1..=3 { tab.click("Stop reader {id}") }
  tab.type("Messages are kept for", "30")
  step(tab, 1)
  lost_before = lost(tab)

  // The oldest message is now unread, and has ten seconds more.
  tab.type("Messages are kept for", "40")
  step(tab, 10)
  expect countdown(tab) == "0:01" and lost(tab) == lost_before
  step(tab, 1)
  expect countdown(tab) == "0:00" and lost(tab) != lost_before
}

test "a key whose split is switched off floods its own partition again" {
  tab = open_paused()
  tab.click("Split acme")
  step(tab, 10)
  tab.click("Split acme")
  expect tab.texts(css(".inflow")) == ["160/s", "32/s", "44/s", "28/s", "40/s", "36/s"]
  expect lane_backlogs(tab) == ["5,180", "60", "180", "20", "140", "100"]
  expect countdown(tab) == "2:40" and verdict(tab)[1..] == ["Split the key acme"]
}

test "the advice counts the readers that have no partition" {
  tab = open_lesson("Rewind")
  expect tab.texts(css(".verdict p"))
    == ["Every message is read as it arrives. There's no partition left for 1 reader."]
  tab.click("Add reader")
  expect tab.texts(css(".verdict p"))
    == ["Every message is read as it arrives. There's no partition left for 2 readers."]
  expect latest(tab) == "3:00 A rebalance gave nobody a new partition."
}

test "once every reader is stopped, the advice asks for enough new ones" {
  tab = open_lesson("Free play")
  for id in 1..=3 { tab.click("Stop reader {id}") }
  tab.click("Log")
  log = tab.texts(css(".log li"))
  expect log.size == 6 and log[5] == "3:00 Reader 1 saved its positions and left."
  expect verdict(tab) == ["Nobody is reading", "Add 3 readers"] and countdown(tab) == "2:01"
}
