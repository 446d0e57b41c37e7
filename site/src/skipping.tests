// A skip, as a presenter sees it.
import test_tabs { BrowserTab, css }
import ./page_helpers {
  backlog, countdown, go_on, lane_backlogs, latest, left_script, lost, open_lesson, repeated, step,
}

with test_tabs

fn open_positions(lesson: Str) -> BrowserTab {
  tab = open_lesson(lesson)
  tab.click("Positions")
  tab
}

// A partition's Saved, Next to read and Sent.
fn positions(tab: BrowserTab, index: Size) -> List<Text> {
  tab.texts(css("tbody td"))[8 * index + 2..8 * index + 5]
}

test "a skip empties a flooded partition, which then falls behind again" {
  tab = open_positions("Hot key")
  tab.click("Skip P0")
  expect latest(tab) == "3:00 A skip took 5,280 messages out of the backlog."
  expect backlog(tab) == "0" and positions(tab, 0) == ["14,400", "14,400", "14,400"]
  expect tab.texts(css(".who"))[0] == "Reader 1 P0 P3" and tab.is_visible(left_script)
  step(tab, 3)
  expect backlog(tab) == "480"
  step(tab, 7)
  expect backlog(tab) == "1,096"
}

test "Skip all makes one log entry, and doesn't pause a partition that has no backlog" {
  tab = open_positions("Too few readers")
  tab.click("Skip all")
  tab.click("Log")
  expect tab.texts(css(".log li")) == ["3:00 A skip took 5,460 messages out of the backlog."]
  expect tab.count(css(".stall")) == 5 and not tab.is_visible(css(".lane:nth-child(4) .stall"))
  expect tab.is_visible(left_script)
  step(tab, 3)
  expect backlog(tab) == "1,026" and lane_backlogs(tab)[3] == "0"
}

test "a skip cuts a replay short" {
  tab = open_positions("Rewind")
  go_on(tab)
  step(tab, 10)
  tab.click("Skip P2")
  expect latest(tab) == "3:10 A skip took 3,700 messages out of the backlog."
  for (seconds, expected) in [(3, "132"), (2, "20"), (1, "0")] {
    step(tab, seconds)
    expect backlog(tab) == expected and repeated(tab) == "700"
  }
}

test "a rewind counts back from a skip" {
  tab = open_positions("Rewind")
  go_on(tab)
  tab.click("Skip P2")
  tab.click("Rewind P2")
  tab.click("By 10 seconds")
  expect backlog(tab) == "440" and positions(tab, 2)[0] == "7,480"
  step(tab, 30)
  expect backlog(tab) == "0" and repeated(tab) == "440"

  // Everything that was skipped had been read before.
  expect countdown(tab) == "Safe"
}

test "whoever takes over from a dead reader starts from the skip" {
  set_time_limit(120s)
  tab = open_positions("Crash")
  go_on(tab)
  tab.click("Skip all")
  expect latest(tab) == "3:08 A skip took 544 messages out of the backlog."
  expect tab.count(css(".stall")) == 2
  step(tab, 6)
  expect tab.texts(css(".lane:is(:nth-child(2), :nth-child(6)) .stall"))
    == ["Paused 3 s · reader 3 starts at #6,016", "Paused 3 s · reader 4 starts at #6,768"]
  step(tab, 54)
  expect backlog(tab) == "0" and repeated(tab) == "0"
}

test "a skip is disabled until there's a backlog, and works with no readers" {
  tab = open_positions("Free play")
  expect tab.is_disabled("Skip all")
  for index in 0..6 { expect tab.is_disabled("Skip P{index}") }
  for reader in 1..=3 { tab.click("Kill reader {reader}") }
  step(tab, 20)
  tab.click("Skip all")
  expect latest(tab) == "3:20 A skip took 4,400 messages out of the backlog."
  step(tab, 5)
  tab.click("Add reader")
  expect backlog(tab) == "1,100" and positions(tab, 0)[1] == "8,000"
}

test "skipped messages are lost as they expire, at the end of the countdown" {
  set_time_limit(120s)
  tab = open_positions("Hot key")
  tab.click("Flood acme")
  tab.click("Skip P0")
  tab.type("Messages are kept for", "40")

  // They came in the last 33 seconds, 160 in each.
  expect countdown(tab) == "0:08"
  expect tab.texts(css(".verdict p"))
    == ["Every message is read as it arrives. Skipping left 5,280 messages to expire unread."]
  step(tab, 7)
  expect (backlog(tab), lost(tab)) == ("0", "0")
  step(tab, 1)
  expect lost(tab) == "160" and tab.is_visible("Expiring unread now in P0")
  step(tab, 33)
  expect lost(tab) == "5,280" and countdown(tab) == "Safe"
  expect tab.texts(css(".verdict p")) == ["Every message is read as it arrives."]
}

test "a rewind saves skipped messages, and reading them isn't a repeat" {
  set_time_limit(120s)
  tab = open_positions("Hot key")
  tab.click("Flood acme")
  tab.click("Skip P0")
  tab.click("Rewind P0")
  tab.click("By 10 seconds")
  tab.type("Messages are kept for", "60")
  step(tab, 60)

  // Of the 5,280, the last 10 × 160 are read.
  expect (lost(tab), repeated(tab)) == ("3,680", "0")
}
