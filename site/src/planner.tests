import test_tabs { BrowserTab, css, role, wait }
import ./page_helpers {
  all_but_readers, backlog, clock, flip, left_script, offered, open_lesson, open_paused, step,
  verdict,
}

with test_tabs

fn order(tab: BrowserTab) -> List<Text> { tab.texts(css(".order p")) }
fn unchanged(tab: BrowserTab) -> List<Text> { tab.texts(css(".unchanged dd")) }
fn refusal(tab: BrowserTab) -> List<Text> { tab.texts(css(".refusal :is(h3, .longer)")) }

const splits_acme = "It splits acme, whose messages will no longer be read in order."
const none_could = "With the same switches, none of the deadlines could be met."
const two_minutes_could = "With the same switches, the shortest deadline that could be met is 2:00."

fn moves(keys: Str) -> Text {
  "It moves {keys} to another partition, so new messages may be read before the old ones."
}

test "a hot key's plan follows the deadline, and comes true when it's applied" {
  set_time_limit(240s)
  tab = open_paused()
  tab.click("Plan a recovery")
  expect tab.texts(css(".planner [aria-pressed=true]")) == ["5:00"]
  expect offered(tab) == ["Split the key acme", "Add 3 readers", "1:28", "0"]
  expect order(tab) == [splits_acme] and unchanged(tab) == ["19,200", "12,480"]
  expect not tab.is_visible(css(".lone-source"))
  tab.click("1:00")
  expect offered(tab) == ["Split the key acme", "Read 130 a second", "Add 1 reader", "0:59", "0"]
  expect tab.is_visible("Backlog in 1:00") and unchanged(tab) == ["10,560", "0"]
  tab.click("5:00")
  tab.click("Apply plan")
  wait(5s)
  expect not tab.is_visible(role(:dialog)) and clock(tab) == "3:00" and tab.is_visible(left_script)
  tab.click("Log")
  expect tab.texts(css(".log li")) == [
    "3:00 In all, 3 rebalances moved P3 to reader 4, P4 to reader 5, P5 to reader 6, and paused 3"
      + " partitions.",
    "3:00 A rebalance moved P5 to reader 6, and paused 1 partition.",
    "3:00 1 reader joined.",
    "3:00 A rebalance moved P4 to reader 5, and paused 1 partition."
      + " Dealing them all afresh would have moved 2.",
    "3:00 1 reader joined.",
    "3:00 A rebalance moved P3 to reader 4, and paused 1 partition."
      + " Dealing them all afresh would have moved 3.",
    "3:00 1 reader joined.",
  ]

  step(tab, 87)
  expect backlog(tab) == "60"
  step(tab, 1)
  expect backlog(tab) == "0"
}

test "the plan keeps to the switches" {
  tab = open_paused()
  tab.click("Plan a recovery")
  flip(tab, ["Split overloaded keys", "Grow to more partitions"])
  expect offered(tab) == ["Read 180 a second", "Add 1 reader", "4:24", "0"]
  expect order(tab) == ["No key loses its order."] and tab.is_visible("Apply plan")
  flip(tab, ["Read faster", "Keep messages for 5:00"])
  expect refusal(tab) == ["No plan works in 5:00", none_could] and not tab.is_visible("Apply plan")
  expect unchanged(tab) == ["19,200", "12,480"]

  // It starts afresh each time.
  tab.click("Close")
  tab.click("Plan a recovery")
  flip(tab, ["Add readers"])
  expect offered(tab)[0] == "Split the key acme" and not tab.has_text(css(".offer"), "reader")
}

test "the planner says why it adds no readers for a lone partition" {
  tab = open_paused()
  tab.click("Add reader")
  step(tab, 10)
  tab.click("Plan a recovery")
  expect tab.texts(css(".lone-source")) == [
    "No plan adds readers, because the backlog comes from one partition that already has its own"
      + " reader. P0 has all 5,880.",
  ]

  expect offered(tab)
    == ["Split the key acme", "Read 110 a second", "Grow to 8 partitions", "2:44", "0"]
  expect order(tab) == [splits_acme, moves("grove, harbor, iris, juno, kite and lumen")]
  flip(tab, ["Read faster"])
  for deadline in ["1:00", "2:00", "5:00", "10:00", "15:00"] {
    tab.click(deadline)
    expect refusal(tab) == ["No plan works in {deadline}", none_could]
  }
}

test "a dead reader elsewhere doesn't let a plan add readers for a lone partition" {
  tab = open_paused()
  tab.click("Add reader")
  tab.click("Kill reader 4")
  step(tab, 1)
  tab.click("Plan a recovery")
  expect tab.texts(css(".lone-source"))[0].ends_with("P0 has 5,340 of the 5,368.")
  expect tab.is_visible("Apply plan") and not tab.has_text(css(".offer"), "reader")
}

test "a plan may replace a lone partition's reader once it's killed, before it's dropped" {
  tab = open_lesson("Free play")
  for _ in 0..3 { tab.click("Add reader") }
  step(tab, 10)
  tab.type("Usual traffic", "180")
  tab.click("Kill reader 3")
  step(tab, 3)
  expect verdict(tab) == ["Reader 3 is dead, but the group doesn't know yet"]
  tab.click("Plan a recovery")
  expect offered(tab) == ["Add 1 reader", "0:25", "0"]
  expect order(tab) == ["No key loses its order."] and not tab.is_visible(css(".lone-source"))
}

test "the planner says that it can only put off the loss of skipped messages" {
  tab = open_paused()
  tab.click("Flood acme")
  tab.click("Plan a recovery")
  expect not tab.is_visible(css(".skipped"))
  tab.click("Close")
  tab.click("Skip all")
  tab.click("Plan a recovery")
  expect offered(tab) == ["0:07", "5,280"] and unchanged(tab) == ["0", "5,280"]
  tab.click("2:00")
  expect offered(tab) == ["Keep messages for 5:00", "0:07", "0"]
  expect tab.texts(css(".skipped")) == [
    "Skipping left 5,280 messages to expire unread. No plan goes back for what was skipped, so"
      + " keeping messages longer only puts that loss off.",
  ]
}

test "changing nothing is only said to beat the changes that meet the deadline" {
  set_time_limit(240s)
  tab = open_paused()
  tab.click("Add reader")
  step(tab, 240)
  tab.click("Flood acme")
  tab.click("Plan a recovery")
  flip(tab, ["Read faster"])
  expect offered(tab) == ["3:20", "7,200"]
  expect tab.texts(css(".offer :is(h3, p)")) == [
    "Nothing needs to change",
    "The deadline is met as things are, and no allowed change that meets it would lose fewer"
      + " messages.",
  ]

  // This change is allowed, and loses none, but takes 20 seconds too long for 5:00.
  tab.click("10:00")
  expect offered(tab) == ["Keep messages for 5:00", "5:20", "0"]
}

test "a plan that grows names the keys that move" {
  tab = open_lesson("Too few partitions")
  tab.click("Plan a recovery")
  tab.click("2:00")
  expect offered(tab) == ["Grow to 6 partitions", "Add 3 readers", "1:55", "0"]
  expect order(tab) == [moves("dune, ember, fjord, juno, kite and lumen")]
  tab.click("5:00")
  flip(tab, ["Grow to more partitions"])
  expect offered(tab) == ["Read 160 a second", "2:20", "0"]
}

test "after an outage, the planner names a deadline that could be met, and counts the loss" {
  set_time_limit(240s)
  tab = open_lesson("Free play")
  for reader in 1..=3 { tab.click("Kill reader {reader}") }
  step(tab, 110)
  tab.click("Plan a recovery")
  flip(tab, all_but_readers)
  tab.click("1:00")
  expect refusal(tab) == ["No plan works in 1:00", two_minutes_could]
  tab.click("2:00")
  expect offered(tab) == ["Add 6 readers", "1:32", "0"]
  tab.click("10:00")
  expect offered(tab) == ["Add 3 readers", "7:35", "0"]

  tab.click("Close")
  step(tab, 20)
  tab.click("Plan a recovery")
  tab.click("10:00")
  expect offered(tab) == ["Keep messages for 5:00", "Add 3 readers", "8:15", "0"]
  flip(tab, ["Keep messages for 5:00"])
  expect offered(tab) == ["Add 3 readers", "8:03", "660"]

  // Free play has no script to leave.
  tab.click("Apply plan")
  expect tab.count(css(".reader")) == 3 and not tab.is_visible(left_script)
}

test "the stream stands still while the planner is open, and then runs on" {
  tab = open_lesson("Free play")
  tab.click("Play")
  tab.click("Plan a recovery")
  expect tab.is_visible("Nothing needs to change") and not tab.is_visible("Apply plan")
  expect offered(tab) == ["0:00", "0"]
  for key in ["s", "a", "p", "n", "shift+r", "?"] { tab.press(key) }
  wait(10s)
  expect clock(tab) == "3:00" and tab.count(css("dialog")) == 1
  tab.click("Close")
  wait(2s)
  expect clock(tab) == "3:02" and tab.count(css(".reader")) == 3
}

test "a plan can split several keys, and take the whole of its deadline" {
  set_time_limit(120s)
  tab = open_lesson("Free play")
  tab.type("Usual traffic", "400")
  tab.type("A flood adds", "400")
  tab.click("Flood acme")
  step(tab, 30)
  tab.click("Plan a recovery")
  tab.click("1:00")
  expect refusal(tab) == ["No plan works in 1:00", two_minutes_could]
  tab.click("2:00")
  expect offered(tab) == [
    "Split the key acme",
    "Split the key fjord",
    "Read 270 a second",
    "Grow to 7 partitions",
    "Add 4 readers",
    "2:00",
    "0",
  ]

  expect order(tab)[0]
    == "It splits acme and fjord, whose messages will no longer be read in order."
  expect unchanged(tab) == ["137,700", "9,300"]
}

test "two floods that the advice has no button for still have a plan" {
  set_time_limit(120s)
  tab = open_paused()
  tab.type("A flood adds", "400")
  tab.click("Flood birch")
  expect tab.texts(css("td:has(.badge)")) == ["acme overloaded", "birch overloaded"]
  expect verdict(tab) == ["The readers are too slow. More of them won't clear this"]
  tab.click("Plan a recovery")
  expect offered(tab) == [
    "Split the key acme",
    "Split the key birch",
    "Read 150 a second",
    "Grow to 8 partitions",
    "Add 5 readers",
    "3:50",
    "0",
  ]
}

test "a plan leaves the script even if it's the lesson's next step, and a playing clock plays on" {
  tab = open_lesson("Too few readers")
  tab.click("Play")
  tab.click("Plan a recovery")
  flip(tab, all_but_readers)
  expect tab.texts(css(".offer li")) == tab.texts(css(".guide .primary"))
  tab.click("Apply plan")
  wait(2s)
  expect tab.is_visible(left_script) and clock(tab) == "3:02"
}

test "the planner works by keyboard" {
  tab = open_paused()
  tab.focus("Plan a recovery")
  tab.press("enter")
  tab.press("escape")
  expect not tab.is_visible(role(:dialog)) and tab.is_focused("Plan a recovery")
  tab.press("enter")

  // From Close, there are five deadlines, five switches and then Apply plan.
  for _ in 0..4 { tab.press("tab") }
  tab.press("enter")
  for _ in 0..2 { tab.press("tab") }
  tab.press("space")
  expect tab.is_visible("Backlog in 10:00") and not tab.is_checked("Split overloaded keys")
  for _ in 0..5 { tab.press("tab") }
  tab.press("enter")
  expect tab.is_visible(left_script) and tab.is_focused("Plan a recovery")
}

test "the planner and its button fit a phone" {
  set_time_limit(120s)
  tab = open_paused()
  tab.resize(390, 800)
  expect not tab.bounding_box("Plan a recovery").overlaps(tab.bounding_box("Split the key acme"))
  tab.click("Plan a recovery")
  wait(1s)
  box = tab.bounding_box(role(:dialog))
  expect box.x >= 0.0 and box.x + box.width <= 390.0 and box.y + box.height <= 800.0
  expect not tab.overflows_horizontally(role(:dialog))
  tab.click("Apply plan")
  expect tab.count(css(".reader")) == 6
}
