import test_tabs { BrowserTab, css, open_blank_tab, open_tab, role, wait }
import ./page_helpers { clock, go_on, lane_backlogs, latest, open_lesson, open_paused, step }

with test_tabs

fn cells(tab: BrowserTab) -> List<Text> { tab.texts(css("tbody td")) }

test "the flooded key tops the table, and is overloaded until it's split" {
  tab = open_paused()
  expect cells(tab)[..4] == ["acme overloaded", "P0", "144", "4,752"]
  expect tab.count(css(".badge")) == 1
  tab.click("Split acme")
  expect cells(tab)[..4] == ["acme", "All", "144", "4,752"]
}

test "the positions account for every message" {
  tab = open_paused()
  tab.click("Positions")
  tab.type("Messages are kept for", "30")
  step(tab, 1)

  // P0 was sent 120 × 40 and then 61 × 160, and had read 4,800 + 60 × 72 when it last saved.
  expect cells(tab)[..7] == ["P0", "9,760", "9,120", "9,760", "14,560", "0", "568"]
  expect tab.texts(css(".ledger")) == ["47,140 sent = 41,772 read + 4,800 still unread + 568 lost"]
}

test "one partition can be rewound to its oldest message" {
  tab = open_paused()
  tab.click("Positions")
  for _ in 0..2 {
    tab.click("Rewind P1")
    tab.click("To the oldest message")
    expect lane_backlogs(tab) == ["5,280", "3,840", "0", "0", "0", "0"]
  }
}

test "the log lists what happened, newest first" {
  tab = open_paused()
  tab.click("Log")
  expect tab.is_visible("Nothing has happened to the readers yet. Add one, or kill one.")
  tab.click("Kill reader 3")
  step(tab, 1)
  tab.click("Add reader")
  expect tab.texts(css(".log li")) == [
    "3:01 A rebalance moved P2 to reader 4, P5 to reader 4, and paused 2 partitions.",
    "3:01 Reader 3 didn't answer, and was dropped from the group.",
    "3:01 1 reader joined.",
    "3:00 Reader 3 was killed, with nothing unsaved.",
  ]
}

test "every column of the Keys table fits a phone" {
  set_time_limit(120s)
  tab = open_paused()
  tab.resize(390, 800)
  expect cells(tab)[0] == "acme overloaded"
  panel = tab.bounding_box(css(".details [role=tabpanel]"))
  boxes = tab.bounding_boxes(css(".details :is(th, td)"))
  expect boxes.size == 5 * 13
  expect boxes.all(box => box.width > 0.0 and box.x + box.width <= panel.x + panel.width + 0.5)
}

test "every figure and button of the Positions table is inside its panel" {
  set_time_limit(120s)
  tab = open_paused()
  tab.click("Positions")
  for width in [390, 768, 1024] {
    tab.resize(width, 800)
    panel = tab.bounding_box(css(".details [role=tabpanel]"))
    boxes = tab.bounding_boxes(css(".positions tbody :is(td, button.icon)"))
    expect boxes.size == 6 * (8 + 2) and not tab.overflows_horizontally(css(".positions"))
    expect boxes.all(
      box => box.width > 0.0
        and box.x >= panel.x - 0.5
        and box.x + box.width <= panel.x + panel.width + 0.5
    )
    expect not tab.bounding_box("Rewind P0").overlaps(tab.bounding_box("Skip P0"))
  }
}

test "a partition can be skipped by keyboard alone on a phone, and the keys still work after" {
  set_time_limit(120s)
  tab = open_paused()
  tab.resize(390, 800)
  tab.focus("Keys")
  tab.press("right")
  expect tab.bounding_box("Skip P0").width > 0.0
  for _ in 0..12 {
    if not tab.is_focused(role(:button, "Skip P0")) { tab.press("tab") }
  }

  tab.press("enter")
  expect latest(tab) == "3:00 A skip took 5,280 messages out of the backlog."
  tab.press("s")
  expect clock(tab) == "3:01"
  tab.press("tab")
  expect tab.is_focused(role(:button, "Rewind P1"))
}

// The first word of each row, which is its key or its partition.
fn order(tab: BrowserTab) -> List<Text> {
  tab.texts(css("tbody td:first-child")).map(text => Text(text.cut(' ').0))
}

// Lets time pass without moving the pointer.
fn step_by_key(tab: BrowserTab, seconds: Size) {
  for _ in 0..seconds { tab.press("s") }
}

test "a click splits the key that the pointer came to rest on, a minute before" {
  set_time_limit(240s)
  tab = open_lesson("Too few readers")
  go_on(tab)
  tab.hover("Split kite")
  place = tab.bounding_box("Split kite")
  expect cells(tab)[15..19] == ["kite", "P4", "36", "672"]
  step_by_key(tab, 60)
  expect cells(tab)[15..19] == ["kite", "P4", "36", "0"] and tab.bounding_box("Split kite") == place
  tab.pointer_down()
  tab.pointer_up()
  expect tab.is_checked("Split kite") and tab.count(css("tbody input:checked")) == 1
  tab.hover("Keys")
  expect order(tab)[..4] == ["iris", "cobalt", "acme", "birch"]
}

fn rows(tab: BrowserTab) -> List<Text> { tab.texts(css("tbody tr")) }

// A flood of kite is about to lift it, and P4, past the others.
fn open_sorted(browser: Str, topic: Str, header: Str) -> BrowserTab {
  tab = open_tab("/", browser: browser)
  tab.click("Pause")
  tab.type("A flood adds", "400")
  tab.click("Flood kite")
  tab.click(topic)
  tab.click(role(:button, header))
  tab
}

test "however a table is sorted, the pointer holds its rows' order, and nothing else" {
  set_time_limit(240s)
  (topic, header) = each(
    ("Keys", "Key"),
    ("Keys", "Partition"),
    ("Keys", "Sent/s"),
    ("Keys", "Backlog"),
    ("Positions", "Partition"),
    ("Positions", "Oldest kept"),
    ("Positions", "Saved"),
    ("Positions", "Next to read"),
    ("Positions", "Sent"),
    ("Positions", "Repeated"),
    ("Positions", "Lost"),
  )
  (tab, untouched) = (open_sorted("one", topic, header), open_sorted("other", topic, header))
  before = order(tab)

  // These let time pass, add readers, split a key and start over, as the pointer goes down the
  // rows.
  for index, keys in [["s", "s"], ["n", "n"], ["s", "s"], ["shift+r", "s"]] {
    tab.hover(css("tbody tr:nth-child({index + 1}) td:first-child"))
    for key in keys {
      tab.press(key)
      untouched.press(key)
      expect order(tab) == before and rows(tab).sorted() == rows(untouched).sorted()
    }
  }

  tab.hover(role(:button, header))
  expect rows(tab) == rows(untouched)
}

test "a row's open menu holds the rows too, so that it rewinds the partition it was opened for" {
  set_time_limit(120s)
  tab = open_sorted("one", "Positions", "Sent")
  tab.click("Play")
  tab.click("Rewind P4")
  tab.hover("By 30 seconds")
  wait(5s)
  expect clock(tab) == "3:05" and order(tab) == ["P3", "P1", "P5", "P4", "P2", "P0"]
  expect tab.texts(css("tbody td:nth-child(5)"))[3..5] == ["9,400", "8,140"]
  tab.pointer_down()
  tab.pointer_up()
  expect latest(tab) == "3:05 A rewind put 1,540 messages back into the backlog."
  expect lane_backlogs(tab)[4] == "3,400"
  tab.hover("Positions")
  expect order(tab) == ["P3", "P1", "P5", "P2", "P4", "P0"]
}

test "a tap splits the key that the finger came down on" {
  set_time_limit(120s)
  tab = open_blank_tab()
  tab.add_touch_screen()
  tab.visit("/")
  for button in ["Pause", "Flood kite"] { tab.tap(button) }
  tab.finger_down("Split birch", 10.0, 10.0)
  step_by_key(tab, 1)
  tab.finger_up()
  expect tab.is_checked("Split birch") and order(tab)[..3] == ["acme", "grove", "birch"]
  wait(1s)
  expect order(tab)[..4] == ["acme", "grove", "kite", "birch"]
}

test "the rows stay under the pointer when the picture above them shrinks" {
  set_time_limit(120s)
  tab = open_paused()
  tab.resize(1280, 1000)
  for _ in 0..7 { tab.click("Add reader") }
  for reader in [9, 10] { tab.click("Kill reader {reader}") }
  tab.scroll_by(css(".board"), 0.0, 450.0)
  tab.hover("Split cobalt")
  (board, place) = (tab.bounding_box(css(".board")), tab.bounding_box("Split cobalt"))
  step_by_key(tab, 6)
  expect board.y + board.height > 100.0
    and tab.bounding_box(css(".board")).height < board.height - 50.0
  expect (tab.bounding_box("Split cobalt").y - place.y).abs() < 1.0
}

test "a partition that comes while the pointer holds the rows goes at the end" {
  tab = open_paused()
  for button in ["Too few partitions", "Add 3 readers", "Positions"] { tab.click(button) }
  tab.click(role(:button, "Sent"))
  tab.hover("Rewind P0")
  tab.press("n")

  // The new ones have been sent nothing, so they'd be sorted first.
  expect order(tab) == ["P0", "P1", "P2", "P3", "P4", "P5"]
  tab.hover("Positions")
  expect order(tab) == ["P3", "P4", "P5", "P0", "P1", "P2"]
  tab.hover("Rewind P0")
  tab.press("shift+r")
  expect order(tab) == ["P0", "P1", "P2"]
}
