import test_tabs { css, open_tab, wait }
import ./page_helpers {
  backlog, clock, countdown, go_on, open_lesson, repeated, step, totals, verdict,
}

with test_tabs

test "hot key: readers only buy time, and splitting is safe" {
  tab = open_lesson("Hot key")
  go_on(tab)

  // 4,320 of the flood is read so far, and 160 (t - 60) first exceeds 4,320 + 100 t at 233.
  expect countdown(tab) == "3:53" and tab.count(css(".reader.idle")) == 2
  go_on(tab)
  expect countdown(tab) == "Safe" and tab.is_visible("3 of 3")
}

test "the example in README.md runs as shown" {
  tab = open_tab("/")
  wait(2s)
  for button in ["Pause", "Start over"] { tab.click(button) }
  expect (clock(tab), backlog(tab), countdown(tab)) == ("3:00", "5,280", "2:39")
  tab.click(css(".guide .primary", text: "Add 5 readers"))
  expect countdown(tab) == "3:53" and tab.count(css(".reader.idle")) == 2
  tab.click(css(".guide .primary", text: "Split the key acme"))
  expect countdown(tab) == "Safe"
  expect tab.has_text(css(".verdict p"), "The backlog will be gone in 1:28.")
}

test "too few readers: adding them is advised, and works" {
  tab = open_lesson("Too few readers")
  expect verdict(tab) == ["More readers will help", "Add 3 readers"]
  expect tab.has_text(css(".verdict p"), "Reader 3 is sent 142 messages a second")

  // The advice's own button counts as the lesson's step too.
  tab.click(css(".verdict button"))
  expect verdict(tab) == ["The readers will catch up"]
  expect tab.count(css(".stall")) == 3 and tab.is_visible("2 of 2")
}

test "too few partitions: new readers are idle until there are more" {
  tab = open_lesson("Too few partitions")
  go_on(tab)
  expect verdict(tab)[0].starts_with("There are too few partitions")
  expect tab.count(css(".reader.idle")) == 3
  go_on(tab)
  expect verdict(tab) == ["The readers will catch up"] and tab.count(css(".reader.idle")) == 0
}

test "crash: only the killed reader's work is repeated" {
  set_time_limit(120s)
  tab = open_lesson("Crash")
  go_on(tab)
  go_on(tab)
  expect verdict(tab) == ["More readers will help", "Add 1 reader"]
  go_on(tab)
  step(tab, 12)

  // Of four readers, reader 2 had P1 and P5, and it last saved 8 seconds before it died.
  expect repeated(tab) == "{8 * (32 + 36)}"
}

test "rewind: a faster reader shortens the replay, while another sits idle" {
  tab = open_lesson("Rewind")

  // 93 × 44 = 4,092 wait after the pause. They go at 56 a second, or at 206.
  for clears_in in ["1:17", "0:23"] {
    go_on(tab)
    expect verdict(tab) == ["P2 already has its own reader. Another can't help it"]
    expect tab.has_text(css(".verdict p"), "gone in {clears_in}.")
      and tab.count(css(".reader.idle")) == 1
  }
}

test "doing something else leaves the script, and starting over returns to it" {
  tab = open_lesson("Hot key")
  tab.click("Kill reader 1")
  step(tab, 1)
  expect tab.has_text(css(".guide p"), "left the script") and tab.count(css(".guide .primary")) == 0
  tab.click("Start over")
  expect tab.is_visible("1 of 3") and totals(tab) == ["5,280", "0", "0", "0"]
}

test "a lesson with fewer partitions can be opened while the others are on show" {
  tab = open_lesson("Free play")
  tab.click("Positions")
  tab.click("Add partition")
  expect tab.has_text(css(".guide p"), "It's all yours.")
  tab.click("Too few partitions")
  expect tab.count(css(".lane")) == 3 and tab.count(css("tbody tr")) == 3
}
