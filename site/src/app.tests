import test_tabs { css, open_tab, role, wait }
import ./page_helpers { clock, open_paused }

with test_tabs

test "the clock runs, speeds up, pauses and steps" {
  tab = open_tab("/")
  wait(2s)
  expect clock(tab) == "3:02"
  tab.click("4×")
  wait(1s)
  tab.click("Pause")
  wait(5s)
  expect clock(tab) == "3:06"
  tab.click("Play")
  tab.click("Step one second")
  wait(5s)
  expect clock(tab) == "3:07"
}

test "a presenter can drive the page from the keyboard" {
  tab = open_tab("/")
  for key in ["p", "n", "a", "s"] { tab.press(key) }
  wait(2s)
  expect clock(tab) == "3:01" and tab.count(css(".reader")) == 3 + 5 + 1
  tab.press("shift+r")
  expect tab.count(css(".reader")) == 3
  tab.press("?")
  expect tab.is_visible(css(".glossary"))
  tab.click("Close")
  expect not tab.is_visible(css(".glossary"))
}

test "the help describes the planner and the skip" {
  tab = open_tab("/")
  tab.click("Help")
  expect tab.has_text(css(".glossary"), "Press Plan a recovery, beside the advice, and pick a")
  expect tab.has_text(css(".glossary"), "Press Skip all, or skip one in the Positions table.")
}

test "the page fits a phone and a tablet" {
  set_time_limit(120s)
  tab = open_tab("/")
  for width in [360, 800] {
    tab.resize(width, 800)
    expect not tab.overflows_horizontally(css("html"))
  }
}

test "random use never breaks the page" {
  set_time_limit(240s)
  tab = open_paused()
  tab.run_random_steps(60)
}

test "nothing is told only to someone who points at it" {
  tab = open_paused()
  for topic in ["Keys", "Positions", "Log"] {
    tab.click(topic)

    // A title shows only under the pointer, and a tip also shows where the focus is.
    expect tab.count(css("[title]")) == 0 and tab.count(css("[data-tip]")) > 0
    expect tab.count(css("[data-tip]:not(button, [tabindex='0'])")) == 0
  }
}

// Stet's tooltips read their `data-tip` only as they open, so that suits only text that never
// changes.
test "every tooltip that's left open says what it would if it were opened afresh" {
  set_time_limit(240s)
  tab = open_tab("/")
  for button in ["Pause", "Positions"] { tab.click(button) }
  tab.focus("Play")
  var seen = Set<Text>()
  for _ in 0..70 {
    tab.press("tab")
    wait(500ms)
    if not tab.is_visible(role(:tooltip)) { continue }

    // A real press would close the tooltip.
    tab.fire_event(role(:button, "Step one second"), "click")
    left_open = tab.texts(role(:tooltip))
    for key in ["shift+tab", "tab"] { tab.press(key) }
    wait(500ms)
    expect tab.texts(role(:tooltip)) == left_open
    seen.add(left_open[0])
  }

  expect seen.has("Rewind P5") and clock(tab) != "3:00"
}
