import test_tabs { css, open_tab, role, wait }
import ./page_helpers { clock, open_paused, step }

expect axis_top(0) == 100 and axis_top(2000) == 3000 and axis_top(5280) == 10_000

test "the chart of group sizes levels off once P0 has its own reader" with test_tabs {
  tab = open_paused()

  // One reader falls behind by 340 - 100 a second. Two fall behind by 140, and waste 3 × 28 in a
  // pause. Three leave 88 of P0's, and more leave 60. Each starts from 5,280, and has 120 seconds.
  amounts = tab.texts(css(".amount"))
  expect amounts[..3] == ["34.1k", "22.2k", "15.8k"]
  expect amounts[3..] == List.filled(7, "12.5k")
  expect tab.texts(css(".outcomes small"))
    == ["", "", "now", "", "", "", "1 idle", "2 idle", "3 idle", "4 idle"]
  expect tab.attribute(css(".now .waiting"), "style") == "height: {15_840 * 85 / 34_080}%;"
}

test "the timeline joins the past to the forecast, and shades pauses and losses" with test_tabs {
  tab = open_paused()
  past = tab.attribute(css(".past"), "points") else ""
  future = tab.attribute(css(".future"), "points") else ""
  expect past.contains(" -60,0 -59,-88 ") and past.ends_with(" 0,-5280")
  expect future.starts_with("0,-5280 1,-5368 ") and future.ends_with(" 120,-15840")
  expect tab.texts(css(".top")) == ["20,000"]

  tab.click("Add reader")
  step(tab, 1)
  tab.type("Messages are kept for", "30")
  step(tab, 1)
  expect tab.attribute(css("path.pauses"), "d") == "M-2 0V-10000h1V0zM-1 0V-10000h1V0z"
  expect tab.attribute(css("path.losses"), "d") == "M-1 0V-10000h1V0z"
}

test "the chart of group sizes tells what's lost from what's waiting" with test_tabs {
  tab = open_paused()
  tab.type("Messages are kept for", "30")

  // Only 30 × 160 of the 15,840 would still be there.
  tab.hover(css(".now"))
  wait(1s)
  expect tab.texts(role(:tooltip)) == ["4,800 waiting, 11,040 lost"]
  expect tab.attribute(css(".now .lost"), "style") == "height: {11_040 * 85 / 34_080}%;"
}

test "the keyboard can find out how much of a column is lost" with test_tabs {
  tab = open_paused()
  tab.type("Messages are kept for", "30")
  tab.focus("Kill reader 3")
  for _ in 0..3 { tab.press("tab") }
  wait(1s)
  expect tab.texts(role(:tooltip)) == ["4,800 waiting, 11,040 lost"]
}

test "a column's tooltip follows the clock while the pointer rests on it" with test_tabs {
  set_time_limit(240s)
  tab = open_tab("/")
  tab.hover(css(".now"))
  wait(500ms)
  expect tab.texts(role(:tooltip)) == ["15,840 waiting, 0 lost"]
  wait(100s)
  expect clock(tab) == "4:40"
  expect tab.texts(role(:tooltip)) == ["19,200 waiting, 5,440 lost"]
}

test "a column's tooltip outlasts the clock's keys, until Escape or it's left" with test_tabs {
  set_time_limit(120s)
  tab = open_paused()
  by_pointer = each(true, false)
  column = css(".outcomes li:nth-child(4)")
  if by_pointer { tab.hover(column) } else { tab.focus(column) }
  wait(1s)
  expect tab.texts(role(:tooltip)) == ["12,480 waiting, 0 lost"]

  // P0 falls behind by another 88 before the fourth reader would come.
  tab.press("s")
  expect tab.texts(role(:tooltip)) == ["12,568 waiting, 0 lost"]
  expect tab.attribute(column, "aria-describedby") == "column-tip"
  tab.press("escape")
  expect not tab.is_visible(role(:tooltip))
  if by_pointer { tab.hover(css(".now")) } else { tab.press("shift+tab") }
  wait(1s)
  expect tab.texts(role(:tooltip)) == ["15,928 waiting, 0 lost"]
  if by_pointer { tab.hover(css("h1")) } else { tab.focus("Keys") }
  expect not tab.is_visible(role(:tooltip))
}

test "a press closes a column's tooltip, and the next column opens its own" with test_tabs {
  tab = open_paused()
  tab.hover(css(".now"))
  wait(1s)
  expect tab.texts(role(:tooltip)) == ["15,840 waiting, 0 lost"]
  tab.pointer_down()
  tab.pointer_up()
  expect not tab.is_visible(role(:tooltip))
  tab.hover(css(".outcomes li:nth-child(2)"))
  wait(1s)
  expect tab.texts(role(:tooltip)) == ["21,312 waiting, 852 lost"]
}

test "a scroll closes a tooltip that the keyboard opened" with test_tabs {
  set_time_limit(120s)
  tab = open_paused()
  tab.resize(1280, 1000)
  tab.focus(css(".now"))
  wait(1s)
  expect tab.texts(role(:tooltip)) == ["15,840 waiting, 0 lost"]
  tab.scroll_by(css(".board"), 0.0, 50.0)
  wait(1s)
  expect not tab.is_visible(role(:tooltip)) and tab.is_focused(css(".now"))
}
