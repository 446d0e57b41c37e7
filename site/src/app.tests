import test_tabs { css, open_tab, wait }

with test_tabs

test "the clock runs, speeds up, pauses and steps" {
  tab = open_tab("/")
  wait(2s)
  expect tab.texts(css(".elapsed")) == ["3:02"]
  tab.click("4×")
  wait(1s)
  tab.click("Pause")
  wait(5s)
  expect tab.texts(css(".elapsed")) == ["3:06"]
  tab.click("Play")
  tab.click("Step one second")
  wait(5s)
  expect tab.texts(css(".elapsed")) == ["3:07"]
}
