import test_tabs { css }
import ./page_helpers { countdown, latest, open_paused, step }

with test_tabs

test "the sliders change the traffic and the readers at once" {
  tab = open_paused()
  tab.type("Usual traffic", "50")
  tab.type("A flood adds", "200")
  tab.type("A reader reads", "300")
  expect tab.texts(css(".setting strong")) == ["50%", "200/s", "300/s", "2:00", "10 s"]
  expect tab.texts(css(".inflow")) == ["220/s", "16/s", "22/s", "14/s", "20/s", "18/s"]
  expect tab.texts(css(".load")) == ["78% load", "12% load", "13% load"]
}

test "keeping messages for less time loses those that are already too old" {
  tab = open_paused()
  tab.type("Messages are kept for", "30")
  expect countdown(tab) == "0:01"
  step(tab, 1)

  // The backlog would have been 5,368, and only 30 × 160 = 4,800 are kept.
  expect tab.texts(css(".standing small")) == ["568 lost"]

  // Keeping them for longer again stops the loss, but brings nothing back.
  tab.type("Messages are kept for", "40")
  expect tab.texts(css(".standing small")) == ["loss in 0:19", "568 lost"]
}

test "a reader that saves every second has nothing to repeat" {
  tab = open_paused()
  tab.type("Positions are saved every", "1")
  step(tab, 2)
  tab.click("Kill reader 3")
  expect latest(tab) == "3:02 Reader 3 was killed, with nothing unsaved."
}

test "a rebalance can be made to pause every partition" {
  tab = open_paused()
  tab.click("A rebalance pauses every partition")
  tab.click("Add reader")
  expect tab.count(css(".stall")) == 6
}

test "each slider goes between its limits" {
  tab = open_paused()
  (name, low, high) = each(
    ("Usual traffic", "0", "400"),
    ("A flood adds", "20", "400"),
    ("A reader reads", "20", "300"),
    ("Messages are kept for", "30", "300"),
    ("Positions are saved every", "1", "30"),
  )
  expect tab.attribute(name, "min") == low and tab.attribute(name, "max") == high
}
