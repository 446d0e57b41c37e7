import test_tabs { css }
import ./helpers { open_paused, step }

with test_tabs

test "each lane shows its traffic, its backlog and where its reader is" {
  tab = open_paused()
  expect tab.texts(css(".lane:first-child .key")) == ["acme", "grove"]
  expect tab.texts(css(".inflow")) == ["160/s", "32/s", "44/s", "28/s", "40/s", "36/s"]
  expect tab.texts(css(".backlog")) == ["5,280", "0", "0", "0", "0", "0"]

  // 5,280 messages are 33 seconds' worth, of the 120 that the lane shows.
  expect tab.attribute(css(".lane:first-child .cursor"), "style") == "left: 27.5%;"
}

test "a key floods its own partition until it's clicked again" {
  tab = open_paused()
  tab.click("Flood acme")
  tab.click("Flood kite")
  step(tab, 2)
  expect tab.texts(css(".inflow")) == ["40/s", "32/s", "44/s", "28/s", "160/s", "36/s"]
  expect tab.texts(css(".backlog")) == ["5,216", "0", "0", "0", "184", "0"]
}
