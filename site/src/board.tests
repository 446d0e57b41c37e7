import test_tabs { css }
import ./page_helpers { lane_backlogs, latest, open_paused, step }

with test_tabs

test "each lane shows its traffic, its backlog and where its reader is" {
  tab = open_paused()
  expect tab.texts(css(".lane:first-child .key")) == ["acme", "grove"]
  expect tab.texts(css(".inflow")) == ["160/s", "32/s", "44/s", "28/s", "40/s", "36/s"]
  expect lane_backlogs(tab) == ["5,280", "0", "0", "0", "0", "0"]

  // 5,280 messages are 33 seconds' worth, of the 120 that the lane shows.
  expect tab.attribute(css(".lane:first-child .cursor"), "style") == "left: 27.5%;"
}

test "a key floods its own partition until it's clicked again" {
  tab = open_paused()
  tab.click("Flood acme")
  tab.click("Flood kite")
  step(tab, 2)
  expect tab.texts(css(".inflow")) == ["40/s", "32/s", "44/s", "28/s", "160/s", "36/s"]
  expect lane_backlogs(tab) == ["5,216", "0", "0", "0", "184", "0"]
}

test "a new reader takes one partition, which pauses for three seconds" {
  tab = open_paused()
  expect tab.texts(css(".load")) == ["188% load", "72% load", "80% load"]
  tab.click("Add reader")
  expect tab.texts(css(".who"))
    == ["Reader 1 P0", "Reader 2 P1 P4", "Reader 3 P2 P5", "Reader 4 P3"]
  expect latest(tab)
    == "3:00 A rebalance moved P3 to reader 4, and paused 1 partition."
      + " Dealing them all afresh would have moved 3."

  // The wire runs from the middle of the fourth of six rows to that of the last of four.
  expect tab.attribute(css(".wire.stalled"), "d") == "M0 583C60 583 40 875 100 875"
  step(tab, 2)
  expect tab.texts(css(".stall")) == ["Paused 1 s · reader 4 starts at #5,040"]
  step(tab, 1)
  expect tab.count(css(".stall")) == 0
}

test "a killed reader's partitions wait for the timeout, and start again from the last save" {
  tab = open_paused()
  step(tab, 4)
  tab.click("Kill reader 2")
  expect tab.has_text(css(".latest"), "killed. 288 messages that it read")
  step(tab, 5)
  expect tab.texts(css(".dead .load")) == ["Dead, times out in 1 s"]
  expect tab.count(css(".stall", text: "Held by reader 2, which is dead")) == 2
  step(tab, 1)

  // It last saved at 3:00, when P1 had been sent 180 × 32 messages, and P4 180 × 40.
  expect tab.texts(css(".stall"))
    == ["Paused 3 s · reader 1 starts at #5,760", "Paused 3 s · reader 3 starts at #7,200"]
}

test "extra readers sit idle, and both buttons stop at their limits" {
  tab = open_paused()
  for _ in 0..7 { tab.click("Add reader") }
  expect tab.is_disabled("Add reader") and tab.count(css(".reader.idle")) == 4
  for _ in 0..2 { tab.click("Add partition") }
  expect tab.is_disabled("Add partition") and tab.count(css(".reader.idle")) == 2
  tab.click("Kill reader 1")
  tab.click("Add reader")
  expect tab.count(css(".reader")) == 10 and tab.count(css(".wire")) == 8
}

test "every reader can be stopped, and one brought back" {
  tab = open_paused()
  for id in 1..=3 { tab.click("Stop reader {id}") }
  expect tab.is_visible("There are no readers.") and tab.count(css(".wire")) == 0
  expect tab.count(css(".stall", text: "No reader")) == 6
  tab.click("Add reader")
  expect tab.texts(css(".who")) == ["Reader 4 P0 P1 P2 P3 P4 P5"]
}

test "a rewind puts ten seconds of each partition back" {
  tab = open_paused()
  tab.click("Rewind all")
  tab.click("By 10 seconds")
  expect lane_backlogs(tab) == ["6,880", "320", "440", "280", "400", "360"]
  expect latest(tab) == "3:00 A rewind put 3,400 messages back into the backlog."
}

test "a lane draws its saved position, and each kind of message in its own color" {
  tab = open_paused()
  expect tab.texts(css(".full .who")) == ["Reader 1 P0 P3"]
  step(tab, 3)
  expect tab.attribute(css(".lane:last-child .saved"), "style") == "left: 2.5%;"
  tab.click("Kill reader 3")
  tab.click("Flood lumen")
  step(tab, 1)

  // P5's newest bar has 26 from fjord and 130 from lumen. The three before it weren't saved.
  expect tab.attribute(css(".lane:last-child .layer-waiting"), "d") == "M0 0V-26h.75V0z"
  expect tab.attribute(css(".lane:last-child .layer-flood"), "d") == "M0 -26V-156h.75V-26z"
  expect tab.attribute(css(".lane:last-child .layer-repeat"), "d")
    == "M1 0V-36h.75V0zM2 0V-36h.75V0zM3 0V-36h.75V0z"
}

test "a killed reader isn't said to have saved work that has merely expired" {
  tab = open_paused()
  tab.click("Add reader")
  tab.type("Messages are kept for", "30")
  step(tab, 3)

  // Reader 1 has only P0. It has read 300 since 3:00, each just before it expired.
  tab.click("Kill reader 1")
  expect latest(tab)
    == "3:03 Reader 1 was killed. What it hadn't saved has expired, so none is read again."
}
