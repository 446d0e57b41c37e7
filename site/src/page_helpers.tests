// Steps and readings that the page's tests share.
import test_tabs { BrowserTab, css, open_tab, role }

// The page opens at 3:00 with three readers, a minute into a flood of the key acme. P0 is sent 160
// a second, of which its reader has time for 72, so the backlog is 60 × 88 = 5,280.
pub fn open_paused() -> BrowserTab {
  tab = open_tab("/")
  tab.click("Pause")
  tab
}

pub fn open_lesson(title: Str) -> BrowserTab {
  tab = open_paused()
  tab.click(title)
  tab
}

pub fn step(tab: BrowserTab, seconds: Size) {
  for _ in 0..seconds { tab.click("Step one second") }
}

// Takes the lesson's next step.
pub fn go_on(tab: BrowserTab) { tab.click(css(".guide .primary")) }

pub const left_script = "You've left the script. Carry on, or start over to follow it."

pub fn clock(tab: BrowserTab) -> Text { only_text(tab, ".elapsed") }
pub fn countdown(tab: BrowserTab) -> Text { only_text(tab, "[role=timer]") }

// The line above the lanes.
pub fn latest(tab: BrowserTab) -> Text { only_text(tab, ".latest") }

fn only_text(tab: BrowserTab, selector: Str) -> Text {
  texts = tab.texts(css(selector))
  expect texts.size == 1
  texts[0]
}

// The advice's title, and then its button if it has one.
pub fn verdict(tab: BrowserTab) -> List<Text> { tab.texts(css(".verdict :is(h2, button)")) }

// The backlog, the lost and repeated messages, and the seconds paused.
pub fn totals(tab: BrowserTab) -> List<Text> { tab.texts(css(".totals dd")) }

pub fn backlog(tab: BrowserTab) -> Text { totals(tab)[0] }
pub fn lost(tab: BrowserTab) -> Text { totals(tab)[1] }
pub fn repeated(tab: BrowserTab) -> Text { totals(tab)[2] }

pub fn lane_backlogs(tab: BrowserTab) -> List<Text> { tab.texts(css(".backlog")) }

// Flips the planner's switches that have these names.
pub fn flip(tab: BrowserTab, names: [Str]) {
  for name in names { tab.click(role(:switch, name)) }
}

pub const all_but_readers: List<Str> = [
  "Split overloaded keys",
  "Read faster",
  "Keep messages for 5:00",
  "Grow to more partitions",
]

// The plan's changes, then when the backlog is gone, and how many more are lost.
pub fn offered(tab: BrowserTab) -> List<Text> { tab.texts(css(".offer :is(li, dd)")) }
