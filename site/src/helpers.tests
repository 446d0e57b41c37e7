import test_tabs { BrowserTab, open_tab }
import ./command { Command }
import ./stream { Stream }

// Six partitions that are sent 40, 32, 44, 28, 40 and 36 a second. The readers have caught up, and
// have just saved. With three of them, reader 1 has P0 and P3, 2 has P1 and P4, and 3 has the rest.
pub fn settled(readers: Size) -> Stream {
  var stream = Stream(6)
  stream.add_readers(readers)
  stream.run(30)
  stream
}

pub type Wait = Int where 0 <= it <= 20

// Plays a generated session, in which each command is followed by a wait. Messages are kept only
// briefly, so that many sessions lose some.
pub fn played(session: [(Command, Wait)]) -> Stream {
  var stream = settled(3)
  stream.settings.retention = 30
  for (command, seconds) in session {
    command.apply(edit stream)
    stream.run(seconds)
  }

  stream
}

// The page opens at 3:00 with three readers, a minute into a flood of the key acme. P0 is sent 160
// a second, of which its reader has time for 72, so the backlog is 60 × 88 = 5,280.
pub fn open_paused() -> BrowserTab {
  tab = open_tab("/")
  tab.click("Pause")
  tab
}

pub fn step(tab: BrowserTab, seconds: Size) {
  for _ in 0..seconds { tab.click("Step one second") }
}
