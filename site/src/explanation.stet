// Puts advice and commands into words.
import ./advice { Finding }
import ./command { Command }
import ./forecast { Forecast, horizon_seconds }
import ./measures
import ./partition { ReaderId }
import ./stream { Stream }
import ./traffic { Key }
import ./wording

pub data Explanation { title: Text, detail: Text }

pub fn explain(finding: Finding, stream: Stream, outlook: Forecast) -> Explanation {
  (title, detail): (Text, Text) = match finding {
    :keeping_up =>
      ("The readers are keeping up", "Every message is read as it arrives." + note_on_idle(stream))
    :catching_up => (
      "The readers will catch up",
      "Each can read more than it's sent." + note_on_clearing(outlook),
    )
    :no_readers => ("Nobody is reading", "Messages pile up in every partition until they expire.")
    :dead_reader(reader) => (
      "Reader {reader} is dead, but the group doesn't know yet",
      "Nobody else may read {wording.partitions(stream.held_by(reader))} until the group drops it."
        + " The next reader will start from the last saved position.",
    )
    :too_few_readers(reader) => (
      "More readers will help",
      "Reader {reader} {about_load(stream, reader)} They come from several partitions, which can be"
        + " shared out.",
    )
    :catching_up_too_late(lost, lost_with_more) => (
      "More readers will help",
      "Each reader can read more than it's sent, but {wording.messages(lost)} will expire in the"
        + " next {horizon_seconds / 60} minutes. With the partitions shared out,"
        + " {if lost_with_more == 0 { "none" } else { lost_with_more.with_commas() }} would.",
    )
    :overloaded_key(sender) => (
      "The key {sender.name} is overloaded. More readers won't clear it",
      about_key(stream, sender),
    )
    :too_few_partitions(index) => (
      "There are too few partitions. More readers won't clear this",
      about_full(stream, index) + " More partitions would spread the keys more thinly.",
    )
    :slow_readers(index) => (
      "The readers are too slow. More of them won't clear this",
      about_full(stream, index) + " Either they read faster, or less is sent.",
    )
    :one_partition_behind(index) => (
      "P{index} already has its own reader. Another can't help it",
      "Most of the backlog is in P{index}, whose reader has"
        + " {stream.settings.read_rate - stream.inflow(index)} a second to spare for it."
        + note_on_full_reader(stream)
        + note_on_clearing(outlook),
    )
  }

  Explanation { title, detail: detail + note_on_skipped(stream) }
}

fn about_load(stream: Stream, reader: ReaderId) -> Text {
  "is sent {stream.load_on(reader)} messages a second and can read"
    + " {stream.settings.read_rate}."
}

fn about_full(stream: Stream, index: Size) -> Text {
  "P{index} is sent {stream.inflow(index)} messages a second, and the one reader that it's allowed"
    + " can read {stream.settings.read_rate}."
}

fn about_key(stream: Stream, sender: Key) -> Text {
  about_full(stream, sender.home(stream.partitions.size))
    + " Of those sent, {stream.traffic.rate(sender)} are {sender.name}'s. Splitting the key spreads"
    + " them over every partition, but they're no longer read in order."
}

fn note_on_idle(stream: Stream) -> Text {
  idle = stream.living_readers().count(reader => stream.held_by(reader.id).is_empty())
  if idle == 0 {
    ""
  } else {
    " There's no partition left for {idle.with_noun("reader", "readers")}."
  }
}

fn note_on_full_reader(stream: Stream) -> Text {
  reader = measures.full_reader(stream) else return ""
  " Meanwhile, reader {reader} {about_load(stream, reader)}"
}

// Without this, the countdown would run with nothing in the backlog to explain it.
fn note_on_skipped(stream: Stream) -> Text {
  if stream.skipped() == 0 { return "" }
  " " + wording.left_by_skipping(stream.skipped())
}

fn note_on_clearing(outlook: Forecast) -> Text {
  if outlook.first_loss() is some(loss) {
    return " Messages will still expire unread, first in P{loss.partition}."
  }

  seconds = outlook.clears_in() else return ""
  " The backlog will be gone in {wording.clock(seconds)}."
}

// Returns the words for a button that runs this command.
pub fn label(command: Command) -> Text {
  match command {
    :add_readers(count) => "Add {count.with_noun("reader", "readers")}"
    :stop(reader) => "Stop reader {reader} cleanly"
    :kill(reader) => "Crash reader {reader}"
    :rewind(seconds, _) => "Rewind by {seconds} seconds"
    :skip(none) => "Skip all"
    :skip(some(index)) => "Skip P{index}"
    :grow_to(count) => "Grow to {count} partitions"
    :flood(sender, true) => "Start flooding {sender.name}"
    :flood(sender, false) => "Stop flooding {sender.name}"
    :split(sender, true) => "Split the key {sender.name}"
    :split(sender, false) => "Rejoin the key {sender.name}"
    :set_traffic(percent) => "Set traffic to {percent}%"
    :set_flood_rate(rate) => "Flood with {rate} a second"
    :set_read_rate(rate) => "Read {rate} a second"
    :set_retention(seconds) => "Keep messages for {wording.clock(seconds)}"
    :set_save_interval(seconds) => "Save every {seconds} s"
    :set_pauses_all(true) => "Pause every partition in a rebalance"
    :set_pauses_all(false) => "Pause only the partitions that move"
  }
}
