// How the page writes numbers, names and the stream's log.
import ./happening { Happening, Rebalance }
import ./traffic { Key }

// Writes 125 seconds as "2:05".
pub fn clock(seconds: Int) -> Text { "{seconds / 60}:{(seconds % 60).zero_pad(2)}" }

expect clock(125) == "2:05" and clock(0) == "0:00"

// Writes 12,480 as "12.5k".
pub fn rounded(count: Int) -> Text {
  if count < 1000 { "{count}" } else { "{(F64(count) / 1000.0).to_fixed(1)}k" }
}

pub fn partitions(indexes: [Size]) -> Text { indexes.map(index => "P{index}").join(" ") }

// Writes "acme", "acme and birch" or "acme, birch and cobalt".
pub fn keys(senders: [Key]) -> Text {
  names = senders.map(sender => sender.name)
  if names.size < 2 { return names.join("") }
  "{names[..names.size - 1].join(", ")} and {names[names.size - 1]}"
}

pub fn messages(count: Int) -> Text {
  if count == 1 { "1 message" } else { "{count.with_commas()} messages" }
}

pub fn left_by_skipping(count: Int) -> Text { "Skipping left {messages(count)} to expire unread." }

pub fn describe(what: Happening) -> Text {
  match what {
    :joined => "1 reader joined."
    :stopped(reader) => "Reader {reader} saved its positions and left."
    :killed(reader, true, _) => "Reader {reader} was killed, with nothing unsaved."
    :killed(reader, false, 0) =>
      "Reader {reader} was killed. What it hadn't saved has expired, so none is read again."
    :killed(reader, false, put_back) => "Reader {reader} was killed. {messages(put_back)} that it read after its last save went back into the backlog."
    :dropped(reader) => "Reader {reader} didn't answer, and was dropped from the group."
    :rebalanced(rebalance) => describe_moves("A rebalance", rebalance)
    :summed_up(count, total) => describe_moves("In all, {count} rebalances", total)
    :rewound(count) => "A rewind put {messages(count)} back into the backlog."
    :skipped(count) => "A skip took {messages(count)} out of the backlog."
    :grew(count) => "The stream grew to {count} partitions, so some keys have moved."
  }
}

fn describe_moves(subject: Str, rebalance: Rebalance) -> Text {
  if rebalance.paused == 0 { return "{subject} gave nobody a new partition." }
  moves = rebalance.moves.map(move => "P{move.partition} to reader {move.to}")
  moved = match moves.size {
    0 => "nothing"
    1..=3 => moves.join(", ")
    else => "{moves.size} partitions"
  }

  var text =
    "{subject} moved {moved}, and paused {rebalance.paused.with_noun("partition", "partitions")}."
  if rebalance.moves_if_dealt > moves.size {
    text.add(" Dealing them all afresh would have moved {rebalance.moves_if_dealt}.")
  }

  text
}
