// The things that the stream writes in its log.
import ./partition { ReaderId }

pub data Move { partition: Size, to: ReaderId }

pub data Rebalance { moves: List<Move>, paused: Size, moves_if_dealt: Size }

pub type Happening =
  | joined(count: Size)
  | stopped(ReaderId)
  // Unsaved messages that have expired can't be put back.
  | killed(reader: ReaderId, had_saved: Bool, put_back: Int)
  | dropped(ReaderId)
  | rebalanced(Rebalance)
  | rewound(messages: Int)
  | skipped(messages: Int)
  | grew(partition_count: Size)

pub data Entry { second: Size, what: Happening }
