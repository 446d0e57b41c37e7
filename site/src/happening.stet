// The things that the stream writes in its log.
import ./partition { ReaderId }

pub data Move { partition: Size, to: ReaderId }

pub data Rebalance { moves: List<Move>, paused: Size, moves_if_dealt: Size }

pub type Happening =
  | joined
  | stopped(ReaderId)
  // Unsaved messages that have expired can't be put back.
  | killed(reader: ReaderId, had_saved: Bool, put_back: Int)
  | dropped(ReaderId)
  | rebalanced(Rebalance)
  // What one button's rebalances came to. A partition that moved twice is counted once.
  | summed_up(rebalances: Size, total: Rebalance)
  | rewound(messages: Int)
  | skipped(messages: Int)
  | grew(partition_count: Size)

pub data Entry { second: Size, what: Happening }
