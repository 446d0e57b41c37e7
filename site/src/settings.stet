pub const max_retention = 300
pub const max_read_rate = 300

// The slider offers the read rates that are multiples of this.
pub const read_rate_step = 10

pub type ReadRate = Int where 20 <= it <= max_read_rate
pub type Retention = Int where 30 <= it <= max_retention
pub type SaveInterval = Int where 1 <= it <= 30

pub data Settings {
  // How many messages one reader gets through each second, over all of its partitions.
  read_rate: ReadRate = 100,
  // How many seconds a message is kept, whether or not it's read.
  retention: Retention = 120,
  // Readers save their positions whenever the clock reaches a multiple of this.
  save_interval: SaveInterval = 10,
  // Whether a rebalance pauses every partition, or only those that move.
  pauses_all: Bool = false,
}
