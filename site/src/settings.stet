pub const min_read_rate = 20
pub const max_read_rate = 300
pub const min_retention = 30
pub const max_retention = 300
pub const min_save_interval = 1
pub const max_save_interval = 30

// The slider offers the read rates that are multiples of this, and so do the advice and the plans.
pub const read_rate_step = 10

pub type ReadRate = Int where min_read_rate <= it <= max_read_rate
pub type Retention = Int where min_retention <= it <= max_retention
pub type SaveInterval = Int where min_save_interval <= it <= max_save_interval

pub data Settings {
  // How many messages one reader gets through each second, over all of its partitions.
  read_rate: ReadRate = 100,
  // How many seconds a message is kept, whether or not it's read.
  retention: Retention = 120,
  // Readers save their positions whenever the clock reaches a multiple of this.
  save_interval: SaveInterval = 10,
  // Whether a rebalance pauses every partition, or only those that move.
  pauses_all: Bool = false,
}
