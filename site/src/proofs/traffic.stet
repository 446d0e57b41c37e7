// Lemmas for the claim that every message reaches exactly one partition.
part of traffic

// What the first `count` partitions get of one key. Its left-over messages start at its home, and
// wrap around to partition 0.
proof fn first_shares(traffic: Traffic, sender: Key, count: Int, partition_count: Int) {
  require 0 <= count <= partition_count and partition_count > 0

  spec (rate, home) = (traffic.rate(sender), Int(sender) % partition_count)
  spec left_over = rate % partition_count
  claim range_list(0, count).sum(partition => share(traffic, sender, partition, partition_count))
    == if traffic.split.has(sender) {
      count * (rate / partition_count)
        + min(max(count - home, 0), left_over)
        + min(count, max(home + left_over - partition_count, 0))
    } else if home < count {
      rate
    } else {
      0
    }

  if count > 0 { first_shares(traffic, sender, count - 1, partition_count) }
}

proof fn all_shares_add_up(traffic: Traffic, batches: [Batch]) {
  require batches.size > 0
  require every partition, batch in batches {
    batch.size == Key.all.sum(sender => share(traffic, sender, partition, batches.size))
  }

  claim batches.sum(batch => batch.size) == Key.all.sum(sender => traffic.rate(sender))

  partitions = range_list(0, batches.size)
  prove every sender in Key.all {
    traffic.rate(sender)
      == partitions.sum(partition => share(traffic, sender, partition, batches.size))
  } by {
    first_shares(traffic, sender, batches.size, batches.size)
  }

  sum_by_rows_or_columns(
    Key.all,
    partitions,
    (sender, partition) => share(traffic, sender, partition, batches.size),
    sender => traffic.rate(sender),
    partition => batches.get(partition)?.size else 0,
  )
}
