// Everything that can be done to a stream, as values that a button, a lesson or advice can hold.
import ./partition { ReaderId, have_same_messages }
import ./settings { ReadRate, Retention, SaveInterval }
import ./stream { Stream }
import ./traffic { FloodRate, Key, Level }

pub type Command =
  | add_readers(Size)
  | stop(ReaderId)
  | kill(ReaderId)
  | rewind(seconds: Size, only: Size?)
  | skip(only: Size?)
  | grow_to(Size)
  | flood(Key, Bool)
  | split(Key, Bool)
  | set_traffic(Level)
  | set_flood_rate(FloodRate)
  | set_read_rate(ReadRate)
  | set_retention(Retention)
  | set_save_interval(SaveInterval)
  | set_pauses_all(Bool)

pub fn Command.apply(self, edit stream: Stream) {
  // No command changes the count of lost messages. Only time does.
  claim have_same_messages(old stream.partitions, stream.partitions)
  claim stream.lost() == old stream.lost() by {
    partition.same_messages_same_loss(old stream.partitions, stream.partitions)
  }

  match self {
    :add_readers(count) => stream.add_readers(count)
    :stop(reader) => stream.stop(reader)
    :kill(reader) => stream.kill(reader)
    :rewind(seconds, only) => stream.rewind(seconds, only)
    :skip(only) => stream.skip(only)
    :grow_to(partition_count) => stream.grow_to(partition_count)
    :flood(sender, is_on) => mark(edit stream.traffic.flooded, sender, is_on)
    :split(sender, is_on) => mark(edit stream.traffic.split, sender, is_on)
    :set_traffic(percent) => stream.traffic.percent = percent
    :set_flood_rate(rate) => stream.traffic.flood_rate = rate
    :set_read_rate(rate) => stream.settings.read_rate = rate
    :set_retention(seconds) => stream.settings.retention = seconds
    :set_save_interval(seconds) => stream.settings.save_interval = seconds
    :set_pauses_all(is_on) => stream.settings.pauses_all = is_on
  }
}

// Returns the stream as it would be after this command.
pub fn Command.tried_on(self, take stream: Stream) -> Stream {
  @apply(edit stream)
  stream
}

// Returns the stream as it would be after these commands, one after another in the same second.
pub fn all_tried_on(commands: [Command], take stream: Stream) -> Stream {
  // Only a join adds a reader, and only a kill changes one.
  spec keeps_readers = every next in commands { next is not :add_readers(_) | :kill(_) }
  claim if keeps_readers {
    every reader in result.readers { (old stream).readers.has(reader) }
  }

  for next in commands { next.apply(edit stream) }
  stream
}

fn mark(edit keys: Set<Key>, sender: Key, is_on: Bool) {
  if is_on { keys.add(sender) } else { _ = keys.swap_remove(sender) }
}
