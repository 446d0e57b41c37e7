// A lemma for what one second does to a partition's unread messages.
part of stream

proof fn loses_just_the_unread(
  was: Partition,
  arrived: Partition,
  after_reading: Partition,
  now: Partition,
  arrival: Batch,
  retention: Size,
) {
  require arrived.is_after_arrival(was, arrival) and reading.was_only_read(arrived, after_reading)
  require now.is_after_aging(after_reading, retention)
  claim now.is_a_second_older(was, arrival, retention)
  claim if was.backlog() == 0 and was.unread() == 0 and after_reading.backlog() == 0 {
    now.unread() == 0 and now.lost == was.lost
  }

  if was.backlog() == 0 and was.unread() == 0 and after_reading.backlog() == 0 {
    prove every n in was.oldest..was.end { not was.never_read.has(n) } by {
      unread.counts_join(was.never_read, n, n + 1, was.end)
    }

    prove after_reading.unread() == 0
  }
}
