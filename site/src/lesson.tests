fn is_one_partition_behind(stream: Stream) -> Bool {
  stream.partitions.any(
    lane => 2 * lane.backlog() > stream.backlog()
      and lane.reader is not none
      and stream.partitions.count(other => other.reader == lane.reader) == 1
  )
}

// A lesson's button could be taken for advice. It isn't backed by trial runs, so it's held to half
// of the backlog, and not to three quarters.
test "no lesson offers readers while most of the backlog is in a partition that has its own" {
  for lesson in Lesson.all {
    for delay in [0, 4, 40, 400, 1000] {
      var stream = lesson.opening().stream
      for step in lesson.steps() {
        command = step.next else continue
        for waited in 0..=delay {
          if waited > 0 { stream.tick() }
          expect not (command is :add_readers(_) and is_one_partition_behind(stream))
        }

        command.apply(edit stream)
      }
    }
  }
}
