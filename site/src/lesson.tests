import ./advice

// A lesson's button could be taken for advice, so it keeps the same rule.
test "no lesson offers readers while most of the backlog is in a partition that has its own" {
  for lesson in Lesson.all {
    for delay in [0, 4, 40, 400] {
      var stream = lesson.opening().stream
      for step in lesson.steps() {
        command = step.next else continue
        stream.run(delay)
        is_one_partition = stream.indexes().any(
          index => 2 * stream.partitions[index].backlog() > stream.backlog()
            and advice.has_own_reader(stream, index)
        )
        expect not (is_one_partition and command is :add_readers(_))
        command.apply(edit stream)
      }
    }
  }
}
