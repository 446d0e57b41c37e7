// Short walk-throughs for a presenter. Each opens on a stream that's been running for a while.
import ./command { Command }
import ./recording { Recording }
import ./stream { PartitionCount, ReaderCount, Stream }

pub table Lesson | title: Str           | partitions: PartitionCount | readers: ReaderCount {
  hot_key        | "Hot key"            | 6                          | 3
  few_readers    | "Too few readers"    | 6                          | 3
  few_partitions | "Too few partitions" | 3                          | 3
  crash          | "Crash"              | 6                          | 4
  rewind         | "Rewind"             | 6                          | 7
  free_play      | "Free play"          | 6                          | 3
}

// What to say, and then what to do. A lesson's last step has nothing left to do.
pub data Step { words: Text, next: Command? = none }

// Returns the stream at 3:00, a minute after the lesson's trouble began.
pub fn Lesson.opening(self) -> Recording {
  var opened = Recording { stream: Stream(@partitions, @readers) }
  opened.stream.run(30)
  opened.stream.clear_record()
  for _ in 0..90 { opened.tick() }
  if trouble(self) is some(command) { command.apply(edit opened.stream) }
  for _ in 0..60 { opened.tick() }

  // A crash just after a save would repeat nothing.
  if self == :crash {
    for _ in 0..8 { opened.tick() }
  }

  opened
}

table trouble(lesson: Lesson) -> Command? {
  :hot_key              => :flood(:acme, true)
  :few_readers          => :set_traffic(180)
  :few_partitions       => :set_traffic(180)
  :crash                => :set_save_interval(30)
  :rewind or :free_play => none
}

pub fn Lesson.steps(self) -> List<Step> {
  match self {
    :hot_key => hot_key_steps
    :few_readers => few_readers_steps
    :few_partitions => few_partitions_steps
    :crash => crash_steps
    :rewind => rewind_steps
    :free_play => [
      Step { words: "It's all yours. Click a key to flood it, kill a reader, or rewind." },
    ]
  }
}

const hot_key_steps: List<Step> = [
  Step {
    words: "One customer, acme, is flooding the stream. Most people would throw readers at it. See how far that gets.",
    next: :add_readers(5),
  },
  Step {
    words: "Giving P0 its own reader bought a little time. But a partition never has two, so it falls behind while others sit idle.",
    next: :split(:acme, true),
  },
  Step {
    words: "Now six readers share the flood, and P0 drains. The price is that acme's messages are out of order.",
  },
]

const few_readers_steps: List<Step> = [
  Step {
    words: "Every key is busier, and each reader has two partitions. This time the obvious fix is right.",
    next: :add_readers(3),
  },
  Step {
    words: "Three partitions pause while they move, and the rest carry on. Then every backlog shrinks.",
  },
]

const few_partitions_steps: List<Step> = [
  Step {
    words: "Every key is busier, and there are only three partitions. See how far doubling the readers gets.",
    next: :add_readers(3),
  },
  Step {
    words: "Three partitions can only keep three readers busy. Give the others something to read.",
    next: :grow_to(6),
  },
  Step {
    words: "New messages go six ways. The old backlog stays where it was, so it drains slowly.",
  },
]

const crash_steps: List<Step> = [
  Step {
    words: "Readers save every 30 seconds. What lies to the left of a green mark has been read, but not saved.",
    next: :kill(2),
  },
  Step {
    words: "Its partitions wait, then restart from the green marks, so whatever was unsaved is read twice. Compare a clean stop.",
    next: :stop(3),
  },
  Step {
    words: "That reader saved first, so none of its work is repeated. But two readers are too few.",
    next: :add_readers(2),
  },
  Step { words: "The group recovers. To repeat less after a crash, save more often." },
]

const rewind_steps: List<Step> = [
  Step {
    words: "A bad release mishandled P2's messages, so they have to be read again.",
    next: :rewind(90, 2),
  },
  Step {
    words: "New messages queue behind the repeats. Reader 7 is idle and can't help, but a faster reader can.",
    next: :set_read_rate(250),
  },
  Step { words: "A replay goes only as fast as its one reader, however many others there are." },
]
