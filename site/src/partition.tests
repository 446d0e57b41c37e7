import ./traffic { Run }

fn batch(acme: Size, birch: Size) -> Batch {
  Batch([Run { sender: :acme, size: acme }, Run { sender: :birch, size: birch }])
}

// Five seconds of ten messages each, with reader 1 ready to read them.
fn fifty_messages() -> Partition {
  var partition = Partition()
  partition.hand_over(1)
  for _ in 0..5 {
    partition.append(batch(6, 4))
    partition.count_down_pause()
  }

  partition
}

test "a new reader waits out the pause, and then repeats what wasn't saved" {
  var partition = fifty_messages()
  partition.consume(1, 12)
  partition.save()
  partition.consume(1, 9)
  partition.hand_over(2)
  partition.consume(2, 20)
  expect partition.position == 12
  for _ in 0..3 { partition.count_down_pause() }
  partition.consume(1, 20)
  expect partition.position == 12
  partition.consume(2, 20)
  expect (partition.position, partition.delivered, partition.repeated) == (32, 32, 9)
}

test "a message that was read isn't lost, even if it was never saved" {
  var partition = fifty_messages()
  partition.consume(1, 13)
  partition.hand_over(none)
  partition.expire(3)
  expect (partition.lost, partition.position, partition.backlog()) == (7, 20, 30)
}

test "a rewind goes back by seconds of arrivals, and stops at the oldest message" {
  var partition = fifty_messages()
  partition.consume(1, 50)
  partition.save()
  partition.expire(4)
  partition.rewind(1)
  expect partition.saved == 40
  partition.rewind(2)
  expect partition.saved == 20
  partition.rewind(60)
  expect (partition.saved, partition.backlog(), partition.unread()) == (10, 40, 0)
}

test "what's skipped unread is lost when it expires, unless a rewind reads it first" {
  var partition = fifty_messages()
  partition.consume(1, 13)
  partition.skip()
  expect (partition.saved, partition.backlog(), partition.skipped(), partition.lost)
    == (50, 0, 37, 0)
  partition.rewind(2)
  for _ in 0..3 { partition.count_down_pause() }
  partition.consume(1, 20)
  expect (partition.delivered, partition.repeated, partition.skipped()) == (33, 0, 17)
  partition.expire(0)
  expect (partition.lost, partition.unread()) == (17, 0)
}

type Few = Int where 0 <= it <= 6
type Step = arrive(Few, Few) | consume(Few) | save | expire(Few) | restart | rewind(Few) | skip
data Message { sender: Key, second: Int, reads: Int = 0, is_expired: Bool = false }

test "the counts match a model that follows every message" (steps: List<Step>) {
  var partition = Partition(), messages = List<Message>(), now = 0, next = 0, saved = 0
  partition.hand_over(1)
  for step in steps {
    for _ in 0..pause_seconds { partition.count_down_pause() }
    match step {
      :arrive(acme, birch) => {
        partition.append(batch(acme, birch))
        now += 1
        for _ in 0..acme { messages.push(Message { sender: :acme, second: now }) }
        for _ in 0..birch { messages.push(Message { sender: :birch, second: now }) }
      }
      :consume(limit) => {
        partition.consume(1, limit)
        for _ in 0..min(limit, messages.size - next) {
          messages[next].reads += 1
          next += 1
        }
      }
      :save => {
        partition.save()
        saved = next
      }
      :expire(retention) => {
        partition.expire(retention)
        for edit message in messages {
          if now - message.second >= retention { message.is_expired = true }
        }
      }
      :restart => {
        partition.hand_over(1)
        next = saved
      }
      :rewind(seconds) => {
        partition.rewind(seconds)
        if saved > 0 {
          cutoff = messages[saved - 1].second - seconds
          saved = min(saved, messages.count(message => message.second <= cutoff))
        }

        next = saved
      }
      :skip => {
        partition.skip()
        (saved, next) = (messages.size, messages.size)
      }
    }

    next = max(next, messages.count(message => message.is_expired))
    expect partition.position == next
    expect partition.lost == messages.count(message => message.is_expired and message.reads == 0)
    expect partition.delivered == messages.count(message => message.reads > 0)
    expect partition.repeated == messages.sum(message => max(message.reads - 1, 0))
    expect partition.skipped()
      == messages[..next].count(message => not message.is_expired and message.reads == 0)
    expect partition.backlog_from(:acme)
      == messages[next..].count(message => message.sender == :acme)
  }
}
