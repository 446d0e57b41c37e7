// Lemmas for the claim that a stream that's called safe never loses a message.
part of forecast

proof fn keeping_up_is_safe(start: Stream, calm: Stream, ahead: Size) {
  require identical(later(start, ahead), some(calm)) and calm.is_calm()
  require calm.has_same_losses(start)
  claim never_loses(start)

  prove every seconds: Size {
    if later(start, seconds) is some(then) { then.has_same_losses(start) }
  } by {
    if seconds >= ahead {
      stays_calm(start, calm, ahead, seconds)
    } else {
      losses_only_grow(start, 0, seconds)
      losses_only_grow(start, seconds, ahead)
    }
  }
}

proof fn stays_calm(start: Stream, calm: Stream, ahead: Size, seconds: Size) {
  require identical(later(start, ahead), some(calm)) and calm.is_calm() and seconds >= ahead
  claim if later(start, seconds) is some(then) { then.is_calm() and then.has_same_losses(calm) }

  if seconds > ahead { stays_calm(start, calm, ahead, seconds - 1) }
}

proof fn losses_only_grow(start: Stream, from: Size, to: Size) {
  require from <= to
  claim if later(start, to) is some(last) {
    later(start, from) is some(first)
      and first.partitions.size == last.partitions.size
      and every index, lane in first.partitions { lane.lost <= last.partitions[index].lost }
  }

  if from < to { losses_only_grow(start, from, to - 1) }
}
