// A stream, with a record of its last few minutes.
import ./stream { Stream }

pub const history_seconds = 180

// How one second ended, and whether anything was paused or lost during it.
pub data Sample { backlog: Int, had_pause: Bool, had_loss: Bool }

pub data Recording { stream: Stream, samples: List<Sample> = [] }

pub fn Recording.tick(edit self) {
  (paused_before, lost_before) = (@stream.paused_seconds, @stream.lost())
  @stream.tick()
  @samples.push(Sample {
    backlog: @stream.backlog(),
    had_pause: @stream.paused_seconds > paused_before,
    had_loss: @stream.lost() > lost_before,
  })

  if @samples.size > history_seconds { _ = @samples.remove(0) }
}
