// The page's state: the stream that's on show, and the clock that drives it.
import ./advice
import ./command { Command }
import ./forecast { Forecast }
import ./recording { Recording }
import ./stream { Stream }

pub table Speed | factor: Int {
  normal        | 1
  fast          | 4
  fastest       | 10
}

pub var run_so_far = opening()
pub var is_playing = true
pub var speed = Speed.normal

pub live current = @run_so_far.stream
pub live outlook = Forecast(@current)
pub live verdict = advice.advise(@current, @outlook.first_loss() is not none)

fn opening() -> Recording {
  var opened = Recording { stream: Stream(6) }
  opened.stream.add_readers(3)
  opened.stream.run(30)
  for _ in 0..90 { opened.tick() }
  opened.stream.clear_record()
  opened.stream.traffic.flooded.add(:acme)
  for _ in 0..60 { opened.tick() }
  opened
}

pub fn run(command: Command) { command.apply(edit @run_so_far.stream) }

pub fn toggle_playing() { @is_playing = not @is_playing }

pub fn set_speed(chosen: Speed) { @speed = chosen }

pub fn step() {
  @is_playing = false
  @run_so_far.tick()
}

task keep_time {
  run while @is_playing
  restart on @speed

  loop {
    await sleep(1s / @speed.factor)
    @run_so_far.tick()
  }
}
