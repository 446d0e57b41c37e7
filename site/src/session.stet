// The page's state: the stream that's on show, and the clock that drives it.
import ./advice
import ./command { Command }
import ./forecast { Forecast }
import ./stream { Stream }

pub table Speed | factor: Int {
  normal        | 1
  fast          | 4
  fastest       | 10
}

pub var current = opening()
pub var is_playing = true
pub var speed = Speed.normal

pub live outlook = Forecast(@current)
pub live verdict = advice.advise(@current, @outlook.first_loss() is not none)

fn opening() -> Stream {
  var opened = Stream(6)
  opened.add_readers(3)
  opened.run(120)
  opened.clear_record()
  opened.traffic.flooded.add(:acme)
  opened.run(60)
  opened
}

pub fn run(command: Command) { command.apply(edit @current) }

pub fn toggle_playing() { @is_playing = not @is_playing }

pub fn set_speed(chosen: Speed) { @speed = chosen }

pub fn step() {
  @is_playing = false
  advance()
}

fn advance() { @current.tick() }

task keep_time {
  run while @is_playing
  restart on @speed

  loop {
    await sleep(1s / @speed.factor)
    advance()
  }
}
