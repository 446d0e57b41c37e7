// The page's state: the lesson, the stream that's on show, and the clock that drives it.
import ./advice
import ./button
import ./command { Command }
import ./forecast { Forecast }
import ./lesson { Lesson }
import ./plan { Plan }

pub table Speed | factor: Int {
  normal        | 1
  fast          | 4
  fastest       | 10
}

pub var chosen = Lesson.hot_key
pub var step_index: Size? = 0
pub var run_so_far = Lesson.hot_key.opening()
pub var is_playing = true
pub var speed = Speed.normal

// While the planner is open the clock waits, whether it's playing or paused.
pub var is_planning = false

pub var is_showing_help = false

pub live current = @run_so_far.stream
pub live lesson_step = @step_index.map(index => @chosen.steps()[index])
pub live outlook = Forecast(@current)
pub live verdict = advice.advise(@current, @outlook)

pub fn open(next: Lesson) {
  @chosen = next
  @step_index = 0
  @run_so_far = next.opening()
}

// A lesson's words are only true of its own script, so any other command leaves it.
pub fn run(command: Command) {
  @run_so_far.stream = button.press([command], @current)
  if @chosen == :free_play { return }
  is_scripted = @lesson_step?.next == command
  @step_index = if is_scripted and @step_index is some(index) { index + 1 } else { none }
}

pub fn set_planning(is_open: Bool) { @is_planning = is_open }

pub fn set_showing_help(is_open: Bool) { @is_showing_help = is_open }

// A plan is never part of the script, even if it makes the very change that comes next.
pub fn apply(offered: Plan) {
  @run_so_far.stream = button.press(offered.commands(@current), @current)
  if @chosen != :free_play { @step_index = none }
  @is_planning = false
}

pub fn toggle_playing() { @is_playing = not @is_playing }

pub fn set_speed(next: Speed) { @speed = next }

pub fn step() {
  @is_playing = false
  @run_so_far.tick()
}

task keep_time {
  run while @is_playing and not @is_planning
  restart on @speed

  loop {
    await sleep(1s / @speed.factor)
    @run_so_far.tick()
  }
}
