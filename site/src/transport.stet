// The controls for the simulation's clock.
import icons { Icon }
import ./session { Speed }
import ./wording

pub view Transport() {
  <div class="transport" role="group" aria-label="Clock">
    <span class="elapsed">{wording.clock(session.current.second)}</span>
    <button class="play" on.click={session.toggle_playing()}>
      if session.is_playing {
        <Icon name={icons.pause}/>
        "Pause"
      } else {
        <Icon name={icons.play}/>
        "Play"
      }
    </button>
    <button
      class="icon"
      aria-label="Step one second"
      data-tip="Step one second"
      on.click={session.step()}
    >
      <Icon name={icons.step_forward}/>
    </button>
    <div class="segmented" role="group" aria-label="Speed">
      for speed in Speed.all {
        <button aria-pressed={session.speed == speed} on.click={session.set_speed(speed)}>
          "{speed.factor}×"
        </button>
      }
    </div>
  </div>
}
