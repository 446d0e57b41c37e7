// The partitions, each drawn as a lane that runs from its keys to the edge where messages expire.
import icons { Icon }
import ./partition { Partition }
import ./session
import ./stream { Stream }
import ./track { Layer }
import ./traffic { Key }
import ./wording

pub view Lanes() {
  live height = track.full_height(session.current)

  <ol class="lanes" aria-label="Partitions">
    for index, lane in session.current.partitions key index {
      <li class="lane">
        <div class="keys">
          for sender in Key.all {
            if sender.home(session.current.partitions.size) == index { <KeyChip sender={sender}/> }
          }
        </div>
        <div class="name">
          <strong>"P{index}"</strong>
          <small class="inflow">"{session.current.inflow(index)}/s"</small>
        </div>
        <Track index={index} lane={lane} height={@height}/>
        <Standing index={index} lane={lane}/>
      </li>
    }
  </ol>
}

view Standing(index: Size, lane: Partition) {
  <div class="standing">
    <strong class="backlog" class.muted={lane.backlog() == 0}>
      {lane.backlog().with_commas()}
    </strong>
    if session.outlook.losses_in[index] is some(seconds)
        and not session.outlook.is_losing(session.current, index) {
      <small>"loss in {wording.clock(seconds)}"</small>
    }
    if lane.lost > 0 { <small>"{lane.lost.with_commas()} lost"</small> }
  </div>
}

view KeyChip(sender: Key) {
  live is_flooded = session.current.traffic.flooded.has(sender)

  <button
    class="plain key"
    aria-label="Flood {sender.name}"
    aria-pressed={@is_flooded}
    on.click={session.run(:flood(sender, not @is_flooded))}
  >
    if session.current.traffic.split.has(sender) {
      <Icon name={icons.split}/>
    } else if @is_flooded {
      <Icon name={icons.flame}/>
    }
    {sender.name}
  </button>
}

view Track(index: Size, lane: Partition, height: Int) {
  live retention = session.current.settings.retention
  live paths = track.paths(lane, session.current.traffic.flooded)

  <div class="track">
    <svg
      viewBox="0 {-height} {@retention} {height}"
      preserveAspectRatio="none"
      role="img"
      aria-label="P{index} has a backlog of {lane.backlog()}"
    >
      // The key starts the slide afresh each second.
      <g class="bars" key={session.current.second}>
        for layer in Layer.all { <path class="layer-{layer.name}" d={@paths[Int(layer)]}/> }
      </g>
      <path class="limit" d="M0 {-session.current.settings.read_rate}H{@retention}"/>
    </svg>
    <span class="saved" style.left="{percent_along(lane, lane.saved, @retention)}%"></span>
    <span class="cursor" style.left="{percent_along(lane, lane.position, @retention)}%"></span>
    if not session.current.is_being_read(index) {
      <p class="stall"><span>{why_stalled(session.current, index)}</span></p>
    }
  </div>
}

fn why_stalled(stream: Stream, index: Size) -> Text {
  lane = stream.partitions[index]
  id = lane.reader else return "No reader"
  if not stream.is_reader_alive(index) { return "Held by reader {id}, which is dead" }
  "Paused {lane.pause_left} s · reader {id} starts at #{lane.position.with_commas()}"
}

fn percent_along(lane: Partition, position: Size, retention: Int) -> F64 {
  min(100.0 * track.age_of(lane, position) / F64(retention), 100.0)
}

pub view Legend() {
  <ul class="legend" aria-label="Legend">
    for layer in Layer.all {
      <li><i class="swatch layer-{layer.name}"></i>{layer.label}</li>
    }
    <li><i class="cursor"></i>"Reader's position"</li>
    <li><i class="saved"></i>"Saved position"</li>
    <li><i class="dashes"></i>"One reader's limit"</li>
  </ul>
}
