// The readers, and the wires that tie each partition to its own.
import icons { Icon }
import ./measures
import ./partition { ReaderId }
import ./session
import ./stream { Reader }
import ./wording

// readers.css has a color for each of `tone-0` to `tone-7`, which are the look's chart colors.
const tone_count = 8

// A reader's card and its wires share a color. Ids go on rising, so the colors come round again.
fn tone(reader: ReaderId) -> Int { reader % tone_count }

// The partitions and the readers each share the picture's height equally, so the ends of a wire
// follow from their places in the two lists.
pub view Wires() {
  <div class="wires" aria-hidden="true">
    <svg viewBox="0 0 100 1000" preserveAspectRatio="none">
      for index, lane in session.current.partitions key index {
        place = session.current.readers.find_where(reader => lane.reader == reader.id) else continue
        from = middle_of_row(index, session.current.partitions.size)
        to = middle_of_row(place, session.current.readers.size)
        <path
          class="wire tone-{tone(session.current.readers[place].id)}"
          class.stalled={not session.current.is_being_read(index)}
          d="M0 {from}C60 {from} 40 {to} 100 {to}"
        />
      }
    </svg>
  </div>
}

fn middle_of_row(row: Size, row_count: Size) -> Int { (2 * row + 1) * 500 / row_count }

pub view Readers() {
  <ul class="readers" aria-label="Readers" tabindex="-1">
    for reader in session.current.readers { <Card reader={reader}/> }
    if session.current.readers.is_empty() { <li class="nobody">"There are no readers."</li> }
  </ul>
}

view Card(reader: Reader) {
  live held = session.current.held_by(reader.id)
  live load = session.current.load_on(reader.id)
  live percent = @load * 100 / session.current.settings.read_rate

  <li
    class="reader tone-{tone(reader.id)}"
    class.dead={not reader.is_alive()}
    class.idle={@held.is_empty()}
    class.full={measures.is_too_much(session.current, @load)}
  >
    <p class="who">
      <strong>"Reader {reader.id}"</strong>
      " {wording.partitions(@held)}"
    </p>
    <p class="load">
      if reader.times_out_at is some(second) {
        "Dead, times out in {second - session.current.second} s"
      } else if @held.is_empty() {
        "Idle, no partition left"
      } else {
        <span class="gauge"><i style.width="{min(@percent, 100)}%"></i></span>
        "{@percent}% load"
      }
    </p>
    if reader.is_alive() {
      <button
        class="ghost small"
        aria-label="Stop reader {reader.id}"
        data-tip="Shut it down cleanly. It saves its positions first."
        on.click={session.run(:stop(reader.id))}
      >
        "Stop"
      </button>
      <button
        class="small"
        aria-label="Kill reader {reader.id}"
        data-tip="Crash it. It saves nothing and tells nobody."
        on.click={session.run(:kill(reader.id))}
      >
        <Icon name={icons.skull}/>
        "Kill"
      </button>
    }
  </li>
}
