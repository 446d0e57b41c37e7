// The buttons above the picture, beside a line on what last happened.
import icons { Icon }
import widgets/menus
import ./session
import ./settings { max_retention }
import ./stream { max_partitions, max_readers }
import ./wording

pub view Toolbar() {
  live partition_count = session.current.partitions.size

  <p class="latest" role="status">
    if session.current.log.last() is some(entry) {
      <time>{wording.clock(entry.second)}</time>
      " {wording.describe(entry.what)}"
    } else {
      <span class="muted">
        "Each bar is one second of messages. They drift to the right as they age."
      </span>
    }
  </p>
  <menus.Menu>
    view label() {
      <Icon name={icons.rewind}/>
      "Rewind all"
    }
    <RewindItems only={none}/>
  </menus.Menu>
  <button disabled={session.current.backlog() == 0} on.click={session.run(:skip(none))}>
    <Icon name={icons.fast_forward}/>
    "Skip all"
  </button>
  <button
    disabled={@partition_count == max_partitions}
    on.click={session.run(:grow_to(@partition_count + 1))}
  >
    <Icon name={icons.plus}/>
    "Add partition"
  </button>
  <button
    disabled={session.current.living_readers().size == max_readers}
    on.click={session.run(:add_readers(1))}
  >
    <Icon name={icons.plus}/>
    "Add reader"
  </button>
}

pub view RewindItems(only: Size?) {
  <menus.MenuItem on.click={session.run(:rewind(10, only))}>"By 10 seconds"</menus.MenuItem>
  <menus.MenuItem on.click={session.run(:rewind(30, only))}>"By 30 seconds"</menus.MenuItem>
  <menus.MenuItem on.click={session.run(:rewind(max_retention, only))}>
    "To the oldest message"
  </menus.MenuItem>
}
