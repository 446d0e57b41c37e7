// Each partition's positions, and an account of where every message has gone.
import fields
import icons { Icon }
import extra/data_table { column }
import widgets/menus
import ./partition { Partition }
import ./session
import ./steady_table { SteadyTable }
import ./toolbar { RewindItems }

pub data PositionRow {
  index: Size,
  oldest: Int,
  saved: Int,
  position: Int,
  end: Int,
  repeated: Int,
  lost: Int,
}

pub PositionRow is fields.Fields

fn row_for(index: Size, lane: Partition) -> PositionRow {
  PositionRow {
    index,
    oldest: lane.oldest,
    saved: lane.saved,
    position: lane.position,
    end: lane.end,
    repeated: lane.repeated,
    lost: lane.lost,
  }
}

pub view PositionTable() {
  live rows =
    session.current.indexes().map(index => row_for(index, session.current.partitions[index]))
  live columns = [
    column("index", "Partition"),
    column("oldest", "Oldest kept"),
    column("saved", "Saved"),
    column("position", "Next to read"),
    column("end", "Sent"),
    column("repeated", "Repeated"),
    column("lost", "Lost"),
    data_table.actions_column("Rewind or skip", width: 88),
  ]
  live table = data_table.table(@rows, row => "{row.index}", @columns)

  <SteadyTable table={@table} class="positions" label="Positions">
    view cell(row, field) {
      match field {
        "index" => "P{row.index}"
        "oldest" => "{row.oldest.with_commas()}"
        "saved" => "{row.saved.with_commas()}"
        "position" => "{row.position.with_commas()}"
        "end" => "{row.end.with_commas()}"
        "repeated" => "{row.repeated.with_commas()}"
        "lost" => "{row.lost.with_commas()}"
        else => <div class="moves">
          <RewindMenu index={row.index}/>
          <SkipButton row={row}/>
        </div>
      }
    }
  </SteadyTable>
  <p class="ledger muted">{ledger(session.current.partitions)}</p>
}

view RewindMenu(index: Size) {
  <menus.Menu class="ghost icon small" aria-label="Rewind P{index}" data-tip="Rewind P{index}">
    view label() { <Icon name={icons.rewind}/> }
    <RewindItems only={index}/>
  </menus.Menu>
}

view SkipButton(row: PositionRow) {
  <button
    class="ghost icon small"
    aria-label="Skip P{row.index}"
    data-tip="Skip P{row.index}"
    disabled={row.position == row.end}
    on.click={session.run(:skip(row.index))}
  >
    <Icon name={icons.fast_forward}/>
  </button>
}

fn ledger(lanes: [Partition]) -> Text {
  "{lanes.sum(lane => lane.end).with_commas()} sent"
    + " = {lanes.sum(lane => lane.delivered).with_commas()} read"
    + " + {lanes.sum(lane => lane.unread()).with_commas()} still unread"
    + " + {lanes.sum(lane => lane.lost).with_commas()} lost"
}
