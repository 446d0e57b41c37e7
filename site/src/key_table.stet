// The keys, ranked by how much of the backlog each has caused.
import fields
import extra/data_table { column }
import ./measures
import ./session
import ./steady_table { SteadyTable }
import ./stream { Stream }
import ./traffic { Key }

pub data KeyRow { sender: Key, partition: Text, rate: Int, backlog: Int }

pub KeyRow is fields.Fields

fn row_for(stream: Stream, sender: Key) -> KeyRow {
  is_split = stream.traffic.split.has(sender)
  KeyRow {
    sender,
    partition: if is_split { "All" } else { "P{sender.home(stream.partitions.size)}" },
    rate: stream.traffic.rate(sender),
    backlog: stream.partitions.sum(lane => lane.backlog_from(sender)),
  }
}

pub view KeyTable() {
  live rows = Key.all.map(sender => row_for(session.current, sender))
  live columns = [
    column("sender", "Key", width: 150),
    column("partition", "Partition"),
    column("rate", "Sent/s"),
    column("backlog", "Backlog"),
    column("split", "Split", has_data: false),
  ]
  live table = data_table.table(@rows, row => row.sender.name, @columns, default_sort: "-backlog")

  <SteadyTable class="key-table" table={@table} label="Keys" cards={false}>
    view cell(row, field) {
      match field {
        "sender" => {
          "{row.sender.name} "
          if measures.is_overloaded(session.current, row.sender) {
            <span class="badge warning">"overloaded"</span>
          }
        }
        "backlog" => "{row.backlog.with_commas()}"
        "split" => <SplitSwitch sender={row.sender}/>
        else => "{@table.cell_text(row, field)}"
      }
    }
  </SteadyTable>
}

view SplitSwitch(sender: Key) {
  <input
    type="checkbox"
    role="switch"
    aria-label="Split {sender.name}"
    checked={session.current.traffic.split.has(sender)}
    on.change={session.run(:split(sender, checked))}
  />
}
