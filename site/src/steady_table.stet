// A table whose rows keep their order while the pointer is over them, so that a click can't land on
// a row that has only just come there. Their figures go on changing.
import fields
import extra/data_table

pub view SteadyTable<T: fields.Fields + Owned + Copy>(
  table: data_table.table<T>,
  label: Str,
  cards: Bool = true,
  cell: view(T, Text),
  ...div,
) {
  // The rows' ids as they stood when the pointer came, or none of them while it's away.
  var held: List<Text> = []
  live rows = table.page.sorted_by(row => @held.find(row.id) else @held.size)

  // A row keeps its event to itself, so the box only hears of a pointer that's off the rows.
  fn hold(event: PointerEvent) {
    event.stop_propagation()
    release.stop()
    @held = @rows.map(row => row.id)
  }

  // A finger leaves as it's lifted, which is before its click.
  action release(is_finger: Bool) {
    restart if running

    if is_finger { await sleep(300ms) }
    @held = []
  }

  <data_table.Table
    table={table}
    label={label}
    cards={cards}
    on.pointerover={release(event.touch)}
    on.pointerleave={release(event.touch)}
    ...
  >
    view body() {
      for index, row in @rows key row.id {
        <data_table.TableRow
          table={table}
          index={index}
          row={row}
          cell={cell}
          on.pointerover={hold(event)}
        />
      }
    }
  </data_table.Table>
}
