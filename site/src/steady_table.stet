// Holds a table still under the pointer, so that a click can't land on a row that has only just
// come there. A row can move in two ways. `SteadyTable` stops the rows from being sorted again, and
// `SteadyPage` and `SteadyArea` stop the whole table from shifting when what's above it changes.
import fields
import extra/data_table

// When the page changes height, the browser scrolls to keep one element in place, its "scroll
// anchor". It picks one near the top of the window. While this flag is on, steady_table.css rules
// out all but the area with the tables, so it's they that stay in place. A `:has(:hover)` rule
// could do without the flag, but makes every second much slower to draw.
var is_pointer_in_area = false

pub view SteadyPage(children: view(), ...main) {
  <main class.anchored={@is_pointer_in_area} ...>children()</main>
}

// The part of the page that has the tables. It has to be directly inside the `SteadyPage`.
pub view SteadyArea(children: view(), ...div) {
  <div
    class="steady-area"
    on.pointerenter={@is_pointer_in_area = true}
    on.pointerleave={@is_pointer_in_area = false}
    ...
  >
    children()
  </div>
}

// The rows keep their order while the pointer is over them. Their figures go on changing.
pub view SteadyTable<T: fields.Fields + Owned + Copy>(
  table: data_table.table<T>,
  label: Str,
  cards: Bool = true,
  cell: view(T, Text),
  ...div,
) {
  // The rows' ids as they stood when the pointer came, or none of them while it's away.
  var held: List<Text> = []
  live rows = table.page.sorted_by(row => @held.find(row.id) else @held.size)

  // A row keeps its event to itself, so the box only hears of a pointer that's off the rows.
  fn hold(event: PointerEvent) {
    event.stop_propagation()
    release.stop()
    @held = @rows.map(row => row.id)
  }

  // A finger leaves as it's lifted, which is before its click.
  action release(is_finger: Bool) {
    restart if running

    if is_finger { await sleep(300ms) }
    @held = []
  }

  <data_table.Table
    table={table}
    label={label}
    cards={cards}
    on.pointerover={release(event.touch)}
    on.pointerleave={release(event.touch)}
    ...
  >
    view body() {
      for index, row in @rows key row.id {
        <data_table.TableRow
          table={table}
          index={index}
          row={row}
          cell={cell}
          on.pointerover={hold(event)}
        />
      }
    }
  </data_table.Table>
}
