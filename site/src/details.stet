// The figures behind the picture, in tabs.
import widgets/tabs
import ./key_table { KeyTable }
import ./position_table { PositionTable }
import ./session
import ./wording

table Topic | title: Str {
  keys      | "Keys"
  positions | "Positions"
  log       | "Log"
}

pub view Details() {
  var topic = Topic.keys

  <section class="panel details" aria-label="Details">
    <tabs.Tabs
      id="details"
      aria-label="Topics"
      items={Topic.all}
      selected={@topic}
      on.select={@topic = value}
    >
      view label(item) { {item.title} }
    </tabs.Tabs>
    <tabs.Panel id="details">
      match @topic {
        :keys => <KeyTable/>
        :positions => <PositionTable/>
        :log => <LogList/>
      }
    </tabs.Panel>
  </section>
}

view LogList() {
  if session.current.log.is_empty() {
    <p class="empty">"Nothing has happened to the readers yet. Add one, or kill one."</p>
  }

  <ol class="log">
    for index, entry in session.current.log.reversed() key index {
      <li><time>{wording.clock(entry.second)}</time> " {wording.describe(entry.what)}"</li>
    }
  </ol>
}
