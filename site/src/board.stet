// The main picture: keys, the partitions that they feed, and the readers of those.
import ./lanes { Lanes, Legend }
import ./readers { Readers, Wires }
import ./session
import ./toolbar { Toolbar }
import ./wording

pub view Board() {
  <section class="panel board speed-{session.speed.name}" aria-label="The stream">
    <header><Toolbar/></header>
    <div class="headings" aria-hidden="true">
      <span>"Keys · click to flood"</span>
      <span class="ages">
        <span>"Just arrived"</span>
        <span class="edge">
          "Expires after {wording.clock(session.current.settings.retention)}"
        </span>
      </span>
      <span>"Backlog"</span>
    </div>
    <Lanes/>
    <Wires/>
    <Readers/>
    <footer><Legend/></footer>
  </section>
}
