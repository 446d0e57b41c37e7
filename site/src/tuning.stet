// The sliders that shape the traffic and the readers.
import ./session
import ./settings
import ./traffic
import ./wording

pub view Tuning() {
  live sent = session.current.traffic
  live chosen = session.current.settings

  <section class="panel tuning">
    <h2>"Settings"</h2>
    <Setting name="Usual traffic" shown="{@sent.percent}%">
      <input
        type="range"
        aria-label="Usual traffic"
        min={traffic.min_level}
        max={traffic.max_level}
        step="10"
        value={@sent.percent}
        on.input={session.run(:set_traffic(value))}
      />
    </Setting>
    <Setting name="A flood adds" shown="{@sent.flood_rate}/s">
      <input
        type="range"
        aria-label="A flood adds"
        min={traffic.min_flood_rate}
        max={traffic.max_flood_rate}
        step="10"
        value={@sent.flood_rate}
        on.input={session.run(:set_flood_rate(value))}
      />
    </Setting>
    <Setting name="A reader reads" shown="{@chosen.read_rate}/s">
      <input
        type="range"
        aria-label="A reader reads"
        min={settings.min_read_rate}
        max={settings.max_read_rate}
        step={settings.read_rate_step}
        value={@chosen.read_rate}
        on.input={session.run(:set_read_rate(value))}
      />
    </Setting>
    <Setting name="Messages are kept for" shown={wording.clock(@chosen.retention)}>
      <input
        type="range"
        aria-label="Messages are kept for"
        min={settings.min_retention}
        max={settings.max_retention}
        step="10"
        value={@chosen.retention}
        on.input={session.run(:set_retention(value))}
      />
    </Setting>
    <Setting name="Positions are saved every" shown="{@chosen.save_interval} s">
      <input
        type="range"
        aria-label="Positions are saved every"
        min={settings.min_save_interval}
        max={settings.max_save_interval}
        value={@chosen.save_interval}
        on.input={session.run(:set_save_interval(value))}
      />
    </Setting>
    <label>
      <input
        type="checkbox"
        role="switch"
        checked={@chosen.pauses_all}
        on.change={session.run(:set_pauses_all(checked))}
      />
      "A rebalance pauses every partition"
    </label>
  </section>
}

view Setting(name: Str, shown: Str, children: view()) {
  <label class="setting">
    <span>{name} <strong>{shown}</strong></span>
    children()
  </label>
}
