// The top of the page: the countdown, the advice and the running totals.
import ./explanation
import ./forecast { horizon_seconds }
import ./session
import ./wording

pub view Summary() {
  <div class="summary">
    <Countdown/>
    <div class="panel advice">
      <Verdict/>
      <button class="plan" aria-haspopup="dialog" on.click={session.set_planning(true)}>
        "Plan a recovery"
      </button>
    </div>
    <Totals/>
  </div>
}

view Countdown() {
  live loss = session.outlook.first_loss()
  live is_lingering = @loss is none and not session.outlook.is_safe
  live losing =
    session.current.indexes().filter(index => session.outlook.is_losing(session.current, index))

  <section
    class="panel countdown"
    class.lingering={@is_lingering}
    class.at-risk={@loss is not none}
    class.losing={not @losing.is_empty()}
  >
    <h2>"Time until data is lost"</h2>
    if not @losing.is_empty() {
      <strong role="timer">"0:00"</strong>
      <p>"Expiring unread now in {wording.partitions(@losing)}"</p>
    } else if @loss is some(loss) {
      <strong role="timer">{wording.clock(loss.seconds)}</strong>
      <p>"First in P{loss.partition}, if nothing changes"</p>
    } else if @is_lingering {
      <strong role="timer">"{wording.clock(horizon_seconds)}+"</strong>
      <p>"The backlog won't clear by then"</p>
    } else {
      <strong role="timer">"Safe"</strong>
      <p>"As long as nothing changes"</p>
    }
  </section>
}

view Verdict() {
  live words = explanation.explain(session.verdict.finding, session.current, session.outlook)

  <section class="verdict" aria-label="Advice" tabindex="-1">
    <h2 aria-live="polite">{@words.title}</h2>
    <p>{@words.detail}</p>
    if session.verdict.remedy is some(remedy) {
      <button on.click={session.run(remedy)}>{explanation.label(remedy)}</button>
    }
  </section>
}

view Totals() {
  <dl class="panel totals">
    <Total label="Backlog" count={session.current.backlog()} color="var(--foreground)"/>
    <Total label="Lost unread" count={session.current.lost()} color="var(--lost)"/>
    <Total label="Repeated" count={session.current.repeated()} color="var(--repeat)"/>
    <Total label="Seconds paused" count={session.current.paused_seconds} color="var(--foreground)"/>
  </dl>
}

view Total(label: Str, count: Int, color: Literal) {
  <div>
    <dt>{label}</dt>
    <dd style.color={if count > 0 { color } else { "var(--muted-foreground)" }}>
      {count.with_commas()}
    </dd>
  </div>
}
