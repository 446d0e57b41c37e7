// The dialog that plans a recovery by a deadline. The stream stands still while it's drawn.
import widgets/dialog
import ./explanation
import ./measures
import ./plan { Allowed, Plan }
import ./plan_figures { Figures, figures_at }
import ./recovery { Deadline }
import ./session
import ./settings { max_retention }
import ./wording

pub view Planner() {
  var deadline = Deadline.five_minutes
  var allowed = Allowed {}
  live answer = recovery.answer(session.current, @allowed, @deadline)

  <dialog.Dialog
    class="planner"
    aria-label="Plan a recovery"
    on.close={session.set_planning(false)}
  >
    <header>
      <h2>"Plan a recovery"</h2>
      <button on.click={session.set_planning(false)}>"Close"</button>
    </header>
    <p class="intro">
      "The stream stands still at {wording.clock(session.current.second)},"
      " with a backlog of {session.current.backlog().with_commas()}."
    </p>
    <div class="choices">
      <fieldset>
        <legend>"Deadline, from now"</legend>
        <div class="segmented">
          for choice in Deadline.all {
            <button aria-pressed={@deadline == choice} on.click={@deadline = choice}>
              {wording.clock(choice.seconds)}
            </button>
          }
        </div>
      </fieldset>
      <fieldset>
        <legend>"Changes that you'd accept"</legend>
        <Switch name="Split overloaded keys" is_on={edit @allowed.splitting}/>
        <Switch name="Read faster" is_on={edit @allowed.reading_faster}/>
        <Switch
          name="Keep messages for {wording.clock(max_retention)}"
          is_on={edit @allowed.keeping_longer}
        />
        <Switch name="Grow to more partitions" is_on={edit @allowed.growing}/>
        <Switch name="Add readers" is_on={edit @allowed.adding_readers}/>
      </fieldset>
    </div>
    <div class="answer" aria-live="polite">
      match @answer {
        :best(best) => <Offer best={best} deadline={@deadline}/>
        :none_works(longer) => <Refusal deadline={@deadline} longer={longer}/>
      }
      if measures.lone_source(session.current) is some(index) { <LoneSource index={index}/> }
      if session.current.skipped() > 0 { <Skipped/> }
      <Unchanged deadline={@deadline}/>
    </div>
    if @answer is :best(best) and best != Plan(session.current) {
      <button class="primary apply" on.click={session.apply(best)}>"Apply plan"</button>
    }
  </dialog.Dialog>
}

view Switch(name: Str, edit is_on: Bool) {
  <label><input type="checkbox" role="switch" checked={edit @is_on}/>{name}</label>
}

view Offer(best: Plan, deadline: Deadline) {
  live changes = best.commands(session.current)
  live figures = figures_at(best.tried_on(session.current), deadline.seconds)
  live gone_in = @figures.gone_in else panic("the stream didn't do what the plan's trial did")

  <section class="offer">
    if @changes.is_empty() {
      <h3>"Nothing needs to change"</h3>
      <p>
        "The deadline is met as things are, and no allowed change that meets it would lose fewer"
        " messages."
      </p>
    } else {
      <h3>"The plan"</h3>
      <ol>
        for index, change in @changes key index { <li>{explanation.label(change)}</li> }
      </ol>
    }
    <dl>
      <div>
        <dt>"Backlog gone in"</dt>
        <dd>{wording.clock(@gone_in)}</dd>
      </div>
      <Lost figures={@figures}/>
    </dl>
    if not @changes.is_empty() { <Order best={best}/> }
  </section>
}

view Order(best: Plan) {
  live split = best.keys_split(session.current)
  live moved = best.keys_moved(session.current)

  <div class="order">
    if @split.is_empty() and @moved.is_empty() {
      <p>"No key loses its order."</p>
    }
    if not @split.is_empty() {
      <p>
        "It splits "
        <strong>{wording.keys(@split)}</strong>
        ", whose messages will no longer be read in order."
      </p>
    }
    if not @moved.is_empty() {
      <p>
        "It moves "
        <strong>{wording.keys(@moved)}</strong>
        " to another partition, so new messages may be read before the old ones."
      </p>
    }
  </div>
}

view Refusal(deadline: Deadline, longer: Deadline?) {
  <section class="refusal">
    <h3>"No plan works in {wording.clock(deadline.seconds)}"</h3>
    <p>"By then the backlog has to be 0, and every partition needs a reader with time to spare."</p>
    <p class="longer">
      if longer is some(shortest) {
        "With the same switches, the shortest deadline that could be met is "
        <strong>{wording.clock(shortest.seconds)}</strong>
        "."
      } else {
        "With the same switches, none of the deadlines could be met."
      }
    </p>
  </section>
}

view LoneSource(index: Size) {
  live there = session.current.partitions[index].backlog()
  live total = session.current.backlog()

  <p class="lone-source">
    "No plan adds readers, because the backlog comes from one partition that already has its own"
    " reader. P{index} has "
    if @there == @total { "all" } else { "{@there.with_commas()} of the" }
    " {@total.with_commas()}."
  </p>
}

view Skipped() {
  <p class="skipped">
    {wording.left_by_skipping(session.current.skipped())}
    " No plan goes back for what was skipped, so keeping messages longer only puts that loss off."
  </p>
}

view Unchanged(deadline: Deadline) {
  live figures = figures_at(session.current, deadline.seconds)

  <section class="unchanged">
    <h3>"If nothing changes"</h3>
    <dl>
      <div>
        <dt>"Backlog in {wording.clock(deadline.seconds)}"</dt>
        <dd>{@figures.backlog.with_commas()}</dd>
      </div>
      <Lost figures={@figures}/>
    </dl>
  </section>
}

view Lost(figures: Figures) {
  <div>
    <dt>"More messages lost"</dt>
    <dd class.lost={figures.lost > 0}>{figures.lost.with_commas()}</dd>
  </div>
}
