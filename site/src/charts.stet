// Two charts: the backlog over time, and what each number of readers would do to it.
import page { Window }
import widgets/floating
import ./forecast { outlook_seconds }
import ./group_sizes { Outcome }
import ./recording { history_seconds }
import ./session
import ./wording

pub view Charts() {
  <div class="charts">
    <GroupSizes/>
    <Timeline/>
  </div>
}

view GroupSizes() {
  // The column that the pointer or the focus is on, by its number of readers.
  var chosen: Size? = none
  live outcomes = group_sizes.outcomes_by_group_size(session.current)
  live tallest = max(@outcomes.map(outcome => outcome.backlog + outcome.lost).max() else 0, 1)

  <section class="panel">
    <h2>"What would more readers do?"</h2>
    <ul class="legend">
      <li>
        <i class="swatch waiting"></i>
        "Backlog in {wording.clock(outlook_seconds)}, by number of readers"
      </li>
      <li><i class="swatch lost"></i>"Lost on the way"</li>
    </ul>
    <ol class="outcomes">
      for outcome in @outcomes {
        <Column outcome={outcome} tallest={@tallest} chosen={edit @chosen}/>
      }
    </ol>
    if @chosen is some(readers) { <Tip key={readers} outcome={@outcomes[readers - 1]}/> }
  </section>
}

view Column(outcome: Outcome, tallest: Int, edit chosen: Size?) {
  live is_now = outcome.readers == session.current.living_readers().size
  live idle = outcome.readers - session.current.partitions.size

  fn leave() {
    if @chosen == outcome.readers { @chosen = none }
  }

  <li
    class.now={@is_now}
    tabindex="0"
    aria-describedby={if @chosen == outcome.readers { "column-tip" } else { none }}
    on.pointerenter={@chosen = outcome.readers}
    on.pointerleave={leave()}
    on.focus={@chosen = outcome.readers}
    on.blur={leave()}
  >
    <div class="column">
      <span class="amount">{wording.rounded(outcome.backlog + outcome.lost)}</span>
      <i class="lost" style.height="{outcome.lost * 85 / tallest}%"></i>
      <i class="waiting" style.height="{outcome.backlog * 85 / tallest}%"></i>
    </div>
    <strong>"{outcome.readers}"</strong>
    <small>
      if @is_now { "now" } else if @idle > 0 { "{@idle} idle" }
    </small>
  </li>
}

// A `data-tip` is only read as its tooltip opens, and these figures change every second.
view Tip(outcome: Outcome) {
  var is_open = false

  // A press or a scroll closes it. A key doesn't, since keys are how the clock is run meanwhile.
  task open_for_a_while {
    await sleep(300ms)
    @is_open = true
    await wait_for_press_or_scroll()
    @is_open = false
  }

  task close_on_escape {
    run while @is_open

    await Window.wait_for_key("Escape")
    @is_open = false
  }

  if @is_open {
    <floating.Panel
      id="column-tip"
      anchor={:element(".outcomes li:nth-child({outcome.readers})")}
      placement={floating.Placement { align: :center }}
    >
      <span role="tooltip">
        "{outcome.backlog.with_commas()} waiting, {outcome.lost.with_commas()} lost"
      </span>
    </floating.Panel>
  }
}

// `wait_for_input` waits for a press, a scroll or a key, and returns whether it was a key. Its
// argument says whether to keep Escape from the rest of the page.
fn wait_for_press_or_scroll() {
  loop {
    was_key = await Window.wait_for_input(takes_escape: false)
    if not was_key { return }
  }
}

// In this chart x is seconds from now, and y is minus the backlog.
view Timeline() {
  live samples = session.run_so_far.samples
  live backlog = session.current.backlog()
  live past = @samples.map(sample => sample.backlog)
  live future: List<Int> = session.outlook.backlogs[..outlook_seconds]
  live top = axis_top((@past + @future + [@backlog]).max() else 0)

  <section class="panel">
    <h2>"Backlog over time"</h2>
    <ul class="legend">
      <li><i class="swatch waiting"></i>"So far"</li>
      <li><i class="dashes waiting"></i>"If nothing changes"</li>
      <li><i class="swatch pauses"></i>"A partition was paused"</li>
      <li><i class="swatch losses"></i>"Messages were lost"</li>
    </ul>
    <div class="plot">
      <svg
        viewBox="{-history_seconds} {-@top} {history_seconds + outlook_seconds} {@top}"
        preserveAspectRatio="none"
        role="img"
        aria-label="The backlog is {@backlog}, and is heading for {@future[outlook_seconds - 1]}"
      >
        <path class="pauses" d={bands(@samples.map(sample => sample.had_pause), @top)}/>
        <path class="losses" d={bands(@samples.map(sample => sample.had_loss), @top)}/>
        <polygon class="area" points="{1 - @past.size},0 {points(@past, 1 - @past.size)} 0,0"/>
        <polyline class="past" points="{points(@past, 1 - @past.size)} 0,{-@backlog}"/>
        <polyline class="future" points="0,{-@backlog} {points(@future, 1)}"/>
      </svg>
      <small class="top">{@top.with_commas()}</small>
    </div>
    <div class="times" aria-hidden="true">
      for minute in -history_seconds / 60..=outlook_seconds / 60 {
        <small>
          if minute == 0 { "now" } else if minute < 0 { "−{-minute}:00" } else { "+{minute}:00" }
        </small>
      }
    </div>
  </section>
}

// Returns a round number that's above the largest value, so that the scale seldom changes.
fn axis_top(largest: Int) -> Int {
  var power = 100
  loop {
    for leading in [1, 2, 3, 5] {
      if leading * power > largest { return leading * power }
    }

    power *= 10
  }
}

fn points(backlogs: [Int], first_second: Int) -> Text {
  List.filled_by(backlogs.size, index => "{first_second + index},{-backlogs[index]}").join(" ")
}

// Returns a path that shades each marked second, of which the last has just ended.
fn bands(marks: [Bool], top: Int) -> Text {
  var path = ""
  for index, is_marked in marks {
    if is_marked { path.add("M{index - marks.size} 0V{-top}h1V0z") }
  }

  path
}
