import widgets/tooltips
import ./board { Board }
import ./charts { Charts }
import ./details { Details }
import ./guide { Guide, LessonTabs }
import ./help { Help }
import ./planner { Planner }
import ./session
import ./summary { Summary }
import ./transport { Transport }
import ./tuning { Tuning }

view Page() {
  // A `:has(:hover)` rule could do without this, but makes every second much slower to draw.
  var is_on_workbench = false

  <main class.on-workbench={@is_on_workbench} on.keydown={help.press(event)}>
    <header class="masthead">
      <h1>"Message backlog " <span class="muted">"and rebalancing"</span></h1>
      <LessonTabs/>
      <Transport/>
      <Help/>
    </header>
    <Guide/>
    <Summary/>
    <Board/>
    <Charts/>
    <div
      class="workbench"
      on.pointerenter={@is_on_workbench = true}
      on.pointerleave={@is_on_workbench = false}
    >
      <Details/>
      <Tuning/>
    </div>
    if session.is_planning { <Planner/> }
    <tooltips.Tooltips/>
  </main>
}
