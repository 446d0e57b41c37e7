import widgets/tooltips
import ./board { Board }
import ./charts { Charts }
import ./details { Details }
import ./guide { Guide, LessonTabs }
import ./help { Help }
import ./keyboard
import ./planner { Planner }
import ./session
import ./steady_table { SteadyArea, SteadyPage }
import ./summary { Summary }
import ./transport { Transport }
import ./tuning { Tuning }

view Page() {
  <SteadyPage on.keydown={keyboard.press(event)}>
    <header class="masthead">
      <h1>"Message backlog " <span class="muted">"and rebalancing"</span></h1>
      <LessonTabs/>
      <Transport/>
      <Help/>
    </header>
    <Guide/>
    <Summary/>
    <Board/>
    <Charts/>
    <SteadyArea class="workbench">
      <Details/>
      <Tuning/>
    </SteadyArea>
    if session.is_planning { <Planner/> }
    <tooltips.Tooltips/>
  </SteadyPage>
}
