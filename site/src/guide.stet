// The lesson that's being shown, and the tabs that choose it.
import icons { Icon }
import widgets/tabs
import ./explanation
import ./lesson { Lesson }
import ./session

pub view LessonTabs() {
  <tabs.Tabs
    id="lesson"
    aria-label="Lessons"
    items={Lesson.all}
    selected={session.chosen}
    on.select={session.open(value)}
  >
    view label(item) { {item.title} }
  </tabs.Tabs>
}

pub view Guide() {
  live step_count = session.chosen.steps().size

  <tabs.Panel id="lesson" class="guide">
    if session.step_index is some(index) and @step_count > 1 {
      <span class="count">"{index + 1} of {@step_count}"</span>
    }
    <p aria-live="polite">
      {
        session.lesson_step?.words
          else "You've left the script. Carry on, or start over to follow it."
      }
    </p>
    if session.lesson_step?.next is some(command) {
      <button class="primary" on.click={session.run(command)}>
        {explanation.label(command)}
        <Icon name={icons.arrow_right}/>
      </button>
    }
    <button class="ghost" on.click={session.open(session.chosen)}>
      <Icon name={icons.rotate_ccw}/>
      "Start over"
    </button>
  </tabs.Panel>
}
