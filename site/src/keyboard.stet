// The keyboard's shortcuts, and what each of them does.
import widgets/shortcuts
import ./session

pub type Shortcut = play | step | go_on | add_reader | start_over | help

pub const commands: List<shortcuts.Command<Shortcut>> = [
  shortcuts.Command { id: Shortcut.play, label: "Play or pause", keys: "p" },
  shortcuts.Command { id: Shortcut.step, label: "Step one second", keys: "s" },
  shortcuts.Command { id: Shortcut.go_on, label: "Take the lesson's next step", keys: "n" },
  shortcuts.Command { id: Shortcut.add_reader, label: "Add a reader", keys: "a" },
  shortcuts.Command { id: Shortcut.start_over, label: "Start the lesson over", keys: "shift+r" },
  shortcuts.Command { id: Shortcut.help, label: "Show this help", keys: "?" },
]

var listener = shortcuts.Listener()

pub fn press(event: KeyEvent) {
  // The planner keeps its keys to itself, but one still gets here if nothing has the focus.
  if session.is_planning { return }
  shortcut = @listener.press(event, commands) else return
  match shortcut {
    :play => session.toggle_playing()
    :step => session.step()
    :go_on => if session.lesson_step?.next is some(command) { session.run(command) }
    :add_reader => session.run(:add_readers(1))
    :start_over => session.open(session.chosen)
    :help => session.set_showing_help(true)
  }
}
