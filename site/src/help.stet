// A dialog that explains the page's words, and lists its shortcuts.
import icons { Icon }
import widgets/dialog
import widgets/shortcuts
import ./keyboard
import ./partition { pause_seconds }
import ./session
import ./stream { timeout_seconds }

pub view Help() {
  <button
    class="icon"
    aria-label="Help"
    data-tip="How it works"
    on.click={session.set_showing_help(true)}
  >
    <Icon name={icons.book_open}/>
  </button>
  if session.is_showing_help {
    <dialog.Dialog
      class="help"
      aria-label="How it works"
      on.close={session.set_showing_help(false)}
    >
      <header>
        <h2>"How it works"</h2>
        <button on.click={session.set_showing_help(false)}>"Close"</button>
      </header>
      <Glossary/>
      <shortcuts.Sheet commands={keyboard.commands}/>
    </dialog.Dialog>
  }
}

view Glossary() {
  <dl class="glossary">
    <dt>"Key"</dt>
    <dd>
      "Says whose message it is. A key's messages all go to one partition, unless it's split."
    </dd>
    <dt>"Partition"</dt>
    <dd>"An ordered lane of messages. To keep the order, it has one reader at a time."</dd>
    <dt>"Saved position"</dt>
    <dd>"Where a partition's next reader starts. What was read after it is read again."</dd>
    <dt>"Rebalance"</dt>
    <dd>
      "Evens out the partitions when a reader comes or goes. One that moves pauses for "
      "{pause_seconds} seconds. A killed reader is dropped after {timeout_seconds} seconds, or at the next rebalance."
    </dd>
    <dt>"Backlog"</dt>
    <dd>"The messages that the readers have ahead of them, including repeats."</dd>
    <dt>"Lost"</dt>
    <dd>"Every message expires in time. It's lost if nobody had ever read it."</dd>
    <dt>"Skip"</dt>
    <dd>
      "Moves a partition's saved position to just after its newest message, so its backlog is 0, and"
      " pauses it for {pause_seconds} seconds. Press Skip all, or skip one in the Positions table."
      " Nothing is deleted, but what nobody had read is lost when it expires, unless you rewind to it."
    </dd>
    <dt>"Recovery plan"</dt>
    <dd>
      "Press Plan a recovery, beside the advice, and pick a deadline and the changes that you'd"
      " accept. The stream stands still meanwhile. A plan works if by then the backlog is 0, and every"
      " partition has a reader with time to spare. Of those that work, you're offered the one that"
      " loses the fewest messages, with exact figures and the keys whose order it breaks."
    </dd>
  </dl>
}
