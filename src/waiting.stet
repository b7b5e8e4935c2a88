// Brings waiting mail into the mailboxes that have made room for it. A mailbox may be waited for by
// millions of messages, so that's done in steps, each of which is one change to the store.
import tasks
import server/rules
import server/store
import ./delivery
import ./directory { Directory }
import ./state { database, MessageId }

// Other writers wait for a change.
const rows_per_step = 256

// A start gives one more try to a message whose deadline has passed, and a QUIT doesn't.
pub type Occasion = start | quit

// Gives a mailbox each waiting message that fits, oldest first. It's safe to run it again after a
// crash or a failure.
pub fn try_mailbox(
  directory: Directory,
  mailbox: Str,
  occasion: Occasion,
  step_size: Size = rows_per_step,
) {
  var done: MessageId? = none
  while has_room_for_any(directory, mailbox) {
    tried = database.change(rules.no_caller(), (state, tx) => {
      tx.allow_when_full()  // A copy takes about as much of the disk as the wait that it ends.
      ids = state.waiting_ids(mailbox, done, step_size)
      now = if occasion is :quit { some(tx.now) } else { none }
      delivery.deliver_late(edit state, directory, mailbox, ids, now)
      ids
    })

    done = tried.last() else return
  }
}

fn has_room_for_any(directory: Directory, mailbox: Str) -> Bool {
  database.state().waiting_total > 0 and store.read_state(database.state(), state => {
    state.smallest_wait(mailbox) is some(size)
      and delivery.has_room(state, directory, mailbox, size)
  })
}

// Tries every mailbox, as a start has to. A failure is only logged, since people need the server in
// order to free the disk.
pub fn try_all(directory: Directory) {
  for mailbox, _ in directory.mailboxes {
    // A read that fails in a change stops its task.
    tasks.isolated(() => try_mailbox(directory, mailbox, :start)) catch e {
      Log.line("can't deliver the mail that waits for {mailbox}: {e}")
    }
  }
}
