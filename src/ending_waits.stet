// Brings waiting mail into the mailboxes that have made room for it, and ends its wait when time
// runs out. Millions of messages may be waiting, so both are done in steps, each of which is one
// change to the store.
import error
import tasks
import server/rules
import server/saved_state
import server/store
import ./delivery
import ./directory { Directory }
import ./lost_mail
import ./state { database, MessageId }

// Other writers wait for a change, but a much smaller one would fall behind a flood of new mail.
const rows_per_step = 1_024

// A change reads the bodies that it removes, so this much of one counts as a row.
const bytes_per_row = 16 << 10

const check_interval = 500ms

// A start gives one more try to a message whose deadline has passed, and a QUIT doesn't.
pub type Occasion = start | quit

// Gives a mailbox each waiting message that fits, oldest first. It's safe to run it again after a
// crash or a failure.
pub fn try_mailbox(
  directory: Directory,
  mailbox: Str,
  occasion: Occasion,
  step_size: Size = rows_per_step,
) {
  claim before delivery.deliver_late(_) { saved_state.Tx.allow_when_full called }

  var done: MessageId? = none, step = step_size
  while has_room_for_any(directory, mailbox) {
    tried = database.change(rules.no_caller(), (state, tx) => {
      tx.allow_when_full()  // A copy takes about as much of the disk as the wait that it ends.
      ids = state.waiting_ids(mailbox, done, step)
      now = if occasion is :quit { some(tx.now) } else { none }
      delivery.deliver_late(edit state, directory, mailbox, ids, now)
      ids
    }) catch e {
      step = smaller_step(step, e)
      continue
    }

    done = tried.last() else return
  }
}

// On a full disk the store takes only small changes. So this returns the size to try after a step
// was refused, or passes the failure on if that can't help.
fn smaller_step(step: Size, refusal: error.Error) -> Size {
  if step <= 1 or not refusal.had_no_effect() { fail refusal }
  step / 2
}

fn has_room_for_any(directory: Directory, mailbox: Str) -> Bool {
  database.state().waiting_total > 0 and store.read_state(database.state(), state => {
    state.smallest_wait(mailbox) is some(size)
      and delivery.has_room(state, directory, mailbox, size)
  })
}

// Does what's due: first the tries of a start, unless they've been made, and then the end of each
// wait whose time has run out. Returns whether those tries have been made. A failure is only
// logged, since people need the server in order to free the disk.
pub fn catch_up(directory: Directory, has_tried: Bool, step_size: Size = rows_per_step) -> Bool {
  if database.state().waiting_total == 0 { return true }
  if not has_tried and not try_all(directory, step_size) { return false }

  // A read that fails in a change stops its task.
  tasks.isolated(() => expire_overdue(directory, step_size)) catch e {
    Log.line("can't end the waits whose time has run out: {e}")
  }

  true
}

// Runs until it's canceled. `has_tried` is what `catch_up` returned at the start.
pub fn watch_deadlines(directory: Directory, has_tried: Bool) {
  var is_tried = has_tried
  while tasks.sleep(check_interval) is :woke { is_tried = catch_up(directory, is_tried) }
}

// Returns false if any mailbox couldn't be tried.
fn try_all(directory: Directory, step_size: Size) -> Bool {
  var has_tried = true
  for mailbox, _ in directory.mailboxes {
    tasks.isolated(() => try_mailbox(directory, mailbox, :start, step_size)) catch e {
      Log.line("can't deliver the mail that waits for {mailbox}: {e}")
      has_tried = false
    }
  }

  has_tried
}

fn expire_overdue(directory: Directory, step_size: Size) {
  claim before delivery.expire(_) { saved_state.Tx.allow_when_full called }

  var step = step_size
  while not tasks.is_canceled() and is_any_overdue(Clock.now()) {
    // A shutdown lets this step finish, or it could be saved and never logged.
    as_cleanup(() => database.change(rules.no_caller(), (state, tx) => {
      tx.allow_when_full()  // This frees a body, and a deadline holds on a full disk too.
      var rows = 0
      for id in state.overdue(tx.now, step) {
        if rows >= step { break }
        expiry = delivery.expire(edit state, directory, id, tx.new_id(), tx.now)
        rows += expiry.size / bytes_per_row + expiry.missed.size + expiry.told.size
        lost_mail.log_expiry(edit tx, expiry)
      }
    })) catch e {
      step = smaller_step(step, e)
    }
  }
}

fn is_any_overdue(now: Moment) -> Bool {
  store.read_state(database.state(), state => not state.overdue(now, 1).is_empty())
}
