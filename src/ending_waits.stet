// Brings waiting mail into the mailboxes that have made room for it, and ends its wait when time
// runs out. Millions of messages may be waiting, so both are done in steps, each of which is one
// change to the store.
import error
import tasks
import server/rules
import server/saved_state
import server/store
import ./delivery
import ./directory { Directory }
import ./lost_mail
import ./state { database, MessageId }

// Other writers wait for a change, but a much smaller one would fall behind a flood of new mail.
const rows_per_step = 1_024

// A change reads the bodies that it removes, so this much of one counts as a row.
const bytes_per_row = 16 << 10

const check_interval = 500ms

// A start gives one more try to a message whose deadline has passed, and a QUIT doesn't.
pub type Occasion = start | quit

// Gives a mailbox each waiting message that fits, oldest first, trying up to `max_tries` in a step.
// It's safe to run it again after a crash or a failure.
pub fn try_mailbox(directory: Directory, mailbox: Str, occasion: Occasion, max_tries: Size) {
  claim before delivery.deliver_late(_) { saved_state.Tx.allow_when_full called }

  var done: MessageId? = none, step = max_tries
  while has_room_for_any(directory, mailbox) {
    tried = database.change(rules.no_caller(), (state, tx) => {
      tx.allow_when_full()  // A copy takes about as much of the disk as the wait that it ends.
      ids = state.waiting_ids(mailbox, done, step)
      now = if occasion is :quit { some(tx.now) } else { none }
      delivery.deliver_late(edit state, directory, mailbox, ids, now)
      ids
    }) catch e {
      step = smaller_step(step, e)
      continue
    }

    done = tried.last() else return
  }
}

// On a full disk the store takes only small changes. So this returns the size to try after a step
// was refused, or passes the failure on if that can't help.
fn smaller_step(step: Size, refusal: error.Error) -> Size {
  if step <= 1 or not refusal.had_no_effect() { fail refusal }
  step / 2
}

fn has_room_for_any(directory: Directory, mailbox: Str) -> Bool {
  database.state().waiting_total > 0 and store.read_state(database.state(), state => {
    state.smallest_wait(mailbox) is some(size)
      and delivery.has_room(state, directory, mailbox, size)
  })
}

// Watches for waits whose time has run out. A start first tries each mailbox, since its quota may
// have grown, and no wait runs out until those tries have been saved.
pub type Watch { step_size: Size, owes_tries: Bool = true }

// Does all that's due as the server starts, before it listens.
pub fn Watch.start(directory: Directory, step_size: Size = rows_per_step) -> Watch {
  var watch = Watch { step_size }
  watch.catch_up(directory)
  watch
}

// Goes on doing what's due, until it's canceled.
pub fn Watch.run(self, directory: Directory) {
  var watch = copy self
  while tasks.sleep(check_interval) is :woke { watch.catch_up(directory) }
}

// A failure is only logged, since people need the server in order to free the disk.
fn Watch.catch_up(edit self, directory: Directory) {
  if database.state().waiting_total == 0 {
    @owes_tries = false
    return
  }

  if @owes_tries and not try_all(directory, @step_size) { return }
  @owes_tries = false

  // A read that fails in a change stops its task.
  tasks.isolated(() => expire_overdue(directory, @step_size)) catch e {
    Log.line("can't end the waits whose time has run out: {e}")
  }
}

// Returns false if any mailbox couldn't be tried.
fn try_all(directory: Directory, step_size: Size) -> Bool {
  var were_all_tried = true
  for mailbox, _ in directory.mailboxes {
    tasks.isolated(() => try_mailbox(directory, mailbox, :start, step_size)) catch e {
      Log.line("can't deliver the mail that waits for {mailbox}: {e}")
      were_all_tried = false
    }
  }

  were_all_tried
}

fn expire_overdue(directory: Directory, step_size: Size) {
  claim before delivery.expire(_) { saved_state.Tx.allow_when_full called }

  var step = step_size
  while not tasks.is_canceled() and is_any_overdue(Clock.now()) {
    // A shutdown lets this step finish, or it could be saved and never logged.
    as_cleanup(() => database.change(rules.no_caller(), (state, tx) => {
      tx.allow_when_full()  // This frees a body, and a deadline holds on a full disk too.
      var rows = 0
      for id in state.overdue(tx.now, step) {
        if rows >= step { break }
        expiry = delivery.expire(edit state, directory, id, tx.new_id(), tx.now)
        rows += expiry.size / bytes_per_row + expiry.missed.size + expiry.told.size
        lost_mail.log_expiry(edit tx, expiry)
      }
    })) catch e {
      step = smaller_step(step, e)
    }
  }
}

fn is_any_overdue(now: Moment) -> Bool {
  store.read_state(database.state(), state => not state.overdue(now, 1).is_empty())
}
