// Logs the mailboxes that missed an accepted message when nobody got a notice, since nothing else
// records that.
import server/saved_state
import ./delivery { Expiry, Outcome }
import ./directory { max_name_size }

// The log cuts a text off at 1,000 bytes.
const names_per_line = 1_000 / (max_name_size + 1)

// Call this once a message has been accepted.
pub fn log_delivery(outcome: Outcome) {
  if outcome.is_notified() { return }
  for line in lines("full mailboxes missed a message", outcome.missed()) { Log.line(line) }
}

// Call this in the change that ends a message's waits. It's logged once that has been saved.
pub fn log_expiry(edit tx: saved_state.Tx, expiry: Expiry) {
  if not expiry.told.is_empty() { return }
  for line in lines("a message ran out of time", expiry.missed) { tx.log_after_commit(line) }
}

fn lines(cause: LogLine, missed: [Text]) -> List<LogLine> {
  missed.chunks(names_per_line).map(names => line_for(cause, names))
}

fn line_for(cause: LogLine, names: [Text]) -> LogLine {
  "{cause}, and nobody got a notice: {names.join(" ")}"
}
