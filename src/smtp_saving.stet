// Saves a message that an SMTP client has sent. It's confirmed only once it's safely on disk.
import server/rules
import server/saved_state
import ./addresses { Address }
import ./delivery { Mail }
import ./directory { Directory }
import ./dots
import ./lost_mail
import ./state { database }

// A message that the client has begun. `recipients` has the local names that were accepted.
pub data Envelope {
  sender: Address?,
  trace: Text,
  declared_size: Size,
  recipients: Set<Text> = Set(),
}

pub const mailbox_full = "552 5.2.2 Mailbox full"
pub const too_large = "552 5.3.4 Message too large"

// Returns the reply to the message.
pub fn save(directory: Directory, envelope: Envelope, edit decoder: dots.Decoder) -> Text {
  claim decoder.wire == old decoder.wire
  claim before delivery.deliver(_, site, mail, _, _, _) {
    identical(site, directory)
      and mail.sender == envelope.sender
      and mail.recipients == envelope.recipients.keys()
  }

  claim saved_state.Database.change.calls.size <= 1

  // A message is confirmed only after the store has saved it, or a notice about it, for somebody.
  claim if result.starts_with("2") {
    any saved_state.Database<state.State>.change<delivery.Outcome>(_, _) returned saved {
      saved.is_accepted()
    }
  }

  body = decoder.take_body() else return too_large
  mail = Mail { sender: envelope.sender, recipients: envelope.recipients.keys(), body }
  outcome = database.change(rules.no_caller(), (state, tx) => {
    claim delivery.deliver.calls.size <= 1
    claim if succeeds {
      last delivery.deliver returned delivered and delivered == result
    }

    id = tx.new_id()
    notice_id = tx.new_id()
    delivery.deliver(edit state, directory, mail, id, notice_id, tx.now)
  }) catch e {
    Log.line("can't save a message: {e}")
    return "451 4.3.0 Can't save the message, try again later"
  }

  if not outcome.is_accepted() { return mailbox_full }
  if outcome.message.full.is_empty() { return "250 2.0.0 Accepted" }
  lost_mail.log_delivery(outcome)
  reply = "250 2.0.0 Accepted, but {outcome.message.full.size} of the mailboxes had no room"
  if outcome.waiting.is_empty() { reply } else { "{reply}; waiting for {outcome.waiting.size}" }
}
