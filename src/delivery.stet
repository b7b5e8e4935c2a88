// Decides who gets a message, and stores it. Nothing here waits, so a whole delivery is one change
// to the store.
import ./addresses { Address }
import ./directory { Directory }
import ./headers
import ./state { MessageId, State }

// `recipients` has the local names that the client gave, which may be aliases.
pub data Mail { sender: Address?, recipients: List<Text>, body: List<u8> }

// The mailboxes that got a message, and those that were too full.
pub data Placement { delivered: List<Text>, full: List<Text> }

// `notice` is none unless a failure notice was sent.
pub data Outcome { message: Placement, notice: Placement? }

pub fn Outcome.is_notified(self) -> Bool {
  @notice is some(notice) and not notice.delivered.is_empty()
}

// A message that left no trace in any mailbox has to be refused.
pub fn Outcome.is_accepted(self) -> Bool { not @message.delivered.is_empty() or @is_notified() }

// Stores a message, and if a full mailbox misses it, a notice for its sender.
pub fn deliver(
  edit state: State,
  directory: Directory,
  mail: Mail,
  id: MessageId,
  notice_id: MessageId,
  now: Moment,
) -> Outcome {
  message = place(edit state, directory, mail.recipients, id, mail.body)
  sender = sender_to_notify(directory, mail, message) else return Outcome { message, notice: none }
  text = headers.failure_notice(sender, message.full, mail.body, directory.domain, notice_id, now)

  // `place` never sends a notice of its own, so a full mailbox here is the end of the matter.
  Outcome { message, notice: place(edit state, directory, [sender], notice_id, text) }
}

// Returns the local name that's owed a failure notice, if there is one.
fn sender_to_notify(directory: Directory, mail: Mail, message: Placement) -> Text? {
  if message.full.is_empty() { return none }

  // Here a refusal says it all, since the sender named each mailbox and none got the message.
  has_alias = mail.recipients.any(name => directory.aliases.has(name))
  if message.delivered.is_empty() and not has_alias { return none }

  directory.local_name(try mail.sender)
}

pub fn has_room(state: State, directory: Directory, mailbox: Str, size: Size) -> Bool {
  directory.mailboxes.get(mailbox) is some(limits)
    and state.bytes_used(mailbox) + size <= limits.quota_bytes
}

// Gives a copy to each mailbox that these names lead to, if it has room.
fn place(
  edit state: State,
  directory: Directory,
  names: [Text],
  id: MessageId,
  body: [u8],
) -> Placement {
  mailboxes = directory.expand(names)
  delivered = mailboxes.filter(mailbox => has_room(state, directory, mailbox, body.size))
  full = mailboxes.filter(mailbox => not has_room(state, directory, mailbox, body.size))
  if not delivered.is_empty() { state.add_message(id, body, delivered) }
  Placement { delivered, full }
}
