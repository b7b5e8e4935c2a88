// Decides who gets a message, and stores it. Nothing here waits, so a whole delivery is one change
// to the store.
import ./directory { Directory }
import ./state { MessageId, State }

// The mailboxes that got a message, and those that were too full.
pub data Placement { delivered: List<Text>, full: List<Text> }

pub fn has_room(state: State, directory: Directory, mailbox: Str, size: Size) -> Bool {
  directory.mailboxes.get(mailbox) is some(limits)
    and state.bytes_used(mailbox) + size <= limits.quota_bytes
}

// Gives a copy to each mailbox that these names lead to, if it has room.
pub fn place(
  edit state: State,
  directory: Directory,
  names: [Text],
  id: MessageId,
  body: [u8],
) -> Placement {
  mailboxes = directory.expand(names)
  delivered = mailboxes.filter(mailbox => has_room(state, directory, mailbox, body.size))
  full = mailboxes.filter(mailbox => not has_room(state, directory, mailbox, body.size))
  if not delivered.is_empty() { state.add_message(id, body, delivered) }
  Placement { delivered, full }
}
