// The stored mail that waits for room. A waiting message's body is stored as any other is, and each
// mailbox that it waits for has a wait in place of a copy.
part of state

// `notice_to` is the local name to tell if time runs out, or none if the message causes no notice.
pub data WaitingMessage { size: Size, deadline: Moment, notice_to: Text? }

data WaitingIndexes { deadline: store.Index<Moment> }

WaitingIndexes is store.Indexes<MessageId, WaitingMessage> {
  fn add_keys(edit self, _id: MessageId, message: WaitingMessage) {
    @deadline.add(message.deadline)
  }
}

data Wait { size: Size }
type WaitKey = (MessageId, Text)  // The text is the mailbox's name.

data WaitIndexes { mailbox: store.Index<Text>, size: store.Index<(Text, Int)> }

WaitIndexes is store.Indexes<WaitKey, Wait> {
  fn add_keys(edit self, key: WaitKey, wait: Wait) {
    @mailbox.add(key.1)
    @size.add((key.1, wait.size))
  }
}

fn guard_waits(before: State, after: State, edit tx: saved_state.Tx) {
  var ids = Set<MessageId>()
  are_waits_kept = after.waits.all_changes(before.waits, (key, was, now) => {
    (id, mailbox) = key
    ids.add(id)
    has_copy = after.copies.has((mailbox, id))
    match (was, now) {
      (none, _) => not has_copy and not before.needs_body(id)
      (_, none) => has_copy
        or (before.waiting_messages.get(id) is some(message) and message.deadline <= tx.now)
      else => false
    }
  })

  tx.guard_rule("a wait begins with its message, and ends with a copy or its time", are_waits_kept)

  are_messages_fixed = after.waiting_messages.all_changes(
    before.waiting_messages,
    (id, was, now) => {
      ids.add(id)
      was is none or now is none
    },
  )
  tx.guard_rule("a waiting message's size, deadline and sender never change", are_messages_fixed)

  for id in ids {
    is_counted_right = after.waiting_messages.has(id) == (after.waits.count_under(id) > 0)
    tx.guard_rule("a message counts as waiting just while it waits for someone", is_counted_right)
  }
}

// The message that waits for a mailbox under this id, or none if there's no such wait.
pub spec fn State.wait(self, mailbox: Text, id: MessageId) -> WaitingMessage? {
  if @waits.row((id, mailbox)) is none { none } else { @waiting_messages.row(id) }
}

// What the waiting messages add up to. Each counts once, however many it waits for.
pub spec fn State.bytes_waiting(self) -> Int { @waiting_messages.sum(message => message.size) }

fn State.is_waiting(self, id: MessageId) -> Bool {
  @waiting_messages.size() > 0 and @waiting_messages.has(id)  // The first test saves a read.
}

pub fn State.get_wait(self, mailbox: Str, id: MessageId) -> WaitingMessage? {
  claim result == @wait(mailbox, id)

  if @waits.has((id, mailbox)) { @waiting_messages.get(id) } else { none }
}

// Returns the next few messages that wait for a mailbox, oldest first.
pub fn State.waiting_ids(self, mailbox: Str, done: MessageId?, count: Size) -> List<MessageId> {
  last_key: WaitKey? = if done is some(id) { (id, mailbox) } else { none }
  keys = @waits.all_with_key(it => it.mailbox, mailbox).after(last_key).limit(count).keys()
  keys.map(key => key.0)
}

// Returns the size of the smallest message that waits for a mailbox, or none if none does.
pub fn State.smallest_wait(self, mailbox: Str) -> Size? {
  @waits.all_by(it => it.size).under(mailbox).limit(1).values().first()?.size
}

// Returns the first few messages whose deadline has come, earliest first.
pub fn State.overdue(self, now: Moment, count: Size) -> List<(MessageId, WaitingMessage)> {
  @waiting_messages.all_by(it => it.deadline).through(now).limit(count).to_list()
}

// Returns the first piece of a waiting message, which has all that a notice quotes.
pub fn State.first_waiting_piece(self, id: MessageId) -> List<u8> {
  @chunks.get((id, 0))?.bytes else panic("a waiting message has a body")
}

// Makes a message wait for these mailboxes. Its body has to be stored by the same change.
pub fn State.add_waits(edit self, id: MessageId, message: WaitingMessage, mailboxes: [Text]) {
  @waiting_messages.insert(id, message)
  @waiting_total += message.size
  for mailbox in mailboxes { @waits.insert((id, mailbox), Wait { size: message.size }) }
}

// Ends a wait by giving its mailbox a copy.
pub fn State.add_late_copy(edit self, mailbox: Str, id: MessageId) {
  message = @get_wait(mailbox, id) else panic("a late copy needs a wait")
  @copies.insert((mailbox, id), MailCopy { size: message.size })
  @holders.put((id, mailbox), Holder {})
  @waits.remove((id, mailbox))
  if @waits.count_under(id) == 0 { @remove_waiting_message(id) }
}

// Ends all of a message's waits with no copy, and returns their mailboxes. The body goes too,
// unless somebody has a copy.
pub fn State.remove_waits(edit self, id: MessageId) -> List<Text> {
  if not @has_all_holders() { panic("`add_missing_holders` hasn't run") }
  keys = @waits.all().under(id).keys()
  for key in keys { @waits.remove(key) }
  @remove_waiting_message(id)
  if not @has_copy_of(id) { @remove_body(id) }
  keys.map(key => key.1)
}

fn State.remove_waiting_message(edit self, id: MessageId) {
  message = @waiting_messages.get(id) else panic("a wait has its message")
  @waiting_total -= message.size
  @waiting_messages.remove(id)
}
