// The stored mail that waits for room. A waiting message's body is stored as any other is, and each
// mailbox that it waits for has a wait in place of a copy. ending_waits.stet decides when one ends.
part of state

// The last two fields are how its `Audience` is saved, which is who's told if time runs out.
pub data WaitingMessage {
  size: Size,
  deadline: Moment,
  notice_to: Text?,           // its sender's local name
  report_from: Text? = none,  // the address to name to the operator, if its sender isn't local
}

pub fn WaitingMessage.new(size: Size, deadline: Moment, audience: Audience) -> WaitingMessage {
  claim result.audience() == audience and (result.notice_to is none or result.report_from is none)

  message = WaitingMessage { size, deadline, notice_to: none }
  match audience {
    :nobody => message
    :sender(name) => WaitingMessage { ..message, notice_to: name }
    :operator(about) => WaitingMessage { ..message, report_from: about }
  }
}

pub fn WaitingMessage.audience(self) -> Audience {
  // Earlier builds saved these fields too, so their meaning can't change.
  claim match result {
    :nobody => @notice_to is none and @report_from is none
    :sender(name) => @notice_to == name and @report_from is none
    :operator(about) => @report_from == about
  }

  if @report_from is some(about) { return :operator(about) }
  if @notice_to is some(name) { :sender(name) } else { :nobody }
}

data WaitingIndexes { deadline: store.Index<Moment> }

WaitingIndexes is store.Indexes<MessageId, WaitingMessage> {
  fn add_keys(edit self, _id: MessageId, message: WaitingMessage) {
    @deadline.add(message.deadline)
  }
}

data Wait { size: Size }
type WaitKey = (MessageId, Text)  // The text is the mailbox's name.

data WaitIndexes { mailbox: store.Index<Text>, size: store.Index<(Text, Int)> }

WaitIndexes is store.Indexes<WaitKey, Wait> {
  fn add_keys(edit self, key: WaitKey, wait: Wait) {
    @mailbox.add(key.1)
    @size.add((key.1, wait.size))
  }
}

fn guard_waits(before: State, after: State, edit tx: saved_state.Tx) {
  var ids = Set<MessageId>()
  are_waits_kept = after.waits.all_changes(before.waits, (key, was, now) => {
    (id, mailbox) = key
    ids.add(id)
    has_copy = after.copies.has((mailbox, id))
    match (was, now) {
      (none, _) => not has_copy and not before.needs_body(id)
      (_, none) => has_copy
        or (before.waiting_messages.get(id) is some(message) and message.deadline <= tx.now)
      else => false
    }
  })

  tx.guard_rule("a wait begins with its message, and ends with a copy or its time", are_waits_kept)

  are_messages_fixed = after.waiting_messages.all_changes(
    before.waiting_messages,
    (id, was, now) => {
      ids.add(id)
      was is none or now is none
    },
  )
  tx.guard_rule("a waiting message's size, deadline and sender never change", are_messages_fixed)

  for id in ids {
    is_counted_right = after.waiting_messages.has(id) == (after.waits.count_under(id) > 0)
    tx.guard_rule("a message counts as waiting just while it waits for someone", is_counted_right)
  }
}

// The message that waits for a mailbox under this id, or none if there's no such wait.
pub spec fn State.wait(self, mailbox: Text, id: MessageId) -> WaitingMessage? {
  if @waits.row((id, mailbox)) is none { none } else { @waiting_messages.row(id) }
}

// What the waiting messages add up to. Each counts once, however many it waits for.
pub spec fn State.bytes_waiting(self) -> Int { @waiting_messages.sum(message => message.size) }

spec fn State.has_valid_waits(self) -> Bool {
  @waiting_total == @bytes_waiting() and every mailbox: Text, id: MessageId {
    if @waits.row((id, mailbox)) is not none { @waiting_messages.row(id) is not none }
  }
}

// Whether just the same mail waits as in `before`.
pub spec fn State.has_waits_of(self, before: State) -> Bool {
  identical(@waits, before.waits)
    and identical(@waiting_messages, before.waiting_messages)
    and @waiting_total == before.waiting_total
}

fn State.is_waiting(self, id: MessageId) -> Bool {
  claim result == (@waiting_messages.row(id) is not none)

  @waiting_messages.size() > 0 and @waiting_messages.has(id)  // The first test saves a read.
}

pub fn State.get_wait(self, mailbox: Str, id: MessageId) -> WaitingMessage? {
  claim result == @wait(mailbox, id)

  if @waits.has((id, mailbox)) { @waiting_messages.get(id) } else { none }
}

// Returns the next few messages that wait for a mailbox, oldest first.
pub fn State.waiting_ids(self, mailbox: Str, done: MessageId?, count: Size) -> List<MessageId> {
  last_key: WaitKey? = if done is some(id) { (id, mailbox) } else { none }
  keys = @waits.all_with_key(it => it.mailbox, mailbox).after(last_key).limit(count).keys()
  keys.map(key => key.0)
}

// Returns the size of the smallest message that waits for a mailbox, or none if none does.
pub fn State.smallest_wait(self, mailbox: Str) -> Size? {
  @waits.all_by(it => it.size).under(mailbox).limit(1).values().first()?.size
}

// Returns the first few messages whose deadline has come, earliest first.
pub fn State.overdue(self, now: Moment, count: Size) -> List<MessageId> {
  @waiting_messages.all_by(it => it.deadline).through(now).limit(count).keys()
}

pub fn State.waiting_message(self, id: MessageId) -> WaitingMessage {
  claim every mailbox: Text {
    if @wait(mailbox, id) is some(message) { result == message }
  }

  @waiting_messages.get(id) else panic("that message isn't waiting")
}

// Returns just the first piece of a waiting message if that's enough, and otherwise all of it.
pub fn State.read_waiting(self, id: MessageId, is_enough: fn([u8]) -> Bool) -> List<u8> {
  var body = @waiting_piece(id, 0)
  if is_enough(body) { return body }

  size = @waiting_message(id).size
  body.reserve_exact(size - body.size)
  for index in 1..chunk_count(size) { body.extend(@waiting_piece(id, index)) }
  body
}

fn State.waiting_piece(self, id: MessageId, index: Int) -> List<u8> {
  @chunks.get((id, index))?.bytes else panic("a waiting message has a body")
}

// Makes a message wait for these mailboxes. Its body has to be stored by the same change.
pub fn State.add_waits(edit self, id: MessageId, message: WaitingMessage, mailboxes: [Text]) {
  claim identical(@copies, old @copies) and identical(@chunks, old @chunks)
  claim @bytes_waiting() == (old self).bytes_waiting() + message.size
  claim every mailbox in mailboxes { @wait(mailbox, id) == message }
  claim if (old self).is_valid() {
    @is_valid() and every mailbox: Text, other: MessageId {
      if other != id or not mailboxes.has(mailbox) {
        @wait(mailbox, other) == (old self).wait(mailbox, other)
      }
    }
  }

  @waiting_messages.insert(id, message)
  @waiting_total += message.size
  for mailbox in mailboxes { @waits.insert((id, mailbox), Wait { size: message.size }) }
}

// Ends a wait by giving its mailbox a copy.
pub fn State.add_late_copy(edit self, mailbox: Str, id: MessageId) {
  claim (old self).wait(mailbox, id) is some(waited)
    and (old self).copy_size(mailbox, id) is none
    and @copy_size(mailbox, id) == waited.size
    and @wait(mailbox, id) is none
    and every owner: Text {
      @bytes_held(owner)
        == (old self).bytes_held(owner) + if owner == mailbox { waited.size } else { 0 }
    }

  claim every owner: Text, other: MessageId {
    if owner != mailbox or other != id {
      @copy_size(owner, other) == (old self).copy_size(owner, other)
        and @wait(owner, other) == (old self).wait(owner, other)
    }
  }

  claim identical(@chunks, old @chunks)
  claim if (old self).is_valid() { @is_valid() }

  message = @get_wait(mailbox, id) else panic("a late copy needs a wait")
  @copies.insert((mailbox, id), MailCopy { size: message.size })
  @holders.put((id, mailbox), Holder {})
  @waits.remove((id, mailbox))
  if @waits.count_under(id) == 0 { @remove_waiting_message(id) }
}

// Ends all of a message's waits with no copy, and returns their mailboxes. The body goes too,
// unless somebody has a copy.
pub fn State.remove_waits(edit self, id: MessageId) -> List<Text> {
  claim every mailbox: Text {
    result.has(mailbox) == ((old self).wait(mailbox, id) is not none)
  }

  claim every mailbox: Text, other: MessageId {
    @wait(mailbox, other) == if other == id { none } else { (old self).wait(mailbox, other) }
  }

  claim identical(@copies, old @copies)
  claim if (old self).is_valid() { @is_valid() and @keeps_needed_bodies_of(old self) }

  if not @has_all_holders() { panic("`add_missing_holders` hasn't run") }
  mailboxes = @awaited_mailboxes(id)
  for done, mailbox in mailboxes {
    invariant identical(self, State { ..old self, waits: @waits })
    invariant every owner: Text, other: MessageId {
      (@waits.row((other, owner)) is none)
        == ((old self).waits.row((other, owner)) is none
          or (other == id and mailboxes[..done].has(owner)))
    }

    @waits.remove((id, mailbox))
  }

  @remove_waiting_message(id)
  if not @has_copy_of(id) { @remove_body(id) }
  mailboxes
}

fn State.awaited_mailboxes(self, id: MessageId) -> List<Text> {
  claim every mailbox: Text {
    result.has(mailbox) == (@waits.row((id, mailbox)) is not none)
  }

  keys = @waits.all().under(id).keys()
  prove every key in keys { key.0 == id and @waits.row(key) is not none }
  prove every mailbox: Text {
    if @waits.row((id, mailbox)) is not none { keys.has((id, mailbox)) }
  }

  keys.map(key => key.1)
}

fn State.remove_waiting_message(edit self, id: MessageId) {
  @waiting_total -= @waiting_message(id).size
  @waiting_messages.remove(id)
}
