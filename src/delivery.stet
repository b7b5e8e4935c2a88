// Decides who gets a message, and stores it. Nothing here waits, so a whole delivery is one change
// to the store.
import ./addresses { Address }
import ./audience { Audience }
import ./directory { Directory }
import ./headers
import ./notices
import ./state { MessageId, State, WaitingMessage, were_totals_right }

// `recipients` has the local names that the client gave, which may be aliases.
pub data Mail { sender: Address?, recipients: List<Text>, body: List<u8> }

// The mailboxes that got a message, and those that were too full.
pub data Placement { delivered: List<Text>, full: List<Text> }

// Whether the two lists together have just the mailboxes that `names` lead to.
pub spec fn is_offered_to(placement: Placement, directory: Directory, names: [Text]) -> Bool {
  every name: Text {
    (placement.delivered.has(name) or placement.full.has(name))
      == (directory.mailboxes.has(name) and directory.leads_to(names, name))
  }
}

// Whether each mailbox that `names` lead to is in the right list, and nothing else is in either.
pub spec fn is_fair(
  placement: Placement,
  state: State,
  directory: Directory,
  names: [Text],
  size: Int,
) -> Bool {
  every name: Text {
    if directory.mailboxes.has(name) and directory.leads_to(names, name) {
      is_due = fits(state, directory, name, size)
      placement.delivered.has(name) == is_due and placement.full.has(name) == not is_due
    } else {
      not placement.delivered.has(name) and not placement.full.has(name)
    }
  }
}

// Whether no mailbox is over its quota, apart from one that already was and hasn't grown.
pub spec fn keeps_quotas(before: State, after: State, directory: Directory) -> Bool {
  every mailbox, limits in directory.mailboxes {
    after.bytes_held(mailbox) <= max(limits.quota_bytes, before.bytes_held(mailbox))
  }
}

// Whether a mailbox's whole quota could hold a new message, and `max_bytes` leaves room for it.
pub spec fn may_wait(state: State, directory: Directory, mailbox: Text, size: Int) -> Bool {
  directory.waiting is some(waiting)
    and directory.mailboxes.get(mailbox) is some(limits)
    and size <= limits.quota_bytes
    and state.bytes_waiting() + size <= waiting.max_bytes
}

// `waiting` has the full mailboxes that the message waits for. `notice` is none unless a failure
// notice was sent, to the sender or to the operator.
pub data Outcome { message: Placement, waiting: List<Text>, notice: Placement? }

// The full mailboxes that will never get the message.
pub fn Outcome.missed(self) -> List<Text> {
  waiting = Set.of(@waiting)
  @message.full.filter(mailbox => not waiting.has(mailbox))
}

pub fn Outcome.is_notified(self) -> Bool {
  @notice is some(notice) and not notice.delivered.is_empty()
}

// Whether anyone has the message or waits for it.
pub fn Outcome.is_stored(self) -> Bool {
  not (@message.delivered.is_empty() and @waiting.is_empty())
}

// A message that left no trace has to be refused.
pub fn Outcome.is_accepted(self) -> Bool { @is_stored() or @is_notified() }

// Whether a mailbox has just gained its first copy of a message.
spec fn has_new_copy(before: State, after: State, mailbox: Text, id: MessageId) -> Bool {
  before.copy_size(mailbox, id) is none and after.copy_size(mailbox, id) is not none
}

// Whether what's stored under this id begins as a notice does.
spec fn is_stored_as_notice(state: State, id: MessageId) -> Bool {
  state.piece(id, 0) is some(start) and notices.has_no_return_path(start)
}

// Stores a message, and if a mailbox is too full for it, a notice for its sender or the
// operator.
pub fn deliver(
  edit state: State,
  directory: Directory,
  mail: Mail,
  id: MessageId,
  notice_id: MessageId,
  now: Moment,
) -> Outcome {
  require id != notice_id

  spec audience_due = Audience.of(directory, mail.sender, mail.body)
  spec is_stored = result.message.delivered.size > 0 or result.waiting.size > 0

  // **One copy each.** It goes to just the mailboxes that are reached and have room.
  claim is_offered_to(result.message, directory, mail.recipients)
  claim if were_totals_right() {
    is_fair(result.message, old state, directory, mail.recipients, mail.body.size)
  }

  claim if result.is_stored() { state.has_body(id, mail.body) }

  // **Nothing else changes.** The only new copies are those of the message and of one notice, and
  // no copy or body that was there is removed or replaced.
  claim every mailbox: Text, other: MessageId {
    if other == id and result.message.delivered.has(mailbox) {
      has_new_copy(old state, state, mailbox, id) and state.copy_size(mailbox, id) == mail.body.size
    } else if other == notice_id and result.notice is some(sent) and sent.delivered.has(mailbox) {
      has_new_copy(old state, state, mailbox, notice_id)
    } else {
      state.copy_size(mailbox, other) == (old state).copy_size(mailbox, other)
    }
  }

  claim state.keeps_pieces_of(old state)
  claim if (old state).is_valid() { state.is_valid() }

  // **Waiting.** It waits for just the full mailboxes that it may, until `seconds` from now. No
  // other wait begins or ends, so its notice never waits.
  claim if (old state).is_valid() {
    every mailbox: Text {
      result.waiting.has(mailbox)
        == (result.message.full.has(mailbox)
          and may_wait(old state, directory, mailbox, mail.body.size))
    }
  }

  claim every mailbox in result.waiting {
    state.wait(mailbox, id) is some(waiting)
      and waiting.size == mail.body.size
      and directory.waiting is some(limits)
      and waiting.deadline == now + Duration.from_seconds(limits.seconds)
      and waiting.audience() == audience_due
  }

  claim if (old state).is_valid() {
    every mailbox: Text, other: MessageId {
      if other != id or not result.waiting.has(mailbox) {
        state.wait(mailbox, other) == (old state).wait(mailbox, other)
      }
    }
  }

  // Waiting mail never grows past `max_bytes`, or at all without that setting.
  claim if (old state).is_valid() {
    state.bytes_waiting() == (old state).bytes_waiting()
      or (directory.waiting is some(limits) and state.bytes_waiting() <= limits.max_bytes)
  }

  // **When there's a notice.** `Audience.of` says who's told, and `send_notice` says how. A sender
  // is told if a mailbox was full, unless the message is refused and went to no alias. The operator
  // is told if a mailbox missed a message that's stored.
  claim (result.notice is not none) == match audience_due {
    :nobody => false
    :sender(_) => result.message.full.size > 0
      and (is_stored or any name in mail.recipients { directory.aliases.has(name) })
    :operator(_) => is_stored
      and any mailbox in result.message.full { not result.waiting.has(mailbox) }
  }

  // It lists as missed just the full mailboxes that the message doesn't wait for, so none that
  // `expire` could tell of again.
  claim if result.notice is not none {
    last send_notice(_, site, told, listed, _, _, sent_id, _) returned notice
      and identical(site, directory)
      and told == audience_due
      and sent_id == notice_id
      and notice == result.notice
      and every mailbox: Text {
        listed.has(mailbox)
          == (result.message.full.has(mailbox) and not result.waiting.has(mailbox))
      }
  }

  claim if result.is_notified() { is_stored_as_notice(state, notice_id) }

  // **Nothing vanishes.** A message that's accepted has left a copy, a wait or a notice somewhere.
  // Only a notice to its sender can turn a refusal into a 250.
  claim if result.is_accepted() {
    (result.message.delivered.first() is some(owner) and state.copy_size(owner, id) is not none)
      or (result.waiting.first() is some(waiter) and state.wait(waiter, id) is not none)
      or (result.notice?.delivered.first() is some(told)
        and state.copy_size(told, notice_id) is not none)
  }

  claim if audience_due is not :sender(_) { result.is_accepted() == is_stored }

  // **Quotas.** The message and its notice together take no mailbox over its quota.
  claim if were_totals_right() { keeps_quotas(old state, state, directory) }

  // The same with no condition, which only a test can show.
  tested claim every mailbox, limits in directory.mailboxes {
    state.bytes_held(mailbox) <= max(limits.quota_bytes, (old state).bytes_held(mailbox))
  }

  message = place(edit state, directory, mail.recipients, id, mail.body)
  if message.full.is_empty() { return Outcome { message, waiting: [], notice: none } }

  waiting = message.full.filter(mailbox => can_wait(state, directory, mailbox, mail.body.size))
  outcome = Outcome { message, waiting, notice: none }

  // Here a refusal says it all, since the sender named each mailbox and none will get the message.
  names_alias = mail.recipients.any(name => directory.aliases.has(name))
  if not outcome.is_stored() and not names_alias { return outcome }

  audience = Audience.of(directory, mail.sender, mail.body)
  delay = start_waiting(edit state, directory, outcome, id, mail.body, audience, now)
  if not outcome.is_news_to(audience) { return outcome }

  // The message has been placed first, so this notice can't take its room.
  missed = outcome.missed()
  notice = send_notice(edit state, directory, audience, missed, delay, mail.body, notice_id, now)
  Outcome { ..outcome, notice }
}

// Whether a message that found full mailboxes is one that its audience hears about at once.
fn Outcome.is_news_to(self, audience: Audience) -> Bool {
  match audience {
    :nobody => false
    :sender(_) => true
    :operator(_) => @is_stored() and not @missed().is_empty()
  }
}

// Makes a message wait for the mailboxes in `outcome.waiting`, and returns none if there's none.
fn start_waiting(
  edit state: State,
  directory: Directory,
  outcome: Outcome,
  id: MessageId,
  body: [u8],
  audience: Audience,
  now: Moment,
) -> notices.Delay? {
  limits = try directory.waiting
  if outcome.waiting.is_empty() { return none }

  deadline = now + Duration.from_seconds(limits.seconds)
  if outcome.message.delivered.is_empty() { state.add_message(id, body, []) }
  state.add_waits(id, WaitingMessage(body.size, deadline, audience), outcome.waiting)
  notices.Delay { mailboxes: outcome.waiting, deadline }
}

// Sends a notice that these mailboxes missed a message, or returns none if there's nobody to tell.
// Only a sender's notice tells of `delay` and quotes `original`.
fn send_notice(
  edit state: State,
  directory: Directory,
  audience: Audience,
  missed: [Text],
  delay: notices.Delay?,
  original: [u8],
  id: MessageId,
  now: Moment,
) -> Placement? {
  // It's for the sender's name, or for whoever is the operator now. It's placed as any message is,
  // so each mailbox that the name leads to gets it if it has room.
  spec reader = match audience {
    :nobody => none
    :sender(name) => some(name)
    :operator(_) => directory.operator
  }

  claim (result is none) == (reader is none)
  claim if result is some(notice) {
    reader is some(name)
      and is_offered_to(notice, directory, [name])
      and last place(_, site, _, placed, _) returned placement
      and identical(site, directory)
      and placed == id
      and placement == notice
  }

  // The operator's is written from just the sender's address and those mailboxes.
  claim if audience is :operator(about) and result is not none {
    last notices.for_operator(_, address, listed, _, _, _) returned _
      and address == about
      and listed == missed
  }

  // What's stored is the notice that was written, with nothing added to it.
  claim before place(_, _, _, _, body) {
    (last notices.for_sender returned written and written == body)
      or (last notices.for_operator returned written and written == body)
  }

  (to, text): (Text, List<u8>) = match audience {
    :nobody => return none
    :sender(name) =>
      (name, notices.for_sender(name, missed, original, directory.domain, id, now, delay))
    :operator(about) => {
      name = try directory.operator
      (name, notices.for_operator(name, about, missed, directory.domain, id, now))
    }
  }

  // `place` makes nothing wait and sends no notice, so a full mailbox here is the end of the
  // matter.
  place(edit state, directory, [to], id, text)
}

// Whether a new message may wait for this mailbox, if it's full.
pub fn can_wait(state: State, directory: Directory, mailbox: Str, size: Size) -> Bool {
  claim if state.is_valid() { result == may_wait(state, directory, mailbox, size) }

  directory.waiting is some(waiting)
    and state.waiting_total + size <= waiting.max_bytes
    and directory.mailboxes.get(mailbox) is some(limits)
    and size <= limits.quota_bytes
}

pub spec fn fits(state: State, directory: Directory, mailbox: Text, size: Int) -> Bool {
  directory.mailboxes.get(mailbox) is some(limits)
    and state.bytes_held(mailbox) + size <= limits.quota_bytes
}

pub fn has_room(state: State, directory: Directory, mailbox: Str, size: Size) -> Bool {
  claim if were_totals_right() { result == fits(state, directory, mailbox, size) }

  directory.mailboxes.get(mailbox) is some(limits)
    and state.bytes_used(mailbox) + size <= limits.quota_bytes
}

// Gives a copy to each mailbox that these names lead to, if it has room.
fn place(
  edit state: State,
  directory: Directory,
  names: [Text],
  id: MessageId,
  body: [u8],
) -> Placement {
  claim is_offered_to(result, directory, names)
  claim if were_totals_right() { is_fair(result, old state, directory, names, body.size) }
  claim every mailbox: Text, other: MessageId {
    if other == id and result.delivered.has(mailbox) {
      state.copy_size(mailbox, id) == body.size and (old state).copy_size(mailbox, id) is none
    } else {
      state.copy_size(mailbox, other) == (old state).copy_size(mailbox, other)
    }
  }

  claim if result.delivered.size > 0 { state.has_body(id, body) }
  claim state.keeps_pieces_of(old state) and state.has_waits_of(old state)
  claim if (old state).is_valid() { state.is_valid() }
  claim if were_totals_right() { keeps_quotas(old state, state, directory) }

  mailboxes = directory.expand(names)
  var delivered = List<Text>(), full = List<Text>()
  for done, mailbox in mailboxes {
    invariant every name: Text {
      (delivered.has(name) or full.has(name)) == mailboxes[..done].has(name)
    }

    invariant if were_totals_right() {
      (every name in delivered { fits(state, directory, name, body.size) })
        and every name in full { not fits(state, directory, name, body.size) }
    }

    if has_room(state, directory, mailbox, body.size) {
      delivered.push(mailbox)
    } else {
      full.push(mailbox)
    }
  }

  if not delivered.is_empty() { state.add_message(id, body, delivered) }
  Placement { delivered, full }
}

// ## The end of a wait

spec fn is_unchanged(before: State, after: State, mailbox: Text, id: MessageId) -> Bool {
  after.wait(mailbox, id) == before.wait(mailbox, id)
    and after.copy_size(mailbox, id) == before.copy_size(mailbox, id)
}

spec fn is_in_time(message: WaitingMessage, now: Moment?) -> Bool {
  if now is some(time) { time < message.deadline }
}

// Whether a wait has ended in time with the mailbox's first copy of that message.
spec fn has_arrived(
  before: State,
  after: State,
  mailbox: Text,
  id: MessageId,
  now: Moment?,
) -> Bool {
  before.wait(mailbox, id) is some(message)
    and is_in_time(message, now)
    and before.copy_size(mailbox, id) is none
    and after.copy_size(mailbox, id) == message.size
    and after.wait(mailbox, id) is none
}

// Whether a message still waits for a mailbox that could take it now.
spec fn is_owed(
  state: State,
  directory: Directory,
  mailbox: Text,
  id: MessageId,
  now: Moment?,
) -> Bool {
  state.wait(mailbox, id) is some(message)
    and is_in_time(message, now)
    and fits(state, directory, mailbox, message.size)
}

// Gives a mailbox each of these messages that waits for it and fits, in order. If `now` is given,
// it leaves out those whose deadline has come.
pub fn deliver_late(
  edit state: State,
  directory: Directory,
  mailbox: Str,
  ids: [MessageId],
  now: Moment?,
) {
  // **Exactly once.** The only change is that some of this mailbox's waits become copies, in time.
  claim every owner: Text, id: MessageId {
    is_unchanged(old state, state, owner, id)
      or (owner == mailbox and has_arrived(old state, state, owner, id, now))
  }

  claim state.keeps_needed_bodies_of(old state)
  claim if (old state).is_valid() { state.is_valid() }

  // **Quotas.** It takes no mailbox over its quota, and passes over no message that would fit.
  claim if were_totals_right() { keeps_quotas(old state, state, directory) }
  claim if were_totals_right() {
    every id in ids { not is_owed(state, directory, mailbox, id, now) }
  }

  for id in ids {
    message = state.get_wait(mailbox, id) else continue
    if now is some(time) and message.deadline <= time { continue }
    if has_room(state, directory, mailbox, message.size) { state.add_late_copy(mailbox, id) }
  }
}

// A message's size, the mailboxes that it still waited for, and those that got the notice.
pub data Expiry { size: Size, missed: List<Text>, told: List<Text> }

// Stops a message from waiting, and stores a notice if its sender or the operator is owed one.
pub fn expire(
  edit state: State,
  directory: Directory,
  id: MessageId,
  notice_id: MessageId,
  now: Moment,
) -> Expiry {
  require id != notice_id

  // All of this message's waits end, none before its deadline, and no other wait begins or ends.
  claim every mailbox: Text {
    result.missed.has(mailbox) == ((old state).wait(mailbox, id) is not none)
  }

  claim every mailbox: Text, other: MessageId {
    state.wait(mailbox, other) == if other == id { none } else { (old state).wait(mailbox, other) }
  }

  claim every mailbox: Text {
    if (old state).wait(mailbox, id) is some(waited) { waited.deadline <= now }
  }

  // It gives nobody the message, and at most it stores one notice.
  claim every mailbox: Text, other: MessageId {
    if other == notice_id and result.told.has(mailbox) {
      has_new_copy(old state, state, mailbox, notice_id)
    } else {
      state.copy_size(mailbox, other) == (old state).copy_size(mailbox, other)
    }
  }

  // That's for the audience that the message was accepted with, and lists just the waits that end
  // here.
  claim last send_notice(_, site, told, listed, _, _, sent_id, _) returned notice
    and identical(site, directory)
    and sent_id == notice_id
    and listed == result.missed
    and (if notice is some(sent) { sent.delivered == result.told } else { result.told.is_empty() })
    and every mailbox: Text {
      if (old state).wait(mailbox, id) is some(waited) { told == waited.audience() }
    }

  claim if not result.told.is_empty() { is_stored_as_notice(state, notice_id) }

  // Nobody who has a copy or waits for one loses any of its body.
  claim if (old state).is_valid() {
    state.is_valid() and every owner: Text, other: MessageId, index: Int {
      is_needed =
        state.wait(owner, other) is not none or (old state).copy_size(owner, other) is not none
      if is_needed and (old state).piece(other, index) is some(bytes) {
        state.piece(other, index) == bytes
      }
    }
  }

  claim if were_totals_right() { keeps_quotas(old state, state, directory) }

  message = state.waiting_message(id)
  if now < message.deadline { panic("its time hasn't run out") }
  audience = message.audience()

  // Ending the waits may remove the body, so a sender's quote is read first.
  start = if audience is :sender(_) { state.read_waiting(id, headers.has_all_headers) } else { [] }
  missed = state.remove_waits(id)
  notice = send_notice(edit state, directory, audience, missed, none, start, notice_id, now)
  Expiry { size: message.size, missed, told: notice?.delivered else [] }
}
