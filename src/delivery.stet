// Decides who gets a message, and stores it. Nothing here waits, so a whole delivery is one change
// to the store.
import ./addresses { Address }
import ./directory { Directory }
import ./headers
import ./notices
import ./state { MessageId, State, WaitingMessage, were_totals_right }

// `recipients` has the local names that the client gave, which may be aliases.
pub data Mail { sender: Address?, recipients: List<Text>, body: List<u8> }

// The mailboxes that got a message, and those that were too full.
pub data Placement { delivered: List<Text>, full: List<Text> }

// Whether the two lists together have just the mailboxes that `names` lead to.
pub spec fn is_offered_to(placement: Placement, directory: Directory, names: [Text]) -> Bool {
  every name: Text {
    (placement.delivered.has(name) or placement.full.has(name))
      == (directory.mailboxes.has(name) and directory.leads_to(names, name))
  }
}

// Whether each mailbox that `names` lead to is in the right list, and nothing else is in either.
pub spec fn is_fair(
  placement: Placement,
  state: State,
  directory: Directory,
  names: [Text],
  size: Int,
) -> Bool {
  every name: Text {
    if directory.mailboxes.has(name) and directory.leads_to(names, name) {
      is_due = fits(state, directory, name, size)
      placement.delivered.has(name) == is_due and placement.full.has(name) == not is_due
    } else {
      not placement.delivered.has(name) and not placement.full.has(name)
    }
  }
}

// Whether no mailbox is over its quota, apart from one that already was and hasn't grown.
pub spec fn keeps_quotas(before: State, after: State, directory: Directory) -> Bool {
  every mailbox, limits in directory.mailboxes {
    after.bytes_held(mailbox) <= max(limits.quota_bytes, before.bytes_held(mailbox))
  }
}

// Whether a mailbox's whole quota could hold a new message, and `max_bytes` leaves room for it.
pub spec fn may_wait(state: State, directory: Directory, mailbox: Text, size: Int) -> Bool {
  directory.waiting is some(waiting)
    and directory.mailboxes.get(mailbox) is some(limits)
    and size <= limits.quota_bytes
    and state.bytes_waiting() + size <= waiting.max_bytes
}

// `waiting` has the full mailboxes that the message waits for. `notice` is none unless a failure
// notice was sent, to the sender or to the operator.
pub data Outcome { message: Placement, waiting: List<Text>, notice: Placement? }

// The full mailboxes that will never get the message.
pub fn Outcome.missed(self) -> List<Text> {
  waiting = Set.of(@waiting)
  @message.full.filter(mailbox => not waiting.has(mailbox))
}

pub fn Outcome.is_notified(self) -> Bool {
  @notice is some(notice) and not notice.delivered.is_empty()
}

// Whether anyone has the message or waits for it.
pub fn Outcome.is_stored(self) -> Bool {
  not (@message.delivered.is_empty() and @waiting.is_empty())
}

// A message that left no trace has to be refused.
pub fn Outcome.is_accepted(self) -> Bool { @is_stored() or @is_notified() }

// Whether this is the latest notice that was written, with nothing added to it.
spec fn is_as_written(body: [u8]) -> Bool {
  (last notices.for_sender returned text and text == body)
    or (last notices.for_operator returned text and text == body)
}

// Stores a message, and if a mailbox is too full for it, a notice for its sender or the
// operator.
pub fn deliver(
  edit state: State,
  directory: Directory,
  mail: Mail,
  id: MessageId,
  notice_id: MessageId,
  now: Moment,
) -> Outcome {
  require id != notice_id

  // **One copy each.** It goes to just the mailboxes that are reached and have room.
  claim is_offered_to(result.message, directory, mail.recipients)
  claim if were_totals_right() {
    is_fair(result.message, old state, directory, mail.recipients, mail.body.size)
  }

  claim every mailbox: Text {
    state.copy_size(mailbox, id)
      == if result.message.delivered.has(mailbox) {
        some(mail.body.size)
      } else {
        (old state).copy_size(mailbox, id)
      }
  }

  claim if result.is_stored() { state.has_body(id, mail.body) }

  // **Waiting.** It waits for just the full mailboxes that it may, until `seconds` from now. No
  // other wait begins or ends, so its notice never waits.
  claim if (old state).is_valid() {
    every mailbox: Text {
      result.waiting.has(mailbox)
        == (result.message.full.has(mailbox)
          and may_wait(old state, directory, mailbox, mail.body.size))
    }
  }

  claim every mailbox in result.waiting {
    state.wait(mailbox, id) is some(waiting)
      and waiting.size == mail.body.size
      and directory.waiting is some(limits)
      and waiting.deadline == now + Duration.from_seconds(limits.seconds)
  }

  claim if (old state).is_valid() {
    every mailbox: Text, other: MessageId {
      if other != id or not result.waiting.has(mailbox) {
        state.wait(mailbox, other) == (old state).wait(mailbox, other)
      }
    }
  }

  // Waiting mail never grows past `max_bytes`, or at all without that setting.
  claim if (old state).is_valid() {
    state.bytes_waiting() == (old state).bytes_waiting()
      or (directory.waiting is some(limits) and state.bytes_waiting() <= limits.max_bytes)
  }

  // **Nothing is lost.** No copy or body that was there is removed or replaced.
  claim state.keeps_pieces_of(old state)
  claim if (old state).is_valid() { state.is_valid() }
  claim every mailbox: Text, other: MessageId {
    if (old state).copy_size(mailbox, other) is some(size) {
      state.copy_size(mailbox, other) == size
    }
  }

  // **Notices.** A local sender is sent one if a mailbox was full, unless the message is refused
  // and went to no alias, or is itself a notice. For any other address the operator is sent one,
  // if a mailbox missed a message that's stored and isn't a notice. Nobody else is ever sent one.
  spec local_sender = if mail.sender is some(address) {
    directory.local_name(address)
  } else {
    none
  }

  spec has_notice_header = headers.is_in_head(mail.body, notices.from_line(directory.domain))
  spec has_alias = any name in mail.recipients { directory.aliases.has(name) }
  spec is_local = local_sender is some(known) and directory.has_name(known)
  spec may_cause_notice =
    mail.sender is not none and local_sender != notices.author and not has_notice_header
  spec is_stored = result.message.delivered.size > 0 or result.waiting.size > 0
  spec was_missed = any mailbox in result.message.full { not result.waiting.has(mailbox) }
  claim (result.notice is not none)
    == (may_cause_notice
      and if is_local {
        result.message.full.size > 0 and (has_alias or is_stored)
      } else {
        directory.operator is not none and was_missed and is_stored
      })

  spec reader = if is_local { local_sender } else { directory.operator }
  claim if result.notice is some(notice) {
    reader is some(name)
      and is_offered_to(notice, directory, [name])
      and every mailbox in notice.delivered { state.copy_size(mailbox, notice_id) is not none }
  }

  // Telling the operator never turns a refusal into a 250.
  claim if not is_local { result.is_accepted() == is_stored }

  // The operator is told of just the full mailboxes that it doesn't wait for, so of none that
  // `expire` could tell of again.
  claim if not is_local and result.notice is not none {
    last notices.for_operator(_, address, listed, _, _, _) returned _
      and mail.sender?.text() == address
      and every mailbox: Text {
        listed.has(mailbox)
          == (result.message.full.has(mailbox) and not result.waiting.has(mailbox))
      }
  }

  // What's stored as a notice is just what was written for one.
  claim before place(_, _, _, placed, body) { placed == id or is_as_written(body) }

  // It's placed as any message is, so each of those mailboxes gets it if it has room.
  claim if result.notice is some(notice) {
    last place(_, site, _, placed, _) returned placement
      and identical(site, directory)
      and placed == notice_id
      and placement == notice
  }

  // **No notice about a notice.** Besides the message, at most that one notice is stored, and
  // nothing at all for mail with no sender.
  claim every mailbox: Text, other: MessageId {
    if other != id and state.copy_size(mailbox, other) != (old state).copy_size(mailbox, other) {
      other == notice_id
        and mail.sender is not none
        and result.notice is some(notice)
        and notice.delivered.has(mailbox)
    }
  }

  // A notice says where it's from twice, by an empty return path and by its author. Sending it on
  // from either can't cause another, whatever the config holds.
  claim if mail.sender is none or local_sender == notices.author { result.notice is none }
  claim if result.is_notified() {
    state.piece(notice_id, 0) is some(start) and notices.has_no_return_path(start)
  }

  // Nor can sending it on from anyone else, so long as it still has its From line.
  claim if has_notice_header { result.notice is none }

  // The same goes for the notice that time has run out. Any other local sender is owed that, and
  // for any other address the operator is, if there's one now.
  spec is_reported = may_cause_notice and not is_local and directory.operator is not none
  claim every mailbox in result.waiting {
    state.wait(mailbox, id) is some(waiting)
      and waiting.notice_to == (if may_cause_notice and is_local { local_sender } else { none })
      and waiting.report_from == (if is_reported { mail.sender?.text() } else { none })
  }

  // **Nothing vanishes.** A message that's accepted has left a copy, a wait or a notice somewhere.
  claim if result.is_accepted() {
    (result.message.delivered.first() is some(owner) and state.copy_size(owner, id) is not none)
      or (result.waiting.first() is some(waiter) and state.wait(waiter, id) is not none)
      or (result.notice?.delivered.first() is some(told)
        and state.copy_size(told, notice_id) is not none)
  }

  // **Quotas.** The message and its notice together take no mailbox over its quota.
  claim if were_totals_right() { keeps_quotas(old state, state, directory) }

  // The same with no condition, which only a test can show.
  tested claim every mailbox, limits in directory.mailboxes {
    state.bytes_held(mailbox) <= max(limits.quota_bytes, (old state).bytes_held(mailbox))
  }

  message = place(edit state, directory, mail.recipients, id, mail.body)
  if message.full.is_empty() { return Outcome { message, waiting: [], notice: none } }

  delay = start_waiting(edit state, directory, mail, id, message, now)
  outcome = Outcome { message, waiting: delay?.mailboxes else [], notice: none }

  // The message has been placed first, so this notice can't take its room.
  if sender_to_report(directory, mail) is some(address) {
    missed = outcome.missed()
    if missed.is_empty() or not outcome.is_stored() { return outcome }
    notice = tell_operator(edit state, directory, address, missed, notice_id, now)
    return Outcome { ..outcome, notice }
  }

  // Here a refusal says it all, since the sender named each mailbox and none will get the message.
  names_alias = mail.recipients.any(name => directory.aliases.has(name))
  if not outcome.is_stored() and not names_alias { return outcome }

  sender = sender_to_notify(directory, mail) else return outcome
  text =
    notices.for_sender(sender, outcome.missed(), mail.body, directory.domain, notice_id, now, delay)

  // `place` makes nothing wait and sends no notice, so a full mailbox here is the end of the
  // matter.
  Outcome { ..outcome, notice: place(edit state, directory, [sender], notice_id, text) }
}

// Makes a message wait for each full mailbox that it can wait for, and returns none if there's
// none.
fn start_waiting(
  edit state: State,
  directory: Directory,
  mail: Mail,
  id: MessageId,
  message: Placement,
  now: Moment,
) -> notices.Delay? {
  limits = try directory.waiting
  size = mail.body.size
  mailboxes = message.full.filter(mailbox => can_wait(state, directory, mailbox, size))
  if mailboxes.is_empty() { return none }

  // This is settled now, since a name that the config only gains later didn't send this message.
  notice_to = sender_to_notify(directory, mail)
  report_from = sender_to_report(directory, mail)
  deadline = now + Duration.from_seconds(limits.seconds)
  if message.delivered.is_empty() { state.add_message(id, mail.body, []) }
  state.add_waits(id, WaitingMessage { size, deadline, notice_to, report_from }, mailboxes)
  notices.Delay { mailboxes, deadline }
}

// Whether a new message may wait for this mailbox, if it's full.
pub fn can_wait(state: State, directory: Directory, mailbox: Str, size: Size) -> Bool {
  claim if state.is_valid() { result == may_wait(state, directory, mailbox, size) }

  directory.waiting is some(waiting)
    and state.waiting_total + size <= waiting.max_bytes
    and directory.mailboxes.get(mailbox) is some(limits)
    and size <= limits.quota_bytes
}

// Whether a message counts as a failure notice, and so causes none.
fn counts_as_notice(directory: Directory, mail: Mail) -> Bool {
  sender = mail.sender else return true
  directory.local_name(sender) == notices.author
    or notices.has_from_line(mail.body, directory.domain)
}

// Returns the mailbox or alias that sent a message, or none if its sender isn't local.
fn known_sender(directory: Directory, mail: Mail) -> Text? {
  name = try directory.local_name(try mail.sender)
  if directory.has_name(name) { name } else { none }
}

// Returns the local name that a message's notices go to, or none if its sender gets none.
fn sender_to_notify(directory: Directory, mail: Mail) -> Text? {
  name = try known_sender(directory, mail)
  if counts_as_notice(directory, mail) { none } else { name }
}

// Returns the address that the operator's notices about a message name, or none if they get none.
fn sender_to_report(directory: Directory, mail: Mail) -> Text? {
  if directory.operator is none or known_sender(directory, mail) is not none { return none }
  if counts_as_notice(directory, mail) { none } else { mail.sender?.text() }
}

// Sends a notice that these mailboxes missed a message, or returns none if there's no operator.
fn tell_operator(
  edit state: State,
  directory: Directory,
  sender: Str,
  missed: [Text],
  notice_id: MessageId,
  now: Moment,
) -> Placement? {
  operator = try directory.operator
  text = notices.for_operator(operator, sender, missed, directory.domain, notice_id, now)
  place(edit state, directory, [operator], notice_id, text)
}

pub spec fn fits(state: State, directory: Directory, mailbox: Text, size: Int) -> Bool {
  directory.mailboxes.get(mailbox) is some(limits)
    and state.bytes_held(mailbox) + size <= limits.quota_bytes
}

pub fn has_room(state: State, directory: Directory, mailbox: Str, size: Size) -> Bool {
  claim if were_totals_right() { result == fits(state, directory, mailbox, size) }

  directory.mailboxes.get(mailbox) is some(limits)
    and state.bytes_used(mailbox) + size <= limits.quota_bytes
}

// Gives a copy to each mailbox that these names lead to, if it has room.
fn place(
  edit state: State,
  directory: Directory,
  names: [Text],
  id: MessageId,
  body: [u8],
) -> Placement {
  claim is_offered_to(result, directory, names)
  claim if were_totals_right() { is_fair(result, old state, directory, names, body.size) }
  claim every mailbox: Text, other: MessageId {
    if other == id and result.delivered.has(mailbox) {
      state.copy_size(mailbox, id) == body.size and (old state).copy_size(mailbox, id) is none
    } else {
      state.copy_size(mailbox, other) == (old state).copy_size(mailbox, other)
    }
  }

  claim if result.delivered.size > 0 { state.has_body(id, body) }
  claim state.keeps_pieces_of(old state) and state.has_waits_of(old state)
  claim if (old state).is_valid() { state.is_valid() }
  claim if were_totals_right() { keeps_quotas(old state, state, directory) }

  mailboxes = directory.expand(names)
  var delivered = List<Text>(), full = List<Text>()
  for done, mailbox in mailboxes {
    invariant every name: Text {
      (delivered.has(name) or full.has(name)) == mailboxes[..done].has(name)
    }

    invariant if were_totals_right() {
      (every name in delivered { fits(state, directory, name, body.size) })
        and every name in full { not fits(state, directory, name, body.size) }
    }

    if has_room(state, directory, mailbox, body.size) {
      delivered.push(mailbox)
    } else {
      full.push(mailbox)
    }
  }

  if not delivered.is_empty() { state.add_message(id, body, delivered) }
  Placement { delivered, full }
}

// ## The end of a wait

spec fn is_unchanged(before: State, after: State, mailbox: Text, id: MessageId) -> Bool {
  after.wait(mailbox, id) == before.wait(mailbox, id)
    and after.copy_size(mailbox, id) == before.copy_size(mailbox, id)
}

spec fn is_in_time(message: WaitingMessage, now: Moment?) -> Bool {
  if now is some(time) { time < message.deadline }
}

// Whether a wait has ended in time with the mailbox's first copy of that message.
spec fn has_arrived(
  before: State,
  after: State,
  mailbox: Text,
  id: MessageId,
  now: Moment?,
) -> Bool {
  before.wait(mailbox, id) is some(message)
    and is_in_time(message, now)
    and before.copy_size(mailbox, id) is none
    and after.copy_size(mailbox, id) == message.size
    and after.wait(mailbox, id) is none
}

// Whether a message still waits for a mailbox that could take it now.
spec fn is_owed(
  state: State,
  directory: Directory,
  mailbox: Text,
  id: MessageId,
  now: Moment?,
) -> Bool {
  state.wait(mailbox, id) is some(message)
    and is_in_time(message, now)
    and fits(state, directory, mailbox, message.size)
}

// Gives a mailbox each of these messages that waits for it and fits, in order. If `now` is given,
// it leaves out those whose deadline has come.
pub fn deliver_late(
  edit state: State,
  directory: Directory,
  mailbox: Str,
  ids: [MessageId],
  now: Moment?,
) {
  // **Exactly once.** The only change is that some of this mailbox's waits become copies, in time.
  claim every owner: Text, id: MessageId {
    is_unchanged(old state, state, owner, id)
      or (owner == mailbox and has_arrived(old state, state, owner, id, now))
  }

  claim state.keeps_needed_bodies_of(old state)
  claim if (old state).is_valid() { state.is_valid() }

  // **Quotas.** It takes no mailbox over its quota, and passes over no message that would fit.
  claim if were_totals_right() { keeps_quotas(old state, state, directory) }
  claim if were_totals_right() {
    every id in ids { not is_owed(state, directory, mailbox, id, now) }
  }

  for id in ids {
    message = state.get_wait(mailbox, id) else continue
    if now is some(time) and message.deadline <= time { continue }
    if has_room(state, directory, mailbox, message.size) { state.add_late_copy(mailbox, id) }
  }
}

// A message's size, the mailboxes that it still waited for, and those that got the notice.
pub data Expiry { size: Size, missed: List<Text>, told: List<Text> }

// Stops a message from waiting, and stores a notice if its sender or the operator is owed one.
pub fn expire(
  edit state: State,
  directory: Directory,
  id: MessageId,
  notice_id: MessageId,
  now: Moment,
) -> Expiry {
  require id != notice_id

  // All of this message's waits end, none before its deadline, and no other wait begins or ends.
  claim every mailbox: Text {
    result.missed.has(mailbox) == ((old state).wait(mailbox, id) is not none)
  }

  claim every mailbox: Text, other: MessageId {
    state.wait(mailbox, other) == if other == id { none } else { (old state).wait(mailbox, other) }
  }

  // It gives nobody the message. At most it stores one notice, and only for a sender or an
  // operator that's owed one.
  claim every mailbox: Text, other: MessageId {
    if other == notice_id and result.told.has(mailbox) {
      state.copy_size(mailbox, other) is not none and (old state).copy_size(mailbox, other) is none
    } else {
      state.copy_size(mailbox, other) == (old state).copy_size(mailbox, other)
    }
  }

  claim every mailbox: Text {
    if (old state).wait(mailbox, id) is some(waited) {
      reader = if waited.report_from is none { waited.notice_to } else { directory.operator }
      waited.deadline <= now
        and if reader is some(name) {
          last place(_, _, _, placed, _) returned notice
            and placed == notice_id
            and is_offered_to(notice, directory, [name])
            and notice.delivered == result.told
        } else {
          result.told.is_empty()
        }
    }
  }

  // The operator is told of just the waits that end here.
  claim every mailbox: Text {
    if (old state).wait(mailbox, id)?.report_from is some(sender)
        and directory.operator is not none {
      last notices.for_operator(_, address, listed, _, _, _) returned _
        and address == sender
        and listed == result.missed
    }
  }

  claim before place(_, _, _, _, body) { is_as_written(body) }
  claim if not result.told.is_empty() {
    state.piece(notice_id, 0) is some(start) and notices.has_no_return_path(start)
  }

  // Nobody who has a copy or waits for one loses any of its body.
  claim if (old state).is_valid() {
    state.is_valid() and every owner: Text, other: MessageId, index: Int {
      is_needed =
        state.wait(owner, other) is not none or (old state).copy_size(owner, other) is not none
      if is_needed and (old state).piece(other, index) is some(bytes) {
        state.piece(other, index) == bytes
      }
    }
  }

  claim if were_totals_right() { keeps_quotas(old state, state, directory) }

  message = state.waiting_message(id)
  if now < message.deadline { panic("its time hasn't run out") }
  size = message.size
  if message.report_from is some(address) {
    missed = state.remove_waits(id)
    notice = tell_operator(edit state, directory, address, missed, notice_id, now)
    return Expiry { size, missed, told: notice?.delivered else [] }
  }

  sender = message.notice_to else return Expiry { size, missed: state.remove_waits(id), told: [] }
  start = state.read_waiting(id, headers.has_all_headers)
  missed = state.remove_waits(id)
  text = notices.for_sender(sender, missed, start, directory.domain, notice_id, now)
  Expiry { size, missed, told: place(edit state, directory, [sender], notice_id, text).delivered }
}
