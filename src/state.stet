// The stored mail. A message's body is stored once, and each mailbox that has it holds a copy,
// which is only a reference to that body.
import server/rules
import server/saved_state
import server/store
import ./audience { Audience }

part state_waits

// A body is stored in pieces of this size, so that it can be sent without being read whole.
const chunk_size = 64 << 10

// Ids come from `Tx.new_id`, so they sort by arrival and are never used again.
pub type MessageId = Text

data Chunk { bytes: List<u8> }

data MailCopy { size: Size }
type CopyKey = (Text, MessageId)  // The text is the mailbox's name.

data CopyIndexes { mailbox: store.Index<Text> }

CopyIndexes is store.Indexes<CopyKey, MailCopy> {
  fn add_keys(edit self, key: CopyKey, mail_copy: MailCopy) {
    @mailbox.add_amount(key.0, mail_copy.size)
  }
}

// Each copy has a holder, whose key is the copy's the other way round. That makes an index of the
// copies by message. A proof can follow it, as it can't one of the store's own on disk.
data Holder {}

// Quotas let in far more copies than would fit in memory, so every table is on disk.
pub type State {
  copies: store.Table<CopyKey, MailCopy, store.OnDisk, CopyIndexes> = store.Table(),
  holders: store.Table<(MessageId, Text), Holder, store.OnDisk> = store.Table(),
  chunks: store.Table<(MessageId, Int), Chunk, store.OnDisk> = store.Table(),
  waits: store.Table<WaitKey, Wait, store.OnDisk, WaitIndexes> = store.Table(),
  waiting_messages: store.Table<MessageId, WaitingMessage, store.OnDisk, WaitingIndexes> =
    store.Table(),
  pub readonly waiting_total: Size = 0,  // what those messages' sizes add up to
}

pub State is store.Tables

pub const database = saved_state.Database<State>.new()

pub fn State.new() -> State { State {} }

pub State is saved_state.Stored {
  // This runs after every change, and nothing is saved if a rule is broken.
  fn rules(before: State, after: State, edit tx: saved_state.Tx) {
    guard_bodies(before, after, edit tx)
    guard_waits(before, after, edit tx)
    if not tx.skips_proof {
      proved require if before.is_valid() { after.is_valid() }
    }
  }
}

fn guard_bodies(before: State, after: State, edit tx: saved_state.Tx) {
  for id, change in body_changes(before, after) {
    if not after.has_all_holders() {
      tx.guard_rule("a change to the mail leaves each copy with its holder", false)
    } else if not after.needs_body(id) {
      tx.guard_rule(
        "all of a body goes with its last copy or wait",
        after.chunks.count_under(id) == 0,
      )
    } else if before.needs_body(id) {
      is_fixed = change.chunks.is_empty() and change.sizes.all(size => size == before.body_size(id))
      tx.guard_rule("a body and its size never change while it has a copy or a wait", is_fixed)
    } else {
      is_whole = change.sizes.all(size => change.fills(size))
      tx.guard_rule("a whole body is written with its first copy or wait", is_whole)
    }
  }
}

// Whether each holder has its copy, each wait has its message, and the waiting total is right.
// That's so of any state with no holders and no waiting mail, as a new one or the earliest builds'
// is, and the rules above prove that every change keeps it so.
pub spec fn State.is_valid(self) -> Bool {
  @has_valid_waits() and every mailbox: Text, id: MessageId {
    if @holders.row((id, mailbox)) is not none { @copies.row((mailbox, id)) is not none }
  }
}

pub proof fn first_state_is_valid(state: State) {
  claim State {}.is_valid()

  spec has_no_waits = state.waits.count_in(:all) == 0
    and state.waiting_messages.count_in(:all) == 0
    and state.waiting_total == 0
  claim if has_no_waits { state.has_valid_waits() }
  claim if has_no_waits and state.holders.count_in(:all) == 0 { state.is_valid() }
}

// Whether each copy has its holder, and each holder its copy.
spec fn State.is_paired(self) -> Bool {
  every mailbox: Text, id: MessageId {
    (@holders.row((id, mailbox)) is none) == (@copies.row((mailbox, id)) is none)
  }
}

// What a change did to one message.
type BodyChange {
  sizes: Set<Size> = Set(),         // as the copies and waits that it wrote give it
  chunks: Map<Int, Size?> = Map(),  // by index, with none for a chunk that it removed
}

// A message may have thousands of copies, so the rules look at each message just once.
fn body_changes(before: State, after: State) -> Map<MessageId, BodyChange> {
  var changes = Map<MessageId, BodyChange>()
  _ = after.copies.all_changes(before.copies, (key, _, now) => {
    edit change = changes.get_or_insert(key.1, BodyChange {})
    if now is some(mail_copy) { change.sizes.add(mail_copy.size) }
    true
  })

  _ = after.waits.all_changes(before.waits, (key, _, now) => {
    edit change = changes.get_or_insert(key.0, BodyChange {})
    if now is some(wait) { change.sizes.add(wait.size) }
    true
  })

  _ = after.waiting_messages.all_changes(before.waiting_messages, (id, _, now) => {
    edit change = changes.get_or_insert(id, BodyChange {})
    if now is some(message) { change.sizes.add(message.size) }
    true
  })

  _ = after.chunks.all_changes(before.chunks, (key, _, now) => {
    changes.get_or_insert(key.0, BodyChange {}).chunks[key.1] = now?.bytes.size
    true
  })

  changes
}

// Whether it wrote just the chunks of a body of this size, which can't be empty.
fn BodyChange.fills(self, size: Size) -> Bool {
  size > 0 and @chunks.size == chunk_count(size) and every index in 0..chunk_count(size) {
    @chunks.get(index) is some(some(written))
      and written == min(chunk_size, size - index * chunk_size)
  }
}

fn chunk_count(size: Size) -> Int { size.ceil_div(chunk_size) }

// Returns a body's size, or none if nobody has a copy or waits for one.
fn State.body_size(self, id: MessageId) -> Size? {
  if @waiting_messages.get(id) is some(message) { return message.size }
  (_, mailbox) = try @holders.all().under(id).limit(1).keys().first()
  @copies.get((mailbox, id))?.size
}

// The size of a mailbox's copy of a message, or none if it has no copy.
pub spec fn State.copy_size(self, mailbox: Text, id: MessageId) -> Int? {
  @copies.row((mailbox, id))?.size
}

// A piece of a message's body, or none if there's no such piece.
pub spec fn State.piece(self, id: MessageId, index: Int) -> List<u8>? {
  @chunks.row((id, index))?.bytes
}

// Whether a message's pieces, in order, make up this body.
pub spec fn State.has_body(self, id: MessageId, body: [u8]) -> Bool {
  every index in 0..body.size.ceil_div(chunk_size) {
    @piece(id, index) is some(bytes)
      and bytes == body[index * chunk_size..min((index + 1) * chunk_size, body.size)]
  }
}

// Whether every piece that `before` had is still there, unchanged.
pub spec fn State.keeps_pieces_of(self, before: State) -> Bool {
  every id: MessageId, index: Int {
    if before.piece(id, index) is some(bytes) { @piece(id, index) == bytes }
  }
}

// Whether nobody who has a copy or waits for one has had any of its body changed.
pub spec fn State.keeps_needed_bodies_of(self, before: State) -> Bool {
  every owner: Text, id: MessageId, index: Int {
    if @copy_size(owner, id) is not none or @wait(owner, id) is not none {
      @piece(id, index) == before.piece(id, index)
    }
  }
}

// What a mailbox's copies add up to. Each counts in full, even though the body is shared.
pub spec fn State.bytes_held(self, mailbox: Text) -> Int {
  @copies.entries().sum(row => if row.0.0 == mailbox { Int(row.1.size) } else { 0 })
}

// The same amount, from the total that the index keeps.
pub fn State.bytes_used(self, mailbox: Str) -> Size {
  // The store gives a proof no way to follow an index's totals.
  tested claim result == @bytes_held(mailbox)

  @copies.sum_by(it => it.mailbox, mailbox)
}

// Whether the index has given the right total each time that it was asked.
pub spec fn were_totals_right() -> Bool {
  every State.bytes_used(state, mailbox) returned used { used == state.bytes_held(mailbox) }
}

// Stores a body, and gives each of these mailboxes a copy.
pub fn State.add_message(edit self, id: MessageId, body: [u8], mailboxes: [Text]) {
  claim every mailbox: Text, other: MessageId {
    if other == id and mailboxes.has(mailbox) {
      @copy_size(mailbox, id) == body.size and (old self).copy_size(mailbox, id) is none
    } else {
      @copy_size(mailbox, other) == (old self).copy_size(mailbox, other)
    }
  }

  claim every mailbox: Text {
    @bytes_held(mailbox)
      == (old self).bytes_held(mailbox) + if mailboxes.has(mailbox) { body.size } else { 0 }
  }

  claim @has_body(id, body) and @keeps_pieces_of(old self) and @has_waits_of(old self)
  claim if (old self).is_valid() { @is_valid() }

  for index, bytes in body.chunks(chunk_size) { @chunks.insert((id, index), Chunk { bytes }) }
  for done, mailbox in mailboxes {
    invariant every owner in mailboxes[..done] { @copy_size(owner, id) is not none }
    invariant every owner: Text {
      @bytes_held(owner)
        == (old self).bytes_held(owner) + if mailboxes[..done].has(owner) { body.size } else { 0 }
    }

    @copies.insert((mailbox, id), MailCopy { size: body.size })
    @holders.put((id, mailbox), Holder {})
  }
}

// A line of a mailbox's listing.
pub data Entry { id: MessageId, size: Size }

// Returns a mailbox's messages, oldest first, as far as the limit.
pub fn State.entries(self, mailbox: Str, limit: Size) -> List<Entry> {
  claim result.size <= limit

  // This mailbox's copies settle the whole listing, so it tells nothing of any other's. A message
  // is left out only if the listing is full of older ones.
  claim every entry in result { @copy_size(mailbox, entry.id) == entry.size }
  claim every id: MessageId {
    if @copy_size(mailbox, id) is not none {
      (any entry in result { entry.id == id })
        or (result.size == limit and every entry in result { entry.id < id })
    }
  }

  claim every i in 1..result.size { result[i - 1].id < result[i].id }

  rows = @copies.all().under(mailbox).limit(limit).to_list()
  rows.map(((key, mail_copy)) => Entry { id: key.1, size: mail_copy.size })
}

pub fn Entry.chunk_count(self) -> Int { chunk_count(@size) }

// Returns a piece of a message's body, or none if this mailbox has no such message.
pub fn State.chunk(self, mailbox: Str, id: MessageId, index: Int) -> List<u8>? {
  claim result == if @copy_size(mailbox, id) is none { none } else { @piece(id, index) }

  if not @copies.has((mailbox, id)) { return none }
  @chunks.get((id, index))?.bytes
}

// Removes a mailbox's copies of these messages, and any body that nobody else needs.
pub fn State.remove_copies(edit self, mailbox: Str, ids: [MessageId]) {
  claim every owner: Text, id: MessageId {
    if owner == mailbox and ids.has(id) {
      @copy_size(owner, id) is none
    } else {
      @copy_size(owner, id) == (old self).copy_size(owner, id)
    }
  }

  claim @has_waits_of(old self)
  claim if (old self).is_valid() { @is_valid() and @keeps_needed_bodies_of(old self) }

  if not @has_all_holders() { panic("`add_missing_holders` hasn't run") }
  for id in ids {
    invariant if (old self).is_valid() { @is_paired() and @keeps_needed_bodies_of(old self) }

    @copies.remove((mailbox, id))
    @holders.remove((id, mailbox))
    if not @needs_body(id) { @remove_body(id) }
  }
}

fn State.remove_body(edit self, id: MessageId) {
  claim identical(self, State { ..old self, chunks: @chunks })
  claim every other: MessageId, index: Int {
    @piece(other, index) == if other == id { none } else { (old self).piece(other, index) }
  }

  keys = @chunks.all().under(id).keys()
  prove every key in keys { key.0 == id }
  prove every index: Int {
    if @chunks.row((id, index)) is not none { keys.has((id, index)) }
  }

  for key in keys {
    invariant every other: MessageId, index: Int {
      (@chunks.row((other, index)) is none and other == id)
        or identical(@chunks.row((other, index)), (old self).chunks.row((other, index)))
    }

    @chunks.remove(key)
  }
}

fn State.needs_body(self, id: MessageId) -> Bool { @has_copy_of(id) or @is_waiting(id) }

fn State.has_copy_of(self, id: MessageId) -> Bool {
  claim if @is_paired() {
    result == any owner: Text { @copy_size(owner, id) is not none }
  }

  @holders.count_under(id) > 0
}

fn State.has_all_holders(self) -> Bool {
  claim if result and @is_valid() { @is_paired() } by {
    pigeonhole(@holders.contents().keys(), key => (key.1, key.0), @copies.contents().keys())
  }

  @holders.size() == @copies.size()
}

// Earlier builds saved no holders, so this has to finish before any mail changes. It's safe to run
// it again after a crash.
pub fn add_missing_holders(step_size: Size = 10_000) {
  var done: CopyKey? = none
  while not store.read_state(database.state(), state => state.has_all_holders()) {
    done = database.change(rules.no_caller(), (state, _) => state.add_holders(done, step_size))
  }
}

// Gives a holder to each of the next few copies, and returns the last of those.
fn State.add_holders(edit self, done: CopyKey?, count: Size) -> CopyKey {
  claim identical(self, State { ..old self, holders: @holders })
  claim if (old self).is_valid() { @is_valid() }

  keys = @copies.all().after(done).limit(count).keys()
  for (mailbox, id) in keys { @holders.put((id, mailbox), Holder {}) }
  keys.last() else panic("there are more holders than copies")
}
