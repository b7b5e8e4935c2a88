// The stored mail. A message's body is stored once, and each mailbox that has it holds a copy,
// which is only a reference to that body.
import server/saved_state
import server/store

// A body is stored in pieces of this size, so that it can be sent without being read whole.
const chunk_size = 64 << 10

// Ids come from `Tx.new_id`, so they sort by arrival and are never used again.
pub type MessageId = Text

data Chunk { bytes: List<u8> }

data MailCopy { size: Size }
type CopyKey = (Text, MessageId)  // The text is the mailbox's name.

data CopyIndexes { message: store.Index<MessageId> }

CopyIndexes is store.Indexes<CopyKey, MailCopy> {
  fn add_keys(edit self, key: CopyKey, _mail_copy: MailCopy) { @message.add(key.1) }
}

pub type State {
  copies: store.Table<CopyKey, MailCopy, store.InMemory, CopyIndexes> = store.Table(),
  chunks: store.Table<(MessageId, Int), Chunk, store.OnDisk> = store.Table(),
}

pub State is store.Tables

pub const database = saved_state.Database<State>.new()

pub State is saved_state.Stored {
  fn rules(_before: State, _after: State, edit _tx: saved_state.Tx) {}
}

// Stores a body, and gives each of these mailboxes a copy.
pub fn State.add_message(edit self, id: MessageId, body: [u8], mailboxes: [Text]) {
  for index, bytes in body.chunks(chunk_size) { @chunks.insert((id, index), Chunk { bytes }) }
  for mailbox in mailboxes { @copies.insert((mailbox, id), MailCopy { size: body.size }) }
}

// A line of a mailbox's listing.
pub data Entry { id: MessageId, size: Size }

// Returns a mailbox's messages, oldest first.
pub fn State.entries(self, mailbox: Str) -> List<Entry> {
  @copies.all().under(mailbox).map(row => Entry { id: row.key().1, size: row.value().size })
}

pub fn Entry.chunk_count(self) -> Int { @size.ceil_div(chunk_size) }

// Returns a piece of a message's body, or none if this mailbox has no such message.
pub fn State.chunk(self, mailbox: Str, id: MessageId, index: Int) -> List<u8>? {
  if not @copies.has((mailbox, id)) { return none }
  @chunks.get((id, index))?.bytes
}
