// The stored mail.
import server/saved_state
import server/store

// A body is stored in pieces of this size, so that it can be sent without being read whole.
const chunk_size = 64 << 10

// Ids come from `Tx.new_id`, so they sort by arrival and are never used again.
pub type MessageId = Text

data Chunk { bytes: List<u8> }

pub type State { chunks: store.Table<(MessageId, Int), Chunk, store.OnDisk> = store.Table() }

pub State is store.Tables

pub const database = saved_state.Database<State>.new()

pub State is saved_state.Stored {
  fn rules(_before: State, _after: State, edit _tx: saved_state.Tx) {}
}

pub fn State.add_message(edit self, id: MessageId, body: [u8]) {
  for index, bytes in body.chunks(chunk_size) { @chunks.insert((id, index), Chunk { bytes }) }
}
