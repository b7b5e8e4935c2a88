// Handles one POP3 connection.
import net
import server/auth_throttle
import server/config { Tokens }
import server/listener
import server/rules
import server/saved_state
import server/slots
import server/store
import ./directory { Directory }
import ./dots
import ./ending_waits
import ./pop3_commands { Action, Command, Number }
import ./state { database, Entry, MessageId, State }

const max_line_size = 1_000

// A change reads the chunks that it removes, while other writers wait. So many or large deletions
// are saved in several.
const chunks_per_removal = 256

// After that, a QUIT tries this many waiting messages in each change.
const tries_per_change = 256

// A session holds its listing in memory, and a quota lets in more messages than would fit.
const max_listed = 250_000

// How long a sign-in waits for the mailbox, whose last session may be just ending.
const lock_wait = 2s

// RFC 1939 asks a server to wait ten minutes for a command.
pub const options: listener.Options = listener.Options {
  idle_timeout: 10m,
  request_read_timeout: 1m,
  files_per_connection: 0,
  memory_per_connection: 256 << 10,  // A few copies of a chunk, as it's sent.
  shutdown_timeout: 4s,
}

const ok = "+OK\r\n"
const goodbye = "+OK Bye\r\n"
const last_line = ".\r\n"

const capabilities =
  "+OK\r\nTOP\r\nUSER\r\nUIDL\r\nPIPELINING\r\nRESP-CODES\r\nAUTH-RESP-CODE\r\n.\r\n"

// The mailbox's oldest messages, as they were at sign-in. Any others wait for a later session. DELE
// only marks a message.
type Session { mailbox: Text, entries: List<Entry>, marked: Set<MessageId> = Set() }

data NoSuchMessage {}

// `max_chunks` is how many chunks one change may remove.
pub fn run(
  edit connection: listener.Connection,
  directory: Directory,
  passwords: Tokens,
  max_chunks: Size = chunks_per_removal,
) {
  // A session opens only the mailbox whose password it gave.
  claim before serve_mailbox(_, _, opened) {
    any auth_throttle.verify_token_text(_, _, _) returned checked { checked == :valid(opened) }
  }

  connection.send("+OK POP3 ready\r\n")
  mailbox = sign_in(edit connection, passwords) else return
  last_reply = slots.run_when_free(
    "mailbox {mailbox}",
    () => 1,
    lock_wait,
    () => serve_mailbox(edit connection, directory, mailbox, max_chunks),
  )
  connection.send(last_reply else "-ERR [IN-USE] Another session has this mailbox\r\n")
}

// Returns the next good command, after answering any bad ones.
fn next_command(edit connection: listener.Connection) -> Command {
  loop {
    connection.mark_idle()  // A shutdown doesn't wait for a connection that is between commands.
    line = connection.read_line(max_line_size)
    return pop3_commands.parse(line) catch problem {
      connection.send("{problem.reply}\r\n")

      // The client may be speaking another protocol, so its later lines mustn't run as commands.
      if problem is :unknown {
        connection.flush()
        connection.mark_idle()
        fail listener.EndReason.closed
      }

      continue
    }
  }
}

// Returns the client's mailbox, or none if the session is over.
fn sign_in(edit connection: listener.Connection, passwords: Tokens) -> Text? {
  var user: Text? = none
  loop {
    match next_command(edit connection) {
      :capabilities => connection.send(capabilities)
      :user(name) => {
        user = name.lower_ascii()
        connection.send(ok)
      }
      :password(password) if user is some(name) => {
        match auth_throttle.verify_token_text(connection.socket, password, passwords) {
          :valid(owner) if owner == name => return owner
          :valid(_) | :invalid => connection.send("-ERR [AUTH] Wrong name or password\r\n")
          :try_later => connection.send("-ERR [SYS/TEMP] Try again later\r\n")
        }

        return none
      }
      :password(_) | :action(_) => connection.send("-ERR Send USER and PASS first\r\n")
      :quit => {
        connection.send(goodbye)
        return none
      }
    }
  }
}

// Whether the client has sent DELE with this message's number, and no RSET since.
spec fn was_deleted(entries: [Entry], id: MessageId) -> Bool {
  was_named(entries, id) and after next_command returned :action(:reset) { was_named(entries, id) }
}

spec fn was_named(entries: [Entry], id: MessageId) -> Bool {
  any next_command returned :action(:delete(number)) { entries.get(number - 1)?.id == id }
}

// Whether a session has marked each message that a DELE has named since the last RSET.
spec fn has_every_mark(session: Session) -> Bool {
  after next_command returned :action(:delete(number)) {
    entry = session.entries.get(number - 1)
    (if entry is some(named) { session.marked.has(named.id) })
      or next_command returned :action(:reset)
  }
}

// Runs commands until the client quits, and returns the reply to that. If the session ends in any
// other way, this fails, and the marks are forgotten.
fn serve_mailbox(
  edit connection: listener.Connection,
  directory: Directory,
  mailbox: Str,
  max_chunks: Size,
) -> Text {
  claim before Session.remove_marked(_) { last next_command returned :quit }
  claim if succeeds and result == goodbye { Session.remove_marked returned _ }

  // Waiting mail is tried once the removals are over, and before the +OK.
  claim if succeeds and result == goodbye {
    after Session.remove_marked returned _ { ending_waits.try_mailbox(mailbox: mailbox) returned _ }
  }

  claim before ending_waits.try_mailbox(_, _, occasion, _) { occasion is :quit }

  // It lists, reads and removes mail in its own mailbox alone.
  claim before State.entries(_, owner, _) { owner == mailbox }
  claim before State.chunk(_, owner, _, _) { owner == mailbox }
  claim before State.remove_copies(_, owner, _) { owner == mailbox }
  claim before State.bytes_used(_, owner) { owner == mailbox }
  claim before State.add_late_copy(_, owner, _) { owner == mailbox }

  // It removes just what the client asked it to.
  claim before Session.remove_marked(quitting) { has_every_mark(quitting) }
  claim before Session.remove_marked(quitting) {
    (last read_entries returned listed and listed == quitting.entries)
      and every id in quitting.marked { was_deleted(quitting.entries, id) }
  }

  entries = read_entries(mailbox) catch e {
    Log.line("can't list {mailbox}: {e}")
    return "-ERR [SYS/TEMP] Can't read the mailbox, try again later\r\n"
  }

  var session = Session { mailbox, entries }
  connection.send("+OK Signed in\r\n")
  loop {
    invariant session.mailbox == mailbox
    invariant has_every_mark(session)
    invariant last read_entries returned listed and listed == session.entries
    invariant every id in session.marked { was_deleted(session.entries, id) }

    match next_command(edit connection) {
      :capabilities => connection.send(capabilities)
      :user(_) | :password(_) => connection.send("-ERR Already signed in\r\n")
      :action(action) => session.act(edit connection, action) catch NoSuchMessage(_) {
        connection.send("-ERR No such message\r\n")
      }
      :quit => {
        // A client may send QUIT before it has read a message. If that can't be sent, it's kept.
        connection.flush()
        var reply: Text = goodbye
        session.remove_marked(max_chunks) catch e {
          Log.line("can't remove messages from {mailbox}: {e}")
          reply = "-ERR [SYS/TEMP] Some deleted messages may not have been removed\r\n"
        }

        // Even a QUIT that failed may have made room, and so may an earlier one whose tries failed.
        ending_waits.try_mailbox(directory, mailbox, :quit, tries_per_change) catch e {
          Log.line("can't deliver the mail that waits for {mailbox}: {e}")
          if reply == goodbye {
            reply = "-ERR [SYS/TEMP] Some waiting mail may not have arrived\r\n"
          }
        }

        return reply
      }
    }
  }
}

fn read_entries(mailbox: Str) -> List<Entry> {
  claim if succeeds {
    State.entries(mailbox: mailbox, limit: max_listed) returned result
  }

  claim if succeeds { result.size <= max_listed }

  store.read_state(database.state(), state => state.entries(mailbox, max_listed))
}

fn Session.act(edit self, edit connection: listener.Connection, action: Action) {
  claim @mailbox == old @mailbox and @entries == old @entries

  // DELE marks just the message that has its number, RSET unmarks all, and nothing else does
  // either.
  claim every id: MessageId {
    @marked.has(id) == match action {
      :delete(number) => (old @marked).has(id) or @entries.get(number - 1)?.id == id
      :reset => false
      else => (old @marked).has(id)
    }
  }

  match action {
    :stat => {
      unmarked = @entries.filter(entry => not @marked.has(entry.id))
      connection.send("+OK {unmarked.size} {unmarked.sum(entry => entry.size)}\r\n")
    }
    :list(number) => connection.send(@listing(number, entry => "{entry.size}"))
    :list_ids(number) => connection.send(@listing(number, entry => entry.id))
    :retrieve(number) => @send_message(edit connection, @entry(number), none)
    :top(number, lines) => @send_message(edit connection, @entry(number), lines)
    :delete(number) => {
      @marked.add(@entry(number).id)
      connection.send(ok)
    }
    :reset => {
      @marked.clear()
      connection.send(ok)
    }
    :noop => connection.send(ok)
  }
}

fn Session.entry(self, number: Number) -> Entry {
  if not 1 <= number <= @entries.size { fail NoSuchMessage {} }
  entry = @entries[Int(number) - 1]
  if @marked.has(entry.id) { fail NoSuchMessage {} }
  entry
}

// Returns a reply that describes one message, or all of them.
fn Session.listing(self, only: Number?, describe: fn(Entry) -> Text) -> Text {
  if only is some(number) { return "+OK {number} {describe(@entry(number))}\r\n" }
  var reply: Text = ok
  for index, entry in @entries {
    if not @marked.has(entry.id) { reply.add("{index + 1} {describe(entry)}\r\n") }
  }

  reply + last_line
}

fn Session.remove_marked(self, max_chunks: Size) {
  claim before State.remove_copies(_, owner, ids) {
    owner == @mailbox and every id in ids { @marked.has(id) }
  }

  claim if succeeds {
    every entry in @entries {
      if @marked.has(entry.id) { was_removed(entry.id) }
    }
  }

  all = batches(@entries.filter(entry => @marked.has(entry.id)), max_chunks)
  for done, batch in all {
    invariant every earlier in all[..done] {
      every id in earlier { was_removed(id) }
    }

    remove_batch(@mailbox, batch)
  }
}

// Whether the store has confirmed a change that removed this message.
spec fn was_removed(id: MessageId) -> Bool {
  any remove_batch(_, ids) returned _ { ids.has(id) }
}

fn remove_batch(mailbox: Str, batch: [MessageId]) {
  claim before State.remove_copies(_, owner, ids) { owner == mailbox and ids == batch }
  claim if succeeds { State.remove_copies(mailbox: mailbox, ids: batch) returned _ }
  claim if succeeds { saved_state.Database.change returned _ }

  // Deleting is how people make room, so a full disk mustn't stop it.
  claim before State.remove_copies(_) { saved_state.Tx.allow_when_full called }

  database.change(rules.no_caller(), (state, tx) => {
    tx.allow_when_full()
    state.remove_copies(mailbox, batch)
  })
}

fn batches(entries: [Entry], max_chunks: Size) -> List<List<MessageId>> {
  claim every batch in result {
    every id in batch {
      any entry in entries { entry.id == id }
    }
  }

  claim every entry in entries {
    any batch in result { batch.has(entry.id) }
  }

  var all = List<List<MessageId>>(), chunks = 0
  for entry in entries {
    if all.is_empty() or chunks + entry.chunk_count() > max_chunks {
      all.push([])
      chunks = 0
    }

    all[all.size - 1].push(entry.id)
    chunks += entry.chunk_count()
  }

  all
}

expect batches(
  [Entry { id: "a", size: 33 << 20 }, Entry { id: "b", size: 1 }, Entry { id: "c", size: 1 }],
  chunks_per_removal,
) == [["a"], ["b", "c"]]

fn Session.send_message(
  self,
  edit connection: listener.Connection,
  entry: Entry,
  body_lines: u64?,
) {
  // Whatever the message holds, nothing that's sent can end the reply but its own last line.
  claim before Reply.send(so_far, _, bytes) {
    dots.has_no_end(so_far.sent + bytes) or (dots.has_no_end(so_far.sent) and bytes == last_line)
  }

  claim if succeeds {
    last Reply.send(_, _, bytes) returned _ and bytes == last_line
  }

  claim Reply.begin.calls.size <= 1
  claim never uses listener.Connection.send except [Reply.begin, Reply.send]

  // It encodes the message's pieces in order, and RETR's reply ends only after all of them. A
  // client that took part of a message for the whole might delete it.
  claim before dots.Encoder.feed(_, piece) {
    last read_chunk(_, id, index) returned stored
      and id == entry.id
      and index == dots.Encoder.feed.calls.size
      and piece == stored
  }

  claim after dots.Encoder.feed returned encoded { Reply.send(bytes: encoded) called }
  claim if succeeds and body_lines is none { dots.Encoder.feed.calls.size == entry.chunk_count() }

  var encoder = dots.Encoder(body_lines), reply = Reply.begin(edit connection)
  for index in 0..entry.chunk_count() {
    invariant reply.sent == encoder.wire
    invariant dots.Encoder.feed.calls.size == index

    if encoder.is_finished() { break }
    reply.send(edit connection, encoder.feed(read_chunk(@mailbox, entry.id, index)))
  }

  reply.send(edit connection, last_line)
}

// A reply of several lines. For proofs, it notes all that has been sent after its first.
unique type Reply { sent: ProofOnly<List<u8>> }

fn Reply.begin(edit connection: listener.Connection) -> Reply {
  claim before listener.Connection.send(_, given) { given == ok }

  connection.send(ok)
  Reply { sent: proof_only([]) }
}

fn Reply.send(edit self, edit connection: listener.Connection, bytes: [u8]) {
  claim before listener.Connection.send(_, given) { given == bytes }
  claim listener.Connection.send.calls.size == 1
  claim if succeeds { @sent == old @sent + bytes }

  connection.send(bytes)
  @sent = proof_only(@sent + bytes)
}

// A reply can't report an error partway through, so a failure here resets the connection.
fn read_chunk(mailbox: Str, id: MessageId, index: Int) -> List<u8> {
  claim if succeeds {
    State.chunk(mailbox: mailbox, id: id, index: index) returned some(result)
  }

  chunk = store.read_state(database.state(), state => state.chunk(mailbox, id, index)) catch e {
    Log.line("can't read message {id}: {e}")
    fail listener.EndReason.aborted
  }

  chunk else fail listener.EndReason.aborted
}

pub fn send_goodbye(socket: net.Conn, reason: listener.EndReason) {
  line = match reason {
    :full => "-ERR [SYS/TEMP] Too busy, try again later\r\n"
    :too_long => "-ERR Line too long\r\n"
    // RFC 1939 says to close an idle session without a response.
    :idle | :draining | :stopped(_) | :closed | :aborted => return
  }

  _ = Net.write(socket, line)
}
