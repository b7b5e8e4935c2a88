// Handles one POP3 connection.
import net
import server/auth_throttle
import server/config { Tokens }
import server/listener
import server/store
import ./dots
import ./pop3_commands { Action, Command, Number }
import ./state { database, Entry, MessageId }

const max_line_size = 1_000

// RFC 1939 asks a server to wait ten minutes for a command.
pub const options: listener.Options = listener.Options {
  idle_timeout: 10m,
  request_read_timeout: 1m,
  shutdown_timeout: 4s,
}

const capabilities =
  "+OK\r\nTOP\r\nUSER\r\nUIDL\r\nPIPELINING\r\nRESP-CODES\r\nAUTH-RESP-CODE\r\n.\r\n"

// The mailbox as it was at sign-in. Mail that arrives later waits for the next session.
type Session { mailbox: Text, entries: List<Entry> }

data NoSuchMessage {}

pub fn run(edit connection: listener.Connection, passwords: Tokens) {
  connection.send("+OK POP3 ready\r\n")
  mailbox = sign_in(edit connection, passwords) else return
  serve_mailbox(edit connection, mailbox)
}

// Returns the next good command, after answering any bad ones.
fn next_command(edit connection: listener.Connection) -> Command {
  loop {
    connection.mark_idle()  // A shutdown doesn't wait for a connection that is between commands.
    line = connection.read_line(max_line_size)
    return pop3_commands.parse(line) catch problem {
      connection.send("{problem.reply}\r\n")

      // The client may be speaking another protocol, so its later lines mustn't run as commands.
      if problem is :unknown {
        connection.flush()
        connection.mark_idle()
        fail listener.EndReason.closed
      }

      continue
    }
  }
}

// Returns the client's mailbox, or none if the session is over.
fn sign_in(edit connection: listener.Connection, passwords: Tokens) -> Text? {
  var user: Text? = none
  loop {
    match next_command(edit connection) {
      :capabilities => connection.send(capabilities)
      :user(name) => {
        user = name.lower_ascii()
        connection.send("+OK\r\n")
      }
      :password(password) if user is some(name) => {
        match auth_throttle.verify_token_text(connection.socket, password, passwords) {
          :valid(owner) if owner == name => return owner
          :valid(_) | :invalid => connection.send("-ERR [AUTH] Wrong name or password\r\n")
          :try_later => connection.send("-ERR [SYS/TEMP] Try again later\r\n")
        }

        return none
      }
      :password(_) | :action(_) => connection.send("-ERR Send USER and PASS first\r\n")
      :quit => {
        connection.send("+OK Bye\r\n")
        return none
      }
    }
  }
}

fn serve_mailbox(edit connection: listener.Connection, mailbox: Str) {
  session = Session { mailbox, entries: database.state().entries(mailbox) }
  connection.send("+OK Signed in\r\n")
  loop {
    match next_command(edit connection) {
      :capabilities => connection.send(capabilities)
      :user(_) | :password(_) => connection.send("-ERR Already signed in\r\n")
      :action(action) => session.act(edit connection, action) catch NoSuchMessage(_) {
        connection.send("-ERR No such message\r\n")
      }
      :quit => return connection.send("+OK Bye\r\n")
    }
  }
}

fn Session.act(self, edit connection: listener.Connection, action: Action) {
  match action {
    :stat => connection.send("+OK {@entries.size} {@entries.sum(entry => entry.size)}\r\n")
    :list(number) => connection.send(@listing(number, entry => "{entry.size}"))
    :list_ids(number) => connection.send(@listing(number, entry => entry.id))
    :retrieve(number) => @send_message(edit connection, @entry(number), none)
    :top(number, lines) => @send_message(edit connection, @entry(number), lines)
    :noop => connection.send("+OK\r\n")
  }
}

fn Session.entry(self, number: Number) -> Entry {
  if not 1 <= number <= @entries.size { fail NoSuchMessage {} }
  @entries[Int(number) - 1]
}

// Returns a reply that describes one message, or all of them.
fn Session.listing(self, only: Number?, describe: fn(Entry) -> Text) -> Text {
  if only is some(number) { return "+OK {number} {describe(@entry(number))}\r\n" }
  var reply = "+OK\r\n"
  for index, entry in @entries { reply.add("{index + 1} {describe(entry)}\r\n") }

  reply + ".\r\n"
}

fn Session.send_message(
  self,
  edit connection: listener.Connection,
  entry: Entry,
  body_lines: u64?,
) {
  var encoder = dots.Encoder(body_lines)
  connection.send("+OK\r\n")
  for index in 0..entry.chunk_count() {
    if encoder.is_finished() { break }
    connection.send(encoder.feed(read_chunk(@mailbox, entry.id, index)))
  }

  connection.send(".\r\n")
}

// A reply can't report an error partway through, so a failure here resets the connection.
fn read_chunk(mailbox: Str, id: MessageId, index: Int) -> List<u8> {
  chunk = store.read_state(database.state(), state => state.chunk(mailbox, id, index)) catch e {
    Log.line("can't read message {id}: {e}")
    fail listener.EndReason.aborted
  }

  chunk else fail listener.EndReason.aborted
}

pub fn send_goodbye(socket: net.Conn, reason: listener.EndReason) {
  line = match reason {
    :full => "-ERR [SYS/TEMP] Too busy, try again later\r\n"
    :too_long => "-ERR Line too long\r\n"
    // RFC 1939 says to close an idle session without a response.
    :idle | :draining | :stopped(_) | :closed | :aborted => return
  }

  _ = Net.write(socket, line)
}
