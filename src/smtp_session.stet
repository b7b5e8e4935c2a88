// Answers the commands of one SMTP connection. After DATA, smtp_turns decides when a message is
// read and saved, which smtp_reading and smtp_saving do.
import net
import server/listener
import server/store
import ./addresses { Address }
import ./delivery
import ./directory { Directory }
import ./dots
import ./server_lines
import ./smtp_commands { is_data }
import ./smtp_reading { Cutoff, large_message_size, message_timeout }
import ./smtp_saving { Envelope, mailbox_full, save, too_large }
import ./smtp_turns
import ./state { database }

const max_line_size = 1_000

// RFC 5321 asks a server to wait five minutes for a command.
pub const options: listener.Options = listener.Options {
  idle_timeout: 5m,
  read_timeout: 1m,
  request_read_timeout: message_timeout,
  files_per_connection: 0,
  memory_per_connection: 4 * large_message_size,
  shutdown_timeout: 4s,
  // The listener would take "EHLO a HTTP/1.1" for a browser's request. A real one still runs
  // nothing, since its first line that isn't a command ends the session.
  http: true,
}

type Session { client: Text? = none, envelope: Envelope? = none }

table DataRefusal | reply: Str {
  no_sender       | "503 5.5.1 Send MAIL first"
  no_recipients   | "554 5.5.1 No valid recipients"
}

const ok = "250 2.0.0 OK"

spec fn is_success(reply: Str) -> Bool { reply.starts_with("2") }

// Whether a RCPT for this name has been accepted.
spec fn was_accepted(directory: Directory, name: Text) -> Bool {
  any Session.add_recipient(_, _, address) returned reply {
    is_success(reply) and directory.local_name(address) == name
  }
}

// Whether an envelope is that of the latest MAIL that was accepted. It has that command's sender,
// each recipient that has been accepted since, and no other.
spec fn is_as_accepted(envelope: Envelope, directory: Directory) -> Bool {
  has_its_sender = after Session.begin_message(_, _, sender, _) returned reply {
    not is_success(reply) or sender == envelope.sender or has_begun()
  }

  has_every_recipient = after Session.add_recipient(_, _, address) returned reply {
    not is_success(reply)
      or (directory.local_name(address) is some(name) and envelope.recipients.has(name))
      or has_begun()
  }

  has_no_other = every name in envelope.recipients {
    after Session.begin_message returned reply {
      not is_success(reply) or was_accepted(directory, name)
    }
  }

  has_begun() and has_its_sender and has_every_recipient and has_no_other
}

// Whether a MAIL has been accepted. Inside an `after`, that means a later one.
spec fn has_begun() -> Bool {
  any Session.begin_message returned reply { is_success(reply) }
}

// Whether each DATA so far has been followed by a whole message, which is what `save` is given.
spec fn has_every_data_had_its_message() -> Bool {
  was_each_parsed = every smtp_commands.parse(line) failed _ { not is_data(line) }
  was_each_parsed
    and after smtp_commands.parse(line) returned _ { not is_data(line) or save returned _ }
}

pub fn run(edit connection: listener.Connection, directory: Directory) {
  // A message goes to just the recipients that were accepted for it, and is saved at most once.
  claim before save(_, envelope, _) { is_as_accepted(envelope, directory) }
  claim before save(_) {
    after save returned _ { has_begun() }
  }

  // No command is read after a message that was cut short.
  claim before smtp_commands.parse(line) {
    answer_data never failed
      and last listener.Connection.read_line returned latest
      and line == latest
  }

  // Nor after a DATA that was refused, since whatever follows it may be the message.
  claim before smtp_commands.parse(_) { has_every_data_had_its_message() }

  // The client is told just what was decided about its sender, its recipient or its message.
  claim before listener.Connection.send(_, bytes) {
    if last smtp_commands.parse returned :mail(asked, _) {
      last Session.begin_message(_, _, sender, _) returned reply
        and sender == asked
        and bytes == reply.bytes + "\r\n"
    } else if last smtp_commands.parse returned :recipient(asked) {
      last Session.add_recipient(_, _, address) returned reply
        and address == asked
        and bytes == reply.bytes + "\r\n"
    } else if last smtp_commands.parse returned :data and bytes.starts_with("2") {
      last answer_data returned reply and bytes == reply.bytes + "\r\n"
    }
  }

  var session = Session {}
  connection.send("220 {directory.domain} ESMTP ready\r\n")
  loop {
    invariant if session.envelope is some(envelope) { is_as_accepted(envelope, directory) }
    invariant if session.envelope is not none {
      after save returned _ { has_begun() }
    }

    connection.mark_idle()  // A shutdown doesn't wait for a connection that is between commands.
    line = connection.read_line(max_line_size)
    command = smtp_commands.parse(line) catch problem {
      connection.send("{problem.reply}\r\n")
      if problem.ends_session { return }
      continue
    }

    reply: Text = match command {
      :hello(client, is_extended) => {
        session = Session { client }
        hello_reply(directory, is_extended)
      }
      :mail(sender, declared_size) => session.begin_message(directory, sender, declared_size)
      :recipient(address) => session.add_recipient(directory, address)
      :data => {
        // A client may send its message even if DATA is refused, and that mustn't run as commands.
        envelope = session.take_envelope() catch refusal {
          connection.send("{refusal.reply}\r\n")
          return connection.flush()
        }

        answer_data(edit connection, directory, envelope)
      }
      :reset => {
        session.envelope = none
        ok
      }
      :noop => ok
      :verify => "252 2.0.0 Try RCPT instead"
      :quit => return connection.send("221 2.0.0 Bye\r\n")
    }

    // Saying this before the reply is sent makes the invariant's proof much quicker.
    prove if session.envelope is some(envelope) { is_as_accepted(envelope, directory) }
    connection.send("{reply}\r\n")

    // A confirmation that was held back could be lost, and the client would send the message again.
    if command is :data { connection.flush() }
  }
}

fn hello_reply(directory: Directory, is_extended: Bool) -> Text {
  if not is_extended { return "250 {directory.domain}" }
  "250-{directory.domain}\r\n250-SIZE {directory.max_message_bytes}\r\n"
    + "250-8BITMIME\r\n250-PIPELINING\r\n250 ENHANCEDSTATUSCODES"
}

fn Session.begin_message(
  edit self,
  directory: Directory,
  sender: Address?,
  declared_size: u64,
) -> Text {
  client = @client else return "503 5.5.1 Send HELO or EHLO first"
  if @envelope is not none { return "503 5.5.1 A message has already begun" }
  if declared_size > directory.max_message_bytes { return too_large }
  trace = server_lines.write(sender, client, directory.domain, Clock.now())
  @envelope = Envelope { sender, trace, declared_size: Int(declared_size) }
  "250 2.1.0 OK"
}

fn Session.add_recipient(edit self, directory: Directory, address: Address) -> Text {
  edit envelope = @envelope else return "503 5.5.1 Send MAIL first"
  name = directory.local_name(address) else return "550 5.7.1 Only local mail is accepted"
  if not directory.has_name(name) { return "550 5.1.1 No such mailbox" }
  if directory.expand([name]).is_empty() { return "550 5.2.4 That alias leads to no mailbox" }

  // DATA has one reply for all recipients, so this is the only chance to refuse just this one. The
  // check that counts is the one that's made as the message is saved.
  if directory.mailboxes.has(name) {
    size = envelope.trace.size + envelope.declared_size
    can_take = store.read_state(database.state(), state => {
      delivery.has_room(state, directory, name, size)
        or delivery.can_wait(state, directory, name, size)
    }) catch e {
      Log.line("can't tell how full {name} is: {e}")
      return "451 4.3.0 Can't read the mailbox, try again later"
    }

    if not can_take { return mailbox_full }
  }

  envelope.recipients.add(name)
  "250 2.1.5 OK"
}

// Returns the envelope that DATA's message is for, or fails with why DATA is refused.
fn Session.take_envelope(edit self) -> Envelope {
  claim @envelope is none
  claim if succeeds { old @envelope is some(begun) and identical(result, begun) }

  envelope = @envelope.take() else fail DataRefusal.no_sender
  if envelope.recipients.is_empty() { fail DataRefusal.no_recipients }
  envelope
}

// Asks for the message, and returns the reply to it. If it's cut off, this logs why and fails.
fn answer_data(
  edit connection: listener.Connection,
  directory: Directory,
  envelope: Envelope,
) -> Text {
  claim if succeeds and is_success(result) { last save returned saved and result == saved }

  // Once it has asked for a message, it takes just that message from the connection, and what it
  // saves was decoded from all of those bytes.
  claim if succeeds {
    taken = connection.consumed[(old connection).consumed.size..]
    after listener.Connection.send returned _ {
      dots.is_one_message(taken)
        and any save(_, _, decoded) returned _ { decoded.wire == ['\r', '\n'] + taken }
    }
  }

  connection.send("354 End the message with <CR><LF>.<CR><LF>\r\n")
  smtp_turns.receive_in_turns(edit connection, directory, envelope) catch Cutoff(cutoff) {
    Log.line("a message from {server_lines.return_path(envelope.sender)} was cut off: {cutoff.why}")
    fail cutoff.reason
  }
}

pub fn send_goodbye(socket: net.Conn, reason: listener.EndReason) {
  line = match reason {
    :full => "421 4.3.2 Too busy, try again later\r\n"
    :draining => "421 4.3.2 Shutting down\r\n"
    :idle => "421 4.4.2 Timed out\r\n"
    :too_long => "500 5.5.2 Line too long\r\n"
    :stopped(_) | :closed | :aborted => return
  }

  _ = Net.write(socket, line)
}
