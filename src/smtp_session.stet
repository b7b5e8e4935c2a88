// Handles one SMTP connection. A message is confirmed only once it's safely on disk.
import net
import server/listener
import server/rules
import ./dots
import ./smtp_commands
import ./state { database }

const max_line_size = 1_000
const max_message_size = 32 << 20

// RFC 5321 asks a server to wait five minutes for a command.
pub const options: listener.Options = listener.Options {
  idle_timeout: 5m,
  request_read_timeout: 10m,
  shutdown_timeout: 4s,
}

// The last step that the client has taken toward sending a message.
type Stage = connected | greeted | has_sender | has_recipient

pub fn run(edit connection: listener.Connection) {
  var stage = Stage.connected
  connection.send("220 ESMTP ready\r\n")
  loop {
    connection.mark_idle()  // A shutdown doesn't wait for a connection that is between commands.
    line = connection.read_line(max_line_size)

    // The client may be speaking another protocol, so its later lines mustn't run as commands.
    command = smtp_commands.parse(line) catch _ {
      return connection.send("500 5.5.2 Unknown command\r\n")
    }

    (next_stage, reply) = match (command, stage) {
      (:quit, _) => return connection.send("221 2.0.0 Bye\r\n")
      (:noop, _) | (:reset, :connected) => (stage, "250 2.0.0 OK")
      (:hello | :reset, _) => (:greeted, "250 2.0.0 OK")
      (:mail, :greeted) => (:has_sender, "250 2.1.0 OK")
      (:recipient, :has_sender | :has_recipient) => (:has_recipient, "250 2.1.5 OK")
      (:data, :has_recipient) => (Stage.greeted, receive_message(edit connection))
      else => (stage, "503 5.5.1 Bad sequence of commands")
    }

    stage = next_stage
    connection.send("{reply}\r\n")
  }
}

// Reads a message and saves it, and returns the reply.
fn receive_message(edit connection: listener.Connection) -> Text {
  connection.send("354 End the message with <CR><LF>.<CR><LF>\r\n")
  var decoder = dots.Decoder(max_message_size)
  loop {
    connection.skip(decoder.feed(connection.buffered()))
    if decoder.is_finished() { break }
    connection.fill_buffer()
  }

  body = decoder.into_body() else return "552 5.3.4 Message too large"
  database.change(rules.no_caller(), (state, tx) => state.add_message(tx.new_id(), body)) catch e {
    Log.line("can't save a message: {e}")
    return "451 4.3.0 Can't save the message, try again later"
  }

  "250 2.0.0 Accepted"
}

pub fn send_goodbye(socket: net.Conn, reason: listener.EndReason) {
  line = match reason {
    :full => "421 4.3.2 Too busy, try again later\r\n"
    :draining => "421 4.3.2 Shutting down\r\n"
    :idle => "421 4.4.2 Timed out\r\n"
    :too_long => "500 5.5.2 Line too long\r\n"
    :stopped(_) | :closed | :aborted => return
  }

  _ = Net.write(socket, line)
}
