// Sends mail. Unless a scene names another connection, it uses the one named "tool".
import server/scenarios { connect_to, write_bytes }
import ./connections { say }

pub const ann = "ann@corp.test"
pub const ci = "ci@corp.test"
pub const build_report = "Subject: Build\r\n\r\nDone"

// What the server adds to a message from <> that `post` sends.
pub const trace_size = 84

pub const accepted = "250 2.0.0 Accepted\r\n"
pub const missed_one = "250 2.0.0 Accepted, but 1 of the mailboxes had no room"
pub const missed_two = "250 2.0.0 Accepted, but 2 of the mailboxes had no room"

pub fn waits_for(count: Int, full: Int) -> Text {
  "250 2.0.0 Accepted, but {full} of the mailboxes had no room; waiting for {count}"
}

// Opens a connection of that name, and takes it as far as the reply that asks for the message. Then
// it sends any `first_part`, which has to get no reply in the next second.
pub fn begin_message(
  sender: Str,
  recipients: [Str],
  first_part: Str? = none,
  connection: Str = "tool",
) {
  connect_to(connection, 8090)
  envelope = recipients.map(recipient => "RCPT TO:<{recipient}>\r\n").join("")
  reply = say(connection, "HELO tool\r\nMAIL FROM:<{sender}>\r\n{envelope}DATA")
  expect reply.ends_with("354 End the message with <CR><LF>.<CR><LF>")
  if first_part is some(text) { expect write_bytes(connection, text, 1s).bytes() == "" }
}

// Sends a whole message, and returns the reply to it.
pub fn post(sender: Str, recipients: [Str], text: Str, connection: Str = "tool") -> Text {
  begin_message(sender, recipients, connection: connection)
  say(connection, "{text}\r\n.")
}

// Sends a message that LIST gives this size. It's a header, an empty line and then padding.
pub fn post_sized(sender: Str, recipients: [Str], size: Int, header: Str = "Subject: Hi") -> Text {
  padding = "x".repeat(size - trace_size - sender.size - header.size - 6)
  post(sender, recipients, "{header}\r\n\r\n{padding}")
}

// Gives these mailboxes a message of this size. The default fills a small mailbox.
pub fn fill(mailboxes: [Text], size: Int = 1_000) {
  expect post_sized("", mailboxes.map(name => name[..]), size) == "250 2.0.0 Accepted"
}
