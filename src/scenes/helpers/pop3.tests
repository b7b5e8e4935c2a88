// Collects mail. A session's connection is named after its mailbox.
import server/scenarios { close, connect_to }
import ./connections { say, send }

pub fn connect_pop3(connection: Str) {
  connect_to(connection, 8110)
  expect send(connection, "") == "+OK POP3 ready\r\n"
}

pub fn sign_in(mailbox: Str) {
  connect_pop3(mailbox)
  expect say(mailbox, "USER {mailbox}\r\nPASS the-password-of-{mailbox}") == "+OK\r\n+OK Signed in"
}

// Returns how many messages a session shows, which STAT and LIST have to agree on.
pub fn count_messages(mailbox: Str) -> Int {
  count = say(mailbox, "STAT").words().get(1)?.to_int() else panic("STAT gave no count")
  expect read_lines(mailbox, "LIST").size == count
  count
}

// Expects a command's reply to end at its first lone dot, and returns the lines above that as a
// client reads them, without their doubled dots.
pub fn read_lines(mailbox: Str, command: Str) -> List<Text> {
  lines = send(mailbox, "{command}\r\nNOOP\r\n").split_text("\r\n").list()
  end = lines.find(".") else panic("the reply didn't end")
  expect lines[0] == "+OK" and lines[end + 1..] == ["+OK", ""]
  expect lines.all(line => not line.contains("\n"))
  expect lines[..end].all(line => line.starts_with(".") == line.starts_with(".."))
  lines[1..end].map(line => Text(line.trim_prefix(".")))
}

// Reads a mailbox in a session of its own, and returns the lines of each message. `only_message`,
// `inbox` and `sizes` each return a part of this.
pub fn read_mailbox(mailbox: Str) -> List<List<Text>> {
  sign_in(mailbox)
  messages = List.filled_by(count_messages(mailbox), i => read_lines(mailbox, "RETR {i + 1}"))
  expect say(mailbox, "QUIT") == "+OK Bye"
  messages
}

pub fn only_message(mailbox: Str) -> List<Text> {
  [message] = read_mailbox(mailbox) else panic("{mailbox} should have one message")
  message
}

// Returns the text of each message, less the server's two lines and the last line ending.
pub fn inbox(mailbox: Str) -> List<Text> {
  read_mailbox(mailbox).map(lines => lines[2..].join("\r\n"))
}

pub fn sizes(mailbox: Str) -> List<Int> {
  read_mailbox(mailbox).map(lines => lines.sum(line => line.size + 2))
}

// Returns the reply to STAT, and drops the session, since a QUIT would try the mail that waits.
pub fn first_stat(mailbox: Str) -> Text {
  sign_in(mailbox)
  reply = say(mailbox, "STAT")
  close(mailbox)
  reply
}

// Signs in and marks every message, and leaves the session open.
pub fn mark_all(mailbox: Str) {
  sign_in(mailbox)
  for number in 1..=count_messages(mailbox) { expect say(mailbox, "DELE {number}") == "+OK" }
}

// Deletes every message that a session shows, and quits.
pub fn clear(mailbox: Str) {
  mark_all(mailbox)
  expect say(mailbox, "QUIT") == "+OK Bye"
}
