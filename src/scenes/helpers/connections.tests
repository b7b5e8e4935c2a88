// Talks to the server in either protocol. A connection has a name, and opens when it's first used.
import server/scenarios { write_bytes }

// Sends text on the named connection, which stays open, and returns what arrives.
pub fn send(connection: Str, text: Str) -> Text {
  write_bytes(connection, text, 10s).bytes().utf8_lossy()
}

// Sends one line, and returns the reply without its last line ending.
pub fn say(connection: Str, line: Str) -> Text {
  send(connection, "{line}\r\n").trim_suffix("\r\n")
}
