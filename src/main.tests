// These tests run the real main on a simulated network, disk and clock.
import server/scenarios { count_files_containing, power_loss, start, write_bytes }

with scenarios

fn with_server(scenario: fn()) {
  scenarios.run(main, settings: ["--smtp", "127.0.0.1:8090"], scenario)
}

// Sends text on the named connection, which stays open, and returns what arrives.
fn send(connection: Str, text: Str) -> Text {
  write_bytes(connection, text, 10s).bytes().utf8_lossy()
}

// Sends one line, and returns the reply without its last line ending.
fn say(connection: Str, line: Str) -> Text { send(connection, "{line}\r\n").trim_suffix("\r\n") }

test "an accepted message survives a power failure" {
  with_server(() => {
    expect send("tool", "") == "220 ESMTP ready\r\n"
    expect say("tool", "HELO tool") == "250 2.0.0 OK"
    expect say("tool", "DATA") == "503 5.5.1 Bad sequence of commands"
    expect say("tool", "MAIL FROM:<>") == "250 2.1.0 OK"
    expect say("tool", "RCPT TO:<ann>") == "250 2.1.5 OK"
    expect say("tool", "DATA").starts_with("354 ")
    expect say("tool", "Hello\r\n.") == "250 2.0.0 Accepted"

    power_loss()
    start([])
    expect count_files_containing("Hello") > 0
  })
}

test "a line that isn't a command closes the connection, and the lines after it aren't run" {
  with_server(() => {
    reply = write_bytes("stranger", "HELLO\r\nNOOP\r\n", 1s)
    expect reply.bytes() == "220 ESMTP ready\r\n500 5.5.2 Unknown command\r\n"
    expect reply.is_closed()
  })
}
