// These tests run the real main on a simulated network, disk and clock.
import server/scenarios { count_files_containing, power_loss, run_command, start, write_bytes }

with scenarios

const config = """
  \{
    "domain": "corp.test",
    "max_message_bytes": 200000,
    "mailboxes": \{ "ann": \{}, "bob": \{} }
  }
  """

const arguments = "--config config.json --smtp 127.0.0.1:8090"

fn with_server(scenario: fn()) {
  scenarios.run(
    main,
    settings: arguments.words().list(),
    files: [("config.json", config)],
    scenario,
  )
}

// Sends text on the named connection, which stays open, and returns what arrives.
fn send(connection: Str, text: Str) -> Text {
  write_bytes(connection, text, 10s).bytes().utf8_lossy()
}

// Sends one line, and returns the reply without its last line ending.
fn say(connection: Str, line: Str) -> Text { send(connection, "{line}\r\n").trim_suffix("\r\n") }

// ## Starting

test "a mistake in the config stops the server from starting" {
  (from, to, complaint) = each(
    (`"ann"`, `"Ann"`, `"Ann" must be 1 to 64 of`),
    ("corp.test", "corp test", `"corp test" must be`),
    ("200000", "0", "max_message_bytes"),
  )
  bad_config = config.replace(from, to)
  scenarios.run(main, autostart: false, files: [("config.json", bad_config)], () => {
    result = run_command(arguments)
    expect result.exit_code == 2
    expect result.stderr.contains(complaint)
  })
}

// ## Sending

test "an accepted message survives a power failure" {
  with_server(() => {
    expect send("tool", "") == "220 corp.test ESMTP ready\r\n"
    expect say("tool", "EHLO tool").starts_with("250-corp.test\r\n250-SIZE 200000\r\n")
    expect say("tool", "MAIL FROM:<>") == "250 2.1.0 OK"
    expect say("tool", "RCPT TO:<ann>") == "250 2.1.5 OK"
    expect say("tool", "DATA").starts_with("354 ")
    expect say("tool", "Hello\r\n.") == "250 2.0.0 Accepted"

    power_loss()
    start([])
    expect count_files_containing("Hello") > 0
  })
}

test "SMTP commands have to come in order" {
  with_server(() => {
    _ = send("tool", "")
    expect say("tool", "MAIL FROM:<>") == "503 5.5.1 Send HELO or EHLO first"
    expect say("tool", "HELO tool") == "250 corp.test"
    expect say("tool", "RCPT TO:<ann>") == "503 5.5.1 Send MAIL first"
    expect say("tool", "MAIL FROM:<>") == "250 2.1.0 OK"
    expect say("tool", "MAIL FROM:<>") == "503 5.5.1 A message has already begun"
    expect say("tool", "DATA") == "554 5.5.1 No valid recipients"
    expect say("tool", "RCPT TO:<ann>") == "250 2.1.5 OK"
    expect say("tool", each("RSET", "HELO again")).starts_with("250 ")
    expect say("tool", "DATA") == "503 5.5.1 Send MAIL first"
    expect write_bytes("tool", "QUIT\r\n", 1s).is_closed()
  })
}

test "only this domain's mailboxes are accepted" {
  with_server(() => {
    _ = say("tool", "HELO tool\r\nMAIL FROM:<cron@elsewhere.test>")
    expect say("tool", "RCPT TO:<ANN@Corp.Test>") == "250 2.1.5 OK"
    expect say("tool", "RCPT TO:<ann@elsewhere.test>") == "550 5.7.1 Only local mail is accepted"
    expect say("tool", "RCPT TO:<zed@corp.test>") == "550 5.1.1 No such mailbox"
    expect say("tool", "RCPT ann") == "501 5.5.4 Bad arguments"
  })
}

test "a message over the size limit is refused, and the session goes on" {
  with_server(() => {
    _ = say("tool", "HELO tool")
    expect say("tool", "MAIL FROM:<> SIZE=200001") == "552 5.3.4 Message too large"
    _ = say("tool", "MAIL FROM:<> SIZE=200000\r\nRCPT TO:<ann>\r\nDATA")
    expect say("tool", "x".repeat(199_999) + "\r\n.") == "552 5.3.4 Message too large"
    _ = say("tool", "MAIL FROM:<>\r\nRCPT TO:<ann>\r\nDATA")
    expect say("tool", "x".repeat(199_998) + "\r\n.") == "250 2.0.0 Accepted"
  })
}

test "a line that isn't a command closes the connection, and the lines after it aren't run" {
  with_server(() => {
    reply = write_bytes("stranger", "HELLO\r\nNOOP\r\n", 1s)
    expect reply.bytes() == "220 corp.test ESMTP ready\r\n500 5.5.2 Unknown command\r\n"
    expect reply.is_closed()
  })
}
