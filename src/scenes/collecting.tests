// Signing in by POP3, and listing and reading mail.
import server/scenarios { write_bytes }
import /src/main { first_start, run_scene, run_stopped_scene }
import ./helpers/connections { say }
import ./helpers/pop3 { connect_pop3, inbox, read_lines, sign_in }
import ./helpers/sites
import ./helpers/smtp { fill, post, trace_size }

with scenarios

// Returns all that Bob and a stranger are told by POP3, less the times and ids of Bob's messages.
fn told_to_others(has_secret: Bool) -> List<Text> {
  var told = List<Text>()
  run_scene(sites.office, () => {
    if has_secret { _ = post("", ["ann"], "secret") }
    _ = post("", if has_secret { ["bob", "ann"] } else { ["bob"] }, "one")
    if has_secret { _ = post("", ["ann"], "another secret") }
    _ = post("", ["bob"], "two")

    connect_pop3("stranger")
    told.push(say("stranger", "USER ann\r\nSTAT\r\nRETR 1\r\nPASS guess"))
    sign_in("bob")
    for number in 0..=4 {
      for command in ["LIST {number}", "RETR {number}", "TOP {number} 0", "DELE {number}"] {
        told.push(say("bob", "STAT\r\nLIST\r\n{command}"))
      }
    }

    told.push(say("bob", "QUIT"))
  })

  told.flat_map(reply => reply.lines().map(line => Text(line.cut(';').0)))
}

table Fragment | text: Str {
  dot          | "."
  cr           | "\r"
  lf           | "\n"
  crlf         | "\r\n"
  long_word    | "xxxxxxxxxxxxxxxxxxxxxxxxxxxxxxxxxxxxxxxxxxxxx"
}

test "a mailbox opens only with its own password" {
  run_scene(sites.office, () => {
    connect_pop3("client")
    expect say("client", each("STAT", "PASS the-password-of-ann"))
      == "-ERR Send USER and PASS first"
    (user, password) = each(("ann", "the-password-of-bob"), ("ann", ""), ("zed", "guess"))
    reply = write_bytes("client", "USER {user}\r\nPASS {password}\r\nSTAT\r\n", 1s)
    expect reply.bytes() == "+OK\r\n-ERR [AUTH] Wrong name or password\r\n"
    expect reply.is_closed()
  })
}

test "a password may be given by its hash, which isn't itself a password" {
  hash = "sha256:f9ea7b12888ee59c62a11aa78dcf740e951ed480cd12e415bec371b01d0cddf5"
  (user, password, reply) = each(
    ("ANN", "the-password-of-ann", "+OK Signed in"),
    ("ann", hash, "-ERR [AUTH] Wrong name or password"),
    ("bob", "the-password-of-ann", "-ERR [AUTH] Wrong name or password"),
  )
  run_stopped_scene(sites.office.config(), "ann 0 {hash}\n", () => {
    first_start()
    connect_pop3("client")
    expect say("client", "USER {user}\r\nPASS {password}") == "+OK\r\n{reply}"
  })
}

test "a session lists its own mailbox as it was at sign-in" {
  run_scene(sites.office, () => {
    _ = post("", ["ann", "ANN@corp.test"], "one")
    _ = post("", ["bob"], "for Bob")
    _ = post("", ["bob", "ann"], "three")
    sign_in("ann")
    _ = post("", ["ann"], "late")

    expect say("ann", "USER bob") == "-ERR Already signed in"
    expect say("ann", "STAT") == "+OK 2 {2 * trace_size + 12}"
    expect say("ann", "LIST") == "+OK\r\n1 {trace_size + 5}\r\n2 {trace_size + 7}\r\n."
    expect say("ann", "LIST 2") == "+OK 2 {trace_size + 7}"

    verb = each("LIST", "UIDL", "RETR", "DELE")
    for number in ["0", "3", "18446744073709551615"] {
      expect say("ann", "{verb} {number}") == "-ERR No such message"
    }
  })
}

test "POP3 tells nobody else what Ann's mailbox holds" {
  expect told_to_others(has_secret: true) == told_to_others(has_secret: false)
}

test "a message comes back as it was sent, below a record of who sent it" {
  run_scene(sites.office, () => {
    _ = post("Cron@elsewhere.test", ["ann"], "Subject: Hi\r\n\r\n..\r\ncafé")
    sign_in("ann")
    expect say("ann", "RETR 1").lines() is [
      "+OK",
      "Return-Path: <Cron@elsewhere.test>",
      received,
      "Subject: Hi",
      "",
      "..",
      "café",
      ".",
    ] and received.starts_with("Received: from tool by corp.test; ")
    expect say("ann", "TOP 1 1").ends_with("Subject: Hi\r\n\r\n..\r\n.")
  })
}

test "a message that's stored in several chunks comes back whole" {
  run_scene(sites.office, () => {
    lines = List.filled_by(20_000, i => ".{i}")
    text = lines.join("\r\n")
    wire = lines.map(line => ".{line}").join("\r\n")
    expect post("", ["ann", "bob"], wire) == "250 2.0.0 Accepted"
    expect inbox("ann") == [text] and inbox("bob") == [text]
  })
}

test "a lone dot doesn't end RETR or TOP, wherever it falls between two chunks" {
  run_scene(sites.office, () => {
    filler = "x".repeat((64 << 10) - trace_size - 2 - each(0..6))
    expect post("", ["ann"], "\r\n{filler}\r\n..\r\n+OK") == "250 2.0.0 Accepted"
    sign_in("ann")
    expect read_lines("ann", "RETR 1")[2..] == ["", filler, ".", "+OK"]
    expect read_lines("ann", "TOP 1 2")[2..] == ["", filler, "."]
  })
}

test "whatever is sent, RETR and TOP of it or its notice end once" (
  parts: List<Fragment>,
  top: u8,
) {
  run_scene(sites.office, () => {
    fill(["cat"])
    text = "\r\n{parts.map(part => part.text).join("")}".replace("\r\n.", "\r\n..")[2..]
    expect post("ann", ["ann", "pets"], text).starts_with("250 ")
    sign_in("ann")
    for number in [1, 2] {
      lines = read_lines("ann", "RETR {number}")
      expect say("ann", "LIST {number}") == "+OK {number} {lines.sum(line => line.size + 2)}"
      header_count = (lines.find("") else lines.size) + 1
      expect read_lines("ann", "TOP {number} {top}") == lines.first_items(header_count + top)
    }
  })
}

test "a line that isn't a POP3 command closes the connection" {
  run_scene(sites.office, () => {
    connect_pop3("stranger")
    expect say("stranger", "AUTH") == "-ERR Command not implemented"
    expect say("stranger", "CAPA").contains("\r\nUIDL\r\n")
    reply = write_bytes("stranger", "HELLO\r\nCAPA\r\n", 1s)
    expect reply.bytes() == "-ERR Unknown command\r\n"
    expect reply.is_closed()
  })
}
