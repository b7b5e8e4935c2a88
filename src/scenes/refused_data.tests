// Text that follows a refused DATA is never run as commands.
import server/scenarios { wait, write_bytes }
import /src/main { run_scene }
import ./helpers/connections { say }
import ./helpers/pop3 { inbox }
import ./helpers/sites
import ./helpers/smtp { fill }

with scenarios

table Line | text: Str {
  hello    | "HELO tool"
  mail     | "MAIL FROM:<>"
  for_bob  | "RCPT TO:<bob>"
  for_zed  | "RCPT TO:<zed>"
  reset    | "RSET"
}

type Lines = List<Line> where it.size <= 6

test "the text of a script that doesn't wait for 354 isn't run when its mailbox is full" {
  run_scene(sites.office, () => {
    fill(["cat"])
    _ = say("tool", "MAIL FROM:<ann>\r\nRCPT TO:<cat>\r\nDATA\r\nRCPT TO:<bob>\nDATA\nsecret\r\n.")
    expect inbox("bob") == []
  })
}

test "the text of a script that ignores a refused DATA isn't run, though it comes later" {
  run_scene(sites.team, () => {
    _ = say("tool", "HELO tool")
    expect say("tool", "MAIL FROM:<ann>") == "250 2.1.0 OK"
    expect say("tool", "RCPT TO:<cat>") == "552 5.2.2 Mailbox full"
    _ = write_bytes("tool", "DATA\r\n", 0s)
    wait(each(10ms, 1s))
    reply = write_bytes("tool", "RCPT TO:<bob>\r\nDATA\r\nsecret\r\n.\r\n", 1s)
    expect inbox("bob") == []
    expect reply.bytes() == "554 5.5.1 No valid recipients\r\n" and reply.is_closed()
  })
}

test "DATA before MAIL, or with an argument, closes the connection" {
  run_scene(sites.team, () => {
    (line, refusal) =
      each(("DATA", "503 5.5.1 Send MAIL first"), ("DATA x", "501 5.5.4 Bad arguments"))
    _ = say("tool", "HELO tool")
    reply = write_bytes("tool", "NOOP\r\n{line}\r\n", 1s)
    expect reply.bytes() == "250 2.0.0 OK\r\n{refusal}\r\n" and reply.is_closed()
  })
}

test "a client that sends RSET after a refused RCPT can go on to another message" {
  run_scene(sites.team, () => {
    expect say("tool", "HELO tool\r\nMAIL FROM:<ann>\r\nRCPT TO:<cat>").ends_with("Mailbox full")
    expect say("tool", "RSET") == "250 2.0.0 OK"
    _ = say("tool", "MAIL FROM:<ann>\r\nRCPT TO:<bob>\r\nDATA")
    expect say("tool", "Hi\r\n.") == "250 2.0.0 Accepted"
    expect inbox("bob") == ["Hi"]
  })
}

test "after any commands, text that's sent along with DATA gets no replies of its own" (
  commands: Lines,
  text: Lines,
) {
  run_scene(sites.office, () => {
    _ = say("tool", "HELO tool")
    for command in commands { _ = say("tool", command.text) }
    replies = say("tool", "DATA\r\n{text.map(line => line.text).join("\r\n")}\r\n.")
    expect replies.lines().map(reply => reply[..3]) is ["354", "250"] | ["503"] | ["554"]
  })
}

test "after any commands, any DATA gets 354 or is the last line that's answered" (
  commands: Lines,
  is_lower_case: Bool,
  rest: List<u8>,
) {
  run_scene(sites.office, () => {
    _ = say("tool", "HELO tool")
    wire = concat([
      commands.map(command => "{command.text}\r\n").join(""),
      if is_lower_case { "data" } else { "DATA" },
      each("", " "),
      rest.filter(byte => byte != '\n'),
      "\r\n",
    ])
    _ = write_bytes("tool", wire, 0s)
    wait(1s)
    reply = write_bytes("tool", "NOOP\r\n.\r\n", 1s)
    codes = reply.bytes().utf8_lossy().lines().map(line => Text(line[..3]))
    if reply.is_closed() {
      expect codes[commands.size..] is ["500" | "501" | "503" | "554"]
    } else {
      expect codes[commands.size..] == ["354", "250"]
    }
  })
}
