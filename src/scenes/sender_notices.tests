// When a local sender gets a notice, and that a notice causes no other.
import server/scenarios { checkpoint }
import /src/main { run_scene }
import ./helpers/connections { say }
import ./helpers/pop3 { inbox, only_message, read_mailbox, sign_in }
import ./helpers/sites
import ./helpers/smtp { fill, missed_one, post }

with scenarios

test "when an alias member's mailbox is full, the local sender gets one notice" {
  run_scene(sites.office, () => {
    fill(["cat"])
    expect post("Ann@corp.test", ["pets", "bob"], "Subject: Lunch\r\n\r\nsecret")
      .starts_with("250 ")
    expect inbox("bob") == ["Subject: Lunch\r\n\r\nsecret"]

    sign_in("ann")
    expect say("ann", "STAT").starts_with("+OK 1 ")
    notice = say("ann", "RETR 1")
    expect notice.starts_with(
      "+OK\r\nReturn-Path: <>\r\nFrom: MAILER-DAEMON@corp.test\r\nTo: ann@corp.test\r\n"
    )
    expect notice.contains("won't get it:\r\n  cat@corp.test\r\n\r\n")
    expect notice.ends_with("\r\nSubject: Lunch\r\n.")
  })
}

test "a name in quotes is the same sender or recipient as one without" {
  run_scene(sites.office, () => {
    fill(["cat"])
    expect post(`"ann"@corp.test`, ["pets", "bob"], "one").starts_with("250 ")
    expect inbox("ann") is [notice] and notice.contains("  cat@corp.test")
    expect post("", [`"Bob"@corp.test`], "two") == "250 2.0.0 Accepted"
    expect inbox("bob") == ["one", "two"]
  })
}

test "a message that reaches nobody is refused unless its sender gets a notice" {
  run_scene(sites.office, () => {
    fill(["cat"])
    for sender in ["", "cat", "zed", "void", "ann@elsewhere.test"] {
      expect post(sender, ["pets"], "Hi") == "552 5.2.2 Mailbox full"
    }

    expect inbox("ann") == []
    expect post("ann", ["pets"], "Hi").starts_with("250 ")
    expect inbox("ann").size == 1
  })
}

test "a notice that's sent on to a full mailbox, from its own return path, causes no other" {
  run_scene(sites.office, () => {
    fill(["cat"])
    expect post("ann", ["pets"], "Hi").starts_with("250 ")
    notice = only_message("ann").join("\r\n")
    path = notice.strip_prefix("Return-Path: <")?.cut('>').0 else panic("it has no Return-Path")
    expect post(path, ["pets", "bob"], notice).starts_with("250 ")
    expect inbox("bob") == [notice] and inbox("ann").size == 1
  })
}

// Python's `send_message` takes a message's sender from its From line.
test "a notice that's sent on from its From address causes no other, though that's an alias" {
  run_scene(sites.office.with_alias("mailer-daemon", ["ann"]), () => {
    fill(["cat"])
    expect post("ann", ["pets"], "Hi").starts_with("250 ")
    notice = only_message("ann")
    author = notice[1].strip_prefix("From: ") else panic("it has no From line")
    expect post(author, ["pets", "bob"], notice.join("\r\n")).starts_with("250 ")
    expect inbox("bob").size == 1 and inbox("ann").size == 1
  })
}

test "a notice that people send on under their own names causes no other" {
  run_scene(sites.team, () => {
    expect post("ann@corp.test", ["team"], "Hi") == missed_one
    notice = only_message("ann").join("\r\n")
    expect post("ann@corp.test", ["team"], notice) == missed_one
    expect inbox("bob") == ["Hi", notice] and inbox("ann").size == 1

    sent_on = read_mailbox("bob")[1].join("\r\n")
    expect post("bob@corp.test", ["pets"], sent_on) == "552 5.2.2 Mailbox full"
    expect say("tool", "NOOP") == "250 2.0.0 OK"
    expect inbox("bob").size == 2
  })
}

test "a notice's From line counts in any case, however far down the headers it is" {
  run_scene(sites.team, () => {
    text = "To: {"x".repeat(1_996)}\r\nfrom: mailer-daemon@CORP.TEST"
    expect post("ann", ["team"], text) == missed_one
    expect inbox("bob") == [text] and inbox("ann") == []
  })
}

test "a message is new mail if that line is in its body, or has a longer domain" {
  run_scene(sites.team, () => {
    expect post("ann", ["team"], "Subject: Fwd\r\n\r\nFrom: MAILER-DAEMON@corp.test") == missed_one
    expect inbox("ann").size == 1
    expect post("ann", ["team"], "From: MAILER-DAEMON@corp.test.example") == missed_one
    expect inbox("ann").size == 2
  })
}

test "a notice that finds a full mailbox is dropped and logged" {
  run_scene(sites.office, () => {
    fill(["cat"])
    since = checkpoint()
    expect post("pets", ["pets", "ann"], "Hi").starts_with("250 ")
    expect inbox("ann") == ["Hi"] and inbox("bob") == [] and inbox("cat").size == 1
    expect since.was_logged("nobody got a notice")
  })
}
