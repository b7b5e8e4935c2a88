// The commands of SMTP, and who gets a message.
import server/scenarios { power_loss, start, write_bytes }
import /src/main { run_scene }
import ./helpers/connections { say, send }
import ./helpers/pop3 { inbox, only_message }
import ./helpers/sites { Site }
import ./helpers/smtp { ci, fill, post }

with scenarios

// What RCPT gets for each address while Cat's mailbox is full, and who then gets the message.
table Recipient | address: Str         | code: Str | reaches: List<Text> {
  ann           | "ann"                | "250"     | ["ann"]
  bob           | "Bob@corp.test"      | "250"     | ["bob"]
  alias         | "ops"                | "250"     | ["ann", "bob"]
  full          | "cat"                | "552"     | []
  unknown       | "zed"                | "550"     | []
  foreign       | "ann@elsewhere.test" | "550"     | []
}

// `begin` is a MAIL and then a RCPT, so that most runs get as far as a message.
type Step = begin(Recipient) | recipient(Recipient) | message | large_message | reset | hello
type Steps = List<Step> where it.size <= 16

test "an accepted message survives a power failure" {
  run_scene(sites.office, () => {
    expect send("tool", "") == "220 corp.test ESMTP ready\r\n"
    expect say("tool", "EHLO tool").starts_with("250-corp.test\r\n250-SIZE 200000\r\n")
    expect say("tool", "MAIL FROM:<>") == "250 2.1.0 OK"
    expect say("tool", "RCPT TO:<ann>") == "250 2.1.5 OK"
    expect say("tool", "DATA").starts_with("354 ")
    expect say("tool", "Hello\r\n.") == "250 2.0.0 Accepted"

    power_loss()
    start([])
    expect inbox("ann") == ["Hello"]
  })
}

test "SMTP commands have to come in order" {
  run_scene(sites.office, () => {
    _ = send("tool", "")
    expect say("tool", "MAIL FROM:<>") == "503 5.5.1 Send HELO or EHLO first"
    expect say("tool", "HELO tool") == "250 corp.test"
    expect say("tool", "RCPT TO:<ann>") == "503 5.5.1 Send MAIL first"
    expect say("tool", "MAIL FROM:<>") == "250 2.1.0 OK"
    expect say("tool", "MAIL FROM:<>") == "503 5.5.1 A message has already begun"
    expect say("tool", "DATA") == "554 5.5.1 No valid recipients"

    _ = say("tool", "HELO tool\r\nMAIL FROM:<>")  // That closed the connection, so this is another.
    expect say("tool", "RCPT TO:<ann>") == "250 2.1.5 OK"
    expect say("tool", each("RSET", "HELO again")).starts_with("250 ")
    expect say("tool", "DATA") == "503 5.5.1 Send MAIL first"
    expect write_bytes("tool", "QUIT\r\n", 1s).is_closed()
  })
}

test "a client may greet with a file's name, or with any other bytes" {
  run_scene(sites.office, () => {
    names: List<(List<u8>, Text)> = [
      ("my report.txt", "my_report.txt"),
      ("about HTTP/1.1", "about_HTTP/1.1"),
      ("résumé.txt", "r__sum__.txt"),
      ("a\rb", "a_b"),
      (['a', 0xFF, 'b'], "a_b"),
      (List.filled(255, u8(0xFF)), "_".repeat(255)),
    ]
    (name, shown) = each(names)
    _ = send("tool", "")
    expect write_bytes("tool", concat(["EHLO ", name, "\r\n"]), 1s).bytes().starts_with("250")
    _ = say("tool", "MAIL FROM:<>\r\nRCPT TO:<ann>\r\nDATA\r\nHi\r\n.")
    expect only_message("ann")[1].starts_with("Received: from {shown} by corp.test;")
  })
}

test "a greeting whose name is empty or too long is refused" {
  run_scene(sites.office, () => {
    _ = send("tool", "")
    for line in ["EHLO", "HELO  \t", "EHLO {"x".repeat(256)}"] {
      expect say("tool", line) == "501 5.5.4 Bad arguments"
    }
  })
}

test "only this domain's mailboxes are accepted" {
  run_scene(sites.office, () => {
    _ = say("tool", "HELO tool\r\nMAIL FROM:<cron@elsewhere.test>")
    expect say("tool", "RCPT TO:<ANN@Corp.Test>") == "250 2.1.5 OK"
    expect say("tool", "RCPT TO:<ann@elsewhere.test>") == "550 5.7.1 Only local mail is accepted"
    expect say("tool", "RCPT TO:<zed@corp.test>") == "550 5.1.1 No such mailbox"
    expect say("tool", "RCPT TO:<void>") == "550 5.2.4 That alias leads to no mailbox"
    expect say("tool", "RCPT ann") == "501 5.5.4 Bad arguments"
  })
}

test "a person who's reached through several aliases and a loop gets one copy" {
  run_scene(sites.office, () => {
    expect post("", ["all", "bob", "Ops@corp.test"], "Hi") == "250 2.0.0 Accepted"
    expect inbox("ann") == ["Hi"] and inbox("bob") == ["Hi"] and inbox("cat") == []
  })
}

test "in any session, each message goes to just the recipients that got 250 for it" (steps: Steps) {
  run_scene(Site { ..sites.office, max_message_bytes: 1_000 }, () => {
    fill(["cat"])
    var readers: Set<Text>? = none, copies = List<(Text, Text)>()
    for at, step in steps + [:message] {
      if step is :begin(_) {
        expect say("tool", "MAIL FROM:<>")[..3] == if readers is none { "250" } else { "503" }
        if readers is none { readers = Set<Text>() }
      }

      match step {
        :begin(to) | :recipient(to) => {
          code = say("tool", "RCPT TO:<{to.address}>")[..3]
          expect code == if readers is none { "503" } else { to.code }
          if edit readers is some(names) { names.extend(to.reaches) }
        }
        :message | :large_message => {
          is_ready = readers?.is_empty() == false
          reply = write_bytes("tool", "DATA\r\n", 10s)
          expect reply.bytes().starts_with("354") == is_ready and reply.is_closed() != is_ready
          if not is_ready {
            _ = say("tool", "HELO tool")
            readers = none
            continue
          }

          names = readers.take() else panic("it's ready")
          if step is :message {
            expect say("tool", "{at}\r\n.") == "250 2.0.0 Accepted"
            for name in names { copies.push((name, "{at}")) }
          } else {
            expect say("tool", "x".repeat(1000) + "\r\n.") == "552 5.3.4 Message too large"
          }
        }
        :reset | :hello => {
          expect say("tool", if step is :reset { "RSET" } else { "HELO tool" }).starts_with("250")
          readers = none
        }
      }
    }

    for name in ["ann", "bob"] {
      expect inbox(name) == copies.filter(held => held.0 == name).map(held => held.1)
    }
  })
}

test "a message over the size limit is refused, and the session goes on" {
  run_scene(sites.office, () => {
    _ = say("tool", "HELO tool")
    expect say("tool", "MAIL FROM:<> SIZE=200001") == "552 5.3.4 Message too large"
    _ = say("tool", "MAIL FROM:<> SIZE=200000\r\nRCPT TO:<ann>\r\nDATA")
    expect say("tool", "x".repeat(199_999) + "\r\n.") == "552 5.3.4 Message too large"
    _ = say("tool", "MAIL FROM:<>\r\nRCPT TO:<ann>\r\nDATA")
    expect say("tool", "x".repeat(199_998) + "\r\n.") == "250 2.0.0 Accepted"
  })
}

test "VRFY and EXPN tell nothing of who is here, and leave a message's recipients alone" {
  run_scene(sites.office, () => {
    _ = say("tool", "HELO tool\r\nMAIL FROM:<{ci}>\r\nRCPT TO:<bob@corp.test>")
    for name in ["ann", "nobody"] {
      expect say("tool", "VRFY {name}") == "252 2.0.0 Try RCPT instead"
    }

    expect say("tool", "EXPN dev") == "502 5.5.1 Command not implemented"
    expect say("tool", "DATA").starts_with("354 ")
    expect say("tool", "Hi\r\n.") == "250 2.0.0 Accepted"
    expect inbox("bob") == ["Hi"] and inbox("ann") == []
  })
}

test "a command may be 1,000 bytes long, and a longer one closes the connection" {
  run_scene(sites.office, () => {
    _ = say("tool", "HELO tool")
    longest = "NOOP {"x".repeat(995)}"
    expect say("tool", longest) == "250 2.0.0 OK"
    reply = write_bytes("tool", "{longest}x\r\nNOOP\r\n", 1s)
    expect reply.bytes() == "500 5.5.2 Line too long\r\n" and reply.is_closed()
  })
}

test "a line that isn't a command closes the connection, and the lines after it aren't run" {
  run_scene(sites.office, () => {
    reply = write_bytes("stranger", "{each("HELLO", "POST / HTTP/1.1")}\r\nNOOP\r\n", 1s)
    expect reply.bytes() == "220 corp.test ESMTP ready\r\n500 5.5.2 Unknown command\r\n"
    expect reply.is_closed()
  })
}
