// Where a message ends, and what becomes of its dots and bare LFs.
import server/scenarios { close, write_bytes }
import /src/main { run_scene }
import ./helpers/connections { say, send }
import ./helpers/pop3 { inbox, only_message }
import ./helpers/sites { Site }
import ./helpers/smtp { accepted, begin_message, fill, post, trace_size }

with scenarios

test "a listing that curl sends with bare LFs keeps its dots, whole or a byte at a time" {
  run_scene(sites.office, () => {
    wire = "Subject: Large files\n\n./build/a.log\n.env\n\r\n.\r\n"
    begin_message("", ["bob"])
    var replies = List<u8>()
    for piece in wire.bytes.chunks(each(wire.size, 1)) {
      replies.extend(write_bytes("tool", piece, 1s).bytes())
    }

    expect replies == accepted
    expect only_message("bob")[2..] == ["Subject: Large files", "", "./build/a.log", ".env", ""]
  })
}

test "after a bare LF, a line that begins with two dots loses one" {
  run_scene(sites.office, () => {
    begin_message("", ["bob"])
    expect send("tool", "a\n..b\n...c\n..\r\n.\r\n") == accepted
    expect only_message("bob")[2..] == ["a", ".b", "..c", "."]
  })
}

test "a single dot is dropped at the start and after CR LF, but not after a bare LF" {
  run_scene(sites.office, () => {
    begin_message("", ["bob"])
    expect send("tool", ".a\r\n.b\n.c\r\n.d\r\n.\r\n") == accepted
    expect only_message("bob")[2..] == ["a", "b", ".c", "d"]
  })
}

test "the text after a lone dot and a bare LF isn't run as a command" {
  run_scene(sites.office, () => {
    begin_message("", ["bob"])
    expect send("tool", "a\n.\nQUIT\n.\r\nb\r\n.\r\n") == accepted
    expect say("tool", "NOOP") == "250 2.0.0 OK"
    expect only_message("bob")[2..] == ["a", ".", "QUIT", ".", "b"]
  })
}

test "no text of a large message is run as a command, even if it's too large, and what follows is" {
  run_scene(sites.office, () => {
    line = "QUIT\n.\nRSET\r\n.\n"
    (count, reply) = each((8_000, accepted), (12_000, "552 5.3.4 Message too large\r\n"))
    begin_message("", ["bob"])
    expect send("tool", "{line.repeat(count)}\r\n.\r\nNOOP\r\n") == "{reply}250 2.0.0 OK\r\n"
    if reply == accepted {
      expect only_message("bob")[2..].join("\n") == line.repeat(count).replace("\r", "")
    }
  })
}

test "a message that's cut off before its end isn't saved" {
  run_scene(sites.office, () => {
    begin_message("", ["bob"])
    expect send("tool", "x".repeat(each(1, 150_000)) + each("\r\n", "\r\n.\r", "\n.\n")) == ""
    close("tool")
    expect inbox("bob") == []
  })
}

test "a dot that's kept counts toward the size limit" {
  limit = each(7, 6)
  run_scene(Site { ..sites.office, max_message_bytes: limit }, () => {
    begin_message("", ["bob"])
    reply = send("tool", "a\n.b\r\n.\r\n")
    if limit == 7 {
      expect reply == accepted and only_message("bob")[2..] == ["a", ".b"]
    } else {
      expect reply == "552 5.3.4 Message too large\r\n" and inbox("bob") == []
    }
  })
}

test "a dot that's kept counts toward a quota" {
  run_scene(sites.office, () => {
    fill(["cat"], 1_000 - (trace_size + 7))
    expect post("", ["cat"], "a\n.bc") == "552 5.2.2 Mailbox full"
    expect post("", ["cat"], "a\n.b") == "250 2.0.0 Accepted"
  })
}
