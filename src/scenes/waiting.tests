// Which mail waits for room, and how it arrives.
import tasks
import time
import server/scenarios { close, connect_to, kill, power_loss, start }
import /src/main { run_scene, start_with }
import ./helpers/connections { say }
import ./helpers/expected { missed_heading, undelivered }
import ./helpers/pop3 {
  clear, first_stat, inbox, mark_all, only_message, read_mailbox, sign_in, sizes,
}
import ./helpers/sites { Site }
import ./helpers/smtp { ann, post, post_sized, trace_size, waits_for }

with scenarios

// Returns the code that RCPT gets for a message from Ann.
fn recipient_code(recipient: Str, parameters: Str = "") -> Text {
  connect_to("tool", 8090)
  _ = say("tool", "HELO tool\r\nMAIL FROM:<{ann}>{parameters}")
  say("tool", "RCPT TO:<{recipient}>")[..3]
}

// The heading of the mailboxes that are waited for, in a notice whose message waits for an hour.
fn waiting_heading(notice: [Text]) -> Text {
  date = notice[4].strip_prefix("Date: ") else panic("it has no Date line")
  sent = time.parse_http(date.replace("+0000", "GMT"), Clock.now()) else panic("that's no date")
  until = time.format_http(sent + 1h).replace("GMT", "+0000")
  "These mailboxes are full, and your message will wait for them until {until}:"
}

test "one notice lists the mailboxes that missed a message, and then those that it waits for" {
  run_scene(sites.long_wait, () => {
    expect post_sized(ann, ["all"], 500) == waits_for(2, full: 3)
    expect sizes("bob") == [500] and sizes("dan") == [1000]

    notice = only_message("ann")
    expect notice[3] == undelivered
    expect notice[7..14] == [
      "",
      missed_heading,
      "  cat@corp.test",
      waiting_heading(notice),
      "  dan@corp.test",
      "  eve@corp.test",
      "",
    ]
    expect notice[14..] == ["Its headers began:"] + read_mailbox("bob")[0][..3]
  })
}

test "if no mailbox missed it, the notice says only that it's delayed" {
  run_scene(sites.long_wait, () => {
    expect post_sized(ann, ["dan"], 700) == waits_for(1, full: 1)
    notice = only_message("ann")
    expect notice[3] == "Subject: Delayed mail: mailbox full"
    expect notice[7..12]
      == ["", waiting_heading(notice), "  dan@corp.test", "", "Its headers began:"]
  })
}

test "a message waits only if the mailbox's whole quota could hold it" {
  run_scene(sites.long_wait, () => {
    expect recipient_code("dan", " SIZE=903") == "250"
      and recipient_code("dan", " SIZE=904") == "552"
    expect recipient_code("cat") == "552"
    expect post_sized(ann, ["dan"], 1001) == "552 5.2.2 Mailbox full"
    expect inbox("ann") == []
  })
}

test "of several senders who want the last of `max_bytes` at once, only those that fit wait" {
  run_scene(sites.long_wait, () => {
    replies = simulate(only: [], () => tasks.map_index(3, i => {
      post("", ["dan", "eve"], "x".repeat(1000 - trace_size - 2), connection: "tool-{i}")
    }))

    expect replies.map(reply => reply[..3]).sorted() == ["250", "250", "552"]
  })
}

test "a waiting message arrives once, unchanged, when a QUIT makes room" {
  run_scene(sites.long_wait, () => {
    expect post_sized(ann, ["all"], 500) == waits_for(2, full: 3)
    expect first_stat("dan") == "+OK 1 1000"
    mark_all("dan")
    close("dan")
    expect first_stat("dan") == "+OK 1 1000"

    clear("dan")
    expect first_stat("dan") == "+OK 1 500"
    expect read_mailbox("dan") == read_mailbox("bob")
    clear("dan")
    expect inbox("dan") == [] and inbox("ann").size == 1
  })
}

test "a message that doesn't fit holds up no other, and is listed by when it was accepted" {
  run_scene(sites.long_wait, () => {
    for size in [700, 600, 200] {
      expect recipient_code("dan") == "250"
      expect post_sized(ann, ["dan"], size) == waits_for(1, full: 1)
    }

    subjects = read_mailbox("ann").map(notice => notice[3])
    expect subjects == List.filled(3, "Subject: Delayed mail: mailbox full")
    clear("dan")
    expect sizes("dan") == [700, 200]
    expect post(ann, ["dan"], "D") == "250 2.0.0 Accepted"
    sign_in("dan")
    expect say("dan", "DELE 1\r\nQUIT") == "+OK\r\n+OK Bye"
    expect sizes("dan") == [600, 200, 100]
  })
}

test "a message counts once toward `max_bytes`, until nobody waits for it" {
  run_scene(sites.long_wait, () => {
    for header in ["Subject: 1", "Subject: 2"] {
      expect post_sized(ann, ["team"], 1000, header) == waits_for(2, full: 2)
    }

    expect post(ann, ["team"], "3") == "250 2.0.0 Accepted, but 2 of the mailboxes had no room"
    notice = read_mailbox("ann")[2]
    expect notice[3] == undelivered
    expect notice[8..12] == [missed_heading, "  dan@corp.test", "  eve@corp.test", ""]

    for mailbox in ["dan", "eve"] {
      expect recipient_code("dan") == "552"
      clear(mailbox)
      expect inbox(mailbox) is [first] and first.starts_with("Subject: 1")
    }

    expect recipient_code("dan") == "250"
    for mailbox in ["dan", "eve"] {
      clear(mailbox)
      expect inbox(mailbox) is [second] and second.starts_with("Subject: 2")
      clear(mailbox)
      expect inbox(mailbox) == []
    }
  })
}

test "the server's own notices never wait" {
  run_scene(sites.long_wait, () => {
    expect post_sized("eve@corp.test", ["dan"], 300) == waits_for(1, full: 1)
    for mailbox in ["eve", "dan"] { clear(mailbox) }
    expect sizes("eve") == [] and sizes("dan") == [300]
  })
}

test "mail goes on waiting for the same mailboxes under any later config, and a start tries it" {
  run_scene(sites.long_wait, () => {
    expect post_sized(ann, ["team"], 500) == waits_for(2, full: 2)
    sent = read_mailbox("bob")
    clear("bob")
    kill()
    later = sites.long_wait.with_mailbox("dan", 1_500).with_alias("team", ["ann"])
    start_with(Site { ..later, waiting: none })
    expect first_stat("dan") == "+OK 2 1500"
    expect recipient_code("eve") == "552"
    clear("eve")
    expect read_mailbox("eve") == sent and inbox("ann").size == 1
  })
}

test "when two people make room at once, and more mail comes, each gets everything once" {
  run_scene(sites.long_wait, () => {
    _ = post_sized("", ["dan", "eve"], 500)
    for mailbox in ["dan", "eve"] { mark_all(mailbox) }
    (dans, eves, tools) = simulate(
      only: [],
      () => tasks.all(
        () => say("dan", "QUIT"),
        () => say("eve", "QUIT"),
        () => post_sized("", ["dan", "eve"], 400),
      ),
    )

    expect dans == "+OK Bye" and eves == "+OK Bye" and tools.starts_with("250")
    expect sizes("dan") == [500, 400] and sizes("eve") == [500, 400]
  })
}

test "on a full disk, a deletion still works, and brings in what waits" {
  run_scene(sites.long_wait, () => {
    _ = post_sized(ann, ["dan"], 500)
    scenarios.main_host().edit_disk(disk => { disk.free_bytes = 0 })
    expect post("", ["ann"], "late").starts_with("451 ")
    clear("dan")
    expect first_stat("dan") == "+OK 1 500"

    power_loss()
    start([])
    expect sizes("dan") == [500]
  })
}
