// Runs the real main on a simulated network, disk and clock. The tests that use this are in
// scenes/, with a file for each subject.
import time
import server/scenarios {
  checkpoint, close, connect_to, kill, power_loss, send_sigterm, set_disk_fault, start, wait,
  write_bytes,
}
import ./scenes/helpers/connections { say, send }
import ./scenes/helpers/expected { expect_ran_out, expect_report, missed_heading, undelivered }
import ./scenes/helpers/pop3 {
  clear, connect_pop3, first_stat, inbox, mark_all, only_message, read_lines, read_mailbox, sign_in,
  sizes,
}
import ./scenes/helpers/sites { Site, Waiting }
import ./scenes/helpers/smtp {
  accepted, ann, begin_message, build_report, ci, fill, post, post_sized, trace_size, waits_for,
}

with scenarios

pub const arguments =
  "--config config.json --passwords passwords --smtp 127.0.0.1:8090 --pop3 127.0.0.1:8110"

// Starts the server and runs a scene. A tested claim isn't tried on a store that has files, so each
// scene ends by checking the indexes.
pub fn run_scene(site: Site, scene: fn()) {
  scenarios.run(
    main,
    settings: arguments.words().list(),
    files: [("config.json", site.config()), ("passwords", site.passwords())],
    () => {
      if not site.begins_full.is_empty() { fill(site.begins_full) }
      scene()
      _ = stop_and_check_store()
    },
  )
}

// Runs a scene that starts the server itself, by `arguments`.
pub fn run_stopped_scene(config: Str, passwords: Str, scene: fn()) {
  files = [("config.json", config.bytes), ("passwords", passwords.bytes)]
  scenarios.run(main, autostart: false, files: files, scene)
}

// Starts a server that has stopped, with other settings.
pub fn start_with(site: Site) {
  scenarios.write_file("config.json", site.config())
  scenarios.write_file("passwords", site.passwords())
  start([])
}

pub fn stop_and_check_store() -> state.Totals {
  if scenarios.program_is_running() { kill() }
  scenarios.main_host().run_function(() => {
    with saved_state.Store = saved_state_disk.open_in(database, "data") {
      store.read_state(database.state(), saved => state.check_indexes(saved))
    }
  })
}

// ## Waiting

// Returns the code that RCPT gets for a message from Ann.
fn recipient_code(recipient: Str, parameters: Str = "") -> Text {
  connect_to("tool", 8090)
  _ = say("tool", "HELO tool\r\nMAIL FROM:<{ann}>{parameters}")
  say("tool", "RCPT TO:<{recipient}>")[..3]
}

// The heading of the mailboxes that are waited for, in a notice whose message waits for an hour.
fn waiting_heading(notice: [Text]) -> Text {
  date = notice[4].strip_prefix("Date: ") else panic("it has no Date line")
  sent = time.parse_http(date.replace("+0000", "GMT"), Clock.now()) else panic("that's no date")
  until = time.format_http(sent + 1h).replace("GMT", "+0000")
  "These mailboxes are full, and your message will wait for them until {until}:"
}

test "one notice lists the mailboxes that missed a message, and then those that it waits for" {
  run_scene(sites.long_wait, () => {
    expect post_sized(ann, ["all"], 500) == waits_for(2, full: 3)
    expect sizes("bob") == [500] and sizes("dan") == [1000]

    notice = only_message("ann")
    expect notice[3] == undelivered
    expect notice[7..14] == [
      "",
      missed_heading,
      "  cat@corp.test",
      waiting_heading(notice),
      "  dan@corp.test",
      "  eve@corp.test",
      "",
    ]
    expect notice[14..] == ["Its headers began:"] + read_mailbox("bob")[0][..3]
  })
}

test "if no mailbox missed it, the notice says only that it's delayed" {
  run_scene(sites.long_wait, () => {
    expect post_sized(ann, ["dan"], 700) == waits_for(1, full: 1)
    notice = only_message("ann")
    expect notice[3] == "Subject: Delayed mail: mailbox full"
    expect notice[7..12]
      == ["", waiting_heading(notice), "  dan@corp.test", "", "Its headers began:"]
  })
}

test "a message waits only if the mailbox's whole quota could hold it" {
  run_scene(sites.long_wait, () => {
    expect recipient_code("dan", " SIZE=903") == "250"
      and recipient_code("dan", " SIZE=904") == "552"
    expect recipient_code("cat") == "552"
    expect post_sized(ann, ["dan"], 1001) == "552 5.2.2 Mailbox full"
    expect inbox("ann") == []
  })
}

test "of several senders who want the last of `max_bytes` at once, only those that fit wait" {
  run_scene(sites.long_wait, () => {
    replies = simulate(only: [], () => tasks.map_index(3, i => {
      post("", ["dan", "eve"], "x".repeat(1000 - trace_size - 2), connection: "tool-{i}")
    }))

    expect replies.map(reply => reply[..3]).sorted() == ["250", "250", "552"]
  })
}

test "a waiting message arrives once, unchanged, when a QUIT makes room" {
  run_scene(sites.long_wait, () => {
    expect post_sized(ann, ["all"], 500) == waits_for(2, full: 3)
    expect first_stat("dan") == "+OK 1 1000"
    mark_all("dan")
    close("dan")
    expect first_stat("dan") == "+OK 1 1000"

    clear("dan")
    expect first_stat("dan") == "+OK 1 500"
    expect read_mailbox("dan") == read_mailbox("bob")
    clear("dan")
    expect inbox("dan") == [] and inbox("ann").size == 1
  })
}

test "a message that doesn't fit holds up no other, and is listed by when it was accepted" {
  run_scene(sites.long_wait, () => {
    for size in [700, 600, 200] {
      expect recipient_code("dan") == "250"
      expect post_sized(ann, ["dan"], size) == waits_for(1, full: 1)
    }

    subjects = read_mailbox("ann").map(notice => notice[3])
    expect subjects == List.filled(3, "Subject: Delayed mail: mailbox full")
    clear("dan")
    expect sizes("dan") == [700, 200]
    expect post(ann, ["dan"], "D") == "250 2.0.0 Accepted"
    sign_in("dan")
    expect say("dan", "DELE 1\r\nQUIT") == "+OK\r\n+OK Bye"
    expect sizes("dan") == [600, 200, 100]
  })
}

test "a message counts once toward `max_bytes`, until nobody waits for it" {
  run_scene(sites.long_wait, () => {
    for header in ["Subject: 1", "Subject: 2"] {
      expect post_sized(ann, ["team"], 1000, header) == waits_for(2, full: 2)
    }

    expect post(ann, ["team"], "3") == "250 2.0.0 Accepted, but 2 of the mailboxes had no room"
    notice = read_mailbox("ann")[2]
    expect notice[3] == undelivered
    expect notice[8..12] == [missed_heading, "  dan@corp.test", "  eve@corp.test", ""]

    for mailbox in ["dan", "eve"] {
      expect recipient_code("dan") == "552"
      clear(mailbox)
      expect inbox(mailbox) is [first] and first.starts_with("Subject: 1")
    }

    expect recipient_code("dan") == "250"
    for mailbox in ["dan", "eve"] {
      clear(mailbox)
      expect inbox(mailbox) is [second] and second.starts_with("Subject: 2")
      clear(mailbox)
      expect inbox(mailbox) == []
    }
  })
}

test "the server's own notices never wait" {
  run_scene(sites.long_wait, () => {
    expect post_sized("eve@corp.test", ["dan"], 300) == waits_for(1, full: 1)
    for mailbox in ["eve", "dan"] { clear(mailbox) }
    expect sizes("eve") == [] and sizes("dan") == [300]
  })
}

test "mail goes on waiting for the same mailboxes under any later config, and a start tries it" {
  run_scene(sites.long_wait, () => {
    expect post_sized(ann, ["team"], 500) == waits_for(2, full: 2)
    sent = read_mailbox("bob")
    clear("bob")
    kill()
    later = sites.long_wait.with_mailbox("dan", 1_500).with_alias("team", ["ann"])
    start_with(Site { ..later, waiting: none })
    expect first_stat("dan") == "+OK 2 1500"
    expect recipient_code("eve") == "552"
    clear("eve")
    expect read_mailbox("eve") == sent and inbox("ann").size == 1
  })
}

test "when two people make room at once, and more mail comes, each gets everything once" {
  run_scene(sites.long_wait, () => {
    _ = post_sized("", ["dan", "eve"], 500)
    for mailbox in ["dan", "eve"] { mark_all(mailbox) }
    (dans, eves, tools) = simulate(
      only: [],
      () => tasks.all(
        () => say("dan", "QUIT"),
        () => say("eve", "QUIT"),
        () => post_sized("", ["dan", "eve"], 400),
      ),
    )

    expect dans == "+OK Bye" and eves == "+OK Bye" and tools.starts_with("250")
    expect sizes("dan") == [500, 400] and sizes("eve") == [500, 400]
  })
}

test "on a full disk, a deletion still works, and brings in what waits" {
  run_scene(sites.long_wait, () => {
    _ = post_sized(ann, ["dan"], 500)
    scenarios.main_host().edit_disk(disk => { disk.free_bytes = 0 })
    expect post("", ["ann"], "late").starts_with("451 ")
    clear("dan")
    expect first_stat("dan") == "+OK 1 500"

    power_loss()
    start([])
    expect sizes("dan") == [500]
  })
}

// ## Running out of time

test "when time runs out on an idle server, the sender is told of just those still waited for" {
  run_scene(sites.brief_wait, () => {
    expect post_sized(ann, ["team"], 500) == waits_for(2, full: 2)
    clear("dan")
    wait(11s)
    [_, notice] = read_mailbox("ann") else panic("Ann should have two notices")
    expect_ran_out(notice, ["eve"])
    clear("eve")
    expect sizes("eve") == [] and sizes("dan") == [500]

    for mailbox in ["bob", "dan"] { clear(mailbox) }
    expect stop_and_check_store().chunks == 2  // Those are Ann's notices.
  })
}

test "mail that causes no notice may wait, and causes none when its time runs out" {
  run_scene(sites.brief_wait, () => {
    since = checkpoint()
    expect post_sized("", ["team"], 300) == waits_for(2, full: 2)
    expect post_sized("ci@else.test", ["team"], 300) == waits_for(2, full: 2)
    expect post_sized(ann, ["team"], 300, "From: MAILER-DAEMON@corp.test") == waits_for(2, full: 2)
    clear("dan")
    expect sizes("dan") == [300, 300, 300] and not since.was_logged("nobody got a notice")

    wait(11s)
    clear("eve")
    expect sizes("eve") == [] and sizes("ann") == [] and sizes("bob") == [300, 300, 300]
    expect since.log_lines().count(line => line.ends_with("nobody got a notice: eve")) == 3
  })
}

test "a message whose time ran out while the server was down gets one try first" {
  run_scene(sites.brief_wait, () => {
    expect post_sized(ann, ["team"], 500) == waits_for(2, full: 2)
    kill()
    wait(11s)
    start_with(sites.brief_wait.with_mailbox("dan", 1_500).without_mailbox("eve"))
    expect first_stat("dan") == "+OK 2 1500"
    [_, notice] = read_mailbox("ann") else panic("Ann should have two notices")
    expect_ran_out(notice, ["eve"])

    kill()
    start([])
    wait(11s)
    expect sizes("ann").size == 2
  })
}

test "a deadline stays as it was under a later config, and a QUIT just before it is in time" {
  run_scene(sites.long_wait, () => {
    expect post_sized(ann, ["team"], 500) == waits_for(2, full: 2)
    kill()
    waiting = Waiting { seconds: each(5, 2_592_000), max_bytes: 2_000 }
    start_with(Site { ..sites.long_wait, waiting })
    scenarios.move_clock(3590s)
    wait(5s)
    clear("dan")
    expect sizes("dan") == [500] and sizes("ann").size == 1
    wait(10s)
    expect_ran_out(read_mailbox("ann")[1], ["eve"])
  })
}

test "a QUIT brings in nothing that's past its deadline, even before the wait has been ended" {
  run_scene(sites.long_wait, () => {
    _ = post_sized(ann, ["dan"], 500)
    mark_all("dan")
    scenarios.move_clock(1h)
    expect say("dan", "QUIT") == "+OK Bye"
    wait(5s)
    expect sizes("dan") == []
    expect_ran_out(read_mailbox("ann")[1], ["dan"])
  })
}

test "the last notice goes where the sender's name leads by then, if it was local at first" {
  run_scene(sites.brief_wait.with_alias("ci", ["ann"]), () => {
    for sender in ["ci", "zed"] {
      expect post_sized(sender, ["dan"], 500) == waits_for(1, full: 1)
    }

    kill()
    start_with(sites.brief_wait.with_alias("ci", ["bob"]).with_alias("zed", ["bob"]))
    wait(11s)
    expect sizes("ann").size == 1
    notice = only_message("bob")
    expect notice[2] == "To: ci@corp.test"
  })
}

test "a last notice that finds a full mailbox doesn't wait, and is logged" {
  run_scene(sites.brief_wait, () => {
    since = checkpoint()
    _ = post_sized("eve", ["dan"], 300)
    wait(11s)
    expect since.was_logged("ran out of time, and nobody got a notice: dan")
    clear("eve")
    expect sizes("eve") == []
  })
}

test "neither notice causes another if it's sent on, and waits, and runs out of time" {
  run_scene(sites.brief_wait, () => {
    _ = post_sized(ann, ["dan"], 300)
    wait(11s)
    notices = read_mailbox("ann")
    expect notices.size == 2
    for notice in notices {
      expect post(ann, ["dan"], notice.join("\r\n")) == waits_for(1, full: 1)
    }

    wait(11s)
    expect read_mailbox("ann") == notices
  })
}

test "time runs out on a full disk too" {
  run_scene(sites.brief_wait, () => {
    _ = post_sized(ann, ["dan"], 500)
    scenarios.main_host().edit_disk(disk => { disk.free_bytes = 0 })
    expect post("", ["ann"], "late").starts_with("451 ")
    wait(10s)
    expect_ran_out(read_mailbox("ann")[1], ["dan"])
  })
}

test "so many that the store won't take them at once arrive or run out on a full disk too" {
  waiting = Waiting { seconds: 3_600, max_bytes: 20_000 }
  site = Site { ..sites.long_wait, waiting, begins_full: [] }.with_mailbox("dan", 20_000)
  run_scene(site, () => {
    fill(["dan"], 20_000)
    for _ in 0..140 {
      _ = say("tool", "MAIL FROM:<ann>\r\nRCPT TO:<dan>\r\nDATA\r\nHi\r\n.")
    }

    scenarios.main_host().edit_disk(disk => { disk.free_bytes = 0 })
    wait(each(0s, 1m))  // The store may or may not have noticed yet.
    if each(true, false) {
      clear("dan")
      expect first_stat("dan").starts_with("+OK 140 ")
    } else {
      scenarios.move_clock(1h)
      wait(5s)
      expect first_stat("ann").starts_with("+OK 280 ")
    }
  })
}

// ## Collecting

test "a mailbox opens only with its own password" {
  run_scene(sites.office, () => {
    connect_pop3("client")
    expect say("client", each("STAT", "PASS the-password-of-ann"))
      == "-ERR Send USER and PASS first"
    (user, password) = each(("ann", "the-password-of-bob"), ("ann", ""), ("zed", "guess"))
    reply = write_bytes("client", "USER {user}\r\nPASS {password}\r\nSTAT\r\n", 1s)
    expect reply.bytes() == "+OK\r\n-ERR [AUTH] Wrong name or password\r\n"
    expect reply.is_closed()
  })
}

test "a session lists its own mailbox as it was at sign-in" {
  run_scene(sites.office, () => {
    _ = post("", ["ann", "ANN@corp.test"], "one")
    _ = post("", ["bob"], "for Bob")
    _ = post("", ["bob", "ann"], "three")
    sign_in("ann")
    _ = post("", ["ann"], "late")

    expect say("ann", "USER bob") == "-ERR Already signed in"
    expect say("ann", "STAT") == "+OK 2 {2 * trace_size + 12}"
    expect say("ann", "LIST") == "+OK\r\n1 {trace_size + 5}\r\n2 {trace_size + 7}\r\n."
    expect say("ann", "LIST 2") == "+OK 2 {trace_size + 7}"

    verb = each("LIST", "UIDL", "RETR", "DELE")
    for number in ["0", "3", "18446744073709551615"] {
      expect say("ann", "{verb} {number}") == "-ERR No such message"
    }
  })
}

// Returns all that Bob and a stranger are told by POP3, less the times and ids of Bob's messages.
fn told_to_others(has_secret: Bool) -> List<Text> {
  var told = List<Text>()
  run_scene(sites.office, () => {
    if has_secret { _ = post("", ["ann"], "secret") }
    _ = post("", if has_secret { ["bob", "ann"] } else { ["bob"] }, "one")
    if has_secret { _ = post("", ["ann"], "another secret") }
    _ = post("", ["bob"], "two")

    connect_pop3("stranger")
    told.push(say("stranger", "USER ann\r\nSTAT\r\nRETR 1\r\nPASS guess"))
    sign_in("bob")
    for number in 0..=4 {
      for command in ["LIST {number}", "RETR {number}", "TOP {number} 0", "DELE {number}"] {
        told.push(say("bob", "STAT\r\nLIST\r\n{command}"))
      }
    }

    told.push(say("bob", "QUIT"))
  })

  told.flat_map(reply => reply.lines().map(line => Text(line.cut(';').0)))
}

test "POP3 tells nobody else what Ann's mailbox holds" {
  expect told_to_others(has_secret: true) == told_to_others(has_secret: false)
}

test "a message comes back as it was sent, below a record of who sent it" {
  run_scene(sites.office, () => {
    _ = post("Cron@elsewhere.test", ["ann"], "Subject: Hi\r\n\r\n..\r\ncafé")
    sign_in("ann")
    expect say("ann", "RETR 1").lines() is [
      "+OK",
      "Return-Path: <Cron@elsewhere.test>",
      received,
      "Subject: Hi",
      "",
      "..",
      "café",
      ".",
    ] and received.starts_with("Received: from tool by corp.test; ")
    expect say("ann", "TOP 1 1").ends_with("Subject: Hi\r\n\r\n..\r\n.")
  })
}

test "a message that's stored in several chunks comes back whole" {
  run_scene(sites.office, () => {
    lines = List.filled_by(20_000, i => ".{i}")
    text = lines.join("\r\n")
    wire = lines.map(line => ".{line}").join("\r\n")
    expect post("", ["ann", "bob"], wire) == "250 2.0.0 Accepted"
    expect inbox("ann") == [text] and inbox("bob") == [text]
  })
}

test "a lone dot doesn't end RETR or TOP, wherever it falls between two chunks" {
  run_scene(sites.office, () => {
    filler = "x".repeat((64 << 10) - trace_size - 2 - each(0..6))
    expect post("", ["ann"], "\r\n{filler}\r\n..\r\n+OK") == "250 2.0.0 Accepted"
    sign_in("ann")
    expect read_lines("ann", "RETR 1")[2..] == ["", filler, ".", "+OK"]
    expect read_lines("ann", "TOP 1 2")[2..] == ["", filler, "."]
  })
}

table Fragment | text: Str {
  dot          | "."
  cr           | "\r"
  lf           | "\n"
  crlf         | "\r\n"
  long_word    | "xxxxxxxxxxxxxxxxxxxxxxxxxxxxxxxxxxxxxxxxxxxxx"
}

test "whatever is sent, RETR and TOP of it or its notice end once" (
  parts: List<Fragment>,
  top: u8,
) {
  run_scene(sites.office, () => {
    fill(["cat"])
    text = "\r\n{parts.map(part => part.text).join("")}".replace("\r\n.", "\r\n..")[2..]
    expect post("ann", ["ann", "pets"], text).starts_with("250 ")
    sign_in("ann")
    for number in [1, 2] {
      lines = read_lines("ann", "RETR {number}")
      expect say("ann", "LIST {number}") == "+OK {number} {lines.sum(line => line.size + 2)}"
      header_count = (lines.find("") else lines.size) + 1
      expect read_lines("ann", "TOP {number} {top}") == lines.first_items(header_count + top)
    }
  })
}

test "a line that isn't a POP3 command closes the connection" {
  run_scene(sites.office, () => {
    connect_pop3("stranger")
    expect say("stranger", "AUTH") == "-ERR Command not implemented"
    expect say("stranger", "CAPA").contains("\r\nUIDL\r\n")
    reply = write_bytes("stranger", "HELLO\r\nCAPA\r\n", 1s)
    expect reply.bytes() == "-ERR Unknown command\r\n"
    expect reply.is_closed()
  })
}

// ## Deleting

test "QUIT removes the marked messages from that mailbox alone, for good" {
  run_scene(sites.office, () => {
    for text in ["one", "two", "six"] { _ = post("", ["ann", "bob"], text) }
    sign_in("ann")
    last_id = say("ann", "UIDL 3").trim_prefix("+OK 3 ")
    _ = post("", ["ann"], "late")

    expect say("ann", "DELE 3\r\nRSET\r\nDELE 1") == "+OK\r\n+OK\r\n+OK"
    expect say("ann", "DELE 1") == "-ERR No such message"
    expect say("ann", "RETR 1") == "-ERR No such message"
    expect say("ann", "STAT") == "+OK 2 {2 * (trace_size + 5)}"
    expect say("ann", "DELE 2\r\nUIDL") == "+OK\r\n+OK\r\n3 {last_id}\r\n."
    expect say("ann", "QUIT") == "+OK Bye"

    power_loss()
    start([])
    expect inbox("ann") == ["six", "late"]
    expect inbox("bob") == ["one", "two", "six"]
    sign_in("ann")
    expect say("ann", "UIDL 1") == "+OK 1 {last_id}"
  })
}

test "across restarts, a shared body outlasts one person's deletion, and goes with the other's" {
  run_scene(sites.team, () => {
    text = "x".repeat(199_998)
    expect post("", ["ann", "bob"], text) == "250 2.0.0 Accepted"
    send_sigterm()
    start([])
    sign_in("ann")
    expect say("ann", "DELE 1\r\nQUIT") == "+OK\r\n+OK Bye"
    expect stop_and_check_store() == state.Totals { used: [0, trace_size + 200_000, 0], chunks: 4 }

    start([])
    expect inbox("ann") == [] and inbox("bob") == [text]
    sign_in("bob")
    expect say("bob", "DELE 1\r\nQUIT") == "+OK\r\n+OK Bye"
    expect stop_and_check_store() == state.Totals { used: [0, 0, 0], chunks: 0 }
  })
}

test "mail that an earlier build saved is kept, and one person's deletion leaves the other's" {
  run_stopped_scene(sites.team.config(), sites.team.passwords(), () => {
    scenarios.main_host().run_function(() => state.save_old_mail())
    start(arguments.words().map(word => Text(word)))
    sign_in("ann")
    expect say("ann", "DELE 2\r\nQUIT") == "+OK\r\n+OK Bye"
    expect inbox("ann") == ["1", "3"] and inbox("bob") == ["1", "2", "3"]
    expect stop_and_check_store().chunks == 3
  })
}

type Ending = dropped | half_a_quit | garbage | long_line | idle | killed | stopped

test "a session that ends without QUIT loses nothing" {
  run_scene(sites.office, () => {
    _ = post("", ["ann"], "keep me")
    sign_in("ann")
    expect say("ann", "DELE 1") == "+OK"
    match each(Ending.all) {
      :dropped => close("ann")
      :half_a_quit => {
        _ = send("ann", "QUIT")
        close("ann")
      }
      :garbage => expect say("ann", "QUIET\r\nQUIT") == "-ERR Unknown command"
      :long_line => expect say("ann", "x".repeat(2_000) + "\r\nQUIT") == "-ERR Line too long"
      :idle => {
        wait(11m)
        expect say("ann", "QUIT") == ""
      }
      :killed => {
        kill()
        start([])
      }
      :stopped => {
        send_sigterm()
        start([])
      }
    }

    expect inbox("ann") == ["keep me"]
  })
}

test "of two sessions that open a mailbox at once, only one gets it" {
  run_scene(sites.office, () => {
    replies = simulate(only: [], () => tasks.map(["first", "second"], connection => {
      connect_pop3(connection)
      _ = say(connection, "USER ann")
      say(connection, "PASS the-password-of-ann")
    }))

    expect replies.sorted() == ["+OK Signed in", "-ERR [IN-USE] Another session has this mailbox"]
  })
}

// ## Slow clients

// The connections "a" and "b" take both of this address's turns for large messages, and stall.
fn hold_both_turns() {
  for connection in ["a", "b"] { begin_message("", ["ann"], "x".repeat(150_000), connection) }
}

test "senders who stall in large messages hold up no small ones, and are soon cut off" {
  run_scene(sites.office, () => {
    large = "x".repeat(150_000)
    hold_both_turns()
    expect post("", ["ann"], "small") == "250 2.0.0 Accepted"
    expect post("", ["ann"], large) == ""
    wait(1m)
    expect send("a", "") == "421 4.4.2 Timed out\r\n"
    expect send("tool", "") == "250 2.0.0 Accepted\r\n"
    expect inbox("ann") == ["small", large]
  })
}

test "a message of just 128 KiB waits for no turn, and one with a byte more does" {
  run_scene(sites.office, () => {
    (size, reply) = each((128 << 10, accepted), ((128 << 10) + 1, ""))
    hold_both_turns()
    begin_message("", ["bob"])
    expect send("tool", "{"x".repeat(size - 2)}\r\n") == ""
    expect send("tool", ".\r\n") == reply
  })
}

test "a sender who stalls in a very large message holds up only the very large ones" {
  run_scene(sites.team, () => {
    size = (2 << 20) + 1
    begin_message("", ["ann"], "x".repeat(size), connection: "a")
    expect post("", ["bob"], "x".repeat(150_000)) == "250 2.0.0 Accepted"
    begin_message("", ["ann"], "x".repeat(size), connection: "b")
    expect send("b", "\r\n.\r\n") == ""
    close("a")
    expect send("b", "") == accepted
    expect first_stat("ann") == "+OK 1 {trace_size + size + 2}"
  })
}

test "a large message that waits too long for its turn gets 421, and none of it is run" {
  run_scene(sites.office, () => {
    large = "NOOP\r\n".repeat(25_000)
    hold_both_turns()
    expect post("", ["bob"], large) == ""
    for _ in 0..6 {
      for connection in ["a", "b"] { expect send(connection, "x") == "" }
    }

    reply = write_bytes("tool", "", 1s)
    expect reply.bytes() == "421 4.3.2 Too busy, try again later\r\n" and reply.is_closed()
    expect inbox("bob") == []
  })
}

// Work takes no time here, so a wait for a turn stands in for the time that reading takes.
// slow/endless_message.py has a sender that's really never waited for.
test "a message gets ten minutes, even if more of it has always arrived" {
  run_scene(sites.office, () => {
    large = "x".repeat(150_000)
    (steps, code) = each((16, "250"), (19, "421"))
    begin_message("", ["bob"])
    for _ in 0..steps { expect write_bytes("tool", "x", 30s).bytes() == "" }

    hold_both_turns()
    expect write_bytes("tool", large, 1s).bytes() == ""
    expect write_bytes("tool", "\r\n.\r\n", 1m).bytes().starts_with(code)
    expect inbox("bob").size == if code == "250" { 1 } else { 0 }
  })
}

fn lines_about_ci(since: scenarios.Checkpoint) -> List<Text> {
  since.log_lines().filter(line => line.contains("<{ci}>"))
}

const timed_out = "421 4.4.2 Timed out\r\n"

test "a job may pause for four minutes in a small message" {
  run_scene(sites.team, () => {
    since = checkpoint()
    begin_message(ci, ["bob"], "Start\r\n")
    wait(4m)
    expect send("tool", "Done\r\n.\r\n") == accepted
    expect inbox("bob") == ["Start\r\nDone"] and lines_about_ci(since) == []
  })
}

test "a job that pauses for too long is cut off, and the log says why" {
  (size, pause, why) =
    each((5, 6m, "silent for five minutes"), (200_000, 70s, "silent for a minute"))
  run_scene(sites.team, () => {
    since = checkpoint()
    begin_message(ci, ["bob"], "{"x".repeat(size)}\r\n")
    wait(pause)
    expect send("tool", "") == timed_out and inbox("bob") == []
    expect lines_about_ci(since) is [line] and line.contains(why)
  })
}

test "the log says why a job that never gets its turn is cut off" {
  run_scene(sites.team, () => {
    since = checkpoint()
    hold_both_turns()
    begin_message(ci, ["bob"], "x".repeat(140_000))
    for _ in 0..7 {
      for connection in ["a", "b"] { expect send(connection, "x") == "" }
    }

    expect send("tool", "") == "421 4.3.2 Too busy, try again later\r\n"
    expect lines_about_ci(since) is [line] and line.contains("two minutes for its turn")
  })
}

test "the log doesn't blame a job's pace for a shutdown" {
  run_scene(sites.team, () => {
    since = checkpoint()
    hold_both_turns()
    begin_message(ci, ["bob"], "x".repeat(each(1, 140_000)))
    send_sigterm()
    expect since.exit_codes() == [0] and not since.was_logged("was cut off")
  })
}

table Piece | size: Size {
  nothing   | 0
  byte      | 1
  half      | 64 << 10
}

table Pause | time: Duration {
  brief     | 50s
  medium    | 70s
  long      | 290s
  longest   | 310s
}

type Bursts = List<(Piece, Pause)> where it.size <= 8

test "however a job pauses, it's cut off just when the limits say, with one line in the log" (
  bursts: Bursts,
  has_low_limit: Bool,
) {
  site = if has_low_limit { Site { ..sites.office, max_message_bytes: 1 } } else { sites.team }
  run_scene(site, () => {
    since = checkpoint()
    begin_message(ci, ["bob"], "")
    var size = 0, elapsed = 1s, last_heard = 0s
    for (piece, pause) in bursts {
      reply = write_bytes("tool", "x".repeat(piece.size), pause.time).bytes()
      if piece.size > 0 { last_heard = elapsed }
      size += piece.size
      elapsed += pause.time

      (allowed, silence) = if size <= 128 << 10 { (5m, "five minutes") } else { (1m, "a minute") }
      silent_at = last_heard + allowed
      if elapsed >= min(silent_at, 10m) {
        why = if silent_at < 10m { "silent for {silence}" } else { "over ten minutes" }
        expect reply == timed_out and inbox("bob") == []
        expect lines_about_ci(since) is [line] and line.contains(why)
        return
      }

      expect reply == ""
    }

    expect send("tool", "\r\n.\r\n")[..3] == if has_low_limit { "552" } else { "250" }

    // Half of a command still gets one minute, and is no message.
    expect write_bytes("tool", "NO", 50s).bytes() == ""
    expect write_bytes("tool", "", 20s).bytes() == timed_out
    expect lines_about_ci(since) == []
  })
}

// ## Faults
// Each of these runs many times, with a different fault inside `simulate`: a crash, a power loss, a
// full disk or a failed sync, at each write and sync in turn.

test "whatever fails, all copies and the notice are saved or none is, and a 250 means all" {
  run_scene(sites.office, () => {
    fill(["cat"])
    begin_message("ann", ["all", "pets"])
    reply = simulate(() => say("tool", "Hi\r\n."))

    (for_ann, for_bob) = (inbox("ann"), inbox("bob"))
    was_saved =
      for_bob == ["Hi"] and for_ann is ["Hi", notice] and notice.contains("  cat@corp.test")
    was_dropped = for_bob == [] and for_ann == []
    expect was_saved or (was_dropped and not reply.starts_with("250"))
  })
}

test "whatever fails, QUIT removes nothing that wasn't marked, and a +OK means that it's gone" {
  run_scene(sites.office, () => {
    for text in ["one", "two"] { _ = post("", ["dev"], text) }
    sign_in("ann")
    expect say("ann", "DELE 1") == "+OK"
    reply = simulate(() => say("ann", "QUIT"))

    left = inbox("ann")
    expect left == ["two"] or (left == ["one", "two"] and reply != "+OK Bye")
    expect inbox("bob") == ["one", "two"]
  })
}

test "whatever fails, a message waits for all its mailboxes or none, and a 250 means all" {
  run_scene(sites.long_wait, () => {
    begin_message("ann", ["team"])
    reply = simulate(() => say("tool", "Hi\r\n."))
    wait(1s)  // After a crash at its very end, `simulate` can return before the server is back.

    for mailbox in ["dan", "eve"] { clear(mailbox) }
    counts = ["ann", "bob", "dan", "eve"].map(mailbox => inbox(mailbox).size)
    expect counts == [1, 1, 1, 1] or (counts == [0, 0, 0, 0] and not reply.starts_with("250"))
  })
}

test "whatever fails in a QUIT, what waits arrives once, and a +OK means that it has" {
  run_scene(sites.long_wait, () => {
    _ = post_sized("", ["dan"], 500)
    mark_all("dan")
    reply = simulate(() => say("dan", "QUIT"))
    wait(1s)

    if reply == "+OK Bye" { expect first_stat("dan") == "+OK 1 500" }
    if sizes("dan") == [1000] { clear("dan") }
    expect sizes("dan") == [500]
    clear("dan")
    expect stop_and_check_store().chunks == 1  // That's Eve's.
  })
}

test "whatever fails as time runs out, the sender is told once, and the message never arrives" {
  run_scene(sites.brief_wait, () => {
    _ = post_sized(ann, ["dan"], 500)
    wait(3s)
    simulate(() => wait(3s))
    wait(5s)

    clear("dan")
    expect sizes("dan") == []
    [_, notice] = read_mailbox("ann") else panic("Ann should have two notices")
    expect_ran_out(notice, ["dan"])
  })
}

test "whatever fails, the operator is told once if a message is saved, and not if it isn't" {
  run_scene(sites.staffed, () => {
    begin_message(ci, ["all"])
    reply = simulate(() => say("tool", "{build_report}\r\n."))
    wait(1s)

    counts = ["bob", "olga", "pat"].map(mailbox => inbox(mailbox).size)
    expect counts == [1, 1, 1] or (counts == [0, 0, 0] and not reply.starts_with("250"))
  })
}

test "whatever fails as a tool's mail runs out of time, the operator is told once" {
  run_scene(sites.staffed_brief_wait, () => {
    _ = post(ci, ["away"], build_report)
    wait(3s)
    simulate(() => wait(3s))
    wait(5s)
    expect_report(only_message("olga"), ["dan"])
  })
}

test "a QUIT whose late copies can't be saved gets -ERR, and the next one brings them in" {
  run_scene(sites.long_wait, () => {
    _ = post_sized("", ["dan"], 500)
    mark_all("dan")
    set_disk_fault(:slow(1s))
    expect write_bytes("dan", "QUIT\r\n", 500ms).bytes() == ""  // The removal is syncing.
    set_disk_fault(:full)
    expect send("dan", "") == "-ERR [SYS/TEMP] Some waiting mail may not have arrived\r\n"

    set_disk_fault(:ok)
    expect sizes("dan") == [] and sizes("dan") == [500]
  })
}

test "a start whose tries can't be saved still listens, and makes them before any time runs out" {
  run_scene(sites.brief_wait, () => {
    _ = post_sized(ann, ["dan", "eve"], 500)
    kill()
    wait(11s)
    set_disk_fault(:full)
    start_with(sites.brief_wait.with_mailbox("dan", 1_500))
    expect first_stat("dan") == "+OK 1 1000"

    set_disk_fault(:ok)
    wait(5s)
    expect first_stat("dan") == "+OK 2 1500"
    expect_ran_out(read_mailbox("ann")[1], ["eve"])
  })
}

// pop3_session.tests tries every fault in such a QUIT, with smaller steps.
test "a crash between the steps of a large QUIT leaves the rest of the messages whole" {
  run_scene(sites.office, () => {
    texts = List.filled_by(260, i => "{i}")
    _ = say("tool", "HELO tool")
    for text in texts {
      _ = say("tool", "MAIL FROM:<>\r\nRCPT TO:<ann>\r\nDATA\r\n{text}\r\n.")
    }

    sign_in("ann")
    for number in 2..=texts.size { expect say("ann", "DELE {number}") == "+OK" }

    set_disk_fault(:slow(1s))
    expect write_bytes("ann", "QUIT\r\n", 500ms).bytes() == ""
    kill()
    set_disk_fault(:ok)
    start([])
    expect inbox("ann") == ["0", "257", "258", "259"]
  })
}

test "on a full disk, a sender is told to try again" {
  run_scene(sites.office, () => {
    set_disk_fault(:full)
    expect post("", ["ann"], "early") == "451 4.3.0 Can't save the message, try again later"
    set_disk_fault(:ok)
    expect post("", ["ann"], "late") == "250 2.0.0 Accepted"
    expect inbox("ann") == ["late"]
  })
}

test "on a full disk, a message can still be deleted" {
  run_scene(sites.team, () => {
    for text in ["one", "two"] { expect post("", ["ann"], text) == "250 2.0.0 Accepted" }

    // `set_disk_fault(:full)` fails every write, even once the store has given up its reserve.
    scenarios.main_host().edit_disk(disk => { disk.free_bytes = 0 })
    expect post("", ["ann"], "late").starts_with("451 ")
    sign_in("ann")
    expect say("ann", "DELE 1\r\nQUIT") == "+OK\r\n+OK Bye"

    power_loss()
    start([])
    expect inbox("ann") == ["two"]
  })
}

test "a shutdown waits for a message that's being saved" {
  run_scene(sites.office, () => {
    begin_message("", ["ann"])
    since = checkpoint()
    set_disk_fault(:slow(1s))
    (reply, _) = tasks.all(
      () => say("tool", "Hi\r\n."),
      () => {
        wait(100ms)
        send_sigterm()
      },
    )
    expect reply == "250 2.0.0 Accepted\r\n421 4.3.2 Shutting down"
    expect since.exit_codes() == [0]
  })
}

test "when two people delete a shared message at once, a third can still read it" {
  run_scene(sites.office, () => {
    _ = post("", ["all", "cat"], "Hi")
    for mailbox in ["ann", "bob"] { sign_in(mailbox) }
    replies = simulate(only: [], () => tasks.map(["ann", "bob"], mailbox => {
      _ = say(mailbox, "DELE 1")
      say(mailbox, "QUIT")
    }))

    expect replies == ["+OK Bye", "+OK Bye"]
    expect inbox("ann") == [] and inbox("bob") == [] and inbox("cat") == ["Hi"]
  })
}
