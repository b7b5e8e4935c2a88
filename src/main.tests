// Runs the real main on a simulated network, disk and clock. The tests that use this are in
// scenes/, with a file for each subject.
import server/scenarios {
  checkpoint, close, kill, power_loss, send_sigterm, set_disk_fault, start, wait, write_bytes,
}
import ./scenes/helpers/connections { say, send }
import ./scenes/helpers/expected { expect_ran_out, expect_report }
import ./scenes/helpers/pop3 {
  clear, connect_pop3, first_stat, inbox, mark_all, only_message, read_mailbox, sign_in, sizes,
}
import ./scenes/helpers/sites { Site }
import ./scenes/helpers/smtp {
  accepted, ann, begin_message, build_report, ci, fill, post, post_sized, trace_size,
}

with scenarios

pub const arguments =
  "--config config.json --passwords passwords --smtp 127.0.0.1:8090 --pop3 127.0.0.1:8110"

// Starts the server and runs a scene. A tested claim isn't tried on a store that has files, so each
// scene ends by checking the indexes.
pub fn run_scene(site: Site, scene: fn()) {
  scenarios.run(
    main,
    settings: arguments.words().list(),
    files: [("config.json", site.config()), ("passwords", site.passwords())],
    () => {
      if not site.begins_full.is_empty() { fill(site.begins_full) }
      scene()
      _ = stop_and_check_store()
    },
  )
}

// Runs a scene that starts the server itself, by `arguments`.
pub fn run_stopped_scene(config: Str, passwords: Str, scene: fn()) {
  files = [("config.json", config.bytes), ("passwords", passwords.bytes)]
  scenarios.run(main, autostart: false, files: files, scene)
}

// Starts a server that has stopped, with other settings.
pub fn start_with(site: Site) {
  scenarios.write_file("config.json", site.config())
  scenarios.write_file("passwords", site.passwords())
  start([])
}

pub fn stop_and_check_store() -> state.Totals {
  if scenarios.program_is_running() { kill() }
  scenarios.main_host().run_function(() => {
    with saved_state.Store = saved_state_disk.open_in(database, "data") {
      store.read_state(database.state(), saved => state.check_indexes(saved))
    }
  })
}

// ## Deleting

test "QUIT removes the marked messages from that mailbox alone, for good" {
  run_scene(sites.office, () => {
    for text in ["one", "two", "six"] { _ = post("", ["ann", "bob"], text) }
    sign_in("ann")
    last_id = say("ann", "UIDL 3").trim_prefix("+OK 3 ")
    _ = post("", ["ann"], "late")

    expect say("ann", "DELE 3\r\nRSET\r\nDELE 1") == "+OK\r\n+OK\r\n+OK"
    expect say("ann", "DELE 1") == "-ERR No such message"
    expect say("ann", "RETR 1") == "-ERR No such message"
    expect say("ann", "STAT") == "+OK 2 {2 * (trace_size + 5)}"
    expect say("ann", "DELE 2\r\nUIDL") == "+OK\r\n+OK\r\n3 {last_id}\r\n."
    expect say("ann", "QUIT") == "+OK Bye"

    power_loss()
    start([])
    expect inbox("ann") == ["six", "late"]
    expect inbox("bob") == ["one", "two", "six"]
    sign_in("ann")
    expect say("ann", "UIDL 1") == "+OK 1 {last_id}"
  })
}

test "across restarts, a shared body outlasts one person's deletion, and goes with the other's" {
  run_scene(sites.team, () => {
    text = "x".repeat(199_998)
    expect post("", ["ann", "bob"], text) == "250 2.0.0 Accepted"
    send_sigterm()
    start([])
    sign_in("ann")
    expect say("ann", "DELE 1\r\nQUIT") == "+OK\r\n+OK Bye"
    expect stop_and_check_store() == state.Totals { used: [0, trace_size + 200_000, 0], chunks: 4 }

    start([])
    expect inbox("ann") == [] and inbox("bob") == [text]
    sign_in("bob")
    expect say("bob", "DELE 1\r\nQUIT") == "+OK\r\n+OK Bye"
    expect stop_and_check_store() == state.Totals { used: [0, 0, 0], chunks: 0 }
  })
}

test "mail that an earlier build saved is kept, and one person's deletion leaves the other's" {
  run_stopped_scene(sites.team.config(), sites.team.passwords(), () => {
    scenarios.main_host().run_function(() => state.save_old_mail())
    start(arguments.words().map(word => Text(word)))
    sign_in("ann")
    expect say("ann", "DELE 2\r\nQUIT") == "+OK\r\n+OK Bye"
    expect inbox("ann") == ["1", "3"] and inbox("bob") == ["1", "2", "3"]
    expect stop_and_check_store().chunks == 3
  })
}

type Ending = dropped | half_a_quit | garbage | long_line | idle | killed | stopped

test "a session that ends without QUIT loses nothing" {
  run_scene(sites.office, () => {
    _ = post("", ["ann"], "keep me")
    sign_in("ann")
    expect say("ann", "DELE 1") == "+OK"
    match each(Ending.all) {
      :dropped => close("ann")
      :half_a_quit => {
        _ = send("ann", "QUIT")
        close("ann")
      }
      :garbage => expect say("ann", "QUIET\r\nQUIT") == "-ERR Unknown command"
      :long_line => expect say("ann", "x".repeat(2_000) + "\r\nQUIT") == "-ERR Line too long"
      :idle => {
        wait(11m)
        expect say("ann", "QUIT") == ""
      }
      :killed => {
        kill()
        start([])
      }
      :stopped => {
        send_sigterm()
        start([])
      }
    }

    expect inbox("ann") == ["keep me"]
  })
}

test "of two sessions that open a mailbox at once, only one gets it" {
  run_scene(sites.office, () => {
    replies = simulate(only: [], () => tasks.map(["first", "second"], connection => {
      connect_pop3(connection)
      _ = say(connection, "USER ann")
      say(connection, "PASS the-password-of-ann")
    }))

    expect replies.sorted() == ["+OK Signed in", "-ERR [IN-USE] Another session has this mailbox"]
  })
}

// ## Slow clients

// The connections "a" and "b" take both of this address's turns for large messages, and stall.
fn hold_both_turns() {
  for connection in ["a", "b"] { begin_message("", ["ann"], "x".repeat(150_000), connection) }
}

test "senders who stall in large messages hold up no small ones, and are soon cut off" {
  run_scene(sites.office, () => {
    large = "x".repeat(150_000)
    hold_both_turns()
    expect post("", ["ann"], "small") == "250 2.0.0 Accepted"
    expect post("", ["ann"], large) == ""
    wait(1m)
    expect send("a", "") == "421 4.4.2 Timed out\r\n"
    expect send("tool", "") == "250 2.0.0 Accepted\r\n"
    expect inbox("ann") == ["small", large]
  })
}

test "a message of just 128 KiB waits for no turn, and one with a byte more does" {
  run_scene(sites.office, () => {
    (size, reply) = each((128 << 10, accepted), ((128 << 10) + 1, ""))
    hold_both_turns()
    begin_message("", ["bob"])
    expect send("tool", "{"x".repeat(size - 2)}\r\n") == ""
    expect send("tool", ".\r\n") == reply
  })
}

test "a sender who stalls in a very large message holds up only the very large ones" {
  run_scene(sites.team, () => {
    size = (2 << 20) + 1
    begin_message("", ["ann"], "x".repeat(size), connection: "a")
    expect post("", ["bob"], "x".repeat(150_000)) == "250 2.0.0 Accepted"
    begin_message("", ["ann"], "x".repeat(size), connection: "b")
    expect send("b", "\r\n.\r\n") == ""
    close("a")
    expect send("b", "") == accepted
    expect first_stat("ann") == "+OK 1 {trace_size + size + 2}"
  })
}

test "a large message that waits too long for its turn gets 421, and none of it is run" {
  run_scene(sites.office, () => {
    large = "NOOP\r\n".repeat(25_000)
    hold_both_turns()
    expect post("", ["bob"], large) == ""
    for _ in 0..6 {
      for connection in ["a", "b"] { expect send(connection, "x") == "" }
    }

    reply = write_bytes("tool", "", 1s)
    expect reply.bytes() == "421 4.3.2 Too busy, try again later\r\n" and reply.is_closed()
    expect inbox("bob") == []
  })
}

// Work takes no time here, so a wait for a turn stands in for the time that reading takes.
// slow/endless_message.py has a sender that's really never waited for.
test "a message gets ten minutes, even if more of it has always arrived" {
  run_scene(sites.office, () => {
    large = "x".repeat(150_000)
    (steps, code) = each((16, "250"), (19, "421"))
    begin_message("", ["bob"])
    for _ in 0..steps { expect write_bytes("tool", "x", 30s).bytes() == "" }

    hold_both_turns()
    expect write_bytes("tool", large, 1s).bytes() == ""
    expect write_bytes("tool", "\r\n.\r\n", 1m).bytes().starts_with(code)
    expect inbox("bob").size == if code == "250" { 1 } else { 0 }
  })
}

fn lines_about_ci(since: scenarios.Checkpoint) -> List<Text> {
  since.log_lines().filter(line => line.contains("<{ci}>"))
}

const timed_out = "421 4.4.2 Timed out\r\n"

test "a job may pause for four minutes in a small message" {
  run_scene(sites.team, () => {
    since = checkpoint()
    begin_message(ci, ["bob"], "Start\r\n")
    wait(4m)
    expect send("tool", "Done\r\n.\r\n") == accepted
    expect inbox("bob") == ["Start\r\nDone"] and lines_about_ci(since) == []
  })
}

test "a job that pauses for too long is cut off, and the log says why" {
  (size, pause, why) =
    each((5, 6m, "silent for five minutes"), (200_000, 70s, "silent for a minute"))
  run_scene(sites.team, () => {
    since = checkpoint()
    begin_message(ci, ["bob"], "{"x".repeat(size)}\r\n")
    wait(pause)
    expect send("tool", "") == timed_out and inbox("bob") == []
    expect lines_about_ci(since) is [line] and line.contains(why)
  })
}

test "the log says why a job that never gets its turn is cut off" {
  run_scene(sites.team, () => {
    since = checkpoint()
    hold_both_turns()
    begin_message(ci, ["bob"], "x".repeat(140_000))
    for _ in 0..7 {
      for connection in ["a", "b"] { expect send(connection, "x") == "" }
    }

    expect send("tool", "") == "421 4.3.2 Too busy, try again later\r\n"
    expect lines_about_ci(since) is [line] and line.contains("two minutes for its turn")
  })
}

test "the log doesn't blame a job's pace for a shutdown" {
  run_scene(sites.team, () => {
    since = checkpoint()
    hold_both_turns()
    begin_message(ci, ["bob"], "x".repeat(each(1, 140_000)))
    send_sigterm()
    expect since.exit_codes() == [0] and not since.was_logged("was cut off")
  })
}

table Piece | size: Size {
  nothing   | 0
  byte      | 1
  half      | 64 << 10
}

table Pause | time: Duration {
  brief     | 50s
  medium    | 70s
  long      | 290s
  longest   | 310s
}

type Bursts = List<(Piece, Pause)> where it.size <= 8

test "however a job pauses, it's cut off just when the limits say, with one line in the log" (
  bursts: Bursts,
  has_low_limit: Bool,
) {
  site = if has_low_limit { Site { ..sites.office, max_message_bytes: 1 } } else { sites.team }
  run_scene(site, () => {
    since = checkpoint()
    begin_message(ci, ["bob"], "")
    var size = 0, elapsed = 1s, last_heard = 0s
    for (piece, pause) in bursts {
      reply = write_bytes("tool", "x".repeat(piece.size), pause.time).bytes()
      if piece.size > 0 { last_heard = elapsed }
      size += piece.size
      elapsed += pause.time

      (allowed, silence) = if size <= 128 << 10 { (5m, "five minutes") } else { (1m, "a minute") }
      silent_at = last_heard + allowed
      if elapsed >= min(silent_at, 10m) {
        why = if silent_at < 10m { "silent for {silence}" } else { "over ten minutes" }
        expect reply == timed_out and inbox("bob") == []
        expect lines_about_ci(since) is [line] and line.contains(why)
        return
      }

      expect reply == ""
    }

    expect send("tool", "\r\n.\r\n")[..3] == if has_low_limit { "552" } else { "250" }

    // Half of a command still gets one minute, and is no message.
    expect write_bytes("tool", "NO", 50s).bytes() == ""
    expect write_bytes("tool", "", 20s).bytes() == timed_out
    expect lines_about_ci(since) == []
  })
}

// ## Faults
// Each of these runs many times, with a different fault inside `simulate`: a crash, a power loss, a
// full disk or a failed sync, at each write and sync in turn.

test "whatever fails, all copies and the notice are saved or none is, and a 250 means all" {
  run_scene(sites.office, () => {
    fill(["cat"])
    begin_message("ann", ["all", "pets"])
    reply = simulate(() => say("tool", "Hi\r\n."))

    (for_ann, for_bob) = (inbox("ann"), inbox("bob"))
    was_saved =
      for_bob == ["Hi"] and for_ann is ["Hi", notice] and notice.contains("  cat@corp.test")
    was_dropped = for_bob == [] and for_ann == []
    expect was_saved or (was_dropped and not reply.starts_with("250"))
  })
}

test "whatever fails, QUIT removes nothing that wasn't marked, and a +OK means that it's gone" {
  run_scene(sites.office, () => {
    for text in ["one", "two"] { _ = post("", ["dev"], text) }
    sign_in("ann")
    expect say("ann", "DELE 1") == "+OK"
    reply = simulate(() => say("ann", "QUIT"))

    left = inbox("ann")
    expect left == ["two"] or (left == ["one", "two"] and reply != "+OK Bye")
    expect inbox("bob") == ["one", "two"]
  })
}

test "whatever fails, a message waits for all its mailboxes or none, and a 250 means all" {
  run_scene(sites.long_wait, () => {
    begin_message("ann", ["team"])
    reply = simulate(() => say("tool", "Hi\r\n."))
    wait(1s)  // After a crash at its very end, `simulate` can return before the server is back.

    for mailbox in ["dan", "eve"] { clear(mailbox) }
    counts = ["ann", "bob", "dan", "eve"].map(mailbox => inbox(mailbox).size)
    expect counts == [1, 1, 1, 1] or (counts == [0, 0, 0, 0] and not reply.starts_with("250"))
  })
}

test "whatever fails in a QUIT, what waits arrives once, and a +OK means that it has" {
  run_scene(sites.long_wait, () => {
    _ = post_sized("", ["dan"], 500)
    mark_all("dan")
    reply = simulate(() => say("dan", "QUIT"))
    wait(1s)

    if reply == "+OK Bye" { expect first_stat("dan") == "+OK 1 500" }
    if sizes("dan") == [1000] { clear("dan") }
    expect sizes("dan") == [500]
    clear("dan")
    expect stop_and_check_store().chunks == 1  // That's Eve's.
  })
}

test "whatever fails as time runs out, the sender is told once, and the message never arrives" {
  run_scene(sites.brief_wait, () => {
    _ = post_sized(ann, ["dan"], 500)
    wait(3s)
    simulate(() => wait(3s))
    wait(5s)

    clear("dan")
    expect sizes("dan") == []
    [_, notice] = read_mailbox("ann") else panic("Ann should have two notices")
    expect_ran_out(notice, ["dan"])
  })
}

test "whatever fails, the operator is told once if a message is saved, and not if it isn't" {
  run_scene(sites.staffed, () => {
    begin_message(ci, ["all"])
    reply = simulate(() => say("tool", "{build_report}\r\n."))
    wait(1s)

    counts = ["bob", "olga", "pat"].map(mailbox => inbox(mailbox).size)
    expect counts == [1, 1, 1] or (counts == [0, 0, 0] and not reply.starts_with("250"))
  })
}

test "whatever fails as a tool's mail runs out of time, the operator is told once" {
  run_scene(sites.staffed_brief_wait, () => {
    _ = post(ci, ["away"], build_report)
    wait(3s)
    simulate(() => wait(3s))
    wait(5s)
    expect_report(only_message("olga"), ["dan"])
  })
}

test "a QUIT whose late copies can't be saved gets -ERR, and the next one brings them in" {
  run_scene(sites.long_wait, () => {
    _ = post_sized("", ["dan"], 500)
    mark_all("dan")
    set_disk_fault(:slow(1s))
    expect write_bytes("dan", "QUIT\r\n", 500ms).bytes() == ""  // The removal is syncing.
    set_disk_fault(:full)
    expect send("dan", "") == "-ERR [SYS/TEMP] Some waiting mail may not have arrived\r\n"

    set_disk_fault(:ok)
    expect sizes("dan") == [] and sizes("dan") == [500]
  })
}

test "a start whose tries can't be saved still listens, and makes them before any time runs out" {
  run_scene(sites.brief_wait, () => {
    _ = post_sized(ann, ["dan", "eve"], 500)
    kill()
    wait(11s)
    set_disk_fault(:full)
    start_with(sites.brief_wait.with_mailbox("dan", 1_500))
    expect first_stat("dan") == "+OK 1 1000"

    set_disk_fault(:ok)
    wait(5s)
    expect first_stat("dan") == "+OK 2 1500"
    expect_ran_out(read_mailbox("ann")[1], ["eve"])
  })
}

// pop3_session.tests tries every fault in such a QUIT, with smaller steps.
test "a crash between the steps of a large QUIT leaves the rest of the messages whole" {
  run_scene(sites.office, () => {
    texts = List.filled_by(260, i => "{i}")
    _ = say("tool", "HELO tool")
    for text in texts {
      _ = say("tool", "MAIL FROM:<>\r\nRCPT TO:<ann>\r\nDATA\r\n{text}\r\n.")
    }

    sign_in("ann")
    for number in 2..=texts.size { expect say("ann", "DELE {number}") == "+OK" }

    set_disk_fault(:slow(1s))
    expect write_bytes("ann", "QUIT\r\n", 500ms).bytes() == ""
    kill()
    set_disk_fault(:ok)
    start([])
    expect inbox("ann") == ["0", "257", "258", "259"]
  })
}

test "on a full disk, a sender is told to try again" {
  run_scene(sites.office, () => {
    set_disk_fault(:full)
    expect post("", ["ann"], "early") == "451 4.3.0 Can't save the message, try again later"
    set_disk_fault(:ok)
    expect post("", ["ann"], "late") == "250 2.0.0 Accepted"
    expect inbox("ann") == ["late"]
  })
}

test "on a full disk, a message can still be deleted" {
  run_scene(sites.team, () => {
    for text in ["one", "two"] { expect post("", ["ann"], text) == "250 2.0.0 Accepted" }

    // `set_disk_fault(:full)` fails every write, even once the store has given up its reserve.
    scenarios.main_host().edit_disk(disk => { disk.free_bytes = 0 })
    expect post("", ["ann"], "late").starts_with("451 ")
    sign_in("ann")
    expect say("ann", "DELE 1\r\nQUIT") == "+OK\r\n+OK Bye"

    power_loss()
    start([])
    expect inbox("ann") == ["two"]
  })
}

test "a shutdown waits for a message that's being saved" {
  run_scene(sites.office, () => {
    begin_message("", ["ann"])
    since = checkpoint()
    set_disk_fault(:slow(1s))
    (reply, _) = tasks.all(
      () => say("tool", "Hi\r\n."),
      () => {
        wait(100ms)
        send_sigterm()
      },
    )
    expect reply == "250 2.0.0 Accepted\r\n421 4.3.2 Shutting down"
    expect since.exit_codes() == [0]
  })
}

test "when two people delete a shared message at once, a third can still read it" {
  run_scene(sites.office, () => {
    _ = post("", ["all", "cat"], "Hi")
    for mailbox in ["ann", "bob"] { sign_in(mailbox) }
    replies = simulate(only: [], () => tasks.map(["ann", "bob"], mailbox => {
      _ = say(mailbox, "DELE 1")
      say(mailbox, "QUIT")
    }))

    expect replies == ["+OK Bye", "+OK Bye"]
    expect inbox("ann") == [] and inbox("bob") == [] and inbox("cat") == ["Hi"]
  })
}
