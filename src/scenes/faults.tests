// Crashes, full disks and shutdowns. A test that calls `simulate` runs many times, with a different
// fault inside it: a crash, a power loss, a full disk or a failed sync, at each write and sync in
// turn.
import tasks
import server/scenarios {
  checkpoint, kill, power_loss, send_sigterm, set_disk_fault, start, wait, write_bytes,
}
import /src/main { run_scene, start_with, stop_and_check_store }
import ./helpers/connections { say, send }
import ./helpers/expected { expect_ran_out, expect_report }
import ./helpers/pop3 {
  clear, first_stat, inbox, mark_all, only_message, read_mailbox, sign_in, sizes,
}
import ./helpers/sites
import ./helpers/smtp { ann, begin_message, build_report, ci, fill, post, post_sized }

with scenarios

test "whatever fails, all copies and the notice are saved or none is, and a 250 means all" {
  run_scene(sites.office, () => {
    fill(["cat"])
    begin_message("ann", ["all", "pets"])
    reply = simulate(() => say("tool", "Hi\r\n."))

    (for_ann, for_bob) = (inbox("ann"), inbox("bob"))
    was_saved =
      for_bob == ["Hi"] and for_ann is ["Hi", notice] and notice.contains("  cat@corp.test")
    was_dropped = for_bob == [] and for_ann == []
    expect was_saved or (was_dropped and not reply.starts_with("250"))
  })
}

test "whatever fails, QUIT removes nothing that wasn't marked, and a +OK means that it's gone" {
  run_scene(sites.office, () => {
    for text in ["one", "two"] { _ = post("", ["dev"], text) }
    sign_in("ann")
    expect say("ann", "DELE 1") == "+OK"
    reply = simulate(() => say("ann", "QUIT"))

    left = inbox("ann")
    expect left == ["two"] or (left == ["one", "two"] and reply != "+OK Bye")
    expect inbox("bob") == ["one", "two"]
  })
}

test "whatever fails, a message waits for all its mailboxes or none, and a 250 means all" {
  run_scene(sites.long_wait, () => {
    begin_message("ann", ["team"])
    reply = simulate(() => say("tool", "Hi\r\n."))
    wait(1s)  // After a crash at its very end, `simulate` can return before the server is back.

    for mailbox in ["dan", "eve"] { clear(mailbox) }
    counts = ["ann", "bob", "dan", "eve"].map(mailbox => inbox(mailbox).size)
    expect counts == [1, 1, 1, 1] or (counts == [0, 0, 0, 0] and not reply.starts_with("250"))
  })
}

test "whatever fails in a QUIT, what waits arrives once, and a +OK means that it has" {
  run_scene(sites.long_wait, () => {
    _ = post_sized("", ["dan"], 500)
    mark_all("dan")
    reply = simulate(() => say("dan", "QUIT"))
    wait(1s)

    if reply == "+OK Bye" { expect first_stat("dan") == "+OK 1 500" }
    if sizes("dan") == [1000] { clear("dan") }
    expect sizes("dan") == [500]
    clear("dan")
    expect stop_and_check_store().chunks == 1  // That's Eve's.
  })
}

test "whatever fails as time runs out, the sender is told once, and the message never arrives" {
  run_scene(sites.brief_wait, () => {
    _ = post_sized(ann, ["dan"], 500)
    wait(3s)
    simulate(() => wait(3s))
    wait(5s)

    clear("dan")
    expect sizes("dan") == []
    [_, notice] = read_mailbox("ann") else panic("Ann should have two notices")
    expect_ran_out(notice, ["dan"])
  })
}

test "whatever fails, the operator is told once if a message is saved, and not if it isn't" {
  run_scene(sites.staffed, () => {
    begin_message(ci, ["all"])
    reply = simulate(() => say("tool", "{build_report}\r\n."))
    wait(1s)

    counts = ["bob", "olga", "pat"].map(mailbox => inbox(mailbox).size)
    expect counts == [1, 1, 1] or (counts == [0, 0, 0] and not reply.starts_with("250"))
  })
}

test "whatever fails as a tool's mail runs out of time, the operator is told once" {
  run_scene(sites.staffed_brief_wait, () => {
    _ = post(ci, ["away"], build_report)
    wait(3s)
    simulate(() => wait(3s))
    wait(5s)
    expect_report(only_message("olga"), ["dan"])
  })
}

test "a QUIT whose late copies can't be saved gets -ERR, and the next one brings them in" {
  run_scene(sites.long_wait, () => {
    _ = post_sized("", ["dan"], 500)
    mark_all("dan")
    set_disk_fault(:slow(1s))
    expect write_bytes("dan", "QUIT\r\n", 500ms).bytes() == ""  // The removal is syncing.
    set_disk_fault(:full)
    expect send("dan", "") == "-ERR [SYS/TEMP] Some waiting mail may not have arrived\r\n"

    set_disk_fault(:ok)
    expect sizes("dan") == [] and sizes("dan") == [500]
  })
}

test "a start whose tries can't be saved still listens, and makes them before any time runs out" {
  run_scene(sites.brief_wait, () => {
    _ = post_sized(ann, ["dan", "eve"], 500)
    kill()
    wait(11s)
    set_disk_fault(:full)
    start_with(sites.brief_wait.with_mailbox("dan", 1_500))
    expect first_stat("dan") == "+OK 1 1000"

    set_disk_fault(:ok)
    wait(5s)
    expect first_stat("dan") == "+OK 2 1500"
    expect_ran_out(read_mailbox("ann")[1], ["eve"])
  })
}

// pop3_session.tests tries every fault in such a QUIT, with smaller steps.
test "a crash between the steps of a large QUIT leaves the rest of the messages whole" {
  run_scene(sites.office, () => {
    texts = List.filled_by(260, i => "{i}")
    _ = say("tool", "HELO tool")
    for text in texts {
      _ = say("tool", "MAIL FROM:<>\r\nRCPT TO:<ann>\r\nDATA\r\n{text}\r\n.")
    }

    sign_in("ann")
    for number in 2..=texts.size { expect say("ann", "DELE {number}") == "+OK" }

    set_disk_fault(:slow(1s))
    expect write_bytes("ann", "QUIT\r\n", 500ms).bytes() == ""
    kill()
    set_disk_fault(:ok)
    start([])
    expect inbox("ann") == ["0", "257", "258", "259"]
  })
}

test "on a full disk, a sender is told to try again" {
  run_scene(sites.office, () => {
    set_disk_fault(:full)
    expect post("", ["ann"], "early") == "451 4.3.0 Can't save the message, try again later"
    set_disk_fault(:ok)
    expect post("", ["ann"], "late") == "250 2.0.0 Accepted"
    expect inbox("ann") == ["late"]
  })
}

test "on a full disk, a message can still be deleted" {
  run_scene(sites.team, () => {
    for text in ["one", "two"] { expect post("", ["ann"], text) == "250 2.0.0 Accepted" }

    // `set_disk_fault(:full)` fails every write, even once the store has given up its reserve.
    scenarios.main_host().edit_disk(disk => { disk.free_bytes = 0 })
    expect post("", ["ann"], "late").starts_with("451 ")
    sign_in("ann")
    expect say("ann", "DELE 1\r\nQUIT") == "+OK\r\n+OK Bye"

    power_loss()
    start([])
    expect inbox("ann") == ["two"]
  })
}

test "a shutdown waits for a message that's being saved" {
  run_scene(sites.office, () => {
    begin_message("", ["ann"])
    since = checkpoint()
    set_disk_fault(:slow(1s))
    (reply, _) = tasks.all(
      () => say("tool", "Hi\r\n."),
      () => {
        wait(100ms)
        send_sigterm()
      },
    )
    expect reply == "250 2.0.0 Accepted\r\n421 4.3.2 Shutting down"
    expect since.exit_codes() == [0]
  })
}

test "when two people delete a shared message at once, a third can still read it" {
  run_scene(sites.office, () => {
    _ = post("", ["all", "cat"], "Hi")
    for mailbox in ["ann", "bob"] { sign_in(mailbox) }
    replies = simulate(only: [], () => tasks.map(["ann", "bob"], mailbox => {
      _ = say(mailbox, "DELE 1")
      say(mailbox, "QUIT")
    }))

    expect replies == ["+OK Bye", "+OK Bye"]
    expect inbox("ann") == [] and inbox("bob") == [] and inbox("cat") == ["Hi"]
  })
}
