// What happens to waiting mail whose time runs out.
import server/scenarios { checkpoint, kill, start, wait }
import /src/main { run_scene, start_with, stop_and_check_store }
import ./helpers/connections { say }
import ./helpers/expected { expect_ran_out }
import ./helpers/pop3 { clear, first_stat, mark_all, only_message, read_mailbox, sizes }
import ./helpers/sites { Site, Waiting }
import ./helpers/smtp { ann, fill, post, post_sized, waits_for }

with scenarios

test "when time runs out on an idle server, the sender is told of just those still waited for" {
  run_scene(sites.brief_wait, () => {
    expect post_sized(ann, ["team"], 500) == waits_for(2, full: 2)
    clear("dan")
    wait(11s)
    [_, notice] = read_mailbox("ann") else panic("Ann should have two notices")
    expect_ran_out(notice, ["eve"])
    clear("eve")
    expect sizes("eve") == [] and sizes("dan") == [500]

    for mailbox in ["bob", "dan"] { clear(mailbox) }
    expect stop_and_check_store().chunks == 2  // Those are Ann's notices.
  })
}

test "mail that causes no notice may wait, and causes none when its time runs out" {
  run_scene(sites.brief_wait, () => {
    since = checkpoint()
    expect post_sized("", ["team"], 300) == waits_for(2, full: 2)
    expect post_sized("ci@else.test", ["team"], 300) == waits_for(2, full: 2)
    expect post_sized(ann, ["team"], 300, "From: MAILER-DAEMON@corp.test") == waits_for(2, full: 2)
    clear("dan")
    expect sizes("dan") == [300, 300, 300] and not since.was_logged("nobody got a notice")

    wait(11s)
    clear("eve")
    expect sizes("eve") == [] and sizes("ann") == [] and sizes("bob") == [300, 300, 300]
    expect since.log_lines().count(line => line.ends_with("nobody got a notice: eve")) == 3
  })
}

test "a message whose time ran out while the server was down gets one try first" {
  run_scene(sites.brief_wait, () => {
    expect post_sized(ann, ["team"], 500) == waits_for(2, full: 2)
    kill()
    wait(11s)
    start_with(sites.brief_wait.with_mailbox("dan", 1_500).without_mailbox("eve"))
    expect first_stat("dan") == "+OK 2 1500"
    [_, notice] = read_mailbox("ann") else panic("Ann should have two notices")
    expect_ran_out(notice, ["eve"])

    kill()
    start([])
    wait(11s)
    expect sizes("ann").size == 2
  })
}

test "a deadline stays as it was under a later config, and a QUIT just before it is in time" {
  run_scene(sites.long_wait, () => {
    expect post_sized(ann, ["team"], 500) == waits_for(2, full: 2)
    kill()
    waiting = Waiting { seconds: each(5, 2_592_000), max_bytes: 2_000 }
    start_with(Site { ..sites.long_wait, waiting })
    scenarios.move_clock(3590s)
    wait(5s)
    clear("dan")
    expect sizes("dan") == [500] and sizes("ann").size == 1
    wait(10s)
    expect_ran_out(read_mailbox("ann")[1], ["eve"])
  })
}

test "a QUIT brings in nothing that's past its deadline, even before the wait has been ended" {
  run_scene(sites.long_wait, () => {
    _ = post_sized(ann, ["dan"], 500)
    mark_all("dan")
    scenarios.move_clock(1h)
    expect say("dan", "QUIT") == "+OK Bye"
    wait(5s)
    expect sizes("dan") == []
    expect_ran_out(read_mailbox("ann")[1], ["dan"])
  })
}

test "the last notice goes where the sender's name leads by then, if it was local at first" {
  run_scene(sites.brief_wait.with_alias("ci", ["ann"]), () => {
    for sender in ["ci", "zed"] {
      expect post_sized(sender, ["dan"], 500) == waits_for(1, full: 1)
    }

    kill()
    start_with(sites.brief_wait.with_alias("ci", ["bob"]).with_alias("zed", ["bob"]))
    wait(11s)
    expect sizes("ann").size == 1
    notice = only_message("bob")
    expect notice[2] == "To: ci@corp.test"
  })
}

test "a last notice that finds a full mailbox doesn't wait, and is logged" {
  run_scene(sites.brief_wait, () => {
    since = checkpoint()
    _ = post_sized("eve", ["dan"], 300)
    wait(11s)
    expect since.was_logged("ran out of time, and nobody got a notice: dan")
    clear("eve")
    expect sizes("eve") == []
  })
}

test "neither notice causes another if it's sent on, and waits, and runs out of time" {
  run_scene(sites.brief_wait, () => {
    _ = post_sized(ann, ["dan"], 300)
    wait(11s)
    notices = read_mailbox("ann")
    expect notices.size == 2
    for notice in notices {
      expect post(ann, ["dan"], notice.join("\r\n")) == waits_for(1, full: 1)
    }

    wait(11s)
    expect read_mailbox("ann") == notices
  })
}

test "time runs out on a full disk too" {
  run_scene(sites.brief_wait, () => {
    _ = post_sized(ann, ["dan"], 500)
    scenarios.main_host().edit_disk(disk => { disk.free_bytes = 0 })
    expect post("", ["ann"], "late").starts_with("451 ")
    wait(10s)
    expect_ran_out(read_mailbox("ann")[1], ["dan"])
  })
}

test "so many that the store won't take them at once arrive or run out on a full disk too" {
  waiting = Waiting { seconds: 3_600, max_bytes: 20_000 }
  site = Site { ..sites.long_wait, waiting, begins_full: [] }.with_mailbox("dan", 20_000)
  run_scene(site, () => {
    fill(["dan"], 20_000)
    for _ in 0..140 {
      _ = say("tool", "MAIL FROM:<ann>\r\nRCPT TO:<dan>\r\nDATA\r\nHi\r\n.")
    }

    scenarios.main_host().edit_disk(disk => { disk.free_bytes = 0 })
    wait(each(0s, 1m))  // The store may or may not have noticed yet.
    if each(true, false) {
      clear("dan")
      expect first_stat("dan").starts_with("+OK 140 ")
    } else {
      scenarios.move_clock(1h)
      wait(5s)
      expect first_stat("ann").starts_with("+OK 280 ")
    }
  })
}
