// What a sender is told when a mailbox is full, and what takes up its room.
import tasks
import server/scenarios { kill, start }
import /src/main { run_scene }
import ./helpers/connections { say }
import ./helpers/pop3 { inbox, sign_in }
import ./helpers/sites
import ./helpers/smtp { fill, post, trace_size }

with scenarios

test "a full mailbox that's named directly is refused as early as possible" {
  run_scene(sites.office, () => {
    fill(["cat"], 1_000 - (trace_size + 10))
    _ = say("tool", "MAIL FROM:<> SIZE=11")
    expect say("tool", "RCPT TO:<cat>") == "552 5.2.2 Mailbox full"
    expect post("", ["cat"], "123456789") == "552 5.2.2 Mailbox full"
    expect post("", ["cat"], "12345678") == "250 2.0.0 Accepted"
    _ = say("tool", "MAIL FROM:<>")
    expect say("tool", "RCPT TO:<cat>") == "552 5.2.2 Mailbox full"
  })
}

test "a full mailbox doesn't keep a message from the others" {
  run_scene(sites.office, () => {
    fill(["cat"])
    expect post("", ["pets", "ann"], "Hi")
      == "250 2.0.0 Accepted, but 1 of the mailboxes had no room"
    expect inbox("ann") == ["Hi"] and inbox("cat").size == 1
  })
}

test "a marked message takes up room until QUIT, and a restart doesn't forget it" {
  run_scene(sites.office, () => {
    fill(["cat"])
    kill()
    start([])
    sign_in("cat")
    expect say("cat", "DELE 1") == "+OK"
    expect post("", ["pets"], "early") == "552 5.2.2 Mailbox full"
    expect say("cat", "QUIT") == "+OK Bye"
    expect post("", ["pets"], "late") == "250 2.0.0 Accepted"
  })
}

test "of several senders who want the last of a quota at once, only one gets it" {
  run_scene(sites.office, () => {
    replies = simulate(only: [], () => tasks.map_index(3, i => {
      post("", ["cat"], "x".repeat(600), connection: "tool-{i}")
    }))

    expect replies.map(reply => reply[..3]).sorted() == ["250", "552", "552"]
    expect inbox("cat").size == 1
  })
}
