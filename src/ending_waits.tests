// These tests run a start whose steps are of two rows, so that `simulate` can try each fault.
import server/saved_state_disk
import server/scenarios { run_command, wait }
import ./addresses
import ./directory { Mailbox, WaitLimits }
import ./state as stored

with scenarios

// Message 0 fills Bob's and Cat's mailboxes, and the others wait for both.
const sizes = [100, 40, 70, 30, 50, 20, 11, 10]

fn office(bobs_quota: Size) -> Directory {
  quotas: List<(Text, Size)> = [("ann", 100_000), ("bob", bobs_quota), ("cat", 100)]
  Directory {
    domain: "corp.test",
    mailboxes: Map.of(quotas, ((name, quota_bytes)) => (name, Mailbox { quota_bytes })),
    waiting: WaitLimits { seconds: 60, max_bytes: 1_000 },
  }
}

fn send_all() {
  database.change(rules.no_caller(), (state, tx) => {
    for at, size in sizes {
      mail = delivery.Mail {
        sender: addresses.parse("ann"),
        recipients: ["bob", "cat"],
        body: List.filled(size, u8('x')),
      }

      _ = delivery.deliver(edit state, office(100), mail, "{at}", "notice {at}", tx.now)
    }
  })
}

// Prints Bob's messages, how many Ann and Cat have, and what's left waiting.
fn show() {
  line = store.read_state(database.state(), state => {
    _ = stored.check_indexes(state)
    ids = state.entries("bob", 100).map(entry => entry.id).join("")
    counts = ["ann", "cat"].map(mailbox => state.entries(mailbox, 100).size)
    "{ids} {counts.map(count => "{count}").join(" ")} {state.waiting_total}"
  })

  Console.print(line)
}

fn main() {
  with saved_state.Store = saved_state_disk.open_in(database, "data") {
    if Env.args() == ["send"] { return send_all() }
    _ = Watch.start(office(200), step_size: 2)
    show()
  }
}

test "a start brings in what fits, oldest first, in as many steps as that takes" {
  scenarios.run(main, autostart: false, () => {
    expect run_command("send").exit_code == 0
    for _ in 0..2 { expect run_command("").stdout == "01357 7 1 231\n" }
  })
}

test "whatever fails in a late start, the next one repeats no copy or notice, and loses none" {
  scenarios.run(main, autostart: false, () => {
    expect run_command("send").exit_code == 0
    wait(1m)
    _ = simulate(() => run_command(""))
    scenarios.move_clock(30 * scenarios.day)  // One of the faults sets the date back.
    expect run_command("").stdout == "01357 14 1 0\n"
  })
}
