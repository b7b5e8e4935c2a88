// `simulate` runs a whole test again for each fault, so a QUIT of hundreds of messages would be too
// slow. These tests run a POP3 server whose steps remove just two chunks.
import server/config
import server/saved_state_disk
import server/scenarios {
  close, connect_to, power_loss, run_command, set_disk_fault, start, wait, write_bytes,
}

with scenarios

const names: List<Text> = ["a", "b", "c", "d", "e", "f"]

// Message c has two chunks.
fn body_of(id: Str) -> Text { "{id.repeat(if id == "c" { 70_000 } else { 1 })}\r\n" }

// Ann has every message, and Bob shares two of them.
fn add_mail(edit state: State) {
  for id in names {
    state.add_message(id, body_of(id), if id is "a" | "e" { ["ann", "bob"] } else { ["ann"] })
  }
}

fn main() {
  passwords = config.tokens_from_file("passwords")
  site = Directory { domain: "corp.test", mailboxes: Map() }
  var opened = saved_state_disk.open_in(database, "data")
  if Env.get("UNREADABLE") is some(key) { opened.fail_reads(key) }
  with saved_state.Store = edit opened {
    if Env.args() == ["fill"] {
      return database.change(rules.no_caller(), (state, _) => add_mail(edit state))
    }

    _ = database.upkeep().run(
      () => listener.serve(
        "127.0.0.1",
        8090,
        options,
        _ => {},
        connection => run(edit connection, site, passwords, max_chunks: 2),
        send_goodbye,
      )
    )
  }
}

fn with_mail(scenario: fn()) {
  passwords = "ann 0 the-password-of-ann\nbob 0 the-password-of-bob\n"
  scenarios.run(main, autostart: false, files: [("passwords", passwords.bytes)], () => {
    expect run_command("fill").exit_code == 0
    start([])
    scenario()
  })
}

fn say(mailbox: Str, line: Str) -> Text {
  write_bytes(mailbox, "{line}\r\n", 10s).bytes().utf8_lossy()
}

fn open(mailbox: Str) {
  connect_to(mailbox, 8090)
  expect say(mailbox, "USER {mailbox}\r\nPASS the-password-of-{mailbox}").ends_with("Signed in\r\n")
}

// Returns the ids of a mailbox's messages, each of which has to be whole.
fn whole_messages(mailbox: Str) -> List<Text> {
  open(mailbox)
  var ids = List<Text>()
  for line in say(mailbox, "UIDL").lines() {
    [number, id] = line.words().list() else continue
    expect say(mailbox, "RETR {number}") == "+OK\r\n{body_of(id)}.\r\n"
    ids.push(id)
  }

  expect say(mailbox, "QUIT") == goodbye
  ids
}

test "whatever fails in a QUIT of several steps, only marked messages go, and a +OK means all" {
  with_mail(() => {
    open("ann")
    for number in [1, 2, 3, 5, 6] { expect say("ann", "DELE {number}") == ok }
    reply = simulate(() => say("ann", "QUIT"))
    wait(1s)  // After a crash at its very end, `simulate` can return before the server is back.

    // Each step is saved whole or not at all, and in order.
    left = whole_messages("ann").join("")
    expect left is "abcdef" | "cdef" | "def" | "d"
    if reply == goodbye { expect left == "d" }
    expect whole_messages("bob") == ["a", "e"]

    // Another session can finish the job.
    open("ann")
    for at, id in left.bytes {
      if id != 'd' { expect say("ann", "DELE {at + 1}") == ok }
    }

    expect say("ann", "QUIT") == goodbye
    power_loss()
    start([])
    expect whole_messages("ann") == ["d"] and whole_messages("bob") == ["a", "e"]
  })
}

test "a QUIT whose later step can't be saved gets -ERR" {
  with_mail(() => {
    open("ann")
    for number in 1..=names.size { expect say("ann", "DELE {number}") == ok }
    set_disk_fault(:slow(1s))
    expect write_bytes("ann", "QUIT\r\n", 1500ms).bytes() == ""  // The second step is syncing.
    set_disk_fault(:error)
    expect write_bytes("ann", "", 10s).bytes().starts_with("-ERR [SYS/TEMP] Some deleted")

    set_disk_fault(:ok)
    power_loss()
    start([])
    expect whole_messages("ann") == ["c", "d", "e", "f"]
  })
}

test "a mailbox that can't be read isn't shown as empty" {
  with_mail(() => {
    power_loss()
    start(["UNREADABLE=ann"])
    connect_to("ann", 8090)
    expect say("ann", "USER ann\r\nPASS the-password-of-ann\r\nSTAT")
      .ends_with("+OK\r\n-ERR [SYS/TEMP] Can't read the mailbox, try again later\r\n")
    expect whole_messages("bob") == ["a", "e"]
  })
}

test "a message that can't be read gets no last line, and the QUIT behind it removes nothing" {
  with_mail(() => {
    power_loss()
    start(["UNREADABLE=f"])
    open("ann")
    reply = write_bytes("ann", "RETR 6\r\nDELE 6\r\nQUIT\r\n", 10s)
    expect reply.bytes() == "" and reply.is_closed()

    power_loss()
    start(["UNREADABLE=zed"])  // A setting stays until it's replaced.
    expect whole_messages("ann") == names
  })
}

test "a client that sends QUIT, and drops before its message could be sent, loses nothing" {
  with_mail(() => {
    open("ann")
    _ = write_bytes("ann", "RETR 3\r\nDELE 3\r\nQUIT\r\n", 0s)
    wait(1s)
    close("ann")
    expect whole_messages("ann") == names
  })
}
