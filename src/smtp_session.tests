import system { FakeDisk }
import server/saved_state
import server/saved_state_disk
import ./directory { Mailbox }

with Fs, Disk, FileInfo, FileControl = FakeDisk.new()

test "if a mailbox's total can't be read, its sender is told to try again" {
  directory = Directory {
    domain: "corp.test",
    mailboxes: Map.of(["ann", "bob"], name => (Text(name), Mailbox { quota_bytes: 1_000 })),
  }

  var opened = saved_state_disk.open_in(database, "data")
  opened.fail_reads("ann")
  with saved_state.Store = edit opened {
    var session = Session { client: "tool" }
    _ = session.begin_message(directory, none, 0)
    for (name, code) in [("ann", "451"), ("bob", "250")] {
      address = addresses.parse(name) else panic("it's an address")
      expect session.add_recipient(directory, address).starts_with(code)
    }

    expect session.envelope?.recipients.keys() == ["bob"]
  }
}
