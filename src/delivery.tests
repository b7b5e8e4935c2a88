import ./directory { Mailbox }

fn office(quota_bytes: Size) -> Directory {
  Directory {
    domain: "corp.test",
    mailboxes: Map.of(["ann", "bob", "cat"], name => (Text(name), Mailbox { quota_bytes })),
    aliases: Map.of_pairs([("team", ["ann", "bob"])]),
  }
}

test "a mailbox fills to exactly its quota, and a deletion makes room" {
  var state = State.new()
  directory = office(5)
  expect place(edit state, directory, ["ann"], "1", "abc").delivered == ["ann"]
  expect place(edit state, directory, ["team"], "2", "abc")
    == Placement { delivered: ["bob"], full: ["ann"] }
  expect place(edit state, directory, ["team"], "3", "ab").full == []
  expect place(edit state, directory, ["team"], "4", "a").delivered == []

  state.remove_copies("bob", ["3"])
  expect place(edit state, directory, ["team"], "5", "ab").delivered == ["bob"]
}

// Sends a message while Bob's mailbox is full.
fn send_past_bob(sender: Str, recipients: [Str]) -> Outcome {
  var state = State.new()
  state.add_message("0", List.filled(1_000, u8('x')), ["bob"])
  mail = Mail {
    sender: addresses.parse(sender),
    recipients: recipients.map(name => Text(name)),
    body: "Hi\r\n",
  }

  deliver(edit state, office(1_000), mail, "1", "2", Moment.epoch())
}

test "a sender that's an alias is told through its members, and a full one causes nothing more" {
  expect send_past_bob("team", ["team"]).notice == Placement { delivered: ["ann"], full: ["bob"] }
}

test "a message with no sender, such as a notice from elsewhere, causes no notice" {
  expect send_past_bob("", ["team"]).notice is none
}

test "a full mailbox that's named directly causes a notice only if others got the message" {
  expect send_past_bob("cat", ["bob", "ann"]).is_notified()
  expect not send_past_bob("cat", ["bob"]).is_accepted()
}
