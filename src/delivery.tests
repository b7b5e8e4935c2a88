import ./directory { Mailbox }

fn office(quota_bytes: Size) -> Directory {
  Directory {
    domain: "corp.test",
    mailboxes: Map.of(["ann", "bob", "cat"], name => (Text(name), Mailbox { quota_bytes })),
    aliases: Map.of_pairs([("team", ["ann", "bob"])]),
  }
}

test "a mailbox fills to exactly its quota, and a deletion makes room" {
  var state = State.new()
  directory = office(5)
  expect place(edit state, directory, ["ann"], "1", "abc").delivered == ["ann"]
  expect place(edit state, directory, ["team"], "2", "abc")
    == Placement { delivered: ["bob"], full: ["ann"] }
  expect place(edit state, directory, ["team"], "3", "ab").full == []
  expect place(edit state, directory, ["team"], "4", "a").delivered == []

  state.remove_copies("bob", ["3"])
  expect place(edit state, directory, ["team"], "5", "ab").delivered == ["bob"]
}
