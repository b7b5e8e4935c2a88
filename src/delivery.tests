import ./directory { Mailbox }

fn office(quota_bytes: Size) -> Directory {
  Directory {
    domain: "corp.test",
    mailboxes: Map.of(["ann", "bob", "cat"], name => (Text(name), Mailbox { quota_bytes })),
    aliases: Map.of_pairs([("team", ["ann", "bob"])]),
  }
}

test "a mailbox fills to exactly its quota, and a deletion makes room" {
  var state = State.new()
  directory = office(5)
  expect place(edit state, directory, ["ann"], "1", "abc").delivered == ["ann"]
  expect place(edit state, directory, ["team"], "2", "abc")
    == Placement { delivered: ["bob"], full: ["ann"] }
  expect place(edit state, directory, ["team"], "3", "ab").full == []
  expect place(edit state, directory, ["team"], "4", "a").delivered == []

  state.remove_copies("bob", ["3"])
  expect place(edit state, directory, ["team"], "5", "ab").delivered == ["bob"]
}

test "a mailbox whose quota was lowered keeps its mail, and gets no more" {
  var state = State.new()
  _ = place(edit state, office(5), ["ann"], "1", "abcd")
  expect place(edit state, office(3), ["team"], "2", "a")
    == Placement { delivered: ["bob"], full: ["ann"] }
  expect state.bytes_used("ann") == 4
}

test "a notice needs room beside the sender's own copy of the message" {
  mail = Mail { sender: addresses.parse("ann"), recipients: ["team"], body: "Hi\r\n" }
  notice = headers.failure_notice("ann", ["bob"], mail.body, "corp.test", "2", Moment.epoch())
  both = mail.body.size + notice.size
  quota = each(both, both - 1)
  var state = State.new()
  state.add_message("0", List.filled(quota, u8('x')), ["bob"])

  outcome = deliver(edit state, office(quota), mail, "1", "2", Moment.epoch())
  expect outcome.is_notified() == (quota == both)
  expect state.bytes_used("ann") == if quota == both { both } else { mail.body.size }
}

// Sends a message while Bob's mailbox is full.
fn send_past_bob(sender: Str, recipients: [Str]) -> Outcome {
  var state = State.new()
  state.add_message("0", List.filled(1_000, u8('x')), ["bob"])
  mail = Mail {
    sender: addresses.parse(sender),
    recipients: recipients.map(name => Text(name)),
    body: "Hi\r\n",
  }

  deliver(edit state, office(1_000), mail, "1", "2", Moment.epoch())
}

test "a sender that's an alias is told through its members, and a full one causes nothing more" {
  expect send_past_bob("team", ["team"]).notice == Placement { delivered: ["ann"], full: ["bob"] }
}

test "a message with no sender, such as a notice from elsewhere, causes no notice" {
  expect send_past_bob("", ["team"]).notice is none
}

test "a full mailbox that's named directly causes a notice only if others got the message" {
  expect send_past_bob("cat", ["bob", "ann"]).is_notified()
  expect not send_past_bob("cat", ["bob"]).is_accepted()
}

// ## A model
// Random aliases, quotas, messages and deletions, against a plain reading of the spec. The model
// takes only a notice's wording from the real code.

type Name = ann | bob | cat | red | green | blue
type Bytes = Int where 1 <= it <= 600
type Quota = Int where 0 <= it <= 1_500

table Line     | text: Str                          | is_notice_from: Bool {
  notice_from  | "From: MAILER-DAEMON@corp.test"    | true
  other_case   | "fROM: Mailer-Daemon@CORP.test"    | true
  empty        | ""                                 | false
  blank        | " "                                | false
  lone_cr      | "\r"                               | false
  longer       | "From: MAILER-DAEMON@corp.test "   | false
  shorter      | "From: MAILER-DAEMON@corp.tes"     | false
  other_header | "X-From: MAILER-DAEMON@corp.test"  | false
  after_cr     | "a\rFrom: MAILER-DAEMON@corp.test" | false
}

// A message has these lines, and then `size` more bytes.
type Step =
  | send(sender: Name?, first: Name, second: Name, lines: List<Line>, size: Bytes)
  | delete(Name, index: u8)

const people: List<Name> = [:ann, :bob, :cat]

data Letter { id: Text, body: List<u8> }
data Model { links: List<(Name, Name)>, quotas: [Quota; 3], letters: [List<Letter>; 3] }

// Tries every route that doesn't repeat a name.
fn Model.leads_to(self, name: Name, person: Name, route: [Name] = []) -> Bool {
  if people.has(name) { return name == person }
  not route.has(name)
    and Name.all.any(next => @links.has((name, next)) and @leads_to(next, person, route + [name]))
}

// Returns how many people got the letter, and the names of those who had no room.
fn Model.hand_out(edit self, names: [Name], letter: Letter) -> (Int, List<Text>) {
  var count = 0, full = List<Text>()
  for i, person in people {
    if not names.any(name => @leads_to(name, person)) { continue }
    if @letters[i].sum(held => held.body.size) + letter.body.size > @quotas[i] {
      full.push(person.name)
    } else {
      @letters[i].push(letter)
      count += 1
    }
  }

  (count, full)
}

fn Model.directory(self) -> Directory {
  var directory = Directory { domain: "corp.test", mailboxes: Map() }
  for i, name in Name.all {
    if people.has(name) {
      directory.mailboxes[name.name] = Mailbox { quota_bytes: @quotas[i] }
    } else {
      directory.aliases[name.name] =
        @links.filter(link => link.0 == name).map(link => Text(link.1.name))
    }
  }

  directory
}

test "delivery agrees with a plain model" (
  links: List<(Name, Name)>,
  quotas: [Quota; 3],
  steps: List<Step>,
) {
  var model = Model { links, quotas, letters: [[], [], []] }, state = State.new()
  directory = model.directory()
  for at, step in steps {
    match step {
      :send(sender, first, second, lines, size) => {
        (id, notice_id) = ("{at.zero_pad(6)}a", "{at.zero_pad(6)}b")
        body = concat([lines.map(line => "{line.text}\r\n").join(""), "x".repeat(size)])
        address = if sender is some(name) { addresses.parse(name.name) } else { none }
        mail = Mail { sender: address, recipients: [first.name, second.name], body }
        outcome = deliver(edit state, directory, mail, id, notice_id, Moment.epoch())

        (copies, full) = model.hand_out([first, second], Letter { id, body })
        expect outcome.message.full.sorted() == full
        is_plain_refusal = copies == 0 and people.has(first) and people.has(second)
        header_lines = lines[..lines.find(:empty) else lines.size]
        is_notice = header_lines.any(line => line.is_notice_from)
        var notices = 0
        if sender is some(name) and not (full.is_empty() or is_plain_refusal or is_notice) {
          text = headers.failure_notice(
            name.name,
            outcome.message.full,
            body,
            "corp.test",
            notice_id,
            Moment.epoch(),
          )
          notices = model.hand_out([name], Letter { id: notice_id, body: text }).0
        }

        expect outcome.is_accepted() == (copies + notices > 0)
      }
      :delete(name, index) => if people.find(name) is some(i) and not model.letters[i].is_empty() {
        letter = model.letters[i].remove(Int(index) % model.letters[i].size)
        state.remove_copies(name.name, [letter.id])
      }
    }

    for i, person in people {
      entries = state.entries(person.name, 2 * steps.size)
      stored = entries.map(entry => (entry.id, state.chunk(person.name, entry.id, 0)))
      expect stored == model.letters[i].map(letter => (letter.id, some(letter.body)))
      expect state.bytes_used(person.name) == model.letters[i].sum(letter => letter.body.size)
    }
  }
}
