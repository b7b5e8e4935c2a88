import random
import ./state as stored
import ./directory { Mailbox, WaitLimits }

fn office(quota_bytes: Size) -> Directory {
  Directory {
    domain: "corp.test",
    mailboxes: Map.of(["ann", "bob", "cat"], name => (Text(name), Mailbox { quota_bytes })),
    aliases: Map.of_pairs([("team", ["ann", "bob"])]),
  }
}

test "a mailbox fills to exactly its quota, and a deletion makes room" {
  var state = State.new()
  directory = office(5)
  expect place(edit state, directory, ["ann"], "1", "abc").delivered == ["ann"]
  expect place(edit state, directory, ["team"], "2", "abc")
    == Placement { delivered: ["bob"], full: ["ann"] }
  expect place(edit state, directory, ["team"], "3", "ab").full == []
  expect place(edit state, directory, ["team"], "4", "a").delivered == []

  state.remove_copies("bob", ["3"])
  expect place(edit state, directory, ["team"], "5", "ab").delivered == ["bob"]
}

test "a mailbox whose quota was lowered keeps its mail, and gets no more" {
  var state = State.new()
  _ = place(edit state, office(5), ["ann"], "1", "abcd")
  expect place(edit state, office(3), ["team"], "2", "a")
    == Placement { delivered: ["bob"], full: ["ann"] }
  expect state.bytes_used("ann") == 4
}

test "a notice needs room beside the sender's own copy of the message" {
  mail = Mail { sender: addresses.parse("ann"), recipients: ["team"], body: "Hi\r\n" }
  notice = notices.for_sender("ann", ["bob"], mail.body, "corp.test", "2", Moment.epoch())
  both = mail.body.size + notice.size
  quota = each(both, both - 1)
  var state = State.new()
  state.add_message("0", List.filled(quota, u8('x')), ["bob"])

  outcome = deliver(edit state, office(quota), mail, "1", "2", Moment.epoch())
  expect outcome.is_notified() == (quota == both)
  expect state.bytes_used("ann") == if quota == both { both } else { mail.body.size }
}

// Sends a message while Bob's mailbox is full.
fn send_past_bob(sender: Str, recipients: [Str]) -> Outcome {
  var state = State.new()
  state.add_message("0", List.filled(1_000, u8('x')), ["bob"])
  mail = Mail {
    sender: addresses.parse(sender),
    recipients: recipients.map(name => Text(name)),
    body: "Hi\r\n",
  }

  deliver(edit state, office(1_000), mail, "1", "2", Moment.epoch())
}

test "a sender that's an alias is told through its members, and a full one causes nothing more" {
  expect send_past_bob("team", ["team"]).notice == Placement { delivered: ["ann"], full: ["bob"] }
}

test "a message with no sender, such as a notice from elsewhere, causes no notice" {
  expect send_past_bob("", ["team"]).notice is none
}

test "a full mailbox that's named directly causes a notice only if others got the message" {
  expect send_past_bob("cat", ["bob", "ann"]).is_notified()
  expect not send_past_bob("cat", ["bob"]).is_accepted()
}

// ## A model
// Random aliases, quotas, operators, messages, deletions, pauses and restarts, against a plain
// reading of the spec. The model takes only a notice's wording from the real code.

type Name = ann | bob | cat | red | green | blue
type Bytes = Int where 1 <= it <= 600
type Quota = Int where 0 <= it <= 1_500
type Seconds = Int where 1 <= it <= 4

data Limits { seconds: Seconds, max_bytes: Quota }

table Line     | text: Str                          | is_notice_from: Bool {
  notice_from  | "From: MAILER-DAEMON@corp.test"    | true
  other_case   | "fROM: Mailer-Daemon@CORP.test"    | true
  empty        | ""                                 | false
  blank        | " "                                | false
  lone_cr      | "\r"                               | false
  longer       | "From: MAILER-DAEMON@corp.test "   | false
  shorter      | "From: MAILER-DAEMON@corp.tes"     | false
  other_header | "X-From: MAILER-DAEMON@corp.test"  | false
  after_cr     | "a\rFrom: MAILER-DAEMON@corp.test" | false
}

table Stranger | address: Str {
  tool         | "ci@corp.test"
  foreign      | "Ann@else.test"
}

type Sender = nobody | local(Name) | stranger(Stranger)

fn Sender.address(self) -> Address? {
  match self {
    :nobody => none
    :local(name) => addresses.parse(name.name)
    :stranger(stranger) => addresses.parse(stranger.address)
  }
}

// A message has these lines, and then `size` more bytes.
type Step =
  | send(sender: Sender, first: Name, second: Name, lines: List<Line>, size: Bytes)
  | delete(Name, index: u8)
  | pause
  | restart(down: Seconds, quotas: [Quota; 3], limits: Limits?, operator: Name?)

const people: List<Name> = [:ann, :bob, :cat]

data Letter { id: Text, body: List<u8> }
data Held { letter: Letter, names: List<Text>, deadline: Moment, sender: Sender }

data Model {
  links: List<(Name, Name)>,
  quotas: [Quota; 3],
  limits: Limits?,
  operator: Name?,
  letters: [List<Letter>; 3] = [[], [], []],
  held: List<Held> = [],
}

// Tries every route that doesn't repeat a name.
fn Model.leads_to(self, name: Name, person: Name, route: [Name] = []) -> Bool {
  if people.has(name) { return name == person }
  not route.has(name)
    and Name.all.any(next => @links.has((name, next)) and @leads_to(next, person, route + [name]))
}

// Returns how many people got the letter, and the names of those who had no room.
fn Model.hand_out(edit self, names: [Name], letter: Letter) -> (Int, List<Text>) {
  var count = 0, full = List<Text>()
  for i, person in people {
    if not names.any(name => @leads_to(name, person)) { continue }
    if not @has_room(i, letter) {
      full.push(person.name)
    } else {
      @letters[i].push(letter)
      count += 1
    }
  }

  (count, full)
}

fn Model.has_room(self, i: Int, letter: Letter) -> Bool {
  @letters[i].sum(held => held.body.size) + letter.body.size <= @quotas[i]
}

fn Model.held_bytes(self) -> Int { @held.sum(held => held.letter.body.size) }

// Returns those of the full mailboxes that the letter waits for.
fn Model.hold(edit self, full: [Text], letter: Letter, sender: Sender, now: Moment) -> List<Text> {
  limits = @limits else return []
  var names = List<Text>()
  for i, person in people {
    if full.has(person.name) and letter.body.size <= @quotas[i] { names.push(person.name) }
  }

  if names.is_empty() or @held_bytes() + letter.body.size > limits.max_bytes { return [] }
  @held.push(Held { letter, names, deadline: now + 1s * limits.seconds, sender })
  names
}

fn Model.bring_in(edit self, i: Int) {
  for at in 0..@held.size {
    if @held[at].names.has(people[i].name) and @has_room(i, @held[at].letter) {
      @letters[i].push(@held[at].letter)
      @held[at].names.retain(name => name != people[i].name)
    }
  }

  @letters[i].sort_by(letter => letter.id[..])
  @held.retain(held => not held.names.is_empty())
}

fn Model.run_out(edit self, step: Int, now: Moment) {
  due = @held.filter(held => held.deadline <= now).sorted_by(held => held.deadline)
  @held.retain(held => held.deadline > now)
  for at, held in due {
    id = last_notice_id(step, at)
    if held.sender is :stranger(stranger) { @report(stranger, held.names, id, now) }
    :local(name) = held.sender else continue
    body = notices.for_sender(name.name, held.names, held.letter.body, "corp.test", id, now)
    _ = @hand_out([name], Letter { id, body })
  }
}

fn Model.report(edit self, stranger: Stranger, missed: [Text], id: Str, now: Moment) {
  operator = @operator else return
  if missed.is_empty() { return }
  body = notices.for_operator(operator.name, stranger.address, missed, "corp.test", id, now)
  _ = @hand_out([operator], Letter { id, body })
}

fn last_notice_id(step: Int, at: Int) -> Text { "{step.zero_pad(6)}c{at.zero_pad(6)}" }

fn try_all_waiting(edit state: State, directory: Directory, mailbox: Str, now: Moment?) {
  deliver_late(edit state, directory, mailbox, state.waiting_ids(mailbox, none, 1_000), now)
}

fn Model.directory(self) -> Directory {
  var directory = Directory { domain: "corp.test", mailboxes: Map() }
  if @operator is some(name) { directory.operator = name.name }
  if @limits is some(limits) {
    directory.waiting = WaitLimits { seconds: limits.seconds, max_bytes: limits.max_bytes }
  }

  for i, name in Name.all {
    if people.has(name) {
      directory.mailboxes[name.name] = Mailbox { quota_bytes: @quotas[i] }
    } else {
      directory.aliases[name.name] =
        @links.filter(link => link.0 == name).map(link => Text(link.1.name))
    }
  }

  directory
}

test "delivery agrees with a plain model" (
  links: List<(Name, Name)>,
  quotas: [Quota; 3],
  limits: Limits?,
  operator: Name?,
  steps: List<Step>,
) {
  compare_with_model(Model { links, quotas, limits, operator }, steps)
}

// Drawn steps seldom fill a mailbox and then make room in time, and these do.
test "so does a busy day, in which much of the mail waits" (seed: u64) {
  var rng = random.new(seed)
  limits = Limits { seconds: 3, max_bytes: 1_500 }
  var steps = List<Step>()
  for _ in 0..40 {
    (name, other) = (Name.all[rng.below(4)], Name.all[rng.below(4)])
    quotas: [Quota; 3] = [1_500, 300 + rng.below(400), rng.below(600)]
    sender: Sender = match rng.below(6) {
      0 => :nobody
      1 | 2 => :stranger(Stranger.all[rng.below(2)])
      else => :local(:ann)
    }

    operator = if rng.below(4) > 0 { some(name) } else { none }
    steps.push(match rng.below(12) {
      0 => :restart(
        1 + rng.below(4),
        quotas,
        if rng.below(4) > 0 { limits } else { none },
        operator,
      )
      1 | 2 => :pause
      3..=7 => :delete(name, u8(rng.below(3)))
      else => :send(sender, name, other, [], 1 + rng.below(400))
    })
  }

  links: List<(Name, Name)> = [(:red, :bob), (:red, :cat)]
  compare_with_model(Model { links, quotas: [1_500, 500, 400], limits, operator: :ann }, steps)
}

fn outcome_with_no_operator(
  take state: State,
  directory: Directory,
  mail: Mail,
  id: MessageId,
  notice_id: MessageId,
  now: Moment,
) -> Outcome {
  deliver(edit state, Directory { ..directory, operator: none }, mail, id, notice_id, now)
}

fn compare_with_model(take model: Model, steps: [Step]) {
  var state = State.new(), directory = model.directory(), now = Moment.epoch()
  for at, step in steps {
    match step {
      :send(sender, first, second, lines, size) => {
        (id, notice_id) = ("{at.zero_pad(6)}a", "{at.zero_pad(6)}b")
        body = concat([lines.map(line => "{line.text}\r\n").join(""), "x".repeat(size)])
        mail = Mail { sender: sender.address(), recipients: [first.name, second.name], body }
        untold = outcome_with_no_operator(copy state, directory, mail, id, notice_id, now)
        outcome = deliver(edit state, directory, mail, id, notice_id, now)
        expect outcome.message == untold.message and outcome.waiting == untold.waiting
        expect outcome.is_accepted() == untold.is_accepted()

        header_lines = lines[..lines.find(:empty) else lines.size]
        is_silent = header_lines.any(line => line.is_notice_from)
          or (sender is :stranger(_) and model.operator is none)
        cause: Sender = if is_silent { :nobody } else { sender }
        (copies, full) = model.hand_out([first, second], Letter { id, body })
        waiting = model.hold(full, Letter { id, body }, cause, now)
        expect outcome.message.full.sorted() == full and outcome.waiting.sorted() == waiting
        is_plain_refusal = copies + waiting.size == 0 and people.has(first) and people.has(second)
        var told = 0
        missed = outcome.message.full.filter(mailbox => not waiting.has(mailbox))
        if cause is :stranger(stranger) and copies + waiting.size > 0 {
          model.report(stranger, missed, notice_id, now)
        }

        if cause is :local(name) and not (full.is_empty() or is_plain_refusal) {
          delay = if model.held.last() is some(held) and held.letter.id == id {
            some(notices.Delay { mailboxes: outcome.waiting, deadline: held.deadline })
          } else {
            none
          }

          text = notices.for_sender(name.name, missed, body, "corp.test", notice_id, now, delay)
          told = model.hand_out([name], Letter { id: notice_id, body: text }).0
        }

        expect outcome.is_accepted() == (copies + waiting.size + told > 0)
      }
      :delete(name, index) => if people.find(name) is some(i) and not model.letters[i].is_empty() {
        letter = model.letters[i].remove(Int(index) % model.letters[i].size)
        model.bring_in(i)
        state.remove_copies(name.name, [letter.id])
        try_all_waiting(edit state, directory, name.name, now)
      }
      :pause => now += 1s
      :restart(down, quotas, limits, operator) => {
        now += 1s * down
        model = Model { ..model, quotas, limits, operator }
        directory = model.directory()
        for i, person in people {
          model.bring_in(i)
          try_all_waiting(edit state, directory, person.name, none)
        }
      }
    }

    model.run_out(at, now)
    for index, id in state.overdue(now, steps.size) {
      _ = expire(edit state, directory, id, last_notice_id(at, index), now)
    }

    expect state.waiting_total == model.held_bytes()
    ids = model.letters.flat_map(letters => letters.map(letter => letter.id))
      + model.held.map(held => held.letter.id)
    expect stored.check_indexes(state).chunks == Set.of(ids).size
    for i, person in people {
      entries = state.entries(person.name, 3 * steps.size)
      kept = entries.map(entry => (entry.id, state.chunk(person.name, entry.id, 0)))
      expect kept == model.letters[i].map(letter => (letter.id, some(letter.body)))
      expect state.bytes_used(person.name) == model.letters[i].sum(letter => letter.body.size)

      awaited = model.held.filter(held => held.names.has(person.name)).map(held => held.letter)
      expect state.waiting_ids(person.name, none, steps.size) == awaited.map(letter => letter.id)
      expect state.smallest_wait(person.name) == awaited.map(letter => letter.body.size).min()
    }
  }
}
