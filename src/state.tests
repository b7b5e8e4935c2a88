import random
import system { FakeDisk, FakeEnv }
import server/rules
import server/saved_state_disk
import server/scenarios { run_command }

type Person = ann | bob | cat

// `used` is what counts toward each person's quota.
pub data Totals { used: List<Size>, chunks: Size }

// Compares what the indexes say with the copies and waits themselves, and the bodies with those
// too.
pub fn check_indexes(state: State) -> Totals {
  copies = state.copies.all().to_list()
  used = Person.all.map(person => state.bytes_used(person.name))
  for at, person in Person.all {
    expect used[at] == copies.filter(row => row.0.0 == person.name).sum(row => row.1.size)
  }

  ids = Set.of(copies.map(row => row.0.1))
  for id in ids { expect state.has_copy_of(id) }
  expect state.holders.all().keys() == copies.map(row => (row.0.1, row.0.0)).sorted()
  expect state.copies.is_index_valid()

  waiting_ids = Set.of(state.waits.all().keys().map(key => key.0))
  expect Set.of(state.waiting_messages.all().keys()) == waiting_ids
  expect state.waiting_total == state.waiting_messages.all().values().sum(message => message.size)
  expect state.waits.is_index_valid() and state.waiting_messages.is_index_valid()
  expect Set.of(state.chunks.all().keys().map(key => key.0)) == ids.union(waiting_ids)
  Totals { used, chunks: state.chunks.size() }
}

// Ann and Bob share a message of two chunks.
fn shared_message() -> State {
  var state = State {}
  state.add_message("m", List.filled(chunk_size + 1, u8('x')), ["ann", "bob"])
  state
}

test "a body is stored once, and goes with its last copy" {
  var state = shared_message()
  expect state.chunks.size() == 2
  state.remove_copies("ann", ["m", "m"])
  expect state.chunk("ann", "m", 1) is none and state.chunk("bob", "m", 1) == "x"
  state.remove_copies("bob", ["m"])
  expect state.chunks.size() == 0
}

type Limit = Int where 1 <= it <= 5

test "enough listings collect all of a mailbox, oldest first, and nothing of another" (
  is_anns: List<Bool>,
  limit: Limit,
) {
  var state = State {}, left = List<MessageId>()
  for at, is_hers in is_anns {
    id = at.zero_pad(6)
    state.add_message(id, "x", if is_hers { ["ann", "bob"] } else { ["amy", "anna"] })
    if is_hers { left.push(id) }
  }

  loop {
    expect state.bytes_used("ann") == left.size
    ids = state.entries("ann", limit).map(entry => entry.id)
    expect ids == left.first_items(limit)
    if ids.is_empty() { break }
    state.remove_copies("ann", ids)
    left.remove_range(0, ids.size)
  }
}

// A store is slow to open, so there are few runs. Steps that are drawn from a seed make each long.
test "the indexes agree with the copies on disk, through any changes and restarts" (seed: u64)
    with Fs, Disk, FileInfo, FileControl = FakeDisk.new(), Env = FakeEnv {} {
  var rng = random.new(seed)
  for _ in 0..3 {
    with saved_state.Store = saved_state_disk.open_in(database, "data") {
      for _ in 0..12 {
        mailboxes = Set.of(List.filled_by(2, _ => Text(Person.all[rng.below(3)].name))).keys()
        size = 1 + rng.below(300)
        match rng.below(6) {
          0 => database.erase_removed_data()
          1 | 2 => database.change(rules.no_caller(), (state, _) => {
            state.remove_copies(mailboxes[0], state.entries(mailboxes[0], 2).map(entry => entry.id))
          })
          else => database.change(rules.no_caller(), (state, tx) => {
            state.add_message(tx.new_id(), "x".repeat(size), mailboxes)
          })
        }

        _ = store.read_state(database.state(), state => check_indexes(state))
      }
    }
  }
}

// These two edit a copy and its holder, and leave the body alone.
fn State.put_copy(edit self, mailbox: Str, id: Str, size: Size) {
  @copies.put((mailbox, id), MailCopy { size })
  @holders.put((id, mailbox), Holder {})
}

fn State.drop_copy(edit self, mailbox: Str, id: Str) {
  @copies.remove((mailbox, id))
  @holders.remove((id, mailbox))
}

fn is_allowed(make_edit: fn(edit State)) -> Bool {
  is_allowed_from(shared_message(), Moment.epoch(), make_edit)
}

fn is_allowed_from(before: State, now: Moment, make_edit: fn(edit State)) -> Bool {
  var after = copy before, tx = saved_state.fake_tx("", now)
  make_edit(edit after)
  saved_state.run_rules(before, after, edit tx)
  tx.broken_rule is none
}

test "the rules refuse a change that would damage or leak a body" {
  expect is_allowed(state => state.add_message("n", "x", ["ann"]))
  expect is_allowed(state => {
    for mailbox in ["ann", "bob"] { state.remove_copies(mailbox, ["m"]) }
  })

  expect not is_allowed(state => state.chunks.remove(("m", 1)))
  expect not is_allowed(state => state.chunks.put(("m", 1), Chunk { bytes: ['y'] }))
  expect not is_allowed(state => state.chunks.put(("m", 2), Chunk { bytes: ['y'] }))
  expect not is_allowed(state => state.put_copy("ann", "n", 1))
  expect not is_allowed(state => state.add_message("n", "x", []))
  expect not is_allowed(state => {
    for mailbox in ["ann", "bob"] { state.drop_copy(mailbox, "m") }
  })
}

test "the rules refuse a copy with no holder, and a holder with no copy" {
  expect not is_allowed(state => state.copies.put(("ann", "n"), MailCopy { size: 1 }))
  expect not is_allowed(state => state.copies.remove(("ann", "m")))
  expect not is_allowed(state => {
    state.holders.remove(("m", "bob"))
    state.drop_copy("ann", "m")
    state.remove_body("m")
  })
}

test "the rules refuse a removal that leaves any chunk behind" {
  expect not is_allowed(state => {
    for mailbox in ["ann", "bob"] { state.drop_copy(mailbox, "m") }
    state.chunks.remove(("m", each(0, 1)))
  })
}

// Whether a copy of this size may be saved with these chunks, which are indexes and sizes.
fn may_save(size: Size, chunks: [(Int, Size)]) -> Bool {
  is_allowed(state => {
    state.put_copy("ann", "n", size)
    for (index, bytes) in chunks {
      state.chunks.insert(("n", index), Chunk { bytes: List.filled(bytes, u8('x')) })
    }
  })
}

test "the rules refuse a body with a chunk that's missing, extra, out of place or the wrong size" {
  size = 2 * chunk_size + 1
  expect may_save(size, [(0, chunk_size), (1, chunk_size), (2, 1)])
  expect may_save(chunk_size, [(0, chunk_size)])

  expect not may_save(size, [(0, chunk_size), (1, chunk_size)])
  expect not may_save(size, [(0, chunk_size), (2, 1)])
  expect not may_save(size, [(0, chunk_size), (1, chunk_size), (2, 1), (3, 1)])
  expect not may_save(size, [(0, chunk_size), (each(-1, 3), chunk_size), (2, 1)])
  expect not may_save(size, [(0, chunk_size), (1, chunk_size - 1), (2, 2)])
  expect not may_save(size, [(0, chunk_size), (1, chunk_size), (2, each(0, 2))])
  expect not may_save(0, [])
}

test "the rules refuse a copy whose size isn't its body's" {
  mailbox = each("amy", "ann", "bob", "cat")
  expect is_allowed(state => state.put_copy(mailbox, "m", chunk_size + 1))
  expect not is_allowed(state => state.put_copy(mailbox, "m", chunk_size + 2))

  expect not is_allowed(state => {
    state.add_message("n", "xy", ["ann", "bob"])
    state.put_copy(mailbox, "n", 1)
  })
}

// ## Waiting mail

const deadline = Moment.epoch() + 1h

// Ann has a message that waits for Bob and Cat.
fn waiting_message() -> State {
  var state = State {}
  state.add_message("m", "xy", ["ann"])
  state.add_waits("m", WaitingMessage { size: 2, deadline, notice_to: none }, ["bob", "cat"])
  state
}

test "a waiting message counts once, toward no quota, and keeps its body until the last wait ends" {
  var state = waiting_message()
  state.remove_copies("ann", ["m"])
  expect check_indexes(state) == Totals { used: [0, 0, 0], chunks: 1 } and state.waiting_total == 2
  expect state.entries("bob", 1) == [] and state.chunk("bob", "m", 0) is none

  state.add_late_copy("bob", "m")
  expect state.chunk("bob", "m", 0) == "xy" and state.get_wait("bob", "m") is none
  expect state.waiting_total == 2
  is_deleted = each(true, false)
  if is_deleted { state.remove_copies("bob", ["m"]) }

  expect state.remove_waits("m") == ["cat"] and state.waiting_total == 0
  expect check_indexes(state).chunks == if is_deleted { 0 } else { 1 }
}

test "a message stops counting as waiting with its last late copy" {
  var state = waiting_message()
  for mailbox in ["bob", "cat"] { state.add_late_copy(mailbox, "m") }
  expect check_indexes(state) == Totals { used: [2, 2, 2], chunks: 1 } and state.waiting_total == 0
}

test "the rules let a wait end only with a copy or at its deadline" {
  before = waiting_message()
  expect is_allowed_from(before, deadline - 1ms, state => state.add_late_copy("bob", "m"))
  expect is_allowed_from(before, deadline, state => _ = state.remove_waits("m"))
  expect not is_allowed_from(before, deadline - 1ms, state => _ = state.remove_waits("m"))
  expect not is_allowed_from(before, deadline - 1ms, state => state.waits.remove(("m", "bob")))
}

test "the rules refuse a change to what waits, for whom or until when" {
  before = waiting_message()
  expect not is_allowed_from(before, deadline, state => {
    state.waits.put(("m", each("ann", "amy", "bob")), Wait { size: each(1, 3) })
  })

  expect not is_allowed_from(before, deadline, state => {
    state.waits.put(("m", "amy"), Wait { size: 2 })
  })

  expect not is_allowed_from(before, deadline, state => {
    _ = state.waiting_messages.update("m", message => message.deadline += 1s)
  })

  expect not is_allowed_from(before, deadline, state => state.remove_waiting_message("m"))
  expect not is_allowed_from(before, deadline, state => {
    for mailbox in ["bob", "cat"] { state.waits.remove(("m", mailbox)) }
  })

  expect not is_allowed_from(before, deadline, state => {
    state.drop_copy("ann", "m")
    state.remove_body("m")
  })
}

test "the rules refuse a new wait with no body, with the wrong size, or beside a copy" {
  (body, owners, is_right) =
    each(("xy", ["ann"], true), ("", ["ann"], false), ("x", ["ann"], false), ("xy", ["bob"], false))
  expect is_right == is_allowed(state => {
    if not body.is_empty() { state.add_message("n", body, owners.map(name => Text(name))) }
    state.add_waits("n", WaitingMessage { size: 2, deadline, notice_to: none }, ["bob"])
  })
}

// ## Earlier data

data OldIndexes { mailbox: store.Index<Text>, message: store.Index<MessageId> }

OldIndexes is store.Indexes<CopyKey, MailCopy> {
  fn add_keys(edit self, key: CopyKey, mail_copy: MailCopy) {
    @mailbox.add_amount(key.0, mail_copy.size)
    @message.add(key.1)
  }
}

// The tables of the builds that saved no holders.
type OldState {
  copies: store.Table<CopyKey, MailCopy, store.OnDisk, OldIndexes> = store.Table(),
  chunks: store.Table<(MessageId, Int), Chunk, store.OnDisk> = store.Table(),
}

OldState is store.Tables

OldState is saved_state.Stored {
  fn rules(_before: OldState, _after: OldState, edit _tx: saved_state.Tx) {}
}

const old_database = saved_state.Database<OldState>.new()

// Saves three messages that Ann and Bob share, as one of those builds did.
pub fn save_old_mail() {
  with saved_state.Store = saved_state_disk.open_in(old_database, "data") {
    old_database.change(rules.no_caller(), (state, _) => {
      for id in ["1", "2", "3"] {
        body = "Return-Path: <>\r\nReceived: from tool\r\n{id}\r\n"
        state.chunks.insert((id, 0), Chunk { bytes: body.bytes })
        for mailbox in ["ann", "bob"] {
          state.copies.insert((mailbox, id), MailCopy { size: body.size })
        }
      }
    })
  }
}

fn main() {
  if Env.args() == ["old"] { return save_old_mail() }
  with saved_state.Store = saved_state_disk.open_in(database, "data") {
    add_missing_holders(step_size: 4)
    totals = store.read_state(database.state(), state => check_indexes(state))
    Console.print("{totals.used} {totals.chunks}")
  }
}

test "whatever fails while holders are being added, the next start adds the rest" with scenarios {
  scenarios.run(main, autostart: false, () => {
    expect run_command("old").exit_code == 0
    _ = simulate(() => run_command(""))
    expect run_command("").stdout == "[123, 123, 0] 3\n"
  })
}
