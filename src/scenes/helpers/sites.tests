// The settings that scenes start the server with. A scene varies one by its fields, as in
// `Site { ..sites.team, operator: "ann" }`.
import json

pub data Waiting { seconds: Int, max_bytes: Int }

// This isn't the server's own `Directory`, so that a slip in that can't change the JSON too.
pub data Site {
  domain: Text = "corp.test",
  quotas: Map<Text, Int>,
  aliases: Map<Text, List<Text>> = Map(),
  max_message_bytes: Int? = none,
  waiting: Waiting? = none,
  operator: Text? = none,
  begins_full: List<Text> = [],  // the mailboxes that get 1,000 bytes before a scene begins
}

// Adds a mailbox, or changes its quota.
pub fn Site.with_mailbox(take self, name: Str, quota: Int) -> Site {
  @quotas[name] = quota
  self
}

// Adds an alias, or changes its members.
pub fn Site.with_alias(take self, name: Str, members: [Text]) -> Site {
  @aliases[name] = members
  self
}

// Takes a mailbox out of the config, and out of every alias.
pub fn Site.without_mailbox(take self, name: Str) -> Site {
  _ = @quotas.swap_remove(name) else panic("there's no mailbox named {name}")
  for alias in @aliases.keys() { @aliases[alias].retain(member => member != name) }
  self
}

// Returns the config file. `extra` is one more setting's name and its JSON, which may be wrong.
pub fn Site.config(self, extra: (Str, Str)? = none) -> Text {
  mailboxes = @quotas.map((name, quota) => member(name, "\{ \"quota_bytes\": {quota} }"))
  var members: List<Text> = [
    member("domain", json.encode(@domain)),
    member("mailboxes", object(mailboxes)),
    member("aliases", json.encode(@aliases)),
  ]
  if @max_message_bytes is some(bytes) { members.push(member("max_message_bytes", "{bytes}")) }
  if @waiting is some(limits) {
    waiting = json.object().put("seconds", limits.seconds).put("max_bytes", limits.max_bytes)
    members.push(member("waiting", waiting.finish()))
  }

  if @operator is some(name) { members.push(member("operator", json.encode(name))) }
  if extra is some((name, value)) { members.push(member(name, value)) }
  object(members)
}

fn member(name: Str, value: Str) -> Text { "\"{name}\": {value}" }

fn object(members: [Text]) -> Text { "\{ {members.join(", ")} }" }

// Returns a passwords file that has a line for each mailbox.
pub fn Site.passwords(self) -> Text {
  @quotas.keys().map(name => "{name} 0 the-password-of-{name}").join("\n")
}

pub const plenty = 1 << 30

// Cat has room for 1,000 bytes here, and the aliases have loops.
pub const office = Site {
  quotas: Map.of_pairs([("ann", 1_000_000), ("bob", 1_000_000), ("cat", 1_000)]),
  aliases: Map.of_pairs([
    ("all", ["dev", "ops"]),
    ("dev", ["ann", "bob"]),
    ("ops", ["bob", "all"]),
    ("pets", ["cat"]),
    ("void", ["void"]),
  ]),
  max_message_bytes: 200_000,
}

// Cat never has room here, and the others always do.
pub const team = Site {
  quotas: Map.of_pairs([("ann", plenty), ("bob", plenty), ("cat", 0)]),
  aliases: Map.of_pairs([("team", ["bob", "cat"]), ("pets", ["cat"])]),
}

pub const five_seconds = Waiting { seconds: 5, max_bytes: 2_000 }

// Mail may wait an hour for Dan and Eve here, and Cat never has room.
pub const long_wait = Site {
  quotas: Map.of_pairs([
    ("ann", plenty),
    ("bob", plenty),
    ("dan", 1_000),
    ("eve", 1_000),
    ("cat", 0),
  ]),
  aliases: Map.of_pairs([("team", ["bob", "dan", "eve"]), ("all", ["team", "dan", "cat"])]),
  waiting: Waiting { seconds: 3_600, max_bytes: 2_000 },
  begins_full: ["dan", "eve"],
}

pub const brief_wait = Site { ..long_wait, waiting: five_seconds }

// Olga and Pat are the operator here, and Cat never has room.
pub const staffed = Site {
  quotas: Map.of_pairs([
    ("ann", plenty),
    ("bob", plenty),
    ("olga", plenty),
    ("pat", plenty),
    ("dan", 1_000),
    ("cat", 0),
  ]),
  aliases: Map.of_pairs([
    ("away", ["bob", "dan"]),
    ("full", ["dan", "cat"]),
    ("all", ["away", "full"]),
    ("ops", ["olga", "pat"]),
    ("void", []),
  ]),
  operator: "ops",
  begins_full: ["dan"],
}

pub const staffed_brief_wait = Site { ..staffed, waiting: five_seconds }
