// The operator's config file, which says who can get mail here.
import json { Json }
import settings
import ./addresses { Address }

pub const max_name_size = 64
const max_domain_size = 189  // With a name and an @, this is the longest address.

// The store saves a message in one change, which may write 64 MiB.
const largest_message = 32 << 20

type MessageLimit = Int where 1 <= it <= largest_message

pub data Mailbox { quota_bytes: Size }

type WaitSeconds = Int where 1 <= it <= 2_592_000
type WaitBytes = Int where 0 <= it

// How long a message may wait for a full mailbox, and what all such mail may add up to.
pub data WaitLimits { seconds: WaitSeconds, max_bytes: WaitBytes }

pub data Directory {
  domain: Text,
  mailboxes: Map<Text, Mailbox>,
  aliases: Map<Text, List<Text>> = Map(),
  max_message_bytes: MessageLimit = largest_message,
  waiting: WaitLimits? = none,
  operator: Text? = none,  // who's told of lost mail whose sender isn't local
}

pub Directory is Json { null_is_none = false }

pub fn load(file: Path) -> Directory {
  directory = settings.json_file<Directory>(file)
  directory.check()
  directory
}

fn is_name(text: Str, max_size: Size) -> Bool {
  1 <= text.size <= max_size
    and text.bytes.all(byte => byte is 'a'..='z' | '0'..='9' | '.' | '_' | '-' | '+')
}

fn check_name(name: Str, max_size: Size) {
  if not is_name(name, max_size) {
    fail settings.invalid("--config", "{name} must be 1 to {max_size} of a-z 0-9 . _ - +")
  }
}

fn Directory.check(self) {
  check_name(@domain, max_domain_size)
  for name, _ in @mailboxes { check_name(name, max_name_size) }

  for name, members in @aliases {
    check_name(name, max_name_size)
    if @mailboxes.has(name) {
      fail settings.invalid("--config", "{name} is both a mailbox and an alias")
    }

    for member in members {
      if not @has_name(member) {
        fail settings.invalid("--config", "the alias {name} has an unknown member, {member}")
      }
    }
  }

  if @operator is some(name) and not @has_name(name) {
    fail settings.invalid("--config", "the operator {name} isn't a mailbox or an alias")
  }
}

pub fn Directory.has_name(self, name: Str) -> Bool { @mailboxes.has(name) or @aliases.has(name) }

// Returns the name that an address has here, whether or not anything goes by that name, or none if
// it's in another domain. Case and quotes are ignored.
pub fn Directory.local_name(self, address: Address) -> Text? {
  if address.domain is some(domain) and domain.lower_ascii() != @domain { return none }
  address.unquoted_name().lower_ascii()
}

// ## Aliases

// Whether a group has every member of each alias that's in it.
pub spec fn Directory.is_closed(self, group: Set<Text>) -> Bool {
  every name in group { @has_members(group, name) }
}

pub spec fn Directory.has_members(self, group: Set<Text>, name: Text) -> Bool {
  if @aliases.get(name) is some(members) {
    every member in members { group.has(member) }
  }
}

// Whether following aliases from `names`, any number of times, leads to `target`. That's so if no
// closed group can have those names and leave it out.
pub spec fn Directory.leads_to(self, names: [Text], target: Text) -> Bool {
  every group: Set<Text> {
    if @is_closed(group) and every name in names { group.has(name) } { group.has(target) }
  }
}

// Returns the mailboxes that these names lead to, each once.
pub fn Directory.expand(self, names: [Text]) -> List<Text> {
  claim every name: Text {
    result.has(name) == (@mailboxes.has(name) and @leads_to(names, name))
  }

  claim result.all_distinct(name => name)
  claim terminates

  @names_reached(names).keys().filter(name => @mailboxes.has(name))
}

// Each name is followed only the first time that it's seen, which is what ends a loop.
fn Directory.names_reached(self, names: [Text]) -> Set<Text> {
  claim @is_closed(result) and every name in names { result.has(name) }
  claim every name in result { @leads_to(names, name) }

  spec all_names = names + @aliases.values().flat_map(members => members)
  var seen = Set.of(names), next = 0
  while next < seen.size {
    invariant every name in names { seen.has(name) }
    invariant every name in seen { @leads_to(names, name) }
    invariant every i in 0..next { @has_members(seen, seen.key_at(i)) }
    invariant every name in seen { all_names.has(name) }
    decreases all_names.size - next

    proof pigeonhole(seen.keys(), name => name, all_names)

    if @aliases.get(seen.key_at(next)) is some(members) { seen.extend(members) }
    next += 1
  }

  seen
}
