fn with_aliases(aliases: Map<Text, List<Text>>) -> Directory {
  mailboxes = Map.of(["ann", "bob", "cat"], name => (Text(name), Mailbox { quota_bytes: 1 }))
  Directory { domain: "corp.test", mailboxes, aliases }
}

test "nested aliases and loops lead to each mailbox once" {
  directory = with_aliases(Map.of_pairs([
    ("a", ["b", "ann", "ann"]),
    ("b", ["a", "b", "c"]),
    ("c", ["bob", "ann"]),
    ("empty", []),
    ("self", ["self"]),
  ]))
  expect directory.expand([each("a", "b", "c")]).sorted() == ["ann", "bob"]
  expect directory.expand(["cat", "c", "cat"]).sorted() == ["ann", "bob", "cat"]
  expect directory.expand(["empty", "self", "unknown"]) == []
}

test "a very deep nest of aliases, with a huge number of routes through it, is expanded" {
  var aliases = Map<Text, List<Text>>()
  for depth in 0..50_000 { aliases["a{depth}"] = ["a{depth + 1}", "a{depth + 1}", "a0"] }
  aliases["a50000"] = ["cat"]
  expect with_aliases(aliases).expand(["a0"]) == ["cat"]
}

table Letter | text: Str {
  letter     | "a"
  digit      | "1"
  dot        | "."
  plus       | "+"
}

data Spelling { letter: Letter, is_upper: Bool, is_escaped: Bool }
type Spellings = List<Spelling> where 1 <= it.size <= max_name_size

test "every way that SMTP can spell an address gives the same name" (spellings: Spellings) {
  var bare = "", escaped = ""
  for spelling in spellings {
    text = spelling.letter.text
    cased = if spelling.is_upper { text.upper_ascii() } else { Text(text) }
    bare.add(cased)
    escaped.add(if spelling.is_escaped { `\` + cased } else { cased })
  }

  name = each(bare, `"` + escaped + `"`)
  path = each(name, "{name}@corp.test", "{name}@CORP.Test", "@relay:{name}@corp.test")
  expect addresses.parse(path) is some(address)
    and with_aliases(Map()).local_name(address) == spellings.map(it => it.letter.text).join("")
}
