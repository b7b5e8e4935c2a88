// Mail addresses, as SMTP writes them.

// The limit of RFC 5321, less the angle brackets.
const max_address_size = 254

// An address is copied into headers and replies, so it has no spaces or control characters. One
// with no domain, such as <postmaster>, is local.
pub type Address { pub readonly name: Text, pub readonly domain: Text? }

fn is_word(text: Str) -> Bool {
  not text.is_empty() and text.bytes.all(byte => byte is '!'..='~' and byte is not '<' | '>')
}

// Parses what's between the angle brackets.
pub fn parse(path: Str) -> Address? {
  if path.size > max_address_size or not is_word(path) { return none }

  // RFC 5321 says to ignore a source route, as in <@relay:ann@example.com>.
  address = if path.starts_with("@") { try path.cut(':').1 } else { path }
  (name, domain) = address.cut_last('@')
  if name.is_empty() or domain == "" { return none }
  Address { name, domain }
}

// Returns the name without any quotes and their escapes, which RFC 5321 says make no difference.
pub fn Address.unquoted_name(self) -> Text {
  quoted = @name.strip_prefix(`"`)?.strip_suffix(`"`) else return @name
  var name = "", is_escaped = false
  for char in quoted.chars {
    is_escaped = char == '\\' and not is_escaped
    if not is_escaped { name.push_char(char) }
  }

  if is_escaped { @name } else { name }  // An escaped quote doesn't close the name.
}

pub fn Address.text(self) -> Text {
  if @domain is some(domain) { "{@name}@{domain}" } else { @name }
}

expect parse("Ann@Example.com") == Address { name: "Ann", domain: "Example.com" }
expect parse("postmaster") == Address { name: "postmaster", domain: none }
expect parse("@a,@b:ann@c")?.text() == "ann@c"
expect parse(each("", "ann@", "@b", "@b:", "a b@c", "a\r@c", "é@c", "a".repeat(255))) is none
expect parse(`"a\\b"@c`)?.unquoted_name() == `a\b`
expect parse(`"ann\"@c`)?.unquoted_name() == `"ann\"`
