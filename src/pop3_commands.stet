// Parses the commands of POP3 (RFC 1939, and CAPA from RFC 2449).

// A message's position in the session's listing, as the client gave it. The first is 1.
pub type Number = u64

// The commands that need a signed-in session.
pub type Action =
  | stat
  | list(Number?)
  | list_ids(Number?)
  | retrieve(Number)
  | top(Number, u64)
  | delete(Number)
  | reset
  | noop

pub type Command = capabilities | user(Text) | password(Text) | quit | action(Action)

pub table BadCommand | reply: Str {
  unknown            | "-ERR Unknown command"
  unsupported        | "-ERR Command not implemented"
  syntax             | "-ERR Bad arguments"
}

pub fn parse(line: [u8]) -> Command {
  text = line.utf8_lossy()
  (verb, rest) = text.cut(' ')
  arguments = (rest else "").words().list()
  match (verb.upper_ascii(), arguments) {
    ("CAPA", []) => :capabilities
    ("USER", [name]) => :user(name)
    ("PASS", _) => :password(rest else "")
    ("QUIT", []) => :quit
    ("STAT", []) => :action(:stat)
    ("LIST", []) => :action(:list(none))
    ("LIST", [number]) => :action(:list(parse_number(number)))
    ("UIDL", []) => :action(:list_ids(none))
    ("UIDL", [number]) => :action(:list_ids(parse_number(number)))
    ("RETR", [number]) => :action(:retrieve(parse_number(number)))
    ("TOP", [number, lines]) => :action(:top(parse_number(number), parse_number(lines)))
    ("DELE", [number]) => :action(:delete(parse_number(number)))
    ("RSET", []) => :action(:reset)
    ("NOOP", []) => :action(:noop)
    ("CAPA" | "USER" | "QUIT" | "STAT" | "LIST" | "UIDL" | "NOOP", _) => fail BadCommand.syntax
    ("RETR" | "TOP" | "DELE" | "RSET", _) => fail BadCommand.syntax
    ("APOP" | "AUTH" | "STLS" | "UTF8" | "LANG" | "LAST", _) => fail BadCommand.unsupported
    else => fail BadCommand.unknown
  }
}

fn parse_number(digits: Str) -> u64 { digits.to_u64() else fail BadCommand.syntax }

expect parse("list  2 ") == :action(:list(2))
expect parse("PASS two words") == :password("two words")
expect parse(each("LIST -1", "LIST 1 2", "UIDL x", "QUIT now", "USER")) fails :syntax
expect parse("STLS") fails :unsupported
expect parse(each("", "QUI", "GET / HTTP/1.1")) fails :unknown
