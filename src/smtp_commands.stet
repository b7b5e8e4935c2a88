// Parses the commands of SMTP (RFC 5321).
import ./addresses { Address }

pub type Command =
  | hello(client: Text, is_extended: Bool)
  | mail(sender: Address?, declared_size: u64)  // The size is 0 if the client didn't give one.
  | recipient(Address)
  | data
  | reset
  | noop
  | verify
  | quit

// After a line that isn't a command, the client may be speaking another protocol, and after a bad
// DATA it may be sending its message. Either way, its later lines mustn't run as commands.
pub table BadCommand | reply: Str                          | ends_session: Bool {
  unknown            | "500 5.5.2 Unknown command"         | true
  unsupported        | "502 5.5.1 Command not implemented" | false
  syntax             | "501 5.5.4 Bad arguments"           | false
  data_syntax        | "501 5.5.4 Bad arguments"           | true
  unknown_parameter  | "555 5.5.4 Unknown parameter"       | false
}

// Whether the client may have meant this line as DATA, however badly it's written.
pub spec fn is_data(line: [u8]) -> Bool { line.starts_with_no_case_ascii("DATA") }

pub fn parse(line: [u8]) -> Command {
  claim if is_data(line) {
    (succeeds and result is :data) or fails :data_syntax or fails :unknown
  }

  text = line.utf8_lossy()
  (verb, rest) = text.cut(' ')
  argument = (rest else "").trim()
  match verb.upper_ascii() {
    "HELO" => :hello(parse_client(line), false)
    "EHLO" => :hello(parse_client(line), true)
    "MAIL" => parse_mail(argument)
    "RCPT" => parse_recipient(argument)
    "DATA" if argument.is_empty() => :data
    "RSET" if argument.is_empty() => :reset
    "QUIT" if argument.is_empty() => :quit
    "DATA" => fail BadCommand.data_syntax
    "RSET" | "QUIT" => fail BadCommand.syntax
    "NOOP" => :noop
    "VRFY" => :verify
    "EXPN" | "HELP" | "AUTH" | "STARTTLS" | "ETRN" | "TURN" => fail BadCommand.unsupported
    else => fail BadCommand.unknown
  }
}

// Returns a greeting's name as the Received line shows it. It may be any bytes, since curl greets
// with the name of the file that it's sending.
fn parse_client(line: [u8]) -> Text {
  given = (line.cut(' ').1 else []).trim()
  if not 1 <= given.size <= 255 { fail BadCommand.syntax }
  var name = ""
  for byte in given {
    name.push(if byte is '!'..='~' { byte } else { '_' })
  }

  name
}

fn parse_mail(argument: Str) -> Command {
  (path, parameters) = split_path(argument, "FROM") else fail BadCommand.syntax
  var declared_size: u64 = 0
  for parameter in parameters.upper_ascii().words() {
    match parameter.cut('=') {
      ("SIZE", some(digits)) => declared_size = digits.to_u64() else fail BadCommand.syntax
      ("BODY", some("7BIT" | "8BITMIME")) => {}
      else => fail BadCommand.unknown_parameter
    }
  }

  if path.is_empty() { return :mail(none, declared_size) }
  sender = addresses.parse(path) else fail BadCommand.syntax
  :mail(sender, declared_size)
}

fn parse_recipient(argument: Str) -> Command {
  (path, parameters) = split_path(argument, "TO") else fail BadCommand.syntax
  if not parameters.is_empty() { fail BadCommand.unknown_parameter }
  :recipient(addresses.parse(path) else fail BadCommand.syntax)
}

// Splits "KEYWORD:<path> parameters". Many clients put a space after the colon.
fn split_path(argument: Str, keyword: Str) -> (Str, Str)? {
  (given_keyword, rest) = argument.cut(':')
  if not given_keyword.equals_no_case_ascii(keyword) { return none }
  (path, parameters) = (try (try rest).trim_start().strip_prefix("<")).cut('>')
  (path, try parameters)
}
