// Random messages, against a plain reading of what a notice quotes.

type Kind = subject | header | continuation | text

table Line       | text: Str            | kind: Kind {
  plain          | "To: ann"            | :header
  no_value       | "X:"                 | :header
  odd_name       | "!9;~::"             | :header
  lone_cr        | "X: a\rb"            | :header
  subject        | "Subject: Hi"        | :subject
  other_case     | "sUBJECT:é"          | :subject
  longer_name    | "Subjects: a"        | :header
  shorter_name   | "Subjec: t"          | :header
  accent         | "X: Subject: é"      | :header
  last_ascii     | "X: \u{7f}"          | :header
  false_subject  | " Subject: é"        | :continuation
  spaced_subject | "Subject : a"        | :text
  after_space    | " more: a"           | :continuation
  after_tab      | "\tmore"             | :continuation
  blank          | " "                  | :continuation
  empty          | ""                   | :text
  word           | "hunter2"            | :text
  sentence       | "The password is: a" | :text
  late_colon     | "To : ann"           | :text
  no_name        | ":a: b"              | :text
  control_name   | "A\u{7f}: b"         | :text
  accent_name    | "Café: b"            | :text
  after_cr       | "\rTo: ann"          | :text
}

// A header or a continuation gets this many more bytes.
type Padding = Int where 0 <= it <= 500

const two_lines = server_lines.write(none, "tool", "corp.test", Moment.epoch())

fn written(line: Line, padding: Padding) -> Text {
  "{line.text}{"x".repeat(if line.kind is :text { 0 } else { padding })}\r\n"
}

data Header { kind: Kind, lines: List<Text> }

fn expected_quote(lines: [(Line, Padding)]) -> Text {
  var own = List<Header>()
  for (line, padding) in lines {
    if line.kind is :text or (line.kind is :continuation and own.is_empty()) { break }
    if line.kind is not :continuation { own.push(Header { kind: line.kind, lines: [] }) }
    own[own.size - 1].lines.push(written(line, padding))
  }

  if own.find_where(header => header.kind is :subject) is some(at) {
    subject = own.remove(at)
    own.insert(0, subject)
  }

  var quoted: Text = two_lines
  for line in own.flat_map(header => header.lines) {
    if quoted.size + line.size > 1_000 { break }
    quoted.add(line)
  }

  quoted
}

fn notice_for(text: [u8]) -> List<u8> {
  for_sender("ann", ["cat"], concat([two_lines, text]), "corp.test", "1", Moment.epoch())
}

// Returns the quote in the notice about a message that was sent as this text.
fn quote_for(text: [u8]) -> List<u8> {
  notice_for(text).cut_bytes("Its headers began:\r\n").1 else panic("it quotes nothing")
}

// Returns the notice's own headers that follow its Auto-Submitted line.
fn last_headers_for(text: [u8]) -> List<u8> {
  notice = notice_for(text)
  notice.cut_bytes("\r\n\r\n").0.cut_bytes("auto-replied").1 else panic("it has no such line")
}

const utf8_lines = "\r\nMIME-Version: 1.0\r\nContent-Type: text/plain; charset=utf-8"
  + "\r\nContent-Transfer-Encoding: 8bit"

fn compare_with_model(lines: [(Line, Padding)]) {
  text = lines.map(((line, padding)) => written(line, padding)).join("")
  quoted = expected_quote(lines)
  expect quote_for(text) == quoted
  expect last_headers_for(text) == if quoted.is_ascii() { "" } else { utf8_lines }
}

test "a notice quotes what a plain model does" (lines: List<(Line, Padding)>) {
  compare_with_model(lines)
}

// Drawn lines seldom get far without some text, and these do.
test "a notice quotes what that model does of many headers" (lines: List<(Line, Padding)>) {
  compare_with_model(lines.filter(((line, _)) => line.kind is not :text))
}

test "a notice quotes a high byte unchanged, even if it isn't UTF-8" {
  header = concat(["X: ", [u8(each(128, 0xE9, 255))], "\r\n"])
  expect quote_for(header) == concat([two_lines, header])
  expect last_headers_for(header) == utf8_lines
}

test "a notice quotes the headers, whether or not a body follows" {
  expect quote_for("A: 1\r\nB: 2\r\n{each("\r\nbody\r\n", "")}") == "{two_lines}A: 1\r\nB: 2\r\n"
}

test "a notice quotes 1,000 bytes at most, in whole lines" {
  header = "A: {"x".repeat(1_000 - two_lines.size - 5)}"
  expect quote_for("{header}\r\nB:\r\n") == "{two_lines}{header}\r\n"
  expect quote_for("{header}x\r\nB:\r\n") == two_lines
}
