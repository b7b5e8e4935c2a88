// Random messages, against a plain reading of what a notice quotes.

type Kind = header | continuation | text

table Line     | text: Str            | kind: Kind {
  plain        | "To: ann"            | :header
  no_value     | "X:"                 | :header
  odd_name     | "!9;~::"             | :header
  lone_cr      | "X: a\rb"            | :header
  after_space  | " more: a"           | :continuation
  after_tab    | "\tmore"             | :continuation
  blank        | " "                  | :continuation
  empty        | ""                   | :text
  word         | "hunter2"            | :text
  sentence     | "The password is: a" | :text
  late_colon   | "To : ann"           | :text
  no_name      | ":a: b"              | :text
  control_name | "A\u{7f}: b"         | :text
  accent_name  | "Café: b"            | :text
  after_cr     | "\rTo: ann"          | :text
}

// A header or a continuation gets this many more bytes.
type Padding = Int where 0 <= it <= 500

const server_lines = trace(none, "tool", "corp.test", Moment.epoch())

fn written(line: Line, padding: Padding) -> Text {
  "{line.text}{"x".repeat(if line.kind is :text { 0 } else { padding })}\r\n"
}

fn expected_quote(lines: [(Line, Padding)]) -> Text {
  var own = List<Text>()
  for (line, padding) in lines {
    if line.kind is :text or (line.kind is :continuation and own.is_empty()) { break }
    own.push(written(line, padding))
  }

  var quoted: Text = server_lines
  for line in own {
    if quoted.size + line.size > 1_000 { break }
    quoted.add(line)
  }

  quoted
}

// Returns the quote in the notice about a message that was sent as this text.
fn quote_for(text: Str) -> Text {
  message = server_lines + text
  notice = failure_notice("ann", ["cat"], message, "corp.test", "1", Moment.epoch()).utf8_lossy()
  notice.cut_text("Its headers began:\r\n").1 else panic("it quotes nothing")
}

test "a notice quotes what a plain model does" (lines: List<(Line, Padding)>) {
  text = lines.map(((line, padding)) => written(line, padding)).join("")
  expect quote_for(text) == expected_quote(lines)
}

test "a notice quotes the headers, whether or not a body follows" {
  expect quote_for("A: 1\r\nB: 2\r\n{each("\r\nbody\r\n", "")}") == "{server_lines}A: 1\r\nB: 2\r\n"
}

test "a notice quotes 1,000 bytes at most, in whole lines" {
  header = "A: {"x".repeat(1_000 - server_lines.size - 5)}"
  expect quote_for("{header}\r\nB:\r\n") == "{server_lines}{header}\r\n"
  expect quote_for("{header}x\r\nB:\r\n") == server_lines
}
