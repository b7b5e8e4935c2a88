// Returns the message and the input that follows it, or none if the message hasn't ended.
fn decode(wire: Str, max_size: Size = 100) -> (Text, Text)? {
  var decoder = Decoder(max_size)
  used = decoder.feed(wire)
  if not decoder.is_finished() { return none }
  (decoder.take_body()?.utf8_lossy() else "too large", wire[used..])
}

test "a message ends at a line that's just a dot" {
  expect decode(".\r\n") == ("", "")
  expect decode("a\r\n\r\nb.\r\n.\r\nQUIT\r\n") == ("a\r\n\r\nb.\r\n", "QUIT\r\n")
  expect decode("a\r\n.\r") is none
}

test "the first line, or one after CR LF, loses its first dot" {
  expect decode("..\r\n...a\r\n.b\r\n.\rc\r\n.\r\n") == (".\r\n..a\r\nb\r\n\rc\r\n", "")
}

test "a bare LF becomes CR LF, and a bare CR is kept" {
  expect decode("a\n..b\nc\rd\r\r\n.\r\n") == ("a\r\n.b\r\nc\rd\r\r\n", "")
}

test "after a bare LF, a dot before a bare CR is kept" {
  expect decode("\n.\r\r\n.\r\n") == ("\r\n.\r\r\n", "")
}

test "a dot beside a bare LF doesn't end the message" {
  fake_end = each("\n.\n", "\r\n.\n", "\n.\r\n")
  expect decode("a{fake_end}QUIT\r\n.\r\n") == ("a\r\n.\r\nQUIT\r\n", "")
}

test "a message that's too large is still read to its end" {
  expect decode("..bc\r\n.\r\n", max_size: 5) == (".bc\r\n", "")
  expect decode("abcd\r\n.\r\nQUIT", max_size: 5) == ("too large", "QUIT")
}

fn top(message: Str, body_lines: u64) -> Text {
  var encoder = Encoder(body_lines)
  encoder.feed(message).utf8_lossy()
}

test "the top of a message is its headers and the first lines of its body" {
  message = "A: 1\r\n\r\n.one\r\n\r\nthree\r\n"
  expect top(message, 0) == "A: 1\r\n\r\n"
  expect top(message, 2) == "A: 1\r\n\r\n..one\r\n\r\n"
  expect top(message, each(3, 4)) == "A: 1\r\n\r\n..one\r\n\r\nthree\r\n"
  expect top("A: 1\r\nB: 2\r\n", 0) == "A: 1\r\nB: 2\r\n"
}

table Symbol | byte: u8 {
  dot        | '.'
  cr         | '\r'
  letter     | 'a'
  high       | 0xff
}

type PieceSize = Int where 1 <= it <= 9

test "any message reads back, however it's split" (lines: List<List<Symbol>>, size: PieceSize) {
  message = lines.flat_map(line => concat([line.map(symbol => symbol.byte), "\r\n"]))
  var encoder = Encoder(), wire = List<u8>()
  for piece in message.chunks(size) { wire.append(encoder.feed(piece)) }
  wire.extend(".\r\n")

  var decoder = Decoder(message.size), used = 0
  for piece in concat([wire, "QUIT\r\n"]).chunks(size) { used += decoder.feed(piece) }
  expect decoder.is_finished() and used == wire.size
  expect decoder.take_body() == message
}

// What people write, which may have both kinds of line ending.
table Fragment | text: Str {
  dot          | "."
  cr           | "\r"
  lf           | "\n"
  crlf         | "\r\n"
  letter       | "a"
}

// Every client doubles a dot at the start, and they differ on which other dots they double.
table Client | doubles_after: Str {
  smtplib    | "\n"
  curl       | "\r\n"
}

fn Client.wire(self, text: Str) -> Text {
  line_end = @doubles_after
  (line_end + text).replace("{line_end}.", "{line_end}..")[line_end.size..] + ".\r\n"
}

// Returns the message, or none if it's too large. It has to end just where `wire` does.
fn receive(wire: Str, piece_size: PieceSize, max_size: Size) -> Text? {
  var decoder = Decoder(max_size), used = 0
  for piece in concat([wire, "QUIT\r\n"]).chunks(piece_size) { used += decoder.feed(piece) }
  expect decoder.is_finished() and used == wire.size
  decoder.take_body()?.utf8_lossy()
}

test "a message has the lines that were written, whichever client sent it" (
  fragments: List<Fragment>,
  client: Client,
  size: PieceSize,
) {
  text = fragments.map(fragment => fragment.text).join("") + "\r\n"
  wire = client.wire(text)
  lines = text.lines()

  // Only two dots that curl sends after a bare LF can't be told from one that was doubled.
  is_ambiguous = client is :curl and text.replace("\r\n", "|").contains("\n..")
  if is_ambiguous {
    expect receive(wire, size, 2 * wire.size)?.lines().size == lines.size
  } else {
    message = lines.join("\r\n") + "\r\n"
    expect receive(wire, size, message.size) == message
    expect receive(wire, size, message.size - 1) is none
  }
}
