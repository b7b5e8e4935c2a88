test "commands are read in any case" {
  ann = addresses.parse("ann@x") else panic("it's an address")
  expect parse("ehlo tool") == :hello("tool", true)
  expect parse("HELO [127.0.0.1]") == :hello("[127.0.0.1]", false)
  expect parse("mail from: <ann@x> size=12 body=8bitmime") == :mail(ann, 12)
  expect parse("MAIL FROM:<>") == :mail(none, 0)
  expect parse("Rcpt To:<ann@x> ") == :recipient(ann)
}

test "a command with bad arguments is told from a line that isn't one" {
  expect parse(each("HELO", "RSET now", "RCPT TO:<>", "RCPT FROM:<a>")) fails :syntax
  expect parse("DATA now") fails :data_syntax
  expect parse(each("MAIL FROM:a@b", "MAIL FROM:<a", "MAIL FROM:<> SIZE=-1")) fails :syntax
  expect parse(each("MAIL FROM:<> SMTPUTF8", "RCPT TO:<a> NOTIFY=NEVER")) fails :unknown_parameter
  expect parse("STARTTLS") fails :unsupported
  expect parse(each("", "POST / HTTP/1.1")) fails :unknown
}

test "no address can break out of its header" (path: List<u8>) {
  command = parse(concat(["MAIL FROM:<", path, ">"])) catch _ { return }
  if command is :mail(some(sender), _) {
    expect sender.text().bytes.all(byte => 32 < byte < 127 and byte != '>')
  }
}

test "any name of 1 to 255 bytes is taken, and none can break out of its header" (
  start: List<u8>,
  filler: u8,
) {
  name = start + List.filled(each(0, 250, 255, 256), filler)
  given = name.trim()
  line = concat([each("HELO ", "ehlo \t "), name, each("", " \r")])
  if not 1 <= given.size <= 255 {
    expect parse(line) fails :syntax
    return
  }

  :hello(shown, _) = parse(line) else panic("it's a greeting")
  expect shown.size == given.size
  for at, byte in given {
    expect shown.bytes[at] == if 32 < byte < 127 { byte } else { '_' }
  }
}
