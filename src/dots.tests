// Returns the message and the input that follows it, or none if the message hasn't ended.
fn decode(wire: Str, max_size: Size = 100) -> (Text, Text)? {
  var decoder = Decoder(max_size)
  used = decoder.feed(wire)
  if not decoder.is_finished() { return none }
  (decoder.into_body()?.utf8_lossy() else "too large", wire[used..])
}

test "a message ends at a line that's just a dot" {
  expect decode(".\r\n") == ("", "")
  expect decode("a\r\n\r\nb.\r\n.\r\nQUIT\r\n") == ("a\r\n\r\nb.\r\n", "QUIT\r\n")
  expect decode("a\r\n.\r") is none
}

test "a line loses its first dot" {
  expect decode("..\r\n...a\r\n.b\r\n.\rc\r\n.\r\n") == (".\r\n..a\r\nb\r\n\rc\r\n", "")
}

test "a bare LF becomes CR LF, and a bare CR is kept" {
  expect decode("a\n..b\nc\rd\r\r\n.\r\n") == ("a\r\n.b\r\nc\rd\r\r\n", "")
}

test "a dot beside a bare LF doesn't end the message" {
  fake_end = each("\n.\n", "\r\n.\n", "\n.\r\n")
  expect decode("a{fake_end}QUIT\r\n.\r\n") == ("a\r\n.\r\nQUIT\r\n", "")
}

test "a message that's too large is still read to its end" {
  expect decode("..bc\r\n.\r\n", max_size: 5) == (".bc\r\n", "")
  expect decode("abcd\r\n.\r\nQUIT", max_size: 5) == ("too large", "QUIT")
}
