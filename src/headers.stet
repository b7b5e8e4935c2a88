// Reads the top of a message. Two jobs need that, and they stop at different lines on purpose,
// since each is safe only if it errs in its own direction.
//
// - A message's *head* is every line above its first empty one, whatever those lines hold. It's
//   searched for a notice's From line. Stopping any sooner could miss one, and cause a notice about
//   a notice.
// - Its *headers* end at the first line that's no part of a header. They're what a notice may
//   quote. Going on to an empty line could show a script's text to people whom it wasn't for.
//
// Every line of a message ends in CR LF by the time that it's delivered.

pub spec fn begins_line(message: [u8], at: Int) -> Bool { at == 0 or message.get(at - 1) == '\n' }

// ## The head

// Whether a message has this line, in any case, with no empty line above it.
pub spec fn is_in_head(message: [u8], line: [u8]) -> Bool {
  any at in 0..message.size {
    begins_line(message, at)
      and message[at..].starts_with_no_case_ascii(line)
      and every above in 0..at {
        not (begins_line(message, above) and message[above..].starts_with("\r\n"))
      }
  }
}

// `line` is a whole line, with its CR LF.
pub fn head_has_line(message: [u8], line: [u8]) -> Bool {
  claim result == is_in_head(message, line)

  for at in 0..message.size {
    if at > 0 and message[at - 1] != '\n' { continue }
    if message[at..].starts_with_no_case_ascii(line) { return true }
    if message[at..].starts_with("\r\n") { return false }
  }

  false
}

// ## The headers

// Whether a text begins with a name and a colon.
pub spec fn begins_header(text: [u8]) -> Bool {
  any colon in 1..text.size {
    text[colon] == ':' and every at in 0..colon { '!' <= text[at] <= '~' and text[at] != ':' }
  }
}

// Whether the line at `at` is part of a header, if all the lines above it are.
pub spec fn is_header_line(text: [u8], at: Int) -> Bool {
  begins_header(text[at..]) or (at > 0 and text.get(at) is some(' ' | '\t'))
}

// Whether the headers of a text are its first `size` bytes.
pub spec fn has_headers_of_size(text: [u8], size: Int) -> Bool {
  0 <= size <= text.size
    and begins_line(text, size)
    and not is_header_line(text, size)
    and every at in 0..size {
      if begins_line(text, at) { is_header_line(text, at) }
    }
}

pub spec fn is_one_line(text: [u8]) -> Bool { text.find('\n') == text.size - 1 }

// The server's two lines and the sender's headers, in whole lines. They're kept apart, or a first
// line that begins with a space would pass for more of the Received line.
type Headers { server_lines: [u8], own: [u8] }

fn Headers.of(message: [u8]) -> Headers {
  second_line = first_line(message).size
  own = second_line + first_line(message[second_line..]).size
  Headers { server_lines: message[..own], own: leading_headers(message[own..]) }
}

// Whether the start of a message has all of its headers, however it goes on.
pub fn has_all_headers(start: [u8]) -> Bool {
  found = Headers.of(start)
  start[found.server_lines.size + found.own.size..].has('\n')
}

// Returns as many whole lines of a message's headers as fit in `max_size`, below the server's two
// and with the subject ahead of the others.
pub fn quote(message: [u8], max_size: Size) -> List<u8> { Headers.of(message).quote(max_size) }

fn Headers.quote(self, max_size: Size) -> List<u8> {
  (start, end) = find_subject(@own) else (0, 0)
  parts = [@server_lines, @own[start..end], @own[..start], @own[end..]]
  lines = parts.map(bytes => bytes.first_items(max_size)).join("")
  last_end = lines.first_items(max_size).find_last('\n') else return []
  lines[..last_end + 1]
}

// Returns where the first Subject header starts and ends.
fn find_subject(own: [u8]) -> (Size, Size)? {
  var start = 0
  while not own[start..].starts_with_no_case_ascii("Subject:") {
    start += (try own[start..].find('\n')) + 1
  }

  var end = start + first_line(own[start..]).size
  while is_continuation(first_line(own[end..])) { end += first_line(own[end..]).size }
  (start, end)
}

// Returns a text's first line with its ending, or nothing if it has no whole line.
fn first_line(text: [u8]) -> [u8] {
  end = text.find('\n') else return []
  text[..end + 1]
}

fn leading_headers(text: [u8]) -> [u8] {
  claim result == text[..result.size]
  claim every size in 0..=text.size {
    if has_headers_of_size(text, size) { result.size == size }
  }

  var size = 0
  loop {
    // Each line so far is part of a header, so the headers can't end any sooner.
    invariant size <= text.size and begins_line(text, size)
    invariant every at in 0..size {
      if begins_line(text, at) { is_header_line(text, at) }
    }

    line = first_line(text[size..])
    is_continued = size > 0 and is_continuation(line)
    if not is_continued and not is_named(line) { return text[..size] }
    size += line.size
  }
}

fn is_continuation(line: [u8]) -> Bool { line.first() is some(' ' | '\t') }

fn is_named(line: [u8]) -> Bool {
  claim result == begins_header(line)

  end = line.find_where(byte => byte == ':' or byte is not '!'..='~') else return false
  end > 0 and line[end] == ':'
}
