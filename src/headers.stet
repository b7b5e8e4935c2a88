// The text that the server itself puts in mail.
import time
import ./addresses { Address }

// The local name that a notice is from.
pub const notice_author = "mailer-daemon"

// A notice has to fit in its mailbox too, so it quotes little.
const max_quoted_size = 1_000

// A mail reader takes a message with none of these to be ASCII.
const utf8_headers: List<Text> = [
  "MIME-Version: 1.0",
  "Content-Type: text/plain; charset=utf-8",
  "Content-Transfer-Encoding: 8bit",
]

fn date(now: Moment) -> Text { time.format_http(now).replace("GMT", "+0000") }

// Whether a message begins by saying that no notice may be sent about it.
pub spec fn has_no_return_path(message: [u8]) -> Bool { message.starts_with("Return-Path: <>\r\n") }

pub fn notice_from_line(domain: Str) -> Text { "From: {notice_author.upper_ascii()}@{domain}\r\n" }

// Whether a message has a notice's From line, in any case, with no empty line above it. Every line
// of a message ends in CR LF by the time that it's delivered.
pub spec fn has_notice_header(message: [u8], from_line: [u8]) -> Bool {
  any at in 0..message.size {
    begins_line(message, at)
      and message[at..].starts_with_no_case_ascii(from_line)
      and every above in 0..at {
        not (begins_line(message, above) and message[above..].starts_with("\r\n"))
      }
  }
}

pub spec fn begins_line(message: [u8], at: Int) -> Bool { at == 0 or message.get(at - 1) == '\n' }

// Whether a message is one of this server's notices, whoever has sent it on.
pub fn is_notice(message: [u8], domain: Str) -> Bool {
  claim result == has_notice_header(message, notice_from_line(domain))

  from_line = notice_from_line(domain)
  for at in 0..message.size {
    if at > 0 and message[at - 1] != '\n' { continue }
    if message[at..].starts_with_no_case_ascii(from_line) { return true }
    if message[at..].starts_with("\r\n") { return false }
  }

  false
}

pub fn return_path(sender: Address?) -> Text { "<{sender?.text() else ""}>" }

// The lines that go at the top of a message. They name no recipient, so all copies can share them.
pub fn trace(sender: Address?, client: Str, domain: Str, now: Moment) -> Text {
  "Return-Path: {return_path(sender)}\r\nReceived: from {client} by {domain}; {date(now)}\r\n"
}

expect trace(none, "tool", "corp.test", Moment.epoch())
  == "Return-Path: <>\r\nReceived: from tool by corp.test; Thu, 01 Jan 1970 00:00:00 +0000\r\n"

// The full mailboxes that a message waits for, and when it will stop.
pub data Delay { mailboxes: List<Text>, deadline: Moment }

// Returns a whole message that says which mailboxes missed `original`, and which it waits for. Like
// any failure notice, it has no return path.
pub fn failure_notice(
  to: Str,
  missed: [Text],
  original: [u8],
  domain: Str,
  id: Str,
  now: Moment,
  delay: Delay? = none,
) -> List<u8> {
  claim has_no_return_path(result)
  claim has_notice_header(result, notice_from_line(domain))

  var lines = List<Text>()
  if not missed.is_empty() {
    lines.push("These mailboxes had no room for your message, and won't get it:")
    lines += address_lines(missed, domain)
  }

  if delay is some(wait) {
    until = date(wait.deadline)
    lines.push("These mailboxes are full, and your message will wait for them until {until}:")
    lines += address_lines(wait.mailboxes, domain)
  }

  lines += ["", "Its headers began:"]
  status = if missed.is_empty() { "Delayed" } else { "Undelivered" }
  write_notice(to, status, lines, domain, id, now, quoted: Headers.of(original).quote())
}

// Returns a whole message that says which mailboxes missed one from `sender`. It quotes nothing,
// since that message wasn't for the operator.
pub fn operator_notice(
  to: Str,
  sender: Str,
  missed: [Text],
  domain: Str,
  id: Str,
  now: Moment,
) -> List<u8> {
  claim has_no_return_path(result)
  claim has_notice_header(result, notice_from_line(domain))

  heading = "These mailboxes had no room for a message from <{sender}>, and won't get it:"
  lines = [heading] + address_lines(missed.sorted(), domain)
  write_notice(to, "Undelivered", lines, domain, id, now, quoted: [])
}

fn write_notice(
  to: Str,
  status: Str,
  lines: [Text],
  domain: Str,
  id: Str,
  now: Moment,
  quoted: [u8],
) -> List<u8> {
  claim has_no_return_path(result)
  claim has_notice_header(result, notice_from_line(domain))

  var header_lines: List<Text> = [
    "To: {to}@{domain}",
    "Subject: {status} mail: mailbox full",
    "Date: {date(now)}",
    "Message-ID: <{id}@{domain}>",
    "Auto-Submitted: auto-replied",
  ]
  if not quoted.is_ascii() { header_lines += utf8_headers }

  notice = concat([
    "Return-Path: <>\r\n",
    notice_from_line(domain),
    (header_lines + [""] + lines).join("\r\n"),
    "\r\n",
    quoted,
  ])

  spec second_line = "Return-Path: <>\r\n".size
  prove notice[second_line..].starts_with_no_case_ascii(notice_from_line(domain))
  notice
}

fn address_lines(mailboxes: [Text], domain: Str) -> List<Text> {
  mailboxes.map(mailbox => "  {mailbox}@{domain}")
}

// ## What a notice quotes

// Whether a text begins with a name and a colon.
pub spec fn begins_header(text: [u8]) -> Bool {
  any colon in 1..text.size {
    text[colon] == ':' and every at in 0..colon { '!' <= text[at] <= '~' and text[at] != ':' }
  }
}

// Whether the line at `at` is part of a header, if all the lines above it are.
pub spec fn is_header_line(text: [u8], at: Int) -> Bool {
  begins_header(text[at..]) or (at > 0 and text.get(at) is some(' ' | '\t'))
}

// Whether the headers of a text are its first `size` bytes.
pub spec fn has_headers_of_size(text: [u8], size: Int) -> Bool {
  0 <= size <= text.size
    and begins_line(text, size)
    and not is_header_line(text, size)
    and every at in 0..size {
      if begins_line(text, at) { is_header_line(text, at) }
    }
}

pub spec fn is_one_line(text: [u8]) -> Bool { text.find('\n') == text.size - 1 }

// Two messages with the same headers cause the same notice, so it shows nothing else of either.
pub proof fn notice_shows_only_headers(
  one: [u8],
  other: [u8],
  second_line: Size,
  own: Size,
  size: Size,
  to: Str,
  missed: [Text],
  domain: Str,
  id: Str,
  now: Moment,
  delay: Delay?,
) {
  // Both begin with the server's two lines, and then have `size` bytes of their own headers.
  require second_line <= own and own + size <= min(one.size, other.size)
  require is_one_line(one[..second_line]) and is_one_line(one[second_line..own])
  require has_headers_of_size(one[own..], size)
  require has_headers_of_size(other[own..], size)
  require one[..own + size] == other[..own + size]

  claim failure_notice(to, missed, one, domain, id, now, delay)
    == failure_notice(to, missed, other, domain, id, now, delay)
}

// The server's two lines and the sender's headers, in whole lines. They're kept apart, or a first
// line that begins with a space would pass for more of the Received line.
type Headers { server_lines: [u8], own: [u8] }

fn Headers.of(message: [u8]) -> Headers {
  second_line = first_line(message).size
  own = second_line + first_line(message[second_line..]).size
  Headers { server_lines: message[..own], own: leading_headers(message[own..]) }
}

// Whether the start of a message has all of its headers, however it goes on.
pub fn has_all_headers(start: [u8]) -> Bool {
  found = Headers.of(start)
  start[found.server_lines.size + found.own.size..].has('\n')
}

// Returns as many whole lines as a notice may quote, with the subject ahead of the other headers.
fn Headers.quote(self) -> List<u8> {
  (start, end) = find_subject(@own) else (0, 0)
  parts = [@server_lines, @own[start..end], @own[..start], @own[end..]]
  lines = parts.map(bytes => bytes.first_items(max_quoted_size)).join("")
  last_end = lines.first_items(max_quoted_size).find_last('\n') else return []
  lines[..last_end + 1]
}

// Returns where the first Subject header starts and ends.
fn find_subject(own: [u8]) -> (Size, Size)? {
  var start = 0
  while not own[start..].starts_with_no_case_ascii("Subject:") {
    start += (try own[start..].find('\n')) + 1
  }

  var end = start + first_line(own[start..]).size
  while is_continuation(first_line(own[end..])) { end += first_line(own[end..]).size }
  (start, end)
}

// Returns a text's first line with its ending, or nothing if it has no whole line.
fn first_line(text: [u8]) -> [u8] {
  end = text.find('\n') else return []
  text[..end + 1]
}

fn leading_headers(text: [u8]) -> [u8] {
  claim result == text[..result.size]
  claim every size in 0..=text.size {
    if has_headers_of_size(text, size) { result.size == size }
  }

  var size = 0
  loop {
    // Each line so far is part of a header, so the headers can't end any sooner.
    invariant size <= text.size and begins_line(text, size)
    invariant every at in 0..size {
      if begins_line(text, at) { is_header_line(text, at) }
    }

    line = first_line(text[size..])
    is_continued = size > 0 and is_continuation(line)
    if not is_continued and not is_named(line) { return text[..size] }
    size += line.size
  }
}

fn is_continuation(line: [u8]) -> Bool { line.first() is some(' ' | '\t') }

fn is_named(line: [u8]) -> Bool {
  claim result == begins_header(line)

  end = line.find_where(byte => byte == ':' or byte is not '!'..='~') else return false
  end > 0 and line[end] == ':'
}
