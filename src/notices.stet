// Writes failure notices, and knows one when it comes back.
import ./headers
import ./server_lines { date }

// The local name that a notice is from.
pub const author = "mailer-daemon"

// A notice has to fit in its mailbox too, so it quotes little.
const max_quoted_size = 1_000

// A mail reader takes a message with none of these to be ASCII.
const utf8_headers: List<Text> = [
  "MIME-Version: 1.0",
  "Content-Type: text/plain; charset=utf-8",
  "Content-Transfer-Encoding: 8bit",
]

// Whether a message begins by saying that no notice may be sent about it.
pub spec fn has_no_return_path(message: [u8]) -> Bool { message.starts_with("Return-Path: <>\r\n") }

pub fn from_line(domain: Str) -> Text { "From: {author.upper_ascii()}@{domain}\r\n" }

// Whether a message has a notice's From line, which it keeps whoever sends it on.
pub fn has_from_line(message: [u8], domain: Str) -> Bool {
  headers.head_has_line(message, from_line(domain))
}

// The full mailboxes that a message waits for, and when it will stop.
pub data Delay { mailboxes: List<Text>, deadline: Moment }

// Returns a whole message that says which mailboxes missed `original`, and which it waits for. Like
// any failure notice, it has no return path.
pub fn for_sender(
  to: Str,
  missed: [Text],
  original: [u8],
  domain: Str,
  id: Str,
  now: Moment,
  delay: Delay? = none,
) -> List<u8> {
  claim has_no_return_path(result)
  claim headers.is_in_head(result, from_line(domain))

  var lines = List<Text>()
  if not missed.is_empty() {
    lines.push("These mailboxes had no room for your message, and won't get it:")
    lines += address_lines(missed, domain)
  }

  if delay is some(wait) {
    until = date(wait.deadline)
    lines.push("These mailboxes are full, and your message will wait for them until {until}:")
    lines += address_lines(wait.mailboxes, domain)
  }

  lines += ["", "Its headers began:"]
  status = if missed.is_empty() { "Delayed" } else { "Undelivered" }
  write(to, status, lines, domain, id, now, quoted: headers.quote(original, max_quoted_size))
}

// Returns a whole message that says which mailboxes missed one from `sender`. It quotes nothing,
// since that message wasn't for the operator.
pub fn for_operator(
  to: Str,
  sender: Str,
  missed: [Text],
  domain: Str,
  id: Str,
  now: Moment,
) -> List<u8> {
  claim has_no_return_path(result)
  claim headers.is_in_head(result, from_line(domain))

  heading = "These mailboxes had no room for a message from <{sender}>, and won't get it:"
  lines = [heading] + address_lines(missed.sorted(), domain)
  write(to, "Undelivered", lines, domain, id, now, quoted: [])
}

fn write(
  to: Str,
  status: Str,
  lines: [Text],
  domain: Str,
  id: Str,
  now: Moment,
  quoted: [u8],
) -> List<u8> {
  claim has_no_return_path(result)
  claim headers.is_in_head(result, from_line(domain))

  var header_lines: List<Text> = [
    "To: {to}@{domain}",
    "Subject: {status} mail: mailbox full",
    "Date: {date(now)}",
    "Message-ID: <{id}@{domain}>",
    "Auto-Submitted: auto-replied",
  ]
  if not quoted.is_ascii() { header_lines += utf8_headers }

  notice = concat([
    "Return-Path: <>\r\n",
    from_line(domain),
    (header_lines + [""] + lines).join("\r\n"),
    "\r\n",
    quoted,
  ])

  spec second_line = "Return-Path: <>\r\n".size
  prove notice[second_line..].starts_with_no_case_ascii(from_line(domain))
  notice
}

fn address_lines(mailboxes: [Text], domain: Str) -> List<Text> {
  mailboxes.map(mailbox => "  {mailbox}@{domain}")
}

// Two messages with the same headers cause the same notice, so it shows nothing else of either.
pub proof fn notice_shows_only_headers(
  one: [u8],
  other: [u8],
  second_line: Size,
  own: Size,
  size: Size,
  to: Str,
  missed: [Text],
  domain: Str,
  id: Str,
  now: Moment,
  delay: Delay?,
) {
  // Both begin with the server's two lines, and then have `size` bytes of their own headers.
  require second_line <= own and own + size <= min(one.size, other.size)
  require headers.is_one_line(one[..second_line]) and headers.is_one_line(one[second_line..own])
  require headers.has_headers_of_size(one[own..], size)
  require headers.has_headers_of_size(other[own..], size)
  require one[..own + size] == other[..own + size]

  claim for_sender(to, missed, one, domain, id, now, delay)
    == for_sender(to, missed, other, domain, id, now, delay)
}
