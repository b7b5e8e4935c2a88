// Decides who's told when a mailbox is too full for a message. That's settled as the message is
// accepted, and holds for the notice that its time has run out too.
import ./addresses { Address }
import ./directory { Directory }
import ./headers
import ./notices

pub type Audience =
  | nobody
  | sender(name: Text)     // a mailbox or an alias here
  | operator(about: Text)  // whoever that is by then, who's told of mail from this address

pub fn Audience.of(directory: Directory, sender: Address?, body: [u8]) -> Audience {
  spec name = if sender is some(given) { directory.local_name(given) } else { none }
  spec is_local = name is some(known) and directory.has_name(known)

  // A notice says what it is three times: by an empty return path, by its author and by its From
  // line. Any one of them is enough, whatever the config holds.
  spec is_notice = sender is none
    or name == notices.author
    or headers.is_in_head(body, notices.from_line(directory.domain))

  // Nobody is told about a notice. A local sender is told about any other mail of theirs, and the
  // operator, if there's one, about anyone else's.
  claim match result {
    :nobody => is_notice or (not is_local and directory.operator is none)
    :sender(told) => not is_notice and is_local and name == told
    :operator(about) =>
      not is_notice and not is_local and directory.operator is not none and sender?.text() == about
  }

  address = sender else return :nobody
  local_name = directory.local_name(address)
  audience: Audience = if local_name is some(known) and directory.has_name(known) {
    :sender(known)
  } else if directory.operator is not none {
    :operator(address.text())
  } else {
    return :nobody
  }

  // This comes last, since it may read all of a long message.
  counts_as_notice = local_name == notices.author or notices.has_from_line(body, directory.domain)
  if counts_as_notice { :nobody } else { audience }
}

// Nobody is told about a notice that this server wrote, whoever sends it on.
pub proof fn notice_causes_no_other(
  directory: Directory,
  forwarder: Address?,
  to: Str,
  about: Str,
  missed: [Text],
  original: [u8],
  id: Str,
  now: Moment,
  delay: notices.Delay?,
) {
  spec domain = directory.domain
  spec to_sender = notices.for_sender(to, missed, original, domain, id, now, delay)
  spec to_operator = notices.for_operator(to, about, missed, domain, id, now)
  claim Audience.of(directory, forwarder, to_sender) is :nobody
  claim Audience.of(directory, forwarder, to_operator) is :nobody
}
