// What a sender's notice quotes of the message.
import server/scenarios { wait }
import /src/main { run_scene }
import ./helpers/expected { missed_heading }
import ./helpers/pop3 { inbox, only_message, read_mailbox }
import ./helpers/sites { Site, Waiting }
import ./helpers/smtp { ann, fill, missed_one, post, trace_size, waits_for }

with scenarios

// Cat never has room here, and Dan has room for 1,000 bytes.
const payroll = Site {
  quotas: Map.of_pairs([
    ("ann", 8 << 30),
    ("bob", 8 << 30),
    ("hr", 8 << 30),
    ("dan", 1_000),
    ("cat", 0),
  ]),
  aliases: Map.of_pairs([("dev", ["ann", "bob"]), ("pay", ["hr", "cat"])]),
}

// Returns what a notice quotes after the server's two lines.
fn own_quote(notice: [Text], sender: Str) -> List<Text> {
  heading = notice.find("Its headers began:") else panic("it quotes nothing")
  expect notice[heading + 1] == "Return-Path: <{sender}>"
  expect notice[heading + 2].starts_with("Received: from tool by corp.test; ")
  notice[heading + 3..]
}

const dev = "dev@corp.test"
const secret_text = "The new payroll password is\r\nhunter2"

const utf8_headers: List<Text> = [
  "MIME-Version: 1.0",
  "Content-Type: text/plain; charset=utf-8",
  "Content-Transfer-Encoding: 8bit",
]

test "a notice quotes nothing from the first line that's no part of a header" {
  cases: List<(Text, List<Text>)> = [
    (secret_text, []),
    ("  hunter2\r\nhunter2", []),
    ("Subject: Pay\r\nThe password is\r\nNote: hunter2", ["Subject: Pay"]),
  ]
  (text, quoted) = each(cases)
  run_scene(payroll, () => {
    expect post(dev, ["pay"], text) == missed_one
    expect inbox("hr") == [text]
    for mailbox in ["ann", "bob"] {
      notice = only_message(mailbox)
      expect notice[8..11] == [missed_heading, "  cat@corp.test", ""]
      expect own_quote(notice, dev) == quoted
    }
  })
}

test "a notice that a message waits, or that its time has run out, quotes none of its text" {
  run_scene(Site { ..payroll, waiting: sites.five_seconds }, () => {
    fill(["dan"])
    expect post(dev, ["dan"], secret_text) == waits_for(1, full: 1)
    wait(11s)
    expect read_mailbox("bob").map(notice => own_quote(notice, dev)) == [[], []]
  })
}

test "a notice quotes the subject first, and the copies keep their order" {
  run_scene(payroll, () => {
    to_line = "To: {"x".repeat(1_196)}"
    text = "From: {ann}\r\n{to_line}\r\nsubject: Nightly\r\n build\r\nX-Job: 7\r\n\r\nDone"
    expect post(ann, ["pay"], text) == missed_one
    expect own_quote(only_message("ann"), ann) == ["subject: Nightly", " build", "From: {ann}"]
    expect inbox("hr") == [text]
  })
}

test "a notice says that it's UTF-8 if the subject needs that, and not if only the text does" {
  cases: List<(Text, Text, List<Text>)> = [
    ("Subject: Café closed", "Done", utf8_headers),
    ("Subject: Build", "Café", []),
  ]
  (subject, text, added) = each(cases)
  run_scene(payroll, () => {
    expect post(ann, ["pay"], "{subject}\r\n\r\n{text}") == missed_one
    notice = only_message("ann")
    expect notice[6..9 + added.size]
      == ["Auto-Submitted: auto-replied"] + added + ["", missed_heading]
    expect own_quote(notice, ann) == [subject]
  })
}

test "both notices quote the subject, wherever it falls among a stored message's pieces" {
  waiting = Waiting { seconds: 5, max_bytes: 200_000 }
  run_scene(Site { ..payroll.with_mailbox("dan", 200_000), waiting }, () => {
    fill(["dan"], 200_000)
    subject_start = (64 << 10) * each(1, 2) - each(-1, 0, 4, 15, 16, 17, 23, 24, 40)
    to_line = "To: {"x".repeat(subject_start - trace_size - ann.size - 6)}"
    text = "{to_line}\r\nSubject: Café\r\n more\r\n{secret_text}"
    expect post(ann, ["dan"], text) == waits_for(1, full: 1)
    wait(11s)
    notices = read_mailbox("ann")
    expect notices.size == 2
    for notice in notices {
      expect own_quote(notice, ann) == ["Subject: Café", " more"] and notice[7..10] == utf8_headers
    }
  })
}
