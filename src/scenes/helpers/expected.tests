// What the server's notices should say, written out apart from the code that writes them.
import ./smtp { ci }

pub const undelivered = "Subject: Undelivered mail: mailbox full"
pub const missed_heading = "These mailboxes had no room for your message, and won't get it:"

// Expects the notice that time ran out for just these mailboxes, on a message from `post_sized`.
pub fn expect_ran_out(notice: [Text], mailboxes: [Str]) {
  expect notice[3] == undelivered and notice[8] == missed_heading
  expect notice[9..notice.size - 5] == mailboxes.map(mailbox => "  {mailbox}@corp.test")
  expect notice.last_items(5) is ["", "Its headers began:", path, _, "Subject: Hi"]
    and path.starts_with("Return-Path: <")
}

// Expects the whole of an operator's notice that just these mailboxes missed a message.
pub fn expect_report(notice: [Text], mailboxes: [Str], sender: Str = ci, to: Str = "ops") {
  expect notice[..4]
    == ["Return-Path: <>", "From: MAILER-DAEMON@corp.test", "To: {to}@corp.test", undelivered]
  expect notice[4].starts_with("Date: ") and notice[5].starts_with("Message-ID: <")
  expect notice[6..9] == [
    "Auto-Submitted: auto-replied",
    "",
    "These mailboxes had no room for a message from <{sender}>, and won't get it:",
  ]
  expect notice[9..] == mailboxes.map(mailbox => "  {mailbox}@corp.test")
}
