// The text that the server itself puts in mail.
import time
import ./addresses { Address }

fn date(now: Moment) -> Text { time.format_http(now).replace("GMT", "+0000") }

// The lines that go at the top of a message. They name no recipient, so all copies can share them.
pub fn trace(sender: Address?, client: Str, domain: Str, now: Moment) -> Text {
  "Return-Path: <{sender?.text() else ""}>\r\nReceived: from {client} by {domain}; {date(now)}\r\n"
}

expect trace(none, "tool", "corp.test", Moment.epoch())
  == "Return-Path: <>\r\nReceived: from tool by corp.test; Thu, 01 Jan 1970 00:00:00 +0000\r\n"
