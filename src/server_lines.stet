// The two lines that the server puts above each message that it accepts.
import time
import ./addresses { Address }

pub fn date(now: Moment) -> Text { time.format_http(now).replace("GMT", "+0000") }

pub fn return_path(sender: Address?) -> Text { "<{sender?.text() else ""}>" }

// They name no recipient, so all copies can share them.
pub fn write(sender: Address?, client: Str, domain: Str, now: Moment) -> Text {
  "Return-Path: {return_path(sender)}\r\nReceived: from {client} by {domain}; {date(now)}\r\n"
}

expect write(none, "tool", "corp.test", Moment.epoch())
  == "Return-Path: <>\r\nReceived: from tool by corp.test; Thu, 01 Jan 1970 00:00:00 +0000\r\n"
