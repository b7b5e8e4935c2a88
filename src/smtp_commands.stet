// Parses the commands of SMTP (RFC 5321).

pub type Command = hello | mail | recipient | data | reset | noop | quit

pub type BadCommand = unknown

pub fn parse(line: [u8]) -> Command {
  (verb, _) = (line.utf8() else fail BadCommand.unknown).cut(' ')
  match verb.upper_ascii() {
    "HELO" | "EHLO" => :hello
    "MAIL" => :mail
    "RCPT" => :recipient
    "DATA" => :data
    "RSET" => :reset
    "NOOP" => :noop
    "QUIT" => :quit
    else => fail BadCommand.unknown
  }
}
