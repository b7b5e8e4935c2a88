// A mail server for a network with no outside connection. README.md says how to run it.
import cli
import net
import settings
import system
import tasks
import server/config { Tokens }
import server/listener
import server/saved_state
import server/saved_state_disk
import server/store
import ./delivery
import ./directory { Directory }
import ./dots
import ./ending_waits
import ./pop3_session
import ./smtp_reading
import ./smtp_saving
import ./smtp_session
import ./state { database }

// A mailbox's copies are listed or read only by a POP3 session, and removed only as it quits. The
// one other reader of stored mail is the notice that time has run out, below.
claim never uses state.State.entries except [pop3_session.serve_mailbox]
claim never uses state.State.chunk except [pop3_session.serve_mailbox]
claim never uses pop3_session.serve_mailbox except [pop3_session.run]
claim never uses state.State.remove_copies except [pop3_session.Session.remove_marked]
claim never uses pop3_session.Session.remove_marked except [pop3_session.serve_mailbox]

// Only the code that delivers mail, and has to refuse it for a full mailbox, can tell how full one
// is.
claim never uses state.State.bytes_used except [
  smtp_session.run,
  ending_waits.try_mailbox,
  delivery.expire,
]

// Mail is added only by a delivery or as a notice that time has run out, and delivered only as an
// SMTP session saves a message.
claim never uses state.State.add_message except [delivery.deliver, delivery.expire]
claim never uses delivery.deliver except [smtp_saving.save]
claim never uses smtp_saving.save except [smtp_session.run]

// Mail starts to wait only in a delivery, and is brought in only by a QUIT or a start.
claim never uses state.State.add_waits except [delivery.deliver]
claim never uses state.State.add_late_copy except [delivery.deliver_late]
claim never uses delivery.deliver_late except [ending_waits.try_mailbox]
claim never uses ending_waits.try_mailbox except [pop3_session.serve_mailbox, ending_waits.try_all]

// Otherwise a wait ends only when its time runs out, and only that notice quotes a stored message.
claim never uses state.State.remove_waits except [delivery.expire]
claim never uses state.State.read_waiting except [delivery.expire]
claim never uses delivery.expire except [ending_waits.expire_overdue]

// Those name the methods that State has today. No other code can reach the stored mail by a new
// one.
claim never uses saved_state.Database.change except [
  smtp_saving.save,
  pop3_session.remove_batch,
  ending_waits.try_mailbox,
  ending_waits.expire_overdue,
  state.add_missing_holders,
]

claim never uses store.read_state except [
  smtp_session.Session.add_recipient,
  pop3_session.read_entries,
  pop3_session.read_chunk,
  ending_waits.has_room_for_any,
  ending_waits.is_any_overdue,
  state.add_missing_holders,
]

// A message is read only by the function that holds it to its deadline.
claim never uses dots.Decoder.feed except [smtp_reading.decode_next_bytes]

// Accepts local mail by SMTP, and serves it by POP3.
data Options is cli.Cli {
  config: cli.File,     // the JSON file that lists the mailboxes
  passwords: cli.File,  // the file that has each mailbox's POP3 password
  smtp: net.Address,    // where to accept mail
  pop3: net.Address,    // where to serve mailboxes
  data: cli.File?,      // the folder that holds the mail (data by default)
}

fn load_passwords(file: Path, site: Directory) -> Tokens {
  passwords = config.tokens_from_file(file)
  for name in passwords.names() {
    if not site.mailboxes.has(name) {
      fail settings.invalid("--passwords", "{name} isn't a mailbox")
    }
  }

  passwords
}

// `background` runs until the last SMTP session has ended.
fn serve_smtp(address: net.Address, site: Directory, background: concurrent fn()) {
  has_listened = listener.serve(
    address.host,
    address.port,
    smtp_session.options,
    port => Console.line("SMTP on {address.line_with_port(port)}"),
    connection => smtp_session.run(edit connection, site),
    smtp_session.send_goodbye,
    background,
  )
  if not has_listened { tasks.quit(1) }
}

fn serve_pop3(address: net.Address, site: Directory, passwords: Tokens) {
  has_listened = listener.serve(
    address.host,
    address.port,
    pop3_session.options,
    port => Console.line("POP3 on {address.line_with_port(port)}"),
    connection => pop3_session.run(edit connection, site, passwords),
    pop3_session.send_goodbye,
  )
  if not has_listened { tasks.quit(1) }
}

// The exit code is 2 for a bad setting, 3 if the data is in use, 4 if it's damaged, and 1 for any
// other failure.
fn main() {
  system.private_file_modes()  // so that this machine's other users can't read the mail
  options = cli.read<Options>("maildrop")
  site = directory.load(options.config.path())
  passwords = load_passwords(options.passwords.path(), site)
  folder: Path = options.data?.path() else "data"
  with saved_state.Store = saved_state_disk.open_in(database, folder) {
    database.upkeep().run(() => {
      state.add_missing_holders()
      watch = ending_waits.Watch.start(site)

      // The watch has nothing to do with SMTP, and either listener could run it. But a listener
      // cancels its background work at a shutdown, and a third task here would never end.
      _ = tasks.all(
        () => serve_smtp(options.smtp, site, background: () => watch.run(site)),
        () => serve_pop3(options.pop3, site, passwords),
      )
    })
  }
}
