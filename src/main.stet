// A mail server for a network with no outside connection. README.md says how to run it.
import cli
import net
import system
import tasks
import server/listener
import server/saved_state
import server/saved_state_disk
import ./directory { Directory }
import ./smtp_session
import ./state { database }

// Accepts local mail by SMTP.
data Options is cli.Cli {
  config: cli.File,   // the JSON file that lists the mailboxes
  smtp: net.Address,  // where to accept mail
  data: cli.File?,    // the folder that holds the mail (data by default)
}

fn serve_smtp(address: net.Address, config: Directory) {
  has_listened = listener.serve(
    address.host,
    address.port,
    smtp_session.options,
    port => Console.line("SMTP on {address.line_with_port(port)}"),
    connection => smtp_session.run(edit connection, config),
    smtp_session.send_goodbye,
  )
  if not has_listened { tasks.quit(1) }
}

// The exit code is 2 for a bad setting, 3 if the data is in use, 4 if it's damaged, and 1 for any
// other failure.
fn main() {
  system.private_file_modes()  // so that this machine's other users can't read the mail
  options = cli.read<Options>("maildrop")
  config = directory.load(options.config.path())
  folder: Path = options.data?.path() else "data"
  with saved_state.Store = saved_state_disk.open_in(database, folder) {
    database.upkeep().run(() => serve_smtp(options.smtp, config))
  }
}
