// Has large messages take turns, so that any number of senders fit in the server's memory.
import tasks
import server/listener
import server/slots
import ./directory { Directory }
import ./dots
import ./smtp_reading { Cutoff, large_message_size, message_timeout, read_to_end }
import ./smtp_saving { Envelope, save }

const very_large_message_size = 2 << 20
const turn_timeout = 2m

// A message is held in memory until it's saved, and saving it takes several times its size. So a
// large one needs the first of these turns, and a very large one needs all three. That leaves room
// in 512 MB for every other connection to wait for a turn.
table Turn   | slots: Int | slots_per_address: Int {
  large      | 4          | 2
  very_large | 2          | 1
  saving     | 1          | 1
}

// Reads a message and saves it, taking each turn once it has grown to need that. Returns the reply.
pub fn receive_in_turns(
  edit connection: listener.Connection,
  directory: Directory,
  envelope: Envelope,
) -> Text {
  deadline = Clock.monotonic() + message_timeout
  var decoder = dots.Decoder(directory.max_message_bytes, start: envelope.trace)
  read_to_end(edit connection, edit decoder, deadline, or_size: large_message_size)
  if decoder.is_finished() { return save(directory, envelope, edit decoder) }

  decoder.free_spare_memory()
  in_turn(:large, () => {
    read_to_end(edit connection, edit decoder, deadline, or_size: very_large_message_size)
    if decoder.is_finished() { return save(directory, envelope, edit decoder) }

    in_turn(:very_large, () => {
      decoder.reserve_max_size()
      read_to_end(edit connection, edit decoder, deadline)
      in_turn(:saving, () => save(directory, envelope, edit decoder))
    })
  })
}

fn in_turn(turn: Turn, work: fn() -> Text fails listener.EndReason | Cutoff) -> Text {
  reply = slots.run_when_free(
    "{turn.name} messages",
    () => turn.slots,
    turn_timeout,
    max_per_tenant: turn.slots_per_address,
    work,
  )
  if reply is none and tasks.is_canceled() { fail listener.EndReason.full }  // It's a shutdown.
  reply else fail Cutoff.no_turn
}
