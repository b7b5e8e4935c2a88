// Reads a message from an SMTP client, and holds it to its time limits.
import server/listener
import ./dots

pub const large_message_size = 128 << 10
const small_message_silence = 5m
const large_message_silence = 1m  // It may be holding a turn.
pub const message_timeout = 10m

// Why the server gave up on a message.
pub table Cutoff | reason: listener.EndReason | why: LogLine {
  small_silent   | :idle                      | "it was silent for five minutes"
  large_silent   | :idle                      | "it was over 128 KiB, and silent for a minute"
  too_slow       | :idle                      | "it took over ten minutes"
  crowded_out    | :full                      | "it was slow, and the server was full"
  no_turn        | :full                      | "it waited two minutes for its turn"
}

// Reads until the message has ended, or until more than `or_size` bytes of it are in memory.
pub fn read_to_end(
  edit connection: listener.Connection,
  edit decoder: dots.Decoder,
  deadline: MonotonicTime,
  or_size: Size? = none,
) {
  claim (old decoder.wire).is_prefix_of(decoder.wire)
  claim connection.consumed == old connection.consumed + decoder.wire[(old decoder.wire).size..]
  claim if succeeds and or_size is none { decoder.is_finished() }

  while not decoder.is_finished() {
    if or_size is some(size) and decoder.kept_size() > size { return }
    decode_next_bytes(edit connection, edit decoder, deadline)
  }
}

// Decodes what has arrived, and waits only if nothing has.
fn decode_next_bytes(
  edit connection: listener.Connection,
  edit decoder: dots.Decoder,
  deadline: MonotonicTime,
) {
  claim (old decoder.wire).is_prefix_of(decoder.wire)
  claim connection.consumed == old connection.consumed + decoder.wire[(old decoder.wire).size..]

  // No more of a message is taken once its time is up.
  claim if succeeds {
    any Clock.monotonic returned now { now < deadline }
  }

  // The listener's time limit ends only a wait, and a fast sender is never waited for.
  now = Clock.monotonic()
  if now >= deadline { fail Cutoff.too_slow }
  if connection.buffered_size() == 0 {
    wait_for_bytes(edit connection, decoder.size, deadline - now)
  }

  connection.skip(decoder.feed(connection.buffered()))
}

// Waits for as long as a message that has `size` bytes so far may be silent.
fn wait_for_bytes(edit connection: listener.Connection, size: Size, time_left: Duration) {
  (silence, cutoff) = if size <= large_message_size {
    (small_message_silence, Cutoff.small_silent)
  } else {
    (large_message_silence, Cutoff.large_silent)
  }

  command_timeout = replace(edit connection.read_timeout, min(silence, time_left))
  connection.fill_buffer() catch reason {
    match reason {
      :idle => fail if silence < time_left { cutoff } else { Cutoff.too_slow }
      :full => fail Cutoff.crowded_out
      else => fail reason
    }
  }

  connection.read_timeout = command_timeout
}
