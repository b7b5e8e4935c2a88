// The turns that large messages take, and the time limits on senders.
import server/scenarios { checkpoint, close, send_sigterm, wait, write_bytes }
import /src/main { run_scene }
import ./helpers/connections { say, send }
import ./helpers/pop3 { first_stat, inbox }
import ./helpers/sites { Site }
import ./helpers/smtp { accepted, begin_message, ci, post, trace_size }

with scenarios

// The connections "a" and "b" take both of this address's turns for large messages, and stall.
fn hold_both_turns() {
  for connection in ["a", "b"] { begin_message("", ["ann"], "x".repeat(150_000), connection) }
}

fn lines_about_ci(since: scenarios.Checkpoint) -> List<Text> {
  since.log_lines().filter(line => line.contains("<{ci}>"))
}

const timed_out = "421 4.4.2 Timed out\r\n"

table Piece | size: Size {
  nothing   | 0
  byte      | 1
  half      | 64 << 10
}

table Pause | time: Duration {
  brief     | 50s
  medium    | 70s
  long      | 290s
  longest   | 310s
}

type Bursts = List<(Piece, Pause)> where it.size <= 8

test "senders who stall in large messages hold up no small ones, and are soon cut off" {
  run_scene(sites.office, () => {
    large = "x".repeat(150_000)
    hold_both_turns()
    expect post("", ["ann"], "small") == "250 2.0.0 Accepted"
    expect post("", ["ann"], large) == ""
    wait(1m)
    expect send("a", "") == "421 4.4.2 Timed out\r\n"
    expect send("tool", "") == "250 2.0.0 Accepted\r\n"
    expect inbox("ann") == ["small", large]
  })
}

test "a message of just 128 KiB waits for no turn, and one with a byte more does" {
  run_scene(sites.office, () => {
    (size, reply) = each((128 << 10, accepted), ((128 << 10) + 1, ""))
    hold_both_turns()
    begin_message("", ["bob"])
    expect send("tool", "{"x".repeat(size - 2)}\r\n") == ""
    expect send("tool", ".\r\n") == reply
  })
}

test "a sender who stalls in a very large message holds up only the very large ones" {
  run_scene(sites.team, () => {
    size = (2 << 20) + 1
    begin_message("", ["ann"], "x".repeat(size), connection: "a")
    expect post("", ["bob"], "x".repeat(150_000)) == "250 2.0.0 Accepted"
    begin_message("", ["ann"], "x".repeat(size), connection: "b")
    expect send("b", "\r\n.\r\n") == ""
    close("a")
    expect send("b", "") == accepted
    expect first_stat("ann") == "+OK 1 {trace_size + size + 2}"
  })
}

test "a large message that waits too long for its turn gets 421, and none of it is run" {
  run_scene(sites.office, () => {
    large = "NOOP\r\n".repeat(25_000)
    hold_both_turns()
    expect post("", ["bob"], large) == ""
    for _ in 0..6 {
      for connection in ["a", "b"] { expect send(connection, "x") == "" }
    }

    reply = write_bytes("tool", "", 1s)
    expect reply.bytes() == "421 4.3.2 Too busy, try again later\r\n" and reply.is_closed()
    expect inbox("bob") == []
  })
}

// Work takes no time here, so a wait for a turn stands in for the time that reading takes.
// slow/endless_message.py has a sender that's really never waited for.
test "a message gets ten minutes, even if more of it has always arrived" {
  run_scene(sites.office, () => {
    large = "x".repeat(150_000)
    (steps, code) = each((16, "250"), (19, "421"))
    begin_message("", ["bob"])
    for _ in 0..steps { expect write_bytes("tool", "x", 30s).bytes() == "" }

    hold_both_turns()
    expect write_bytes("tool", large, 1s).bytes() == ""
    expect write_bytes("tool", "\r\n.\r\n", 1m).bytes().starts_with(code)
    expect inbox("bob").size == if code == "250" { 1 } else { 0 }
  })
}

test "a client may be silent for five minutes before DATA, and the log blames no message" {
  pause = each(4m, 6m)
  run_scene(sites.team, () => {
    since = checkpoint()
    _ = say("tool", "HELO tool\r\nMAIL FROM:<{ci}>\r\nRCPT TO:<bob@corp.test>")
    wait(pause)
    if pause == 4m {
      expect say("tool", "DATA").starts_with("354 ")
      expect send("tool", "Hi\r\n.\r\n") == accepted and inbox("bob") == ["Hi"]
    } else {
      expect send("tool", "") == timed_out
    }

    expect not since.was_logged("was cut off")
  })
}

test "the log escapes the quotes in the sender of a message that's cut off" {
  run_scene(sites.team, () => {
    since = checkpoint()
    begin_message(`"ci"@corp.test`, ["bob@corp.test"])
    wait(6m)
    expect send("tool", "") == timed_out
    expect since.log_lines()
      .has(`a message from "<\x22ci\x22@corp.test>" was cut off: it was silent for five minutes`)
  })
}

test "a job may pause for four minutes in a small message" {
  run_scene(sites.team, () => {
    since = checkpoint()
    begin_message(ci, ["bob"], "Start\r\n")
    wait(4m)
    expect send("tool", "Done\r\n.\r\n") == accepted
    expect inbox("bob") == ["Start\r\nDone"] and lines_about_ci(since) == []
  })
}

test "a job that pauses for too long is cut off, and the log says why" {
  (size, pause, why) =
    each((5, 6m, "silent for five minutes"), (200_000, 70s, "silent for a minute"))
  run_scene(sites.team, () => {
    since = checkpoint()
    begin_message(ci, ["bob"], "{"x".repeat(size)}\r\n")
    wait(pause)
    expect send("tool", "") == timed_out and inbox("bob") == []
    expect lines_about_ci(since) is [line] and line.contains(why)
  })
}

test "the log says why a job that never gets its turn is cut off" {
  run_scene(sites.team, () => {
    since = checkpoint()
    hold_both_turns()
    begin_message(ci, ["bob"], "x".repeat(140_000))
    for _ in 0..7 {
      for connection in ["a", "b"] { expect send(connection, "x") == "" }
    }

    expect send("tool", "") == "421 4.3.2 Too busy, try again later\r\n"
    expect lines_about_ci(since) is [line] and line.contains("two minutes for its turn")
  })
}

test "the log doesn't blame a job's pace for a shutdown" {
  run_scene(sites.team, () => {
    since = checkpoint()
    hold_both_turns()
    begin_message(ci, ["bob"], "x".repeat(each(1, 140_000)))
    send_sigterm()
    expect since.exit_codes() == [0] and not since.was_logged("was cut off")
  })
}

test "however a job pauses, it's cut off just when the limits say, with one line in the log" (
  bursts: Bursts,
  has_low_limit: Bool,
) {
  site = if has_low_limit { Site { ..sites.office, max_message_bytes: 1 } } else { sites.team }
  run_scene(site, () => {
    since = checkpoint()
    begin_message(ci, ["bob"], "")
    var size = 0, elapsed = 1s, last_heard = 0s
    for (piece, pause) in bursts {
      reply = write_bytes("tool", "x".repeat(piece.size), pause.time).bytes()
      if piece.size > 0 { last_heard = elapsed }
      size += piece.size
      elapsed += pause.time

      (allowed, silence) = if size <= 128 << 10 { (5m, "five minutes") } else { (1m, "a minute") }
      silent_at = last_heard + allowed
      if elapsed >= min(silent_at, 10m) {
        why = if silent_at < 10m { "silent for {silence}" } else { "over ten minutes" }
        expect reply == timed_out and inbox("bob") == []
        expect lines_about_ci(since) is [line] and line.contains(why)
        return
      }

      expect reply == ""
    }

    expect send("tool", "\r\n.\r\n")[..3] == if has_low_limit { "552" } else { "250" }

    // Half of a command still gets one minute, and is no message.
    expect write_bytes("tool", "NO", 50s).bytes() == ""
    expect write_bytes("tool", "", 20s).bytes() == timed_out
    expect lines_about_ci(since) == []
  })
}
