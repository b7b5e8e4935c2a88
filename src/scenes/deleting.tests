// When a deletion takes effect, and who may have a mailbox open.
import tasks
import server/scenarios { close, kill, power_loss, send_sigterm, start, wait, write_bytes }
import /src/main { first_start, run_scene, run_stopped_scene, stop_and_check_store }
import /src/state
import ./helpers/connections { say, send }
import ./helpers/pop3 { connect_pop3, inbox, read_lines, sign_in }
import ./helpers/sites
import ./helpers/smtp { post, trace_size }

with scenarios

type Ending = dropped | half_a_quit | garbage | long_line | idle | killed | stopped

test "QUIT removes the marked messages from that mailbox alone, for good" {
  run_scene(sites.office, () => {
    for text in ["one", "two", "six"] { _ = post("", ["ann", "bob"], text) }
    sign_in("ann")
    last_id = say("ann", "UIDL 3").trim_prefix("+OK 3 ")
    _ = post("", ["ann"], "late")

    expect say("ann", "DELE 3\r\nRSET\r\nDELE 1") == "+OK\r\n+OK\r\n+OK"
    expect say("ann", "DELE 1") == "-ERR No such message"
    expect say("ann", "RETR 1") == "-ERR No such message"
    expect say("ann", "STAT") == "+OK 2 {2 * (trace_size + 5)}"
    expect say("ann", "DELE 2\r\nUIDL") == "+OK\r\n+OK\r\n3 {last_id}\r\n."
    expect say("ann", "QUIT") == "+OK Bye"

    power_loss()
    start([])
    expect inbox("ann") == ["six", "late"]
    expect inbox("bob") == ["one", "two", "six"]
    sign_in("ann")
    expect say("ann", "UIDL 1") == "+OK 1 {last_id}"
  })
}

test "across restarts, a shared body outlasts one person's deletion, and goes with the other's" {
  run_scene(sites.team, () => {
    text = "x".repeat(199_998)
    expect post("", ["ann", "bob"], text) == "250 2.0.0 Accepted"
    send_sigterm()
    start([])
    sign_in("ann")
    expect say("ann", "DELE 1\r\nQUIT") == "+OK\r\n+OK Bye"
    expect stop_and_check_store() == state.Totals { used: [0, trace_size + 200_000, 0], chunks: 4 }

    start([])
    expect inbox("ann") == [] and inbox("bob") == [text]
    sign_in("bob")
    expect say("bob", "DELE 1\r\nQUIT") == "+OK\r\n+OK Bye"
    expect stop_and_check_store() == state.Totals { used: [0, 0, 0], chunks: 0 }
  })
}

test "mail that an earlier build saved is kept, and one person's deletion leaves the other's" {
  run_stopped_scene(sites.team.config(), sites.team.passwords(), () => {
    scenarios.main_host().run_function(() => state.save_old_mail())
    first_start()
    sign_in("ann")
    expect say("ann", "DELE 2\r\nQUIT") == "+OK\r\n+OK Bye"
    expect inbox("ann") == ["1", "3"] and inbox("bob") == ["1", "2", "3"]
    expect stop_and_check_store().chunks == 3
  })
}

test "a session that ends without QUIT loses nothing" {
  run_scene(sites.office, () => {
    _ = post("", ["ann"], "keep me")
    sign_in("ann")
    expect say("ann", "DELE 1") == "+OK"
    match each(Ending.all) {
      :dropped => close("ann")
      :half_a_quit => {
        _ = send("ann", "QUIT")
        close("ann")
      }
      :garbage => expect say("ann", "QUIET\r\nQUIT") == "-ERR Unknown command"
      :long_line => expect say("ann", "x".repeat(2_000) + "\r\nQUIT") == "-ERR Line too long"
      :idle => {
        wait(11m)
        expect say("ann", "QUIT") == ""
      }
      :killed => {
        kill()
        start([])
      }
      :stopped => {
        send_sigterm()
        start([])
      }
    }

    expect inbox("ann") == ["keep me"]
  })
}

test "of two sessions that open a mailbox at once, only one gets it" {
  run_scene(sites.office, () => {
    replies = simulate(only: [], () => tasks.map(["first", "second"], connection => {
      connect_pop3(connection)
      _ = say(connection, "USER ann")
      say(connection, "PASS the-password-of-ann")
    }))

    expect replies.sorted() == ["+OK Signed in", "-ERR [IN-USE] Another session has this mailbox"]
  })
}

test "a sign-in that waits for a mailbox gets it as the last session's QUIT left it" {
  run_scene(sites.office, () => {
    for text in ["one", "two"] { _ = post("", ["bob"], text) }
    sign_in("bob")
    expect say("bob", "DELE 1") == "+OK"

    connect_pop3("other")
    expect say("other", "USER bob") == "+OK"
    expect write_bytes("other", "PASS the-password-of-bob\r\n", 1s).bytes() == ""
    expect say("bob", "QUIT") == "+OK Bye"
    expect send("other", "") == "+OK Signed in\r\n"
    expect say("other", "STAT") == "+OK 1 {trace_size + 5}"
    expect read_lines("other", "RETR 1")[2..] == ["two"]
  })
}
