// When the operator is told of lost mail whose sender isn't local.
import tasks
import server/scenarios { checkpoint, kill, start, wait }
import /src/main { run_scene, start_with }
import ./helpers/connections { say }
import ./helpers/expected { expect_report, missed_heading }
import ./helpers/pop3 { clear, inbox, only_message, read_mailbox, sizes }
import ./helpers/sites { Site }
import ./helpers/smtp { ann, build_report, ci, missed_one, missed_two, post, post_sized, waits_for }

with scenarios

test "the operator gets one notice of the mailboxes that missed a tool's message" {
  run_scene(sites.staffed, () => {
    since = checkpoint()
    expect post(ci, ["all"], build_report) == missed_two
    expect inbox("bob") == [build_report]
    for mailbox in ["olga", "pat"] { expect_report(only_message(mailbox), ["cat", "dan"]) }

    expect post("Backup@else.test", ["all"], build_report) == missed_two
    expect post(ci, ["bob"], build_report) == "250 2.0.0 Accepted"
    for mailbox in ["olga", "pat"] {
      [_, notice] = read_mailbox(mailbox) else panic("{mailbox} should have two notices")
      expect_report(notice, ["cat", "dan"], sender: "Backup@else.test")
    }

    expect not since.was_logged("nobody got a notice")
  })
}

test "that notice spells the sender as the Return-Path line does" {
  run_scene(sites.staffed, () => {
    senders = ["CI", `"c\i"@Corp.Test`, "@relay:ci@corp.test", "ann@else.test", "x".repeat(254)]
    for sender in senders { expect post(sender, ["away"], build_report) == missed_one }

    (messages, notices) = (read_mailbox("bob"), read_mailbox("olga"))
    expect messages.size == senders.size and notices.size == senders.size
    for at, message in messages {
      path = message[0].trim_prefix("Return-Path: <").trim_suffix(">")
      expect_report(notices[at], ["dan"], sender: path)
    }
  })
}

test "the operator isn't told of a local sender's mail, even if that sender can't be" {
  run_scene(sites.staffed, () => {
    for sender in [ann, "dan", "Full@corp.test", "void"] {
      expect post(sender, ["all"], build_report) == missed_two
    }

    expect only_message("ann")[8..11] == [missed_heading, "  dan@corp.test", "  cat@corp.test"]
    expect inbox("olga") == []
  })
}

test "the operator isn't told of a refusal" {
  run_scene(sites.staffed, () => {
    _ = say("tool", "MAIL FROM:<{ci}>")
    expect say("tool", "RCPT TO:<cat>") == "552 5.2.2 Mailbox full"
    expect say("tool", "RCPT TO:<bob>") == "250 2.1.5 OK"
    _ = say("tool", "DATA")
    expect say("tool", "{build_report}\r\n.") == "250 2.0.0 Accepted"
    expect post(ci, ["full"], build_report) == "552 5.2.2 Mailbox full"
    expect inbox("olga") == []
  })
}

test "a notice causes none for the operator, however it's sent on" {
  run_scene(sites.staffed, () => {
    _ = post(ci, ["away"], build_report)
    notice = only_message("olga")
    expect post(ci, ["away"], notice.join("\r\n")) == missed_one
    for sender in ["", "MAILER-DAEMON@corp.test"] {
      expect post(sender, ["away"], build_report) == missed_one
    }

    expect read_mailbox("olga") == [notice]
  })
}

test "the operator's notice takes no room from the message, and is logged if nobody gets it" {
  run_scene(Site { ..sites.staffed, operator: Text(each("dan", "full", "void")) }, () => {
    clear("dan")
    since = checkpoint()
    expect post_sized(ci, ["full"], 1000) == missed_one
    expect sizes("dan") == [1000]
    expect since.was_logged("nobody got a notice: cat")
  })
}

test "an operator who has no room for a message, but has for the notice, is told of that too" {
  run_scene(Site { ..sites.staffed, operator: "full" }, () => {
    clear("dan")
    expect post_sized(ci, ["away"], 1001) == missed_one
    expect_report(only_message("dan"), ["dan"], to: "full")
  })
}

test "when several tools lose mail at once, the operator is told once of each" {
  run_scene(sites.staffed, () => {
    replies = simulate(only: [], () => tasks.map_index(3, i => {
      post("ci{i}", ["all"], build_report, connection: "tool-{i}")
    }))

    expect replies.all(reply => reply == missed_two)
    notices = read_mailbox("olga").sorted_by(notice => notice[8][..])
    expect notices.size == 3
    for i, notice in notices { expect_report(notice, ["cat", "dan"], sender: "ci{i}") }
  })
}

test "the operator is told at once of a mailbox that can't be waited for, and later of the rest" {
  run_scene(sites.staffed_brief_wait, () => {
    since = checkpoint()
    expect post(ci, ["all"], build_report) == waits_for(1, full: 2)
    expect_report(only_message("olga"), ["cat"])
    wait(11s)
    [_, notice] = read_mailbox("olga") else panic("Olga should have two notices")
    expect_report(notice, ["dan"])
    expect not since.was_logged("nobody got a notice")
  })
}

test "the operator never hears of a mailbox that makes room in time" {
  run_scene(sites.staffed_brief_wait, () => {
    expect post(ci, ["all"], build_report) == waits_for(1, full: 2)
    clear("dan")
    expect inbox("dan") == [build_report]
    wait(11s)
    expect_report(only_message("olga"), ["cat"])
  })
}

test "the last notice goes to whoever is the operator by then, though the sender is local now" {
  run_scene(sites.staffed_brief_wait, () => {
    expect post(ci, ["away"], build_report) == waits_for(1, full: 1)
    expect inbox("olga") == []
    kill()
    wait(11s)
    later = sites.staffed_brief_wait.with_mailbox("ci", sites.plenty)
    start_with(Site { ..later, operator: "ann" })
    notice = only_message("ann")
    expect_report(notice, ["dan"], to: "ann")
    expect inbox("olga") == [] and inbox("ci") == []

    kill()
    start([])
    wait(11s)
    expect read_mailbox("ann") == [notice]
  })
}

test "a message that was accepted with no operator is never reported" {
  run_scene(Site { ..sites.staffed_brief_wait, operator: none }, () => {
    since = checkpoint()
    expect post(ci, ["all"], build_report) == waits_for(1, full: 2)
    kill()
    start_with(sites.staffed_brief_wait)
    wait(11s)
    expect inbox("olga") == []
    expect since.was_logged("nobody got a notice: cat")
    expect since.was_logged("nobody got a notice: dan")
  })
}

test "nor is a notice that waits, or mail whose local sender has since left the config" {
  run_scene(sites.staffed_brief_wait.with_alias("ci", ["ann"]), () => {
    for sender in [ci, "", "MAILER-DAEMON@corp.test"] {
      expect post(sender, ["away"], build_report) == waits_for(1, full: 1)
    }

    expect post("cron", ["away"], "From: MAILER-DAEMON@corp.test") == waits_for(1, full: 1)
    kill()
    since = checkpoint()
    start_with(sites.staffed_brief_wait)
    wait(11s)
    expect inbox("olga") == []
    expect since.log_lines().count(line => line.ends_with("nobody got a notice: dan")) == 4
  })
}

test "if the operator is gone or full when time runs out, the mailboxes are logged" {
  run_scene(sites.staffed_brief_wait, () => {
    expect post(ci, ["away"], build_report) == waits_for(1, full: 1)
    kill()
    since = checkpoint()
    start_with(Site { ..sites.staffed_brief_wait, operator: each(none, some(Text("dan"))) })
    wait(11s)
    expect since.was_logged("ran out of time, and nobody got a notice: dan")
    clear("dan")
    expect inbox("dan") == [] and inbox("olga") == []
  })
}
