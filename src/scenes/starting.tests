// Which settings the server starts with, and which it refuses.
import server/scenarios { run_command }
import /src/main { arguments, run_scene, run_stopped_scene }
import ./helpers/sites { Site, Waiting }
import ./helpers/smtp { post }

with scenarios

fn expect_bad_setting(bad_config: Str, complaint: Str) {
  run_stopped_scene(bad_config, sites.office.passwords(), () => {
    result = run_command(arguments)
    expect result.exit_code == 2
    expect result.stderr.contains(complaint)
  })
}

test "a mistake in the config stops the server from starting" {
  (site, complaint) = each(
    (sites.office.with_mailbox("Ann", 1), `"Ann" must be 1 to 64 of`),
    (Site { ..sites.office, domain: "corp test" }, `"corp test" must be`),
    (Site { ..sites.office, max_message_bytes: 0 }, "max_message_bytes"),
    (sites.office.without_mailbox("cat"), `"cat" isn't a mailbox`),
    (sites.office.with_alias("cat", ["void"]), `"cat" is both a mailbox and an alias`),
    (sites.office.with_alias("void", ["zed"]), `has an unknown member, zed`),
  )
  expect_bad_setting(site.config(), complaint)
}

test "so does a `waiting` that isn't two whole numbers in their ranges" {
  (waiting, complaint) = each(
    (`{ "seconds": 0, "max_bytes": 0 }`, "seconds must be 1 to 2592000"),
    (`{ "seconds": 2592001, "max_bytes": 0 }`, "seconds must be 1 to 2592000"),
    (`{ "seconds": 1.5, "max_bytes": 0 }`, "seconds"),
    (`{ "seconds": "1", "max_bytes": 0 }`, "seconds"),
    (`{ "seconds": 1, "max_bytes": -1 }`, "max_bytes"),
    (`{ "seconds": 1, "max_bytes": 0, "days": 1 }`, "isn't allowed here"),
    (`{ "seconds": 1 }`, "max_bytes"),
    (`{ "max_bytes": 0 }`, "seconds"),
    ("null", "waiting"),
  )
  expect_bad_setting(sites.office.config(extra: ("waiting", waiting)), complaint)
}

test "the server starts with `waiting` at either end of its ranges" {
  waiting = each(
    Waiting { seconds: 1, max_bytes: 0 },
    Waiting { seconds: 2_592_000, max_bytes: Int.max_value() },
  )
  run_scene(Site { ..sites.office, waiting }, () => {
    expect post("", ["ann"], "Hi") == "250 2.0.0 Accepted"
  })
}

test "the server won't start with an `operator` that isn't the name of a mailbox or an alias" {
  operator = each(`"nobody"`, `"ops@corp.test"`, `""`, "null", `"Ops"`, `["ops"]`)
  expect_bad_setting(sites.office.config(extra: ("operator", operator)), "operator")
}

test "it starts with any that is" {
  run_scene(Site { ..sites.office, operator: Text(each("ann", "ops", "void")) }, () => {
    expect post("", ["ann"], "Hi") == "250 2.0.0 Accepted"
  })
}
