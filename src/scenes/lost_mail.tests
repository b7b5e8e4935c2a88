// What the log says of a lost message when nobody gets a notice.
import server/scenarios { checkpoint, send_sigterm, set_disk_fault, start, wait }
import /src/main { run_scene }
import ./helpers/sites { Site, Waiting }
import ./helpers/smtp { ci, post, post_sized }

with scenarios

const lost_heading = "full mailboxes missed a message, and nobody got a notice: "
const ran_out_heading = "a message ran out of time, and nobody got a notice: "

// The alias `all` is Bob, these mailboxes that never have room, and these that have 1,000 bytes.
fn crowd(full: [Text], small: [Text] = []) -> Site {
  var site = sites.team.with_alias("all", full + small + ["bob"])
  for name in full { site.quotas[name] = 0 }
  for name in small { site.quotas[name] = 1_000 }
  site
}

// Returns the names in the log's lines that begin with this heading, in order of name.
fn logged_names(since: scenarios.Checkpoint, heading: Str) -> List<Text> {
  lists = since.log_lines().filter_map(line => line.strip_prefix(heading).map(list => Text(list)))
  lists.flat_map(list => list.trim_chars(`"`).words().map(name => Text(name))).sorted()
}

type Count = Int where 0 <= it <= 100
type NameSize = Int where 3 <= it <= 64

test "if nobody gets a notice, the log names each of sixty mailboxes once" {
  names = List.filled_by(60, i => "firstname.lastname{i.zero_pad(2)}")
  plain = crowd(names)
  cases: List<(Site, Text)> = [
    (plain, ci),
    (Site { ..plain, operator: "cat" }, ci),
    (plain, "cat@corp.test"),
    (plain, ""),
  ]
  (site, sender) = cases[each(0..cases.size)]
  run_scene(site, () => {
    since = checkpoint()
    expect post(sender, ["all"], "Hi") == "250 2.0.0 Accepted, but 60 of the mailboxes had no room"
    expect logged_names(since, lost_heading) == names
  })
}

test "the log names each of 2,000 mailboxes that have the longest names" {
  names = List.filled_by(2_000, i => i.zero_pad(64))
  run_scene(crowd(names), () => {
    since = checkpoint()
    expect post(ci, ["all"], "Hi") == "250 2.0.0 Accepted, but 2000 of the mailboxes had no room"
    expect logged_names(since, lost_heading) == names
  })
}

test "the log names just those who lose a message, whole and once, at once or when time runs out" (
  full_count: Count,
  small_count: Count,
  name_sizes: [NameSize; 2],
) {
  names = List.filled_by(full_count + small_count, i => i.zero_pad(name_sizes[i % 2]))
  (full, small) = (names[..full_count], names[full_count..])
  waiting = Waiting { seconds: 1, max_bytes: 2_000 }
  run_scene(Site { ..crowd(full, small), waiting }, () => {
    _ = post_sized("", ["all"], 1000)
    since = checkpoint()
    expect post(ci, ["all"], "Hi").starts_with("250 ")
    wait(6s)
    expect logged_names(since, lost_heading) == full.sorted()
    expect logged_names(since, ran_out_heading) == small.sorted()
  })
}

test "the log names a mailbox whose wait runs out just as the server is stopped" {
  run_scene(sites.brief_wait, () => {
    _ = post_sized("", ["dan"], 500)
    since = checkpoint()
    set_disk_fault(:slow(1s), optional: true)
    wait(4500ms + 250ms * each(0..12))
    send_sigterm()
    set_disk_fault(:ok)
    start([])
    wait(5s)
    expect logged_names(since, ran_out_heading) == ["dan"]
  })
}
