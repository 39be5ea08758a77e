// These tests run the real main against two fake servers. Each begins on 2027-03-01.
import server/scenarios {
  Behavior, CommandResult, FakeResponse, PeerRequest, Peers, peer_address, run_command, set_peer,
  set_peer_behavior, write_file,
}
import ./helpers { log_of }

with scenarios

// ## The fake servers

shared type Servers { changes: List<Text> = [], documents: Map<Text, Text> = Map() }

Servers is Peers {
  fn respond(edit self, request: PeerRequest) -> FakeResponse {
    expect request.route[0] == "GET"  // Nothing is ever changed on either server.
    if request.peer == "feed" {
      // Each page has one change.
      after = (request.query.get("after") else "").to_int() else return FakeResponse { status: 400 }
      change = @changes.get(after) else ""
      return FakeResponse { body: "\{\"latest\": {@changes.size}, \"changes\": [{change}]\}" }
    }

    body = @documents.get(request.route[1..].join("/")) else return FakeResponse { status: 404 }
    FakeResponse { body }
  }
}

fn Servers.change(edit self, id: Str, date: Str, rest: Str) {
  sequence = @changes.size + 1
  @changes.push("\{\"sequence\": {sequence}, \"id\": \"{id}\", \"date\": \"{date}\", {rest}\}")
}

fn Servers.clear_feed(edit self) { @changes.clear() }

fn Servers.serve(edit self, path: Str, body: Str) { @documents[path] = body }

fn zlib_before(fixed: Str, summary: Str = "") -> Text {
  range = "\{\"project\": \"zlib\", \"fixed\": \"{fixed}\"\}"
  "\"advisory\": \{\"summary\": \"{summary}\", \"affected\": [{range}]\}"
}

const distribution = `
  {
    "releases": [{"name": "ancient", "supported_until": "2027-02-28"}, {"name": "old"}, {"name": "new"}],
    "renames": [{"from": "libz", "to": "zlib"}]
  }
  `

const old_release = `
  {"packages": [
    {"name": "libz", "version": "1.2-2", "patches": [{"name": "a.patch"}, {"name": "b.patch"}]},
    {"name": "viewer", "version": "4-1", "bundles": [{"project": "zlib", "version": "1.1"}]}
  ]}
  `

// The third upload of libz hasn't been published.
fn servers() -> Servers {
  var all = Servers {}
  all.change("CVE-1", "2027-02-01", zlib_before("1.3", "Overflow in inflate"))
  all.change("CVE-2", "2027-02-28", zlib_before("1.1"))
  all.serve("distribution", distribution)
  all.serve("releases/old", old_release)
  all.serve("releases/new", `{"packages": [{"name": "zlib", "version": "1:1.3+ds-1"}]}`)
  uploads: [Str] = [
    "Partly fix CVE-1: a.patch",
    "Complete the fix for CVE-1: b.patch",
    "Drop b.patch",
  ]
  all.serve("changelogs/libz/1.2-2", log_of("libz", "1.2", uploads))
  all.serve("changelogs/viewer/4-1", log_of("viewer", "4", ["First upload"]))
  all.serve("changelogs/zlib/1:1.3+ds-1", log_of("zlib", "1:1.3+ds", ["New release"]))
  all
}

with Peers = servers()

fn with_servers(scene: fn()) {
  variables: [Str] = ["FEED_URL={peer_address("feed")}", "PACKAGES_URL={peer_address("packages")}"]
  scenarios.run(main, autostart: false, settings: variables, scene)
}

// ## Tests

const whole_report = """
  old: 1 open, 0 unknown, 0 fixed, 1 not affected, 0 withdrawn

    open
      CVE-1, 28 days old: Overflow in inflate
        libz 1.2-2: fixed and still published: a.patch from libz 1.2-1 (2026-05-01), completed by b.patch from libz 1.2-2 (2026-05-01)
        viewer 4-1, bundled zlib 1.1: open, since 1.1 is affected (all versions before 1.3) and the change log has no fix for this copy

    not affected
      CVE-2
        libz 1.2-2: not affected, since 1.2 is outside the ranges (all versions before 1.1)
        viewer 4-1, bundled zlib 1.1: not affected, since 1.1 is outside the ranges (all versions before 1.1)

  new: 0 open, 0 unknown, 0 fixed, 2 not affected, 0 withdrawn

    not affected
      CVE-1: Overflow in inflate
        zlib 1:1.3+ds-1: not affected, since 1.3 is outside the ranges (all versions before 1.3)
      CVE-2
        zlib 1:1.3+ds-1: not affected, since 1.3 is outside the ranges (all versions before 1.1)

  """

test "each supported release is reported, with ages and evidence" {
  with_servers(() => {
    expect run_command("") == CommandResult { exit_code: 1, stdout: whole_report }
  })
}

test "releases can be chosen by name or by the day" {
  with_servers(() => {
    only_new = run_command("--release new --release new")
    expect only_new.exit_code == 0 and only_new.stdout.count("withdrawn") == 1
    expect run_command("--today 2027-02-28").stdout.starts_with("ancient: 0 open, 2 unknown")
    expect run_command("--today 2027-02-27").stdout.contains("CVE-2, dated 2027-02-28\n")
    expect run_command("--release x") == CommandResult {
      exit_code: 2,
      stderr: "fixed: the package server has no release named x\n",
    }

    Peers.serve("distribution", `{"releases": []}`)
    expect run_command("")
      == CommandResult { exit_code: 3, stderr: "fixed: no release is supported on 2027-03-01\n" }
  })
}

test "an amendment reopens an item with its first age, and a withdrawal closes it" {
  with_servers(() => {
    Peers.change("CVE-1", "2027-03-01", zlib_before("1.4"))
    expect run_command("--release new").stdout.contains("  open\n    CVE-1, 28 days old\n")

    Peers.change("CVE-1", "2027-03-01", `"withdrawn": "not a defect"`)
    run = run_command("")
    expect run.exit_code == 0
    expect run.stdout.count("    CVE-1\n      withdrawn on 2027-03-01: not a defect\n") == 2
  })
}

test "a change log that can't be had makes only its own items unknown" {
  with_servers(() => {
    set_peer_behavior("packages", Behavior { path: "/changelogs/viewer", response: :status(503) })
    run = run_command("")
    expect run.exit_code == 1 and run.stdout.starts_with("old: 0 open, 2 unknown, 0 fixed")
    expect run.stdout.contains("unknown, since the change log of viewer 4-1 can't be read: ")
    expect run.stdout.contains("new: 0 open, 0 unknown, 0 fixed, 2 not affected")
  })
}

test "with no feed, or no list of releases, there's no report" {
  with_servers(() => {
    set_peer(each("feed", "packages"), :status(503))
    run = run_command("")
    expect run.exit_code == 3 and run.stdout == "" and run.stderr.contains("fixed: can't read the ")
  })
}

// Returns the items that a report has under a closed status, as "release status id".
fn closed_items(printed: Str) -> Set<Text> {
  var closed = Set<Text>(), release = "", status = ""
  for text in printed.lines() {
    if text.starts_with("      ") or text.is_empty() { continue }
    name = text.trim().cut(':').0.cut(',').0
    if text.starts_with("    ") {
      if status != "open" and status != "unknown" { closed.add("{release} {status} {name}") }
    } else if text.starts_with("  ") {
      status = name
    } else {
      release = name
    }
  }

  closed
}

test "whatever fails, no item is closed that shouldn't be, and none is left out" {
  with_servers(() => {
    // Missing this last change would wrongly close CVE-2.
    Peers.change("CVE-2", "2027-03-01", zlib_before("2"))
    set_peer("packages", :flaky(40))
    run = simulate(() => run_command(""))
    expect closed_items(run.stdout).keys().all(it => it == "new not affected CVE-1")
    expect run.exit_code != 0
    if run.exit_code == 1 { expect run.stdout.count("\n    CVE-") == 4 }
  })
}

test "a server's text can't forge a line or reach the terminal" {
  with_servers(() => {
    Peers.change(`CVE-3\n  fixed`, "2027-03-01", zlib_before("9", `a\u001b[2J\nb`))
    expect run_command("").stdout.contains("    CVE-3\u{fffd}  fixed, 0 days old: a\u{fffd}[2J b\n")
  })
}

test "both addresses are needed" {
  scenarios.run(main, autostart: false, () => {
    expect run_command("") == CommandResult { exit_code: 2, stderr: "fixed: FEED_URL isn't set\n" }
    expect run_command("FEED_URL=nonsense").exit_code == 2
  })
}

test "a wrong option gives no report" {
  with_servers(() => {
    run = run_command(each("--relase old", "--today tomorrow"))
    expect run.exit_code == 2 and run.stdout == ""
  })
}

// ## Reasons

const troubled_release = `
  {"packages": [
    {"name": "half", "version": "1-1", "patches": [{"name": "a.patch"}]},
    {"name": "lost", "version": "1-1"},
    {"name": "short", "version": "1-1", "patches": [{"name": "a.patch", "commits": ["1234567"]}]},
    {"name": "viewer", "version": "1-1", "bundles": [
      {"project": "zlib", "path": "a"}, {"project": "zlib", "version": "trunk", "path": "b"}
    ]}
  ]}
  `

const troubled_report = """
  old: 3 open, 2 unknown, 0 fixed, 1 not affected, 0 withdrawn

    open
      CVE-1, 1 day old
        half 1-1: open, since the fix in half 1-1 (2026-05-01) is partial
      CVE-2, 1 day old
        lost 1-1: open, since a.patch from lost 1-1 (2026-05-01) isn't in the published package
      CVE-3, 1 day old
        short 1-1: open, since no patch of the fix carries upstream's commit abcdef0

    unknown
      CVE-4, 1 day old
        viewer 1-1, bundled zlib in a: unknown, since its version isn't given
        viewer 1-1, bundled zlib trunk in b: unknown, since "trunk" isn't a version
      CVE-5, 1 day old
        the advisory can't be read: it doesn't say what's affected

    not affected
      CVE-6
        no package is or bundles xz or lzma

  """

test "each thing that a copy lacks, or that can't be told of it, is put in words" {
  affected: [Str] = [
    `{"project": "half"}`,
    `{"project": "lost", "last_affected": "1"}`,
    `{"project": "short", "commits": ["1234567", "abcdef0"]}`,
    `{"project": "zlib"}`,
    "",
    `{"project": "xz"}, {"project": "lzma"}, {"project": "xz"}`,
  ]
  with_servers(() => {
    Peers.clear_feed()
    for at, ranges in affected {
      Peers.change("CVE-{at + 1}", "2027-02-28", "\"advisory\": \{\"affected\": [{ranges}]\}")
    }

    Peers.serve("releases/old", troubled_release)
    Peers.serve("changelogs/half/1-1", log_of("half", "1", ["Partly fix CVE-1: a.patch"]))
    Peers.serve("changelogs/lost/1-1", log_of("lost", "1", ["Fix CVE-2: a.patch"]))
    Peers.serve("changelogs/short/1-1", log_of("short", "1", ["Fix CVE-3: a.patch"]))
    Peers.serve("changelogs/viewer/1-1", log_of("viewer", "1", ["First upload"]))
    expect run_command("--release old") == CommandResult { exit_code: 1, stdout: troubled_report }
  })
}

// ## Reverts

const first_id = "CVE-2026-1"
const second_id = "CVE-2026-2"
const both_ids: List<Text> = [first_id, second_id]

const foo_before_2 = `"affected": [{"project": "foo", "fixed": "2.0"}]`

// Serves one release, whose package foo has these uploads, each a version and its items. The last
// is the published one. Each advisory affects foo before 2.0. In an item or a patch's name, "@"
// stands for CVE-2026-1.
fn publish(uploads: [(Text, Text)], patches: Str = "", ids: [Text] = [first_id]) {
  Peers.clear_feed()
  for id in ids { amend("2026-01-01", foo_before_2, id) }

  var log = ""
  for (number, items) in reverse uploads {
    log.add("foo ({number}) stable; urgency=high\n\n")
    for line in items.replace("@", first_id).lines() { log.add("  {line}\n") }
    log.add("\n -- Ann <ann@example.org>  Fri, 01 May 2026 10:00:00 +0000\n\n")
  }

  published = uploads[uploads.size - 1].0
  names = patches.replace("@", first_id)
  listed = names.words().map(name => "\{\"name\": \"{name}\"\}").join(", ")
  package = "\{\"name\": \"foo\", \"version\": \"{published}\", \"patches\": [{listed}]\}"
  Peers.serve("distribution", `{"releases": [{"name": "r"}]}`)
  Peers.serve("releases/r", "\{\"packages\": [{package}]\}")
  Peers.serve("changelogs/foo/{published}", log)
}

// Returns a new upstream release, and then an upload for each item. " / " separates those.
fn uploads_of(log: Str, upstream: Str = "1.0") -> List<(Text, Text)> {
  items = "New upstream release. / {log}".split_text(" / ").map(it => "* {it}")
  List.filled_by(items.size, at => ("{upstream}-{at + 1}", "{items[at]}"))
}

fn amend(date: Str, advisory: Str, id: Str = first_id) {
  Peers.change(id, date, "\"advisory\": \{{advisory}\}")
}

// What the report says of one advisory.
data Answer {
  status: Text,  // the group that it's printed in, or "fixed by name"
  line: Text,    // the reason that's given for its first copy
  exit_code: Int,
}

// Runs the command, with a file of these decisions if there are any to give. It also checks that
// the status agrees with foo's line, and the exit code with the report.
fn answer(decisions: List<Text>? = none, today: Str = "2027-01-08", id: Str = first_id) -> Answer {
  run = if decisions is some(all) {
    run_deciding(all, today)
  } else {
    run_command("--today {today}")
  }

  (above, some(rest)) = run.stdout.cut_text("\n    {id}") else panic("every advisory is printed")
  group = above.lines().last_where(it => not it.starts_with("    ")) else panic("it's in a group")
  reasons = rest.lines()[1..]
  (place, some(line)) = reasons[0].cut_text(": ") else panic("the copy comes before its reason")
  has_other_copy = reasons.get(1) is some(next) and next.starts_with("      ")
  if place.trim().starts_with("foo ") and not has_other_copy {
    expect line.starts_with(group.trim())
  }

  is_unsettled = run.stdout.lines().any(it => it == "  open" or it == "  unknown")
  expect run.exit_code == if is_unsettled { 1 } else { 0 }

  is_by_name = group.trim() == "fixed" and line.starts_with("fixed by name")
  Answer {
    status: if is_by_name { "fixed by name" } else { group.trim() },
    line,
    exit_code: run.exit_code,
  }
}

// Returns foo's line for each of `both_ids`.
fn both_lines() -> (Text, Text) { (answer().line, answer(id: second_id).line) }

const cleared = "not affected, since 2.1 is outside the ranges (all versions before 2.0)"

fn undone_by(patch: Str) -> Text {
  "open, since {patch} from foo 2.1-2 (2026-05-01) reverts the fix"
}

const stable_update = """
  * New upstream stable update:
    - net: check the length (CVE-2026-1)
    - Revert "usb: add a quirk"
  """

test "a neighbor's revert doesn't reopen what upstream fixed" {
  spread_out = """
    * New upstream version 2.1.

      + Fix SET ROLE.

        A rollback would revert ROLE to NONE.

      + Check the length.
        (CVE-2026-1)
    """
  with_servers(() => {
    publish([("2.1-1", each(stable_update, spread_out))], ids: both_ids)
    expect both_lines() == (cleared, cleared)
    expect run_command("").exit_code == 0
  })
}

test "a neighbor's revert changes nothing in an affected version" {
  with_servers(() => {
    item = each(stable_update, stable_update.cut_text("\n  - Revert").0)

    publish([("1.5-1", item)], ids: both_ids)
    expect both_lines()
      == (
        "unknown, since foo 1.5-1 (2026-05-01) names the advisory without saying which patches fix this copy",
        "open, since 1.5 is affected (all versions before 2.0) and the change log has no fix for this copy",
      )
  })
}

test "a neighbor's revert doesn't drop a patch" {
  update = """
    * Update patches:
      - Refresh a.patch.
      - Revert the change to the manual in b.patch.
    """
  with_servers(() => {
    publish([("1.0-2", "* Fix CVE-2026-1 with a.patch."), ("1.0-3", update)], "a.patch", both_ids)
    expect answer().line == "fixed and still published: a.patch from foo 1.0-2 (2026-05-01)"
  })
}

test "a sub-item reverts the fix that it names, and no other" {
  item = """
    * Regressions:
      - Revert the fix for CVE-2026-1 with undo.patch.
      - Add a test for CVE-2026-2.
    """
  with_servers(() => {
    publish([("2.1-2", item)], "undo.patch", both_ids)
    expect both_lines() == (undone_by("undo.patch"), cleared)

    publish([("2.1-2", item.replace(" with undo.patch", ""))], ids: both_ids)
    expect both_lines()
      == ("open, since foo 2.1-2 (2026-05-01) dropped the fix, or a part of it", cleared)
  })
}

test "a revert above several sub-items gives each advisory its own patch" {
  item = """
    * Revert upstream's changes, which broke printing:
      - CVE-2026-1 (undo-1.patch)
      - CVE-2026-2 (undo-2.patch)
    """
  with_servers(() => {
    publish([("2.1-2", item)], "undo-1.patch undo-2.patch", both_ids)
    expect both_lines() == (undone_by("undo-1.patch"), undone_by("undo-2.patch"))

    publish([("2.1-2", item)], "undo-2.patch", both_ids)
    expect both_lines() == (cleared, undone_by("undo-2.patch"))
  })
}

test "\"reverting\" counts as a revert" {
  item = "* Add undo.patch, reverting the fix for CVE-2026-1."
  with_servers(() => {
    publish([("2.1-2", item)], "undo.patch", both_ids)
    expect both_lines() == (undone_by("undo.patch"), cleared)
  })
}

test "a revert that may be the fix is unknown, until a later upload says" {
  item = """
    * New upstream stable update:
      - Revert "net: add a fast path" (CVE-2026-1)
      - fs: check the size (CVE-2026-2)
    """
  with_servers(() => {
    publish([("2.1-1", item)], ids: both_ids)
    expect both_lines()
      == ("unknown, since foo 2.1-1 (2026-05-01) may have reverted the fix", cleared)

    publish([("2.1-1", item), ("2.1-2", "* Fix CVE-2026-1 with a.patch.")], "a.patch", both_ids)
    expect both_lines()
      == ("fixed and still published: a.patch from foo 2.1-2 (2026-05-01)", cleared)
  })
}

const fix_with_a = "* Fix CVE-2026-1 with a.patch."
const new_version = "* New upstream version."
const bare_revert = "* Revert the fix for CVE-2026-1."

test "a revert with no patch in a version that upstream fixed stands until a fix is copied" {
  uploads: List<(Text, Text)> = [
    ("1.0-2", fix_with_a),
    ("2.0-1", new_version),
    ("2.0-2", bare_revert),
  ]
  restored = uploads + [("2.0-3", "* Restore the fix for CVE-2026-1 with b.patch.")]
  with_servers(() => {
    publish(uploads)
    expect answer().status == "open"

    publish(uploads + [("2.1-1", new_version)])
    expect answer().status == "open"

    publish(restored, "b.patch")
    expect answer().status == "fixed"
  })
}

test "a revert with no patch in an affected version ends with a version that upstream fixed" {
  possible = "* Update:\n  - Revert \"net: add a fast path\" (CVE-2026-1)"
  dropped = "{bare_revert}\n* Drop a.patch."
  with_servers(() => {
    publish([("1.0-2", bare_revert), ("2.1-1", new_version)])
    expect answer().status == "not affected"

    publish([("1.0-2", bare_revert), ("1.1-1", new_version)])
    expect answer().status == "open"

    publish([("1.0-2", possible), ("2.1-1", new_version)])
    expect answer().status == "not affected"

    publish([("1.0-2", possible), ("1.1-1", new_version)])
    expect answer().status == "unknown"

    publish([("1.0-2", fix_with_a), ("1.0-3", dropped), ("2.0-1", new_version)])
    expect answer().status == "not affected"
  })
}

test "an indented star starts a sub-item" {
  listed = "* Revert these:\n  * CVE-2026-1 (undo.patch)"
  two_parts = "* Fix CVE-2026-1 with a.patch and:\n  * b.patch"
  with_servers(() => {
    publish([("2.0-2", listed)], "undo.patch")
    expect answer().status == "open"

    publish([("2.0-2", listed.replace("  *", "*"))], "undo.patch")
    expect answer().status == "not affected"

    publish([("1.0-2", two_parts)], "a.patch")
    expect answer().status == "open"

    publish([("1.0-2", two_parts)], "a.patch b.patch")
    expect answer().status == "fixed"
  })
}

test "a revert's patch keeps the item open under a new name" {
  uploads: List<(Text, Text)> = [
    ("2.0-2", "* Revert the fix for CVE-2026-1 with undo.patch."),
    ("2.0-3", "* Rename undo.patch to 01-undo.patch."),
  ]
  again = uploads + [("2.0-4", "* Tidy:\n  - Renamed 01-undo.patch to 02-undo.patch.")]
  with_servers(() => {
    publish(uploads, "01-undo.patch", both_ids)
    expect answer().line == "open, since 01-undo.patch from foo 2.0-2 (2026-05-01) reverts the fix"

    publish(uploads)
    expect answer().status == "not affected"

    publish(again, "02-undo.patch")
    expect answer().status == "open"
  })
}

test "a patch's name may say that it reverts an advisory's fix" {
  with_servers(() => {
    for (name, expected) in [("revert-CVE-2026-1", "open"), ("revert-CVE-2026-12", "fixed")] {
      uploads: List<(Text, Text)> = [("1.0-2", fix_with_a), ("1.0-3", "* Add {name}.patch.")]

      publish(uploads, "a.patch {name}.patch")
      expect answer().status == expected
    }

    own = "revert-CVE-2026-1.patch"

    publish([("1.0-2", "* Fix CVE-2026-1 with {own}.")], own)
    expect answer().status == "fixed"
  })
}

test "a pattern is neither expanded nor passed over" {
  patterned = "* Fix CVE-2026-1 with a.patch and b-[12].patch."
  marked = "* Fix CVE-2026-1 with [a.patch] and *b.patch*."
  with_servers(() => {
    for published in ["", "a.patch", "a.patch b-1.patch b-2.patch", "a.patch b-[12].patch"] {
      publish([("1.0-2", patterned)], published)
      expect answer().status == "unknown"
    }

    publish([("1.0-2", marked)], "a.patch b.patch")
    expect answer().status == "fixed"

    publish([("2.0-2", "* Revert the fix for CVE-2026-1 with undo-*.patch.")])
    expect answer().status == "open"
  })
}

test "a revert that has a pattern isn't left behind by a newer version" {
  revert = "* Revert the fix for CVE-2026-1 with undo-*.patch."
  with_servers(() => {
    publish([("1.0-2", revert), ("2.0-1", new_version)])
    expect answer().status == "open"
  })
}

// ## Completions

test "a completion that says it's only partial closes nothing" {
  uploads: List<(Text, Text)> = [
    ("1.0-2", "* Partly fix CVE-2026-1 with a.patch."),
    ("1.0-3", "* Complete the fix for CVE-2026-1 with b.patch, but only partly."),
  ]
  with_servers(() => {
    publish(uploads, "a.patch b.patch", both_ids)
    expect answer().line == "open, since the fix in foo 1.0-3 (2026-05-01) is partial"
  })
}

// ## Trimmed logs

test "a trimmed log is unreadable for an advisory that's old enough to be in the missing part" {
  log = log_of("foo", "2.1", ["New upstream version."]).replace("Fri, 01 May", "Mon, 01 Jun")
  missing =
    "unknown, since the change log's older entries are missing, before foo 2.1-1 (2026-06-01)"
  (date, reason, exit_code) =
    each(("2026-01-01", missing, 1), ("2026-06-01", missing, 1), ("2026-06-02", "{cleared}", 0))
  with_servers(() => {
    publish([("2.1-1", new_version)])
    Peers.serve(
      "changelogs/foo/2.1-1",
      "{log}# Older entries have been removed from this changelog.",
    )
    Peers.clear_feed()

    // An amendment doesn't make the advisory any younger.
    for changed in [date, "2027-01-01"] {
      amend(changed, foo_before_2)
      expect answer().line == reason and answer().exit_code == exit_code
    }
  })
}

// ## Prereleases

test "a fix in a release doesn't clear its candidates or its early access builds" {
  with_servers(() => {
    publish([("2.0c1-1", new_version)])
    expect answer().status == "open"

    publish([("2.0-ea-1", new_version)])
    expect answer().status == "open"

    publish([("2.0c-1", new_version)])
    expect answer().status == "not affected"
  })
}

// ## Decisions

// Returns Ann's decision about CVE-2026-1 in foo 1.0-2. `more` has any other fields.
fn decided(verdict: Str, more: Str = "") -> Text {
  about = `"id": "CVE-2026-1", "release": "r", "package": "foo", "version": "1.0-2"`
  signed = `"by": "Ann", "date": "2026-07-01", "reason": "I looked"`
  "\{{about}, {signed}, \"verdict\": \"{verdict}\"{if more.is_empty() { "" } else { ", " }}{more}\}"
}

const with_a = `"patches": ["a.patch"]`

fn run_deciding(decisions: [Text], today: Str = "2027-01-08") -> CommandResult {
  write_file("decisions.json", "\{\"decisions\": [{decisions.join(", ")}]\}")
  run_command("--today {today} --decisions decisions.json")
}

test "a bad decision gives no report, and the message has its position" {
  (second, problem) = each(
    (
      decided("deferred", `"bundel": {"project": "foo"}`),
      "bundel isn't allowed here. Did you mean bundle?",
    ),
    (decided("fixed"), `"fixed" needs a patch`),
    (decided("deferred").replace("I looked", " "), "reason can't be blank"),
  )
  with_servers(() => {
    expect run_deciding([decided("fixed", with_a), second]) == CommandResult {
      exit_code: 2,
      stderr: "fixed: can't read the decisions: decision 2: {problem}\n",
    }
  })
}

test "nor is there a report if the file is missing" {
  with_servers(() => {
    expect run_command("--decisions gone.json") == CommandResult {
      exit_code: 2,
      stderr: "fixed: can't read the decisions: \"gone.json\": no such file or folder\n",
    }
  })
}

fn by_ann(verdict: Str) -> Text { "On 2026-07-01 Ann decided \"{verdict}\": I looked" }

const vague = "* CVE-2026-1: check the size."
const rebuild = "* Rebuild."

test "a decision can say which patches fix a copy" {
  fixed = decided("fixed", with_a)
  with_servers(() => {
    publish([("1.0-2", vague)], "a.patch")
    expect answer([]).status == "unknown"
    expect answer([fixed]).status == "fixed" and answer([fixed]).exit_code == 0
    expect answer([fixed]).line
      == "fixed and still published: a.patch from foo 1.0-2 (2026-05-01). {by_ann("fixed")}"
  })
}

test "but the fix has to be whole, and published" {
  fixed = decided("fixed", with_a)
  with_servers(() => {
    publish([("1.0-2", vague)])
    expect answer([fixed]).line
      == "open, since a.patch from foo 1.0-2 (2026-05-01) isn't in the published package. So the decision is overruled. {by_ann("fixed")}"

    publish([("1.0-2", vague), ("1.0-3", "* Drop a.patch.")], each("", "a.patch"))
    expect answer([fixed]).status == "open"

    publish([("1.0-2", vague)], "a.patch")
    amend("2026-01-02", foo_before_2.replace(`"fixed"`, `"commits": ["1234567"], "fixed"`))
    expect answer([fixed]).status == "open"
  })
}

const undo_a = "* Add undo.patch, reverting a.patch."

test "it's overruled by a published patch that reverts one of its own, even an earlier one" {
  fixed = decided("fixed", with_a)
  with_servers(() => {
    publish([("1.0-1", undo_a), ("1.0-2", each(rebuild, vague))], "a.patch undo.patch")
    expect answer([fixed]).status == "open"
    expect answer([fixed]).line
      == "open, since undo.patch from foo 1.0-1 (2026-05-01) reverts the fix. So the decision is overruled. {by_ann("fixed")}"
    expect answer([decided("fixed", `"patches": ["a.patch", "undo.patch"]`)]).status == "fixed"

    publish([("1.0-1", undo_a), ("1.0-2", rebuild)], "a.patch")
    expect answer([fixed]).status == "fixed"

    publish([("1.0-2", undo_a)], "a.patch undo.patch")
    expect answer([fixed]).status == "open"

    publish([("trunk-2", undo_a)], "a.patch undo.patch")
    expect answer([fixed.replace("1.0", "trunk")]).status == "unknown"

    publish([("1.0-2", undo_a.replace("undo", "und*"))], "a.patch undo.patch")
    expect answer([fixed]).status == "fixed"
  })
}

test "that leaves a copy closed if its version or the log alone closes it" {
  fixed = decided("fixed", with_a)
  later = each(
    ("2.0-1", new_version),
    ("1.0-3", "* Fix CVE-2026-1 with a.patch and undo.patch."),
    ("1.0-3", "* Drop a.patch.\n* Fix CVE-2026-1 with b.patch."),
  )
  with_servers(() => {
    publish([("1.0-2", undo_a), later], "a.patch b.patch undo.patch")
    expect answer([fixed]).line == "{answer([]).line}. The decision isn't needed. {by_ann("fixed")}"

    // But it doesn't bring back the fix that the decision replaced.
    publish(
      [("1.0-1", undo_a), ("1.0-2", "* Fix CVE-2026-1 with b.patch.")],
      "a.patch b.patch undo.patch",
    )
    expect answer([]).status == "fixed" and answer([fixed]).status == "open"
  })
}

fn publish_renamed_patch() {
  publish([("1.0-2", fix_with_a), ("1.0-3", "* Rename a.patch to b.patch.")], "b.patch")
}

fn fixed_with_b(version: Str) -> Text {
  decided("fixed", `"patches": ["b.patch"]`).replace("1.0-2", version)
}

test "it replaces the log's fix, and follows its package through a rename" {
  bar = `
    {"packages": [{"name": "bar", "version": "1.0-4", "patches": [{"name": "b.patch"}],
      "earlier_logs": [{"name": "foo", "version": "1.0-3"}]}]}
    `
  with_servers(() => {
    publish_renamed_patch()
    expect answer([]).status == "open" and answer([fixed_with_b("1.0-3")]).status == "fixed"

    Peers.serve("releases/r", bar)
    Peers.serve(
      "changelogs/bar/1.0-4",
      log_of("bar", "1.0", ["Rename the package."]).replace("1.0-1", "1.0-4"),
    )
    expect answer([fixed_with_b("1.0-3")]).status == "fixed"
    expect answer([fixed_with_b("1.0-4")]).status == "open"
  })
}

test "it isn't needed once the copy is closed on other grounds" {
  later = each(("2.0-1", new_version), ("1.0-3", "* Drop a.patch.\n* Fix CVE-2026-1 with b.patch."))
  with_servers(() => {
    publish([("1.0-2", vague), later], "b.patch")
    expect answer([decided("fixed", with_a)]).line
      == "{answer([]).line}. The decision isn't needed. {by_ann("fixed")}"
  })
}

// Returns what's printed under "unused decisions".
fn unused_with(decisions: [Text]) -> Text {
  run_deciding(decisions).stdout.cut_text("\n\n  unused decisions\n").1 else ""
}

test "a decision about an upload that the history lacks, or from the future, is unused" {
  future = fixed_with_b("1.0-3").replace("2026-07-01", "2027-01-09")
  expected = """
        decision 1, about CVE-2026-1 in foo 1.0-9
          unused, since no package with such a copy has that upload in its history. On 2026-07-01 Ann decided "fixed": I looked
        decision 2, about CVE-2026-1 in foo 1.0-3
          unused, since it's dated after today. On 2027-01-09 Ann decided "fixed": I looked

    """
  with_servers(() => {
    publish_renamed_patch()
    expect answer([fixed_with_b("1.0-9"), future]).status == "open"
    expect unused_with([fixed_with_b("1.0-9"), future]) == expected
    expect answer([future], "2027-01-09").status == "fixed"

    // Neither replaces an earlier decision, or changes the exit code.
    expect answer([fixed_with_b("1.0-3"), fixed_with_b("1.0-9"), future]).exit_code == 0
  })
}

test "each other reason that a decision is unused is put in words" {
  fixed = decided("fixed", with_a)
  with_servers(() => {
    publish([("1.0-2", vague)], "a.patch")
    expect unused_with([fixed.replace("CVE", "GHSA")]).contains("no advisory has that id or alias")
    expect unused_with([decided("deferred", `"bundle": {"project": "foo", "path": "a\nb"}`)])
      .starts_with(
        "    decision 1, about CVE-2026-1 in foo 1.0-2, bundled foo in a\u{fffd}b\n      unused, since the release has no such copy"
      )

    Peers.serve("releases/r", "<html>")
    expect unused_with([fixed]).contains("the release's list of packages can't be read")
    expect answer([fixed]).status == "unknown"

    amend("2026-02-01", "")
    expect unused_with([fixed]).contains("the advisory can't be read")
    expect answer([fixed]).status == "unknown"

    Peers.change("CVE-2026-1", "2026-03-01", `"withdrawn": "a duplicate"`)
    expect unused_with([fixed]).contains("the advisory is withdrawn")
  })
}

test "a decision that's replaced, or is for another release, is passed over" {
  fixed = decided("fixed", with_a)
  elsewhere = fixed.replace(`"r"`, `"s"`)
  with_servers(() => {
    publish([("1.0-2", vague)], "a.patch")
    expect run_deciding([elsewhere]) == run_deciding([])
    expect run_deciding([fixed_with_b("1.0-2"), fixed]) == run_deciding([fixed])
  })
}

// ## Not affected

test "a decision can say that a copy isn't affected" {
  clearing = decided("not affected")
  with_servers(() => {
    publish([("1.0-2", each(rebuild, vague))])
    expect answer([clearing]).line == "not affected, by decision. {by_ann("not affected")}"
    expect answer([clearing]).status == "not affected" and answer([clearing]).exit_code == 0

    publish([("1.0-2", rebuild), (each("1.0-3", "1:1.0.0+dfsg-1"), rebuild)])
    expect answer([clearing]).status == "not affected"
  })
}

// Checks that the copy is judged as if it had no decision, and that its line says why.
fn expect_lapse(decision: Str, status: Str, why: Str) {
  expect answer([decision]).status == status
  expect answer([decision]).line
    .starts_with("{answer([]).line}. The decision has lapsed, since {why}. On 2026-07-01 Ann")
}

test "it lapses with a new upstream version, or a later upload that names the advisory" {
  (later, status, why) = each(
    (("1.1-1", new_version), "open", "the package's upstream version is now 1.1"),
    (
      ("1.0-3", "* Add a test for CVE-2026-1."),
      "unknown",
      "foo 1.0-3 (2026-05-01) names the advisory",
    ),
    (
      ("1.0-3", "* Add revert-CVE-2026-1.patch."),
      "open",
      "foo 1.0-3 (2026-05-01) names the advisory",
    ),
  )
  with_servers(() => {
    publish([("1.0-2", rebuild), later])
    expect_lapse(decided("not affected"), status, why)
  })
}

test "it lapses when a patch of the fix is reverted, but not when one is just dropped" {
  with_servers(() => {
    publish([("1.0-2", fix_with_a), ("1.0-3", "* Revert a.patch.")])
    expect_lapse(decided("not affected"), "open", "foo 1.0-3 (2026-05-01) reverts the fix")

    publish([
      ("1.0-2", fix_with_a),
      ("1.0-3", each("* Drop a.patch.", "* Drop a.patch.\n* Revert b.patch.")),
    ])
    expect answer([decided("not affected")]).status == "not affected"
  })
}

test "it lapses unless its patches are published" {
  clearing = decided("not affected", `"patches": ["a.patch", "debian/patches/off.patch"]`)
  with_servers(() => {
    publish([("1.0-2", rebuild)], "a.patch")
    expect_lapse(clearing, "open", "off.patch isn't in the published package")

    publish([("1.0-2", rebuild)], "a.patch off.patch")
    expect answer([clearing]).status == "not affected"
  })
}

test "it lapses if the advisory's ranges are altered on its day or later" {
  (clearing, moved) = (decided("not affected"), foo_before_2.replace("2.0", "2.1"))
  with_servers(() => {
    publish([("1.0-2", rebuild)])
    amend("2026-06-30", moved)
    amend("2026-07-01", "\"summary\": \"Overflow\", {moved}")
    expect answer([clearing]).status == "not affected"

    publish([("1.0-2", rebuild)])
    amend("2026-07-01", moved)
    expect_lapse(clearing, "open", "the advisory's ranges or commits were altered on 2026-07-01")

    Peers.clear_feed()
    amend("2026-08-01", moved)
    expect answer([clearing]).status == "not affected"
  })
}

const undo_fix = "* Revert the fix for CVE-2026-1 with undo.patch."

test "a published revert overrules it, as it does a fix" {
  with_servers(() => {
    publish([("1.0-2", undo_fix)], "undo.patch a.patch")
    expect answer([each(decided("not affected"), decided("fixed", with_a))]).status == "open"
    expect answer([decided("not affected")]).line
      .contains("The decision is overruled, since undo.patch reverts the fix and is published.")

    publish([("1.0-2", undo_fix)], "a.patch")
    expect answer([decided("not affected")]).status == "not affected"
  })
}

test "it does so however it's found, and whatever else keeps the copy from closing" {
  (earlier, examined) = each(
    (undo_fix.replace("undo", "old"), "* Rename old.patch to undo.patch."),
    (fix_with_a, "* Add undo.patch, reverting a.patch."),
    (rebuild, undo_fix.replace("undo", "und*")),
    (fix_with_a, "* Add und*.patch, reverting a.patch."),
    (undo_fix, "* Revert \"a fast path\" (CVE-2026-1)"),
  )
  upstream = each("1.0", "trunk")
  clearing = decided("not affected").replace("1.0", upstream)
  uploads: List<(Text, Text)> = [("{upstream}-1", earlier), ("{upstream}-2", examined)]
  with_servers(() => {
    publish(uploads, "undo.patch")
    expect answer([clearing]).status == answer([]).status
    expect answer([clearing]).line.contains("The decision is overruled, since ")

    publish(uploads)
    expect answer([clearing]).status == "not affected"
  })
}

const with_off = `"patches": ["off.patch"]`
const undo_off = "* Add on.patch, reverting off.patch."

test "a published patch that reverts one of its own overrules it, whichever upload says so" {
  clearing = decided("not affected", with_off)
  why = "The decision is overruled, since on.patch reverts one of its patches and is published"
  at = each(0..3)
  uploads = ["1.0-1", "1.0-2", "1.0-3"].map(
    it => ("{it}", "{if it == "1.0-{at + 1}" { undo_off } else { rebuild }}")
  )
  with_servers(() => {
    publish(uploads, "off.patch on.patch")
    expect answer([clearing]).status == "open"
    expect answer([clearing]).line == "{answer([]).line}. {why}. {by_ann("not affected")}"
    expect answer([clearing.replace(`"off.patch"`, `"off.patch", "on.patch"`)]).status
      == "not affected"
    expect answer([decided("not affected")]).status == "not affected"
    expect answer([decided("deferred", with_off)]).status == "deferred"

    publish(uploads, "off.patch docs.patch")
    expect answer([clearing]).status == "not affected"
  })
}

test "either patch may be renamed or in another folder, and the revert may have a pattern" {
  (earlier, later) = each(
    (undo_off.replace("on.", "old."), "* Rename old.patch to on.patch."),
    (undo_off.replace("off.", "old."), "* Rename mid.patch to off.patch, old.patch to mid.patch."),
    (undo_off.replace("on.", "any/on.").replace("off.", "any/off."), rebuild),
    (undo_off.replace("on.", "o[nm]."), rebuild),
    (undo_off, "* Fix CVE-2026-2 with on.patch."),
  )
  with_servers(() => {
    publish([("1.0-2", earlier), ("1.0-3", later)], "off.patch on.patch", both_ids)
    expect answer([decided("not affected", with_off)]).line.contains("reverts one of its patches")

    publish([("1.0-2", earlier), ("1.0-3", later)], "off.patch")
    expect answer([decided("not affected", with_off)]).status == "not affected"
  })
}

test "a patch that its own plainly reverts doesn't overrule it" {
  (item, status) = each(
    ("Add off.patch, reverting on.patch.", "not affected"),
    ("Add off.patch, which reverts `d/p/on.patch`.", "not affected"),
    ("Revert on.patch with off.patch.", "not affected"),
    ("Revert off.patch with on.patch.", "open"),
    ("Add the revert on.patch for off.patch.", "open"),
    ("off.patch needs reverting (on.patch).", "open"),
    ("off.patch is reverted by on.patch.", "open"),
    (
      "Update:\n  - Add on.patch, reverting off.patch.\n  - Add b.patch, reverting on.patch.",
      "open",
    ),
  )
  with_servers(() => {
    publish([("1.0-2", "* {item}")], "off.patch on.patch")
    expect answer([decided("not affected", with_off)]).status == status
  })
}

test "a neighbor's revert doesn't overrule it" {
  item = "* Update:\n  - Refresh off.patch.\n  - Add on.patch, reverting b.patch."
  with_servers(() => {
    publish([("1.0-2", item)], "off.patch on.patch b.patch")
    expect answer([decided("not affected", with_off)]).status == "not affected"
  })
}

// ## Deferred

const deferred_report = """
  r: 0 open, 0 unknown, 1 deferred, 0 fixed, 0 not affected, 0 withdrawn

    deferred
      CVE-2026-1, 372 days old
        foo 1.0-2: deferred, by decision. On 2026-07-01 Ann decided "deferred" until 2027-01-08: I looked

  """

fn deferral() -> Text { decided("deferred", `"until": "2027-01-08"`) }

test "a deferred item shows its age, and doesn't make the exit code 1" {
  with_servers(() => {
    publish([("1.0-2", each(rebuild, vague, undo_fix))], "undo.patch a.patch")
    expect run_deciding([deferral()]) == CommandResult { exit_code: 0, stdout: deferred_report }
  })
}

test "the day after it ends, no earlier decision takes its place" {
  with_servers(() => {
    publish([("1.0-2", rebuild)])
    run = run_deciding([decided("not affected"), deferral()], "2027-01-09")
    expect run == run_deciding([deferral()], "2027-01-09")
    expect run.exit_code == 1 and run.stdout.starts_with("r: 1 open, 0 unknown, 0 deferred")
    expect run.stdout.contains("The decision has lapsed, since it ended on 2027-01-08.")
  })
}

test "a deferral doesn't hide a fix" {
  with_servers(() => {
    publish([("1.0-2", rebuild), ("1.0-3", fix_with_a)], "a.patch")
    expect_lapse(deferral(), "fixed", "foo 1.0-3 (2026-05-01) names the advisory")

    publish([("1.0-2", fix_with_a)], "a.patch")
    expect answer([deferral()]).status == "fixed"
  })
}

test "deferred items are counted just when there's a file of decisions" {
  with_servers(() => {
    publish([("1.0-2", rebuild)])
    (plain, empty) = (run_command("--today 2027-01-08"), run_deciding([]))
    expect plain.stdout.starts_with("r: 1 open, 0 unknown, 0 fixed, 0 not affected, 0 withdrawn\n")
    expect empty
      == CommandResult { ..plain, stdout: plain.stdout.replace("unknown,", "unknown, 0 deferred,") }
  })
}

// Adds viewer 4.2 to the release, at this revision and with this version of foo bundled.
fn publish_viewer(revision: Size, bundled: Str) {
  bundle = "\{\"project\": \"foo\", \"version\": \"{bundled}\", \"path\": \"deps/foo\"\}"
  viewer = "\{\"name\": \"viewer\", \"version\": \"4.2-{revision}\", \"bundles\": [{bundle}]\}"
  Peers.serve("releases/r", "\{\"packages\": [{`{"name": "foo", "version": "1.0-2"}`}, {viewer}]\}")
  Peers.serve(
    "changelogs/viewer/4.2-{revision}",
    log_of("viewer", "4.2", List.filled(revision, "Rebuild."[..])),
  )
}

test "a bundled copy needs a decision of its own" {
  own = decided("not affected")
  bundled = decided(
    "deferred",
    `"bundle": {"project": "foo", "version": "1.0", "path": "deps/foo"}`,
  ).replace(`"foo", "version": "1.0-2"`, `"viewer", "version": "4.2-1"`)
  with_servers(() => {
    publish([("1.0-2", rebuild)])
    publish_viewer(1, "1.0")
    expect answer([own]).status == "open" and answer([bundled]).status == "open"
    expect answer([own, bundled]).status == "deferred" and unused_with([own, bundled]) == ""
    expect answer([
      own,
      bundled.replace(each(`"version": "1.0", `, `, "path": "deps/foo"`), ""),
    ]).status == "open"

    publish_viewer(2, "1.1")
    expect answer([own, bundled]).status == "open"
    expect unused_with([own, bundled]).starts_with(
      "    decision 2, about CVE-2026-1 in viewer 4.2-1, bundled foo 1.0 in deps/foo\n"
    )
  })
}

test "no decision changes what a missing or trimmed log leaves unknown" {
  decision = each(decided("fixed", with_a), decided("not affected"), deferral())
  trimmed = "{log_of("foo", "1.0", ["Rebuild.", "Rebuild."])}# Older entries have been removed"
  with_servers(() => {
    publish([("1.0-2", rebuild)], "a.patch")
    if each(true, false) {
      Peers.serve("changelogs/foo/1.0-2", trimmed)
    } else {
      set_peer_behavior("packages", Behavior { path: "/changelogs/foo", response: :status(404) })
    }

    expect answer([decision]).status == "unknown" and answer([decision]).exit_code == 1
    expect answer([decision]).line
      .starts_with("{answer([]).line}. So the decision is overruled. On ")
  })
}

// ## Fixes by name

const security_update = "* Security update."
const named = "CVE-2026-1.patch"

const by_name_report = """
  r: 0 open, 0 unknown, 1 fixed, 0 not affected, 0 withdrawn

    fixed
      CVE-2026-1
        foo 1.0-2: fixed by name: CVE-2026-1.patch

  """

test "a published patch that's named for the advisory fixes it, with no option" {
  with_servers(() => {
    publish([("1.0-2", each(security_update, vague))], named)
    expect run_command("--today 2027-01-08")
      == CommandResult { exit_code: 0, stdout: by_name_report }
  })
}

test "the name has to have the whole id or an alias, anywhere and in any case" {
  patch = each(
    "0007-cve-2026-1.diff",
    "any/local-CVE-2026-1-nscd.diff",
    "CVE-2026-1/size.patch",
    "DSA-77.patch",
  )
  with_servers(() => {
    publish([("1.0-2", security_update)], patch)
    amend("2026-01-01", "\"aliases\": [\"DSA-77\"], {foo_before_2}")
    expect answer([]).line == "fixed by name: {patch}"

    publish([("1.0-2", security_update)], "CVE-2026-12.patch xCVE-2026-1.patch")
    expect answer([]).status == "open"
  })
}

test "the line has each named patch, in the server's order" {
  with_servers(() => {
    publish([("1.0-2", security_update)], "CVE-2026-1-2.patch docs.patch CVE-2026-1-1.patch")
    expect answer([]).line == "fixed by name: CVE-2026-1-2.patch, CVE-2026-1-1.patch"
  })
}

test "one patch may be named for several advisories, and fixes no others" {
  both = "CVE-2026-1_CVE-2026-2.patch"
  with_servers(() => {
    publish([("1.0-2", security_update)], both, both_ids)
    expect both_lines() == ("fixed by name: {both}", "fixed by name: {both}")

    publish([("1.0-2", security_update)], named, both_ids)
    expect answer(id: second_id).line.starts_with("open, ")
  })
}

test "a copy that's closed on other grounds keeps its line" {
  stated = "fixed and still published: a.patch from foo 1.0-2 (2026-05-01)"
  with_servers(() => {
    publish([("2.0-1", new_version)], "{named} a.patch")
    expect answer([]).line == cleared.replace("2.1", "2.0")

    publish([("1.0-2", fix_with_a)], "{named} a.patch")
    expect answer([]).line == stated

    publish([("1.0-2", security_update)], "{named} a.patch")
    expect answer([decided("fixed", with_a)]).line == "{stated}. {by_ann("fixed")}"
  })
}

test "a name doesn't stand in for a stated or decided fix that's gone" {
  with_servers(() => {
    publish([("1.0-2", fix_with_a)], named)
    expect answer([]).status == "open"

    publish([("1.0-2", security_update)], named)
    expect answer([decided("fixed", with_a)]).status == "open"
  })
}

test "the other decisions aren't needed once it's fixed by name" {
  verdict = each("deferred", "not affected")
  with_servers(() => {
    publish([("1.0-2", security_update)], named)
    expect answer([decided(verdict)]).status == "fixed by name"
    expect answer([decided(verdict)]).line
      == "fixed by name: {named}. The decision isn't needed. {by_ann(verdict)}"
  })
}

test "no name changes what a missing or trimmed log leaves unknown" {
  trimmed = "{log_of("foo", "1.0", ["Rebuild.", "Rebuild."])}# Older entries have been removed"
  with_servers(() => {
    publish([("1.0-2", security_update)], named)
    Peers.serve("changelogs/foo/1.0-2", each(trimmed, "<html>"))
    expect answer([]).status == "unknown"
  })
}

test "the named patches have to carry the advisory's commits" {
  release = `
    {"packages": [{"name": "foo", "version": "1.0-2", "patches": [
      {"name": "CVE-2026-1-1.patch", "commits": ["1111111"]},
      {"name": "CVE-2026-1-2.patch", "commits": ["2222222"]},
      {"name": "other.patch", "commits": ["3333333"]}
    ]}]}
    `
  (commits, status) =
    each((`"1111111", "2222222aaa"`, "fixed by name"), (`"1111111", "3333333"`, "open"))
  with_servers(() => {
    publish([("1.0-2", security_update)])
    Peers.serve("releases/r", release)
    amend("2026-01-02", foo_before_2.replace(`"fixed"`, "\"commits\": [{commits}], \"fixed\""))
    expect answer([]).status == status
  })
}

test "a patch whose name says that it's a revert fixes nothing, and lets no other" {
  with_servers(() => {
    publish([("1.0-2", security_update)], "revert-{named} {each("", named)}")
    expect answer([]).status == "open"
  })
}

test "a name closes no copy in another package" {
  release = `
    {"packages": [
      {"name": "foo", "version": "1.0-2", "patches": [{"name": "CVE-2026-1.patch"}]},
      {"name": "viewer", "version": "4.2-1", "bundles": [{"project": "foo", "version": "1.0"}]}
    ]}
    `
  with_servers(() => {
    publish([("1.0-2", security_update)])
    publish_viewer(1, "1.0")
    Peers.serve("releases/r", release)
    expect answer([]).status == "open" and answer([]).line == "fixed by name: {named}"
  })
}

// ## Closing only on the whole fix

test "a link doesn't cancel a revert of upstream's fix" {
  (item, status) = each(
    ("Revert the fix for @, see https://example.org/1eb7682.patch", "open"),
    ("Revert the fix for @ (https://example.org/pull/12.diff).", "open"),
    ("Revert the fix for @ with undo.patch, see https://example.org/1eb7682.patch", "not affected"),
  )
  with_servers(() => {
    publish(uploads_of(item, "2.0"))
    expect answer().status == status
  })
}

test "nor is it a part of a fix" {
  with_servers(() => {
    publish(uploads_of("Fix @ with a.patch, from https://example.org/1eb7682.patch"), "a.patch")
    expect answer().line == "fixed and still published: a.patch from foo 1.0-2 (2026-05-01)"

    publish(uploads_of("Fix @ with https://example.org/a.patch"), "a.patch")
    expect answer().status == "unknown"
  })
}

const fixed_and_undone = "Fix @ with a.patch. / Revert the fix for @ with undo.patch."

test "a patch that's dropped to restore a fix is no part of it" {
  restore = "Restore the fix for @ with a.patch{each(", and drop", ".\n  - Drop")} undo.patch."
  with_servers(() => {
    publish(uploads_of("{fixed_and_undone} / {restore}"), "a.patch undo.patch")
    expect answer().status == "open"

    publish(uploads_of("{fixed_and_undone} / {restore}"), "a.patch")
    expect answer().line == "fixed and still published: a.patch from foo 1.0-4 (2026-05-01)"
  })
}

test "nor is it the whole fix, though the word may be about something else" {
  with_servers(() => {
    publish(
      uploads_of("{fixed_and_undone} / Restore the fix for @: drop undo.patch."),
      "undo.patch",
    )
    expect answer().status == "open"

    publish(uploads_of("Fix @: drop privileges early (a.patch)."), "a.patch")
    expect answer().status == "fixed"
  })
}

test "a dropped patch doesn't cancel a revert of upstream's fix" {
  item = each(
    "Revert the fix for @ in the source tree, and drop test.patch.",
    "Revert the fix for @.\n  - Drop test.patch.",
  )
  with_servers(() => {
    publish(uploads_of(item, "2.0"))
    expect answer().status == "open"
  })
}

test "what's left of a fix doesn't close by name, until a later upload says \"Fix\"" {
  log = each(
    "Add @-1.patch and @-2.patch.",
    "Add @-1.patch and @-2.patch. / @-2.patch: Dropped.",
    "Security update. / Drop @-[23].patch.",
    "Security update. / Patches:\n  - Drop @-2.patch, which broke printing.",
    "Fix @ with a.patch and @-[12].patch.",
  )
  with_servers(() => {
    publish(uploads_of(log), "@-1.patch")
    expect answer().status is "open" | "unknown"

    publish(uploads_of("{log} / Fix @."), "@-1.patch")
    expect answer().line == "fixed by name: CVE-2026-1-1.patch"
  })
}

test "but all of it does" {
  (item, patches) = each(
    ("Add @-1.patch and @-2.patch.", "@-1.patch @-2.patch"),
    ("debian/patches/@-*.patch: check sizes.", "@-1.patch @-2.patch"),
    ("Add @.patch.", "upstream/@.patch"),
    ("Security update, from https://example.org/@.patch", "@-1.patch"),
  )
  with_servers(() => {
    publish(uploads_of(item), patches)
    expect answer().status == "fixed by name"
  })
}

test "names don't close a fix that an item opens by calling partial, or by dropping" {
  item = each(
    "Partly fix @ by checking the size.",
    "Partially fix @ in the parser (@.patch).",
    "Partly fix @; the rest will follow.",
    "Partly fix @ with @.patch: overflow in embedded fonts.",
    "Drop the fix for @ because it broke printing.",
  )
  with_servers(() => {
    publish(uploads_of(item), "@.patch")
    expect answer().status is "open" | "unknown"

    publish(uploads_of("{item} / Complete the fix for @."), "@.patch")
    expect answer().status == if item.starts_with("Part") { "fixed by name" } else { "unknown" }
  })
}

test "a published revert counts with more or fewer leading folders, but not with others" {
  (fix, reverted, others, status) = each(
    ("upstream/a.patch", "a.patch", "undo.patch", "open"),
    ("a.patch", "patches/a.patch", "undo.patch", "open"),
    ("x/a.patch", "y/a.patch", "undo.patch y/a.patch", "fixed"),
  )
  log = "Fix @ with {fix}. / Add undo.patch, reverting {reverted}."
  with_servers(() => {
    publish(uploads_of(log), "{fix} {others}")
    expect answer().status == status
  })
}

test "a decision lapses when its copy's fix is reverted by another path" {
  with_servers(() => {
    fix = "* Partly fix CVE-2026-1 with upstream/a.patch."
    publish([("1.0-2", fix), ("1.0-3", "* Revert a.patch.")], "upstream/a.patch")
    expect_lapse(decided("deferred"), "open", "foo 1.0-3 (2026-05-01) reverts the fix")
  })
}

test "a revert counts before the fix too, unless that lists it" {
  (fix, patches, status) = each(
    ("a.patch", "a.patch undo.patch", "open"),
    ("a.patch", "a.patch", "fixed"),
    ("a.patch and undo.patch", "a.patch undo.patch", "fixed"),
    ("undo.patch", "a.patch undo.patch", "fixed"),
  )
  log = "Add undo.patch, reverting a.patch. / Fix @ with {fix}."
  with_servers(() => {
    publish(uploads_of(log), patches)
    expect answer().status == status
  })
}
