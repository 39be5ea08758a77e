// These tests run the real main against two fake servers, and are about the command as a whole: its
// report, its options and its failures. end_to_end/ has the tests of each subject.
import server/scenarios { Behavior, CommandResult, Peers, run_command, set_peer, set_peer_behavior }
import ./end_to_end/servers { Servers, with_servers }
import ./helpers { log_of }

with scenarios

fn zlib_before(fixed: Str, summary: Str = "") -> Text {
  range = "\{\"project\": \"zlib\", \"fixed\": \"{fixed}\"\}"
  "\"advisory\": \{\"summary\": \"{summary}\", \"affected\": [{range}]\}"
}

const distribution = `
  {
    "releases": [{"name": "ancient", "supported_until": "2027-02-28"}, {"name": "old"}, {"name": "new"}],
    "renames": [{"from": "libz", "to": "zlib"}]
  }
  `

const old_release = `
  {"packages": [
    {"name": "libz", "version": "1.2-2", "patches": [{"name": "a.patch"}, {"name": "b.patch"}]},
    {"name": "viewer", "version": "4-1", "bundles": [{"project": "zlib", "version": "1.1"}]}
  ]}
  `

// The third upload of libz hasn't been published.
fn zlib_servers() -> Servers {
  var all = Servers()
  all.change("CVE-1", "2027-02-01", zlib_before("1.3", "Overflow in inflate"))
  all.change("CVE-2", "2027-02-28", zlib_before("1.1"))
  all.serve("distribution", distribution)
  all.serve("releases/old", old_release)
  all.serve("releases/new", `{"packages": [{"name": "zlib", "version": "1:1.3+ds-1"}]}`)
  uploads: [Str] = [
    "Partly fix CVE-1: a.patch",
    "Complete the fix for CVE-1: b.patch",
    "Drop b.patch",
  ]
  all.serve("changelogs/libz/1.2-2", log_of("libz", "1.2", uploads))
  all.serve("changelogs/viewer/4-1", log_of("viewer", "4", ["First upload"]))
  all.serve("changelogs/zlib/1:1.3+ds-1", log_of("zlib", "1:1.3+ds", ["New release"]))
  all
}

with Peers = zlib_servers()

// ## Tests

const whole_report = """
  old: 1 open, 0 unknown, 0 fixed, 1 not affected, 0 withdrawn

    open
      CVE-1, 28 days old: Overflow in inflate
        libz 1.2-2: fixed and still published: a.patch from libz 1.2-1 (2026-05-01), completed by b.patch from libz 1.2-2 (2026-05-01)
        viewer 4-1, bundled zlib 1.1: open, since 1.1 is affected (all versions before 1.3) and the change log has no fix for this copy

    not affected
      CVE-2
        libz 1.2-2: not affected, since 1.2 is outside the ranges (all versions before 1.1)
        viewer 4-1, bundled zlib 1.1: not affected, since 1.1 is outside the ranges (all versions before 1.1)

  new: 0 open, 0 unknown, 0 fixed, 2 not affected, 0 withdrawn

    not affected
      CVE-1: Overflow in inflate
        zlib 1:1.3+ds-1: not affected, since 1.3 is outside the ranges (all versions before 1.3)
      CVE-2
        zlib 1:1.3+ds-1: not affected, since 1.3 is outside the ranges (all versions before 1.1)

  """

test "each supported release is reported, with ages and evidence" {
  with_servers(() => {
    expect run_command("") == CommandResult { exit_code: 1, stdout: whole_report }
  })
}

test "releases can be chosen by name or by the day" {
  with_servers(() => {
    only_new = run_command("--release new --release new")
    expect only_new.exit_code == 0 and only_new.stdout.count("withdrawn") == 1
    expect run_command("--today 2027-02-28").stdout.starts_with("ancient: 0 open, 2 unknown")
    expect run_command("--today 2027-02-27").stdout.contains("CVE-2, dated 2027-02-28\n")
    expect run_command("--release x") == CommandResult {
      exit_code: 2,
      stderr: "fixed: the package server has no release named x\n",
    }

    Peers.serve("distribution", `{"releases": []}`)
    expect run_command("")
      == CommandResult { exit_code: 3, stderr: "fixed: no release is supported on 2027-03-01\n" }
  })
}

test "an amendment reopens an item with its first age, and a withdrawal closes it" {
  with_servers(() => {
    Peers.change("CVE-1", "2027-03-01", zlib_before("1.4"))
    expect run_command("--release new").stdout.contains("  open\n    CVE-1, 28 days old\n")

    Peers.change("CVE-1", "2027-03-01", `"withdrawn": "not a defect"`)
    run = run_command("")
    expect run.exit_code == 0
    expect run.stdout.count("    CVE-1\n      withdrawn on 2027-03-01: not a defect\n") == 2
  })
}

test "a change log that can't be had makes only its own items unknown" {
  with_servers(() => {
    set_peer_behavior("packages", Behavior { path: "/changelogs/viewer", response: :status(503) })
    run = run_command("")
    expect run.exit_code == 1 and run.stdout.starts_with("old: 0 open, 2 unknown, 0 fixed")
    expect run.stdout.contains("unknown, since the change log of viewer 4-1 can't be read: ")
    expect run.stdout.contains("new: 0 open, 0 unknown, 0 fixed, 2 not affected")
  })
}

test "with no feed, or no list of releases, there's no report" {
  with_servers(() => {
    set_peer(each("feed", "packages"), :status(503))
    run = run_command("")
    expect run.exit_code == 3 and run.stdout == "" and run.stderr.contains("fixed: can't read the ")
  })
}

// Returns the items that a report has under a closed status, as "release status id".
fn closed_items(printed: Str) -> Set<Text> {
  var closed = Set<Text>(), release = "", status = ""
  for text in printed.lines() {
    if text.starts_with("      ") or text.is_empty() { continue }
    name = text.trim().cut(':').0.cut(',').0
    if text.starts_with("    ") {
      if status != "open" and status != "unknown" { closed.add("{release} {status} {name}") }
    } else if text.starts_with("  ") {
      status = name
    } else {
      release = name
    }
  }

  closed
}

test "whatever fails, no item is closed that shouldn't be, and none is left out" {
  with_servers(() => {
    // Missing this last change would wrongly close CVE-2.
    Peers.change("CVE-2", "2027-03-01", zlib_before("2"))
    set_peer("packages", :flaky(40))
    run = simulate(() => run_command(""))
    expect closed_items(run.stdout).keys().all(it => it == "new not affected CVE-1")
    expect run.exit_code != 0
    if run.exit_code == 1 { expect run.stdout.count("\n    CVE-") == 4 }
  })
}

test "a server's text can't forge a line or reach the terminal" {
  with_servers(() => {
    Peers.change(`CVE-3\n  fixed`, "2027-03-01", zlib_before("9", `a\u001b[2J\nb`))
    expect run_command("").stdout.contains("    CVE-3\u{fffd}  fixed, 0 days old: a\u{fffd}[2J b\n")
  })
}

test "both addresses are needed" {
  scenarios.run(main, autostart: false, () => {
    expect run_command("") == CommandResult { exit_code: 2, stderr: "fixed: FEED_URL isn't set\n" }
    expect run_command("FEED_URL=nonsense").exit_code == 2
  })
}

test "a wrong option gives no report" {
  with_servers(() => {
    run = run_command(each("--relase old", "--today tomorrow"))
    expect run.exit_code == 2 and run.stdout == ""
  })
}

// ## Reasons

const troubled_release = `
  {"packages": [
    {"name": "half", "version": "1-1", "patches": [{"name": "a.patch"}]},
    {"name": "lost", "version": "1-1"},
    {"name": "short", "version": "1-1", "patches": [{"name": "a.patch", "commits": ["1234567"]}]},
    {"name": "viewer", "version": "1-1", "bundles": [
      {"project": "zlib", "path": "a"}, {"project": "zlib", "version": "trunk", "path": "b"}
    ]}
  ]}
  `

const troubled_report = """
  old: 3 open, 2 unknown, 0 fixed, 1 not affected, 0 withdrawn

    open
      CVE-1, 1 day old
        half 1-1: open, since the fix in half 1-1 (2026-05-01) is partial
      CVE-2, 1 day old
        lost 1-1: open, since a.patch from lost 1-1 (2026-05-01) isn't in the published package
      CVE-3, 1 day old
        short 1-1: open, since no patch of the fix carries upstream's commit abcdef0

    unknown
      CVE-4, 1 day old
        viewer 1-1, bundled zlib in a: unknown, since its version isn't given
        viewer 1-1, bundled zlib trunk in b: unknown, since "trunk" isn't a version
      CVE-5, 1 day old
        the advisory can't be read: it doesn't say what's affected

    not affected
      CVE-6
        no package is or bundles xz or lzma

  """

test "each thing that a copy lacks, or that can't be told of it, is put in words" {
  affected: [Str] = [
    `{"project": "half"}`,
    `{"project": "lost", "last_affected": "1"}`,
    `{"project": "short", "commits": ["1234567", "abcdef0"]}`,
    `{"project": "zlib"}`,
    "",
    `{"project": "xz"}, {"project": "lzma"}, {"project": "xz"}`,
  ]
  with_servers(() => {
    Peers.clear_feed()
    for at, ranges in affected {
      Peers.change("CVE-{at + 1}", "2027-02-28", "\"advisory\": \{\"affected\": [{ranges}]\}")
    }

    Peers.serve("releases/old", troubled_release)
    Peers.serve("changelogs/half/1-1", log_of("half", "1", ["Partly fix CVE-1: a.patch"]))
    Peers.serve("changelogs/lost/1-1", log_of("lost", "1", ["Fix CVE-2: a.patch"]))
    Peers.serve("changelogs/short/1-1", log_of("short", "1", ["Fix CVE-3: a.patch"]))
    Peers.serve("changelogs/viewer/1-1", log_of("viewer", "1", ["First upload"]))
    expect run_command("--release old") == CommandResult { exit_code: 1, stdout: troubled_report }
  })
}
