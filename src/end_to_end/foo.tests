// Publishes a package named foo on the fake servers, and reads what the command says of it.
import server/scenarios { CommandResult, Peers, run_command, write_file }
import ../helpers { log_of }
import ./servers { Servers }

with scenarios
with Peers = Servers()

pub const first_id = "CVE-2026-1"
pub const second_id = "CVE-2026-2"
pub const both_ids: List<Text> = [first_id, second_id]
pub const foo_before_2 = `"affected": [{"project": "foo", "fixed": "2.0"}]`

// Serves one release, whose package foo has these uploads, each a version and its items. The last
// is the published one. Each advisory affects foo before 2.0. In an item or a patch's name, "@"
// stands for CVE-2026-1.
pub fn publish(uploads: [(Text, Text)], patches: Str = "", ids: [Text] = [first_id]) {
  Peers.clear_feed()
  for id in ids { amend("2026-01-01", foo_before_2, id) }

  var log = ""
  for (number, items) in reverse uploads {
    log.add("foo ({number}) stable; urgency=high\n\n")
    for line in items.replace("@", first_id).lines() { log.add("  {line}\n") }
    log.add("\n -- Ann <ann@example.org>  Fri, 01 May 2026 10:00:00 +0000\n\n")
  }

  published = uploads[uploads.size - 1].0
  names = patches.replace("@", first_id)
  listed = names.words().map(name => "\{\"name\": \"{name}\"\}").join(", ")
  package = "\{\"name\": \"foo\", \"version\": \"{published}\", \"patches\": [{listed}]\}"
  Peers.serve("distribution", `{"releases": [{"name": "r"}]}`)
  Peers.serve("releases/r", "\{\"packages\": [{package}]\}")
  Peers.serve("changelogs/foo/{published}", log)
}

// Returns a new upstream release, and then an upload for each item. " / " separates those.
pub fn uploads_of(log: Str, upstream: Str = "1.0") -> List<(Text, Text)> {
  items = "New upstream release. / {log}".split_text(" / ").map(it => "* {it}")
  List.filled_by(items.size, at => ("{upstream}-{at + 1}", "{items[at]}"))
}

pub fn amend(date: Str, advisory: Str, id: Str = first_id) {
  Peers.change(id, date, "\"advisory\": \{{advisory}\}")
}

// What the report says of one advisory.
pub data Answer {
  status: Text,  // the group that it's printed in, or "fixed by name"
  line: Text,    // the reason that's given for its first copy
  exit_code: Int,
}

// Runs the command, with a file of these decisions if there are any to give. It also checks that
// the status agrees with foo's line, and the exit code with the report.
pub fn answer(
  decisions: List<Text>? = none,
  today: Str = "2027-01-08",
  id: Str = first_id,
) -> Answer {
  run = if decisions is some(all) {
    run_deciding(all, today)
  } else {
    run_command("--today {today}")
  }

  (above, some(rest)) = run.stdout.cut_text("\n    {id}") else panic("every advisory is printed")
  group = above.lines().last_where(it => not it.starts_with("    ")) else panic("it's in a group")
  reasons = rest.lines()[1..]
  (place, some(line)) = reasons[0].cut_text(": ") else panic("the copy comes before its reason")
  has_other_copy = reasons.get(1) is some(next) and next.starts_with("      ")
  if place.trim().starts_with("foo ") and not has_other_copy {
    expect line.starts_with(group.trim())
  }

  is_unsettled = run.stdout.lines().any(it => it == "  open" or it == "  unknown")
  expect run.exit_code == if is_unsettled { 1 } else { 0 }

  is_by_name = group.trim() == "fixed" and line.starts_with("fixed by name")
  Answer {
    status: if is_by_name { "fixed by name" } else { group.trim() },
    line,
    exit_code: run.exit_code,
  }
}

// Returns foo's line for each of `both_ids`.
pub fn both_lines() -> (Text, Text) { (answer().line, answer(id: second_id).line) }

// ## Items and lines that several subjects need

pub const cleared = "not affected, since 2.1 is outside the ranges (all versions before 2.0)"
pub const fix_with_a = "* Fix CVE-2026-1 with a.patch."
pub const new_version = "* New upstream version."
pub const vague = "* CVE-2026-1: check the size."
pub const rebuild = "* Rebuild."
pub const undo_fix = "* Revert the fix for CVE-2026-1 with undo.patch."

// ## Decisions

// Returns Ann's decision about CVE-2026-1 in foo 1.0-2. `more` has any other fields.
pub fn decided(verdict: Str, more: Str = "") -> Text {
  about = `"id": "CVE-2026-1", "release": "r", "package": "foo", "version": "1.0-2"`
  signed = `"by": "Ann", "date": "2026-07-01", "reason": "I looked"`
  "\{{about}, {signed}, \"verdict\": \"{verdict}\"{if more.is_empty() { "" } else { ", " }}{more}\}"
}

pub const with_a = `"patches": ["a.patch"]`

pub fn run_deciding(decisions: [Text], today: Str = "2027-01-08") -> CommandResult {
  write_file("decisions.json", "\{\"decisions\": [{decisions.join(", ")}]\}")
  run_command("--today {today} --decisions decisions.json")
}

pub fn by_ann(verdict: Str) -> Text { "On 2026-07-01 Ann decided \"{verdict}\": I looked" }

pub fn publish_renamed_patch() {
  publish([("1.0-2", fix_with_a), ("1.0-3", "* Rename a.patch to b.patch.")], "b.patch")
}

pub fn fixed_with_b(version: Str) -> Text {
  decided("fixed", `"patches": ["b.patch"]`).replace("1.0-2", version)
}

// Checks that the copy is judged as if it had no decision, and that its line says why.
pub fn expect_lapse(decision: Str, status: Str, why: Str) {
  expect answer([decision]).status == status
  expect answer([decision]).line
    .starts_with("{answer([]).line}. The decision has lapsed, since {why}. On 2026-07-01 Ann")
}

pub fn deferral() -> Text { decided("deferred", `"until": "2027-01-08"`) }

// Adds viewer 4.2 to the release, at this revision and with this version of foo bundled.
pub fn publish_viewer(revision: Size, bundled: Str) {
  bundle = "\{\"project\": \"foo\", \"version\": \"{bundled}\", \"path\": \"deps/foo\"\}"
  viewer = "\{\"name\": \"viewer\", \"version\": \"4.2-{revision}\", \"bundles\": [{bundle}]\}"
  Peers.serve("releases/r", "\{\"packages\": [{`{"name": "foo", "version": "1.0-2"}`}, {viewer}]\}")
  Peers.serve(
    "changelogs/viewer/4.2-{revision}",
    log_of("viewer", "4.2", List.filled(revision, "Rebuild."[..])),
  )
}
