// Draws a package's history and the group's decisions, and compares the findings with what the
// rules say in other terms.
import ./decision { BundleName, Ruling }
import ./helpers { date, findings_in }
import ./inventory { Bundle }
import ./report { Basis, Finding, Status }

// "_" stands for the advisory, and the copy that an item is about.
table Said        | text: Str {
  rebuild         | "Rebuild."
  vague           | "CVE-1: check the size."
  fix_a           | "Fix _ with a.patch."
  fix_b           | "Fix _ with b.patch."
  partly_a        | "Partly fix _ with a.patch."
  complete_b      | "Complete the fix for _ with b.patch."
  drop_a          | "Drop a.patch."
  drop_fix        | "Drop the fix for _."
  revert          | "Revert the fix for _."
  undo            | "Revert the fix for _ with undo.patch."
  undo_a          | "Add undo.patch, reverting a.patch."
  undo_by_pattern | "Revert the fix for _ with undo-*.patch."
  may_revert      | "Revert \"a fast path\" (CVE-1)"
  rename          | "Rename undo.patch to b.patch."
}

type File = a | b | undo

fn names_of(files: [File]) -> List<Text> { files.map(it => "{it.name}.patch") }

// The package is zlib, and bundles it too. The advisory is fixed upstream in 1.3.
table Place | words: Str {
  own       | "CVE-1"
  bundle    | "CVE-1 in bundled zlib"
}

fn log_with(said: [Said], place: Place) -> List<Text> {
  ["First upload."] + said.map(it => it.text.replace("_", place.words))
}

// Returns a decision about the upload at this position in the log.
fn decision_on(place: Place, upload: Int, verdict: Ruling, upstream: Str = "1.2") -> Decision {
  Decision {
    id: "ghsa-1",
    release: "lts",
    package: "zlib",
    version: "{upstream}-{upload + 1}",
    bundle: if place is :own {
      none
    } else {
      BundleName { project: "ZLib", version: "{upstream}", path: none }
    },
    verdict,
    patches: if verdict is :fixed { ["a.patch"] } else { none },
    until: none,
    by: "Ann",
    date: date("2026-07-01"),
    reason: "I looked",
  }
}

fn package_with(uploads: [Text], published: [File], upstream: Str = "1.2") -> Package {
  Package {
    name: "zlib",
    version: "{upstream}-{uploads.size}",
    project: none,
    patches: names_of(published).map(name => Patch { name }),
    bundles: [Bundle { project: "zlib", version: upstream, path: none }],
  }
}

fn findings_after(
  uploads: [Text],
  published: [File],
  decisions: [Decision],
  upstream: Str = "1.2",
) -> List<Finding> {
  findings_in(package_with(uploads, published, upstream), uploads.map(it => it[..]), decisions)
}

// The kind of verdict, and the patches that it rests on.
fn gist(outcome: Verdict) -> Text {
  match outcome {
    :fixed(applied) => "fixed by {applied.map(it => it.patch)}"
    :open(:reverted(undoer)) => "undone by {undoer.patch}"
    else => helpers.status_of(outcome)
  }
}

fn check_as_if_logged(
  before: [Said],
  after: [Said],
  patches: [File],
  published: [File],
  place: Place,
  upstream: Str,
) {
  (earlier, later) = (log_with(before, place), log_with(after, place)[1..].map(it => "{it}"))
  decided = Decision {
    ..decision_on(place, before.size, :fixed, upstream),
    patches: names_of(patches).map(it => it),
  }

  stated = "Drop the fix for {place.words}. | Fix {place.words}: {names_of(patches).join(", ")}"
  findings = findings_after(earlier + later, published, [decided], upstream)

  // An earlier revert of a patch that only the decision gives is left to `undoer`.
  is_logged = (before + after).any(it => it is :fix_a | :partly_a)
  counted = before.map(it => if it is :undo_a and not is_logged { Said.rebuild } else { it })
  logged = findings_after(log_with(counted, place) + [stated] + later, published, [], upstream)
  plain = findings_after(earlier + later, published, [], upstream)
  own = Int(place)
  var expected = gist(logged[own].verdict)
  if logged[own].verdict is :fixed(fix)
      and undoer(before + after, patches, published) is some(file) {
    expected = if has_all(plain[own].verdict, fix) {
      gist(plain[own].verdict)
    } else {
      "undone by {file.name}.patch"
    }
  }

  expect gist(findings[own].verdict) == expected
  expect findings[1 - own] == plain[1 - own]
}

// Returns a published patch that a decision doesn't list, and that reverts one which it does.
fn undoer(log: [Said], listed: [File], published: [File]) -> File? {
  at = try log.find(:undo_a)
  is_renamed = log[at..].has(:rename)
  for file in [File.undo, :b] {
    undoes_a = file is :undo or is_renamed
    if undoes_a and listed.has(:a) and published.has(file) and not listed.has(file) { return file }
  }

  none
}

fn has_all(outcome: Verdict, fix: [Applied]) -> Bool {
  outcome is :fixed(applied)
    and Set.of(applied.map(it => it.patch)).has_all(Set.of(fix.map(it => it.patch)))
}

test "\"fixed\" is like an upload that drops the fix and states it again, in just its own copy" (
  log: (List<Said>, List<Said>),
  patches: (File, File?),
  published: List<File>,
  place: Place,
) {
  listed: List<File> = if patches.1 is some(second) { [patches.0, second] } else { [patches.0] }
  check_as_if_logged(log.0, log.1, listed, published, place, each("1.2", "1.3"))
}

test "and so it is between any two uploads" {
  (place, upstream) = (each(Place.all), each("1.2", "1.3"))
  for before in Said.all {
    for after in Said.all {
      check_as_if_logged([before], [after], [:a], [:a], place, upstream)
      check_as_if_logged([before], [after], [:a], File.all, place, upstream)
      check_as_if_logged([before], [after], [:a, :undo], File.all, place, upstream)
    }
  }
}

test "it can tell apart two bundles that no item could" {
  uploads = log_with([], :own)
  bundles = ["1.1", "1.2"].map(it => Bundle { project: "zlib", version: "{it}", path: none })
  package = Package { ..package_with(uploads, [:a]), bundles }
  findings = findings_in(package, [uploads[0]], [decision_on(:bundle, 0, :fixed)])
  expect findings.map(it => helpers.status_of(it.verdict)) == ["open", "open", "fixed"]
}

// ## Not affected, and deferred

// A decision about the last upload of `before` lapses if a later one names the advisory, or reverts
// a patch that was stated for its fix.
fn has_lapsed(before: [Said], after: [Said]) -> Bool {
  log = before + after
  for at in before.size..log.size {
    if log[at].text.contains("_") or log[at].text.contains("CVE-1") { return true }
    if log[at] is :undo_a and log[..at].any(it => it is :fix_a | :partly_a) { return true }
  }

  false
}

fn check_waiver(before: [Said], after: [Said], published: [File], place: Place, upstream: Str) {
  (log, own) = (before + after, Int(place))
  plain = findings_after(log_with(log, place), published, [], upstream)
  for ruling in [Ruling.not_affected, :deferred] {
    findings = findings_after(
      log_with(log, place),
      published,
      [decision_on(place, before.size, ruling, upstream)],
      upstream,
    )
    expect findings[1 - own] == plain[1 - own]

    (status, was) = (findings[own].status(), plain[own].status())
    is_undone =
      (log.has(:undo) and published.has(:undo)) or plain[own].verdict is :open(:reverted(_))
    may_be_undone =
      not published.is_empty() and log.any(it => it is :undo | :undo_a | :undo_by_pattern)
    if was.is_closed or has_lapsed(before, after) {
      expect status == was
    } else if ruling is :deferred {
      expect status is :deferred
    } else if is_undone {
      expect status == was
    } else if not may_be_undone {
      expect status is :not_affected
    }
  }
}

test "they bear on just their own copy, while it's open or unknown and they haven't lapsed" (
  log: (List<Said>, List<Said>),
  published: List<File>,
  place: Place,
) {
  check_waiver(log.0, log.1.first_items(2), published, place, each("1.2", "1.3"))
}

test "and so they do at each point of any two uploads" {
  (place, upstream, at) = (each(Place.all), each("1.2", "1.3"), each(0..=2))
  for first in Said.all {
    for second in Said.all {
      log = [first, second]
      check_waiver(log[..at], log[at..], [], place, upstream)
      check_waiver(log[..at], log[at..], File.all, place, upstream)
    }
  }
}

test "a decision about another package, advisory, release or bundle changes no finding" {
  usual = decision_on(:bundle, 0, each(Ruling.all))
  other = each(
    Decision { ..usual, id: "CVE-2" },
    Decision { ..usual, release: "new" },
    Decision { ..usual, package: "viewer" },
    Decision { ..usual, version: "1.2-2" },
    Decision { ..usual, date: date("2027-01-09") },
    Decision { ..usual, bundle: BundleName { project: "xz", version: "1.2", path: none } },
    Decision { ..usual, bundle: BundleName { project: "zlib", version: none, path: none } },
    Decision { ..usual, bundle: BundleName { project: "zlib", version: "1.2", path: "z" } },
  )
  uploads = log_with([], :own)
  expect findings_after(uploads, [:a], [other]) == findings_after(uploads, [:a], [])
  expect findings_after(uploads, [:a], [usual, other]) == findings_after(uploads, [:a], [usual])
}

test "the last decision counts, by whichever name it calls the advisory" {
  (first, last) = each(("CVE-1", "GHSA-1"), ("GHSA-1", " cve-1 "))
  decisions = [
    Decision { ..decision_on(:own, 1, :not_affected), id: "{first}" },
    Decision { ..decision_on(:own, 0, :deferred), id: "{last}", date: date("2026-06-01") },
  ]
  expect findings_after(log_with([:rebuild], :own), [], decisions)[0].status() is :deferred
}

test "of two copies, deferred outweighs only the closed statuses" {
  (said, ruling, status) = each<(Said, Ruling?, Status)>(
    (Said.rebuild, none, Status.open),
    (Said.vague, none, Status.unknown),
    (Said.rebuild, some(Ruling.fixed), Status.deferred),
    (Said.rebuild, some(Ruling.not_affected), Status.deferred),
  )
  var decisions: List<Decision> = [decision_on(:bundle, 1, :deferred)]
  if ruling is some(it) { decisions.push(decision_on(:own, 1, it)) }
  expect Basis.findings(findings_after(log_with([said], :own), [:a], decisions)).status() == status
}
