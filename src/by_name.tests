import ./helpers { findings_in, status_of }
import ./inventory { Bundle, Package, Patch }
import ./name { Name }
import ./report { Finding }

fn zlib(patches: Str, upstream: Str = "1.2") -> Package {
  Package {
    name: "zlib",
    version: "{upstream}-1",
    project: none,
    patches: patches.words().map(it => Patch { name: Name.of("{it}") else panic("it's a word") }),
  }
}

// The log has " / " between its uploads. CVE-1.patch is published, with any others.
fn status_with_name(log: Str, others: Str) -> Text {
  status_of(findings_in(zlib("CVE-1.patch {others}"), log.split_text(" / ").list())[0].verdict)
}

test status_with_name {
  // A statement that names no patch leaves it to the names.
  "Fix CVE-1.", ""                                        => "fixed by name"
  "Fix CVE-1 with CVE-1*.patch.", ""                      => "fixed by name"
  "Fix CVE-1: revert the fast path.", ""                  => "fixed by name"
  "Drop a.patch. / Revert the fix for CVE-2.", ""         => "fixed by name"

  // A part of the fix may be lacking.
  "Partly fix CVE-1.", ""                                 => "unknown"
  "Partly fix CVE-1 with CVE-1.patch.", ""                => "open"
  "Partly fix CVE-1. / CVE-1: more work.", ""             => "unknown"
  "Partly fix CVE-1. / Complete the fix for CVE-1.", ""   => "fixed by name"
  "Drop the fix for CVE-1.", ""                           => "open"
  "Drop the fix for CVE-1. / Restore the fix for CVE-1.", "" => "fixed by name"
  "Drop CVE-1-2.patch.", ""                               => "open"
  "Drop CVE-1-2.patch. / Complete the fix for CVE-1.", "" => "unknown"
  "CVE-1: overflow (CVE-1.patch, CVE-1-2.patch).", ""     => "unknown"
  "CVE-1: overflow (CVE-1.patch), and tidy docs.patch.", "" => "fixed by name"

  // The log has said which patches fix it.
  "Fix CVE-1 with a.patch. / Fix CVE-1.", "a.patch"       => "unknown"
  "Fix CVE-1 with a.patch. / Drop a.patch.", ""           => "open"
  "Fix CVE-1 with a.patch. / Drop a.patch. / Fix CVE-1.", "" => "fixed by name"
  "Fix CVE-1: a.patch, b.patch / Drop a.patch. / Fix CVE-1.", "b.patch" => "unknown"

  // It's reverted, or may be.
  "Revert the fix for CVE-1.", ""                         => "open"
  "Revert CVE-1.patch.", ""                               => "open"
  "Revert \"a fast path\" (CVE-1)", ""                    => "unknown"
  "Revert the fix for CVE-1 with undo.patch. / Fix CVE-1.", "undo.patch" => "open"
  "Revert the fix for CVE-1 with undo.patch. / Fix CVE-1.", "" => "fixed by name"
  "Revert the fix for CVE-1 with CVE-1.patch. / Fix CVE-1.", "" => "open"
  "Revert the fix for CVE-1 with u*.patch. / Fix CVE-1.", "undo.patch" => "unknown"
  "Add undo.patch, reverting CVE-1.patch. / Fix CVE-1.", "undo.patch" => "unknown"
  "Add undo.patch, reverting CVE-1.patch. / Fix CVE-1.", "" => "fixed by name"
  "Add CVE-1-u.patch, reverting CVE-1.patch. / Fix CVE-1.", "CVE-1-u.patch" => "unknown"
  "Add u.patch, reverting a.patch. / Rename a.patch to CVE-1.patch.", "u.patch" => "open"
}

test "a name closes a copy whose version can't be read, or whose upstream fix was reverted" {
  expect findings_in(zlib("CVE-1.patch", "trunk"), ["Rebuild."])
    is [Finding { verdict: :fixed_by_name(_), .. }]

  newer = zlib("CVE-1.patch", "1.3")
  expect findings_in(newer, ["Revert the fix for CVE-1."]) is [Finding { verdict: :open(_), .. }]
  expect findings_in(newer, ["Revert the fix for CVE-1.", "Fix CVE-1."])
    is [Finding { verdict: :fixed_by_name(_), .. }]
}

// ## Bundled copies

// Returns the status of each copy in a package that publishes CVE-1.patch and a.patch, and bundles
// these versions of zlib. Its own code comes first, if that's zlib.
fn statuses_in(name: Str, upstream: Str, bundled: Str, item: Str) -> Text {
  package = Package {
    ..zlib("CVE-1.patch a.patch", upstream),
    name: Name.of("{name}") else panic("it isn't blank"),
    bundles: bundled.words().map(it => Bundle { project: "zlib", version: "{it}", path: none }),
  }

  findings_in(package, [item]).map(it => status_of(it.verdict)).join(", ")
}

test statuses_in {
  // The patch can be for only one copy.
  "viewer", "4", "1.2", "Security update."                        => "fixed by name"
  "viewer", "4", "1.2", "Fix CVE-1 with CVE-1.patch."             => "fixed by name"
  "viewer", "4", "1.2", "Fix CVE-1 in bundled zlib."              => "fixed by name"
  "zlib", "1.2", "1.3", "Security update."                        => "fixed by name, not affected"
  "zlib", "1.3", "1.2", "Security update."                        => "not affected, fixed by name"
  "zlib", "1.2", "1.3", "Fix CVE-1 in bundled zlib: a.patch"      => "fixed by name, not affected"

  // It may be for another.
  "zlib", "1.2", "1.2", "Security update."                        => "open, open"
  "zlib", "1.2", "trunk", "Security update."                      => "open, unknown"
  "viewer", "4", "1.2 1.2", "Security update."                    => "open, open"
  "zlib", "1.2", "1.2", "Fix CVE-1 with CVE-1.patch."             => "fixed, open"
  "zlib", "1.3", "1.2", "Fix CVE-1 with CVE-1.patch."             => "not affected, open"
  "zlib", "1.2", "1.3", "Fix CVE-1 in bundled zlib."              => "open, not affected"
  "zlib", "1.2", "", "Fix CVE-1 in bundled xz: CVE-1.patch"       => "open"

  // A setback needn't name the only copy.
  "viewer", "4", "1.2", "Partly fix CVE-1 with CVE-1.patch."      => "unknown"
  "viewer", "4", "1.2", "Drop the fix for CVE-1."                 => "unknown"
  "viewer", "4", "1.2", "Fix CVE-1 with CVE-1.patch and b.patch." => "open"
}

// ## A model of the package itself
//
// A maintainer works on a fix that has two halves, and never says which patches it has. The model
// doesn't read the log. It knows what's in the package, and what the log has let on is missing.

table Work     | text: Str {
  add_silently | "Security update."
  add_vaguely  | "CVE-1: check the size."
  add_both     | "Fix CVE-1."
  add_first    | "Partly fix CVE-1."
  add_second   | "Complete the fix for CVE-1."
  drop_first   | "Drop CVE-1-1.patch."
  drop_second  | "Drop CVE-1-2.patch."
  drop_both    | "Drop the fix for CVE-1."
  undo         | "Revert the fix for CVE-1 with undo.patch."
  undo_first   | "Add undo.patch, reverting CVE-1-1.patch."
  drop_undo    | "Drop undo.patch."
  note_second  | "CVE-1-2.patch: Dropped."
  drop_pattern | "Drop CVE-1-[23].patch."
  drop_within  | "Patches:\n    - Tidy up, and drop d/p/CVE-1-\{2, 3\}.patch."
}

data Tree { has_first: Bool = false, has_second: Bool = false, has_undo: Bool = false }

fn Tree.after(self, work: Work) -> Tree {
  match work {
    :add_silently | :add_vaguely | :add_both => Tree { ..self, has_first: true, has_second: true }
    :add_first => Tree { ..self, has_first: true, has_second: false }
    :add_second => if @has_first { Tree { ..self, has_second: true } } else { self }
    :drop_first => Tree { ..self, has_first: false }
    :drop_second | :note_second | :drop_pattern | :drop_within => Tree { ..self, has_second: false }
    :drop_both => Tree { ..self, has_first: false, has_second: false }
    :undo | :undo_first => Tree { ..self, has_undo: true }
    :drop_undo => Tree { ..self, has_undo: false }
  }
}

fn check_against_tree(log: [Work]) {
  var tree = Tree {}
  for work in log { tree = tree.after(work) }
  files = [
    (tree.has_first, "CVE-1-1.patch"),
    (tree.has_second, "CVE-1-2.patch"),
    (tree.has_undo, "undo.patch"),
  ]
  published = files.filter(it => it.0).map(it => it.1).join(" ")
  outcome = findings_in(zlib(published), log.map(it => it.text))[0].verdict

  is_whole = tree.has_first and tree.has_second and not tree.has_undo
  is_plain =
    log.last() is some(:add_both) or log.all(it => it is :add_silently | :add_vaguely | :add_both)
  if not is_whole {
    expect outcome is :open(_) | :unknown(_)
  } else if is_plain {
    expect outcome == :fixed_by_name(["CVE-1-1.patch", "CVE-1-2.patch"])
  }
}

test "a copy is fixed by name only if the package has its whole fix, and nothing undoes that" (
  log: List<Work>,
) {
  check_against_tree(log)
}

test "and so it is for every history of three uploads" {
  for a in Work.all {
    for b in Work.all {
      for c in Work.all { check_against_tree([a, b, c]) }
    }
  }
}

// ## Patches that the log spells out

table Spelling | text: Str {
  bare         | "CVE-1-2.patch"
  in_folder    | "debian/patches/all/CVE-1-2.patch"
  by_alias     | "0002-ghsa-1.diff"
  as_folder    | "CVE-1/size.patch"
}

// "%" stands for the patch.
table Mention | text: Str {
  added       | "Add %."
  described   | "%: check the size."
  refreshed   | "Refresh `%` and docs-*.patch."
  renamed     | "Rename % to size.patch."
  sub_item    | "Patches:\n    - docs.patch\n    - New (%)"
  vague       | "CVE-1: overflow (%, CVE-1-t*.patch)."
  other_fix   | "Fix CVE-2 with %."
}

table Between | text: Str {
  rebuild     | "Rebuild."
  vague       | "CVE-1: check the size."
  fix         | "Fix CVE-1."
  completion  | "Complete the fix for CVE-1."
  other_fix   | "Fix CVE-2."
}

test "a named patch that any item spells out has to be published, unless a later upload says Fix" (
  spelling: Spelling,
  mention: Mention,
  before: List<Between>,
  beside: Between,
  after: List<Between>,
) {
  upload = "{mention.text.replace("%", spelling.text)} | {beside.text}"
  log = (before.map(it => it.text) + [upload[..]] + after.map(it => it.text)).join(" / ")
  expect (status_with_name(log, "") == "fixed by name") == after.has(:fix)
  expect status_with_name(
    log,
    "{each("", "upstream/")}{spelling.text.trim_prefix("debian/patches/")}",
  ) == "fixed by name"
}

test "a patch or a pattern that isn't named for the advisory holds nothing back" {
  name = each("CVE-12", "CVE-2", "xCVE-1", "CVE-1é", "docs")
  expect status_with_name("Add {name}.patch. / Drop {name}-*.patch, CVE-[34].patch.", "")
    == "fixed by name"
}

// ## Setbacks in any words

table Setback | text: Str                         | is_partial: Bool {
  partly      | "Partly fix CVE-1"                | true
  partially   | "PARTIALLY fix GHSA-1"            | true
  listed      | "Partly fix CVE-9 and CVE-1"      | true
  hedged      | "Fix CVE-1 only partly"           | true
  drop        | "Drop the fix for CVE-1"          | false
  remove      | "Remove the fix for CVE-2, CVE-1" | false
}

table Filler | text: Str {
  colon      | ":"
  comma      | ","
  stop       | "."
  semicolon  | ";"
  bracket    | " ("
  possessive | "’s"
  sub_item   | "\n    - Also"
  with_word  | " with"
  which      | " which"
  prose      | " for now"
  embedded   | " embedded"
  in_bundle  | " in bundled fonts"
  patch      | " CVE-1.patch"
  other_id   | " CVE-2"
}

test "whatever words follow, names wait for a later Fix, or for a completion of a partial one" (
  setback: Setback,
  fillers: List<Filler>,
) {
  item = "{setback.text}{fillers.map(it => it.text).join("")}"
  expect status_with_name("Fix CVE-1. / {item}", "") is "open" | "unknown"
  expect status_with_name("{item} | Fix CVE-1.", "") is "open" | "unknown"
  expect statuses_in("viewer", "4", "1.2", item) is "open" | "unknown"

  // With a patch, the item may be the log's own fix, which names don't replace.
  if not fillers.has(:patch) and not fillers.has(:in_bundle) {
    expect status_with_name("{item} / Fix CVE-1.", "") == "fixed by name"
    expect (status_with_name("{item} / Complete the fix for CVE-1.", "") == "fixed by name")
      == setback.is_partial
  }
}

test "a setback for another advisory, or plainly for another copy, holds nothing back" {
  phrase = each("Partly fix", "Drop the fix for")
  expect status_with_name("{phrase} CVE-2 for now. CVE-1 is done.", "") == "fixed by name"
  expect status_with_name("{phrase} CVE-2 (CVE-1 is done).", "") == "fixed by name"
  expect statuses_in("zlib", "1.2", "1.3", "{phrase} CVE-1 in bundled zlib: a.patch")
    == "fixed by name, not affected"
  expect statuses_in("zlib", "1.3", "1.2", "{phrase} CVE-1: a.patch")
    == "not affected, fixed by name"
}
