// Compares an item that has a pattern with the same item where it names no patch.
import ./helpers { bundled, status_of, verdict_across }

const patterns: List<Text> = [
  "b-[12].patch",
  "b-[!3]-x.patch",
  "[bc].diff",
  `b-{1,2}.patch`,
  `b-{1, 2}.patch`,
  `{b,c}-1.patch`,
  `d/p/{b.patch,c.patch}`,
  `b.{patch,diff}`,
  "b-*.patch",
  "*.patch",
  "*-b.patch",
  "b/*/c.diff",
  "b-?.patch",
  "?.patch",
  "debian/patches/b-*",
]

const surroundings: List<Text> = ["%", "%.", "(%)", "[%],", "`%`", "“%”", "_%_", "*%*", "**%**."]

const fix = "Fix CVE-1 with a.patch."

// Returns the status after this item, in each version and with each item before and after it.
fn statuses(item: Str, published: [Text], upgrade_from: Str = "1.2") -> List<Text> {
  var all = List<Text>()
  for (at_first, at_last) in [("1.2", "1.2"), (upgrade_from, "1.3"), ("1.3", "1.3")] {
    for before in ["Tidy up.", fix] {
      for after in ["Tidy up.", fix, "Complete the fix for CVE-1 with a.patch."] {
        uploads: List<(Text, Text)> = [(at_first, before), (at_first, item), (at_last, after)]
        all.push(status_of(verdict_across(uploads, published)))
      }
    }
  }

  all
}

test "a fix, a part or a completion that has a pattern is like one that names no patch" {
  phrase = each("Fix", "Partly fix", "Complete the fix for")
  layout = each(" with a.patch and %", ":\n    - a.patch\n    - %")
  published: List<Text> = ["a.patch", "b-1.patch", "b-2.patch"]
  expected = statuses("{phrase} CVE-1.", published)
  for pattern in patterns {
    for marks in surroundings {
      item = "{phrase} CVE-1{layout.replace("%", marks.replace("%", pattern))}"
      expect statuses(item, published) == expected
    }
  }
}

const reverts: List<Text> = [
  "Revert the fix for CVE-1: %",
  "Add %, reverting the fix for CVE-1.",
  "Revert these:\n    - CVE-1 (%)",
  "Work:\n    - Revert the fix for CVE-1: %\n      + The revert helps.",
  "Revert the CVE-1 work:\n    - Revert the fix for CVE-1: %",
  "Work:\n    - Revert the fix for CVE-2: %\n    - Test CVE-1.",
  "Fix CVE-1:\n    - Revert the fast path in %",
]

// No newer version leaves a pattern behind, so it's as if the revert had been made in that version.
fn statuses_if_bare(item: Str) -> List<Text> { statuses(item, ["a.patch"], upgrade_from: "1.3") }

test "a revert that has a pattern is like one with no patch, but outlasts an upgrade" {
  in_bundle =
    "Work:\n    - Revert the fix for CVE-1 in bundled zlib: %\n      + Revert CVE-1's test."
  item = each(reverts + [in_bundle])
  bare = statuses_if_bare(item.replace("%", "this"))

  // A patch that's spelled out between the braces is also one that the revert names.
  for pattern in patterns.filter(it => not it.contains(",c.patch")) {
    expect statuses(item.replace("%", pattern), ["a.patch"]) == bare
  }
}

test "it also keeps the copy open while a patch that it does name is published" {
  item = each(reverts)
  with_patch: List<Text> = ["a.patch", "undo.patch"]
  bare = statuses_if_bare(item.replace("%", "this"))
  named = statuses(item.replace("%", "undo.patch"), with_patch)
  for pattern in patterns {
    both = item.replace("%", "undo.patch and {pattern}")
    expect statuses(both, ["a.patch"]) == bare
    for at, status in statuses(both, with_patch) {
      if named[at] == "open" and not item.starts_with("Fix") { expect status == "open" }
    }
  }
}

test "a pattern counts under a revert, though its neighbor states the revert with a patch" {
  item = "Revert the CVE-1 work:\n    - Revert the fix for CVE-1: gone.patch\n    - undo-*.patch"
  expect verdict_across([("1.3", item)], []) is :unknown(:possible_revert(_))
}

test "a pattern that has a revert and an id in it may revert that advisory" {
  pattern = each("revert-CVE-1-*.patch", "revert-CVE-1-[12].patch", `revert-CVE-1-{1,2}.patch`)
  expect statuses("Add {pattern}.", ["a.patch"]) == statuses_if_bare("Revert CVE-1.")
}

test "no version clears a bundled copy whose copied fix was reverted with a pattern" {
  uploads: List<(Text, Text)> = [
    ("4", "Fix CVE-1 in bundled zlib with a.patch."),
    ("4", "Revert the fix for CVE-1 in bundled zlib with undo-*.patch."),
  ]
  expect verdict_across(uploads, [], bundled(upstream: "1.3")) is :open(_)
}

test "nor is a pattern left behind where its revert names only the fix's patch" {
  (item, status) = each(
    ("Add undo-*.patch, reverting a.patch.", "open"),
    ("Add undo-*.patch, reverting b.patch.", "not affected"),
    ("Work:\n    - Revert a.patch.\n    - Add undo-*.patch, reverting b.patch.", "not affected"),
  )
  expect status_of(verdict_across([("1.2", fix), ("1.2", item), ("1.3", "Update.")], [])) == status
}

test "marks around a name, or in the prose beside it, make no pattern" {
  name = each(surroundings + [`{%}`, "%?", "%[1]", "[%](url)", "*[%]*"]).replace("%", "a.patch")
  prose = each("", "check buf[i] and *p in str*()", `is {x} safe?`, "see debian/patches/series")
  expect verdict_across([("1.2", "Fix CVE-1: {prose} {name}")], ["a.patch"]) is :fixed(_)
}
