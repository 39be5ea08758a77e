// The advisory is fixed upstream in 1.3, and a.patch carries the commit aaaaaaa.
import ./helpers { bundled, own_code, verdict_after }

const fix_a = "Fix CVE-1: a.patch"
const complete_b = "Complete the fix for CVE-1: b.patch"

test "an old version is fixed only while every patch of the fix is published" {
  expect verdict_after([], ["a.patch"]) == :open(:no_fix)
  expect verdict_after([fix_a, complete_b], ["a.patch", "b.patch"]) is :fixed([_, _])
  expect verdict_after([fix_a, complete_b], ["b.patch"])
    is :open(:missing_patch(Applied { patch: "a.patch", .. }))
  expect verdict_after(["Partly fix CVE-1: a.patch"], ["a.patch"]) is :open(:partial(_))
  expect verdict_after([fix_a, "Drop a.patch"], each<List<Text>>([], ["a.patch"]))
    is :open(:dropped(_))
}

test "a commit that the advisory adds reopens the item until the fix carries it" {
  expect verdict_after([fix_a], ["a.patch"], commits: ["AAAAAAA"]) is :fixed(_)
  expect verdict_after([fix_a], ["a.patch"], commits: ["aaa"]) == :open(:missing_commit("aaa"))
  expect verdict_after([fix_a], ["a.patch", "b.patch"], commits: ["aaaaaaa", "bbbbbbb"])
    == :open(:missing_commit("bbbbbbb"))
  expect verdict_after([fix_a, complete_b], ["a.patch", "b.patch"], commits: ["aaaaaaa", "bbbbbbb"])
    is :fixed(_)
}

test "a new version needs no patch, unless upstream's fix was reverted" {
  newer = own_code("1.3")
  revert = "Revert the fix for CVE-1: r.patch"
  expect verdict_after([fix_a, "Drop a.patch | New release, fixes CVE-1"], [], newer)
    == :outside_ranges
  expect verdict_after([revert], ["r.patch"], newer) is :open(:reverted(_))
  expect verdict_after([revert], [], newer) == :outside_ranges
  expect verdict_after(["Revert the fix for CVE-1"], [], newer) is :open(:dropped(_))
  expect verdict_after(
    [revert, "Fix CVE-1: a.patch, on top of r.patch"],
    ["a.patch", "r.patch"],
    newer,
  ) is :fixed(_)
}

test "a restored fix doesn't count while the patch that reverts it is published" {
  uploads: [Str] = [
    fix_a,
    "Revert the fix for CVE-1: r.patch",
    "Restore the fix for CVE-1: a.patch",
  ]
  expect verdict_after(uploads, ["a.patch", "r.patch"]) is :open(:reverted(_))
  expect verdict_after(uploads, ["a.patch"]) is :fixed(_)
}

test "a fix for one copy leaves the other open" {
  expect verdict_after([fix_a], ["a.patch"], bundled()) == :open(:no_fix)
  expect verdict_after(["Fix CVE-1 in bundled zlib: a.patch"], ["a.patch"]) == :open(:no_fix)
}

test "what can't be read is unknown" {
  expect verdict_after([fix_a, "CVE-1 needs more work"], ["a.patch"]) is :unknown(:unclear_item(_))
  expect verdict_after([], [], each(own_code(none), own_code("trunk")))
    == :unknown(:unreadable_version)
  expect verdict_after([fix_a], ["a.patch"], own_code(none)) is :fixed(_)
  expect judge(Match { component: own_code("9"), ranges: [] }, [], [], :unreadable("gone"), [])
    == :unknown(:unreadable_history("gone"))
}

test "a revert in a bundled copy keeps it open, though its statement can't be placed" {
  newer = bundled(upstream: "1.3")
  twin = bundled(has_twin: true, upstream: "1.3")
  under_fix = "{fix_a}\n    - Revert the fix for CVE-1 in bundled zlib with r.patch"
  (item, component) = each(
    ("Revert the fix for CVE-1 in bundled zlib using r.patch", newer),
    ("Revert the fix for CVE-1 in bundled zlib with r.patch", twin),
    (under_fix[..], newer),
  )
  expect verdict_after([item], ["a.patch", "r.patch"], component) is :open(:reverted(_))
}

test "an item isn't lost on a bundled copy when other words run on around its name" {
  fixed = "Fix CVE-1 in bundled zlib with a.patch"
  phrase = each("Partly fix", "Complete the fix for", "Drop the fix for", "Fix")
  label = each("zlib using b.patch", "deps/z, for now", "`zlib`", "copy of zlib")
  item = "{phrase} CVE-1 in bundled {label}"
  expect verdict_after([fixed, item], ["a.patch"], bundled()) is :unknown(:unclear_item(_))
  expect verdict_after([fix_a, item], ["a.patch"]) is :fixed(_)
}

test "a fix for a bundle with a space in its path leaves its twin alone" {
  upload = "Fix CVE-1 in bundled deps/z: a.patch | Fix CVE-1 in bundled third party/zlib: b.patch"
  twin = bundled(each("deps/z", "Third Party/zlib"), has_twin: true)
  expect verdict_after([upload], ["a.patch", "b.patch"], twin) is :fixed([_])
}

table Said      | text: Str {
  fix_a         | "Fix CVE-1: a.patch"
  fix_b         | "Fix CVE-1: b.patch"
  partly_a      | "Partly fix CVE-1: a.patch"
  complete_a    | "Complete the fix for CVE-1: a.patch"
  complete_b    | "Complete the fix for CVE-1: b.patch"
  drop_fix      | "Drop the fix for CVE-1"
  drop_a        | "Drop a.patch"
  drop_b        | "Drop b.patch"
  revert        | "Revert the fix for CVE-1"
  revert_a      | "Revert the fix for CVE-1: a.patch"
  revert_with_r | "Revert the fix for CVE-1 with r.patch"
  may_revert    | "Printing: revert the fast path (CVE-1)"
  mention       | "CVE-1 needs more work"
}

test "no two items of an upload give another verdict in the other order" {
  earlier = each(Said.fix_a.text, "Partly fix CVE-1: a.patch | Complete the fix for CVE-1: b.patch")
  later = each("Tidy up", Said.complete_a.text, Said.fix_b.text)
  patches = each<List<Text>>(["a.patch"], ["a.patch", "b.patch", "r.patch"])
  component = own_code(each("1.2", "1.3"))
  for at, one in Said.all {
    for other in Said.all[..at] {
      expect verdict_after([earlier, "{one.text} | {other.text}", later], patches, component)
        == verdict_after([earlier, "{other.text} | {one.text}", later], patches, component)
    }
  }
}

table Filler | text: Str {
  colon      | ":"
  comma      | ","
  stop       | "."
  bracket    | " ("
  wrap       | "\n   "
  sub_item   | "\n    - Also"
  with_word  | " with"
  which      | " which"
  and_word   | " and"
  prose      | " for now"
  patch      | " b.patch"
  other_id   | " CVE-2"
  unknown_id | " CVE-99"
}

// The claims start from what `wording.read` makes of an item, so this starts from its text.
test "whatever words follow, a copy isn't fixed after its fix is called partial, dropped or reverted" (
  fillers: List<Filler>,
) {
  place = each("", " in bundled zlib", " in the bundled deps/z")
  tail = fillers.map(it => "{it.text}").join("")
  component = if place.is_empty() { own_code() } else { bundled() }
  fixed = "Fix CVE-1{place} with a.patch."
  expect verdict_after([fixed], ["a.patch", "b.patch"], component) is :fixed(_)
  for phrase in setbacks {
    expect verdict_after(
      [fixed, "{phrase} CVE-1{place}{tail}"],
      ["a.patch", "b.patch"],
      component,
    ) is :open(_) | :unknown(_)
  }
}

const setbacks: List<Text> = [
  "Partly fix", "Partially fix", "Drop the fix for", "Remove the fix for", "Revert the fix for",
  "DROP THE FIX FOR",
]

test "punctuation hides neither a fix's patch nor a reverted advisory" {
  expect verdict_after(["Fix CVE-1 with a.patch and “b.patch”"], ["a.patch"])
    is :open(:missing_patch(Applied { patch: "b.patch", .. }))
  expect verdict_after([fix_a, "Revert CVE-1’s fix with r.patch"], ["a.patch", "r.patch"])
    is :open(:reverted(_))
}

test "a fix that calls itself incomplete is partial" {
  expect verdict_after(["Fix CVE-1 with a.patch, which is incomplete."], ["a.patch"])
    is :open(:partial(_))
}

test "the patch that undoes a fix may have the name that the fix once had" {
  uploads: [Str] = [fix_a, "New upstream release", "Revert the fix for CVE-1 with a.patch"]
  expect verdict_after(uploads, ["a.patch"], own_code("1.3")) is :open(:reverted(_))
  expect verdict_after(uploads, [], own_code("1.3")) is :outside_ranges
}

test "a completion needs no earlier part, and may follow a new first part" {
  expect verdict_after([complete_b], ["b.patch"]) is :fixed([_])
  expect verdict_after(
    [fix_a, "Drop a.patch", "Partly fix CVE-1: c.patch", complete_b],
    ["b.patch", "c.patch"],
  ) is :fixed([_, _])
}

test "a revert under a fix is a part of it" {
  item = "{fix_a}\n    - Revert the fix for CVE-1 with r.patch"
  expect verdict_after([item], ["a.patch", "r.patch"]) is :fixed([_, _])
  expect verdict_after([item], ["a.patch"]) is :open(:missing_patch(_))
}

test "the wording that README.md gives as a limit holds a copy open" {
  expect verdict_after(["Fix CVE-1: Partially written files (a.patch)"], ["a.patch"])
    is :open(:partial(_))
  expect verdict_after(
    [fix_a, "Revert a.patch, refresh docs.patch", fix_a],
    ["a.patch", "docs.patch"],
  ) is :open(:reverted(_))
}
