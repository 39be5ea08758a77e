import ./helpers { bundled, copies_with, notes_from, own_code }

fn kind_of(effect: Effect) -> Str {
  match effect {
    :adds(portion, _) => portion.action.name
    :drops_fix => "drop_fix"
    :drops_patches(_) => "drop"
    :reverts_patches(_) => "revert_patches"
    :reverts_fix(:certain, _) => "revert"
    :reverts_fix(:possible, _) => "possible_revert"
    :unclear => "unclear"
  }
}

fn events(uploads: [Str], component: Component = own_code()) -> Text {
  events_for(notes_from(uploads), ["cve-1", "ghsa-1"], component, copies_with(component))
    .map(event => "{kind_of(event.effect)} {event.upload.version}")
    .join(", ")
}

test "events are oldest first, and are found by an alias too" {
  uploads: [Str] = ["Fix GHSA-1: a.patch", "Fix CVE-2: b.patch | Tidy up", "Drop a.patch"]
  expect events(uploads) == "fix 1-1, drop 1-3"
}

test "the order of one upload's items doesn't count" {
  upload = each("Fix CVE-1: new.patch | Drop old.patch", "Drop old.patch | Fix CVE-1: new.patch")
  expect events([upload]) == "drop 1-1, fix 1-1"
}

test "a statement is about one copy" {
  uploads: [Str] = [
    "Fix CVE-1: a.patch",
    "Fix CVE-1 in bundled zlib: b.patch",
    "Fix CVE-1 in bundled xz: c.patch",
  ]
  expect events(uploads) == "fix 1-1"
  expect events(uploads, bundled()) == "fix 1-2"
}

test "two bundles of one library are told apart by their paths" {
  uploads: [Str] = ["Fix CVE-1 in bundled zlib: a.patch", "Fix CVE-1 in bundled Deps/A: b.patch"]
  expect events(uploads, bundled("Deps/A", has_twin: true)) == "unclear 1-1, fix 1-2"
  expect events(uploads, bundled("deps/b", has_twin: true)) == "unclear 1-1"
}

test "prose, or a fix that names no patch, is unclear" {
  expect events([each("CVE-1 is being looked at", "Fix CVE-1: overflow")]) == "unclear 1-1"
}

test "a fix has the patches of all its sub-items, even one that's a revert" {
  notes = notes_from(["Fix CVE-1:\n    - Add a.patch.\n    - Revert the fast path in b.patch."])
  expect events_for(notes, ["cve-1"], own_code(), []).map(it => it.effect)
    == [:adds(:whole, ["a.patch", "b.patch"])]
}

test "a revert counts however it's worded" {
  expect events(["Printing broke, so r.patch reverts upstream's CVE-1 change"]) == "revert 1-1"
  expect events(["Drop the fix for CVE-1: r.patch reverts it"]) == "revert 1-1"
}
