// Draws a history in which items also drop patches, and compares it with the same history where
// each drop is an item by itself.
import ../helpers { own_code, status_of, verdict_across, verdict_after }

table File | text: Str {
  a        | "a.patch"
  b        | "b.patch"
  undo     | "undo.patch"
  named    | "revert-CVE-1.patch"
}

table Said   | text: Str {
  rebuild    | "Rebuild with the new compiler"
  vague      | "CVE-1: check the size"
  fix_bare   | "Fix CVE-1: check the size"
  fix_a      | "Fix CVE-1 with a.patch"
  restore_a  | "Restore the fix for CVE-1 with a.patch"
  partly_a   | "Partly fix CVE-1 with a.patch"
  complete_b | "Complete the fix for CVE-1 with b.patch"
  other_fix  | "Fix CVE-2 with b.patch"
  other_copy | "Fix CVE-1 in bundled zlib with b.patch"
  revert     | "Revert the fix for CVE-1"
  undo       | "Revert the fix for CVE-1 with undo.patch"
  may_revert | "Printing: revert the fast path (CVE-1)"
}

// "%" stands for the list of patches.
table Layout | text: Str {
  clause     | ", and drop %."
  sentence   | ". DROP %, which broke printing."
  aside      | " (**Drop** %)."
  colon      | "; drop: %"
  wrapped    | ", so drop\n    %"
  sub_item   | ":\n    - Drop %.\n    - Tidy up."
  nested     | ":\n    - Patches:\n      + Refresh the series,drop %"
}

table Listing | before: Str | after: Str | between: Str {
  plain       | ""          | ""         | " and "
  commas      | "d/p/"      | ""         | ", "
  tight       | ""          | ""         | ","
  quoted      | "`"         | "`"        | ", and "
  curly       | "“"         | "”"        | " & "
}

data Work { said: Said, dropped: List<File>, layout: Layout, listing: Listing }

// No item drops a patch that it also lists. Nor does one about another copy drop a revert, which it
// would place in that copy.
fn Work.files(self) -> List<Str> {
  @dropped
    .filter(it => not @said.text.contains(it.text) and not (it is :named and @said is :other_copy))
    .map(it => it.text)
}

fn Work.as_one_item(self) -> Text {
  if @files().is_empty() { return @said.text }
  list = @files().map(name => "{@listing.before}{name}{@listing.after}").join(@listing.between)
  "{@said.text}{@layout.text.replace("%", list)}"
}

fn Work.as_two_items(self) -> Text { "{@said.text}. | Drop {@files().join(", ")}." }

fn check_as_if_apart(earlier: Text, works: [Work], published: [File], upstream: Str) {
  (patches, component) = (published.map(it => "{it.text}"), own_code(upstream))
  joined = [earlier] + works.map(it => it.as_one_item())
  separate = [earlier] + works.map(it => it.as_two_items())
  together = verdict_after(joined.map(it => it[..]), patches, component)
  apart = verdict_after(separate.map(it => it[..]), patches, component)
  expect status_of(together) == status_of(apart)
  if together is :fixed(_) { expect together == apart }
}

const pasts: List<Text> = [
  "Fix CVE-1 with a.patch and b.patch.",
  "Revert the fix for CVE-1 with undo.patch.",
]

test "an item drops patches just as an item of their own would" (
  works: List<Work>,
  published: List<File>,
) {
  check_as_if_apart(each(pasts), works.first_items(3), published, each("1.2", "1.3"))
}

test "and so it is for each item that drops one patch" {
  (earlier, upstream, file) = (each(pasts), each("1.2", "1.3"), each(File.all))
  for said in Said.all {
    for layout in Layout.all {
      works = [Work { said, dropped: [file], layout, listing: :plain }]
      check_as_if_apart(earlier, works, File.all, upstream)
      check_as_if_apart(earlier, works, File.all.filter(it => it != file), upstream)
    }
  }
}

// Returns the status once this item in an affected version is left behind, and in one that upstream
// fixed. Only undo.patch is published.
fn statuses_in_new_version(item: Str) -> Text {
  ["1.2", "1.3"]
    .map(upstream => verdict_across([("{upstream}", item), ("1.3", "Update.")], ["undo.patch"]))
    .map(it => status_of(it))
    .join(", ")
}

test statuses_in_new_version {
  // A revert that names only what it drops has no patch.
  "Revert the fix for CVE-1, and drop undo.patch."                  => "not affected, open"
  "Revert the fix for CVE-1, and drop test-*.patch."                => "not affected, open"
  "Revert the fix for CVE-1 with b.patch, and drop b.patch."        => "not affected, open"
  "Drop undo.patch, and revert the fix for CVE-1."                  => "not affected, unknown"
  "Remove test.patch, reverting the fix for CVE-1."                 => "not affected, unknown"

  // A neighbor's drop doesn't bear on it, and an item may open by dropping something else.
  "Work:\n    - Revert CVE-1 with b.patch.\n    - Drop b.patch."    => "not affected, not affected"
  "Drop the fix for CVE-1: b.patch reverts it."                     => "not affected, not affected"
  "Drop revert-CVE-1.patch."                                        => "not affected, not affected"

  // But a patch that's said to revert the fix does so while it's published, dropped or not.
  "Drop undo.patch, which reverted the fix for CVE-1."              => "open, open"
  "Drop undo.patch, the revert of the fix for CVE-1."               => "open, open"
  "Revert the fix for CVE-1 with undo.patch; drop undo.patch soon." => "open, open"
  "Fix CVE-1:\n    - Drop undo.patch, which reverts the check."     => "open, open"
}

// Returns the patches of the fix that an item states.
fn fix_in(description: Str) -> Text {
  notes = helpers.notes_from(["Fix CVE-1: {description}"])
  notes[0].items[0].fix_patches().map(it => it.trim_suffix(".patch")).join(" ")
}

test fix_in {
  // The list ends with its clause.
  "drop u.patch and add a.patch"                     => "a"
  "drop u.patch in favor of a.patch"                 => "a"
  "drop u.patch. a.patch checks the size"            => "a"
  "drop u.patch; a.patch checks the size"            => "a"
  "drop u.patch (a.patch)"                           => "a"
  "(drop u.patch) a.patch"                           => "a"
  "\n    - Drop u.patch\n    - a.patch"              => "a"

  // It may have patterns, or be the sub-items under the word.
  "a.patch, and drop u-*.patch, v.patch"             => "a"
  "a.patch, and drop u-\{1, 2\}.patch and v.patch"   => "a"
  "a.patch, and drop:\n    - u.patch\n    - v.patch" => "a"
  "a.patch, and refresh/drop u.patch"                => "a"

  // A patch is dropped though the item names it elsewhere too, but only by its exact path.
  "u.patch broke a.patch, so drop u.patch"           => "a"
  "upstream/a.patch, and drop a.patch"               => "upstream/a"

  // The word isn't straight before the name, or isn't that word.
  "drop privileges(a.patch)"                         => "a"
  "avoid a packet drop (a.patch)"                    => "a"
  "avoid a packet drop, a.patch"                     => "a"
  "avoid a packet drop: a.patch"                     => "a"
  "avoid a packet drop:\n    - a.patch"              => "a"
  "mend the backdrop a.patch"                        => "a"
  "mend drag-and-drop a.patch"                       => "a"
  "drop https://example.org/1,u.patch a.patch"       => "a"
}
