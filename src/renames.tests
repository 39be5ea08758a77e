// A maintainer reverts a fix with a patch, and moves files around. The model knows which file has
// the revert in it, and never reads the log.
import ./helpers { own_code, status_of, verdict_after }

table File | name_in_log: Str        | published: Str {
  first    | "1.patch"               | "1.patch"
  second   | "debian/patches/2.diff" | "2.diff"
  third    | "3.patch"               | "all/3.patch"
  plain    | "four"                  | "four"
}

table Wording | text: Str {
  item        | "Rename OLD to NEW."
  past        | "Renamed `OLD` to `NEW`, for the order."
  sub_item    | "Tidy:\n    - Sort the series.\n    - RENAME OLD\n      TO NEW"
  second      | "Rename x.patch to y.patch and OLD to NEW"
}

type Work = revert(File) | add(File) | lose(File) | rename(File, File, Wording)

// `suspects` are the names that the log can't show to be free of the revert.
data Tree { is_revert: Map<File, Bool> = Map(), suspects: Set<File> = Set() }

// Does the work, and returns its item for the change log.
fn Tree.perform(edit self, work: Work, revert: Str) -> Text {
  match work {
    :revert(file) => {
      @is_revert[file] = true
      @suspects.add(file)
      revert.replace("_", file.name_in_log)
    }
    :add(file) => {
      @is_revert[file] = false
      "Add {file.name_in_log}."
    }
    :lose(file) => {
      _ = @is_revert.swap_remove(file)
      "Refresh the patches."
    }
    :rename(from, to, wording) => {
      @is_revert[to] = @is_revert.swap_remove(from) else return "Tidy up."
      if @suspects.has(from) { @suspects.add(to) }
      wording.text.replace("OLD", from.name_in_log).replace("NEW", to.name_in_log)
    }
  }
}

const fix = "Fix CVE-1 with a.patch."

const reverts: List<Text> = ["Revert the fix for CVE-1 with _.", "Add _, reverting a.patch."]

fn check_against_tree(works: [Work], revert: Str, upstream: Str) {
  closed = if upstream == "1.2" { "fixed" } else { "not affected" }
  var tree = Tree {}, items = List<Text>()
  for work in works {
    // A revert has to name a .patch or .diff file, though that may be given any name later.
    if work is not :revert(:plain) { items.push(tree.perform(work, revert)) }
  }

  published = tree.is_revert.keys().map(it => "{it.published}") + ["a.patch"]
  is_undone = tree.is_revert.any((_, is_revert) => is_revert)
  is_suspect = tree.is_revert.any((file, _) => tree.suspects.has(file))
  if is_undone or not is_suspect {
    expect status([fix] + items + [fix], published, upstream)
      == if is_undone { "open" } else { closed }
  }

  // The order of one upload's items doesn't count.
  if is_undone {
    expect status([fix, items.reversed().join(" | "), fix], published, upstream) == "open"
  }
}

fn status(uploads: [Text], published: [Text], upstream: Str) -> Text {
  status_of(verdict_after(uploads.map(it => it[..]), published, own_code(upstream)))
}

test "a copy is open while the reverting file is published, and no other name keeps it so" (
  works: List<Work>,
) {
  check_against_tree(works, each(reverts), each("1.2", "1.3"))
}

test "and so it is for every chain of three renames" {
  (wording, revert, upstream) = (each(Wording.all), each(reverts), each("1.2", "1.3"))
  for a in File.all {
    for b in File.all {
      for c in File.all {
        renames = [(File.first, a), (a, b), (b, c)].map(it => Work.rename(it.0, it.1, wording))
        check_against_tree([Work.revert(:first)] + renames, revert, upstream)
      }
    }
  }
}

const undo_fix = "Revert the fix for CVE-1 with undo.patch."
const rename = "Rename undo.patch to b.patch."

test "only a bullet that opens with the word is a rename, and only from the revert on" {
  expect status([undo_fix, "Don't rename undo.patch to b.patch."], ["b.patch"], "1.3")
    == "not affected"
  expect status([rename, undo_fix], ["b.patch"], "1.3") == "not affected"
  expect status([undo_fix, "Rename b.patch to undo.patch."], ["b.patch"], "1.3") == "not affected"
}

test "a fix takes a renamed revert for its own only by listing it under that name" {
  (undo, upstream) = (each(reverts).replace("_", "undo.patch"), each("1.2", "1.3"))
  both: List<Text> = ["a.patch", "b.patch"]
  listing = "Fix CVE-1 with a.patch and b.patch."
  closed = if upstream == "1.3" and undo != undo_fix { "not affected" } else { "fixed" }
  expect status([fix, undo, rename, listing], both, upstream) == closed
  expect status([fix, undo, "{listing} | {rename}"], both, upstream) == closed
  expect status([fix, undo, listing, rename], both, upstream) == "open"
  expect status([fix, undo, rename, "{fix} | Fix CVE-2 with undo.patch."], both, upstream) == "open"
}

test "a patch that came back in another fix undoes nothing when it's renamed" {
  back = "{fix} | Fix CVE-2 with undo.patch."
  expect status(
    [fix, "Revert a.patch and undo.patch.", back, rename],
    ["a.patch", "b.patch"],
    "1.2",
  ) == "fixed"
}

test "a fix's renamed patch still reopens it" {
  expect status([fix, "Rename a.patch to b.patch."], ["b.patch"], "1.2") == "open"
}
