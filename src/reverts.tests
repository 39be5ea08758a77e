// Draws items with nested sub-items, and compares what their reverts do with a model. The model
// knows what each bullet names and which it's under, and never reads the change log.
import ./helpers { bundled, own_code, status_of, verdict_after }
import ./inventory { Component }

table Id | text: Str {
  first  | "CVE-1"
  second | "CVE-2"
}

table File | text: Str    | is_published: Bool {
  a        | "a.patch"    | true
  b        | "b.patch"    | true
  gone     | "gone.patch" | false
}

table Layout | gap: Str {
  one_line   | " "
  wrapped    | "\n    "
  spread_out | "\n\n    "
}

table Mark | text: Str {
  dash     | "-"
  plus     | "+"
  star     | "*"
}

type Verb = revert | reverts | reverted | reverting

type Depth = Int where 1 <= it <= 3

data Point { depth: Depth, mark: Mark, layout: Layout, verb: Verb?, id: Id?, file: File? }

data Outline { top: Point, sub_items: List<Point> }

fn Point.text(self) -> Text {
  var words: List<Text> = ["Printing:", @verb?.name else "adjust"]
  if @id is some(id) { words.push("({id.text})") }
  if @file is some(file) { words.push("with {file.text}") }
  words.join(@layout.gap)
}

fn Outline.text(self) -> Text {
  var text = @top.text()
  for point in @sub_items {
    text.add("\n{" ".repeat(2 + 2 * point.depth)}{point.mark.text} ")
    text.add(point.text())
  }

  text
}

// Returns each bullet, after those that it's under.
fn Outline.readings(self) -> List<List<Point>> {
  var readings: List<List<Point>> = [[@top]], open = List<Point>()
  for point in @sub_items {
    open.retain(above => above.depth < point.depth)
    open.push(point)
    readings.push([@top] + open)
  }

  readings
}

// Returns whether a bullet ties a revert to the advisory, with no patch above, in or under it.
fn Outline.has_bare_revert(self, id: Id) -> Bool {
  readings = @readings()
  for at, reading in readings {
    own = reading[reading.size - 1]
    is_tied = reading.any(it => it.verb is not none) and reading.any(it => it.id == id)
    if not is_tied or (own.verb is none and own.id != id) { continue }

    later = readings[at + 1..]
    under = later[..later.find_where(it => it.size <= reading.size) else later.size]
    if files_in(reading).is_empty() and under.all(it => files_in(it).is_empty()) { return true }
  }

  false
}

fn Outline.reverting(self) -> List<List<Point>> {
  @readings().filter(reading => reading.any(point => point.verb is not none))
}

fn files_in(reading: [Point]) -> List<File> { reading.filter_map(point => point.file) }

const published: List<Text> = File.all.filter(it => it.is_published).map(it => "{it.text}")

test "upstream's fix is undone by just the patches that are read with it and a revert" (
  outline: Outline,
  id: Id,
) {
  readings = outline.reverting().filter(reading => reading.any(point => point.id == id))
  undoing = readings.flat_map(reading => files_in(reading)).filter(file => file.is_published)
  outcome =
    verdict_after([outline.text()], published, own_code("1.3"), names: [id.text.lower_ascii()])
  if not undoing.is_empty() {
    expect outcome is :open(:reverted(revert)) and undoing.any(file => revert.patch == file.text)
  } else if outline.has_bare_revert(id) {
    expect outcome is :unknown(:possible_revert(_))
  } else {
    expect outcome == :outside_ranges
  }
}

test "a copied fix is dropped exactly when its patch is read with a revert" (drawn: Outline) {
  // This item is about the other advisory, so only the patch ties it to the fix.
  item = drawn.text().replace("CVE-1", "CVE-2")
  outcome = verdict_after(["Fix CVE-1 with a.patch.", item], published)
  if drawn.reverting().any(reading => files_in(reading).has(:a)) {
    expect outcome is :open(:dropped(_))
  } else {
    expect outcome is :fixed([_])
  }
}

test "no form of the verb, in any case or punctuation, leaves an undone fix closed" {
  verb = each(Verb.all).name
  written = each("{verb}", verb.upper_ascii(), "({verb})", "\"{verb}\"", "{verb}:")
  item = "Add b.patch, {written} the fix for CVE-1."
  outcome = verdict_after(
    [each("Tidy up.", "Fix CVE-1 with a.patch."), item],
    published,
    own_code(each("1.2", "1.3")),
  )
  expect outcome is :open(:reverted(revert)) and revert.patch == "b.patch"
}

// ## Reverts that name no patch

const bare_revert = "Update:\n    - Revert \"a fast path\" (CVE-1)"

table Sequel   | text: Str                                  | settles: Bool {
  mention      | "CVE-1 is being looked at."                | false
  unverifiable | "Fix CVE-1: overflow."                     | false
  partial      | "Partly fix CVE-1 with a.patch."           | false
  completion   | "Complete the fix for CVE-1 with a.patch." | false
  other_fix    | "Fix CVE-2 with b.patch."                  | false
  other_copy   | "Fix CVE-1 in bundled zlib with b.patch."  | false
  other_drop   | "Drop b.patch."                            | false
  fix          | "Fix CVE-1 with a.patch."                  | true
  lost_fix     | "Fix CVE-1 with gone.patch."               | true
  drop         | "Drop the fix for CVE-1."                  | true
  revert       | "Revert the fix for CVE-1."                | true
}

test "it's unknown in any version, until a later upload says Fix or drops the fix" (
  sequels: List<Sequel>,
) {
  upstream = each("1.2", "1.3")
  later = sequels.first_items(4)
  outcome =
    verdict_after([bare_revert[..]] + later.map(it => it.text), published, own_code(upstream))
  expect outcome is not :outside_ranges
  if not later.any(it => it.settles) { expect outcome is :unknown(:possible_revert(_)) }

  // An unclear item in an affected version is settled in the same way.
  unclear = verdict_after([Sequel.mention.text] + later.map(it => it.text), published)
  expect status_of(outcome) == status_of(unclear)
}

test "nothing else in the same upload settles it" {
  other = each(Sequel.all).text
  upload = each("{bare_revert} | {other}", "{other} | {bare_revert}")
  earlier = each("Tidy up.", "Fix CVE-1 with a.patch.")
  expect verdict_after([earlier, upload], published, own_code(each("1.2", "1.3")))
    is :unknown(:possible_revert(_))
}

test "its reason is given even if the version can't be read" {
  expect verdict_after([bare_revert], published, own_code("trunk")) is :unknown(:possible_revert(_))
}

fn newer_status(item: Str) -> Text { status_of(verdict_after([item], published, own_code("1.3"))) }

// Only a phrase about that advisory, in its place, says what such a revert did.
test newer_status {
  "Fix CVE-1: revert the fast path."                                       => "not affected"
  "Fix CVE-1:\n    - Revert the fast path."                                => "not affected"
  "Fix CVE-2:\n    - Revert the fast path (CVE-1)."                        => "unknown"
  "Drop the fix for CVE-1:\n    - Revert it."                              => "open"
  "Revert the fix for CVE-1 because it broke printing."                    => "open"
  "Revert the fix for CVE-2 because of CVE-1."                             => "unknown"
  "Work:\n    - Drop the fix for CVE-1, reverting it."                     => "unknown"
  "Work:\n    - Revert the fix for CVE-1.\n      + The revert helps."      => "open"
  "Revert the CVE-1 work:\n    - Revert the fix for CVE-1."                => "open"
  "Revert the fix for CVE-1:\n    - gone.patch\n    - Revert the docs."    => "not affected"
  "Work:\n    - Revert the fix for CVE-1.\n    - Revert CVE-1: gone.patch" => "open"
  "Work:\n    - Revert the fix for CVE-1: gone.patch\n    - Revert CVE-1"  => "unknown"
}

test "it may be in either of two bundles of one library" {
  outcome = verdict_after(
    ["Revert the fix for CVE-1 in bundled zlib."],
    published,
    bundled(has_twin: true, upstream: each("1.2", "1.3")),
  )
  expect outcome is :unknown(:possible_revert(_))
}

// ## Which copy a revert is about

table Place | words: Str {
  own       | ""
  by_name   | " in bundled zlib"
  by_path   | " in the bundled deps/z"
}

fn Place.component(self, upstream: Str, has_twin: Bool) -> Component {
  if self is :own { own_code(upstream) } else { bundled("deps/z", has_twin, upstream) }
}

fn Place.other(self) -> Place {
  if self is :own { :by_name } else { :own }
}

test "however a revert is laid out, its copy is open while its patch is published" {
  place = each(Place.all)
  heading = each(
    "",
    "Regressions:\n    - ",
    "Fix CVE-2 with a.patch:\n    - ",
    "Fix CVE-1{place.other().words} with a.patch:\n    - ",
  )
  ending = each(" with b.patch.", " using b.patch", "\n      + Add b.patch.", ":\n      + b.patch")
  item = "{heading}Revert the fix for CVE-1{place.words}{ending}"
  outcome = verdict_after([item], published, place.component(each("1.2", "1.3"), each(false, true)))
  expect outcome is :open(:reverted(revert))
}

test "a revert by its path counts under a fix that could be either bundle's" {
  revert = "Revert the fix for CVE-1 in bundled deps/z with b.patch."
  item = "Fix CVE-1 in bundled zlib with a.patch:\n    - {revert}"
  expect verdict_after([item], published, bundled(has_twin: true, upstream: "1.3"))
    is :open(:reverted(_))
}

test "a revert that names a bundle leaves the package's own code alone" {
  heading = each("", "Regressions:\n    - ")
  item = "{heading}Revert the fix for CVE-1 in bundled zlib{each(" with b.patch.", ".")}"
  expect verdict_after([item], published, own_code("1.3")) == :outside_ranges
}

// ## Finding a revert's patch in the package

fn published_in(folder: Str) -> List<Text> { published.map(name => "{folder}{name}") }

test "a revert's patch is found though the log gives a longer path to it" {
  expect verdict_after(
    ["Revert the fix for CVE-1 with ./debian/patches/b.patch."],
    published,
    own_code("1.3"),
  ) is :open(:reverted(_))
}

test "it's found if either of its paths is the end of the other, and not otherwise" {
  folders: [Str] = ["", "all/", "bugfix/all/", "patches/bugfix/all/"]
  (upstream, restore) =
    each(("1.3", "Tidy up."), ("1.2", "Restore the fix for CVE-1 with _a.patch."))
  for folder in folders {
    later = restore.replace("_", folder)
    for written in folders {
      uploads: [Str] = ["Revert the fix for CVE-1 with {written}b.patch.", later]
      expect verdict_after(uploads, published_in(folder), own_code(upstream)) is :open(:reverted(_))
    }
  }

  for other in ["x86/b.patch", "small/b.patch", "all/ab.patch"] {
    uploads: [Str] = ["Revert the fix for CVE-1 with {other}.", restore.replace("_", "all/")]
    expect verdict_after(uploads, published_in("all/"), own_code(upstream)) is :fixed(_)
      | :outside_ranges
  }
}

// ## Reverts that name the fix's patch, and not its advisory

const fix = "Fix CVE-1 with a.patch."

test "a fix isn't closed while a patch that reverts one of its patches is published" {
  undo = "Add b.patch, reverting a.patch."
  expect verdict_after(["{fix} | {undo}"], published) is :open(_)
  expect verdict_after([fix, undo, "Restore the fix for CVE-1 with a.patch."], published)
    is :open(_)
  expect verdict_after([fix, undo, "New upstream release."], published, own_code("1.3")) is :open(_)
}

test "it's undone by just a published patch that's read with a revert and a patch of its own" (
  drawn: Outline,
) {
  item = drawn.text().replace("CVE-1", "CVE-2")
  is_undone =
    drawn.reverting().any(reading => files_in(reading).has(:a) and files_in(reading).has(:b))
  if_affected = if is_undone { "open" } else { "fixed" }
  expect status_of(verdict_after(["{fix} | {item}"], published)) == if_affected
  expect status_of(verdict_after([fix, item, fix], published)) == if_affected
  expect status_of(verdict_after([fix, item], published, own_code("1.3")))
    == if is_undone { "open" } else { "not affected" }

  // It undoes a fix that's still to come too, but a later fix may list it as its own.
  expect status_of(verdict_after([item, fix], published)) == if_affected
  for id in Id.all {
    expect verdict_after([fix, item, "{fix} | Fix {id.text} with b.patch."], published) is :fixed(_)
  }
}

// ## Reverts in a patch's name

const name_layouts: List<Text> = [
  "VERB-ID.patch", "0001-VERB-the-ID-fix.diff", "ID_VERB.patch", "ID.VERB2.patch",
  "VERB/ID-1.patch", "CVE-2+ID-VERB.patch",
]

// Returns the status in an affected version that has the fix, and in one that upstream fixed.
fn statuses_if_fixed(item: Str, others: [Text]) -> List<Text> {
  ["1.2", "1.3"].map(upstream => {
    status_of(verdict_after([fix, item], others + ["a.patch"], own_code(upstream)))
  })
}

test "any item that names such a patch reverts the fix, unless it opens by fixing that advisory" {
  (verb, id) = (each(Verb.all).name, each("CVE-1", "ghsa-1"))
  for layout in name_layouts {
    name = layout.replace("VERB", verb.replace("r", "R")).replace("ID", id)
    for item in [
      "Add _.",
      "Refresh d/p/_",
      "Work:\n    - b.patch\n    - `_`",
      "Fix CVE-2 with _.",
    ] {
      expect statuses_if_fixed(item.replace("_", name), [name]) == ["open", "open"]
      expect statuses_if_fixed(item.replace("_", name), ["b.patch"]) == ["open", "not affected"]
    }

    for item in ["Fix CVE-1 with _.", "Complete the fix for GHSA-1:\n    - Add _."] {
      expect statuses_if_fixed(item.replace("_", name), [name]) == ["fixed", "not affected"]
      expect statuses_if_fixed(item.replace("_", name), []) == ["open", "not affected"]
    }
  }
}

test "a name reverts nothing unless it has both the whole word and the whole id" {
  (verb, id) = each(
    ("revert", "CVE-12"),
    ("revert", "XCVE-1"),
    ("revert", "CVE-1a"),
    ("revert", "CVE"),
    ("unreverted", "CVE-1"),
    ("revertible", "CVE-1"),
    ("test", "CVE-1"),
  )
  for layout in name_layouts.filter(it => not it.contains("ID-1")) {
    name = layout.replace("VERB", verb).replace("ID", id)
    expect statuses_if_fixed("Add {name} and refresh a.patch.", [name]) == ["fixed", "not affected"]
  }
}

test "such a patch is in the copy that its item or its sub-item reverts the fix in" {
  heading = each("", "Regressions:\n    - ")
  ending = each(" with revert-CVE-1.patch.", ":\n      + Add revert-CVE-1.patch.")
  item = "{heading}Revert the fix for CVE-1 in bundled zlib{ending}"
  expect verdict_after([item], ["revert-CVE-1.patch"], own_code("1.3")) is :outside_ranges
  expect verdict_after([item], ["revert-CVE-1.patch"], bundled()) is :open(:reverted(_))
}

// ## Whichever upload says so, and by whichever path

table Step        | text: Str {
  rebuild         | "Rebuild."
  fix_a           | "Fix CVE-1 with FIX/a.patch."
  fix_b           | "Fix CVE-1 with FIX/b.patch."
  partly_a        | "Partly fix CVE-1 with FIX/a.patch."
  fix_with_undo   | "Fix CVE-1 with FIX/a.patch and FIX/undo.patch."
  other_fix       | "Fix CVE-2 with FIX/undo.patch."
  undo_a          | "Add REVERT/undo.patch, reverting REVERT/a.patch."
  undo_by_pattern | "Add undo-*.patch, reverting REVERT/a.patch."
  revert_a        | "Revert REVERT/a.patch."
  revert_both     | "Revert REVERT/a.patch and REVERT/b.patch."
}

table Folder | path: Str {
  top        | ""
  inner      | "all/"
  deep       | "bugfix/all/"
}

// A fix gives its patches' exact paths, and a revert may give others.
fn status_with_folders(
  steps: [Step],
  files: [Text],
  upstream: Str,
  exact: Folder,
  loose: Folder,
) -> Text {
  uploads = steps.map(it => it.text.replace("FIX/", exact.path).replace("REVERT/", loose.path))
  patches = files.map(name => "{exact.path}{name}")
  status_of(verdict_after(uploads.map(it => it[..]), patches, own_code(upstream)))
}

fn check_in_any_order(steps: [Step], has_undo: Bool, upstream: Str, exact: Folder, loose: Folder) {
  files: List<Text> = if has_undo {
    ["a.patch", "b.patch", "undo.patch"]
  } else {
    ["a.patch", "b.patch"]
  }

  status = status_with_folders(steps, files, upstream, exact, loose)
  expect status == status_with_folders(steps, files, upstream, :top, :top)

  // It's undone unless a later fix lists undo.patch, or one of this advisory's has.
  is_undone = has_undo
    and steps.any(it => it is :fix_a | :partly_a)
    and not steps.has(:fix_with_undo)
    and steps.find_last_where(it => it is :undo_a) is some(at)
    and not steps[at..].has(:other_fix)
  if is_undone {
    expect status == "open"
  } else if steps.last() is some(:fix_with_undo) and has_undo and not steps.has(:revert_both) {
    expect status != "open"
  }
}

test "a published revert of a fix's patch keeps it open, whatever its order and its folders" (
  steps: List<Step>,
  has_undo: Bool,
  exact: Folder,
  loose: Folder,
) {
  check_in_any_order([Step.rebuild] + steps, has_undo, each("1.2", "1.3"), exact, loose)
}

test "and so it does in every history of three uploads" {
  (has_undo, upstream) = (each(true, false), each("1.2", "1.3"))
  (exact, loose) = each((Folder.inner, Folder.top), (Folder.top, Folder.inner))
  for a in Step.all {
    for b in Step.all {
      for c in Step.all {
        check_in_any_order([a, b, c], has_undo, upstream, exact, loose)
      }
    }
  }
}

// The log has " / " between its uploads, which are all in one version.
fn status_in_version(log: Str, upstream: Str, patches: Str) -> Text {
  uploads = log.split_text(" / ").list()
  status_of(verdict_after(uploads, patches.words().map(it => "{it}"), own_code(upstream)))
}

test status_in_version {
  // Before the fix, which patch reverts which is told as it is for a decision.
  "Revert u.patch with a.patch. / Fix CVE-1: a.patch", "1.2", "a.patch u.patch"                        => "fixed"
  "a.patch is reverted by u.patch. / Fix CVE-1: a.patch", "1.2", "a.patch u.patch"                     => "open"
  "Revert o.patch: u.patch / Rename o.patch to a.patch / Fix CVE-1: a.patch", "1.2", "a.patch u.patch" => "open"
  "Revert a.patch: o.patch / Rename o.patch to u.patch / Fix CVE-1: a.patch", "1.2", "a.patch u.patch" => "open"
  "Revert a.patch: u-*.patch / Fix CVE-1: a.patch", "1.2", "a.patch u-1.patch"                         => "fixed"
  "Revert a.patch: u-*.patch / Fix CVE-1: a.patch / Drop a.patch", "1.3", "u-1.patch"                  => "open"

  // A patch that only shares its name with one of the fix's may revert it.
  "Revert a.patch: undo/a.patch / Fix CVE-1: a.patch", "1.2", "a.patch undo/a.patch"                   => "open"
  "Revert a.patch: undo/a.patch / Fix CVE-1: a.patch", "1.2", "a.patch"                                => "fixed"
  "Fix CVE-1: a.patch / Revert a.patch: undo/a.patch", "1.3", "a.patch undo/a.patch"                   => "open"

  // A drop isn't a revert, and has to give the exact path.
  "Fix CVE-1: all/a.patch / Drop a.patch", "1.2", "all/a.patch"                                        => "fixed"
}
