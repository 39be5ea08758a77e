import ./advisory { Change, Range, State }
import ./changelog
import ./helpers { date, log_of, notes_from, shipped_with, version_of }
import ./inventory { Bundle, Package, Patch, Renames }

fn about(project: Str) -> State {
  range = Range { project, introduced: none, end: :fixed_in(version_of("1.3")) }
  :active(Details { summary: "", aliases: [], ranges: [range] })
}

fn advisories() -> Advisories {
  var all = Advisories()
  all.apply(Change { id: "CVE-1", date: date("2026-04-01"), state: about("zlib") })
  all.apply(Change { id: "CVE-2", date: date("2026-03-01"), state: about("xz") })
  all.apply(Change { id: "CVE-3", date: date("2026-02-01"), state: :withdrawn("a duplicate") })
  all.apply(Change { id: "CVE-4", date: date("2026-01-01"), state: :unreadable("no ranges") })
  all
}

fn release() -> Inventory {
  patches: List<Patch> = [Patch { name: "a.patch" }]
  bundle = Bundle { project: "zlib", version: "1.2", path: none }
  Inventory(
    [
      Package { name: "zlib", version: "1.2-1", project: none, patches },
      Package { name: "viewer", version: "4-1", project: none, patches, bundles: [bundle] },
      Package { name: "bash", version: "5-1", project: none },
    ],
    Renames([]),
  )
}

fn statuses(contents: Contents) -> Text {
  assess("lts", advisories(), contents).items.map(item => item.basis.status().name).join(" ")
}

fn log(item: Str) -> Logs { Logs { history: :readable(notes_from([item])) } }

fn with_logs(standalone: Logs, viewer: Logs) -> Contents {
  :listed(shipped_with(release().packages, [standalone, viewer]))
}

test "only the packages that an advisory names are read" {
  expect packages_to_read(advisories(), release()) == [0, 1]
}

test "an advisory is closed only when every copy is" {
  (own, in_bundle) = (log("Fix CVE-1: a.patch"), log("Fix CVE-1 in bundled zlib: a.patch"))
  expect statuses(with_logs(own, in_bundle)) == "fixed not_affected withdrawn unknown"
  expect statuses(with_logs(own, log("Tidy up"))) == "open not_affected withdrawn unknown"
  expect statuses(with_logs(log("Tidy up"), in_bundle)) == "open not_affected withdrawn unknown"
  expect statuses(with_logs(each(own, log("Tidy up")), Logs { history: :unreadable("gone") }))
    == "unknown not_affected withdrawn unknown"
}

test "in a release that can't be read, all but the withdrawn are unknown, oldest first" {
  report = assess("lts", advisories(), :unreadable("gone"))
  expect report.with_status(:unknown).map(item => item.advisory.id) == ["CVE-4", "CVE-2", "CVE-1"]
  expect report.with_status(:withdrawn).size == 1 and not report.is_clear()
  expect report.items[0].age_in_days(date("2026-05-01")) == 30
}

// ## A model of the package itself
//
// A maintainer changes a package that is zlib and also bundles it, and keeps an honest change log.
// The model never reads that log. It knows that each copy's fix has two halves, and which of them
// are really in the package.

type Place = own | bundle
type Half = first | second

type Work =
  | apply_both(Place)
  | apply(Place, Half)
  | drop_both(Place)
  | drop_one(Place, Half)
  | lose_unnoticed(Place, Half)
  | fix_another_advisory

data Tree { logged: Set<Text> = Set(), present: Set<Text> = Set() }

fn file(place: Place, half: Half) -> Text { "{place.name}-{half.name}.patch" }

fn has_both(files: Set<Text>, place: Place) -> Bool {
  files.has(file(place, :first)) and files.has(file(place, :second))
}

fn subject(place: Place) -> Text {
  if place is :own { "CVE-1" } else { "CVE-1 in bundled zlib" }
}

fn Tree.put(edit self, name: Str) {
  @logged.add(name)
  @present.add(name)
}

fn Tree.take_out(edit self, name: Str) {
  @logged.swap_remove(name)
  @present.swap_remove(name)
}

// Does the work, and returns its item for the change log.
fn Tree.perform(edit self, work: Work) -> Text {
  match work {
    :apply_both(place) => {
      for half in Half.all { @put(file(place, half)) }
      "Fix {subject(place)}: {file(place, :first)} and {file(place, :second)}."
    }
    :apply(place, half) => {
      @put(file(place, half))
      phrase = if has_both(@logged, place) { "Complete the fix for" } else { "Partly fix" }
      "{phrase} {subject(place)} with {file(place, half)}."
    }
    :drop_both(place) => {
      for half in Half.all { @take_out(file(place, half)) }
      "Drop the fix for {subject(place)}."
    }
    :drop_one(place, half) => {
      @take_out(file(place, half))
      "Drop {file(place, half)}, which broke printing."
    }
    :lose_unnoticed(place, half) => {
      @present.swap_remove(file(place, half))
      "Refresh the patches."
    }
    :fix_another_advisory => {
      @put("other.patch")
      "Fix CVE-2: other.patch"
    }
  }
}

fn check_against_tree(published: [Work], unpublished: [Work]) {
  var tree = Tree {}, uploads: List<Text> = ["First upload."]
  for work in published { uploads.push(tree.perform(work)) }
  present = copy tree.present
  number = "1.2-{uploads.size}"
  for work in unpublished { uploads.push(tree.perform(work)) }

  package = Package {
    name: "zlib",
    version: number,
    project: none,
    patches: present.map(name => Patch { name }),
    bundles: [Bundle { project: "zlib", version: "1.1", path: none }],
  }

  entries = changelog.history_of("zlib", number, log_of("zlib", "1.2", uploads.map(it => it[..])))
  notes = history.notes_of(entries, Set.of(advisories().by_id.keys()))
  shipped = shipped_with([package], [Logs { history: :readable(notes) }])

  basis = assess("lts", advisories(), :listed(shipped)).items[0].basis
  :findings([own, bundle]) = basis else panic("there are two copies")
  expect (own.verdict is :fixed(_)) == has_both(present, :own)
  expect (bundle.verdict is :fixed(_)) == has_both(present, :bundle)
  expect basis.status() == if Place.all.all(it => has_both(present, it)) { :fixed } else { :open }
}

test "a copy is fixed exactly when the published package has its whole fix" (
  published: List<Work>,
  unpublished: List<Work>,
) {
  check_against_tree(published, unpublished)
}

test "and so it is for every history of four uploads to one copy" {
  var choices: List<Work> = [:apply_both(:own), :drop_both(:own)]
  for half in Half.all {
    choices.extend([:apply(:own, half), :drop_one(:own, half), :lose_unnoticed(:own, half)])
  }

  for a in choices {
    for b in choices {
      for c in choices {
        for d in choices { check_against_tree([a, b, c, d], []) }
      }
    }
  }
}

// ## Setbacks that fit no copy

// Returns the verdict on viewer's bundled zlib. The standalone library is in another package.
fn bundle_verdict(uploads: [Str], upstream: Str = "1.2") -> Verdict {
  viewer = Package {
    ..release().packages[1],
    patches: [Patch { name: "a.patch" }, Patch { name: "r.patch" }],
    bundles: [Bundle { project: "zlib", version: upstream, path: "deps/z" }],
  }

  logs = [log("Tidy up"), Logs { history: :readable(notes_from(uploads)) }]
  shipped = shipped_with([release().packages[0], viewer], logs)
  :findings([_, bundle]) =
    assess("lts", advisories(), :listed(shipped)).items[0].basis else panic("there are two copies")
  bundle.verdict
}

const bundle_fix = "Fix CVE-1 in bundled zlib with a.patch."

test "a revert needn't name the bundle, if that's the only copy in its package" {
  expect bundle_verdict([bundle_fix, "Revert the fix for CVE-1 with r.patch."])
    is :open(:reverted(_))
}

test "a setback that no other copy in the package can take is never lost on a bundle" {
  label = each("zlib", "deps/z", "deps/z/", "./deps/z", "zlib-1.2", "libz", "copies")
  subject = each("CVE-1", "CVE-1 in bundled {label}")
  for phrase in ["Partly fix", "Complete the fix for", "Drop the fix for", "Revert the fix for"] {
    expect bundle_verdict([bundle_fix, "{phrase} {subject}."]) is :open(_) | :unknown(_)
    expect bundle_verdict([bundle_fix, "{phrase} {subject}: b.patch"]) is :open(_) | :unknown(_)
    expect bundle_verdict([bundle_fix, "{phrase} {subject}.", bundle_fix]) is :fixed(_)
  }

  for heading in ["", "Regressions:\n    - "] {
    revert = "{heading}Revert the fix for {subject}"
    expect bundle_verdict(["{revert} with r.patch."], "1.3") is :open(:reverted(_))
    expect bundle_verdict(["{revert} with gone.patch."], "1.3") is :outside_ranges
  }
}
