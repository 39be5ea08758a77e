import ./advisory { Change, Range, State }
import ./helpers { date, notes_from, version_of }
import ./inventory { Bundle, Package, Patch, Renames }

fn about(project: Str) -> State {
  range = Range { project, introduced: none, end: :fixed_in(version_of("1.3")) }
  :active(Details { summary: "", aliases: [], ranges: [range] })
}

fn advisories() -> Advisories {
  var all = Advisories()
  all.apply(Change { id: "CVE-1", date: date("2026-04-01"), state: about("zlib") })
  all.apply(Change { id: "CVE-2", date: date("2026-03-01"), state: about("xz") })
  all.apply(Change { id: "CVE-3", date: date("2026-02-01"), state: :withdrawn("a duplicate") })
  all.apply(Change { id: "CVE-4", date: date("2026-01-01"), state: :unreadable("no ranges") })
  all
}

fn release() -> Inventory {
  patches: List<Patch> = [Patch { name: "a.patch" }]
  bundle = Bundle { project: "zlib", version: "1.2", path: none }
  Inventory(
    [
      Package { name: "zlib", version: "1.2-1", project: none, patches },
      Package { name: "viewer", version: "4-1", project: none, patches, bundles: [bundle] },
      Package { name: "bash", version: "5-1", project: none },
    ],
    Renames([]),
  )
}

fn statuses(contents: Contents) -> Text {
  assess("lts", advisories(), contents).items.map(item => item.basis.status().name).join(" ")
}

fn log(item: Str) -> History { :readable(notes_from([item])) }

fn with_logs(standalone: History, viewer: History) -> Contents {
  var histories = Map<Size, History>()
  histories[0] = standalone
  histories[1] = viewer
  :listed(Shipped { inventory: release(), histories })
}

test "only the packages that an advisory names are read" {
  expect packages_to_read(advisories(), release()) == [0, 1]
}

test "an advisory is closed only when every copy is" {
  (own, in_bundle) = (log("Fix CVE-1: a.patch"), log("Fix CVE-1 in bundled zlib: a.patch"))
  expect statuses(with_logs(own, in_bundle)) == "fixed not_affected withdrawn unknown"
  expect statuses(with_logs(own, log("Tidy up"))) == "open not_affected withdrawn unknown"
  expect statuses(with_logs(log("Tidy up"), in_bundle)) == "open not_affected withdrawn unknown"
  expect statuses(with_logs(each(own, log("Tidy up")), :unreadable("gone")))
    == "unknown not_affected withdrawn unknown"
}

test "in a release that can't be read, all but the withdrawn are unknown, oldest first" {
  report = assess("lts", advisories(), :unreadable("gone"))
  expect report.with_status(:unknown).map(item => item.advisory.id) == ["CVE-4", "CVE-2", "CVE-1"]
  expect report.with_status(:withdrawn).size == 1 and not report.is_clear()
  expect report.items[0].age_in_days(date("2026-05-01")) == 30
}
