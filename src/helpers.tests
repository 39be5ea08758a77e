// Values that the tests of several modules need.
import time
import ./advisory { Advisories, Change, Details, Range }
import ./changelog
import ./decision { Decision, Decisions }
import ./history { Logs, Notes }
import ./inventory { Bundle, Component, Inventory, Match, Package, Patch, Renames }
import ./naming
import ./report { Finding, Shipped }
import ./verdict { Verdict }
import ./version

pub fn date(text: Str) -> time.Date { time.Date.read(text) else panic("that's a date") }

pub fn version_of(text: Str) -> version.Version {
  version.read(text) else panic("that's a version")
}

const known_ids: List<Text> = ["cve-1", "cve-2", "ghsa-1"]
const first_names: List<Text> = ["cve-1", "ghsa-1"]  // These are one advisory's.

// Returns the history of a package whose uploads 1-1, 1-2 and so on have these items, with "|"
// between the items of one upload.
pub fn notes_from(uploads: [Str], upstream: Str = "1") -> List<Notes> {
  notes_across(uploads.map(items => ("{upstream}", "{items}")))
}

fn notes_across(uploads: [(Text, Text)]) -> List<Notes> {
  (upstream, _) = uploads.last() else return []
  entries = changelog.history_of("zlib", "{upstream}-{uploads.size}", log_with("zlib", uploads))
  history.notes_of(entries, Set.of(known_ids))
}

pub fn own_code(upstream: Text? = "1.2") -> Component {
  Component { package: 0, bundle: none, names: ["zlib"], upstream, has_twin: false }
}

pub fn bundled(path: Str = "deps/z", has_twin: Bool = false, upstream: Str = "1.2") -> Component {
  bundle = Bundle { project: "zlib", version: upstream, path }
  Component { ..own_code(upstream), bundle, has_twin }
}

// Returns the copies of an advisory that names both this one and the package's own code.
pub fn copies_with(component: Component) -> List<Match> {
  [own_code(), component].map(it => Match { component: it, ranges: [] })
}

// Every advisory here is about zlib, and upstream fixed it in 1.3.
fn affected(commits: [Text] = []) -> Range {
  Range { project: "zlib", introduced: none, end: :fixed_in(version_of("1.3")), commits }
}

// Judges a copy whose uploads are as in `notes_from`, and all in the copy's version. `commits` and
// `names` are the advisory's.
pub fn verdict_after(
  uploads: [Str],
  patches: [Text],
  component: Component = own_code(),
  commits: [Text] = [],
  names: [Text] = first_names,
) -> Verdict {
  judged(notes_from(uploads, component.upstream else "1"), patches, component, commits, names)
}

// As `verdict_after`, but each upload has its own upstream version. The last gives the version of
// the package's own code.
pub fn verdict_across(
  uploads: [(Text, Text)],
  patches: [Text],
  component: Component = own_code(),
) -> Verdict {
  latest = "{uploads[uploads.size - 1].0}-{uploads.size}"
  upstream = if component.bundle is none { version.upstream_of(latest) } else { component.upstream }
  judged(notes_across(uploads), patches, Component { ..component, upstream })
}

fn judged(
  notes: List<Notes>,
  patches: [Text],
  component: Component,
  commits: [Text] = [],
  names: [Text] = first_names,
) -> Verdict {
  // Each published patch carries a commit that's its first letter, repeated.
  published = patches.map(name => Patch { name, commits: [name.first_bytes(1).repeat(40)] })
  found = Match { component, ranges: [affected(commits)] }
  verdict.judge(found, copies_with(component), names, :readable(notes), published)
}

// Returns the findings for CVE-1 on a package's own code, and then on its bundles. Unlike a verdict
// above, those take in named patches and decisions. The uploads are as in `notes_from`.
pub fn findings_in(
  package: Package,
  uploads: [Str],
  decisions: List<Decision>? = none,
) -> List<Finding> {
  details = Details { summary: "", aliases: ["GHSA-1"], ranges: [affected()] }
  var advisories = Advisories()
  advisories.apply(Change { id: "CVE-1", date: date("2026-01-01"), state: :active(details) })
  logs = Logs { history: :readable(notes_from(uploads, package.version.cut('-').0)) }
  decided = decisions.map(all => Decisions(all, "lts", date("2027-01-08")))
  assessed = report.assess("lts", advisories, :listed(shipped_with([package], [logs])), decided)
  :findings(findings) = assessed.items[0].basis else panic("it's active")
  findings
}

// Returns a release of these packages, which have these histories in turn.
pub fn shipped_with(packages: [Package], logs: [Logs]) -> Shipped {
  var histories = Map<Size, Logs>()
  for position, it in logs { histories[position] = it }
  Shipped {
    inventory: Inventory(packages, Renames([])),
    histories,
    index: naming.Index(packages, Set.of(known_ids)),
  }
}

pub fn status_of(outcome: Verdict) -> Text {
  match outcome {
    :outside_ranges => "not affected"
    :fixed(_) => "fixed"
    :fixed_by_name(_) => "fixed by name"
    :open(_) => "open"
    :unknown(_) => "unknown"
  }
}

// Returns the text of a change log, with uploads as in `notes_from`.
pub fn log_of(package: Str, upstream: Str, uploads: [Str]) -> Text {
  log_with(package, uploads.map(items => ("{upstream}", "{items}")))
}

fn log_with(package: Str, uploads: [(Text, Text)]) -> Text {
  var log = ""
  for index, (upstream, items) in reverse uploads {
    log.add("{package} ({upstream}-{index + 1}) stable; urgency=high\n\n")
    for item in items.split('|') { log.add("  * {item.trim()}\n") }
    log.add("\n -- Ann <ann@example.org>  Fri, 01 May 2026 10:00:00 +0000\n\n")
  }

  log
}
