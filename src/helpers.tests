// Values that the tests of several modules need.
import time
import ./advisory { Range }
import ./changelog
import ./history { Logs }
import ./inventory { Bundle, Component, Inventory, Match, Package, Patch, Renames }
import ./naming
import ./report { Shipped }
import ./verdict { Verdict }
import ./version

pub fn date(text: Str) -> time.Date { time.Date.read(text) else panic("that's a date") }

pub fn version_of(text: Str) -> version.Version {
  version.read(text) else panic("that's a version")
}

// Returns the history of a package whose uploads 1-1, 1-2 and so on have these items, with "|"
// between the items of one upload.
pub fn notes_from(uploads: [Str], upstream: Str = "1") -> List<history.Notes> {
  if uploads.is_empty() { return [] }
  log = log_of("viewer", upstream, uploads)
  entries = changelog.history_of("viewer", "{upstream}-{uploads.size}", log)
  ids: List<Text> = ["cve-1", "cve-2", "ghsa-1"]
  history.notes_of(entries, Set.of(ids))
}

pub fn own_code(upstream: Text? = "1.2") -> Component {
  Component { package: 0, bundle: none, names: ["zlib"], upstream, has_twin: false }
}

pub fn bundled(path: Str = "deps/z", has_twin: Bool = false) -> Component {
  Component { ..own_code(), bundle: Bundle { project: "zlib", version: "1.2", path }, has_twin }
}

// Returns the copies of an advisory that names both this one and the package's own code.
pub fn copies_with(component: Component) -> List<Match> {
  [own_code(), component].map(it => Match { component: it, ranges: [] })
}

// Judges CVE-1, which upstream fixed in 1.3. Each upload is an upstream version and its items, as
// in `notes_from`. The last gives the version of the package's own code.
pub fn verdict_after(
  uploads: [(Text, Text)],
  patches: [Text],
  component: Component = own_code(),
) -> Verdict {
  latest = "{uploads[uploads.size - 1].0}-{uploads.size}"
  entries = changelog.history_of("zlib", latest, log_with("zlib", uploads))
  ids: List<Text> = ["cve-1", "cve-2", "ghsa-1"]
  notes = history.notes_of(entries, Set.of(ids))
  upstream = if component.bundle is none { version.upstream_of(latest) } else { component.upstream }
  range = Range { project: "zlib", introduced: none, end: :fixed_in(version_of("1.3")) }
  found = Match { component: Component { ..component, upstream }, ranges: [range] }
  published = patches.map(name => Patch { name })
  verdict.judge(found, copies_with(component), ["cve-1", "ghsa-1"], :readable(notes), published)
}

// Returns a release of these packages, which have these histories in turn.
pub fn shipped_with(packages: [Package], logs: [Logs]) -> Shipped {
  var histories = Map<Size, Logs>()
  for position, it in logs { histories[position] = it }
  ids: List<Text> = ["cve-1", "cve-2", "ghsa-1"]
  Shipped {
    inventory: Inventory(packages, Renames([])),
    histories,
    index: naming.Index(packages, Set.of(ids)),
  }
}

pub fn status_of(outcome: Verdict) -> Text {
  match outcome {
    :outside_ranges => "not affected"
    :fixed(_) => "fixed"
    :fixed_by_name(_) => "fixed by name"
    :open(_) => "open"
    :unknown(_) => "unknown"
  }
}

// Returns the text of a change log, with uploads as in `notes_from`.
pub fn log_of(package: Str, upstream: Str, uploads: [Str]) -> Text {
  log_with(package, uploads.map(items => ("{upstream}", "{items}")))
}

fn log_with(package: Str, uploads: [(Text, Text)]) -> Text {
  var log = ""
  for index, (upstream, items) in reverse uploads {
    log.add("{package} ({upstream}-{index + 1}) stable; urgency=high\n\n")
    for item in items.split('|') { log.add("  * {item.trim()}\n") }
    log.add("\n -- Ann <ann@example.org>  Fri, 01 May 2026 10:00:00 +0000\n\n")
  }

  log
}
