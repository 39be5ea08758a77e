// Values that the tests of several modules need.
import time
import ./changelog
import ./history
import ./inventory { Bundle, Component, Match }
import ./version

pub fn date(text: Str) -> time.Date { time.Date.read(text) else panic("that's a date") }

pub fn version_of(text: Str) -> version.Version {
  version.read(text) else panic("that's a version")
}

// Returns the history of a package whose uploads 1-1, 1-2 and so on have these items, with "|"
// between the items of one upload.
pub fn notes_from(uploads: [Str]) -> List<history.Notes> {
  if uploads.is_empty() { return [] }
  entries = changelog.history_of("viewer", "1-{uploads.size}", log_of("viewer", "1", uploads))
  ids: List<Text> = ["cve-1", "cve-2", "ghsa-1"]
  history.notes_of(entries, Set.of(ids))
}

pub fn own_code(upstream: Text? = "1.2") -> Component {
  Component { package: 0, bundle: none, names: ["zlib"], upstream, has_twin: false }
}

pub fn bundled(path: Str = "deps/z", has_twin: Bool = false) -> Component {
  Component { ..own_code(), bundle: Bundle { project: "zlib", version: "1.2", path }, has_twin }
}

// Returns the copies of an advisory that names both this one and the package's own code.
pub fn copies_with(component: Component) -> List<Match> {
  [own_code(), component].map(it => Match { component: it, ranges: [] })
}

// Returns the text of a change log, with uploads as in `notes_from`.
pub fn log_of(package: Str, upstream: Str, uploads: [Str]) -> Text {
  var log = ""
  for index, items in reverse uploads {
    log.add("{package} ({upstream}-{index + 1}) stable; urgency=high\n\n")
    for item in items.split('|') { log.add("  * {item.trim()}\n") }
    log.add("\n -- Ann <ann@example.org>  Fri, 01 May 2026 10:00:00 +0000\n\n")
  }

  log
}
