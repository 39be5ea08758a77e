// The group's own decisions, and the file that has them. README.md has its format.
import json { Json }
import time
import unicode
import ./inventory { Bundle }
import ./name { name_key }
import ./patch_path { patch_name }
import ./service

pub table Ruling | label: Str {
  fixed          | "fixed"
  not_affected   | "not affected"
  deferred       | "deferred"
}

pub Ruling is Json { not_affected as "not affected" }

pub type Filled = Text where not unicode.trim(it).is_empty(), "can't be blank"

pub data BundleName is Json { project: Filled, version: Filled?, path: Filled? }

// `package` and `version` name the upload that was examined. With no bundle, it's about that
// package's own code.
pub data Decision is Json {
  id: Filled,
  release: Filled,
  package: Filled,
  version: Filled,
  bundle: BundleName?,
  verdict: Ruling,
  patches: List<Filled>?,
  until: time.Date?,
  by: Filled,
  date: time.Date,
  reason: Filled,
}

// A file's decisions, as they bear on one release on one day.
pub type Decisions {
  pub readonly listed: List<Decision>,
  pub readonly release: Text,
  pub readonly today: time.Date,
  by_id: Map<Text, List<Size>>,
}
  claim is_index(@by_id, @listed, @release, @today)

// The decision is for this release, isn't from the future, and has one of these names as its id.
pub spec fn is_for(it: Decision, names: [Text], release: Str, today: time.Date) -> Bool {
  it.release == release and it.date <= today and names.has(it.id.trim().lower_ascii())
}

spec fn is_index(
  by_id: Map<Text, List<Size>>,
  listed: [Decision],
  release: Str,
  today: time.Date,
) -> Bool {
  has_all = every at, it in listed {
    if it.release == release and it.date <= today {
      by_id.get(name_key(it.id)) is some(positions) and positions.has(at)
    }
  }

  has_all and every id, positions in by_id {
    every at in positions {
      listed.get(at) is some(it)
        and it.release == release
        and it.date <= today
        and name_key(it.id) == id
    }
  }
}

pub data BadFile { problem: Text }

// Each is decoded by itself, so that a message can give its position.
data File is Json { decisions: List<json.RawJson> }

pub fn read(contents: [u8]) -> List<Decision> {
  claim if succeeds {
    every it in result {
      not (it.verdict is :fixed) or (it.patch_names().size > 0 and it.until is none)
    }
  }

  file = json.decode<File>(contents) catch e { fail BadFile { problem: service.describe(e) } }
  var decisions = List<Decision>()
  for at, raw in file.decisions {
    decided = json.parse(raw.text()).root().decode_strict<Decision>() catch e {
      fail bad(at, service.describe(e))
    }

    if decided.verdict is :fixed {
      if decided.patch_names().is_empty() { fail bad(at, "\"fixed\" needs a patch") }
      if decided.until is not none { fail bad(at, "\"fixed\" can't have an \"until\"") }
    }

    decisions.push(decided)
  }

  decisions
}

fn bad(at: Size, problem: Str) -> BadFile { BadFile { problem: "decision {at + 1}: {problem}" } }

pub fn Decision.patch_names(self) -> List<Text> { (@patches else []).map(path => patch_name(path)) }

// Returns whether it's about this bundled copy, or with none about the package's own code.
pub fn Decision.is_about(self, bundle: Bundle?) -> Bool {
  match (@bundle, bundle) {
    (none, none) => true
    (some(named), some(it)) => name_key(named.project) == name_key(it.project)
      and named.version == it.version
      and named.path == it.path
    else => false
  }
}

pub fn Decisions.new(listed: [Decision], release: Str, today: time.Date) -> Decisions {
  claim result.listed == listed and result.release == release and result.today == today

  var by_id = Map<Text, List<Size>>()
  for at, it in listed {
    invariant is_index(by_id, listed[..at], release, today)

    if it.release == release and it.date <= today {
      by_id.get_or_insert(name_key(it.id), []).push(at)
    }
  }

  Decisions { listed, release, today, by_id }
}

// Returns the positions of this release's decisions, up to today, about an advisory with these
// names.
pub fn Decisions.about(self, names: [Text]) -> List<Size> {
  claim every at in result {
    @listed.get(at) is some(it) and is_for(it, names, @release, @today)
  }

  claim every at, it in @listed {
    if is_for(it, names, @release, @today) { result.has(at) }
  }

  var positions = List<Size>()
  for done, name in names {
    invariant every at in positions {
      @listed.get(at) is some(it) and is_for(it, names, @release, @today)
    }

    invariant every earlier in names[..done] {
      every at in @by_id.get(earlier) else [] { positions.has(at) }
    }

    if @by_id.get(name) is some(found) { positions.extend(found) }
  }

  positions
}
