// The group's own decisions, and the file that has them. README.md has its format.
import json { Json }
import time
import unicode
import ./service
import ./wording

pub table Ruling | label: Str {
  fixed          | "fixed"
  not_affected   | "not affected"
  deferred       | "deferred"
}

pub Ruling is Json { not_affected as "not affected" }

pub type Filled = Text where not unicode.trim(it).is_empty(), "can't be blank"

pub data BundleName is Json { project: Filled, version: Filled?, path: Filled? }

// `package` and `version` name the upload that was examined. With no bundle, it's about that
// package's own code.
pub data Decision is Json {
  id: Filled,
  release: Filled,
  package: Filled,
  version: Filled,
  bundle: BundleName?,
  verdict: Ruling,
  patches: List<Filled>?,
  until: time.Date?,
  by: Filled,
  date: time.Date,
  reason: Filled,
}

pub data BadFile { problem: Text }

// Each is decoded by itself, so that a message can give its position.
data File is Json { decisions: List<json.RawJson> }

pub fn read(contents: [u8]) -> List<Decision> {
  claim if succeeds {
    every it in result {
      not (it.verdict is :fixed) or (it.patch_names().size > 0 and it.until is none)
    }
  }

  file = json.decode<File>(contents) catch e { fail BadFile { problem: service.describe(e) } }
  var decisions = List<Decision>()
  for at, raw in file.decisions {
    decided = json.parse(raw.text()).root().decode_strict<Decision>() catch e {
      fail bad(at, service.describe(e))
    }

    if decided.verdict is :fixed {
      if decided.patch_names().is_empty() { fail bad(at, "\"fixed\" needs a patch") }
      if decided.until is not none { fail bad(at, "\"fixed\" can't have an \"until\"") }
    }

    decisions.push(decided)
  }

  decisions
}

fn bad(at: Size, problem: Str) -> BadFile { BadFile { problem: "decision {at + 1}: {problem}" } }

pub fn Decision.patch_names(self) -> List<Text> {
  (@patches else []).map(path => wording.patch_name(path))
}
