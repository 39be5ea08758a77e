// Finds what has changed since the group decided that a copy isn't affected, or that it can wait.
import time
import ./changelog { Upload }
import ./decision { Decision }
import ./history { Notes }
import ./inventory { is_published_exactly }
import ./patch_reverts { was_added_by }
import ./subject { Subject }
import ./version

pub type Lapse =
  | new_upstream(Text)
  | named_again(Upload)
  | reverted(Upload)
  | missing_patch(Text)
  | altered(time.Date)
  | expired(time.Date)

// This leaves out a later revert that names only one of the fix's patches.
pub spec fn has_lapsed(
  decided: Decision,
  it: Subject,
  uploads: [Notes],
  examined: Int,
  today: time.Date,
) -> Bool {
  not is_same_version(version.upstream_of(it.package.version), version.upstream_of(decided.version))
    or is_named_after(examined, uploads, it.names)
    or (any name in decided.patch_names() {
      every patch in it.package.patches { patch.name != name }
    })
    or (it.advisory.altered is some(day) and not (day < decided.date))
    or (decided.until is some(end) and end < today)
}

spec fn is_named_after(examined: Int, uploads: [Notes], names: [Text]) -> Bool {
  any at, notes in uploads {
    at > examined and any item in notes.items {
      history.names_advisory(item, names) or history.reverts_advisory(item, names)
    }
  }
}

pub spec fn has_revert_after(examined: Int, uploads: [Notes]) -> Bool {
  any at, notes in uploads {
    at > examined and any item in notes.items { item.reversals.size > 0 }
  }
}

// `uploads` are the copy's history, and `examined` is the position of the one that was decided on.
pub fn of(
  decided: Decision,
  it: Subject,
  uploads: [Notes],
  examined: Size,
  today: time.Date,
) -> Lapse? {
  claim if has_lapsed(decided, it, uploads, examined, today) { result is not none }
  claim if result is not none {
    has_lapsed(decided, it, uploads, examined, today) or has_revert_after(examined, uploads)
  }

  upstream = version.upstream_of(it.package.version)
  if not is_same_version(upstream, version.upstream_of(decided.version)) {
    return :new_upstream(upstream)
  }

  if in_later_upload(it, uploads, examined) is some(found) { return found }
  for name in decided.patch_names() {
    if not is_published_exactly(name, it.package.patches) { return :missing_patch(name) }
  }

  if it.advisory.altered is some(day) and day >= decided.date { return :altered(day) }
  if decided.until is some(day) and today > day { return :expired(day) }
  none
}

fn is_same_version(a: Str, b: Str) -> Bool {
  a == b or (version.read(a) is some(one) and version.read(b) is some(other) and one.is_same(other))
}

// A revert may name one of the fix's patches in place of the advisory.
fn in_later_upload(it: Subject, uploads: [Notes], examined: Size) -> Lapse? {
  claim if is_named_after(examined, uploads, it.names) { result is not none }
  claim if result is not none {
    is_named_after(examined, uploads, it.names) or has_revert_after(examined, uploads)
  }

  if examined + 1 >= uploads.size { return none }
  fixes = history.events_for(uploads, it.names, it.found.component, it.copies)
    .filter(event => event.effect is :adds(_, _))
  for position in examined + 1..uploads.size {
    notes = uploads[position]
    for item in notes.items {
      if history.speaks_of(item, it.names) { return :named_again(notes.upload) }
      if item.reversals.any(
        reversal => reversal.patches.any(patch => was_added_by(position, patch, fixes))
      ) {
        return :reverted(notes.upload)
      }
    }
  }

  none
}
