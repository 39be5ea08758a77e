// What follows from a copy's version: whether it's affected, which events still bear on it, and
// which commits its fix needs.
import ./advisory { Range }
import ./commit_id
import ./event { Event }
import ./history { Notes }
import ./inventory { Match, Patch }
import ./version

// What a revert with no patch is about.
pub type Target = copied_fix | upstream_fix

pub spec fn is_outside(found: Match) -> Bool {
  version.read(found.component.upstream else "") is some(upstream)
    and every range in found.ranges { not range.holds(upstream) }
}

// A fix answers to the ranges that hold the copy's version, or to all of them if none is known to.
pub spec fn answers_to(found: Match, range: Range) -> Bool {
  upstream = version.read(found.component.upstream else "") else return true
  range.holds(upstream) or every other in found.ranges { not other.holds(upstream) }
}

pub spec fn is_carried_by(patch: Patch, commit: Str) -> Bool {
  any carried in patch.commits { commit_id.is_spelling_of(carried, commit) }
}

// This is none if the version can't be read.
pub fn is_affected(upstream: Str, found: Match) -> Bool? {
  candidate = try version.read(upstream)
  found.ranges.any(range => range.holds(candidate))
}

// Returns the events that bear on the published version. One that's outside the ranges has left
// behind what was reverted, with no patch, while the copy was affected.
pub fn events_of(found: Match, copies: [Match], names: [Text], uploads: [Notes]) -> List<Event> {
  spec all = history.events_for(uploads, names, found.component, copies)
  claim every event in result { all.has(event) }
  claim every event in all {
    result.has(event) or (is_outside(found) and target_of(event, found) is some(:copied_fix))
  }

  claim every at, event in result {
    every later in at..result.size { event.position <= result[later].position }
  }

  var events = history.events_for(uploads, names, found.component, copies)
  if is_affected(found.component.upstream else "", found) is some(false) {
    events.retain(event => target_of(event, found) is not some(:copied_fix))
  }

  events
}

// This is none unless the event is a revert with no patch or pattern, and the copy's version at
// that upload is known. A change log doesn't give a bundle's.
pub fn target_of(event: Event, found: Match) -> Target? {
  if event.effect is not :reverts_fix(_, :no_patch) or found.component.bundle is not none {
    return none
  }

  was_affected = try is_affected(version.upstream_of(event.upload.version), found)
  if was_affected { :copied_fix } else { :upstream_fix }
}

// Returns a commit that the copy's fix needs, and that none of its own patches carries. Another
// patch may carry it into another copy.
pub fn missing_commit(found: Match, published: [Patch], is_in_fix: fn(Patch) -> Bool) -> Text? {
  claim (result is none) == every range in found.ranges {
    every commit in range.commits {
      not answers_to(found, range)
        or any patch in published { is_in_fix(patch) and is_carried_by(patch, commit) }
    }
  }

  for range in ranges_to_answer(found) {
    lacking = range.commits.first_where(commit => {
      not published.any(patch => is_in_fix(patch) and carries(patch, commit))
    })

    if lacking is not none { return lacking }
  }

  none
}

fn ranges_to_answer(found: Match) -> List<Range> {
  claim every range in result { found.ranges.has(range) and answers_to(found, range) }
  claim every range in found.ranges {
    if answers_to(found, range) { result.has(range) }
  }

  upstream = version.read(found.component.upstream else "")
  holding = found.ranges.filter(range => upstream is some(it) and range.holds(it))
  if holding.is_empty() { found.ranges } else { holding }
}

fn carries(patch: Patch, commit: Str) -> Bool {
  claim result == is_carried_by(patch, commit)

  patch.commits.any(it => commit_id.is_same(it, commit))
}
