// Judges one copy of the code against one advisory.
part proofs/verdict

import ./changelog { Upload }
import ./event { Event }
import ./exposure { answers_to, events_of, is_affected, is_carried_by, is_outside, target_of }
import ./history { History, Notes }
import ./inventory { Match, Patch, is_published_exactly, is_published_folders_aside }
import ./patch_path { may_be_one_patch }
import ./patch_renames
import ./patch_reverts
import ./trail { Applied, Trail, Undoer }
import ./undoing { Undoers }
import ./version
import ./wording { LogItem }
import ./wording/statements { Action }

pub type Verdict =
  | outside_ranges
  | fixed(List<Applied>)
  | fixed_by_name(patches: List<Text>)
  | open(Lack)
  | unknown(Doubt)

pub type Lack =
  | no_fix
  | partial(Upload)
  | dropped(Upload)
  | reverted(Undoer)
  | missing_patch(Applied)
  | missing_commit(Text)

pub type Doubt =
  | unreadable_history(Text)
  | missing_entries(before: Upload)
  | unclear_item(Upload)
  | possible_revert(Upload)
  | unreadable_version

// The fix's own published patches carry every commit that the copy needs.
spec fn has_its_commits(fix: [Applied], found: Match, published: [Patch]) -> Bool {
  every range in found.ranges {
    every commit in range.commits {
      not answers_to(found, range) or any patch in published {
        is_carried_by(patch, commit) and any it in fix { it.patch == patch.name }
      }
    }
  }
}

// A revert may still be in force unless it names its patches, and none of them is published.
spec fn has_live_revert(events: [Event], published: [Patch]) -> Bool {
  any event in events {
    match event.effect {
      :reverts_fix(:certain, :patches(patches)) => any name in patches {
        is_published_folders_aside(name, published)
      }
      :reverts_fix(_, _) => true
      else => false
    }
  }
}

// The fix is whole and published, has the commits, and no other published patch reverts it.
spec fn is_intact(events: [Event], found: Match, published: [Patch]) -> Bool {
  is_all_published = every name: Text {
    if trail.is_standing(events, name) {
      any patch in published { patch.name == name }
    }
  }

  is_not_undone = every event in events {
    every patch in published {
      if event.effect is :reverts_fix(_, :patches(patches))
          and (any name in patches { may_be_one_patch(name, patch.name) }) {
        trail.is_standing(events, patch.name)
      }
    }
  }

  trail.ends_whole(events) and is_all_published and is_not_undone and every range in found.ranges {
    every commit in range.commits {
      not answers_to(found, range) or any patch in published {
        trail.is_standing(events, patch.name) and is_carried_by(patch, commit)
      }
    }
  }
}

// `found` is one of the advisory's `copies`, `names` are the advisory's, and `published` are the
// patches that the package applies today.
pub fn judge(
  found: Match,
  copies: [Match],
  names: [Text],
  past: History,
  published: [Patch],
) -> Verdict {
  claim result is not :fixed_by_name(_)
  claim (past is :unreadable(_)) == (result is :unknown(:unreadable_history(_)))

  // A fix counts only if each of its patches is in the published package.
  claim if result is :fixed(evidence) {
    every it in evidence {
      any patch in published { patch.name == it.patch }
    }
  }

  // The evidence is the whole of a fix that the change log leaves complete.
  claim if result is :fixed(evidence) and past is :readable(uploads) {
    trail.follow(events_of(found, copies, names, uploads))
        is Trail { stage: :complete, applied, .. }
      and applied == evidence
  }

  // The evidence is never empty, and is never another advisory's or another copy's.
  claim if result is :fixed(evidence) and past is :readable(uploads) {
    evidence.size > 0 and every it in evidence {
      any event in history.events_for(uploads, names, found.component, copies) {
        event.adds(it.patch) and history.is_stated(uploads, names, found.component, event)
      }
    }
  }

  claim if result is :fixed(evidence) { has_its_commits(evidence, found, published) }

  // A copy is never cleared by a version that's unknown, or that any of its ranges holds.
  claim if result is :outside_ranges {
    found.component.upstream is some(text)
      and version.read(text) is some(upstream)
      and every range in found.ranges { not range.holds(upstream) }
  }

  // Whatever its version, a copy isn't closed while it publishes a patch that undoes the fix and no
  // later fix lists, nor while a possible revert is unsettled.
  claim if result is :fixed(_) | :outside_ranges and past is :readable(uploads) {
    not undoing.has_unlisted_undoer(events_of(found, copies, names, uploads), published)
  }

  claim if result is :fixed(_) | :outside_ranges and past is :readable(uploads) {
    not trail.ends_in_doubt(events_of(found, copies, names, uploads))
  }

  // Nor is it closed while such a patch is published under a new name that the fix doesn't list.
  claim if result is :fixed(_) | :outside_ranges and past is :readable(uploads) {
    happened = events_of(found, copies, names, uploads)
    renamed = patch_renames.later_names(trail.follow(happened).undoers, uploads)
    undoing.are_listed_since(renamed, happened, published)
      and (result is :fixed(_) or undoing.are_unpublished(renamed, published))
  }

  // Nor is it closed while it publishes a patch that was found to revert one of the fix's.
  claim if result is :fixed(_) | :outside_ranges and past is :readable(uploads) {
    happened = events_of(found, copies, names, uploads)
    undoing.are_unpublished(
      patch_reverts.undoers_of_logged_fix(uploads, happened, published),
      published,
    )
  }

  // None is missed, whichever upload says so, and with more or fewer leading folders.
  claim if result is :fixed(_) | :outside_ranges and past is :readable(uploads) {
    not patch_reverts.is_logged_fix_undone(
      uploads,
      events_of(found, copies, names, uploads),
      published,
    )
  }

  // Once upstream's fix may have been reverted with no patch to show it, no version clears the
  // copy.
  claim if result is :outside_ranges and past is :readable(uploads) {
    not trail.reverts_upstream(events_of(found, copies, names, uploads))
      and every event in history.events_for(uploads, names, found.component, copies) {
        target_of(event, found) is not some(:upstream_fix)
      }
  }

  // Nor does it once a revert has had a pattern, whatever the version was then.
  claim if result is :outside_ranges and past is :readable(uploads) {
    every event in history.events_for(uploads, names, found.component, copies) {
      event.effect is not :reverts_fix(_, :pattern)
    }
  }

  // There's no false alarm over a whole fix that's still published, or over a version that's safe.
  claim if past is :readable(uploads)
      and patch_reverts.is_left_alone(uploads, events_of(found, copies, names, uploads))
      and patch_renames.keeps_names(uploads, events_of(found, copies, names, uploads))
      and is_intact(events_of(found, copies, names, uploads), found, published) {
    result is :fixed(_) or (result is :outside_ranges and is_outside(found))
  }

  claim if past is :readable(uploads)
      and is_outside(found)
      and patch_reverts.is_left_alone(uploads, events_of(found, copies, names, uploads))
      and patch_renames.keeps_names(uploads, events_of(found, copies, names, uploads))
      and patch_reverts.escapes_patterns(uploads, events_of(found, copies, names, uploads))
      and not has_live_revert(events_of(found, copies, names, uploads), published) {
    result is :outside_ranges
  }

  // An affected copy that no event is about is open.
  claim if past is :readable(uploads)
      and version.read(found.component.upstream else "") is not none
      and not is_outside(found)
      and trail.follow(events_of(found, copies, names, uploads))
        is Trail { stage: :untouched, undoers: [], is_upstream_reverted: false, .. } {
    result is :open(:no_fix)
  }

  notes = match past {
    :unreadable(problem) => return :unknown(:unreadable_history(problem))
    :readable(notes) => notes
  }

  events = events_of(found, copies, names, notes)
  followed = trail.follow(events)
  undoers = undoing.published_undoers(followed, events, notes, published)

  prove every it in followed.applied {
    any event in history.events_for(notes, names, found.component, copies) {
      event.adds(it.patch) and history.is_stated(notes, names, found.component, event)
    }
  }

  prove if followed.stage is :complete { followed.applied.size > 0 }
  prove if is_intact(events, found, published) {
    followed.stage is :complete
      and (every it in followed.applied { is_published_exactly(it.patch, published) })
      and has_its_commits(followed.applied, found, published)
  }

  affected = is_affected(found.component.upstream else "", found)
  has_upstream_fix = affected is some(false)
    and followed.stage is not :possibly_reverted(_)
    and not followed.is_upstream_reverted
    and not undoers.is_any_published
    and not events.any(event => target_of(event, found) is some(:upstream_fix))
    and patch_reverts.pattern_against_logged_fix(notes, events) is none
  if has_upstream_fix { return :outside_ranges }

  // A whole fix closes the item whatever the version is.
  outcome = judge_fix(followed, undoers, found, published)
  if affected is none and outcome is not :fixed(_) | :unknown(:possible_revert(_)) {
    return :unknown(:unreadable_version)
  }

  outcome
}

// Checks what the change log says of a fix against the published package.
fn judge_fix(followed: Trail, undoers: Undoers, found: Match, published: [Patch]) -> Verdict {
  claim result is not :outside_ranges | :fixed_by_name(_) | :unknown(:unreadable_history(_))
  claim if result is :fixed(evidence) { evidence == followed.applied }
  claim (result is :fixed(_))
    == (followed.stage is :complete
      and undoers is Undoers { of_advisory: none, of_patch: none, .. }
      and (every it in followed.applied { is_published_exactly(it.patch, published) })
      and has_its_commits(followed.applied, found, published))
  claim if followed.stage is :untouched and undoers.of_advisory is none { result is :open(:no_fix) }

  if undoers.of_advisory is some(undoer) { return :open(:reverted(undoer)) }
  match followed.stage {
    :untouched => return :open(:no_fix)
    :partial(upload) => return :open(:partial(upload))
    :dropped(upload) | :reduced(upload) => return :open(:dropped(upload))
    :unclear(upload) => return :unknown(:unclear_item(upload))
    :possibly_reverted(upload) => return :unknown(:possible_revert(upload))
    :complete => {}
  }

  if undoers.of_patch is some(undoer) { return :open(:reverted(undoer)) }
  missing = followed.applied.first_where(it => not is_published_exactly(it.patch, published))
  if missing is some(part) { return :open(:missing_patch(part)) }
  lacking = exposure.missing_commit(found, published, patch => followed.has_patch(patch.name))
  if lacking is some(commit) { return :open(:missing_commit(commit)) }
  :fixed(followed.applied)
}
