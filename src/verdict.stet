// Judges one copy of the code against one advisory.
part proofs/verdict

import ./changelog { Upload }
import ./event { Event }
import ./exposure { answers_to, events_of, is_affected, is_carried_by, is_outside, target_of }
import ./history { History, Notes }
import ./inventory { Match, Patch, is_published_exactly, is_published_folders_aside }
import ./patch_path { may_be_one_patch }
import ./patch_renames
import ./patch_reverts
import ./trail { Applied, Trail, Undoer }
import ./undoing { Undoers }
import ./version
import ./wording { LogItem }
import ./wording/statements { Action }

pub type Verdict =
  | outside_ranges
  | fixed(List<Applied>)
  | fixed_by_name(patches: List<Text>)
  | open(Lack)
  | unknown(Doubt)

pub type Lack =
  | no_fix
  | partial(Upload)
  | dropped(Upload)
  | reverted(Undoer)
  | missing_patch(Applied)
  | missing_commit(Text)

pub type Doubt =
  | unreadable_history(Text)
  | missing_entries(before: Upload)
  | unclear_item(Upload)
  | possible_revert(Upload)
  | unreadable_version

// `found` is one of the advisory's `copies`, `names` are the advisory's, and `published` are the
// patches that the package applies today.
pub fn judge(
  found: Match,
  copies: [Match],
  names: [Text],
  past: History,
  published: [Patch],
) -> Verdict {
  claim result is not :fixed_by_name(_)
  claim (past is :unreadable(_)) == (result is :unknown(:unreadable_history(_)))

  // All that's claimed of `judge_events` holds, of the events that bear on this copy.
  claim if past is :readable(uploads) {
    result == judge_events(events_of(found, copies, names, uploads), found, uploads, published)
  }

  // The evidence is never empty, and is never another advisory's or another copy's.
  claim if result is :fixed(evidence) and past is :readable(uploads) {
    evidence.size > 0 and every it in evidence {
      any event in history.events_for(uploads, names, found.component, copies) {
        event.adds(it.patch) and history.is_stated(uploads, names, found.component, event)
      }
    }
  }

  // No version clears the copy once upstream's fix may have been reverted with no patch to show it,
  // or once a revert has had a pattern, whatever the version was then.
  claim if result is :outside_ranges and past is :readable(uploads) {
    every event in history.events_for(uploads, names, found.component, copies) {
      not outlasts_upgrade(event, found)
    }
  }

  match past {
    :unreadable(problem) => :unknown(:unreadable_history(problem))
    :readable(uploads) =>
      judge_events(events_of(found, copies, names, uploads), found, uploads, published)
  }
}

// A copy is closed by its version if it has upstream's fix, and otherwise only by a copied one.
fn judge_events(events: [Event], found: Match, uploads: [Notes], published: [Patch]) -> Verdict {
  spec logged = trail.follow(events)
  spec renamed = patch_renames.later_names(logged.undoers, uploads)
  spec of_patches = patch_reverts.undoers_of_logged_fix(uploads, events, published)
  claim result is not :fixed_by_name(_) | :unknown(:unreadable_history(_))

  // The evidence is the whole of a fix that the log leaves complete, and all of it is published.
  claim if result is :fixed(evidence) {
    logged.stage is :complete
      and evidence == logged.applied
      and (every it in evidence {
        any patch in published { patch.name == it.patch }
      })
      and has_its_commits(evidence, found, published)
  }

  // A copy is never cleared by a version that's unknown, or that any of its ranges holds. Nor is it
  // once upstream's fix may have been reverted.
  claim if result is :outside_ranges {
    found.component.upstream is not none
      and is_outside(found)
      and not trail.reverts_upstream(events)
      and undoing.are_unpublished(renamed, published)
      and every event in events { not outlasts_upgrade(event, found) }
  }

  // Whatever its version, it isn't closed while a possible revert is unsettled, or while it
  // publishes a patch that undoes the fix or one of its patches, and that no fix lists.
  claim if result is :fixed(_) | :outside_ranges {
    not trail.ends_in_doubt(events)
      and not undoing.has_unlisted_undoer(events, published)
      and undoing.are_listed_since(renamed, events, published)
      and undoing.are_unpublished(of_patches, published)
      and not patch_reverts.is_logged_fix_undone(uploads, events, published)
  }

  // There's no false alarm over a whole fix that's still published, or over a version that's safe.
  spec is_plain =
    patch_reverts.is_left_alone(uploads, events) and patch_renames.keeps_names(uploads, events)
  claim if is_plain and is_intact(events, found, published) {
    result is :fixed(_) | :outside_ranges
  }

  claim if is_plain
      and is_outside(found)
      and patch_reverts.escapes_patterns(uploads, events)
      and not has_live_revert(events, published) {
    result is :outside_ranges
  }

  // An affected copy that no event is about is open.
  claim if version.read(found.component.upstream else "") is not none
      and not is_outside(found)
      and logged is Trail { stage: :untouched, undoers: [], .. } {
    result is :open(:no_fix)
  }

  followed = trail.follow(events)
  undoers = undoing.published_undoers(followed, events, uploads, published)
  affected = is_affected(found.component.upstream else "", found)
  if affected is some(false) and keeps_upstream_fix(followed, undoers, events, found, uploads) {
    return :outside_ranges
  }

  // A whole fix closes the item whatever the version is.
  outcome = judge_fix(followed, undoers, found, published)
  if affected is none and outcome is not :fixed(_) | :unknown(:possible_revert(_)) {
    return :unknown(:unreadable_version)
  }

  outcome
}

// Returns whether nothing may have reverted the fix that the copy's version came with.
fn keeps_upstream_fix(
  followed: Trail,
  undoers: Undoers,
  events: [Event],
  found: Match,
  uploads: [Notes],
) -> Bool {
  followed.stage is not :possibly_reverted(_)
    and not followed.is_upstream_reverted
    and not undoers.is_any_published
    and not events.any(event => target_of(event, found) is some(:upstream_fix))
    and patch_reverts.pattern_against_logged_fix(uploads, events) is none
}

// Checks what the change log says of a fix against the published package.
fn judge_fix(followed: Trail, undoers: Undoers, found: Match, published: [Patch]) -> Verdict {
  claim result is not :outside_ranges | :fixed_by_name(_) | :unknown(:unreadable_history(_))
  claim if result is :fixed(evidence) { evidence == followed.applied }
  claim (result is :fixed(_))
    == (followed.stage is :complete
      and undoers is Undoers { of_advisory: none, of_patch: none, .. }
      and (every it in followed.applied { is_published_exactly(it.patch, published) })
      and has_its_commits(followed.applied, found, published))
  claim if followed.stage is :untouched and undoers.of_advisory is none { result is :open(:no_fix) }

  if undoers.of_advisory is some(undoer) { return :open(:reverted(undoer)) }
  match followed.stage {
    :untouched => return :open(:no_fix)
    :partial(upload) => return :open(:partial(upload))
    :dropped(upload) | :reduced(upload) => return :open(:dropped(upload))
    :unclear(upload) => return :unknown(:unclear_item(upload))
    :possibly_reverted(upload) => return :unknown(:possible_revert(upload))
    :complete => {}
  }

  if undoers.of_patch is some(undoer) { return :open(:reverted(undoer)) }
  missing = followed.applied.first_where(it => not is_published_exactly(it.patch, published))
  if missing is some(part) { return :open(:missing_patch(part)) }
  lacking = exposure.missing_commit(found, published, patch => followed.has_patch(patch.name))
  if lacking is some(commit) { return :open(:missing_commit(commit)) }
  :fixed(followed.applied)
}

// ## Terms for the claims

// The fix's own published patches carry every commit that the copy needs.
spec fn has_its_commits(fix: [Applied], found: Match, published: [Patch]) -> Bool {
  every range in found.ranges {
    every commit in range.commits {
      not answers_to(found, range) or any patch in published {
        is_carried_by(patch, commit) and any it in fix { it.patch == patch.name }
      }
    }
  }
}

// The fix is whole and published, has the commits, and no other published patch reverts it.
spec fn is_intact(events: [Event], found: Match, published: [Patch]) -> Bool {
  is_all_published = every name: Text {
    if trail.is_standing(events, name) {
      any patch in published { patch.name == name }
    }
  }

  is_not_undone = every event in events {
    every patch in published {
      if event.effect is :reverts_fix(_, :patches(patches))
          and (any name in patches { may_be_one_patch(name, patch.name) }) {
        trail.is_standing(events, patch.name)
      }
    }
  }

  trail.ends_whole(events) and is_all_published and is_not_undone and every range in found.ranges {
    every commit in range.commits {
      not answers_to(found, range) or any patch in published {
        trail.is_standing(events, patch.name) and is_carried_by(patch, commit)
      }
    }
  }
}

// A revert may still be in force unless it names its patches, and none of them is published.
spec fn has_live_revert(events: [Event], published: [Patch]) -> Bool {
  any event in events {
    match event.effect {
      :reverts_fix(:certain, :patches(patches)) => any name in patches {
        is_published_folders_aside(name, published)
      }
      :reverts_fix(_, _) => true
      else => false
    }
  }
}

spec fn outlasts_upgrade(event: Event, found: Match) -> Bool {
  event.effect is :reverts_fix(_, :pattern) or target_of(event, found) is some(:upstream_fix)
}
