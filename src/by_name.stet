// Takes the patches that are named for an advisory as a copy's fix, where nothing says which are.
import ./event { Event }
import ./exposure { answers_to, is_carried_by, is_outside }
import ./history { Notes }
import ./inventory { Match, Patch, is_published_folders_aside }
import ./naming
import ./patch_path { may_be_one_patch }
import ./patch_reverts
import ./subject { Subject }
import ./trail
import ./undoing
import ./verdict
import ./wording { LogItem, NamedPatch }
import ./wording/patch_words { names_revert }
import ./wording/statements { Action }

spec fn states_for_any_copy(notes: Notes, action: Action, names: [Text]) -> Bool {
  any item in notes.items {
    item.statement is some(stated)
      and stated.action == action
      and stated.advisories.any(id => names.has(id))
  }
}

// "Fix" comes after each drop of the fix or of a named patch, and after each upload that has a
// named patch which isn't published. It or a completion follows each part.
spec fn makes_up_for_setbacks(it: Subject, uploads: [Notes]) -> Bool {
  every at, notes in uploads {
    is_fixed_later = any later, other in uploads {
      later > at and states_for_any_copy(other, :fix, it.names)
    }

    is_completed = any later, other in uploads {
      later >= at and states_for_any_copy(other, :completion, it.names)
    }

    is_fixed_later
      or (has_its_patches(notes, it)
        and every item in notes.items { is_harmless(item, it, is_completed) })
  }
}

// Each patch that the upload has for the advisory by its name is spelled out, and is published.
spec fn has_its_patches(notes: Notes, it: Subject) -> Bool {
  every named in notes.named_patches {
    if named.advisories.any(id => it.names.has(id)) and naming.is_named_for(named.name, it.names) {
      not named.is_pattern
        and any patch in it.package.patches { may_be_one_patch(named.name, patch.name) }
    }
  }
}

spec fn is_harmless(item: LogItem, it: Subject, may_be_partial: Bool) -> Bool {
  not history.states(item, :drop, it.names, it.found.component)
    and not history.states(item, :revert, it.names, it.found.component)
    and (may_be_partial or not history.states(item, :partial_fix, it.names, it.found.component))
    and not (item.statement is none and opens_with(item, :drop, it.names))
    and (may_be_partial
      or not (item.statement is none and opens_with(item, :partial_fix, it.names)))
    and has_no_named(item.dropped, it)
    and has_no_named(item.reverted, it)
}

spec fn opens_with(item: LogItem, action: Action, names: [Text]) -> Bool {
  item.opening is some(opening)
    and opening.action == action
    and opening.advisories.any(id => names.has(id))
}

spec fn has_no_named(patches: [Text], it: Subject) -> Bool {
  every patch in patches { not naming.is_named_for(patch, it.names) }
}

// The log has no revert and no statement about the advisory. No patch that's named for it is
// dropped, and each is published.
spec fn only_mentions(it: Subject, uploads: [Notes]) -> Bool {
  every notes in uploads {
    notes.reverted_together.size == 0 and has_its_patches(notes, it) and every item in notes.items {
      not (item.statement is some(stated) and stated.advisories.any(id => it.names.has(id)))
        and not opens_with(item, :drop, it.names)
        and not opens_with(item, :partial_fix, it.names)
        and item.reversals.size == 0
        and has_no_named(item.dropped, it)
        and has_no_named(item.reverted, it)
    }
  }
}

spec fn carries_its_commits(fix: [Patch], found: Match) -> Bool {
  every range in found.ranges {
    every commit in range.commits {
      not answers_to(found, range) or any patch in fix { is_carried_by(patch, commit) }
    }
  }
}

spec fn copies_at_risk(it: Subject) -> Int {
  it.copies
    .filter(other => other.component.package == it.found.component.package)
    .count(other => not is_outside(other))
}

// Returns those patches, or none if they don't close the copy. `uploads` are its history.
pub fn fix_of(it: Subject, uploads: [Notes]) -> List<Text>? {
  // The fix is published patches that have the advisory's whole id or alias.
  claim if result is some(fix) {
    fix.size > 0 and every name in fix {
      naming.has_whole_name(name, it.names)
        and any patch in it.package.patches { patch.name == name }
    }
  }

  // It leaves out none that was found, and rests on no other patch for its commits.
  spec found = it.index.patches_for(it.found.component.package, it.package, it.names)
  claim if result is some(fix) {
    fix.size == found.size and every at, patch in found { fix[at] == patch.name }
  }

  claim if result is some(fix) {
    every range in it.found.ranges {
      every commit in range.commits {
        not answers_to(it.found, range) or any patch in it.package.patches {
          fix.has(patch.name) and is_carried_by(patch, commit)
        }
      }
    }
  }

  // Of a package's copies that their versions may not clear, it closes at most one.
  claim if result is not none { copies_at_risk(it) <= 1 }

  // It never takes the place of a stated fix, or counts while the fix is undone.
  claim if result is some(fix) {
    happened = history.events_for(uploads, it.names, it.found.component, it.copies)
    (every patch: Text { not trail.is_standing(happened, patch) })
      and undoing.of_logged_fix(it.found, it.copies, it.names, uploads, it.package.patches) is none
      and (every name in fix { not names_revert(name) })
      and not patch_reverts.is_list_undone(fix, uploads, it.package.patches, [])
  }

  // Nor does it count after a setback that the log hasn't made up for.
  claim if result is not none { makes_up_for_setbacks(it, uploads) }

  // If the log at most mentions the advisory, a package's only copy is fixed by its named patches.
  claim if found.size > 0
      and carries_its_commits(found, it.found)
      and (every patch in found { not names_revert(patch.name) })
      and it.copies.count(other => other.component.package == it.found.component.package) == 1
      and only_mentions(it, uploads) {
    result is not none
  }

  named = it.index.patches_for(it.found.component.package, it.package, it.names)
  if named.is_empty() or exposure.missing_commit(it.found, named, _ => true) is not none {
    return none
  }

  fix = named.map(patch => "{patch.name}")
  if may_be_for_another(it, uploads) { return none }

  events = history.events_for(uploads, it.names, it.found.component, it.copies)
  is_stated = not trail.follow(events).applied.is_empty()
  if is_stated or has_setback(it, uploads, events) { return none }
  is_undone =
    undoing.is_named_fix_undone(fix, it.found, it.copies, it.names, uploads, it.package.patches)
  if is_undone { none } else { fix }
}

// A name doesn't say which of a package's copies its patch is for, so no other may need it.
fn may_be_for_another(it: Subject, uploads: [Notes]) -> Bool {
  claim result or copies_at_risk(it) <= 1

  neighbors = it.copies.filter(other => other.component.package == it.found.component.package)
  if neighbors.size > 1 {
    cleared = neighbors.map(other => is_cleared(other, it))
    proof no_more_are_at_risk(neighbors, cleared)
    if cleared.count(is_safe => not is_safe) > 1 { return true }
  }

  uploads.any(notes => notes.items.any(item => gives_to_another(item, it)))
}

proof fn no_more_are_at_risk(copies: [Match], cleared: [Bool]) {
  require cleared.size == copies.size,
    every at, other in copies { is_outside(other) or not cleared[at] }
  claim copies.count(other => not is_outside(other)) <= cleared.count(is_safe => not is_safe)

  if copies.size > 0 {
    no_more_are_at_risk(copies[..copies.size - 1], cleared[..copies.size - 1])
  }
}

fn is_cleared(other: Match, it: Subject) -> Bool {
  claim if result { is_outside(other) }

  verdict.judge(other, it.copies, it.names, it.logs.history, it.package.patches) is :outside_ranges
}

fn gives_to_another(item: LogItem, it: Subject) -> Bool {
  item.statement is some(stated)
    and stated.advisories.any(id => it.names.has(id))
    and stated.action.adds_to_fix()
    and stated_action(item, it) is none
    and (item.fix_patches().is_empty()
      or item.fix_patches().any(patch => naming.is_named_for(patch, it.names)))
}

// Returns whether the log shows that a part of the fix is lacking, or that it was reverted. Only a
// later "Fix" overcomes that, or a completion if the fix was just partial.
fn has_setback(it: Subject, uploads: [Notes], events: [Event]) -> Bool {
  claim result or makes_up_for_setbacks(it, uploads)
  claim if result and only_mentions(it, uploads) {
    any event in events { event.effect is :adds(_, _) | :reverts_fix(_, _) }
  }

  since = uploads.find_last_where(notes => has_item_with(notes, :fix, it)) else 0

  // These are the reverts, and the stated patches, which have all been dropped by now.
  if events.any(
    event => event.position >= since and event.effect is :adds(_, _) | :reverts_fix(_, _)
  ) {
    return true
  }

  var is_partial = false
  for at in since..uploads.size {
    invariant not is_partial or not only_mentions(it, uploads)
    invariant every earlier in since..at { has_its_patches(uploads[earlier], it) }
    invariant every earlier in since..at {
      is_completed = any later in earlier..at {
        states_for_any_copy(uploads[later], :completion, it.names)
      }

      every item in uploads[earlier].items { is_harmless(item, it, is_partial or is_completed) }
    }

    notes = uploads[at]
    if notes.named_patches.any(patch => is_lost(patch, it)) { return true }
    if notes.items.any(item => loses_a_part(item, it)) { return true }
    if has_item_with(notes, :partial_fix, it) { is_partial = true }
    if has_item_with(notes, :completion, it) { is_partial = false }
  }

  is_partial
}

fn has_item_with(notes: Notes, action: Action, it: Subject) -> Bool {
  notes.items.any(item => stated_or_opening_action(item, it) == action)
}

// This and the next are inline because they run for each advisory on each item of its package.
inline fn stated_action(item: LogItem, it: Subject) -> Action? {
  history.may_state(item, it.names, it.found.component, it.copies)
}

// As `stated_action`, but a partial fix or a drop counts whatever words follow it, unless it's
// stated for another of the package's copies.
inline fn stated_or_opening_action(item: LogItem, it: Subject) -> Action? {
  if stated_action(item, it) is some(action) { return action }
  is_setback = item.opening is some(opening)
    and opening.action is :partial_fix | :drop
    and opening.advisories.any(id => it.names.has(id))
  if is_setback and not is_stated_for_a_copy(item, it) { item.opening?.action } else { none }
}

fn is_stated_for_a_copy(item: LogItem, it: Subject) -> Bool {
  it.copies.any(other => {
    other.component.package == it.found.component.package
      and history.may_state(item, it.names, other.component, it.copies) is not none
  })
}

// Its advisories are tested first because that's quick, and a log may have thousands of patches.
fn is_lost(patch: NamedPatch, it: Subject) -> Bool {
  patch.advisories.any(id => it.names.has(id))
    and naming.is_named_for(patch.name, it.names)
    and (patch.is_pattern or not is_published_folders_aside(patch.name, it.package.patches))
}

// The item drops the fix or a named patch, or ties a patch to the fix that isn't published.
fn loses_a_part(item: LogItem, it: Subject) -> Bool {
  if item.dropped.any(patch => naming.is_named_for(patch, it.names)) { return true }
  if item.reverted.any(patch => naming.is_named_for(patch, it.names)) { return true }
  match stated_or_opening_action(item, it) {
    some(:drop | :revert) => true
    some(_) => item.patches.any(patch => not is_published_folders_aside(patch, it.package.patches))
    none => false
  }
}
