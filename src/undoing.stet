// Finds the patches that undo a fix though no event says so. One may revert a patch of the fix, as
// in "Add undo.patch, reverting a.patch", where the events only show that a.patch is dropped. Or it
// may be a revert's patch under a new name.
import ./event { Event }
import ./history { Notes }
import ./inventory { Patch }
import ./patch_path { may_be_one_patch }
import ./trail { Revert }
import ./wording/renamings { Renaming }
import ./wording/reversals { Group, Reversal }
import ./wording/statements { Action }

// No revert is read together with two patches, of which one may be a part of the fix.
pub spec fn is_left_alone(uploads: [Notes], events: [Event]) -> Bool {
  every notes in uploads {
    every group in notes.reverted_together {
      every patch in group.patches { not may_be_in_fix(patch, uploads, events) }
    }
  }
}

// It's one of the fix's patches, leading folders aside, or renames may have made it one.
spec fn may_be_in_fix(name: Str, uploads: [Notes], events: [Event]) -> Bool {
  is_added_nearly(name, events)
    or (is_ever_renamed(name, uploads) and any notes in uploads {
      any renaming in notes.renamings { is_added_nearly(renaming.to, events) }
    })
}

spec fn is_added_nearly(name: Str, events: [Event]) -> Bool {
  any event in events {
    event.effect is :adds(_, patches) and any patch in patches { may_be_one_patch(name, patch) }
  }
}

// No patch that a revert names is ever renamed.
pub spec fn keeps_names(uploads: [Notes], events: [Event]) -> Bool {
  every event in events {
    if event.effect is :reverts_fix(_, :patches(patches)) {
      every patch in patches { not is_ever_renamed(patch, uploads) }
    }
  }
}

spec fn is_ever_renamed(patch: Str, uploads: [Notes]) -> Bool {
  any notes in uploads {
    any renaming in notes.renamings { may_be_one_patch(patch, renaming.from) }
  }
}

// Some upload reads a revert with a patch that the log gives for the fix, then or at any other
// time, and with a published one, which isn't the one that it plainly reverts and which no fix
// lists.
pub spec fn is_fix_undone(uploads: [Notes], events: [Event], published: [Patch]) -> Bool {
  any position, notes in uploads {
    any group in notes.reverted_together {
      any name in group.patches {
        undoes_stated(name, group, uploads, events)
          and is_unclaimed(name, position, uploads, events, published)
      }
    }
  }
}

spec fn undoes_stated(name: Text, group: Group, uploads: [Notes], events: [Event]) -> Bool {
  not group.undone.has(name)
    and any other in group.patches { other != name and is_stated(other, uploads, events) }
}

spec fn is_stated(name: Str, uploads: [Notes], events: [Event]) -> Bool {
  any event in events {
    event.effect is :adds(_, patches)
      and not is_decided(event, uploads)
      and any patch in patches { may_be_one_patch(name, patch) }
  }
}

// It's published, and neither this fix so far nor any later one has its name or its published path.
spec fn is_unclaimed(
  name: Text,
  position: Int,
  uploads: [Notes],
  events: [Event],
  published: [Patch],
) -> Bool {
  any patch in published {
    may_be_one_patch(name, patch.name)
      and not is_claimed(name, position, uploads, events)
      and not is_claimed(patch.name, position, uploads, events)
  }
}

spec fn is_claimed(name: Str, position: Int, uploads: [Notes], events: [Event]) -> Bool {
  (any event in events { event.position <= position and event.adds(name) })
    or any later, notes in uploads {
      later > position and any item in notes.items {
        item.statement is some(stated)
          and adds_to_fix(stated.action)
          and item.fix_patches().has(name)
      }
    }
}

spec fn has_undoers(
  reverts: [Revert],
  group: Group,
  position: Int,
  uploads: [Notes],
  events: [Event],
  published: [Patch],
) -> Bool {
  every name in group.patches {
    if undoes_stated(name, group, uploads, events)
        and is_unclaimed(name, position, uploads, events, published) {
      any revert in reverts { revert.patch == name }
    }
  }
}

fn is_decided(event: Event, uploads: [Notes]) -> Bool {
  uploads.get(event.position) is some(notes)
    and notes.items.any(item => item.statement is some(stated) and stated.is_decided)
}

// Returns the patches that revert one of the fix's own, under each name that they've had. `events`
// are those of one advisory in one copy.
pub fn reverts_of(uploads: [Notes], events: [Event], published: [Patch]) -> List<Revert> {
  claim if is_left_alone(uploads, events) { result.size == 0 }
  claim if is_fix_undone(uploads, events, published) {
    any revert in result {
      any patch in published {
        revert.patch is some(name) and may_be_one_patch(name, patch.name)
      }
    }
  }

  var reverts = List<Revert>()
  fixes = events.filter(it => it.effect is :adds(_, _))
  if fixes.is_empty() or uploads.all(notes => notes.reverted_together.is_empty()) { return reverts }
  stated = with_earlier_names(stated_patches(uploads, fixes), uploads)
  prove every name: Text {
    if is_among(name, stated) { may_be_in_fix(name, uploads, events) }
  }

  prove every name: Text {
    if is_stated(name, uploads, events) { is_among(name, stated) }
  }

  for position, notes in uploads {
    invariant if is_left_alone(uploads, events) { reverts.size == 0 }
    invariant every earlier in 0..position {
      every group in uploads[earlier].reverted_together {
        has_undoers(reverts, group, earlier, uploads, events, published)
      }
    }

    prove every earlier in 0..position {
      every name: Text {
        if is_unclaimed(name, earlier, uploads, events, published) {
          not is_in_a_fix(name, notes, uploads, published)
        }
      }
    }

    if not reverts.is_empty() {
      reverts.append(renamed_by(notes, position, reverts))
      reverts.retain(
        it => not (it.patch is some(patch) and is_in_a_fix(patch, notes, uploads, published))
      )
    }

    if notes.reverted_together.is_empty() { continue }
    own = fixes.filter(it => it.position <= position).flat_map(it => it.added())
    prove every name: Text {
      if is_among(name, own) { is_added_nearly(name, events) }
    }

    prove every name in own { is_claimed(name, position, uploads, events) }
    undoers = notes.reverted_together.flat_map(group => undoers_in(group, own, stated))
    prove if is_left_alone(uploads, events) { undoers.size == 0 }
    prove every group in notes.reverted_together {
      every name in group.patches {
        if undoes_stated(name, group, uploads, events) {
          undoes_any(name, group, stated) and undoers.has(name)
        }
      }
    }

    prove every name in undoers {
      if is_unclaimed(name, position, uploads, events, published) {
        not is_listed(name, own, uploads, published)
      }
    }

    found = undoers
      .filter(patch => not is_listed(patch, own, uploads, published))
      .map(patch => Revert { patch, upload: notes.upload, position })
    prove every group in notes.reverted_together {
      has_undoers(found, group, position, uploads, events, published)
    }

    reverts.append(found + renamed_by(notes, position, found))
  }

  reverts
}

// Any patch that's read with one of the fix's `own` is taken to revert it. If the fix is still to
// come, the wording may show that it's the other way round.
fn undoers_in(group: Group, own: [Text], stated: [Text]) -> List<Text> {
  claim if result.size > 0 {
    any patch in group.patches { is_among(patch, own) or is_among(patch, stated) }
  }

  claim every patch in group.patches {
    if undoes_any(patch, group, stated) { result.has(patch) }
  }

  in_fix = group.patches.filter(patch => is_among(patch, own))
  to_come = group.patches.filter(patch => is_among(patch, stated))
  group.patches.filter(patch => {
    in_fix.any(other => other != patch)
      or (to_come.any(other => other != patch) and not group.undone.has(patch))
  })
}

// Returns the patches that the log ever gives for the fix. A decision's are left out, since an
// earlier revert of those only overrules the decision.
fn stated_patches(uploads: [Notes], events: [Event]) -> List<Text> {
  claim every patch in result {
    any event in events { event.adds(patch) }
  }

  claim every event in events {
    if event.effect is :adds(_, patches) and not is_decided(event, uploads) {
      every patch in patches { result.has(patch) }
    }
  }

  events
    .filter(it => it.effect is :adds(_, _) and not is_decided(it, uploads))
    .flat_map(it => it.added())
}

// A fix may list a patch with other folders than the revert gave. But undo/a.patch isn't the fix's
// a.patch if the package has both, or might have both after a rename.
fn is_listed(name: Str, fix: [Text], uploads: [Notes], published: [Patch]) -> Bool {
  claim every patch in published {
    if result and may_be_one_patch(name, patch.name) { fix.has(name) or fix.has(patch.name) }
  }

  if fix.has(name) { return true }
  is_among(name, fix)
    and published.all(it => fix.has(it.name) or not may_be_one_patch(name, it.name))
    and not uploads.any(notes => notes.renamings.any(it => may_be_one_patch(name, it.from)))
}

// No revert that has a pattern is read together with a patch that may be a part of the fix.
pub spec fn escapes_patterns(uploads: [Notes], events: [Event]) -> Bool {
  every notes in uploads {
    every item in notes.items {
      every reversal in item.reversals {
        not reversal.has_pattern
          or every patch in reversal.patches { not may_be_in_fix(patch, uploads, events) }
      }
    }
  }
}

// Returns a revert of the fix, or of one of its patches, that has a pattern.
pub fn reverted_by_pattern(uploads: [Notes], events: [Event]) -> Revert? {
  claim if any event in events { event.effect is :reverts_fix(_, :pattern) } { result is not none }
  claim if escapes_patterns(uploads, events)
      and every event in events { event.effect is not :reverts_fix(_, :pattern) } {
    result is none
  }

  if events.first_where(it => it.effect is :reverts_fix(_, :pattern)) is some(event) {
    return Revert { patch: none, upload: event.upload, position: event.position }
  }

  if not events.any(it => it.effect is :adds(_, _)) { return none }
  for position, notes in uploads {
    for item in notes.items {
      if item.reversals.any(it => it.has_pattern and names_part_of_fix(it, position, events)) {
        return Revert { patch: none, upload: notes.upload, position }
      }
    }
  }

  reverting_by_pattern(stated_patches(uploads, events), uploads)
}

pub fn names_part_of_fix(reversal: Reversal, position: Size, events: [Event]) -> Bool {
  reversal.patches.any(patch => was_added_by(position, patch, events))
}

// Some upload reads a revert with one of these patches and with another, which isn't the one that
// it plainly reverts. That other is published, and isn't `excused`.
pub spec fn is_any_undone(
  patches: [Text],
  uploads: [Notes],
  published: [Patch],
  excused: [Text],
) -> Bool {
  any notes in uploads {
    any group in notes.reverted_together {
      any patch in published {
        group.patches.has(patch.name)
          and not group.undone.has(patch.name)
          and not excused.has(patch.name)
          and any other in patches { other != patch.name and group.patches.has(other) }
      }
    }
  }
}

// Returns the patches that revert one of these, whichever upload says so, under each name that
// they've had since.
pub fn reverting(patches: [Text], uploads: [Notes]) -> List<Revert> {
  claim if every notes in uploads { notes.reverted_together.size == 0 } { result.size == 0 }
  claim every notes in uploads {
    every group in notes.reverted_together {
      every patch in group.patches {
        if undoes_any(patch, group, patches) {
          any revert in result { revert.patch == patch }
        }
      }
    }
  }

  var found = List<Revert>()
  if uploads.all(notes => notes.reverted_together.is_empty()) { return found }
  names = with_earlier_names(patches, uploads)
  for position, notes in uploads {
    for group in notes.reverted_together {
      for patch in group.patches {
        if undoes_any(patch, group, names) {
          found.push(Revert { patch, upload: notes.upload, position })
        }
      }
    }
  }

  found + renamed(found, uploads)
}

fn undoes_any(patch: Text, group: Group, names: [Text]) -> Bool {
  group.patches.any(other => other != patch and is_among(other, names))
    and not group.undone.has(patch)
}

// It's one of these patches, leading folders aside, or renames may have made it one.
pub spec fn may_become(name: Str, patches: [Text], uploads: [Notes]) -> Bool {
  is_among(name, patches) or (is_ever_renamed(name, uploads) and renames_to_any(patches, uploads))
}

spec fn is_old_name(name: Str, uploads: [Notes]) -> Bool {
  any notes in uploads {
    any renaming in notes.renamings { renaming.from == name }
  }
}

spec fn renames_to_any(patches: [Text], uploads: [Notes]) -> Bool {
  any notes in uploads {
    any renaming in notes.renamings { is_among(renaming.to, patches) }
  }
}

fn with_earlier_names(patches: [Text], uploads: [Notes]) -> List<Text> {
  claim every patch in patches { result.has(patch) }
  claim every name in result {
    patches.has(name) or (is_old_name(name, uploads) and renames_to_any(patches, uploads))
  }

  var names = copy patches
  for notes in reverse uploads {
    while notes.renamings.first_where(it => is_among(it.to, names) and not names.has(it.from))
        is some(renaming) {
      names.push(renaming.from)
    }
  }

  names
}

// Returns a revert that has a pattern, and is read together with one of these patches.
pub fn reverting_by_pattern(patches: [Text], uploads: [Notes]) -> Revert? {
  claim if result is not none {
    any notes in uploads {
      any item in notes.items {
        any reversal in item.reversals {
          reversal.has_pattern
            and any name in reversal.patches { may_become(name, patches, uploads) }
        }
      }
    }
  }

  names = with_earlier_names(patches, uploads)
  for position, notes in uploads {
    for item in notes.items {
      if item.reversals.any(
        it => it.has_pattern and it.patches.any(name => is_among(name, names))
      ) {
        return Revert { patch: none, upload: notes.upload, position }
      }
    }
  }

  none
}

pub fn is_among(patch: Str, names: [Text]) -> Bool {
  names.any(name => may_be_one_patch(patch, name))
}

// Returns these reverts under each name that the log goes on to give their patches.
pub fn renamed(reverts: [Revert], uploads: [Notes]) -> List<Revert> {
  // No rename is missed, whether it's of a first name or of one that was found here.
  claim every position, notes in uploads {
    are_followed(reverts, notes, position, result) and are_followed(result, notes, position, result)
  }

  claim if every it in reverts {
    not (it.patch is some(patch) and is_ever_renamed(patch, uploads))
  } {
    result.size == 0
  }

  var found = List<Revert>()
  if reverts.is_empty() { return found }
  for position, notes in uploads {
    if notes.renamings.is_empty() { continue }
    found.append(renamed_by(notes, position, reverts) + renamed_by(notes, position, found))
  }

  found
}

spec fn are_followed(reverts: [Revert], notes: Notes, position: Size, found: [Revert]) -> Bool {
  every revert in reverts { is_followed(revert, notes.renamings, position, found) }
}

spec fn is_followed(
  revert: Revert,
  renamings: [Renaming],
  position: Size,
  found: [Revert],
) -> Bool {
  every renaming in renamings {
    if is_renamed(revert, renaming, position) {
      any it in found { it.patch == renaming.to and it.position == position }
    }
  }
}

spec fn renames_any(notes: Notes, position: Size, reverts: [Revert]) -> Bool {
  any revert in reverts {
    any renaming in notes.renamings { is_renamed(revert, renaming, position) }
  }
}

// Follows the renames of one upload, in whatever order they're written.
fn renamed_by(notes: Notes, position: Size, reverts: [Revert]) -> List<Revert> {
  claim are_followed(reverts, notes, position, result)
  claim are_followed(result, notes, position, result)
  claim every it in result { it.position == position }
  claim if result.size > 0 { renames_any(notes, position, reverts) }

  var found = List<Revert>()
  var pending =
    reverts.filter(revert => notes.renamings.any(it => is_renamed(revert, it, position)))
  while pending.pop() is some(revert) {
    invariant if found.size == 0 {
      every it in pending { reverts.has(it) }
    } else {
      renames_any(notes, position, reverts)
    }

    for at, renaming in notes.renamings {
      invariant every it in reverts {
        it == revert or pending.has(it) or is_followed(it, notes.renamings, position, found)
      }

      invariant every it in found {
        it == revert or pending.has(it) or is_followed(it, notes.renamings, position, found)
      }

      invariant is_followed(revert, notes.renamings[..at], position, found)

      if is_renamed(revert, renaming, position) and not found.any(it => it.patch == renaming.to) {
        next = Revert { ..revert, patch: renaming.to, position }
        found.push(next)
        pending.push(next)
      }
    }
  }

  found
}

fn is_renamed(revert: Revert, renaming: Renaming, position: Size) -> Bool {
  revert.position <= position
    and revert.patch is some(name)
    and may_be_one_patch(name, renaming.from)
}

fn was_added_by(position: Size, patch: Str, events: [Event]) -> Bool {
  events.any(it => it.position <= position and is_among(patch, it.added()))
}

pub fn is_added_since(position: Size, patch: Str, events: [Event]) -> Bool {
  events.any(it => it.position >= position and it.added().has(patch))
}

// Any advisory's fix counts, since "Revert a.patch and b.patch" may take away two that come back.
fn is_in_a_fix(patch: Str, notes: Notes, uploads: [Notes], published: [Patch]) -> Bool {
  notes.items.any(item => {
    item.statement is some(stated)
      and adds_to_fix(stated.action)
      and is_listed(patch, item.fix_patches(), uploads, published)
  })
}

pub fn adds_to_fix(action: Action) -> Bool { action is :fix | :partial_fix | :completion }
