// Finds the reverts that name a patch in place of an advisory, as "Add undo.patch, reverting
// a.patch" does. The events show only that a.patch is gone, and not that undo.patch undoes it.
//
// It's asked about two kinds of fix. A logged fix is known by its events, so it has patches at some
// uploads and not at others, and the log's fixes may take an undoing patch for their own. A list is
// a decision's patches or the named ones, which have no place in the history.
import ./changelog { Upload }
import ./event { Event }
import ./history { Notes }
import ./inventory { Patch }
import ./patch_path { is_among, may_be_one_patch }
import ./patch_renames {
  is_ever_renamed, later_names, later_names_in, may_become, with_earlier_names,
}
import ./trail { Undoer }
import ./wording/reversals { Group }

// ## The logged fix

// No revert is read together with two patches, of which one may be a part of the fix.
pub spec fn is_left_alone(uploads: [Notes], events: [Event]) -> Bool {
  every notes in uploads {
    every group in notes.reverted_together {
      every patch in group.patches { not may_be_in_fix(patch, uploads, events) }
    }
  }
}

// It's one of the fix's patches, leading folders aside, or renames may have made it one.
spec fn may_be_in_fix(name: Str, uploads: [Notes], events: [Event]) -> Bool {
  is_added_nearly(name, events)
    or (is_ever_renamed(name, uploads) and any notes in uploads {
      any renaming in notes.renamings { is_added_nearly(renaming.to, events) }
    })
}

spec fn is_added_nearly(name: Str, events: [Event]) -> Bool {
  any event in events {
    event.effect is :adds(_, patches) and any patch in patches { may_be_one_patch(name, patch) }
  }
}

// Some upload reads a revert with a patch that the log gives for the fix, then or at any other
// time, and with a published one, which isn't the one that it plainly reverts and which no fix
// lists.
pub spec fn is_logged_fix_undone(uploads: [Notes], events: [Event], published: [Patch]) -> Bool {
  any position, notes in uploads {
    any group in notes.reverted_together {
      any name in group.patches {
        undoes_stated(name, group, uploads, events)
          and is_unclaimed(name, position, uploads, events, published)
      }
    }
  }
}

spec fn undoes_stated(name: Text, group: Group, uploads: [Notes], events: [Event]) -> Bool {
  not group.undone.has(name)
    and any other in group.patches { other != name and is_given_by_log(other, uploads, events) }
}

spec fn is_given_by_log(name: Str, uploads: [Notes], events: [Event]) -> Bool {
  any event in events {
    event.effect is :adds(_, patches)
      and not is_decided(event, uploads)
      and any patch in patches { may_be_one_patch(name, patch) }
  }
}

// It's published, and neither this fix so far nor any later one has its name or its published path.
spec fn is_unclaimed(
  name: Text,
  position: Int,
  uploads: [Notes],
  events: [Event],
  published: [Patch],
) -> Bool {
  any patch in published {
    may_be_one_patch(name, patch.name)
      and not is_claimed(name, position, uploads, events)
      and not is_claimed(patch.name, position, uploads, events)
  }
}

spec fn is_claimed(name: Str, position: Int, uploads: [Notes], events: [Event]) -> Bool {
  (any event in events { event.position <= position and event.adds(name) })
    or any later, notes in uploads {
      later > position and any item in notes.items {
        item.statement is some(stated)
          and stated.action.adds_to_fix()
          and item.fix_patches().has(name)
      }
    }
}

spec fn has_undoers(
  undoers: [Undoer],
  group: Group,
  position: Int,
  uploads: [Notes],
  events: [Event],
  published: [Patch],
) -> Bool {
  every name in group.patches {
    if undoes_stated(name, group, uploads, events)
        and is_unclaimed(name, position, uploads, events, published) {
      any undoer in undoers { undoer.patch == name }
    }
  }
}

// Returns the patches that revert one of the fix's own, under each name that they've had. `events`
// are those of one advisory in one copy.
pub fn undoers_of_logged_fix(
  uploads: [Notes],
  events: [Event],
  published: [Patch],
) -> List<Undoer> {
  claim if is_left_alone(uploads, events) { result.size == 0 }
  claim if is_logged_fix_undone(uploads, events, published) {
    any undoer in result {
      any patch in published { may_be_one_patch(undoer.patch, patch.name) }
    }
  }

  var undoers = List<Undoer>()
  fixes = events.filter(it => it.effect is :adds(_, _))
  if fixes.is_empty() or uploads.all(notes => notes.reverted_together.is_empty()) { return undoers }
  stated = with_earlier_names(stated_patches(uploads, fixes), uploads)
  prove every name: Text {
    if is_among(name, stated) { may_be_in_fix(name, uploads, events) }
  }

  prove every name: Text {
    if is_given_by_log(name, uploads, events) { is_among(name, stated) }
  }

  for position, notes in uploads {
    invariant if is_left_alone(uploads, events) { undoers.size == 0 }
    invariant every earlier in 0..position {
      every group in uploads[earlier].reverted_together {
        has_undoers(undoers, group, earlier, uploads, events, published)
      }
    }

    prove every earlier in 0..position {
      every name: Text {
        if is_unclaimed(name, earlier, uploads, events, published) {
          not is_in_a_fix(name, notes, uploads, published)
        }
      }
    }

    if not undoers.is_empty() {
      undoers.append(later_names_in(notes, position, undoers))
      undoers.retain(it => not is_in_a_fix(it.patch, notes, uploads, published))
    }

    if notes.reverted_together.is_empty() { continue }
    own = fixes.filter(it => it.position <= position).flat_map(it => it.added())
    prove every name: Text {
      if is_among(name, own) { is_added_nearly(name, events) }
    }

    prove every name in own { is_claimed(name, position, uploads, events) }
    suspects = notes.reverted_together.flat_map(group => undoers_in(group, own, stated))
    prove if is_left_alone(uploads, events) { suspects.size == 0 }
    prove every group in notes.reverted_together {
      every name in group.patches {
        if undoes_stated(name, group, uploads, events) {
          is_said_to_undo(name, group, stated) and suspects.has(name)
        }
      }
    }

    prove every name in suspects {
      if is_unclaimed(name, position, uploads, events, published) {
        not is_listed(name, own, uploads, published)
      }
    }

    found = suspects
      .filter(patch => not is_listed(patch, own, uploads, published))
      .map(patch => Undoer { patch, upload: notes.upload, position })
    prove every group in notes.reverted_together {
      has_undoers(found, group, position, uploads, events, published)
    }

    undoers.append(found + later_names_in(notes, position, found))
  }

  undoers
}

// Returns the patches that the log ever gives for the fix. A decision's are left out, since an
// earlier revert of those only overrules the decision.
fn stated_patches(uploads: [Notes], events: [Event]) -> List<Text> {
  claim every patch in result {
    any event in events { event.adds(patch) }
  }

  claim every event in events {
    if event.effect is :adds(_, patches) and not is_decided(event, uploads) {
      every patch in patches { result.has(patch) }
    }
  }

  events
    .filter(it => it.effect is :adds(_, _) and not is_decided(it, uploads))
    .flat_map(it => it.added())
}

fn is_decided(event: Event, uploads: [Notes]) -> Bool {
  uploads.get(event.position) is some(notes)
    and notes.items.any(item => item.statement is some(stated) and stated.is_decided)
}

// Any advisory's fix counts, since "Revert a.patch and b.patch" may take away two that come back.
fn is_in_a_fix(patch: Str, notes: Notes, uploads: [Notes], published: [Patch]) -> Bool {
  notes.items.any(item => {
    item.statement is some(stated)
      and stated.action.adds_to_fix()
      and is_listed(patch, item.fix_patches(), uploads, published)
  })
}

// A fix may list a patch with other folders than the revert gave. But undo/a.patch isn't the fix's
// a.patch if the package has both, or might have both after a rename.
fn is_listed(name: Str, fix: [Text], uploads: [Notes], published: [Patch]) -> Bool {
  claim every patch in published {
    if result and may_be_one_patch(name, patch.name) { fix.has(name) or fix.has(patch.name) }
  }

  if fix.has(name) { return true }
  is_among(name, fix)
    and published.all(it => fix.has(it.name) or not may_be_one_patch(name, it.name))
    and not uploads.any(notes => notes.renamings.any(it => may_be_one_patch(name, it.from)))
}

// Returns whether the fix had this patch by the upload at this position, leading folders aside.
pub fn was_added_by(position: Size, patch: Str, events: [Event]) -> Bool {
  events.any(it => it.position <= position and is_among(patch, it.added()))
}

// ## A list of patches

// Some upload reads a revert with one of these patches and with another, which isn't the one that
// it plainly reverts. That other is published, and isn't `excused`.
pub spec fn is_list_undone(
  patches: [Text],
  uploads: [Notes],
  published: [Patch],
  excused: [Text],
) -> Bool {
  any notes in uploads {
    any group in notes.reverted_together {
      any patch in published {
        group.patches.has(patch.name)
          and not group.undone.has(patch.name)
          and not excused.has(patch.name)
          and any other in patches { other != patch.name and group.patches.has(other) }
      }
    }
  }
}

spec fn has_undoers_of(patches: [Text], group: Group, undoers: [Undoer]) -> Bool {
  every patch in group.patches {
    if is_said_to_undo(patch, group, patches) {
      any it in undoers { it.patch == patch }
    }
  }
}

// Returns the patches that revert one of these, whichever upload says so, under each name that
// they've had since.
pub fn undoers_of_list(patches: [Text], uploads: [Notes]) -> List<Undoer> {
  claim if every notes in uploads { notes.reverted_together.size == 0 } { result.size == 0 }
  claim every notes in uploads {
    every group in notes.reverted_together { has_undoers_of(patches, group, result) }
  }

  var found = List<Undoer>()
  if uploads.all(notes => notes.reverted_together.is_empty()) { return found }
  names = with_earlier_names(patches, uploads)
  for position, notes in uploads {
    invariant every earlier in uploads[..position] {
      every group in earlier.reverted_together { has_undoers_of(names, group, found) }
    }

    for at, group in notes.reverted_together {
      invariant every earlier in notes.reverted_together[..at] {
        has_undoers_of(names, earlier, found)
      }

      suspects = undoers_in(group, own: [], stated: names)
      if suspects.is_empty() { continue }
      found.append(suspects.map(patch => Undoer { patch, upload: notes.upload, position }))
    }
  }

  found + later_names(found, uploads)
}

// ## What the two share

spec fn is_said_to_undo(patch: Text, group: Group, names: [Text]) -> Bool {
  not group.undone.has(patch)
    and any other in group.patches { other != patch and is_among(other, names) }
}

// Any patch that's read with one that the fix had by then, its `own`, is taken to revert it. With
// one that's only `stated` at some time, the wording may show that it's the other way round. It's
// inline because it runs for each advisory on each revert of its package.
inline fn undoers_in(group: Group, own: [Text], stated: [Text]) -> List<Text> {
  claim if result.size > 0 {
    any patch in group.patches { is_among(patch, own) or is_among(patch, stated) }
  }

  claim every patch in group.patches {
    if is_said_to_undo(patch, group, stated) { result.has(patch) }
  }

  // Most groups are about some other fix.
  if not group.patches.any(patch => is_among(patch, stated) or is_among(patch, own)) { return [] }

  in_fix = group.patches.filter(patch => is_among(patch, own))
  at_some_time = group.patches.filter(patch => is_among(patch, stated))
  group.patches.filter(patch => {
    in_fix.any(other => other != patch)
      or (at_some_time.any(other => other != patch) and not group.undone.has(patch))
  })
}

// ## Reverts that have a pattern

// No revert that has a pattern is read together with a patch that may be a part of the fix.
pub spec fn escapes_patterns(uploads: [Notes], events: [Event]) -> Bool {
  every notes in uploads {
    every item in notes.items {
      every reversal in item.reversals {
        not reversal.has_pattern
          or every patch in reversal.patches { not may_be_in_fix(patch, uploads, events) }
      }
    }
  }
}

// Returns an upload that reverts the fix, or one of its patches, with a pattern.
pub fn pattern_against_logged_fix(uploads: [Notes], events: [Event]) -> Upload? {
  claim if any event in events { event.effect is :reverts_fix(_, :pattern) } { result is not none }
  claim if escapes_patterns(uploads, events)
      and every event in events { event.effect is not :reverts_fix(_, :pattern) } {
    result is none
  }

  if events.first_where(it => it.effect is :reverts_fix(_, :pattern)) is some(event) {
    return event.upload
  }

  if not events.any(it => it.effect is :adds(_, _)) { return none }
  first_pattern(uploads, (position, patch) => was_added_by(position, patch, events))
    else pattern_against_list(stated_patches(uploads, events), uploads)
}

// Returns an upload that reverts one of these patches with a pattern.
pub fn pattern_against_list(patches: [Text], uploads: [Notes]) -> Upload? {
  claim if result is not none {
    any notes in uploads {
      any item in notes.items {
        any reversal in item.reversals {
          reversal.has_pattern
            and any name in reversal.patches { may_become(name, patches, uploads) }
        }
      }
    }
  }

  names = with_earlier_names(patches, uploads)
  first_pattern(uploads, (_, patch) => is_among(patch, names))
}

// `is_in_fix` is given an upload's position, and a patch that's read with a revert there.
fn first_pattern(uploads: [Notes], is_in_fix: fn(Size, Str) -> Bool) -> Upload? {
  for position, notes in uploads {
    for item in notes.items {
      if item.reversals.any(
        it => it.has_pattern and it.patches.any(patch => is_in_fix(position, patch))
      ) {
        return notes.upload
      }
    }
  }

  none
}
