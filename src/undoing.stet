// Finds the patches that undo a fix by reverting one of its own, as in "Add undo.patch, reverting
// a.patch". That item names no advisory, so the events only show that a.patch is dropped.
import ./history { Event, Notes }
import ./trail { Revert }
import ./wording { Action }

// No revert is read together with two patches, of which one has been a part of the fix.
pub spec fn is_left_alone(uploads: [Notes], events: [Event]) -> Bool {
  every notes in uploads {
    every patches in notes.reverted_together {
      every patch in patches { not trail.is_added(events, patch) }
    }
  }
}

// `events` are those of one advisory in one copy.
pub fn reverts_of(uploads: [Notes], events: [Event]) -> List<Revert> {
  claim if is_left_alone(uploads, events) { result.size == 0 }

  var reverts = List<Revert>()
  for position, notes in uploads {
    for patches in notes.reverted_together {
      if not patches.any(patch => was_added_by(position, patch, events)) { continue }
      for patch in patches {
        if was_added_by(position, patch, events) or is_in_a_fix(patch, uploads[position + 1..]) {
          continue
        }

        reverts.push(Revert { patch, upload: notes.upload })
      }
    }
  }

  reverts
}

fn was_added_by(position: Size, patch: Str, events: [Event]) -> Bool {
  events.any(it => it.position <= position and adds_to_fix(it.action) and it.patches.has(patch))
}

// Any advisory's fix counts, since "Revert a.patch and b.patch" may take away two that come back.
fn is_in_a_fix(patch: Str, uploads: [Notes]) -> Bool {
  uploads.any(notes => notes.items.any(item => {
    item.statement is some(stated) and adds_to_fix(stated.action) and item.patches.has(patch)
  }))
}

fn adds_to_fix(action: Action) -> Bool { action is :fix | :partial_fix | :completion }
