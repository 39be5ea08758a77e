// Follows patches through the renames in a change log, to their later names or their earlier ones.
import ./event { Event }
import ./history { Notes }
import ./patch_path { is_among, may_be_one_patch }
import ./trail { Undoer }
import ./wording/renamings { Renaming }

// No patch that a revert names is ever renamed.
pub spec fn keeps_names(uploads: [Notes], events: [Event]) -> Bool {
  every event in events {
    if event.effect is :reverts_fix(_, :patches(patches)) {
      every patch in patches { not is_ever_renamed(patch, uploads) }
    }
  }
}

pub spec fn is_ever_renamed(patch: Str, uploads: [Notes]) -> Bool {
  any notes in uploads {
    any renaming in notes.renamings { may_be_one_patch(patch, renaming.from) }
  }
}

// It's one of these patches, leading folders aside, or renames may have made it one.
pub spec fn may_become(name: Str, patches: [Text], uploads: [Notes]) -> Bool {
  is_among(name, patches) or (is_ever_renamed(name, uploads) and renames_to_any(patches, uploads))
}

spec fn is_old_name(name: Str, uploads: [Notes]) -> Bool {
  any notes in uploads {
    any renaming in notes.renamings { renaming.from == name }
  }
}

spec fn renames_to_any(patches: [Text], uploads: [Notes]) -> Bool {
  any notes in uploads {
    any renaming in notes.renamings { is_among(renaming.to, patches) }
  }
}

// Returns these patches, and each name that the log has renamed to one of them.
pub fn with_earlier_names(patches: [Text], uploads: [Notes]) -> List<Text> {
  claim every patch in patches { result.has(patch) }
  claim every name in result {
    patches.has(name) or (is_old_name(name, uploads) and renames_to_any(patches, uploads))
  }

  var names = copy patches
  for notes in reverse uploads {
    while notes.renamings.first_where(it => is_among(it.to, names) and not names.has(it.from))
        is some(renaming) {
      names.push(renaming.from)
    }
  }

  names
}

// Returns these patches under each name that the log goes on to give them.
pub fn later_names(undoers: [Undoer], uploads: [Notes]) -> List<Undoer> {
  // No rename is missed, whether it's of a first name or of one that was found here.
  claim every position, notes in uploads {
    are_followed(undoers, notes, position, result) and are_followed(result, notes, position, result)
  }

  claim if every it in undoers { not is_ever_renamed(it.patch, uploads) } { result.size == 0 }

  var found = List<Undoer>()
  if undoers.is_empty() { return found }
  for position, notes in uploads {
    if notes.renamings.is_empty() { continue }
    found.append(later_names_in(notes, position, undoers) + later_names_in(notes, position, found))
  }

  found
}

spec fn are_followed(undoers: [Undoer], notes: Notes, position: Size, found: [Undoer]) -> Bool {
  every undoer in undoers { is_followed(undoer, notes.renamings, position, found) }
}

spec fn is_followed(
  undoer: Undoer,
  renamings: [Renaming],
  position: Size,
  found: [Undoer],
) -> Bool {
  every renaming in renamings {
    if is_renamed(undoer, renaming, position) {
      any it in found { it.patch == renaming.to and it.position == position }
    }
  }
}

spec fn renames_any(notes: Notes, position: Size, undoers: [Undoer]) -> Bool {
  any undoer in undoers {
    any renaming in notes.renamings { is_renamed(undoer, renaming, position) }
  }
}

// Follows the renames of one upload, in whatever order they're written.
pub fn later_names_in(notes: Notes, position: Size, undoers: [Undoer]) -> List<Undoer> {
  claim are_followed(undoers, notes, position, result)
  claim are_followed(result, notes, position, result)
  claim every it in result { it.position == position }
  claim if result.size > 0 { renames_any(notes, position, undoers) }

  var found = List<Undoer>()
  var pending =
    undoers.filter(undoer => notes.renamings.any(it => is_renamed(undoer, it, position)))
  while pending.pop() is some(undoer) {
    invariant if found.size == 0 {
      every it in pending { undoers.has(it) }
    } else {
      renames_any(notes, position, undoers)
    }

    for at, renaming in notes.renamings {
      invariant every it in undoers {
        it == undoer or pending.has(it) or is_followed(it, notes.renamings, position, found)
      }

      invariant every it in found {
        it == undoer or pending.has(it) or is_followed(it, notes.renamings, position, found)
      }

      invariant is_followed(undoer, notes.renamings[..at], position, found)
      invariant every it in found { it.position == position }

      if is_renamed(undoer, renaming, position) and not found.any(it => it.patch == renaming.to) {
        next = Undoer { ..undoer, patch: renaming.to, position }
        found.push(next)
        pending.push(next)
      }
    }
  }

  found
}

fn is_renamed(undoer: Undoer, renaming: Renaming, position: Size) -> Bool {
  undoer.position <= position and may_be_one_patch(undoer.patch, renaming.from)
}
