// Answers which published patch undoes a fix. The log can say so in three ways:
// - A revert names the advisory and the patch. trail.stet finds those.
// - A revert names one of the fix's patches and the patch. patch_reverts.stet finds those.
// - A revert of either kind has a pattern, which any published patch could fit.
//
// A patch counts under each name that the log goes on to give it, and with more or fewer leading
// folders. What differs is whose fix it is:
// - The logged fix, which takes in a "fixed" decision, may list the patch as its own.
// - A fix by name lists nothing, so any patch that reverts a named one counts. So does one whose
//   own name says that it's a revert.
// - A decision excuses just the patches that it lists.
import ./changelog { Upload }
import ./decision { Decision }
import ./event { Event }
import ./exposure { events_of }
import ./history { Notes }
import ./inventory { Match, Patch, is_published_folders_aside }
import ./patch_path { may_be_one_patch }
import ./patch_renames { later_names }
import ./patch_reverts
import ./trail { Trail, Undoer }
import ./wording/patch_words { names_revert }

pub type Undoing = by_patch(Undoer) | by_pattern(Upload)

// The published patches that the log says undo its fix.
pub data Undoers {
  of_advisory: Undoer?,    // the first that reverts the advisory, unless the fix lists it
  of_patch: Undoer?,       // failing that, the first that reverts one of the fix's patches
  is_any_published: Bool,  // even one that the fix lists, which still undoes upstream's fix
}

// A revert takes away every patch of the fix, so one that stands was listed by a later fix.
pub spec fn has_unlisted_undoer(events: [Event], published: [Patch]) -> Bool {
  any at, event in events {
    event.effect is :reverts_fix(_, :patches(patches)) and any name in patches {
      trail.undoes(events, at, name) and any patch in published {
        may_be_one_patch(name, patch.name) and not trail.is_standing(events, patch.name)
      }
    }
  }
}

// Each of these that's published is a standing patch of the fix, listed since it got this name.
pub spec fn are_listed_since(renamed: [Undoer], events: [Event], published: [Patch]) -> Bool {
  every it in renamed {
    every patch in published {
      if may_be_one_patch(it.patch, patch.name) {
        trail.is_standing(events, patch.name)
          and any event in events { event.position >= it.position and event.adds(patch.name) }
      }
    }
  }
}

pub spec fn are_unpublished(undoers: [Undoer], published: [Patch]) -> Bool {
  every it in undoers {
    every patch in published { not may_be_one_patch(it.patch, patch.name) }
  }
}

// ## The logged fix

// `followed` is the trail of `events`, which are those of one advisory in one copy.
pub fn published_undoers(
  followed: Trail,
  events: [Event],
  uploads: [Notes],
  published: [Patch],
) -> Undoers {
  spec new_names = later_names(followed.undoers, uploads)
  spec of_patches = patch_reverts.undoers_of_logged_fix(uploads, events, published)
  claim (result.of_advisory is none)
    == ((every it in followed.undoers { not is_unlisted(it, followed, published) })
      and every it in new_names {
        not is_unlisted_since_rename(it, followed, events, published)
      })

  claim if result.of_advisory is none {
    (result.of_patch is none) == are_unpublished(of_patches, published)
  }

  claim result.is_any_published
    == not (are_unpublished(followed.undoers, published)
      and are_unpublished(new_names, published)
      and are_unpublished(of_patches, published))

  named = published_among(followed.undoers, published)
  renamed = published_among(later_names(followed.undoers, uploads), published)
  of_advisory = named.first_where(it => is_unlisted(it, followed, published))
    else renamed.first_where(it => is_unlisted_since_rename(it, followed, events, published))
  if of_advisory is not none {
    return Undoers { of_advisory, of_patch: none, is_any_published: true }
  }

  indirect =
    published_among(patch_reverts.undoers_of_logged_fix(uploads, events, published), published)
  Undoers {
    of_advisory: none,
    of_patch: indirect.first(),
    is_any_published: not (named.is_empty() and renamed.is_empty() and indirect.is_empty()),
  }
}

fn published_among(undoers: [Undoer], published: [Patch]) -> List<Undoer> {
  undoers.filter(it => is_published_folders_aside(it.patch, published))
}

fn is_unlisted(undoer: Undoer, followed: Trail, published: [Patch]) -> Bool {
  published.any(
    patch => may_be_one_patch(undoer.patch, patch.name) and not followed.has_patch(patch.name)
  )
}

// A fix has to list the patch under its new name, and not before it had that, since the rename may
// have replaced one of the fix's own.
fn is_unlisted_since_rename(
  undoer: Undoer,
  followed: Trail,
  events: [Event],
  published: [Patch],
) -> Bool {
  published.any(patch => {
    may_be_one_patch(undoer.patch, patch.name)
      and not (followed.has_patch(patch.name)
        and events.any(it => it.position >= undoer.position and it.added().has(patch.name)))
  })
}

// Returns what undoes the logged fix, whatever else the copy's verdict rests on. `found` is one of
// the advisory's `copies`, and `names` are the advisory's.
pub fn of_logged_fix(
  found: Match,
  copies: [Match],
  names: [Text],
  uploads: [Notes],
  published: [Patch],
) -> Undoing? {
  // It misses none of the patches that keep `verdict.judge` from closing a copy.
  spec happened = events_of(found, copies, names, uploads)
  claim if result is none {
    not has_unlisted_undoer(happened, published)
      and are_listed_since(
        later_names(trail.follow(happened).undoers, uploads),
        happened,
        published,
      )
      and are_unpublished(
        patch_reverts.undoers_of_logged_fix(uploads, happened, published),
        published,
      )
  }

  claim if result is none and published.size > 0 {
    every event in happened { event.effect is not :reverts_fix(_, :pattern) }
  }

  claim if published.size == 0 { result is none }
  claim if (every event in happened { event.effect is not :adds(_, _) | :reverts_fix(_, _) }) {
    result is none
  }

  if published.is_empty() { return none }
  events = events_of(found, copies, names, uploads)
  undoers = published_undoers(trail.follow(events), events, uploads, published)
  if (undoers.of_advisory else undoers.of_patch) is some(undoer) { return :by_patch(undoer) }
  :by_pattern(try patch_reverts.pattern_against_logged_fix(uploads, events))
}

// ## A fix by name, and a decision's patches

// Names stand in for the logged fix, so whatever undoes that undoes them too. A pattern in a revert
// of a named patch doesn't count here, though that revert is a setback.
pub fn is_named_fix_undone(
  fix: [Text],
  found: Match,
  copies: [Match],
  names: [Text],
  uploads: [Notes],
  published: [Patch],
) -> Bool {
  claim if patch_reverts.is_list_undone(fix, uploads, published, []) { result }

  fix.any(patch => names_revert(patch))
    or undoer_of_list(fix, uploads, published, excused: []) is not none
    or of_logged_fix(found, copies, names, uploads, published) is not none
}

// Returns what undoes one of the decision's own patches. A pattern doesn't overrule "fixed", just
// as it wouldn't a later "Fix".
pub fn of_decision(decided: Decision, uploads: [Notes], published: [Patch]) -> Undoing? {
  spec own = decided.patch_names()
  claim if patch_reverts.is_list_undone(own, uploads, published, own) { result is not none }
  claim if result is some(:by_pattern(_)) { decided.verdict is not :fixed }

  // There's none if it lists no patch, or lists all that are published.
  claim if result is not none {
    own.size > 0 and any patch in published { not own.has(patch.name) }
  }

  listed = decided.patch_names()
  if listed.is_empty() { return none }
  if undoer_of_list(listed, uploads, published, excused: listed) is some(undoer) {
    return :by_patch(undoer)
  }

  if decided.verdict is :fixed or published.all(it => listed.has(it.name)) { return none }
  :by_pattern(try patch_reverts.pattern_against_list(listed, uploads))
}

// Returns a published patch that reverts one of these, and that isn't `excused`.
fn undoer_of_list(
  patches: [Text],
  uploads: [Notes],
  published: [Patch],
  excused: [Text],
) -> Undoer? {
  undoers = patch_reverts.undoers_of_list(patches, uploads)
  undoers.first_where(undoer => {
    published.any(it => may_be_one_patch(undoer.patch, it.name) and not excused.has(it.name))
  })
}
