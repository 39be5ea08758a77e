// Takes the patches that are named for an advisory as a copy's fix, where nothing says which are.
import ./history { Event, Notes }
import ./inventory { Match }
import ./naming
import ./subject { Subject }
import ./undoing
import ./verdict
import ./wording { Action, Item }

// Returns those patches, or none if they don't close the copy. `uploads` are its history.
pub fn fix_of(it: Subject, uploads: [Notes]) -> List<Text>? {
  named = it.index.patches_for(it.found.component.package, it.package, it.names)
  if named.is_empty() or not verdict.has_every_commit(named, it.found) { return none }
  fix = named.map(patch => "{patch.name}")
  if may_be_for_another(it, uploads) { return none }

  events = history.events_for(uploads, it.names, it.found.component, it.copies)
  is_stated = events.any(event => undoing.adds_to_fix(event.action))
  if is_stated or has_setback(it, uploads, events) or is_undone(fix, it, uploads) {
    none
  } else {
    fix
  }
}

// A name doesn't say which of a package's copies its patch is for, so no other may need it.
fn may_be_for_another(it: Subject, uploads: [Notes]) -> Bool {
  neighbors = it.copies.filter(other => other.component.package == it.found.component.package)
  if neighbors.size > 1 and neighbors.count(other => not is_cleared(other, it)) > 1 { return true }
  uploads.any(notes => notes.items.any(item => gives_to_another(item, it)))
}

fn is_cleared(other: Match, it: Subject) -> Bool {
  verdict.judge(other, it.copies, it.names, it.logs.history, it.package.patches) is :outside_ranges
}

fn gives_to_another(item: Item, it: Subject) -> Bool {
  item.statement is some(stated)
    and stated.advisories.any(id => it.names.has(id))
    and undoing.adds_to_fix(stated.action)
    and stated_in(item, it) is none
    and (item.patches.is_empty() or item.patches.any(patch => naming.is_named_for(patch, it.names)))
}

// Returns whether the log shows that a part of the fix is lacking. Only a later "Fix" overcomes
// that, or a completion if the fix was just partial.
fn has_setback(it: Subject, uploads: [Notes], events: [Event]) -> Bool {
  since = uploads.find_last_where(notes => states(notes, :fix, it)) else 0
  if events.any(event => event.position >= since and event.action is :revert | :possible_revert) {
    return true
  }

  var is_partial = false
  for notes in uploads[since..] {
    if notes.items.any(item => loses_a_part(item, it)) { return true }
    if states(notes, :partial_fix, it) { is_partial = true }
    if states(notes, :completion, it) { is_partial = false }
  }

  is_partial
}

fn states(notes: Notes, action: Action, it: Subject) -> Bool {
  notes.items.any(item => stated_in(item, it) == action)
}

fn stated_in(item: Item, it: Subject) -> Action? {
  history.may_state(item, it.names, it.found.component, it.copies)
}

// The item drops the fix or a named patch, or ties a patch to the fix that isn't published.
fn loses_a_part(item: Item, it: Subject) -> Bool {
  if item.removed.any(patch => naming.is_named_for(patch, it.names)) { return true }
  match stated_in(item, it) {
    some(:drop | :revert) => true
    some(_) => item.patches.any(patch => not is_published(patch, it))
    none => item.mentions.any(id => it.names.has(id))
      and item.patches.any(
        patch => naming.is_named_for(patch, it.names) and not is_published(patch, it)
      )
  }
}

// A published patch undoes the fix if its name says so, or if the log has ever said so.
fn is_undone(fix: [Text], it: Subject, uploads: [Notes]) -> Bool {
  fix.any(patch => wording.names_revert(patch))
    or undoing.reverting(fix, uploads)
      .any(revert => verdict.may_be_in_force(revert, it.package.patches))
    or verdict.published_revert(it.found, it.copies, it.names, uploads, it.package.patches)
      is not none
}

fn is_published(patch: Str, it: Subject) -> Bool {
  verdict.may_be_published(patch, it.package.patches)
}
