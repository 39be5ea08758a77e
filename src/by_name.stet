// Takes the patches that are named for an advisory as a copy's fix, where nothing says which are.
import ./history { Notes }
import ./naming
import ./subject { Subject }
import ./verdict
import ./wording

// Returns those patches, or none if they don't close the copy. `uploads` are its history.
pub fn fix_of(it: Subject, uploads: [Notes]) -> List<Text>? {
  named = it.index.patches_for(it.found.component.package, it.package, it.names)
  if named.is_empty() or not verdict.has_every_commit(named, it.found) { return none }
  fix = named.map(patch => "{patch.name}")
  if fix.any(patch => wording.names_revert(patch)) { return none }
  if is_for_this_copy(it) and only_mentions(it, uploads) { fix } else { none }
}

// A name doesn't say which of a package's copies its patch is for.
fn is_for_this_copy(it: Subject) -> Bool {
  it.copies.count(other => other.component.package == it.found.component.package) == 1
}

fn only_mentions(it: Subject, uploads: [Notes]) -> Bool {
  uploads.all(notes => notes.items.all(item => {
    not (item.statement is some(stated) and stated.advisories.any(id => it.names.has(id)))
      and not item.reversals.any(reversal => reversal.advisories.any(id => it.names.has(id)))
      and not item.removed.any(patch => naming.is_named_for(patch, it.names))
  }))
}
