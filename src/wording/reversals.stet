// Reads which advisories and patches an item's reverts bear on.
import ../changelog { Bullet }
import ./advisory_ids { advisories_in, advisories_in_name }
import ./drops { Split }
import ./patch_words { names_revert, patches_in, patterns_in, without }
import ./statements { Statement, read_revert }
import ./words { has_revert, without_mark, words_of }

// The advisories that one bullet ties to a revert, and the patches that are read together with it.
pub data Reversal {
  advisories: List<Text>,
  patches: List<Text>,
  has_pattern: Bool,          // it has other patches too, which can't be told
  statement: Statement?,      // if the bullet opens with "Revert the fix for"
  stated_nearby: List<Text>,  // advisories that any bullet read with it reverts in those words
  is_dropped: Bool = false,   // the item drops the patches that did it
}

// Patches that are read together with a revert. Any of them may undo another, though the wording
// shows that those in `undone` are the ones reverted.
pub data Group { patches: List<Text>, undone: List<Text> }

// What one bullet's own words name. A patch or a pattern that it only drops is just in `dropped`.
data Named {
  is_revert: Bool,
  advisories: List<Text>,
  patches: List<Text>,
  patterns: List<Text>,
  dropped: List<Text>,
  dropped_patterns: List<Text>,
  statement: Statement?,
}

// A bullet is read together with those that it's under, and never with a neighbor. So a revert
// reaches up and down from its own bullet, but not sideways.
pub fn reversals_in(bullets: [Bullet], splits: [Split], known: Set<Text>) -> List<Reversal> {
  named = named_in_each(bullets, splits, known)
  names_all = List.filled_by(bullets.size, at => {
    together = read_with(at, bullets)
    together.any(it => not named[it].patches.is_empty())
      and together.all(it => named[it].patterns.is_empty())
  })

  var reversals = List<Reversal>()
  for at, own in named {
    above = changelog.above(at, bullets)
    is_under_revert = above.any(outer => named[outer].is_revert)
    if not (own.is_revert or (is_under_revert and not own.advisories.is_empty())) { continue }

    // The bullets below that name an advisory get reversals of their own.
    naming = if own.is_revert { above + [at] } else { [at] }
    together = read_with(at, bullets)

    // A bullet that names all of its own patches doesn't account for this one's pattern.
    has_pattern = together.any(it => not named[it].patterns.is_empty())
    nearby = together.filter(it => not (has_pattern and names_all[it]))
    patches = together.flat_map(it => named[it].patches)
    reversal = Reversal {
      advisories: naming.flat_map(it => named[it].advisories),
      patches: without(patches, together.flat_map(it => named[it].dropped)),
      has_pattern,
      statement: own.statement,
      stated_nearby: nearby.filter_map(it => named[it].statement).flat_map(it => it.advisories),
    }

    // A dropped patch can't show that the revert has ended, but it may show that it hasn't.
    dropped = without(patches, reversal.patches)
    reversals.push(reversal)
    if not dropped.is_empty() {
      reversals.push(Reversal { ..reversal, patches: dropped, is_dropped: true })
    }
  }

  reversals
}

fn read_with(at: Size, bullets: [Bullet]) -> List<Size> {
  changelog.above(at, bullets) + [at] + changelog.below(at, bullets)
}

// A patch such as revert-CVE-1.patch says what it undoes, and nothing of the patches beside it. The
// nearest "Revert the fix for" that it's under may say in which copy.
pub fn reversals_by_name(bullets: [Bullet], splits: [Split], known: Set<Text>) -> List<Reversal> {
  named = named_in_each(bullets, splits, known)
  var reversals = List<Reversal>()
  for at, own in named {
    stated = (changelog.above(at, bullets) + [at]).filter_map(it => named[it].statement)
    dropped = own.dropped + own.dropped_patterns
    for name in (own.patches + own.patterns + dropped).filter(it => names_revert(it)) {
      has_pattern = own.patterns.has(name) or own.dropped_patterns.has(name)
      reversals.push(Reversal {
        advisories: advisories_in_name(name, known),
        patches: if has_pattern { [] } else { [name] },
        has_pattern,
        statement: stated.last(),
        stated_nearby: [],
        is_dropped: dropped.has(name),
      })
    }
  }

  reversals
}

// Returns the patches that each bullet is read with, where there are several and a revert.
pub fn reverted_groups(bullets: [Bullet], splits: [Split], known: Set<Text>) -> List<Group> {
  named = named_in_each(bullets, splits, known)
  var groups = List<Group>()
  for at in 0..bullets.size {
    together = changelog.above(at, bullets) + [at]
    patches = together.flat_map(it => named[it].patches)
    if patches.size > 1 and together.any(it => named[it].is_revert) {
      groups.push(Group { patches, undone: together.flat_map(it => undone_in(bullets[it].text)) })
    }
  }

  groups
}

// Only a patch that comes straight after the verb counts, since the one in "Add the revert
// undo.patch" or in "which needs reverting (undo.patch)" does the undoing.
fn undone_in(bullet: Str) -> List<Text> {
  words = without_mark(bullet).words().list()
  var undone = List<Text>()
  for at in 1..words.size {
    verb = words[at - 1].lower_ascii()
    is_verb = verb == "reverting" or verb == "reverts" or (at == 1 and verb == "revert")
    if is_verb and not words[at].starts_with("(") { undone.append(patches_in(words[at])) }
  }

  undone
}

fn named_in_each(bullets: [Bullet], splits: [Split], known: Set<Text>) -> List<Named> {
  List.filled_by(bullets.size, at => named_in(bullets[at].text, splits[at], known))
}

fn named_in(text: Str, split: Split, known: Set<Text>) -> Named {
  lowered = without_mark(text).lower_ascii()
  words = words_of(lowered)
  Named {
    is_revert: has_revert(words),
    advisories: advisories_in(words, known),
    patches: patches_in(split.rest),
    patterns: patterns_in(split.rest),
    dropped: patches_in(split.dropped),
    dropped_patterns: patterns_in(split.dropped),
    statement: read_revert(lowered, known),
  }
}
