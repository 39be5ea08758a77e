// Reads which advisories and patches an item's reverts bear on.
import ../changelog { Bullet }
import ./advisory_ids { advisories_in, advisories_in_name }
import ./drops { Split }
import ./patch_words { names_revert, patches_in, patterns_in, without }
import ./statements { Statement, read_revert }
import ./words { has_revert, without_mark, words_of }

// The advisories that one bullet ties to a revert, and the patches that are read together with it.
pub data Reversal {
  advisories: List<Text>,
  patches: List<Text>,
  has_pattern: Bool,          // it has other patches too, which can't be told
  statement: Statement?,      // if the bullet opens with "Revert the fix for"
  stated_nearby: List<Text>,  // advisories that any bullet read with it reverts in those words
  is_dropped: Bool = false,   // the item drops the patches that did it
}

// Patches that are read together with a revert. Any of them may undo another, though the wording
// shows that those in `undone` are the ones reverted.
pub data Group { patches: List<Text>, undone: List<Text> }

// All that an item's reverts say. `patches` are those that are read with a word for a revert.
pub data Reverts {
  reversals: List<Reversal> = [],
  patches: List<Text> = [],
  groups: List<Group> = [],
}

// What one bullet's own words name. A patch or a pattern that it only drops is just in `dropped`.
data BulletContents {
  is_revert: Bool,
  advisories: List<Text>,
  patches: List<Text>,
  patterns: List<Text>,
  dropped: List<Text>,
  dropped_patterns: List<Text>,
  statement: Statement?,
}

// `words` are the whole item's, in lower case, and `names` are its patches and patterns. A revert
// may be among either.
pub fn read_reverts(
  words: [Text],
  names: [Text],
  bullets: [Bullet],
  splits: [Split],
  known: Set<Text>,
) -> Reverts {
  (is_in_words, is_in_a_name) = (has_revert(words), names.any(name => names_revert(name)))
  if not is_in_words and not is_in_a_name { return Reverts {} }

  contents = List.filled_by(bullets.size, at => contents_of(bullets[at].text, splits[at], known))
  in_words = if is_in_words { reversals_in_words(bullets, contents) } else { [] }
  by_name = if is_in_a_name { reversals_by_name(bullets, contents, known) } else { [] }
  Reverts {
    patches: Set.of(in_words.flat_map(it => it.patches)).keys(),
    reversals: in_words + by_name,
    groups: if is_in_words { reverted_groups(bullets, contents) } else { [] },
  }
}

// A bullet is read together with those that it's under, and never with a neighbor. So a revert
// reaches up and down from its own bullet, but not sideways.
fn reversals_in_words(bullets: [Bullet], contents: [BulletContents]) -> List<Reversal> {
  names_all = List.filled_by(bullets.size, at => {
    together = read_with(at, bullets)
    together.any(it => not contents[it].patches.is_empty())
      and together.all(it => contents[it].patterns.is_empty())
  })

  var reversals = List<Reversal>()
  for at, own in contents {
    above = changelog.above(at, bullets)
    is_under_revert = above.any(outer => contents[outer].is_revert)
    if not (own.is_revert or (is_under_revert and not own.advisories.is_empty())) { continue }

    // The bullets below that name an advisory get reversals of their own.
    naming = if own.is_revert { above + [at] } else { [at] }
    together = read_with(at, bullets)

    // A bullet that names all of its own patches doesn't account for this one's pattern.
    has_pattern = together.any(it => not contents[it].patterns.is_empty())
    nearby = together.filter(it => not (has_pattern and names_all[it]))
    patches = together.flat_map(it => contents[it].patches)
    reversal = Reversal {
      advisories: naming.flat_map(it => contents[it].advisories),
      patches: without(patches, together.flat_map(it => contents[it].dropped)),
      has_pattern,
      statement: own.statement,
      stated_nearby: nearby.filter_map(it => contents[it].statement).flat_map(it => it.advisories),
    }

    // A dropped patch can't show that the revert has ended, but it may show that it hasn't.
    dropped = without(patches, reversal.patches)
    reversals.push(reversal)
    if not dropped.is_empty() {
      reversals.push(Reversal { ..reversal, patches: dropped, is_dropped: true })
    }
  }

  reversals
}

fn read_with(at: Size, bullets: [Bullet]) -> List<Size> {
  changelog.above(at, bullets) + [at] + changelog.below(at, bullets)
}

// A patch such as revert-CVE-1.patch says what it undoes, and nothing of the patches beside it. The
// nearest "Revert the fix for" that it's under may say in which copy.
fn reversals_by_name(
  bullets: [Bullet],
  contents: [BulletContents],
  known: Set<Text>,
) -> List<Reversal> {
  var reversals = List<Reversal>()
  for at, own in contents {
    stated = (changelog.above(at, bullets) + [at]).filter_map(it => contents[it].statement)
    dropped = own.dropped + own.dropped_patterns
    for name in (own.patches + own.patterns + dropped).filter(it => names_revert(it)) {
      has_pattern = own.patterns.has(name) or own.dropped_patterns.has(name)
      reversals.push(Reversal {
        advisories: advisories_in_name(name, known),
        patches: if has_pattern { [] } else { [name] },
        has_pattern,
        statement: stated.last(),
        stated_nearby: [],
        is_dropped: dropped.has(name),
      })
    }
  }

  reversals
}

// Returns the patches that each bullet is read with, where there are several and a revert.
fn reverted_groups(bullets: [Bullet], contents: [BulletContents]) -> List<Group> {
  var groups = List<Group>()
  for at in 0..bullets.size {
    together = changelog.above(at, bullets) + [at]
    patches = together.flat_map(it => contents[it].patches)
    if patches.size > 1 and together.any(it => contents[it].is_revert) {
      groups.push(Group { patches, undone: together.flat_map(it => undone_in(bullets[it].text)) })
    }
  }

  groups
}

// Only a patch that comes straight after the verb counts, since the one in "Add the revert
// undo.patch" or in "which needs reverting (undo.patch)" does the undoing.
fn undone_in(bullet: Str) -> List<Text> {
  words = without_mark(bullet).words().list()
  var undone = List<Text>()
  for at in 1..words.size {
    verb = words[at - 1].lower_ascii()
    is_verb = verb == "reverting" or verb == "reverts" or (at == 1 and verb == "revert")
    if is_verb and not words[at].starts_with("(") { undone.append(patches_in(words[at])) }
  }

  undone
}

fn contents_of(text: Str, split: Split, known: Set<Text>) -> BulletContents {
  lowered = without_mark(text).lower_ascii()
  words = words_of(lowered)
  BulletContents {
    is_revert: has_revert(words),
    advisories: advisories_in(words, known),
    patches: patches_in(split.rest),
    patterns: patterns_in(split.rest),
    dropped: patches_in(split.dropped),
    dropped_patterns: patterns_in(split.dropped),
    statement: read_revert(lowered, known),
  }
}
