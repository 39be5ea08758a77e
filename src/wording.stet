// Reads what one item of a change log says about fixes. The modules in wording/ each read one kind
// of thing, and this puts those together.
import ./changelog { Bullet }
import ./wording/advisory_ids { advisories_in, advisories_in_name, possible_ids }
import ./wording/drops { read_drops }
import ./wording/patch_words { is_patch, patches_in, patterns_in, without }
import ./wording/renamings { Renaming, read_renamings }
import ./wording/reversals { Group, Reversal, read_reverts }
import ./wording/statements { Statement, read_opening, read_statement }
import ./wording/words { words_of }

// A patch that an item spells out, or a pattern that it drops, and the advisories in its name.
pub data NamedPatch { name: Text, is_pattern: Bool, advisories: List<Text> }

pub data LogItem {
  statement: Statement? = none,
  opening: Statement? = none,  // the same, whatever words follow, so it mustn't close anything
  mentions: List<Text> = [],   // advisories that it names outside its statement
  patches: List<Text> = [],    // those that it spells out and doesn't drop
  has_pattern: Bool = false,   // it has other patches too, which can't be told
  dropped: List<Text> = [],
  reverted: List<Text> = [],  // the patches that are read with a revert
  reversals: List<Reversal> = [],
  reverted_together: List<Group> = [],
  renamings: List<Renaming> = [],
  named_patches: List<NamedPatch> = [],
}

// Returns the patches that it gives for a fix. With a pattern it gives none, since the rest would
// pass for the whole fix.
pub fn LogItem.fix_patches(self) -> [Text] {
  if @has_pattern { [] } else { @patches }
}

// `known` has every advisory's id and aliases, in lower case.
pub fn read(bullets: [Bullet], known: Set<Text>) -> LogItem {
  // However an item is worded, each advisory among its words is in its statement or is a mention.
  claim every word in words_of(bullets.map(bullet => bullet.text[..]).join(" ").lower_ascii()) {
    every name in possible_ids(word) {
      if known.has(name) and not is_patch(word) {
        result.mentions.has(name)
          or (result.statement is some(stated) and stated.advisories.has(name))
      }
    }
  }

  // An address is never one of its patches, and nor is a patch that it drops.
  claim every patch in result.patches { not patch.contains("://") }
  claim every patch in result.patches { not result.dropped.has(patch) }

  // No wording passes for one of the group's decisions.
  claim not (result.statement is some(stated) and stated.is_decided)

  text = bullets.map(bullet => bullet.text[..]).join(" ")
  lowered = text.lower_ascii()
  words = words_of(lowered)
  statement = read_statement(lowered, known)
  patches = patches_in(text)
  dropped = read_drops(text, bullets)
  reverts = read_reverts(words, patches + patterns_in(text), bullets, dropped.splits, known)
  LogItem {
    statement,
    opening: read_opening(lowered, known),
    mentions: advisories_in(words, known).filter(name => {
      not (statement is some(stated) and stated.advisories.has(name))
    }),
    patches: without(patches, dropped.patches),
    has_pattern: dropped.splits.any(it => not patterns_in(it.rest).is_empty()),
    dropped: dropped.patches,
    reverted: reverts.patches,
    reversals: reverts.reversals,
    reverted_together: reverts.groups,
    renamings: read_renamings(words, bullets),
    named_patches: named_among(patches, false, known) + named_among(dropped.patterns, true, known),
  }
}

fn named_among(names: [Text], is_pattern: Bool, known: Set<Text>) -> List<NamedPatch> {
  names
    .map(name => NamedPatch { name, is_pattern, advisories: advisories_in_name(name, known) })
    .filter(it => not it.advisories.is_empty())
}
