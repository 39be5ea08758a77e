// Reads what one item of a change log says about fixes. The modules in wording/ each read one kind
// of thing, and this puts those together.
import ./changelog { Bullet }
import ./wording/advisory_ids { advisories_in, advisories_in_name, possible_ids }
import ./wording/drops { opens_with_removal }
import ./wording/patch_words { is_patch, names_revert, patches_in, patterns_in, without }
import ./wording/renamings { Renaming, rename_words, renamings_in }
import ./wording/reversals { Group, Reversal, reversals_by_name, reversals_in, reverted_groups }
import ./wording/statements { Statement, read_opening, read_statement }
import ./wording/words { has_revert, words_of }

// A patch that an item spells out, or a pattern that it drops, and the advisories in its name.
pub data NamedPatch { name: Text, is_pattern: Bool, advisories: List<Text> }

pub data Item {
  statement: Statement?,
  opening: Statement?,  // the same, whatever words follow its ids, so it mustn't close anything
  patches: List<Text>,  // those that it doesn't drop, or none if a pattern leaves some unknown
  beside_pattern: List<Text>,  // in that case, those that it does spell out
  dropped: List<Text>,
  reverted: List<Text>,  // the patches that are read with a revert
  reversals: List<Reversal>,
  reverted_together: List<Group>,
  renamings: List<Renaming>,
  named_patches: List<NamedPatch>,
  mentions: List<Text>,  // advisories that it names outside its statement
}

// `known` has every advisory's id and aliases, in lower case.
pub fn read(bullets: [Bullet], known: Set<Text>) -> Item {
  // However an item is worded, each advisory among its words is in its statement or is a mention.
  claim every word in words_of(bullets.map(bullet => bullet.text[..]).join(" ").lower_ascii()) {
    every name in possible_ids(word) {
      if known.has(name) and not is_patch(word) {
        result.mentions.has(name)
          or (result.statement is some(stated) and stated.advisories.has(name))
      }
    }
  }

  // An address is never one of its patches, and nor is a patch that it drops.
  claim every patch in result.patches { not patch.contains("://") }
  claim every patch in result.patches { not result.dropped.has(patch) }

  // No wording passes for one of the group's decisions.
  claim not (result.statement is some(stated) and stated.is_decided)

  text = bullets.map(bullet => bullet.text[..]).join(" ")
  lowered = text.lower_ascii()
  words = words_of(lowered)
  statement = read_statement(lowered, known)
  mentions = advisories_in(words, known).filter(name => {
    not (statement is some(stated) and stated.advisories.has(name))
  })

  // The published package shows a removal, however it's worded. It can't show a revert.
  (patches, patterns) = (patches_in(text), patterns_in(text))
  splits = drops.split_each(bullets)
  dropping = if opens_with_removal(text) {
    text
  } else {
    splits.map(it => it.dropped[..]).join(" ")
  }

  dropped = patches_in(dropping)
  kept = without(patches, dropped)
  has_pattern = splits.any(it => not patterns_in(it.rest).is_empty())
  is_revert = has_revert(words)
  in_words = if is_revert { reversals_in(bullets, splits, known) } else { [] }
  reverted_together = if is_revert { reverted_groups(bullets, splits, known) } else { [] }
  has_named_revert = (patches + patterns).any(name => names_revert(name))
  by_name = if has_named_revert { reversals_by_name(bullets, splits, known) } else { [] }
  has_rename = words.any(word => rename_words.has(word))
  renamings = if has_rename { bullets.flat_map(bullet => renamings_in(bullet.text)) } else { [] }
  Item {
    statement,
    opening: read_opening(lowered, known),
    patches: if has_pattern { [] } else { kept },
    beside_pattern: if has_pattern { kept } else { [] },
    dropped,
    reverted: Set.of(in_words.flat_map(it => it.patches)).keys(),
    reversals: in_words + by_name,
    reverted_together,
    renamings,
    named_patches: named_among(patches, false, known)
      + named_among(patterns_in(dropping), true, known),
    mentions,
  }
}

fn named_among(names: [Text], is_pattern: Bool, known: Set<Text>) -> List<NamedPatch> {
  names
    .map(name => NamedPatch { name, is_pattern, advisories: advisories_in_name(name, known) })
    .filter(it => not it.advisories.is_empty())
}
