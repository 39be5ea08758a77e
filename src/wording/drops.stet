// Finds the patches that an item drops. Those come straight after the word "drop", wherever that
// is, or are anywhere in an item that opens with a word for a removal.
import ../changelog { Bullet }
import ./patch_words { is_patch, patches_in, patterns_in, terms_of }
import ./words { without_mark, words_of }

// What an item drops, and a split for each of its bullets.
pub data Drops { patches: List<Text>, patterns: List<Text>, splits: List<Split> }

// One bullet's text, in two parts.
pub data Split {
  dropped: Text = "",        // the patches and patterns that it drops
  rest: Text = "",           // this keeps them too, if it goes on to say that they revert something
  opens_list: Bool = false,  // it ends with "drop:", so the bullets under it list them
}

const removal_words: List<Text> = ["drop", "dropped", "remove", "removed", "disable", "disabled"]
const joiners: List<Text> = ["and", "&", "or", ","]

// These may be said of a patch. A bare "revert" begins another clause.
const reverting_forms: List<Text> = ["reverts", "reverted", "reverting"]

const clause_ends = ascii_set(".:;!?)")
const non_letters = ascii_set_where(c => not c.is_letter())

// `text` is all of the bullets, joined.
pub fn read_drops(text: Str, bullets: [Bullet]) -> Drops {
  is_removal = words_of(text).first() is some(first) and removal_words.has(first.lower_ascii())
  var splits = List<Split>()
  for at, bullet in bullets {
    is_in_list = bullet.parent is some(parent) and splits[parent].opens_list
    splits.push(split(without_mark(bullet.text), is_in_list, is_removal and at == 0))
  }

  // A removal drops every patch that it names, since it's safe to take one for gone. But its splits
  // set apart only the list after its first word, since another patch may be a revert's.
  dropping = if is_removal { text } else { splits.map(it => it.dropped[..]).join(" ") }
  Drops { patches: patches_in(dropping), patterns: patterns_in(dropping), splits }
}

// If `is_removal`, its first word counts as "drop".
fn split(text: Str, is_in_list: Bool, is_removal: Bool) -> Split {
  may_drop = is_in_list or is_removal or text.lower_ascii().contains("drop")
  if not may_drop { return Split { rest: text } }

  terms = terms_of(text)
  last_revert = last_said_to_revert(terms) else 0
  var result = Split {}, is_listing = is_in_list
  for at, term in terms {
    if is_listing and is_name(term) {
      result.dropped.add("{term} ")
      if at < last_revert { result.rest.add("{term} ") }
      is_listing = marks_after(term).find_in(clause_ends) is none
    } else {
      result.rest.add("{term} ")
      is_listing =
        (is_removal and at == 0) or is_verb(term, terms[..at]) or (is_listing and is_joiner(term))
    }
  }

  result.opens_list = is_listing and text.ends_with(":")
  result
}

// The patch in "avoid a packet drop (a.patch)" is an aside.
fn is_name(term: Str) -> Bool {
  opens_with_patch = words_of(term).first() is some(word) and is_patch(word)
  not term.starts_with("(") and (opens_with_patch or not patterns_in(term).is_empty())
}

// No clause may end after the word. But one that's just "drop:" introduces a list, as "a packet
// drop:" doesn't.
fn is_verb(term: Str, before: [Text]) -> Bool {
  words = words_of(term.lower_ascii().replace(":", " ").replace("/", " "))
  if not (words.last() is some(last) and last.trim_chars("-") == "drop") { return false }

  marks = marks_after(term)
  if marks.has(':') {
    previous = before.last() else return true
    return is_joiner(previous) or not marks_after(previous).is_empty()
  }

  marks.find_in(clause_ends) is none and not marks.has(',')
}

// Finds the verb in "which reverted the fix", or the noun in "the revert of the fix".
fn last_said_to_revert(terms: [Text]) -> Size? {
  for at in reverse 1..terms.size {
    words = words_of(terms[at].lower_ascii())
    is_noun = words.has("revert") and terms[at - 1].trim_chars("(") == "the"
    if is_noun or words.any(word => reverting_forms.has(word)) { return at }
  }

  none
}

fn is_joiner(term: Str) -> Bool { joiners.has(term.lower_ascii()) }

fn marks_after(term: Str) -> Str { term[term.trim_end_chars(non_letters).size..] }
