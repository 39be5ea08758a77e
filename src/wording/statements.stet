// Reads the phrase that an item opens with. Only a fixed phrase counts as a statement, because a
// loose match would take "CVE-1 isn't fixed yet" for a fix. All text here is in lower case.
import ./advisory_ids { advisories_in, is_like_an_id }
import ./words { punctuation, words_of }

pub type Action = fix | partial_fix | completion | drop | revert

pub fn Action.adds_to_fix(self) -> Bool { self is :fix | :partial_fix | :completion }

// `advisories` and `bundle` are in lower case. With no bundle, it's about the package's own code.
pub data Statement {
  action: Action,
  advisories: List<Text>,
  bundle: Text?,
  is_decided: Bool = false,  // it's the group's, and is added only for the copy that it's about
}

const revert_phrase = "revert the fix for "

const phrases: List<(Text, Action)> = [
  ("fix ", :fix),
  ("backport the fix for ", :fix),
  ("restore the fix for ", :fix),
  ("partly fix ", :partial_fix),
  ("partially fix ", :partial_fix),
  ("complete the fix for ", :completion),
  ("drop the fix for ", :drop),
  ("remove the fix for ", :drop),
  (revert_phrase, :revert),
]

const statement_ends: List<Text> = [": ", ". ", " (", " with ", ", which "]
const bundle_words: List<Text> = ["bundled", "embedded", "vendored"]

const hedges: List<Text> = [
  "partly", "partially", "partial fix", "(partial", "(incomplete", "part 1",
]

// These often describe the defect, so they count only in a clause that has no other words but
// fillers, such as "which is still incomplete".
const clause_hedges: List<Text> = ["partial", "incomplete", "not complete", "in part", "first part"]

const fillers: List<Text> = [
  "a", "but", "fix", "is", "it", "only", "still", "the", "this", "which", "yet",
]

const clause_breaks = ascii_set(",;:()[]")

// Reads "PHRASE ID[, ID and ID] [in bundled NAME]" from the start of an item in lower case.
pub fn read_statement(text: Str, known: Set<Text>) -> Statement? {
  (phrase, action) = try phrases.first_where(row => text.starts_with(row.0))
  var subject = text[phrase.size..].trim_chars(punctuation)
  for end in statement_ends { subject = subject.cut_text(end).0 }

  plain = subject.replace(" in the bundled ", " in bundled ")
  (list, bundle) = plain.cut_text(" in bundled ")
  if bundle is none and bundle_words.any(word => words_of(text).has(word)) { return none }

  // An id that the feed lacks may be listed too, so only the list's shape is checked.
  ids = words_of(list).filter(word => word != "and")
  if not ids.all(id => known.has(id) or is_like_an_id(id)) { return none }
  advisories = ids.filter(id => known.has(id))
  if advisories.is_empty() { return none }

  Statement { action: allowing_for_hedges(action, text), advisories, bundle }
}

// Any words may follow these ids, since a loose match on a setback closes nothing.
pub fn read_opening(text: Str, known: Set<Text>) -> Statement? {
  if read_statement(text, known) is some(stated) { return stated }

  (phrase, action) = try phrases.first_where(row => text.starts_with(row.0))
  words = words_of(text[phrase.size..])
  end = words.find_where(word => not (word == "and" or known.has(word) or is_like_an_id(word)))
  advisories = advisories_in(words[..end else words.size], known)
  Statement { action: allowing_for_hedges(action, text), advisories, bundle: none }
}

pub fn read_revert(text: Str, known: Set<Text>) -> Statement? {
  if text.starts_with(revert_phrase) { read_opening(text, known) } else { none }
}

fn allowing_for_hedges(action: Action, text: Str) -> Action {
  if action is :fix | :completion and has_hedge(text) { :partial_fix } else { action }
}

fn has_hedge(text: Str) -> Bool {
  if hedges.any(hedge => text.contains(hedge)) { return true }
  clauses = text.replace(". ", ";").replace(" - ", ";").replace(" + ", ";")
  clauses.split_in(clause_breaks).any(clause => {
    clause_hedges.has(words_of(clause).filter(word => not fillers.has(word)).join(" "))
  })
}
