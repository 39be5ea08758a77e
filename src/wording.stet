// Reads what one item of a change log says about fixes. Only a fixed phrase counts as a statement,
// because a loose match would take "CVE-1 isn't fixed yet" for a fix.

// The items of one upload are taken in this order, so the more doubtful has the last word.
pub type Action = drop | revert | fix | partial_fix | completion | unclear

// `advisories` and `bundle` are in lower case. With no bundle, it's about the package's own code.
pub data Statement { action: Action, advisories: List<Text>, bundle: Text? }

pub data Item {
  statement: Statement?,
  patches: List<Text>,
  removes_patches: Bool,
  is_revert: Bool,
  mentions: List<Text>,  // advisories that it names outside its statement
}

const phrases: List<(Text, Action)> = [
  ("fix ", :fix),
  ("backport the fix for ", :fix),
  ("restore the fix for ", :fix),
  ("partly fix ", :partial_fix),
  ("partially fix ", :partial_fix),
  ("complete the fix for ", :completion),
  ("drop the fix for ", :drop),
  ("remove the fix for ", :drop),
  ("revert the fix for ", :revert),
]

const statement_ends: List<Text> = [": ", ". ", " (", " with ", ", which "]

const hedges: List<Text> = [
  "partly", "partially", "partial fix", "(partial", "(incomplete", "part 1",
]

const bundle_words: List<Text> = ["bundled", "embedded", "vendored"]
const removal_words: List<Text> = ["drop", "dropped", "remove", "removed", "disable", "disabled"]
const revert_words: List<Text> = ["revert", "reverts", "reverted"]

const word_breaks = ascii_set(" \t,;()[]\"'`")
const punctuation = ascii_set(".:!?")

// `known` has every advisory's id and aliases, in lower case.
pub fn read(text: Str, known: Set<Text>) -> Item {
  lowered = text.lower_ascii()
  words = words_of(lowered)
  statement = read_statement(lowered, known)

  var mentions = List<Text>()
  for word in words {
    if is_patch(word) { continue }
    for name in word.split('/') {
      is_stated = statement is some(stated) and stated.advisories.has(name)
      if known.has(name) and not is_stated { mentions.push_unique(name) }
    }
  }

  // The published package shows a removal, however it's worded. It can't show a revert.
  is_revert = words.any(word => revert_words.has(word))
  removes_patches = is_revert or (words.first() is some(first) and removal_words.has(first))

  patches = words_of(text).filter(word => is_patch(word)).map(word => patch_name(word))
  Item { statement, patches, removes_patches, is_revert, mentions }
}

// Returns a patch's path below the folder that holds all of them.
pub fn patch_name(path: Str) -> Text {
  path.trim_prefix("debian/patches/").trim_prefix("d/patches/").trim_prefix("d/p/")
}

fn is_patch(word: Str) -> Bool { word.ends_with(".patch") or word.ends_with(".diff") }

fn words_of(text: Str) -> List<Text> {
  var words = List<Text>()
  for part in text.split_in(word_breaks) {
    word = part.trim_chars(punctuation)
    if not word.is_empty() { words.push(word) }
  }

  words
}

// Reads "PHRASE ID[, ID and ID] [in bundled NAME]" from the start of an item in lower case.
fn read_statement(text: Str, known: Set<Text>) -> Statement? {
  (phrase, action) = try phrases.first_where(row => text.starts_with(row.0))
  var subject = text[phrase.size..].trim_chars(punctuation)
  for end in statement_ends { subject = subject.cut_text(end).0 }

  plain = subject.replace(" in the bundled ", " in bundled ")
  (list, bundle) = plain.cut_text(" in bundled ")
  if bundle is none and bundle_words.any(word => words_of(text).has(word)) { return none }

  // An id that the feed lacks may be listed too, so only the list's shape is checked.
  ids = words_of(list).filter(word => word != "and")
  if not ids.all(id => known.has(id) or is_like_an_id(id)) { return none }
  advisories = ids.filter(id => known.has(id))
  if advisories.is_empty() { return none }

  is_hedged = action is :fix and hedges.any(hedge => text.contains(hedge))
  Statement { action: if is_hedged { :partial_fix } else { action }, advisories, bundle }
}

fn is_like_an_id(word: Str) -> Bool { word.has('-') and word.bytes.any(c => c.is_digit()) }
