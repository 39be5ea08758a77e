// Reads what one item of a change log says about fixes. Only a fixed phrase counts as a statement,
// because a loose match would take "CVE-1 isn't fixed yet" for a fix.
import unicode
import ./address
import ./changelog { Bullet }
import ./drops { Split }

// The items of one upload are taken in this order, so the more doubtful has the last word.
pub type Action = drop | revert | fix | partial_fix | completion | unclear | possible_revert

// `advisories` and `bundle` are in lower case. With no bundle, it's about the package's own code.
pub data Statement {
  action: Action,
  advisories: List<Text>,
  bundle: Text?,
  is_decided: Bool = false,  // it's the group's, and is added only for the copy that it's about
}

// The advisories that one bullet ties to a revert, and the patches that are read together with it.
pub data Reversal {
  advisories: List<Text>,
  patches: List<Text>,
  has_pattern: Bool,          // it has other patches too, which can't be told
  statement: Statement?,      // if the bullet opens with "Revert the fix for"
  stated_nearby: List<Text>,  // advisories that any bullet read with it reverts in those words
  is_dropped: Bool = false,   // the item drops the patches that did it
}

// Patches that are read together with a revert. Any of them may undo another, though the wording
// shows that those in `undone` are the ones reverted.
pub data Group { patches: List<Text>, undone: List<Text> }

pub data Renaming { from: Text, to: Text }

// A patch that an item spells out, or a pattern that it drops, and the advisories in its name.
pub data NamedPatch { name: Text, is_pattern: Bool, advisories: List<Text> }

pub data Item {
  statement: Statement?,
  opening: Statement?,  // the same, whatever words follow its ids, so it mustn't close anything
  patches: List<Text>,  // those that it doesn't drop, or none if a pattern leaves some unknown
  beside_pattern: List<Text>,  // in that case, those that it does spell out
  dropped: List<Text>,
  reverted: List<Text>,  // the patches that are read with a revert
  reversals: List<Reversal>,
  reverted_together: List<Group>,
  renamings: List<Renaming>,
  named_patches: List<NamedPatch>,
  mentions: List<Text>,  // advisories that it names outside its statement
}

// What one bullet's own words name. A patch or a pattern that it only drops is just in `dropped`.
data Named {
  is_revert: Bool,
  advisories: List<Text>,
  patches: List<Text>,
  patterns: List<Text>,
  dropped: List<Text>,
  dropped_patterns: List<Text>,
  statement: Statement?,
}

const revert_phrase = "revert the fix for "

const phrases: List<(Text, Action)> = [
  ("fix ", :fix),
  ("backport the fix for ", :fix),
  ("restore the fix for ", :fix),
  ("partly fix ", :partial_fix),
  ("partially fix ", :partial_fix),
  ("complete the fix for ", :completion),
  ("drop the fix for ", :drop),
  ("remove the fix for ", :drop),
  (revert_phrase, :revert),
]

const statement_ends: List<Text> = [": ", ". ", " (", " with ", ", which "]

const hedges: List<Text> = [
  "partly", "partially", "partial fix", "(partial", "(incomplete", "part 1",
]

// These often describe the defect, so they count only in a clause that has no other words but
// fillers, such as "which is still incomplete".
const clause_hedges: List<Text> = ["partial", "incomplete", "not complete", "in part", "first part"]

const fillers: List<Text> = [
  "a", "but", "fix", "is", "it", "only", "still", "the", "this", "which", "yet",
]

const clause_breaks = ascii_set(",;:()[]")

const bundle_words: List<Text> = ["bundled", "embedded", "vendored"]
const removal_words: List<Text> = ["drop", "dropped", "remove", "removed", "disable", "disabled"]
const revert_words: List<Text> = ["revert", "reverts", "reverted", "reverting"]
const rename_words: List<Text> = ["rename", "renamed"]

const word_breaks = ascii_set(" \t,;()[]<>|\"'`")
const punctuation = ascii_set(".:!?")
const emphasis = ascii_set("*_\{\}")
const wildcards = ascii_set("*?]\{\}")
const stops = ascii_set(".:!?]")
const closing_marks = ascii_set(".:!?]*_\}")
const non_letters = ascii_set_where(c => c is not 'a'..='z')
const id_breaks = ascii_set("/:=&#?+")

// `known` has every advisory's id and aliases, in lower case.
pub fn read(bullets: [Bullet], known: Set<Text>) -> Item {
  // However an item is worded, each advisory among its words is in its statement or is a mention.
  claim every word in words_of(bullets.map(bullet => bullet.text[..]).join(" ").lower_ascii()) {
    every name in possible_ids(word) {
      if known.has(name) and not is_patch(word) {
        result.mentions.has(name)
          or (result.statement is some(stated) and stated.advisories.has(name))
      }
    }
  }

  // An address is never one of its patches, and nor is a patch that it drops.
  claim every patch in result.patches { not patch.contains("://") }
  claim every patch in result.patches { not result.dropped.has(patch) }

  // No wording passes for one of the group's decisions.
  claim not (result.statement is some(stated) and stated.is_decided)

  text = bullets.map(bullet => bullet.text[..]).join(" ")
  lowered = text.lower_ascii()
  words = words_of(lowered)
  statement = read_statement(lowered, known)
  mentions = advisories_in(words, known).filter(name => {
    not (statement is some(stated) and stated.advisories.has(name))
  })

  // The published package shows a removal, however it's worded. It can't show a revert.
  (patches, patterns) = (patches_in(text), patterns_in(text))
  splits = drops.split_each(bullets)
  dropping = if opens_with_removal(text) {
    text
  } else {
    splits.map(it => it.dropped[..]).join(" ")
  }

  dropped = patches_in(dropping)
  kept = without(patches, dropped)
  has_pattern = splits.any(it => not patterns_in(it.rest).is_empty())
  is_revert = has_revert(words)
  in_words = if is_revert { reversals_in(bullets, splits, known) } else { [] }
  reverted_together = if is_revert { reverted_groups(bullets, splits, known) } else { [] }
  has_named_revert = (patches + patterns).any(name => names_revert(name))
  by_name = if has_named_revert { reversals_by_name(bullets, splits, known) } else { [] }
  has_rename = words.any(word => rename_words.has(word))
  renamings = if has_rename { bullets.flat_map(bullet => renamings_in(bullet.text)) } else { [] }
  Item {
    statement,
    opening: read_opening(lowered, known),
    patches: if has_pattern { [] } else { kept },
    beside_pattern: if has_pattern { kept } else { [] },
    dropped,
    reverted: Set.of(in_words.flat_map(it => it.patches)).keys(),
    reversals: in_words + by_name,
    reverted_together,
    renamings,
    named_patches: named_among(patches, false, known)
      + named_among(patterns_in(dropping), true, known),
    mentions,
  }
}

fn named_among(names: [Text], is_pattern: Bool, known: Set<Text>) -> List<NamedPatch> {
  names
    .map(name => NamedPatch { name, is_pattern, advisories: advisories_in_name(name, known) })
    .filter(it => not it.advisories.is_empty())
}

pub fn opens_with_removal(text: Str) -> Bool {
  words_of(text).first() is some(first) and removal_words.has(first.lower_ascii())
}

fn without(names: [Text], unwanted: [Text]) -> List<Text> {
  claim every name in result { names.has(name) and not unwanted.has(name) }

  lookup = Set.of(unwanted)
  names.filter(name => not lookup.has(name))
}

// A bullet is read together with those that it's under, and never with a neighbor. So a revert
// reaches up and down from its own bullet, but not sideways.
fn reversals_in(bullets: [Bullet], splits: [Split], known: Set<Text>) -> List<Reversal> {
  named = named_in_each(bullets, splits, known)
  names_all = List.filled_by(bullets.size, at => {
    together = read_with(at, bullets)
    together.any(it => not named[it].patches.is_empty())
      and together.all(it => named[it].patterns.is_empty())
  })

  var reversals = List<Reversal>()
  for at, own in named {
    above = changelog.above(at, bullets)
    is_under_revert = above.any(outer => named[outer].is_revert)
    if not (own.is_revert or (is_under_revert and not own.advisories.is_empty())) { continue }

    // The bullets below that name an advisory get reversals of their own.
    naming = if own.is_revert { above + [at] } else { [at] }
    together = read_with(at, bullets)

    // A bullet that names all of its own patches doesn't account for this one's pattern.
    has_pattern = together.any(it => not named[it].patterns.is_empty())
    nearby = together.filter(it => not (has_pattern and names_all[it]))
    patches = together.flat_map(it => named[it].patches)
    reversal = Reversal {
      advisories: naming.flat_map(it => named[it].advisories),
      patches: without(patches, together.flat_map(it => named[it].dropped)),
      has_pattern,
      statement: own.statement,
      stated_nearby: nearby.filter_map(it => named[it].statement).flat_map(it => it.advisories),
    }

    // A dropped patch can't show that the revert has ended, but it may show that it hasn't.
    dropped = without(patches, reversal.patches)
    reversals.push(reversal)
    if not dropped.is_empty() {
      reversals.push(Reversal { ..reversal, patches: dropped, is_dropped: true })
    }
  }

  reversals
}

fn read_with(at: Size, bullets: [Bullet]) -> List<Size> {
  changelog.above(at, bullets) + [at] + changelog.below(at, bullets)
}

// A patch such as revert-CVE-1.patch says what it undoes, and nothing of the patches beside it. The
// nearest "Revert the fix for" that it's under may say in which copy.
fn reversals_by_name(bullets: [Bullet], splits: [Split], known: Set<Text>) -> List<Reversal> {
  named = named_in_each(bullets, splits, known)
  var reversals = List<Reversal>()
  for at, own in named {
    stated = (changelog.above(at, bullets) + [at]).filter_map(it => named[it].statement)
    dropped = own.dropped + own.dropped_patterns
    for name in (own.patches + own.patterns + dropped).filter(it => names_revert(it)) {
      has_pattern = own.patterns.has(name) or own.dropped_patterns.has(name)
      reversals.push(Reversal {
        advisories: advisories_in_name(name, known),
        patches: if has_pattern { [] } else { [name] },
        has_pattern,
        statement: stated.last(),
        stated_nearby: [],
        is_dropped: dropped.has(name),
      })
    }
  }

  reversals
}

pub fn names_revert(patch: Str) -> Bool {
  patch.lower_ascii().split_in(non_letters).any(word => revert_words.has(word))
}

// An id is whole if there's no letter or digit on either side of it.
pub fn advisories_in_name(patch: Str, known: Set<Text>) -> List<Text> {
  name = patch.lower_ascii()
  var advisories = List<Text>(), starts: List<Size> = [0]
  for end in 0..=name.size {
    if name.get(end) is some(byte) and (byte.is_letter() or byte.is_digit()) { continue }
    for start in starts {
      if name.slice(start, end) is some(id) and known.has(id) { advisories.push_unique(id) }
    }

    starts.push(end + 1)
  }

  advisories
}

// Returns the patches that each bullet is read with, where there are several and a revert.
fn reverted_groups(bullets: [Bullet], splits: [Split], known: Set<Text>) -> List<Group> {
  named = named_in_each(bullets, splits, known)
  var groups = List<Group>()
  for at in 0..bullets.size {
    together = changelog.above(at, bullets) + [at]
    patches = together.flat_map(it => named[it].patches)
    if patches.size > 1 and together.any(it => named[it].is_revert) {
      groups.push(Group { patches, undone: together.flat_map(it => undone_in(bullets[it].text)) })
    }
  }

  groups
}

// Only a patch that comes straight after the verb counts, since the one in "Add the revert
// undo.patch" or in "which needs reverting (undo.patch)" does the undoing.
fn undone_in(bullet: Str) -> List<Text> {
  words = without_mark(bullet).words().list()
  var undone = List<Text>()
  for at in 1..words.size {
    verb = words[at - 1].lower_ascii()
    is_verb = verb == "reverting" or verb == "reverts" or (at == 1 and verb == "revert")
    if is_verb and not words[at].starts_with("(") { undone.append(patches_in(words[at])) }
  }

  undone
}

fn named_in_each(bullets: [Bullet], splits: [Split], known: Set<Text>) -> List<Named> {
  List.filled_by(bullets.size, at => named_in(bullets[at].text, splits[at], known))
}

fn named_in(text: Str, split: Split, known: Set<Text>) -> Named {
  lowered = without_mark(text).lower_ascii()
  words = words_of(lowered)
  Named {
    is_revert: has_revert(words),
    advisories: advisories_in(words, known),
    patches: patches_in(split.rest),
    patterns: patterns_in(split.rest),
    dropped: patches_in(split.dropped),
    dropped_patterns: patterns_in(split.dropped),
    statement: read_revert(lowered, known),
  }
}

pub fn without_mark(bullet: Str) -> Str { bullet.trim_prefix("- ").trim_prefix("+ ").trim() }

// Reads each "OLD to NEW" of a bullet that opens with "Rename". A patch may be given any name, so
// these needn't end as patches do.
fn renamings_in(bullet: Str) -> List<Renaming> {
  words = words_of(without_mark(bullet))
  if not rename_words.has((words.first() else return []).lower_ascii()) { return [] }

  var renamings = List<Renaming>()
  for at in 2..words.size - 1 {
    (from, to) = (words[at - 1], words[at + 1])
    if words[at].equals_no_case_ascii("to") and not address.is_in(from) and not address.is_in(to) {
      renamings.push(Renaming { from: patch_name(from), to: patch_name(to) })
    }
  }

  renamings
}

fn read_revert(text: Str, known: Set<Text>) -> Statement? {
  if text.starts_with(revert_phrase) { read_opening(text, known) } else { none }
}

// Any words may follow these ids, since a loose match on a setback closes nothing.
fn read_opening(text: Str, known: Set<Text>) -> Statement? {
  if read_statement(text, known) is some(stated) { return stated }

  (phrase, action) = try phrases.first_where(row => text.starts_with(row.0))
  words = words_of(text[phrase.size..])
  end = words.find_where(word => not (word == "and" or known.has(word) or is_like_an_id(word)))
  advisories = advisories_in(words[..end else words.size], known)
  Statement { action: allowing_for_hedges(action, text), advisories, bundle: none }
}

fn has_revert(words: [Text]) -> Bool { words.any(word => revert_words.has(word)) }

fn advisories_in(words: [Text], known: Set<Text>) -> List<Text> {
  claim every word in words {
    every name in possible_ids(word) {
      if known.has(name) and not is_patch(word) { result.has(name) }
    }
  }

  var advisories = List<Text>()
  for word in words {
    if is_patch(word) { continue }
    for name in possible_ids(word) {
      if known.has(name) { advisories.push_unique(name) }
    }

    // This is a link to a patch, which may have an id anywhere in its name.
    if ends_as_patch(word) {
      for name in advisories_in_name(word, known) { advisories.push_unique(name) }
    }
  }

  advisories
}

// An id may have a slash or a colon of its own, or be joined to other text by one.
fn possible_ids(word: Str) -> List<Str> {
  claim result.has(word) and every part in word.split('/') { result.has(part) }

  var ids: List<Str> = [word]
  for part in word.split('/') { ids.push(part) }
  for part in word.split_in(id_breaks) {
    ids.push(part)

    // This finds the id in "CVE-1-related".
    if part.cut_last('-') is (stem, some(ending)) and ending.bytes.all(c => c.is_letter()) {
      ids.push(stem)
    }
  }

  ids
}

fn patches_in(text: Str) -> List<Text> {
  claim every patch in result { not patch.contains("://") }

  plain = pieces_of(address.cut_short(text)).filter(piece => not is_pattern(piece)).join(" ")
  words_of(plain).map(word => patch_name(word)).filter(name => is_patch(name))
}

// Each is returned with all that's joined to it, so that it has the start of its name.
pub fn patterns_in(text: Str) -> List<Text> {
  if text.find_in(wildcards) is none { return [] }
  terms_of(text).filter(it => pieces_of(it).any(piece => is_pattern(piece)))
}

// Splits at spaces, after "," and ";", and before "(". A pattern such as b-{1, 2}.patch stays
// whole.
pub fn terms_of(text: Str) -> List<Text> {
  var spaced = "", is_in_pattern = false
  plain = address.cut_short(text)
  for c in plain.chars {
    if c.is_space() and is_in_pattern and spaced.ends_with(",") { continue }
    if c.is_space() or c is '}' | ']' { is_in_pattern = false }
    if c is '{' | '[' { is_in_pattern = true }

    if c == '(' { spaced.push(' ') }
    spaced.push_char(if c.is_space() { ' ' } else { c })
    if c is ',' | ';' and not is_in_pattern { spaced.push(' ') }
  }

  spaced.words().map(it => "{it}")
}

// Unlike a word, a piece runs on past a "]". So b-[12].patch ends in one piece, "12].patch".
fn pieces_of(text: Str) -> List<Str> {
  unicode.split_where(text, c => c != ']' and is_word_break(c))
}

// A pattern ends as a patch does, or as b.{patch,diff} does, or else is in the patches' folder.
fn is_pattern(piece: Str) -> Bool {
  if piece.find_in(wildcards) is none { return false }
  plain = without_emphasis(piece)
  name = plain.trim_end_chars(closing_marks)
  if is_patch(name.replace(".\{", ".")) { return name.find_in(wildcards) is not none }
  plain.has('*') and patch_name(plain) != plain
}

// Takes off only the marks that come in pairs, since a star before a name is otherwise a wildcard.
fn without_emphasis(piece: Str) -> Str {
  var rest = piece.trim_end_chars(stops)
  while rest.size > 1 and (rest[0], rest[rest.size - 1]) is ('*', '*') | ('_', '_') | ('{', '}') {
    rest = rest[1..rest.size - 1].trim_end_chars(stops)
  }

  rest
}

// Returns a patch's path below the folder that holds all of them.
pub fn patch_name(path: Str) -> Text {
  path.trim_prefix("debian/patches/").trim_prefix("d/patches/").trim_prefix("d/p/")
}

// A fix has to give a patch's exact path. A revert needn't, since to miss its patch closes the
// item.
pub fn may_be_one_patch(a: Str, b: Str) -> Bool { a == b or is_tail_of(a, b) or is_tail_of(b, a) }

fn is_tail_of(tail: Str, path: Str) -> Bool {
  path.strip_suffix(tail) is some(folder) and folder.ends_with("/")
}

pub fn is_patch(word: Str) -> Bool { ends_as_patch(word) and not address.is_in(word) }

pub fn ends_as_patch(text: Str) -> Bool { text.ends_with(".patch") or text.ends_with(".diff") }

pub fn words_of(text: Str) -> List<Text> {
  var words = List<Text>()
  for part in unicode.split_where(text, c => is_word_break(c)) {
    var word = part.trim_chars(punctuation)

    // A patch's name may begin with one of these marks, but it can't end with one.
    if word.bytes.last() is some(last) and emphasis.has(last) {
      word = word.trim_chars(emphasis).trim_chars(punctuation)
    }

    if not word.is_empty() { words.push(word) }
  }

  words
}

pub fn is_word_break(c: Char) -> Bool {
  if Int(c) < 128 { return word_breaks.has(u8(Int(c))) }
  c.is_space() or unicode.is_punctuation_or_symbol(c) or unicode.is_default_ignorable(c)
}

// Reads "PHRASE ID[, ID and ID] [in bundled NAME]" from the start of an item in lower case.
fn read_statement(text: Str, known: Set<Text>) -> Statement? {
  (phrase, action) = try phrases.first_where(row => text.starts_with(row.0))
  var subject = text[phrase.size..].trim_chars(punctuation)
  for end in statement_ends { subject = subject.cut_text(end).0 }

  plain = subject.replace(" in the bundled ", " in bundled ")
  (list, bundle) = plain.cut_text(" in bundled ")
  if bundle is none and bundle_words.any(word => words_of(text).has(word)) { return none }

  // An id that the feed lacks may be listed too, so only the list's shape is checked.
  ids = words_of(list).filter(word => word != "and")
  if not ids.all(id => known.has(id) or is_like_an_id(id)) { return none }
  advisories = ids.filter(id => known.has(id))
  if advisories.is_empty() { return none }

  Statement { action: allowing_for_hedges(action, text), advisories, bundle }
}

fn allowing_for_hedges(action: Action, text: Str) -> Action {
  if action is :fix | :completion and has_hedge(text) { :partial_fix } else { action }
}

fn has_hedge(text: Str) -> Bool {
  if hedges.any(hedge => text.contains(hedge)) { return true }
  clauses = text.replace(". ", ";").replace(" - ", ";").replace(" + ", ";")
  clauses.split_in(clause_breaks).any(clause => {
    clause_hedges.has(words_of(clause).filter(word => not fillers.has(word)).join(" "))
  })
}

fn is_like_an_id(word: Str) -> Bool { word.has('-') and word.bytes.any(c => c.is_digit()) }
