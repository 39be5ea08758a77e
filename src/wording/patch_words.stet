// Recognizes the patches and the patterns in a change log's text.
import unicode
import ../patch_path { patch_name }
import ./address
import ./words { ends_as_patch, is_word_break, revert_words, words_of }

const wildcards = ascii_set("*?]\{\}")
const stops = ascii_set(".:!?]")
const closing_marks = ascii_set(".:!?]*_\}")
const non_letters = ascii_set_where(c => c is not 'a'..='z')

pub fn patches_in(text: Str) -> List<Text> {
  claim every patch in result { not patch.contains("://") }

  plain = pieces_of(address.cut_short(text)).filter(piece => not is_pattern(piece)).join(" ")
  words_of(plain).map(word => patch_name(word)).filter(name => is_patch(name))
}

// Each is returned with all that's joined to it, so that it has the start of its name.
pub fn patterns_in(text: Str) -> List<Text> {
  if text.find_in(wildcards) is none { return [] }
  terms_of(text).filter(it => pieces_of(it).any(piece => is_pattern(piece)))
}

pub fn is_patch(word: Str) -> Bool { ends_as_patch(word) and not address.is_in(word) }

pub fn names_revert(patch: Str) -> Bool {
  patch.lower_ascii().split_in(non_letters).any(word => revert_words.has(word))
}

pub fn without(names: [Text], unwanted: [Text]) -> List<Text> {
  claim every name in result { names.has(name) and not unwanted.has(name) }

  lookup = Set.of(unwanted)
  names.filter(name => not lookup.has(name))
}

// Splits at spaces, after "," and ";", and before "(". A pattern such as b-{1, 2}.patch stays
// whole.
pub fn terms_of(text: Str) -> List<Text> {
  var spaced = "", is_in_pattern = false
  plain = address.cut_short(text)
  for c in plain.chars {
    if c.is_space() and is_in_pattern and spaced.ends_with(",") { continue }
    if c.is_space() or c is '}' | ']' { is_in_pattern = false }
    if c is '{' | '[' { is_in_pattern = true }

    if c == '(' { spaced.push(' ') }
    spaced.push_char(if c.is_space() { ' ' } else { c })
    if c is ',' | ';' and not is_in_pattern { spaced.push(' ') }
  }

  spaced.words().map(it => "{it}")
}

// Unlike a word, a piece runs on past a "]". So b-[12].patch ends in one piece, "12].patch".
fn pieces_of(text: Str) -> List<Str> {
  unicode.split_where(text, c => c != ']' and is_word_break(c))
}

// A pattern ends as a patch does, or as b.{patch,diff} does, or else is in the patches' folder.
fn is_pattern(piece: Str) -> Bool {
  if piece.find_in(wildcards) is none { return false }
  plain = without_emphasis(piece)
  name = plain.trim_end_chars(closing_marks)
  if is_patch(name.replace(".\{", ".")) { return name.find_in(wildcards) is not none }
  plain.has('*') and patch_name(plain) != plain
}

// Takes off only the marks that come in pairs, since a star before a name is otherwise a wildcard.
fn without_emphasis(piece: Str) -> Str {
  var rest = piece.trim_end_chars(stops)
  while rest.size > 1 and (rest[0], rest[rest.size - 1]) is ('*', '*') | ('_', '_') | ('{', '}') {
    rest = rest[1..rest.size - 1].trim_end_chars(stops)
  }

  rest
}
