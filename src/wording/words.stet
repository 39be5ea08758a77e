// Splits a change log's text into words.
import unicode

const word_breaks = ascii_set(" \t,;()[]<>|\"'`")
pub const punctuation = ascii_set(".:!?")
const emphasis = ascii_set("*_\{\}")
pub const revert_words: List<Text> = ["revert", "reverts", "reverted", "reverting"]

pub fn words_of(text: Str) -> List<Text> {
  var words = List<Text>()
  for part in unicode.split_where(text, c => is_word_break(c)) {
    var word = part.trim_chars(punctuation)

    // A patch's name may begin with one of these marks, but it can't end with one.
    if word.bytes.last() is some(last) and emphasis.has(last) {
      word = word.trim_chars(emphasis).trim_chars(punctuation)
    }

    if not word.is_empty() { words.push(word) }
  }

  words
}

pub fn is_word_break(c: Char) -> Bool {
  if Int(c) < 128 { return word_breaks.has(u8(Int(c))) }
  c.is_space() or unicode.is_punctuation_or_symbol(c) or unicode.is_default_ignorable(c)
}

pub fn without_mark(bullet: Str) -> Str { bullet.trim_prefix("- ").trim_prefix("+ ").trim() }

pub fn has_revert(words: [Text]) -> Bool { words.any(word => revert_words.has(word)) }

pub fn ends_as_patch(text: Str) -> Bool { text.ends_with(".patch") or text.ends_with(".diff") }
