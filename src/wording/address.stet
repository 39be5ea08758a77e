// Tells a link in a change log from a patch's name, though both may end in .patch.
import unicode
import ./words { ends_as_patch, is_word_break }

const mark = "://"

pub fn is_in(text: Str) -> Bool { text.contains(mark) }

// Returns the text with each address cut off after its "://". An address may have marks that end a
// word, as in "?p=foo.git;f=a.patch", so its last word could pass for a patch.
pub fn cut_short(text: Str) -> Text {
  var kept = "", rest = text
  while rest.cut_text(mark) is (before, some(after)) {
    kept.add("{before}{mark}")
    rest = after[end_of(after)..]
  }

  kept + rest
}

fn end_of(address: Str) -> Size {
  var open_brackets = 0
  for (at, c) in unicode.char_indices(address) {
    if not is_word_break(c) { continue }
    if ends_as_patch(address[..at]) { return at }
    match c {
      ',' | ';' | '\'' => {}
      '(' | '[' => open_brackets += 1
      ')' | ']' if open_brackets > 0 => open_brackets -= 1
      else => return at
    }
  }

  address.size
}
