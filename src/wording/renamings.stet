// Reads the renames of patches in an item.
import ../changelog { Bullet }
import ../patch_path { patch_name }
import ./address
import ./words { without_mark, words_of }

pub data Renaming { from: Text, to: Text }

const rename_words: List<Text> = ["rename", "renamed"]

// `words` are the whole item's, in lower case.
pub fn read_renamings(words: [Text], bullets: [Bullet]) -> List<Renaming> {
  if not words.any(word => rename_words.has(word)) { return [] }
  bullets.flat_map(bullet => renamings_in(bullet.text))
}

// Reads each "OLD to NEW" of a bullet that opens with "Rename". A patch may be given any name, so
// these needn't end as patches do.
fn renamings_in(bullet: Str) -> List<Renaming> {
  words = words_of(without_mark(bullet))
  if not rename_words.has((words.first() else return []).lower_ascii()) { return [] }

  var renamings = List<Renaming>()
  for at in 2..words.size - 1 {
    (from, to) = (words[at - 1], words[at + 1])
    if words[at].equals_no_case_ascii("to") and not address.is_in(from) and not address.is_in(to) {
      renamings.push(Renaming { from: patch_name(from), to: patch_name(to) })
    }
  }

  renamings
}
