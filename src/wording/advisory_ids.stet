// Recognizes advisories' ids in a change log's words and in patches' names. `known` has every
// advisory's id and aliases, in lower case.
import ./patch_words { is_patch }
import ./words { ends_as_patch }

const id_breaks = ascii_set("/:=&#?+")

pub fn advisories_in(words: [Text], known: Set<Text>) -> List<Text> {
  claim every word in words {
    every name in possible_ids(word) {
      if known.has(name) and not is_patch(word) { result.has(name) }
    }
  }

  var advisories = List<Text>()
  for word in words {
    if is_patch(word) { continue }
    for name in possible_ids(word) {
      if known.has(name) { advisories.push_unique(name) }
    }

    // This is a link to a patch, which may have an id anywhere in its name.
    if ends_as_patch(word) {
      for name in advisories_in_name(word, known) { advisories.push_unique(name) }
    }
  }

  advisories
}

// An id may have a slash or a colon of its own, or be joined to other text by one.
pub fn possible_ids(word: Str) -> List<Str> {
  claim result.has(word) and every part in word.split('/') { result.has(part) }

  var ids: List<Str> = [word]
  for part in word.split('/') { ids.push(part) }
  for part in word.split_in(id_breaks) {
    ids.push(part)

    // This finds the id in "CVE-1-related".
    if part.cut_last('-') is (stem, some(ending)) and ending.bytes.all(c => c.is_letter()) {
      ids.push(stem)
    }
  }

  ids
}

// An id is whole if there's no letter or digit on either side of it.
pub fn advisories_in_name(patch: Str, known: Set<Text>) -> List<Text> {
  name = patch.lower_ascii()
  var advisories = List<Text>(), starts: List<Size> = [0]
  for end in 0..=name.size {
    if name.get(end) is some(byte) and (byte.is_letter() or byte.is_digit()) { continue }
    for start in starts {
      if name.slice(start, end) is some(id) and known.has(id) { advisories.push_unique(id) }
    }

    starts.push(end + 1)
  }

  advisories
}

pub fn is_like_an_id(word: Str) -> Bool { word.has('-') and word.bytes.any(c => c.is_digit()) }
