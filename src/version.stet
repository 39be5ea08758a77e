// Upstream version numbers, and their order.
part proofs/version

// Two spellings of one version, such as 1.2 and v1.2.0, have the same key.
pub type Version { pub readonly text: Text, key: List<Part> }

// A rank, then a size and a text. Comparing digits by size first orders numbers of any length.
type Part = (Int, Int, Text)

// What may follow a shared prefix, from earliest to latest: 1.2rc1 < 1.2 < 1.2+9 < 1.2k < 1.2.1.
const prerelease_rank = 0
const end_rank = 1
const build_rank = 2
const last_build_rank = 3
const word_rank = 4
const number_rank = 5

const digits = ascii_set("0123456789")
const separators = ascii_set(".-_+~")
const letters = ascii_set_where(c => c is 'a'..='z')

const digits_and_dot = ascii_set("0123456789.")

const repack_marks: List<Text> = ["dfsg", "ds", "repack"]

spec fn spelling(text: Str) -> [u8] {
  lowered = text.lower_ascii().bytes
  if lowered.first() == 'v' { lowered[1..] } else { lowered }
}

// The byte after the digits and dots that a version opens with: none for 1.2, and '~' for 1.2~rc1.
spec fn sequel(text: Str) -> u8? { spelling(text).get(spelling(text).skip(0, digits_and_dot)) }

// The values of those dotted numbers.
spec fn numbers_in(text: Str) -> [Int] { numbers_from(spelling(text), 0) }

spec fn numbers_from(text: [u8], at: Int) -> [Int] {
  decreases text.size - at
  claim every number in result { number >= 0 }

  if not (0 <= at < text.size and digits_and_dot.has(text[at])) { return [] }
  if text[at] == '.' { return numbers_from(text, at + 1) }
  end = text.skip(at, digits)
  [value_of_digits(text[at..end], 10)] + numbers_from(text, end)
}

// Returns none for text that has no place in the order, such as "trunk", 1.2.x or a commit's hash.
pub fn read(text: Str) -> Version? {
  claim if result is some(version) { version.text == text and text.size > 0 }

  // Dotted numbers are always a version, and the key holds their values.
  claim if sequel(text) is none and spelling(text).first() is some('0'..='9') { result is not none }
  claim if result is some(version) and sequel(text) is none {
    opens_with(version.key, numbers_in(text), end_rank)
      and version.key[significant(numbers_in(text))..] == [(end_rank, 0, "")]
  }

  claim if result is some(version) and sequel(text) == '~' {
    opens_with(version.key, numbers_in(text), prerelease_rank)
  }

  lowered = text.lower_ascii()
  plain = lowered.trim_prefix("v")
  if not (try plain.get(0)).is_digit() or not plain.is_ascii() or is_hash(plain) { return none }

  prove plain.bytes == spelling(text)
  spec head = plain.skip(0, digits_and_dot)
  spec numbers = numbers_in(text)
  spec is_tilde = plain.get(head) == '~'
  var key = List<Part>(), at = 0
  while at < plain.size {
    invariant if at <= head {
      are_numerals(key) and values(key) + numbers_from(plain, at) == numbers
    }

    invariant if is_tilde and at > head {
      opens_with(key, numbers, prerelease_rank)
        or (at == head + 1
          and are_numerals(key)
          and values(key) == numbers
          and prerelease_stage(plain[at..plain.skip(at, letters)], true) is not none)
    }

    start = at
    if plain[at].is_digit() {
      at = plain.skip(at, digits)
      number = plain[plain.skip(start, "0")..at]
      proof zeros_add_nothing(plain[start..at], plain.skip(start, "0") - start)
      prove is_number(number)
        and value_of_digits(number, 10) == value_of_digits(plain[start..at], 10)
      prove numbers_from(plain, start) == [value_of_digits(number, 10)] + numbers_from(plain, at)
      prove (start < head) == (at <= head)
      spec before = key
      key.push((number_rank, number.size, number))
      prove values(key) == values(before) + [value_of_digits(number, 10)]
    } else if plain[at].is_letter() {
      at = plain.skip(at, letters)
      prove at > start and at > head
      is_numbered = plain.get(at) is some(next) and next.is_digit()
      is_marked = is_numbered or plain.get(start - 1) == '~'
      word = plain[start..at]
      if word == "x" and plain.get(start - 1) == '.' and not is_numbered { return none }
      if not is_release_label(word) { end_numbers(edit key, word_part(word, is_marked)) }
    } else {
      at += 1
      if not separators.has(plain[start]) { return none }
      if plain[start] == '+' { end_numbers(edit key, (build_rank, 0, "")) }

      // A tilde marks a prerelease, so 2.0~rc1 is 2.0-rc1, and 2.0~git5 comes before both.
      word = plain[at..plain.skip(at, letters)]
      if plain[start] == '~' and prerelease_stage(word, true) is none {
        end_numbers(edit key, (prerelease_rank, 0, ""))
      }
    }
  }

  end_numbers(edit key, (end_rank, 0, ""))
  Version { text, key }
}

pub fn Version.is_before(self, other: Version) -> Bool { @key < other.key }

pub fn Version.is_same(self, other: Version) -> Bool { @key == other.key }

pub fn Version.is_zero(self) -> Bool { @key == [(end_rank, 0, "")] }

// Returns a bound that comes after 11.0.2+9 and every other build of 11.0.2, and before the next
// release.
pub fn Version.last_build(self) -> Version {
  last: Part = (last_build_rank, 0, "")
  Version { text: @text, key: @key.map(part => if part.0 == end_rank { last } else { part }) }
}

// A date with a letter, such as 20240101a, isn't a hash.
fn is_hash(text: Str) -> Bool {
  text.size >= 7
    and text.bytes.all(c => c.to_digit(16) is not none)
    and text.bytes[..text.size - 1].any(c => c.is_letter())
}

// Adds a part that isn't a number. Zeros before it don't count, so that 1.2.0 is 1.2.
fn end_numbers(edit key: List<Part>, take part: Part) {
  claim key.last() == old part
  claim if are_numerals(old key) {
    opens_with(key, values(old key), (old part).0) and key.size == significant(values(old key)) + 1
  }

  claim every at, kept in old key {
    if kept.0 != number_rank { at < key.size and key[..at + 1] == (old key)[..at + 1] }
  }

  while key.last() is some(last) and last.0 == number_rank and last.1 == 0 {
    invariant every at in key.size..(old key).size {
      (old key)[at].0 == number_rank and (old key)[at].1 == 0
    }

    _ = key.pop()
  }

  proof if are_numerals(old key) { zeros_are_gone(old key, key.size) }
  key.push(part)
}

// 2.1.12-stable is 2.1.12 itself, and not a later version.
fn is_release_label(word: Str) -> Bool { word is "stable" | "final" | "release" }

fn word_part(word: Str, is_marked: Bool) -> Part {
  stage = prerelease_stage(word, is_marked) else return (word_rank, 0, word)
  (prerelease_rank, stage, "")
}

// A word is marked by a number after it or a tilde before it. So 1.0a1 and 1.0~a are alphas, but
// 1.0.2a is a later release than 1.0.2.
table prerelease_stage(word: Str, is_marked: Bool) -> Int? {
  "dev" or "snapshot"             | _    => 1
  "canary" or "next" or "nightly" | _    => 1
  "alpha"                         | _    => 2
  "a"                             | true => 2
  "beta"                          | _    => 3
  "b"                             | true => 3
  "pre" or "preview" or "ea"      | _    => 4
  "m"                             | true => 4
  "rc" or "cr"                    | _    => 5
  "c"                             | true => 5
  _                               | _    => none
}

// Returns the upstream version that a package holds: 1.2.11 for 1:1.2.11+dfsg-2+lts1, and 1.2 for
// 1.3+really1.2-1, which is how a distribution goes back to an older version.
pub fn upstream_of(package_version: Str) -> Text {
  (first, after_epoch) = package_version.cut(':')
  var source = (after_epoch else first).cut_last('-').0
  while source.cut_text("really").1 is some(actual) { source = actual.trim_chars(separators) }

  unmarked = without_repack_marks(source)
  var upstream = unmarked[..]
  for suffix in ["~deb", "~bpo", "~lts"] { upstream = upstream.cut_text(suffix).0 }

  // What follows a plus is the packager's, such as a snapshot's date, unless it's a build number.
  for at in 1..upstream.size {
    if upstream[at] == '+' and not is_build_number(upstream[at + 1..].cut('+').0) {
      return upstream[..at]
    }
  }

  upstream
}

// All that follows a mark such as +dfsg is the packager's, but for the ~rc1 of 2.0+dfsg2~rc1.
fn without_repack_marks(take text: Text) -> Text {
  for at in reverse 1..text.size {
    rest = text.slice(at, text.size) else continue
    if not repack_marks.any(mark => rest.starts_with(mark)) or text[at - 1].is_letter() { continue }

    after = text[text.skip(text.skip(at, letters), digits_and_dot)..]
    is_prerelease = after.strip_prefix("~") is some(stage)
      and prerelease_stage(stage[..stage.skip(0, letters)].lower_ascii(), true) is not none
    text = "{text[..at].trim_chars(separators)}{if is_prerelease { after } else { "" }}"
  }

  text
}

// This is the 9 of 11.0.2+9. A date has eight digits.
fn is_build_number(text: Str) -> Bool { text.size < 8 and text.parse_digits(10) is not none }
