// What the order of versions is proved to be.
part of version

// No two versions come before each other, a tie is one version, and there's no circle.
pub proof fn order_is_consistent(a: Version, b: Version, c: Version) {
  claim not (a.is_before(b) and b.is_before(a))
  claim a.is_before(b) or b.is_before(a) or a.key == b.key
  claim if a.is_before(c) { a.is_before(b) or b.is_before(c) }
}

// The first number that differs decides, by its value, so 1.9 comes before 1.10 and 1.10~rc1.
pub proof fn numbers_decide(a: Str, b: Str, at: Size) {
  require sequel(a) is none | some('~'), sequel(b) is none | some('~')
  require every i in 0..at { number_at(numbers_in(a), i) == number_at(numbers_in(b), i) }
  require number_at(numbers_in(a), at) < number_at(numbers_in(b), at)
  claim if read(a) is some(lower) and read(b) is some(higher) { lower.is_before(higher) }

  if read(a) is some(lower) and read(b) is some(higher) {
    keys_order(lower.key, numbers_in(a), higher.key, numbers_in(b), at)
  }
}

// A tilde comes before the release with the same numbers, whatever follows it. Without one, the
// same numbers are the same version, so 1.2 is 1.2.0.
pub proof fn tilde_comes_first(a: Str, release: Str) {
  require sequel(a) is none | some('~'), sequel(release) is none
  require every i in 0..max(numbers_in(a).size, numbers_in(release).size) {
    number_at(numbers_in(a), i) == number_at(numbers_in(release), i)
  }

  claim if read(a) is some(other) and read(release) is some(released) {
    other.is_before(released) == (sequel(a) == '~') and not released.is_before(other)
  }

  if read(a) is some(other) and read(release) is some(released) {
    count = significant(numbers_in(a))
    same_start(other.key, numbers_in(a), released.key, numbers_in(release), count)
  }
}

// ## Lemmas, and what a key holds

proof fn same_start(a: [Part], a_numbers: [Int], b: [Part], b_numbers: [Int], count: Int) {
  require 0 <= count <= significant(a_numbers), count <= significant(b_numbers)
  require has_numbers(a, a_numbers), has_numbers(b, b_numbers)
  require every i in 0..count { number_at(a_numbers, i) == number_at(b_numbers, i) }
  claim a[..count] == b[..count]

  prove every i in 0..count { a[i] == b[i] } by { digits_order(a[i].2, b[i].2) }
}

proof fn keys_order(a: [Part], a_numbers: [Int], b: [Part], b_numbers: [Int], at: Int) {
  require has_numbers(a, a_numbers), has_numbers(b, b_numbers), at >= 0
  require a[significant(a_numbers)].0 < number_rank
  require every number in a_numbers { number >= 0 }
  require every i in 0..at { number_at(a_numbers, i) == number_at(b_numbers, i) }
  require number_at(a_numbers, at) < number_at(b_numbers, at)
  claim a < b

  first = min(at, significant(a_numbers))
  same_start(a, a_numbers, b, b_numbers, first)
  if first < significant(a_numbers) { digits_order(a[first].2, b[first].2) }
}

proof fn zeros_are_gone(key: [Part], count: Int) {
  require are_numerals(key), 0 <= count <= key.size, count == 0 or key[count - 1].1 != 0
  require every at in count..key.size { key[at].1 == 0 }
  claim significant(values(key)) == count

  if count > 0 { digits_order(key[count - 1].2, []) }
}

spec fn number_at(numbers: [Int], at: Int) -> Int { numbers.get(at) else 0 }

spec fn is_numeral(part: Part) -> Bool {
  part.0 == number_rank and part.1 == part.2.size and is_number(part.2)
}

spec fn is_number(text: [u8]) -> Bool {
  text.first() != '0' and every byte in text { '0' <= byte <= '9' }
}

spec fn are_numerals(key: [Part]) -> Bool {
  every part in key { is_numeral(part) }
}

spec fn values(key: [Part]) -> [Int] { key.map(part => value_of_digits(part.2, 10)) }

// How many numbers are left without the zeros at their end.
spec fn significant(numbers: [Int]) -> Int {
  claim 0 <= result <= numbers.size and (result == 0 or numbers[result - 1] != 0)
  claim every at in result..numbers.size { numbers[at] == 0 }

  if numbers.last() == 0 { significant(numbers[..numbers.size - 1]) } else { numbers.size }
}

// The key has these numbers, and then a part of this rank.
spec fn opens_with(key: [Part], numbers: [Int], rank: Int) -> Bool {
  has_numbers(key, numbers) and key[significant(numbers)].0 == rank
}

spec fn has_numbers(key: [Part], numbers: [Int]) -> Bool {
  count = significant(numbers)
  count < key.size and every at in 0..count {
    is_numeral(key[at]) and value_of_digits(key[at].2, 10) == numbers[at]
  }
}

// With no zeros in front, a longer number is larger, and those of one size compare as text.
proof fn digits_order(a: [u8], b: [u8]) {
  require is_number(a), is_number(b)
  claim (value_of_digits(a, 10) == value_of_digits(b, 10)) == (a == b)
  claim (value_of_digits(a, 10) < value_of_digits(b, 10))
    == (a.size < b.size or (a.size == b.size and a.less(b)))

  decreases a.size

  if b.size > 0 { valued_on(b, 10, 1) }
  if a.size > 0 and b.size > 0 {
    digits_order(a[..a.size - 1], b[..b.size - 1])
    if a.size == b.size and a[..a.size - 1] != b[..b.size - 1] { less_before(a, b, a.size - 1) }
  }
}

proof fn zeros_add_nothing(text: [u8], count: Int) {
  require 0 <= count <= text.size, every at in 0..count { text[at] == '0' }
  claim value_of_digits(text[count..], 10) == value_of_digits(text, 10)
}
