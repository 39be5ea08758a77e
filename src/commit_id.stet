// The hashes of upstream's commits, which may be shortened.

// Git's shortest abbreviation of a hash.
const min_commit_size = 7

// One spelling may be the other's start, if it's no shorter than Git would make it.
pub spec fn is_spelling_of(a: [u8], b: [u8]) -> Bool {
  shared = min(a.size, b.size)
  (shared >= 7 or a.size == b.size) and a[..shared].equals_no_case_ascii(b[..shared])
}

pub fn is_same(a: Str, b: Str) -> Bool {
  claim result == is_spelling_of(a, b)

  shared = max(min(a.size, b.size), min_commit_size)
  a.bytes.first_items(shared).equals_no_case_ascii(b.bytes.first_items(shared))
}
