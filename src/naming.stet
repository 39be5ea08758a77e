// Finds the published patches that are named for an advisory.
import unicode
import ./inventory { Package, Patch }
import ./wording/advisory_ids { advisories_in_name }

// A package may have thousands of patches and of advisories, so each name is read just once. A key
// is a package's position and an id, and its value has the positions of the patches.
pub type Index { by_id: Map<(Size, Text), List<Size>> = Map() }

// The patch's name has one of an advisory's, in any case, with no ASCII letter or digit beside it.
pub spec fn has_whole_name(patch: [u8], names: [Text]) -> Bool {
  any id in names {
    any start in 0..=patch.size - id.size {
      patch[start..start + id.size].equals_no_case_ascii(id)
        and not is_joined(patch.get(start - 1))
        and not is_joined(patch.get(start + id.size))
    }
  }
}

spec fn is_joined(neighbor: u8?) -> Bool { neighbor is some('a'..='z' | 'A'..='Z' | '0'..='9') }

// `known` has every advisory's id and aliases, in lower case.
pub fn Index.new(packages: [Package], known: Set<Text>) -> Index {
  var index = Index {}
  for position, package in packages {
    for at, patch in package.patches {
      for id in advisories_in_name(patch.name, known) {
        index.by_id.get_or_insert((position, id), []).push(at)
      }
    }
  }

  index
}

// Returns the patches of the package at this position that have one of an advisory's names, in the
// server's order.
pub fn Index.patches_for(self, position: Size, package: Package, names: [Text]) -> List<Patch> {
  claim every patch in result {
    package.patches.has(patch) and has_whole_name(patch.name, names)
  }

  var found = List<Size>()
  for id in names {
    if @by_id.get((position, id)) is some(positions) { found.extend(positions) }
  }

  found.sort()
  found.dedup()

  // The index knows only ASCII's letters and digits, so it may have more.
  found.map(at => package.patches[at]).filter(patch => is_named_for(patch.name, names))
}

// `names` are an advisory's, in lower case.
pub fn is_named_for(patch: Str, names: [Text]) -> Bool {
  claim if result { has_whole_name(patch, names) }

  for id in names {
    for start in 0..=patch.size - id.size {
      if is_whole_at(patch, start, id) { return true }
    }
  }

  false
}

fn is_whole_at(patch: Str, start: Size, id: Str) -> Bool {
  end = start + id.size
  if not (patch.slice(start, end) is some(part) and part.equals_no_case_ascii(id)) { return false }
  var before = patch[..start], after = patch[end..]
  not is_letter_or_digit(before.next_back()) and not is_letter_or_digit(after.next_char())
}

fn is_letter_or_digit(neighbor: Char?) -> Bool {
  neighbor is some(c) and (unicode.is_letter(c) or unicode.is_digit(c))
}
