import ./name { Name }

const names: List<Text> = ["cve-1", "dsa-77"]

fn package_with(patches: [Text]) -> Package {
  Package {
    name: "foo",
    version: "1-1",
    project: none,
    patches: patches.map(it => Patch { name: Name.of(it) else panic("it isn't blank") }),
  }
}

// The package comes after one whose patches mustn't be taken for its own.
fn found_among(patches: [Text]) -> List<Text> {
  packages = [package_with(["CVE-1-other.patch"]), package_with(patches)]
  Index(packages, Set.of(names + ["cve-12"]))
    .patches_for(1, packages[1], names)
    .map(it => "{it.name}")
}

fn is_found(patch: Text) -> Bool { not found_among([patch]).is_empty() }

test is_found {
  "CVE-1.patch"               => true
  "0007-cve-1.diff"           => true
  "any/local-CVE-1-nscd.diff" => true
  "CVE-1/size.patch"          => true
  "CVE-12_DSA-77.patch"       => true
  "CVE-12-CVE-1"              => true
  "«CVE-1».patch"             => true
  "CVE-12.patch"              => false
  "xCVE-1.patch"              => false
  "CVE-1a.patch"              => false
  "éCVE-1.patch"              => false
  "CVE-1٢.patch"              => false
  "CVE_1.patch"               => false
}

table Piece | text: Str | is_word: Bool | is_id: Bool {
  id        | "CVE-1"   | true          | true
  alias     | "dsa-77"  | true          | true
  digit     | "2"       | true          | false
  letter    | "x"       | true          | false
  accented  | "é"       | true          | false
  dash      | "-"       | false         | false
  slash     | "/"       | false         | false
  long_dash | "—"       | false         | false
}

fn has_whole_id(pieces: [Piece]) -> Bool {
  for at, piece in pieces {
    is_joined = [at - 1, at + 1].any(beside => pieces.get(beside) is some(it) and it.is_word)
    if piece.is_id and not is_joined { return true }
  }

  false
}

fn name_of(pieces: [Piece]) -> Text { pieces.map(it => it.text).join("") }

test "just the patches with a whole id or alias are found, once each and in order" (
  drawn: List<(Piece, List<Piece>)>,
) {
  patches = drawn.map(((first, rest)) => [first] + rest)
  expect found_among(patches.map(it => name_of(it)))
    == patches.filter(it => has_whole_id(it)).map(it => name_of(it))
}
