// Draws an address, and compares an item that has it with the same item where a plain word stands
// in its place.
import ../changelog { Bullet }
import ../wording { LogItem }

table Piece | text: Str {
  folder    | "commit/"
  query     | "?id="
  semicolon | "p=foo.git;f="
  comma     | "1,2"
  brackets  | "foo_(bar)/"
  host      | "[::1]/"
  star      | "*"
  revert    | "x-revert-"
  name      | "a"
}

table Ending | text: Str {
  patch      | "1.patch"
  diff       | "/a.diff"
  page       | "1"
}

const items: List<Text> = [
  "Fix CVE-1 with a.patch, from % and b.patch",
  "Fix CVE-1 with %",
  "Revert the fix for CVE-1, see %.",
  "Revert the fix for CVE-1 (%),undo.patch",
  "Revert the fix for CVE-1 with [undo.patch](%).",
  "Add undo.patch, reverting <%>",
  "Add “%”, reverting a.patch",
  "Drop a.patch,% too",
]

fn item(text: Str) -> LogItem {
  ids: List<Text> = ["cve-1", "cve-2"]
  wording.read([Bullet { text, indent: 2 }], Set.of(ids))
}

test "an address is neither a patch nor a pattern, and hides none" (
  pieces: List<Piece>,
  ending: Ending,
) {
  link = "https://example.org/{pieces.map(it => it.text).join("")}{ending.text}"
  for text in items {
    expect item(text.replace("%", link)) == item(text.replace("%", "upstream"))
  }
}

test "one that ends as a patch does may have a patch straight after it" {
  expect item("Add https://example.org/1.patch{each(",", ";", "(")}a.patch").fix_patches()
    == ["a.patch"]
}

test "nothing is renamed to one, or from one" {
  text = each("Rename a.patch to %", "Rename % to a.patch")
  expect item(text.replace("%", "https://example.org/b.patch")).renamings.is_empty()
}

test "an id in one counts, however it ends" {
  path = each("CVE-1", "CVE-1/a.patch", "CVE-1.patch", "01-revert-CVE-1-a.diff", "?id=CVE-1&a.diff")
  expect item("See https://example.org/{path}") == item("See CVE-1")
  expect item("See https://example.org/CVE-12.patch").mentions.is_empty()
}
