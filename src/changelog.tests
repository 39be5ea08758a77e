import ./helpers { date }

const log = """
  zlib (1.2-3) UNRELEASED; urgency=low

    * Not published yet.

   -- Ann <ann@example.org>  Tue, 05 Jan 2027 10:00:00 +0000

  zlib (1.2-2) stable; urgency=high

    * One item
      - on two lines.
    [ Bo ]
    * Another.

   -- Bo, Jr. <bo@example.org>  Mon,  4 Jan 2027 10:00:00 +0000

  libz (1.2-1) stable; urgency=low

    * Under the old name.

   -- Ann <ann@example.org>  1 March 2020 10:00:00 +0000

  # A comment.
  """

test "the history starts at the published version" {
  [newest, oldest] = history_of("zlib", "1.2-2", log.replace("\n", each("\n", "\r\n")))
    else panic("there are two entries")
  expect newest.upload == Upload { package: "zlib", version: "1.2-2", date: date("2027-01-04") }
  expect newest.items.map(item => item.map(bullet => bullet.text))
    == [["One item", "- on two lines."], ["[ Bo ]"], ["Another."]]
  expect oldest.upload == Upload { package: "libz", version: "1.2-1", date: date("2020-03-01") }
}

// Returns each bullet of an entry's last item, after those that it's under.
fn outline(lines: Str) -> Text {
  signature = " -- Ann <ann@example.org>  1 March 2020 10:00:00 +0000"
  items = history_of("zlib", "1", "zlib (1) stable;\n{lines}\n{signature}")[0].items
  bullets = items[items.size - 1]
  var paths = List<Text>()
  for at in 0..bullets.size {
    paths.push((above(at, bullets) + [at]).map(it => bullets[it].text).join(" "))
  }

  paths.join(" | ")
}

test outline {
  "  * a\n    - b\n      + c\n    - d" => "a | a - b | a - b + c | a - d"
  "  * a\n    - b\n\n    c\n    -d"    => "a | a - b c -d"
  "  * a\n  - b\n  + c"                => "a | a - b | a + c"
  "  * a\n    - b\n\t- c\n        - d" => "a | a - b | a - b - c | a - b - d"
  "  - a\n  - b\n    - c"              => "- a | - b | - b - c"
  "  * a\n    - b\n      * c\n    - d" => "a | a - b | a - b - c | a - d"
  "  * a\n   * b\n\t* c"               => "a | a - b | a - b - c"
  "    * a\n  * b\n    * c"            => "b | b - c"
  "  * a\n    * b\n  * c"              => "c"
  "  * a\n  [ Bo ]\n    * b\n    * c"  => "c"
  "  - a\n    * b"                     => "b"
}

fn problem_in(text: Str) -> Text {
  _ = history_of("zlib", "1.2-2", text) catch e { return e.problem }
  "none"
}

test "free text and an editor's settings may follow the entries" {
  tail = each("Old Changelog:\nAnything", "Local variables:\nEnd:", "vim:set sw=2:")
  expect problem_in("{log}\n{tail}") == "none"
}

test "a log that's damaged, or is another package's, is refused" {
  expect problem_in("") == "it has no entry for that version"
  expect problem_in(log.replace("zlib", "xz")) == "it has no entry for that version"
  expect problem_in("<html>") == "line 1 isn't an entry's heading"
  expect problem_in(log.replace("  * Another", "Another")) == "line 12 should be indented"
  expect problem_in(log.replace("4 Jan", "30 Feb")) == "line 14 doesn't end with a date"
  expect problem_in(log.cut_text("old name").0) == "it ends in the middle of an entry"
}

test "no damage makes the reader panic" (position: u16, inserted: Text) {
  at = Int(position) % log.size
  _ = problem_in("{log[..at]}{inserted}{log[at + 1..]}")
}

table Word  | text: Str {
  plain     | "Drop"
  comment   | "#12"
  editor    | "vim:"
  dashes    | "--"
  heading   | "zlib (9) stable;"
  last_line | "Old Changelog:"
}

// Some of these words would mean something else at the very start of a line.
test "every item of every entry is read, in order, however it's wrapped" (
  uploads: List<List<List<Word>>>,
) {
  gap = each(" ", "\n    ", "\n\n\t")
  written =
    uploads.map(items => items.map(words => (["Item"[..]] + words.map(it => it.text)).join(gap)))
  var text = ""
  for at, items in written {
    text.add("zlib ({at}) stable; urgency=low\n\n{items.map(item => "  * {item}\n").join("")}\n")
    text.add(" -- Ann <ann@example.org>  1 March 2020 10:00:00 +0000\n\n")
  }

  for at in 0..written.size {
    expect history_of("zlib", "{at}", text)
        .map(entry => entry.items.map(bullets => bullets[0].text))
      == written[at..].map(items => items.map(item => item.replace(gap, " ")))
  }
}
