pub fn item(text: Str) -> LogItem {
  ids: List<Text> = ["cve-1", "cve-2", "cve-12", "rhsa-2026:7", "sa/7"]
  read([Bullet { text, indent: 2 }], Set.of(ids))
}

test "patches are found, and an id in a patch's name isn't a mention" {
  refresh = item("Refresh debian/patches/CVE-1.patch, `CVE-2/b.diff` and d/p/C.patch.")
  expect refresh.fix_patches() == ["CVE-1.patch", "CVE-2/b.diff", "C.patch"]
  expect refresh.mentions.is_empty() and refresh.dropped.is_empty() and refresh.reverted.is_empty()
}

test "a patch can be removed without naming its advisory" {
  expect item("Drop a.patch.").dropped == ["a.patch"]
  expect item("Printing broke, so b.patch reverts a.patch").reverted == ["b.patch", "a.patch"]
  expect item("Refresh a.patch to remove fuzz") is LogItem { dropped: [], reverted: [], .. }
}

test "no text makes the reader panic" (text: Text) {
  _ = item(text)
  _ = item("Fix {text}")
}

const surroundings: List<(Text, Text)> = [
  ("", "."),
  ("(", "),"),
  ("[", "]"),
  ("<", ">"),
  ("\{", "\}"),
  ("*", "*"),
  ("**", "**."),
  ("_", "_"),
  ("|", "|"),
  ("`", "'"),
  ("“", "”"),
  ("«", "»"),
  ("", "’s"),
  ("so—", "—too"),
  ("", "…"),
  ("see\u{a0}", "\u{a0}too"),
  ("（", "）。"),
]

test "an advisory, a patch or a revert is read the same whatever marks are around it" {
  id = each("CVE-1", "RHSA-2026:7", "SA/7")
  plain = item("This reverts {id} with r.patch")
  expect plain.mentions == [id.lower_ascii()] and plain.reverted == ["r.patch"]
  for (left, right) in surroundings {
    expect item("This {left}reverts{right} {id} with r.patch") == plain
    expect item("This reverts {left}{id}{right} with r.patch") == plain
    expect item("This reverts {id} with {left}r.patch{right}") == plain
  }
}

test "an id is found in a longer word, but not in a longer id or a file's name" {
  word = each("CVE-1:again", "https://example.org/?name=CVE-1&all", "notes#CVE-1", "CVE-1-related")
  expect item("See {word}").mentions == ["cve-1"]
  expect item("See CVE-123, CVE-1-2, X-CVE-1 and CVE-1.sh").mentions.is_empty()
}

test "a patch keeps the marks and letters in its own name" {
  name = each("_a.patch", "c++.patch", "Foo::Bar.patch", "--help.patch", "é.patch")
  expect item("Add {name}.").fix_patches() == [name]
}
