fn item(text: Str) -> Item {
  ids: List<Text> = ["cve-1", "cve-2", "cve-12", "rhsa-2026:7", "sa/7"]
  read([Bullet { text, indent: 2 }], Set.of(ids))
}

fn summary(text: Str) -> Text {
  stated = item(text).statement else return "none"
  "{stated.action.name} {stated.advisories.join(" ")} in {stated.bundle else "own"}"
}

test summary {
  "Fix CVE-1: overflow (a.patch)"                    => "fix cve-1 in own"
  "Fix CVE-1, CVE-99 and CVE-12 with a.patch."       => "fix cve-1 cve-12 in own"
  "Restore the fix for RHSA-2026:7: a.patch"         => "fix rhsa-2026:7 in own"
  "Fix CVE-1 in the bundled ZLib (a.patch)"          => "fix cve-1 in zlib"
  "Partly fix CVE-1: a.patch"                        => "partial_fix cve-1 in own"
  "Fix CVE-1 (partially): a.patch"                   => "partial_fix cve-1 in own"
  "Complete the fix for CVE-1: a partial fix so far" => "partial_fix cve-1 in own"
  "Complete the fix for CVE-1: a.patch"              => "completion cve-1 in own"
  "Drop the fix for CVE-1."                          => "drop cve-1 in own"
  "Revert the fix for CVE-1, which broke printing"   => "revert cve-1 in own"
}

test "prose that only looks like a fix is a mention" {
  prose = item(
    each(
      "CVE-1 isn't fixed yet.",
      "Fix a regression from CVE-1's patch: a.patch",
      "Fix CVE-1 regression: a.patch",
      "Fix CVE-1 not-applicable: a.patch",
      "Fix CVE-2, CVE-1 remains: a.patch",
      "Fix CVE-1 (vendored zlib): a.patch",
      "Add a test for CVE-2/CVE-1: a.patch",
    )
  )
  expect prose.statement is none and prose.mentions.has("cve-1")
}

test "an advisory in the description isn't fixed along with the subject" {
  text = "Fix CVE-12: a.patch. CVE-1 remains."
  expect summary(text) == "fix cve-12 in own" and item(text).mentions == ["cve-1"]
}

test "patches are found, and an id in a patch's name isn't a mention" {
  refresh = item("Refresh debian/patches/CVE-1.patch, `CVE-2/b.diff` and d/p/C.patch.")
  expect refresh.patches == ["CVE-1.patch", "CVE-2/b.diff", "C.patch"]
  expect refresh.mentions.is_empty() and refresh.dropped.is_empty() and refresh.reverted.is_empty()
}

test "a patch can be removed without naming its advisory" {
  expect item("Drop a.patch.").dropped == ["a.patch"]
  expect item("Printing broke, so b.patch reverts a.patch").reverted == ["b.patch", "a.patch"]
  expect item("Refresh a.patch to remove fuzz") is Item { dropped: [], reverted: [], .. }
}

test "no text makes the reader panic" (text: Text) {
  _ = item(text)
  _ = item("Fix {text}")
}

const surroundings: List<(Text, Text)> = [
  ("", "."),
  ("(", "),"),
  ("[", "]"),
  ("<", ">"),
  ("\{", "\}"),
  ("*", "*"),
  ("**", "**."),
  ("_", "_"),
  ("|", "|"),
  ("`", "'"),
  ("“", "”"),
  ("«", "»"),
  ("", "’s"),
  ("so—", "—too"),
  ("", "…"),
  ("see\u{a0}", "\u{a0}too"),
  ("（", "）。"),
]

test "an advisory, a patch or a revert is read the same whatever marks are around it" {
  id = each("CVE-1", "RHSA-2026:7", "SA/7")
  plain = item("This reverts {id} with r.patch")
  expect plain.mentions == [id.lower_ascii()] and plain.reverted == ["r.patch"]
  for (left, right) in surroundings {
    expect item("This {left}reverts{right} {id} with r.patch") == plain
    expect item("This reverts {left}{id}{right} with r.patch") == plain
    expect item("This reverts {id} with {left}r.patch{right}") == plain
  }
}

test "an id is found in a longer word, but not in a longer id or a file's name" {
  word = each("CVE-1:again", "https://example.org/?name=CVE-1&all", "notes#CVE-1", "CVE-1-related")
  expect item("See {word}").mentions == ["cve-1"]
  expect item("See CVE-123, CVE-1-2, X-CVE-1 and CVE-1.sh").mentions.is_empty()
}

test "a patch keeps the marks and letters in its own name" {
  name = each("_a.patch", "c++.patch", "Foo::Bar.patch", "--help.patch", "é.patch")
  expect item("Add {name}.").patches == [name]
}

// These are the phrases that can close an item.
fn closing_phrases() -> List<(Text, Action)> { phrases.filter(row => row.1 is :fix | :completion) }

test "a fix or a completion is partial wherever it says \"partly\" or the like" {
  (phrase, _) = each(closing_phrases())
  hedge = each("partly", "Partially", "a partial fix", "(partial)", "(incomplete)", "part 1")
  layout = each(" with a.patch, but only _", ": _, a.patch", ": a.patch - Done _.")
  expect summary("{phrase}CVE-1{layout.replace("_", hedge)}") == "partial_fix cve-1 in own"
}

test "so it is wherever a clause says so, but not if the clause is about something else" {
  (phrase, action) = each(closing_phrases())
  hedge = each("partial", "Incomplete", "not complete", "not yet complete", "in part", "first part")
  layouts: [Str] = [
    ": _, a.patch", " with a.patch [_]", " with a.patch. _.", " with a.patch; _", ": a.patch - _",
  ]
  for layout in layouts {
    for lead in ["", "still ", "which is ", "this is only ", "but the fix is "] {
      expect summary("{phrase}CVE-1{layout.replace("_", "{lead}{hedge}")}")
        == "partial_fix cve-1 in own"
    }

    for other in ["the header is {hedge}", "the last fix was {hedge}", "{hedge} input"] {
      expect summary("{phrase}CVE-1{layout.replace("_", other)}") == "{action.name} cve-1 in own"
    }
  }

  expect summary("{phrase}CVE-1: {hedge.replace(" ", "-")}.patch") == "{action.name} cve-1 in own"
}
