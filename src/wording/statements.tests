import ../wording { item }

fn summary(text: Str) -> Text {
  stated = item(text).statement else return "none"
  "{stated.action.name} {stated.advisories.join(" ")} in {stated.bundle else "own"}"
}

test summary {
  "Fix CVE-1: overflow (a.patch)"                    => "fix cve-1 in own"
  "Fix CVE-1, CVE-99 and CVE-12 with a.patch."       => "fix cve-1 cve-12 in own"
  "Restore the fix for RHSA-2026:7: a.patch"         => "fix rhsa-2026:7 in own"
  "Fix CVE-1 in the bundled ZLib (a.patch)"          => "fix cve-1 in zlib"
  "Partly fix CVE-1: a.patch"                        => "partial_fix cve-1 in own"
  "Fix CVE-1 (partially): a.patch"                   => "partial_fix cve-1 in own"
  "Complete the fix for CVE-1: a partial fix so far" => "partial_fix cve-1 in own"
  "Complete the fix for CVE-1: a.patch"              => "completion cve-1 in own"
  "Drop the fix for CVE-1."                          => "drop cve-1 in own"
  "Revert the fix for CVE-1, which broke printing"   => "revert cve-1 in own"
}

test "prose that only looks like a fix is a mention" {
  prose = item(
    each(
      "CVE-1 isn't fixed yet.",
      "Fix a regression from CVE-1's patch: a.patch",
      "Fix CVE-1 regression: a.patch",
      "Fix CVE-1 not-applicable: a.patch",
      "Fix CVE-2, CVE-1 remains: a.patch",
      "Fix CVE-1 (vendored zlib): a.patch",
      "Add a test for CVE-2/CVE-1: a.patch",
    )
  )
  expect prose.statement is none and prose.mentions.has("cve-1")
}

test "an advisory in the description isn't fixed along with the subject" {
  text = "Fix CVE-12: a.patch. CVE-1 remains."
  expect summary(text) == "fix cve-12 in own" and item(text).mentions == ["cve-1"]
}

// These are the phrases that can close an item.
fn closing_phrases() -> List<(Text, Action)> { phrases.filter(row => row.1 is :fix | :completion) }

test "a fix or a completion is partial wherever it says \"partly\" or the like" {
  (phrase, _) = each(closing_phrases())
  hedge = each("partly", "Partially", "a partial fix", "(partial)", "(incomplete)", "part 1")
  layout = each(" with a.patch, but only _", ": _, a.patch", ": a.patch - Done _.")
  expect summary("{phrase}CVE-1{layout.replace("_", hedge)}") == "partial_fix cve-1 in own"
}

test "so it is wherever a clause says so, but not if the clause is about something else" {
  (phrase, action) = each(closing_phrases())
  hedge = each("partial", "Incomplete", "not complete", "not yet complete", "in part", "first part")
  layouts: [Str] = [
    ": _, a.patch", " with a.patch [_]", " with a.patch. _.", " with a.patch; _", ": a.patch - _",
  ]
  for layout in layouts {
    for lead in ["", "still ", "which is ", "this is only ", "but the fix is "] {
      expect summary("{phrase}CVE-1{layout.replace("_", "{lead}{hedge}")}")
        == "partial_fix cve-1 in own"
    }

    for other in ["the header is {hedge}", "the last fix was {hedge}", "{hedge} input"] {
      expect summary("{phrase}CVE-1{layout.replace("_", other)}") == "{action.name} cve-1 in own"
    }
  }

  expect summary("{phrase}CVE-1: {hedge.replace(" ", "-")}.patch") == "{action.name} cve-1 in own"
}
