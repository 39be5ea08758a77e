// What a "not affected" decision does.
import server/scenarios { Peers }
import ./foo {
  amend, answer, both_ids, by_ann, decided, expect_lapse, fix_with_a, foo_before_2, new_version,
  publish, rebuild, undo_fix, vague, with_a,
}
import ./servers { Servers, with_servers }

with scenarios
with Peers = Servers()

test "a decision can say that a copy isn't affected" {
  clearing = decided("not affected")
  with_servers(() => {
    publish([("1.0-2", each(rebuild, vague))])
    expect answer([clearing]).line == "not affected, by decision. {by_ann("not affected")}"
    expect answer([clearing]).status == "not affected" and answer([clearing]).exit_code == 0

    publish([("1.0-2", rebuild), (each("1.0-3", "1:1.0.0+dfsg-1"), rebuild)])
    expect answer([clearing]).status == "not affected"
  })
}

// ## Lapses

test "it lapses with a new upstream version, or a later upload that names the advisory" {
  (later, status, why) = each(
    (("1.1-1", new_version), "open", "the package's upstream version is now 1.1"),
    (
      ("1.0-3", "* Add a test for CVE-2026-1."),
      "unknown",
      "foo 1.0-3 (2026-05-01) names the advisory",
    ),
    (
      ("1.0-3", "* Add revert-CVE-2026-1.patch."),
      "open",
      "foo 1.0-3 (2026-05-01) names the advisory",
    ),
  )
  with_servers(() => {
    publish([("1.0-2", rebuild), later])
    expect_lapse(decided("not affected"), status, why)
  })
}

test "it lapses when a patch of the fix is reverted, but not when one is just dropped" {
  with_servers(() => {
    publish([("1.0-2", fix_with_a), ("1.0-3", "* Revert a.patch.")])
    expect_lapse(decided("not affected"), "open", "foo 1.0-3 (2026-05-01) reverts the fix")

    publish([
      ("1.0-2", fix_with_a),
      ("1.0-3", each("* Drop a.patch.", "* Drop a.patch.\n* Revert b.patch.")),
    ])
    expect answer([decided("not affected")]).status == "not affected"
  })
}

test "it lapses unless its patches are published" {
  clearing = decided("not affected", `"patches": ["a.patch", "debian/patches/off.patch"]`)
  with_servers(() => {
    publish([("1.0-2", rebuild)], "a.patch")
    expect_lapse(clearing, "open", "off.patch isn't in the published package")

    publish([("1.0-2", rebuild)], "a.patch off.patch")
    expect answer([clearing]).status == "not affected"
  })
}

test "it lapses if the advisory's ranges are altered on its day or later" {
  (clearing, moved) = (decided("not affected"), foo_before_2.replace("2.0", "2.1"))
  with_servers(() => {
    publish([("1.0-2", rebuild)])
    amend("2026-06-30", moved)
    amend("2026-07-01", "\"summary\": \"Overflow\", {moved}")
    expect answer([clearing]).status == "not affected"

    publish([("1.0-2", rebuild)])
    amend("2026-07-01", moved)
    expect_lapse(clearing, "open", "the advisory's ranges or commits were altered on 2026-07-01")

    Peers.clear_feed()
    amend("2026-08-01", moved)
    expect answer([clearing]).status == "not affected"
  })
}

// ## Reverts that overrule it

test "a published revert overrules it, as it does a fix" {
  with_servers(() => {
    publish([("1.0-2", undo_fix)], "undo.patch a.patch")
    expect answer([each(decided("not affected"), decided("fixed", with_a))]).status == "open"
    expect answer([decided("not affected")]).line
      .contains("The decision is overruled, since undo.patch reverts the fix and is published.")

    publish([("1.0-2", undo_fix)], "a.patch")
    expect answer([decided("not affected")]).status == "not affected"
  })
}

test "it does so however it's found, and whatever else keeps the copy from closing" {
  (earlier, examined) = each(
    (undo_fix.replace("undo", "old"), "* Rename old.patch to undo.patch."),
    (fix_with_a, "* Add undo.patch, reverting a.patch."),
    (rebuild, undo_fix.replace("undo", "und*")),
    (fix_with_a, "* Add und*.patch, reverting a.patch."),
    (undo_fix, "* Revert \"a fast path\" (CVE-2026-1)"),
  )
  upstream = each("1.0", "trunk")
  clearing = decided("not affected").replace("1.0", upstream)
  uploads: List<(Text, Text)> = [("{upstream}-1", earlier), ("{upstream}-2", examined)]
  with_servers(() => {
    publish(uploads, "undo.patch")
    expect answer([clearing]).status == answer([]).status
    expect answer([clearing]).line.contains("The decision is overruled, since ")

    publish(uploads)
    expect answer([clearing]).status == "not affected"
  })
}

test "a revert that has a pattern overrules it while any patch at all is published" {
  why = "foo 1.0-2 (2026-05-01) reverts the fix with patches that may still be published"
  with_servers(() => {
    publish([("1.0-2", "* Revert the fix for @ with undo-*.patch.")], "docs.patch")
    expect answer([decided("not affected")]).status == "open"
    expect answer([decided("not affected")]).line
      .contains("The decision is overruled, since {why}.")
  })
}

const with_off = `"patches": ["off.patch"]`
const undo_off = "* Add on.patch, reverting off.patch."

test "a published patch that reverts one of its own overrules it, whichever upload says so" {
  clearing = decided("not affected", with_off)
  why = "The decision is overruled, since on.patch reverts one of its patches and is published"
  at = each(0..3)
  uploads = ["1.0-1", "1.0-2", "1.0-3"].map(
    it => ("{it}", "{if it == "1.0-{at + 1}" { undo_off } else { rebuild }}")
  )
  with_servers(() => {
    publish(uploads, "off.patch on.patch")
    expect answer([clearing]).status == "open"
    expect answer([clearing]).line == "{answer([]).line}. {why}. {by_ann("not affected")}"
    expect answer([clearing.replace(`"off.patch"`, `"off.patch", "on.patch"`)]).status
      == "not affected"
    expect answer([decided("not affected")]).status == "not affected"
    expect answer([decided("deferred", with_off)]).status == "deferred"

    publish(uploads, "off.patch docs.patch")
    expect answer([clearing]).status == "not affected"
  })
}

test "either patch may be renamed or in another folder, and the revert may have a pattern" {
  (earlier, later) = each(
    (undo_off.replace("on.", "old."), "* Rename old.patch to on.patch."),
    (undo_off.replace("off.", "old."), "* Rename mid.patch to off.patch, old.patch to mid.patch."),
    (undo_off.replace("on.", "any/on.").replace("off.", "any/off."), rebuild),
    (undo_off.replace("on.", "o[nm]."), rebuild),
    (undo_off, "* Fix CVE-2026-2 with on.patch."),
  )
  with_servers(() => {
    publish([("1.0-2", earlier), ("1.0-3", later)], "off.patch on.patch", both_ids)
    expect answer([decided("not affected", with_off)]).line.contains("reverts one of its patches")

    publish([("1.0-2", earlier), ("1.0-3", later)], "off.patch")
    expect answer([decided("not affected", with_off)]).status == "not affected"
  })
}

test "a patch that its own plainly reverts doesn't overrule it" {
  (item, status) = each(
    ("Add off.patch, reverting on.patch.", "not affected"),
    ("Add off.patch, which reverts `d/p/on.patch`.", "not affected"),
    ("Revert on.patch with off.patch.", "not affected"),
    ("Revert off.patch with on.patch.", "open"),
    ("Add the revert on.patch for off.patch.", "open"),
    ("off.patch needs reverting (on.patch).", "open"),
    ("off.patch is reverted by on.patch.", "open"),
    (
      "Update:\n  - Add on.patch, reverting off.patch.\n  - Add b.patch, reverting on.patch.",
      "open",
    ),
  )
  with_servers(() => {
    publish([("1.0-2", "* {item}")], "off.patch on.patch")
    expect answer([decided("not affected", with_off)]).status == status
  })
}

test "a neighbor's revert doesn't overrule it" {
  item = "* Update:\n  - Refresh off.patch.\n  - Add on.patch, reverting b.patch."
  with_servers(() => {
    publish([("1.0-2", item)], "off.patch on.patch b.patch")
    expect answer([decided("not affected", with_off)]).status == "not affected"
  })
}
