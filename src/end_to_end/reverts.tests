// What a revert in a change log does to a copy.
import server/scenarios { Peers, run_command }
import ./foo { answer, both_ids, both_lines, cleared, fix_with_a, new_version, publish, uploads_of }
import ./servers { Servers, with_servers }

with scenarios
with Peers = Servers()

// ## Sub-items

const stable_update = """
  * New upstream stable update:
    - net: check the length (CVE-2026-1)
    - Revert "usb: add a quirk"
  """

test "a neighbor's revert doesn't reopen what upstream fixed" {
  spread_out = """
    * New upstream version 2.1.

      + Fix SET ROLE.

        A rollback would revert ROLE to NONE.

      + Check the length.
        (CVE-2026-1)
    """
  with_servers(() => {
    publish([("2.1-1", each(stable_update, spread_out))], ids: both_ids)
    expect both_lines() == (cleared, cleared)
    expect run_command("").exit_code == 0
  })
}

test "a neighbor's revert changes nothing in an affected version" {
  with_servers(() => {
    item = each(stable_update, stable_update.cut_text("\n  - Revert").0)

    publish([("1.5-1", item)], ids: both_ids)
    expect both_lines()
      == (
        "unknown, since foo 1.5-1 (2026-05-01) names the advisory without saying which patches fix this copy",
        "open, since 1.5 is affected (all versions before 2.0) and the change log has no fix for this copy",
      )
  })
}

test "a neighbor's revert doesn't drop a patch" {
  update = """
    * Update patches:
      - Refresh a.patch.
      - Revert the change to the manual in b.patch.
    """
  with_servers(() => {
    publish([("1.0-2", "* Fix CVE-2026-1 with a.patch."), ("1.0-3", update)], "a.patch", both_ids)
    expect answer().line == "fixed and still published: a.patch from foo 1.0-2 (2026-05-01)"
  })
}

fn undone_by(patch: Str) -> Text {
  "open, since {patch} from foo 2.1-2 (2026-05-01) reverts the fix"
}

test "a sub-item reverts the fix that it names, and no other" {
  item = """
    * Regressions:
      - Revert the fix for CVE-2026-1 with undo.patch.
      - Add a test for CVE-2026-2.
    """
  with_servers(() => {
    publish([("2.1-2", item)], "undo.patch", both_ids)
    expect both_lines() == (undone_by("undo.patch"), cleared)

    publish([("2.1-2", item.replace(" with undo.patch", ""))], ids: both_ids)
    expect both_lines()
      == ("open, since foo 2.1-2 (2026-05-01) dropped the fix, or a part of it", cleared)
  })
}

test "a revert above several sub-items gives each advisory its own patch" {
  item = """
    * Revert upstream's changes, which broke printing:
      - CVE-2026-1 (undo-1.patch)
      - CVE-2026-2 (undo-2.patch)
    """
  with_servers(() => {
    publish([("2.1-2", item)], "undo-1.patch undo-2.patch", both_ids)
    expect both_lines() == (undone_by("undo-1.patch"), undone_by("undo-2.patch"))

    publish([("2.1-2", item)], "undo-2.patch", both_ids)
    expect both_lines() == (cleared, undone_by("undo-2.patch"))
  })
}

test "an indented star starts a sub-item" {
  listed = "* Revert these:\n  * CVE-2026-1 (undo.patch)"
  two_parts = "* Fix CVE-2026-1 with a.patch and:\n  * b.patch"
  with_servers(() => {
    publish([("2.0-2", listed)], "undo.patch")
    expect answer().status == "open"

    publish([("2.0-2", listed.replace("  *", "*"))], "undo.patch")
    expect answer().status == "not affected"

    publish([("1.0-2", two_parts)], "a.patch")
    expect answer().status == "open"

    publish([("1.0-2", two_parts)], "a.patch b.patch")
    expect answer().status == "fixed"
  })
}

// ## Reverts with a patch

test "\"reverting\" counts as a revert" {
  item = "* Add undo.patch, reverting the fix for CVE-2026-1."
  with_servers(() => {
    publish([("2.1-2", item)], "undo.patch", both_ids)
    expect both_lines() == (undone_by("undo.patch"), cleared)
  })
}

test "a revert's patch keeps the item open under a new name" {
  uploads: List<(Text, Text)> = [
    ("2.0-2", "* Revert the fix for CVE-2026-1 with undo.patch."),
    ("2.0-3", "* Rename undo.patch to 01-undo.patch."),
  ]
  again = uploads + [("2.0-4", "* Tidy:\n  - Renamed 01-undo.patch to 02-undo.patch.")]
  with_servers(() => {
    publish(uploads, "01-undo.patch", both_ids)
    expect answer().line == "open, since 01-undo.patch from foo 2.0-2 (2026-05-01) reverts the fix"

    publish(uploads)
    expect answer().status == "not affected"

    publish(again, "02-undo.patch")
    expect answer().status == "open"
  })
}

test "a patch's name may say that it reverts an advisory's fix" {
  with_servers(() => {
    for (name, expected) in [("revert-CVE-2026-1", "open"), ("revert-CVE-2026-12", "fixed")] {
      uploads: List<(Text, Text)> = [("1.0-2", fix_with_a), ("1.0-3", "* Add {name}.patch.")]

      publish(uploads, "a.patch {name}.patch")
      expect answer().status == expected
    }

    own = "revert-CVE-2026-1.patch"

    publish([("1.0-2", "* Fix CVE-2026-1 with {own}.")], own)
    expect answer().status == "fixed"
  })
}

test "a published revert counts with more or fewer leading folders, but not with others" {
  (fix, reverted, others, status) = each(
    ("upstream/a.patch", "a.patch", "undo.patch", "open"),
    ("a.patch", "patches/a.patch", "undo.patch", "open"),
    ("x/a.patch", "y/a.patch", "undo.patch y/a.patch", "fixed"),
  )
  log = "Fix @ with {fix}. / Add undo.patch, reverting {reverted}."
  with_servers(() => {
    publish(uploads_of(log), "{fix} {others}")
    expect answer().status == status
  })
}

test "a revert counts before the fix too, unless that lists it" {
  (fix, patches, status) = each(
    ("a.patch", "a.patch undo.patch", "open"),
    ("a.patch", "a.patch", "fixed"),
    ("a.patch and undo.patch", "a.patch undo.patch", "fixed"),
    ("undo.patch", "a.patch undo.patch", "fixed"),
  )
  log = "Add undo.patch, reverting a.patch. / Fix @ with {fix}."
  with_servers(() => {
    publish(uploads_of(log), patches)
    expect answer().status == status
  })
}

// ## Reverts with no patch

test "a revert that may be the fix is unknown, until a later upload says" {
  item = """
    * New upstream stable update:
      - Revert "net: add a fast path" (CVE-2026-1)
      - fs: check the size (CVE-2026-2)
    """
  with_servers(() => {
    publish([("2.1-1", item)], ids: both_ids)
    expect both_lines()
      == ("unknown, since foo 2.1-1 (2026-05-01) may have reverted the fix", cleared)

    publish([("2.1-1", item), ("2.1-2", "* Fix CVE-2026-1 with a.patch.")], "a.patch", both_ids)
    expect both_lines()
      == ("fixed and still published: a.patch from foo 2.1-2 (2026-05-01)", cleared)
  })
}

const bare_revert = "* Revert the fix for CVE-2026-1."

test "a revert with no patch in a version that upstream fixed stands until a fix is copied" {
  uploads: List<(Text, Text)> = [
    ("1.0-2", fix_with_a),
    ("2.0-1", new_version),
    ("2.0-2", bare_revert),
  ]
  restored = uploads + [("2.0-3", "* Restore the fix for CVE-2026-1 with b.patch.")]
  with_servers(() => {
    publish(uploads)
    expect answer().status == "open"

    publish(uploads + [("2.1-1", new_version)])
    expect answer().status == "open"

    publish(restored, "b.patch")
    expect answer().status == "fixed"
  })
}

test "a revert with no patch in an affected version ends with a version that upstream fixed" {
  possible = "* Update:\n  - Revert \"net: add a fast path\" (CVE-2026-1)"
  dropped = "{bare_revert}\n* Drop a.patch."
  with_servers(() => {
    publish([("1.0-2", bare_revert), ("2.1-1", new_version)])
    expect answer().status == "not affected"

    publish([("1.0-2", bare_revert), ("1.1-1", new_version)])
    expect answer().status == "open"

    publish([("1.0-2", possible), ("2.1-1", new_version)])
    expect answer().status == "not affected"

    publish([("1.0-2", possible), ("1.1-1", new_version)])
    expect answer().status == "unknown"

    publish([("1.0-2", fix_with_a), ("1.0-3", dropped), ("2.0-1", new_version)])
    expect answer().status == "not affected"
  })
}

test "a revert that has a pattern isn't left behind by a newer version" {
  revert = "* Revert the fix for CVE-2026-1 with undo-*.patch."
  with_servers(() => {
    publish([("1.0-2", revert), ("2.0-1", new_version)])
    expect answer().status == "open"
  })
}

test "a link doesn't cancel a revert of upstream's fix" {
  (item, status) = each(
    ("Revert the fix for @, see https://example.org/1eb7682.patch", "open"),
    ("Revert the fix for @ (https://example.org/pull/12.diff).", "open"),
    ("Revert the fix for @ with undo.patch, see https://example.org/1eb7682.patch", "not affected"),
  )
  with_servers(() => {
    publish(uploads_of(item, "2.0"))
    expect answer().status == status
  })
}

test "a dropped patch doesn't cancel a revert of upstream's fix" {
  item = each(
    "Revert the fix for @ in the source tree, and drop test.patch.",
    "Revert the fix for @.\n  - Drop test.patch.",
  )
  with_servers(() => {
    publish(uploads_of(item, "2.0"))
    expect answer().status == "open"
  })
}

test "so to drop a patch that reverted the fix is a possible revert, until a later Fix" {
  item = "Drop undo.patch, which reverted the fix for @."
  with_servers(() => {
    publish(uploads_of(item, "2.0"))
    expect answer().line == "unknown, since foo 2.0-2 (2026-05-01) may have reverted the fix"

    publish(uploads_of("{item} / Fix @ with a.patch.", "2.0"), "a.patch")
    expect answer().status == "fixed"
  })
}
