// What a change log has to say of a fix, and the versions that need none.
import server/scenarios { Peers }
import ../helpers { log_of }
import ./foo { amend, answer, both_ids, cleared, foo_before_2, new_version, publish, uploads_of }
import ./servers { Servers, with_servers }

with scenarios
with Peers = Servers()

// ## Stated fixes

test "a completion that says it's only partial closes nothing" {
  uploads: List<(Text, Text)> = [
    ("1.0-2", "* Partly fix CVE-2026-1 with a.patch."),
    ("1.0-3", "* Complete the fix for CVE-2026-1 with b.patch, but only partly."),
  ]
  with_servers(() => {
    publish(uploads, "a.patch b.patch", both_ids)
    expect answer().line == "open, since the fix in foo 1.0-3 (2026-05-01) is partial"
  })
}

test "a pattern is neither expanded nor passed over" {
  patterned = "* Fix CVE-2026-1 with a.patch and b-[12].patch."
  marked = "* Fix CVE-2026-1 with [a.patch] and *b.patch*."
  with_servers(() => {
    for published in ["", "a.patch", "a.patch b-1.patch b-2.patch", "a.patch b-[12].patch"] {
      publish([("1.0-2", patterned)], published)
      expect answer().status == "unknown"
    }

    publish([("1.0-2", marked)], "a.patch b.patch")
    expect answer().status == "fixed"

    publish([("2.0-2", "* Revert the fix for CVE-2026-1 with undo-*.patch.")])
    expect answer().status == "open"
  })
}

test "a link is no part of a fix" {
  with_servers(() => {
    publish(uploads_of("Fix @ with a.patch, from https://example.org/1eb7682.patch"), "a.patch")
    expect answer().line == "fixed and still published: a.patch from foo 1.0-2 (2026-05-01)"

    publish(uploads_of("Fix @ with https://example.org/a.patch"), "a.patch")
    expect answer().status == "unknown"
  })
}

// ## Dropped patches

test "a backported fix counts until its patch is removed or disabled" {
  backport = "Backport the fix for @ with d/patches/a.patch."
  with_servers(() => {
    publish(uploads_of(backport), "a.patch")
    expect answer().status == "fixed"

    removal = each("Removed a.patch.", "Disable a.patch.", "Remove the fix for @.")
    publish(uploads_of("{backport} / {removal}"), "a.patch")
    expect answer().line == "open, since foo 1.0-3 (2026-05-01) dropped the fix, or a part of it"
  })
}

test "an item that opens with a drop drops every patch that it names" {
  with_servers(() => {
    publish(uploads_of("Fix @ with a.patch. / Drop b.patch and refresh a.patch."), "a.patch")
    expect answer().status == "open"
  })
}

test "a later drop takes just the list that follows it" {
  with_servers(() => {
    publish(uploads_of("Fix @ with a.patch, and drop u.patch or v.patch."), "a.patch")
    expect answer().line == "fixed and still published: a.patch from foo 1.0-2 (2026-05-01)"
  })
}

const fixed_and_undone = "Fix @ with a.patch. / Revert the fix for @ with undo.patch."

test "a patch that's dropped to restore a fix is no part of it" {
  restore = "Restore the fix for @ with a.patch{each(", and drop", ".\n  - Drop")} undo.patch."
  with_servers(() => {
    publish(uploads_of("{fixed_and_undone} / {restore}"), "a.patch undo.patch")
    expect answer().status == "open"

    publish(uploads_of("{fixed_and_undone} / {restore}"), "a.patch")
    expect answer().line == "fixed and still published: a.patch from foo 1.0-4 (2026-05-01)"
  })
}

test "nor is it the whole fix, though the word may be about something else" {
  with_servers(() => {
    publish(
      uploads_of("{fixed_and_undone} / Restore the fix for @: drop undo.patch."),
      "undo.patch",
    )
    expect answer().status == "open"

    publish(uploads_of("Fix @: drop privileges early (a.patch)."), "a.patch")
    expect answer().status == "fixed"
  })
}

// ## Versions and trimmed logs

test "a fix in a release doesn't clear its candidates or its early access builds" {
  with_servers(() => {
    publish([("2.0c1-1", new_version)])
    expect answer().status == "open"

    publish([("2.0-ea-1", new_version)])
    expect answer().status == "open"

    publish([("2.0c-1", new_version)])
    expect answer().status == "not affected"
  })
}

test "a trimmed log is unreadable for an advisory that's old enough to be in the missing part" {
  log = log_of("foo", "2.1", ["New upstream version."]).replace("Fri, 01 May", "Mon, 01 Jun")
  missing =
    "unknown, since the change log's older entries are missing, before foo 2.1-1 (2026-06-01)"
  (date, reason, exit_code) =
    each(("2026-01-01", missing, 1), ("2026-06-01", missing, 1), ("2026-06-02", "{cleared}", 0))
  with_servers(() => {
    publish([("2.1-1", new_version)])
    Peers.serve(
      "changelogs/foo/2.1-1",
      "{log}# Older entries have been removed from this changelog.",
    )
    Peers.clear_feed()

    // An amendment doesn't make the advisory any younger.
    for changed in [date, "2027-01-01"] {
      amend(changed, foo_before_2)
      expect answer().line == reason and answer().exit_code == exit_code
    }
  })
}
