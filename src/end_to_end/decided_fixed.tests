// What a "fixed" decision does.
import server/scenarios { Peers }
import ../helpers { log_of }
import ./foo {
  amend, answer, by_ann, decided, fixed_with_b, foo_before_2, new_version, publish,
  publish_renamed_patch, rebuild, vague, with_a,
}
import ./servers { Servers, with_servers }

with scenarios
with Peers = Servers()

test "a decision can say which patches fix a copy" {
  fixed = decided("fixed", with_a)
  with_servers(() => {
    publish([("1.0-2", vague)], "a.patch")
    expect answer([]).status == "unknown"
    expect answer([fixed]).status == "fixed" and answer([fixed]).exit_code == 0
    expect answer([fixed]).line
      == "fixed and still published: a.patch from foo 1.0-2 (2026-05-01). {by_ann("fixed")}"
  })
}

test "but the fix has to be whole, and published" {
  fixed = decided("fixed", with_a)
  with_servers(() => {
    publish([("1.0-2", vague)])
    expect answer([fixed]).line
      == "open, since a.patch from foo 1.0-2 (2026-05-01) isn't in the published package. So the decision is overruled. {by_ann("fixed")}"

    publish([("1.0-2", vague), ("1.0-3", "* Drop a.patch.")], each("", "a.patch"))
    expect answer([fixed]).status == "open"

    publish([("1.0-2", vague)], "a.patch")
    amend("2026-01-02", foo_before_2.replace(`"fixed"`, `"commits": ["1234567"], "fixed"`))
    expect answer([fixed]).status == "open"
  })
}

const undo_a = "* Add undo.patch, reverting a.patch."

test "it's overruled by a published patch that reverts one of its own, even an earlier one" {
  fixed = decided("fixed", with_a)
  with_servers(() => {
    publish([("1.0-1", undo_a), ("1.0-2", each(rebuild, vague))], "a.patch undo.patch")
    expect answer([fixed]).status == "open"
    expect answer([fixed]).line
      == "open, since undo.patch from foo 1.0-1 (2026-05-01) reverts the fix. So the decision is overruled. {by_ann("fixed")}"
    expect answer([decided("fixed", `"patches": ["a.patch", "undo.patch"]`)]).status == "fixed"

    publish([("1.0-1", undo_a), ("1.0-2", rebuild)], "a.patch")
    expect answer([fixed]).status == "fixed"

    publish([("1.0-2", undo_a)], "a.patch undo.patch")
    expect answer([fixed]).status == "open"

    publish([("trunk-2", undo_a)], "a.patch undo.patch")
    expect answer([fixed.replace("1.0", "trunk")]).status == "unknown"

    publish([("1.0-2", undo_a.replace("undo", "und*"))], "a.patch undo.patch")
    expect answer([fixed]).status == "fixed"
  })
}

test "that leaves a copy closed if its version or the log alone closes it" {
  fixed = decided("fixed", with_a)
  later = each(
    ("2.0-1", new_version),
    ("1.0-3", "* Fix CVE-2026-1 with a.patch and undo.patch."),
    ("1.0-3", "* Drop a.patch.\n* Fix CVE-2026-1 with b.patch."),
  )
  with_servers(() => {
    publish([("1.0-2", undo_a), later], "a.patch b.patch undo.patch")
    expect answer([fixed]).line == "{answer([]).line}. The decision isn't needed. {by_ann("fixed")}"

    // But it doesn't bring back the fix that the decision replaced.
    publish(
      [("1.0-1", undo_a), ("1.0-2", "* Fix CVE-2026-1 with b.patch.")],
      "a.patch b.patch undo.patch",
    )
    expect answer([]).status == "fixed" and answer([fixed]).status == "open"
  })
}

test "it replaces the log's fix, and follows its package through a rename" {
  bar = `
    {"packages": [{"name": "bar", "version": "1.0-4", "patches": [{"name": "b.patch"}],
      "earlier_logs": [{"name": "foo", "version": "1.0-3"}]}]}
    `
  with_servers(() => {
    publish_renamed_patch()
    expect answer([]).status == "open" and answer([fixed_with_b("1.0-3")]).status == "fixed"

    Peers.serve("releases/r", bar)
    Peers.serve(
      "changelogs/bar/1.0-4",
      log_of("bar", "1.0", ["Rename the package."]).replace("1.0-1", "1.0-4"),
    )
    expect answer([fixed_with_b("1.0-3")]).status == "fixed"
    expect answer([fixed_with_b("1.0-4")]).status == "open"
  })
}

test "it isn't needed once the copy is closed on other grounds" {
  later = each(("2.0-1", new_version), ("1.0-3", "* Drop a.patch.\n* Fix CVE-2026-1 with b.patch."))
  with_servers(() => {
    publish([("1.0-2", vague), later], "b.patch")
    expect answer([decided("fixed", with_a)]).line
      == "{answer([]).line}. The decision isn't needed. {by_ann("fixed")}"
  })
}
