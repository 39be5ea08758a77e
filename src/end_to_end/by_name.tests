// When the patches that are named for an advisory fix a copy.
import server/scenarios { CommandResult, Peers, run_command }
import ../helpers { log_of }
import ./foo {
  amend, answer, both_ids, both_lines, by_ann, cleared, decided, fix_with_a, foo_before_2,
  new_version, publish, publish_viewer, second_id, uploads_of, vague, with_a,
}
import ./servers { Servers, with_servers }

with scenarios
with Peers = Servers()

// ## Which patches count

const security_update = "* Security update."
const named = "CVE-2026-1.patch"

const by_name_report = """
  r: 0 open, 0 unknown, 1 fixed, 0 not affected, 0 withdrawn

    fixed
      CVE-2026-1
        foo 1.0-2: fixed by name: CVE-2026-1.patch

  """

test "a published patch that's named for the advisory fixes it, with no option" {
  with_servers(() => {
    publish([("1.0-2", each(security_update, vague))], named)
    expect run_command("--today 2027-01-08")
      == CommandResult { exit_code: 0, stdout: by_name_report }
  })
}

test "the name has to have the whole id or an alias, anywhere and in any case" {
  patch = each(
    "0007-cve-2026-1.diff",
    "any/local-CVE-2026-1-nscd.diff",
    "CVE-2026-1/size.patch",
    "DSA-77.patch",
  )
  with_servers(() => {
    publish([("1.0-2", security_update)], patch)
    amend("2026-01-01", "\"aliases\": [\"DSA-77\"], {foo_before_2}")
    expect answer([]).line == "fixed by name: {patch}"

    publish([("1.0-2", security_update)], "CVE-2026-12.patch xCVE-2026-1.patch")
    expect answer([]).status == "open"
  })
}

test "the line has each named patch, in the server's order" {
  with_servers(() => {
    publish([("1.0-2", security_update)], "CVE-2026-1-2.patch docs.patch CVE-2026-1-1.patch")
    expect answer([]).line == "fixed by name: CVE-2026-1-2.patch, CVE-2026-1-1.patch"
  })
}

test "one patch may be named for several advisories, and fixes no others" {
  both = "CVE-2026-1_CVE-2026-2.patch"
  with_servers(() => {
    publish([("1.0-2", security_update)], both, both_ids)
    expect both_lines() == ("fixed by name: {both}", "fixed by name: {both}")

    publish([("1.0-2", security_update)], named, both_ids)
    expect answer(id: second_id).line.starts_with("open, ")
  })
}

test "the named patches have to carry the advisory's commits" {
  release = `
    {"packages": [{"name": "foo", "version": "1.0-2", "patches": [
      {"name": "CVE-2026-1-1.patch", "commits": ["1111111"]},
      {"name": "CVE-2026-1-2.patch", "commits": ["2222222"]},
      {"name": "other.patch", "commits": ["3333333"]}
    ]}]}
    `
  (commits, status) =
    each((`"1111111", "2222222aaa"`, "fixed by name"), (`"1111111", "3333333"`, "open"))
  with_servers(() => {
    publish([("1.0-2", security_update)])
    Peers.serve("releases/r", release)
    amend("2026-01-02", foo_before_2.replace(`"fixed"`, "\"commits\": [{commits}], \"fixed\""))
    expect answer([]).status == status
  })
}

test "a patch whose name says that it's a revert fixes nothing, and lets no other" {
  with_servers(() => {
    publish([("1.0-2", security_update)], "revert-{named} {each("", named)}")
    expect answer([]).status == "open"
  })
}

test "a name closes no copy in another package" {
  release = `
    {"packages": [
      {"name": "foo", "version": "1.0-2", "patches": [{"name": "CVE-2026-1.patch"}]},
      {"name": "viewer", "version": "4.2-1", "bundles": [{"project": "foo", "version": "1.0"}]}
    ]}
    `
  with_servers(() => {
    publish([("1.0-2", security_update)])
    publish_viewer(1, "1.0")
    Peers.serve("releases/r", release)
    expect answer([]).status == "open" and answer([]).line == "fixed by name: {named}"
  })
}

// ## What outranks them

test "a copy that's closed on other grounds keeps its line" {
  stated = "fixed and still published: a.patch from foo 1.0-2 (2026-05-01)"
  with_servers(() => {
    publish([("2.0-1", new_version)], "{named} a.patch")
    expect answer([]).line == cleared.replace("2.1", "2.0")

    publish([("1.0-2", fix_with_a)], "{named} a.patch")
    expect answer([]).line == stated

    publish([("1.0-2", security_update)], "{named} a.patch")
    expect answer([decided("fixed", with_a)]).line == "{stated}. {by_ann("fixed")}"
  })
}

test "a name doesn't stand in for a stated or decided fix that's gone" {
  with_servers(() => {
    publish([("1.0-2", fix_with_a)], named)
    expect answer([]).status == "open"

    publish([("1.0-2", security_update)], named)
    expect answer([decided("fixed", with_a)]).status == "open"
  })
}

test "the other decisions aren't needed once it's fixed by name" {
  verdict = each("deferred", "not affected")
  with_servers(() => {
    publish([("1.0-2", security_update)], named)
    expect answer([decided(verdict)]).status == "fixed by name"
    expect answer([decided(verdict)]).line
      == "fixed by name: {named}. The decision isn't needed. {by_ann(verdict)}"
  })
}

test "but one that has lapsed says so, even if it ended before it was made" {
  with_servers(() => {
    publish([("1.0-2", security_update)], named)
    expect answer([decided("deferred", `"until": "2026-06-30"`)]).line.starts_with(
      "fixed by name: {named}. The decision has lapsed, since it ended on 2026-06-30. On "
    )
  })
}

test "no name changes what a missing or trimmed log leaves unknown" {
  trimmed = "{log_of("foo", "1.0", ["Rebuild.", "Rebuild."])}# Older entries have been removed"
  with_servers(() => {
    publish([("1.0-2", security_update)], named)
    Peers.serve("changelogs/foo/1.0-2", each(trimmed, "<html>"))
    expect answer([]).status == "unknown"
  })
}

// ## Setbacks

test "what's left of a fix doesn't close by name, until a later upload says \"Fix\"" {
  log = each(
    "Add @-1.patch and @-2.patch.",
    "Add @-1.patch and @-2.patch. / @-2.patch: Dropped.",
    "Security update. / Drop @-[23].patch.",
    "Security update. / Patches:\n  - Drop @-2.patch, which broke printing.",
    "Fix @ with a.patch and @-[12].patch.",
  )
  with_servers(() => {
    publish(uploads_of(log), "@-1.patch")
    expect answer().status is "open" | "unknown"

    publish(uploads_of("{log} / Fix @."), "@-1.patch")
    expect answer().line == "fixed by name: CVE-2026-1-1.patch"
  })
}

test "but all of it does" {
  (item, patches) = each(
    ("Add @-1.patch and @-2.patch.", "@-1.patch @-2.patch"),
    ("debian/patches/@-*.patch: check sizes.", "@-1.patch @-2.patch"),
    ("Add @.patch.", "upstream/@.patch"),
    ("Security update, from https://example.org/@.patch", "@-1.patch"),
  )
  with_servers(() => {
    publish(uploads_of(item), patches)
    expect answer().status == "fixed by name"
  })
}

test "names don't close a fix that an item opens by calling partial, or by dropping" {
  item = each(
    "Partly fix @ by checking the size.",
    "Partially fix @ in the parser (@.patch).",
    "Partly fix @; the rest will follow.",
    "Partly fix @ with @.patch: overflow in embedded fonts.",
    "Drop the fix for @ because it broke printing.",
  )
  with_servers(() => {
    publish(uploads_of(item), "@.patch")
    expect answer().status is "open" | "unknown"

    publish(uploads_of("{item} / Complete the fix for @."), "@.patch")
    expect answer().status == if item.starts_with("Part") { "fixed by name" } else { "unknown" }
  })
}

test "they survive the setbacks that README.md gives as a limit" {
  (log, patch) = each(
    ("Security update:\n  - Partly fix @.", "@.patch"),
    ("@-[23].patch: Dropped.", "@.patch"),
    ("@: add @-1.patch and b.patch. / Drop b.patch.", "@-1.patch"),
  )
  with_servers(() => {
    publish(uploads_of(log), patch)
    expect answer().status == "fixed by name"
  })
}

test "a drop in a bundle that the package lacks holds back its own code only if that's all it has" {
  with_zlib = `
    {"packages": [{"name": "foo", "version": "1.0-2", "patches": [{"name": "CVE-2026-1.patch"}],
      "bundles": [{"project": "zlib", "version": "1.3"}]}]}
    `
  with_servers(() => {
    publish(uploads_of("Drop the fix for @ in bundled xz."), named)
    expect answer().status == "open"

    Peers.serve("releases/r", with_zlib)
    amend("2026-01-01", foo_before_2.replace("]", `, {"project": "zlib", "fixed": "1.3"}]`))
    expect answer().line == "fixed by name: {named}"
  })
}
