// The file of decisions, and which of them counts for a copy.
import server/scenarios { Behavior, CommandResult, Peers, run_command, set_peer_behavior }
import ../helpers { log_of }
import ./foo {
  amend, answer, decided, deferral, fixed_with_b, publish, publish_renamed_patch, publish_viewer,
  rebuild, run_deciding, vague, with_a,
}
import ./servers { Servers, with_servers }

with scenarios
with Peers = Servers()

// ## Bad files

test "a bad decision gives no report, and the message has its position" {
  (second, problem) = each(
    (
      decided("deferred", `"bundel": {"project": "foo"}`),
      "bundel isn't allowed here. Did you mean bundle?",
    ),
    (decided("fixed"), `"fixed" needs a patch`),
    (decided("deferred").replace("I looked", " "), "reason can't be blank"),
  )
  with_servers(() => {
    publish([("1.0-2", rebuild)])
    expect run_deciding([decided("fixed", with_a), second]) == CommandResult {
      exit_code: 2,
      stderr: "fixed: can't read the decisions: decision 2: {problem}\n",
    }
  })
}

test "nor is there a report if the file is missing" {
  with_servers(() => {
    publish([("1.0-2", rebuild)])
    expect run_command("--decisions gone.json") == CommandResult {
      exit_code: 2,
      stderr: "fixed: can't read the decisions: \"gone.json\": no such file or folder\n",
    }
  })
}

// ## Which decision counts

// Returns what's printed under "unused decisions".
fn unused_with(decisions: [Text]) -> Text {
  run_deciding(decisions).stdout.cut_text("\n\n  unused decisions\n").1 else ""
}

test "a decision about an upload that the history lacks, or from the future, is unused" {
  future = fixed_with_b("1.0-3").replace("2026-07-01", "2027-01-09")
  expected = """
        decision 1, about CVE-2026-1 in foo 1.0-9
          unused, since no package with such a copy has that upload in its history. On 2026-07-01 Ann decided "fixed": I looked
        decision 2, about CVE-2026-1 in foo 1.0-3
          unused, since it's dated after today. On 2027-01-09 Ann decided "fixed": I looked

    """
  with_servers(() => {
    publish_renamed_patch()
    expect answer([fixed_with_b("1.0-9"), future]).status == "open"
    expect unused_with([fixed_with_b("1.0-9"), future]) == expected
    expect answer([future], "2027-01-09").status == "fixed"

    // Neither replaces an earlier decision, or changes the exit code.
    expect answer([fixed_with_b("1.0-3"), fixed_with_b("1.0-9"), future]).exit_code == 0
  })
}

test "each other reason that a decision is unused is put in words" {
  fixed = decided("fixed", with_a)
  with_servers(() => {
    publish([("1.0-2", vague)], "a.patch")
    expect unused_with([fixed.replace("CVE", "GHSA")]).contains("no advisory has that id or alias")
    expect unused_with([decided("deferred", `"bundle": {"project": "foo", "path": "a\nb"}`)])
      .starts_with(
        "    decision 1, about CVE-2026-1 in foo 1.0-2, bundled foo in a\u{fffd}b\n      unused, since the release has no such copy"
      )

    Peers.serve("releases/r", "<html>")
    expect unused_with([fixed]).contains("the release's list of packages can't be read")
    expect answer([fixed]).status == "unknown"

    amend("2026-02-01", "")
    expect unused_with([fixed]).contains("the advisory can't be read")
    expect answer([fixed]).status == "unknown"

    Peers.change("CVE-2026-1", "2026-03-01", `"withdrawn": "a duplicate"`)
    expect unused_with([fixed]).contains("the advisory is withdrawn")
  })
}

test "a decision that's replaced, or is for another release, is passed over" {
  fixed = decided("fixed", with_a)
  elsewhere = fixed.replace(`"r"`, `"s"`)
  with_servers(() => {
    publish([("1.0-2", vague)], "a.patch")
    expect run_deciding([elsewhere]) == run_deciding([])
    expect run_deciding([fixed_with_b("1.0-2"), fixed]) == run_deciding([fixed])
  })
}

test "a bundled copy needs a decision of its own" {
  own = decided("not affected")
  bundled = decided(
    "deferred",
    `"bundle": {"project": "foo", "version": "1.0", "path": "deps/foo"}`,
  ).replace(`"foo", "version": "1.0-2"`, `"viewer", "version": "4.2-1"`)
  with_servers(() => {
    publish([("1.0-2", rebuild)])
    publish_viewer(1, "1.0")
    expect answer([own]).status == "open" and answer([bundled]).status == "open"
    expect answer([own, bundled]).status == "deferred" and unused_with([own, bundled]) == ""
    expect answer([
      own,
      bundled.replace(each(`"version": "1.0", `, `, "path": "deps/foo"`), ""),
    ]).status == "open"

    publish_viewer(2, "1.1")
    expect answer([own, bundled]).status == "open"
    expect unused_with([own, bundled]).starts_with(
      "    decision 2, about CVE-2026-1 in viewer 4.2-1, bundled foo 1.0 in deps/foo\n"
    )
  })
}

test "no decision changes what a missing or trimmed log leaves unknown" {
  decision = each(decided("fixed", with_a), decided("not affected"), deferral())
  trimmed = "{log_of("foo", "1.0", ["Rebuild.", "Rebuild."])}# Older entries have been removed"
  with_servers(() => {
    publish([("1.0-2", rebuild)], "a.patch")
    if each(true, false) {
      Peers.serve("changelogs/foo/1.0-2", trimmed)
    } else {
      set_peer_behavior("packages", Behavior { path: "/changelogs/foo", response: :status(404) })
    }

    expect answer([decision]).status == "unknown" and answer([decision]).exit_code == 1
    expect answer([decision]).line
      .starts_with("{answer([]).line}. So the decision is overruled. On ")
  })
}
