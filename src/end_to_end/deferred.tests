// What a "deferred" decision does.
import server/scenarios { CommandResult, Peers, run_command }
import ./foo {
  answer, decided, deferral, expect_lapse, fix_with_a, publish, rebuild, run_deciding, undo_fix,
  vague,
}
import ./servers { Servers, with_servers }

with scenarios
with Peers = Servers()

const deferred_report = """
  r: 0 open, 0 unknown, 1 deferred, 0 fixed, 0 not affected, 0 withdrawn

    deferred
      CVE-2026-1, 372 days old
        foo 1.0-2: deferred, by decision. On 2026-07-01 Ann decided "deferred" until 2027-01-08: I looked

  """

test "a deferred item shows its age, and doesn't make the exit code 1" {
  with_servers(() => {
    publish([("1.0-2", each(rebuild, vague, undo_fix))], "undo.patch a.patch")
    expect run_deciding([deferral()]) == CommandResult { exit_code: 0, stdout: deferred_report }
  })
}

test "the day after it ends, no earlier decision takes its place" {
  with_servers(() => {
    publish([("1.0-2", rebuild)])
    run = run_deciding([decided("not affected"), deferral()], "2027-01-09")
    expect run == run_deciding([deferral()], "2027-01-09")
    expect run.exit_code == 1 and run.stdout.starts_with("r: 1 open, 0 unknown, 0 deferred")
    expect run.stdout.contains("The decision has lapsed, since it ended on 2027-01-08.")
  })
}

test "a decision lapses when its copy's fix is reverted by another path" {
  with_servers(() => {
    fix = "* Partly fix CVE-2026-1 with upstream/a.patch."
    publish([("1.0-2", fix), ("1.0-3", "* Revert a.patch.")], "upstream/a.patch")
    expect_lapse(decided("deferred"), "open", "foo 1.0-3 (2026-05-01) reverts the fix")
  })
}

test "a deferral doesn't hide a fix" {
  with_servers(() => {
    publish([("1.0-2", rebuild), ("1.0-3", fix_with_a)], "a.patch")
    expect_lapse(deferral(), "fixed", "foo 1.0-3 (2026-05-01) names the advisory")

    publish([("1.0-2", fix_with_a)], "a.patch")
    expect answer([deferral()]).status == "fixed"
  })
}

test "deferred items are counted just when there's a file of decisions" {
  with_servers(() => {
    publish([("1.0-2", rebuild)])
    (plain, empty) = (run_command("--today 2027-01-08"), run_deciding([]))
    expect plain.stdout.starts_with("r: 1 open, 0 unknown, 0 fixed, 0 not affected, 0 withdrawn\n")
    expect empty
      == CommandResult { ..plain, stdout: plain.stdout.replace("unknown,", "unknown, 0 deferred,") }
  })
}
