# Fixed in Our Branch

This command is for a group that supports old versions of software and copies fixes into them, so that
a version number alone gives false alarms. It reads an advisory feed and a package server, and finds each
*copy* of the code that an advisory names, whether that's a package's own code or a library that it
bundles. Then it reads the package's change log to see whether a fix was applied and is still there.

Each advisory gets one status in each supported release. It's closed if it's fixed, not affected or
withdrawn, and the report shows the evidence. Otherwise it's open, unknown, or deferred by the group's
decision, and the report shows its age. The command only reads, and keeps nothing between runs.

## Running it
FEED_URL and PACKAGES_URL give the two servers' addresses. demo/ has the documents of both, so you can
try it from the top of this project:

```sh
stet build
python3 -m http.server 8765 --bind 127.0.0.1 --directory demo > /dev/null 2>&1 &
sleep 1
export FEED_URL=http://127.0.0.1:8765/feed PACKAGES_URL=http://127.0.0.1:8765/packages
tmp/main --release lts-11 --today 2027-01-08
```
```text
lts-11: 2 open, 1 unknown, 1 fixed, 0 not affected, 1 withdrawn

  open
    DEMO-2026-1, 312 days old: Overflow in inflate
      zlib 1.2.11-4: fixed and still published: inflate-bounds.patch from libz 1.2.11-2 (2026-03-05)
      viewer 4.2-3, bundled zlib 1.2.8 in deps/zlib: open, since 1.2.8 is affected (from 1.2 before 1.3) and the change log has no fix for this copy
    DEMO-2026-3, 160 days old: Scripts run in previews
      viewer 4.2-3: open, since viewer 4.2-3 (2026-08-19) dropped the fix, or a part of it

  unknown
    DEMO-2026-5, 15 days old: Header injection
      mailer 2.1-1: unknown, since the change log of mailer 2.1-1 can't be read: the peer refused it: 404

  fixed
    DEMO-2026-2: Crash on a long file name
      zlib 1.2.11-4: fixed and still published: long-name.patch from zlib 1.2.11-3 (2026-06-20), completed by long-comment.patch from zlib 1.2.11-4 (2026-10-06)
      viewer 4.2-3, bundled zlib 1.2.8 in deps/zlib: not affected, since 1.2.8 is outside the ranges (from 1.2.11 through 1.2.13)

  withdrawn
    DEMO-2026-4
      withdrawn on 2026-10-20: a duplicate of DEMO-2026-3
```

`kill $!` stops the demo's server, and `stet release` builds out/main for shipping.

Without `--release`, it reports on every release that's supported today. It exits with 0 if every
item is closed or deferred, 1 if any is open or unknown, 2 for a wrong option or address or a bad file
of decisions, and 3 if there's otherwise no report, as when the feed can't be read to its end.

## What a change log has to say
A copy is not affected if its upstream version is outside the advisory's ranges. Otherwise it needs a fix.
The program doesn't guess at prose, so an item of the log has to begin with one of these phrases, in upper
or lower case:

| The item begins with | It says that |
|-|-|
| "Fix", "Backport the fix for" or "Restore the fix for" | Its patches are the whole fix. |
| "Partly fix" or "Partially fix" | Its patches are a part of the fix. |
| "Complete the fix for" | Its patches are the rest of the fix. |
| "Drop the fix for" or "Remove the fix for" | The fix is gone. |
| "Revert the fix for" | The fix is undone, by any patches that it names. |

The advisories' ids or aliases come next. For a bundled copy, add "in bundled NAME" or "in the bundled
NAME", with its project or its path. Anything more has to follow a colon, a period, a "(", "with" or
", which". A fix has to name each of its `.patch` or `.diff` files, with or without a leading
debian/patches/, d/patches/ or d/p/. For example:

    * Fix CVE-1 and CVE-2: check the size (size.patch).
    * Backport the fix for CVE-1 in bundled zlib with d/p/zlib-size.patch.
    * Partly fix CVE-3 with first.patch.
    * Complete the fix for CVE-3 with second.patch.
    * Disable second.patch, which broke printing.
    * Revert the fix for CVE-2 with undo.patch.
    * Restore the fix for CVE-2 with size.patch, and drop undo.patch.

A fix or a completion is only partial if its item has "partly", "partially", "partial fix", "(partial",
"(incomplete" or "part 1" anywhere. So it is if a clause says little but "partial", "incomplete", "not
complete", "in part" or "first part", as "which is still incomplete" does.

Reverts aside, any other item that names the advisory makes an affected copy unknown, until a later upload
says "Fix" or drops the fix. So does a fix that names no patch, or has a pattern such as b-\*.patch, since
patterns aren't expanded. (Here and below, "Fix" stands for any phrase in the table's first row.)

### Dropping a patch
An item that begins with "Drop", "Dropped", "Remove", "Removed", "Disable" or "Disabled" drops every patch
that it names. Anywhere else, only the word "drop" counts, and it drops the patch or the list of patches
that comes straight after it. Dropping any patch of a fix reopens the copy.

### Reverts
The words for a revert are "revert", "reverts", "reverted" and "reverting", anywhere in an item. A patch
that undoes a fix keeps the copy open while it's published, even in a version that upstream fixed. The log
can say which patch that is in any of these ways:

    * Add undo.patch, reverting the fix for CVE-1.
    * Add undo.patch, reverting size.patch.
    * Add revert-CVE-1.patch.

It's followed through each item or sub-item that begins with "Rename OLD to NEW" or "Renamed OLD to NEW".

A revert that names no patch takes the fix away too, if it begins with "Revert the fix for". With looser
wording, as in `Revert "add a fast path" (CVE-1)`, it may itself be the fix. That's a *possible revert*, and
the copy is unknown until a later upload says "Fix" or drops the fix.

A line that begins with "- ", "+ " or a further indented "* " starts a sub-item. It's read together with
the bullets that it's under, so a revert doesn't bear on what only its neighbors name. NOTES.md has the
finer rules for all of this wording, and for the next two sections.

## Patches that are named for an advisory
Where neither the change log nor a decision says which patches fix a copy, its package's published
patches that are named for the advisory count as its fix. Such a name, folders included, has the
advisory's whole id or alias, in any case. So 0007-cve-2026-1.diff and CVE-2026-1/size.patch are named for
CVE-2026-1, and CVE-2026-12.patch isn't. The copy's line lists them all, in the server's order:

    foo 1.0-2: fixed by name: CVE-2026-1-2.patch, CVE-2026-1-1.patch

Names close nothing in these cases:
- The patches lack one of the advisory's `commits`, or may be for another copy in the same package.
- A published patch reverts the fix or one of them, or is named as revert-CVE-2026-1.patch is.
- The log has called the fix partial, has dropped or reverted it or a named patch, or spells out a named
  patch that isn't published. A later upload that says "Fix" makes up for that, and so does a completion
  after a partial fix.

## The group's decisions
A change log often doesn't say which patches fix an advisory, and can't say that the faulty code isn't
built or that a fix can wait. Record those in a file, and name it with `--decisions`. While the demo is
served as above:

```sh
tmp/main --release lts-11 --today 2027-01-08 --decisions demo/decisions.json
```
```text
lts-11: 0 open, 1 unknown, 1 deferred, 2 fixed, 0 not affected, 1 withdrawn

  unknown
    DEMO-2026-5, 15 days old: Header injection
      mailer 2.1-1: unknown, since the change log of mailer 2.1-1 can't be read: the peer refused it: 404. So the decision is overruled. On 2027-01-04 Ann decided "fixed": It's upstream's patch.

  deferred
    DEMO-2026-3, 160 days old: Scripts run in previews
      viewer 4.2-3: deferred, by decision. On 2026-08-20 Ben decided "deferred" until 2027-03-31: Previews are off by default.

  fixed
    DEMO-2026-1: Overflow in inflate
      zlib 1.2.11-4: fixed and still published: inflate-bounds.patch from libz 1.2.11-2 (2026-03-05)
      viewer 4.2-3, bundled zlib 1.2.8 in deps/zlib: not affected, by decision. On 2026-03-10 Ann decided "not affected": We don't build its inflate.
    DEMO-2026-2: Crash on a long file name
      zlib 1.2.11-4: fixed and still published: long-name.patch from zlib 1.2.11-3 (2026-06-20), completed by long-comment.patch from zlib 1.2.11-4 (2026-10-06)
      viewer 4.2-3, bundled zlib 1.2.8 in deps/zlib: not affected, since 1.2.8 is outside the ranges (from 1.2.11 through 1.2.13)

  withdrawn
    DEMO-2026-4
      withdrawn on 2026-10-20: a duplicate of DEMO-2026-3

  unused decisions
    decision 4, about DEMO-2026-4 in viewer 4.2-3
      unused, since the advisory is withdrawn. On 2026-09-10 Ben decided "deferred": There's no fix yet.
```

The file is JSON, `{decisions: [{id, release, package, version, bundle?, verdict, patches?, until?, by,
date, reason}]}`, where a field with `?` may be left out. `id` is an advisory's id or alias, and `package`
and `version` name the upload that was examined. A decision is about the own code of a package whose history
has that upload, or with `bundle` about the bundled copy that has just that `{project, version?, path?}`.
Of several about one copy, only the last in the file counts.

| `verdict` | What it does |
|-|-|
| `fixed` | It counts as an upload, straight after that one, that drops any earlier fix and says "Fix" with just these `patches`. It can't have an `until`. |
| `not affected` | It makes an open or unknown copy not affected, unless a patch that reverts its fix is published. |
| `deferred` | It makes an open or unknown copy deferred, which isn't closed. |

A `fixed` or `not affected` is overruled while a published patch that it doesn't list reverts one that it
does. A `not affected` or `deferred` has lapsed, and the copy is judged without it, if any of these holds:
- The package's upstream version is no longer that upload's.
- A later upload names the advisory, or reverts its fix.
- One of the decision's `patches` isn't published.
- A change dated on or after the decision altered the advisory's ranges or commits, other than its first.
- Today is after `until`.

## What the servers send
All are GET requests, and all but the change logs are JSON. A field with `?` may be left out.

| Server | Path | Answer |
|-|-|-|
| feed | `/changes?after=N` | `{latest, changes}`: the newest change's number, and the next changes after N |
| packages | `/distribution` | `{releases: [{name, supported_until?}], renames?: [{from, to}]}` |
| packages | `/releases/NAME` | `{packages}`, as they're published now |
| packages | `/changelogs/NAME/VERSION` | A change log in Debian's layout, with a length or in chunks |

A **change** is `{sequence, id, date}`, numbered from 1 with no gaps, and has one of these:
- `withdrawn`: the reason.
- `advisory`: the whole new advisory, `{summary?, aliases?, affected}`. Each of `affected` is a range
  of upstream versions, `{project, introduced?, fixed? or last_affected?, commits?}`. A copied fix
  has to carry all of its `commits`.

A **package** is `{name, version}`, and may have:
- `project`: upstream's name for it.
- `patches`: those that it applies, each `{name, commits?}`.
- `bundles`: its copies of libraries, each `{project, version?, path?}`, with upstream's version.
- `earlier_logs`: if it began a new change log when it was renamed, the `{name, version}` that each
  earlier one ends at, newest first.

A change log that has a line beginning "# Older entries have been removed" is *trimmed*. That leaves its
package's copies unknown for each advisory whose first date in the feed is on or before that of the oldest
remaining entry.

## What's proved, and what's only tested
The compiler proves the following for all inputs, in any run that doesn't crash. The proofs start from what
the program takes the servers and the change log to say. Reading that text is only tested, and "Limits"
lists the ways in which it's known to go wrong.

- **A fix counts only while it's published.** A fixed copy has at least one patch, all of its fix's patches
  are in the published package, and they carry the commits that its version needs. That's so whether the
  fix comes from the log, from names or from a decision.
- **What can't be read is never closed.** An advisory that isn't withdrawn is unknown if it, the release's
  packages or a copy's history can't be read, or if a trimmed log may have lost its entries. No decision
  changes that. If a page or a change of the feed is missing, no report is printed.
- **Each advisory has one status in each release.** It's printed once, as the feed's last change leaves it,
  with a line for each copy or else one for the item. A whole report has exit code 0 exactly when every
  item is closed or deferred.
- **Each copy is judged by itself.** Every package and bundle that an advisory names is found, through any
  chain of renames, and the item is closed exactly when all of them are. A fix that the log states for a
  bundled copy is never the standalone library's stated fix, nor the other way round.
- **A version clears a copy only if it can be read and is outside every range.**
- **A setback reopens a copy.** Once the log states that a copy's fix is partial, dropped or reverted, or
  drops one of its patches, the copy isn't fixed until a fix or a completion is stated or decided, in that
  upload or a later one. This leaves out a revert in an affected version, once a newer one is published
  that upstream fixed.
- **A published revert keeps a copy from closing.** If the log says that a patch undoes the advisory's fix,
  nothing closes the copy while that patch is published, even under a new name, unless a fix lists it as
  its own. The same goes, renames aside, for a patch that undoes one which the log states for the fix.
- **Names count only for their own advisory.** A copy that's fixed by name shows each patch that this rests
  on, and each has the advisory's whole id or alias. Names close nothing if two copies in a package may be
  affected, or if the log spells out a named patch that isn't published and no later upload says "Fix".
- **A decision bears only on its own copy,** and of several, only the last in the file does. A `not affected`
  or `deferred` changes nothing once it has lapsed.
- **Plain cases give no false alarm,** where the history is readable and whole, the log has no revert and
  there's no `fixed` decision. A version outside every range is then not affected. An affected copy is
  fixed if one item says "Fix" with published patches that carry the commits, no other item names the
  advisory, and none drops those patches.

Everything else is only tested, mostly against simple models of a package on generated histories:
- Reading JSON, change logs, their wording and the file of decisions is only tested. So is telling whether
  two paths differ only by leading folders, and whether a letter outside ASCII joins an id to a name.
- Taking upstream's version out of a package's is only tested. Versions are proved to be in one consistent
  order, with dotted numbers compared by value, but where letters and builds go in it is only tested.
- The harder reverts are only tested. Those are the ones whose copy or patches aren't plain, those of a
  patch that's renamed, and telling which version a revert with no patch was made in.
- Noticing a lapse is only tested where it depends on whether two versions or two sets of ranges are the
  same, or on a later revert that names only a patch.
- Retries, unused decisions, the words of each reason, ages, counts, the order of items, and exit codes 2
  and 3 are only tested. With simulated faults, a failing server closes nothing.
- 45,000 advisories against 40,000 packages take 10 to 25 seconds for each release, depending on the
  machine, and 230 MB. With a decision about each advisory, it's a third longer, and 280 MB.

Nothing checks what a patch does. The change log, the server's list of patches, their names and the
group's decisions are taken at their word.

## Limits
In these examples, A is an advisory that upstream fixed in 2.0, and " / " separates uploads. The patches
that an example names are published, unless it says otherwise.

### Those that wrongly close an item
1. **A patch's name is taken at its word.** A-test.patch, undo-A.patch or A.patch.disabled closes A, even if
   the log says "A isn't fixed yet".
2. **Names survive some setbacks.** They still close A after:
   - A sub-item that says "Partly fix A" or "Drop the fix for A", or the item "A-[23].patch: Dropped."
   - "A: add A-1.patch and b.patch." / "Drop b.patch.", with only A-1.patch published.
   - "Fix A: overflow in embedded fonts (a.patch, A.patch).", with a.patch gone. The words "embedded",
     "vendored" and "bundled" make a fix a mere mention, except in "in bundled NAME".
3. **A part of a fix can pass for the whole.**
   - Other words for a part are missed, as in "Fix A (1/2)", "which is an incomplete fix", "but it's
     incomplete" and "a.patch -- which is incomplete".
   - So are some patches, as in "b.dpatch", "b.patch--both" and "01.patch through 05.patch".
   - "Partly fix A with a.patch." / "Drop a.patch." / "Restore the fix for A with a.patch." is fixed.
4. **A revert can go unseen.**
   - It may be in other words ("Back out the fix"), or be joined to punctuation ("Drop/revert", "-Revert").
   - It may give the advisory in another way ("CVE-2026-{1,2}", or just its commit), or the fix's patches by
     a pattern ("Add undo.patch, reverting a-\*.patch").
   - Its patch may be wrapped at a hyphen, lack an ending (undo-fix), be named only for the fix's patch
     (revert-a.patch), or move in other words ("Rename undo.patch -> u2.patch", "Merge undo.patch into").
   - A published revert-A.patch that the log never mentions stops only names.
   - If the reverted patch was a fix only by name, or has been renamed since the fix, 2.0 or `not affected`
     closes the copy, as after "Security update." / "Add undo.patch, reverting A.patch."
5. **A revert that's seen can be excused.**
   - Any advisory's later fix may list the patch that reverts one of A's, as "Fix B with undo.patch" does.
     So may an earlier fix of A, as in "Fix A with a.patch and b.patch." / "Rewrite b.patch, reverting
     a.patch." / "Fix A with a.patch."
   - A later "Fix" outweighs "Revert the fix for A with undo-\*.patch", though undo-1.patch is published.
   - A fix outweighs "Revert the fix for A." in its own upload, and takes in a revert that's its sub-item.
   - A bundled copy's earlier versions aren't known. So once it has had a copied fix, a revert with no patch
     is taken to be about that, and 2.0 clears the copy. Even a `fixed` decision that should be overruled
     counts as such a fix, or settles a possible revert, so that the version clears the copy.
6. **A fix or a decision can reach the wrong copy.**
   - "Fix A: overflow in deps/zlib (z.patch)" and "Fix A in vendored zlib with A.patch" can close the
     package's own code. A.patch closes a bundled copy once the package's own code is at 2.0.
   - "Fix A in bundled zlib" also closes another affected bundle whose path is zlib.
   - A decision about the last upload before a package was split is about both halves.
7. **History can be cut off unnoticed.** A log that ends with Ubuntu's "# For older changelog entries" is
   taken to be whole, and entries after "Local variables:" are passed over.
8. **A version can be misread.** A fix in 2.0 clears 2.0+rc1, 2.0+git2026, 2.0-0~rc1, 2.0-milestone1,
   2.0.is.1.9, 2.0-1+really1.9, a bundle's 2.0.0-1, and a date or a hash such as 20260101. A range through
   1.9 leaves out 1.9p1 and 1.9esr. A decision about 1.0+git1 doesn't lapse at 1.0+git2.
9. **A slip in a server's data can go unnoticed.** An unknown field is ignored, even a misspelled `commits`.
   A misspelled project is not affected, and nor is Émeraude if the package says émeraude. A range from 0
   that's fixed in 0 clears every copy, a change with both `withdrawn` and `advisory` withdraws it, and an
   empty feed gives exit code 0.

### Those that give a false alarm
10. **Some wording reads as a setback.**
    - "Fix A with a.patch." / "Drop b.patch and refresh a.patch." drops both patches.
    - "Fix A: partially written files (a.patch)" is partial, and "Fix A: overflow in embedded fonts (a.patch)"
      is unknown.
    - "Revert a.patch, refresh docs.patch" holds a copy open as if docs.patch undid a.patch.
    - "Drop undo.patch, which reverted the fix for A" is a possible revert, even once undo.patch is gone.
      "Drop revert-A.patch" isn't.
11. **A fix's patch that's renamed or replaced counts as lost,** as after "Fix A with b.patch, replacing
    a.patch", or "Drop A.patch." / "Add A-v2.patch."
12. **Names don't say why they fail.** Two affected copies in a package with one A.patch both stay open, and
    their lines say only that the change log has no fix.
13. **One flaw makes a whole document unreadable.** A single line outside Debian's layout, even in an old
    entry, makes every advisory about that package unknown. `"summary": null` does so for its advisory, and
    a bundle's blank `path` for its whole release.

### Others
14. **Of two `--decisions`, the first is ignored** without a word.
15. **Time grows with a package's advisories, times its drops, times its reverts.** With 10,000, 2,000 and
    1,000 of them, it takes over half a minute.
