# Fixed in Our Branch

A command for a group that keeps old versions and copies fixes into them. It reads an advisory feed
and a package server, and gives each advisory one status in each supported release: open, unknown,
fixed, not affected or withdrawn, or deferred if the group has decided that it can wait. It prints the
age of what isn't closed, and the evidence for what is. It only reads, and keeps nothing between runs.

## Running it
Build it with `stet release`. demo/ has the documents of both servers, so try it on those:

```sh
python3 -m http.server 8765 --bind 127.0.0.1 --directory demo > /dev/null 2>&1 &
sleep 1
export FEED_URL=http://127.0.0.1:8765/feed PACKAGES_URL=http://127.0.0.1:8765/packages
out/main --release lts-11 --today 2027-01-08
kill $!
```
```text
lts-11: 2 open, 1 unknown, 1 fixed, 0 not affected, 1 withdrawn

  open
    DEMO-2026-1, 312 days old: Overflow in inflate
      zlib 1.2.11-4: fixed and still published: inflate-bounds.patch from libz 1.2.11-2 (2026-03-05)
      viewer 4.2-3, bundled zlib 1.2.8 in deps/zlib: open, since 1.2.8 is affected (from 1.2 before 1.3) and the change log has no fix for this copy
    DEMO-2026-3, 160 days old: Scripts run in previews
      viewer 4.2-3: open, since viewer 4.2-3 (2026-08-19) dropped the fix, or a part of it

  unknown
    DEMO-2026-5, 15 days old: Header injection
      mailer 2.1-1: unknown, since the change log of mailer 2.1-1 can't be read: the peer refused it: 404

  fixed
    DEMO-2026-2: Crash on a long file name
      zlib 1.2.11-4: fixed and still published: long-name.patch from zlib 1.2.11-3 (2026-06-20), completed by long-comment.patch from zlib 1.2.11-4 (2026-10-06)
      viewer 4.2-3, bundled zlib 1.2.8 in deps/zlib: not affected, since 1.2.8 is outside the ranges (from 1.2.11 through 1.2.13)

  withdrawn
    DEMO-2026-4
      withdrawn on 2026-10-20: a duplicate of DEMO-2026-3
```

Without `--release`, it reports on every release that's supported today. It exits with 0 if every
item is closed or deferred, 1 if any is open or unknown, 2 for a wrong option or address or a bad file
of decisions, and 3 if there's otherwise no report, as when the feed can't be read to its end.

## Patches that are named for an advisory
Where neither the change log nor a decision says which patches fix a copy, its package's published
patches that are named for the advisory count as its fix. Such a name, folders included, has the
advisory's whole id or alias, in any case, with no letter or digit straight before or after it. So
0007-cve-2026-1.diff and CVE-2026-1/size.patch are named for CVE-2026-1, and CVE-2026-12.patch isn't.
One patch may be named for several advisories. The copy's line lists them all, in the server's order:

    foo 1.0-2: fixed by name: CVE-2026-1-2.patch, CVE-2026-1-1.patch

A `not affected` or `deferred` about that copy is then not needed. A copy that's closed on other grounds
keeps its status and its line.

**The name is taken at its word.** A patch that has only a test, or half of the fix, closes the item
too, even if the log's prose says "CVE-2026-1: a partial fix". But names close nothing if:
- The history can't be read, or its older entries are missing.
- Those patches don't carry the advisory's `commits`.
- A published patch reverts the fix or one of them, or is named as revert-CVE-2026-1.patch is.
- The log has called the fix partial, or dropped or reverted it or a named patch, and no later upload
  says "Fix". A completion will do after a partial fix.
- They may be for another copy in the same package, such as a bundled one that's affected too.

## The group's decisions
A change log often doesn't say which patches fix an advisory, and can't say that the faulty code isn't
built or that a fix can wait. Record those in a file, and name it with `--decisions`. While the demo is
served as above:

```sh
out/main --release lts-11 --today 2027-01-08 --decisions demo/decisions.json
```
```text
lts-11: 0 open, 1 unknown, 1 deferred, 2 fixed, 0 not affected, 1 withdrawn

  unknown
    DEMO-2026-5, 15 days old: Header injection
      mailer 2.1-1: unknown, since the change log of mailer 2.1-1 can't be read: the peer refused it: 404. So the decision is overruled. On 2027-01-04 Ann decided "fixed": It's upstream's patch.

  deferred
    DEMO-2026-3, 160 days old: Scripts run in previews
      viewer 4.2-3: deferred, by decision. On 2026-08-20 Ben decided "deferred" until 2027-03-31: Previews are off by default.

  fixed
    DEMO-2026-1: Overflow in inflate
      zlib 1.2.11-4: fixed and still published: inflate-bounds.patch from libz 1.2.11-2 (2026-03-05)
      viewer 4.2-3, bundled zlib 1.2.8 in deps/zlib: not affected, by decision. On 2026-03-10 Ann decided "not affected": We don't build its inflate.
    DEMO-2026-2: Crash on a long file name
      zlib 1.2.11-4: fixed and still published: long-name.patch from zlib 1.2.11-3 (2026-06-20), completed by long-comment.patch from zlib 1.2.11-4 (2026-10-06)
      viewer 4.2-3, bundled zlib 1.2.8 in deps/zlib: not affected, since 1.2.8 is outside the ranges (from 1.2.11 through 1.2.13)

  withdrawn
    DEMO-2026-4
      withdrawn on 2026-10-20: a duplicate of DEMO-2026-3

  unused decisions
    decision 4, about DEMO-2026-4 in viewer 4.2-3
      unused, since the advisory is withdrawn. On 2026-09-10 Ben decided "deferred": There's no fix yet.
```

The file is only read. It's JSON, `{decisions: [{id, release, package, version, bundle?, verdict,
patches?, until?, by, date, reason}]}`. It's bad if it can't be read, or a decision has a missing, blank
or unknown field, a wrong date or verdict, or is `fixed` with no patch or with `until`. The message
gives that decision's position, from 1.

`id` is an advisory's id or alias, and `package` and `version` name the upload that was examined. A
decision fits a package of that release whose history has that upload, earlier logs included. It's about
the package's own code, or with `bundle` about the bundled copy that has just that `{project, version?,
path?}`. Of several that fit one copy, only the last in the file counts, even if it has lapsed. One that
fits no copy or is dated after today is listed as unused, and one for a release that isn't reported on
is passed over.

| `verdict` | What it does |
|-|-|
| `fixed` | It counts as an upload, straight after that one, that drops any earlier fix and says "Fix" with just these `patches`. The copy is then judged as usual. |
| `not affected` | It makes an open or unknown copy not affected, unless a patch that reverts its fix is published. |
| `deferred` | It makes an open or unknown copy deferred, which isn't closed. |

A decision is overruled, and closes nothing, while a published patch that it doesn't list reverts one of
its `patches`. That's so whichever upload says it, as in "Add undo.patch, reverting a.patch". A
`deferred` closes nothing anyway, so it isn't overruled in this way.

None of them changes a status that's unknown because a history, a release or an advisory can't be read,
or older entries are missing. A `not affected` or `deferred` has lapsed, and the copy is judged without
it, if any of these holds:
- The package's upstream version is no longer that upload's.
- A later upload names the advisory, or reverts its fix.
- One of the decision's `patches` isn't published.
- A change dated on or after the decision altered the advisory's ranges or commits, other than its first.
- Today is after `until`.

## What the servers send
All are GET requests, and all but the change logs are JSON. A field with `?` may be left out.

| Server | Path | Answer |
|-|-|-|
| feed | `/changes?after=N` | `{latest, changes}`: the newest change's number, and the next changes after N |
| packages | `/distribution` | `{releases: [{name, supported_until?}], renames?: [{from, to}]}` |
| packages | `/releases/NAME` | `{packages}`, as they're published now |
| packages | `/changelogs/NAME/VERSION` | A change log in Debian's layout, with a length or in chunks |

A **change** is `{sequence, id, date}`, numbered from 1 with no gaps, and has one of these:
- `withdrawn`: the reason.
- `advisory`: the whole new advisory, `{summary?, aliases?, affected}`. Each of `affected` is a range
  of upstream versions, `{project, introduced?, fixed? or last_affected?, commits?}`. A copied fix
  has to carry all of its `commits`.

A **package** is `{name, version}`, and may have:
- `project`: upstream's name for it.
- `patches`: those that it applies, each `{name, commits?}`.
- `bundles`: its copies of libraries, each `{project, version?, path?}`, with upstream's version.
- `earlier_logs`: if it began a new change log when it was renamed, the `{name, version}` that each
  earlier one ends at, newest first.

## What a change log has to say
An item counts if it begins in one of these ways. One that adds to a fix has to name each of its
`.patch` or `.diff` files.

    * Fix CVE-1 and CVE-2: check the size (size.patch).
    * Fix CVE-1 in bundled zlib with zlib-size.patch.
    * Partly fix CVE-3 with first.patch.
    * Complete the fix for CVE-3 with second.patch.
    * Drop second.patch, which broke printing.
    * Drop the fix for CVE-1.
    * Revert the fix for CVE-2 with undo.patch.
    * Restore the fix for CVE-1 with size.patch.

Reverts aside, any other item that names the advisory makes an affected copy unknown, until a later
upload says "Fix" or drops the fix, unless it's fixed by name. NOTES.md has the finer rules.

Patterns such as b-[12].patch, b-{1,2}.patch and b-\*.patch aren't expanded. A fix, a part or a
completion that has one is unknown, like one that names no patch. A revert that has one counts as a
revert with no patch, besides any patches that it does name. But no newer version leaves it behind,
since its patches may still be published.

A log with a line that begins "# Older entries have been removed" is unreadable for each advisory whose
first date in the feed is on or before the date of its oldest remaining entry. Later advisories are
judged by what's left.

### Reverts
The words that count as a revert are "revert", "reverts", "reverted" and "reverting", in any case. A
revert that names an advisory and the patch that undoes its fix keeps the copy open while that patch
is published. It may name one of the fix's patches in place of the advisory, as in "Add undo.patch,
reverting size.patch".

A patch's name may say it too. If that has one of those words and an advisory's whole id or alias, as
revert-CVE-1.patch does, an item that names it reverts that advisory with that patch. In an item that
opens by fixing that advisory, it's a part of the fix.

Where an item or a sub-item opens with "Rename OLD to NEW", or "Renamed", NEW undoes whatever OLD
undid, through any chain of renames. A fix isn't followed in that way, so renaming its patch reopens it.

A line that begins with "- " or "+ " starts a sub-item, and so does a "* " that's indented further
than its item's own. A sub-item runs to the next one, across blank lines too. It's read together with
the bullets that it's indented under. A revert bears only on the advisories and patches that are named
there, and never on a neighbor's.

Often the revert is itself the fix, and the program can't tell that from prose. So where a revert and
an advisory are read together with no patch named, it's a possible revert, and the copy is unknown until
a later upload says "Fix" or drops the fix. That doesn't apply if the item opens with one of the phrases
above about that advisory, or the sub-item opens with "Revert the fix for" it.

A revert with no patch or pattern, or a possible one, goes by the upstream version of its upload. If one
of the advisory's ranges holds that, the revert is left behind by a published version outside them. If
none does, it's about upstream's fix, and only a later copied fix closes the copy.

## Limits
- An unknown field in a server's JSON is ignored, even a misspelled `commits`. A change that has both
  `withdrawn` and `advisory` withdraws it.
- Some versions are read in a way that can clear an affected copy. A date, or a hash such as 1234567, is
  a large number. A bundle's 2.0.0-1 comes after 2.0. 1.2+git2026 is 1.2, though it may have 1.3's
  defects. A "really" in the revision is ignored.
- Some wording gives a false alarm. "Partially written files" makes a fix partial, and "Revert a.patch,
  refresh docs.patch" holds a copy open as if docs.patch undid a.patch.
- A bundled copy's earlier versions aren't known. So a revert with no patch is taken to be about its
  copied fix if there is one, and else about upstream's.

## What's proved, and what's tested
The proofs hold for all inputs, in any run that doesn't crash. They start from what the readers make
of the servers' text: the decoded JSON, a change log's items, and what each item was read to state,
mention, drop, revert or rename. Those readers are only tested, except where a line below says more.

### Proved
**The feed**
- Changes are applied by their numbers from 1, each once, up to at least the one that the first page
  calls the latest. If one is missing or a page fails, no report is printed.
- There's one advisory for each id. Its last change gives its state, and its first gives its age. It's
  withdrawn only for a reason, and an active one has every range, bound and commit that was sent.

**Versions**
- Versions are in one consistent order. A range holds just what's between its bounds in that order,
  with its first version and without the fixed one. That it runs through its last affected version and
  that version's builds, and no further, is only tested.
- Dotted numbers compare by value, and zeros at the end don't count. Such numbers with a tilde after
  them come before the plain release. Where builds, other words and letters go is only tested.

**Finding copies**
- Every listed package and bundle that an advisory names is judged, through any chain of renames, and
  no other is. Each has its own version, its own package's history and patches, and all of the ranges
  that name it. Taking upstream's version out of a package's is only tested.

**History**
- A package's history is made of all of its logs, in order. It's unreadable exactly when one of them
  can't be loaded or parsed. Only a 200 answer with a marked end counts as loaded.
- If any of those logs was found to be trimmed, an advisory whose first date is on or before that of
  its oldest entry is unknown, and later ones are judged as usual. Finding that is only tested.
- An advisory that's one of an item's words is always read as stated or as mentioned. Splitting an item
  into words is only tested.
- Each statement about a copy is taken into account, and so is each mention, dropped patch and revert
  that bears on it. None is made up. What becomes of a statement that could be about either of two
  bundles, fits no copy, or has words running on around the bundle's name, is only tested.

**What closes a copy,** other than patches' names or a decision that it's not affected. A `fixed`
decision counts here as one more upload. From here on, a revert that was left behind doesn't count. It
has no patch or pattern, was made in an affected version, and the published version is outside the
ranges. Nothing else is left out. Telling whether an upload's version was affected is only tested.
- A fixed copy's evidence is just the patches that statements about that advisory and that copy added,
  and that nothing later took away. There's at least one, and all are published. They carry every
  commit of the ranges that hold its version, or of all its ranges if none is known to. So neither a
  bundled copy nor the standalone library is closed by a statement about the other.
- It isn't fixed after its fix was called partial, dropped or reverted, or one of its patches was
  dropped, unless that upload or a later one states a fix or a completion. Nor is it if the last word
  on it is unclear.
- It's cleared by its version only if that's known, none of its ranges holds it, and no revert with no
  patch came before its first copied fix, was made in a version outside the ranges, or named the
  advisory and had a pattern. A pattern whose revert names only the fix's patch is only tested.
- It isn't closed while a patch is published that a revert of the advisory names as undoing the fix,
  unless a fix for that copy lists it, in that upload or a later one. Nor is it after a possible revert,
  until the fix is stated, dropped or reverted, or a patch that it has had is dropped.
- Nor is it closed while that undoing patch is published under a name that any chain of renames gives
  it, from the revert's upload on, unless a fix for that copy has listed that name since.
- Nor is it closed while a patch is published that was found to revert one of the fix's own. Finding
  those, under their new names too, is only tested.

**No false alarms,** if the history is readable. The ways to be closed also need that no revert is read
with one of the fix's patches and another patch or a pattern, that no patch which a revert names is
renamed, and that no `fixed` decision is overruled by a revert of one of its patches.
- A copy is closed after "Fix", or after parts and their completion with no setback before it, if its
  patches are published and carry the commits, and no published patch undoes it. That holds while
  nothing else in that upload or a later one names the advisory, or drops a patch that the fix has had.
  If its version is affected, it's called fixed.
- A version outside every range is not affected if there's no revert, or each names its patches and
  none of those is published. An affected copy is open if no item names the advisory, unless it's fixed
  by name.

**Fixes by name**
- Such a copy has at least one patch, and each is published and has the advisory's whole id or alias,
  with no ASCII letter or digit beside it. Those of other scripts, and that no named patch is missed, are
  only tested.
- Its line shows every patch that was found, and those carry all the commits that it needs.
- Names count only for a copy that would be open or unknown, has no `fixed` decision and no stated patch
  that still stands, and whose history is readable and has no missing entries that matter.
- They close nothing if two of a package's copies aren't known to be outside the ranges. That they close
  nothing where the log gives them to another copy is only tested.
- They close nothing while a patch is published that undoes the fix in any of the ways above, or that a
  revert is read with beside one of them, unless that's the one which it plainly reverts. Nor do they if
  one was found to have a word for a revert in its name.
- Nor do they after the log drops the fix or a named patch, or says "Revert the fix" or "Partly fix",
  unless a later upload says "Fix" for the advisory. After "Partly fix", a completion from that upload on
  will do. That those are for the same copy, and the other setbacks in NOTES.md, are only tested.
- They do close a package's only copy if they carry the commits, none has a word for a revert, and the
  log has no revert, no statement about the advisory and no patch that's named for it.

**Decisions**
- The one that counts for a copy is the last in the file that's for its release, advisory and bundle,
  isn't dated after today, and names an upload in its package's history. No other closes or defers it.
- Whatever was decided, a copy is unknown if its history can't be read or its older entries are missing,
  and is fixed only if its fix has patches and all of them are published.
- `fixed` adds one upload to that copy's history, in the right place and with just its patches. The
  other verdicts leave the history as it is, and change only a copy that's open or unknown.
- Those two change nothing once they've lapsed. Three parts of that are only tested: telling whether two
  upstream versions are the same, whether a change altered the ranges or commits, and a later revert
  that names only a patch of the fix.
- `not affected` closes nothing while a patch is published that undoes the fix, in any of the ways above.
- A decision closes nothing while a patch is published that it doesn't list, and that any upload's revert
  is read with beside one that it does, unless that's the patch which it plainly reverts. Telling that,
  and following either patch through renames, folders or a pattern, is only tested.
- Otherwise `not affected` and `deferred` take effect, so long as no later upload has a revert of any
  kind. That they also do after an unrelated revert, and that nothing else is taken for an undoing patch,
  is only tested.

**The report**
- Each chosen release has a section, and each advisory is printed in it exactly once, under its status,
  with a line for each copy or else one for the item. No item's text can break a line.
- An item with copies is closed exactly when all of them are. An active advisory is unknown if the
  release's packages or any copy's history can't be read, and so is an advisory that can't be read.
- Once the whole report is written, the exit code is 0 if every item is closed or deferred, and
  otherwise 1. The only other way to exit with 0 is left to the command line's reader, as for `--help`.

### Only tested
- Decoding JSON, the paths that are asked for, retries, and that pages which overlap agree. With
  simulated faults, a failing server closes nothing.
- Splitting a change log into items, with generated logs, and reading their phrases and patches' names,
  with generated wording.
- That a revert reaches what's read with it and not its neighbors, which is compared with a model of
  nested sub-items. That it leaves other copies alone, and just which later items settle a possible one.
- Which fix a revert with no patch is about, against a model of a package that changes version. Renames
  are compared with a model of its files, and patterns with the same item where it names no patch.
- Whether a completion makes a fix whole again after a drop. That's compared with a model of a package
  whose patches are applied, dropped and silently lost.
- That the order of one upload's items doesn't matter.
- Which patches are named for an advisory, with generated names. When they count is compared with a model
  of a package whose log never lists its patches.
- Reading the file of decisions, and which of them are listed as unused. `fixed` is compared with a log
  that has that upload written in it, and the other verdicts with a model, over generated histories.
- The words of each reason, the ages, the counts in a section's first line, the order of items under a
  status, and exit codes 2 and 3.
- Size: 45,000 advisories against 40,000 packages take about 10 seconds and 220 MB for each release.
  Two thirds of that time is for one package whose 10,000 advisories have only named patches. With a
  decision about each advisory, it's 13 seconds and 270 MB.

Nothing checks what a patch does. The change log, the server's list of patches, their names and the
group's decisions are taken at their word.
