# Fixed in Our Branch

A command for a group that keeps old versions and copies fixes into them. It reads an advisory feed
and a package server, and gives each advisory one status in each supported release: open, unknown,
fixed, not affected or withdrawn, or deferred if the group has decided that it can wait. It prints the
age of what isn't closed, and the evidence for what is. It only reads, and keeps nothing between runs.

## Running it
Build it with `stet release`. demo/ has the documents of both servers, so try it on those:

```sh
python3 -m http.server 8765 --bind 127.0.0.1 --directory demo > /dev/null 2>&1 &
sleep 1
export FEED_URL=http://127.0.0.1:8765/feed PACKAGES_URL=http://127.0.0.1:8765/packages
out/main --release lts-11 --today 2027-01-08
kill $!
```
```text
lts-11: 2 open, 1 unknown, 1 fixed, 0 not affected, 1 withdrawn

  open
    DEMO-2026-1, 312 days old: Overflow in inflate
      zlib 1.2.11-4: fixed and still published: inflate-bounds.patch from libz 1.2.11-2 (2026-03-05)
      viewer 4.2-3, bundled zlib 1.2.8 in deps/zlib: open, since 1.2.8 is affected (from 1.2 before 1.3) and the change log has no fix for this copy
    DEMO-2026-3, 160 days old: Scripts run in previews
      viewer 4.2-3: open, since viewer 4.2-3 (2026-08-19) dropped the fix, or a part of it

  unknown
    DEMO-2026-5, 15 days old: Header injection
      mailer 2.1-1: unknown, since the change log of mailer 2.1-1 can't be read: the peer refused it: 404

  fixed
    DEMO-2026-2: Crash on a long file name
      zlib 1.2.11-4: fixed and still published: long-name.patch from zlib 1.2.11-3 (2026-06-20), completed by long-comment.patch from zlib 1.2.11-4 (2026-10-06)
      viewer 4.2-3, bundled zlib 1.2.8 in deps/zlib: not affected, since 1.2.8 is outside the ranges (from 1.2.11 through 1.2.13)

  withdrawn
    DEMO-2026-4
      withdrawn on 2026-10-20: a duplicate of DEMO-2026-3
```

Without `--release`, it reports on every release that's supported today. It exits with 0 if every
item is closed or deferred, 1 if any is open or unknown, 2 for a wrong option or address or a bad file
of decisions, and 3 if there's otherwise no report, as when the feed can't be read to its end.

## Patches that are named for an advisory
Where neither the change log nor a decision says which patches fix a copy, its package's published
patches that are named for the advisory count as its fix. Such a name, folders included, has the
advisory's whole id or alias, in any case, with no letter or digit straight before or after it. So
0007-cve-2026-1.diff and CVE-2026-1/size.patch are named for CVE-2026-1, and CVE-2026-12.patch isn't.
One patch may be named for several advisories. The copy's line lists them all, in the server's order:

    foo 1.0-2: fixed by name: CVE-2026-1-2.patch, CVE-2026-1-1.patch

A `not affected` or `deferred` about that copy is then not needed. A copy that's closed on other grounds
keeps its status and its line.

**The name is taken at its word.** A patch that has only a test, or half of the fix, closes the item
too, even if the log's prose says "CVE-2026-1: a partial fix". But names close nothing if:
- The history can't be read, or its older entries are missing.
- Those patches don't carry the advisory's `commits`.
- A published patch reverts the fix or one of them, or is named as revert-CVE-2026-1.patch is.
- The log has called the fix partial, or dropped or reverted it or a named patch, and no later upload
  says "Fix". A completion will do after a partial fix. An item that opens by partly fixing the advisory,
  or by dropping its fix, counts whatever words follow, as in "Partly fix CVE-1 by checking the size".
- Any item spells out a patch that's named for the advisory and isn't published, leading folders aside,
  or drops a pattern that's named for it, and no later upload says "Fix". So **a patch that was only
  renamed counts as lost.**
- They may be for another copy in the same package, such as a bundled one that's affected too.

## The group's decisions
A change log often doesn't say which patches fix an advisory, and can't say that the faulty code isn't
built or that a fix can wait. Record those in a file, and name it with `--decisions`. While the demo is
served as above:

```sh
out/main --release lts-11 --today 2027-01-08 --decisions demo/decisions.json
```
```text
lts-11: 0 open, 1 unknown, 1 deferred, 2 fixed, 0 not affected, 1 withdrawn

  unknown
    DEMO-2026-5, 15 days old: Header injection
      mailer 2.1-1: unknown, since the change log of mailer 2.1-1 can't be read: the peer refused it: 404. So the decision is overruled. On 2027-01-04 Ann decided "fixed": It's upstream's patch.

  deferred
    DEMO-2026-3, 160 days old: Scripts run in previews
      viewer 4.2-3: deferred, by decision. On 2026-08-20 Ben decided "deferred" until 2027-03-31: Previews are off by default.

  fixed
    DEMO-2026-1: Overflow in inflate
      zlib 1.2.11-4: fixed and still published: inflate-bounds.patch from libz 1.2.11-2 (2026-03-05)
      viewer 4.2-3, bundled zlib 1.2.8 in deps/zlib: not affected, by decision. On 2026-03-10 Ann decided "not affected": We don't build its inflate.
    DEMO-2026-2: Crash on a long file name
      zlib 1.2.11-4: fixed and still published: long-name.patch from zlib 1.2.11-3 (2026-06-20), completed by long-comment.patch from zlib 1.2.11-4 (2026-10-06)
      viewer 4.2-3, bundled zlib 1.2.8 in deps/zlib: not affected, since 1.2.8 is outside the ranges (from 1.2.11 through 1.2.13)

  withdrawn
    DEMO-2026-4
      withdrawn on 2026-10-20: a duplicate of DEMO-2026-3

  unused decisions
    decision 4, about DEMO-2026-4 in viewer 4.2-3
      unused, since the advisory is withdrawn. On 2026-09-10 Ben decided "deferred": There's no fix yet.
```

The file is only read. It's JSON, `{decisions: [{id, release, package, version, bundle?, verdict,
patches?, until?, by, date, reason}]}`. It's bad if it can't be read, or a decision has a missing, blank
or unknown field, a wrong date or verdict, or is `fixed` with no patch or with `until`. The message
gives that decision's position, from 1.

`id` is an advisory's id or alias, and `package` and `version` name the upload that was examined. A
decision fits a package of that release whose history has that upload, earlier logs included. It's about
the package's own code, or with `bundle` about the bundled copy that has just that `{project, version?,
path?}`. Of several that fit one copy, only the last in the file counts, even if it has lapsed. One that
fits no copy or is dated after today is listed as unused, and one for a release that isn't reported on
is passed over.

| `verdict` | What it does |
|-|-|
| `fixed` | It counts as an upload, straight after that one, that drops any earlier fix and says "Fix" with just these `patches`. The copy is then judged as usual. |
| `not affected` | It makes an open or unknown copy not affected, unless a patch that reverts its fix is published. |
| `deferred` | It makes an open or unknown copy deferred, which isn't closed. |

A decision is overruled, and closes nothing, while a published patch that it doesn't list reverts one of
its `patches`. That's so whichever upload says it, as in "Add undo.patch, reverting a.patch". A
`deferred` closes nothing anyway, so it isn't overruled in this way.

None of them changes a status that's unknown because a history, a release or an advisory can't be read,
or older entries are missing. A `not affected` or `deferred` has lapsed, and the copy is judged without
it, if any of these holds:
- The package's upstream version is no longer that upload's.
- A later upload names the advisory, or reverts its fix.
- One of the decision's `patches` isn't published.
- A change dated on or after the decision altered the advisory's ranges or commits, other than its first.
- Today is after `until`.

## What the servers send
All are GET requests, and all but the change logs are JSON. A field with `?` may be left out.

| Server | Path | Answer |
|-|-|-|
| feed | `/changes?after=N` | `{latest, changes}`: the newest change's number, and the next changes after N |
| packages | `/distribution` | `{releases: [{name, supported_until?}], renames?: [{from, to}]}` |
| packages | `/releases/NAME` | `{packages}`, as they're published now |
| packages | `/changelogs/NAME/VERSION` | A change log in Debian's layout, with a length or in chunks |

A **change** is `{sequence, id, date}`, numbered from 1 with no gaps, and has one of these:
- `withdrawn`: the reason.
- `advisory`: the whole new advisory, `{summary?, aliases?, affected}`. Each of `affected` is a range
  of upstream versions, `{project, introduced?, fixed? or last_affected?, commits?}`. A copied fix
  has to carry all of its `commits`.

A **package** is `{name, version}`, and may have:
- `project`: upstream's name for it.
- `patches`: those that it applies, each `{name, commits?}`.
- `bundles`: its copies of libraries, each `{project, version?, path?}`, with upstream's version.
- `earlier_logs`: if it began a new change log when it was renamed, the `{name, version}` that each
  earlier one ends at, newest first.

## What a change log has to say
An item counts if it begins in one of these ways. One that adds to a fix has to name each of its
`.patch` or `.diff` files.

    * Fix CVE-1 and CVE-2: check the size (size.patch).
    * Fix CVE-1 in bundled zlib with zlib-size.patch.
    * Partly fix CVE-3 with first.patch.
    * Complete the fix for CVE-3 with second.patch.
    * Drop second.patch, which broke printing.
    * Drop the fix for CVE-1.
    * Revert the fix for CVE-2 with undo.patch.
    * Restore the fix for CVE-1 with size.patch.

Reverts aside, any other item that names the advisory makes an affected copy unknown, until a later
upload says "Fix" or drops the fix, unless it's fixed by name. NOTES.md has the finer rules.

Wherever "drop", in any case, comes straight before a patch's name or a list of them, in an item or a
sub-item, it drops them, as "Drop undo.patch" would by itself. They're no part of that item's fix, as in
"Restore the fix for CVE-1 with size.patch, and drop undo.patch".

An address, which has "://" in it, is never a patch's name or a pattern, though an id in one counts.

Patterns such as b-[12].patch, b-{1,2}.patch and b-\*.patch aren't expanded. A fix, a part or a
completion that has one is unknown, like one that names no patch. A revert that has one counts as a
revert with no patch, besides any patches that it does name. But no newer version leaves it behind,
since its patches may still be published.

A log with a line that begins "# Older entries have been removed" is unreadable for each advisory whose
first date in the feed is on or before the date of its oldest remaining entry. Later advisories are
judged by what's left.

### Reverts
The words that count as a revert are "revert", "reverts", "reverted" and "reverting", in any case. A
revert that names an advisory and the patch that undoes its fix keeps the copy open while that patch
is published. It may name one of the fix's patches in place of the advisory, as in "Add undo.patch,
reverting size.patch". That counts whichever upload says it, even one before the fix, and with more or
fewer leading folders.

A patch's name may say it too. If that has one of those words and an advisory's whole id or alias, as
revert-CVE-1.patch does, an item that names it reverts that advisory with that patch. In an item that
opens by fixing that advisory, it's a part of the fix, unless it's dropped there.

Where an item or a sub-item opens with "Rename OLD to NEW", or "Renamed", NEW undoes whatever OLD
undid, through any chain of renames. A fix isn't followed in that way, so renaming its patch reopens it.

A line that begins with "- " or "+ " starts a sub-item, and so does a "* " that's indented further
than its item's own. A sub-item runs to the next one, across blank lines too. It's read together with
the bullets that it's indented under. A revert bears only on the advisories and patches that are named
there, and never on a neighbor's.

Often the revert is itself the fix, and the program can't tell that from prose. So where a revert and
an advisory are read together with no patch named, it's a possible revert, and the copy is unknown until
a later upload says "Fix" or drops the fix. That doesn't apply if the item opens with one of the phrases
above about that advisory, or the sub-item opens with "Revert the fix for" it.

A revert that names no patches but those that it drops, as in "Revert the fix for CVE-1, and drop
test.patch", counts as a revert with no patch.

A revert with no patch or pattern, or a possible one, goes by the upstream version of its upload. If one
of the advisory's ranges holds that, the revert is left behind by a published version outside them. If
none does, it's about upstream's fix, and only a later copied fix closes the copy.

## Limits
- An unknown field in a server's JSON is ignored, even a misspelled `commits`. A change that has both
  `withdrawn` and `advisory` withdraws it.
- Some versions are read in a way that can clear an affected copy. A date, or a hash such as 1234567, is
  a large number. A bundle's 2.0.0-1 comes after 2.0. 1.2+git2026 is 1.2, though it may have 1.3's
  defects. A "really" in the revision is ignored.
- Some wording gives a false alarm. "Partially written files" makes a fix partial, and "Revert a.patch,
  refresh docs.patch" holds a copy open as if docs.patch undid a.patch. "Drop undo.patch, which reverted
  the fix for CVE-1" is a possible revert, since it names only what it drops.
- A bundled copy's earlier versions aren't known. So a revert with no patch is taken to be about its
  copied fix if there is one, and else about upstream's.

## What's proved, and what's tested
The proofs hold for all inputs, in any run that doesn't crash. Two gaps apply to all of them:
- **Reading the servers' text is only tested.** The proofs start from what the program takes a log to say,
  and it can misread. It misses the revert in "Drop/revert the fix for CVE-1", for one. REVIEWS.md has
  the known cases.
- **Telling whether two paths differ only by more or fewer leading folders is only tested.**

### Proved
**The feed**
- Changes are applied by their numbers from 1, each once, up to at least the one that the first page
  calls the latest. If one is missing or a page fails, no report is printed.
- There's one advisory for each id. Its last change gives its state, and its first gives its age. It's
  withdrawn only for a reason, and an active one has every range, bound and commit that was sent.

**Versions**
- Versions are in one consistent order. A range holds just what's between its bounds in that order,
  with its first version and without the fixed one. Where a `last_affected` range ends is only tested.
- Dotted numbers compare by value, and zeros at the end don't count. Such numbers with a tilde after
  them come before the plain release. Where builds, other words and letters go is only tested.

**Finding copies**
- Every listed package and bundle that an advisory names is judged, through any chain of renames, and
  no other is. Each has its own version, its own package's history and patches, and all of the ranges
  that name it. Taking upstream's version out of a package's is only tested.

**History**
- A package's history is made of all of its logs, in order. It's unreadable exactly when one of them
  can't be loaded or parsed. Only a 200 answer with a marked end counts as loaded.
- A trimmed log makes an advisory unknown if that's dated on or before the log's oldest entry. Later ones
  are judged as usual. Noticing that a log is trimmed is only tested.
- An item that has an advisory's id as a word at least counts as mentioning it. Telling a statement, such
  as "Fix" or "Drop the fix for", from a mention is only tested.
- An item's fix has no name with "://" in it, and no patch that the item was found to drop. Finding what
  it drops, and where an address ends, is only tested.
- No statement, mention, dropped patch or revert that bears on a copy is lost, and none is made up. What
  becomes of a statement that doesn't plainly name one copy is only tested.

**When the log or the version closes a copy.** A `fixed` decision counts here as one more upload. From
here on, a revert doesn't count if a newer version has left it behind, as "Reverts" says above. Telling
whether the reverting upload's version was affected is only tested.
- A fix is just the patches that the log gave for that advisory and that copy, and didn't later take away.
  So a statement about a bundled copy never closes the standalone library, nor the other way round.
- A fixed copy has at least one such patch, and all are published. They carry every commit of the ranges
  that hold its version, or of all its ranges if none is known to.
- A copy isn't fixed after its fix was called partial, dropped or reverted, or one of its patches was
  dropped, unless that upload or a later one states a fix or a completion. Nor is it if the log's last
  word on it is unclear.
- A version clears a copy only if it can be read and is outside every range.
- No version clears it after a revert that has no patch, if that came before any copied fix or was made
  in a version outside the ranges. Nor does one after a revert that names the advisory and has a pattern.
  A revert that has a pattern and names only the fix's patch is only tested.
- After a possible revert, a copy isn't closed until the log states, drops or reverts the fix, or drops
  one of its patches.
- A copy isn't closed while an *undoing patch* is published. There are three kinds:
  1. A patch that a revert of the advisory names, unless a fix for that copy lists it, then or later.
  2. That patch under any name that the log renames it to, unless such a fix has listed the new name since.
  3. A patch that's read with a revert and with one that the log gives for the fix, before or after, and
     with more or fewer leading folders. It doesn't count if that copy's fix has listed it by then, or a
     later fix for any advisory does. Following either through a rename is only tested, and so is a patch
     that the wording gives as the one reverted.

**No false alarms,** if the history is readable.
- A copy is closed after "Fix", or after parts and their completion with no drop, revert or unclear
  mention before that. Its patches have to be published and carry the commits, and a revert of the
  advisory may name no other published patch. No other item, then or later, may name the advisory, or
  drop or revert one of the fix's patches. If its version is affected, it's called fixed.
- A version outside every range is not affected if there's no revert, or each names its patches and
  none of those is published.
- An affected copy is open if no item names the advisory, unless it's fixed by name or decided on.

The first two are only tested if a revert in any upload names one of the fix's patches, by any path,
beside another patch or a pattern, if a patch that a revert names is renamed, or if a `fixed` decision is
overruled.

**Fixes by name**
- Such a copy has at least one patch. Each is published and has the advisory's whole id or alias, with
  no ASCII letter or digit beside it. Other scripts, and that no named patch is missed, are only tested.
- Its line shows every patch that was found, and those carry all the commits that it needs.
- Names count only for a copy that would be open or unknown. They don't if it has a `fixed` decision or
  a stated patch that still stands, or if its history is unreadable or lacks entries that matter.
- They close nothing if two copies in one package may be affected. That they close nothing where the log
  gives them to another copy is only tested.
- They close nothing while an undoing patch is published, or one whose name has the advisory and a word
  for a revert. Spotting that word is only tested.
- Nor do they while a published patch reverts a named one, as in "Add undo.patch, reverting CVE-1.patch".
  Following either patch through a rename is only tested, and a pattern isn't followed past a later "Fix".
- Nor do they after the log drops a named patch, or drops, reverts or only partly makes that copy's fix,
  unless a later upload says "Fix". A completion will do after a partial fix. That the later item is
  about the same copy, and the other setbacks in NOTES.md, are only tested.
- The same goes for an item that opens with a partial fix or a drop, in words that make it no statement.
  One that's about a bundle which the package lacks is only tested.
- Nor do they after any item spells out a named patch that isn't published, or drops a named pattern,
  unless a later upload says "Fix". Finding those names in the item is only tested.
- Otherwise they do close a package's only copy, so long as the log has no revert, no item opens with a
  statement or a setback about the advisory, and each named patch in it is published and never dropped.

**Decisions**
- The one that counts for a copy is the last in the file that's for its release, advisory and bundle,
  isn't dated after today, and names an upload in its package's history. No other closes or defers it.
- Whatever was decided, a copy is unknown if its history is unreadable or lacks entries that matter. It's
  fixed only if its fix has patches, and all of them are published.
- `fixed` adds one upload to that copy's history, in the right place and with just its patches. The
  other verdicts leave the history as it is, and change only a copy that's open or unknown.
- `not affected` and `deferred` change nothing once they've lapsed. Three parts of that are only tested:
  telling whether the upstream version has changed, whether the ranges or commits were altered, and a
  later revert that names only a patch of the fix.
- `not affected` closes nothing while an undoing patch of the three kinds above is published. That leaves
  out a patch that reverts a fix by name, which a decision survives unless it lists the reverted patch.
- While a published patch that a decision doesn't list reverts one that it does, `not affected` closes
  nothing, and `fixed` doesn't make the copy fixed. But `fixed` can still settle a possible revert, so
  that the copy's version clears it. Telling which patch reverts which, and following either through a
  rename or a pattern, is only tested.
- Otherwise `not affected` and `deferred` take effect, so long as no later upload has a revert of any
  kind. That they also do after an unrelated revert, and that nothing else is taken for an undoing patch,
  is only tested.

**The report**
- Each chosen release has a section, and each advisory is printed in it exactly once, under its status,
  with a line for each copy or else one for the item. No item's text can break a line.
- An item with copies is closed exactly when all of them are. An active advisory is unknown if the
  release's packages or any copy's history can't be read, and so is an advisory that can't be read.
- Once the whole report is written, the exit code is 0 if every item is closed or deferred, and
  otherwise 1. With no report, it's 0 only if the command stops at its options, as for `--help`.

### Only tested
- Decoding JSON, the paths that are asked for, retries, and that pages which overlap agree. With
  simulated faults, a failing server closes nothing.
- Splitting a change log into items, with generated logs, and reading their phrases and patches' names,
  with generated wording.
- That a revert reaches what's read with it and not its neighbors, which is compared with a model of
  nested sub-items. That it leaves other copies alone, and just which later items settle a possible one.
- Which fix a revert with no patch is about, against a model of a package that changes version. Renames
  are compared with a model of its files, and patterns with the same item where it names no patch.
- Whether a completion makes a fix whole again after a drop. That's compared with a model of a package
  whose patches are applied, dropped and silently lost.
- That the order of one upload's items doesn't matter.
- That a drop within an item, even a revert, does what an item of its own would, over generated histories.
  An item with a generated address is compared with one that has a plain word there.
- Which patches are named for an advisory, with generated names. When they count is compared with a model
  of a package whose log never lists its patches.
- Reading the file of decisions, and which of them are listed as unused. `fixed` is compared with a log
  that has that upload written in it, and the other verdicts with a model, over generated histories.
- The words of each reason, the ages, the counts in a section's first line, the order of items under a
  status, and exit codes 2 and 3.
- Size: 45,000 advisories against 40,000 packages take about 10 seconds and 230 MB for each release.
  Two thirds of that time is for one package whose 10,000 advisories have only named patches. With a
  decision about each advisory, it's 13 seconds and 280 MB.

Nothing checks what a patch does. The change log, the server's list of patches, their names and the
group's decisions are taken at their word.
