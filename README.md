# Fixed in Our Branch

A command for a group that keeps old versions and copies fixes into them. It reads an advisory feed
and a package server, and gives each advisory one status in each supported release: open, unknown,
fixed, not affected or withdrawn. It prints the age of what's open or unknown, and the evidence for
what's closed. It only reads, and keeps nothing between runs.

## Running it
Build it with `stet release`. demo/ has the documents of both servers, so try it on those:

```sh
python3 -m http.server 8765 --bind 127.0.0.1 --directory demo > /dev/null 2>&1 &
sleep 1
export FEED_URL=http://127.0.0.1:8765/feed PACKAGES_URL=http://127.0.0.1:8765/packages
out/main --release lts-11 --today 2027-01-08
kill $!
```
```text
lts-11: 2 open, 1 unknown, 1 fixed, 0 not affected, 1 withdrawn

  open
    DEMO-2026-1, 312 days old: Overflow in inflate
      zlib 1.2.11-4: fixed and still published: inflate-bounds.patch from libz 1.2.11-2 (2026-03-05)
      viewer 4.2-3, bundled zlib 1.2.8 in deps/zlib: open, since 1.2.8 is affected (from 1.2 before 1.3) and the change log has no fix for this copy
    DEMO-2026-3, 160 days old: Scripts run in previews
      viewer 4.2-3: open, since viewer 4.2-3 (2026-08-19) dropped the fix, or a part of it

  unknown
    DEMO-2026-5, 15 days old: Header injection
      mailer 2.1-1: unknown, since the change log of mailer 2.1-1 can't be read: the peer refused it: 404

  fixed
    DEMO-2026-2: Crash on a long file name
      zlib 1.2.11-4: fixed and still published: long-name.patch from zlib 1.2.11-3 (2026-06-20), completed by long-comment.patch from zlib 1.2.11-4 (2026-10-06)
      viewer 4.2-3, bundled zlib 1.2.8 in deps/zlib: not affected, since 1.2.8 is outside the ranges (from 1.2.11 through 1.2.13)

  withdrawn
    DEMO-2026-4
      withdrawn on 2026-10-20: a duplicate of DEMO-2026-3
```

Without `--release`, it reports on every release that's supported today. It exits with 0 if every
item is closed, 1 if any is open or unknown, 2 for a wrong option or address, and 3 if there's no
report, as when the feed can't be read to its end.

## What the servers send
All are GET requests, and all but the change logs are JSON. A field with `?` may be left out.

| Server | Path | Answer |
|-|-|-|
| feed | `/changes?after=N` | `{latest, changes}`: the newest change's number, and the next changes after N |
| packages | `/distribution` | `{releases: [{name, supported_until?}], renames?: [{from, to}]}` |
| packages | `/releases/NAME` | `{packages}`, as they're published now |
| packages | `/changelogs/NAME/VERSION` | A change log in Debian's layout, with a length or in chunks |

A **change** is `{sequence, id, date}`, numbered from 1 with no gaps, and has one of these:
- `withdrawn`: the reason.
- `advisory`: the whole new advisory, `{summary?, aliases?, affected}`. Each of `affected` is a range
  of upstream versions, `{project, introduced?, fixed? or last_affected?, commits?}`. A copied fix
  has to carry all of its `commits`.

A **package** is `{name, version}`, and may have:
- `project`: upstream's name for it.
- `patches`: those that it applies, each `{name, commits?}`.
- `bundles`: its copies of libraries, each `{project, version?, path?}`, with upstream's version.
- `earlier_logs`: if it began a new change log when it was renamed, the `{name, version}` that each
  earlier one ends at, newest first.

## What a change log has to say
An item counts if it begins in one of these ways. One that adds to a fix has to name each of its
`.patch` or `.diff` files.

    * Fix CVE-1 and CVE-2: check the size (size.patch).
    * Fix CVE-1 in bundled zlib with zlib-size.patch.
    * Partly fix CVE-3 with first.patch.
    * Complete the fix for CVE-3 with second.patch.
    * Drop second.patch, which broke printing.
    * Drop the fix for CVE-1.
    * Revert the fix for CVE-2 with undo.patch.
    * Restore the fix for CVE-1 with size.patch.

Reverts aside, any other item that names the advisory makes an affected copy unknown, until a later
upload says "Fix" or drops the fix. NOTES.md has the finer rules.

### Reverts
The words that count as a revert are "revert", "reverts", "reverted" and "reverting", in any case. A
revert that names an advisory and the patch that undoes its fix keeps the copy open while that patch
is published.

A line that begins with "- " or "+ " starts a sub-item, which runs to the next one, across blank lines
too. It's read together with the bullets that it's indented under. A revert bears only on the
advisories and patches that are named there, and never on a neighbor's.

Often the revert is itself the fix, and the program can't tell that from prose. So where a revert and
an advisory are read together with no patch named, the copy is unknown, whatever its version, until a
later upload says "Fix" or drops the fix. That doesn't apply if the item opens with one of the phrases
above about that advisory, or the sub-item opens with "Revert the fix for" it.

## What's proved, and what's tested
Proved, for all inputs:
- A copy is called fixed only with at least one patch as evidence. Each of those is in the published
  package, and comes from a statement about that advisory and that copy, so neither a bundled copy
  nor the standalone library is closed by a statement about the other.
- Of the items found for a fix, each patch that one adds is in that evidence, unless a later one drops
  or reverts something. A copy isn't called fixed if the last that names the advisory is partial, a
  drop or unclear. Finding all of those items is only tested.
- A copy is cleared by its version only if that's known, and none of the ranges found for it holds it.
- Of the reverts found for a copy, none names a published patch if the copy is closed, unless a fix
  for that copy lists that patch too. Nor is it closed after one that may have reverted the fix, if
  no later item found states a fix, or drops or reverts something. Finding the reverts is only tested.
- A release's report has one item for each advisory, and each item has a line of evidence. An item
  with copies is closed exactly when all that were found are.
- An active advisory is unknown if the release's packages were unreadable, or the history of any copy
  that was found.
- A change replaces one advisory's state, and leaves its age and all others alone.

Only tested:
- Reading the feed to its end, JSON, change logs and their wording, ordering versions and testing them
  against a range, matching commits, finding copies through renames and bundles, and printing.
- That a whole fix is recognized, and what a drop leaves. Both are compared with a model of a package
  whose patches are applied, dropped and silently lost.
- That a revert reaches what's read with it and not its neighbors, which is compared with a model of
  nested sub-items. Which copy it's in, and just which later items settle a possible one.
- That a failing server closes nothing, with simulated faults.
- Size: 35,000 advisories against 40,000 packages take about 4 seconds and 155 MB for each release.

Nothing checks what a patch does. The change log and the server's list of patches are taken at their
word.
