# Notes
These are the rules that must always hold, and then the others that neither SPEC.md nor README.md gives.
A "limit" is one of the numbered limits in README.md, which are the known exceptions.

## Rules that must always hold
1. Nothing is called fixed unless the whole fix is still in the package that's published, whoever says
   so. So nothing is fixed by name while the log spells out a patch that's named for the advisory and
   isn't published, unless a later upload says "Fix". Limits 1, 2 and 3 are exceptions.
2. A bundled copy is judged by its own version and its own fixes. Fixing the standalone library
   doesn't close it, nor the other way round. Limit 6 is an exception.
3. Each advisory gets exactly one status in each release, and isn't closed while any copy is open.
4. History that can't be read makes the status unknown, whatever was decided. A failure never closes an
   item, and missing history never closes an advisory that's old enough to be in it. Limit 7 is an
   exception.
5. An advisory is judged as it stands after the feed's last change. Part of a feed gives no report.
6. Every closed item shows its evidence. That has every patch that a fix by name rests on, and never gives
   an address, or a patch that an item drops, as a part of that item's fix.
7. Renaming a package hides neither its advisories nor its fixes.
8. A revert says nothing about an advisory or a patch that only a neighboring sub-item names.
9. A copy isn't closed while the log says, in README.md's words for a revert, that a published patch
   reverts its fix or one of the fix's patches. That's so under any name that the log renames the patch
   to, unless that fix or a later one lists it as its own. Limits 4 and 5 are exceptions.
10. A decision never closes or defers any copy but its own, nor once it has lapsed. Limits 6 and 8 have
    exceptions, and limit 4 has a revert that doesn't make one lapse.
11. A patch counts by its name only for an advisory whose whole id or alias it has.

## The report
- Of a release's copies, each of these outweighs the next: unknown, open, deferred, fixed, not affected.
  An open copy is still printed under an item that's unknown.
- A project that a release doesn't ship is not affected.
- Age counts from the advisory's first change in the feed. An advisory that's dated after today shows its
  date in place of an age.
- A release is supported through its `supported_until` day. `--release` may name one that isn't.
- `--today` changes only ages, support and which decisions are in date. The feed and the packages are
  always today's.

## The servers
- A call is tried three times, for up to a minute each.
- A feed that gives two different changes the same number can't be read, and nor can a release with no
  packages.
- An advisory is unknown in every release if it has no range, or one that's backward or has a bound
  that isn't a version. A later change can mend it, or bring back one that was withdrawn.
- Ids and project names are compared without regard to case, though only in ASCII (limit 9), and patches'
  names with it. A commit may be shortened to seven characters.
- All names that renames connect are one project, in every release. So a name that's reused for
  something else can give a false alarm.

## Versions
Limit 8 has the versions that these rules misread.
- A package's upstream version leaves out its epoch, its revision and suffixes such as +dfsg, and is
  what follows "really" if it has that. 2.0+dfsg~rc1 is 2.0~rc1.
- 1.2 equals 1.2.0. A tilde or a prerelease's word, such as beta or rc, comes before the release. Other
  letters come after it, as in 1.0.2k, but 1.0~b is a beta. 2.0c1 equals 2.0rc1, though 2.0c comes
  after 2.0, and "ea" ranks with "pre". A wildcard such as 1.2.x isn't a version.
- An `introduced` of 0, or of 0.0.0, means from the start.
- A build such as 17+35 comes after 17 and before 17.0.1. A range through 17 has all of its builds.
- A copy whose version can't be read is fixed if it has a whole fix, even by name, and otherwise unknown.
- A fix has to carry the commits of each range that holds the copy's version, or of all its ranges if
  none is known to.

## A change log's layout
- A change log is unreadable if it isn't UTF-8, lacks the published version, or has a line outside the
  layout. Free text may follow "Old Changelog:" or "Local variables:".
- Unreadable history matters even if the version is outside every range, since that history could have
  reverted upstream's fix.
- A trimmed log's oldest entry is its last, whatever the others' dates are. Each of a renamed package's
  logs may be trimmed, and any of them can make an advisory unknown.
- Uploads after the published version don't count. The order of one upload's items doesn't matter.
- A sub-item runs to the next one, across blank lines too. One that's level with its item's "*" is under
  it. A tab indents to the next multiple of eight columns. Under a line with no "*" of its own, such as
  "[ Ann ]", a "* " always starts a new item.

## Names in a change log
- Quotes, brackets, marks of emphasis and any punctuation outside ASCII aren't part of a name.
- An id counts in an address or in "CVE-1-related", but in a file's name only if that's a patch's and has
  a word for a revert, or if it's in an address that ends in .patch or .diff.
- An address has "://" in it, and is never a patch's name or a pattern. It runs on through commas,
  semicolons and its own brackets, unless it has already come to .patch or .diff.
- A pattern is a patch's name with a "*", a "?", brackets or braces in it, or any name with a "*" under
  debian/patches/. Marks around a whole name, as in [a.patch] or \*a.patch\*, make no pattern.
- In a patch's name, folders included, a word for a revert ends at anything but a letter, and an id at
  anything but a letter or a digit. So revert-CVE-1-2.patch reverts CVE-1.

## Fixes and drops
- A completion needs no earlier part in the log, since that may be upstream's. Only the advisory's
  `commits` can show that one is missing.
- Once a fix's first part is dropped, "Complete the fix" closes it only by bringing that part back.
  But if nothing is left of that fix, "Partly fix" begins a new one, which a completion may follow.
- The patches or patterns after "drop" may be joined by commas, "and", "or" or "&". The list ends at any
  other word, at the end of a sentence or clause, and at a "(". So "avoid a packet drop (a.patch)" drops
  nothing. A clause that's just "drop:" drops the patches after it, or that open the sub-items under it.
- A dropped patch is no part of its item's fix even if the item names it elsewhere too.
- A fix has to give its patch's exact path in the package, and a drop has to give the fix's.

## Which copy an item is about
- If a package bundles a library twice, an item has to name the copy by its path, as in "in bundled
  deps/zlib".
- If other words run on around a bundle's name, as in "in bundled zlib using a.patch", the item makes
  that copy unknown where it's affected. Such a drop does so for every bundled copy.
- A partial fix, completion, drop or revert that fits none of the advisory's copies in its package
  could mean any of the bundled ones there. So it is if it names no bundle and the advisory isn't about
  the package's own code, or if it misspells the bundle. "Fix" has to name the bundle to close it.
- A revert bears on every copy in its package, unless its item's statement about that advisory is for
  one copy, or its sub-item opens with "Revert the fix for" it "in bundled NAME". If that name fits two
  copies, or other words run on after it, the revert bears on each bundled copy that it could mean,
  and with no patch named it leaves them unknown.

## Reverts that name the advisory
- Where a bullet ties a revert to an advisory, the patches of the sub-items under it count too. If it
  names only the fix's own patches, those are taken to undo it.
- A revert's patch may have more or fewer leading folders than the server's.
- In an item that opens by fixing an advisory, a revert in that copy is a part of the fix, even in a
  sub-item that says "Revert the fix for" it, or in a name such as revert-CVE-1.patch. But that isn't so of
  one that the item drops.
- Any other item that names a patch such as revert-CVE-1.patch reverts the fix, even if it drops or
  refreshes it. The fix then has to be stated again.
- A revert that names no patches but those that it drops counts as a revert with no patch. For this, an
  item's opening "Remove" or the like drops just the patches straight after it. A dropped patch undoes
  nothing, unless it's also named with the revert outside that list, or its bullet goes on to say
  "reverts", "reverted", "reverting" or "the revert". Then it keeps the copy open while it's published.

## Reverts that name a patch of the fix
- Such a revert takes the fix's patch away, even if it gives more or fewer leading folders.
- Each other patch that's read with them is taken to revert the fix, whichever upload says so, unless a
  later upload's fix for any advisory lists it (limit 5).
- If the fix is still to come, its patch may have been renamed since, and a patch that's plainly the one
  reverted doesn't count. That's one that comes straight after "reverting", "reverts" or a bullet's opening
  "Revert".
- A fix may list the reverting patch with more or fewer leading folders, unless the package has both paths
  or the log renames it.

## Reverts with no patch
- Such a revert is only a possible one, unless its item opens with one of README.md's phrases about that
  advisory, or its sub-item opens with "Revert the fix for" it.
- Nothing in the same upload settles a possible revert, and nor does a later partial fix, completion or
  mention. A published patch that reverts the fix still makes the copy open.
- A possible revert takes no patch away, so a later "Fix" needs the earlier fix's patches too, until
  an item drops them.
- Either kind goes by the upstream version of its upload. If one of the advisory's ranges holds that, the
  revert is left behind by a published version outside them. If none does, it's about upstream's fix, and
  only a later copied fix closes the copy.
- If that version can't be read, as in a bundled copy, the revert is taken to be about the copied fix if
  there is one (limit 5), and else about upstream's.
- A revert that has a pattern counts as one with no patch, besides any patches that it does name. But no
  version clears the copy again, since its patches may still be published.

## Renamed patches
- A bullet that opens with "Rename" may have several "OLD to NEW", and NEW needn't end in .patch.
- A rename counts from the revert's own upload on, and the old name goes on undoing the fix too.
- A fix takes a renamed revert for its own only by listing the new name, in the rename's upload or later.

## Fixes by name
- A letter or a digit of any script joins an id to the rest of a patch's name. A published patch's name
  needn't end in .patch or .diff, and may be named for several advisories.
- Names count only for a copy that would otherwise be open or unknown.
- They count for a copy only if each other copy in its package is cleared by its version, whatever was
  decided about it, and the log gives none of them to another copy. A fix for another copy that names no
  patch may mean any of them.
- A "Fix" that names no patch, or has a pattern, doesn't say which patches fix the copy, so it leaves that
  to the names. Once the log has given other patches as the fix, names count only if all of those are
  dropped, and a later upload says "Fix".
- An item that opens with a partial fix or a drop of the fix, in words that make it no statement, holds
  names back for every copy in its package. "Fix CVE-1 only partly" opens with a partial fix too. A
  sub-item that opens so doesn't count (limit 2).
- Such an item that's a statement about one of the advisory's copies holds back only that one. If it names
  a bundle that isn't among them, it holds back the bundled ones in its package. It holds back the
  package's own code only if there are none of those.
- Names are held back too if a patch isn't published that an item gives for the fix, even beside a pattern,
  or if an item drops a pattern that's named for the advisory. A patch may be published with more or
  fewer leading folders.
- "Drop CVE-1.patch" holds names back even if that patch, or a CVE-1-v2.patch, is published today.

## The file of decisions
- The file is bad if it can't be read, or a decision has a missing, blank or unknown field, a wrong date or
  verdict, or is `fixed` with no patch. The message gives that decision's position, from 1.
- null stands for an optional field that's left out. A field beside `decisions` is ignored. An `until`
  that's before `date` isn't wrong, though the decision has then lapsed.
- A decision's release, package and version have to be spelled as the server and the log spell them, and
  so do its bundle's version and path. What the server leaves out of a bundle, the decision must too.
- A decision's patches are whole names, and never patterns.

## Which decision counts
- A decision fits each advisory that has its id as a name, and each package whose history has its upload,
  earlier logs included. If a history has that upload twice, the later one is meant.
- The last one that fits a copy counts even if it has lapsed, and those that it replaces aren't printed.
- One that's dated after today replaces none, and is listed as unused. So is one that fits no copy, or is
  about a withdrawn or unreadable advisory or an unreadable release. One for a release that isn't reported
  on is passed over.
- If a history can't be read, a decision that names the package or one of its earlier logs is shown on
  the copy's line, as overruled.
- A decision about a copy that's closed on other grounds, even by name, is shown as not needed. But if it
  has lapsed, it's shown as lapsed.

## Decisions that lapse or are overruled
- A later upload that names the advisory makes a decision lapse even if it's about another copy. So does
  one that reverts a patch that's stated for this copy's fix, but not one that only drops it.
- Upstream's version and an advisory's ranges and commits aren't altered by being spelled another way,
  and nor are the ranges and commits by being put in another order.
- Withdrawing an advisory and bringing it back alters its ranges, even if they're the same as before. So
  does a change that can't be read and is then mended.
- A patch that's read with a revert and one of a decision's patches overrules it, unless it's plainly the
  one reverted. That's so whichever upload says it, under any names that the log has given either, and even
  if another fix lists the patch.
- A copy whose `fixed` is overruled in that way is open, unless its version clears it, or the log alone
  fixes it with all of the same patches.
- A revert of the fix that has a pattern overrules `not affected` if the package publishes any patch, and
  such a revert of the decision's own patch does if it publishes any that the decision doesn't list.
  Neither overrules `fixed` (limit 5).
