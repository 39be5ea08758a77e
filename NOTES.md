# Notes

## Open questions
1. Should a sub-item that opens with "Partly fix" or "Drop the fix for" hold names back? The rule is for
   an item, so today it's only a mention, and names close the copy. They also do after "CVE-1-[23].patch:
   Dropped", where no "drop" comes before the pattern.
2. Is "Drop undo.patch, which reverted the fix for CVE-1" a revert with no patch? It names only what it
   drops, so it is, and the copy is unknown until a later upload says "Fix". But "Drop revert-CVE-1.patch"
   is still a revert with that patch.
3. Which fixes excuse a reverting patch in rule 15? Today any advisory's does, if it's later than the
   revert, even if it's before the fix that's reverted. So does an earlier fix of the same copy, as in "Fix
   CVE-1 with a.patch and b.patch" / "Rewrite b.patch, reverting a.patch" / "Fix CVE-1 with a.patch".
4. Should rule 15 cover a revert that gives the fix's patches by a pattern, as in "reverting a-\*.patch"?
   Patterns aren't expanded, so it's missed.

## Rules that must always hold
1. Nothing is called fixed unless the whole fix is still in the package that's published, whoever says
   so.
2. A bundled copy is judged by its own version and its own fixes. Fixing the standalone library
   doesn't close it, nor the other way round.
3. Each advisory gets exactly one status in each release, and isn't closed while any copy is open.
4. History that can't be read makes the status unknown, whatever was decided. A failure never closes an
   item, and missing history never closes an advisory that's old enough to be in it.
5. An advisory is judged as it stands after the feed's last change. Part of a feed gives no report.
6. Every closed item shows its evidence.
7. Renaming a package hides neither its advisories nor its fixes.
8. A revert says nothing about an advisory or a patch that only a neighboring sub-item names.
9. A fix that the change log reverts, in README.md's words for a revert, isn't reported closed while
   the patch that undoes it is published, under any name that the log renames it to, unless a later
   fix lists that patch as its own.
10. A decision never closes or defers any copy but its own, nor once it has lapsed.
11. A patch counts by its name only for an advisory whose whole id or alias it has.
12. A copy that's fixed by name shows every patch that this rests on.
13. A patch that an item drops, or an address, is never shown as a part of that item's fix.
14. Nothing is fixed by name while the log spells out a patch that's named for the advisory and isn't
    published, unless a later upload says "Fix".
15. A fix isn't closed while the log says that a published patch reverts one of its patches, unless that
    fix or a later one lists the reverting patch.

## Other rules
- The servers send the small JSON format that README.md gives, and change logs in Debian's layout.
- A fix is recognized only by a few fixed phrases that name the advisory and its patches. Guessing at
  free prose could close an item on "CVE-1 isn't fixed yet".
- If one copy is open and another's history is unreadable, the status is unknown. The open copy is
  still printed under it.
- Unreadable history matters even if the version is outside every range, since that history could have
  reverted upstream's fix.
- Age counts from the advisory's first change in the feed. Neither an amendment nor a dropped fix
  restarts it.
- Of a release's copies, each of these outweighs the next: unknown, open, deferred, fixed, not affected.
- A project that a release doesn't ship is not affected. A release with no packages is unreadable.
- An advisory is unknown in every release if it has no range, or one that's backward or has a bound
  that isn't a version. A later change can mend it, or bring back one that was withdrawn.
- A feed that gives two different changes the same number can't be read.
- Ids and project names are compared without regard to case, and patches' names with it. A leading
  debian/patches/ isn't part of a patch's name. A commit may be shortened to seven characters.
- Quotes, brackets, marks of emphasis and any punctuation outside ASCII aren't part of a name in a
  change log. An id counts in an address or in "CVE-1-related", but in a file's name only if that's a
  patch's and has a word for a revert, or if it's in an address that ends in .patch or .diff.
- An address runs on through commas, semicolons and its own brackets, unless it has already come to
  .patch or .diff.
- In a patch's name, folders included, a word for a revert ends at anything but a letter, and an id at
  anything but a letter or a digit. So revert-CVE-1-2.patch reverts CVE-1. Even an item that drops or
  refreshes such a patch reverts the fix, which then has to be stated again.
- A pattern is a patch's name with a "*", a "?", brackets or braces in it, or any name with a "*" under
  debian/patches/. Marks around a whole name, as in [a.patch] or \*a.patch\*, make no pattern.
- The patches or patterns after "drop" may be joined by commas, "and", "or" or "&". The list ends at any
  other word, at the end of a sentence or clause, and at a "(". So "avoid a packet drop (a.patch)" drops
  nothing. A clause that's just "drop:" drops the patches after it, or that open the sub-items under it.
- A revert's item drops the patches straight after its opening "Remove", "Dropped" or the like, too. A
  patch that's dropped undoes nothing, unless it's also named with the revert outside that list, or its
  bullet goes on to say "reverts", "reverted", "reverting" or "the revert". Then it keeps the item open
  while it's published, though the revert still counts as one with no patch.
- A dropped patch is no part of its item's fix even if the item names it elsewhere too. A drop has to
  give the exact path of the fix's patch.
- All names that renames connect are one project, in every release. So a name that's reused for
  something else can give a false alarm.
- A package's upstream version leaves out its epoch, its revision and suffixes such as +dfsg, and is
  what follows "really" if it has that. 2.0+dfsg~rc1 is 2.0~rc1.
- 1.2 equals 1.2.0. A tilde or a prerelease's word, such as beta or rc, comes before the release. Other
  letters come after it, as in 1.0.2k, but 1.0~b is a beta. 2.0c1 equals 2.0rc1, though 2.0c comes
  after 2.0, and "ea" ranks with "pre". A wildcard such as 1.2.x isn't a version.
- An `introduced` of 0, or of 0.0.0, means from the start.
- A build such as 17+35 comes after 17 and before 17.0.1. A range through 17 has all of its builds.
- A copied fix has to carry the commits of each range that holds the copy's version, or of all its
  ranges if none is known to.
- A copy whose version can't be read is fixed if it has a whole fix, and otherwise unknown.
- Uploads after the published version don't count. The order of one upload's items doesn't matter.
- A change log is unreadable if it isn't UTF-8, lacks the published version, or has a line outside the
  layout. Free text may follow "Old Changelog:" or "Local variables:".
- A trimmed log's oldest entry is its last, whatever the others' dates are. Each of a renamed package's
  logs may be trimmed, and any of them can make an advisory unknown.
- "Fix" is taken to state a whole fix, unless the item says "partly" or the like anywhere, or has a
  clause such as "which is incomplete". The same words make a completion count as "Partly fix". A fix
  that names no patch is unknown.
- A completion needs no earlier part in the log, since that may be upstream's. Only the advisory's
  `commits` can show that one is missing.
- Once a fix's first part is dropped, "Complete the fix" closes it only by bringing that part back.
  But if nothing is left of that fix, "Partly fix" begins a new one, which a completion may follow.
- A patch that reverts a fix keeps the item open while it's published, even in a version that upstream
  fixed, unless a later fix lists it among its own patches. If a revert names only the fix's own patches,
  those are taken to revert it. Its path may have more or fewer leading folders than the server's.
- Where a revert is read with one of a fix's patches, each other patch that's read with them is taken
  to revert the fix, even if no advisory is named, unless a later upload's fix for any advisory lists it.
  If the fix is still to come, a patch that's plainly the one reverted isn't, as for a decision, and the
  fix's patch may have been renamed since.
- A revert takes a fix's patch away even if it gives more or fewer leading folders. A fix may list the
  reverting patch with more or fewer too, unless the package has both paths or the log renames it.
- A bullet that opens with "Rename" may have several "OLD to NEW", and NEW needn't end in .patch. A
  rename counts from the revert's own upload on, and the old name goes on undoing the fix too. A fix
  takes a renamed revert for its own only by listing the new name, in the rename's upload or later.
- A sub-item that's level with its item's "*" is under it. A tab indents to the next multiple of eight
  columns. Under a line with no "*" of its own, such as "[ Ann ]", a "* " always starts a new item.
- Where a bullet ties a revert to an advisory, the patches of the sub-items under it count too.
- If a package bundles a library twice, an item has to name the copy by its path, as in "in bundled
  deps/zlib".
- If other words run on around a bundle's name, as in "in bundled zlib using a.patch", the item makes
  that copy unknown where it's affected. Such a drop does so for every bundled copy.
- A revert bears on every copy in its package, unless its item's statement about that advisory is for
  one copy, or its sub-item opens with "Revert the fix for" it "in bundled NAME". If that name fits two
  copies, or other words run on after it, the revert bears on each bundled copy that it could mean,
  and with no patch named it leaves them unknown.
- A partial fix, completion, drop or revert that fits none of the advisory's copies in its package
  could mean any of the bundled ones there. So it is if it names no bundle and the advisory isn't about
  the package's own code, or if it misspells the bundle. "Fix" has to name the bundle to close it.
- In an item that opens by fixing an advisory, a revert in that copy is a part of the fix, even in a
  sub-item that says "Revert the fix for" it. But that isn't so of one that the item drops.
- Nothing in the same upload settles a revert that may be the fix, and nor does a later partial fix,
  completion or mention. A published patch that reverts the fix still makes the copy open.
- In an upload whose version can't be read, as in a bundled copy, a revert with no patch is taken to be
  about the copied fix if there is one, and else about upstream's. Once upstream's fix is reverted with
  no patch, or any fix is reverted with a pattern, no version clears the copy again.
- A possible revert takes no patch away, so a later "Fix" needs the earlier fix's patches too, until
  an item drops them.
- A release is supported through its `supported_until` day. `--release` may name one that isn't.
- `--today` changes only ages, support and which decisions are in date. The feed and the packages are
  always today's.
- An advisory that's dated after today shows its date in place of an age.
- A call is tried three times, for up to a minute each.

### Fixes by name
- A letter or a digit of any script joins an id to the rest of a patch's name. A published patch's name
  needn't end in .patch or .diff.
- Where names don't close a copy, its status and its line are as if no patch were named for the advisory.
- Named patches have to carry the advisory's commits, as any fix does. They close a copy whose version
  can't be read, too.
- A published patch whose name has the advisory and a word for a revert keeps every name from counting,
  even if the log never mentions it. So does a published patch that reverts one of the named ones.
- They count for a copy only if each other copy in its package is cleared by its version, and the log
  gives none of them to another copy. A fix for another copy that names no patch may mean any of them.
  A decision about another copy doesn't bear on this.
- A "Fix" that names no patch, or has a pattern, doesn't say which patches fix the copy. It lets names
  count again after an earlier upload's setback. A completion does so only after a partial fix.
- An item that opens with a partial fix or a drop of the fix, in words that make it no statement, holds
  names back for every copy in its package. So does one about a bundle that isn't among the advisory's
  copies there. One that's a statement about another of them holds back only that one. "Fix CVE-1 only
  partly" opens with a partial fix too.
- It's a setback too if a patch isn't published that an item gives for the fix, even beside a pattern.
- "Drop CVE-1.patch" holds names back even if that patch, or a CVE-1-v2.patch, is published today.
- Once the log has given other patches as the fix, names count only if all of those are dropped, and a
  later upload says "Fix".
- A decision that has lapsed is shown as lapsed, even if the copy is fixed by name.

### Decisions
- A decision closes nothing while a published patch that it doesn't list reverts one of its `patches`,
  under any names that the log has given either. Another fix's listing that patch doesn't change this.
- For that, each patch that's read with a revert and one of the decision's is taken to revert it, unless
  it comes straight after "reverting", "reverts" or a bullet's opening "Revert". So "Add off.patch,
  reverting a.patch" doesn't overrule a decision that lists off.patch.
- A copy whose `fixed` is overruled in that way is open, unless its version clears it, or the log alone
  fixes it with all of the same patches.
- Patterns aren't expanded. So a revert of the fix that has one overrules `not affected` if the package
  publishes any patch, and a revert of the decision's own patch does if it publishes any that the
  decision doesn't list. Neither overrules `fixed`, just as it wouldn't a later "Fix".
- Withdrawing an advisory and bringing it back alters its ranges, even if they're the same as before, so
  decisions lapse. So does a change that can't be read and is then mended.
- A decision's release, package and version have to be spelled as the server and the log spell them, and
  so do its bundle's version and path. What the server leaves out of a bundle, the decision must too.
- A decision fits each advisory that has its id as a name, and each package whose history has its upload.
  If a history has that upload twice, the later one is meant.
- A decision that's dated after today doesn't replace an earlier one. One that a later one replaces
  isn't printed.
- If a history can't be read, a decision that names the package or one of its earlier logs is shown on
  the copy's line, as overruled. One about a withdrawn or unreadable advisory, or an unreadable release,
  is unused.
- A decision about a copy that's closed on other grounds is shown as not needed.
- A later upload that names the advisory makes a decision lapse even if it's about another copy. So does
  one that reverts a patch of this copy's fix, but not one that only drops it.
- Upstream's version and an advisory's ranges and commits aren't altered by being spelled another way,
  and nor are the ranges and commits by being put in another order.
- A decision's patches are whole names, and never patterns.
- In the file, null stands for an optional field that's left out. A field beside `decisions` is ignored.
  An `until` that's before `date` isn't wrong, though the decision has then lapsed.
