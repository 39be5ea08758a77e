# Reviews

Since these reviews, bugs 1, 2, 4, 7 and 8 of the first have been fixed, and bugs 1 and 4 of the second.
So has the first one's gap 2.

## 2027-01-09, of edd5cea
I read all of the code, and ran the built program against a local feed and package server. I tried each
rule for fixes by name, reverts, renames, bundles and decisions, alone and in pairs, with ordinary
wording and odd versions. That found the nine bugs below.

These found none: answers that are cut short, compressed, repeated or refused; CRLF, a byte order mark
and control characters; bad files of decisions, and one from a pipe; 2,500 random logs, with no crash;
and items with thousands of patches or sub-items (6 s at worst). test/large.py passes, though
`stet build`'s program took 22 s and 31 s here, where README.md gives 10 and 13. I didn't time a release.

In the cases, A stands for CVE-2026-1, in patches' names too. It's dated 2026-01-01, and upstream fixed
it in foo 2.0. Today is 2027-01-08. The release has only foo, and " / " separates its uploads, from
1.0-2 on. A decision is about A in foo 1.0-2, and is dated 2026-07-01.

### Bugs, worst first
Each of them closes an item wrongly, with exit code 0.

**1. Names close a fix that the log calls partial, or has dropped.**
- Input: A.patch is published, and the log is any one of these:
  - "Partly fix A with A.patch: overflow in embedded fonts."
  - "Partially fix A in the parser (A.patch)."
  - "Partly fix A by checking the size."
  - "Partly fix A; the rest will follow."
- Or only A-1.patch is published, after "Add A-1.patch and A-2.patch." / "Drop the fix for A because it
  broke printing." The same goes for "Drop the fix for A, which broke embedded fonts."
- Right: open or unknown. Each item begins with one of README.md's phrases, and it says that names close
  nothing once the log has called the fix partial or dropped it. See also rule 1 in NOTES.md.
- Got: "fixed by name". Yet "Partly fix A with A.patch." is open, and so is "Drop the fix for A, which
  broke printing."

**2. A revert is missed if it leaves out the folder of the fix's patch.**
- Input: "Fix A with upstream/a.patch." / "Add undo.patch, reverting a.patch." Both upstream/a.patch and
  undo.patch are published.
- Right: open, by rule 9. It is open if the revert says upstream/a.patch, or if the fix is a decision's.
- Got: "fixed and still published: upstream/a.patch". An extra folder is missed too, as in "Fix A with
  a.patch." / "Add undo.patch, reverting patches/a.patch."

**3. `not affected` closes a copy whose fix by name has been reverted.**
- Input: "Security update." / "Add undo.patch, reverting A.patch." Both patches are published. A is
  decided `not affected`, with no `patches`.
- Right: open. A.patch was the copy's fix, and README.md says that the decision lapses when a later upload
  reverts the fix, and doesn't count while a patch that reverts it is published. See also rule 9.
- Got: "not affected, by decision". At 1.0-2 that decision "isn't needed", so it's the revert that brings
  it into force. A `deferred` doesn't lapse either. Both do if 1.0-2 says "Fix A with A.patch."

**4. What's left of a fix closes by name, after the log drops the rest.**
- Input: only A-1.patch is published, after "Add A-1.patch and A-2.patch." / "Drop A-[23].patch." The same
  goes for "Drop A-2\*.patch.", and for "Patches:" over the sub-item "- Drop A-2.patch, which broke printing."
- Right: open or unknown, as it is after "Drop A-2.patch." README.md says that names close nothing once
  the log has dropped a named patch. See also rule 1.
- Got: "fixed by name: CVE-2026-1-1.patch".

**5. The word "embedded" voids a stated fix.**
- Input: "Fix A: overflow in embedded fonts (a.patch, A.patch)." Only A.patch is published, and foo has no
  bundles.
- Right: open, as it is without that word. The log says which patches fix A, and one is missing (rule 1).
- Got: "fixed by name: CVE-2026-1.patch". It gives a false alarm too: "Fix A: overflow in embedded fonts
  (a.patch)." with a.patch published is unknown, "without saying which patches fix this copy".

**6. A fix that calls itself incomplete is taken to be whole.**
- Input: "Fix A with a.patch, which is an incomplete fix.", with a.patch published. The same goes for
  "This is an incomplete fix.", "but it's incomplete" and "which isn't complete".
- Right: open as partial. NOTES.md says so of a clause such as "which is incomplete", and "which is a
  partial fix", "but it is incomplete" and "which is not complete" are all open.
- Got: "fixed and still published: a.patch".

**7. A "Fix" that has a pattern closes by name, though a patch that it spells out is missing.**
- Input: "Fix A with a.patch and A-[12].patch." A-1.patch and A-2.patch are published, and a.patch isn't.
- Right: open or unknown. NOTES.md calls it a setback if a patch that an item gives for the fix isn't
  published. See also rule 1. It's open if the item spells out all three.
- Got: "fixed by name: CVE-2026-1-1.patch, CVE-2026-1-2.patch".

**8. A revert is missed if it comes before the upload that says "Fix".**
- Input: "Add a.patch." / "Add undo.patch, reverting a.patch." / "Fix A with a.patch." Both are published.
- Right: open, by rule 9, since no fix lists undo.patch. It is open if the first upload says "Fix" too, or
  if a `fixed` decision stands in for the last.
- Got: "fixed and still published: a.patch".

**9. A `fixed` decision that should be overruled closes a bundled copy.**
- Input: foo bundles zlib 1.3, and A is about zlib before 1.3. 1.0-2 says "Fix A in bundled zlib with
  a.patch." 1.0-3 has "Update zlib:" over `- Revert "check the size" (A)`, and a second item, "Add
  undo.patch, reverting b.patch." 1.0-4 says "Rebuild." b.patch and undo.patch are published. That bundle
  is decided `fixed` with b.patch, about 1.0-4.
- Right: not closed. The copy is unknown with no decision, and the ticket says that a decision closes
  nothing while a published patch that it doesn't list reverts one of its own.
- Got: "not affected, since 1.3 is outside the ranges … The decision isn't needed."

### Gaps for the owner to decide
I saw each of these. They look deliberate, or no rule covers them, but each could hurt.

These close an item:
1. **A name is taken at its word, whatever the prose says.** "A isn't fixed yet. Add a failing test." is
   fixed by A-test.patch. "Back out the fix for A with undo-A.patch." is fixed by undo-A.patch. A listed
   A.patch.disabled counts too.
2. **Half a fix that's silently lost.** After "Add A-1.patch and A-2.patch.", A-1.patch alone closes A. So it
   does after "d/p/A-2.patch: Drop, it broke printing."
3. **A published revert-A.patch that the log never mentions** stops only names. "Fix A with a.patch.", foo
   2.0, `fixed` and `not affected` all close A in spite of it.
4. **A reverted A.patch, in a version that upstream fixed.** "Security update." at 1.0-2, and "Add
   undo.patch, reverting A.patch." at 2.0-2, is not affected though undo.patch is published. It's open if
   1.0-2 says "Fix A with A.patch."
5. **A name can close the wrong copy.** If foo's own code is affected and its bundled zlib isn't, "Fix A in
   vendored zlib with A.patch." closes foo's own code. The other way round, foo 1.0's "A: check size
   (A.patch)." closes an affected bundle once foo is at 2.0 and still publishes that patch.
6. **A later "Fix" outweighs a revert that has a pattern.** After "Revert the fix for A with undo-\*.patch.",
   "Fix A with a.patch." is fixed though undo-1.patch is published. So is a bare "Fix A.", by name, after
   "Add undo-\*.patch, reverting A.patch."
7. **Reverts in other words go unseen.** "Back out the fix for A with undo.patch." leaves 2.0-2 not affected.
   "Revert the fixes for CVE-2026-{1,2} with undo.patch." leaves A fixed. "Rename undo.patch -> u2.patch."
   loses the revert. `not affected` holds against a published revert named undo-fix, with no .patch.
8. **Another advisory's fix excuses a revert.** "Fix A with a.patch." / "Add undo.patch, reverting a.patch." /
   "Fix CVE-2026-2 with undo.patch." leaves A not affected in 2.0-1, which still publishes undo.patch.
9. **Versions.** A fix in 2.0 clears 2.0+dfsg~git1, 2.0+rc1, 2.0-milestone1, 20260101 and a bundle's 2.0.0-1.
   A range through 1.9 leaves out 1.9p1 and 1.9ubuntu1. A `not affected` about 1.0+git1 doesn't lapse at
   1.0+git2.
10. **Slips in the feed.** A misspelled `commits` is ignored, so a fix that lacks them closes A. A misspelled
    project is not affected in every release.

These are false alarms:

11. "Drop A.patch." / "Add A-v2.patch." stays open, and so do two affected copies with one A.patch (NOTES.md's
    questions 2 and 1). Their lines say only that "the change log has no fix for this copy".
12. "Fix A: partially written files (a.patch)." is partial, and "Revert a.patch, refresh docs.patch." holds
    a restored fix open, as README.md says.

## 2027-01-09, of 4569e8a
The code is the same as in the review above, whose bugs are still there and aren't repeated. I read it
again, leaving proofs/ and src/proofs/ aside, and ran the built program on what that review didn't report
trying: fixes that are restored, items that name a patch for some other reason, punctuation, copies whose
names clash, and long histories of drops and reverts. That found the eight bugs below.

These found none: a feed that grows, overlaps and fails while it's paged; a log that drips (unknown after
three minutes); 503s, Retry-After and a loop of redirects; one unreadable release of two; names that need
escaping in a path; odd addresses; duplicate keys and deep JSON; decisions through a link; an earlier log
that the new one repeats; a kernel's log of 100,000 sub-items; and 100 bundles of one library.

The cases are written as above. "In 2.0" means that the uploads begin at 2.0-2, after "New upstream release."

### Bugs, worst first
Each of them closes an item wrongly, with exit code 0.

**1. Saying that the revert is dropped makes it a part of the fix.**
- Input: "Fix A with a.patch." / "Revert the fix for A with undo.patch." / "Restore the fix for A with
  a.patch, and drop undo.patch." The drop was forgotten, so both are published. The same goes for a
  sub-item "- Drop undo.patch.", and for "Restore the fix for A: drop undo.patch." with only undo.patch published.
- Right: open. The log drops undo.patch, and doesn't list it as the fix's own (rule 9). It is open if "Drop
  undo.patch." is an item by itself.
- Got: "fixed and still published: a.patch …, undo.patch". The answer is backward: if undo.patch really is
  gone, A is "open, since undo.patch … isn't in the published package".

**2. Restoring half of a fix closes the item.**
- Input: "Partly fix A with a.patch." / "Drop a.patch." / "Restore the fix for A with a.patch.", with a.patch
  published. Or only b.patch is, after "Partly fix A with a.patch." / "Complete the fix for A with b.patch." /
  "Drop a.patch and b.patch." / "Restore the fix for A with b.patch."
- Right: open, by rule 1. The log has shown that neither patch is the whole fix, and restoring adds nothing.
  In the first case the package is just as it was at 1.0-2, where A is open as partial.
- Got: "fixed and still published", with that one patch.

**3. A revert is missed if it gives the fix's patches by a pattern.**
- Input: "Fix A with A-1.patch and A-2.patch." / "Add undo.patch, reverting A-\*.patch." All three are
  published. The same goes for "Security update." as the first upload, for A-{1,2}.patch after that, and
  for "Revert a-\*.patch with undo.patch." after a fix with a-1.patch and a-2.patch.
- Right: open or unknown, by rule 9. README.md also says that names close nothing while a published patch
  reverts one of them. By name, it is open if the pattern is A-[12].patch.
- Got: "fixed and still published", or "fixed by name".

**4. A link, or a patch that's dropped, cancels a revert of upstream's fix.**
- Input: in 2.0, with no patch published, any one of these:
  - "Revert the fix for A, see https://example.org/foo/commit/1eb7682.patch"
  - "Revert the fix for A (https://example.org/foo/pull/12.diff)."
  - "Revert the fix for A in the source tree, and drop test.patch."
  - "Revert the fix for A." over the sub-item "- Drop test.patch."
- Right: open. None names a patch of the package that undoes the fix, and README.md says that only a later
  copied fix closes such a revert. It is open if the link ends in pull/12, or the drop is an item by itself.
- Got: "not affected, since 2.0 is outside the ranges". A link gives a false alarm too: "Fix A with a.patch,
  from https://example.org/foo/commit/1eb7682.patch" is open, as that address "isn't in the published package".

**5. Punctuation hides a revert, a patch or a hedge.**
- Input:
  - In 2.0, with undo.patch published: "Drop/revert the fix for A with undo.patch.", or "Patches:" over
    "-Revert the fix for A with undo.patch."
  - "Fix A with a.patch." / "d/p/undo.patch:Revert a.patch.", with both published.
  - "Fix A with a.patch and b.patch--both from upstream.", with only a.patch published. So too for "Fix A:"
    over "- a.patch: check size" and "- b.patch:check length".
  - "Fix A with a.patch -- which is incomplete.", with a.patch published. So too with an em dash.
- Right: open, by rules 9 and 1 and NOTES.md's line on "which is incomplete". They are open with "Drop or
  revert", a space after the hyphen or colon, and " - " for the dash.
- Got: "not affected" for those in 2.0, and "fixed and still published: a.patch" for the rest.

**6. One bundle's fix closes another, if its name is the other's path.**
- Input: foo bundles zlib 1.2 in deps/zlib, and minizip 1.2 in zlib. A is about both projects, before 1.3.
  "Fix A in bundled zlib with z.patch.", with z.patch published.
- Right: at most one copy is fixed, by rule 2. The item speaks of one.
- Got: both are "fixed and still published: z.patch".

**7. A revert is missed if its patch was once a part of the fix.**
- Input: "Fix A with a.patch and b.patch." / "Rewrite b.patch, reverting a.patch." / "Fix A with a.patch."
  Both are published.
- Right: open, by rule 9, since no later fix lists b.patch. It is open if the first upload has only a.patch.
- Got: "fixed and still published: a.patch".

**8. A project's name is compared with its case, outside ASCII.**
- Input: A is about all versions of Émeraude, and foo's `project` is émeraude.
- Right: open. NOTES.md says that project names are compared without regard to case. Emeraude and emeraude match.
- Got: not affected, "no package is or bundles Émeraude".

### Gaps for the owner to decide
I saw each of these. They look deliberate, or no rule covers them, but each could hurt.

These close an item:
1. **History that's cut off unnoticed.** A log that ends "# For older changelog entries, run 'apt-get
   changelog foo'", as Ubuntu's do, is taken to be whole. Entries after a "Local variables:" block are
   passed over, even a revert whose patch is published.
2. **A renamed fix loses its revert.** "Fix A with a.patch." / "Rename a.patch to b.patch." / "Add undo.patch,
   reverting b.patch." is closed by 2.0-1 or by `not affected`, though undo.patch is published.
3. **More reverts that go unseen,** in 2.0 with the undoing patch published:
   - One that gives only the advisory's commit, an alias with a space, or a patch's name wrapped at a hyphen.
   - One whose patch moves by "Rename patches:" over "- undo.patch to u2.patch", by "Rename undo.patch and
     x.patch to u2.patch and y.patch.", or by "Merge undo.patch into local.patch."

   A stated fix also survives "Add revert-a.patch.", and a revert whose id has non-breaking hyphens.
4. **A revert in the fix's own upload.** "Revert the fix for A." as the next item leaves A fixed. So does
   "Revert the fix for A with undo.patch.", if its "*" is indented by one space too many.
5. **A bundle that upstream fixed.** "Fix A in bundled zlib with z.patch." / "Update bundled zlib to 1.3." /
   "Revert the fix for A in bundled zlib." is not affected. That revert alone is open, until a `fixed`
   decision about an earlier upload clears it, even with a patch that isn't published.
6. **A path is missed in prose.** "Fix A: overflow in deps/zlib (z.patch)." closes foo's own code, though
   deps/zlib is its bundle's path.
7. **A decision reaches a sibling.** If foo and bar were split from one package, `not affected` about that
   one's last upload closes both.
8. **More half fixes.** "Fix A (1/2) with a.patch." and "Fix A: a.patch is incomplete." are whole. "Fix A with
   a.patch and b.dpatch." needs only the first, and "01.patch through 05.patch" only those two.
9. **More versions.** A fix in 2.0 clears packages at 2.0-0~rc1, 2.0.is.1.9-1, 2.0-devel-1 and 2.0-a.1-1. A
   range through 1.9 leaves out 1.9esr, 1.9-ga and 1.9.orig.
10. **More slips in the feed.** A range from 0 that's fixed in 0 clears a copy, though from 1.1 before 1.1 is
    unreadable. A feed of just `{"latest": 0}` gives exit code 0.

These don't:

11. "Fix A with b.patch, replacing a.patch." is open once a.patch is gone.
12. With two `--decisions`, the first is ignored without a word, even if its file is missing.
13. `"summary": null` makes an advisory unreadable, though `"aliases": null` doesn't. One bundle's blank
    `path` makes its whole release unknown.
14. **Time grows with advisories × drops × reverts.** One package with 10,000 fixed advisories and 2,000
    unrelated "Drop old.patch" items takes 1.5 s. With 1,000 unrelated "Add undo.patch, reverting other.patch"
    too, it's 36 s, and with twice as many of both, 135 s (`stet build`). Few real logs have that many reverts.
