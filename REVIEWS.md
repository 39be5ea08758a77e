# Reviews

## 2027-01-09, of edd5cea
I read all of the code, and ran the built program against a local feed and package server. I tried each
rule for fixes by name, reverts, renames, bundles and decisions, alone and in pairs, with ordinary
wording and odd versions. That found the nine bugs below.

These found none: answers that are cut short, compressed, repeated or refused; CRLF, a byte order mark
and control characters; bad files of decisions, and one from a pipe; 2,500 random logs, with no crash;
and items with thousands of patches or sub-items (6 s at worst). test/large.py passes, though
`stet build`'s program took 22 s and 31 s here, where README.md gives 10 and 13. I didn't time a release.

In the cases, A stands for CVE-2026-1, in patches' names too. It's dated 2026-01-01, and upstream fixed
it in foo 2.0. Today is 2027-01-08. The release has only foo, and " / " separates its uploads, from
1.0-2 on. A decision is about A in foo 1.0-2, and is dated 2026-07-01.

### Bugs, worst first
Each of them closes an item wrongly, with exit code 0.

**1. Names close a fix that the log calls partial, or has dropped.**
- Input: A.patch is published, and the log is any one of these:
  - "Partly fix A with A.patch: overflow in embedded fonts."
  - "Partially fix A in the parser (A.patch)."
  - "Partly fix A by checking the size."
  - "Partly fix A; the rest will follow."
- Or only A-1.patch is published, after "Add A-1.patch and A-2.patch." / "Drop the fix for A because it
  broke printing." The same goes for "Drop the fix for A, which broke embedded fonts."
- Right: open or unknown. Each item begins with one of README.md's phrases, and it says that names close
  nothing once the log has called the fix partial or dropped it. See also rule 1 in NOTES.md.
- Got: "fixed by name". Yet "Partly fix A with A.patch." is open, and so is "Drop the fix for A, which
  broke printing."

**2. A revert is missed if it leaves out the folder of the fix's patch.**
- Input: "Fix A with upstream/a.patch." / "Add undo.patch, reverting a.patch." Both upstream/a.patch and
  undo.patch are published.
- Right: open, by rule 9. It is open if the revert says upstream/a.patch, or if the fix is a decision's.
- Got: "fixed and still published: upstream/a.patch". An extra folder is missed too, as in "Fix A with
  a.patch." / "Add undo.patch, reverting patches/a.patch."

**3. `not affected` closes a copy whose fix by name has been reverted.**
- Input: "Security update." / "Add undo.patch, reverting A.patch." Both patches are published. A is
  decided `not affected`, with no `patches`.
- Right: open. A.patch was the copy's fix, and README.md says that the decision lapses when a later upload
  reverts the fix, and doesn't count while a patch that reverts it is published. See also rule 9.
- Got: "not affected, by decision". At 1.0-2 that decision "isn't needed", so it's the revert that brings
  it into force. A `deferred` doesn't lapse either. Both do if 1.0-2 says "Fix A with A.patch."

**4. What's left of a fix closes by name, after the log drops the rest.**
- Input: only A-1.patch is published, after "Add A-1.patch and A-2.patch." / "Drop A-[23].patch." The same
  goes for "Drop A-2\*.patch.", and for "Patches:" over the sub-item "- Drop A-2.patch, which broke printing."
- Right: open or unknown, as it is after "Drop A-2.patch." README.md says that names close nothing once
  the log has dropped a named patch. See also rule 1.
- Got: "fixed by name: CVE-2026-1-1.patch".

**5. The word "embedded" voids a stated fix.**
- Input: "Fix A: overflow in embedded fonts (a.patch, A.patch)." Only A.patch is published, and foo has no
  bundles.
- Right: open, as it is without that word. The log says which patches fix A, and one is missing (rule 1).
- Got: "fixed by name: CVE-2026-1.patch". It gives a false alarm too: "Fix A: overflow in embedded fonts
  (a.patch)." with a.patch published is unknown, "without saying which patches fix this copy".

**6. A fix that calls itself incomplete is taken to be whole.**
- Input: "Fix A with a.patch, which is an incomplete fix.", with a.patch published. The same goes for
  "This is an incomplete fix.", "but it's incomplete" and "which isn't complete".
- Right: open as partial. NOTES.md says so of a clause such as "which is incomplete", and "which is a
  partial fix", "but it is incomplete" and "which is not complete" are all open.
- Got: "fixed and still published: a.patch".

**7. A "Fix" that has a pattern closes by name, though a patch that it spells out is missing.**
- Input: "Fix A with a.patch and A-[12].patch." A-1.patch and A-2.patch are published, and a.patch isn't.
- Right: open or unknown. NOTES.md calls it a setback if a patch that an item gives for the fix isn't
  published. See also rule 1. It's open if the item spells out all three.
- Got: "fixed by name: CVE-2026-1-1.patch, CVE-2026-1-2.patch".

**8. A revert is missed if it comes before the upload that says "Fix".**
- Input: "Add a.patch." / "Add undo.patch, reverting a.patch." / "Fix A with a.patch." Both are published.
- Right: open, by rule 9, since no fix lists undo.patch. It is open if the first upload says "Fix" too, or
  if a `fixed` decision stands in for the last.
- Got: "fixed and still published: a.patch".

**9. A `fixed` decision that should be overruled closes a bundled copy.**
- Input: foo bundles zlib 1.3, and A is about zlib before 1.3. 1.0-2 says "Fix A in bundled zlib with
  a.patch." 1.0-3 has "Update zlib:" over `- Revert "check the size" (A)`, and a second item, "Add
  undo.patch, reverting b.patch." 1.0-4 says "Rebuild." b.patch and undo.patch are published. That bundle
  is decided `fixed` with b.patch, about 1.0-4.
- Right: not closed. The copy is unknown with no decision, and the ticket says that a decision closes
  nothing while a published patch that it doesn't list reverts one of its own.
- Got: "not affected, since 1.3 is outside the ranges … The decision isn't needed."

### Gaps for the owner to decide
I saw each of these. They look deliberate, or no rule covers them, but each could hurt.

These close an item:
1. **A name is taken at its word, whatever the prose says.** "A isn't fixed yet. Add a failing test." is
   fixed by A-test.patch. "Back out the fix for A with undo-A.patch." is fixed by undo-A.patch. A listed
   A.patch.disabled counts too.
2. **Half a fix that's silently lost.** After "Add A-1.patch and A-2.patch.", A-1.patch alone closes A. So it
   does after "d/p/A-2.patch: Drop, it broke printing."
3. **A published revert-A.patch that the log never mentions** stops only names. "Fix A with a.patch.", foo
   2.0, `fixed` and `not affected` all close A in spite of it.
4. **A reverted A.patch, in a version that upstream fixed.** "Security update." at 1.0-2, and "Add
   undo.patch, reverting A.patch." at 2.0-2, is not affected though undo.patch is published. It's open if
   1.0-2 says "Fix A with A.patch."
5. **A name can close the wrong copy.** If foo's own code is affected and its bundled zlib isn't, "Fix A in
   vendored zlib with A.patch." closes foo's own code. The other way round, foo 1.0's "A: check size
   (A.patch)." closes an affected bundle once foo is at 2.0 and still publishes that patch.
6. **A later "Fix" outweighs a revert that has a pattern.** After "Revert the fix for A with undo-\*.patch.",
   "Fix A with a.patch." is fixed though undo-1.patch is published. So is a bare "Fix A.", by name, after
   "Add undo-\*.patch, reverting A.patch."
7. **Reverts in other words go unseen.** "Back out the fix for A with undo.patch." leaves 2.0-2 not affected.
   "Revert the fixes for CVE-2026-{1,2} with undo.patch." leaves A fixed. "Rename undo.patch -> u2.patch."
   loses the revert. `not affected` holds against a published revert named undo-fix, with no .patch.
8. **Another advisory's fix excuses a revert.** "Fix A with a.patch." / "Add undo.patch, reverting a.patch." /
   "Fix CVE-2026-2 with undo.patch." leaves A not affected in 2.0-1, which still publishes undo.patch.
9. **Versions.** A fix in 2.0 clears 2.0+dfsg~git1, 2.0+rc1, 2.0-milestone1, 20260101 and a bundle's 2.0.0-1.
   A range through 1.9 leaves out 1.9p1 and 1.9ubuntu1. A `not affected` about 1.0+git1 doesn't lapse at
   1.0+git2.
10. **Slips in the feed.** A misspelled `commits` is ignored, so a fix that lacks them closes A. A misspelled
    project is not affected in every release.

These are false alarms:

11. "Drop A.patch." / "Add A-v2.patch." stays open, and so do two affected copies with one A.patch (NOTES.md's
    questions 2 and 1). Their lines say only that "the change log has no fix for this copy".
12. "Fix A: partially written files (a.patch)." is partial, and "Revert a.patch, refresh docs.patch." holds
    a restored fix open, as README.md says.
