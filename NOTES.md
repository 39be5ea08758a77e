# Notes

## Open questions
SPEC.md is a brief, so these were decided here.

- **What do the two servers send?** It names no format. The program has a small JSON one of its own,
  and reads change logs in Debian's layout.
- **How is a fix recognized in a change log?** By a few fixed phrases that name the advisory and its
  patches. Guessing at free prose could close an item on "CVE-1 isn't fixed yet".
- **One copy is open and another's history is unreadable: which status wins?** Unknown, as SPEC.md
  words it. The open copy is still printed under it.
- **Does unreadable history matter if the version is outside every range?** Yes, since that history
  could have reverted upstream's fix.
- **What does age count from?** The advisory's first change in the feed. Neither an amendment nor a
  dropped fix restarts it.

## Rules that must always hold
1. Nothing is called fixed unless the whole fix is still in the package that's published.
2. A bundled copy is judged by its own version and its own fixes. Fixing the standalone library
   doesn't close it, nor the other way round.
3. Each advisory gets exactly one status in each release, and isn't closed while any copy is open.
4. History that can't be read makes the status unknown. A failure never closes an item.
5. An advisory is judged as it stands after the feed's last change. Part of a feed gives no report.
6. Every closed item shows its evidence.
7. Renaming a package hides neither its advisories nor its fixes.
